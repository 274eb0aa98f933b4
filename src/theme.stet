// The colors and marks that all the words on the screen share.
import extra/tui { Style }
import ./balance { Direction }
import ./picture { Color, terminal_color }

const panel = 0x060a1e
pub const bright = 0xf0f6ff
pub const faint = 0x7f92b8
pub const amber = 0xffc94a
pub const red = 0xff6a5a

pub fn on_panel(color: Color) -> Style {
  Style { color: terminal_color(color), background: terminal_color(panel) }
}

pub table arrow(way: Direction) -> Str {
  :left  => "◄"
  :right => "►"
}
