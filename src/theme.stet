// The colors and marks that all the words on the screen share.
import extra/tui { Style }
import ./balance { Direction }
import ./picture { Color, terminal_color }

const panel: Color = 0x060a1e
pub const bright: Color = 0xf0f6ff
pub const faint: Color = 0x7f92b8
pub const amber: Color = 0xffc94a
pub const red: Color = 0xff6a5a

pub fn on_panel(color: Color) -> Style {
  Style { color: terminal_color(color), background: terminal_color(panel) }
}

pub table arrow(way: Direction) -> Str {
  :left  => "◄"
  :right => "►"
}
