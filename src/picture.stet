// A grid of colored pixels, which a terminal shows two to a character.
import extra/tui { Frame, Style }

// 0xRRGGBB
pub type Color = u32

pub fn mix(from: Color, to: Color, amount: F64) -> Color {
  share = (amount * 256.0).to_int_clamped(0, 256)
  var mixed: Color = 0
  for shift in [16, 8, 0] {
    level = (Int(u8.wrap(from >> shift)) * (256 - share) + Int(u8.wrap(to >> shift)) * share) / 256
    mixed |= u32(level) << shift
  }

  mixed
}

pub fn terminal_color(color: Color) -> tui.Color {
  :rgb(u8.wrap(color >> 16), u8.wrap(color >> 8), u8.wrap(color))
}

// (0, 0) is the top left.
pub type Picture { pub readonly width: Size, pub readonly height: Size, pixels: List<Color> }

pub fn Picture.to_fill(frame: Frame) -> Picture {
  height = frame.rows * 2
  Picture { width: frame.columns, height, pixels: List.filled(frame.columns * height, u32(0)) }
}

pub fn Picture.get(self, x: Int, y: Int) -> Color? {
  if 0 <= x < @width and 0 <= y < @height { @pixels[y * @width + x] } else { none }
}

// Whatever falls outside the picture is clipped.
pub fn Picture.set(edit self, x: Int, y: Int, color: Color) {
  if 0 <= x < @width and 0 <= y < @height { @pixels[y * @width + x] = color }
}

pub fn Picture.blend(edit self, x: Int, y: Int, color: Color, opacity: F64) {
  if @get(x, y) is some(behind) { @set(x, y, mix(behind, color, opacity)) }
}

pub fn Picture.draw(self, edit frame: Frame) {
  for row in 0..@height / 2 {
    for x in 0..@width {
      upper = @pixels[2 * row * @width + x]
      lower = @pixels[(2 * row + 1) * @width + x]
      background = terminal_color(upper)
      if upper == lower {
        frame.put(x, row, " ", Style { background })
      } else {
        frame.put(x, row, "▄", Style { color: terminal_color(lower), background })
      }
    }
  }
}

// Writes over a frame that this picture has been drawn on, and keeps its colors behind the letters.
pub fn Picture.write(self, edit frame: Frame, column: Int, row: Int, text: Str, color: Color) {
  for offset, letter in text.char_list() {
    behind = @get(column + offset, 2 * row) else continue
    style = Style { color: terminal_color(color), background: terminal_color(behind) }
    frame.put(column + offset, row, "{letter}", style)
  }
}
