// A grid of colored pixels, which a terminal shows two to a character.
import extra/tui { Frame, Style }

// 0xRRGGBB
pub type Color = u32

pub fn mix(from: Color, to: Color, amount: F64) -> Color {
  share = (amount * 256.0).to_int_clamped(0, 256)
  var mixed: Color = 0
  for shift in [16, 8, 0] {
    level = (Int(u8.wrap(from >> shift)) * (256 - share) + Int(u8.wrap(to >> shift)) * share) / 256
    mixed |= u32(level) << shift
  }

  mixed
}

// The square of how far apart two colors are.
pub fn difference(one: Color, other: Color) -> Int {
  [16, 8, 0].sum(shift => (Int(u8.wrap(one >> shift)) - Int(u8.wrap(other >> shift))).pow(2))
}

pub fn terminal_color(color: Color) -> tui.Color {
  :rgb(u8.wrap(color >> 16), u8.wrap(color >> 8), u8.wrap(color))
}

// What stands for a pixel on a terminal without enough colors. A later one hides an earlier one.
pub table Tone | glyph: Str {
  open         | " "
  surface      | "~"
  sunken       | "░"
  ground       | "▒"
  marked       | "/"
  herring      | "h"
  salmon       | "s"
  golden_cod   | "c"
  figure       | "█"
}

data Pixel { color: Color = 0, tone: Tone = :open }

// (0, 0) is the top left.
pub type Picture { pub readonly width: Size, pub readonly height: Size, pixels: List<Pixel> }

pub fn Picture.to_fill(frame: Frame) -> Picture {
  height = frame.rows * 2
  Picture { width: frame.columns, height, pixels: List.filled(frame.columns * height, Pixel {}) }
}

pub fn Picture.get(self, x: Int, y: Int) -> Color? {
  if 0 <= x < @width and 0 <= y < @height { @pixels[y * @width + x].color } else { none }
}

// Whatever falls outside the picture is clipped.
pub fn Picture.set(edit self, x: Int, y: Int, color: Color, tone: Tone) {
  if 0 <= x < @width and 0 <= y < @height { @pixels[y * @width + x] = Pixel { color, tone } }
}

pub fn Picture.blend(edit self, x: Int, y: Int, color: Color, tone: Tone, opacity: F64) {
  if not (0 <= x < @width and 0 <= y < @height) { return }
  edit pixel = @pixels[y * @width + x]
  pixel.color = mix(pixel.color, color, opacity)
  if opacity > 0.5 { pixel.tone = tone }
}

// Repaints the sky and the sea, and leaves what's in front of them.
pub fn Picture.recolor_open(edit self, recolor: fn(Color) -> Color) {
  for edit pixel in @pixels {
    if pixel.tone is :open { pixel.color = recolor(pixel.color) }
  }
}

pub fn Picture.draw(self, edit frame: Frame, has_colors: Bool) {
  for row in 0..@height / 2 {
    for x in 0..@width {
      upper = @pixels[2 * row * @width + x]
      lower = @pixels[(2 * row + 1) * @width + x]
      background = terminal_color(upper.color)
      if not has_colors {
        frame.put(x, row, plain_glyph(upper.tone, lower.tone), Style {})
      } else if upper.color == lower.color {
        frame.put(x, row, " ", Style { background })
      } else {
        frame.put(x, row, "▄", Style { color: terminal_color(lower.color), background })
      }
    }
  }
}

fn plain_glyph(upper: Tone, lower: Tone) -> Str {
  match (upper, lower) {
    (:figure, :figure) => upper.glyph
    (:figure, _) => "▀"
    (_, :figure) => "▄"
    else => if Int(upper) > Int(lower) { upper.glyph } else { lower.glyph }
  }
}

// Writes over a frame that this picture has been drawn on, and keeps its colors behind the letters.
pub fn Picture.write(self, edit frame: Frame, column: Int, row: Int, text: Str, color: Color) {
  for offset, letter in text.char_list() {
    behind = @get(column + offset, 2 * row) else continue
    style = Style { color: terminal_color(color), background: terminal_color(behind) }
    frame.put(column + offset, row, "{letter}", style)
  }
}
