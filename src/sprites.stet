// The small pictures. Each faces right, and each letter is a color.
import ./balance { Direction }
import ./camera { Camera }
import ./fish { Kind }
import ./picture { Color, Picture, Tone }
import ./pose { Point, whole }

pub table color_of(kind: Kind) -> Color {
  :herring    => 0x52e070
  :salmon     => 0xff5d78
  :golden_cod => 0xffc400
}

// Without color, each kind of fish is drawn in a letter of its own.
pub table tone_of(kind: Kind) -> Tone {
  :herring    => :herring
  :salmon     => :salmon
  :golden_cod => :golden_cod
}

table ink(letter: u8) -> Color? {
  'o'  => 0xff8a2a
  'd'  => 0xb8501c
  'w'  => 0xffe9c8
  'k'  => 0x2a1410
  'h'  => color_of(:herring)
  's'  => color_of(:salmon)
  'c'  => color_of(:golden_cod)
  'a'  => 0xffc94a
  'r'  => 0xe04848
  't'  => 0x2a8a62
  else => none
}

pub const fox_height = 5.0

pub const fox_standing = """
  .....d.d.
  wo...ooo.
  .oooooowk
  ..ooow...
  ..d..d...
  """

pub const fox_running = """
  .....d.d.
  .....ooo.
  woooooowk
  ..ooow...
  .d....d..
  """

pub const fox_leaping = """
  w....d.d.
  oo...ooo.
  .oooooowk
  .dooowd..
  d........
  """

pub const fox_striking = """
  w........
  oo...d.d.
  .ooooooo.
  ..ooooowk
  .d....dd.
  """

pub const fox_swimming = """
  .....d.d.
  w....ooo.
  .o...oowk
  ..dddd...
  """

pub table fish(kind: Kind) -> Str {
  :herring    => "h....\n.hhkh\nh.hh."
  :salmon     => "s.ss.\n.ssks\ns.ss."
  :golden_cod => "c.cc.\n.cckc\nc.cc."
}

pub const arrow_up = """
  ...a...
  ..aaa..
  .aaaaa.
  aaaaaaa
  ..aaa..
  ..aaa..
  ..aaa..
  """

pub const arrow_down = """
  ..aaa..
  ..aaa..
  ..aaa..
  aaaaaaa
  .aaaaa.
  ..aaa..
  ...a...
  """

pub const boat = """
  ...........aa....
  ..........aaaa...
  ...........ww....
  ..........aaaa...
  r.........aaaa..r
  rrrrrrrrrrrrrrrrr
  .wwwwwwwwwwwwwww.
  ..rrrrrrrrrrrrr..
  """

pub const lighthouse = """
  ..r..
  .rrr.
  .aaa.
  .aaa.
  rrrrr
  .www.
  .www.
  .rrr.
  .rrr.
  .www.
  wwwww
  rrkrr
  rrkrr
  """

pub const spruce = """
  ..t..
  ..t..
  .ttt.
  .ttt.
  ttttt
  ttttt
  ..d..
  """

// Each letter is a whole number of pixels across, so a sprite's size in the world varies with zoom.
fn scale_at(zoom: F64) -> Int { max(whole(zoom + 0.5), 1) }

pub fn width_in_pixels(sprite: Str, zoom: F64) -> Int { sprite.cut('\n').0.size * scale_at(zoom) }

// Stands a sprite on `base`, which is the middle of its bottom edge.
pub fn stamp(
  edit picture: Picture,
  camera: Camera,
  sprite: Str,
  base: Point,
  facing: Direction,
  tone: Tone = :figure,
) {
  scale = scale_at(camera.zoom)
  rows = sprite.lines()
  (middle, bottom) = camera.pixel_at(base)
  for row, letters in rows {
    for column, letter in letters.bytes {
      color = ink(letter) else continue
      left = middle + facing.sign * (column - letters.size / 2) * scale - scale / 2
      top = bottom + 1 - (rows.size - row) * scale
      for y in top..top + scale {
        for x in left..left + scale { picture.set(x, y, color, tone) }
      }
    }
  }
}
