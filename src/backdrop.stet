// Paints the polar night and the sea.
import shading
import ./camera { Camera }
import ./picture { Color, Picture, difference, mix }
import ./pose { Point, whole }

const zenith = 0x0a1030
const horizon = 0x4a3d72
const aurora = 0x2fb890
const starlight = 0xaab6e0
const shallows = 0x0e2e68
const depths = 0x04122b
const foam = 0x6fb3d2

// Of a terminal's 256 colors, the nearest to a dark blue is a grey. So the sky and the sea choose
// from just these: two blues, three violets and the aurora's teal.
const night_colors: List<Color> = [0x00005f, 0x000087, 0x5f0087, 0x5f5faf, 0x8787d7, 0x005f5f]

// Even the darkest of those is bright for the night, so a color is made bluer before it's matched.
pub fn in_256_colors(color: Color) -> Color {
  bluer = mix(color, 0x0000ff, 0.12)
  night_colors.min_by(each => difference(each, bluer)) else panic("there are six")
}

pub fn paint(edit picture: Picture, camera: Camera, seconds: F64) {
  for x in 0..picture.width {
    hem = aurora_hem(camera.point_at(x, 0).x, seconds)
    for y in 0..picture.height {
      point = camera.point_at(x, y)
      color = if is_under_waves(point, seconds) { sea(point, seconds) } else { sky(point, hem) }
      picture.set(x, y, color, if color == foam { :surface } else { :open })
    }
  }

  paint_stars(edit picture, camera, seconds)
}

// The waves are only drawn. To everything that floats, the sea is flat.
pub fn is_under_waves(point: Point, seconds: F64) -> Bool {
  point.y < 1.0 and point.y < wave_height(point.x, seconds)
}

fn wave_height(x: F64, seconds: F64) -> F64 {
  0.5 * (x * 0.31 + seconds * 2.2).sin() + 0.3 * (x * 0.13 + seconds * 1.3).sin()
}

pub fn sea(point: Point, seconds: F64) -> Color {
  if not is_under_waves(Point { x: point.x, y: point.y + 1.0 }, seconds) { return foam }
  mix(shallows, depths, in_bands(-point.y / 22.0, 11.0))
}

// The height of the aurora's lower edge.
fn aurora_hem(x: F64, seconds: F64) -> F64 {
  13.0 + 2.5 * (x * 0.08 + seconds * 0.11).sin() + 1.2 * (x * 0.21 - seconds * 0.17).sin()
}

fn sky(point: Point, hem: F64) -> Color {
  night = mix(horizon, zenith, in_bands(point.y / 16.0, 8.0))
  above = point.y - hem
  if not 0.0 <= above < 7.0 { return night }
  mix(night, aurora, 0.4 * in_bands(1.0 - above / 7.0, 4.0))
}

fn paint_stars(edit picture: Picture, camera: Camera, seconds: F64) {
  for star in 0..picture.width / 5 {
    x = whole(F64(shading.random(2 * star)) * F64(picture.width))
    y = whole(F64(shading.random(2 * star + 1)) * F64(picture.height) / 2.0)
    if camera.point_at(x, y).y > 7.0 and picture.get(x, y) is some(night) {
      is_bright = (whole(seconds) + star) % 5 == 0
      picture.set(x, y, mix(night, starlight, if is_bright { 0.6 } else { 0.3 }), :open)
    }
  }
}

// Flat bands of color take far fewer bytes to send than a smooth gradient.
fn in_bands(amount: F64, count: F64) -> F64 { (amount * count).round() / count }
