// Paints the voyage.
import shading
import vectors { vec2 }
import ./backdrop
import ./berg { Berg }
import ./camera { Camera }
import ./effects { Effects }
import ./fox { Fox }
import ./ice { Cell, side }
import ./picture { Color, Picture, mix }
import ./pose { Point }
import ./roll
import ./sprites
import ./voyage { Voyage }

const snow = 0xffffff
const white_ice = 0xdcecf8
const blue_ice = 0x4cc4f5
const ice_shadow = 0x3a78c0
const sunken_ice = 0x3a9cc8
const ledge_tint = 0xffd870

pub fn paint(edit picture: Picture, voyage: Voyage, effects: Effects) {
  camera = Camera.new(picture, voyage.fox.paws.y + sprites.fox_height)
  backdrop.paint(edit picture, camera, voyage.seconds())
  paint_berg(edit picture, camera, voyage, effects)
  for fish in voyage.fishes {
    if fish.fate is not :frozen { continue }
    base = voyage.berg.pose.place_of(fish.cell) - vec2(0.0, 1.0)
    sprites.stamp(edit picture, camera, sprites.fish(fish.kind), base, :right)
  }

  paint_warning(edit picture, camera, voyage.berg.roll.phase)
  fox = voyage.fox
  sprites.stamp(edit picture, camera, fox_sprite(fox, voyage.ticks), fox.paws, fox.facing)
}

// An arrow sinks beside the side that's about to go down, and another rises across from it.
fn paint_warning(edit picture: Picture, camera: Camera, phase: roll.Phase) {
  :warning(way, shown) = phase else return
  (x, travel) = (25.0 * F64(way.sign), F64(shown / 3 % 4))
  sprites.stamp(edit picture, camera, sprites.arrow_down, vec2(x, 5.0 - travel), :right)
  sprites.stamp(edit picture, camera, sprites.arrow_up, vec2(-x, 2.0 + travel), :right)
}

fn fox_sprite(fox: Fox, ticks: Size) -> Str {
  if fox.is_striking() { return sprites.fox_striking }

  is_mid_stride = fox.is_running() and ticks / 2 % 2 == 0
  match fox.stance {
    :standing => if is_mid_stride { sprites.fox_running } else { sprites.fox_standing }
    :climbing => if is_mid_stride { sprites.fox_running } else { sprites.fox_leaping }
    :airborne => sprites.fox_leaping
    :swimming => sprites.fox_swimming
  }
}

fn paint_berg(edit picture: Picture, camera: Camera, voyage: Voyage, effects: Effects) {
  (berg, seconds, ledge) = (voyage.berg, voyage.seconds(), Set.of(voyage.ledge()))
  for y in 0..picture.height {
    for x in 0..picture.width {
      point = camera.point_at(x, y)
      cell = berg.ice_at(point) else continue
      color = if backdrop.is_under_waves(point, seconds) {
        mix(sunken_ice, backdrop.sea(point, seconds), 0.2 + shade(cell) - point.y / 70.0)
      } else {
        dry_ice(berg, point, effects.frost_on(cell), shade(cell))
      }

      picture.set(x, y, if ledge.has(cell) { mix(color, ledge_tint, 0.45) } else { color })
    }
  }
}

// The light comes from the upper left.
fn dry_ice(berg: Berg, point: Point, frost: F64, shade: F64) -> Color {
  face = mix(blue_ice, white_ice, frost)
  if not berg.is_solid(point + vec2(0.0, 1.0)) { return mix(face, snow, 0.5 + frost / 2.0) }
  mix(face, ice_shadow, if berg.is_solid(point + vec2(2.0, 0.0)) { shade } else { shade + 0.2 })
}

// Old layers of snow run through the ice, and show how far it has turned.
fn shade(cell: Cell) -> F64 {
  grain = shading.noise(shading.vec2(F32(cell % side) / 9.0, F32(cell / side) / 2.5))
  (F64(grain) * 3.0).floor() * 0.11
}
