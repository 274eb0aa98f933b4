// Paints the voyage.
import shading
import vectors { vec2 }
import ./backdrop
import ./camera { Camera }
import ./effects { Effects, floe_ticks }
import ./finale { Figure }
import ./fox { Fox }
import ./ice { Cell, Ice, cell_at, side }
import ./picture { Color, Picture, Tone, mix }
import ./pose { Point, Pose, whole }
import ./roll
import ./sprites
import ./voyage { Voyage }

const snow = 0xffffff
const white_ice = 0xdcecf8
const blue_ice = 0x4cc4f5
const ice_shadow = 0x3a78c0
const sunken_ice = 0x3a9cc8
const ledge_tint = 0xffd870

// A berg is carved within a circle that fits its grid.
const ice_radius = F64(side / 2)

// The camera follows the fox, wherever it's drawn.
pub fn camera_for(picture: Picture, voyage: Voyage, effects: Effects) -> Camera {
  fox = fox_figure(voyage, effects, camera.zoom_for(picture))
  Camera.new(picture, fox.paws + vec2(0.0, sprites.fox_height))
}

pub fn paint(edit picture: Picture, camera: Camera, voyage: Voyage, effects: Effects) {
  backdrop.paint(edit picture, camera, effects.seconds())
  finale.paint_shore(edit picture, camera, voyage, effects.seconds())
  for floe in effects.floes {
    fading = 1.0 - (F64(floe.age) / F64(floe_ticks)).powi(2)
    paint_ice(edit picture, camera, effects, floe.ice, floe.pose, opacity: fading)
  }

  berg_pose = finale.berg_pose(voyage, effects)
  paint_ice(edit picture, camera, effects, voyage.berg.ice, berg_pose, ledge: voyage.ledge())
  for fish in voyage.fishes {
    if fish.fate is not :frozen { continue }
    base = berg_pose.place_of(fish.cell) - vec2(0.0, 1.0)
    tone = sprites.tone_of(fish.kind)
    sprites.stamp(edit picture, camera, sprites.fish(fish.kind), base, :right, tone)
  }

  if voyage.ending is none { paint_warning(edit picture, camera, voyage.berg.roll.phase) }
  fox = fox_figure(voyage, effects, camera.zoom)
  sprites.stamp(edit picture, camera, fox.sprite, fox.paws, fox.facing)
  finale.paint_boat(edit picture, camera, voyage, effects)

  for speck in effects.specks {
    (x, y) = camera.pixel_at(speck.place)
    picture.blend(x, y, snow, :surface, if speck.is_bubble { 0.35 } else { 0.8 })
  }
}

// An arrow sinks beside the side that's about to go down, and another rises across from it.
fn paint_warning(edit picture: Picture, camera: Camera, phase: roll.Phase) {
  :warning(way, shown) = phase else return
  (x, travel) = (25.0 * F64(way.sign), F64(shown / 3 % 4))
  sprites.stamp(edit picture, camera, sprites.arrow_down, vec2(x, 5.0 - travel), :right)
  sprites.stamp(edit picture, camera, sprites.arrow_up, vec2(-x, 2.0 + travel), :right)
}

fn fox_figure(voyage: Voyage, effects: Effects, zoom: F64) -> Figure {
  (fox, paws) = (voyage.fox, finale.fox_paws(voyage, effects))
  finale.escaping_fox(voyage, effects, zoom)
    else Figure { sprite: fox_sprite(fox, voyage.ticks), paws, facing: fox.facing }
}

fn fox_sprite(fox: Fox, ticks: Size) -> Str {
  if fox.is_striking() { return sprites.fox_striking }

  is_mid_stride = fox.is_running() and ticks / 2 % 2 == 0
  match fox.stance {
    :standing => if is_mid_stride { sprites.fox_running } else { sprites.fox_standing }
    :climbing => if is_mid_stride { sprites.fox_running } else { sprites.fox_leaping }
    :airborne => sprites.fox_leaping
    :swimming => sprites.fox_swimming
  }
}

fn paint_ice(
  edit picture: Picture,
  camera: Camera,
  effects: Effects,
  ice: Ice,
  pose: Pose,
  ledge: [Cell] = [],
  opacity: F64 = 1.0,
) {
  (seconds, tinted) = (effects.seconds(), Set.of(ledge))
  (left, top) = camera.pixel_at(pose.to_world(vec2(0.0, 0.0)) + vec2(-ice_radius, ice_radius))
  (right, bottom) = camera.pixel_at(pose.to_world(vec2(0.0, 0.0)) + vec2(ice_radius, -ice_radius))
  for y in max(top, 0)..min(bottom + 1, picture.height) {
    for x in max(left, 0)..min(right + 1, picture.width) {
      point = camera.point_at(x, y)
      cell = shown_cell(ice, pose, point) else continue
      (color, tone) = if backdrop.is_under_waves(point, seconds) {
        (
          mix(sunken_ice, backdrop.sea(point, seconds), 0.15 + shade(cell) - point.y / 80.0),
          Tone.sunken,
        )
      } else {
        (dry_ice(ice, pose, point, effects.frost_on(cell), shade(cell)), Tone.ground)
      }

      if tinted.has(cell) {
        picture.set(x, y, mix(color, ledge_tint, 0.45), :marked)
      } else {
        picture.blend(x, y, color, tone, opacity)
      }
    }
  }
}

// Weighs the four cells around a point, since the nearest alone gives turned ice a ragged edge.
fn shown_cell(ice: Ice, pose: Pose, point: Point) -> Cell? {
  corner = pose.to_grid(point) + vec2(1.0, 1.0).scale(F64(side / 2) - 0.5)
  (column, row) = (whole(corner.x), whole(corner.y))
  var cover = 0.0, nearest: Cell? = none, nearest_weight = 0.0
  for (across, up) in [(0, 0), (1, 0), (0, 1), (1, 1)] {
    if cell_at(column + across, row + up) is some(cell) and ice.has(cell) {
      weight =
        (1.0 - (corner.x - F64(column + across)).abs()) * (1.0 - (corner.y - F64(row + up)).abs())
      cover += weight
      if weight > nearest_weight { (nearest, nearest_weight) = (cell, weight) }
    }
  }

  if cover >= 0.5 { nearest } else { none }
}

// The light comes from the upper left.
fn dry_ice(ice: Ice, pose: Pose, point: Point, frost: F64, shade: F64) -> Color {
  face = mix(blue_ice, white_ice, frost)
  if shown_cell(ice, pose, point + vec2(0.0, 1.0)) is none {
    return mix(face, snow, 0.5 + frost / 2.0)
  }

  is_shadowed = shown_cell(ice, pose, point + vec2(1.5, 0.0)) is none
  mix(face, ice_shadow, if is_shadowed { shade + 0.2 } else { shade })
}

// Old layers of snow run through the ice, and show how far it has turned.
fn shade(cell: Cell) -> F64 {
  grain = shading.noise(shading.vec2(F32(cell % side) / 9.0, F32(cell / side) / 2.5))
  (F64(grain) * 3.0).floor() * 0.11
}
