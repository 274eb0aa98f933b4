// The shore coming into view, the ice settling, the rescue boat, and the fox's last hop to safety.
import math { pi }
import vectors { vec2 }
import ./backdrop
import ./balance { Direction }
import ./berg { wading_depth }
import ./camera { Camera }
import ./effects { Effects }
import ./picture { Picture, mix }
import ./pose { Point, Pose }
import ./sprites
import ./voyage { Voyage }

const snowfield = 0xe6eefa
const rock = 0x3c3550

// The ice has settled by the time that the boat comes.
const settling_ticks = 14
const boat_ticks = 24
const hop_ticks = 16

const beach_slope = 3.0
const boat_draft = 1.5

// The boat slows down over the length of its approach, and stops with its middle this far from the
// fox. The fox's seat is toward its bow, and above its keel.
const boat_approach = 50.0
const boat_stopping_distance = 14.0
const seat_from_middle = 3.0
const seat_height = 2.0

// The tick that ends a voyage counts in `ticks_after_end`, so the boat is never drawn at 0.
const boat_first_seen = 1

fn ground_at(voyage: Voyage, inland: F64) -> Point {
  vec2(voyage.coast_x() + inland, min(inland * beach_slope, 2.5 + min(inland * 0.12, 8.0)))
}

pub fn paint_shore(edit picture: Picture, camera: Camera, voyage: Voyage, seconds: F64) {
  for x in 0..picture.width {
    ground = ground_at(voyage, camera.point_at(x, 0).x - voyage.coast_x())
    for y in 0..picture.height {
      point = camera.point_at(x, y)
      if point.y > ground.y { continue }
      if backdrop.is_under_waves(point, seconds) {
        picture.set(x, y, mix(rock, backdrop.sea(point, seconds), 0.4), :sunken)
      } else {
        picture.set(x, y, if point.y > ground.y - 2.0 { snowfield } else { rock }, :ground)
      }
    }
  }

  sprites.stamp(edit picture, camera, sprites.lighthouse, ground_at(voyage, 15.0), :right)
  for inland in [23.0, 29.0, 40.0, 47.0] {
    sprites.stamp(edit picture, camera, sprites.spruce, ground_at(voyage, inland), :right)
  }
}

// Where the berg is drawn. A voyage can end with its ice in mid-air or deep in the sea, and then
// nothing moves it, so it settles only in the picture.
pub fn berg_pose(voyage: Voyage, effects: Effects) -> Pose {
  if voyage.ending is none { return voyage.berg.pose }
  voyage.berg.settled_pose(share(effects.ticks_after_end, settling_ticks).powi(2))
}

// Where the fox is drawn until it hops off. One that's on the ice goes with it, down to the water.
pub fn fox_paws(voyage: Voyage, effects: Effects) -> Point {
  fox = voyage.fox
  if voyage.ending is none or fox.stance is :airborne | :swimming { return fox.paws }
  carried = berg_pose(voyage, effects).to_world(voyage.berg.pose.to_grid(fox.paws))
  vec2(carried.x, max(carried.y, -wading_depth))
}

// The boat is clear of the land so long as its middle is no further right than this. That allows
// for the beach under its keel, and for rounding to a pixel.
fn boat_limit(voyage: Voyage, zoom: F64) -> F64 {
  half_length = F64(sprites.width_in_pixels(sprites.boat, zoom) + 1) / 2.0 / zoom
  voyage.coast_x() - boat_draft / beach_slope - half_length
}

fn boat_distance_from_fox(ticks_after_end: Size) -> F64 {
  boat_stopping_distance + boat_approach * (1.0 - share(ticks_after_end, boat_ticks)).powi(2)
}

// The boat comes from the open sea behind the fox, or from the left if the land is in its way.
fn boat_side(voyage: Voyage, zoom: F64) -> Direction {
  x = voyage.fox.paws.x
  is_land_in_way = x + boat_distance_from_fox(boat_first_seen) > boat_limit(voyage, zoom)
  if x < 0.0 or is_land_in_way { :left } else { :right }
}

// It stops beside the fox. On a small screen it's so long that it may have to stop short.
fn boat_place(voyage: Voyage, effects: Effects, zoom: F64) -> Point {
  offset = F64(boat_side(voyage, zoom).sign) * boat_distance_from_fox(effects.ticks_after_end)
  vec2(min(voyage.fox.paws.x + offset, boat_limit(voyage, zoom)), -boat_draft)
}

pub fn paint_boat(edit picture: Picture, camera: Camera, voyage: Voyage, effects: Effects) {
  if voyage.ending is some(:too_cold | :too_little_ice) {
    sprites.stamp(
      edit picture,
      camera,
      sprites.boat,
      boat_place(voyage, effects, camera.zoom),
      boat_side(voyage, camera.zoom),
    )
  }
}

// How the fox is drawn.
pub data Figure { sprite: Str, paws: Point, facing: Direction }

// Returns the fox on its way to safety, or none until it has set off.
pub fn escaping_fox(voyage: Voyage, effects: Effects, zoom: F64) -> Figure? {
  (wait, landing) = match try voyage.ending {
    :shore => (0, ground_at(voyage, 6.0))
    :too_cold | :too_little_ice => {
      seat = vec2(-seat_from_middle * F64(boat_side(voyage, zoom).sign), seat_height)
      (boat_ticks, boat_place(voyage, effects, zoom) + seat)
    }
  }

  if effects.ticks_after_end < wait { return none }
  flown = share(effects.ticks_after_end - wait, hop_ticks)
  ahead: Direction = if landing.x < voyage.fox.paws.x { :left } else { :right }
  paws = fox_paws(voyage, effects).mix(landing, flown) + vec2(0.0, 8.0 * (flown * pi).sin())
  if flown < 1.0 {
    Figure { sprite: sprites.fox_leaping, paws, facing: ahead }
  } else {
    Figure { sprite: sprites.fox_standing, paws, facing: ahead.opposite() }
  }
}

fn share(ticks: Int, total: Int) -> F64 { F64(min(ticks, total)) / F64(total) }
