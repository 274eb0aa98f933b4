// The shore coming into view, the ice settling, the rescue boat, and the fox's last hop to safety.
import math { pi }
import vectors { vec2 }
import ./backdrop
import ./balance { Direction }
import ./berg { wading_depth }
import ./camera { Camera }
import ./effects { Effects }
import ./picture { Picture, mix }
import ./pose { Point, Pose }
import ./sprites
import ./voyage { Voyage }

const snowfield = 0xe6eefa
const rock = 0x3c3550

// The ice has settled by the time that the boat comes.
const settling_ticks = 14
const boat_ticks = 24
const hop_ticks = 16

fn ground_at(voyage: Voyage, inland: F64) -> Point {
  vec2(voyage.coast_x() + inland, min(inland * 3.0, 2.5 + min(inland * 0.12, 8.0)))
}

pub fn paint_shore(edit picture: Picture, camera: Camera, voyage: Voyage, seconds: F64) {
  for x in 0..picture.width {
    ground = ground_at(voyage, camera.point_at(x, 0).x - voyage.coast_x())
    for y in 0..picture.height {
      point = camera.point_at(x, y)
      if point.y > ground.y { continue }
      if backdrop.is_under_waves(point, seconds) {
        picture.set(x, y, mix(rock, backdrop.sea(point, seconds), 0.4), :sunken)
      } else {
        picture.set(x, y, if point.y > ground.y - 2.0 { snowfield } else { rock }, :ground)
      }
    }
  }

  sprites.stamp(edit picture, camera, sprites.lighthouse, ground_at(voyage, 15.0), :right)
  for inland in [23.0, 29.0, 40.0, 47.0] {
    sprites.stamp(edit picture, camera, sprites.spruce, ground_at(voyage, inland), :right)
  }
}

// Where the berg is drawn. A voyage can end with its ice in mid-air or deep in the sea, and then
// nothing moves it, so it settles only in the picture.
pub fn berg_pose(voyage: Voyage, effects: Effects) -> Pose {
  if voyage.ending is none { return voyage.berg.pose }
  voyage.berg.settled_pose(share(effects.ticks_after_end, settling_ticks).powi(2))
}

// Where the fox is drawn until it hops off. One that's on the ice goes with it, down to the water.
pub fn fox_paws(voyage: Voyage, effects: Effects) -> Point {
  fox = voyage.fox
  if voyage.ending is none or fox.stance is :airborne | :swimming { return fox.paws }
  carried = berg_pose(voyage, effects).to_world(voyage.berg.pose.to_grid(fox.paws))
  vec2(carried.x, max(carried.y, -wading_depth))
}

// The boat comes from the open sea behind the fox, and stops beside it.
fn boat_side(voyage: Voyage) -> Direction {
  if voyage.fox.paws.x < 0.0 { :left } else { :right }
}

fn boat_place(voyage: Voyage, effects: Effects) -> Point {
  still_to_come = (1.0 - share(effects.ticks_after_end, boat_ticks)).powi(2)
  vec2(voyage.fox.paws.x + F64(boat_side(voyage).sign) * (14.0 + 50.0 * still_to_come), -1.5)
}

pub fn paint_boat(edit picture: Picture, camera: Camera, voyage: Voyage, effects: Effects) {
  if voyage.ending is some(:too_cold | :too_little_ice) {
    sprites.stamp(
      edit picture,
      camera,
      sprites.boat,
      boat_place(voyage, effects),
      boat_side(voyage),
    )
  }
}

// How the fox is drawn.
pub data Figure { sprite: Str, paws: Point, facing: Direction }

// Returns the fox on its way to safety, or none until it has set off.
pub fn escaping_fox(voyage: Voyage, effects: Effects) -> Figure? {
  (wait, landing) = match try voyage.ending {
    :shore => (0, ground_at(voyage, 6.0))
    :too_cold | :too_little_ice => {
      (boat_ticks, boat_place(voyage, effects) + vec2(-3.0 * F64(boat_side(voyage).sign), 2.0))
    }
  }

  if effects.ticks_after_end < wait { return none }
  flown = share(effects.ticks_after_end - wait, hop_ticks)
  ahead: Direction = if landing.x < voyage.fox.paws.x { :left } else { :right }
  paws = fox_paws(voyage, effects).mix(landing, flown) + vec2(0.0, 8.0 * (flown * pi).sin())
  if flown < 1.0 {
    Figure { sprite: sprites.fox_leaping, paws, facing: ahead }
  } else {
    Figure { sprite: sprites.fox_standing, paws, facing: ahead.opposite() }
  }
}

fn share(ticks: Int, total: Int) -> F64 { F64(min(ticks, total)) / F64(total) }
