// Carves a new berg.
import math { tau }
import random { Rng }
import vectors { vec2 }
import ./ice { Ice }
import ./pose { Point, middle_of }

const corner_count = 13
const half_width = 18.0
const half_height = 17.5

// The berg is a jagged polygon. It's nearly as tall as it's wide, so it rolls readily.
pub fn carve(edit rng: Rng) -> Ice {
  var corners = List<Point>()
  for corner in 0..corner_count {
    angle = (F64(corner) + 0.7 * rng.float()) * tau / F64(corner_count)
    reach = if corner % 3 == 0 { 0.95 + 0.1 * rng.float() } else { 0.68 + 0.27 * rng.float() }
    corners.push(vec2(half_width * angle.cos(), half_height * angle.sin()).scale(reach))
  }

  var ice = Ice.new(cell => is_inside(corners, middle_of(cell)))
  ice.keep_piece([])  // A sharp corner can leave a crumb.
  ice
}

// The corners go around the origin, so the polygon is a fan of triangles.
fn is_inside(corners: [Point], point: Point) -> Bool {
  for index, from in corners {
    to = corners[(index + 1) % corners.size]
    if from.cross(point) >= 0.0 and point.cross(to) >= 0.0 {
      return (to - from).cross(point - from) >= 0.0
    }
  }

  false
}

test "a new berg is one large piece" (seed: u32) {
  var rng = random.new(seed)
  ice = carve(edit rng)
  expect 500 < ice.size() < 950
  expect ice.piece_at(ice.cells()[0]) == ice
}
