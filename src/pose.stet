// Where the grid of ice is in the world. In the world a cell is one unit wide, y points up, and the
// sea's surface is at y = 0.
import vectors { vec2 }
import ./ice { Cell, cell_at, side }

pub type Point = vectors.Vec2<F64>

// The grid's point `pivot` is at `position` in the world, and the grid is turned about it.
// `rotation` is the unit vector along the grid's rows.
pub data Pose { pivot: Point, position: Point, rotation: Point }

pub fn Pose.to_world(self, on_grid: Point) -> Point {
  @position + rotated(on_grid - @pivot, @rotation)
}

pub fn Pose.to_grid(self, point: Point) -> Point {
  @pivot + rotated(point - @position, vec2(@rotation.x, -@rotation.y))
}

pub fn Pose.place_of(self, cell: Cell) -> Point { @to_world(middle_of(cell)) }

pub fn Pose.cell_under(self, point: Point) -> Cell? {
  on_grid = @to_grid(point)
  cell_at(whole(on_grid.x) + side / 2, whole(on_grid.y) + side / 2)
}

// Where a cell's middle is, from the middle of the grid.
pub fn middle_of(cell: Cell) -> Point {
  vec2(F64(cell % side - side / 2) + 0.5, F64(cell / side - side / 2) + 0.5)
}

pub fn center_of(cells: [Cell]) -> Point {
  var total = vec2(0.0, 0.0)
  for cell in cells { total += middle_of(cell) }
  if cells.is_empty() { total } else { total.scale(1.0 / F64(cells.size)) }
}

pub fn unit(radians: F64) -> Point { vec2(radians.cos(), radians.sin()) }

pub fn rotated(point: Point, by: Point) -> Point {
  vec2(point.x * by.x - point.y * by.y, point.x * by.y + point.y * by.x)
}

// Rounds a coordinate down to a cell or a pixel.
pub fn whole(number: F64) -> Int { number.floor().to_int_clamped(-1_000_000, 1_000_000) }

test "a cell is under its own place" (cell: Cell, degrees: u16) {
  rotation = unit(F64(degrees).to_radians())
  pose = Pose { pivot: vec2(2.0, -3.5), position: vec2(7.25, 1.0), rotation }
  expect pose.cell_under(pose.place_of(cell)) == cell
}
