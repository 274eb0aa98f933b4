import ./samples { block, carved_berg, drawn }

const at_sea = vec2(30.0, -1.0)

// The last columns of a block that's 24 wide.
fn end_of(berg: Berg, columns: Int) -> List<Cell> {
  berg.ice.cells().filter(cell => pose.middle_of(cell).x > F64(12 - columns))
}

test "a new berg is at rest" {
  var berg = Berg.new(block(24, 10))
  for _ in 0..100 { berg.tick() }
  expect berg.roll == Roll.new(0)
  expect berg.is_solid(vec2(0.0, 3.7)) and not berg.is_solid(vec2(0.0, 3.9))
}

test "a carved berg starts at rest, and stays still until it loses ice" (seed: u32) {
  var berg = carved_berg(seed)
  start = berg.roll
  for _ in 0..60 { berg.tick() }
  expect berg.roll == start and (berg.lean?.steps else 0) <= 1
}

test "the side that was warned of dips a little, and then goes down into the sea" {
  way = each(balance.Direction.all)
  toward = if way is :left { -1.0 } else { 1.0 }

  // A pillar that lacks the top corner on its other side.
  var berg = Berg.new(block(24, 10))
  corner = berg.ice_at(vec2(-2.5 * toward, 3.3)) else panic("there's ice there")
  shoulder = berg.ice_at(vec2(2.5 * toward, 3.3)) else panic("there's ice there")
  berg.lose(berg.ice.cells().filter(cell => pose.middle_of(cell).x.abs() > 3.0) + [corner], at_sea)
  for _ in 0..50 {
    berg.tick()
    expect berg.roll.phase is :warning(warned, _) and warned == way
    expect 0.0 < -toward * berg.pose.rotation.y.asin().to_degrees() <= 4.02
  }

  expect berg.is_dry(shoulder)
  for _ in 0..100 { berg.tick() }
  expect not berg.is_dry(shoulder)
  expect (berg.pose.rotation - unit(balance.radians(berg.roll.attitude))).length() < 0.001
}

test "a berg floats with 62% of its ice under the water, once it has settled after a loss" (
  seed: u32,
) {
  var berg = carved_berg(seed)
  berg.lose(berg.ice.cells().filter(cell => berg.pose.place_of(cell).y < -8.0), at_sea)
  for _ in 0..250 { berg.tick() }

  // A cell that the surface runs through is partly under it.
  sunk = berg.ice.cells().sum(cell => (0.5 - berg.pose.place_of(cell).y).clamp(0.0, 1.0))
  expect (sunk / F64(berg.ice.size())).is_near(0.62, 0.002)
}

test "losing ice doesn't move what's left" {
  var berg = Berg.new(block(24, 10))
  cell = berg.ice.cells()[0]
  before = berg.pose.place_of(cell)
  berg.lose(end_of(berg, 5), at_sea)
  expect berg.ice.size() == 190 and (berg.pose.place_of(cell) - before).length() < 0.001
}

test "a berg that's cut too narrow tilts, rolls and comes to rest on its side" {
  var berg = Berg.new(block(24, 10))
  top_left = ice.cell_at(10, 26) else panic("it's on the grid")
  berg.lose(end_of(berg, 18) + [top_left], at_sea)
  for _ in 0..warning_ticks { berg.tick() }
  expect berg.roll.phase == :warning(:right, warning_ticks) and berg.roll.attitude == 0
  expect -warning_tilt < berg.pose.rotation.y < -0.03

  for _ in 0..100 { berg.tick() }
  expect berg.roll.phase == :steady and berg.pose.rotation.y < -0.99
}

test "a split keeps the piece that the fox is on or over, and the larger if it's swimming" {
  berg = Berg.new(block(24, 10))
  crack = berg.ice.cells().filter(cell => pose.middle_of(cell).x == 6.5)
  expect berg.remains(crack, vec2(10.0, each(3.9, 9.0))).size() == 50
  expect berg.remains(crack, vec2(-3.0, 3.9)).size() == 180
  expect berg.remains(crack, vec2(14.0, -wading_depth)).size() == 180
}

test "a crumb that melts off under a swimming fox doesn't become the berg" {
  berg = Berg.new(block(24, 10))
  crumb = berg.ice_at(vec2(11.5, -1.1)) else panic("there's ice there")
  around = ice.neighbors(crumb).filter_map(cell => cell)
  expect berg.remains(around, vec2(12.5, -wading_depth)).size() == 236
}

test "the footing is the first ice under any of the three paws, unless that's too deep to wade on" {
  // The bottom left corner of this drawing is at (0, -3), so its fourth row is the highest that's
  // under the water.
  shelves = drawn([
    "###..........",
    ".............",
    "#######......",
    ".........#...",
    "............#",
    "............#",
  ])
  level = Pose { pivot: vec2(-22.0, -22.0), position: vec2(0.0, -3.0), rotation: unit(0.0) }
  (paws, expected) = each<(Point, List<Point>)>(
    (vec2(1.5, 20.0), [vec2(0.5, 2.5), vec2(1.5, 2.5), vec2(2.5, 2.5)]),
    (vec2(3.5, 3.1), [vec2(2.5, 2.5)]),
    (vec2(1.5, 1.9), [vec2(0.5, 0.5), vec2(1.5, 0.5), vec2(2.5, 0.5)]),
    (vec2(8.5, 5.0), [vec2(9.5, -0.5)]),
    (vec2(12.5, -0.9), [vec2(12.5, -1.5)]),
    (vec2(12.5, -1.0), []),
    (vec2(14.5, 5.0), []),
  )
  expect footing(shelves, level, paws).map(cell => level.place_of(cell)) == expected

  deeper = Pose { ..level, position: vec2(0.0, -3.6) }
  expect footing(shelves, deeper, vec2(12.5, 5.0)).is_empty()
}

test "a fox at any height over a shelf one cell thick has its footing there" (height: u8) {
  shelves = drawn(["###", "...", "###"])
  level = Pose { pivot: vec2(-22.0, -22.0), position: vec2(0.0, 0.0), rotation: unit(0.0) }
  under = footing(shelves, level, vec2(1.5, 3.0 + F64(height) / 16.0))
  expect under.map(cell => level.place_of(cell).y) == [2.5, 2.5, 2.5]
}
