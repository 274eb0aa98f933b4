import ./samples { block }

const at_sea = vec2(30.0, -1.0)

// The last columns of a block that's 24 wide.
fn end_of(berg: Berg, columns: Int) -> List<Cell> {
  berg.ice.cells().filter(cell => pose.middle_of(cell).x > F64(12 - columns))
}

test "a new berg is at rest" {
  var berg = Berg.new(block(24, 10))
  for _ in 0..100 { berg.tick() }
  expect berg.roll == Roll.new(0)
  expect berg.is_solid(vec2(0.0, 3.7)) and not berg.is_solid(vec2(0.0, 3.9))
}

test "losing ice doesn't move what's left" {
  var berg = Berg.new(block(24, 10))
  cell = berg.ice.cells()[0]
  before = berg.pose.place_of(cell)
  berg.lose(end_of(berg, 5), at_sea)
  expect berg.ice.size() == 190 and (berg.pose.place_of(cell) - before).length() < 0.001
}

test "a berg that's cut too narrow tilts, rolls and comes to rest on its side" {
  var berg = Berg.new(block(24, 10))
  top_left = ice.cell_at(10, 26) else panic("it's on the grid")
  berg.lose(end_of(berg, 18) + [top_left], at_sea)
  for _ in 0..warning_ticks { berg.tick() }
  expect berg.roll.phase == :warning(:right, warning_ticks) and berg.roll.attitude == 0
  expect -warning_tilt < berg.pose.rotation.y < -0.03

  for _ in 0..100 { berg.tick() }
  expect berg.roll.phase == :steady and berg.pose.rotation.y < -0.99
}

test "a split keeps the piece that the fox is on or over, and the larger if it's swimming" {
  berg = Berg.new(block(24, 10))
  crack = berg.ice.cells().filter(cell => pose.middle_of(cell).x == 6.5)
  expect berg.remains(crack, vec2(10.0, each(3.9, 9.0))).size() == 50
  expect berg.remains(crack, vec2(-3.0, 3.9)).size() == 180
  expect berg.remains(crack, vec2(14.0, -wading_depth)).size() == 180
}

test "a crumb that melts off under a swimming fox doesn't become the berg" {
  berg = Berg.new(block(24, 10))
  crumb = berg.ice_at(vec2(11.5, -1.1)) else panic("there's ice there")
  around = ice.neighbors(crumb).filter_map(cell => cell)
  expect berg.remains(around, vec2(12.5, -wading_depth)).size() == 236
}
