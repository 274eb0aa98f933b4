import random
import ./balance { Direction }
import ./samples { block, carved_berg }

fn fox_on(berg: Berg, x: F64, facing: Direction) -> Fox {
  var fox = Fox.new(berg, x)
  if facing != fox.facing { fox.run(facing) }
  fox
}

test "a kick takes the ledge ahead, and that side rises" {
  way = each(Direction.all)
  var berg = Berg.new(block(24, 16))
  fox = fox_on(berg, 2.0 * F64(way.sign), way)
  broken = ledge(berg, fox)
  expect 25 < broken.size <= 46
  expect broken.all(cell => berg.pose.place_of(cell).x * F64(way.sign) > 4.0)

  berg.lose(broken, fox.paws)
  expect berg.lean is some(lean) and lean.direction != way
}

test "a kick at thin air breaks nothing" {
  berg = Berg.new(block(24, 10))
  expect ledge(berg, fox_on(berg, 12.0, :right)).is_empty()
}

test "a kick takes just what was shown, and leaves the fox its footing" (
  seed: u32,
  x: u8,
  way: Direction,
) {
  var berg = carved_berg(seed)
  fox = fox_on(berg, F64(x % 21) - 10.0, way)
  (before, shown) = (berg.ice.size(), ledge(berg, fox))
  berg.lose(shown, fox.paws)
  expect berg.ice.size() == before - shown.size and shown.size * 8 < before
  expect berg.meets_paws(fox.paws - vec2(0.0, 0.25))
}

test "stomps deepen a crack until the berg splits, and the fox keeps its own side" {
  var berg = Berg.new(block(24, 16))
  fox = fox_on(berg, 8.0, :left)
  berg.lose(stomp_crack(berg, fox), fox.paws)
  expect berg.ice.size() == 24 * 16 - 9
  berg.lose(stomp_crack(berg, fox), fox.paws)
  expect berg.ice.size() == 6 * 16
}

test "far from any edge, a kick takes a chip from just ahead of the fox" {
  way = each(Direction.all)
  berg = Berg.new(block(44, 24))
  fox = fox_on(berg, -16.0 * F64(way.sign), way)
  chip = ledge(berg, fox)
  expect 2 <= chip.size <= 8
  for cell in chip {
    offset = berg.pose.place_of(cell) - fox.paws
    expect 1.5 < offset.x * F64(way.sign) < 5.0 and offset.y > -2.5
  }
}

test "no crack from the fox's toe frees a larger ledge than the kick's" (
  seed: u32,
  way: Direction,
) {
  var rng = random.stream(seed, 1)
  (berg, offset) = (carved_berg(seed), rng.below(3))
  for x in -10..=8 by 3 {
    fox = fox_on(berg, F64(x + offset), way)
    (start, taken) = (toe(berg, fox), ledge(berg, fox).size)
    for slope in kick_slopes {
      along = pose.unit(F64(slope).to_radians()).times(vec2(F64(way.sign), 1.0))
      if berg.is_solid(start + along.scale(kick_reach)) { continue }
      cut_off =
        berg.ice.size() - berg.remains(ice_along(berg, start, along, kick_reach), fox.paws).size()
      expect cut_off <= taken or cut_off * 100 > berg.ice.size() * 12
    }
  }
}

// Berg 2's left flank is steep enough to bury the fox's toe.
test "stomps split the berg when the fox faces up a steep slope" {
  var berg = carved_berg(2)
  fox = fox_on(berg, -12.0, :right)
  for _ in 0..10 { berg.lose(stomp_crack(berg, fox), fox.paws) }
  expect berg.ice.size() < 150
}

test "wherever the fox stands, a few stomps cut off all the ice beyond its toe" (seed: u32) {
  whole = carved_berg(seed)
  for x in -14..=14 by 2 {
    for way in Direction.all {
      fox = fox_on(whole, F64(x), way)
      if fox.paws.y < 0.0 { continue }

      var berg = copy whole
      for _ in 0..7 { berg.lose(stomp_crack(berg, fox), fox.paws) }
      expect berg.ice.cells()
        .all(cell => (berg.pose.place_of(cell).x - fox.paws.x) * F64(way.sign) < 3.5)
      expect berg.meets_paws(fox.paws - vec2(0.0, 0.25))
    }
  }
}
