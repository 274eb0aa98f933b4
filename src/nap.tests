import ./fox

fn left_alone(seed: u32, ticks: Int) -> Voyage {
  var voyage = Voyage.new(seed)
  for _ in 0..ticks { voyage.tick() }
  voyage
}

// The tick at which a fox wakes, if it has been left alone until it naps.
fn waking_tick(seed: u32, start: Int) -> Int { start + length(left_alone(seed, start)) }

test "a nap lasts ten seconds, or until the fox is in the sea or the voyage is over" {
  expect waking_tick(2, 0) == 200
  expect waking_tick(12, 1200) == 1310
  expect waking_tick(11, 2300) == 2400
}

test "the fox can't nap in the air, in the sea, as it climbs or after the end" {
  (seed, tick, stance) = each(
    (u32(12), 1306, fox.Stance.airborne),
    (12, 1310, :swimming),
    (12, 808, :climbing),
    (11, 2400, :standing),
  )
  voyage = left_alone(seed, tick)
  expect voyage.fox.stance == stance and length(voyage) == 0
}

test "the fox wakes just before a roll's warning, whether or not the roll would come in the nap" {
  expect left_alone(2, 611).berg.roll.phase == :warning(:left, 1)
  expect waking_tick(2, each(410, 411, 460, 461, 600, 609)) == 610
}

test "the fox can't nap through any of a roll's warning, but can once the roll has begun" {
  start = each(610, 611, 635, 660)
  expect waking_tick(2, start) == start
  expect left_alone(11, 216).berg.roll.phase == :rolling(:left) and waking_tick(11, 216) == 416
}

test "a nap goes through a warning that's called off, or that the shore cuts short" {
  (seed, warned, start, woken) =
    each((u32(14), 886, 800, 1000), (14, 886, 890, 1055), (157, 2351, 2300, 2400))
  expect left_alone(seed, warned).berg.roll.phase is :warning(_, 1)
  expect waking_tick(seed, start) == woken
}
