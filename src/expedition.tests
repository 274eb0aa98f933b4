// Each of these legs reaches the shore.
fn after_landings(hauls: [Int], first_berg: u32 = 2) -> Expedition {
  var expedition = Expedition.new(first_berg)
  for points in hauls { expedition.finish_leg(Leg { ending: :shore, points }) }
  expedition
}

test "meeting each goal exactly gets the fox home, even if the last leg is its first rescue" {
  (points, outcome) = each((15, Outcome.home), (14, :too_hungry))
  var expedition = after_landings([5, 7, 10, 13])
  expedition.finish_leg(Leg { ending: each(Ending.all), points })
  expect expedition.outcome == outcome and expedition.total() == 35 + points
}

test "one point short of any goal is too hungry" {
  var hauls: List<Int> = [5, 7, 10, 13, 15]
  hauls.truncate(each(1..=5))
  hauls[hauls.size - 1] -= 1
  expect after_landings(hauls).outcome == :too_hungry
}

test "a second rescue of either kind ends it, whether or not the goal is met" {
  var expedition = Expedition.new(2)
  expedition.finish_leg(Leg { ending: each(Ending.too_cold, :too_little_ice), points: 5 })
  expect expedition.outcome is none
  expedition.finish_leg(Leg { ending: each(Ending.too_cold, :too_little_ice), points: each(0, 15) })
  expect expedition.outcome == :rescued_twice
}

test "a second rescue on the last leg isn't a win, however large the total" {
  var expedition = Expedition.new(2)
  for ending in [Ending.too_cold, :shore, :shore, :shore, :too_cold] {
    expedition.finish_leg(Leg { ending, points: 15 })
  }

  expect expedition.outcome == :rescued_twice and expedition.total() == 75
}

test "each leg is the next berg, and 15 seconds nearer the shore" {
  (sailed, seconds) = each((0, 120), (1, 105), (2, 90), (3, 75), (4, 60))
  next = after_landings(List.filled(sailed, 15)).next_voyage()
  expect next.seed == u32(2 + sailed) and next.distance == 2400 - 20 * seconds
  expect next.ticks == 0 and next.chill == 0
}

test "berg 0 comes after the last berg" {
  expect after_landings([5], first_berg: 4294967295).next_voyage().seed == 0
}
