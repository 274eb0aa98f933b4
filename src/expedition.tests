// Expeditions: first the tally by itself, and then whole ones as they're played and shown.
// Each of these legs reaches the shore.
import system { FakeDisk, FakeLog }
import ./app { App, Command }
import ./fish
import ./logbook
import ./logbook_file
import ./players
import ./sailing { is_same, sail_for, sail_out, sail_until }
import ./samples { env_with_home }
import ./screens { color_of, expect_all, key_line, press, screen_of, sea_glyphs }

with Env = env_with_home(), Log = FakeLog.new(), Fs, Disk, FileInfo, FileControl = FakeDisk.new()

fn after_landings(hauls: [Int], first_berg: u32 = 2) -> Expedition {
  var expedition = Expedition.new(first_berg)
  for points in hauls { expedition.finish_leg(Leg { ending: :shore, points }) }
  expedition
}

test "meeting each goal exactly gets the fox home, even if the last leg is its first rescue" {
  (points, outcome) = each((15, Outcome.home), (14, :too_hungry))
  var expedition = after_landings([5, 7, 10, 13])
  expedition.finish_leg(Leg { ending: each(Ending.all), points })
  expect expedition.outcome == outcome and expedition.total() == 35 + points
}

test "one point short of any goal is too hungry" {
  var hauls: List<Int> = [5, 7, 10, 13, 15]
  hauls.truncate(each(1..=5))
  hauls[hauls.size - 1] -= 1
  expect after_landings(hauls).outcome == :too_hungry
}

test "a second rescue of either kind ends it, whether or not the goal is met" {
  var expedition = Expedition.new(2)
  expedition.finish_leg(Leg { ending: each(Ending.too_cold, :too_little_ice), points: 5 })
  expect expedition.outcome is none
  expedition.finish_leg(Leg { ending: each(Ending.too_cold, :too_little_ice), points: each(0, 15) })
  expect expedition.outcome == :rescued_twice
}

test "a second rescue on the last leg isn't a win, however large the total" {
  var expedition = Expedition.new(2)
  for ending in [Ending.too_cold, :shore, :shore, :shore, :too_cold] {
    expedition.finish_leg(Leg { ending, points: 15 })
  }

  expect expedition.outcome == :rescued_twice and expedition.total() == 75
}

test "each leg is the next berg, and 15 seconds nearer the shore" {
  (sailed, seconds) = each((0, 120), (1, 105), (2, 90), (3, 75), (4, 60))
  next = after_landings(List.filled(sailed, 15)).next_voyage()
  expect next.seed == u32(2 + sailed) and next.distance == 2400 - 20 * seconds
  expect next.ticks == 0 and next.chill == 0
}

test "the leg after the last berg is on berg 0" {
  expect after_landings([5], first_berg: 4294967295).next_voyage().seed == 0
}

// Presses these keys, and lets some time pass after each.
fn App.try_all(edit self, commands: [Command]) {
  for command in commands {
    @obey(command)
    for _ in 0..3 { @tick() }
  }
}

test "the planning player gets home from berg 2" {
  set_time_limit(120s)
  var app = App.new(2), single = Voyage.new(2), planner = players.Planner.new()
  app.obey(:embark)
  while app.mode is :sailing {
    move = planner.move(app.voyage)
    sail_for(edit app, 1, _ => move)
    sail_for(edit single, 1, _ => move)
    expect is_same(app.voyage, single)
  }

  for _ in 0..4 {
    app.obey(:proceed)
    planner = players.Planner.new()
    sail_out(edit app, now => planner.move(now))
  }

  expect app.expedition?.legs == [10, 15, 10, 12, 7].map(points => Leg { ending: :shore, points })
  expect app.expedition?.outcome == :home and app.expedition?.total() == 54
  expect logbook_file.read()?.entries
    == [logbook.Entry { total: 54, first_berg: 2, legs: 5, outcome: :home }]

  expect_all(screen_of(app).text(), [
    "HOME!",
    "10 + 15 + 10 + 12 + 7",
    "Total 54",
    "Number 1 in the logbook",
  ])

  app.obey(:proceed)
  expect screen_of(app).text().contains("Berg 7 ")
  expect app.mode == :title and is_same(app.voyage, Voyage.new(7)) and app.expedition is none
  expect app.best_score == 15
}

test "the patient player is too hungry after three legs, and R starts afresh" {
  set_time_limit(120s)
  var app = App.new(2)
  for command in [Command.embark, :proceed, :proceed] {
    app.obey(command)
    sail_out(edit app, players.patient_move)
  }

  app.try_all([:embark, :pause, :play(:jump)])
  expect app.expedition?.legs == [10, 4, 5].map(points => Leg { ending: :shore, points })
  expect app.voyage.ticks == 1800 and app.expedition?.outcome == :too_hungry

  app.obey(:retry)
  expect app.mode == :sailing and is_same(app.voyage, Voyage.new(2))
  expect app.expedition == Expedition.new(2)
  expect logbook_file.read()?.entries
    == [logbook.Entry { total: 19, first_berg: 2, legs: 3, outcome: :too_hungry }]
}

test "no key takes back a leg or a rescue" {
  var app = App.new(2)
  app.obey(:embark)
  sail_out(edit app, players.chipping_move)
  (tally, ended) = (app.expedition, app.voyage)
  app.try_all([:retry, :embark, :toggle_logbook, :pause, :play(:jump), :play(:kick)])
  expect app.mode == :between_legs and app.expedition == tally and is_same(app.voyage, ended)

  app.try_all([:proceed, :retry, :embark, :proceed, :pause, :retry, :embark, :toggle_logbook])
  expect app.mode == :paused and app.expedition == tally
  expect app.voyage.seed == 3 and app.voyage.ticks == 12 and app.open_logbook is none
  expect Fs.changes_tried == 0
}

test "E starts from the berg that has just ended, and does nothing during a single berg" {
  var app = App.new(2)
  app.try_all([:proceed, :embark, :pause, :embark, :pause])
  expect app.expedition is none and app.voyage.ticks == 9

  sail_out(edit app, _ => :run(:right))
  app.obey(:embark)
  expect app.mode == :sailing and is_same(app.voyage, Voyage.new(2))
  expect app.expedition == Expedition.new(2)
}

test "the cards tell of an expedition on which the chipping player is rescued twice" {
  var app = App.new(2)
  expect press(edit app, "").contains("E for an expedition")
  _ = press(edit app, "e")
  sail_out(edit app, players.chipping_move)
  var screen = press(edit app, "")
  expect_all(screen, [
    "Leg 1 of 5: A SOGGY RESCUE",
    "fish, for 10 points.",
    "Total 10. The goal after leg 2 is 12.",
  ])
  expect key_line(screen) == "Enter next leg   Q quit, and abandon the expedition"

  screen = press(edit app, "\rp")
  expect_all(screen, ["Paused", "Berg 3"])
  expect key_line(screen) == "P carry on   Q quit, and abandon the expedition"

  _ = press(edit app, "p")
  sail_out(edit app, players.chipping_move)
  screen = press(edit app, "")
  expect_all(screen, [
    "RESCUED TWICE",
    "Points by leg: 10 + 13 ",
    "Total 23",
    "Number 1 in the logbook",
    "Best score 13",
  ])
  expect key_line(screen) == "Enter title card   R this expedition again   L logbook   Q quit"
  expect_all(press(edit app, "\r"), ["STAY ON THE ICEBERG", "Berg 4 "])
}

test "on a leg, the screen shows the leg, the total so far, the goal and any rescue" {
  var app = App.new(2)
  expect_all(press(edit app, "e"), ["Leg 1 of 5", "Total 0 ", "Goal 5 ", "No rescue yet"])
  sail_out(edit app, players.chipping_move)
  expect_all(press(edit app, "\r"), ["Leg 2 of 5", "Total 10 ", "Goal 12 ", "Rescued once"])

  sail_until(edit app, now => fish.score(now.fishes) > 0, players.chipping_move)
  total = "Total {10 + fish.score(app.voyage.fishes)} "
  expect_all(press(edit app, each("", "p")), ["Leg 2 of 5", total, "Goal 12 ", "Rescued once"])
}

test "the goal is amber until the total reaches it, and a rescue is red" {
  var app = App.new(2)
  app.obey(:embark)
  sail_until(edit app, now => fish.score(now.fishes) == 4, players.chipping_move)
  while fish.score(app.voyage.fishes) == 4 {
    expect color_of(screen_of(app), "Goal 5") == screens.amber
    sail_for(edit app, 1, players.chipping_move)
  }

  expect app.voyage.ticks == 801 and screen_of(app).text().contains("Total 9 ")
  expect color_of(screen_of(app), "Goal 5") == screens.faint

  sail_out(edit app, players.chipping_move)
  app.obey(:proceed)
  expect color_of(screen_of(app), "Goal 12") == screens.amber
  expect color_of(screen_of(app), "Rescued once") == screens.red
}

// The corner is 15 columns of rows 1 to 4.
test "a leg looks like a single berg, but for the expedition's corner" {
  var single = App.new(2), leg = App.new(2)
  single.obey(:proceed)
  leg.obey(:embark)
  expect not press(edit single, "x").contains("Leg") and press(edit leg, "x").contains("Leg")
  single.tick()
  leg.tick()
  (plain, with_corner) = (sea_glyphs(single), sea_glyphs(leg))
  for row in 0..22 {
    from = if 1 <= row <= 4 { 15 } else { 0 }
    expect plain[row][from..] == with_corner[row][from..]
  }
}
