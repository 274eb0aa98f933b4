import random
import system { FakeDisk, FakeLog }
import ./players
import ./sailing { sail_for, sail_out, sail_until }
import ./samples { env_with_home }
import ./screens { expect_all, screen_of }

with Env = env_with_home(), Log = FakeLog.new(), Fs, Disk, FileInfo, FileControl = FakeDisk.new()

test "the voyage stands still on the title and in a pause" {
  var app = App.new(2)
  app.obey(:play(:kick))
  for _ in 0..10 { app.tick() }
  app.obey(:proceed)
  for _ in 0..3 { app.tick() }
  app.obey(:pause)
  app.obey(:play(:kick))
  for _ in 0..10 { app.tick() }
  expect app.voyage.ticks == 3 and app.voyage.berg.ice == Voyage.new(2).berg.ice

  app.obey(each(Command.pause, :proceed))
  app.tick()
  expect app.voyage.ticks == 4
}

test "the jump key sets sail too, with no jump" {
  var app = App.new(2)
  app.obey(:play(:jump))
  expect app.mode == :sailing and app.voyage.fox.stance == :standing
}

test "a stray key doesn't throw a voyage away" {
  var app = App.new(2)
  app.obey(:proceed)
  for _ in 0..3 { app.tick() }
  app.obey(each(Command.retry, :proceed))
  expect app.voyage.ticks == 3
}

test "after the end comes the next berg or the same one, and the best score is kept" {
  var app = App.new(2)
  app.obey(:proceed)
  app.obey(:play(:kick))
  for _ in 0..120 { app.tick() }
  sail_out(edit app, _ => :run(:right))

  score = fish.score(app.voyage.fishes)
  app.obey(:play(:jump))
  expect app.mode == :over and score > 0

  (command, seed) = each((Command.proceed, u32(3)), (:retry, 2))
  app.obey(command)
  expect app.mode == :sailing and app.voyage.seed == seed and app.voyage.ticks == 0
  expect app.best_score == score
}

test "a paused berg can be started again, and the abandoned score doesn't count" {
  var app = App.new(2)
  app.obey(:proceed)
  app.obey(:play(:kick))
  for _ in 0..120 { app.tick() }
  sail_until(edit app, now => fish.score(now.fishes) > 0, _ => :run(:right))

  app.obey(:pause)
  app.obey(:retry)
  expect app.mode == :sailing and app.best_score == 0
  expect app.voyage.fishes == Voyage.new(2).fishes and app.voyage.berg.ice == Voyage.new(2).berg.ice
}

fn is_same(one: Voyage, other: Voyage) -> Bool {
  (one.seed, one.ticks, one.distance, one.chill, one.ending)
      == (other.seed, other.ticks, other.distance, other.chill, other.ending)
    and one.berg == other.berg
    and one.fox == other.fox
    and one.fishes == other.fishes
}

// Presses these keys, and lets some time pass after each.
fn App.try_all(edit self, commands: [Command]) {
  for command in commands {
    @obey(command)
    for _ in 0..3 { @tick() }
  }
}

test "the planning player gets home from berg 2" {
  set_time_limit(120s)
  var app = App.new(2), single = Voyage.new(2), planner = players.Planner.new()
  app.obey(:embark)
  while app.mode is :sailing {
    move = planner.move(app.voyage)
    sail_for(edit app, 1, _ => move)
    sail_for(edit single, 1, _ => move)
    expect is_same(app.voyage, single)
  }

  for _ in 0..4 {
    app.obey(:proceed)
    planner = players.Planner.new()
    sail_out(edit app, now => planner.move(now))
  }

  expect app.expedition?.legs == [10, 15, 10, 12, 7].map(points => Leg { ending: :shore, points })
  expect app.expedition?.outcome == :home and app.expedition?.total() == 54
  expect logbook_file.read()?.entries
    == [logbook.Entry { total: 54, first_berg: 2, legs: 5, outcome: :home }]

  expect_all(screen_of(app).text(), [
    "HOME!",
    "10 + 15 + 10 + 12 + 7",
    "Total 54",
    "Number 1 in the logbook",
  ])

  app.obey(:proceed)
  expect screen_of(app).text().contains("Berg 7 ")
  expect app.mode == :title and is_same(app.voyage, Voyage.new(7)) and app.expedition is none
  expect app.best_score == 15
}

test "the patient player is too hungry after three legs, and R starts afresh" {
  set_time_limit(120s)
  var app = App.new(2)
  for command in [Command.embark, :proceed, :proceed] {
    app.obey(command)
    sail_out(edit app, players.patient_move)
  }

  app.try_all([:embark, :pause, :play(:jump)])
  expect app.expedition?.legs == [10, 4, 5].map(points => Leg { ending: :shore, points })
  expect app.voyage.ticks == 1800 and app.expedition?.outcome == :too_hungry

  app.obey(:retry)
  expect app.mode == :sailing and is_same(app.voyage, Voyage.new(2))
  expect app.expedition == Expedition.new(2)
  expect logbook_file.read()?.entries
    == [logbook.Entry { total: 19, first_berg: 2, legs: 3, outcome: :too_hungry }]
}

test "no key takes back a leg or a rescue" {
  var app = App.new(2)
  app.obey(:embark)
  sail_out(edit app, players.chipping_move)
  (tally, ended) = (app.expedition, app.voyage)
  app.try_all([:retry, :embark, :toggle_logbook, :pause, :play(:jump), :play(:kick)])
  expect app.mode == :between_legs and app.expedition == tally and is_same(app.voyage, ended)

  app.try_all([:proceed, :retry, :embark, :proceed, :pause, :retry, :embark, :toggle_logbook])
  expect app.mode == :paused and app.expedition == tally
  expect app.voyage.seed == 3 and app.voyage.ticks == 12 and app.open_logbook is none
  expect Fs.changes_tried == 0
}

test "E starts from the berg that has just ended, and does nothing during a single berg" {
  var app = App.new(2)
  app.try_all([:proceed, :embark, :pause, :embark, :pause])
  expect app.expedition is none and app.voyage.ticks == 9

  sail_out(edit app, _ => :run(:right))
  app.obey(:embark)
  expect app.mode == :sailing and is_same(app.voyage, Voyage.new(2))
  expect app.expedition == Expedition.new(2)
}

// Beside a player who naps sails one who makes the same moves, and waits instead.
test "naps leave a voyage just as waiting would, and hide none of a roll's warning" (seed: u32) {
  set_time_limit(120s)
  var app = App.new(seed), awake = App.new(seed), keys = random.new(seed), beats_of_warning = 0
  start: Command = if keys.chance(0.5) { :proceed } else { :embark }
  app.obey(start)
  awake.obey(start)
  while app.mode is :sailing {
    if keys.chance(0.1) {
      app.obey(:nap)
      slept = app.voyage.ticks - awake.voyage.ticks
      expect 0 <= slept <= 200
      for _ in 0..slept {
        expect awake.mode == :sailing and not awake.voyage.fox.is_in_sea
        was_rolling = awake.voyage.berg.roll.phase is :rolling(_)
        awake.tick()
        expect was_rolling or awake.voyage.berg.roll.phase is not :rolling(_)
      }

      if slept > 0 { beats_of_warning = 0 }
    } else {
      move = if keys.chance(0.05) { :kick } else { players.patient_move(app.voyage) }
      was_rolling = app.voyage.berg.roll.phase is :rolling(_)
      sail_for(edit app, 1, _ => move)
      sail_for(edit awake, 1, _ => move)
      phase = app.voyage.berg.roll.phase
      expect was_rolling or phase is not :rolling(_) or beats_of_warning >= 50
      beats_of_warning = if phase is :warning(_, _) { beats_of_warning + 1 } else { 0 }
    }

    expect is_same(app.voyage, awake.voyage)
    expect (app.mode, app.expedition, app.best_score)
      == (awake.mode, awake.expedition, awake.best_score)
  }
}
