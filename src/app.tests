import random
import system { FakeDisk, FakeLog }
import ./players
import ./sailing { is_same, sail_for, sail_out, sail_until }
import ./samples { env_with_home }

with Env = env_with_home(), Log = FakeLog.new(), Fs, Disk, FileInfo, FileControl = FakeDisk.new()

test "the voyage stands still on the title and in a pause" {
  var app = App.new(2)
  app.obey(:play(:kick))
  for _ in 0..10 { app.tick() }
  app.obey(:proceed)
  for _ in 0..3 { app.tick() }
  app.obey(:pause)
  app.obey(:play(:kick))
  for _ in 0..10 { app.tick() }
  expect app.voyage.ticks == 3 and app.voyage.berg.ice == Voyage.new(2).berg.ice

  app.obey(each(Command.pause, :proceed))
  app.tick()
  expect app.voyage.ticks == 4
}

test "the jump key sets sail too, with no jump" {
  var app = App.new(2)
  app.obey(:play(:jump))
  expect app.mode == :sailing and app.voyage.fox.stance == :standing
}

test "a stray key doesn't throw a voyage away" {
  var app = App.new(2)
  app.obey(:proceed)
  for _ in 0..3 { app.tick() }
  app.obey(each(Command.retry, :proceed))
  expect app.voyage.ticks == 3
}

test "after the end comes the next berg or the same one, and the best score is kept" {
  var app = App.new(2)
  app.obey(:proceed)
  app.obey(:play(:kick))
  for _ in 0..120 { app.tick() }
  sail_out(edit app, _ => :run(:right))

  score = fish.score(app.voyage.fishes)
  app.obey(:play(:jump))
  expect app.mode == :over and score > 0

  (command, seed) = each((Command.proceed, u32(3)), (:retry, 2))
  app.obey(command)
  expect app.mode == :sailing and app.voyage.seed == seed and app.voyage.ticks == 0
  expect app.best_score == score
}

test "a paused berg can be started again, and the abandoned score doesn't count" {
  var app = App.new(2)
  app.obey(:proceed)
  app.obey(:play(:kick))
  for _ in 0..120 { app.tick() }
  sail_until(edit app, now => fish.score(now.fishes) > 0, _ => :run(:right))

  app.obey(:pause)
  app.obey(:retry)
  expect app.mode == :sailing and app.best_score == 0
  expect app.voyage.fishes == Voyage.new(2).fishes and app.voyage.berg.ice == Voyage.new(2).berg.ice
}

// Beside a player who naps sails one who makes the same moves, and waits instead.
test "naps leave a voyage just as waiting would, and hide none of a roll's warning" (seed: u32) {
  set_time_limit(120s)
  var app = App.new(seed), awake = App.new(seed), keys = random.new(seed), beats_of_warning = 0
  start: Command = if keys.chance(0.5) { :proceed } else { :embark }
  app.obey(start)
  awake.obey(start)
  while app.mode is :sailing {
    if keys.chance(0.1) {
      app.obey(:nap)
      slept = app.voyage.ticks - awake.voyage.ticks
      expect 0 <= slept <= 200
      for _ in 0..slept {
        expect awake.mode == :sailing and not awake.voyage.fox.is_in_sea
        was_rolling = awake.voyage.berg.roll.phase is :rolling(_)
        awake.tick()
        expect was_rolling or awake.voyage.berg.roll.phase is not :rolling(_)
      }

      if slept > 0 { beats_of_warning = 0 }
    } else {
      move = if keys.chance(0.05) { :kick } else { players.patient_move(app.voyage) }
      was_rolling = app.voyage.berg.roll.phase is :rolling(_)
      sail_for(edit app, 1, _ => move)
      sail_for(edit awake, 1, _ => move)
      phase = app.voyage.berg.roll.phase
      expect was_rolling or phase is not :rolling(_) or beats_of_warning >= 50
      beats_of_warning = if phase is :warning(_, _) { beats_of_warning + 1 } else { 0 }
    }

    expect is_same(app.voyage, awake.voyage)
    expect (app.mode, app.expedition, app.best_score)
      == (awake.mode, awake.expedition, awake.best_score)
  }
}
