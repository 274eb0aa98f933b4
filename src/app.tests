import system { FakeDisk, FakeLog }
import ./sailing { sail_out, sail_until }
import ./samples { env_with_home }
import ./screens { expect_all, press }

with Env = env_with_home(), Log = FakeLog.new(), Fs, Disk, FileInfo, FileControl = FakeDisk.new()

test "the voyage stands still on the title and in a pause" {
  var app = App.new(2)
  app.obey(:play(:kick))
  for _ in 0..10 { app.tick() }
  app.obey(:proceed)
  for _ in 0..3 { app.tick() }
  app.obey(:pause)
  app.obey(:play(:kick))
  for _ in 0..10 { app.tick() }
  expect app.voyage.ticks == 3 and app.voyage.berg.ice == Voyage.new(2).berg.ice

  app.obey(each(Command.pause, :proceed))
  app.tick()
  expect app.voyage.ticks == 4
}

test "the jump key sets sail too, with no jump" {
  var app = App.new(2)
  app.obey(:play(:jump))
  expect app.mode == :sailing and app.voyage.fox.stance == :standing
}

test "a stray key doesn't throw a voyage away" {
  var app = App.new(2)
  app.obey(:proceed)
  for _ in 0..3 { app.tick() }
  app.obey(each(Command.retry, :proceed))
  expect app.voyage.ticks == 3
}

test "after the end comes the next berg or the same one, and the best score is kept" {
  var app = App.new(2)
  app.obey(:proceed)
  app.obey(:play(:kick))
  for _ in 0..120 { app.tick() }
  sail_out(edit app, _ => :run(:right))

  score = fish.score(app.voyage.fishes)
  app.obey(:play(:jump))
  expect app.mode == :over and score > 0

  (command, seed) = each((Command.proceed, u32(3)), (:retry, 2))
  app.obey(command)
  expect app.mode == :sailing and app.voyage.seed == seed and app.voyage.ticks == 0
  expect app.best_score == score
}

test "berg 0 comes after the last berg" {
  var app = App.new(4294967295)
  _ = press(edit app, "\r")
  sail_out(edit app, _ => :run(:right))
  expect_all(press(edit app, "\rp"), ["Paused", "Berg 0 "])
}

test "a paused berg can be started again, and the abandoned score doesn't count" {
  var app = App.new(2)
  app.obey(:proceed)
  app.obey(:play(:kick))
  for _ in 0..120 { app.tick() }
  sail_until(edit app, now => fish.score(now.fishes) > 0, _ => :run(:right))

  app.obey(:pause)
  app.obey(:retry)
  expect app.mode == :sailing and app.best_score == 0
  expect app.voyage.fishes == Voyage.new(2).fishes and app.voyage.berg.ice == Voyage.new(2).berg.ice
}
