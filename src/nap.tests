// Naps: how long they last, what they leave of a voyage, and what the screen shows of them.
import random
import system { FakeDisk, FakeLog }
import extra/term_ui as ui
import ./app { App, Command }
import ./expedition
import ./fox
import ./logbook { Entry }
import ./logbook_file
import ./players
import ./sailing { is_same, sail_for, sailed_to }
import ./samples { env_with_home }
import ./screens { expect_all, key_line, let_pass, press, render, screen_of }

with Env = env_with_home(), Log = FakeLog.new(), Fs, Disk, FileInfo, FileControl = FakeDisk.new()

// These tests use five bergs over and over. This is what each does if no key is pressed:
// - Berg 2 loses a herring at tick 551. Its first warning starts at 611, and its roll at 661.
// - Berg 11 starts to roll at 216, and carries its fox to the shore at 2400 with no fish caught.
// - On berg 12 the fox is climbing at 808. Its ice crumbles at 1306, and it's in the sea at 1310.
// - Berg 14 has a warning from 886 that's called off at 901, and one from 1056 that isn't.
// - Berg 157's only warning starts at 2351, so the shore comes just before the roll would.
fn left_alone(seed: u32, ticks: Int) -> Voyage {
  var voyage = Voyage.new(seed)
  for _ in 0..ticks { voyage.tick() }
  voyage
}

// The tick at which a fox wakes, if it has been left alone until it naps.
fn waking_tick(seed: u32, start: Int) -> Int { start + length(left_alone(seed, start)) }

test "a nap lasts ten seconds, or until the fox is in the sea or the voyage is over" {
  expect waking_tick(2, 0) == 200
  expect waking_tick(12, 1200) == 1310
  expect waking_tick(11, 2300) == 2400
}

test "the fox can't nap in the air, in the sea, as it climbs or after the end" {
  (seed, tick, stance) = each(
    (u32(12), 1306, fox.Stance.airborne),
    (12, 1310, :swimming),
    (12, 808, :climbing),
    (11, 2400, :standing),
  )
  voyage = left_alone(seed, tick)
  expect voyage.fox.stance == stance and length(voyage) == 0
}

test "the fox wakes just before a roll's warning, whether or not the roll would come in the nap" {
  expect left_alone(2, 611).berg.roll.phase == :warning(:left, 1)
  expect waking_tick(2, each(410, 411, 460, 461, 600, 609)) == 610
}

test "the fox can't nap through any of a roll's warning, but can once the roll has begun" {
  start = each(610, 611, 635, 660)
  expect waking_tick(2, start) == start
  expect left_alone(11, 216).berg.roll.phase == :rolling(:left) and waking_tick(11, 216) == 416
}

test "a nap goes through a warning that's called off, or that the shore cuts short" {
  (seed, warned, start, woken) = each(
    (u32(14), 886, 800, 1000),  // The nap takes in the whole of a warning that's called off.
    (14, 886, 890, 1055),       // It starts during that one, and stops just before the next.
    (157, 2351, 2300, 2400),    // The shore cuts the warning short.
  )
  expect left_alone(seed, warned).berg.roll.phase is :warning(_, 1)
  expect waking_tick(seed, start) == woken
}

// Beside a player who naps sails one who makes the same moves, and waits instead.
test "naps leave a voyage just as waiting would, and hide none of a roll's warning" (seed: u32) {
  set_time_limit(120s)
  var app = App.new(seed), awake = App.new(seed), keys = random.new(seed), beats_of_warning = 0
  start: Command = if keys.chance(0.5) { :proceed } else { :embark }
  app.obey(start)
  awake.obey(start)
  while app.mode is :sailing {
    if keys.chance(0.1) {
      app.obey(:nap)
      slept = app.voyage.ticks - awake.voyage.ticks
      expect 0 <= slept <= 200
      for _ in 0..slept {
        expect awake.mode == :sailing and not awake.voyage.fox.is_in_sea
        was_rolling = awake.voyage.berg.roll.phase is :rolling(_)
        awake.tick()
        expect was_rolling or awake.voyage.berg.roll.phase is not :rolling(_)
      }

      if slept > 0 { beats_of_warning = 0 }
    } else {
      move = if keys.chance(0.05) { :kick } else { players.patient_move(app.voyage) }
      was_rolling = app.voyage.berg.roll.phase is :rolling(_)
      sail_for(edit app, 1, _ => move)
      sail_for(edit awake, 1, _ => move)
      phase = app.voyage.berg.roll.phase
      expect was_rolling or phase is not :rolling(_) or beats_of_warning >= 50
      beats_of_warning = if phase is :warning(_, _) { beats_of_warning + 1 } else { 0 }
    }

    expect is_same(app.voyage, awake.voyage)
    expect (app.mode, app.expedition, app.best_score)
      == (awake.mode, awake.expedition, awake.best_score)
  }
}

test "N skips ten seconds at once, and then the game goes on at its usual pace" {
  var app = App.new(2), session = ui.Session.new((80, 24))
  session.send_keys(each("\rn", "\rN"))
  _ = let_pass(edit session, edit app, 0)
  expect app.voyage.ticks == 200 and app.voyage.berg.ice.size() == 714
  _ = let_pass(edit session, edit app, 20)
  expect app.voyage.ticks == 220
}

test "each press is one nap, and a fish that melts out in one is lost" {
  var app = App.new(2)
  top_line = "{press(edit app, "\rnnn").lines()[0]}"
  expect app.voyage.ticks == 600 and app.voyage.berg.ice.size() == 659
  expect app.voyage.fishes.filter(fish => fish.fate is :lost).map(fish => fish.kind) == [:herring]
  expect top_line.contains("Score 0 ") and top_line.count("·") == 1 and top_line.count("○") == 6
}

test "a fox that falls into the sea wakes at once, and can't nap there" {
  var app = sailed_to(12, 1200, players.idle_move)
  expect app.voyage.chill == 0
  for _ in 0..2 {
    expect press(edit app, "n").contains("Brrr! Swim back to the ice")
    expect app.voyage.ticks == 1310 and app.voyage.chill == 5
  }
}

// The planning player has caught all of berg 3's fish by tick 930, and is 38 ticks from the shore.
test "a leg that ends in a nap is counted once, and gets its usual card" {
  var app = App.new(3), planner = players.Planner.new()
  app.obey(:embark)
  sail_for(edit app, 930, now => planner.move(now))

  card = press(edit app, "n")
  expect_all(card, ["Leg 1 of 5: LAND!", "for 15 points.", "Total 15. "])
  expect press(edit app, "n") == card and app.voyage.ticks == 968
  expect app.expedition?.legs == [expedition.Leg { ending: :shore, points: 15 }]

  expect press(edit app, "\r").contains("Leg 2 of 5")
  expect app.voyage.seed == 4 and app.voyage.ticks == 0
}

test "an expedition that ends in a nap is saved once" {
  var app = App.new(11)
  app.obey(:embark)
  for _ in 0..2300 { app.tick() }
  for _ in 0..2 {
    expect_all(press(edit app, "n"), ["TOO HUNGRY TO GO ON", "Total 0 ", "Number 1 in the logbook"])
    expect app.voyage.ticks == 2400 and app.voyage.ending == :shore
    app.tick()
  }

  expect logbook_file.read()?.entries
    == [Entry { total: 0, first_berg: 11, legs: 1, outcome: :too_hungry }]
}

test "N does nothing on the title card, in the logbook, in the air or in a pause, then or later" {
  var app = App.new(2), session = ui.Session.new((80, 24))
  for keys in ["", "l", "l\rw"] {
    screen = press(edit app, keys)
    expect press(edit app, "n") == screen and app.voyage.ticks == 0
  }

  expect app.voyage.fox.stance == :airborne
  _ = let_pass(edit session, edit app, 30)
  expect app.voyage.fox.stance == :standing and app.voyage.ticks == 30

  expect press(edit app, "pn").contains("Paused") and app.voyage.ticks == 30
  _ = press(edit app, "p")
  _ = let_pass(edit session, edit app, 1)
  expect app.voyage.ticks == 31
}

test "a warning is on the screen for two and a half seconds, even if N is held down" {
  var app = App.new(2), session = ui.Session.new((40, 12)), shown = 0s
  attitude = app.voyage.berg.roll.attitude
  session.send_keys("\r")
  for _ in 0..300 {
    session.send_keys("nn")
    screen = render(edit session, edit app).text()
    if app.voyage.berg.roll.attitude != attitude { break }
    if screen.contains("TILTING LEFT") { shown += 10ms }
    session.advance(10ms)
  }

  expect shown == 2500ms and app.voyage.berg.roll.attitude != attitude
}

test "the bottom line offers a nap while sailing, and not on the title card" {
  var app = App.new(2)
  moves = "← → run   ↑ jump   X kick   ↓ stomp a crack"
  expect key_line(press(edit app, "")) == "{moves}   P pause   Q quit"
  expect key_line(press(edit app, each("\r", "e"))) == "{moves}   N nap   P pause   Q quit"
}

test "Zzz shows for a second after a nap, and doesn't hold up the keys" {
  var app = App.new(2), session = ui.Session.new((80, 24))
  has_colors = each(true, false)
  session.send_keys("\r")
  expect not let_pass(edit session, edit app, 0, has_colors).contains("Zzz")
  session.send_keys("nw")
  expect let_pass(edit session, edit app, 0, has_colors).contains("Zzz")
  expect app.voyage.fox.stance == :airborne
  for beat in 1..=25 {
    expect let_pass(edit session, edit app, 1, has_colors).contains("Zzz") == (beat < 20)
  }
}

// Without color, only the fox is drawn in full blocks, unless there's a warning or a shore.
fn expect_zzz_near_fox(screen: Str) {
  rows = screen.lines()
  row = rows.find_where(line => line.contains("Zzz")) else panic("there's no Zzz in {screen}")
  column = rows[row].cut_text("Zzz").0.char_count()
  expect rows[row - 1..=row + 2].any(
    line => line.pad_end(80).char_list()[column - 9..column].has('█')
  )
}

test "Zzz follows the fox through a jump, on a leg of any berg" (seed: u32) {
  var app = App.new(seed)
  app.obey(:embark)
  app.obey(:nap)
  app.obey(:play(:jump))
  for _ in 0..10 {
    expect_zzz_near_fox(screen_of(app, has_colors: false).text())
    app.tick()
  }
}

test "Zzz follows a fox that wakes in the sea, and stays up in a pause" {
  var app = sailed_to(12, 1200, players.idle_move)
  app.obey(:nap)
  expect_zzz_near_fox(screen_of(app, has_colors: false).text())
  app.obey(:pause)
  for _ in 0..40 { app.tick() }
  expect_all(screen_of(app).text(), ["Paused", "Zzz"])
  expect not press(edit app, "r").contains("Zzz")
}

test "there's no Zzz if the fox couldn't nap, or once the voyage is over" {
  (seed, tick, keys, text) = each(
    (u32(2), 620, "n", "TILTING"),  // A warning has begun, so the fox can't nap.
    (11, 2300, "n", "LAND!"),       // The voyage ends in the nap.
    (157, 2100, "nn", "LAND!"),     // It ends in a second nap, while the first one's Zzz is up.
  )
  var app = sailed_to(seed, tick, players.idle_move)
  screen = press(edit app, keys)
  expect screen.contains(text) and not screen.contains("Zzz")
}
