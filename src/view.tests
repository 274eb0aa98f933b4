// A Session runs the view with no terminal.
import system { FakeDisk, FakeLog }
import ./expedition
import ./fish
import ./logbook { Entry }
import ./logbook_file
import ./players
import ./sailing { sail_for, sail_out, sail_until, sailed_to }
import ./samples { env_with_home }
import ./screens { expect_all, key_line, let_pass, press, render, screen_of, sea_glyphs }
import ./sprites

with Env = env_with_home(), Log = FakeLog.new(), Fs, Disk, FileInfo, FileControl = FakeDisk.new()

test "a screen of any size can be drawn" {
  (columns, rows) = (each(0, 1, 7, 80, 131), each(0, 1, 3, 24, 45))
  var app = App.new(1), session = ui.Session.new((columns, rows))
  expect render(edit session, edit app).rows == rows
  session.send_keys("\rx")
  session.advance(50ms)
  expect render(edit session, edit app).rows == rows
}

// Sets sail, types these keys, and then lets half a second pass.
fn after_typing(keys: Str) -> App {
  var app = App.new(1), session = ui.Session.new((80, 24))
  session.send_keys("\r{keys}")
  _ = let_pass(edit session, edit app, 10)
  app
}

test "the arrows and the letters move the fox" {
  expect after_typing(each("\x1b[C", "d")).voyage.fox.paws.x > 2.0
  expect after_typing(each("\x1b[D\x1b[D", "aa")).voyage.fox.paws.x < -2.0
  expect after_typing(each("\x1b[A", "w", " ")).voyage.fox.stance == :airborne
}

test "x kicks, and down stomps" {
  untouched = after_typing("").voyage.berg.ice.size()
  expect after_typing(each("x", "X", "k")).voyage.berg.ice.size() < untouched - 15
  expect untouched - 15 < after_typing(each("\x1b[B", "s")).voyage.berg.ice.size() < untouched - 5
}

test command_for {
  :left      => :play(:run(:left))
  :char('A') => :play(:run(:left))
  :right     => :play(:run(:right))
  :char('D') => :play(:run(:right))
  :char('W') => :play(:jump)
  :char('S') => :play(:stomp)
  :char('K') => :play(:kick)
  :char('n') => :nap
  :char('N') => :nap
  :escape    => :pause
  :char('p') => :pause
  :char('P') => :pause
  :enter     => :proceed
  :char('r') => :retry
  :char('R') => :retry
  :char('e') => :embark
  :char('E') => :embark
  :char('l') => :toggle_logbook
  :char('L') => :toggle_logbook
  :char('z') => none
}

test "a voyage that reaches the shore ends with its own card, and its score stays as it is" {
  var app = App.new(2), session = ui.Session.new((80, 24))
  app.obey(:proceed)
  sail_out(edit app, players.patient_move)

  caught = app.voyage.fishes.filter(fish => fish.fate is :caught)
  points = caught.sum(fish => fish.kind.points)
  expect points > caught.size
  for keys in ["", "x", "s", "dd", "p"] {
    session.send_keys(keys)
    session.advance(50ms)
    screen = render(edit session, edit app).text()
    expect screen.contains("LAND!") and screen.contains("Berg 2   Best score {points}")
    expect screen.contains("{caught.size} of 7 fish, for {points} points.")
  }
}

test "the screen tells the story of a voyage" {
  var app = App.new(2), session = ui.Session.new((80, 24))
  expect render(edit session, edit app).text().contains("STAY ON THE ICEBERG")
  session.send_keys("\r")
  expect render(edit session, edit app).text().contains("Kick: rolls left")

  session.send_keys("x")
  _ = render(edit session, edit app)
  for _ in 0..50 {
    app.tick()
    expect render(edit session, edit app)
      .text()
      .contains("►►► TILTING LEFT! Run right. It rolls in")
  }

  app.tick()
  expect render(edit session, edit app).text().contains("►►► ROLLING! Run right ►►►")

  sail_out(edit app, _ => :run(:left))

  screen = render(edit session, edit app).text()
  expect screen.contains("A SOGGY RESCUE") and screen.contains("0 of 7 fish, for 0 points.")
  expect screen.contains("A boat scoops up one very cold fox.")
}

test "a warning is on the screen for two and a half seconds, even if keys are pressed meanwhile" {
  (seed, keys, warning) = each((u32(2), "\rx", "TILTING LEFT"), (5, "\rax", "TILTING RIGHT"))
  mashed = each("", "z\r")
  var app = App.new(seed), session = ui.Session.new((40, 12)), shown = 0s
  attitude = app.voyage.berg.roll.attitude
  session.send_keys(keys)

  // These steps are shorter than a tick, since a timer skips the beats that it has missed.
  for _ in 0..300 {
    if render(edit session, edit app).text().contains(warning) {
      expect app.voyage.berg.roll.attitude == attitude
      shown += 10ms
    }

    session.send_keys(mashed)
    session.advance(10ms)
  }

  expect shown == 2500ms and app.voyage.berg.roll.attitude != attitude
}

test "a pause doesn't use up a warning" {
  var app = App.new(2), session = ui.Session.new((40, 12))
  session.send_keys("\rx")
  for keys in ["", "p", "", "", "p"] {
    session.send_keys(keys)
    _ = let_pass(edit session, edit app, 20)
  }

  expect app.voyage.berg.roll.phase == :warning(:left, 40)
}

test "a fish's notice stays up in a pause" {
  var app = App.new(2), session = ui.Session.new((80, 24))
  app.obey(:proceed)
  app.obey(:play(:kick))
  sail_until(edit app, now => fish.score(now.fishes) > 0, players.patient_move)

  app.obey(:pause)
  for _ in 0..100 { app.tick() }
  screen = render(edit session, edit app).text()
  expect screen.contains("Paused") and screen.contains("+1 herring")
}

test "a fox that cuts itself off is told why the boat came, and which fish it lost" {
  var app = App.new(1), session = ui.Session.new((80, 24))
  app.obey(:proceed)
  sail_out(edit app, players.self_stranding_move)

  screen = render(edit session, edit app).text()
  expect screen.contains("A SOGGY RESCUE") and screen.contains("herring lost")
  expect screen.contains("There's too little ice left to carry a fox.")
}

test "the screen says when a kick would leave too little ice, in place of the roll" {
  var app = sailed_to(11, 580, players.chipping_move)
  expect app.voyage.berg.ice.size() == 67
  screen = screen_of(app).text()
  expect screen.contains("Kick: too little ice!") and not screen.contains("Kick: no roll yet")

  app.obey(:play(:kick))
  expect app.voyage.berg.ice.size() == 59
  app.tick()
  expect app.voyage.ending == :too_little_ice
}

test "the screen says when a stomp would leave too little ice, and not of one that leaves plenty" {
  (tick, is_warned, left) = each((120, false, 411), (200, true, 6))
  var app = sailed_to(81, tick, players.stomping_move)
  screen = screen_of(app).text()
  expect screen.contains("Stomp: too little ice!") == is_warned
    and screen.contains("Stomp") == is_warned

  app.obey(:play(:stomp))
  expect app.voyage.berg.ice.size() == left
  app.tick()
  expect app.voyage.ending == if is_warned { some(voyage.Ending.too_little_ice) } else { none }
}

fn expect_title_hides_no_fish(seed: u32, size: (Int, Int)) {
  title = sea_glyphs(App.new(seed), size)
  open_sea = sea_glyphs(sailed_to(seed, 0, players.idle_move), size)
  inks = fish.Kind.all.map(kind => picture.terminal_color(sprites.color_of(kind)))
  var seen = 0
  for row, glyphs in open_sea {
    for column, glyph in glyphs {
      if inks.has(glyph.style.color) or inks.has(glyph.style.background) {
        expect title[row][column] == glyph
        seen += 1
      }
    }
  }

  expect seen >= 7 * 5
}

test "all seven fish can be seen along with the title card" {
  var app = App.new(2)
  screen = screen_of(app).text()
  expect screen.contains("STAY ON THE ICEBERG") and screen.contains("Berg 2")
  expect_title_hides_no_fish(2, each((80, 24), (80, 50), (200, 24), (131, 45)))
}

test "the title card hides no fish on any berg" (seed: u32) {
  expect_title_hides_no_fish(seed, (80, 24))
}

test "N skips ten seconds at once, and then the game goes on at its usual pace" {
  var app = App.new(2), session = ui.Session.new((80, 24))
  session.send_keys(each("\rn", "\rN"))
  _ = let_pass(edit session, edit app, 0)
  expect app.voyage.ticks == 200 and app.voyage.berg.ice.size() == 714
  _ = let_pass(edit session, edit app, 20)
  expect app.voyage.ticks == 220
}

test "each press is one nap, and a fish that melts out in one is lost" {
  var app = App.new(2)
  top_line = "{press(edit app, "\rnnn").lines()[0]}"
  expect app.voyage.ticks == 600 and app.voyage.berg.ice.size() == 659
  expect app.voyage.fishes.filter(fish => fish.fate is :lost).map(fish => fish.kind) == [:herring]
  expect top_line.contains("Score 0 ") and top_line.count("·") == 1 and top_line.count("○") == 6
}

test "a fox that falls into the sea wakes at once, and can't nap there" {
  var app = sailed_to(12, 1200, players.idle_move)
  expect app.voyage.chill == 0
  for _ in 0..2 {
    expect press(edit app, "n").contains("Brrr! Swim back to the ice")
    expect app.voyage.ticks == 1310 and app.voyage.chill == 5
  }
}

test "a leg that ends in a nap is counted once, and gets its usual card" {
  var app = App.new(3), planner = players.Planner.new()
  app.obey(:embark)
  sail_for(edit app, 930, now => planner.move(now))

  card = press(edit app, "n")
  expect_all(card, ["Leg 1 of 5: LAND!", "for 15 points.", "Total 15. "])
  expect press(edit app, "n") == card and app.voyage.ticks == 968
  expect app.expedition?.legs == [expedition.Leg { ending: :shore, points: 15 }]

  expect press(edit app, "\r").contains("Leg 2 of 5")
  expect app.voyage.seed == 4 and app.voyage.ticks == 0
}

test "an expedition that ends in a nap is saved once" {
  var app = App.new(11)
  app.obey(:embark)
  for _ in 0..2300 { app.tick() }
  for _ in 0..2 {
    expect_all(press(edit app, "n"), ["TOO HUNGRY TO GO ON", "Total 0 ", "Number 1 in the logbook"])
    expect app.voyage.ticks == 2400 and app.voyage.ending == :shore
    app.tick()
  }

  expect logbook_file.read()?.entries
    == [Entry { total: 0, first_berg: 11, legs: 1, outcome: :too_hungry }]
}

test "N does nothing on the title card, in the logbook, in the air or in a pause, then or later" {
  var app = App.new(2), session = ui.Session.new((80, 24))
  for keys in ["", "l", "l\rw"] {
    screen = press(edit app, keys)
    expect press(edit app, "n") == screen and app.voyage.ticks == 0
  }

  expect app.voyage.fox.stance == :airborne
  _ = let_pass(edit session, edit app, 30)
  expect app.voyage.fox.stance == :standing and app.voyage.ticks == 30

  expect press(edit app, "pn").contains("Paused") and app.voyage.ticks == 30
  _ = press(edit app, "p")
  _ = let_pass(edit session, edit app, 1)
  expect app.voyage.ticks == 31
}

test "a warning is on the screen for two and a half seconds, even if N is held down" {
  var app = App.new(2), session = ui.Session.new((40, 12)), shown = 0s
  attitude = app.voyage.berg.roll.attitude
  session.send_keys("\r")
  for _ in 0..300 {
    session.send_keys("nn")
    screen = render(edit session, edit app).text()
    if app.voyage.berg.roll.attitude != attitude { break }
    if screen.contains("TILTING LEFT") { shown += 10ms }
    session.advance(10ms)
  }

  expect shown == 2500ms and app.voyage.berg.roll.attitude != attitude
}

test "the bottom line offers a nap while sailing, and not on the title card" {
  var app = App.new(2)
  moves = "← → run   ↑ jump   X kick   ↓ stomp a crack"
  expect key_line(press(edit app, "")) == "{moves}   P pause   Q quit"
  expect key_line(press(edit app, each("\r", "e"))) == "{moves}   N nap   P pause   Q quit"
}

test "Zzz shows for a second after a nap, and doesn't hold up the keys" {
  var app = App.new(2), session = ui.Session.new((80, 24))
  has_colors = each(true, false)
  session.send_keys("\r")
  expect not let_pass(edit session, edit app, 0, has_colors).contains("Zzz")
  session.send_keys("nw")
  expect let_pass(edit session, edit app, 0, has_colors).contains("Zzz")
  expect app.voyage.fox.stance == :airborne
  for beat in 1..=25 {
    expect let_pass(edit session, edit app, 1, has_colors).contains("Zzz") == (beat < 20)
  }
}

// Without color, only the fox is drawn in full blocks, unless there's a warning or a shore.
fn expect_zzz_near_fox(screen: Str) {
  rows = screen.lines()
  row = rows.find_where(line => line.contains("Zzz")) else panic("there's no Zzz in {screen}")
  column = rows[row].cut_text("Zzz").0.char_count()
  expect rows[row - 1..=row + 2].any(
    line => line.pad_end(80).char_list()[column - 9..column].has('█')
  )
}

test "Zzz follows the fox through a jump, on a leg of any berg" (seed: u32) {
  var app = App.new(seed)
  app.obey(:embark)
  app.obey(:nap)
  app.obey(:play(:jump))
  for _ in 0..10 {
    expect_zzz_near_fox(screen_of(app, has_colors: false).text())
    app.tick()
  }
}

test "Zzz follows a fox that wakes in the sea, and stays up in a pause" {
  var app = sailed_to(12, 1200, players.idle_move)
  app.obey(:nap)
  expect_zzz_near_fox(screen_of(app, has_colors: false).text())
  app.obey(:pause)
  for _ in 0..40 { app.tick() }
  expect_all(screen_of(app).text(), ["Paused", "Zzz"])
  expect not press(edit app, "r").contains("Zzz")
}

test "there's no Zzz if the fox couldn't nap, or once the voyage is over" {
  (seed, tick, keys, text) =
    each((u32(2), 620, "n", "TILTING"), (11, 2300, "n", "LAND!"), (157, 2100, "nn", "LAND!"))
  var app = sailed_to(seed, tick, players.idle_move)
  screen = press(edit app, keys)
  expect screen.contains(text) and not screen.contains("Zzz")
}

test "the notices of fish that are caught close together can all be read" {
  (seed, tick, one, other) =
    each((u32(0), 1029, "+1 herring", "+3 salmon"), (9, 309, "+3 salmon", "+5 golden cod"))
  var planner = players.Planner.new()
  var app = sailed_to(seed, tick, now => planner.move(now))
  expect_all(screen_of(app, has_colors: each(true, false)).text(), [one, other])
}

test "two herring get two notices" {
  var planner = players.Planner.new()
  var app = sailed_to(46, 725, now => planner.move(now))
  expect screen_of(app, has_colors: each(true, false)).text().count("+1 herring") == 2
}

test "the notices of fish that are lost close together can all be read" {
  var app = sailed_to(16, 1812, now => if now.ticks == 10 { :kick } else { none })
  expect_all(screen_of(app).text(), ["golden cod lost", "salmon lost"])
}
