// The keys, the timer and the screen's size. What's on the screen is tested with its own subject.
import system { FakeDisk, FakeLog }
import ./sailing { sail_out }
import ./samples { env_with_home }
import ./screens { expect_all, let_pass, render, screen_of }

with Env = env_with_home(), Log = FakeLog.new(), Fs, Disk, FileInfo, FileControl = FakeDisk.new()

test "a screen of any size can be drawn" {
  (columns, rows) = (each(0, 1, 7, 80, 131), each(0, 1, 3, 24, 45))
  var app = App.new(1), session = ui.Session.new((columns, rows))
  expect render(edit session, edit app).rows == rows
  session.send_keys("\rx")
  session.advance(50ms)
  expect render(edit session, edit app).rows == rows
}

// Sets sail, types these keys, and then lets half a second pass.
fn after_typing(keys: Str) -> App {
  var app = App.new(1), session = ui.Session.new((80, 24))
  session.send_keys("\r{keys}")
  _ = let_pass(edit session, edit app, 10)
  app
}

test "the arrows and the letters move the fox" {
  expect after_typing(each("\x1b[C", "d")).voyage.fox.paws.x > 2.0
  expect after_typing(each("\x1b[D\x1b[D", "aa")).voyage.fox.paws.x < -2.0
  expect after_typing(each("\x1b[A", "w", " ")).voyage.fox.stance == :airborne
}

test "x kicks, and down stomps" {
  untouched = after_typing("").voyage.berg.ice.size()
  expect after_typing(each("x", "X", "k")).voyage.berg.ice.size() < untouched - 15
  expect untouched - 15 < after_typing(each("\x1b[B", "s")).voyage.berg.ice.size() < untouched - 5
}

test "Ctrl-X doesn't kick, Ctrl-N doesn't nap, and the game goes on after Ctrl-Q" {
  var app = App.new(2), session = ui.Session.new((80, 24))
  untouched = app.voyage.berg.ice
  session.send_keys("\r\x18\x0e\x11")
  _ = let_pass(edit session, edit app, 0)
  expect app.voyage.berg.ice == untouched and app.voyage.ticks == 0

  _ = let_pass(edit session, edit app, 20)
  expect app.voyage.ticks == 20 and not session.has_quit()
}

test command_for {
  :left      => :play(:run(:left))
  :char('A') => :play(:run(:left))
  :right     => :play(:run(:right))
  :char('D') => :play(:run(:right))
  :char('W') => :play(:jump)
  :char('S') => :play(:stomp)
  :char('K') => :play(:kick)
  :char('n') => :nap
  :char('N') => :nap
  :escape    => :pause
  :char('p') => :pause
  :char('P') => :pause
  :enter     => :proceed
  :char('r') => :retry
  :char('R') => :retry
  :char('e') => :embark
  :char('E') => :embark
  :char('l') => :toggle_logbook
  :char('L') => :toggle_logbook
  :char('z') => none
}

// The player takes a moment over each step, as a person would.
test "README.md's example catches a first fish, and the screen says what it shows" {
  var app = App.new(2), session = ui.Session.new((80, 24))
  beats = each(5, 40)
  expect let_pass(edit session, edit app, beats).contains("Press Enter to set sail")
  session.send_keys("\r")
  expect let_pass(edit session, edit app, beats).contains("Kick: rolls left ◄")
  session.send_keys("x")
  expect let_pass(edit session, edit app, 1)
    .contains("►►► TILTING LEFT! Run right. It rolls in 3 ►►►")
  expect let_pass(edit session, edit app, 50).contains("►►► ROLLING! Run right ►►►")
  expect not let_pass(edit session, edit app, 30 + beats).contains("►►►")

  for _ in 0..40 {
    session.send_keys("d")
    if let_pass(edit session, edit app, 1).contains("+1 herring") { break }
  }

  expect_all(screen_of(app).text(), ["+1 herring", "Score 1 "])
}

test "the screen tells the story of a voyage" {
  var app = App.new(2), session = ui.Session.new((80, 24))
  expect render(edit session, edit app).text().contains("STAY ON THE ICEBERG")
  session.send_keys("\r")
  expect render(edit session, edit app).text().contains("Kick: rolls left")

  session.send_keys("x")
  _ = render(edit session, edit app)
  for _ in 0..50 {
    app.tick()
    expect render(edit session, edit app)
      .text()
      .contains("►►► TILTING LEFT! Run right. It rolls in")
  }

  app.tick()
  expect render(edit session, edit app).text().contains("►►► ROLLING! Run right ►►►")

  sail_out(edit app, _ => :run(:left))

  screen = render(edit session, edit app).text()
  expect screen.contains("A SOGGY RESCUE") and screen.contains("0 of 7 fish, for 0 points.")
  expect screen.contains("A boat scoops up one very cold fox.")
}

// A first kick tips berg 2 to the left, and berg 5 to the right once the fox has turned around.
test "a warning is on the screen for two and a half seconds, even if keys are pressed meanwhile" {
  (seed, keys, warning) = each((u32(2), "\rx", "TILTING LEFT"), (5, "\rax", "TILTING RIGHT"))
  mashed = each("", "z\r")
  var app = App.new(seed), session = ui.Session.new((40, 12)), shown = 0s
  attitude = app.voyage.berg.roll.attitude
  session.send_keys(keys)

  // These steps are shorter than a tick, since a timer skips the beats that it has missed.
  for _ in 0..300 {
    if render(edit session, edit app).text().contains(warning) {
      expect app.voyage.berg.roll.attitude == attitude
      shown += 10ms
    }

    session.send_keys(mashed)
    session.advance(10ms)
  }

  expect shown == 2500ms and app.voyage.berg.roll.attitude != attitude
}

test "a pause doesn't use up a warning" {
  var app = App.new(2), session = ui.Session.new((40, 12))
  session.send_keys("\rx")
  for keys in ["", "p", "", "", "p"] {
    session.send_keys(keys)
    _ = let_pass(edit session, edit app, 20)
  }

  expect app.voyage.berg.roll.phase == :warning(:left, 40)
}
