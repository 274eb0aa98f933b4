// Slow and frozen terminals: how output.stet tells them apart, and what the game does about each.
// These tests run the real main, while a player watches the terminal and types. Time is simulated.
import sim
import sockets { FakeSignals }
import system { FakeDisk, FakeLog, FakeStdin }
import tasks
import unix { FakeTerminal }
import extra/tui
import ./main
import ./samples { env_with_home }

shared type Connection {
  bytes_per_second: Int? = none,
  thaws_at: MonotonicTime? = none,
  pane: tui.Pane = tui.Pane.new(80, 24, 0),
  // The text of each whole frame that has been sent.
  frames: List<Text> = [],
}

Connection is Stdout {
  fn write(edit self, _data: [u8]) {}

  fn flush(self) -> Stdout.flush { :done }

  fn write_unbuffered(edit self, data: [u8], more_ms: Int) -> Stdout.write_unbuffered {
    if @thaws_at is some(time) and Clock.monotonic() < time { return :timed_out }

    // A slow terminal takes 10 ms' worth, and as much more as the caller will wait for.
    var size = data.size
    if @bytes_per_second is some(rate) {
      size = min(size, rate * (10 + more_ms) / 1000)
      Sim.delay(size * 1000 / rate)
    }

    _ = @pane.push(data[..size])
    if not @pane.is_updating() { @frames.push(@pane.frame(0).text()) }
    if size < data.size { :torn(size) } else { :done }
  }
}

with Env = env_with_home(),
  Log = FakeLog.new(),
  Fs, Disk, FileInfo, FileControl = FakeDisk.new(),
  Signals = FakeSignals.new(),
  Stdin = FakeStdin { input: [], stays_open: true },
  Stdout = Connection {},
  Terminal = FakeTerminal.new()

// The player starts at the title card, halfway between two beats, and quits afterwards.
fn play(berg: Int, player: fn()) {
  run_as_written()
  Env.arguments = ["{berg}"]
  Env.vars["TERM"] = "xterm-256color"
  Env.vars["COLORTERM"] = "truecolor"
  (_, exit_code) = tasks.all(
    () => {
      wait(125ms)
      player()
      press("q")
    },
    () => main.main(),
  )
  expect exit_code == 0
}

fn wait(time: Duration) { expect tasks.sleep(time) == :woke }

fn press(keys: Str) { Stdin.after(0s, keys) }

// Returns once the terminal is back, and has had time to catch up.
fn freeze(time: Duration) {
  Stdout.thaws_at = Clock.monotonic() + time
  wait(time + 200ms)
}

fn resize(columns: tui.Dimension, rows: tui.Dimension) {
  Stdout.pane.resize(columns, rows)
  (Terminal.columns, Terminal.rows) = (columns, rows)
  Signals.after(0s, :winch)
}

fn shows(text: Str) -> Bool { Stdout.frames.last() is some(frame) and frame.contains(text) }

fn has_shown(text: Str) -> Bool { Stdout.frames.any(frame => frame.contains(text)) }

// Returns how long it took. The keys in `holding` repeat meanwhile, and a player who `carries_on`
// presses Enter in any pause.
fn wait_for(text: Str, holding: Str = "", carries_on: Bool = false) -> Duration {
  start = Clock.monotonic()
  while not shows(text) {
    expect Clock.monotonic() - start < 2m
    if not holding.is_empty() { press(holding) }
    if carries_on and shows("Paused") { press("\r") }
    wait(10ms)
  }

  Clock.monotonic() - start
}

// Left alone, berg 11 starts a warning after 8.3 s, which is during the freeze.
test "a freeze before a warning pauses the game, and the whole warning comes after P" {
  set_time_limit(120s)
  play(11, () => {
    press("\r")
    wait(3s)
    freeze(8s)
    wait(1s)
    expect shows("Paused") and not has_shown("TILTING")

    press("p")
    _ = wait_for("TILTING")
    expect wait_for("ROLLING") == 2500ms
  })
}

test "a freeze in a warning pauses the game, and the rest of the warning comes after P" {
  set_time_limit(120s)

  // The terminal freezes at 125 ms, which is just after the kick's first tick, or just before its
  // frame.
  Stdin.after(each(75ms, 130ms), "\rx")
  play(2, () => {
    freeze(4s)
    expect shows("Paused") and shows("TILTING LEFT!")

    press("p")
    expect wait_for("ROLLING! Run right") >= 2400ms
  })
}

test "a freeze leaves the title card, a pause and an end card as they were" {
  set_time_limit(120s)
  (keys, holding, card) =
    each(("", "", "STAY ON THE ICEBERG"), ("\rp", "", "Paused"), ("\r", "d", "A SOGGY RESCUE"))
  play(4321, () => {
    press(keys)
    _ = wait_for(card, holding)
    freeze(4s)
    expect shows(card) and has_shown("Paused") == (card == "Paused")

    // Nor does it pause the voyage that comes next.
    press("\r")
    wait(1s)
    expect shows("N nap")
  })
}

// The kick rolls a herring up on the right, which the fox then runs over.
test "after a freeze in a leg, R does nothing, and P carries on with the same leg and total" {
  set_time_limit(120s)
  play(2, () => {
    press("ex")
    wait(6s)
    _ = wait_for("Total 1 ", holding: "d")
    freeze(4s)
    press("r")
    wait(200ms)
    expect shows("Paused") and shows("Leg 1 of 5") and shows("Total 1 ")

    press("p")
    wait(200ms)
    expect not shows("Paused") and shows("Leg 1 of 5") and shows("Total 1 ")
  })
}

// Berg 4 has no warning until tick 2216, so each nap is a whole one.
test "eight naps at once don't pause the game" {
  set_time_limit(120s)
  play(4, () => {
    press("\rnnnnnnnn")
    wait(1s)
    expect has_shown("Zzz") and not has_shown("Paused")
  })
}

test "a terminal that's merely slow doesn't pause the game, even if a frame takes over a second" {
  set_time_limit(120s)
  Stdout.bytes_per_second = each(125_000, 10_000)
  play(2, () => {
    press("\rx")
    _ = wait_for("ROLLING")
    expect not has_shown("Paused")
  })
}

type Millis = Int where 0 <= it <= 2500
type Rate = Int where 10_000 <= it <= 200_000

test "however the terminal lags or freezes, a roll follows 50 frames of its warning" (
  start: Millis,
  length: Millis,
  rate: Rate?,
) {
  set_time_limit(120s)
  Stdout.bytes_per_second = if rate is some(bytes) { bytes } else { none }
  play(2, () => {
    press("\rx")
    wait(Duration.from_ms(start))
    freeze(Duration.from_ms(length))
    _ = wait_for("ROLLING", carries_on: true)
    warnings = Stdout.frames.filter(frame => frame.contains("TILTING"))
    expect warnings.count(frame => not frame.contains("Paused")) >= 50
  })
}

test "a freeze pauses the game if it lasts over about half a second, and not otherwise" {
  set_time_limit(120s)
  (length, pauses) = each((400ms, false), (650ms, true))
  play(11, () => {
    press("\r")
    wait(1s + 10ms * each(0..5))
    freeze(length)
    expect has_shown("Paused") == pauses
  })
}

test "a terminal that grows in a warning gets the keys on its new bottom line, and no pause" {
  set_time_limit(120s)
  play(2, () => {
    press("\rx")
    _ = wait_for("TILTING")
    wait(1s)
    resize(120, 40)
    expect 1s + wait_for("ROLLING") == 2500ms and not has_shown("Paused")

    rows = Stdout.pane.frame(0).text().lines().map(row => "{row}")
    expect rows.find_where(row => row.contains("N nap   P pause   Q quit")) == 39
  })
}

test "SIGTERM ends a game whose terminal is frozen" {
  run_as_written()
  Stdout.thaws_at = Clock.monotonic() + 1h
  Signals.after(2s, :term)
  start = Clock.monotonic()
  _ = main.main()
  expect Clock.monotonic() - start < 3s
  expect Terminal.mode is :normal and Signals.exit_signal == :term
}
