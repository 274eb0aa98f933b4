// These tests run the real main on a fake terminal. Time is simulated, so waiting takes no time.
import sockets { FakeSignals }
import system { FakeEnv, FakeLog, FakeStdin, FakeStdout }
import unix { FakeTerminal }
import extra/tui

with Env = FakeEnv.new(),
  Log = FakeLog.new(),
  Signals = FakeSignals.new(),
  Stdin = FakeStdin { input: [], stays_open: true },
  Stdout, Console = FakeStdout.new(),
  Terminal = FakeTerminal.new()

// What was showing just before the terminal was put back.
fn last_frame() -> tui.Frame {
  var screen = tui.Pane.new(80, 24, 0)
  _ = screen.push(Stdout.out[..Stdout.out.find_bytes("\x1b[?1049l") else panic("it's put back")])
  screen.frame(0)
}

fn last_screen() -> Text { last_frame().text() }

test "q quits, and the terminal is put back" {
  // If the q were lost, the program would rightly keep running.
  run_as_written()
  Stdin.after(2s, "q")
  expect main() == 0 and Terminal.mode is :normal
  expect Stdout.out.contains("Score")
}

test "the berg that's named on the command line is the one that's sailed" {
  run_as_written()
  Env.arguments = ["4321"]
  Stdin.after(1s, "\rp")
  Stdin.after(2s, "q")
  expect main() == 0
  expect last_screen().contains("Paused") and last_screen().contains("Berg 4321")
}

test "anything but one berg's number is refused, with nothing on standard output" {
  Env.arguments = each<List<Text>>(["abc"], ["-1"], ["4294967296"], ["1", "2"])
  expect main() == 2 and Stdout.out.is_empty()
  expect Log.lines.any(line => line.contains("BERG"))
}

test "Ctrl-Q doesn't quit, and a capital Q does" {
  run_as_written()
  Env.arguments = ["2"]
  Stdin.after(1s, "\r\x18\x0e\x11")
  Stdin.after(2s, "Q")
  start = Clock.monotonic()
  expect main() == 0 and Clock.monotonic() - start >= 2s
}

test "Ctrl-C isn't a success" {
  run_as_written()
  Stdin.after(1s, "\x03")
  expect main() == 130
}

test "the terminal is put back after SIGTERM" {
  run_as_written()  // If the signal were lost, the program would rightly keep running.
  Signals.after(1s, :term)
  _ = main()
  expect Terminal.mode is :normal and Signals.exit_signal == :term
}

test "it says so if there's no terminal" {
  Terminal.attached = false
  expect main() == 1 and Log.lines.any(line => line.contains("can't use the terminal"))
}

test "a terminal with few colors gets a picture in plain characters" {
  run_as_written()
  (term, is_plain) = each(("xterm", true), ("xterm-256color", false))
  Env.vars["TERM"] = term
  Stdin.after(1s, "q")
  expect main() == 0 and Stdout.out.contains("░") == is_plain
}

// These are the stomping player's keys. On berg 81, its stomp at tick 200 would leave six cells.
test "with NO_COLOR, a stomp that would leave too little ice is still warned of" {
  run_as_written()
  set_time_limit(120s)
  Env.arguments = ["81"]
  Env.vars["TERM"] = "xterm-256color"
  Env.vars["NO_COLOR"] = "1"

  // Each key comes halfway between two beats. The q is in place of the stomp at tick 200.
  Stdin.after(1025ms, "\rs")
  for tick in 1..=200 {
    if tick % 20 == 0 {
      Stdin.after(1025ms + 50ms * tick, if tick < 200 { "s" } else { "q" })
    }

    if tick % 40 == 12 {
      Stdin.after(1025ms + 50ms * tick, if tick % 80 == 12 { "a" } else { "d" })
    }
  }

  expect main() == 0 and Stdout.out.contains("░")
  expect last_screen().contains("Stomp: too little ice!")
}

test "with NO_COLOR, a herring, a salmon and the cod each look different beside the title card" {
  run_as_written()
  Env.arguments = ["2"]
  Env.vars["TERM"] = "xterm-256color"
  Env.vars["NO_COLOR"] = "1"
  Stdin.after(1s, "q")
  expect main() == 0
  for text in ["STAY ON THE ICEBERG", "hhscshh", "hhhh", "ssss", "cccc"] {
    expect last_screen().contains(text)
  }
}

// The background of each row of the picture, at its right edge.
fn backgrounds() -> List<tui.Color> {
  last_frame().runs()[1..23].map(row => (row.last() else panic("it's painted")).style.background)
}

test "in 256 colors, the sky and the deep sea are blue or violet" {
  run_as_written()
  Env.arguments = ["2"]
  Env.vars["TERM"] = "xterm-256color"
  Stdin.after(500ms, "\r")
  Stdin.after(each(1s, 3s), "q")
  expect main() == 0
  for row, background in backgrounds() {
    // Colors 16 to 231 have six levels each of red, green and blue, and the rest are greys.
    :numbered(number) = background else panic("row {row} isn't in 256 colors")
    expect 16 <= number <= 231
    (red, green, blue) = ((number - 16) / 36, (number - 16) / 6 % 6, (number - 16) % 6)
    is_aurora = row < 6 and (red, green, blue) == (0, 1, 1)
    expect (blue > red and blue > green) or is_aurora
  }
}

test "with all colors, the deep sea keeps its own dark blue" {
  run_as_written()
  Env.vars["TERM"] = "xterm-256color"
  Env.vars["COLORTERM"] = "truecolor"
  Stdin.after(1s, "q")
  expect main() == 0 and backgrounds()[21] == :rgb(4, 20, 48)
}

test "with or without NO_COLOR, the keys fit the bottom line, and Zzz can be read after a nap" {
  run_as_written()
  Env.arguments = ["2"]
  Env.vars["TERM"] = "xterm-256color"
  if each(false, true) { Env.vars["NO_COLOR"] = "1" }
  Stdin.after(500ms, "\rn")
  (quit, is_drowsy) = each((1400ms, true), (1600ms, false))
  Stdin.after(quit, "q")
  expect main() == 0 and last_screen().contains("Zzz") == is_drowsy
  expect last_screen().lines()[23].trim()
    == "← → run   ↑ jump   X kick   ↓ stomp a crack   N nap   P pause   Q quit"
}
