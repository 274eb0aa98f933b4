// Types into the built program, PROGRAM, on a terminal of its own, and checks what it draws.
import exec
import net
import settings
import tasks
import extra/tui

// Plays the program's output on `screen`, which is a terminal emulator, until that shows `text`.
// The key in `holding` repeats meanwhile.
fn wait_for(terminal: net.Conn, edit screen: tui.Pane, text: Str, holding: Str = "") {
  while not screen.frame(0).text().contains(text) {
    if not holding.is_empty() { terminal.add(holding.bytes) }
    output = tasks.limit_waits(10s, () => terminal.next()) catch _ { none }
    _ = screen.push(output else panic("it didn't show {text}, but {screen.frame(0).text()}"))
  }
}

fn main() {
  program = settings.program("PROGRAM") else panic("PROGRAM isn't set")
  options = exec.Start {
    input: :terminal,
    output: :terminal,
    rows: 24,
    columns: 80,
    settings: [
      exec.EnvVar { name: "HOME", value: "." },
      exec.EnvVar { name: "XDG_STATE_HOME", value: "" },
    ],
    input_permit: exec.any_input(),
  }

  :started(child) = exec.start("{program} 2", options) else panic("it didn't start")
  terminal = Exec.stream(child, :input) else panic("it has no terminal")
  var screen = tui.Pane.new(80, 24, 0)
  wait_for(terminal, edit screen, "STAY ON THE ICEBERG")
  kicked = Clock.monotonic()
  terminal.add("\rx".bytes)
  wait_for(terminal, edit screen, "TILTING LEFT")
  wait_for(terminal, edit screen, "ROLLING")

  // A slow machine can only make this longer. The tests of the view have its exact length.
  warned = Clock.monotonic() - kicked
  if warned < 2400ms { panic("the warning lasted only {warned}") }

  // The same again, but the terminal isn't read for longer than the warning lasts.
  terminal.add("prx".bytes)
  wait_for(terminal, edit screen, "TILTING LEFT")
  _ = tasks.sleep(4s)
  wait_for(terminal, edit screen, "Paused")
  if not screen.frame(0).text().contains("TILTING LEFT") { panic("the freeze hid the warning") }
  terminal.add("p".bytes)
  wait_for(terminal, edit screen, "ROLLING")

  // The fox swims away from this berg, and then, after a nap, from an expedition's first leg.
  wait_for(terminal, edit screen, "A SOGGY RESCUE", holding: "a")
  terminal.add("en".bytes)
  wait_for(terminal, edit screen, "Zzz")
  wait_for(terminal, edit screen, "Number 1 in the logbook", holding: "d")
  terminal.add("l".bytes)
  wait_for(terminal, edit screen, "2     1  TOO HUNGRY TO GO ON")
  terminal.add("q".bytes)

  // Read to the end, since it can't end while the terminal's buffer is full.
  while tasks.limit_waits(10s, () => terminal.next()) is not none {}
  if not exec.wait_for_end(child) is :exited(0) { panic("it didn't end cleanly") }
}
