// Watches how the terminal takes the game's frames. term_ui holds its timers back for a frame, but
// only for half a second, and then they beat on whether or not the player can see anything.
import screen_io { ScreenIo }
import tasks

// The terminal is `behind` while it's taking a frame, and `frozen` if it has stopped partway.
pub type Flow = caught_up | behind | frozen

const time_to_freeze = 500ms

// A write that waits isn't woken until the terminal has emptied its whole buffer, so a slow one
// would look frozen. Trying again this often finds the room that it has made so far.
const retry_interval = 20ms

// The screen tells this when it began to wait, and the view asks it for the flow.
pub shared port FlowMeter = WaitTimer { set_waiting_since, flow }

pub type WaitTimer {
  // When the frame that's being sent began, or the terminal last took some of it.
  waiting_since: MonotonicTime? = none,
}

pub fn WaitTimer.new() -> WaitTimer { WaitTimer {} }

fn WaitTimer.set_waiting_since(edit self, time: MonotonicTime?) { @waiting_since = time }

fn WaitTimer.flow(self, now: MonotonicTime) -> Flow {
  since = @waiting_since else return :caught_up
  if now - since < time_to_freeze { :behind } else { :frozen }
}

// The same as the screen outside it, but it keeps FlowMeter up to date.
pub data MeteredScreen {}

pub MeteredScreen is ScreenIo {
  forward size, palette, is_full_screen, hold, release, write, read, wait_for_resize, suspend

  fn draw(self, text: Str) -> ScreenIo.draw {
    FlowMeter.set_waiting_since(Clock.monotonic())
    outcome = send(text.bytes)
    FlowMeter.set_waiting_since(none)
    outcome
  }
}

fn send(frame: [u8]) -> ScreenIo.draw {
  var sent = 0
  while not tasks.is_canceled() {
    match tasks.limit_waits(retry_interval, () => Stdout.write_unbuffered(frame[sent..], 0)) {
      :torn(size) => {
        sent += size
        FlowMeter.set_waiting_since(Clock.monotonic())
      }
      :timed_out | :canceled => {}

      // A terminal that can't be written to has closed, and its hangup ends the game.
      :done | :failed(_) | :malformed => return :done
    }
  }

  :canceled
}
