// iceberg [BERG]
//
// Plays Stay on the Iceberg on the whole terminal, until the player quits.
import cli
import colors { ColorSupport }
import io
import screen_io { ScreenIo }
import terminal
import extra/term_ui as ui
import ./app { App }
import ./output { FlowMeter, MeteredScreen, WaitTimer }
import ./view

// Stay on the Iceberg: kick ledges off a melting berg, and roll its frozen fish out of the water.
data Options {
  seed: u32?,  // the number of the berg to sail, in place of a random one
}

Options is cli.Cli { seed as "BERG" }

// How long the program has to finish after a signal such as SIGTERM.
const time_to_stop = 5s

// Takes over the terminal, runs the view until it ends, and then puts the terminal back.
fn run_on_screen(edit app: App) -> ui.Ending {
  (ending, received) = terminal.full_screen(time_to_stop, screen => with ScreenIo = screen.io() {
    offered = ScreenIo.palette()
    palette: ColorSupport? = if view.has_colors(offered) { none } else { :no_color }
    with FlowMeter = WaitTimer.new(), ScreenIo = MeteredScreen {} {
      ui.run(
        edit app,
        ui.Options { uses_mouse: false, uses_alt: false, palette },
        (edit draft, edit provider) => with ui.View = edit provider {
          view.show(edit draft, offered, FlowMeter.flow(Clock.monotonic()))
        },
      )
    }
  })

  // If a signal stopped the program, it exits by that signal once main has returned.
  if received is some(signal) { Signals.exit_with_signal(signal) }
  ending
}

fn main() -> u8 {
  options = cli.read<Options>("iceberg") catch e { return cli.report(e) }
  var app = App.new(options.seed else u32(Random.below(100_000)))
  ending = run_on_screen(edit app) catch e {
    return io.report(1, "iceberg: can't use the terminal: {e}")
  }

  match ending {
    :quit => 0
    :interrupted => 130  // as a shell reports Ctrl-C
  }
}
