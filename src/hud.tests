import system { FakeDisk, FakeLog }
import extra/tui { Frame }
import ./players
import ./sailing { sail_out }
import ./samples { env_with_home }
import ./scene
import ./screens { blank_sea, press }

with Env = env_with_home(), Log = FakeLog.new(), Fs, Disk, FileInfo, FileControl = FakeDisk.new()

// Just what this module writes, on a blank sea.
fn drawn(write: fn(edit Overlay)) -> Frame {
  var frame = Frame.new((80, 22))
  var overlay = Overlay.to_fill(frame)
  write(edit overlay)
  overlay.draw(edit frame, blank_sea())
  frame
}

// This lets forecast.tests read the forecast of a bare Voyage, without painting the sea.
pub fn drawn_forecast(voyage: Voyage) -> Frame {
  drawn((edit overlay) => draw_forecast(edit overlay, voyage))
}

test balance_gauge {
  none                                  => "◄······│······►"
  Lean { direction: :left, steps: 5 }   => "◄····■■│······►"
  Lean { direction: :right, steps: 11 } => "◄······│■■■■■·►"
  Lean { direction: :right, steps: 12 } => "◄······│■■■■■■►"
}

// A first kick tips berg 2 to the left, and berg 5 to the right once the fox has turned around.
test "the balance gauge is full on the side that's warned of" {
  (seed, keys, gauge) = each((u32(2), "\rx", "◄■■■■■■│······►"), (5, "\rax", "◄······│■■■■■■►"))
  var app = App.new(seed)
  expect press(edit app, keys).contains(gauge)
}

test "none of this is shown once a voyage is over, and no ledge glows" {
  var app = App.new(2), planner = players.Planner.new()
  app.obey(:proceed)
  sail_out(edit app, now => planner.move(now))
  camera = scene.camera_for(blank_sea(), app.voyage, app.effects)
  expect drawn((edit overlay) => draw(edit overlay, camera, app)).text().is_blank()
  expect app.voyage.ledge().is_empty()
}
