// What the screen shows, and what each key does.
import colors { ColorSupport }
import extra/term_ui as ui
import extra/tui { Frame, Key }
import ./app { App, Command }
import ./backdrop
import ./bars
import ./cards
import ./hud
import ./notices
import ./output { Flow }
import ./overlay { Overlay }
import ./picture { Picture }
import ./scene
import ./voyage { ticks_per_second }

// This runs again after every key or timer, so it changes the state only inside a handler.
pub fn show(edit app: App, palette: ColorSupport = :true_color, flow: Flow = :caught_up) {
  // Outside a nap, the game ticks only on the beat.
  claim never uses App.tick except [keep_time, App.take_nap]
  claim keep_time.calls.size <= 1

  keep_time(edit app, flow)
  ui.intercept_keys(event => {
    :key(key, :plain | :shift) = event else return false
    if key is :char('q' | 'Q') { ui.quit() }
    if key is :escape and app.open_logbook is not none {
      app.obey(:toggle_logbook)
    } else if command_for(key) is some(command) {
      app.obey(command)
    }

    true
  })

  ui.canvas(height: :fixed(1), (edit frame) => {
    bars.draw(edit frame, bars.status(app.voyage, frame.columns, has_colors(palette)))
  })

  ui.canvas((edit frame) => draw_sea(edit frame, app, palette))
  ui.canvas(height: :fixed(1), (edit frame) => bars.draw(edit frame, bars.key_list(key_help(app))))
}

fn keep_time(edit app: App, flow: Flow) {
  // It ticks only on a timer of 50 ms, and once for each beat, so 50 ticks of warning take two and
  // a half seconds.
  claim before App.tick(_) { last ui.every(_, period) returned true and period == 50ms }
  claim App.tick.calls.size <= 1

  // The voyage doesn't sail on ahead of the terminal, and a beat never lifts a pause.
  claim if flow is :behind { identical(app, old app) }
  claim if flow is not :caught_up and app.mode is :sailing { identical(app, old app) }
  claim if old app.mode is :paused { identical(app, old app) }

  // Only a frozen terminal pauses the game, and it does so at the next beat.
  claim if flow is not :frozen and old app.mode is not :paused { app.mode is not :paused }
  claim if flow is :frozen and last ui.every(_, _) returned true { app.mode is not :sailing }

  // Whatever the terminal does, a beat leaves the voyage as it was, or as a tick would.
  claim identical(app.voyage, old app.voyage)
    or identical((old app.voyage).after_tick(), some(app.voyage))

  if not ui.every("tick", 1s / ticks_per_second) { return }
  match flow {
    :caught_up => app.tick()
    :behind => {}
    :frozen => if app.mode is :sailing {
      // One tick lets the paused screen show what came of the last key, such as a kick's warning.
      app.tick()
      app.obey(:pause)
    }
  }
}

// Sixteen colors can't tell the sunken ice from the sea, so the picture does better with none.
pub fn has_colors(palette: ColorSupport) -> Bool { palette is :ansi256 | :true_color }

fn command_for(key: Key) -> Command? {
  match key {
    :left | :char('a' | 'A') => :play(:run(:left))
    :right | :char('d' | 'D') => :play(:run(:right))
    :up | :char('w' | 'W' | ' ') => :play(:jump)
    :down | :char('s' | 'S') => :play(:stomp)
    :char('x' | 'X' | 'k' | 'K') => :play(:kick)
    :char('n' | 'N') => :nap
    :escape | :char('p' | 'P') => :pause
    :enter => :proceed
    :char('r' | 'R') => :retry
    :char('e' | 'E') => :embark
    :char('l' | 'L') => :toggle_logbook
    else => none
  }
}

fn move_keys() -> List<(Str, Str)> {
  [("← →", "run"), ("↑", "jump"), ("X", "kick"), ("↓", "stomp a crack")]
}

fn key_help(app: App) -> List<(Str, Str)> {
  if app.open_logbook is not none { return [("L or Esc", "close the logbook"), ("Q", "quit")] }
  match app.mode {
    :title => move_keys() + [("P", "pause"), ("Q", "quit")]
    :sailing => move_keys() + [("N", "nap"), ("P", "pause"), ("Q", "quit")]
    :paused if app.expedition is not none => [
      ("P", "carry on"),
      ("Q", "quit, and abandon the expedition"),
    ]
    :paused => [("P", "carry on"), ("R", "start this berg again"), ("Q", "quit")]
    :over => [
      ("Enter", "next berg"),
      ("R", "this berg again"),
      ("E", "expedition"),
      ("L", "logbook"),
      ("Q", "quit"),
    ]
    :between_legs => [("Enter", "next leg"), ("Q", "quit, and abandon the expedition")]
    :expedition_over => [
      ("Enter", "title card"),
      ("R", "this expedition again"),
      ("L", "logbook"),
      ("Q", "quit"),
    ]
  }
}

fn draw_sea(edit frame: Frame, app: App, palette: ColorSupport) {
  var picture = Picture.to_fill(frame)
  camera = scene.camera_for(picture, app.voyage, app.effects)
  scene.paint(edit picture, camera, app.voyage, app.effects)
  if palette is :ansi256 { picture.recolor_open(backdrop.in_256_colors) }
  picture.draw(edit frame, has_colors(palette))

  var overlay = Overlay.to_fill(frame)
  hud.draw(edit overlay, camera, app)
  cards.draw(edit overlay, app)
  notices.draw(edit overlay, camera, app.effects.notices)
  overlay.draw(edit frame, picture)
}
