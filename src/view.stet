// What the screen shows, and what each key does.
import extra/term_ui as ui
import extra/tui { Key }
import ./app { App }
import ./hud
import ./picture { Picture }
import ./scene
import ./voyage { Move, ticks_per_second }

const move_keys: List<(Key, Move)> = [
  (:left, :run(:left)),
  (:char('a'), :run(:left)),
  (:right, :run(:right)),
  (:char('d'), :run(:right)),
  (:up, :jump),
  (:char('w'), :jump),
  (:char(' '), :jump),
  (:char('x'), :kick),
  (:char('k'), :kick),
  (:down, :stomp),
  (:char('s'), :stomp),
]

const key_help: List<(Str, Str)> = [
  ("← →", "run"),
  ("↑", "jump"),
  ("X", "kick"),
  ("↓", "stomp"),
  ("Q", "quit"),
]

// This runs again after every key or timer, so it changes the state only inside a handler.
pub fn show(edit app: App) {
  if ui.every("tick", 1s / ticks_per_second) { app.tick() }
  if ui.is_pressed(:char('q')) { ui.quit() }
  for (key, move) in move_keys {
    if ui.is_pressed(key) { app.play(move) }
  }

  ui.canvas(
    height: :fixed(1),
    (edit frame) => hud.draw_bar(edit frame, hud.status(app.voyage, frame.columns)),
  )
  ui.canvas((edit frame) => {
    var picture = Picture.to_fill(frame)
    scene.paint(edit picture, app.voyage, app.effects)
    picture.draw(edit frame)
    hud.draw_notices(edit frame, picture, app.voyage, app.effects)
  })

  ui.canvas(height: :fixed(1), (edit frame) => hud.draw_bar(edit frame, hud.key_list(key_help)))
}
