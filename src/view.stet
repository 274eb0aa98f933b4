// What the screen shows, and what each key does.
import extra/term_ui as ui
import extra/tui { Key }
import ./app { App }
import ./picture { Picture }
import ./scene
import ./voyage { Move, ticks_per_second }

const move_keys: List<(Key, Move)> = [
  (:left, :run(:left)),
  (:char('a'), :run(:left)),
  (:right, :run(:right)),
  (:char('d'), :run(:right)),
  (:up, :jump),
  (:char('w'), :jump),
  (:char(' '), :jump),
  (:char('x'), :kick),
  (:char('k'), :kick),
  (:down, :stomp),
  (:char('s'), :stomp),
]

// This runs again after every key or timer, so it changes the state only inside a handler.
pub fn show(edit app: App) {
  if ui.every("tick", 1s / ticks_per_second) { app.tick() }
  if ui.is_pressed(:char('q'), help: "quit") { ui.quit() }
  for (key, move) in move_keys {
    if ui.is_pressed(key) { app.play(move) }
  }

  ui.label("Stay on the Iceberg")
  ui.canvas((edit frame) => {
    var picture = Picture.to_fill(frame)
    scene.paint(edit picture, app.voyage, app.effects)
    picture.draw(edit frame)
  })

  ui.key_help()
}
