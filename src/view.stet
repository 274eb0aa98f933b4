// What the screen shows, and what each key does.
import extra/term_ui as ui
import ./app { App }
import ./picture { Picture }
import ./scene
import ./voyage { ticks_per_second }

// This runs again after every key or timer, so it changes the state only inside a handler.
pub fn show(edit app: App) {
  if ui.every("tick", 1s / ticks_per_second) { app.tick() }
  if ui.is_pressed(:char('q'), help: "quit") { ui.quit() }

  ui.label("Stay on the Iceberg")
  ui.canvas((edit frame) => {
    var picture = Picture.to_fill(frame)
    scene.paint(edit picture, app.voyage, app.effects)
    picture.draw(edit frame)
  })

  ui.key_help()
}
