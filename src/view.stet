// What the screen shows, and what each key does.
import extra/term_ui as ui
import ./app { App }
import ./backdrop
import ./camera { Camera }
import ./picture { Picture }

// This runs again after every key or timer, so it changes the state only inside a handler.
pub fn show(edit app: App) {
  if ui.every("tick", 50ms) { app.tick() }
  if ui.is_pressed(:char('q'), help: "quit") { ui.quit() }

  ui.label("Stay on the Iceberg")
  ui.canvas((edit frame) => {
    var picture = Picture.to_fill(frame)
    backdrop.paint(edit picture, Camera.new(picture, 0.0), F64(app.ticks) / 20.0)
    picture.draw(edit frame)
  })

  ui.key_help()
}
