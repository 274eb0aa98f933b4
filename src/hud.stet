// Lays out the words and gauges that are over the sea while a voyage is under way.
import vectors { vec2 }
import extra/tui { Style }
import ./alarm
import ./app { App }
import ./balance { Lean }
import ./camera { Camera }
import ./expedition { Expedition, goal_after, leg_count }
import ./fish
import ./forecast
import ./fox { Fox }
import ./overlay { Overlay }
import ./picture { Color }
import ./roll { tipping_steps }
import ./sprites
import ./theme { amber, bright, faint, on_panel, red }
import ./voyage { Voyage }

pub fn draw(edit overlay: Overlay, camera: Camera, app: App) {
  if app.mode is not :sailing | :paused { return }

  if app.effects.drowsy_ticks_left > 0 { draw_zzz(edit overlay, camera, app.voyage.fox) }
  draw_balance(edit overlay, app.voyage.berg.lean)
  draw_forecast(edit overlay, app.voyage)
  draw_alarm(edit overlay, app.voyage)
  if app.expedition is some(expedition) { draw_expedition(edit overlay, expedition, app.voyage) }
}

// This goes beside the fox's ears, but stays below the row that the alarm takes.
fn draw_zzz(edit overlay: Overlay, camera: Camera, fox: Fox) {
  (x, y) = camera.pixel_at(fox.paws + vec2(5.0, sprites.fox_height))
  overlay.put(x, max(y / 2, 1), "Zzz", on_panel(bright))
}

// This goes in the bottom left corner.
fn draw_balance(edit overlay: Overlay, lean: Lean?) {
  overlay.put_see_through(1, overlay.rows - 2, "    Balance", faint)
  overlay.put_see_through(1, overlay.rows - 1, balance_gauge(lean), bright)
}

// The bar reaches an arrow at the lean that starts a warning.
fn balance_gauge(lean: Lean?) -> Text {
  width = 6
  var left = 0, right = 0
  if lean is some(Lean { direction, steps }) {
    length = min(steps, tipping_steps) * width / tipping_steps
    if direction is :left { left = length } else { right = length }
  }

  "◄"
    + "·".repeat(width - left)
    + "■".repeat(left)
    + "│"
    + "■".repeat(right)
    + "·".repeat(width - right)
    + "►"
}

// This goes in the bottom right corner.
fn draw_forecast(edit overlay: Overlay, voyage: Voyage) {
  for index, forecast.Line { text, is_dire } in forecast.lines(voyage) {
    (column, row) = (overlay.columns - 1 - text.char_count(), overlay.rows - 1 - index)
    overlay.put_see_through(column, row, text, if is_dire { red } else { amber })
  }
}

// This goes in the middle of the top row.
fn draw_alarm(edit overlay: Overlay, voyage: Voyage) {
  text = alarm.message(voyage) else return
  style = Style { ..on_panel(amber), bold: true, reverse: true }
  overlay.put((overlay.columns - text.char_count()) / 2 - 1, 0, " {text} ", style)
}

// This goes in the top left corner, below the row that the alarm takes.
fn draw_expedition(edit overlay: Overlay, expedition: Expedition, voyage: Voyage) {
  for row, (text, color) in expedition_lines(expedition, voyage) {
    overlay.put(0, 1 + row, " {text}".pad_end(15), on_panel(color))
  }
}

// For a leg that's under way, whose fish aren't in the expedition's total yet.
fn expedition_lines(expedition: Expedition, voyage: Voyage) -> List<(Text, Color)> {
  leg = expedition.legs.size + 1
  (total, goal) = (expedition.total() + fish.score(voyage.fishes), goal_after(leg))
  [
    ("Leg {leg} of {leg_count}", bright),
    ("Total {total}", bright),
    ("Goal {goal}", if total < goal { amber } else { faint }),
    if expedition.rescues() == 0 { ("No rescue yet", faint) } else { ("Rescued once", red) },
  ]
}
