// The words and gauges around the picture.
import vectors { vec2 }
import extra/tui { Frame, Style }
import ./alarm
import ./balance { Lean }
import ./effects { Effects }
import ./expedition { Expedition, goal_after, leg_count }
import ./fish
import ./forecast
import ./picture { Color, Picture }
import ./roll { tipping_steps }
import ./scene
import ./sprites
import ./theme { amber, bright, faint, on_panel, red }
import ./voyage { Voyage }

// The balance and the forecast go in the sea's bottom corners, and alarms at the top.
pub fn draw_guidance(edit frame: Frame, picture: Picture, voyage: Voyage, effects: Effects) {
  if voyage.ending is not none { return }

  if effects.drowsy_ticks_left > 0 {
    // It's beside the fox's ears, but stays below the row that the alarm takes.
    camera = scene.camera_for(picture, voyage, effects)
    (x, y) = camera.pixel_at(voyage.fox.paws + vec2(5.0, sprites.fox_height))
    frame.put(x, max(y / 2, 1), "Zzz", on_panel(bright))
  }

  bottom = frame.rows - 1
  picture.write(edit frame, 1, bottom - 1, "    Balance", faint)
  picture.write(edit frame, 1, bottom, balance_gauge(voyage.berg.lean), bright)
  for row, forecast.Line { text, is_dire } in forecast.lines(voyage) {
    color = if is_dire { red } else { amber }
    picture.write(edit frame, frame.columns - 1 - text.char_count(), bottom - row, text, color)
  }

  if alarm.message(voyage) is some(text) {
    style = Style { ..on_panel(amber), bold: true, reverse: true }
    frame.put((frame.columns - text.char_count()) / 2 - 1, 0, " {text} ", style)
  }
}

// This goes in the top left corner, below the row that the alarm takes.
pub fn draw_expedition(edit frame: Frame, expedition: Expedition, voyage: Voyage) {
  for row, (text, color) in expedition_lines(expedition, voyage) {
    frame.put(0, 1 + row, " {text}".pad_end(15), on_panel(color))
  }
}

// For a leg that's under way, whose fish aren't in the expedition's total yet.
fn expedition_lines(expedition: Expedition, voyage: Voyage) -> List<(Text, Color)> {
  leg = expedition.legs.size + 1
  (total, goal) = (expedition.total() + fish.score(voyage.fishes), goal_after(leg))
  [
    ("Leg {leg} of {leg_count}", bright),
    ("Total {total}", bright),
    ("Goal {goal}", if total < goal { amber } else { faint }),
    if expedition.rescues() == 0 { ("No rescue yet", faint) } else { ("Rescued once", red) },
  ]
}

// The bar reaches an arrow at the lean that starts a warning.
fn balance_gauge(lean: Lean?) -> Text {
  width = 6
  var left = 0, right = 0
  if lean is some(Lean { direction, steps }) {
    length = min(steps, tipping_steps) * width / tipping_steps
    if direction is :left { left = length } else { right = length }
  }

  "◄"
    + "·".repeat(width - left)
    + "■".repeat(left)
    + "│"
    + "■".repeat(right)
    + "·".repeat(width - right)
    + "►"
}
