// The words and gauges around the picture.
import vectors { vec2 }
import extra/tui { Frame, Style }
import ./balance { Direction, Lean }
import ./berg
import ./effects { Effects }
import ./expedition { Expedition, goal_after, leg_count }
import ./fish
import ./ice { Ice }
import ./kick
import ./picture { Color, Picture }
import ./roll { Roll, tipping_steps, warning_ticks }
import ./scene
import ./sprites
import ./theme { amber, arrow, bright, faint, on_panel, red }
import ./voyage { Voyage, min_cells, ticks_per_second }

// The balance and the forecast go in the sea's bottom corners, and alarms at the top.
pub fn draw_guidance(edit frame: Frame, picture: Picture, voyage: Voyage, effects: Effects) {
  if voyage.ending is not none { return }

  if effects.drowsy_ticks_left > 0 {
    // It's beside the fox's ears, but stays below the row that the alarm takes.
    camera = scene.camera_for(picture, voyage, effects)
    (x, y) = camera.pixel_at(voyage.fox.paws + vec2(5.0, sprites.fox_height))
    frame.put(x, max(y / 2, 1), "Zzz", on_panel(bright))
  }

  bottom = frame.rows - 1
  picture.write(edit frame, 1, bottom - 1, "    Balance", faint)
  picture.write(edit frame, 1, bottom, balance_gauge(voyage.berg.lean), bright)
  for row, Line { text, color } in forecast_lines(voyage) {
    picture.write(edit frame, frame.columns - 1 - text.char_count(), bottom - row, text, color)
  }

  if alarm(voyage) is some(text) {
    style = Style { ..on_panel(amber), bold: true, reverse: true }
    frame.put((frame.columns - text.char_count()) / 2 - 1, 0, " {text} ", style)
  }
}

// This goes in the top left corner, below the row that the alarm takes.
pub fn draw_expedition(edit frame: Frame, expedition: Expedition, voyage: Voyage) {
  for row, line in expedition_lines(expedition, voyage) {
    frame.put(0, 1 + row, " {line.text}".pad_end(15), on_panel(line.color))
  }
}

// For a leg that's under way, whose fish aren't in the expedition's total yet.
fn expedition_lines(expedition: Expedition, voyage: Voyage) -> List<Line> {
  leg = expedition.legs.size + 1
  (total, goal) = (expedition.total() + fish.score(voyage.fishes), goal_after(leg))
  [
    Line { text: "Leg {leg} of {leg_count}", color: bright },
    Line { text: "Total {total}", color: bright },
    Line { text: "Goal {goal}", color: if total < goal { amber } else { faint } },
    if expedition.rescues() == 0 {
      Line { text: "No rescue yet", color: faint }
    } else {
      Line { text: "Rescued once", color: red }
    },
  ]
}

// The bar reaches an arrow at the lean that starts a warning.
fn balance_gauge(lean: Lean?) -> Text {
  width = 6
  var left = 0, right = 0
  if lean is some(Lean { direction, steps }) {
    length = min(steps, tipping_steps) * width / tipping_steps
    if direction is :left { left = length } else { right = length }
  }

  "◄"
    + "·".repeat(width - left)
    + "■".repeat(left)
    + "│"
    + "■".repeat(right)
    + "·".repeat(width - right)
    + "►"
}

data Line { text: Text, color: Color = amber }

// What a blow would do, from the bottom line up.
fn forecast_lines(voyage: Voyage) -> List<Line> {
  claim result.any(line => line.text == "Kick: too little ice!") == voyage.is_stranded_by(:kick)
  claim result.any(line => line.text == "Stomp: too little ice!") == voyage.is_stranded_by(:stomp)

  if not voyage.can_strike() { return [] }

  var lines = kick_forecast(voyage)
  left = voyage.berg.remains(kick.stomp_crack(voyage.berg, voyage.fox), voyage.fox.paws)
  if left.size() < min_cells {
    lines.push(Line { text: "Stomp: too little ice!", color: red })
  }

  lines
}

fn kick_forecast(voyage: Voyage) -> List<Line> {
  ledge = voyage.ledge()
  left = voyage.berg.remains(ledge, voyage.fox.paws)
  outcome = if left.size() < min_cells {
    Line { text: "Kick: too little ice!", color: red }
  } else if ledge.is_empty() or voyage.berg.roll.phase is :rolling(_) {
    return []
  } else {
    Line { text: roll_forecast(voyage.berg.roll, left) }
  }

  var lines: List<Line> = [outcome]
  sunk = voyage.fishes.count(
    each => each.fate is :frozen and not left.has(each.cell) and not voyage.berg.is_dry(each.cell)
  )
  if sunk > 0 { lines.push(Line { text: "Sinks {sunk} fish!" }) }
  lines
}

// What becomes of the roll if a kick leaves this ice.
fn roll_forecast(now: Roll, left: Ice) -> Text {
  var next = copy now
  next.advance(berg.lean_of(left, next.attitude))
  match next.phase {
    :warning(way, _) | :rolling(way) => "Kick: rolls {way.name} {arrow(way)}"
    :steady if now.phase is :steady => "Kick: no roll yet"
    :steady => "Kick: steadies it"
  }
}

fn alarm(voyage: Voyage) -> Text? {
  match voyage.berg.roll.phase {
    :warning(way, shown) => {
      seconds = (warning_ticks - shown) / ticks_per_second + 1
      rising = way.opposite()
      between_arrows(
        rising,
        "TILTING {way.name.upper_ascii()}! Run {rising.name}. It rolls in {seconds}",
      )
    }
    :rolling(way) => between_arrows(way.opposite(), "ROLLING! Run {way.opposite().name}")
    :steady if voyage.fox.is_in_sea => "Brrr! Swim back to the ice"
    :steady if voyage.berg.ice.size() < 2 * min_cells => "There isn't much ice left"
    :steady => none
  }
}

fn between_arrows(way: Direction, text: Str) -> Text {
  arrows = arrow(way).repeat(3)
  "{arrows} {text} {arrows}"
}
