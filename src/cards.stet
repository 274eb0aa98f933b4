// The cards that lie over the sea before a voyage, in a pause and at the end, and the logbook.
import extra/tui { Run, Style }
import ./app { App, LogbookPage }
import ./expedition { goal_after, leg_count }
import ./fish
import ./logbook { Entry }
import ./logbook_file { Filing }
import ./overlay { Overlay }
import ./theme { amber, bright, faint, on_panel }
import ./voyage { Ending }

pub fn draw(edit overlay: Overlay, app: App) {
  if app.open_logbook is some(page) { return draw_logbook(edit overlay, page) }
  match app.mode {
    :title => draw_title(edit overlay, app)
    :sailing => {}
    :paused => draw_card(edit overlay, "Paused", [], "Berg {app.voyage.seed}")
    :over | :between_legs | :expedition_over => if app.voyage.ending is some(ending) {
      draw_end(edit overlay, app, ending)
    }
  }
}

fn draw_end(edit overlay: Overlay, app: App, ending: Ending) {
  fishes = app.voyage.fishes
  haul = "{fish.count(fishes, :caught)} of {fishes.size} fish, for {fish.score(fishes).with_noun("point", "points")}."
  footer = "Berg {app.voyage.seed}   Best score {app.best_score}"
  trip = app.expedition
    else return draw_card(edit overlay, headline(ending), [story(ending), haul], footer)

  (sailed, total) = (trip.legs.size, trip.total())
  if trip.outcome is some(outcome) and app.filing is some(filing) {
    points = trip.legs.map(leg => "{leg.points}").join(" + ")
    draw_card(
      edit overlay,
      outcome.headline,
      [story(ending), "Points by leg: {points}", "Total {total}", filing_line(filing)],
      footer,
    )
  } else {
    next = "Total {total}. The goal after leg {sailed + 1} is {goal_after(sailed + 1)}."
    draw_card(
      edit overlay,
      "Leg {sailed} of {leg_count}: {headline(ending)}",
      [story(ending), haul, next],
      footer,
    )
  }
}

fn filing_line(filing: Filing) -> Text {
  match filing {
    :placed(place) => "Number {place} in the logbook"
    :unplaced => "No place in the logbook"
    :unsaved => "Couldn't save to the logbook"
  }
}

fn draw_logbook(edit overlay: Overlay, page: LogbookPage) {
  lines: List<Text> = match page {
    :unreadable => ["The logbook can't be read."]
    :listing(book) if book.entries.is_empty() => ["It's empty so far."]
    :listing(book) => entry_lines(book.entries)
  }

  draw_card(edit overlay, "LOGBOOK", lines.map(line => line[..]), "Your five best expeditions")
}

// They're all as long as each other, so the columns line up when they're centered.
fn entry_lines(entries: [Entry]) -> List<Text> {
  var lines: List<Text> = ["    Total  First berg  Legs  {"Outcome".pad_end(19)}"]
  for index, Entry { total, first_berg, legs, outcome } in entries {
    numbers = "{total}".pad_start(7) + "{first_berg}".pad_start(12) + "{legs}".pad_start(6)
    lines.push("{index + 1}.{numbers}  {outcome.headline.pad_end(19)}")
  }

  lines
}

// These stay in the sky on each side of the fox, since the fish start under the water.
fn draw_title(edit overlay: Overlay, app: App) {
  draw_card(
    edit overlay,
    "STAY ON THE ICEBERG",
    [
      "Old fish are frozen under",
      "your berg. Kick off the",
      "glowing ledge to roll them",
      "out of the water, and run",
      "over them to dig them out.",
      "When it tilts, head for",
      "the rising side.",
    ],
    "The sea is very cold.",
    :top_left,
  )
  draw_card(
    edit overlay,
    "Berg {app.voyage.seed}",
    ["Press Enter to set sail", "E for an expedition"],
    "L for the logbook",
    :top_right,
  )
}

table headline(ending: Ending) -> Str {
  :shore                       => "LAND!"
  :too_cold or :too_little_ice => "A SOGGY RESCUE"
}

table story(ending: Ending) -> Str {
  :shore          => "The fox hops ashore."
  :too_cold       => "A boat scoops up one very cold fox."
  :too_little_ice => "There's too little ice left to carry a fox."
}

type Spot = bottom | top_left | top_right

fn draw_card(edit overlay: Overlay, title: Str, body: [Str], footer: Str, spot: Spot = :bottom) {
  var lines: List<Run> = [Run { text: title, style: Style { ..on_panel(amber), bold: true } }]
  for text in body { lines.push(Run { text, style: on_panel(bright) }) }
  lines.push(Run { text: footer, style: on_panel(faint) })

  var width = 0
  for line in lines { width = max(width, line.text.char_count() + 4) }
  (left, top) = match spot {
    :bottom => ((overlay.columns - width) / 2 - 1, overlay.rows - lines.size - 2)
    :top_left => (0, 0)
    :top_right => (overlay.columns - width - 2, 0)
  }

  border = on_panel(faint)
  overlay.put(left, top, "╭{"─".repeat(width)}╮", border)
  for index, line in lines {
    overlay.put(left, top + 1 + index, "│{" ".repeat(width)}│", border)
    overlay.put(
      left + 1 + (width - line.text.char_count()) / 2,
      top + 1 + index,
      line.text,
      line.style,
    )
  }

  overlay.put(left, top + 1 + lines.size, "╰{"─".repeat(width)}╯", border)
}
