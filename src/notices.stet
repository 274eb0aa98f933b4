// Finds room on the screen for the notices of fish that have been caught or lost.
import ./camera { Camera }
import ./effects { Notice }
import ./overlay { Overlay, Span }
import ./picture { Color }
import ./sprites
import ./theme { faint, on_panel }

data Label { text: Text, color: Color, span: Span }

// They keep clear of whatever is on the overlay already, so this has to come last.
pub fn draw(edit overlay: Overlay, camera: Camera, notices: [Notice]) {
  if notices.is_empty() { return }

  // They all rise at one speed, so in order of height they don't trade places as they go.
  wanted = notices.sorted_by(notice => notice.place.y).map(notice => label_for(notice, camera))
  for Label { text, color, span } in arranged(wanted, overlay.spans(), overlay.rows) {
    overlay.put(span.left, span.row, text, on_panel(color))
  }
}

fn label_for(notice: Notice, camera: Camera) -> Label {
  kind = notice.fish.kind
  (text, color) = if notice.fish.fate is :caught {
    ("+{kind.points} {kind.title}", sprites.color_of(kind))
  } else {
    ("{kind.title} lost", faint)
  }

  (x, y) = camera.pixel_at(notice.place)
  left = x - text.size / 2
  Label { span: Span { row: y / 2, left, end: left + text.size }, text, color }
}

// Moves labels up or down until they're clear of `words` and of each other. One is left out if it's
// already above or below the screen, or finds no room on a tiny one.
fn arranged(labels: [Label], words: [Span], rows: Size) -> List<Label> {
  // No notice covers or touches another, or any other words, and none is pushed off the screen.
  claim every later in 0..result.size {
    every earlier in 0..later { are_apart(result[later].span, result[earlier].span) }
  }

  claim every label in result {
    0 <= label.span.row < rows and every span in words { are_apart(label.span, span) }
  }

  var placed = List<Label>()
  for label in labels {
    if room_for(label.span, words + placed.map(other => other.span), rows) is some(span) {
      placed.push(Label { ..label, span })
    }
  }

  placed
}

spec fn are_apart(one: Span, other: Span) -> Bool {
  one.row != other.row or max(one.left, other.left) > min(one.end, other.end)
}

// Its own row if that's free, or else the nearest above it, or else the nearest below.
fn room_for(wanted: Span, taken: [Span], rows: Size) -> Span? {
  claim if 0 <= wanted.row < rows and every span in taken { are_apart(wanted, span) } {
    result == wanted
  }

  if not 0 <= wanted.row < rows { return none }
  for step in 0..rows {
    span = Span { ..wanted, row: if step <= wanted.row { wanted.row - step } else { step } }
    if not taken.any(other => touches(span, other)) { return span }
  }

  none
}

fn touches(one: Span, other: Span) -> Bool {
  one.row == other.row and one.left <= other.end and other.left <= one.end
}
