// The words that are written over the sea in one frame. They're collected before they're drawn, so
// that the fish's notices can keep clear of the rest.
import extra/tui { Frame, Style }
import ./picture { Color, Picture }

// Part of a row, from the column `left` up to `end`.
pub data Span { row: Int, left: Int, end: Int } where left <= end

// A `solid` phrase hides the picture, and a `see_through` one keeps its colors behind the letters.
type Ink = solid(Style) | see_through(Color)

data Phrase { column: Int, row: Int, text: Text, ink: Ink }

// A later phrase covers an earlier one, and whatever falls outside the frame is clipped.
pub type Overlay { pub readonly columns: Size, pub readonly rows: Size, phrases: List<Phrase> = [] }

pub fn Overlay.to_fill(frame: Frame) -> Overlay {
  Overlay { columns: frame.columns, rows: frame.rows }
}

pub fn Overlay.put(edit self, column: Int, row: Int, take text: Text, style: Style) {
  @phrases.push(Phrase { column, row, text, ink: :solid(style) })
}

pub fn Overlay.put_see_through(edit self, column: Int, row: Int, take text: Text, color: Color) {
  @phrases.push(Phrase { column, row, text, ink: :see_through(color) })
}

// The parts of the frame that have been written on so far.
pub fn Overlay.spans(self) -> List<Span> {
  @phrases.filter_map(phrase => {
    left = max(phrase.column, 0)
    end = min(phrase.column + phrase.text.char_count(), @columns)
    if 0 <= phrase.row < @rows and left < end { Span { row: phrase.row, left, end } } else { none }
  })
}

// The picture has to be on the frame already.
pub fn Overlay.draw(self, edit frame: Frame, picture: Picture) {
  for Phrase { column, row, text, ink } in @phrases {
    match ink {
      :solid(style) => frame.put(column, row, text, style)
      :see_through(color) => picture.write(edit frame, column, row, text, color)
    }
  }
}

test "the spans are just what's in the frame" {
  var overlay = Overlay.to_fill(Frame.new((10, 2)))
  for (column, row) in [(-3, 0), (-2, 0), (4, 1), (8, 1), (10, 1), (4, -1), (4, 2)] {
    overlay.put(column, row, "◄■►", Style {})
  }

  expect overlay.spans().map(span => (span.row, span.left, span.end))
    == [(0, 0, 1), (1, 4, 7), (1, 8, 10)]
}
