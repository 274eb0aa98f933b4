// Draws the game for a test, with no terminal, and reads what it shows.
import colors { ColorSupport }
import extra/term_ui as ui
import extra/tui { Frame, Style }
import ./app { App }
import ./effects { Effects }
import ./picture { Color, Picture }
import ./scene
import ./view
import ./voyage { Voyage }

// The colors that the words are meant to have.
pub const amber = tui.Color.rgb(0xff, 0xc9, 0x4a)
pub const red = tui.Color.rgb(0xff, 0x6a, 0x5a)
pub const faint = tui.Color.rgb(0x7f, 0x92, 0xb8)

// Types these keys, and returns the screen. No time passes.
pub fn press(edit app: App, keys: Str) -> Text {
  var session = ui.Session.new((80, 24))
  session.send_keys(keys, uses_alt: false)
  render(edit session, edit app).text()
}

pub fn screen_of(app: App, size: (Int, Int) = (80, 24), has_colors: Bool = true) -> Frame {
  var session = ui.Session.new(size), shown = copy app
  render(edit session, edit shown, has_colors)
}

// A Session holds the timer, so a test in which time passes keeps its own, and uses these two.
pub fn render(edit session: ui.Session, edit app: App, has_colors: Bool = true) -> Frame {
  palette: ColorSupport = if has_colors { :true_color } else { :no_color }
  session.render((edit provider) => with ui.View = edit provider { view.show(edit app, palette) })
}

// Lets this many beats of the timer go by, and returns the screen.
pub fn let_pass(
  edit session: ui.Session,
  edit app: App,
  beats: Int,
  has_colors: Bool = true,
) -> Text {
  var screen = render(edit session, edit app, has_colors)
  for _ in 0..beats {
    session.advance(50ms)
    screen = render(edit session, edit app, has_colors)
  }

  screen.text()
}

pub fn expect_all(screen: Str, texts: [Str]) {
  for text in texts { expect screen.contains(text) }
}

// The bottom line of a screen of 24 rows.
pub fn key_line(screen: Str) -> Text { screen.lines()[23].trim() }

pub data Glyph { letter: Char, style: Style }

// Each character of a frame, by row and then by column.
pub fn glyphs_of(frame: Frame) -> List<List<Glyph>> {
  frame.runs().map(row => {
    row.flat_map(run => run.text.char_list().map(letter => Glyph { letter, style: run.style }))
  })
}

// The same for the game's sea, which is all but the top and bottom lines.
pub fn sea_glyphs(app: App, size: (Int, Int) = (80, 24)) -> List<List<Glyph>> {
  copy glyphs_of(screen_of(app, size))[1..size.1 - 1]
}

// The color of these words, which have to be in the frame, and all in one color.
pub fn color_of(frame: Frame, text: Str) -> tui.Color {
  rows = frame.text().lines().map(row => "{row}")
  row = rows.find_where(line => line.contains(text)) else panic("{text} isn't shown")
  column = rows[row].cut_text(text).0.char_count()
  colors = glyphs_of(frame)[row][column..column + text.char_count()].map(glyph => glyph.style.color)
  expect colors.all(color => color == colors[0])
  colors[0]
}

// A picture of the size that the sea has on this screen, with nothing painted yet.
pub fn blank_sea(size: (Int, Int) = (80, 24)) -> Picture {
  Picture.to_fill(Frame.new((size.0, size.1 - 2)))
}

// The same, with the voyage painted on it and no words.
pub fn painted_sea(voyage: Voyage, effects: Effects, size: (Int, Int) = (80, 24)) -> Picture {
  var picture = blank_sea(size)
  scene.paint(edit picture, scene.camera_for(picture, voyage, effects), voyage, effects)
  picture
}

// Each is a column and a row, in the order that they'd be read.
pub fn pixels_where(picture: Picture, is_wanted: fn(Color) -> Bool) -> List<(Int, Int)> {
  var found = List<(Int, Int)>()
  for y in 0..picture.height {
    for x in 0..picture.width {
      if picture.get(x, y) is some(color) and is_wanted(color) { found.push((x, y)) }
    }
  }

  found
}
