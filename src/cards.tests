// The title card and a single berg's end cards. The others are in expedition.tests and
// logbook.tests.
import system { FakeDisk, FakeLog }
import extra/term_ui as ui
import ./picture
import ./players
import ./sailing { sail_out, sailed_to }
import ./samples { env_with_home }
import ./screens { render, screen_of, sea_glyphs }
import ./sprites

with Env = env_with_home(), Log = FakeLog.new(), Fs, Disk, FileInfo, FileControl = FakeDisk.new()

fn expect_title_hides_no_fish(seed: u32, size: (Int, Int)) {
  title = sea_glyphs(App.new(seed), size)
  open_sea = sea_glyphs(sailed_to(seed, 0, players.idle_move), size)
  inks = fish.Kind.all.map(kind => picture.terminal_color(sprites.color_of(kind)))
  var seen = 0
  for row, glyphs in open_sea {
    for column, glyph in glyphs {
      if inks.has(glyph.style.color) or inks.has(glyph.style.background) {
        expect title[row][column] == glyph
        seen += 1
      }
    }
  }

  expect seen >= 7 * 5
}

test "all seven fish can be seen along with the title card" {
  var app = App.new(2)
  screen = screen_of(app).text()
  expect screen.contains("STAY ON THE ICEBERG") and screen.contains("Berg 2")
  expect_title_hides_no_fish(2, each((80, 24), (80, 50), (200, 24), (131, 45)))
}

test "the title card hides no fish on any berg" (seed: u32) {
  expect_title_hides_no_fish(seed, (80, 24))
}

test "a voyage that reaches the shore ends with its own card, and its score stays as it is" {
  var app = App.new(2), session = ui.Session.new((80, 24))
  app.obey(:proceed)
  sail_out(edit app, players.patient_move)

  caught = app.voyage.fishes.filter(fish => fish.fate is :caught)
  points = caught.sum(fish => fish.kind.points)
  expect points > caught.size
  for keys in ["", "x", "s", "dd", "p"] {
    session.send_keys(keys)
    session.advance(50ms)
    screen = render(edit session, edit app).text()
    expect screen.contains("LAND!") and screen.contains("Berg 2   Best score {points}")
    expect screen.contains("{caught.size} of 7 fish, for {points} points.")
  }
}

test "a fox that cuts itself off is told why the boat came, and which fish it lost" {
  var app = App.new(1), session = ui.Session.new((80, 24))
  app.obey(:proceed)
  sail_out(edit app, players.self_stranding_move)

  screen = render(edit session, edit app).text()
  expect screen.contains("A SOGGY RESCUE") and screen.contains("herring lost")
  expect screen.contains("There's too little ice left to carry a fox.")
}
