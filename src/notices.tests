// These tests read the fish's notices off the whole screen, as voyages are sailed.
import random
import system { FakeDisk, FakeLog }
import extra/tui { Style }
import ./app { App }
import ./fish { Fish }
import ./players
import ./sailing { sail_for, sail_until, sailed_to }
import ./samples { env_with_home }
import ./scene
import ./screens { Glyph, blank_sea, expect_all, press, screen_of, sea_glyphs }

with Env = env_with_home(), Log = FakeLog.new(), Fs, Disk, FileInfo, FileControl = FakeDisk.new()

// Words in one style, and where they start in the sea.
data Words { text: Text, style: Style, column: Int, row: Int }

fn wording(fish: Fish) -> (Text, Style) {
  if fish.fate is :lost { return ("{fish.kind.title} lost", on_panel(faint)) }
  ("+{fish.kind.points} {fish.kind.title}", on_panel(sprites.color_of(fish.kind)))
}

// Each notice where it would be if it were alone, but for any that the screen's edge would cut off.
fn due_notices(app: App, size: (Int, Int)) -> List<Words> {
  (columns, rows) = (size.0, size.1 - 2)
  camera = scene.camera_for(blank_sea(size), app.voyage, app.effects)
  app.effects.notices
    .map(notice => {
      (text, style) = wording(notice.fish)
      (x, y) = camera.pixel_at(notice.place)
      Words { column: x - text.size / 2, row: y / 2, text, style }
    })
    .filter(due => 0 <= due.row < rows and 0 <= due.column <= columns - due.text.size)
}

// These words are there in full, and nothing in their style runs on from either end.
fn shows(sea: [List<Glyph>], words: Words) -> Bool {
  (row, end) = (sea[words.row], words.column + words.text.size)
  row.get(words.column - 1)?.style != words.style
    and row.get(end)?.style != words.style
    and row[words.column..end]
      == words.text.char_list().map(letter => Glyph { letter, style: words.style })
}

fn expect_readable_notices(app: App, size: (Int, Int)) {
  sea = sea_glyphs(app, size)
  var read = List<Words>()
  for due in due_notices(app, size).sorted_by(each => each.row) {
    shown = List
        .filled_by(sea.size, row => Words { ..due, row })
        .first_where(words => shows(sea, words) and not read.has(words))
      else panic("{due.text} can't be read at tick {app.effects.ticks}")
    expect (shown.row - due.row).abs() <= 7
    for other in read {
      expect other.row != shown.row
        or other.column + other.text.size < shown.column
        or shown.column + shown.text.size < other.column
    }

    read.push(shown)
  }
}

type Player = planner | stomper | strander | napper

// Sails a voyage until its last notice has gone. It looks at the screen in about one tick in four
// that has a notice, and sometimes pauses or opens the logbook to do so.
fn watch_voyage(seed: u32, player: Player, size: (Int, Int)) {
  var app = App.new(seed), planner = players.Planner.new(), keys = random.new(seed)
  app.obey(if keys.chance(0.5) { :proceed } else { :embark })
  while app.mode is :sailing or not app.effects.notices.is_empty() {
    if player is :napper and keys.chance(0.1) { app.obey(:nap) }
    sail_for(edit app, 1, now => match player {
      :planner => planner.move(now)
      :stomper => players.stomping_move(now)
      :strander => players.self_stranding_move(now)
      :napper => none
    })

    if not app.effects.notices.is_empty() and keys.chance(0.25) {
      var seen = copy app
      if keys.chance(0.3) {
        seen.obey(if app.mode is :sailing { :pause } else { :toggle_logbook })
      }

      expect_readable_notices(seen, size)
    }
  }
}

type Spare = Int where 0 <= it <= 30

test "at 80 by 24 or more, every notice is whole, apart from the others and near its fish" (
  seed: u32,
  spare_columns: Spare,
  spare_rows: Spare,
) {
  set_time_limit(120s)
  watch_voyage(seed, each(Player.all), (80 + spare_columns, 24 + spare_rows))
}

test room_for {
  Span { row: 2, left: 0, end: 5 }, [], 4                                 => Span { row: 2, left: 0, end: 5 }
  Span { row: 2, left: 0, end: 5 }, [Span { row: 2, left: 6, end: 9 }], 4 => Span { row: 2, left: 0, end: 5 }
  Span { row: 2, left: 0, end: 5 }, [Span { row: 2, left: 5, end: 9 }], 4 => Span { row: 1, left: 0, end: 5 }
  Span { row: 0, left: 0, end: 5 }, [Span { row: 0, left: 2, end: 3 }], 4 => Span { row: 1, left: 0, end: 5 }
  Span { row: 0, left: 0, end: 5 }, [Span { row: 0, left: 2, end: 3 }], 1 => none
}

// Berg 2's first kick rolls the herring on its right out of the water by tick 120. A second kick
// catches it then, but sinks it if it comes before the roll.
test "a notice tells of a fish that's caught, and of one that's lost" {
  (wait, ticks, notice) = each((120, 5, "+1 herring"), (0, 12, "herring lost"))
  var app = sailed_to(2, 0, players.idle_move)
  app.obey(:play(:kick))
  for _ in 0..wait { app.tick() }
  sail_for(edit app, ticks, _ => :run(:right))
  expect not screen_of(app).text().contains(notice)
  expect press(edit app, "x").contains(notice)
}

// The kick rolls a herring up on the right, and the fox runs over it on its way into the sea.
test "a notice is up for 34 ticks, and the end card counts its one point" {
  var app = App.new(2), ticks_shown = List<Int>()
  _ = press(edit app, "\rx")
  for _ in 0..120 { app.tick() }
  while app.mode is :sailing {
    sail_for(edit app, 1, _ => :run(:right))
    if screen_of(app).text().contains("+1 herring") { ticks_shown.push(app.voyage.ticks) }
  }

  expect ticks_shown == List.filled_by(34, at => 152 + at)
  expect screen_of(app).text().contains("1 of 7 fish, for 1 point.")
}

test "a fish's notice stays up in a pause" {
  var app = App.new(2)
  app.obey(:proceed)
  app.obey(:play(:kick))
  sail_until(edit app, now => fish.score(now.fishes) > 0, players.patient_move)

  app.obey(:pause)
  for _ in 0..100 { app.tick() }
  screen = screen_of(app).text()
  expect screen.contains("Paused") and screen.contains("+1 herring")
}

// At these ticks the planning player has just caught two fish, whose notices both want the same
// row.
test "the notices of fish that are caught close together can all be read" {
  (seed, tick, one, other) =
    each((u32(0), 1029, "+1 herring", "+3 salmon"), (9, 309, "+3 salmon", "+5 golden cod"))
  var planner = players.Planner.new()
  var app = sailed_to(seed, tick, now => planner.move(now))
  expect_all(screen_of(app, has_colors: each(true, false)).text(), [one, other])
}

// On berg 46 it has just caught two herring close together, which mustn't look like one.
test "two herring get two notices" {
  var planner = players.Planner.new()
  var app = sailed_to(46, 725, now => planner.move(now))
  expect screen_of(app, has_colors: each(true, false)).text().count("+1 herring") == 2
}

// One early kick on berg 16 leaves the cod and a salmon to melt out side by side.
test "the notices of fish that are lost close together can all be read" {
  var app = sailed_to(16, 1812, now => if now.ticks == 10 { :kick } else { none })
  expect_all(screen_of(app).text(), ["golden cod lost", "salmon lost"])
}
