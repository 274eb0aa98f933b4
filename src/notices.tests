// These tests read the fish's notices off the whole screen, as voyages are sailed.
import random
import system { FakeDisk, FakeLog }
import extra/term_ui as ui
import ./app { App }
import ./fish { Fish }
import ./picture { Picture }
import ./players
import ./sailing { sail_for }
import ./samples { env_with_home }
import ./scene
import ./view

with Env = env_with_home(), Log = FakeLog.new(), Fs, Disk, FileInfo, FileControl = FakeDisk.new()

// Words in one style, and where they start in the sea.
data Words { text: Text, style: Style, column: Int, row: Int }

fn words_on_screen(edit app: App, size: (Int, Int)) -> List<Words> {
  var session = ui.Session.new(size), found = List<Words>()
  screen = session.render((edit provider) => with ui.View = edit provider { view.show(edit app) })
  for row, runs in screen.runs() {
    var column = 0
    for run in runs {
      found.push(Words { text: run.text, style: run.style, column, row: row - 1 })
      column += run.text.char_count()
    }
  }

  found
}

fn wording(fish: Fish) -> (Text, Style) {
  if fish.fate is :lost { return ("{fish.kind.title} lost", hud.on_panel(hud.faint)) }
  ("+{fish.kind.points} {fish.kind.title}", hud.on_panel(sprites.color_of(fish.kind)))
}

// Each notice where it would be if it were alone, but for any that the screen's edge would cut off.
fn due_notices(app: App, size: (Int, Int)) -> List<Words> {
  sea = Frame.new((size.0, size.1 - 2))
  camera = scene.camera_for(Picture.to_fill(sea), app.voyage, app.effects)
  app.effects.notices
    .map(notice => {
      (text, style) = wording(notice.fish)
      (x, y) = camera.pixel_at(notice.place)
      Words { column: x - text.size / 2, row: y / 2, text, style }
    })
    .filter(due => 0 <= due.row < sea.rows and 0 <= due.column <= sea.columns - due.text.size)
}

fn expect_readable_notices(edit app: App, size: (Int, Int)) {
  var unclaimed = words_on_screen(edit app, size), read = List<Words>()
  for due in due_notices(app, size).sorted_by(each => each.row) {
    at = unclaimed.find_where(
      shown => (shown.text, shown.style, shown.column) == (due.text, due.style, due.column)
    ) else panic("{due.text} can't be read at tick {app.effects.ticks}")
    shown = unclaimed.remove(at)
    expect (shown.row - due.row).abs() <= 7
    for other in read {
      expect other.row != shown.row
        or other.column + other.text.size < shown.column
        or shown.column + shown.text.size < other.column
    }

    read.push(shown)
  }
}

type Player = planner | stomper | strander | napper

// Sails a voyage until its last notice has gone. It looks at the screen in about one tick in four
// that has a notice, and sometimes pauses or opens the logbook to do so.
fn watch_voyage(seed: u32, player: Player, size: (Int, Int)) {
  var app = App.new(seed), planner = players.Planner.new(), keys = random.new(seed)
  app.obey(if keys.chance(0.5) { :proceed } else { :embark })
  while app.mode is :sailing or not app.effects.notices.is_empty() {
    if player is :napper and keys.chance(0.1) { app.obey(:nap) }
    sail_for(edit app, 1, now => match player {
      :planner => planner.move(now)
      :stomper => players.stomping_move(now)
      :strander => players.self_stranding_move(now)
      :napper => none
    })

    if not app.effects.notices.is_empty() and keys.chance(0.25) {
      var seen = copy app
      if keys.chance(0.3) {
        seen.obey(if app.mode is :sailing { :pause } else { :toggle_logbook })
      }

      expect_readable_notices(edit seen, size)
    }
  }
}

type Spare = Int where 0 <= it <= 30

test "at 80 by 24 or more, every notice is whole, apart from the others and near its fish" (
  seed: u32,
  spare_columns: Spare,
  spare_rows: Spare,
) {
  set_time_limit(120s)
  watch_voyage(seed, each(Player.all), (80 + spare_columns, 24 + spare_rows))
}

test room_for {
  Span { row: 2, left: 0, end: 5 }, [], 4                                 => Span { row: 2, left: 0, end: 5 }
  Span { row: 2, left: 0, end: 5 }, [Span { row: 2, left: 6, end: 9 }], 4 => Span { row: 2, left: 0, end: 5 }
  Span { row: 2, left: 0, end: 5 }, [Span { row: 2, left: 5, end: 9 }], 4 => Span { row: 1, left: 0, end: 5 }
  Span { row: 0, left: 0, end: 5 }, [Span { row: 0, left: 2, end: 3 }], 4 => Span { row: 1, left: 0, end: 5 }
  Span { row: 0, left: 0, end: 5 }, [Span { row: 0, left: 2, end: 3 }], 1 => none
}
