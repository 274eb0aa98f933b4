// The logbook's file, as whole games use it: the real main runs several times on one simulated
// machine. These can't go in logbook_file.tests, since a scenario brings its own disk.
import extra/tui
import server/scenarios { HostProcess, read_file, start_command, wait }
import ./fish
import ./main
import ./players
import ./sailing { sail_for }
import ./voyage { Voyage }

fn terminal_of(game: HostProcess) -> Text {
  var screen = tui.Pane.new(80, 24, 0)
  _ = screen.push(game.terminal_output().bytes)
  screen.frame(0).text()
}

fn type_and_see(game: HostProcess, keys: Str, expected: Str) {
  game.type_text(keys)
  wait(200ms)
  expect terminal_of(game).contains(expected)
}

fn start_game(berg: Int) -> HostProcess {
  game = start_command("{berg}", has_terminal: true)
  type_and_see(game, "", "STAY ON THE ICEBERG")
  game
}

// Each game's fox runs into the sea and swims away, until the boat comes.
fn swim_away(games: [HostProcess]) {
  for _ in 0..45 {
    for game in games { game.type_text("d") }
    wait(200ms)
  }
}

test "two games that started on an empty logbook both get into it, though they're then killed"
    with scenarios {
  set_time_limit(120s)
  run_as_written()
  scenarios.run(main.main, autostart: false, settings: ["XDG_STATE_HOME=/state"], () => {
    games = [start_game(4321), start_game(8765)]
    for game in games { type_and_see(game, "l", "It's empty so far.") }
    for game in games { game.type_text("le") }
    swim_away(games)
    places = games.map(game => terminal_of(game).contains("Number 1 in the logbook"))
    expect places[0] != places[1]
    for game in games {
      type_and_see(game, "", "TOO HUNGRY TO GO ON")
      game.signal(:kill)
    }

    restarted = start_game(2)
    type_and_see(restarted, "l", "LOGBOOK")
    screen = terminal_of(restarted)
    expect screen.count("4321") == 1
      and screen.count("8765") == 1
      and screen.count("TOO HUNGRY") == 2

    // Q works with the logbook open.
    restarted.type_text("q")
    expect restarted.wait_for_exit(1s) == 0
  })
}

// Starts an expedition from berg 2, catches enough for the first goal, and swims away. The keys
// come halfway between two beats, so a voyage of the test's own can show which to press.
fn sail_a_short_leg(game: HostProcess) {
  var mirror = Voyage.new(2)
  wait(25ms)
  game.type_text("e")
  while mirror.ending is none {
    move = if fish.score(mirror.fishes) < 5 { players.chipping_move(mirror) } else { :run(:right) }
    if move is some(made) {
      game.type_text(match made {
        :run(:left) => "a"
        :run(:right) => "d"
        :jump => "w"
        :kick => "x"
        :stomp => "s"
      })
    }

    sail_for(edit mirror, 1, _ => move)
    wait(50ms)
  }
}

test "quitting in the second leg leaves the logbook as it was" with scenarios {
  set_time_limit(120s)
  run_as_written()
  path = "/state/stay-on-the-iceberg/logbook.json"
  saved = `{"entries":[{"total":1,"first_berg":2,"legs":1,"outcome":"too_hungry"}]}`
  scenarios.run(
    main.main,
    autostart: false,
    settings: ["XDG_STATE_HOME=/state"],
    files: [(path, saved)],
    () => {
      game = start_game(2)
      sail_a_short_leg(game)
      type_and_see(game, "rel", "The goal after leg 2 is 12.")
      type_and_see(game, "\rprel", "Paused")
      type_and_see(game, "", "Leg 2 of 5")
      game.type_text("q")
      expect game.wait_for_exit(1s) == 0 and read_file(path) == saved
    },
  )
}
