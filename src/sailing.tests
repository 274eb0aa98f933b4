// Sails a voyage for a test, with one of the players in players.tests or a closure in their place.
// Use a bare Voyage to test the rules, and an App if the test needs the effects or the screen.
import random
import ./app { App }
import ./balance { Direction }
import ./players
import ./voyage { Move, Voyage }

pub trait Game {
  current_voyage(self) -> read Voyage
  is_sailing(self) -> Bool
  play_and_tick(edit self, move: Move?)
}

pub Voyage is Game {
  fn current_voyage(self) -> read Voyage { self }

  fn is_sailing(self) -> Bool { @ending is none }

  fn play_and_tick(edit self, move: Move?) {
    if move is some(made) { @play(made) }
    @tick()
  }
}

pub App is Game {
  fn current_voyage(self) -> read Voyage { @voyage }

  fn is_sailing(self) -> Bool { @mode is :sailing }

  fn play_and_tick(edit self, move: Move?) {
    if move is some(made) { @obey(:play(made)) }
    @tick()
  }
}

// In each tick the player makes its move, if it has one, and then time passes.
pub fn sail_for<T: Game>(edit game: T, ticks: Int, player: fn(Voyage) -> Move?) {
  for _ in 0..ticks { game.play_and_tick(player(game.current_voyage())) }
}

// Fails the test if the voyage stops before it gets there.
pub fn sail_until<T: Game>(
  edit game: T,
  is_there: fn(Voyage) -> Bool,
  player: fn(Voyage) -> Move?,
) {
  while not is_there(game.current_voyage()) {
    expect game.is_sailing()
    sail_for(edit game, 1, player)
  }
}

pub fn sail_out<T: Game>(edit game: T, player: fn(Voyage) -> Move?) {
  while game.is_sailing() { sail_for(edit game, 1, player) }
}

// Sets sail on a single berg, and stops just before the move of this tick.
pub fn sailed_to(seed: u32, tick: Int, player: fn(Voyage) -> Move?) -> App {
  var app = App.new(seed)
  app.obey(:proceed)
  sail_for(edit app, tick, player)
  app
}

// A voyage whose first kick has just tipped the berg that way. Berg 2 tips to the left at a kick
// from where the fox starts, and berg 5 to the right once the fox has turned around.
pub fn tipped(way: Direction) -> Voyage {
  var voyage = Voyage.new(if way is :left { 2 } else { 5 })
  if way is :right { voyage.play(:run(:left)) }
  voyage.play(:kick)
  voyage
}

// A voyage that the reckless player has ended, most often on a scrap of ice.
pub fn stomped_about(seed: u32, stream: Int = 1) -> Voyage {
  var voyage = Voyage.new(seed), keys = random.stream(seed, stream)
  sail_out(edit voyage, _ => players.reckless_move(edit keys))
  voyage
}

pub fn is_same(one: Voyage, other: Voyage) -> Bool {
  (one.seed, one.ticks, one.distance, one.chill, one.ending)
      == (other.seed, other.ticks, other.distance, other.chill, other.ending)
    and one.berg == other.berg
    and one.fox == other.fox
    and one.fishes == other.fishes
}
