// The state of the whole program, and what each command does to it. It knows nothing about the
// screen.
import ./effects { Effects }
import ./fish
import ./voyage { Move, Voyage }

pub type Mode = title | sailing | paused | over

// `proceed` sets sail, resumes or goes on to the next berg. `retry` starts the same berg again.
pub type Command = play(Move) | pause | proceed | retry

pub type App {
  pub readonly mode: Mode = :title,
  pub readonly voyage: Voyage,
  pub readonly effects: Effects,
  // Of the voyages that have ended since the program started.
  pub readonly best_score: Int = 0,
}
  // The end card is up exactly when the voyage is over, and its score has been counted by then.
  claim (@mode is :over) == (@voyage.ending is not none)
  claim @mode is not :over or @best_score >= fish.haul(@voyage.fishes)
  claim every method { @best_score >= old @best_score }

pub fn App.new(seed: u32) -> App {
  voyage = Voyage.new(seed)
  App { effects: Effects.new(voyage), voyage }
}

// These two let a claim name what a move or a tick makes of a voyage.
fn after_move(voyage: Voyage, move: Move) -> Voyage {
  var next = voyage
  next.play(move)
  next
}

fn after_tick(voyage: Voyage) -> Voyage {
  var next = voyage
  next.tick()
  next
}

pub fn App.obey(edit self, command: Command) {
  // Only a move touches a voyage that's under way, and no command uses up its time.
  claim match (old @mode, command) {
    (:sailing, :play(move)) => identical(@voyage, after_move(old @voyage, move))
    (:over, :proceed) | (:over | :paused, :retry) => @voyage.ticks == 0 and @mode is :sailing
    else => identical(@voyage, old @voyage)
  }

  match (@mode, command) {
    (:sailing, :play(move)) => {
      @voyage.play(move)
      @effects.watch(@voyage)
    }
    (:sailing, :pause) => @mode = :paused
    (:title, :proceed | :play(:jump)) | (:paused, :proceed | :pause) => @mode = :sailing
    (:over, :proceed) => @set_sail(@voyage.seed +% 1)
    (:over | :paused, :retry) => @set_sail(@voyage.seed)
    else => {}
  }
}

fn App.set_sail(edit self, seed: u32) {
  self = App { ..App.new(seed), mode: :sailing, best_score: @best_score }
}

pub fn App.tick(edit self) {
  claim identical(
    @voyage,
    if old @mode is :sailing { after_tick(old @voyage) } else { old @voyage },
  )
  claim @best_score == old @best_score
    or (@mode is :over and @best_score == fish.haul(@voyage.fishes))

  if @mode is :paused { return }
  if @mode is :sailing { @voyage.tick() }
  @effects.tick(@voyage)

  if @voyage.ending is not none {
    @mode = :over
    @best_score = max(@best_score, fish.score(@voyage.fishes))
  }
}
