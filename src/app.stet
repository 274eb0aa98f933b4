// The state of the whole program. It knows nothing about the screen.
import ./effects { Effects }
import ./voyage { Move, Voyage }

pub type App { pub readonly voyage: Voyage, pub readonly effects: Effects }

pub fn App.new(seed: u32) -> App {
  voyage = Voyage.new(seed)
  App { effects: Effects.new(voyage), voyage }
}

pub fn App.play(edit self, move: Move) {
  @voyage.play(move)
  @effects.watch(@voyage)
}

pub fn App.tick(edit self) {
  @voyage.tick()
  @effects.tick(@voyage)
}
