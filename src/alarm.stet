// What the player most needs to know at this moment, if anything.
import ./balance { Direction }
import ./roll { warning_ticks }
import ./theme { arrow }
import ./voyage { Voyage, min_cells, ticks_per_second }

pub fn message(voyage: Voyage) -> Text? {
  match voyage.berg.roll.phase {
    :warning(way, shown) => {
      seconds = (warning_ticks - shown) / ticks_per_second + 1
      rising = way.opposite()
      between_arrows(
        rising,
        "TILTING {way.name.upper_ascii()}! Run {rising.name}. It rolls in {seconds}",
      )
    }
    :rolling(way) => between_arrows(way.opposite(), "ROLLING! Run {way.opposite().name}")
    :steady if voyage.fox.is_in_sea => "Brrr! Swim back to the ice"
    :steady if voyage.berg.ice.size() < 2 * min_cells => "There isn't much ice left"
    :steady => none
  }
}

fn between_arrows(way: Direction, text: Str) -> Text {
  arrows = arrow(way).repeat(3)
  "{arrows} {text} {arrows}"
}
