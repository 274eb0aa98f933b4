// How much of a voyage the fox can sleep through.
import ./voyage { Voyage, ticks_per_second }

const max_ticks = 10 * ticks_per_second

// How many ticks a nap would last if it began now, which is 0 if the fox can't nap.
//
// The player is owed the whole of a warning before any roll. So this sails a copy of the voyage
// ahead, and the nap takes in a warning only if that comes to nothing before the fox wakes.
pub fn length(voyage: Voyage) -> Size {
  if voyage.ending is not none or voyage.fox.stance is not :standing { return 0 }

  var ahead = copy voyage, slept = 0
  for ticks in 1..=max_ticks {
    was_warning = ahead.berg.roll.phase is :warning(_, _)
    ahead.tick()
    if was_warning and ahead.berg.roll.phase is :rolling(_) { break }
    if ahead.ending is not none { return ticks }
    if ahead.berg.roll.phase is not :warning(_, _) { slept = ticks }
    if ahead.fox.is_in_sea { break }
  }

  slept
}
