// How much of a voyage the fox can sleep through.
import ./voyage { Voyage, ticks_per_second }

const max_ticks = 10 * ticks_per_second

// What these ticks make of a voyage if no key is pressed.
pub spec fn after_waiting(voyage: Voyage, ticks: Int) -> Voyage? {
  if ticks <= 0 { voyage } else { (try after_waiting(voyage, ticks - 1)).after_tick() }
}

spec fn is_warning(voyage: Voyage) -> Bool { voyage.berg.roll.phase is :warning(_, _) }

spec fn is_rolling(voyage: Voyage) -> Bool { voyage.berg.roll.phase is :rolling(_) }

// The voyage is still on when this tick of a nap starts, the fox hasn't landed in the sea, and no
// roll starts in the tick.
pub spec fn can_sleep_through(voyage: Voyage, tick: Int) -> Bool {
  after_waiting(voyage, tick) is some(before)
    and after_waiting(voyage, tick + 1) is some(after)
    and before.ending is none
    and before.fox.stance is not :swimming
    and (is_rolling(before) or not is_rolling(after))
}

// How many ticks a nap would last if it began now, which is 0 if the fox can't nap.
//
// The player is owed the whole of a warning before any roll. So this sails a copy of the voyage
// ahead, and the nap takes in a warning only if that comes to nothing before the fox wakes.
pub fn length(voyage: Voyage) -> Size {
  spec can_nap = voyage.ending is none and voyage.fox.stance is :standing
  claim result <= if can_nap { 200 } else { 0 }
  claim every tick in 0..result { can_sleep_through(voyage, tick) }

  // The fox never wakes to a warning that has begun without it.
  claim result == 0
    or (after_waiting(voyage, result) is some(woken)
      and (woken.ending is not none or not is_warning(woken)))

  // Only the end, the sea or a warning cuts a nap short.
  claim if can_nap and result < 200 {
    after_waiting(voyage, result) is some(woken)
      and (woken.ending is not none
        or woken.fox.is_in_sea
        or is_warning(woken)
        or (woken.after_tick() is some(next) and is_warning(next)))
  }

  if voyage.ending is not none or voyage.fox.stance is not :standing { return 0 }

  var ahead = copy voyage, slept = 0
  for done in 0..max_ticks {
    invariant after_waiting(voyage, done) is some(now) and identical(now, ahead)
    invariant slept <= done and ahead.ending is none and ahead.fox.stance is not :swimming
    invariant every tick in 0..done { can_sleep_through(voyage, tick) }
    invariant after_waiting(voyage, slept) is some(woken)
      and (slept == 0 or not is_warning(woken))
      and (slept == done or (woken.after_tick() is some(next) and is_warning(next)))

    was_warning = ahead.berg.roll.phase is :warning(_, _)
    ahead.tick()
    if was_warning and ahead.berg.roll.phase is :rolling(_) { break }
    if ahead.ending is not none { return done + 1 }
    if ahead.berg.roll.phase is not :warning(_, _) { slept = done + 1 }
    if ahead.fox.is_in_sea { break }
  }

  slept
}
