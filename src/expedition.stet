// Five voyages in a row, on the way to a goal after each. This keeps the tally, and says when it's
// over.
import ./voyage { Ending, Voyage, ticks_per_second }

pub const leg_count = 5

// The total that's needed after each leg.
const goals = [5, 12, 22, 35, 50]

// Each leg starts this much nearer the shore than the last.
const head_start_per_leg = 15 * ticks_per_second

pub table Outcome | headline: Str {
  rescued_twice   | "RESCUED TWICE"
  too_hungry      | "TOO HUNGRY TO GO ON"
  home            | "HOME!"
}

// A leg that has been sailed to its end.
pub data Leg { ending: Ending, points: Int }

pub type Expedition {
  pub readonly first_berg: u32,
  pub readonly legs: List<Leg> = [],
  pub readonly outcome: Outcome? = none,
}
  claim @legs.size <= 5 and (@legs.size < 5 or @outcome is not none)
  claim @outcome == due_outcome(@legs)
  // Nobody gets home hungry or early, or sails on after a second rescue.
  claim if @outcome is some(:home) { @legs.size == 5 and @legs.sum(leg => leg.points) >= 50 }
  claim @legs.count(leg => leg.ending is not :shore) < 2 or @outcome is some(:rescued_twice)

// What the last of these legs decides, by README.md's rules.
spec fn due_outcome(legs: [Leg]) -> Outcome? {
  goal = match legs.size {
    0 => return none
    1 => 5
    2 => 12
    3 => 22
    4 => 35
    else => 50
  }

  if legs.count(leg => leg.ending is :too_cold | :too_little_ice) >= 2 { return :rescued_twice }
  if legs.sum(leg => leg.points) < goal { return :too_hungry }
  if legs.size == 5 { :home } else { none }
}

pub fn Expedition.new(first_berg: u32) -> Expedition {
  claim result.first_berg == first_berg and result.legs.is_empty()

  Expedition { first_berg }
}

// The points of the legs that have ended.
pub fn Expedition.total(self) -> Int { total_of(@legs) }

pub fn Expedition.rescues(self) -> Size { rescues_in(@legs) }

fn total_of(legs: [Leg]) -> Int { legs.sum(leg => leg.points) }

fn rescues_in(legs: [Leg]) -> Size { legs.count(leg => leg.ending is not :shore) }

// Legs are numbered from 1.
pub fn goal_after(leg_number: Int) -> Int { goals[leg_number - 1] }

pub fn Expedition.next_voyage(self) -> Voyage {
  require @outcome is none

  Voyage.new(@first_berg +% u32(@legs.size), head_start_per_leg * @legs.size)
}

pub fn Expedition.finish_leg(edit self, leg: Leg) {
  require @outcome is none
  claim @legs == old @legs + [leg] and @first_berg == old @first_berg

  @legs.push(leg)
  @outcome = outcome_of(@legs)
}

fn outcome_of(legs: [Leg]) -> Outcome? {
  if rescues_in(legs) >= 2 {
    :rescued_twice
  } else if total_of(legs) < goal_after(legs.size) {
    :too_hungry
  } else if legs.size == leg_count {
    :home
  } else {
    none
  }
}
