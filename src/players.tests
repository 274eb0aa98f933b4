// Players of different skill. Each chooses the move for one tick, and sailing.tests makes it.
import random { Rng }
import ./balance { Direction }
import ./fox { Fox }
import ./ice { Ice }
import ./kick
import ./pose
import ./voyage { Move, Voyage }

fn run_toward(voyage: Voyage, x: F64) -> Move? {
  gap = x - voyage.fox.paws.x
  if gap.abs() < 1.3 { none } else if gap > 0.0 { :run(:right) } else { :run(:left) }
}

pub fn idle_move(_voyage: Voyage) -> Move? { none }

// Stays in the middle, and fetches any fish that comes up.
pub fn patient_move(voyage: Voyage) -> Move? {
  is_calm = voyage.berg.roll.phase is :steady and voyage.fox.stance is not :swimming
  dry = voyage.fishes.first_where(each => each.fate is :frozen and voyage.berg.is_dry(each.cell))
  if is_calm and dry is some(target) {
    return run_toward(voyage, voyage.berg.pose.place_of(target.cell).x)
  }

  run_toward(voyage, 0.0)
}

// How high the frozen fish would end up if this ice were all that's left.
fn promise(voyage: Voyage, left: Ice) -> F64 {
  attitude = balance.resting_attitude(left.cells(), voyage.berg.roll.attitude)
  level = balance.water_level(left.cells(), attitude)
  voyage.fishes.filter(each => each.fate is :frozen and left.has(each.cell)).sum(each => {
    height = pose.rotated(pose.middle_of(each.cell), pose.unit(balance.radians(attitude))).y - level
    F64(each.kind.points) * (25.0 + min(height, 4.0))
  })
}

data Aim { x: F64, way: Direction }

fn best_kick(voyage: Voyage) -> Aim? {
  var best = promise(voyage, voyage.berg.ice), found: Aim? = none
  for x in -12..=12 by 4 {
    for way in Direction.all {
      var fox = Fox.new(voyage.berg, F64(x))
      if fox.paws.y < 0.5 { continue }
      fox.run(way)
      worth = promise(voyage, voyage.berg.remains(kick.ledge(voyage.berg, fox), fox.paws))
      if worth > best { (best, found) = (worth, Aim { x: F64(x), way }) }
    }
  }

  found
}

// Every five seconds, looks for the kick that lifts the fish the most.
pub type Planner { aim: Aim? = none }

pub fn Planner.new() -> Planner { Planner {} }

pub fn Planner.move(edit self, voyage: Voyage) -> Move? {
  if voyage.berg.roll.phase is not :steady or voyage.fox.stance is :swimming {
    @aim = none
  } else if voyage.ticks % 100 == 0
      and voyage.berg.ice.size() > 220
      and not voyage.has_fair_wind() {
    is_fish_up = voyage.fishes.any(
      each => each.fate is :frozen and voyage.berg.pose.place_of(each.cell).y > 3.0
    )
    @aim = if is_fish_up { none } else { best_kick(voyage) }
  }

  Aim { x, way } = @aim else return patient_move(voyage)
  if voyage.fox.is_running() { return none }
  if run_toward(voyage, x) is some(step) { return step }
  if voyage.fox.facing != way { return :run(way) }
  @aim = none
  :kick
}

// Runs out to the right, turns around, and stomps for three seconds.
pub fn self_stranding_move(voyage: Voyage) -> Move? {
  match voyage.ticks {
    0..=21 => :run(:right)
    28 => :run(:left)
    29..=88 => :stomp
    else => none
  }
}

// Kicks once a second from the middle of the berg, and is patient in between.
pub fn chipping_move(voyage: Voyage) -> Move? {
  is_due = voyage.ticks % 20 == 0 and voyage.fox.paws.x.abs() < 3.0
  if is_due and not voyage.ledge().is_empty() { :kick } else { patient_move(voyage) }
}

// Stomps once a second, and turns around after every other stomp.
pub fn stomping_move(voyage: Voyage) -> Move? {
  match voyage.ticks {
    12 | 92 | 172 => :run(:left)
    52 | 132 => :run(:right)
    else => if voyage.ticks % 20 == 0 { :stomp } else { none }
  }
}

// Presses keys at random, and half of them are stomps.
pub fn reckless_move(edit keys: Rng) -> Move? {
  moves: List<Move> = [:run(:left), :run(:right), :jump, :kick, :stomp, :stomp, :stomp, :stomp]
  if keys.chance(0.3) { keys.choice(moves) } else { none }
}
