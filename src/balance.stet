// How a piece of ice floats, and which way it wants to turn. The sums are exact, so the same ice
// always gives the same answer.
import math { tau }
import ./ice { Cell, side }

// How far the berg has turned to the left, in steps of two degrees.
const steps_per_turn = 180
pub type Attitude = Int where 0 <= it < steps_per_turn

// The side that goes down.
pub table Direction | sign: Int {
  left              | -1
  right             | 1
}

pub fn Direction.opposite(self) -> Direction {
  if self is :left { :right } else { :left }
}

// Real ice floats far lower, and would leave the fox little to stand on.
const submerged_percent = 62

// Lengths in this module are in 2048ths of a cell.
const cell_width = 2048

// Scaled by half a cell, since `spots_of` counts in half cells.
type Sine = Int where -1024 <= it <= 1024

const sines: List<Sine> = List.filled_by(steps_per_turn, step => {
  (radians(step).sin() * F64(cell_width / 2)).round().to_int_clamped()
})

pub fn radians(steps: Int) -> F64 { F64(steps) * tau / F64(steps_per_turn) }

pub fn turned(attitude: Attitude, direction: Direction) -> Attitude {
  claim (result - attitude + 180) % 180 == if direction is :left { 1 } else { 179 }

  (attitude - direction.sign).floor_mod(steps_per_turn)
}

// Where a cell's middle is, from the middle of the grid, once the berg has turned.
data Spot { x: Int, y: Int }

// The search for the waterline starts a cell beyond these heights.
spec fn is_in_range(spots: [Spot]) -> Bool {
  every spot in spots { -43 * 2048 <= spot.y <= 43 * 2048 }
}

fn spots_of(cells: [Cell], attitude: Attitude) -> List<Spot> {
  claim result.size == cells.size and is_in_range(result)

  sine = sines[attitude]
  cosine = sines[(attitude + steps_per_turn / 4) % steps_per_turn]
  cells.map(cell => {
    across = 2 * (cell % side) + 1 - side
    up = 2 * (cell / side) + 1 - side
    Spot { x: across * cosine - up * sine, y: across * sine + up * cosine }
  })
}

// How much of a cell's height is under the water. Counting parts of cells keeps the balance from
// jittering as whole rows cross the surface.
fn wetness(spot: Spot, waterline: Int) -> Int {
  (waterline - spot.y + cell_width / 2).clamp(0, cell_width)
}

// How much of a cell lies between its own bottom and the lower of its top and the surface.
spec fn sunk_part(spot: Spot, level: Int) -> Int {
  max(min(spot.y + 1024, level) - (spot.y - 1024), 0)
}

// With the surface at this level, 62% of the ice is under it, to within a 2048th of a cell.
spec fn is_held_up(spots: [Spot], level: Int) -> Bool {
  spots.sum(spot => sunk_part(spot, level)) >= spots.size * 2048 * 62 / 100
}

spec fn floats_at(spots: [Spot], level: Int) -> Bool {
  spots.is_empty() or (is_held_up(spots, level) and not is_held_up(spots, level - 1))
}

// The lowest level at which the water holds the ice up.
fn waterline_of(spots: [Spot]) -> Int {
  claim if is_in_range(spots) { floats_at(spots, result) }

  needed = spots.size * cell_width * submerged_percent / 100
  var low = -side * cell_width, high = side * cell_width
  while high - low > 1 {
    invariant low < high
      and if is_in_range(spots) and not spots.is_empty() {
        is_held_up(spots, high) and not is_held_up(spots, low)
      }

    middle = (low + high) / 2
    var displaced = 0
    for index, spot in spots {
      invariant displaced == spots[..index].sum(each => sunk_part(each, middle))

      displaced += wetness(spot, middle)
    }

    if displaced < needed { low = middle } else { high = middle }
  }

  high
}

// How many cells above the middle of the grid the sea's surface is.
pub fn water_level(cells: [Cell], attitude: Attitude) -> F64 {
  F64(waterline_of(spots_of(cells, attitude))) / F64(cell_width)
}

// The water lifts each cell by its submerged part, on a lever from the center of all the ice. If
// that lifts the left more than the right, the right goes down. Levers are scaled by the count.
spec fn is_tipped(spots: [Spot], level: Int, down: Direction?) -> Bool {
  center = spots.sum(spot => spot.x)
  lift = spots.sum(spot => sunk_part(spot, level) * (spot.x * spots.size - center))
  match down {
    some(:right) => lift < 0
    some(:left) => lift > 0
    none => lift == 0
  }
}

proof fn levers_add_up(spots: [Spot], level: Int, count: Int, center: Int) {
  claim spots.sum(spot => sunk_part(spot, level) * (spot.x * count - center))
    == spots.sum(spot => spot.x * sunk_part(spot, level)) * count
      - spots.sum(spot => sunk_part(spot, level)) * center

  if spots.size > 0 { levers_add_up(spots[..spots.size - 1], level, count, center) }
}

// Compares the center of all the ice with the center of its submerged part. The side where the
// weight hangs beyond the support goes down.
fn heavy_side(spots: [Spot], waterline: Int) -> Direction? {
  claim is_tipped(spots, waterline, result)

  weight_moment = spots.sum(spot => spot.x)
  support = spots.sum(spot => wetness(spot, waterline))
  support_moment = spots.sum(spot => spot.x * wetness(spot, waterline))
  prove support == spots.sum(spot => sunk_part(spot, waterline))
  prove support_moment == spots.sum(spot => spot.x * sunk_part(spot, waterline))
  proof levers_add_up(spots, waterline, spots.size, weight_moment)
  overhang = weight_moment * support - support_moment * spots.size
  if overhang > 0 { :right } else if overhang < 0 { :left } else { none }
}

// Which way the ice is pushed at this attitude, or none if it's in perfect balance.
pub fn push(cells: [Cell], attitude: Attitude) -> Direction? {
  spec turned_ice = spots_of(cells, attitude)
  claim any level: Int {
    floats_at(turned_ice, level) and is_tipped(turned_ice, level, result)
  }

  spots = spots_of(cells, attitude)
  heavy_side(spots, waterline_of(spots))
}

// The way that the ice wants to turn, and how many steps it would take to come to rest.
pub data Lean { direction: Direction, steps: Size }

spec fn after_steps(attitude: Attitude, direction: Direction, steps: Int) -> Attitude {
  (if direction is :left { attitude + steps } else { attitude - steps }).floor_mod(180)
}

// Stops counting at `max_steps`.
pub fn lean(cells: [Cell], attitude: Attitude, max_steps: Size = steps_per_turn) -> Lean? {
  claim result?.direction == push(cells, attitude)

  // The ice is pushed that way at each step, and no longer after the last.
  claim if result is some(Lean { direction, steps }) {
    1 <= steps <= max(max_steps, 1)
      and every step in 0..steps {
        push(cells, after_steps(attitude, direction, step)) == direction
      }
      and (steps >= max_steps or push(cells, after_steps(attitude, direction, steps)) != direction)
  }

  direction = try push(cells, attitude)
  var steps = 1, ahead = turned(attitude, direction)
  while steps < max_steps and push(cells, ahead) == direction {
    invariant 1 <= steps <= max(max_steps, 1) and ahead == after_steps(attitude, direction, steps)
    invariant every step in 0..steps {
      push(cells, after_steps(attitude, direction, step)) == direction
    }

    ahead = turned(ahead, direction)
    steps += 1
  }

  Lean { direction, steps }
}

pub fn resting_attitude(cells: [Cell], attitude: Attitude) -> Attitude {
  Lean { direction, steps } = lean(cells, attitude) else return attitude
  (attitude - direction.sign * steps).floor_mod(steps_per_turn)
}
