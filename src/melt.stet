// Warm water eats the submerged ice.
import random { Rng }
import ./berg { Berg }
import ./ice { Cell }

// The chance that a flat face melts in one round, when `water_heat` is 1.
const base_chance = 0.014

// The keel melts this much as fast as the flanks, which face the current. So the berg grows narrow
// and top-heavy, where an even melt would leave a flat raft that never rolls.
const keel_share = 0.1

// This is ice under the water, with a face that no other ice covers.
pub spec fn is_exposed(berg: Berg, cell: Cell) -> Bool {
  berg.ice.has(cell)
    and not berg.pose.place_of(cell).y > 0.0
    and ice.neighbors(cell).any(next => not (next is some(other) and berg.ice.has(other)))
}

// Chooses the cells that melt in one round. `current` is from -1 to 1, and says how much more the
// right side melts than the left.
pub fn choose(berg: Berg, water_heat: F64, current: F64, edit rng: Rng) -> List<Cell> {
  claim every cell in result { is_exposed(berg, cell) }

  var melted = List<Cell>()
  for cell in berg.ice.cells() {
    faces = berg.ice.open_faces(cell)
    if faces == 0 or berg.is_dry(cell) { continue }

    outward = (berg.pose.place_of(cell) - berg.pose.position).normalize_or_zero().x
    exposure = (keel_share + outward.powi(4)) * (1.0 + current * outward.sign())

    // Corners and spikes go first, which keeps the outline smooth.
    if rng.chance(base_chance * F64(faces.pow(2)) * water_heat * exposure) { melted.push(cell) }
  }

  melted
}
