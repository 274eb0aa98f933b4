// The frozen fish, and what becomes of them.
import random { Rng }
import ./berg { Berg }
import ./ice { Cell }
import ./pose { Point }

pub table Kind | points: Int | title: Str {
  herring      | 1           | "herring"
  salmon       | 3           | "salmon"
  golden_cod   | 5           | "golden cod"
}

// From one end of the underside to the other. The best are the hardest to bring up.
const stock: List<Kind> = [:herring, :herring, :salmon, :golden_cod, :salmon, :herring, :herring]

pub type Fate = frozen | caught | lost

pub data Fish { kind: Kind, cell: Cell, fate: Fate = :frozen }

// A fish is frozen this far inside the ice, and the fox digs it out from this far away.
const depth = 5.0
const reach = 6.0

// Spreads the fish in an arc around the berg's underside.
pub fn freeze_into(berg: Berg, edit rng: Rng) -> List<Fish> {
  claim every fish in result { fish.fate is :frozen and berg.ice.has(fish.cell) }

  var fishes = List<Fish>()
  for index, kind in stock {
    degrees = -90.0 + 24.0 * (F64(index - stock.size / 2) + 0.4 * (rng.float() - 0.5))
    along = pose.unit(degrees.to_radians())
    var edge = berg.pose.position
    while berg.is_solid(edge) { edge += along.scale(0.25) }

    cell = berg.ice_at(edge - along.scale(depth)) else panic("a new berg is thick all around")
    fishes.push(Fish { kind, cell })
  }

  fishes
}

// What one tick or move may do to a fish: a frozen one can be lost, or caught if it's above the
// water, and after that nothing happens to it.
pub spec fn is_fair_fate(before: Fish, after: Fish, berg: Berg) -> Bool {
  after == before
    or (before.fate is :frozen
      and after.kind == before.kind
      and after.cell == before.cell
      and (after.fate is :lost or berg.is_dry(after.cell)))
}

// Exactly what becomes of a fish that's still frozen.
pub spec fn is_due_fate(
  before: Fish,
  after: Fish,
  berg: Berg,
  paws: Point,
  knocked_loose: [Cell],
) -> Bool {
  place = berg.pose.place_of(before.cell)
  is_won = place.y > 0.0 and ((place - paws).length() <= 6.0 or knocked_loose.has(before.cell))
  before.fate is not :frozen or match after.fate {
    :caught => is_won
    :lost => not is_won and not berg.ice.has(before.cell)
    :frozen => not is_won and berg.ice.has(before.cell)
  }
}

// `knocked_loose` is the ice that the fox has just kicked or stomped. It snaps up any fish in that
// ice that are above the water, however far off they are.
pub fn Fish.settled(self, berg: Berg, paws: Point, knocked_loose: [Cell]) -> Fish {
  claim is_fair_fate(self, result, berg)
  claim is_due_fate(self, result, berg, paws, knocked_loose)

  if @fate is not :frozen { return self }

  is_near = (berg.pose.place_of(@cell) - paws).length() <= reach
  if berg.is_dry(@cell) and (is_near or knocked_loose.has(@cell)) {
    Fish { ..self, fate: :caught }
  } else if not berg.ice.has(@cell) {
    Fish { ..self, fate: :lost }
  } else {
    self
  }
}

pub fn count(fishes: [Fish], fate: Fate) -> Size { fishes.count(fish => fish.fate == fate) }

// The points for these fish, by README.md's prices.
pub spec fn haul(fishes: [Fish]) -> Int {
  fishes.count(fish => fish.fate is :caught and fish.kind is :herring)
    + 3 * fishes.count(fish => fish.fate is :caught and fish.kind is :salmon)
    + 5 * fishes.count(fish => fish.fate is :caught and fish.kind is :golden_cod)
}

pub proof fn haul_never_falls(before: [Fish], after: [Fish], berg: Berg) {
  require after.size == before.size
  require every at in 0..before.size { is_fair_fate(before[at], after[at], berg) }
  claim haul(after) >= haul(before)

  if before.size > 0 {
    haul_never_falls(before[..before.size - 1], after[..before.size - 1], berg)
  }
}

pub fn score(fishes: [Fish]) -> Int {
  claim result == haul(fishes)

  fishes.sum(fish => if fish.fate is :caught { fish.kind.points } else { 0 })
}
