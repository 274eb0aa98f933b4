// Where the ice cracks when the fox kicks or stomps.
import vectors { vec2 }
import ./berg { Berg }
import ./fox { Fox }
import ./ice { Cell }
import ./pose { Point }

// A kick's crack is this long at most, and tries these slopes, in degrees above level.
const kick_reach = 22.0
const kick_slopes = [-90, -80, -70, -60, -52, -44, -36, -28, -20, -10, 0, 25, 50, 75]

// A kick never takes more than this of the berg, so it can't strand the fox on a ledge.
const max_kick_percent = 12

const max_toe_drop = 6
const chip_radius = 2.5
const cells_per_stomp = 9

// Returns all the ice that a kick would break off. That's the largest ledge ahead of the fox that
// one crack can free, or a chip if there isn't one.
pub fn ledge(berg: Berg, fox: Fox) -> List<Cell> {
  claim 100 * result.size <= 12 * berg.ice.size()

  start = toe(berg, fox)
  var largest = List<Cell>()
  for slope in kick_slopes {
    along = pose.unit(F64(slope).to_radians()).times(vec2(F64(fox.facing.sign), 1.0))
    if berg.is_solid(start + along.scale(kick_reach)) { continue }
    freed = freed_by(berg, fox, ice_along(berg, start, along, kick_reach))
    if freed.size > largest.size { largest = freed }
  }

  if not largest.is_empty() { return largest }
  chip = berg.ice.cells().filter(cell => {
    offset = berg.pose.place_of(cell) - start
    offset.length() < chip_radius and offset.x * F64(fox.facing.sign) >= -0.7
  })

  freed_by(berg, fox, chip)
}

// A stomp cracks the ice straight down, and each one goes deeper, until the berg splits.
pub fn stomp_crack(berg: Berg, fox: Fox) -> List<Cell> {
  claim result.size <= 9

  // In a steep slope the toe is buried, and any ice left over the crack would bridge it.
  var start = toe(berg, fox)
  while berg.is_solid(start) { start.y += 0.25 }
  copy ice_along(berg, start, vec2(0.0, -1.0), 2.0 * F64(ice.side)).first_items(cells_per_stomp)
}

// Cracks start far enough ahead to spare the ice that the fox stands on. On a peak, they
// start a little way down its slope.
fn toe(berg: Berg, fox: Fox) -> Point {
  ahead = fox.paws + vec2(2.5 * F64(fox.facing.sign), 0.0)
  for drop in 0..=max_toe_drop {
    if berg.is_solid(ahead - vec2(0.0, F64(drop + 1))) { return ahead - vec2(0.0, F64(drop)) }
  }

  ahead
}

fn ice_along(berg: Berg, start: Point, along: Point, length: F64) -> List<Cell> {
  var cells = List<Cell>()
  for step in 0..=pose.whole(length * 4.0) {
    if berg.ice_at(start + along.scale(F64(step) / 4.0)) is some(cell) { cells.push_unique(cell) }
  }

  cells
}

// The crack and all that it cuts off, or nothing if that's too much for a kick.
fn freed_by(berg: Berg, fox: Fox, crack: [Cell]) -> List<Cell> {
  if crack.is_empty() { return [] }
  left = berg.remains(crack, fox.paws)
  cells = berg.ice.cells()
  freed = cells.filter(cell => not left.has(cell))
  if freed.size * 100 <= cells.size * max_kick_percent { freed } else { [] }
}
