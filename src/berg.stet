// The ice, afloat.
import math { pi, tau }
import vectors { vec2 }
import ./balance { Lean }
import ./ice { Cell, Ice }
import ./pose { Point, Pose, center_of, rotated, unit }
import ./roll { Roll, tipping_steps, warning_ticks }

// How far the berg tilts by the end of a warning, in radians.
const warning_tilt = 0.07

// The fox stands on three points, which are this far to the side of its middle. In water that's any
// deeper than `wading_depth`, it swims.
const paw_offsets = [-1.0, 0.0, 1.0]
pub const wading_depth = 1.0

// `pose` glides after the attitude and the water level, which move in steps.
pub type Berg {
  pub readonly ice: Ice,
  pub readonly roll: Roll,
  pub readonly lean: Lean?,
  pub readonly pose: Pose,
  floating_height: F64,
}
  // The lean always comes from the ice as it is now.
  claim @lean == lean_of(@ice, @roll.attitude)

pub fn lean_of(ice: Ice, attitude: balance.Attitude) -> Lean? {
  balance.lean(ice.cells(), attitude, tipping_steps)
}

// How far above the sea the ice's center floats.
fn floating_height_of(ice: Ice, attitude: balance.Attitude) -> F64 {
  cells = ice.cells()
  rotated(center_of(cells), unit(balance.radians(attitude))).y
    - balance.water_level(cells, attitude)
}

// A new berg has already come to rest.
pub fn Berg.new(ice: Ice) -> Berg {
  attitude = balance.resting_attitude(ice.cells(), 0)
  floating_height = floating_height_of(ice, attitude)
  pose = Pose {
    pivot: center_of(ice.cells()),
    position: vec2(0.0, floating_height),
    rotation: unit(balance.radians(attitude)),
  }

  Berg { ice, roll: Roll.new(attitude), lean: lean_of(ice, attitude), pose, floating_height }
}

pub fn Berg.ice_at(self, point: Point) -> Cell? {
  cell = try @pose.cell_under(point)
  if @ice.has(cell) { cell } else { none }
}

pub fn Berg.is_solid(self, point: Point) -> Bool { @ice_at(point) is not none }

pub fn Berg.is_dry(self, cell: Cell) -> Bool { @pose.place_of(cell).y > 0.0 }

pub fn Berg.meets_paws(self, paws: Point) -> Bool {
  paw_offsets.any(offset => @is_solid(paws + vec2(offset, 0.0)))
}

// These are just the cells that the three paws would meet, if the fox dropped straight down to
// that height.
spec fn are_met_at(cells: [Cell], ice: Ice, pose: Pose, paws: Point, height: F64) -> Bool {
  every cell: Cell {
    cells.has(cell) == is_met_at(cell, ice, pose, vec2(paws.x, height))
  }
}

// The same, for a height that's neither over the paws nor deep under the water.
spec fn lie_beneath(cells: [Cell], ice: Ice, pose: Pose, paws: Point, height: F64) -> Bool {
  opaque
  -1.5 <= height <= paws.y and are_met_at(cells, ice, pose, paws, height)
}

spec fn is_met_at(cell: Cell, ice: Ice, pose: Pose, paws: Point) -> Bool {
  ice.has(cell)
    and (pose.cell_under(paws + vec2(-1.0, 0.0)) == cell
      or pose.cell_under(paws + vec2(0.0, 0.0)) == cell
      or pose.cell_under(paws + vec2(1.0, 0.0)) == cell)
}

// The first ice that's straight down from the fox's paws, if any is within wading depth. A
// swimming fox has no footing.
fn footing(ice: Ice, pose: Pose, paws: Point) -> List<Cell> {
  claim every cell in result { ice.has(cell) }
  claim if paws.y <= -1.0 { result.is_empty() }
  claim result.is_empty() or any height: F64 { lie_beneath(result, ice, pose, paws, height) }

  // A fox that's standing on ice always has a footing.
  claim if -1.0 < paws.y and result.is_empty() { are_met_at([], ice, pose, paws, paws.y - 0.25) }

  if paws.y <= -wading_depth { return [] }

  var level = paws
  while level.y >= -wading_depth - 0.5 {
    invariant identical(level.x, paws.x) and (identical(level.y, paws.y) or level.y <= paws.y)
    invariant identical(level.y, paws.y)
      or identical(level.y, paws.y - 0.25)
      or are_met_at([], ice, pose, paws, paws.y - 0.25)

    under = paw_offsets.filter_map(offset => pose.cell_under(level + vec2(offset, 0.0)))
    solid = under.filter(cell => ice.has(cell))
    prove are_met_at(solid, ice, pose, paws, level.y)
    prove lie_beneath(solid, ice, pose, paws, level.y)
    if not solid.is_empty() { return solid }
    level.y -= 0.25
  }

  []
}

// Once the `lost` cells are gone, `kept` is the whole of the largest piece that's beneath these
// paws, or of the largest piece of all if there's none.
pub spec fn Berg.splits_into(self, kept: Ice, lost: [Cell], paws: Point) -> Bool {
  cut = @ice.without(lost)
  kept.is_within(cut) and kept.is_kept_from(cut, footing(cut, @pose, paws))
}

// What `lose` does to the ice.
pub spec fn Berg.is_left_with(self, kept: Ice, lost: [Cell], paws: Point) -> Bool {
  if lost.is_empty() { kept == @ice } else { @splits_into(kept, lost, paws) }
}

// What would be left without these cells: the piece that's beneath the fox's paws.
pub fn Berg.remains(self, lost: [Cell], paws: Point) -> Ice {
  claim result.is_within(@ice) and @is_left_with(result, lost, paws)

  if lost.is_empty() { return @ice }
  var ice = @ice.without(lost)
  ice.keep_piece(footing(ice, @pose, paws))
  ice
}

pub fn Berg.lose(edit self, cells: [Cell], paws: Point) {
  claim @ice.is_within(old @ice) and @roll == old @roll
  claim @ice == (old self).remains(cells, paws)
  claim (old self).is_left_with(@ice, cells, paws)

  if cells.is_empty() { return }
  @ice = @remains(cells, paws)
  @lean = lean_of(@ice, @roll.attitude)
  @floating_height = floating_height_of(@ice, @roll.attitude)

  pivot = center_of(@ice.cells())
  @pose = Pose { ..@pose, pivot, position: @pose.to_world(pivot) }
}

// It turns only the way that the ice that's left is pushed, and warns of no other.
pub spec fn Berg.follows_its_ice(self, before: Roll) -> Bool {
  push = balance.push(@ice.cells(), before.attitude)
  (@roll.attitude == before.attitude
      or (push is some(way) and @roll.attitude == balance.turned(before.attitude, way)))
    and match @roll.phase {
      :steady => true
      :warning(way, _) | :rolling(way) => push == way
    }
}

// The roll has gone on by one tick, as the ice that's left and nothing else decides.
pub spec fn Berg.has_heeded_its_ice(self, before: Roll) -> Bool {
  roll.heeds(before, @roll, balance.lean(@ice.cells(), before.attitude, 12))
}

pub fn Berg.tick(edit self) {
  claim @ice == old @ice
  claim roll.is_fairly_warned(old @roll, @roll)
  claim @follows_its_ice(old @roll) and @has_heeded_its_ice(old @roll)

  attitude = @roll.attitude
  @roll.advance(@lean)
  if @roll.attitude != attitude {
    @lean = lean_of(@ice, @roll.attitude)
    @floating_height = floating_height_of(@ice, @roll.attitude)
  }

  @pose = glided(@pose, balance.radians(@roll.attitude) + tilt(@roll.phase), @floating_height)
}

// The pose, once it has gone this share of the way to floating at the berg's attitude.
pub fn Berg.settled_pose(self, share: F64) -> Pose {
  Pose {
    ..@pose,
    position: @pose.position.mix(vec2(@pose.position.x, @floating_height), share),
    rotation: @pose.rotation.mix(unit(balance.radians(@roll.attitude)), share).normalize_or_zero(),
  }
}

// The berg dips toward the roll that's coming, and rocks a little as it does.
fn tilt(phase: roll.Phase) -> F64 {
  :warning(way, shown) = phase else return 0.0
  progress = F64(shown) / F64(warning_ticks)
  -F64(way.sign) * warning_tilt * progress * (0.75 + 0.25 * (progress * 4.0 * tau).cos())
}

// Moves a pose one tick toward this angle and height, and back to the middle of the world.
fn glided(pose: Pose, angle: F64, height: F64) -> Pose {
  current = pose.rotation.y.atan2(pose.rotation.x)
  gap = (angle - current + pi).floor_mod(tau) - pi
  Pose {
    ..pose,
    position: vec2(approach(pose.position.x, 0.0, 0.03), approach(pose.position.y, height, 0.2)),
    rotation: unit(angle - approach(gap, 0.0, 0.25)),
  }
}

// Closes this share of the gap, and the last of it at once, so that the picture comes to rest.
fn approach(from: F64, to: F64, share: F64) -> F64 {
  if (to - from).abs() * share < 0.002 { to } else { from + (to - from) * share }
}
