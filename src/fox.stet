// How the fox runs, jumps, climbs and swims. Speeds are in cells per tick.
import vectors { vec2 }
import ./balance { Direction }
import ./berg { Berg, wading_depth }
import ./pose { Point, Pose }
import ./ice

const run_speed = 0.6
const swim_speed = 0.35
const climb_speed = 0.3
const jump_speed = 1.5
const gravity = 0.18

// A terminal doesn't report a key's release, so each press runs for a moment, and a held key
// repeats. Pressing jump stops those repeats, so a running jump carries on by itself.
const ticks_per_press = 4
const ticks_per_leap = 14

// The fox rests this long after a kick or a stomp, so that a held key doesn't shred the berg.
const ticks_per_strike = 10

// Heights are searched in quarters of a cell. The fox takes a step of ten in its stride.
const quarter = 0.25
const stride_quarters = 10

pub type Stance = standing | climbing | airborne | swimming

pub type Fox {
  pub readonly paws: Point,
  pub readonly facing: Direction = :right,
  pub readonly stance: Stance = :standing,
  // From when it falls in until it's back on the ice, even if it jumps meanwhile.
  pub readonly is_in_sea: Bool = false,
  run_ticks: Size = 0,
  strike_ticks: Size = 0,
  rise: F64 = 0.0,
}

// Puts a fox on top of the berg.
pub fn Fox.new(berg: Berg, x: F64) -> Fox {
  var paws = vec2(x, F64(ice.side))
  while paws.y > -wading_depth and not berg.meets_paws(below(paws)) { paws = below(paws) }
  Fox { paws }
}

pub fn Fox.is_running(self) -> Bool { @run_ticks > 0 }

// A fox that's standing still only turns around at the first press, so that it can aim.
pub fn Fox.run(edit self, way: Direction) {
  if way == @facing {
    @run_ticks = max(@run_ticks, ticks_per_press)
  } else if @is_running() or @stance is not :standing {
    @run_ticks = ticks_per_press
  }

  @facing = way
}

pub fn Fox.jump(edit self) {
  if @stance is :airborne { return }
  @rise = if @stance is :swimming { 0.7 * jump_speed } else { jump_speed }
  @stance = :airborne
  if @is_running() { @run_ticks = ticks_per_leap }
}

pub fn Fox.can_strike(self) -> Bool { @stance is :standing | :climbing and @strike_ticks == 0 }

pub fn Fox.is_striking(self) -> Bool { @strike_ticks > ticks_per_strike / 2 }

// The fox stops short, so that it doesn't run off the new edge.
pub fn Fox.strike(edit self) { (@strike_ticks, @run_ticks) = (ticks_per_strike, 0) }

// `was` is the berg's pose a tick ago.
pub fn Fox.tick(edit self, berg: Berg, was: Pose) {
  claim @is_in_sea == match @stance {
    :swimming => true
    :airborne => old @is_in_sea
    :standing | :climbing => false
  }

  if @stance is :standing | :climbing { @paws = berg.pose.to_world(was.to_grid(@paws)) }
  is_free = @is_leaping() or @scramble_out(berg)
  if is_free and not @move_sideways(berg) { @rise_or_fall(berg) }
  if @run_ticks > 0 { @run_ticks -= 1 }
  if @strike_ticks > 0 { @strike_ticks -= 1 }

  if @paws.y <= -wading_depth {
    @paws.y = -wading_depth
    @land(:swimming)
  }

  if @stance is not :airborne { @is_in_sea = @stance is :swimming }
}

// While a jump is faster than climbing, the fox doesn't grab at any ice that it meets.
fn Fox.is_leaping(self) -> Bool { @rise > climb_speed }

// A roll or a jump under a ledge can leave the fox behind the ice. It claws its way up the face,
// so it's never stuck. Returns whether it's clear.
fn Fox.scramble_out(edit self, berg: Berg) -> Bool {
  for _ in 0..4 {
    if not berg.meets_paws(@paws) { return true }
    @paws.y += quarter
    @land(:climbing)
  }

  not berg.meets_paws(@paws)
}

// Returns true if the fox met a wall and is climbing it.
fn Fox.move_sideways(edit self, berg: Berg) -> Bool {
  if not @is_running() { return false }

  speed = if @stance is :swimming { swim_speed } else { run_speed }
  for lift in 0..=stride_quarters {
    ahead = @paws + vec2(F64(@facing.sign) * speed, F64(lift) * quarter)
    if not berg.meets_paws(ahead) {
      @paws = ahead
      return false
    }
  }

  if @is_leaping() { return false }
  @paws.y += climb_speed
  (@stance, @rise) = (:climbing, 0.0)
  true
}

fn Fox.rise_or_fall(edit self, berg: Berg) {
  if @rise > 0.0 {
    @paws.y += @rise
    @rise -= gravity
    return
  }

  // A fox on its feet follows the ground downhill.
  is_on_foot = @stance is :standing | :climbing
  drop = if is_on_foot { stride_quarters } else { 1 + pose.whole(-@rise / quarter) }
  var lower = @paws
  for _ in 0..drop {
    if berg.meets_paws(below(lower)) {
      @paws = lower
      return @land(:standing)
    }

    lower = below(lower)
  }

  if not is_on_foot { @paws = lower }
  @stance = :airborne
  @rise -= gravity
}

fn Fox.land(edit self, stance: Stance) {
  (@stance, @rise) = (stance, 0.0)
  @run_ticks = min(@run_ticks, ticks_per_press)
}

fn below(point: Point) -> Point { point - vec2(0.0, quarter) }
