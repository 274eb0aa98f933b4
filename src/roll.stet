// When the berg turns. It holds still under a small lean, warns once the lean is large, and then
// rolls until the ice stops pushing that way.
import ./balance { Attitude, Direction, Lean, turned }

// A lean of this many steps starts a warning, and the warning is called off below the second.
pub const tipping_steps = 12
const recovery_steps = 4

// Two and a half seconds.
pub const warning_ticks = 50

pub type Phase = steady | warning(Direction, ticks_shown: Size) | rolling(Direction)

pub type Roll { pub readonly attitude: Attitude, pub readonly phase: Phase = :steady }

pub fn Roll.new(attitude: Attitude) -> Roll { Roll { attitude } }

// What one tick may do: the berg turns only in a roll, a roll only follows a whole warning of the
// same direction, and a warning counts each tick that it's been up.
pub spec fn is_fairly_warned(before: Roll, after: Roll) -> Bool {
  (after.attitude == before.attitude
      or (before.phase is :rolling(way) and after.attitude == turned(before.attitude, way)))
    and match after.phase {
      :steady => true
      :warning(way, shown) => shown == 1
        or (before.phase is :warning(was, earlier) and was == way and shown == earlier + 1)
      :rolling(way) => before.phase == :rolling(way)
        or (before.phase is :warning(was, shown) and was == way and shown >= 50)
    }
}

// What one tick has to do, which a berg that never rolled wouldn't. A step is two degrees.
pub spec fn heeds(before: Roll, after: Roll, lean: Lean?) -> Bool {
  Lean { direction, steps } =
    lean else return after.phase is :steady and after.attitude == before.attitude

  match before.phase {
    :rolling(way) if way == direction =>
      after.phase == before.phase and after.attitude == turned(before.attitude, direction)
    :rolling(_) => after.attitude == before.attitude and after.phase is :steady
    :warning(way, shown) if way == direction and 2 * steps >= 8 => after.attitude == before.attitude
      and after.phase == if shown < 50 { Phase.warning(way, shown + 1) } else { :rolling(way) }
    else => after.attitude == before.attitude
      and after.phase == if 2 * steps >= 24 { Phase.warning(direction, 1) } else { :steady }
  }
}

pub fn Roll.advance(edit self, lean: Lean?) {
  claim is_fairly_warned(old self, self)
  claim heeds(old self, self, lean)

  match @phase {
    :steady => @phase = phase_from_rest(lean)
    :warning(way, shown) => {
      if not leans(lean, way, recovery_steps) {
        @phase = phase_from_rest(lean)
      } else if shown < warning_ticks {
        @phase = :warning(way, shown + 1)
      } else {
        @phase = :rolling(way)
      }
    }
    :rolling(way) => if leans(lean, way, 0) {
      @attitude = turned(@attitude, way)
    } else {
      @phase = :steady
    }
  }
}

fn phase_from_rest(lean: Lean?) -> Phase {
  if lean is some(found) and found.steps >= tipping_steps {
    :warning(found.direction, 1)
  } else {
    :steady
  }
}

fn leans(lean: Lean?, way: Direction, min_steps: Size) -> Bool {
  lean is some(found) and found.direction == way and found.steps >= min_steps
}
