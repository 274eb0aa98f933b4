// What's only for show. It watches the voyage, and never changes it.
import random { Rng }
import vectors { vec2 }
import ./fish { Fish }
import ./ice { Cell, Ice, cell_count }
import ./pose { Point, Pose }
import ./voyage { Voyage }

// Ice that has come out of the water takes this long to go from blue to white.
const ticks_to_frost = 500

// A smaller loss just fizzes.
const min_floe_cells = 8

pub const floe_ticks = 45
const notice_ticks = 35
const drowsy_ticks = voyage.ticks_per_second
const gravity = 0.12

// Ice that has broken off, and tumbles away as it fades.
pub data Floe { ice: Ice, pose: Pose, velocity: Point, age: Size = 0 }

// Spray falls until it's in the sea, and a bubble rises until it's out.
pub data Speck { place: Point, velocity: Point, is_bubble: Bool }

// Floats up beside a fish that has been caught or lost, where it won't hide the fox.
pub data Notice { fish: Fish, place: Point, age: Size = 0 }

pub type Effects {
  // Unlike the voyage's, these ticks go on after it ends.
  pub readonly ticks: Size = 0,
  pub readonly ticks_after_end: Size = 0,
  pub readonly floes: List<Floe> = [],
  pub readonly specks: List<Speck> = [],
  pub readonly notices: List<Notice> = [],
  // The fox looks drowsy for a moment after a nap.
  pub readonly drowsy_ticks_left: Size = 0,
  // How many ticks each cell has been dry for, up to `ticks_to_frost`.
  frost: List<Int>,
  last_seen: Voyage,
  rng: Rng,
}

pub fn Effects.new(voyage: Voyage) -> Effects {
  frost =
    List.filled_by(cell_count, cell => if voyage.berg.is_dry(cell) { ticks_to_frost } else { 0 })
  Effects { frost, last_seen: voyage, rng: random.new(voyage.seed) }
}

pub fn Effects.seconds(self) -> F64 { F64(@ticks) / F64(voyage.ticks_per_second) }

// From 0 for a fresh blue face to 1 for a white one.
pub fn Effects.frost_on(self, cell: Cell) -> F64 { F64(@frost[cell]) / F64(ticks_to_frost) }

pub fn Effects.wake_fox(edit self) { @drowsy_ticks_left = drowsy_ticks }

// Starts an effect for each thing that has happened since the last call.
pub fn Effects.watch(edit self, now: Voyage) {
  was = replace(edit @last_seen, now)
  berg = now.berg

  lost = was.berg.ice.cells().filter(cell => not berg.ice.has(cell))
  if lost.size >= min_floe_cells {
    @break_off(lost, was.berg.ice, berg.pose)
  } else {
    for cell in lost { @scatter(berg.pose.place_of(cell), 1) }
  }

  for index, each in now.fishes {
    if each.fate != was.fishes[index].fate {
      place = berg.pose.place_of(each.cell)
      @notices.push(Notice { fish: each, place: place + vec2(12.0.copysign(place.x), 0.0) })
    }
  }

  if now.fox.stance is :swimming and was.fox.stance is not :swimming {
    @scatter(vec2(now.fox.paws.x, 0.5), 14)
  }
}

fn Effects.break_off(edit self, lost: [Cell], whole: Ice, berg_pose: Pose) {
  ice = whole.without(whole.cells().filter(cell => not lost.has(cell)))
  pivot = pose.center_of(lost)
  position = berg_pose.to_world(pivot)
  velocity = vec2(0.45 * (position.x - berg_pose.position.x).sign(), 0.0)
  @floes.push(Floe { ice, pose: Pose { ..berg_pose, pivot, position }, velocity })
  @scatter(vec2(position.x, max(position.y, 0.5)), 12)
}

fn Effects.scatter(edit self, place: Point, count: Size) {
  is_bubble = place.y < 0.0
  for _ in 0..count {
    (across, up) = (@rng.float() - 0.5, @rng.float())
    velocity = if is_bubble { vec2(across * 0.2, 0.3) } else { vec2(across * 1.4, 0.4 + up * 0.8) }
    @specks.push(Speck { place, velocity, is_bubble })
  }
}

pub fn Effects.tick(edit self, now: Voyage) {
  @watch(now)
  @ticks += 1
  if now.ending is not none { @ticks_after_end += 1 }
  if @drowsy_ticks_left > 0 { @drowsy_ticks_left -= 1 }
  for cell in now.berg.ice.cells() {
    @frost[cell] = if now.berg.is_dry(cell) { min(@frost[cell] + 1, ticks_to_frost) } else { 0 }
  }

  for edit floe in @floes { floe.tumble() }
  @floes.retain(floe => floe.age < floe_ticks)

  for edit speck in @specks {
    speck.place += speck.velocity
    if not speck.is_bubble { speck.velocity.y -= gravity }
  }

  @specks.retain(speck => speck.is_bubble == (speck.place.y < 0.0))

  for edit notice in @notices {
    notice.age += 1
    notice.place.y += 0.25
  }

  @notices.retain(notice => notice.age < notice_ticks)
}

fn Floe.tumble(edit self) {
  @age += 1
  @velocity.y = if @pose.position.y > -1.0 {
    @velocity.y - gravity
  } else {
    @velocity.y * 0.8 + 0.02
  }

  @pose.position += @velocity
  @pose.rotation = pose.rotated(@pose.rotation, pose.unit(-0.06 * @velocity.x))
}
