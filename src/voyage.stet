// One game, from setting off to its end. It advances in ticks, and the same seed and moves always
// give the same voyage.
import random { Rng }
import ./balance { Direction }
import ./berg { Berg }
import ./fish { Fish }
import ./fox { Fox }
import ./ice { Cell }
import ./kick
import ./melt
import ./shape

pub const ticks_per_second = 20
pub const ticks_to_shore = 120 * ticks_per_second
const ticks_per_melt = 5

pub type Move = run(Direction) | jump | kick | stomp

pub type Voyage {
  pub readonly seed: u32,
  pub readonly berg: Berg,
  pub readonly fox: Fox,
  pub readonly fishes: List<Fish>,
  pub readonly ticks: Size = 0,
  rng: Rng,
}

pub fn Voyage.new(seed: u32) -> Voyage {
  var rng = random.new(seed)
  berg = Berg.new(shape.carve(edit rng))
  fishes = fish.freeze_into(berg, edit rng)
  Voyage { seed, fox: Fox.new(berg, 0.0), berg, fishes, rng }
}

pub fn Voyage.seconds(self) -> F64 { F64(@ticks) / F64(ticks_per_second) }

// From 0 at the start to 1 at the shore.
pub fn Voyage.progress(self) -> F64 { F64(@ticks) / F64(ticks_to_shore) }

// The water warms toward the shore.
fn Voyage.warmth(self) -> F64 { 0.5 + 0.4 * @progress() }

// The current swings from one side to the other every 45 seconds or so.
fn Voyage.current(self) -> F64 { 0.6 * (@seconds() / 15.0 + F64(@seed % 1000)).sin() }

pub fn Voyage.play(edit self, move: Move) {
  match move {
    :run(way) => @fox.run(way)
    :jump => @fox.jump()
    :kick => @strike(@ledge())
    :stomp => @strike(kick.stomp_crack(@berg, @fox))
  }
}

// The ice that a kick would break off now.
pub fn Voyage.ledge(self) -> List<Cell> {
  if @fox.can_strike() { kick.ledge(@berg, @fox) } else { [] }
}

fn Voyage.strike(edit self, broken: [Cell]) {
  if not @fox.can_strike() { return }
  @fox.strike()
  @berg.lose(broken, @fox.paws)
  @settle_fishes(broken)
}

fn Voyage.settle_fishes(edit self, knocked_loose: [Cell]) {
  @fishes = @fishes.map(each => each.settled(@berg, @fox.paws, knocked_loose))
}

pub fn Voyage.tick(edit self) {
  @ticks += 1
  if @ticks % ticks_per_melt == 0 {
    melted = melt.choose(@berg, @warmth(), @current(), edit @rng)
    @berg.lose(melted, @fox.paws)
  }

  was = @berg.pose
  @berg.tick()
  @fox.tick(@berg, was)
  @settle_fishes([])
}
