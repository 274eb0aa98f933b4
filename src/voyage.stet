// One game, from setting off to its end. It advances in ticks, and the same seed and moves always
// give the same voyage.
import random { Rng }
import ./balance { Direction }
import ./berg { Berg }
import ./fish { Fish }
import ./fox { Fox }
import ./ice { Cell, Ice, crumbs_leave_large_pieces }
import ./kick
import ./melt
import ./roll
import ./shape

pub const ticks_per_second = 20
const ticks_per_melt = 5

// The berg drifts one length in a tick, so a voyage takes two minutes at most. Once there are no
// fish left to play for, a fair wind hurries it along.
const distance_to_shore = 120 * ticks_per_second
const fair_wind_speed = 4

// The fox can swim for six seconds in all, and takes five times as long to warm up again.
const chill_per_swim_tick = 5
const max_chill = 6 * ticks_per_second * chill_per_swim_tick

// A berg with fewer cells than this can't carry the fox.
pub const min_cells = 60

// How far along its way a berg starts.
pub type HeadStart = Size where it < distance_to_shore

pub type Ending = shore | too_cold | too_little_ice

pub type Move = run(Direction) | jump | kick | stomp

pub type Voyage {
  pub readonly seed: u32,
  pub readonly head_start: HeadStart = 0,
  pub readonly berg: Berg,
  pub readonly fox: Fox,
  pub readonly fishes: List<Fish>,
  pub readonly ticks: Size = 0,
  pub readonly distance: Size = 0,
  // How much of its warmth the fox has lost to the sea, out of `max_chill`.
  pub readonly chill: Size = 0,
  pub readonly ending: Ending? = none,
  rng: Rng,
}
  // Every voyage is over within two minutes, less its head start.
  claim @head_start + @ticks <= @distance <= 2400 and (@distance < 2400 or @ending is not none)
  // No fish is left waiting in ice that's gone.
  claim every each in @fishes { each.fate is not :frozen or @berg.ice.has(each.cell) }
  claim every method { is_fair_change(old self, self) }

// What any tick or move may do. These are the rules in NOTES.md.
spec fn is_fair_change(before: Voyage, after: Voyage) -> Bool {
  after.seed == before.seed
    and after.head_start == before.head_start
    and after.berg.ice.is_within(before.berg.ice)
    and (after.berg.roll == before.berg.roll
      or (roll.is_fairly_warned(before.berg.roll, after.berg.roll)
        and after.berg.follows_its_ice(before.berg.roll)))
    and fish.haul(after.fishes) >= fish.haul(before.fishes)
    and after.fishes.size == before.fishes.size
    and every at in 0..before.fishes.size {
      fish.is_fair_fate(before.fishes[at], after.fishes[at], after.berg)
    }
}

// The ice that's left is what was there, less the `lost` cells and whatever they cut off from the
// piece beneath the fox.
spec fn keeps_foxs_piece(before: Voyage, after: Voyage, lost: [Cell]) -> Bool {
  before.berg.is_left_with(after.berg.ice, lost, before.fox.paws)
}

spec fn settles_every_fish(before: Voyage, after: Voyage, knocked_loose: [Cell]) -> Bool {
  after.fishes.size == before.fishes.size and every at in 0..before.fishes.size {
    fish.is_due_fate(before.fishes[at], after.fishes[at], after.berg, after.fox.paws, knocked_loose)
  }
}

spec fn drifts_and_chills(before: Voyage, after: Voyage) -> Bool {
  speed = if after.fishes.any(each => each.fate is :frozen) { 1 } else { 4 }
  after.distance == min(before.distance + speed, 2400)
    and after.fox.is_in_sea
      == (after.fox.stance is :swimming or (after.fox.stance is :airborne and before.fox.is_in_sea))
    and after.chill == if after.fox.is_in_sea { before.chill + 5 } else { max(before.chill - 1, 0) }
}

// The shore comes before any rescue, whether the berg or the fox gets there first. A chill of 600
// is six seconds in the sea.
spec fn Voyage.ends_when_due(self) -> Bool {
  has_landed = @distance == 2400 or @fox.paws.x >= @coast_x()
  match @ending {
    some(:shore) => has_landed
    some(:too_little_ice) => not has_landed and @berg.ice.size() < 60
    some(:too_cold) => not has_landed and @chill >= 600
    none => not has_landed and @berg.ice.size() >= 60 and @chill < 600
  }
}

// The ice that this move would break.
spec fn Voyage.struck_by(self, move: Move) -> [Cell] {
  if not @fox.can_strike() { return [] }
  match move {
    :run(_) | :jump => []
    :kick => kick.ledge(@berg, @fox)
    :stomp => kick.stomp_crack(@berg, @fox)
  }
}

// Making this blow now would leave fewer than 60 cells, as `play` claims.
pub spec fn Voyage.is_stranded_by(self, blow: Move) -> Bool {
  @can_strike() and @berg.remains(@struck_by(blow), @fox.paws).size() < 60
}

// The ice that the next tick will melt. Only claims and tests look ahead like this.
fn Voyage.melting(self) -> List<Cell> {
  claim every cell in result { melt.is_exposed(@berg, cell) }

  if @ticks % ticks_per_melt != 0 { return [] }
  var rng = copy @rng
  melt.choose(@berg, @water_heat(), @current(), edit rng)
}

// What melting takes in all. A piece that it cuts off crumbles away if it couldn't carry the fox
// and another could. So the fox's footing is looked for only in what's left after that.
fn with_crumbs(ice: Ice, melted: [Cell]) -> List<Cell> {
  spec cut = ice.without(melted)
  spec crumbles = not melted.is_empty() and any cell: Cell { cut.has_large_piece_at(cell, 60) }
  claim every cell: Cell {
    result.has(cell)
      == (melted.has(cell) or (crumbles and cut.has(cell) and cut.piece_fits(cell, 59)))
  }

  claim if crumbles { ice.without(result).has_only_large_pieces(60) } by {
    crumbs_leave_large_pieces(cut, ice.without(result), 60)
  }

  if melted.is_empty() { [] } else { melted + ice.without(melted).crumbs(min_cells) }
}

pub fn Voyage.new(seed: u32, head_start: HeadStart = 0) -> Voyage {
  var rng = random.new(seed)
  berg = Berg.new(shape.carve(edit rng))
  fishes = fish.freeze_into(berg, edit rng)
  Voyage { seed, head_start, distance: head_start, fox: Fox.new(berg, 0.0), berg, fishes, rng }
}

pub fn Voyage.seconds(self) -> F64 { F64(@ticks) / F64(ticks_per_second) }

// The share of the whole way that's behind the berg, which is 1 at the shore. It starts above 0 if
// the voyage has a head start, as an expedition's later legs do.
pub fn Voyage.progress(self) -> F64 { F64(@distance) / F64(distance_to_shore) }

// Where the land meets the sea. The berg stays in the middle of the world, so the land comes to it.
fn coast_at(distance: Size) -> F64 {
  21.0 + 250.0 * (1.0 - F64(distance) / F64(distance_to_shore))
}

pub fn Voyage.coast_x(self) -> F64 { coast_at(@distance) }

pub fn Voyage.has_fair_wind(self) -> Bool { fish.count(@fishes, :frozen) == 0 }

// What the screen calls "Warmth", from 1 for a warm fox down to 0 for one that needs the boat.
pub fn Voyage.fox_warmth(self) -> F64 { 1.0 - F64(@chill) / F64(max_chill) }

// The water warms toward the shore.
fn Voyage.water_heat(self) -> F64 { 0.5 + 0.4 * @progress() }

// The current swings from one side to the other every 45 seconds or so.
fn Voyage.current(self) -> F64 { 0.6 * (@seconds() / 15.0 + F64(@seed % 1000)).sin() }

pub fn Voyage.play(edit self, move: Move) {
  claim if old @ending is not none { identical(self, old self) }

  // No key hurries a warning or the voyage along, or warms the fox.
  claim @berg.roll == old @berg.roll and @ticks == old @ticks
  claim @distance == old @distance and @chill == old @chill and @ending == old @ending
  claim @fox.is_in_sea == old @fox.is_in_sea

  claim if old @ending is none { keeps_foxs_piece(old self, self, (old self).struck_by(move)) }
  claim (old self).is_stranded_by(move) == ((old self).can_strike() and @berg.ice.size() < 60)
  claim if old @ending is none and move is :kick | :stomp and (old @fox).can_strike() {
    settles_every_fish(old self, self, (old self).struck_by(move))
  } else {
    @fishes == old @fishes
  }

  if @ending is not none { return }
  match move {
    :run(way) => @fox.run(way)
    :jump => @fox.jump()
    :kick => @strike(@ledge())
    :stomp => @strike(kick.stomp_crack(@berg, @fox))
  }
}

pub fn Voyage.can_strike(self) -> Bool { @ending is none and @fox.can_strike() }

// The ice that a kick would break off now.
pub fn Voyage.ledge(self) -> List<Cell> {
  if @can_strike() { kick.ledge(@berg, @fox) } else { [] }
}

fn Voyage.strike(edit self, broken: [Cell]) {
  claim if (old @fox).can_strike() {
    keeps_foxs_piece(old self, self, broken) and settles_every_fish(old self, self, broken)
  }

  if not @fox.can_strike() { return }
  @fox.strike()
  @berg.lose(broken, @fox.paws)
  @fishes = settled(@fishes, @berg, @fox, broken)
}

fn settled(fishes: [Fish], berg: Berg, fox: Fox, knocked_loose: [Cell]) -> List<Fish> {
  claim fish.haul(result) >= fish.haul(fishes) by { fish.haul_never_falls(fishes, result, berg) }

  fishes.map(each => each.settled(berg, fox.paws, knocked_loose))
}

pub fn Voyage.tick(edit self) {
  claim if old @ending is none { @ticks == old @ticks + 1 } else { identical(self, old self) }
  claim if old @ending is none {
    keeps_foxs_piece(old self, self, with_crumbs(old @berg.ice, (old self).melting()))
  }

  claim if old @ending is none { settles_every_fish(old self, self, []) }
  claim if old @ending is none { @berg.has_heeded_its_ice(old @berg.roll) }
  claim if old @ending is none { drifts_and_chills(old self, self) and @ends_when_due() }

  // Melting never brings the boat while it leaves a piece that could carry the fox.
  claim if old @ending is none and @ending is some(:too_little_ice) {
    every cell: Cell {
      (old @berg.ice).without((old self).melting()).piece_fits(cell, 59)
    }
  }

  if @ending is not none { return }
  if @ticks % ticks_per_melt == 0 {
    melted = melt.choose(@berg, @water_heat(), @current(), edit @rng)
    @berg.lose(with_crumbs(@berg.ice, melted), @fox.paws)
  }

  // The claim on too little ice takes a long search without this step.
  spec cut = (old @berg.ice).without((old self).melting())
  prove every cell: Cell { @berg.ice.size() >= 60 or cut.piece_fits(cell, 59) }

  was = @berg.pose
  @berg.tick()
  @fox.tick(@berg, was)
  @fishes = settled(@fishes, @berg, @fox, [])
  @chill = if @fox.is_in_sea { @chill + chill_per_swim_tick } else { max(@chill - 1, 0) }
  speed = if @has_fair_wind() { fair_wind_speed } else { 1 }
  @ticks += 1
  @distance = min(@distance + speed, distance_to_shore)
  @ending = ending_for(@distance, @fox.paws.x, @chill, @berg.ice.size())
}

fn ending_for(distance: Size, fox_x: F64, chill: Size, cells: Size) -> Ending? {
  if distance >= distance_to_shore or fox_x >= coast_at(distance) {
    :shore
  } else if cells < min_cells {
    :too_little_ice
  } else if chill >= max_chill {
    :too_cold
  } else {
    none
  }
}

// These two let a claim name what a move or a tick makes of a voyage.
pub fn Voyage.after_move(self, move: Move) -> Voyage {
  var next = self
  next.play(move)
  next
}

// To a proof, this is none if the tick doesn't return.
pub fn Voyage.after_tick(self) -> Voyage? {
  var next = self
  next.tick()
  next
}
