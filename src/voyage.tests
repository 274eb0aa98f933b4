import vectors { vec2 }
import ./players { Planner }
import ./pose
import ./sailing { sail_for, sail_out, sail_until, tipped }
import ./samples { block }

// A voyage on ice of the test's own shape, with the fox standing at x.
fn adrift_on(ice: Ice, x: F64) -> Voyage {
  berg = Berg.new(ice)
  Voyage { seed: 0, fox: Fox.new(berg, x), berg, fishes: [], rng: random.new(0) }
}

test "when melting splits the berg, the fox keeps its own piece, large or small" {
  // A crack goes right through the raft, so the first melt parts it. Its left side is the larger.
  raft = block(36, 12)
  cracked = raft.without(raft.cells().filter(cell => pose.middle_of(cell).x == 8.5))
  (x, width) = each((-5.0, 26), (13.0, 9))
  var voyage = adrift_on(cracked, x)
  var melted = 0
  while melted == 0 {
    melted = voyage.melting().size
    voyage.tick()
  }

  expect width * 12 - melted <= voyage.berg.ice.size() <= width * 12
  expect voyage.fox.stance == :standing
}

test "when a stomp splits the berg, the fox keeps its own piece, large or small" {
  (x, width) = each((-11.75, 8), (7.25, 27))
  var voyage = adrift_on(block(36, 8), x)
  voyage.play(:stomp)
  expect voyage.berg.ice.size() == width * 8
}

fn Voyage.freeze(edit self, kind: fish.Kind, cell: Cell) { @fishes.push(Fish { kind, cell }) }

fn Voyage.fates(self) -> List<fish.Fate> { @fishes.map(each => each.fate) }

fn Voyage.cell_at(self, x: F64, y: F64) -> Cell {
  @berg.ice_at(vec2(x, y)) else panic("there's no ice there")
}

test "a kick catches a dry fish in its ledge, however far off, and sinks a wet one" {
  var voyage = adrift_on(block(36, 20), 12.0)
  ledge = voyage.ledge()
  far = ledge.first_where(cell => {
    voyage.berg.is_dry(cell) and (voyage.berg.pose.place_of(cell) - voyage.fox.paws).length() > 7.0
  })

  voyage.freeze(:salmon, far else panic("the ledge is long"))
  voyage.freeze(
    :herring,
    ledge.first_where(cell => not voyage.berg.is_dry(cell)) else panic("it's deep"),
  )
  voyage.freeze(:golden_cod, voyage.cell_at(0.5, 5.0))

  voyage.play(:kick)
  expect voyage.fates() == [:caught, :lost, :frozen] and fish.score(voyage.fishes) == 3
}

test "a stomp catches a dry fish in its crack, and loses a far one in the ice that splits off" {
  var voyage = adrift_on(block(36, 20), 0.0)
  voyage.freeze(:herring, voyage.cell_at(2.5, 0.5))
  voyage.freeze(:salmon, voyage.cell_at(12.5, 5.0))
  voyage.play(:stomp)
  expect voyage.fates() == [:caught, :frozen]

  for _ in 0..30 {
    voyage.tick()
    voyage.play(:stomp)
  }

  expect voyage.fates() == [:caught, :lost]
}

test "the fox scores a fish once, when it has run to within six cells of it" {
  var voyage = adrift_on(block(36, 12), -10.0)
  voyage.freeze(:golden_cod, voyage.cell_at(5.5, 4.0))
  while voyage.fox.paws.x < 10.0 {
    sail_for(edit voyage, 1, _ => :run(:right))
    expect fish.score(voyage.fishes) == if voyage.fox.paws.x < -0.5 { 0 } else { 5 }
  }
}

test "melting alone rolls the berg, sooner or later" {
  var voyage = Voyage.new(each(u32(1), 2, 3))
  while voyage.berg.roll.phase is not :rolling(_) {
    voyage.tick()
    expect voyage.ending is none
  }
}

test "the fox can't strike in the air, or twice at once" {
  var voyage = Voyage.new(1)
  voyage.play(:stomp)
  cracked = voyage.berg.ice
  expect cracked != Voyage.new(1).berg.ice
  voyage.play(each(Move.kick, :stomp))
  expect voyage.berg.ice == cracked

  voyage = Voyage.new(1)
  voyage.play(:jump)
  voyage.play(each(Move.kick, :stomp))
  expect voyage.berg.ice == Voyage.new(1).berg.ice
}

test "the fox can strike again after half a second, and no sooner" {
  var voyage = adrift_on(block(36, 20), 0.0)
  voyage.play(:stomp)
  for tick in 1..=10 {
    voyage.tick()
    before = voyage.berg.ice.size()
    voyage.play(:stomp)
    expect before - voyage.berg.ice.size() == if tick < 10 { 0 } else { 9 }
  }
}

test "the fox can't strike from the water" {
  var voyage = adrift_on(block(24, 10), -14.0)
  voyage.tick()
  expect voyage.fox.stance == :swimming and not kick.stomp_crack(voyage.berg, voyage.fox).is_empty()
  before = voyage.berg.ice
  voyage.play(each(Move.kick, :stomp))
  expect voyage.berg.ice == before and voyage.ledge().is_empty()
}

test "a fox that swims away is rescued after six seconds, and then nothing changes" {
  var voyage = Voyage.new(1), swum = 0
  while voyage.ending is none {
    sail_for(edit voyage, 1, _ => :run(:right))
    if voyage.fox.stance is :swimming { swum += 1 }
  }

  expect voyage.ending == :too_cold and swum == 120
  ended = voyage
  voyage.play(:jump)
  voyage.tick()
  expect voyage.fox == ended.fox and voyage.ticks == ended.ticks
}

test "a fox that keeps jumping in the sea is rescued just as soon" {
  var voyage = Voyage.new(1)
  sail_until(edit voyage, now => now.fox.stance is :swimming, _ => :run(:right))
  fell_in = voyage.ticks
  while voyage.ending is none {
    voyage.play(:run(:right))
    voyage.play(:jump)
    voyage.tick()
  }

  expect voyage.ending == :too_cold and voyage.ticks == fell_in + 119
}

test "a fox that's back on the ice warms up at a fifth of the rate that it chilled" {
  var voyage = adrift_on(block(36, 10), 17.0)
  sail_until(edit voyage, now => now.chill >= 100, _ => :run(:right))
  sail_until(edit voyage, now => now.fox.stance is :standing, _ => :run(:left))

  // A jump from the ice isn't a swim.
  (chill, jumps) = (voyage.chill, each(false, true))
  if jumps { voyage.play(:jump) }
  for _ in 0..40 { voyage.tick() }
  expect voyage.chill == chill - 40
}

test "a fox that cuts itself off on a ledge is rescued" {
  var voyage = Voyage.new(1)
  sail_until(edit voyage, now => now.fox.paws.x >= 14.5, _ => :run(:right))
  voyage.play(:stomp)  // This stops the run.
  voyage.play(:run(:left))
  sail_for(edit voyage, 60, _ => :stomp)

  expect voyage.ending == :too_little_ice
}

test ending_for {
  2399, 0.0, 599, 60  => none
  2400, 0.0, 600, 59  => :shore
  2399, 0.0, 600, 60  => :too_cold
  2399, 0.0, 0, 59    => :too_little_ice
  2160, 45.9, 599, 60 => none
  2160, 46.1, 600, 59 => :shore
}

// The dry cells that the fox is standing on.
fn Voyage.underfoot(self) -> List<Cell> {
  if @fox.stance is not :standing { return [] }
  [-1.0, 0.0, 1.0]
    .filter_map(x => @berg.ice_at(@fox.paws + vec2(x, -0.25)))
    .filter(cell => @berg.is_dry(cell))
}

// Makes a move, and checks that it didn't take the ground from under the fox.
fn Voyage.play_keeping_ground(edit self, move: Move) {
  ground = @underfoot()
  @play(move)
  expect ground.is_empty() or ground.any(cell => @berg.ice.has(cell))
}

// A tick may take that ground only if it's a crumb, and if what's left can carry the fox.
fn Voyage.tick_keeping_ground(edit self) {
  (before, ground) = (self, @underfoot())
  @tick()
  if ground.is_empty() or ground.any(cell => @berg.ice.has(cell)) { return }

  cut = before.berg.ice.without(before.melting())
  expect ground.all(cell => cut.piece_at(cell).size() < 60) and @berg.ice.size() >= 60
}

// Sails to the end, and checks what the player can see for themselves. It looks between each move
// and its tick too, which `sail_out` can't.
fn sail_watchfully(seed: u32, choose: fn(Voyage) -> Move?) -> Voyage {
  var voyage = Voyage.new(seed), warned = 0
  while voyage.ending is none {
    (before, score) = (voyage.berg, fish.score(voyage.fishes))
    if choose(voyage) is some(move) {
      glowing = if move is :kick { voyage.ledge() } else { [] }
      voyage.play_keeping_ground(move)
      if move is not :stomp { expect voyage.berg.ice == before.ice.without(glowing) }
    }

    voyage.tick_keeping_ground()
    expect fish.score(voyage.fishes) >= score
    expect voyage.fox.paws.y >= -1.0 and voyage.fox.paws.y < 45.0

    if voyage.berg.roll.attitude != before.roll.attitude { expect warned >= 50 }
    match voyage.berg.roll.phase {
      :steady => warned = 0
      :warning(_, _) => warned += 1
      :rolling(_) => {}
    }

    if voyage.berg.ice != before.ice and voyage.berg.ice.cells().first() is some(cell) {
      expect voyage.berg.ice.piece_at(cell) == voyage.berg.ice
    }
  }

  voyage
}

test "a patient player reaches the shore, and one who plans kicks gets there with far more fish" {
  set_time_limit(120s)
  var patient_score = 0, planned_score = 0
  for seed in [u32(0), 2, 7] {
    var planner = Planner.new()
    (patient, planned) =
      (sail_watchfully(seed, players.patient_move), sail_watchfully(seed, now => planner.move(now)))
    expect patient.ending == :shore and planned.ending == :shore
    patient_score += fish.score(patient.fishes)
    planned_score += fish.score(planned.fishes)
  }

  expect planned_score >= 30 and planned_score >= patient_score + 10
}

fn sail_at_random(seed: u32) -> Voyage {
  moves: List<Move> = [:run(:left), :run(:right), :run(:left), :run(:right), :jump, :kick, :stomp]
  var keys = random.stream(seed, 1)
  sail_watchfully(seed, _ => if keys.chance(0.5) { keys.choice(moves) } else { none })
}

test "the rules hold whatever keys are pressed" (seed: u32) {
  set_time_limit(120s)
  expect sail_at_random(seed).ticks <= 2400
}

test "the voyage goes on when the dry ice that the fox stands on crumbles" {
  // With berg 511's random keys, six cells melt loose under the fox in the 171st tick.
  expect sail_at_random(511).ticks > 171
}

test "a fair wind blows once no fish are left in the ice" {
  var voyage = Voyage.new(1)
  voyage.tick()
  for edit each in voyage.fishes { each.fate = :lost }
  voyage.tick()
  expect voyage.distance == 5
}

test "the sea melts more toward the shore" {
  var voyage = adrift_on(block(36, 20), 0.0), melted = [0, 0]
  for seed in 0..300 {
    for index, distance in [0, 2399] {
      (voyage.rng, voyage.distance) = (random.new(u32(seed)), distance)
      melted[index] += voyage.melting().size
    }
  }

  expect melted[1] * 2 > melted[0] * 3
}

test "in every voyage, the current favors one flank and then the other" (seed: u32) {
  var voyage = Voyage { ..adrift_on(block(24, 10), 0.0), seed }
  currents = List.filled_by(120, second => {
    (voyage.distance, voyage.ticks) = (20 * second, 20 * second)
    voyage.current()
  })

  expect currents.any(current => current < -0.5) and currents.any(current => current > 0.5)
  expect currents.all(current => current.abs() < 1.0)
}

test "a fox can jump at any moment of a roll, even as the ice rises under it" {
  var voyage = tipped(:left)
  while voyage.berg.roll.phase is not :rolling(_) { voyage.tick() }
  while voyage.berg.roll.phase is :rolling(_) {
    if voyage.fox.stance is :standing {
      var jumped = copy voyage
      jumped.play(:jump)
      for _ in 0..4 { jumped.tick() }
      expect jumped.fox.paws.y > voyage.fox.paws.y + 4.5
    }

    sail_for(edit voyage, 1, _ => :run(:right))
  }
}

test "whatever the ice is doing, a jump lifts the fox to its full height" (seed: u32) {
  set_time_limit(120s)
  var voyage = Voyage.new(seed), keys = random.stream(seed, 1), way = Direction.left
  while voyage.ending is none and voyage.ticks < 300 {
    if voyage.fox.stance is not :airborne {
      var jumped = copy voyage
      jumped.play(:jump)
      for _ in 0..5 { jumped.tick() }
      height = if voyage.fox.stance is :swimming { 3.4 } else { 5.6 }
      expect jumped.fox.paws.y > voyage.fox.paws.y + height or jumped.ending is not none
    }

    if keys.chance(0.04) { way = way.opposite() }
    sail_for(edit voyage, 1, _ => if keys.chance(0.05) { :kick } else { :run(way) })
  }
}

// On berg 0 the patient player still has fish in the ice near the shore, so no wind hurries it.
test "a fox that sees the shore and swims for it gets there" {
  var voyage = Voyage.new(0)
  sail_until(edit voyage, now => now.distance >= 2200, players.patient_move)
  expect voyage.ending is none and not voyage.has_fair_wind()
  sail_out(edit voyage, _ => :run(:right))

  expect voyage.ending == :shore and voyage.distance < 2400 and voyage.fox.is_in_sea
}

// The pieces in the next tests all hang on one cell, which is just under the water. This is the
// cell that's so far to the right of that one, and so far above it.
fn from_neck(across: Int, up: Int) -> Cell {
  ice.cell_at(22 + across, 26 + up) else panic("it's off the grid")
}

// A piece on one side of the neck, in rows from three cells above it on down.
fn slab(way: Direction, size: Int) -> List<Cell> {
  width = if size < 100 { 5 } else { 15 }
  List.filled_by(size, at => from_neck(way.sign * (1 + at % width), 3 - at / width))
}

// The neck is all that the next tick melts, and the fox stands this far to the right of it.
fn about_to_part(pieces: [Cell], across: Int) -> Voyage {
  neck = from_neck(0, 0)
  var voyage = adrift_on(block(44, 44), 0.0)
  rest = voyage.berg.ice.cells().filter(cell => cell != neck and not pieces.has(cell))
  voyage.berg.lose(rest, voyage.fox.paws)
  voyage.fox = Fox.new(voyage.berg, F64(across) + 0.5)
  expect voyage.berg.ice.size() == pieces.size + 1

  var seed: u32 = 0
  while voyage.melting() != [neck] {
    seed += 1
    voyage.rng = random.new(seed)
  }

  voyage
}

test "melting leaves the fox its own piece, unless that can't carry it and the other can" {
  (own, other, keeps_own, ending) = each<(Int, Int, Bool, Ending?)>(
    (59, 300, false, none),
    (60, 300, true, none),
    (20, 50, true, :too_little_ice),
    (20, 59, true, :too_little_ice),
    (59, 60, false, none),
    (60, 59, true, none),
  )
  way = each(Direction.all)
  (near, far) = (slab(way, own), slab(way.opposite(), other))
  var voyage = about_to_part(near + far, 3 * way.sign)
  voyage.tick()
  expect voyage.berg.ice.cells() == (if keeps_own { near } else { far }).sorted()
  expect voyage.ending == ending
  if not keeps_own { expect voyage.fox.stance == :airborne }
}

test "a fox whose crumb goes keeps the piece below it, though another is larger" {
  // The crumb rises from the neck, and hangs over the piece on the right.
  crumb = [(0, 1), (0, 2), (0, 3), (1, 3), (2, 3)].map(((across, up)) => from_neck(across, up))
  below = [from_neck(1, 0)] + List.filled_by(99, at => from_neck(2 + at % 9, 1 - at / 9))
  largest = List.filled_by(300, at => from_neck(-1 - at % 15, -at / 15))
  var voyage = about_to_part(crumb + below + largest, 2)
  expect not voyage.underfoot().is_empty() and voyage.underfoot().all(cell => crumb.has(cell))
  voyage.tick()
  expect voyage.berg.ice.cells() == below.sorted() and voyage.ending is none
}

test "a fox falls from its crumb into the sea, and catches only the dry fish near it" {
  var voyage = about_to_part(slab(:right, 59) + slab(:left, 300), 4)
  voyage.freeze(:salmon, from_neck(4, 3))
  voyage.freeze(:herring, from_neck(4, -4))
  voyage.freeze(:golden_cod, from_neck(-8, -4))
  voyage.tick()
  expect voyage.fates() == [:caught, :lost, :frozen]

  for _ in 0..10 { voyage.tick() }
  expect voyage.fox.stance == :swimming and voyage.ending is none
}

// On each of these bergs, that tick's melting leaves an idle fox on a crumb of one to five cells.
test "a crumb that melts loose under an idle fox doesn't take the berg away" {
  set_time_limit(120s)
  (seed, ticks) = each((u32(12), 1306), (16, 2181), (18, 2171), (32, 2356), (66, 1186), (68, 2266))
  var voyage = Voyage.new(seed)
  for _ in 0..ticks { voyage.tick() }
  expect voyage.ending is none and voyage.berg.ice.size() > 300
}

// Berg 5 does that at tick 1291, while it still has all its fish.
test "a crumb that melts loose under an idle fox doesn't take the fish away" {
  var voyage = Voyage.new(5)
  for _ in 0..1291 { voyage.tick() }
  expect voyage.ending is none and voyage.berg.ice.size() > 600
  expect fish.count(voyage.fishes, :frozen) == 7
}

test "a head start leaves the berg, its fish and its currents as they are, but the sea is warmer" {
  (plain, ahead) = (Voyage.new(4), Voyage.new(4, each(300, 1200)))
  expect ahead.berg.ice == plain.berg.ice and ahead.fishes == plain.fishes
  expect ahead.current() == plain.current() and ahead.fox == plain.fox and ahead.chill == 0

  var later = copy plain
  for _ in 0..ahead.head_start { later.tick() }
  expect ahead.water_heat() == later.water_heat() and ahead.water_heat() > plain.water_heat()
  expect ahead.coast_x() == later.coast_x()
}

// On berg 4 the patient player leaves some fish in the ice, so no wind hurries it.
test "a voyage with a head start reaches the shore that much sooner" {
  var voyage = Voyage.new(4, 600)
  sail_out(edit voyage, players.patient_move)

  expect voyage.ending == :shore and voyage.ticks == 1800
}
