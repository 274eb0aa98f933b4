import random
import system { FakeDisk, FakeLog }
import ./alarm
import ./balance { Direction }
import ./fish
import ./hud
import ./players
import ./sailing { sail_for, sail_until, sailed_to, tipped }
import ./samples { env_with_home }
import ./screens { color_of, screen_of }
import ./voyage { Move }

with Env = env_with_home(), Log = FakeLog.new(), Fs, Disk, FileInfo, FileControl = FakeDisk.new()

fn forecast_text(voyage: Voyage) -> List<Text> { lines(voyage).map(line => line.text) }

// Between them, these bergs' kicks tip the berg left, tip it right and do neither.
test "a kick does what its forecast said" {
  var voyage = Voyage.new(each(u32(0), 2, 4))
  way = each(Direction.all)
  sail_until(edit voyage, now => now.fox.paws.x.abs() >= 6.0, _ => :run(way))

  forecast = forecast_text(voyage)
  voyage.play(:kick)
  sunk = fish.count(voyage.fishes, :lost)
  expect forecast[1..] == if sunk == 0 { List<Text>() } else { ["Sinks {sunk} fish!"] }

  voyage.tick()
  expect alarm.message(voyage) == match forecast[0] {
    "Kick: rolls left ◄" => some("►►► TILTING LEFT! Run right. It rolls in 3 ►►►")
    "Kick: rolls right ►" => some("◄◄◄ TILTING RIGHT! Run left. It rolls in 3 ◄◄◄")
    else => none
  }
}

// A second kick on the right would take one sunken fish from berg 2, and two from berg 11.
test "the forecast warns of each fish that a kick would sink" {
  (seed, sunk) = each((u32(2), 1), (11, 2))
  var voyage = Voyage.new(seed)
  voyage.play(:kick)
  sail_for(edit voyage, 12, _ => :run(:right))
  expect forecast_text(voyage)[1..] == ["Sinks {sunk} fish!"]
  expect hud.drawn_forecast(voyage).text().contains("Sinks {sunk} fish!")

  voyage.play(:kick)
  expect fish.count(voyage.fishes, :lost) == sunk

  // It doesn't go on counting them.
  voyage.play(:run(:left))
  for _ in 0..10 { voyage.tick() }
  expect forecast_text(voyage).size == 1
}

test "the forecast doesn't count a dry fish in the ledge, which the kick catches" {
  var voyage = tipped(:left)
  for _ in 0..120 { voyage.tick() }
  sail_for(edit voyage, 5, _ => :run(:right))
  expect forecast_text(voyage) == ["Kick: rolls left ◄"]

  score = fish.score(voyage.fishes)
  voyage.play(:kick)
  expect fish.score(voyage.fishes) > score and fish.count(voyage.fishes, :lost) == 0
}

// The first kick tips both bergs left. A second, this many ticks to the right, steadies berg 16 and
// tips berg 6 the other way.
test "a kick can call a warning off or turn it around, and the forecast says so" {
  (seed, ticks, forecast, phase) = each(
    (u32(16), 14, "Kick: steadies it", roll.Phase.steady),
    (6, 12, "Kick: rolls right ►", :warning(:right, 1)),
  )
  var voyage = Voyage.new(seed)
  voyage.play(:kick)
  sail_for(edit voyage, ticks, _ => :run(:right))
  expect voyage.berg.roll.phase is :warning(:left, _) and forecast_text(voyage)[0] == forecast
  voyage.play(:kick)
  voyage.tick()
  expect voyage.berg.roll.phase == phase
}

test "during a warning, the forecast says whether a kick would call it off" {
  var voyage = Voyage.new(u32(each(0..12)))
  voyage.play(:kick)
  way = each(Direction.all)
  sail_for(edit voyage, 12, _ => :run(way))

  if voyage.berg.roll.phase is :warning(_, _) and forecast_text(voyage).first() is some(forecast) {
    voyage.play(:kick)
    voyage.tick()
    expect (forecast == "Kick: steadies it") == (voyage.berg.roll.phase is :steady)
    expect forecast != "Kick: no roll yet"
  }
}

test "a kick isn't forecast during a roll" {
  var voyage = tipped(:left)
  for _ in 0..52 { voyage.tick() }
  expect not voyage.ledge().is_empty() and forecast_text(voyage).is_empty()
}

// By tick 580 the chipping player has worn berg 11 down to one kick from too little ice.
test "the screen says when a kick would leave too little ice, in place of the roll" {
  var app = sailed_to(11, 580, players.chipping_move)
  expect app.voyage.berg.ice.size() == 67
  screen = screen_of(app).text()
  expect screen.contains("Kick: too little ice!") and not screen.contains("Kick: no roll yet")

  app.obey(:play(:kick))
  expect app.voyage.berg.ice.size() == 59
  app.tick()
  expect app.voyage.ending == :too_little_ice
}

// On berg 81, the stomping player's stomp at tick 120 is harmless, and the one at 200 strands it.
test "the screen says when a stomp would leave too little ice, and not of one that leaves plenty" {
  (tick, is_warned, left) = each((120, false, 411), (200, true, 6))
  var app = sailed_to(81, tick, players.stomping_move)
  screen = screen_of(app).text()
  expect screen.contains("Stomp: too little ice!") == is_warned
    and screen.contains("Stomp") == is_warned

  app.obey(:play(:stomp))
  expect app.voyage.berg.ice.size() == left
  app.tick()
  expect app.voyage.ending == if is_warned { some(voyage.Ending.too_little_ice) } else { none }
}

// Tries the blow on a copy of the voyage.
fn would_strand(voyage: Voyage, blow: Move) -> Bool {
  var struck = copy voyage
  struck.play(blow)
  struck.berg.ice != voyage.berg.ice and struck.berg.ice.size() < 60
}

// Wears the berg down with kicks, stomps, steps and jumps, and shows `look` the voyage on the way.
// It makes a blow that would strand the fox only now and then.
fn wear_down(seed: u32, look: fn(Voyage)) {
  var voyage = Voyage.new(seed), keys = random.stream(seed, 1)
  while voyage.ending is none and voyage.ticks < 600 {
    if voyage.ticks % 10 == 0 or voyage.berg.ice.size() < 70 { look(voyage) }

    move: Move? = match keys.below(40) {
      0..=5 => :kick
      6..=8 => :stomp
      9 => :jump
      10..=14 => :run(:left)
      15..=19 => :run(:right)
      else => players.patient_move(voyage)
    }

    holds_back = move is some(made) and would_strand(voyage, made) and not keys.chance(0.1)
    sail_for(edit voyage, 1, _ => if holds_back { none } else { move })
  }

  look(voyage)
}

fn expect_true_warnings(voyage: Voyage) {
  screen = hud.drawn_forecast(voyage).text()
  expect screen.contains("Kick: too little ice!") == would_strand(voyage, :kick)
  expect screen.contains("Stomp: too little ice!") == would_strand(voyage, :stomp)
  expect screen.count("Kick") <= 1
}

test "the forecast says too little ice of just the blows that leave under 60 cells" (seed: u32) {
  set_time_limit(120s)
  wear_down(seed, expect_true_warnings)
}

// Wearing down berg 19 meets all four of these cases.
test "both warnings show in a calm, a tilt and a roll, along with any fish that a kick would sink" {
  var seen = Set<Text>()
  wear_down(19, voyage => {
    expect_true_warnings(voyage)
    said = forecast_text(voyage)
    if said.has("Kick: too little ice!") and said.has("Stomp: too little ice!") {
      seen.add(match voyage.berg.roll.phase {
        :steady => "calm"
        :warning(_, _) => "tilt"
        :rolling(_) => "roll"
      })

      var kicked = copy voyage
      kicked.play(:kick)
      sunk = fish.count(kicked.fishes, :lost) - fish.count(voyage.fishes, :lost)
      expect said[1..said.size - 1] == if sunk == 0 { List<Text>() } else { ["Sinks {sunk} fish!"] }
      if sunk > 0 { seen.add("fish") }
    }
  })

  expect seen == Set.of<Text>(["calm", "tilt", "roll", "fish"])
}

// Wearing down berg 34 leaves the fox with no ledge ahead, and one stomp from too little ice.
test "a stomp is warned of even where there's nothing to kick" {
  var seen = 0
  wear_down(34, voyage => if voyage.ledge().is_empty() and would_strand(voyage, :stomp) {
    expect forecast_text(voyage) == ["Stomp: too little ice!"]
    seen += 1
  })

  expect seen > 0
}

// Wearing down berg 1 offers both a kick and a stomp that would leave exactly 60 cells.
test "a blow that leaves exactly 60 cells gets the ordinary forecast" {
  (blow, name) = each((Move.kick, "Kick"), (:stomp, "Stomp"))
  var seen = 0
  wear_down(1, voyage => {
    var struck = copy voyage
    struck.play(blow)
    if voyage.berg.ice.size() > 60 and struck.berg.ice.size() == 60 {
      said = forecast_text(voyage).filter(line => line.starts_with(name))
      is_forecast = blow is :kick and voyage.berg.roll.phase is not :rolling(_)
      expect said.size == if is_forecast { 1 } else { 0 }
      expect not said.has("{name}: too little ice!")
      if voyage.berg.roll.phase is :steady { seen += 1 }
    }
  })

  expect seen > 0
}

// Berg 19 gets both warnings and the ordinary said, as it's worn down.
test "the warnings of too little ice are red, and the rest of the forecast isn't" {
  var colors = Set<Bool>()
  wear_down(19, voyage => {
    frame = hud.drawn_forecast(voyage)
    for line in forecast_text(voyage) {
      is_red = color_of(frame, line) == screens.red
      expect is_red == line.contains("too little ice!")
      colors.add(is_red)
    }
  })

  expect colors.size == 2
}
