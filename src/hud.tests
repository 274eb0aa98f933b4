import random
import ./players
import ./sailing { sail_for, sail_out, sail_until, tipped }
import ./screens { color_of }
import ./voyage { Move }

fn guidance(voyage: Voyage, effects: Effects) -> Text {
  var frame = Frame.new((80, 22))
  draw_guidance(edit frame, Picture.to_fill(frame), voyage, effects)
  frame.text()
}

fn forecast_text(voyage: Voyage) -> List<Text> { forecast_lines(voyage).map(line => line.text) }

test balance_gauge {
  none                                  => "◄······│······►"
  Lean { direction: :left, steps: 5 }   => "◄····■■│······►"
  Lean { direction: :right, steps: 11 } => "◄······│■■■■■·►"
  Lean { direction: :right, steps: 12 } => "◄······│■■■■■■►"
}

// Between them, these bergs' kicks tip the berg left, tip it right and do neither.
test "a kick does what its forecast said" {
  var voyage = Voyage.new(each(u32(0), 2, 4))
  way = each(Direction.all)
  sail_until(edit voyage, now => now.fox.paws.x.abs() >= 6.0, _ => :run(way))

  forecast = forecast_text(voyage)
  voyage.play(:kick)
  sunk = fish.count(voyage.fishes, :lost)
  expect forecast[1..] == if sunk == 0 { List<Text>() } else { ["Sinks {sunk} fish!"] }

  voyage.tick()
  expect alarm(voyage) == match forecast[0] {
    "Kick: rolls left ◄" => some("►►► TILTING LEFT! Run right. It rolls in 3 ►►►")
    "Kick: rolls right ►" => some("◄◄◄ TILTING RIGHT! Run left. It rolls in 3 ◄◄◄")
    else => none
  }
}

// A second kick on the right would take one sunken fish from berg 2, and two from berg 11.
test "the forecast warns of each fish that a kick would sink" {
  (seed, sunk) = each((u32(2), 1), (11, 2))
  var voyage = Voyage.new(seed)
  voyage.play(:kick)
  sail_for(edit voyage, 12, _ => :run(:right))
  expect forecast_text(voyage)[1..] == ["Sinks {sunk} fish!"]
  expect guidance(voyage, Effects.new(voyage)).contains("Sinks {sunk} fish!")

  voyage.play(:kick)
  expect fish.count(voyage.fishes, :lost) == sunk

  // It doesn't go on counting them.
  voyage.play(:run(:left))
  for _ in 0..10 { voyage.tick() }
  expect forecast_text(voyage).size == 1
}

test "the forecast doesn't count a dry fish in the ledge, which the kick catches" {
  var voyage = tipped(:left)
  for _ in 0..120 { voyage.tick() }
  sail_for(edit voyage, 5, _ => :run(:right))
  expect forecast_text(voyage) == ["Kick: rolls left ◄"]

  score = fish.score(voyage.fishes)
  voyage.play(:kick)
  expect fish.score(voyage.fishes) > score and fish.count(voyage.fishes, :lost) == 0
}

// The first kick tips both bergs left. A second, this many ticks to the right, steadies berg 16 and
// tips berg 6 the other way.
test "a kick can call a warning off or turn it around, and the forecast says so" {
  (seed, ticks, forecast, phase) = each(
    (u32(16), 14, "Kick: steadies it", roll.Phase.steady),
    (6, 12, "Kick: rolls right ►", :warning(:right, 1)),
  )
  var voyage = Voyage.new(seed)
  voyage.play(:kick)
  sail_for(edit voyage, ticks, _ => :run(:right))
  expect voyage.berg.roll.phase is :warning(:left, _) and forecast_text(voyage)[0] == forecast
  voyage.play(:kick)
  voyage.tick()
  expect voyage.berg.roll.phase == phase
}

test "during a warning, the forecast says whether a kick would call it off" {
  var voyage = Voyage.new(u32(each(0..12)))
  voyage.play(:kick)
  way = each(Direction.all)
  sail_for(edit voyage, 12, _ => :run(way))

  if voyage.berg.roll.phase is :warning(_, _) and forecast_text(voyage).first() is some(forecast) {
    voyage.play(:kick)
    voyage.tick()
    expect (forecast == "Kick: steadies it") == (voyage.berg.roll.phase is :steady)
    expect forecast != "Kick: no roll yet"
  }
}

test "the alarm counts down, names the side that's going down, and sends the fox to the other" {
  (way, tilting, rolling) = each(
    (
      Direction.left,
      "►►► TILTING LEFT! Run right. It rolls in N ►►►",
      "►►► ROLLING! Run right ►►►",
    ),
    (:right, "◄◄◄ TILTING RIGHT! Run left. It rolls in N ◄◄◄", "◄◄◄ ROLLING! Run left ◄◄◄"),
  )
  var voyage = tipped(way)
  for (seconds, ticks) in [("3", 10), ("2", 20), ("1", 20)] {
    for _ in 0..ticks {
      voyage.tick()
      expect alarm(voyage) == tilting.replace("N ◄", "{seconds} ◄").replace("N ►", "{seconds} ►")
    }
  }

  // A fox that stands still is carried toward the side that goes down.
  x = voyage.fox.paws.x
  for _ in 0..12 {
    voyage.tick()
    expect alarm(voyage) == rolling
  }

  expect (voyage.fox.paws.x - x) * F64(way.sign) > 1.0
}

test "the balance gauge is full on the side that's warned of" {
  (way, gauge) = each((Direction.left, "◄■■■■■■│······►"), (:right, "◄······│■■■■■■►"))
  voyage = tipped(way)
  expect guidance(voyage, Effects.new(voyage)).contains(gauge)
}

test "a kick isn't forecast during a roll" {
  var voyage = tipped(:left)
  for _ in 0..52 { voyage.tick() }
  expect not voyage.ledge().is_empty() and forecast_text(voyage).is_empty()
}

test "a fox that cuts itself off on just enough ice is told that there isn't much left" {
  var voyage = Voyage.new(1)
  sail_until(edit voyage, now => now.fox.paws.x >= 13.0, _ => :run(:right))
  expect alarm(voyage) is none

  voyage.play(:stomp)  // This stops the run.
  voyage.play(:run(:left))
  sail_until(edit voyage, now => now.berg.ice.size() <= 200, _ => :stomp)

  // The small piece rolls first, and that alarm matters more.
  sail_until(edit voyage, now => now.berg.roll.phase is :steady, players.idle_move)
  expect voyage.ending is none and alarm(voyage) == "There isn't much ice left"
}

// Tries the blow on a copy of the voyage.
fn would_strand(voyage: Voyage, blow: Move) -> Bool {
  var struck = copy voyage
  struck.play(blow)
  struck.berg.ice != voyage.berg.ice and struck.berg.ice.size() < 60
}

// Wears the berg down with kicks, stomps, steps and jumps, and shows `look` the voyage on the way.
// It makes a blow that would strand the fox only now and then.
fn wear_down(seed: u32, look: fn(Voyage)) {
  var voyage = Voyage.new(seed), keys = random.stream(seed, 1)
  while voyage.ending is none and voyage.ticks < 600 {
    if voyage.ticks % 10 == 0 or voyage.berg.ice.size() < 70 { look(voyage) }

    move: Move? = match keys.below(40) {
      0..=5 => :kick
      6..=8 => :stomp
      9 => :jump
      10..=14 => :run(:left)
      15..=19 => :run(:right)
      else => players.patient_move(voyage)
    }

    holds_back = move is some(made) and would_strand(voyage, made) and not keys.chance(0.1)
    sail_for(edit voyage, 1, _ => if holds_back { none } else { move })
  }

  look(voyage)
}

fn expect_true_warnings(voyage: Voyage) {
  screen = guidance(voyage, Effects.new(voyage))
  expect screen.contains("Kick: too little ice!") == would_strand(voyage, :kick)
  expect screen.contains("Stomp: too little ice!") == would_strand(voyage, :stomp)
  expect screen.count("Kick") <= 1
}

test "the forecast says too little ice of just the blows that leave under 60 cells" (seed: u32) {
  set_time_limit(120s)
  wear_down(seed, expect_true_warnings)
}

// Wearing down berg 19 meets all four of these cases.
test "both warnings show in a calm, a tilt and a roll, along with any fish that a kick would sink" {
  var seen = Set<Text>()
  wear_down(19, voyage => {
    expect_true_warnings(voyage)
    lines = forecast_text(voyage)
    if lines.has("Kick: too little ice!") and lines.has("Stomp: too little ice!") {
      seen.add(match voyage.berg.roll.phase {
        :steady => "calm"
        :warning(_, _) => "tilt"
        :rolling(_) => "roll"
      })

      var kicked = copy voyage
      kicked.play(:kick)
      sunk = fish.count(kicked.fishes, :lost) - fish.count(voyage.fishes, :lost)
      expect lines[1..lines.size - 1]
        == if sunk == 0 { List<Text>() } else { ["Sinks {sunk} fish!"] }
      if sunk > 0 { seen.add("fish") }
    }
  })

  expect seen == Set.of<Text>(["calm", "tilt", "roll", "fish"])
}

// Wearing down berg 34 leaves the fox with no ledge ahead, and one stomp from too little ice.
test "a stomp is warned of even where there's nothing to kick" {
  var seen = 0
  wear_down(34, voyage => if voyage.ledge().is_empty() and would_strand(voyage, :stomp) {
    expect forecast_text(voyage) == ["Stomp: too little ice!"]
    seen += 1
  })

  expect seen > 0
}

// Wearing down berg 1 offers both a kick and a stomp that would leave exactly 60 cells.
test "a blow that leaves exactly 60 cells gets the ordinary forecast" {
  (blow, name) = each((Move.kick, "Kick"), (:stomp, "Stomp"))
  var seen = 0
  wear_down(1, voyage => {
    var struck = copy voyage
    struck.play(blow)
    if voyage.berg.ice.size() > 60 and struck.berg.ice.size() == 60 {
      lines = forecast_text(voyage).filter(line => line.starts_with(name))
      is_forecast = blow is :kick and voyage.berg.roll.phase is not :rolling(_)
      expect lines.size == if is_forecast { 1 } else { 0 }
      expect not lines.has("{name}: too little ice!")
      if voyage.berg.roll.phase is :steady { seen += 1 }
    }
  })

  expect seen > 0
}

// Berg 19 gets both warnings and the ordinary lines, as it's worn down.
test "the warnings of too little ice are red, and the rest of the forecast isn't" {
  var colors = Set<Bool>()
  wear_down(19, voyage => {
    var frame = Frame.new((80, 22))
    draw_guidance(edit frame, Picture.to_fill(frame), voyage, Effects.new(voyage))
    for line in forecast_text(voyage) {
      is_red = color_of(frame, line) == screens.red
      expect is_red == line.contains("too little ice!")
      colors.add(is_red)
    }
  })

  expect colors.size == 2
}

test "in the sea, the fox is told to swim back, even in a jump" {
  var voyage = Voyage.new(1)
  sail_until(edit voyage, now => now.fox.is_in_sea, _ => :run(:right))
  sail_for(edit voyage, 80, _ => :run(:right))
  voyage.play(:jump)
  sail_for(edit voyage, 3, _ => :run(:right))
  expect voyage.fox.stance == :airborne and alarm(voyage) == "Brrr! Swim back to the ice"
}

test "there's no guidance once a voyage is over" {
  var voyage = Voyage.new(2), planner = players.Planner.new()
  sail_out(edit voyage, now => planner.move(now))
  expect guidance(voyage, Effects.new(voyage)).is_blank() and voyage.ledge().is_empty()
}
