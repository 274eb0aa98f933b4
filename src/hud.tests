import ./players

test balance_gauge {
  none                                  => "◄······│······►"
  Lean { direction: :left, steps: 5 }   => "◄····■■│······►"
  Lean { direction: :right, steps: 11 } => "◄······│■■■■■·►"
  Lean { direction: :right, steps: 12 } => "◄······│■■■■■■►"
}

test "a kick does what its forecast said" {
  var voyage = Voyage.new(each(u32(0), 2, 4))
  way = each(Direction.all)
  while voyage.fox.paws.x.abs() < 6.0 {
    voyage.play(:run(way))
    voyage.tick()
  }

  forecast = kick_forecast(voyage)
  voyage.play(:kick)
  sunk = fish.count(voyage.fishes, :lost)
  expect forecast[1..] == if sunk == 0 { List<Text>() } else { ["Sinks {sunk} fish!"] }

  voyage.tick()
  expect alarm(voyage) == match forecast[0] {
    "Kick: rolls left ◄" => some("◄◄◄ TILTING LEFT! It rolls in 3 ◄◄◄")
    "Kick: rolls right ►" => some("►►► TILTING RIGHT! It rolls in 3 ►►►")
    else => none
  }
}

test "during a warning, the forecast says whether a kick would call it off" {
  var voyage = Voyage.new(u32(each(0..12)))
  voyage.play(:kick)
  way = each(Direction.all)
  for _ in 0..12 {
    voyage.play(:run(way))
    voyage.tick()
  }

  if voyage.berg.roll.phase is :warning(_, _) and kick_forecast(voyage).first() is some(forecast) {
    voyage.play(:kick)
    voyage.tick()
    expect (forecast == "Kick: steadies it") == (voyage.berg.roll.phase is :steady)
    expect forecast != "Kick: no roll yet"
  }
}

test "the alarm counts down, names the side that's going down, and sends the fox to the other" {
  (way, tilting, rolling) = each(
    (Direction.left, "◄◄◄ TILTING LEFT! It rolls in N ◄◄◄", "◄◄◄ ROLLING! Run right ◄◄◄"),
    (:right, "►►► TILTING RIGHT! It rolls in N ►►►", "►►► ROLLING! Run left ►►►"),
  )
  var voyage = players.tipped(way)
  for (seconds, ticks) in [("3", 10), ("2", 20), ("1", 20)] {
    for _ in 0..ticks {
      voyage.tick()
      expect alarm(voyage) == tilting.replace("N ◄", "{seconds} ◄").replace("N ►", "{seconds} ►")
    }
  }

  // A fox that stands still is carried toward the side that goes down.
  x = voyage.fox.paws.x
  for _ in 0..12 {
    voyage.tick()
    expect alarm(voyage) == rolling
  }

  expect (voyage.fox.paws.x - x) * F64(way.sign) > 1.0
}
