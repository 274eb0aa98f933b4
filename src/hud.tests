test balance_gauge {
  none                                  => "◄······│······►"
  Lean { direction: :left, steps: 5 }   => "◄····■■│······►"
  Lean { direction: :right, steps: 11 } => "◄······│■■■■■·►"
  Lean { direction: :right, steps: 12 } => "◄······│■■■■■■►"
}

test "a kick does what its forecast said" {
  var voyage = Voyage.new(each(u32(0), 2, 4))
  way = each(Direction.all)
  while voyage.fox.paws.x.abs() < 6.0 {
    voyage.play(:run(way))
    voyage.tick()
  }

  forecast = kick_forecast(voyage)
  voyage.play(:kick)
  sunk = fish.count(voyage.fishes, :lost)
  expect forecast[1..] == if sunk == 0 { List<Text>() } else { ["Sinks {sunk} fish!"] }

  voyage.tick()
  expect alarm(voyage) == match forecast[0] {
    "Kick: rolls left ◄" => some("◄◄◄ TILTING LEFT! It rolls in 3 ◄◄◄")
    "Kick: rolls right ►" => some("►►► TILTING RIGHT! It rolls in 3 ►►►")
    else => none
  }
}
