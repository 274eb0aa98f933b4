test "melting alone rolls the berg, sooner or later" {
  var voyage = Voyage.new(each(u32(1), 2, 3))
  while voyage.berg.roll.phase is not :rolling(_) {
    voyage.tick()
    expect voyage.ending is none
  }
}

test "the fox can't strike in the air, or twice at once" {
  var voyage = Voyage.new(1)
  voyage.play(:stomp)
  cracked = voyage.berg.ice
  expect cracked != Voyage.new(1).berg.ice
  voyage.play(each(Move.kick, :stomp))
  expect voyage.berg.ice == cracked

  voyage = Voyage.new(1)
  voyage.play(:jump)
  voyage.play(each(Move.kick, :stomp))
  expect voyage.berg.ice == Voyage.new(1).berg.ice
}

test "a fox that swims away is rescued after six seconds, and then nothing changes" {
  var voyage = Voyage.new(1), swum = 0
  while voyage.ending is none {
    voyage.play(:run(:right))
    voyage.tick()
    if voyage.fox.stance is :swimming { swum += 1 }
  }

  expect voyage.ending == :too_cold and swum == 120
  ended = voyage
  voyage.play(:jump)
  voyage.tick()
  expect voyage.fox == ended.fox and voyage.ticks == ended.ticks
}

test "a fox that cuts itself off on a ledge is rescued" {
  var voyage = Voyage.new(1)
  while voyage.fox.paws.x < 14.5 {
    voyage.play(:run(:right))
    voyage.tick()
  }

  voyage.play(:stomp)  // This stops the run.
  voyage.play(:run(:left))
  for _ in 0..60 {
    voyage.play(:stomp)
    voyage.tick()
  }

  expect voyage.ending == :too_little_ice
}

test ending_for {
  2399, 599, 60 => none
  2400, 600, 59 => :shore
  2399, 600, 60 => :too_cold
  2399, 0, 59   => :too_little_ice
}
