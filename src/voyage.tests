test "melting alone rolls the berg, sooner or later" {
  var voyage = Voyage.new(each(u32(1), 2, 3))
  while voyage.berg.roll.phase is not :rolling(_) {
    voyage.tick()
    expect voyage.ticks < ticks_to_shore
  }
}

test "the fox can't strike in the air, or twice at once" {
  var voyage = Voyage.new(1)
  voyage.play(:stomp)
  cracked = voyage.berg.ice
  expect cracked != Voyage.new(1).berg.ice
  voyage.play(each(Move.kick, :stomp))
  expect voyage.berg.ice == cracked

  voyage = Voyage.new(1)
  voyage.play(:jump)
  voyage.play(each(Move.kick, :stomp))
  expect voyage.berg.ice == Voyage.new(1).berg.ice
}
