test "melting alone rolls the berg, sooner or later" {
  var voyage = Voyage.new(each(u32(1), 2, 3))
  while voyage.berg.roll.phase is not :rolling(_) {
    voyage.tick()
    expect voyage.ticks < ticks_to_shore
  }
}
