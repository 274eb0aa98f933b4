import ./samples { block }

test "only ice that the water touches melts" (seed: u32) {
  var rng = random.new(seed)
  berg = Berg.new(block(24, 10))
  melted = choose(berg, 50.0, 0.0, edit rng)
  expect not melted.is_empty()
  for cell in melted {
    place = berg.pose.place_of(cell)
    expect place.y < 0.0 and (place.x.abs() > 11.0 or place.y < -5.0)
  }
}

test "the current melts one side" (seed: u32) {
  var rng = random.new(seed)
  berg = Berg.new(block(24, 10))
  expect choose(berg, 50.0, 1.0, edit rng).all(cell => berg.pose.place_of(cell).x > 0.0)
}
