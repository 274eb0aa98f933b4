import ./samples { block }

test "only ice that the water touches melts" (seed: u32) {
  var rng = random.new(seed)
  berg = Berg.new(block(24, 10))
  melted = choose(berg, 50.0, 0.0, edit rng)
  expect not melted.is_empty()
  for cell in melted {
    place = berg.pose.place_of(cell)
    expect place.y < 0.0 and (place.x.abs() > 11.0 or place.y < -5.0)
  }
}

test "the current melts one side" (seed: u32) {
  var rng = random.new(seed)
  berg = Berg.new(block(24, 10))
  expect choose(berg, 50.0, 1.0, edit rng).all(cell => berg.pose.place_of(cell).x > 0.0)
}

// How often the raft's left face, right face and keel lose a cell in many rounds, away from its
// corners. Each is four cells long.
fn losses(water_heat: F64, current: F64) -> (Int, Int, Int) {
  var rng = random.new(1), left = 0, right = 0, keel = 0
  berg = Berg.new(block(24, 10))
  for _ in 0..500 {
    for cell in choose(berg, water_heat, current, edit rng) {
      place = berg.pose.place_of(cell)
      if place.x.abs() < 2.0 { keel += 1 }
      if place.y > -4.0 {
        if place.x < 0.0 { left += 1 } else { right += 1 }
      }
    }
  }

  (left, right, keel)
}

test "the flanks melt much faster than the keel" {
  (left, right, keel) = losses(10.0, 0.0)
  expect keel > 0 and min(left, right) > 5 * keel
}

test "warmer water melts more, and so does the side that the current favors" {
  expect losses(10.0, 0.0).0 * 2 > losses(5.0, 0.0).0 * 3
  (left, right, _) = losses(10.0, -0.6)
  expect left > 3 * right and right > 0
}
