import ./players
import ./voyage { Move }

// Sails to the end, and waits there for three seconds.
fn after_the_end(choose: fn(Voyage) -> Move?) -> (Voyage, Effects) {
  var voyage = Voyage.new(2)
  while voyage.ending is none {
    if choose(voyage) is some(move) { voyage.play(move) }
    voyage.tick()
  }

  var effects = Effects.new(voyage)
  for _ in 0..60 { effects.tick(voyage) }
  (voyage, effects)
}

test "the fox ends up on the land, whether it waits on the berg or swims ahead" {
  swims = each(false, true)
  (voyage, effects) = after_the_end(now => if swims and now.distance >= 2000 {
    :run(:right)
  } else {
    players.patient_move(now)
  })

  expect voyage.ending == :shore and (voyage.distance < 2400) == swims
  expect escaping_fox(voyage, effects) is some(fox) and fox.paws.x > voyage.coast_x()
}

test "a rescued fox ends up in the boat" {
  way = each(Direction.all)
  (voyage, effects) = after_the_end(_ => :run(way))
  expect escaping_fox(voyage, effects) is some(fox)
    and (fox.paws - boat_place(voyage, effects)).length() < 4.0
}
