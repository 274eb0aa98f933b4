import ./players
import ./sailing { sail_out, stomped_about }

// The effects once this many ticks have passed since the voyage's end.
fn effects_after(voyage: Voyage, ticks: Int) -> Effects {
  var effects = Effects.new(voyage)
  for _ in 0..ticks { effects.tick(voyage) }
  effects
}

test "the fox ends up on the land, whether it waits on the berg or swims ahead" {
  swims = each(false, true)
  var voyage = Voyage.new(2)
  sail_out(edit voyage, now => if swims and now.distance >= 2000 {
    :run(:right)
  } else {
    players.patient_move(now)
  })

  effects = effects_after(voyage, 60)
  expect voyage.ending == :shore and (voyage.distance < 2400) == swims
  expect escaping_fox(voyage, effects, zoom: 1.0) is some(fox) and fox.paws.x > voyage.coast_x()
}

test "a rescued fox ends up in the boat" {
  way = each(Direction.all)
  var voyage = Voyage.new(2)
  sail_out(edit voyage, _ => :run(way))
  effects = effects_after(voyage, 60)
  expect escaping_fox(voyage, effects, zoom: 1.0) is some(fox)
    and (fox.paws - boat_place(voyage, effects, zoom: 1.0)).length() < 4.0
}

fn expect_afloat(voyage: Voyage) {
  effects = effects_after(voyage, 40)
  afloat = berg_pose(voyage, effects)

  // The balance rounds its sines, which can put a lone cell out by a 70th of its height.
  sunk = voyage.berg.ice.cells().sum(cell => (0.5 - afloat.place_of(cell).y).clamp(0.0, 1.0))
  expect (sunk / F64(voyage.berg.ice.size())).is_near(0.62, 0.02)
  expect fox_paws(voyage, effects).y >= -1.0
  expect berg_pose(voyage, effects_after(voyage, 140)) == afloat
}

test "however a voyage ends, the ice is afloat two seconds later, and stays so" (seed: u32) {
  set_time_limit(120s)
  expect_afloat(stomped_about(seed, each(1..=4)))
}

test "a piece that was tilted or turning at the end floats properly too" {
  expect_afloat(stomped_about(each(u32(581), 1537, 2027)))
}
