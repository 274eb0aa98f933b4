test "a kicked ledge becomes a floe of just that ice, which soon clears away" {
  var voyage = Voyage.new(2)
  var effects = Effects.new(voyage)
  ledge = voyage.ledge()
  voyage.play(:kick)
  effects.watch(voyage)
  expect effects.floes.map(floe => floe.ice.cells()) == [ledge]

  for _ in 0..floe_ticks { effects.tick(voyage) }
  expect effects.floes.is_empty() and effects.specks.is_empty()
}

test "white ice that goes under the water turns blue again" {
  var voyage = Voyage.new(2)
  var effects = Effects.new(voyage)
  voyage.play(:kick)
  for _ in 0..120 { voyage.tick() }
  effects.tick(voyage)
  expect voyage.berg.ice.cells()
    .all(cell => voyage.berg.is_dry(cell) or effects.frost_on(cell) == 0.0)
}

test "a roll shows a blue face" {
  var voyage = Voyage.new(2)
  var effects = Effects.new(voyage)
  voyage.play(:kick)
  for _ in 0..120 {
    voyage.tick()
    effects.tick(voyage)
  }

  frosts = voyage.berg.ice.cells()
    .filter(cell => voyage.berg.is_dry(cell))
    .map(cell => effects.frost_on(cell))
  expect frosts.count(frost => frost < 0.2) > 30 and frosts.has(1.0)
}
