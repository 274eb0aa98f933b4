const hard_left = Lean { direction: :left, steps: 30 }
const hard_right = Lean { direction: :right, steps: 30 }

fn Roll.hold(edit self, lean: Lean?, ticks: Int) {
  for _ in 0..ticks { @advance(lean) }
}

test "a small lean never turns the berg" {
  var roll = Roll.new(7)
  roll.hold(Lean { direction: :left, steps: tipping_steps - 1 }, 500)
  expect roll == Roll.new(7)
}

test "a large lean is warned of, and then the berg rolls until the push stops" {
  var roll = Roll.new(1)
  roll.hold(hard_right, 50)
  expect roll == Roll { attitude: 1, phase: :warning(:right, 50) }
  roll.hold(hard_right, 4)
  expect roll == Roll { attitude: 178, phase: :rolling(:right) }
  roll.advance(each(none, some(hard_left)))
  expect roll == Roll.new(178)
}

test "a lean of 24 degrees starts a warning, and one of 22 doesn't" {
  (way, (steps, is_warned)) = (each(Direction.all), each((11, false), (12, true)))
  var roll = Roll.new(0)
  roll.advance(Lean { direction: way, steps })
  expect roll.phase == if is_warned { Phase.warning(way, 1) } else { :steady }
}

test "a warning starts again if the lean changes sides" {
  var roll = Roll.new(0)
  roll.hold(hard_right, 49)
  roll.advance(hard_left)
  expect roll.phase == :warning(:left, 1)
}

test "a warning survives a slight recovery, and is called off by a real one" {
  var roll = Roll.new(0)
  roll.advance(hard_right)
  roll.advance(Lean { direction: :right, steps: 4 })
  expect roll.phase == :warning(:right, 2)
  roll.advance(Lean { direction: :right, steps: 3 })
  expect roll.phase == :steady
}
