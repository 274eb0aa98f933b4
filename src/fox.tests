import ./samples { block }

fn Fox.wait(edit self, berg: Berg, ticks: Int) {
  for _ in 0..ticks { @tick(berg, berg.pose) }
}

fn Fox.hold(edit self, berg: Berg, way: Direction, ticks: Int) {
  for _ in 0..ticks {
    @run(way)
    @wait(berg, 1)
  }
}

// Its deck is 3.8 above the sea, and runs from -12 to 12.
fn raft() -> Berg { Berg.new(block(24, 10)) }

test "a press runs a short way, and a press the other way just turns" {
  var fox = Fox.new(raft(), 0.0)
  fox.run(:right)
  fox.wait(raft(), 20)
  fox.run(:left)
  fox.wait(raft(), 20)
  expect fox.paws.x.is_near(2.4, 0.01) and fox.facing == :left and fox.stance == :standing
}

test "a standing jump comes down where it began, and there's no jumping in the air" {
  berg = raft()
  var fox = Fox.new(berg, 0.0)
  fox.jump()
  fox.wait(berg, 8)
  expect fox.paws.y > 10.0
  fox.jump()
  fox.wait(berg, 12)
  expect fox.stance == :standing and fox.paws.x == 0.0 and 3.8 <= fox.paws.y <= 4.05
}

test "a running jump carries on with no more presses" {
  var fox = Fox.new(raft(), -8.0)
  fox.run(:right)
  fox.jump()
  fox.wait(raft(), 30)
  expect fox.paws.x > 0.0 and fox.stance == :standing
}

test "the fox can run off the edge, swim back and climb a cliff" {
  berg = Berg.new(block(36, 20))
  var fox = Fox.new(berg, 15.0)
  fox.hold(berg, :right, 25)
  expect fox.stance == :swimming
  fox.hold(berg, :left, 55)
  expect fox.stance == :standing and fox.paws.y > 7.0
}

test "a fox that's left inside the ice scrambles out on top" {
  var fox = Fox { paws: vec2(0.0, -1.0), stance: :swimming }
  fox.wait(raft(), 10)
  expect fox.stance == :standing and 3.8 <= fox.paws.y <= 4.05
}

test "the berg carries the fox with it" {
  berg = raft()
  var fox = Fox.new(berg, 0.0)
  fox.tick(berg, Pose { ..berg.pose, position: berg.pose.position - vec2(2.0, 0.0) })
  expect fox.paws.x.is_near(2.0, 0.001)
}

test "a swimming fox needs no press to turn, and is slower than a running one" {
  var fox = Fox.new(raft(), 30.0)
  fox.wait(raft(), 1)
  fox.run(:left)
  fox.wait(raft(), 20)
  expect fox.stance == :swimming and fox.paws.x.is_near(28.6, 0.01)
}

test "a fox on a wall is out of the sea and can strike, and a jump speeds it up the wall" {
  berg = Berg.new(block(36, 20))
  var fox = Fox.new(berg, 20.0)
  fox.hold(berg, :left, 8)
  expect fox.stance == :climbing and fox.can_strike() and not fox.is_in_sea

  height = fox.paws.y
  fox.jump()
  fox.hold(berg, :left, 2)
  expect fox.paws.y > height + 2.0
}
