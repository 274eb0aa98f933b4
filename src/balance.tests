import ./ice { Ice }
import ./samples { block, carved_ice, drawn }

test "a block floats with 62% of it under the water" {
  expect water_level(block(20, 10).cells(), 0).is_near(1.2, 0.001)
}

test "a raft rights itself, and a pillar falls the way that it's tipped" {
  expect lean(block(20, 6).cells(), 0) is none
  expect lean(block(20, 6).cells(), 5) == Lean { direction: :right, steps: 5 }
  expect lean(block(6, 20).cells(), 1) == Lean { direction: :left, steps: 44 }
  expect lean(block(6, 20).cells(), 179) == Lean { direction: :right, steps: 44 }
  expect resting_attitude(block(6, 20).cells(), 179) == 135
}

test "the side with more ice above the water goes down" {
  expect push(drawn(["###.......", "##########", "##########"]).cells(), 0) == :left
  expect push(drawn([".......###", "##########", "##########"]).cells(), 0) == :right
}

test "the side with more ice below the water goes up" {
  expect push(drawn(["##########", "##########", "###......."]).cells(), 0) == :right
}

test "no ice leans no way" { expect lean([], 0) is none }

// The textbook version. It cuts each cell into nine specks, sinks the lowest 62% of them, and
// returns how far the center of all of them is to the right of the center of those.
fn overhang_of(ice: Ice, degrees: F64) -> F64 {
  (sine, cosine) = (degrees.to_radians().sin(), degrees.to_radians().cos())
  var specks = List<(F64, F64)>()
  for cell in ice.cells() {
    for speck in 0..9 {
      x = F64(cell % side) + F64(speck % 3) / 3.0
      y = F64(cell / side) + F64(speck / 3) / 3.0
      specks.push((x * cosine - y * sine, x * sine + y * cosine))
    }
  }

  specks.sort_by(speck => speck.1)
  sunk_count = specks.size * 62 / 100
  surface = specks[sunk_count].1
  below = specks.filter(speck => speck.1 < surface - 0.000001)

  // When the grid is level, a whole row is at the surface, and its specks sink equally.
  awash = specks.filter(speck => speck.1.is_near(surface, 0.000001))
  sunk_moment = below.sum(speck => speck.0) + mean_x(awash) * F64(sunk_count - below.size)
  mean_x(specks) - sunk_moment / F64(sunk_count)
}

fn mean_x(specks: [(F64, F64)]) -> F64 { specks.sum(speck => speck.0) / F64(specks.size) }

test "the push agrees with the textbook when the grid is level" {
  ice = carved_ice(1)
  attitude = each(0, 45, 90, 135)
  expect (push(ice.cells(), attitude) == :right) == (overhang_of(ice, F64(attitude) * 2.0) > 0.0)
}

test "the push agrees with the textbook" (seed: u32, attitude: Attitude) {
  ice = carved_ice(seed)
  overhang = overhang_of(ice, F64(attitude) * 2.0)

  // Within a twentieth of a cell, the answer depends on which specks happened to sink.
  if overhang.abs() > 0.05 {
    expect push(ice.cells(), attitude) == if overhang > 0.0 { Direction.right } else { :left }
  }
}

test "ice and its mirror image lean opposite ways, and equally far" (
  seed: u32,
  attitude: Attitude,
) {
  ice = carved_ice(seed)
  mirrored = Ice.new(cell => ice.has(cell - cell % side + (side - 1 - cell % side)))
  expect lean(mirrored.cells(), (180 - attitude) % 180, 12)
    == lean(ice.cells(), attitude, 12)
      .map(found => Lean { ..found, direction: found.direction.opposite() })
}
