import vectors { vec2 }
import ./samples { block }
import ./voyage { Voyage }

fn herring_at(berg: Berg, x: F64, y: F64) -> Fish {
  Fish { kind: :herring, cell: berg.ice_at(vec2(x, y)) else panic("there's no ice there") }
}

const far_away = vec2(-30.0, -1.0)

test "every fish starts under the water, in a cell of its own" (seed: u32) {
  voyage = Voyage.new(seed)
  (berg, fishes) = (voyage.berg, voyage.fishes)
  expect fishes.map(fish => fish.kind.points) == [1, 1, 3, 5, 3, 1, 1]
  expect Set.of(fishes.map(fish => fish.cell)).size == 7
  expect fishes.all(fish => berg.ice.has(fish.cell) and berg.pose.place_of(fish.cell).y < -1.0)
}

test "the fox digs out a fish that's near it and above the water" {
  berg = Berg.new(block(24, 10))
  expect herring_at(berg, 0.0, 1.0).settled(berg, vec2(0.0, 3.9), []).fate == :caught
  expect herring_at(berg, 6.0, 1.0).settled(berg, vec2(0.0, 3.9), []).fate == :frozen
  expect herring_at(berg, 11.5, -1.0).settled(berg, vec2(13.0, -1.0), []).fate == :frozen
}

test "a fish that's just under the surface is out of reach, and one that's just over it isn't" {
  berg = Berg.new(block(24, 10))
  expect herring_at(berg, 0.5, 0.3).settled(berg, vec2(0.0, 3.9), []).fate == :caught
  expect herring_at(berg, 0.5, -0.7).settled(berg, vec2(0.0, 3.9), []).fate == :frozen
}

test "a fish in ice that's gone is lost, unless it was kicked loose above the water" {
  var berg = Berg.new(block(24, 10))
  (high, low) = (herring_at(berg, 11.5, 3.0), herring_at(berg, 11.5, -3.0))
  gone = [high.cell, low.cell]
  berg.lose(gone, far_away)
  expect high.settled(berg, far_away, gone).fate == :caught
  expect low.settled(berg, far_away, gone).fate == :lost
  expect high.settled(berg, far_away, []).fate == :lost
}

test "only caught fish score" {
  fishes = [
    Fish { kind: :herring, cell: 0, fate: :caught },
    Fish { kind: :golden_cod, cell: 1, fate: :caught },
    Fish { kind: :salmon, cell: 2, fate: :lost },
    Fish { kind: :salmon, cell: 3 },
  ]

  expect score(fishes) == 6 and count(fishes, :caught) == 2
}
