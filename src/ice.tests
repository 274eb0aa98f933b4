import ./samples { drawn }

fn cell(column: Int, row: Int) -> Cell { cell_at(column, row) else panic("it's off the grid") }

test "a split keeps the piece beneath the fox, even if that's the smaller" {
  var ice = drawn(["#####"])
  ice.remove([cell(1, 0)])
  ice.keep_piece([cell(0, 0)])
  expect ice == drawn(["#"])
}

test "a fox that straddles a split keeps the larger side" {
  var ice = drawn(["#.##.#####"])
  ice.keep_piece([cell(0, 0), cell(1, 0), cell(2, 0)])
  expect ice == drawn(["..##"])
}

test "with no ice beneath the fox, the largest piece is kept" {
  var ice = drawn(["#.###.##"])
  ice.keep_piece(each(List<Cell>(), [cell(1, 0)]))
  expect ice == drawn(["..###"])
}

test "the crumbs are all the small pieces, so long as there's a large one" {
  ice = drawn(["#.###.##"])
  expect ice.without(ice.crumbs(3)) == drawn(["..###"])
  expect ice.crumbs(2) == [cell(0, 0)] and ice.crumbs(4).is_empty()
}

test "ice doesn't hold by a corner, or around the grid's edge" {
  expect drawn([".#", "#."]).piece_at(cell(0, 0)).size() == 1
  expect Ice.new(at => at == side - 1 or at == side).piece_at(side).size() == 1
}

test "the last cell can be lost" {
  var ice = drawn(["#"])
  ice.remove([cell(0, 0)])
  ice.keep_piece([cell(0, 0)])
  expect ice.size() == 0
}

test "a piece is what a slow spread from its first cell reaches" (bits: u64) {
  // An 8 by 8 pattern, whose first cell is always ice.
  is_solid = List.filled_by(64, at => at == 0 or ((bits *% 0x9e3779b97f4a7c15) >> at) % 2 == 1)
  var reached = List.filled_by(64, at => at == 0)
  for _ in 0..40 {
    for a in 0..64 {
      for b in 0..64 {
        if reached[a] and is_solid[b] and (a % 8 - b % 8).abs() + (a / 8 - b / 8).abs() == 1 {
          reached[b] = true
        }
      }
    }
  }

  expect from_pattern(is_solid).piece_at(0) == from_pattern(reached)
}

fn from_pattern(is_solid: [Bool]) -> Ice {
  Ice.new(at => at % side < 8 and at / side < 8 and is_solid[at / side * 8 + at % side])
}
