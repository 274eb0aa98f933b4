// The berg's cells, on a grid that turns with it. This module can take cells away, and has no way
// to put one back.

pub const side = 44
pub const cell_count = side * side

// A place on the grid, counted along its rows from the bottom left.
pub type Cell = Int where 0 <= it < cell_count

pub type Ice { solid: [Bool; cell_count] }
  // Ice is only ever lost.
  claim every method { @is_within(old self) }

pub fn Ice.new(is_solid: fn(Cell) -> Bool) -> Ice {
  var solid = [false; cell_count]
  for cell in 0..cell_count { solid[cell] = is_solid(cell) }
  Ice { solid }
}

pub fn Ice.has(self, cell: Cell) -> Bool { @solid[cell] }

pub spec fn Ice.is_within(self, other: Ice) -> Bool {
  every cell in 0..cell_count { not @has(cell) or other.has(cell) }
}

pub fn Ice.cells(self) -> List<Cell> {
  claim every cell: Cell { result.has(cell) == @has(cell) }
  claim result.size == @size()

  var cells = List<Cell>()
  for cell in 0..cell_count {
    invariant cells.size == @solid[..cell].count(is_solid => is_solid)

    if @solid[cell] { cells.push(cell) }
  }

  cells
}

pub fn Ice.size(self) -> Size { @solid.count(is_solid => is_solid) }

pub fn Ice.remove(edit self, lost: [Cell]) {
  claim every cell in 0..cell_count { @has(cell) == ((old self).has(cell) and not lost.has(cell)) }

  for cell in lost { @solid[cell] = false }
}

pub fn Ice.without(self, lost: [Cell]) -> Ice {
  var left = self
  left.remove(lost)
  left
}

pub fn cell_at(column: Int, row: Int) -> Cell? {
  if 0 <= column < side and 0 <= row < side { row * side + column } else { none }
}

// The cells that share an edge with this one. Ice that meets only at a corner doesn't hold.
pub fn neighbors(cell: Cell) -> [Cell?; 4] {
  claim every other: Cell { result.has(some(other)) == touches(cell, other) }

  (column, row) = (cell % side, cell / side)
  [
    cell_at(column - 1, row),
    cell_at(column + 1, row),
    cell_at(column, row - 1),
    cell_at(column, row + 1),
  ]
}

// How many of a cell's four faces have no ice against them.
pub fn Ice.open_faces(self, cell: Cell) -> Size {
  neighbors(cell).count(next => not (next is some(other) and @has(other)))
}

pub spec fn touches(a: Int, b: Int) -> Bool {
  (a / side == b / side and (a == b + 1 or b == a + 1)) or a == b + side or b == a + side
}

// Nothing in `whole` that touches this ice has been left out of it.
pub spec fn Ice.is_broken_cleanly_from(self, whole: Ice) -> Bool {
  every a: Cell {
    every b: Cell {
      if @has(a) and whole.has(b) and touches(a, b) { @has(b) }
    }
  }
}

// This is all the ice of `whole` that's joined to `start`, and no more: it's the least that breaks
// away cleanly with that cell.
pub spec fn Ice.is_piece_of(self, whole: Ice, start: Cell) -> Bool {
  @has(start) and @is_within(whole) and @is_broken_cleanly_from(whole) and every other: Ice {
    if other.has(start) and other.is_broken_cleanly_from(whole) { @is_within(other) }
  }
}

// Returns all the ice that's joined to `start`.
pub fn Ice.piece_at(self, start: Cell) -> Ice {
  require @has(start)
  claim result.is_piece_of(self, start)

  var solid = [false; cell_count], reached: List<Cell> = [start], done = 0
  solid[start] = true
  while done < reached.size {
    // Once every cell that was reached is done, this says that they make up the whole piece.
    invariant @is_searching(start, solid, reached, done)

    around = neighbors(reached[done])
    for index, neighbor in around {
      invariant @is_searching(start, solid, reached, done)
      invariant every at in 0..index {
        if around[at] is some(next) and @has(next) { solid[next] }
      }

      if neighbor is some(next) and @has(next) and not solid[next] {
        solid[next] = true
        reached.push(next)
      }
    }

    done += 1
  }

  Ice { solid }
}

// Partway through `piece_at`, `solid` marks just the cells in `reached`. They all belong to the
// piece, and the first `done` of them have had their neighbors added.
spec fn Ice.is_searching(
  self,
  start: Cell,
  solid: [Bool; cell_count],
  reached: [Cell],
  done: Int,
) -> Bool {
  0 <= done <= reached.size
    and solid[start]
    and every cell: Cell { solid[cell] == reached.has(cell) }
    and every cell: Cell {
      if solid[cell] { @has(cell) }
    }
    and every at in 0..done {
      every next: Cell {
        if @has(next) and touches(reached[at], next) { solid[next] }
      }
    }
    and every other: Ice {
      if other.has(start) and other.is_broken_cleanly_from(self) {
        every cell in reached { other.has(cell) }
      }
    }
}

// The piece that has this cell, if there is one, is no larger than `limit`.
pub spec fn Ice.piece_fits(self, cell: Cell, limit: Int) -> Bool {
  every piece: Ice {
    if piece.is_piece_of(self, cell) { piece.size() <= limit }
  }
}

// A piece needs measuring only once, since it's no larger from any of its other cells.
proof fn measured_once(whole: Ice, piece: Ice, cell: Cell) {
  require piece.is_broken_cleanly_from(whole), piece.has(cell)
  claim whole.piece_fits(cell, piece.size())
}

// Returns a cell of the largest piece that has any of these cells, or none if they're all gone.
pub fn Ice.in_largest_piece(self, candidates: [Cell]) -> Cell? {
  claim match result {
    some(cell) => @has(cell) and candidates.has(cell)
    none => every cell in candidates { not @has(cell) }
  }

  claim if result is some(found) {
    every cell in candidates { @piece_fits(cell, @piece_at(found).size()) }
  }

  var unseen = copy self, best: Cell? = none, best_size = 0
  for index, cell in candidates {
    invariant match best {
      some(found) => @has(found) and candidates.has(found) and best_size == @piece_at(found).size()
      none => best_size == 0 and unseen == self and candidates[..index].all(seen => not @has(seen))
    }

    invariant unseen.is_within(self) and every at in 0..index { not unseen.has(candidates[at]) }
    invariant every seen: Cell { unseen.has(seen) or @piece_fits(seen, best_size) }

    if not unseen.has(cell) { continue }
    piece = @piece_at(cell).cells()
    prove every seen in piece { @piece_fits(seen, piece.size) } by {
      measured_once(self, @piece_at(cell), seen)
    }

    unseen.remove(piece)
    if piece.size > best_size { (best, best_size) = (cell, piece.size) }
  }

  best
}

// Of the pieces of `whole` that have any of these cells, this is one, and none is larger.
pub spec fn Ice.is_largest_piece_of(self, whole: Ice, candidates: [Cell]) -> Bool {
  any cell in candidates { @is_piece_of(whole, cell) }
    and every cell in candidates { whole.piece_fits(cell, @size()) }
}

// This is what `whole` leaves to a fox whose paws are over `footing`.
pub spec fn Ice.is_kept_from(self, whole: Ice, footing: [Cell]) -> Bool {
  if footing.any(cell => whole.has(cell)) {
    @is_largest_piece_of(whole, footing)
  } else {
    (every cell: Cell { not whole.has(cell) } or any cell: Cell { @is_piece_of(whole, cell) })
      and every cell: Cell { whole.piece_fits(cell, @size()) }
  }
}

// Keeps just the piece that the fox's `footing` is part of. If its paws span several pieces it gets
// the largest of those, and if there's no ice beneath it, the largest of all.
pub fn Ice.keep_piece(edit self, footing: [Cell]) {
  claim @is_kept_from(old self, footing)

  anchor = @in_largest_piece(footing) else @in_largest_piece(@cells()) else return
  self = @piece_at(anchor)
}

// The piece that has this cell has `min_size` cells or more.
pub spec fn Ice.has_large_piece_at(self, cell: Cell, min_size: Int) -> Bool {
  @has(cell) and not @piece_fits(cell, min_size - 1)
}

// What's left beside a clean break is broken cleanly too, so a piece is all on one side of it.
proof fn on_one_side(whole: Ice, piece: Ice, start: Cell, other: Ice) {
  require piece.is_piece_of(whole, start), other.is_broken_cleanly_from(whole)
  claim every cell: Cell {
    if piece.has(cell) { other.has(cell) == other.has(start) }
  }

  // If `other` doesn't have the start, the rest does, and so it has the whole piece.
  rest = whole.without(other.cells())
  prove every cell: Cell { rest.has(cell) == (whole.has(cell) and not other.has(cell)) }
}

// A piece is the same from any of its cells.
proof fn same_from(whole: Ice, piece: Ice, start: Cell, cell: Cell, limit: Int) {
  require piece.is_piece_of(whole, start), piece.has(cell)
  claim whole.piece_fits(cell, limit) == (piece.size() <= limit)

  prove every other: Ice {
    if other.has(cell) and other.is_broken_cleanly_from(whole) { piece.is_within(other) }
  } by {
    on_one_side(whole, piece, start, other)
  }
}

// Returns every piece of fewer than `min_size` cells, or nothing if there are no others.
pub fn Ice.crumbs(self, min_size: Size) -> List<Cell> {
  claim if any cell: Cell { @has_large_piece_at(cell, min_size) } {
    every cell: Cell {
      result.has(cell) == (@has(cell) and @piece_fits(cell, min_size - 1))
    }
  } else {
    result.is_empty()
  }

  var unseen = copy self, crumbs = List<Cell>(), has_large_piece = false
  for cell in 0..cell_count {
    invariant unseen.is_within(self) and every seen in 0..cell { not unseen.has(seen) }
    invariant every seen: Cell {
      crumbs.has(seen) == (@has(seen) and not unseen.has(seen) and @piece_fits(seen, min_size - 1))
    }

    invariant has_large_piece
      == any seen: Cell { not unseen.has(seen) and @has_large_piece_at(seen, min_size) }

    if not unseen.has(cell) { continue }
    piece = @piece_at(cell).cells()
    prove every seen in piece { @piece_fits(seen, min_size - 1) == (piece.size < min_size) } by {
      same_from(self, @piece_at(cell), cell, seen, min_size - 1)
    }

    unseen.remove(piece)
    if piece.size < min_size { crumbs.extend(piece) } else { has_large_piece = true }
  }

  if has_large_piece { crumbs } else { [] }
}

// Once only the large pieces are left, any piece is large.
proof fn only_large_left(whole: Ice, left: Ice, piece: Ice, start: Cell, min_size: Int) {
  require every cell: Cell { left.has(cell) == whole.has_large_piece_at(cell, min_size) }
  require piece.is_piece_of(left, start)
  claim piece.size() >= min_size

  prove piece.is_broken_cleanly_from(whole)
}

// There's some ice, and each piece of it has `min_size` cells or more.
pub spec fn Ice.has_only_large_pieces(self, min_size: Int) -> Bool {
  any cell: Cell { @has(cell) } and every piece: Ice {
    every start: Cell {
      if piece.is_piece_of(self, start) { piece.size() >= min_size }
    }
  }
}

pub proof fn crumbs_leave_large_pieces(whole: Ice, left: Ice, min_size: Int) {
  require every cell: Cell { left.has(cell) == whole.has_large_piece_at(cell, min_size) }
  require any cell: Cell { whole.has_large_piece_at(cell, min_size) }
  claim left.has_only_large_pieces(min_size)

  prove every piece: Ice {
    every start: Cell {
      if piece.is_piece_of(left, start) { piece.size() >= min_size }
    }
  } by {
    only_large_left(whole, left, piece, start, min_size)
  }
}
