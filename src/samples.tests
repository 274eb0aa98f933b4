// Shapes of ice that several modules' tests use.
import ./ice { Ice, side }

// Reads a drawing in which # is ice. Its bottom left is the grid's.
pub fn drawn(rows: [Str]) -> Ice {
  Ice.new(
    cell => cell / side < rows.size and rows[rows.size - 1 - cell / side].get(cell % side) == '#'
  )
}
