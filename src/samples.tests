// Shapes of ice, and a home for the logbook, that several modules' tests use.
import system { FakeEnv }
import ./ice { Ice, side }

// Reads a drawing in which # is ice. Its bottom left is the grid's.
pub fn drawn(rows: [Str]) -> Ice {
  Ice.new(
    cell => cell / side < rows.size and rows[rows.size - 1 - cell / side].get(cell % side) == '#'
  )
}

// A rectangle in the middle of the grid. Its sides have to be even.
pub fn block(width: Int, height: Int) -> Ice {
  Ice.new(cell => {
    (2 * (cell % side) + 1 - side).abs() < width and (2 * (cell / side) + 1 - side).abs() < height
  })
}

pub const logbook_path = "/home/fox/.local/state/stay-on-the-iceberg/logbook.json"

pub fn env_with_home() -> FakeEnv {
  var env = FakeEnv.new()
  env.vars["HOME"] = "/home/fox"
  env
}
