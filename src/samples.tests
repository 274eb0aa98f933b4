// Bergs, shapes of ice and a home for the logbook, for any test to use.
import random
import system { FakeEnv }
import ./berg { Berg }
import ./ice { Ice, side }
import ./logbook { Entry, Total }
import ./shape

// Reads a drawing in which # is ice. Its bottom left is the grid's.
pub fn drawn(rows: [Str]) -> Ice {
  Ice.new(
    cell => cell / side < rows.size and rows[rows.size - 1 - cell / side].get(cell % side) == '#'
  )
}

// A rectangle in the middle of the grid. Its sides have to be even.
pub fn block(width: Int, height: Int) -> Ice {
  Ice.new(cell => {
    (2 * (cell % side) + 1 - side).abs() < width and (2 * (cell / side) + 1 - side).abs() < height
  })
}

// The ice of the berg that has this number, and that berg afloat.
pub fn carved_ice(seed: u32) -> Ice {
  var rng = random.new(seed)
  shape.carve(edit rng)
}

pub fn carved_berg(seed: u32) -> Berg { Berg.new(carved_ice(seed)) }

// An expedition that ran out of food on its third leg.
pub fn hungry_entry(total: Total, first_berg: u32 = 2) -> Entry {
  Entry { total, first_berg, legs: 3, outcome: :too_hungry }
}

pub const logbook_path = "/home/fox/.local/state/stay-on-the-iceberg/logbook.json"

pub fn env_with_home() -> FakeEnv {
  var env = FakeEnv.new()
  env.vars["HOME"] = "/home/fox"
  env
}
