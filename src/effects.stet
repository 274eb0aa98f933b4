// What's only for show. It watches the voyage, and never changes it.
import ./berg { Berg }
import ./ice { Cell, cell_count }
import ./voyage { Voyage }

// Ice that has come out of the water takes this long to go from blue to white.
const ticks_to_frost = 500

// `frost` is how many ticks each cell has been dry for, up to `ticks_to_frost`.
pub type Effects { frost: List<Int> }

pub fn Effects.new(berg: Berg) -> Effects {
  Effects {
    frost: List.filled_by(cell_count, cell => if berg.is_dry(cell) { ticks_to_frost } else { 0 }),
  }
}

// From 0 for a fresh blue face to 1 for a white one.
pub fn Effects.frost_on(self, cell: Cell) -> F64 { F64(@frost[cell]) / F64(ticks_to_frost) }

pub fn Effects.tick(edit self, voyage: Voyage) {
  for cell in voyage.berg.ice.cells() {
    @frost[cell] = if voyage.berg.is_dry(cell) { min(@frost[cell] + 1, ticks_to_frost) } else { 0 }
  }
}
