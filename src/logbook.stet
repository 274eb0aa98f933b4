// The five best expeditions, and the order that they rank in.
import json { Json }
import ./expedition { Expedition, Outcome, leg_count }

const capacity = 5

// A berg's fish are worth 15 points in all.
pub type Total = Int where 0 <= it <= 15 * leg_count
pub type LegsSailed = Int where 1 <= it <= leg_count

pub data Entry { total: Total, first_berg: u32, legs: LegsSailed, outcome: Outcome }

// Returns none until the expedition is over.
pub fn entry_for(expedition: Expedition) -> Entry? {
  claim (result is none) == (expedition.outcome is none)
  claim if result is some(entry) {
    entry.total == expedition.legs.sum(leg => leg.points)
      and entry.first_berg == expedition.first_berg
      and entry.legs == expedition.legs.size
      and entry.outcome == expedition.outcome
  }

  outcome = try expedition.outcome
  Entry {
    total: expedition.total(),
    first_berg: expedition.first_berg,
    legs: expedition.legs.size,
    outcome,
  }
}

// The best comes first. A file that breaks these claims is refused as damaged.
pub type Logbook { pub readonly entries: List<Entry> }
  claim @entries.size <= 5
  claim every at in 1..@entries.size { @entries[at - 1].total >= @entries[at].total }

pub Logbook is Json { is_saved = true }

pub fn Logbook.new() -> Logbook { Logbook { entries: [] } }

// Returns the entry's place, counting from 1, or none if five others rank above it.
pub fn Logbook.add(edit self, entry: Entry) -> Int? {
  // It goes below every total that's as high, so the older wins a tie.
  claim match result {
    some(place) => 1 <= place <= @entries.size
      and @entries.size == min(old @entries.size + 1, 5)
      and @entries[place - 1] == entry
      and (every at in 0..place - 1 {
        @entries[at] == (old @entries)[at] and @entries[at].total >= entry.total
      })
      and every at in place..@entries.size {
        @entries[at] == (old @entries)[at - 1] and @entries[at].total < entry.total
      }
    none => @entries == old @entries
      and @entries.size == 5
      and every each in @entries { each.total >= entry.total }
  }

  claim loses_only_the_outranked(old self, self)

  above = @entries.find_where(each => each.total < entry.total) else @entries.size
  if above >= capacity { return none }
  @entries.insert(above, entry)
  @entries.truncate(capacity)
  above + 1
}

// Each entry keeps its place or moves down one, unless five others have a higher total or were
// already above it.
pub spec fn loses_only_the_outranked(before: Logbook, after: Logbook) -> Bool {
  every at in 0..before.entries.size {
    after.entries.get(at) == before.entries[at]
      or after.entries.get(at + 1) == before.entries[at]
      or (at == 4 and after.entries.size == 5 and every other in after.entries {
        other.total > before.entries[at].total or before.entries[..at].has(other)
      })
  }
}
