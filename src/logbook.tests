import ./samples { hungry_entry }

test "the highest total comes first, and the older wins a tie" {
  var book = Logbook.new()
  for (total, berg, place) in [(19, 2, 1), (54, 3, 1), (19, 9, 3), (23, 4, 2), (40, 5, 2)] {
    expect book.add(hungry_entry(total, u32(berg))) == place
  }

  expect book.add(hungry_entry(23, 6)) == 4
  expect book.add(hungry_entry(19, 7)) is none
  expect book.entries == [
    hungry_entry(54, 3),
    hungry_entry(40, 5),
    hungry_entry(23, 4),
    hungry_entry(23, 6),
    hungry_entry(19, 2),
  ]
}

// With few totals there are many ties.
type SmallTotal = Int where 0 <= it <= 4

test "the logbook is the top five of all that were added" (totals: List<SmallTotal>) {
  var book = Logbook.new(), all = List<Entry>()
  for age, total in totals {
    entry = hungry_entry(total, u32(age))
    all.push(entry)
    best = copy all.sorted_by(each => (-each.total, each.first_berg)).first_items(5)
    expect book.add(entry) == best.find(entry).map(at => at + 1)
    expect book.entries == best
  }
}

test "an expedition has an entry once it's over" {
  var trip = Expedition.new(9)
  trip.finish_leg(expedition.Leg { ending: :too_cold, points: 6 })
  expect entry_for(trip) is none
  trip.finish_leg(expedition.Leg { ending: :shore, points: 4 })
  expect entry_for(trip) == Entry { total: 10, first_berg: 9, legs: 2, outcome: :too_hungry }
}
