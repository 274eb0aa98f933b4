// How the logbook ranks its entries, and what the screen says of it. logbook_file.tests saves it.
import system { FakeDisk, FakeLog }
import ./app { App }
import ./logbook_file
import ./players
import ./sailing { sail_out }
import ./samples { env_with_home, hungry_entry, logbook_path }
import ./screens { expect_all, key_line, press }

with Env = env_with_home(), Log = FakeLog.new(), Fs, Disk, FileInfo, FileControl = FakeDisk.new()

test "the highest total comes first, and the older wins a tie" {
  var book = Logbook.new()
  for (total, berg, place) in [(19, 2, 1), (54, 3, 1), (19, 9, 3), (23, 4, 2), (40, 5, 2)] {
    expect book.add(hungry_entry(total, u32(berg))) == place
  }

  expect book.add(hungry_entry(23, 6)) == 4
  expect book.add(hungry_entry(19, 7)) is none
  expect book.entries == [
    hungry_entry(54, 3),
    hungry_entry(40, 5),
    hungry_entry(23, 4),
    hungry_entry(23, 6),
    hungry_entry(19, 2),
  ]
}

// With few totals there are many ties.
type SmallTotal = Int where 0 <= it <= 4

test "the logbook is the top five of all that were added" (totals: List<SmallTotal>) {
  var book = Logbook.new(), all = List<Entry>()
  for age, total in totals {
    entry = hungry_entry(total, u32(age))
    all.push(entry)
    best = copy all.sorted_by(each => (-each.total, each.first_berg)).first_items(5)
    expect book.add(entry) == best.find(entry).map(at => at + 1)
    expect book.entries == best
  }
}

test "an expedition has an entry once it's over" {
  var trip = Expedition.new(9)
  trip.finish_leg(expedition.Leg { ending: :too_cold, points: 6 })
  expect entry_for(trip) is none
  trip.finish_leg(expedition.Leg { ending: :shore, points: 4 })
  expect entry_for(trip) == Entry { total: 10, first_berg: 9, legs: 2, outcome: :too_hungry }
}

test "the last card gives the place in the logbook, if there is one" {
  var app = App.new(2)
  for place in 1..=6 {
    _ = press(edit app, if place == 1 { "e" } else { "r" })
    sail_out(edit app, _ => :run(:right))
    line = if place <= 5 { "Number {place} in the logbook" } else { "No place in the logbook" }
    expect_all(press(edit app, ""), ["TOO HUNGRY TO GO ON", "Points by leg: 0 ", "Total 0 ", line])
  }
}

test "with junk in the logbook's file, an expedition can be played but not saved" {
  Fs.write_file(logbook_path, "junk")
  var app = App.new(2)
  expect press(edit app, "l").contains("The logbook can't be read.")
  _ = press(edit app, "le")
  sail_out(edit app, players.idle_move)
  expect_all(press(edit app, ""), [
    "TOO HUNGRY TO GO ON",
    "Points by leg: 0 ",
    "Total 0 ",
    "Couldn't save to the logbook",
  ])
  expect press(edit app, "l").contains("The logbook can't be read.")
  expect Fs.files.get(logbook_path) == "junk".bytes
}

test "a logbook of 65,536 bytes is sound, and one of a byte more is damaged" {
  (size, page, filing) = each(
    (65_536, "1.     19           2     3  TOO HUNGRY TO GO ON", "Number 2 in the logbook"),
    (65_537, "The logbook can't be read.", "Couldn't save to the logbook"),
  )
  padded = json.encode(Logbook { entries: [hungry_entry(19)] }).pad_end(size)
  Fs.write_file(logbook_path, padded)
  var app = App.new(2)
  expect press(edit app, "l").contains(page)

  _ = press(edit app, "le")
  sail_out(edit app, _ => :run(:right))
  expect_all(press(edit app, ""), ["Total 0 ", filing])
  expect (Fs.files.get(logbook_path) == padded.bytes) == (size > 65_536)
}

test "L opens the logbook on three cards, and then only L and Esc close it" {
  var app = App.new(2)
  _ = press(edit app, each("", "\r", "e"))
  sail_out(edit app, _ => :run(:right))
  (card, mode) = (press(edit app, ""), app.mode)
  expect card.contains(if mode is :title { "L for the logbook" } else { "L logbook   Q quit" })
  expect mode is not :over or key_line(card).contains("E expedition")

  opened = press(edit app, "l")
  expect_all(opened, [
    "LOGBOOK",
    if mode is :expedition_over { "TOO HUNGRY" } else { "It's empty" },
  ])
  expect key_line(opened) == "L or Esc close the logbook   Q quit"
  for key in ["\r", " ", "e", "r", "p", "x"] { expect press(edit app, key) == opened }
  expect press(edit app, each("l", "\x1b")) == card and app.mode == mode
}

test "L does nothing during a voyage" {
  var app = App.new(2)
  screen = press(edit app, each("\r", "\rp", "e", "ep"))
  expect press(edit app, "l") == screen
}

test "the logbook lists what's in the file when it's opened, and the longest entries fit" {
  var app = App.new(2)
  expect press(edit app, "l").contains("It's empty so far.")
  for entry in [
    Entry { total: 19, first_berg: 2, legs: 3, outcome: :too_hungry },
    Entry { total: 75, first_berg: 4294967295, legs: 5, outcome: :home },
    Entry { total: 23, first_berg: 9, legs: 2, outcome: :rescued_twice },
    Entry { total: 0, first_berg: 4294967295, legs: 1, outcome: :too_hungry },
    Entry { total: 19, first_berg: 0, legs: 3, outcome: :too_hungry },
  ] {
    _ = logbook_file.record(entry)
  }

  expect_all(press(edit app, "ll"), [
    "│      Total  First berg  Legs  Outcome              │",
    "│  1.     75  4294967295     5  HOME!                │",
    "│  2.     23           9     2  RESCUED TWICE        │",
    "│  3.     19           2     3  TOO HUNGRY TO GO ON  │",
    "│  4.     19           0     3  TOO HUNGRY TO GO ON  │",
    "│  5.      0  4294967295     1  TOO HUNGRY TO GO ON  │",
  ])
}
