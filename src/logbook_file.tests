// Saving the logbook and reading it back. logbook_scenarios.tests does that with whole games.
import file_details
import sim
import system { FakeDisk, FakeLog }
import tasks
import ./samples { env_with_home, hungry_entry, logbook_path }

with Env = env_with_home(), Log = FakeLog.new(), Fs, Disk, FileInfo, FileControl = FakeDisk.new()

fn totals() -> List<Int> {
  (read() else panic("it can't be read")).entries.map(entry => Int(entry.total))
}

// Later versions have to read this too.
const sample = `{"entries":[{"total":19,"first_berg":2,"legs":3,"outcome":"too_hungry"}]}`

test "a missing logbook is an empty one, and reading it makes nothing" {
  expect totals().is_empty() and Fs.changes_tried == 0
}

test "an entry is saved in the home folder, and read back" {
  expect record(hungry_entry(19)) == :placed(1)
  expect io.read_text(logbook_path) == "{sample}\n" and read()?.entries == [hungry_entry(19)]
}

test "XDG_STATE_HOME is honored, unless it's empty or relative" {
  (chosen, file) = each(
    ("/state", "/state/stay-on-the-iceberg/logbook.json"),
    ("", logbook_path),
    ("state", logbook_path),
  )
  Env.vars["XDG_STATE_HOME"] = chosen
  expect record(hungry_entry(19)) == :placed(1) and totals() == [19]
  expect Fs.files.keys() == [file]
}

test "with no home, the logbook can't be read or saved" {
  Env.vars = Map()
  expect read() is none and record(hungry_entry(19)) == :unsaved and Fs.changes_tried == 0
}

test "a sixth entry pushes the lowest out, or gets no place" {
  for (total, berg) in [(54, 1), (40, 1), (23, 1), (19, 2), (19, 9)] {
    _ = record(hungry_entry(total, u32(berg)))
  }

  expect record(hungry_entry(23, 5)) == :placed(4) and record(hungry_entry(19, 6)) == :unplaced
  expect read()?.entries == [
    hungry_entry(54, 1),
    hungry_entry(40, 1),
    hungry_entry(23, 1),
    hungry_entry(23, 5),
    hungry_entry(19, 2),
  ]
}

fn file_with(totals: [Int]) -> Text {
  entry = sample.trim_prefix(`{"entries":[`).trim_suffix("]}")
  `{"entries":[` + totals.map(total => entry.replace("19", "{total}")).join(",") + "]}"
}

test "a damaged logbook can't be read, and is left untouched" {
  Fs.write_file(logbook_path, file_with([5, 4, 3, 2, 1]))
  expect totals() == [5, 4, 3, 2, 1]

  junk: Text = each<Text>(
    "junk",
    "",
    "\{}",
    sample[..40],
    sample.replace("19", "76"),
    sample.replace("19", "-1"),
    sample.replace(":3", ":6"),
    sample.replace("too_hungry", "eaten"),
    sample.replace(`"legs"`, `"new_field":1,"legs"`),
    file_with([1, 2]),
    file_with([6, 5, 4, 3, 2, 1]),
    "x".repeat(100_000),
  )
  Fs.write_file(logbook_path, junk)
  expect read() is none and record(hungry_entry(54)) == :unsaved
  expect io.read_text(logbook_path) == junk and Fs.files.size == 1
}

type Obstacle = unreadable | read_only | read_only_folder | full_disk

test "a logbook that can't be read or written is left untouched" {
  Fs.write_file(logbook_path, sample)
  obstacle = each(Obstacle.all)
  match obstacle {
    :unreadable => file_details.chmod(logbook_path, 0o200)
    :read_only => file_details.chmod(logbook_path, 0o400)
    :read_only_folder => file_details.chmod(folder(), 0o500)
    :full_disk => Fs.free_bytes = 0
  }

  expect record(hungry_entry(54)) == :unsaved and Fs.files.get(logbook_path) == sample.bytes
  expect (read() is none) == (obstacle is :unreadable)
}

test "a power cut at any point of a save leaves the old logbook or the new one" {
  for total in [50, 40, 30, 20, 10] { _ = record(hungry_entry(total)) }
  Disk.power_loss_after = each(0..12)
  filing = record(hungry_entry(35))
  Disk.restart(each(0..10))
  expect totals() == [50, 40, 35, 30, 20]
    or (filing == :unsaved and totals() == [50, 40, 30, 20, 10])
}

test "games that save at once all get their entries in, once each" {
  filings = simulate(only: [], () => tasks.map_index(3, at => record(hungry_entry(10 + at))))
  expect filings.all(filing => filing is :placed(_)) and totals() == [12, 11, 10]
}

test "a named pipe in the logbook's place doesn't hold the game up" {
  io.make_folders(folder())
  file_details.make_pipe(logbook_path, 0o600)
  expect read() is none and record(hungry_entry(54)) == :unsaved
}

test "whatever fails while two games save, only the outranked are lost, and none is doubled" {
  for total in [50, 40, 20, 10] { _ = record(hungry_entry(total)) }
  filings = simulate(() => tasks.map_index(2, at => record(hungry_entry(30 + at))))

  // A save that failed at its very last step may still have been made.
  added = [31, 30].filter(total => totals().has(total))
  expect totals() == ([50, 40] + added + [20, 10]).first_items(5)
  for at, filing in filings { expect filing == :unsaved or added.has(30 + at) }
}

test "a save goes through though its task has been told to stop" {
  filing = tasks.limit_waits(1ms, () => {
    _ = tasks.sleep(1s)
    record(hungry_entry(19))
  })

  expect filing == :placed(1) and totals() == [19]
}
