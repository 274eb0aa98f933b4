// Keeps the logbook between runs. This is all that the game does with files.
import file_details
import io
import json
import settings
import ./logbook { Entry, Logbook }

// Another game's save takes far less than this, unless that game is suspended or stuck.
const time_to_wait = 2s

// Five entries take under 500 bytes, so a file that's larger than this isn't worth reading.
const max_bytes = 65_536

// What became of an expedition's entry. Places count from 1.
pub type Filing = placed(Int) | unplaced | unsaved

// An empty or relative XDG_STATE_HOME is ignored, as the XDG standard asks.
fn folder() -> Path {
  if settings.path("XDG_STATE_HOME/stay-on-the-iceberg") is some(chosen)
      and chosen.display().starts_with("/") {
    return chosen
  }

  settings.path("HOME/.local/state/stay-on-the-iceberg")
    else fail settings.invalid("HOME", "it isn't set")
}

fn decode(contents: [u8]?) -> Logbook {
  json.decode_saved<Logbook>(contents else return Logbook.new())
}

// Returns none if the logbook is damaged or can't be read.
pub fn read() -> Logbook? {
  claim never uses files except [files.read]

  {
    // `io.read` would wait forever on a named pipe, with the screen frozen.
    file = file_details.open_regular_file(
      "{folder()}/logbook.json"
    ) catch io.Error { reason: :missing, .. } {
      return Logbook.new()
    }

    decode(file.read_all(max_bytes))
  } catch _ {
    none
  }
}

pub fn record(entry: Entry) -> Filing {
  // A signal that comes just as an expedition ends mustn't cancel its save.
  as_cleanup(() => add_to_file(folder(), entry)) catch _ { :unsaved }
}

// The entry is added to what's in the file at this moment, while other games wait their turn. The
// file is then replaced in one step, so a kill leaves the old logbook or the new one.
fn add_to_file(folder: Path, entry: Entry) -> Filing {
  if not io.exists(folder) { io.make_private_folders(folder) }

  var filing = Filing.unplaced
  io.update("{folder}/logbook.json", max_bytes, time_to_wait, contents => {
    var book = decode(contents)
    filing = if book.add(entry) is some(place) { :placed(place) } else { :unplaced }
    "{json.encode(book)}\n".into_bytes()
  })

  filing
}
