// Keeps the logbook in a JSON file. A file that's missing is an empty logbook.
import io
import json
import ./logbook { Logbook }

pub data Damaged { reason: Text }

pub fn load(path: Path) -> Logbook {
  saved = io.read(path) catch io.Error { reason: :missing, .. } { return Logbook {} }
  decode(saved)
}

// Every command that saves goes through here, and takes turns with any other run. Nothing is saved
// if `apply` fails or leaves entries that don't fit together. Returns what `apply` did.
pub fn change<E>(path: Path, apply: pure fn(edit Logbook) -> Text fails E) -> Text {
  // The file is read and replaced in one locked step, and isn't touched in any other way.
  claim io.update.calls.size <= 1
  claim never uses files except [io.update]

  var summary = ""
  io.update(path, contents => {
    var book = if contents is some(saved) { decode(saved) } else { Logbook {} }
    summary = apply(edit book)
    book.check()
    concat([json.pretty(json.encode(book)), "\n"])
  })

  summary
}

fn decode(saved: [u8]) -> Logbook {
  book = json.decode_saved<Logbook>(saved) catch e { fail Damaged { reason: "{e}" } }
  book.check() catch refusal { fail Damaged { reason: refusal.message() } }
  book
}
