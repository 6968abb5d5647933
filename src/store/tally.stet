// How many records the journal has to have. To the log, a journal that has lost its end looks like
// an interrupted write, so the number is kept in a file of its own. It's saved after the records
// are synced, and so may be too low but never too high. A ledger from an earlier build has none.
pub module

import error
import io

// This sorts before the journal's files, so that a copy that goes by name takes it first.
pub const file_name = "acknowledged"

internal fn exists(folder: Path) -> Bool { io.exists("{folder}/{file_name}") }

internal fn load(folder: Path) -> Int {
  text = io.read_text("{folder}/{file_name}") catch io.Error { reason: :missing, .. } { return 0 }
  text.trim().to_int() else fail error.other(
    "the file {file_name} is damaged: delete it, and the next event replaces it"
  )
}

pub fn save(folder: Path, record_count: Int) { io.save("{folder}/{file_name}", "{record_count}\n") }
