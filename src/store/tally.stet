// How many records the journal has to have. To the log, a journal that has lost its end looks like
// an interrupted write, so the number is kept in a file of its own. It's saved after the records
// are synced, and so may be too low but never too high. A ledger from an earlier build has none.
pub module

import io

// This sorts before the journal's files, so that a copy that goes by name takes it first.
pub const file_name = "acknowledged"

pub data Damaged {}

fn path_in(folder: Path) -> Path { "{folder}/{file_name}" }

internal fn exists(folder: Path) -> Bool { io.exists(path_in(folder)) }

internal fn load(folder: Path) -> Int {
  text = io.read_text(path_in(folder)) catch io.Error { reason: :missing, .. } { return 0 }
  text.trim().to_int() else fail Damaged {}
}

pub fn save(folder: Path, record_count: Int) {
  // main's claim about files lets this function off, so here's all that it may touch.
  claim never uses files except [io.save]
  claim before io.save(path, _) { path == path_in(folder) }

  io.save(path_in(folder), "{record_count}\n")
}
