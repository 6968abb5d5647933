// The checks that the journal still has every acknowledged record. Each leaves the files alone.
part of journal

fn check_count(found: Int, expected: Int) {
  claim succeeds == (found >= expected)

  if found < expected { fail Problem.lost_records(found, expected) }
}

fn check_replay_against_tally(folder: Path, replayed: Ledger?) {
  found = if replayed is some(ledger) { record_count(ledger) } else { 0 }
  check_count(found, expected: tally.load(folder))
}

// Counts the records without opening the log.
fn check_files_against_tally(folder: Path) {
  expected = tally.load(folder)
  if expected == 0 { return }

  first: Path = "{folder}/{log_files[0]}"
  second: Path = "{folder}/{log_files[1]}"
  found = match (io.exists(first), io.exists(second)) {
    (true, true) => count_records(folder)
    (true, false) => count_with_stand_in(folder, missing: second, other: first)
    (false, true) => count_with_stand_in(folder, missing: first, other: second)
    (false, false) => 0
  }

  check_count(found, expected)
}

fn count_records(folder: Path) -> Int {
  var count = 0
  wal.read(folder, log_name, _ => {
    count += 1
    true
  }) catch error.Error { cause: :damaged, .. } {
    fail Problem.damaged
  }

  count
}

// The log can't be read with a file missing, so an empty one stands in for it meanwhile.
fn count_with_stand_in(folder: Path, missing: Path, other: Path) -> Int {
  // main's claim about files lets this function off, so here's all that it may touch.
  claim never uses files except [files.read, io.create_new, io.remove]
  claim before io.remove(path, _) { io.create_new(path: path) returned _ }
  claim after io.create_new(path, _) returned _ { io.remove(path: path) called }

  _ = io.create_new(missing, replacing: other)
  count = count_records(folder) catch e {
    io.remove(missing)
    fail e
  }

  io.remove(missing)
  count
}

// A missing file is no loss if a crash stopped `create` before it had made both, since nothing was
// then written to either.
fn check_never_written(folder: Path) {
  if log_files.any(name => io.stat("{folder}/{name}") is some(file) and file.size > 0) {
    fail Problem.missing_file
  }
}
