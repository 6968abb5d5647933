// The ledger's files. Every answer comes from the journal, and every run replays it. It's never
// replaced by a checkpoint, because the events themselves are the railroad's record.
pub module

part losses, replay_proof

import bytes { Bytes }
import error
import io
import hours/rest { Limits }
import server/wal
import ./ledgers { Change, Correction, Entry, Ledger, Merge, is_extended }
import ./tally
import ./turns

pub const log_name = "journal"
const log_files: List<Text> = ["{log_name}.0", "{log_name}.1"]

// The limits are the first record, so that a replay doesn't depend on anything outside the journal.
pub type Record = created(Limits) | entry(Entry) | correction(Correction) | merge(Merge)

pub Record is Bytes { is_saved = true }

pub type Problem =
  | no_ledger
  | other_limits(Limits)
  | missing_file
  | damaged
  | lost_records(found: Int, expected: Int)
  | no_room_to_recover
  | not_tallied(io.Error)  // The record is on disk all the same.

fn record_of(change: Change) -> Record {
  match change {
    :entry(entry) => :entry(entry)
    :correction(correction) => :correction(correction)
    :merge(merge) => :merge(merge)
  }
}

// Returns false if the record can't be read, or isn't one that could have been accepted here.
fn replay(edit ledger: Ledger?, saved: [u8]) -> Bool {
  // No record is skipped: it starts the ledger or makes its change, or else the replay is refused.
  claim match (bytes.try_decode<Record>(saved), old ledger) {
    (some(:created(limits)), none) =>
      result and ledger is some(after) and after.limits == limits and after.changes.is_empty()
    (some(:entry(entry)), some(before)) => result == before.accepts(entry)
      and if result {
        ledger is some(after) and is_extended(before, :entry(entry), after)
      }
    (some(:correction(correction)), some(before)) => result == before.accepts_correction(correction)
      and if result {
        ledger is some(after) and is_extended(before, :correction(correction), after)
      }
    (some(:merge(merge)), some(before)) => result == before.accepts_merge(merge)
      and if result {
        ledger is some(after) and is_extended(before, :merge(merge), after)
      }
    else => not result
  }

  record = bytes.try_decode<Record>(saved) else return false
  match record {
    :created(limits) => {
      if ledger is not none { return false }
      ledger = Ledger.new(limits)
    }
    :entry(entry) => {
      edit current = ledger else return false
      current.apply(entry) catch _ { return false }
    }
    :correction(correction) => {
      current = ledger.take() else return false
      ledger = current.corrected(correction) catch _ { return false }
    }
    :merge(merge) => {
      current = ledger.take() else return false
      ledger = current.merged(merge) catch _ { return false }
    }
  }

  true
}

// Opening a log that isn't there would create one, even in a folder that was named by mistake.
fn check_exists(folder: Path) {
  if not tally.exists(folder) and not log_files.any(name => io.exists("{folder}/{name}")) {
    fail Problem.no_ledger
  }
}

// There's a record for the limits, and one for each change.
fn record_count(ledger: Ledger) -> Int { 1 + ledger.change_count }

fn update_tally(folder: Path, ledger: Ledger) {
  tally.save(folder, record_count(ledger)) catch e { fail Problem.not_tallied(e) }
}

// After a crash, the records that were replayed aren't safe until the log has copied them.
fn open_log(folder: Path, edit ledger: Ledger?) -> wal.BlockingLog {
  claim if succeeds { last wal.BlockingLog.is_ok returned true }

  // Opening the log recovers it as if from a crash, which would make a loss permanent.
  check_files_against_tally(folder)
  log = wal.open_blocking(folder, log_name, saved => replay(edit ledger, saved))
  if not log.is_ok() { fail Problem.no_room_to_recover }

  // That was a separate read. The ledger comes from this one, and mustn't lower the tally if a bad
  // disk or a copy in progress has given it fewer records.
  check_replay_against_tally(folder, ledger)
  log
}

// Starts a ledger. It's safe to repeat with the same limits.
pub fn create(folder: Path, limits: Limits) {
  // The only record that this writes is the one that a replay takes these limits from.
  claim before wal.BlockingLog.append(_, saved) { saved == bytes.encode(Record.created(limits)) }
  claim if succeeds { wal.BlockingLog.append never failed }

  io.make_folders(folder)
  _lock = turns.wait_to_change(folder)
  var existing: Ledger? = none
  var log = open_log(folder, edit existing)
  match existing {
    none => log.append(bytes.encode(Record.created(limits)))
    some(ledger) => if ledger.limits != limits { fail Problem.other_limits(ledger.limits) }
  }

  update_tally(folder, take existing else Ledger.new(limits))
}

// Replays the journal without changing it.
pub fn load(folder: Path) -> Ledger {
  check_exists(folder)
  _lock = turns.wait_to_read(folder)
  var replayed: Ledger? = none
  wal.read(
    folder,
    log_name,
    saved => replay(edit replayed, saved),
  ) catch error.Error { cause: :missing, .. } {
    check_never_written(folder)
  }

  check_replay_against_tally(folder, replayed)
  ledger = take replayed else fail Problem.no_ledger

  // A run that was killed may have left a record that a power cut could still take back.
  if record_count(ledger) > tally.load(folder) {
    for name in log_files { io.sync("{folder}/{name}") }
  }

  ledger
}

// Returns the ledger with the change made, once that's safely on disk. The part of it that's new is
// first shown to one of the two functions, which can stop it by failing.
pub fn commit<E>(
  folder: Path,
  given: Change,
  approve_entry: fn(Ledger, Entry) fails E,
  approve_amendment: fn(Ledger, Correction, Ledger) fails E,
) -> Ledger {
  // A change is one record, so the log has it for everyone that it names or for nobody. Nothing is
  // written that a replay would refuse.
  claim wal.BlockingLog.append.calls.size <= 1
  claim before wal.BlockingLog.append(_, saved) {
    last make_if_approved(_, change) returned _ and saved == bytes.encode(record_of(change))
  }

  // It's acknowledged only once all that's new in it is on disk, and from the ledger that the next
  // replay will give: the one that was just replayed, with that part and nothing else.
  claim if succeeds {
    last Ledger.new_part(before, given) returned part
      and if part is some(change) {
        is_extended(before, change, result)
          and wal.BlockingLog.append(record: bytes.encode(record_of(change))) returned _
      } else {
        identical(result, before) and wal.BlockingLog.append never called
      }
  }

  // The tally covers all that's acknowledged, even a change that an interrupted run left.
  claim if succeeds { tally.save(record_count: 1 + result.changes.size) returned _ }

  check_exists(folder)
  _lock = turns.wait_to_change(folder)
  var replayed: Ledger? = none
  var log = open_log(folder, edit replayed)
  var ledger = take replayed else fail Problem.no_ledger

  if ledger.new_part(given) is some(change) {
    ledger = make_if_approved(ledger, change, approve_entry, approve_amendment)
    log.append(bytes.encode(record_of(change)))
  }

  update_tally(folder, ledger)
  ledger
}

// Nobody is asked to approve what the rules refuse. An entry is shown with just the ledger before
// it, which saves a copy. An amendment is shown as it's listed, between the ledgers before and
// after. For a merge, that's the right ID's addition.
fn make_if_approved<E>(
  take ledger: Ledger,
  change: Change,
  approve_entry: fn(Ledger, Entry) fails E,
  approve_amendment: fn(Ledger, Correction, Ledger) fails E,
) -> Ledger {
  claim if succeeds { is_extended(old ledger, change, result) }
  claim if succeeds {
    match change {
      :entry(entry) => (old ledger).accepts(entry)
      :correction(correction) => (old ledger).accepts_correction(correction)
      :merge(merge) => (old ledger).accepts_merge(merge)
    }
  }

  match change {
    :entry(entry) => {
      ledger.validate(entry)
      approve_entry(ledger, entry)
      ledger.apply(entry)
      ledger
    }
    :correction(correction) => {
      after = ledger.corrected(correction)
      approve_amendment(ledger, correction, after)
      after
    }
    :merge(merge) => {
      after = ledger.merged(merge)
      addition = after.just_listed(merge.right) else panic("the merge was just made")
      approve_amendment(ledger, addition, after)
      after
    }
  }
}
