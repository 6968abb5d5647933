// Builds ten years of a 100-person railroad's journal, and runs each kind of command on it. Then it
// gives as many events to one member, which is the worst case for a correction or a merge.
import bytes
import error
import exec
import system { Setting }
import tasks
import hours/calendar { parse_time }
import hours/edits { Edits }
import hours/rest { Limits }
import hours/timesheets { Event, Kind }
import server/wal
import store/journal { Record }
import store/ledgers { Correction, Entry, Merge }
import store/members { Member }

const tour_count = 250_000
const correction_count = 5_000
const merge_count = 5_000
const minutes_between_tours = 35 * 60

const tour: List<(Kind, Int)> = [
  (:on_duty, 0),
  (:tie_up, 660),
  (:transport_start, 690),
  (:transport_end, 750),
  (:off_duty, 760),
]

fn event_in(tour_index: Int, kind: Kind, offset: Int) -> Event {
  first = parse_time("2010-01-01T00:00Z") else panic("not a time")
  Event { kind, at: first + tour_index * minutes_between_tours + offset }
}

fn id_of(number: Int) -> Member { Member.read("E{number}") else panic("not an ID") }

fn crew_of(number: Int) -> Set<Member> { Set.of([id_of(number)]) }

fn write_tour(number: Int, tour_index: Int) {
  for (kind, offset) in tour {
    entry = Entry { crew: crew_of(number), event: event_in(tour_index, kind, offset) }
    _ = wal.write(bytes.encode(Record.entry(entry)))
  }
}

fn write_records(staff: Int) {
  for index in 0..tour_count / staff {
    for number in 0..staff { write_tour(number, index) }
  }

  // Each takes the ride out of one of the oldest tours, and moves its tie-up.
  for count in 0..correction_count {
    events = tour.map(((kind, offset)) => event_in(count / staff, kind, offset))
    correction = Correction {
      crew: crew_of(count % staff),
      edits: Edits.new(events[1..4], [event_in(count / staff, :tie_up, 700)]),
      reason: "no ride",
      made_at: events[4].at,
    }

    _ = wal.write(bytes.encode(Record.correction(correction)))
  }

  // Each brings a tour that's older than all the rest, from an ID of its own.
  for count in 0..merge_count {
    write_tour(staff + count, -1 - count / staff)
    merge = Merge {
      wrong: id_of(staff + count),
      right: id_of(count % staff),
      reason: "mistyped",
      made_at: event_in(0, :on_duty, 0).at,
    }

    _ = wal.write(bytes.encode(Record.merge(merge)))
  }
}

// This writes straight to the log, since a command for each event would take days.
fn fill_journal(folder: Path, staff: Int) {
  journal.create(folder, Limits { tour: 720, month: 16_560, base_rest: 600 })
  var log = wal.open(folder, journal.log_name, _ => true)
  log.disable_checkpoints()
  with wal.Wal = edit log {
    tasks.cancel_when(() => write_records(staff), () => wal.run_writer(_ => false, _ => true))
  }
}

fn check_output(command: Command, expected: Str) {
  started = Clock.monotonic()
  output = exec.output(command, timeout: 60s)
  Console.print("{Clock.monotonic() - started}: {expected}")
  if not output.contains(expected) { fail error.other("expected {expected}, but got {output}") }
}

// Asks without a pause, as a call board would, until it's canceled or a question fails.
fn run_call_board(program: Setting) {
  _ = tasks.map_index(6, number => {
    loop { _ = exec.output("{program} next-call e{number}") }
  }) catch e {
    if not tasks.is_canceled() { Log.line("a question failed: {e}") }
  }
}

fn check_changes_among_questions(program: Setting) {
  _ = tasks.sleep(1s)
  check_output("{program} on-duty w1 --at 2020-01-07T06:00Z", "W1 went on duty")
  _ = tasks.sleep(1s)
  check_output("{program} correct w1 --add tie-up@2020-01-07T07:00Z --reason late", "W1's record")
  _ = tasks.sleep(1s)
  check_output("{program} merge w1 w2 --reason slip", "W2 is new")
}

fn main() {
  fill_journal("data", staff: 100)
  program = Env.get("PROGRAM") else fail error.other("PROGRAM isn't set")
  check_output("{program} init", "The ledger is ready")
  check_output("{program} next-call e99", "E99 may next be called at 2019-12-25T08:20Z")
  check_output("{program} history e99", "2019-12-24T21:40Z   11h00m    0h40m   1h00m  10h40m")
  check_output("{program} on-duty e0 e99 --at 2020-01-01T00:00Z", "E99 went on duty")
  check_output("{program} hours e0 --at 2020-01-01T01:00Z", "E0 has 11h00m left")
  check_output("{program} events e99", "tie-up@2010-01-01T11:40Z\noff-duty@2010-01-01T12:40Z")
  check_output("{program} corrections e99", "2010-01-01T12:40Z no ride")
  check_output(
    "{program} correct e98 e99 --remove tie-up@2010-01-01T11:40Z --reason none",
    "E98 may next be called at 2019-12-25T08:20Z",
  )

  check_output("{program} merge e97 new --reason renamed", "NEW may next be called at 2019-12-25")
  tasks.cancel_when(() => check_changes_among_questions(program), () => run_call_board(program))

  // This is the longest tour that the calendar still has room for.
  check_output("{program} off-duty e0 --at 9999-12-31T23:59Z --force", "after the year 9999")
  check_output("{program} history e0", "9999-12")

  fill_journal("data/one", staff: 1)
  check_output(
    "{program} --data data/one correct e0 --remove tie-up@2010-01-01T11:40Z --reason none",
    "E0 may next be called at 3008-",
  )

  check_output("{program} --data data/one history e0", "2010-01-01T12:40Z   12h40m    0h00m")
  check_output("{program} --data data/one events e0", "off-duty@3008-")
  check_output("{program} --data data/one corrections e0", " none\n  removed tie-up@2010-01-01")

  // Most of these events are in the future. The second is a repeat, which replays the first.
  check_output("{program} --data data/one merge e0 new --reason renamed --force", "NEW is new")
  check_output("{program} --data data/one merge e0 new --reason renamed", "NEW is new")
  check_output("{program} --data data/one on-duty typo --at 1980-01-01T00:00Z", "TYPO is new")
  check_output("{program} --data data/one off-duty typo --at 1980-01-01T08:00Z", "on duty 8h00m")
  check_output("{program} --data data/one merge typo new --reason slip", "called at 3008-")
  check_output("{program} --data data/one history new", "2010-01-01T12:40Z   12h40m    0h00m")
  check_output("{program} --data data/one corrections e0", "removed off-duty@3008-")
}
