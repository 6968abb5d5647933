// Builds ten years of a 100-person railroad's journal, and runs each kind of command on it.
import bytes
import error
import exec
import tasks
import hours/calendar { parse_time }
import hours/rest { Limits }
import hours/timesheets { Event, Kind }
import server/wal
import store/journal { Record }
import store/ledgers { Entry }
import store/members { Member }

const staff = 100
const tours_each = 2_500
const minutes_between_tours = 35 * 60

const tour: List<(Kind, Int)> = [
  (:on_duty, 0),
  (:tie_up, 660),
  (:transport_start, 690),
  (:transport_end, 750),
  (:off_duty, 760),
]

// This writes straight to the log, since a command for each event would take days.
fn fill_journal() {
  journal.create("data", Limits { tour: 720, month: 16_560, base_rest: 600 })
  first = parse_time("2010-01-01T00:00Z") else panic("not a time")
  var log = wal.open("data", journal.log_name, _ => true)
  log.disable_checkpoints()
  with wal.Wal = edit log {
    tasks.cancel_when(
      () => {
        for index in 0..tours_each {
          for number in 0..staff {
            member = Member.read("E{number}") else panic("not an ID")
            for (kind, offset) in tour {
              event = Event { kind, at: first + index * minutes_between_tours + offset }
              _ = wal.write(bytes.encode(Record.entry(Entry { crew: Set.of([member]), event })))
            }
          }
        }
      },
      () => wal.run_writer(_ => false, _ => true),
    )
  }
}

fn check_output(command: Command, expected: Str) {
  started = Clock.monotonic()
  output = exec.output(command, timeout: 60s)
  Console.print("{Clock.monotonic() - started}: {expected}")
  if not output.contains(expected) { fail error.other("expected {expected}, but got {output}") }
}

fn main() {
  fill_journal()
  program = Env.get("PROGRAM") else fail error.other("PROGRAM isn't set")
  check_output("{program} init", "The ledger is ready")
  check_output("{program} next-call e99", "E99 may next be called at 2019-12-25T08:20Z")
  check_output("{program} history e99", "2019-12-24T21:40Z   11h00m    0h40m   1h00m  10h40m")
  check_output("{program} on-duty e0 e99 --at 2020-01-01T00:00Z", "E99 went on duty")
  check_output("{program} hours e0 --at 2020-01-01T01:00Z", "E0 has 11h00m left")

  // This is the longest tour that the calendar still has room for.
  check_output("{program} off-duty e0 --at 9999-12-31T23:59Z --force", "after the year 9999")
  check_output("{program} history e0", "9999-12")
}
