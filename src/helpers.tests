// Every test that runs the real main starts its simulated machine here.
import server/scenarios { CommandResult, run_command }
import ./main

pub fn with_machine(scene: fn()) { scenarios.run(main.main, autostart: false, scene) }

// `limits` has any options for `init`.
pub fn with_ledger(limits: Str = "", scene: fn()) {
  with_machine(() => {
    expect run_command("init {limits}").exit_code == 0
    scene()
  })
}

type StoppedDate {}

StoppedDate is Clock {
  fn now(self) -> Moment { Moment.from_seconds(1_800_000_000) }
  forward monotonic, monotonic_micros
}

fn main_at_stopped_date() -> u8 {
  with Clock = StoppedDate {} { main.main() }
}

pub fn with_stopped_date(scene: fn()) {
  scenarios.run(main_at_stopped_date, autostart: false, scene)
}

// All of the records are in the first file, and the second is the log's spare.
pub fn with_journal(records: [u8], spare: [u8], scene: fn()) {
  with_machine(() => {
    scenarios.write_file("data/journal.0", records)
    scenarios.write_file("data/journal.1", spare)
    scene()
  })
}

// The oldest journal in golden/, and what `history ann` printed for it then.
pub const oldest_records: [u8] = embed "golden/journal.0"
const oldest_spare: [u8] = embed "golden/journal.1"

pub const oldest_history = """
  went on duty       released           on duty  waiting  riding    rest
  2020-01-04T06:00Z  2020-01-04T18:35Z   11h00m    0h25m   1h10m   9h05m
  2020-01-31T14:00Z  2020-02-01T01:00Z   11h00m    0h00m   0h00m  10h35m

  month    on duty  limbo  combined
  2020-01   21h00m  1h35m    22h35m
  2020-02    1h00m  0h00m     1h00m

  """

pub fn with_oldest_journal(scene: fn()) { with_journal(oldest_records, oldest_spare, scene) }

// Returns what a command prints, and fails the test unless it succeeds quietly.
pub fn output_of(command: Str) -> Text {
  result = run_command(command)
  expect (result.exit_code, result.stderr) == (0, "")
  result.stdout
}

pub fn refusal(message: Str) -> CommandResult {
  CommandResult { exit_code: 1, stderr: "tieup: {message}\n" }
}

pub const advice = "(use --force to record it anyway)"
