// Kills, power cuts, failing disks and clerks who work at the same time.
import server/scenarios { check_all_or_nothing, check_concurrent, run_command }
import ./helpers { with_machine, with_stopped_date }

const reads: List<Text> = [
  "history ann",
  "hours ann --at 2020-01-09T00:00Z",
  "hours bob --at 2020-01-09T00:00Z",
  "hours cy --at 2020-01-09T00:00Z",
  "events ann",
  "events bob",
  "corrections ann",
  "corrections bob",
  "corrections cy",
]

const late_start = "correct ann bob --remove on-duty@2020-01-04T06:00Z "
  + "--add on-duty@2020-01-04T07:00Z --reason late"

const mistyped_id = "merge bob cy --reason mistyped"

// A recovery may copy the journal from one file to the other, so it's compared by what `reads`
// show.
const journal_files: List<Text> = ["data/journal.0", "data/journal.1", "data/journal.torn"]

// A correction shows when it was made, and a fault can put off its second try to the next minute.
// With the date stopped, runs can still be compared exactly.
fn with_crew_on_duty(scene: fn()) {
  with_stopped_date(() => {
    expect run_command("init").exit_code == 0
    expect run_command("on-duty ann bob --at 2020-01-04T06:00Z").exit_code == 0
    scene()
  })
}

test "whatever fails, an event is recorded for the whole crew or for nobody" with scenarios {
  with_crew_on_duty(() => {
    check_all_or_nothing(
      "off-duty ann bob --at 2020-01-04T19:00Z",
      reads: reads,
      ignored_files: journal_files,
    )
  })
}

test "whatever fails, a correction is made whole and once, or not at all" with scenarios {
  with_crew_on_duty(() => {
    check_all_or_nothing(late_start, reads: reads, ignored_files: journal_files)
  })
}

test "whatever fails, a merge is made once for both IDs, or for neither" with scenarios {
  with_crew_on_duty(() => {
    check_all_or_nothing(mistyped_id, reads: reads, ignored_files: journal_files)
  })
}

test "an event whose acknowledgment is lost is kept, and can be repeated" with scenarios {
  with_crew_on_duty(() => {
    release = "off-duty ann --at 2020-01-04T19:00Z"
    command = scenarios.start_command(release, has_piped_output: true)
    command.close_output()
    expect command.wait_for_exit(10s) == 3
    expect command.stderr().contains("the command was carried out, but its output was lost")

    scenarios.power_loss()
    expect run_command("next-call ann").stdout == "ANN may next be called at 2020-01-05T06:00Z\n"
    expect run_command(release).exit_code == 0
  })
}

test "whatever fails, init can be run again" with scenarios {
  with_machine(() => {
    check_all_or_nothing("init", reads: ["next-call ann"], ignored_files: journal_files)
  })
}

table Concurrent | arguments: Str {
  init           | "init"
  tie_up         | "tie-up ann --at 2020-01-04T17:00Z"
  release        | "off-duty ann bob --at 2020-01-04T19:00Z"
  other_crew     | "on-duty cy --at 2020-01-04T08:00Z"
  correction     | late_start
  rival          | "correct bob --remove on-duty@2020-01-04T06:00Z --reason absent"
  merge          | mistyped_id
  question       | "next-call ann"
}

test "two commands at once act as if one ran after the other" (
  first: Concurrent,
  second: Concurrent,
) with scenarios {
  set_time_limit(180s)
  with_crew_on_duty(() => check_concurrent(first.arguments, second.arguments, reads: reads))
}
