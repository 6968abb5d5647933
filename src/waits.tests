// Commands that have to wait for their turn at the ledger.
import io
import tasks
import server/scenarios { CommandResult, run_command }
import ./helpers { output_of, with_ledger }

table Change | arguments: Str {
  init       | "init"
  event      | "off-duty ann --at 2020-01-04T16:00Z"
  correction | "correct ann --add tie-up@2020-01-04T15:00Z --reason late"
  merge      | "merge bob cy --reason mistyped"
}

type Question = hours | next_call | history | events | corrections
type Delay = Int where 0 <= it <= 1000

// A call board, which starts after some milliseconds and then asks without a pause.
data Board { question: Question, delay: Delay }

// With no tally, a question syncs both of the journal's files, so on this disk it takes a second.
fn with_slow_questions(scene: fn()) {
  with_ledger(() => {
    _ = output_of("on-duty ann bob --at 2020-01-04T06:00Z")
    scenarios.remove_file("data/acknowledged")
    scenarios.set_disk_fault(:slow(500ms))
    scene()
  })
}

fn Board.ask_for(self, time: Duration) {
  end = Clock.monotonic() + time
  _ = tasks.sleep(Duration.from_ms(@delay))
  while Clock.monotonic() < end {
    _ = output_of("{@question.name.replace("_", "-")} ann")
    _ = tasks.sleep(10ms)
  }
}

fn time_taken(work: fn()) -> Duration {
  started = Clock.monotonic()
  work()
  Clock.monotonic() - started
}

test "a change waits only for the questions that had begun" (change: Change, boards: [Board; 4])
    with scenarios {
  var alone = 0s
  with_slow_questions(() => {
    alone = time_taken(() => { _ = output_of(change.arguments) })
  })

  with_slow_questions(() => {
    (taken, _) = tasks.all(
      () => {
        _ = tasks.sleep(2s)
        time_taken(() => { _ = output_of(change.arguments) })
      },
      () => tasks.map(boards, board => board.ask_for(alone + 6s)),
    )

    expect taken < alone + 1.5s
  })
}

// Otherwise it could answer from an event that's written, but that a failed sync then takes back.
test "a question waits while another clerk is recording" with scenarios {
  with_ledger(() => {
    _ = output_of("on-duty ann bob --at 2020-01-04T06:00Z")
    question = scenarios.main_host().run_function(() => {
      _lock = io.lock("data/")
      waiting = scenarios.start_command("next-call ann")
      expect waiting.wait_for_exit(10s) is none
      waiting
    })

    expect question.wait_for_exit(10s) == 0
  })
}

test "questions run side by side" with scenarios {
  with_slow_questions(() => {
    expect 1s <= time_taken(() => { _ = tasks.map_index(6, _ => output_of("next-call ann")) }) < 2s
  })
}

test "a change that's killed as it waits holds nobody up" with scenarios {
  with_slow_questions(() => {
    first = scenarios.start_command("next-call ann")
    change = scenarios.start_command(Change.event.arguments)
    expect change.wait_for_exit(500ms) is none
    change.signal(:kill)
    expect output_of("next-call ann") == "ANN is on a tour, and can't be called\n"
    expect first.exit_code() == 0
    _ = output_of(Change.event.arguments)
  })
}

// Holds the command up from 09:00 until another has had its turn, at 09:01.
fn run_overtaken(command: Str, by: Str) -> CommandResult {
  waiting = scenarios.main_host().run_function(() => {
    _lock = io.lock("data/")
    started = scenarios.start_command(command)
    expect started.wait_for_exit(1s) is none
    started.signal(:stop)
    started
  })

  scenarios.wait(1m)
  _ = output_of(by)
  waiting.signal(:cont)
  exit_code = waiting.wait_for_exit(10s) else panic("the command didn't get its turn")
  CommandResult { exit_code, stdout: waiting.stdout(), stderr: waiting.stderr() }
}

test "a merge that waits doesn't doubt an event that was recorded meanwhile" with scenarios {
  with_ledger(() => {
    _ = output_of("on-duty anne")
    result = run_overtaken("merge anne ann --reason x", by: "tie-up anne")
    expect (result.exit_code, result.stderr) == (0, "")

    // It's still listed with the time when its command was given.
    expect output_of("corrections ann") == """
      2027-03-01T09:00Z x
        added on-duty@2027-03-01T09:00Z
        added tie-up@2027-03-01T09:01Z

      """
  })
}

// Between them, these are all the ways in which a command compares a time with the clock.
test "a command that waits is answered as if it had been given at its turn" with scenarios {
  at = "2027-03-01T09:0{each(0..=2)}Z"
  command = each(
    "off-duty ann --at {at}",
    "correct ann --add off-duty@{at} --reason late",
    "merge bob cy --reason mistyped",
    "hours bob",
  )

  results = [true, false].map(does_wait => {
    var result = CommandResult {}
    other = "tie-up bob --at {at} --force"
    with_ledger(() => {
      _ = output_of("on-duty ann bob")
      if does_wait {
        result = run_overtaken(command, by: other)
      } else {
        scenarios.wait(1m)
        _ = output_of(other)
        result = run_command(command)
      }
    })

    result
  })

  expect results[0] == results[1]
}
