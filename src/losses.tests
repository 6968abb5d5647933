// A ledger whose files were cut short, wiped or deleted, as by a bad copy or a bad disk.
import server/scenarios { run_command }
import ./main

const events: List<Text> = [
  "on-duty ann --at 2020-01-04T06:00Z",
  "off-duty ann --at 2020-01-04T19:00Z",
  "on-duty ann --at 2020-01-06T06:00Z",
]

fn with_ann_on_tour(scene: fn()) {
  scenarios.run(main.main, autostart: false, () => {
    expect run_command("init").exit_code == 0
    for event in events { expect run_command(event).exit_code == 0 }
    scene()
  })
}

fn contents(path: Str) -> List<u8> {
  scenarios.read_file_bytes(path) else panic("there's no such file")
}

// Cuts the journal in the middle of its last record.
fn lose_last_event() {
  saved = contents("data/journal.0")
  last_id = saved.find_last('A') else panic("ANN wasn't saved")
  scenarios.write_file("data/journal.0", saved[..last_id])
}

test "a journal that has lost an acknowledged event stops every command" with scenarios {
  with_ann_on_tour(() => {
    lose_last_event()
    for command in ["next-call ann", "on-duty cy", "init", "next-call ann"] {
      result = run_command(command)
      expect (result.exit_code, result.stdout) == (3, "")
      expect result.stderr.contains("the journal has lost")
    }
  })
}

test "a journal with a file missing isn't taken for no ledger" with scenarios {
  with_ann_on_tour(() => {
    scenarios.remove_file(each("data/journal.0", "data/journal.1"))
    result = run_command("next-call ann")
    expect result.exit_code == 3
    expect result.stderr.contains("one of the journal's two files is missing")
  })
}
