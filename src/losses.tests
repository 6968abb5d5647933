// A ledger whose files were damaged, cut short, wiped or deleted, as by a bad copy or disk.
import file_details
import io
import server/scenarios { run_command }
import ./helpers { oldest_history, oldest_records, with_ledger, with_oldest_journal }

const events: List<Text> = [
  "on-duty ann --at 2020-01-04T06:00Z",
  "off-duty ann --at 2020-01-04T19:00Z",
  "on-duty ann --at 2020-01-06T06:00Z",
]

fn with_ann_on_tour(scene: fn()) {
  with_ledger(() => {
    for event in events { expect run_command(event).exit_code == 0 }
    scene()
  })
}

fn contents(path: Str) -> List<u8> {
  scenarios.read_file_bytes(path) else panic("there's no such file")
}

// A recovery moves the records to the other file.
fn records_file() -> Text {
  if contents("data/journal.0").contains("ANN") { "data/journal.0" } else { "data/journal.1" }
}

// Cuts the journal in the middle of its last record.
fn lose_last_event() {
  path = records_file()
  saved = contents(path)
  last_id = saved.find_last('A') else panic("ANN wasn't saved")
  scenarios.write_file(path, saved[..last_id])
}

test "a journal that has lost an acknowledged event stops every command" with scenarios {
  with_ann_on_tour(() => {
    lose_last_event()
    for command in ["next-call ann", "on-duty cy", "init", "next-call ann"] {
      result = run_command(command)
      expect (result.exit_code, result.stdout) == (3, "")
      expect result.stderr.contains("the journal has lost")
    }
  })
}

test "so does one that has lost an acknowledged correction" with scenarios {
  with_ann_on_tour(() => {
    removal = "correct ann --remove on-duty@2020-01-06T06:00Z --reason slip"
    expect run_command(removal).exit_code == 0
    lose_last_event()
    result = run_command(each("events ann", "corrections ann", removal))
    expect result.exit_code == 3 and result.stderr.contains("has 4 of 5")
  })
}

test "so does one that has lost an acknowledged merge" with scenarios {
  with_ann_on_tour(() => {
    merge = "merge ann anne --reason slip"
    expect run_command(merge).exit_code == 0
    lose_last_event()
    result = run_command(each("events ann", "events anne", merge))
    expect result.exit_code == 3 and result.stderr.contains("has 4 of 5")
  })
}

test "putting back a cut file mends the ledger, though a command was tried on it" with scenarios {
  with_ann_on_tour(() => {
    path = records_file()
    whole = contents(path)
    lose_last_event()
    result = run_command("tie-up ann --at 2020-01-06T07:00Z")
    expect result.exit_code == 3 and result.stderr.contains("has 3 of 4")

    scenarios.write_file(path, whole)
    expect run_command("next-call ann").stdout == "ANN is on a tour, and can't be called\n"
  })
}

test "a journal with a file missing isn't taken for no ledger" with scenarios {
  with_ann_on_tour(() => {
    scenarios.remove_file(each("data/journal.0", "data/journal.1"))
    result = run_command("next-call ann")
    expect result.exit_code == 3
    expect result.stderr.contains("one of the journal's two files is missing")
  })
}

test "a damaged record is reported, and never skipped" with scenarios {
  with_ledger(() => {
    expect run_command("on-duty ann bob --at 2020-01-04T06:00Z").exit_code == 0
    var saved = contents("data/journal.0")
    saved[saved.find_bytes("BOB") else panic("BOB wasn't saved")] = 'R'
    scenarios.write_file("data/journal.0", saved)
    for command in ["next-call ann", "on-duty cy", "init"] {
      result = run_command(command)
      expect result.exit_code == 3 and result.stderr.contains("damaged")
    }

    expect scenarios.read_file_bytes("data/journal.0") == saved
  })
}

type Harm = cut_from | wiped_from | bit_flipped

fn harmed(take saved: List<u8>, harm: Harm, at: Int) -> List<u8> {
  match harm {
    :cut_from => saved.truncate(at)
    :wiped_from => for edit byte in saved[at..] { byte = 0 }
    :bit_flipped => saved[at] ^= 1
  }

  saved
}

// A question either answers as it would have, or fails without saying that there's no ledger. Nor
// does recording, or starting again, get it to answer differently.
fn check_whole_or_stopped() {
  for command in ["next-call ann", "on-duty cy", "init"] {
    expect not run_command(command).stderr.contains("no ledger")
    result = run_command("next-call ann")
    expect result.exit_code == 3 or result.stdout == "ANN is on a tour, and can't be called\n"
  }
}

test "no harm to a file makes the ledger forget an acknowledged event" with scenarios {
  run_as_written()  // This does its own damage, and the shorter tests here get stet's.
  with_ann_on_tour(() => {
    scenarios.power_loss()  // This loses the log's own mark that the last record was synced.
    path = each("data/journal.0", "data/journal.1")
    saved = contents(path)
    used = saved.find_last_where(byte => byte != 0) else panic("the file is blank")
    scenarios.write_file(path, harmed(saved, each(Harm.all), each(0..=used)))
    check_whole_or_stopped()
  })
}

test "nor does losing either file, or both" with scenarios {
  with_ann_on_tour(() => {
    for path in each("journal.0", "journal.1", "journal.0 journal.1").words() {
      if each(true, false) {
        scenarios.remove_file("data/{path}")
      } else {
        scenarios.write_file("data/{path}", "")
      }
    }

    check_whole_or_stopped()
  })
}

// What a bad copy does to one of the journal's files. A position wraps around the bytes in use.
type Fate = kept | removed | harmed(Harm, at: u8)

fn Fate.befall(self, path: Str) {
  saved = contents(path)
  used = saved.find_last_where(byte => byte != 0) else panic("the file is blank")
  match self {
    :kept => {}
    :removed => scenarios.remove_file(path)
    :harmed(harm, at) => scenarios.write_file(path, harmed(saved, harm, Int(at) % (used + 1)))
  }
}

fn ledger_files() -> List<(Text, List<u8>)> {
  names = scenarios.main_host().run_function(() => {
    io.list_names("data") catch _ { panic("there's no ledger") }
  })

  names.map(name => (name, contents("data/{name}")))
}

const each_kind_of_command: List<Text> = [
  "next-call ann",
  "tie-up ann --at 2020-01-06T07:00Z",
  "correct ann --remove on-duty@2020-01-06T06:00Z --reason slip",
  "merge ann anne --reason slip",
  "init",
]

fn check_left_alone_if_stopped(fates: [Fate; 2], has_lost_power: Bool) {
  with_ann_on_tour(() => {
    if has_lost_power { scenarios.power_loss() }
    for index, fate in fates { fate.befall("data/journal.{index}") }
    for command in each_kind_of_command {
      before = ledger_files()
      if run_command(command).exit_code == 3 { expect ledger_files() == before }
    }
  })
}

test "a command that's stopped by harm to the journal leaves every file as it was" (
  fates: [Fate; 2],
  has_lost_power: Bool,
) with scenarios {
  check_left_alone_if_stopped(fates, has_lost_power)
}

// Drawn fates needn't include these. A copy that goes by name and stops short has no second file.
test "so does one on a copy that stopped short" with scenarios {
  first: Fate = each(:removed, :harmed(:cut_from, 0), :harmed(:cut_from, 100))
  check_left_alone_if_stopped([first, each(:kept, :removed, :harmed(:cut_from, 0))], false)
}

test "deleting the tally accepts a loss, and the next event starts a new one" with scenarios {
  with_ann_on_tour(() => {
    lose_last_event()
    expect run_command("next-call ann").stderr.contains("has 3 of 4")
    scenarios.remove_file("data/acknowledged")
    expect run_command("next-call ann").stdout == "ANN may next be called at 2020-01-05T06:00Z\n"
    expect run_command(events[2]).exit_code == 0
    lose_last_event()
    expect run_command("next-call ann").exit_code == 3
  })
}

test "an event replaces a missing spare, whichever file that is" with scenarios {
  with_ann_on_tour(() => {
    spare = each("data/journal.0", "data/journal.1")
    if records_file() == spare {
      lose_last_event()
      scenarios.remove_file("data/acknowledged")
      expect run_command(events[2]).exit_code == 0
    }

    scenarios.remove_file(spare)
    expect run_command("on-duty cy").exit_code == 0
    expect run_command("next-call ann").stdout == "ANN is on a tour, and can't be called\n"
  })
}

test "a tally that can't be read is reported" with scenarios {
  with_ann_on_tour(() => {
    scenarios.write_file("data/acknowledged", each("", "four\n"))
    result = run_command(each("next-call ann", "on-duty cy"))
    expect result.exit_code == 3 and result.stderr.contains("acknowledged is damaged")
  })
}

test "a tally that can't be saved leaves the event recorded, and says so" with scenarios {
  with_ann_on_tour(() => {
    release = "off-duty ann --at 2020-01-06T08:00Z"
    scenarios.main_host().run_function(() => file_details.chmod("data/acknowledged", 0o400))
    result = run_command(release)
    expect result.exit_code == 3 and result.stderr.contains("carried out, but should be repeated")
    expect run_command("next-call ann").stdout == "ANN may next be called at 2020-01-06T18:00Z\n"

    scenarios.main_host().run_function(() => file_details.chmod("data/acknowledged", 0o600))
    expect run_command(release).exit_code == 0
    expect scenarios.read_file("data/acknowledged") == "5\n"
  })
}

// The rest use the oldest journal in golden/, which has no tally.
test "a flipped bit anywhere in the records is reported, and the file is left alone"
    with scenarios {
  with_oldest_journal(() => {
    last_id = oldest_records.find_last('A') else panic("ANN wasn't saved")
    for at in 0..last_id + "ANN".size {
      var damaged = copy oldest_records
      damaged[at] ^= 1
      scenarios.write_file("data/journal.0", damaged)
      for command in ["next-call ann", "on-duty cy"] {
        result = run_command(command)
        expect result.exit_code == 3 and result.stderr.contains("damaged")
      }

      expect scenarios.read_file_bytes("data/journal.0") == damaged
    }
  })
}

test "a ledger whose records were deleted never starts again empty" with scenarios {
  with_oldest_journal(() => {
    scenarios.remove_file("data/journal.0")
    for command in ["next-call ann", "on-duty ann", "init", "on-duty ann", "next-call ann"] {
      expect run_command(command).exit_code == 3
    }
  })
}

test "a ledger whose spare file was deleted loses nothing" with scenarios {
  with_oldest_journal(() => {
    scenarios.remove_file("data/journal.1")
    expect run_command("on-duty cy").exit_code == 0
    expect run_command("history ann").stdout == oldest_history
  })
}
