// Journals that earlier builds wrote, with each kind of record. Offices keep theirs for years,
// so never make the files in golden/ again to get these tests to pass.
import server/scenarios { run_command }
import ./helpers { output_of }
import ./main

// All of the records are in the first file, and the second is the log's spare.
const records: [u8] = embed "golden/journal.0"
const spare: [u8] = embed "golden/journal.1"

const history = """
  went on duty       released           on duty  waiting  riding    rest
  2020-01-04T06:00Z  2020-01-04T18:35Z   11h00m    0h25m   1h10m   9h05m
  2020-01-31T14:00Z  2020-02-01T01:00Z   11h00m    0h00m   0h00m  10h35m

  month    on duty  limbo  combined
  2020-01   21h00m  1h35m    22h35m
  2020-02    1h00m  0h00m     1h00m

  """

fn with_saved_journal(scene: fn()) {
  scenarios.run(main.main, autostart: false, () => {
    scenarios.write_file("data/journal.0", records)
    scenarios.write_file("data/journal.1", spare)
    scene()
  })
}

test "an earlier build's journal gives the answers that it gave then" with scenarios {
  with_saved_journal(() => {
    expect run_command("history ann").stdout == history
    expect run_command("next-call ann").stdout == "ANN may next be called at 2020-02-01T11:35Z\n"
    expect run_command("off-duty b.o_b-7 --at 2020-01-04T19:00Z").stdout == """
      B.O_B-7 went off duty at 2020-01-04T19:00Z
        on duty 11h00m, limbo 2h00m, rest 9h30m, next call 2020-01-05T04:30Z

      """
  })
}

test "a journal from before there were corrections can be corrected" with scenarios {
  with_saved_journal(() => {
    expect output_of("corrections ann") == "ANN has no corrections\n"

    // The earlier tour now adds 35 minutes less to January's excess.
    edits = "--remove on-duty@2020-01-04T06:00Z --add on-duty@2020-01-04T06:35Z"
    expect run_command("correct ann {edits} --reason late").stdout
      == "ANN's record is corrected\n  ANN may next be called at 2020-02-01T11:00Z\n"
  })
}

test "a journal from before there were merges can have one" with scenarios {
  with_saved_journal(() => {
    _ = output_of("merge ann anne --reason renamed")
    expect output_of("history anne") == history
  })
}

const corrected_records: [u8] = embed "golden/corrected/journal.0"
const corrected_spare: [u8] = embed "golden/corrected/journal.1"

test "an earlier build's corrections give the record that they gave then" with scenarios {
  scenarios.run(main.main, autostart: false, () => {
    scenarios.write_file("data/journal.0", corrected_records)
    scenarios.write_file("data/journal.1", corrected_spare)
    expect output_of("events ann")
      == "on-duty@2020-01-04T06:00Z\ntie-up@2020-01-04T19:25Z\noff-duty@2020-01-04T19:25Z\n"
    expect run_command("events anne").exit_code == 1
    expect output_of("corrections anne")
      == "2027-01-07T14:35Z mistyped ID\n  removed on-duty@2020-01-04T06:00Z\n"
  })
}

const merged_records: [u8] = embed "golden/merged/journal.0"
const merged_spare: [u8] = embed "golden/merged/journal.1"

// The journal doesn't list the events that were moved, so each build has to find the same ones.
test "an earlier build's merge gives the record that it gave then" with scenarios {
  scenarios.run(main.main, autostart: false, () => {
    scenarios.write_file("data/journal.0", merged_records)
    scenarios.write_file("data/journal.1", merged_spare)
    expect output_of("events ann")
      == "on-duty@2020-01-04T06:00Z\noff-duty@2020-01-04T19:25Z\non-duty@2020-01-06T06:00Z\n"
    expect run_command("events anne").exit_code == 1
    expect output_of("corrections anne") == """
      2027-01-07T15:26Z mistyped ID
        removed on-duty@2020-01-04T06:00Z
        removed off-duty@2020-01-04T19:25Z

      """
  })
}

test "a flipped bit anywhere in the records is reported, and the file is left alone"
    with scenarios {
  with_saved_journal(() => {
    last_id = records.find_last('A') else panic("ANN wasn't saved")
    for at in 0..last_id + "ANN".size {
      var damaged = copy records
      damaged[at] ^= 1
      scenarios.write_file("data/journal.0", damaged)
      for command in ["next-call ann", "on-duty cy"] {
        result = run_command(command)
        expect result.exit_code == 3 and result.stderr.contains("damaged")
      }

      expect scenarios.read_file_bytes("data/journal.0") == damaged
    }
  })
}

test "a ledger whose records were deleted never starts again empty" with scenarios {
  with_saved_journal(() => {
    scenarios.remove_file("data/journal.0")
    for command in ["next-call ann", "on-duty ann", "init", "on-duty ann", "next-call ann"] {
      expect run_command(command).exit_code == 3
    }
  })
}

test "a ledger whose spare file was deleted loses nothing" with scenarios {
  with_saved_journal(() => {
    scenarios.remove_file("data/journal.1")
    expect run_command("on-duty cy").exit_code == 0
    expect run_command("history ann").stdout == history
  })
}
