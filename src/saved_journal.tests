// Journals that earlier builds wrote, with each kind of record. Offices keep theirs for years,
// so never make the files in golden/ again to get these tests to pass.
import server/scenarios { run_command }
import ./helpers { oldest_history, output_of, with_journal, with_oldest_journal }

test "an earlier build's journal gives the answers that it gave then" with scenarios {
  with_oldest_journal(() => {
    expect run_command("history ann").stdout == oldest_history
    expect run_command("next-call ann").stdout == "ANN may next be called at 2020-02-01T11:35Z\n"
    expect run_command("off-duty b.o_b-7 --at 2020-01-04T19:00Z").stdout == """
      B.O_B-7 went off duty at 2020-01-04T19:00Z
        on duty 11h00m, limbo 2h00m, rest 9h30m, next call 2020-01-05T04:30Z

      """
  })
}

test "a journal from before there were corrections can be corrected" with scenarios {
  with_oldest_journal(() => {
    expect output_of("corrections ann") == "ANN has no corrections\n"

    // The earlier tour now adds 35 minutes less to January's excess.
    edits = "--remove on-duty@2020-01-04T06:00Z --add on-duty@2020-01-04T06:35Z"
    expect run_command("correct ann {edits} --reason late").stdout
      == "ANN's record is corrected\n  ANN may next be called at 2020-02-01T11:00Z\n"
  })
}

test "a journal from before there were merges can have one" with scenarios {
  with_oldest_journal(() => {
    _ = output_of("merge ann anne --reason renamed")
    expect output_of("history anne") == oldest_history
  })
}

const corrected_records: [u8] = embed "golden/corrected/journal.0"
const corrected_spare: [u8] = embed "golden/corrected/journal.1"

test "an earlier build's corrections give the record that they gave then" with scenarios {
  with_journal(corrected_records, corrected_spare, () => {
    expect output_of("events ann")
      == "on-duty@2020-01-04T06:00Z\ntie-up@2020-01-04T19:25Z\noff-duty@2020-01-04T19:25Z\n"
    expect run_command("events anne").exit_code == 1
    expect output_of("corrections anne")
      == "2027-01-07T14:35Z mistyped ID\n  removed on-duty@2020-01-04T06:00Z\n"
  })
}

const merged_records: [u8] = embed "golden/merged/journal.0"
const merged_spare: [u8] = embed "golden/merged/journal.1"

// The journal doesn't list the events that were moved, so each build has to find the same ones.
test "an earlier build's merge gives the record that it gave then" with scenarios {
  with_journal(merged_records, merged_spare, () => {
    expect output_of("events ann")
      == "on-duty@2020-01-04T06:00Z\noff-duty@2020-01-04T19:25Z\non-duty@2020-01-06T06:00Z\n"
    expect run_command("events anne").exit_code == 1
    expect output_of("corrections anne") == """
      2027-01-07T15:26Z mistyped ID
        removed on-duty@2020-01-04T06:00Z
        removed off-duty@2020-01-04T19:25Z

      """
  })
}
