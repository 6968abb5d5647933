// Merging a mistyped ID into the right one, through the real main on a simulated machine.
import server/scenarios { run_command }
import ./helpers { advice, output_of, refusal, with_ledger }

fn work(crew: Str, from: Str, until: Str) {
  _ = output_of("on-duty {crew} --at 2027-{from}Z --force")
  _ = output_of("off-duty {crew} --at 2027-{until}Z --force")
}

test "a first tour under a wrong ID, and then another that cuts its rest short" with scenarios {
  with_ledger(() => {
    work("ann3", "01-04T06:00", "01-04T19:25")

    // The second is a repeat.
    for _ in 0..2 {
      expect output_of("merge ann3 ann --reason 'mistyped ID'") == """
        ANN3's record is corrected
          ANN3 isn't in the ledger
        ANN's record is corrected
          ANN may next be called at 2027-01-05T06:50Z
          ANN is new to the ledger

        """
    }

    _ = output_of("on-duty anne --at 2027-01-05T06:00Z")
    again = "merge anne ann --reason 'mistyped again'"
    expect run_command(again)
      == refusal("ANN is resting until 2027-01-05T06:50Z at on-duty@2027-01-05T06:00Z {advice}")
    for command in ["{again} --force", again] {
      expect output_of(command) == """
        ANNE's record is corrected
          ANNE isn't in the ledger
        ANN's record is corrected
          ANN is on a tour, and can't be called

        """
    }

    expect output_of("events ann")
      == "on-duty@2027-01-04T06:00Z\noff-duty@2027-01-04T19:25Z\non-duty@2027-01-05T06:00Z\n"
  })
}

test "corrections lists a merge for both IDs, once, and keeps earlier ones apart" with scenarios {
  with_ledger(() => {
    work("anne", "01-04T06:00", "01-04T16:00")
    _ = output_of("correct anne --add tie-up@2027-01-04T15:00Z --reason late")
    for _ in 0..2 {
      scenarios.wait(1h)
      _ = output_of("merge anne ann --reason 'mistyped ID'")
    }

    listed = """
      2027-03-01T10:00Z mistyped ID
        added on-duty@2027-01-04T06:00Z
        added tie-up@2027-01-04T15:00Z
        added off-duty@2027-01-04T16:00Z

      """
    expect output_of("corrections ann") == listed
    expect output_of("corrections anne")
      == "2027-03-01T09:00Z late\n  added tie-up@2027-01-04T15:00Z\n"
        + listed.replace("added", "removed")
  })
}

test "the wrong ID is then unknown, and new to whatever next gives it events" with scenarios {
  with_ledger(() => {
    work("anne", "01-04T06:00", "01-04T16:00")
    _ = output_of("merge anne ann --reason slip")
    for command in ["events anne", "merge anne ann --reason other", "merge anne cy --reason slip"] {
      expect run_command(command) == refusal("ANNE isn't in the ledger")
    }

    expect output_of(each("on-duty anne", "merge ann anne --reason slip"))
      .ends_with("  ANNE is new to the ledger\n")
  })
}

test "the same merge is a new one once either ID has had an event" with scenarios {
  with_ledger(() => {
    merge = "merge anne ann --reason slip"
    work("anne", "01-04T06:00", "01-04T16:00")
    _ = output_of(merge)
    work("anne", "01-02T06:00", "01-02T16:00")
    expect output_of(merge).ends_with("  ANN may next be called at 2027-01-05T02:00Z\n")
    expect output_of("events ann").lines().size == 4

    _ = output_of("on-duty ann")
    expect run_command(merge) == refusal("ANNE isn't in the ledger")
  })
}

test "a merge of tours that overlap can't be forced, and changes neither ID" with scenarios {
  with_ledger(() => {
    start = each("01-04T06:00", "01-04T12:00", "01-04T15:59")
    work("ann", "01-04T06:00", "01-04T16:00")
    work("anne", start, "01-04T16:00")
    reads = ["events ann", "events anne", "corrections ann", "corrections anne"]
    before = reads.map(question => output_of(question))
    expect run_command("merge anne ann --reason slip {each("", "--force")}") == refusal(
      "on-duty@2027-{start}Z wouldn't fit: ANN is on duty, so the next event is tie-up or off-duty"
    )

    expect reads.map(question => output_of(question)) == before
  })
}

test "nor can a merge of IDs that have the same event, though their tours only touch"
    with scenarios {
  with_ledger(() => {
    work("ann", "01-04T06:00", "01-04T16:00")
    work("anne", "01-04T16:00", "01-04T16:00")
    expect run_command("merge anne ann --reason slip {each("", "--force")}")
      == refusal("off-duty@2027-01-04T16:00Z wouldn't fit: ANN already has that event")
    expect output_of("events anne") == "on-duty@2027-01-04T16:00Z\noff-duty@2027-01-04T16:00Z\n"
  })
}

test "a ride that starts and ends in one minute is merged, and then a tour in its last"
    with scenarios {
  with_ledger(() => {
    _ = output_of("on-duty dee --at 2026-12-01T06:00Z")
    _ = output_of(
      "correct dee --add tie-up@2026-12-01T16:00Z --add transport-start@2026-12-01T16:10Z "
        + "--reason 'reported late'"
    )

    _ = output_of("transport-end dee --at 2026-12-01T16:10Z")
    _ = output_of("off-duty dee --at 2026-12-01T16:20Z")
    _ = output_of("on-duty di --at 2026-12-01T16:20Z")
    expect output_of("merge dee di --reason 'mistyped ID' --force") == """
      DEE's record is corrected
        DEE isn't in the ledger
      DI's record is corrected
        DI is on a tour, and can't be called

      """
    expect output_of("events di") == """
      on-duty@2026-12-01T06:00Z
      tie-up@2026-12-01T16:00Z
      transport-start@2026-12-01T16:10Z
      transport-end@2026-12-01T16:10Z
      off-duty@2026-12-01T16:20Z
      on-duty@2026-12-01T16:20Z

      """

    // The listing has a correction's order.
    expect output_of("corrections di").contains(
      "  added transport-end@2026-12-01T16:10Z\n  added transport-start@2026-12-01T16:10Z\n"
    )
  })
}

test "a tour that starts in the minute of the other ID's release needs only --force"
    with scenarios {
  with_ledger(() => {
    (first, second) = each(("ann", "anne"), ("anne", "ann"))
    work(first, "01-04T06:00", "01-04T16:00")
    _ = output_of("on-duty {second} --at 2027-01-04T16:00Z")
    expect run_command("merge anne ann --reason x")
      == refusal("ANN is resting until 2027-01-05T02:00Z at on-duty@2027-01-04T16:00Z {advice}")

    _ = output_of("merge anne ann --reason x --force")
    expect output_of("events ann")
      == "on-duty@2027-01-04T06:00Z\noff-duty@2027-01-04T16:00Z\non-duty@2027-01-04T16:00Z\n"
  })
}

test "what was forced under the wrong ID is doubted again, but not what the right one had"
    with scenarios {
  with_ledger(() => {
    if each(true, false) { work("ann", "01-01T06:00", "01-03T06:00") }
    work("anne", "02-27T06:00", "03-01T09:01")
    release = "off-duty@2027-03-01T09:01Z"
    expect run_command("merge anne ann --reason slip") == refusal(
      "ANN's {release} is in the future, since it's now 2027-03-01T09:00Z; "
        + "ANN's tour would be 51h01m long at {release} {advice}"
    )
  })
}

test "a merged tour's rest puts the right ID's next tour in doubt" with scenarios {
  with_ledger(() => {
    work("anne", "01-04T06:00", "01-04T16:00")
    work("ann", "01-05T01:59", "01-05T09:00")
    expect run_command("merge anne ann --reason slip")
      == refusal("ANN is resting until 2027-01-05T02:00Z at on-duty@2027-01-05T01:59Z {advice}")
  })
}

test "a wrong merge is a wrong command line" with scenarios {
  with_ledger(() => {
    work("anne", "01-04T06:00", "01-04T16:00")
    for arguments in [
      "anne anne --reason slip",
      "anne ANNE --reason slip --force",
      "anne --reason slip",
      "anne ann bob --reason slip",
      "anne 'a n' --reason slip",
      "anne ann",
      "anne ann --reason ' '",
      "anne ann --reason 'a\nb'",
      "anne ann --reason one --reason two",
    ] {
      expect run_command("merge {arguments}").exit_code == 2
    }
  })
}
