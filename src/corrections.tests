// Correcting a record, through the real main on a simulated machine.
import server/scenarios { run_command }
import ./helpers { advice, output_of, refusal, with_ledger, with_machine }

fn with_finished_tour(scene: fn()) {
  with_ledger(() => {
    _ = output_of("on-duty ann bob --at 2027-01-04T06:00Z")
    _ = output_of("off-duty ann bob --at 2027-01-04T16:00Z")
    scene()
  })
}

const wrong_release = "--remove off-duty@2027-01-04T16:00Z"

test "a tie-up and a ride that are reported late, and a mistyped ID" with scenarios {
  with_finished_tour(() => {
    _ = output_of("on-duty ann anne --at 2027-01-05T03:00Z")
    late = "correct ann bob {wrong_release} --add off-duty@2027-01-04T19:25Z "
      + "--add transport-end@2027-01-04T13:25-06:00 --add tie-up@2027-01-04T17:00Z "
      + "--add transport-start@2027-01-04T18:10Z --reason 'tie-up and ride reported late'"
    expect run_command(late)
      == refusal("ANN is resting until 2027-01-05T06:50Z at on-duty@2027-01-05T03:00Z {advice}")

    // The second is a repeat.
    for command in ["{late} --force", late] {
      expect output_of(command) == """
        ANN's record is corrected
          ANN is on a tour, and can't be called
        BOB's record is corrected
          BOB may next be called at 2027-01-05T06:50Z

        """
    }

    expect output_of("correct anne --remove on-duty@2027-01-05T03:00Z --reason 'mistyped ID'")
      == "ANNE's record is corrected\n  ANNE isn't in the ledger\n"
    expect output_of("events ann") == """
      on-duty@2027-01-04T06:00Z
      tie-up@2027-01-04T17:00Z
      transport-start@2027-01-04T18:10Z
      transport-end@2027-01-04T19:25Z
      off-duty@2027-01-04T19:25Z
      on-duty@2027-01-05T03:00Z

      """
  })
}

test "an added tour is checked against an older rest that outlasts the latest" with scenarios {
  with_machine(() => {
    expect run_command("init --tour-limit 10h --base-rest 8h").stdout
      == "The ledger is ready, with tour limit 10h00m, month limit 276h00m, base rest 8h00m\n"
    expect output_of("on-duty eve --at 2026-11-30T08:00-06:00")
      == "EVE went on duty at 2026-11-30T14:00Z\n  EVE is new to the ledger\n"
    expect output_of("tie-up eve --at 2026-11-30T23:30Z") == "EVE tied up at 2026-11-30T23:30Z\n"
    expect output_of(
      "correct eve --add transport-start@2026-12-01T03:00Z --add transport-end@2026-12-01T05:30Z "
        + "--add off-duty@2026-12-01T06:00Z --add on-duty@2026-12-01T07:00Z "
        + "--add off-duty@2026-12-01T08:00Z --reason late --force"
    ) == "EVE's record is corrected\n  EVE may next be called at 2026-12-01T20:00Z\n"

    // The second tour's own rest ended at 16:00.
    expect run_command("correct eve --add on-duty@2026-12-01T18:00Z --reason late")
      == refusal("EVE is resting until 2026-12-01T20:00Z at on-duty@2026-12-01T18:00Z {advice}")
    expect output_of("next-call eve") == "EVE may next be called at 2026-12-01T20:00Z\n"
    expect output_of("history eve") == """
      went on duty       released           on duty  waiting  riding    rest
      2026-11-30T14:00Z  2026-12-01T06:00Z    9h30m    4h00m   2h30m  14h00m
      2026-12-01T07:00Z  2026-12-01T08:00Z    1h00m    0h00m   0h00m   8h00m

      month    on duty  limbo  combined
      2026-11    9h30m  0h30m    10h00m
      2026-12    1h00m  6h00m     7h00m

      """
  })
}

test "removing the last release reopens the tour" with scenarios {
  with_finished_tour(() => {
    expect output_of("correct ann {wrong_release} --reason early")
      == "ANN's record is corrected\n  ANN is on a tour, and can't be called\n"
    expect output_of("off-duty ann --at 2027-01-04T15:00Z").contains("on duty 9h00m")
    expect output_of("next-call bob") == "BOB may next be called at 2027-01-05T02:00Z\n"
  })
}

test "someone with no events left is unknown, and then new" with scenarios {
  with_finished_tour(() => {
    removal = "correct ann {wrong_release} --remove on-duty@2027-01-04T06:00Z --reason absent"
    expect output_of(removal) == output_of(removal)
    for command in [
      "hours ann",
      "next-call ann",
      "history ann",
      "events ann",
      "correct ann --add on-duty@2027-01-04T06:00Z --reason present",
    ] {
      expect run_command(command) == refusal("ANN isn't in the ledger")
    }

    expect output_of("corrections ann") == """
      2027-03-01T09:00Z absent
        removed on-duty@2027-01-04T06:00Z
        removed off-duty@2027-01-04T16:00Z

      """
    expect output_of("on-duty ann --at 2027-01-03T06:00Z").contains("ANN is new to the ledger")
  })
}

test "a correction that doesn't fit one member can't be forced, and changes nobody" with scenarios {
  with_finished_tour(() => {
    _ = output_of("on-duty bob --at 2027-01-05T03:00Z")
    before = output_of("events ann")
    options = "--reason slip {each("", "--force")}"
    expect run_command("correct ann cy {wrong_release} {options}")
      == refusal("CY isn't in the ledger")
    expect run_command("correct bob ann --remove on-duty@2027-01-05T03:00Z {options}")
      == refusal("ANN has no on-duty@2027-01-05T03:00Z to remove")
    expect run_command("correct ann bob {wrong_release} --add off-duty@2030-01-01T00:00Z {options}")
      == refusal(
        "on-duty@2027-01-05T03:00Z wouldn't fit: BOB is on duty, so the next event is tie-up or off-duty"
      )

    expect output_of("events ann") == before
    expect output_of("events bob") == "{before}on-duty@2027-01-05T03:00Z\n"
  })
}

test "the refusal lists every doubt, for every member" with scenarios {
  with_finished_tour(() => {
    release = "off-duty@2027-03-01T09:01Z"
    doubts = ["ANN", "BOB"].flat_map(id => [
      "{id}'s {release} is in the future, since it's now 2027-03-01T09:00Z",
      "{id}'s tour would be 1347h01m long at {release}",
    ])
    expect run_command("correct ann bob {wrong_release} --add {release} --reason slip")
      == refusal("{doubts.join("; ")} {advice}")
  })
}

test "corrections lists each with its time and reason, and its events in order" with scenarios {
  with_finished_tour(() => {
    _ = output_of(
      "correct ann --add transport-start@2027-01-04T15:00Z --add transport-end@2027-01-04T15:00Z "
        + "--add transport-start@2027-01-04T14:00Z --add tie-up@2027-01-04T08:00-06:00 "
        + "{wrong_release} --reason 'still in Zoë’s van'"
    )

    scenarios.wait(1h)
    _ = output_of("correct ann --add transport-end@2027-01-04T17:00Z --reason arrived")
    expect output_of("corrections ann") == """
      2027-03-01T09:00Z still in Zoë’s van
        removed off-duty@2027-01-04T16:00Z
        added tie-up@2027-01-04T14:00Z
        added transport-start@2027-01-04T14:00Z
        added transport-end@2027-01-04T15:00Z
        added transport-start@2027-01-04T15:00Z
      2027-03-01T10:00Z arrived
        added transport-end@2027-01-04T17:00Z

      """
    expect output_of("corrections bob") == "BOB has no corrections\n"
  })
}

test "a repeat isn't recorded twice, though it's new for the rest of the crew" with scenarios {
  with_finished_tour(() => {
    _ = output_of("correct ann {wrong_release} --add off-duty@2027-01-04T17:00Z --reason slip")
    first = output_of("corrections ann")
    scenarios.wait(1h)
    again = "correct bob ann --reason slip --add off-duty@2027-01-04T11:00-06:00 {wrong_release}"
    expect output_of(again) == output_of("{again} --force")
    expect output_of("corrections ann") == first
    expect output_of("corrections bob") == first.replace("03-01T09:00Z", "03-01T10:00Z")

    _ = output_of("on-duty ann")
    expect run_command(again) == refusal("ANN has no off-duty@2027-01-04T16:00Z to remove")
  })
}

test "a wrong correction is a wrong command line" with scenarios {
  with_finished_tour(() => {
    for options in [
      "--reason slip",
      "{wrong_release}",
      "{wrong_release} {wrong_release} --reason slip",
      "{wrong_release} --add off-duty@2027-01-04T10:00-06:00 --reason slip",
      "--add tie-up@2027-01-04T15:00Z --add tie-up@2027-01-04T15:00Z --reason slip",
      "--add tie_up@2027-01-04T15:00Z --reason slip",
      "--add tie-up@2027-01-04T15:00 --reason slip",
      "--add tie-up --reason slip",
      "{wrong_release} --reason ''",
      "{wrong_release} --reason ' \u{a0}'",
      "{wrong_release} --reason 'one\n  removed on-duty@2027-01-04T06:00Z'",
      "{wrong_release} --reason 'a\tb'",
      "{wrong_release} --reason 'a\u{9b}b'",
      "{wrong_release} --reason one --reason two",
    ] {
      expect run_command("correct ann {options}").exit_code == 2
    }
  })
}
