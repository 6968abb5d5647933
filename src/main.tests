// These tests run the real main on a simulated machine.
import server/scenarios { CommandResult, run_command }
import ./helpers { advice, output_of, refusal, with_ledger, with_machine }

test "a tour that ends in limbo past the limit" with scenarios {
  with_ledger(() => {
    expect output_of("on-duty ann Bob ANN --at 2020-01-04T00:00-06:00") == """
      ANN went on duty at 2020-01-04T06:00Z
        ANN is new to the ledger
      BOB went on duty at 2020-01-04T06:00Z
        BOB is new to the ledger

      """
    expect output_of("tie-up ann --at 2020-01-04T17:30Z") == "ANN tied up at 2020-01-04T17:30Z\n"
    expect output_of("transport-start ann --at 2020-01-04T18:10Z")
      == "ANN started transport at 2020-01-04T18:10Z\n"
    expect output_of("transport-end ann --at 2020-01-04T19:20Z")
      == "ANN ended transport at 2020-01-04T19:20Z\n"
    expect output_of("off-duty ann --at 2020-01-04T19:25Z") == """
      ANN went off duty at 2020-01-04T19:25Z
        on duty 11h30m, limbo 1h55m, rest 11h25m, next call 2020-01-05T06:50Z

      """
  })
}

test "a refusal says why" with scenarios {
  with_ledger(() => {
    _ = output_of("on-duty ann --at 2020-01-04T06:00Z")
    expect run_command("tie-up ann --at 2020-01-04T05:59Z")
      == refusal("ANN already has a later event, at 2020-01-04T06:00Z")
    expect run_command("on-duty bob ann --at 2020-01-04T07:00Z")
      == refusal("ANN is on duty, so the next event is tie-up or off-duty")
    expect run_command("tie-up bob --at 2020-01-04T08:00Z") == refusal("BOB isn't on duty")
  })
}

test "a repeated command is acknowledged again" with scenarios {
  with_ledger(() => {
    _ = output_of("on-duty ann --at 2020-01-04T06:00Z")
    release = "off-duty ann --at 2020-01-04T08:00Z"
    expect output_of(release) == output_of(release)
  })
}

test "a member's first event says that they're new, and so does its repeat" with scenarios {
  with_ledger(() => {
    _ = output_of("on-duty ann --at 2026-12-30T06:00Z")
    _ = output_of("off-duty ann --at 2026-12-30T16:00Z")
    for _ in 0..2 {
      expect output_of("on-duty anne ann --at 2026-12-31T20:00Z") == """
        ANNE went on duty at 2026-12-31T20:00Z
          ANNE is new to the ledger
        ANN went on duty at 2026-12-31T20:00Z

        """
    }

    // A second tour isn't a first event, even in the same minute.
    _ = output_of("off-duty anne --at 2026-12-31T20:00Z")
    expect output_of("on-duty anne --at 2026-12-31T20:00Z --force")
      == "ANNE went on duty at 2026-12-31T20:00Z\n"
  })
}

test "a command that's repeated after another in the same minute needs --force" with scenarios {
  with_ledger(() => {
    _ = output_of("on-duty ann --at 2020-01-04T06:00Z")
    _ = output_of("tie-up ann --at 2020-01-04T16:00Z")
    _ = output_of("transport-start ann --at 2020-01-04T16:10Z")

    // She changes vehicles.
    arrival = "transport-end ann --at 2020-01-04T17:00Z"
    _ = output_of(arrival)
    _ = output_of("transport-start ann --at 2020-01-04T17:00Z")
    expect run_command(arrival)
      == refusal("ANN already has this event, earlier in the same minute {advice}")

    question = "hours ann --at 2020-01-04T17:30Z"
    expect output_of(question).contains("is in transport")
    _ = output_of("{arrival} --force")
    expect output_of(question).contains("is tied up and waiting")
  })
}

test "init sets the limits once" with scenarios {
  with_machine(() => {
    limits = "tour limit 8h30m, month limit 100h00m, base rest 8h00m"
    expect run_command("init --tour-limit 8h30m --month-limit 100h --base-rest 8h").stdout
      == "The ledger is ready, with {limits}\n"
    expect run_command("init") == refusal("the ledger already exists, with {limits}")
  })
}

test "a mistyped folder doesn't become a ledger" with scenarios {
  with_ledger(() => {
    command = each("on-duty ann", "merge eve eva --reason slip")
    expect run_command("--data elsewhere {command}") == CommandResult {
      exit_code: 3,
      stderr: "tieup: there's no ledger there: check --data, or start one with init\n",
    }
  })
}

test "a folder whose path ends in /. can be started and used" with scenarios {
  with_machine(() => {
    expect run_command("--data data/. init").stdout
      == "The ledger is ready, with tour limit 12h00m, month limit 276h00m, base rest 10h00m\n"
    expect output_of("--data data/. on-duty dee --at 2026-12-01T06:00Z")
      == "DEE went on duty at 2026-12-01T06:00Z\n  DEE is new to the ledger\n"
    expect output_of("{each("", "--data data/.")} events dee") == "on-duty@2026-12-01T06:00Z\n"
  })
}

test "every command takes any spelling of a folder for that folder" with scenarios {
  start = each("", "./", "/here/")
  spelling = "{start}office{each("", "/", "/.")}{each("", "/", "/.")}"
  with_machine(() => {
    expect run_command("--data {spelling} next-call ann").stderr.contains("there's no ledger")
    expect run_command("--data {spelling} init").exit_code == 0
    for change in [
      "on-duty anne --at 2020-01-04T06:00Z",
      "correct anne --add off-duty@2020-01-04T16:00Z --reason late",
      "merge anne ann --reason mistyped",
    ] {
      _ = output_of("--data {spelling} {change}")
    }

    for question in ["hours", "next-call", "history", "events", "corrections"] {
      expect output_of("--data {spelling} {question} ann")
        == output_of("--data office {question} ann")
    }
  })
}

test "a wrong command line exits with 2" with scenarios {
  with_ledger(() => {
    for command in [
      "on-duty",
      "on-duty a/b",
      "on-duty ann --at 2020-01-04T06:00",
      "init --base-rest 10",
      "init --tour-limit 90s",
      "init --month-limit 99999999h",
    ] {
      expect run_command(command).exit_code == 2
    }
  })
}

test "hours and next-call follow a crew member through a tour and its rest" with scenarios {
  with_ledger(() => {
    _ = output_of("on-duty ann --at 2020-01-04T06:00Z")
    _ = output_of("tie-up ann --at 2020-01-04T16:00Z")
    expect output_of("next-call ann") == "ANN is on a tour, and can't be called\n"
    expect output_of("hours ann --at 2020-01-04T16:45Z") == """
      ANN has 1h15m left at 2020-01-04T16:45Z, and is tied up and waiting
                 on duty  limbo     left
      this tour   10h00m  0h45m    1h15m
      2020-01     10h00m  0h45m  265h15m

      """

    _ = output_of("off-duty ann --at 2020-01-04T19:00Z")
    expect output_of("next-call ann") == "ANN may next be called at 2020-01-05T06:00Z\n"
    expect output_of("hours ann --at 2020-01-05T05:59Z") == """
      ANN has 12h00m left at 2020-01-05T05:59Z, and is resting until 2020-01-05T06:00Z
                 on duty  limbo     left
      next tour    0h00m  0h00m   12h00m
      2020-01     10h00m  3h00m  263h00m

      """
    expect output_of("hours ann --at 2020-01-05T06:00Z").contains("and is rested\n")
  })
}

test "the time left goes on past midnight at the end of a month" with scenarios {
  with_ledger(() => {
    for day in 1..=23 {
      date = "2026-12-{day.zero_pad(2)}"
      _ = output_of("on-duty ann --at {date}T06:00Z")
      _ = output_of("off-duty ann --at {date}T{if day < 23 { "18:00" } else { "14:10" }}Z")
    }

    expect output_of("hours ann --at 2026-12-31T21:00Z") == """
      ANN has 12h00m left at 2026-12-31T21:00Z, and is rested
                 on duty  limbo    left
      next tour    0h00m  0h00m  12h00m
      2026-12    272h10m  0h00m   3h50m

      """

    // December's unused time lasts exactly until midnight from 20:10.
    expect output_of("hours ann --at 2026-12-31T20:09Z").starts_with("ANN has 3h50m left")
    expect output_of("hours ann --at 2026-12-31T20:10Z").starts_with("ANN has 12h00m left")

    _ = output_of("on-duty ann --at 2026-12-31T21:00Z")
    expect output_of("hours ann --at 2026-12-31T23:59Z").starts_with("ANN has 9h01m left")
    expect output_of("hours ann --at 2027-01-01T00:00Z").starts_with("ANN has 9h00m left")
  })
}

test "history lists the finished tours and the months" with scenarios {
  with_ledger(() => {
    _ = output_of("on-duty ann --at 2020-01-31T12:00Z")
    expect output_of("history ann") == "ANN hasn't finished a tour\n"
    _ = output_of("tie-up ann --at 2020-01-31T23:00Z")
    _ = output_of("transport-start ann --at 2020-01-31T23:20Z")
    _ = output_of("transport-end ann --at 2020-02-01T00:30Z")
    _ = output_of("off-duty ann --at 2020-02-01T00:30Z")
    expect output_of("history ann") == """
      went on duty       released           on duty  waiting  riding    rest
      2020-01-31T12:00Z  2020-02-01T00:30Z   11h00m    0h20m   1h10m  10h30m

      month    on duty  limbo  combined
      2020-01   11h00m  1h00m    12h00m
      2020-02    0h00m  0h30m     0h30m

      """
  })
}

test "history shows each rest with the monthly excess that there was at its release"
    with scenarios {
  with_ledger("--month-limit 20h", () => {
    for (start, end) in [
      ("01-04T00:00", "01-04T12:00"),
      ("01-06T00:00", "01-06T09:00"),
      ("01-08T00:00", "01-08T02:00"),
      ("03-01T00:00", "03-01T02:00"),
    ] {
      _ = output_of("on-duty ann --at 2020-{start}Z")
      _ = output_of("off-duty ann --at 2020-{end}Z")
    }

    expect output_of("history ann") == """
      went on duty       released           on duty  waiting  riding    rest
      2020-01-04T00:00Z  2020-01-04T12:00Z   12h00m    0h00m   0h00m  10h00m
      2020-01-06T00:00Z  2020-01-06T09:00Z    9h00m    0h00m   0h00m  11h00m
      2020-01-08T00:00Z  2020-01-08T02:00Z    2h00m    0h00m   0h00m  13h00m
      2020-03-01T00:00Z  2020-03-01T02:00Z    2h00m    0h00m   0h00m  10h00m

      month    on duty  limbo  combined
      2020-01   23h00m  0h00m    23h00m
      2020-02    0h00m  0h00m     0h00m
      2020-03    2h00m  0h00m     2h00m

      """
  })
}

test "events lists a member's events in UTC, in the order that they came" with scenarios {
  with_ledger(() => {
    _ = output_of("on-duty ann bob --at 2020-01-04T00:00-06:00")
    _ = output_of("off-duty ann --at 2020-01-04T07:00Z")
    _ = output_of("on-duty ann --at 2020-01-04T07:00Z --force")
    expect output_of("events ann") == """
      on-duty@2020-01-04T06:00Z
      off-duty@2020-01-04T07:00Z
      on-duty@2020-01-04T07:00Z

      """
    expect output_of("events bob") == "on-duty@2020-01-04T06:00Z\n"
  })
}

test "a question about an unknown member or an earlier time is refused" with scenarios {
  with_ledger(() => {
    _ = output_of("on-duty ann --at 2020-01-04T06:00Z")
    for question in ["hours", "next-call", "history", "events", "corrections"] {
      expect run_command("{question} anne") == refusal("ANNE isn't in the ledger")
    }

    expect run_command("hours ann --at 2020-01-04T05:59Z")
      == refusal("ANN already has a later event, at 2020-01-04T06:00Z")
  })
}

test "a tour that starts during required rest needs --force" with scenarios {
  with_ledger(() => {
    _ = output_of("on-duty ann bob --at 2020-01-04T00:00Z")
    _ = output_of("off-duty ann bob --at 2020-01-04T18:00Z")
    expect run_command("on-duty cy ann --at 2020-01-05T09:59Z")
      == refusal("ANN is resting until 2020-01-05T10:00Z {advice}")
    _ = output_of("on-duty bob --at 2020-01-05T10:00Z")

    // An overlap can't be forced.
    for flag in ["", " --force"] {
      expect run_command("on-duty ann --at 2020-01-04T17:59Z{flag}")
        == refusal("ANN already has a later event, at 2020-01-04T18:00Z")
    }

    _ = output_of("on-duty ann --at 2020-01-04T19:00Z --force")
    _ = output_of("off-duty ann --at 2020-01-04T20:00Z")
    expect output_of("next-call ann") == "ANN may next be called at 2020-01-05T10:00Z\n"
  })
}

test "the clerk is told everything that --force would override" with scenarios {
  with_ledger(() => {
    _ = output_of("on-duty ann bob --at 2027-02-28T20:00Z")
    _ = output_of("off-duty ann --at 2027-03-01T07:00Z")
    _ = output_of("off-duty bob --at 2027-03-01T08:00Z")
    future = "that time is in the future, since it's now 2027-03-01T09:00Z"
    ann = "ANN is resting until 2027-03-01T17:00Z"
    bob = "BOB is resting until 2027-03-01T18:00Z"
    expect run_command("on-duty ann cy bob") == refusal("{ann}; {bob} {advice}")
    expect run_command("on-duty ann --at 2027-03-01T09:05Z") == refusal("{future}; {ann} {advice}")
  })
}

test "a tour more than 12 hours past the limit needs --force at each event" with scenarios {
  with_ledger(() => {
    _ = output_of("on-duty ann --at 2020-01-04T06:00Z")
    for verb in ["tie-up", "transport-start", "transport-end", "off-duty"] {
      command = "{verb} ann --at 2020-01-05T06:01Z"
      expect run_command(command) == refusal("ANN's tour would be 24h01m long {advice}")
      forced = output_of("{command} --force")
      expect output_of(command) == forced
    }

    expect output_of("next-call ann") == "ANN may next be called at 2020-01-06T04:02Z\n"
  })
}

test "each long tour is listed with the other doubts, and stops the whole crew" with scenarios {
  with_ledger(() => {
    _ = output_of("on-duty ann --at 2026-03-01T09:05Z")
    _ = output_of("on-duty bob --at 2027-02-26T21:05Z")
    _ = output_of("on-duty cy --at 2027-02-28T09:05Z")
    expect run_command("off-duty ann cy bob --at 2027-03-01T09:05Z") == refusal(
      "that time is in the future, since it's now 2027-03-01T09:00Z; "
        + "ANN's tour would be 8760h00m long; BOB's tour would be 60h00m long "
        + advice
    )

    expect run_command("off-duty cy bob") == refusal("BOB's tour would be 59h55m long {advice}")
    expect output_of("next-call cy") == "CY is on a tour, and can't be called\n"
  })
}

test "a new year's eve with a low monthly limit, a mistyped ID and a late release" with scenarios {
  with_machine(() => {
    started = run_command("init --month-limit 14h")
    expect started.exit_code == 0
    expect started.stdout
      == "The ledger is ready, with tour limit 12h00m, month limit 14h00m, base rest 10h00m\n"
    expect output_of("on-duty ann --at 2026-12-30T06:00Z")
      == "ANN went on duty at 2026-12-30T06:00Z\n  ANN is new to the ledger\n"
    expect output_of("off-duty ann --at 2026-12-30T16:00Z") == """
      ANN went off duty at 2026-12-30T16:00Z
        on duty 10h00m, limbo 0h00m, rest 10h00m, next call 2026-12-31T02:00Z

      """

    for (time, left) in [("19:59", "4h00m"), ("20:00", "12h00m")] {
      expect output_of("hours ann --at 2026-12-31T{time}Z") == """
        ANN has {left} left at 2026-12-31T{time}Z, and is rested
                   on duty  limbo    left
        next tour    0h00m  0h00m  12h00m
        2026-12     10h00m  0h00m   4h00m

        """
    }

    expect output_of("on-duty ann anne --at 2026-12-31T20:00Z") == """
      ANN went on duty at 2026-12-31T20:00Z
      ANNE went on duty at 2026-12-31T20:00Z
        ANNE is new to the ledger

      """
    expect run_command("off-duty ann --at 2027-01-01T20:01Z")
      == refusal("ANN's tour would be 24h01m long {advice}")
    expect output_of("off-duty ann --at 2027-01-01T20:00Z") == """
      ANN went off duty at 2027-01-01T20:00Z
        on duty 24h00m, limbo 0h00m, rest 22h00m, next call 2027-01-02T18:00Z

      """
  })
}

test "an event in the future needs --force" with scenarios {
  with_ledger(() => {
    _ = output_of("on-duty ann")
    expect output_of("hours ann").starts_with("ANN has 12h00m left")
    result = run_command("off-duty ann --at 9999-12-31T23:59Z")
    expect result.exit_code == 1 and result.stderr.contains("in the future")

    _ = output_of("off-duty ann --at 9999-12-31T23:59Z --force")
    expect output_of("next-call ann") == "ANN may next be called at a time after the year 9999\n"
  })
}

test "a time defaults to the clock's minute, and the next minute is in the future" with scenarios {
  with_ledger(() => {
    expect output_of("on-duty ann")
      == "ANN went on duty at 2027-03-01T09:00Z\n  ANN is new to the ledger\n"
    expect run_command("tie-up ann --at 2027-03-01T09:01Z")
      == refusal("that time is in the future, since it's now 2027-03-01T09:00Z {advice}")

    scenarios.wait(1h)
    expect output_of("hours ann").starts_with("ANN has 11h00m left at 2027-03-01T10:00Z")
    expect output_of("tie-up ann --at 2027-03-01T10:00Z") == "ANN tied up at 2027-03-01T10:00Z\n"
  })
}
