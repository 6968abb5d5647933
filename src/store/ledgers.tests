import ./helpers { correction, entry, limits, member }

test "each crew member's events are ordered apart from the others'" {
  var ledger = Ledger.new(limits)
  ledger.apply(entry("ann", :on_duty, 500))
  ledger.apply(entry("bob", :on_duty, 100))
  ledger.apply(entry("ann bob", :off_duty, 600))
  expect ledger.timelines.map((_, timeline) => timeline.timesheet().finished[0].on_duty)
    == [100, 500]
}

test "an entry that's refused for one member is recorded for none" {
  var ledger = Ledger.new(limits)
  ledger.apply(entry("bob", :on_duty, 100))
  expect ledger.apply(entry("ann bob", :on_duty, 200)) fails Refused {
    reason: :out_of_turn(:working),
    ..,
  }

  expect ledger.timelines.keys() == [member("bob")]
}

test "only the very same event counts as recorded already" {
  var ledger = Ledger.new(limits)
  ledger.apply(entry("bob", :on_duty, 100))
  expect ledger.unrecorded_part(entry("ann bob", :on_duty, 100)) == entry("ann", :on_duty, 100)
  expect ledger.unrecorded_part(entry("bob", :on_duty, 101)) == entry("bob", :on_duty, 101)
  expect ledger.unrecorded_part(entry("bob", :tie_up, 100)) == entry("bob", :tie_up, 100)
}

const start = Event { kind: :on_duty, at: 100 }
const earlier_start = Event { kind: :on_duty, at: 90 }

fn on_duty(crew: Str) -> Ledger {
  var ledger = Ledger.new(limits)
  ledger.apply(entry(crew, :on_duty, 100))
  ledger
}

test "a correction changes its crew, and nobody else" {
  ledger = on_duty("ann bob cy").corrected(correction("cy ann", [start], [earlier_start]))
  expect ["ann", "bob", "cy"].map(id => ledger.latest(member(id))?.at else 0) == [90, 100, 90]
}

test "someone with no events left is out of the ledger until they go on duty" {
  var ledger = on_duty("ann").corrected(correction("ann", [start]))
  expect ledger.sheet(member("ann")) is none
  expect ledger.corrected(
    correction(each("ann", "bob"), [], [start])
  ) fails CorrectionRefused.unknown(_)

  ledger.apply(entry("ann", :on_duty, 50))
  expect ledger.sheet(member("ann"))?.latest?.at == 50
}

test "a correction is a repeat only for those who have had no event or correction since" {
  moved = correction("ann bob cy", [start], [earlier_start])
  var ledger = on_duty("ann bob cy").corrected(moved)
  expect ledger.uncorrected_part(Correction { ..moved, made_at: 6000 }).crew.is_empty()
  for other in [Correction { ..moved, reason: "Slip" }, correction("ann bob cy", [start])] {
    expect ledger.uncorrected_part(other) == other
  }

  ledger.apply(entry("ann", :tie_up, 200))
  ledger = ledger.corrected(correction("bob", [], [Event { kind: :tie_up, at: 200 }]))
  expect ledger.uncorrected_part(moved) == correction("ann bob", [start], [earlier_start])
}
