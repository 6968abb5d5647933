import ./helpers { entry, limits, member }

test "each crew member's events are ordered apart from the others'" {
  var ledger = Ledger.new(limits)
  ledger.apply(entry("ann", :on_duty, 500))
  ledger.apply(entry("bob", :on_duty, 100))
  ledger.apply(entry("ann bob", :off_duty, 600))
  expect ledger.timelines.map((_, timeline) => timeline.timesheet().finished[0].on_duty)
    == [100, 500]
}

test "an entry that's refused for one member is recorded for none" {
  var ledger = Ledger.new(limits)
  ledger.apply(entry("bob", :on_duty, 100))
  expect ledger.apply(entry("ann bob", :on_duty, 200)) fails Refused {
    reason: :out_of_turn(:working),
    ..,
  }

  expect ledger.timelines.keys() == [member("bob")]
}

test "only the very same event counts as recorded already" {
  var ledger = Ledger.new(limits)
  ledger.apply(entry("bob", :on_duty, 100))
  expect ledger.unrecorded_part(entry("ann bob", :on_duty, 100)) == entry("ann", :on_duty, 100)
  expect ledger.unrecorded_part(entry("bob", :on_duty, 101)) == entry("bob", :on_duty, 101)
  expect ledger.unrecorded_part(entry("bob", :tie_up, 100)) == entry("bob", :tie_up, 100)
}
