import hours/helpers { at, events_of }
import hours/timesheets { Kind }
import store/helpers as store_helpers { correction, entry, limits }
import ./wording { describe_doubted_event }

// Corrects ANN's record at the start of March.
fn doubts_about(
  recorded: [(Kind, Time)],
  removed: [(Kind, Time)] = [],
  added: [(Kind, Time)] = [],
  month_limit: Time = limits.month,
) -> List<Text> {
  var ledger = Ledger.new(Limits { ..limits, month: month_limit })
  for event in events_of(recorded) { ledger.apply(entry("ann", event.kind, event.at)) }
  given = correction("ann", events_of(removed), events_of(added))
  find_correction_doubts(ledger, given, ledger.corrected(given), now: at("03-01T00:00"))
    .map(doubt => describe_doubted_event(doubt))
}

test "only an added event is doubted for being in the future" {
  recorded: List<(Kind, Time)> = [(:on_duty, at("02-28T23:00")), (:off_duty, at("03-01T05:00"))]
  expect doubts_about(recorded, added: [(:tie_up, at("03-01T00:00"))]).is_empty()
  expect doubts_about(recorded, added: [(:tie_up, at("03-01T00:01"))])
    == ["ANN's tie-up@2027-03-01T00:01Z is in the future, since it's now 2027-03-01T00:00Z"]
}

test "a tour that was already too long is doubted only where it gets longer" {
  tour: List<(Kind, Time)> = [(:on_duty, at("01-04T06:00")), (:off_duty, at("01-05T07:00"))]
  expect doubts_about(tour, added: [(:tie_up, at("01-05T06:00"))]).is_empty()
  expect doubts_about(tour, added: [(:tie_up, at("01-05T06:01"))])
    == ["ANN's tour would be 24h01m long at tie-up@2027-01-05T06:01Z"]
  expect doubts_about(tour, tour[..1], [(:on_duty, at("01-04T06:01"))]).is_empty()
  expect doubts_about(tour, tour[..1], [(:on_duty, at("01-04T05:59"))])
    == ["ANN's tour would be 25h01m long at off-duty@2027-01-05T07:00Z"]
}

test "a later rest that grows with the month's total puts a later tour in doubt" {
  recorded: List<(Kind, Time)> = [
    (:on_duty, at("01-04T06:00")),
    (:off_duty, at("01-04T16:00")),
    (:on_duty, at("01-20T06:00")),
    (:off_duty, at("01-20T16:00")),
    (:on_duty, at("01-21T02:00")),
  ]
  expect doubts_about(recorded, recorded[1..2], [(:off_duty, at("01-04T16:01"))], 1201).is_empty()
  expect doubts_about(recorded, recorded[1..2], [(:off_duty, at("01-04T16:01"))], 1200)
    == ["ANN is resting until 2027-01-21T02:01Z at on-duty@2027-01-21T02:00Z"]
}

// The second on-duty cut a longer rest short, but that doesn't excuse the first.
test "each of two alike is compared with itself" {
  twice: List<(Kind, Time)> = [
    (:on_duty, at("01-04T12:00")),
    (:off_duty, at("01-04T12:00")),
    (:on_duty, at("01-04T12:00")),
  ]
  expect doubts_about(twice, added: [(:on_duty, at("01-04T01:00")), (:off_duty, at("01-04T02:00"))])
    .is_empty()
  expect doubts_about(twice, added: [(:on_duty, at("01-04T01:00")), (:off_duty, at("01-04T03:00"))])
    == ["ANN is resting until 2027-01-04T13:00Z at on-duty@2027-01-04T12:00Z"]
}
