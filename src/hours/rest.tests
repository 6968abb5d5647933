import ./calendar { last_time, month_of }
import ./helpers { at, hour, sheet_of }
import ./timesheets { Event }

const limits = Limits { tour: 12 * hour, month: 20 * hour, base_rest: 10 * hour }

// Returns by how much the last rest is lengthened, given each tour's start and release.
fn extra_rest(periods: [(Str, Str)]) -> Int {
  sheet =
    sheet_of(periods.flat_map(((start, end)) => [(:on_duty, at(start)), (:off_duty, at(end))]))
  required_rest(limits, sheet, periods.size - 1) - limits.base_rest
}

test "a tour that only reaches the limit gets the base rest" {
  expect extra_rest([("01-04T06:00", "01-04T06:00")]) == 0
  expect extra_rest([("01-04T06:00", "01-04T18:00")]) == 0
  expect extra_rest([("01-04T06:00", "01-04T18:01")]) == 1
}

test "limbo counts toward the limit" {
  sheet = sheet_of([
    (:on_duty, at("01-04T06:00")),
    (:tie_up, at("01-04T17:00")),
    (:off_duty, at("01-04T19:30")),
  ])
  expect next_call(limits, sheet) == at("01-05T07:00")
}

test "each tour past the monthly limit gets the month's whole excess" {
  first = ("01-04T00:00", "01-04T12:00")
  second = ("01-06T00:00", "01-06T09:00")
  expect extra_rest([first, ("01-06T00:00", "01-06T08:00")]) == 0
  expect extra_rest([first, second]) == hour
  expect extra_rest([first, second, ("01-08T00:00", "01-08T02:00")]) == 3 * hour
  expect extra_rest([first, second, ("02-01T00:00", "02-01T02:00")]) == 0
}

test "the larger excess counts when both limits are passed" {
  long = ("01-06T00:00", "01-06T15:00")
  expect extra_rest([("01-04T00:00", "01-04T06:00"), long]) == 3 * hour
  expect extra_rest([("01-04T00:00", "01-04T10:00"), long]) == 5 * hour
}

test "a tour that crosses into a new month is split between the two" {
  sheet = sheet_of([
    (:on_duty, at("01-04T00:00")),
    (:off_duty, at("01-04T12:00")),
    (:on_duty, at("01-31T15:00")),
    (:tie_up, at("01-31T23:00")),
    (:off_duty, at("02-01T02:00")),
  ])
  january = month_totals(sheet.finished, month_of(at("01-01T00:00")))
  february = month_totals(sheet.finished, month_of(at("02-01T00:00")))
  expect (january.on_duty, january.limbo) == (20 * hour, hour)
  expect (february.on_duty, february.limbo) == (0, 2 * hour)
  expect required_rest(limits, sheet, 1) == 11 * hour
}

test "a tour that touches three months gets the excess of the one in the middle" {
  sheet = sheet_of([(:on_duty, at("01-31T23:00")), (:off_duty, at("03-01T01:00"))])
  no_tour_limit = Limits { ..limits, tour: last_time }
  expect required_rest(no_tour_limit, sheet, 0) == (10 + 28 * 24 - 20) * hour
}

test "a short tour during a long rest doesn't bring the next call forward" {
  sheet = sheet_of([
    (:on_duty, at("01-04T00:00")),
    (:off_duty, at("01-04T18:00")),
    (:on_duty, at("01-04T19:00")),
    (:off_duty, at("01-04T20:00")),
  ])
  expect next_call(limits, sheet) == at("01-05T10:00")
  expect next_calls(limits, sheet) == [0, at("01-05T10:00"), at("01-05T10:00")]
}

test "there's no next call during a tour, and no wait before the first" {
  expect next_call(limits, sheet_of([(:on_duty, at("01-04T00:00"))])) is none
  expect next_call(limits, sheet_of([])) == 0
}

test "a tour may last as long as the calendar" {
  var sheet = Timesheet.new()
  sheet.record(Event { kind: :on_duty, at: 0 })
  sheet.record(Event { kind: :off_duty, at: last_time })
  expect next_call(limits, sheet) == 2 * last_time - 2 * hour
}
