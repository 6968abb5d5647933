import ./helpers { at, hour, sheet_of }
import ./rest { required_rest }
import ./timesheets { Event }

const limits = Limits { tour: 12 * hour, month: 20 * hour, base_rest: 10 * hour }

test "the time left runs down during duty and limbo alike, and stops at nothing" {
  sheet = sheet_of([(:on_duty, at("01-04T06:00")), (:tie_up, at("01-04T16:00"))])
  expect remaining(limits, sheet, at("01-04T16:00")) == Remaining { tour: 120, month: 600 }
  expect remaining(limits, sheet, at("01-04T17:59")) == Remaining { tour: 1, month: 481 }
  expect remaining(limits, sheet, at("01-05T12:00")) == Remaining { tour: 0, month: 0 }
}

test "the month can leave less than a tour, unless its unused time lasts until midnight" {
  sheet = sheet_of([(:on_duty, at("01-04T06:00")), (:off_duty, at("01-04T17:00"))])
  expect time_left(limits, sheet, at("01-31T14:59")) == 9 * hour
  expect time_left(limits, sheet, at(each("01-31T15:00", "01-31T23:59", "02-01T00:00")))
    == 12 * hour
}

test "someone who has used up the month has no time left until the next one begins" {
  sheet =
    sheet_of([(:on_duty, at("01-04T00:00")), (:off_duty, at(each("01-04T20:00", "01-04T20:01")))])
  expect time_left(limits, sheet, at("01-31T23:59")) == 0
  expect time_left(limits, sheet, at("02-01T00:00")) == 12 * hour
}

test "the next month's limit counts too, even after the year 9999" {
  last_hour = each(at("12-31T23:00"), last_time + 1 - hour)
  for (month, left) in [
    (5 * hour, 6 * hour),
    (743 * hour, 744 * hour),
    (744 * hour, 9000 * hour),  // No month is long enough to pass this limit.
  ] {
    expect time_left(Limits { ..limits, tour: 9000 * hour, month }, sheet_of([]), last_hour) == left
  }

  expect time_left(limits, sheet_of([]), last_hour) == 12 * hour
}

test "an open tour counts toward a new month from midnight" {
  sheet = sheet_of([(:on_duty, at("01-31T20:00"))])
  expect remaining(limits, sheet, at("02-01T01:00")) == Remaining { tour: 420, month: 1140 }
}

type Span = Int where 0 <= it <= 100

// Whether releasing the member at this time would lengthen their rest.
fn is_over_at(chosen: Limits, take sheet: Timesheet, release: Time) -> Bool {
  sheet.record(Event { kind: :off_duty, at: release })
  required_rest(chosen, sheet, sheet.finished.size - 1) > chosen.base_rest
}

// The rules for rest are the judge here. A unit of a day lets a tour run through whole months.
test "working the time left lengthens no rest, and one more minute does" (
  tour: Span,
  month: Span,
  worked: Span,
  before_midnight: Span,
  so_far: Span,
) {
  unit = each(1, 24 * hour)
  chosen = Limits { tour: tour * unit, month: month * unit, base_rest: 10 * hour }
  start = at("02-01T00:00") - before_midnight * unit
  var sheet = Timesheet.new()
  sheet.record(Event { kind: :on_duty, at: start - worked * unit })
  sheet.record(Event { kind: :off_duty, at: start })
  left_off_duty = time_left(chosen, sheet, start)
  sheet.record(Event { kind: :on_duty, at: start })
  expect time_left(chosen, sheet, start) == left_off_duty

  now = start + each(0, so_far) * unit
  left = time_left(chosen, sheet, now)
  if is_over_at(chosen, sheet, now) {
    if month_of(now) == month_of(start) { expect left == 0 }
  } else {
    expect not is_over_at(chosen, sheet, now + left)
    expect is_over_at(chosen, sheet, now + left + 1)
  }
}
