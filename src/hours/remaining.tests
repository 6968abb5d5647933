import ./helpers { at, hour, sheet_of }

const limits = Limits { tour: 12 * hour, month: 20 * hour, base_rest: 10 * hour }

test "the time left runs down during duty and limbo alike, and stops at nothing" {
  sheet = sheet_of([(:on_duty, "01-04T06:00"), (:tie_up, "01-04T16:00")])
  expect remaining(limits, sheet, at("01-04T16:00")) == Remaining { tour: 120, month: 600 }
  expect remaining(limits, sheet, at("01-04T17:59")) == Remaining { tour: 1, month: 481 }
  expect remaining(limits, sheet, at("01-05T12:00")) == Remaining { tour: 0, month: 0 }
}

test "the month can leave less than a tour, until the next one begins" {
  sheet = sheet_of([(:on_duty, "01-04T06:00"), (:off_duty, "01-04T17:00")])
  expect remaining(limits, sheet, at("01-31T23:59")).least() == 9 * hour
  expect remaining(limits, sheet, at("02-01T00:00")).least() == 12 * hour
}

test "an open tour counts toward a new month from midnight" {
  sheet = sheet_of([(:on_duty, "01-31T20:00")])
  expect remaining(limits, sheet, at("02-01T01:00")) == Remaining { tour: 420, month: 1140 }
}
