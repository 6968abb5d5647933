fn at(text: Str) -> Time { parse_time(text) else panic("not a time") }

test "a time is read with its offset" {
  expect parse_time("1970-01-02T01:01Z") == 24 * 60 + 61
  expect format_time(at("2027-01-31T22:30-06:00")) == "2027-02-01T04:30Z"
  expect at("9999-12-31T23:59Z") == last_time

  // The clocks in Chicago show 01:30 twice that night.
  expect at("2026-11-01T01:30-06:00") - at("2026-11-01T01:30-05:00") == 60
}

test "anything but a real minute with an offset is refused" {
  text = each(
    "",
    "06:30",
    "2027-01-07T06:30",
    "2027-01-07T06:30:15Z",
    "2027-01-07T06:30.5Z",
    "2027-02-29T06:30Z",
    "2027-01-07T24:00Z",
    "2027-01-07T06:3é",
    "1969-12-31T23:59Z",
    "9999-12-31T23:59-00:01",
  )
  expect parse_time(text) is none
}

test "a time reads back as it was printed" (minute: Time) {
  expect parse_time(format_time(minute)) == minute
}

expect format_minutes(0) == "0h00m"
expect format_minutes(276 * 60 + 5) == "276h05m"
expect parse_minutes("12h") == 720
expect parse_minutes(each("", "12", "90s", "1h60m", "1h30", "-1h", "1.5h", "99999999h")) is none

test "a length reads back as it was printed" (minutes: Minutes) {
  expect parse_minutes(format_minutes(minutes)) == minutes
}

test "a time is inside its month" (minute: Time) {
  month = month_of(minute)
  expect month.start <= minute < month.end
  expect format_time(minute).starts_with("{month.name}-")
  expect format_time(month.start) == "{month.name}-01T00:00Z"
}

test "months have their real lengths" {
  months = months_between(at("2027-12-31T23:59Z"), at("2028-03-01T00:00Z"))
  expect months.map(month => "{month.name}") == ["2027-12", "2028-01", "2028-02", "2028-03"]
  expect months.map(month => (month.end - month.start) / minutes_per_day) == [31, 31, 29, 31]
}

test "the months cover the whole calendar with no gap" {
  months = months_between(0, last_time)
  expect months.size == (10_000 - 1970) * 12
  expect months[0].start == 0 and months[months.size - 1].end == last_time + 1
  for index in 1..months.size { expect months[index - 1].end == months[index].start }
}
