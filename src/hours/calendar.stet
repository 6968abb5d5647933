// Times to the minute, and the calendar months that they fall in. All of it is in UTC.
pub module

import time

const minutes_per_day = 24 * 60

pub const longest_month = 31 * minutes_per_day

// This is 9999-12-31T23:59Z, the last time that has a four-digit year.
pub const last_time = 2_932_897 * minutes_per_day - 1

// A point in time, as the number of minutes since the start of 1970.
pub type Time = Int where 0 <= it <= last_time

// A length of time.
pub type Minutes = Int where 0 <= it <= last_time

// A month runs from `start` up to, but not including, `end`.
pub data Month { name: time.YearMonth, start: Time, end: Int } where start < end <= last_time + 1

// Returns the minute that a clock shows at this moment, or none outside the years 1970 to 9999.
pub fn time_of(moment: Moment) -> Time? { Time.of(moment.seconds().floor_div(60)) }

// Reads a time such as 2027-01-07T06:30Z or 2027-01-07T00:30-06:00. The offset has to be there,
// since a local time alone can mean two moments on the night that the clocks go back.
pub fn parse_time(text: Str) -> Time? {
  size = "2027-01-07T06:30".size
  date_and_time = try text.slice(0, size)
  offset = try text.slice(size, text.size)
  if offset.starts_with(".") { return none }  // That would be read as a fraction of a second.
  time_of(try time.parse("{date_and_time}:00{offset}"))
}

pub fn format_time(at: Time) -> Text {
  hour = at % minutes_per_day / 60
  "{date_of(at)}T{hour.zero_pad(2)}:{(at % 60).zero_pad(2)}Z"
}

// Reads a length of time such as 12h or 10h30m.
pub fn parse_minutes(text: Str) -> Minutes? {
  (hour_digits, some(rest)) = text.cut('h') else return none
  minute_digits = if rest.is_empty() { "0" } else { try rest.strip_suffix("m") }
  hours = try Minutes.of(try hour_digits.parse_digits(10))
  minutes = try minute_digits.parse_digits(10)
  if minutes < 60 { Minutes.of(hours * 60 + minutes) } else { none }
}

// Writes a length of time as hours and minutes, such as 12h05m.
pub fn format_minutes(minutes: Int) -> Text {
  require minutes >= 0

  "{minutes / 60}h{(minutes % 60).zero_pad(2)}m"
}

fn date_of(at: Time) -> time.Date { time.Date.from_day_number(at / minutes_per_day) }

pub fn month_of(at: Time) -> Month {
  // The month has exactly the minutes whose date is in the same year and month as this one's.
  claim result.name == date_of(at).year_month()
  claim every other: Time {
    (result.start <= other < result.end) == (date_of(other).year_month() == result.name)
  }

  name = date_of(at).year_month()
  Month {
    name,
    start: name.first_day().day_number() * minutes_per_day,
    end: (name.last_day().day_number() + 1) * minutes_per_day,
  }
}

// Lists the months from the one that `first` is in to the one that `last` is in.
pub fn months_between(first: Time, last: Time) -> List<Month> {
  // No month is left out.
  claim every at: Time {
    if first <= at <= last { result.has(month_of(at)) }
  }

  // There's no other month, and none is listed twice or out of order.
  claim every month in result {
    spec at = max(first, month.start)
    at <= last and month == month_of(at)
  }

  claim every index in 1..result.size { result[index - 1].end == result[index].start }

  var months = List<Month>(), at: Int = first
  while at <= last {
    invariant if months.last() is some(previous) {
      previous.end == at and previous == month_of(previous.start)
    }

    month = month_of(at)
    proof if months.last() is some(previous) { months_adjoin(previous.start) }
    months.push(month)
    at = month.end
  }

  months
}

proof fn months_adjoin(at: Time) {
  spec end = month_of(at).end
  claim if end <= last_time { month_of(end).start == end }
}
