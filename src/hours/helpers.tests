import ./calendar { Time, parse_time }
import ./timesheets { Event, Kind, Timesheet }

pub const hour = 60

// Reads a time in 2027, such as "01-07T06:30".
pub fn at(text: Str) -> Time { parse_time("2027-{text}Z") else panic("not a time") }

pub fn events_of(pairs: [(Kind, Time)]) -> List<Event> {
  pairs.map(((kind, time)) => Event { kind, at: time })
}

pub fn sheet_of(pairs: [(Kind, Time)]) -> Timesheet {
  var sheet = Timesheet.new()
  for event in events_of(pairs) { sheet.record(event) }
  sheet
}
