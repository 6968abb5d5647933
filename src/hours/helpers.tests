import ./calendar { Time, parse_time }
import ./timesheets { Event, Kind, Timesheet }

pub const hour = 60

// Reads a time in 2027, such as "01-07T06:30".
pub fn at(text: Str) -> Time { parse_time("2027-{text}Z") else panic("not a time") }

pub fn sheet_of(events: [(Kind, Str)]) -> Timesheet {
  var sheet = Timesheet.new()
  for (kind, text) in events {
    sheet.record(Event { kind, at: at(text) }) catch _ { panic("the event was refused") }
  }

  sheet
}
