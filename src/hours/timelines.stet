// The events that count for one crew member. Their timesheet is worked out from these alone.
pub module

import sorted { SortedMap }
import ./calendar { Time }
import ./timesheets { Event, Kind, Refusal, Timesheet, refusal_after }

// The events are kept by the minute, so that an old one can be changed without moving the rest.
pub type Timeline { minutes: SortedMap<Time, List<Kind>> }

pub fn Timeline.new() -> Timeline { Timeline { minutes: SortedMap.new() } }

fn last_event(minute: sorted.Entry<Time, List<Kind>>) -> Event? {
  Event { kind: try minute.value.last(), at: minute.key }
}

pub fn Timeline.latest(self) -> Event? { last_event(try @minutes.last()) }

pub fn Timeline.record(edit self, event: Event) fails Refusal {
  latest = @latest()
  if refusal_after(latest, event) is some(reason) { fail reason }
  if latest?.at == event.at {
    @minutes.get_or_insert(event.at, []).push(event.kind)
  } else {
    _ = @minutes.put(event.at, [event.kind])
  }
}

// Lists the events, oldest first.
pub fn Timeline.events(self) -> List<Event> {
  var events = List<Event>()
  for minute in @minutes.iter() {
    for kind in minute.value { events.push(Event { kind, at: minute.key }) }
  }

  events
}

pub fn Timeline.timesheet(self) -> Timesheet {
  var sheet = Timesheet.new()
  for event in @events() {
    sheet.record(event) catch _ { panic("a timeline's events come in their turn") }
  }

  sheet
}
