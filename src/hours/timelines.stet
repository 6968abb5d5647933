// The events that count for one crew member. Their timesheet is worked out from these alone.
pub module

import sorted { SortedMap }
import ./calendar { Time }
import ./edits { Edits, rank }
import ./timesheets { Event, Kind, Refusal, Timesheet, refusal_after }

// The events are kept by the minute, so that an old one can be changed without moving the rest.
type ByMinute = SortedMap<Time, List<Kind>>

pub type Timeline { minutes: ByMinute }

// Why a timeline can't take some edits.
pub type Misfit =
  | missing(Event)  // There's no such event to remove.
  | out_of_turn(Event, Refusal)

pub fn Timeline.new() -> Timeline { Timeline { minutes: SortedMap.new() } }

pub fn Timeline.is_empty(self) -> Bool { @minutes.is_empty() }

fn last_event(minute: sorted.Entry<Time, List<Kind>>) -> Event? {
  Event { kind: try minute.value.last(), at: minute.key }
}

pub fn Timeline.latest(self) -> Event? { last_event(try @minutes.last()) }

pub fn Timeline.record(edit self, event: Event) fails Refusal {
  latest = @latest()
  if refusal_after(latest, event) is some(reason) { fail reason }
  if latest?.at == event.at {
    @minutes.get_or_insert(event.at, []).push(event.kind)
  } else {
    _ = @minutes.put(event.at, [event.kind])
  }
}

// Lists the events, oldest first.
pub fn Timeline.events(self) -> List<Event> {
  var events = List<Event>()
  for minute in @minutes.iter() {
    for kind in minute.value { events.push(Event { kind, at: minute.key }) }
  }

  events
}

pub fn Timeline.timesheet(self) -> Timesheet {
  var sheet = Timesheet.new()
  for event in @events() {
    sheet.record(event) catch _ { panic("a timeline's events come in their turn") }
  }

  sheet
}

// Returns the timeline with all of the edits made. It only looks at the minutes that they touch and
// the ones beside them, since every replay makes them again.
pub fn Timeline.edited(take self, edits: Edits) -> Timeline fails Misfit {
  var minutes = take @minutes
  for event in edits.removed { remove(edit minutes, event) }
  for event in edits.added { insert(edit minutes, event) }
  for at in edits.times() {
    check_minute(minutes, at)
    if minutes.iter().greater_than(at).next() is some(next) { check_minute(minutes, next.key) }
  }

  Timeline { minutes }
}

// Of two alike, the later goes.
fn remove(edit minutes: ByMinute, event: Event) fails Misfit {
  edit kinds = minutes.get(event.at) else fail Misfit.missing(event)
  index = kinds.find_last(event.kind) else fail Misfit.missing(event)
  kinds.remove(index)
  if kinds.is_empty() { _ = minutes.remove(event.at) }
}

fn insert(edit minutes: ByMinute, event: Event) {
  edit kinds = minutes.get_or_insert(event.at, [])
  kinds.push(event.kind)
  kinds.sort_by(kind => rank(kind))
}

// Fails at the first of the minute's events that can't follow the event before it.
fn check_minute(minutes: ByMinute, at: Time) fails Misfit {
  kinds = minutes.get(at) else return
  var previous = event_before(minutes, at)
  for kind in kinds {
    event = Event { kind, at }
    if refusal_after(previous, event) is some(reason) { fail Misfit.out_of_turn(event, reason) }
    previous = event
  }
}

fn event_before(minutes: ByMinute, at: Time) -> Event? {
  last_event(try minutes.iter().less_than(at).descending().next())
}
