// The events that count for one crew member. Their timesheet is worked out from these alone.
pub module

part timeline_proofs

import sorted { SortedMap }
import ./calendar { Time, last_time }
import ./edits { Edits, rank }
import ./timesheets { Event, Kind, Refusal, Timesheet, may_come_after, refusal_after }

// The events are kept by the minute, so that an old one can be changed without moving the rest.
type ByMinute = SortedMap<Time, List<Kind>>
type Minute = sorted.Entry<Time, List<Kind>>

pub type Timeline { minutes: ByMinute }
  claim is_tidy(@minutes)

  // Each event comes in its turn.
  claim every at: Time { fits(@minutes, at) }

// Why a timeline can't take some edits, or another's events.
pub type Misfit =
  | missing(Event)  // There's no such event to remove.
  | out_of_turn(Event, Refusal)
  | in_both(Event)  // It may have been recorded twice, once in each timeline.

// The events of one minute, in their order.
pub spec fn Timeline.kinds_at(self, at: Time) -> [Kind] { kinds_in(@minutes, at) }

pub spec fn Timeline.count(self, event: Event) -> Int { @kinds_at(event.at).count_of(event.kind) }

pub spec fn Timeline.listed(self) -> [Event] { events_in(@minutes.entries()) }

pub fn Timeline.new() -> Timeline {
  claim every at: Time { result.kinds_at(at).is_empty() }

  Timeline { minutes: SortedMap.new() }
}

pub fn Timeline.is_empty(self) -> Bool {
  claim result == @listed().is_empty() by { listing_ends_with_latest(self) }

  @minutes.is_empty()
}

pub fn Timeline.has(self, event: Event) -> Bool {
  claim result == (@count(event) > 0)

  @minutes.get(event.at) is some(kinds) and kinds.has(event.kind)
}

fn last_event(minute: Minute) -> Event? { Event { kind: try minute.value.last(), at: minute.key } }

pub fn Timeline.latest(self) -> Event? {
  claim is_last_before(@minutes, last_time + 1, result)

  last_event(try @minutes.last())
}

pub fn Timeline.record(edit self, event: Event) fails Refusal {
  claim succeeds == (refusal_after((old self).latest(), event) is none)
  claim if succeeds {
    @latest() == event and @listed() == (old self).listed() + [event]
  }

  claim if succeeds {
    every at: Time {
      spec before = (old self).kinds_at(at)
      @kinds_at(at) == if at == event.at { before + [event.kind] } else { before }
    }
  }

  latest = @latest()
  if refusal_after(latest, event) is some(reason) { fail reason }
  append(edit @minutes, event, latest)
}

fn append(edit minutes: ByMinute, event: Event, latest: Event?) {
  proved require is_tidy(minutes), is_last_before(minutes, last_time + 1, latest)
  proved require if latest is some(previous) { previous.at <= event.at }

  claim is_tidy(minutes)
  claim is_same_except(old minutes, minutes, event.at)
  claim kinds_in(minutes, event.at) == kinds_in(old minutes, event.at) + [event.kind]
  claim events_in(minutes.entries()) == events_in((old minutes).entries()) + [event]

  spec before = minutes
  if latest?.at == event.at {
    minutes.get_or_insert(event.at, []).push(event.kind)
  } else {
    _ = minutes.put(event.at, [event.kind])
  }

  spec minute = Minute { key: event.at, value: minutes.get(event.at) else [] }
  prove identical(minutes.entries(), sorted.with_entry(before.entries(), minute))
  proof putting_last(before, event, minute)
}

pub spec fn is_orderly(events: [Event]) -> Bool {
  (events.is_empty() or events[0].kind is :on_duty) and every index in 1..events.size {
    events[index - 1].at <= events[index].at
      and may_come_after(events[index - 1].kind, events[index].kind)
  }
}

// Lists the events, oldest first.
pub fn Timeline.events(self) -> List<Event> {
  claim result == @listed()
  claim every event: Event { result.count_of(event) == @count(event) } by { listing_counts(self) }

  // They're in time order and each is in its turn, so the rules would accept them one by one.
  claim is_orderly(result) by { listing_is_orderly(self) }

  var events = List<Event>()
  for index, minute in @minutes.iter() {
    invariant events == events_in(@minutes.entries()[..index])

    for position, kind in minute.value {
      invariant events == events_in(@minutes.entries()[..index]) + events_of(minute)[..position]

      events.push(Event { kind, at: minute.key })
    }
  }

  events
}

// The timesheet of someone who has had just these events recorded, or none if one is refused.
pub spec fn timesheet_from(events: [Event]) -> Timesheet? {
  event = events.last() else return Timesheet.new()
  with_event(try timesheet_from(events[..events.size - 1]), event)
}

// This lets a claim speak of `Timesheet.record`, which edits its argument.
fn with_event(before: Timesheet, event: Event) -> Timesheet? {
  var sheet = copy before
  sheet.record(event) catch _ { return none }
  sheet
}

pub fn Timeline.timesheet(self) -> Timesheet {
  claim timesheet_from(@listed()) == result
  claim result.latest == @latest() by { listing_ends_with_latest(self) }

  var sheet = Timesheet.new()
  for index, event in @events() {
    invariant timesheet_from(@listed()[..index]) == sheet
    invariant sheet.latest == @listed()[..index].last()

    sheet.record(event) catch _ { panic("a timeline's events come in their turn") }
  }

  sheet
}

// Returns the timeline with all of the edits made. It only looks at the minutes that they touch and
// the ones beside them, since every replay makes them again.
pub fn Timeline.edited(take self, edits: Edits) -> Timeline fails Misfit {
  // Just the named events go and come, each once.
  claim if succeeds {
    every event: Event {
      result.count(event)
        == (old self).count(event) - edits.removed.count_of(event) + edits.added.count_of(event)
    }
  }

  // A minute that isn't named stays as it was, and one that gains an event is in order.
  claim if succeeds {
    every at: Time {
      edits.touches(at) or result.kinds_at(at) == (old self).kinds_at(at)
    }
  }

  claim if succeeds {
    every event in edits.added { is_ranked(result.kinds_at(event.at)) }
  }

  spec before = @minutes
  var minutes = take @minutes
  for index, event in edits.removed {
    invariant is_tidy(minutes)
    invariant every at: Time {
      edits.touches(at) or kinds_in(minutes, at) == kinds_in(before, at)
    }

    invariant every other: Event {
      count_in(minutes, other) == count_in(before, other) - edits.removed[..index].count_of(other)
    }

    remove(edit minutes, event)
  }

  spec kept = minutes
  for index, event in edits.added {
    invariant is_tidy(minutes)
    invariant every at: Time {
      edits.touches(at) or kinds_in(minutes, at) == kinds_in(before, at)
    }

    invariant every other: Event {
      count_in(minutes, other) == count_in(kept, other) + edits.added[..index].count_of(other)
    }

    invariant every other in edits.added[..index] { is_ranked(kinds_in(minutes, other.at)) }

    insert(edit minutes, event)
  }

  times = edits.times()
  check_from_each(minutes, times)
  proof nothing_else_can_misfit(before, minutes, times)
  Timeline { minutes }
}

pub spec fn is_ranked(kinds: [Kind]) -> Bool {
  every index in 1..kinds.size { rank(kinds[index - 1]) <= rank(kinds[index]) }
}

// Of two alike, the later goes.
fn remove(edit minutes: ByMinute, event: Event) fails Misfit {
  proved require is_tidy(minutes)

  claim succeeds == kinds_in(old minutes, event.at).has(event.kind)
  claim if succeeds {
    is_tidy(minutes) and is_same_except(old minutes, minutes, event.at)
  }

  claim if succeeds {
    every other: Event {
      count_in(minutes, other) == count_in(old minutes, other) - Int(other == event)
    }
  }

  edit kinds = minutes.get(event.at) else fail Misfit.missing(event)
  index = kinds.find_last(event.kind) else fail Misfit.missing(event)
  kinds.remove(index)
  if kinds.is_empty() { _ = minutes.remove(event.at) }
}

fn insert(edit minutes: ByMinute, event: Event) {
  proved require is_tidy(minutes)

  claim is_tidy(minutes) and is_same_except(old minutes, minutes, event.at)
  claim is_ranked(kinds_in(minutes, event.at))
  claim every other: Event {
    count_in(minutes, other) == count_in(old minutes, other) + Int(other == event)
  }

  edit kinds = minutes.get_or_insert(event.at, [])
  kinds.push(event.kind)
  kinds.sort_by(kind => rank(kind))
}

// Returns the timeline with the other's tours among its own. It only looks at the other's minutes
// and the ones beside them, since every replay merges them again.
pub fn Timeline.merged(take self, other: Timeline) -> Timeline fails Misfit {
  // Each one's events keep their own order. That they come in their turn settles whose go first.
  claim if succeeds {
    every at: Time {
      is_joined(result.kinds_at(at), (old self).kinds_at(at), other.kinds_at(at))
    }
  }

  claim if succeeds {
    every event: Event {
      result.count(event) == (old self).count(event) + other.count(event)
    }
  }

  claim if succeeds {
    every event: Event { (old self).count(event) == 0 or other.count(event) == 0 }
  }

  in_both = @first_in_both(other)
  spec before = @minutes
  var minutes = take @minutes, times = List<Time>()
  proof entries_are_the_minutes(other.minutes)
  for index, minute in other.minutes.iter() {
    invariant is_tidy(minutes)
    invariant times == other.minutes.entries()[..index].map(each => each.key)
    invariant every at: Time {
      if times.has(at) {
        is_joined(kinds_in(minutes, at), kinds_in(before, at), other.kinds_at(at))
      } else {
        kinds_in(minutes, at) == kinds_in(before, at)
      }
    }

    prove not times.has(minute.key)
    join(edit minutes, minute)
    times.push(minute.key)
  }

  prove every at: Time { times.has(at) or other.kinds_at(at).is_empty() }
  check_from_each(minutes, times)
  if in_both is some(event) { fail Misfit.in_both(event) }
  proof nothing_else_can_misfit(before, minutes, times)
  Timeline { minutes }
}

fn Timeline.first_in_both(self, other: Timeline) -> Event? {
  claim if result is none {
    every event: Event { @count(event) == 0 or other.count(event) == 0 }
  }

  proof entries_are_the_minutes(other.minutes)
  for index, minute in other.minutes.iter() {
    invariant every earlier in other.minutes.entries()[..index] {
      every kind in earlier.value { not @kinds_at(earlier.key).has(kind) }
    }

    kinds = @minutes.get(minute.key) else continue
    if minute.value.first_where(kind => kinds.has(kind)) is some(kind) {
      return Event { kind, at: minute.key }
    }
  }

  none
}

// The tour that began earlier goes first. Unless they overlap, the later one begins in this minute.
fn join(edit minutes: ByMinute, minute: Minute) {
  proved require is_tidy(minutes), minute.value.size > 0

  claim is_tidy(minutes) and is_same_except(old minutes, minutes, minute.key)
  claim is_joined(kinds_in(minutes, minute.key), kinds_in(old minutes, minute.key), minute.value)

  edit kinds = minutes.get_or_insert(minute.key, [])
  kinds = if minute.value.first() == :on_duty { kinds + minute.value } else { minute.value + kinds }
}

fn check_from_each(minutes: ByMinute, times: [Time]) fails Misfit {
  proved require is_tidy(minutes)

  claim succeeds == every at in times { fits_from(minutes, at) }

  for index, at in times {
    invariant every checked in times[..index] { fits_from(minutes, checked) }

    check_from(minutes, at)
  }
}

// Checks this minute and the next that has events, which is all that an edit here can upset.
fn check_from(minutes: ByMinute, at: Time) fails Misfit {
  proved require is_tidy(minutes)

  claim succeeds == fits_from(minutes, at)

  check_minute(minutes, at)
  if time_after(minutes, at) is some(next) { check_minute(minutes, next) }
}

// Fails at the first of the minute's events that can't follow the event before it.
fn check_minute(minutes: ByMinute, at: Time) fails Misfit {
  proved require is_tidy(minutes)

  claim succeeds == fits(minutes, at)

  kinds = minutes.get(at) else return
  var previous = event_before(minutes, at)
  spec first = previous
  for index, kind in kinds {
    invariant previous
      == if index == 0 { first } else { some(Event { kind: kinds[index - 1], at }) }
    invariant is_in_turn(first?.kind else :off_duty, kinds[..index])

    event = Event { kind, at }
    if refusal_after(previous, event) is some(reason) { fail Misfit.out_of_turn(event, reason) }
    previous = event
  }
}

fn event_before(minutes: ByMinute, at: Time) -> Event? {
  proved require is_tidy(minutes)

  claim is_last_before(minutes, at, result)

  last_event(try minutes.iter().less_than(at).descending().next())
}

fn time_after(minutes: ByMinute, at: Time) -> Time? {
  proved require is_tidy(minutes)

  claim if result is some(next) { at < next and minutes.has(next) }
  claim is_blank_between(minutes, at, result else last_time + 1)

  minutes.iter().greater_than(at).next()?.key
}
