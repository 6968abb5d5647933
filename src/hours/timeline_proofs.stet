// The terms and lemmas for the claims about a timeline.
part of timelines

spec fn kinds_in(minutes: ByMinute, at: Time) -> [Kind] {
  if minutes.get(at) is some(kinds) { kinds } else { [] }
}

spec fn count_in(minutes: ByMinute, event: Event) -> Int {
  kinds_in(minutes, event.at).count_of(event.kind)
}

// The map has only the minutes that have events.
spec fn is_tidy(minutes: ByMinute) -> Bool {
  minutes.is_valid() and every at: Time { minutes.has(at) == (kinds_in(minutes, at).size > 0) }
}

spec fn is_same_except(before: ByMinute, after: ByMinute, changed: Time) -> Bool {
  every at: Time { at == changed or kinds_in(after, at) == kinds_in(before, at) }
}

spec fn is_joined(joined: [Kind], ours: [Kind], theirs: [Kind]) -> Bool {
  joined == ours + theirs or joined == theirs + ours
}

spec fn is_blank_between(minutes: ByMinute, start: Int, end: Int) -> Bool {
  every at: Time {
    if start < at < end { kinds_in(minutes, at).size == 0 }
  }
}

// Whether this is the last event before `end`. None means that there's no event before then.
spec fn is_last_before(minutes: ByMinute, end: Int, last: Event?) -> Bool {
  event = last else return is_blank_between(minutes, -1, end)
  event.at < end
    and kinds_in(minutes, event.at).last() == event.kind
    and is_blank_between(minutes, event.at, end)
}

spec fn is_in_turn(previous: Kind, kinds: [Kind]) -> Bool {
  every index in 0..kinds.size {
    may_come_after(if index == 0 { previous } else { kinds[index - 1] }, kinds[index])
  }
}

// Whether each of the minute's events may follow the event before it.
spec fn fits(minutes: ByMinute, at: Time) -> Bool {
  every last: Event? {
    if is_last_before(minutes, at, last) {
      is_in_turn(last?.kind else :off_duty, kinds_in(minutes, at))
    }
  }
}

spec fn fits_from(minutes: ByMinute, at: Time) -> Bool {
  every next: Time {
    if at <= next and is_blank_between(minutes, at, next) { fits(minutes, next) }
  }
}

proof fn nothing_else_can_misfit(before: ByMinute, after: ByMinute, changed: [Time]) {
  require every at: Time { fits(before, at) }
  require every at: Time {
    changed.has(at) or kinds_in(after, at) == kinds_in(before, at)
  }

  require every at in changed { fits_from(after, at) }

  claim every at: Time { fits(after, at) }
}

spec fn events_of(minute: Minute) -> [Event] {
  minute.value.map(kind => Event { kind, at: minute.key })
}

spec fn events_in(minutes: [Minute]) -> [Event] {
  minute = minutes.last() else return []
  events_in(minutes[..minutes.size - 1]) + events_of(minute)
}

proof fn entries_are_the_minutes(minutes: ByMinute) {
  require is_tidy(minutes)

  spec entries = minutes.entries()
  claim every later in 0..entries.size {
    every earlier in 0..later { entries[earlier].key < entries[later].key }
  }

  claim every minute in entries {
    minute.value.size > 0 and kinds_in(minutes, minute.key) == minute.value
  }

  claim every at: Time {
    kinds_in(minutes, at).size == 0 or any minute in entries { minute.key == at }
  }

  minutes.is_ascending_when_valid()
}

proof fn minute_counts(at: Time, kinds: [Kind], event: Event) {
  claim kinds.map(kind => Event { kind, at }).count_of(event)
    == if event.at == at { kinds.count_of(event.kind) } else { 0 }
}

proof fn first_minutes_count(minutes: ByMinute, size: Int, event: Event) {
  require is_tidy(minutes), 0 <= size <= minutes.entries().size
  decreases size

  spec entries = minutes.entries()
  claim events_in(entries[..size]).count_of(event)
    == if size > 0 and event.at <= entries[size - 1].key { count_in(minutes, event) } else { 0 }

  entries_are_the_minutes(minutes)
  if size > 0 {
    first_minutes_count(minutes, size - 1, event)
    minute_counts(entries[size - 1].key, entries[size - 1].value, event)
  }
}

proof fn listing_counts(timeline: Timeline) {
  claim every event: Event { timeline.listed().count_of(event) == timeline.count(event) } by {
    first_minutes_count(timeline.minutes, timeline.minutes.entries().size, event)
    entries_are_the_minutes(timeline.minutes)
  }
}

proof fn first_minutes_are_orderly(timeline: Timeline, size: Int) {
  require 0 <= size <= timeline.minutes.entries().size
  decreases size

  spec entries = timeline.minutes.entries()
  spec events = events_in(entries[..size])
  claim is_orderly(events)
  claim is_last_before(
    timeline.minutes,
    if size < entries.size { Int(entries[size].key) } else { last_time + 1 },
    events.last(),
  )

  entries_are_the_minutes(timeline.minutes)
  if size > 0 {
    first_minutes_are_orderly(timeline, size - 1)
    spec minute = entries[size - 1]
    spec earlier = events_in(entries[..size - 1])
    prove events == earlier + events_of(minute)
    prove fits(timeline.minutes, minute.key)
    prove is_in_turn(earlier.last()?.kind else :off_duty, minute.value)
  }
}

proof fn listing_is_orderly(timeline: Timeline) {
  claim is_orderly(timeline.listed())

  first_minutes_are_orderly(timeline, timeline.minutes.entries().size)
}

proof fn listing_ends_with_latest(timeline: Timeline) {
  claim timeline.listed().last() == timeline.latest()

  first_minutes_are_orderly(timeline, timeline.minutes.entries().size)
}

proof fn counting_below(entries: [Minute], at: Time, count: Int) {
  require 0 <= count <= entries.size
  require every index in 0..count { entries[index].key < at }
  require count == entries.size or entries[count].key >= at
  decreases count

  claim sorted.count_below(entries, at) == count

  if count > 0 { counting_below(entries[1..], at, count - 1) }
}

proof fn putting_last(minutes: ByMinute, event: Event, minute: Minute) {
  require is_tidy(minutes), is_blank_between(minutes, event.at, last_time + 1)
  require minute.key == event.at, minute.value == kinds_in(minutes, event.at) + [event.kind]

  spec entries = minutes.entries()
  claim events_in(sorted.with_entry(entries, minute)) == events_in(entries) + [event]

  entries_are_the_minutes(minutes)
  prove every other in entries { other.key <= event.at }
  spec is_known = entries.size > 0 and entries[entries.size - 1].key == event.at
  spec earlier = entries.size - Int(is_known)
  counting_below(entries, event.at, earlier)
  prove identical(sorted.with_entry(entries, minute), entries[..earlier] + [minute])
  prove events_in(entries[..earlier] + [minute])
    == events_in(entries[..earlier]) + events_of(minute)
  if is_known {
    prove events_of(minute) == events_of(entries[earlier]) + [event]
  } else {
    prove kinds_in(minutes, event.at).size == 0
    prove events_of(minute) == [event]
  }
}
