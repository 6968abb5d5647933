// The terms and lemmas for the claims about a ledger.
part of ledgers

// Whether `after` is `before` with this change added, and nothing else.
pub spec fn is_extended(before: Ledger, change: Change, after: Ledger) -> Bool {
  after.limits == before.limits and identical(after.changes, before.changes + [change])
}

// Whether every member's timeline can take the event.
pub spec fn Ledger.accepts(self, entry: Entry) -> Bool {
  every member in entry.crew { refusal_after(@latest(member), entry.event) is none }
}

// Whether every member is in the ledger, with a timeline that can take the edits.
pub spec fn Ledger.accepts_correction(self, correction: Correction) -> Bool {
  every member in correction.crew {
    with_edits(@timelines.get(member), correction.edits) is not none
  }
}

// Whether the wrong ID is in the ledger, and the right one's timeline can take its events.
pub spec fn Ledger.accepts_merge(self, merge: Merge) -> Bool {
  with_events_of(@timelines.get(merge.right), @timelines.get(merge.wrong)) is not none
}

pub spec fn Merge.is_listed_as(
  self,
  listed: Correction,
  member: Member,
  removed: [Event],
  added: [Event],
) -> Bool {
  listed.crew == Set.of([member])
    and listed.reason == @reason
    and listed.made_at == @made_at
    and is_permutation(listed.edits.removed, removed)
    and is_permutation(listed.edits.added, added)
}

pub spec fn count_in(timeline: Timeline?, event: Event) -> Int {
  if timeline is some(known) { known.count(event) } else { 0 }
}

pub spec fn times_removed(corrections: [Correction], member: Member, event: Event) -> Int {
  corrections.sum(each => if each.crew.has(member) {
    each.edits.removed.count_of(event)
  } else {
    0
  })
}

pub spec fn times_given(changes: [Change], member: Member, event: Event) -> Int {
  change = changes.last() else return 0
  earlier = changes[..changes.size - 1]
  times_given(earlier, member, event) + match change {
    :entry(entry) => Int(entry.crew.has(member) and entry.event == event)
    :correction(each) if each.crew.has(member) => each.edits.added.count_of(event)
    :merge(merge) if merge.right == member => count_in(timeline_from(earlier, merge.wrong), event)
    else => 0
  }
}

pub spec fn timeline_from(changes: [Change], member: Member) -> Timeline? {
  change = changes.last() else return none
  earlier = changes[..changes.size - 1]
  before = timeline_from(earlier, member)
  match change {
    :entry(entry) if entry.crew.has(member) => with_event(before, entry.event)
    :correction(correction) if correction.crew.has(member) => with_edits(before, correction.edits)
    :merge(merge) if merge.wrong == member => Timeline.new()
    :merge(merge) if merge.right == member =>
      with_events_of(before, timeline_from(earlier, merge.wrong))
    else => before
  }
}

// This lets a claim speak of `Timeline.record`, which edits its argument.
fn with_event(before: Timeline?, event: Event) -> Timeline? {
  claim if result is not none {
    every other: Event {
      count_in(result, other) == count_in(before, other) + Int(other == event)
    }
  }

  var timeline = copy before else Timeline.new()
  timeline.record(event) catch _ { return none }
  timeline
}

// Returns none if the member isn't in the ledger, or their timeline can't take the edits.
fn with_edits(before: Timeline?, edits: Edits) -> Timeline? {
  claim if result is not none {
    every event: Event {
      count_in(result, event) + edits.removed.count_of(event)
        == count_in(before, event) + edits.added.count_of(event)
    }
  }

  timeline = try before
  if timeline.is_empty() { return none }
  timeline.edited(edits) catch _ { return none }
}

// Returns none if `wrong` isn't in the ledger, or `right` can't take its events.
fn with_events_of(right: Timeline?, wrong: Timeline?) -> Timeline? {
  claim if result is not none {
    every event: Event {
      count_in(result, event) == count_in(right, event) + count_in(wrong, event)
    }
  }

  source = try wrong
  if source.is_empty() { return none }
  timeline = copy right else Timeline.new()
  timeline.merged(source) catch _ { return none }
}

proof fn one_more_entry(changes: [Change], entry: Entry) {
  claim every member: Member {
    spec before = timeline_from(changes, member)
    identical(
      timeline_from(changes + [Change.entry(entry)], member),
      if entry.crew.has(member) { with_event(before, entry.event) } else { before },
    )
  }

  claim every member: Member {
    every event: Event {
      times_given(changes + [Change.entry(entry)], member, event)
        == times_given(changes, member, event)
          + Int(entry.crew.has(member) and entry.event == event)
    }
  }
}

proof fn one_more_correction(changes: [Change], correction: Correction) {
  claim every member: Member {
    spec before = timeline_from(changes, member)
    identical(
      timeline_from(changes + [Change.correction(correction)], member),
      if correction.crew.has(member) { with_edits(before, correction.edits) } else { before },
    )
  }
}

proof fn one_more_merge(changes: [Change], merge: Merge) {
  spec after = changes + [Change.merge(merge)]
  spec source = timeline_from(changes, merge.wrong)
  claim identical(timeline_from(after, merge.wrong), some(Timeline.new()))
  claim identical(
    timeline_from(after, merge.right),
    with_events_of(timeline_from(changes, merge.right), source),
  )

  claim every other: Member {
    other == merge.wrong
      or other == merge.right
      or identical(timeline_from(after, other), timeline_from(changes, other))
  }

  claim every member: Member {
    every event: Event {
      times_given(after, member, event)
        == times_given(changes, member, event)
          + if member == merge.right { count_in(source, event) } else { 0 }
    }
  }
}
