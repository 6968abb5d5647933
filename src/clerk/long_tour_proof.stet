// The terms and lemmas for the claim that no correction makes a very long tour without --force.
part of correction_doubts

// When the last of the tours among these events began.
spec fn last_start(events: [Event]) -> Time {
  event = events.last() else return 0
  if event.kind is :on_duty { event.at } else { last_start(events[..events.size - 1]) }
}

spec fn length_at(events: [Event], index: Int) -> Int {
  events[index].at - last_start(events[..index + 1])
}

spec fn is_at(occurrence: Occurrence, events: [Event], index: Int) -> Bool {
  occurrence.event == events[index]
    and occurrence.alike_before == events[..index].count_of(events[index])
}

spec fn length_in(doubt: Doubt) -> Int? {
  if doubt is :long_tour(_, length) { length } else { none }
}

// Whether `overruns` has just the long tours of the events before `end`, besides any other doubts.
spec fn has_long_tours(
  overruns: Map<Occurrence, Doubt>,
  limits: Limits,
  events: [Event],
  end: Int,
) -> Bool {
  (every index in 0..end {
    length_at(events, index) <= limits.tour + 12 * 60 or any occurrence, doubt in overruns {
      is_at(occurrence, events, index) and length_in(doubt) == length_at(events, index)
    }
  })
    and every occurrence, doubt in overruns {
      occurrence.alike_before < events[..end].count_of(occurrence.event)
        and (length_in(doubt) is none or any index in 0..end {
          events[index] == occurrence.event and length_in(doubt) == length_at(events, index)
        })
    }
}

// Whether each event that's more than 12 hours past the tour limit was already so by as much.
spec fn events_have_no_new_long_tour(limits: Limits, before: [Event], after: [Event]) -> Bool {
  every index in 0..after.size {
    length_at(after, index) <= limits.tour + 12 * 60 or any earlier in 0..before.size {
      before[earlier] == after[index] and length_at(before, earlier) >= length_at(after, index)
    }
  }
}

internal spec fn member_has_no_new_long_tour(
  before: Ledger,
  member: Member,
  after: Ledger,
) -> Bool {
  timeline = after.timeline(member) else return true
  was = before.timeline(member) else Timeline.new()
  events_have_no_new_long_tour(before.limits, was.listed(), timeline.listed())
}

internal spec fn crew_has_no_new_long_tour(
  before: Ledger,
  crew: Set<Member>,
  after: Ledger,
) -> Bool {
  every member in crew { member_has_no_new_long_tour(before, member, after) }
}
