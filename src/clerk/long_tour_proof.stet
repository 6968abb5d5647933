// The terms and lemmas for the claim that no correction makes a very long tour without --force.
part of correction_doubts

// When the last of the tours among these events began.
spec fn last_start(events: [Event]) -> Time {
  event = events.last() else return 0
  if event.kind is :on_duty { event.at } else { last_start(events[..events.size - 1]) }
}

spec fn length_at(events: [Event], index: Int) -> Int {
  events[index].at - last_start(events[..index + 1])
}

spec fn is_at(occurrence: Occurrence, events: [Event], index: Int) -> Bool {
  occurrence.event == events[index]
    and occurrence.alike_before == events[..index].count_of(events[index])
}

// Whether `overruns` has just the long tours of the events before `end`, besides any on-duty.
spec fn has_long_tours(
  overruns: Map<Occurrence, Int>,
  limits: Limits,
  events: [Event],
  end: Int,
) -> Bool {
  (every index in 0..end {
    length_at(events, index) <= limits.tour + 12 * 60 or any occurrence, amount in overruns {
      is_at(occurrence, events, index) and amount == length_at(events, index)
    }
  })
    and every occurrence, amount in overruns {
      occurrence.alike_before < events[..end].count_of(occurrence.event)
        and (occurrence.event.kind is :on_duty or any index in 0..end {
          events[index] == occurrence.event and amount == length_at(events, index)
        })
    }
}

// Whether each event that's more than 12 hours past the tour limit was already so by as much.
spec fn has_no_new_long_tour(limits: Limits, before: [Event], after: [Event]) -> Bool {
  every index in 0..after.size {
    length_at(after, index) <= limits.tour + 12 * 60 or any earlier in 0..before.size {
      before[earlier] == after[index] and length_at(before, earlier) >= length_at(after, index)
    }
  }
}

internal spec fn gives_no_long_tour(before: Ledger, member: Member, after: Ledger) -> Bool {
  timeline = after.timeline(member) else return true
  was = before.timeline(member) else Timeline.new()
  has_no_new_long_tour(before.limits, was.listed(), timeline.listed())
}

internal spec fn adds_no_long_tour(before: Ledger, crew: Set<Member>, after: Ledger) -> Bool {
  every member in crew { gives_no_long_tour(before, member, after) }
}
