// What a correction would leave that a clerk has to confirm with --force.
part long_tour_proof

import hours/calendar { Time }
import hours/rest { Limits, next_calls }
import hours/timelines { Timeline, is_orderly }
import hours/timesheets { Event }
import store/ledgers { Correction, Ledger }
import store/members { Member }
import ./doubts { Doubt, is_very_long }

// A correction can put many events in doubt, so each is named.
internal data DoubtedEvent { member: Member, event: Event, doubt: Doubt }

// One of a member's events. A correction removes the later of two alike, and neither it nor a merge
// can add one that the member has, so an event that stays has as many alike before it as it had.
data Occurrence { event: Event, alike_before: Int }

fn occurrence_at(events: [Event], index: Int) -> Occurrence {
  proved require is_orderly(events), 0 <= index < events.size

  claim result.event == events[index]
  claim result.alike_before == events[..index].count_of(events[index])

  event = events[index]
  minute_start = events[..index].partition_point(other => other.at < event.at)
  prove events[..minute_start].count_of(event) == 0
  Occurrence { event, alike_before: events[minute_start..index].count(other => other == event) }
}

// Finds each on-duty in required rest, and each other event that's too far past the tour limit.
fn find_overruns(limits: Limits, member: Member, timeline: Timeline) -> Map<Occurrence, Doubt> {
  claim has_long_tours(result, limits, timeline.listed(), timeline.listed().size)

  events = timeline.events()
  calls = next_calls(limits, timeline.timesheet())
  var overruns = Map<Occurrence, Doubt>(), start = 0, finished = 0
  for index, event in events {
    invariant start == last_start(events[..index])
    invariant has_long_tours(overruns, limits, events, index)

    if event.kind is :on_duty {
      start = event.at
      call = calls[finished]
      if event.at < call {
        overruns[occurrence_at(events, index)] = :resting(member, call)
      }
    } else if is_very_long(limits, event.at - start) {
      overruns[occurrence_at(events, index)] = :long_tour(member, event.at - start)
    }

    if event.kind is :off_duty { finished += 1 }
  }

  overruns
}

fn is_no_worse(doubt: Doubt, than: Doubt?) -> Bool {
  match (doubt, than) {
    (:resting(_, until), some(:resting(_, was))) => until <= was
    (:long_tour(_, length), some(:long_tour(_, was))) => length <= was
    else => false
  }
}

// Leaves out the events that were already in doubt by at least as much.
fn worse_overruns(
  limits: Limits,
  member: Member,
  before: Timeline,
  after: Timeline,
) -> Map<Occurrence, Doubt> {
  claim if result.is_empty() {
    events_have_no_new_long_tour(limits, before.listed(), after.listed())
  }

  known = find_overruns(limits, member, before)
  var overruns = find_overruns(limits, member, after)
  spec found = overruns
  overruns.retain((occurrence, doubt) => not is_no_worse(doubt, than: known.get(occurrence)))
  prove if overruns.is_empty() {
    every occurrence, doubt in found { is_no_worse(doubt, than: known.get(occurrence)) }
  }

  overruns
}

// Lists every doubt that's new or worse, in tours that the correction doesn't name too.
internal fn find_correction_doubts(
  before: Ledger,
  correction: Correction,
  after: Ledger,
  now: Time,
) -> List<DoubtedEvent> {
  claim if result.is_empty() { crew_has_no_new_long_tour(before, correction.crew, after) }

  var doubts = List<DoubtedEvent>()
  for member in correction.crew {
    // An event that stays is no further in the future than it was.
    for event in correction.edits.added {
      if event.at > now {
        doubts.push(DoubtedEvent { member, event, doubt: :in_future(now) })
      }
    }

    // A merge may add events for someone who has none.
    was = before.timeline(member) else Timeline.new()
    timeline = after.timeline(member) else continue
    for occurrence, doubt in worse_overruns(before.limits, member, was, timeline) {
      doubts.push(DoubtedEvent { member, event: occurrence.event, doubt })
    }
  }

  doubts
}
