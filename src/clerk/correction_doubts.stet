// What a correction would leave that a clerk has to confirm with --force.
part long_tour_proof

import hours/calendar { Time, format_minutes, format_time }
import hours/rest { Limits, next_calls }
import hours/timelines { Timeline, is_orderly }
import hours/timesheets { Event }
import store/ledgers { Correction, Ledger }
import store/members { Member }
import ./doubts { max_overrun }
import ./options { format_event }
import ./wording { describe_call }

type Concern = in_future(now: Time) | resting(until: Int) | long_tour(length: Int)

internal data CorrectionDoubt { member: Member, event: Event, concern: Concern }

// One of a member's events. A correction removes the later of two alike, and neither it nor a merge
// can add one that the member has, so an event that stays has as many alike before it as it had.
data Occurrence { event: Event, alike_before: Int }

fn occurrence_at(events: [Event], index: Int) -> Occurrence {
  proved require is_orderly(events), 0 <= index < events.size

  claim result.event == events[index]
  claim result.alike_before == events[..index].count_of(events[index])

  event = events[index]
  minute_start = events[..index].partition_point(other => other.at < event.at)
  prove events[..minute_start].count_of(event) == 0
  Occurrence { event, alike_before: events[minute_start..index].count(other => other == event) }
}

// Finds each on-duty in required rest, with the rest's end, and each other event that's too far
// past the tour limit, with the tour's length by then. In both cases a larger number is worse.
fn find_overruns(limits: Limits, timeline: Timeline) -> Map<Occurrence, Int> {
  claim has_long_tours(result, limits, timeline.listed(), timeline.listed().size)

  events = timeline.events()
  calls = next_calls(limits, timeline.timesheet())
  var overruns = Map<Occurrence, Int>(), start = 0, finished = 0
  for index, event in events {
    invariant start == last_start(events[..index])
    invariant has_long_tours(overruns, limits, events, index)

    if event.kind is :on_duty {
      start = event.at
      call = calls[finished]
      if event.at < call { overruns[occurrence_at(events, index)] = call }
    } else if event.at - start > limits.tour + max_overrun {
      overruns[occurrence_at(events, index)] = event.at - start
    }

    if event.kind is :off_duty { finished += 1 }
  }

  overruns
}

// Leaves out the events that were already in doubt by at least as much.
fn worse_overruns(limits: Limits, before: Timeline, after: Timeline) -> Map<Occurrence, Int> {
  claim if result.is_empty() {
    has_no_new_long_tour(limits, before.listed(), after.listed())
  }

  known = find_overruns(limits, before)
  var overruns = find_overruns(limits, after)
  spec found = overruns
  overruns.retain(
    (occurrence, amount) => not (known.get(occurrence) is some(was) and was >= amount)
  )
  prove if overruns.is_empty() {
    every occurrence, amount in found { known.get(occurrence) is some(was) and was >= amount }
  }

  overruns
}

// Lists every doubt that's new or worse, in tours that the correction doesn't name too.
internal fn find_correction_doubts(
  before: Ledger,
  correction: Correction,
  after: Ledger,
  now: Time,
) -> List<CorrectionDoubt> {
  claim if result.is_empty() { adds_no_long_tour(before, correction.crew, after) }

  var doubts = List<CorrectionDoubt>()
  for member in correction.crew {
    // An event that stays is no further in the future than it was.
    for event in correction.edits.added {
      if event.at > now {
        doubts.push(CorrectionDoubt { member, event, concern: :in_future(now) })
      }
    }

    // A merge may add events for someone who has none.
    was = before.timeline(member) else Timeline.new()
    timeline = after.timeline(member) else continue
    for occurrence, amount in worse_overruns(before.limits, was, timeline) {
      event = occurrence.event
      concern: Concern = if event.kind is :on_duty { :resting(amount) } else { :long_tour(amount) }
      doubts.push(CorrectionDoubt { member, event, concern })
    }
  }

  doubts
}

internal fn CorrectionDoubt.describe(self) -> Text {
  event = format_event(@event)
  match @concern {
    :in_future(now) => "{@member}'s {event} is in the future, since it's now {format_time(now)}"
    :resting(until) => "{@member} is resting until {describe_call(until)} at {event}"
    :long_tour(length) => "{@member}'s tour would be {format_minutes(length)} long at {event}"
  }
}
