// Everything that the journal's records add up to.
pub module

import hours/rest { Limits }
import hours/timelines { Timeline }
import hours/timesheets { Event, Refusal, Timesheet, refusal_after }
import ./members { Member }

// One event for a whole crew, which is recorded for all of them or for none.
pub data Entry { crew: Set<Member>, event: Event }

pub data Refused { member: Member, reason: Refusal }

pub type Ledger {
  pub readonly limits: Limits,
  pub readonly timelines: Map<Member, Timeline> = Map(),
  pub readonly entry_count: Int = 0,
  pub readonly entries: ProofOnly<List<Entry>> = proof_only([]),  // All that were applied, in order
}
  // A timeline has each event that named its member, and depends on nothing else.
  claim every member: Member {
    identical(@timelines.get(member), timeline_from(@entries, member))
  }
  claim @entry_count == @entries.size

pub spec fn timeline_from(entries: [Entry], member: Member) -> Timeline? {
  entry = entries.last() else return none
  before = timeline_from(entries[..entries.size - 1], member)
  if entry.crew.has(member) { with_event(before, entry.event) } else { before }
}

// This lets a claim speak of `Timeline.record`, which edits its argument.
fn with_event(before: Timeline?, event: Event) -> Timeline? {
  var timeline = copy before else Timeline.new()
  timeline.record(event) catch _ { return none }
  timeline
}

pub fn Ledger.new(limits: Limits) -> Ledger {
  claim result.limits == limits and result.entries.is_empty()

  Ledger { limits }
}

// Works out a member's timesheet, which takes time for each of their events.
pub fn Ledger.sheet(self, member: Member) -> Timesheet? { (try @timelines.get(member)).timesheet() }

pub fn Ledger.latest(self, member: Member) -> Event? { (try @timelines.get(member)).latest() }

pub fn Ledger.validate(self, entry: Entry) fails Refused {
  for member in entry.crew {
    if refusal_after(@latest(member), entry.event) is some(reason) {
      fail Refused { member, reason }
    }
  }
}

// Whether every member's timeline can take the event.
pub spec fn Ledger.accepts(self, entry: Entry) -> Bool {
  every member in entry.crew { refusal_after(@latest(member), entry.event) is none }
}

// Whether `after` is `before` with this entry added, and nothing else.
pub spec fn is_extended(before: Ledger, entry: Entry, after: Ledger) -> Bool {
  after.limits == before.limits and identical(after.entries, before.entries + [entry])
}

// New entries and replayed ones both come through here, so they're counted in the same way.
pub fn Ledger.apply(edit self, entry: Entry) fails Refused {
  claim succeeds == (old self).accepts(entry)
  claim if fails { identical(self, old self) }
  claim if succeeds { is_extended(old self, entry, self) }
  claim if succeeds {
    every member in entry.crew {
      identical(@timelines.get(member), with_event((old @timelines).get(member), entry.event))
    }
  }

  claim if succeeds {
    every member in entry.crew { @latest(member) == entry.event }
  }

  claim every other: Member {
    if not entry.crew.has(other) {
      identical(@timelines.get(other), (old @timelines).get(other))
    }
  }

  @validate(entry)
  for member in entry.crew {
    invariant every other: Member {
      spec before = (old @timelines).get(other)
      if entry.crew.has(other) and not _rest.has(other) {
        identical(@timelines.get(other), with_event(before, entry.event))
          and @timelines.get(other) is some(timeline)
          and timeline.latest() == entry.event
      } else {
        identical(@timelines.get(other), before)
      }
    }

    edit timeline = @timelines.get_or_insert(member, Timeline.new())
    timeline.record(entry.event) catch _ { panic("the event was checked for each member") }
  }

  @entry_count += 1
  @entries = proof_only(@entries + [entry])
}

// Leaves out the members whose latest event is this very one, so that a clerk who isn't sure that a
// command went through can repeat it.
pub fn Ledger.unrecorded_part(self, entry: Entry) -> Entry {
  // Nobody is left out unless the ledger has this event for them.
  claim result.event == entry.event
  claim every member in entry.crew { result.crew.has(member) or @latest(member) == entry.event }

  // Nobody is added, and nobody gets the same event twice running.
  claim every member in result.crew { entry.crew.has(member) and @latest(member) != entry.event }

  var crew = copy entry.crew
  crew.retain(member => @latest(member) != entry.event)
  Entry { crew, event: entry.event }
}
