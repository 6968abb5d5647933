// Everything that the journal's records add up to.
pub module

import hours/rest { Limits }
import hours/timesheets { Event, Refusal, Timesheet }
import ./members { Member }

// One event for a whole crew, which is recorded for all of them or for none.
pub data Entry { crew: Set<Member>, event: Event }

pub data Refused { member: Member, reason: Refusal }

pub type Ledger {
  pub readonly limits: Limits,
  pub readonly sheets: Map<Member, Timesheet> = Map(),
  pub readonly entry_count: Int = 0,
  pub readonly entries: ProofOnly<List<Entry>> = proof_only([]),  // All that were applied, in order
}
  // A timesheet has each event that named its member, and depends on nothing else.
  claim every member: Member { @sheets.get(member) == timesheet_from(@entries, member) }
  claim @entry_count == @entries.size

pub spec fn timesheet_from(entries: [Entry], member: Member) -> Timesheet? {
  entry = entries.last() else return none
  before = timesheet_from(entries[..entries.size - 1], member)
  if entry.crew.has(member) { with_event(before, entry.event) } else { before }
}

// This lets a claim speak of `Timesheet.record`, which edits its argument.
fn with_event(before: Timesheet?, event: Event) -> Timesheet? {
  var sheet = copy before else Timesheet.new()
  sheet.record(event) catch _ { return none }
  sheet
}

pub fn Ledger.new(limits: Limits) -> Ledger {
  claim result.limits == limits and result.entries.is_empty()

  Ledger { limits }
}

fn Ledger.refusal(self, member: Member, event: Event) -> Refusal? {
  sheet = @sheets.get(member) else return Timesheet.new().refusal(event)
  sheet.refusal(event)
}

pub fn Ledger.validate(self, entry: Entry) fails Refused {
  for member in entry.crew {
    if @refusal(member, entry.event) is some(reason) { fail Refused { member, reason } }
  }
}

// Whether every member's timesheet can take the event.
pub spec fn Ledger.accepts(self, entry: Entry) -> Bool {
  every member in entry.crew {
    (@sheets.get(member) else Timesheet.new()).refusal(entry.event) is none
  }
}

// Whether `after` is `before` with this entry added, and nothing else.
pub spec fn is_extended(before: Ledger, entry: Entry, after: Ledger) -> Bool {
  after.limits == before.limits and identical(after.entries, before.entries + [entry])
}

// New entries and replayed ones both come through here, so they're counted in the same way.
pub fn Ledger.apply(edit self, entry: Entry) fails Refused {
  claim succeeds == (old self).accepts(entry)
  claim if fails { identical(self, old self) }
  claim if succeeds { is_extended(old self, entry, self) }
  claim if succeeds {
    every member in entry.crew {
      @sheets.get(member) == with_event((old @sheets).get(member), entry.event)
    }
  }

  claim if succeeds {
    every member in entry.crew {
      @sheets.get(member) is some(sheet) and sheet.latest == entry.event
    }
  }

  claim every other: Member {
    if not entry.crew.has(other) { @sheets.get(other) == (old @sheets).get(other) }
  }

  @validate(entry)
  for member in entry.crew {
    invariant every other: Member {
      spec before = (old @sheets).get(other)
      if entry.crew.has(other) and not _rest.has(other) {
        @sheets.get(other) == with_event(before, entry.event)
          and @sheets.get(other)?.latest == entry.event
      } else {
        @sheets.get(other) == before
      }
    }

    edit sheet = @sheets.get_or_insert(member, Timesheet.new())
    sheet.record(entry.event) catch _ { panic("the event was checked for each member") }
  }

  @entry_count += 1
  @entries = proof_only(@entries + [entry])
}

// Leaves out the members whose latest event is this very one, so that a clerk who isn't sure that a
// command went through can repeat it.
pub fn Ledger.unrecorded_part(self, entry: Entry) -> Entry {
  // Nobody is left out unless the ledger has this event for them.
  claim result.event == entry.event
  claim every member in entry.crew {
    result.crew.has(member) or (@sheets.get(member) is some(sheet) and sheet.latest == entry.event)
  }

  // Nobody is added, and nobody gets the same event twice running.
  claim every member in result.crew {
    entry.crew.has(member) and @sheets.get(member)?.latest != entry.event
  }

  var crew = copy entry.crew
  crew.retain(member => not (@sheets.get(member) is some(sheet) and sheet.latest == entry.event))
  Entry { crew, event: entry.event }
}
