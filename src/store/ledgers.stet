// Everything that the journal's records add up to.
pub module

import hours/rest { Limits }
import hours/timesheets { Event, Refusal, Timesheet }
import ./members { Member }

// One event for a whole crew, which is recorded for all of them or for none.
pub data Entry { crew: Set<Member>, event: Event }

pub data Refused { member: Member, reason: Refusal }

pub type Ledger { pub readonly limits: Limits, pub readonly sheets: Map<Member, Timesheet> = Map() }

pub fn Ledger.new(limits: Limits) -> Ledger { Ledger { limits } }

fn Ledger.refusal(self, member: Member, event: Event) -> Refusal? {
  sheet = @sheets.get(member) else return Timesheet.new().refusal(event)
  sheet.refusal(event)
}

pub fn Ledger.validate(self, entry: Entry) fails Refused {
  for member in entry.crew {
    if @refusal(member, entry.event) is some(reason) { fail Refused { member, reason } }
  }
}

// New entries and replayed ones both come through here, so they're counted in the same way.
pub fn Ledger.apply(edit self, entry: Entry) fails Refused {
  claim fails == entry.crew.any(member => (old self).refusal(member, entry.event) is not none)
  claim if fails { identical(self, old self) }
  claim if succeeds {
    every member in entry.crew {
      @sheets.get(member) is some(sheet) and sheet.latest == entry.event
    }
  }

  claim every other: Member {
    if not entry.crew.has(other) { @sheets.get(other) == (old @sheets).get(other) }
  }

  @validate(entry)
  for member in entry.crew {
    edit sheet = @sheets.get_or_insert(member, Timesheet.new())
    sheet.record(entry.event) catch _ { panic("the event was checked for each member") }
  }
}

// Leaves out the members whose latest event is this very one, so that a clerk who isn't sure that a
// command went through can repeat it.
pub fn Ledger.unrecorded_part(self, entry: Entry) -> Entry {
  // Nobody is left out unless the ledger has this event for them.
  claim result.event == entry.event
  claim every member in entry.crew {
    result.crew.has(member) or (@sheets.get(member) is some(sheet) and sheet.latest == entry.event)
  }

  var crew = copy entry.crew
  crew.retain(member => not (@sheets.get(member) is some(sheet) and sheet.latest == entry.event))
  Entry { crew, event: entry.event }
}
