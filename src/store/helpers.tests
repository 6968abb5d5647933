import hours/calendar { Time }
import hours/edits { Edits }
import hours/rest { Limits }
import hours/timesheets { Event, Kind }
import ./ledgers { Correction, Entry, Merge }
import ./members { Member }

pub const limits = Limits { tour: 720, month: 16_560, base_rest: 600 }

pub fn member(id: Str) -> Member { Member.read(id) else panic("not an ID") }

// `crew` has IDs with spaces between them.
fn crew_of(crew: Str) -> Set<Member> { Set.of(crew.words().map(id => member(id))) }

pub fn entry(crew: Str, kind: Kind, at: Time) -> Entry {
  Entry { crew: crew_of(crew), event: Event { kind, at } }
}

pub fn correction(
  crew: Str,
  removed: [Event],
  added: [Event] = [],
  reason: Str = "slip",
) -> Correction {
  Correction { crew: crew_of(crew), edits: Edits.new(removed, added), reason, made_at: 5000 }
}

pub fn merge_of(wrong: Str, right: Str, reason: Str = "slip") -> Merge {
  Merge { wrong: member(wrong), right: member(right), reason, made_at: 5000 }
}
