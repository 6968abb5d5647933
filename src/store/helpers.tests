import hours/calendar { Time }
import hours/rest { Limits }
import hours/timesheets { Event, Kind }
import ./ledgers { Entry }
import ./members { Member }

pub const limits = Limits { tour: 720, month: 16_560, base_rest: 600 }

pub fn member(id: Str) -> Member { Member.read(id) else panic("not an ID") }

// `crew` has IDs with spaces between them.
pub fn entry(crew: Str, kind: Kind, at: Time) -> Entry {
  Entry { crew: Set.of(crew.words().map(id => member(id))), event: Event { kind, at } }
}
