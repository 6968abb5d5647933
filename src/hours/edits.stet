// The events that a correction removes and adds.
pub module

import bytes { Bytes }
import ./calendar { Time }
import ./timesheets { Event, Kind }

// The order of the events in a minute that gains one.
pub table rank(kind: Kind) -> Int {
  :on_duty         => 0
  :tie_up          => 1
  :transport_end   => 2
  :transport_start => 3
  :off_duty        => 4
}

// Each list is by time and then by rank, so the order that a clerk named them in makes no
// difference.
pub type Edits { pub readonly removed: List<Event>, pub readonly added: List<Event> }

pub Edits is Equal
pub Edits is Bytes

pub fn Edits.new(removed: [Event], added: [Event]) -> Edits {
  claim is_permutation(result.removed, removed) and is_permutation(result.added, added)

  Edits { removed: in_order(removed), added: in_order(added) }
}

fn in_order(events: [Event]) -> List<Event> {
  events.sorted_by(event => (event.at, rank(event.kind)))
}

pub spec fn Edits.touches(self, at: Time) -> Bool {
  @removed.any(event => event.at == at) or @added.any(event => event.at == at)
}

// Lists the minutes that lose or gain an event, oldest first.
pub fn Edits.times(self) -> List<Time> {
  claim every at: Time { result.has(at) == @touches(at) }

  var times = (@removed + @added).map(event => event.at).sorted()
  times.dedup()
  times
}
