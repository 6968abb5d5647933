import hours/timesheets { Kind }
import ./helpers { correction, entry, limits, member, merge_of }

test "each crew member's events are ordered apart from the others'" {
  var ledger = Ledger.new(limits)
  ledger.apply(entry("ann", :on_duty, 500))
  ledger.apply(entry("bob", :on_duty, 100))
  ledger.apply(entry("ann bob", :off_duty, 600))
  expect ledger.timelines.map((_, timeline) => timeline.timesheet().finished[0].on_duty)
    == [100, 500]
}

test "an entry that's refused for one member is recorded for none" {
  var ledger = Ledger.new(limits)
  ledger.apply(entry("bob", :on_duty, 100))
  expect ledger.apply(entry("ann bob", :on_duty, 200)) fails Refused {
    reason: :out_of_turn(:working),
    ..,
  }

  expect ledger.timelines.keys() == [member("bob")]
}

test "only the very same event counts as recorded already" {
  var ledger = Ledger.new(limits)
  ledger.apply(entry("bob", :on_duty, 100))
  expect ledger.unrecorded_part(entry("ann bob", :on_duty, 100)) == entry("ann", :on_duty, 100)
  expect ledger.unrecorded_part(entry("bob", :on_duty, 101)) == entry("bob", :on_duty, 101)
  expect ledger.unrecorded_part(entry("bob", :tie_up, 100)) == entry("bob", :tie_up, 100)
}

const start = Event { kind: :on_duty, at: 100 }
const earlier_start = Event { kind: :on_duty, at: 90 }

fn on_duty(crew: Str) -> Ledger {
  var ledger = Ledger.new(limits)
  ledger.apply(entry(crew, :on_duty, 100))
  ledger
}

test "a correction changes its crew, and nobody else" {
  ledger = on_duty("ann bob cy").corrected(correction("cy ann", [start], [earlier_start]))
  expect ["ann", "bob", "cy"].map(id => ledger.latest(member(id))?.at else 0) == [90, 100, 90]
}

test "someone with no events left is out of the ledger until they go on duty" {
  var ledger = on_duty("ann").corrected(correction("ann", [start]))
  expect ledger.sheet(member("ann")) is none
  expect ledger.corrected(
    correction(each("ann", "bob"), [], [start])
  ) fails AmendmentRefused.unknown(_)

  ledger.apply(entry("ann", :on_duty, 50))
  expect ledger.sheet(member("ann"))?.latest?.at == 50
}

test "a correction is a repeat only for those who have had no event or correction since" {
  moved = correction("ann bob cy", [start], [earlier_start])
  var ledger = on_duty("ann bob cy").corrected(moved)
  expect ledger.uncorrected_part(Correction { ..moved, made_at: 6000 }).crew.is_empty()
  for other in [Correction { ..moved, reason: "Slip" }, correction("ann bob cy", [start])] {
    expect ledger.uncorrected_part(other) == other
  }

  ledger.apply(entry("ann", :tie_up, 200))
  ledger = ledger.corrected(correction("bob", [], [Event { kind: :tie_up, at: 200 }]))
  expect ledger.uncorrected_part(moved) == correction("ann bob", [start], [earlier_start])
}

fn Ledger.add_tour(edit self, crew: Str, from: Time, until: Time) {
  @apply(entry(crew, :on_duty, from))
  @apply(entry(crew, :off_duty, until))
}

fn Ledger.times(self, id: Str) -> List<Time> {
  timeline = @timeline(member(id)) else return []
  timeline.events().map(event => event.at)
}

test "a merge puts the wrong ID's events among the right one's, and changes nobody else" {
  var ledger = Ledger.new(limits)
  ledger.add_tour("ann bob", 10, 20)
  ledger.add_tour("anne bob", 30, 40)
  ledger.add_tour("ann", 50, 60)
  ledger.apply(entry("anne", :on_duty, 70))
  ledger = ledger.merged(merge_of("anne", "ann"))
  expect ledger.times("ann") == [10, 20, 30, 40, 50, 60, 70]
  expect ledger.times("bob") == [10, 20, 30, 40]
  expect ledger.timeline(member("anne")) is none
}

test "a merge is listed for both IDs, and earlier corrections stay under their own" {
  moved = correction("anne", [start], [earlier_start])
  ledger = on_duty("anne").corrected(moved).merged(merge_of("anne", "ann"))
  expect ledger.corrections_of(member("anne")) == [moved, correction("anne", [earlier_start])]
  expect ledger.corrections_of(member("ann")) == [correction("ann", [], [earlier_start])]
  expect ledger.uncorrected_part(moved) == moved
  expect ledger.just_listed(member("anne")) == correction("anne", [earlier_start])
  expect ledger.just_listed(member("ann")) == correction("ann", [], [earlier_start])
}

test "a merge needs the wrong ID to be in the ledger, and its events to fit" {
  ledger = on_duty("ann anne gone").corrected(correction("gone", [start]))
  expect ledger.merged(merge_of(each("gone", "never"), "ann")) fails AmendmentRefused.unknown(_)
  expect ledger.merged(merge_of("anne", "ann")) fails AmendmentRefused.misfit(_, _)
  expect ledger.merged(merge_of("anne", "gone")).times("gone") == [100]
}

test "a merge is a repeat only with the same IDs and reason, and nothing since for either" {
  merge = merge_of("anne", "ann")
  var ledger = on_duty("anne bob").merged(merge)
  ledger.apply(entry("bob", :off_duty, 200))
  expect ledger.just_merged(Merge { ..merge, made_at: 6000 })?.is_right_new == true
  for other in [merge_of("anne", "ann", "Slip"), merge_of("ann", "anne"), merge_of("anne", "bob")] {
    expect ledger.just_merged(other) is none
  }

  match each(0..6) {
    0 => ledger.apply(entry("ann", :tie_up, 200))
    1 => ledger.apply(entry("anne", :on_duty, 200))
    2 => ledger = ledger.corrected(correction("ann", [start], [earlier_start]))
    3 => ledger = ledger.merged(merge_of("ann", "anne"))
    4 => ledger = ledger.merged(merge_of("ann", "cy"))
    else => ledger = ledger.merged(merge_of("bob", "anne"))
  }

  expect ledger.just_merged(merge) is none
}

test "two corrections with a merge's effect aren't that merge" {
  var ledger = Ledger.new(limits)
  ledger.add_tour("ann", 10, 20)
  ledger.apply(entry("anne", :on_duty, 100))
  ledger = ledger.corrected(correction("anne", [start])).corrected(correction("ann", [], [start]))
  expect ledger.just_merged(merge_of("anne", "ann")) is none
}

// The next event is one of those in turn, and often shares its minute. A new tour is ANNE's or
// ANN's.
data Move { is_other_choice: Bool, is_a_minute_later: Bool, is_mistyped: Bool }

table next_kind(latest: Kind, is_other_choice: Bool) -> Kind {
  :off_duty                 | _     => :on_duty
  :on_duty                  | false => :tie_up
  :tie_up or :transport_end | false => :transport_start
  :transport_start          | _     => :transport_end
  _                         | _     => :off_duty
}

fn events_from(moves: [Move]) -> List<Event> {
  var latest = Event { kind: :off_duty, at: 0 }
  moves.map(move => {
    kind = next_kind(latest.kind, move.is_other_choice)
    latest = Event { kind, at: latest.at + Int(move.is_a_minute_later) }
    latest
  })
}

fn Ledger.events(self, id: Str) -> List<Event> { @timeline(member(id))?.events() else [] }

test "tours under two IDs merge into the record of one, unless the IDs share an event" (
  moves: [Move; 12],
) {
  var ledger = Ledger.new(limits), id = "ann"
  events = events_from(moves)
  for index, event in events {
    if event.kind is :on_duty {
      id = if moves[index].is_mistyped { "anne" } else { "ann" }
    }

    ledger.apply(entry(id, event.kind, event.at))
    if ledger.events("anne").is_empty() { continue }

    if ledger.events("anne").any(each => ledger.events("ann").has(each)) {
      expect ledger.merged(merge_of("anne", "ann")) fails AmendmentRefused.misfit(_, _)
    } else {
      expect ledger.merged(merge_of("anne", "ann")).events("ann") == events[..=index]
    }
  }
}

fn with_two_ids(ann: [Event], anne: [Event]) -> Ledger {
  var ledger = Ledger.new(limits)
  for event in ann { ledger.apply(entry("ann", event.kind, event.at)) }
  for event in anne { ledger.apply(entry("anne", event.kind, event.at)) }
  ledger
}

// The journal only names a merge's IDs, and earlier builds added the events as a correction does.
test "a merge that earlier builds accepted gives the record that it gave then" (
  ann_moves: [Move; 5],
  anne_moves: [Move; 5],
) {
  ann = events_from(ann_moves).first_items(each(0..=5))
  delay: Time = each(0..=5)
  anne = events_from(anne_moves)
    .first_items(each(1..=5))
    .map(event => Event { ..event, at: event.at + delay })
  for (wrong, right) in [("anne", "ann"), ("ann", "anne")] {
    ledger = with_two_ids(ann, anne)
    if ledger.events(wrong).is_empty() { continue }
    timeline = copy ledger.timeline(member(right)) else Timeline.new()
    then = timeline.edited(Edits.new([], ledger.events(wrong))) catch _ { continue }
    expect ledger.merged(merge_of(wrong, right)).events(right) == then.events()
  }
}
