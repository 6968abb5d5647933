import ./helpers

fn after_edits(
  recorded: [(Kind, Time)],
  removed: [(Kind, Time)] = [],
  added: [(Kind, Time)] = [],
) -> List<(Kind, Time)> {
  var timeline = Timeline.new()
  for event in helpers.events_of(recorded) { timeline.record(event) }
  edited = timeline.edited(Edits.new(helpers.events_of(removed), helpers.events_of(added)))
  edited.events().map(event => (event.kind, event.at))
}

const two_tours: List<(Kind, Time)> = [(:on_duty, 0), (:off_duty, 5), (:on_duty, 7), (:off_duty, 9)]

test "removals and additions are one change, though neither fits alone" {
  expect after_edits(two_tours, removed: [(:off_duty, 5)], added: [(:off_duty, 6), (:tie_up, 5)])
    == [(:on_duty, 0), (:tie_up, 5), (:off_duty, 6), (:on_duty, 7), (:off_duty, 9)]
  expect after_edits(two_tours, removed: two_tours).is_empty()
}

test "only an event that's there can be removed" {
  absent = each(Event { kind: :tie_up, at: 5 }, Event { kind: :off_duty, at: 6 })
  expect after_edits(two_tours, removed: [(absent.kind, absent.at)]) fails Misfit.missing(_)
}

test "the first event that doesn't fit is named, though the edits may not name it" {
  expect after_edits(two_tours, removed: [(:off_duty, 5)], added: [
    (:tie_up, 10),
  ]) fails Misfit.out_of_turn(Event { kind: :on_duty, at: 7 }, :out_of_turn(:working))
  expect after_edits(two_tours, removed: [(:on_duty, 0)]) fails Misfit.out_of_turn(
    Event { kind: :off_duty, at: 5 },
    :not_on_duty,
  )
  expect after_edits(two_tours, added: [(:off_duty, 9)]) fails Misfit.out_of_turn(
    Event { kind: :off_duty, at: 9 },
    :not_on_duty,
  )
}

const back_to_back: List<(Kind, Time)> = [
  (:on_duty, 0),
  (:off_duty, 5),
  (:on_duty, 5),
  (:tie_up, 5),
  (:off_duty, 5),
]

test "of two alike the later goes, and a minute that gains nothing keeps its order" {
  expect after_edits(back_to_back, removed: [(:off_duty, 5)]) == back_to_back[..4]
  expect after_edits(back_to_back, added: [(:tie_up, 4)])[2..] == back_to_back[1..]
}

test "a minute that gains an event is put in order, even if that doesn't fit" {
  riding: List<(Kind, Time)> = [(:on_duty, 0), (:tie_up, 1), (:transport_start, 2)]
  change: List<(Kind, Time)> = [(:transport_end, 3), (:transport_start, 3)]
  expect after_edits(riding, added: change.reversed()) == riding + change
  expect after_edits(back_to_back[..3], added: [(:tie_up, 5)]) fails Misfit.out_of_turn(
    Event { kind: :on_duty, at: 5 },
    _,
  )
}
