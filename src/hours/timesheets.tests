import ./helpers { sheet_of }

test "a tour with no tie-up is all duty" {
  tour = sheet_of([(:on_duty, 100), (:off_duty, 580)]).finished[0]
  expect (tour.on_duty, tour.limbo()) == (480, 0)
}

test "waiting and riding are limbo, however many rides there are" {
  sheet = sheet_of([
    (:on_duty, 0),
    (:tie_up, 700),
    (:transport_start, 730),
    (:transport_end, 790),
    (:transport_start, 800),
    (:transport_end, 845),
    (:off_duty, 850),
  ])
  tour = sheet.finished[0]
  expect (tour.on_duty, tour.waiting, tour.riding) == (700, 45, 105)
  expect (tour.limbo(), tour.combined()) == (150, 850)
}

test "events may share a minute, but can't go back in time" {
  expect sheet_of([(:on_duty, 5), (:tie_up, 5), (:off_duty, 5), (:on_duty, 5)]).finished.size == 1
  expect sheet_of([(:on_duty, 5), (:tie_up, 4)]) fails :out_of_order(5)
  expect sheet_of([(:on_duty, 5), (:off_duty, 9), (:on_duty, 8)]) fails :out_of_order(9)
}

test "which events may come next at each stage of a tour" {
  stages: List<(Kind, List<Kind>)> = [
    (:on_duty, [:tie_up, :off_duty]),
    (:tie_up, [:transport_start, :off_duty]),
    (:transport_start, [:transport_end]),
    (:transport_end, [:transport_start, :off_duty]),
    (:off_duty, [:on_duty]),
  ]
  var sheet = Timesheet.new()
  expect sheet.refusal(Event { kind: :tie_up, at: 0 }) == :not_on_duty
  for (kind, allowed) in stages {
    sheet.record(Event { kind, at: 0 })
    expect Kind.all.filter(next => sheet.refusal(Event { kind: next, at: 1 }) is none) == allowed
  }
}
