// The answers to a clerk's questions about one crew member.
import unicode
import hours/calendar { Time, format_minutes, format_time, month_of, months_between }
import hours/remaining { remaining, time_left }
import hours/rest { Limits, next_call, required_rest, rest_end }
import hours/timesheets { Event, Timesheet }
import hours/tours { Tour, month_totals }
import store/ledgers { Correction }
import store/members { Member }
import ./wording { describe_activity, describe_call, describe_next_call, format_event }

internal fn next_call_report(limits: Limits, member: Member, sheet: Timesheet) -> Text {
  "{describe_next_call(limits, member, sheet)}\n"
}

fn status(limits: Limits, sheet: Timesheet, at: Time) -> Text {
  // Nobody is said to be rested on a tour, or before every rest that they're owed has ended.
  claim if result == "rested" {
    sheet.open is none
      and every index in 0..sheet.finished.size { at >= rest_end(limits, sheet, index) }
  }

  claim if next_call(limits, sheet) is some(call) and at >= call { result == "rested" }

  if sheet.open is some(open) { return describe_activity(open.activity) }
  call = next_call(limits, sheet) else panic("there's no open tour")
  if at < call { "resting until {describe_call(call)}" } else { "rested" }
}

fn row(labels: [Text], lengths: [Int]) -> List<Text> {
  labels + lengths.map(minutes => format_minutes(minutes))
}

internal fn hours_report(limits: Limits, member: Member, sheet: Timesheet, at: Time) -> Text {
  require sheet.has_nothing_after(at)

  left = remaining(limits, sheet, at)
  tour = sheet.tour_at(at) else Tour.starting(at)
  month = month_of(at)
  totals = month_totals(sheet.tours_until(at), month)
  rows: List<List<Text>> = [
    ["", "on duty", "limbo", "left"],
    row(
      [if sheet.open is none { "next tour" } else { "this tour" }],
      [tour.on_duty, tour.limbo(), left.tour],
    ),
    row(["{month.name}"], [totals.on_duty, totals.limbo, left.month]),
  ]

  summary = "{member} has {format_minutes(time_left(limits, sheet, at))} left at {format_time(at)}"
  "{summary}, and is {status(limits, sheet, at)}\n"
    + unicode.format_table(rows, [:left, :right, :right, :right])
}

// Lists the finished tours, and then their totals for each month.
internal fn history_report(limits: Limits, member: Member, sheet: Timesheet) -> Text {
  first = sheet.finished.first() else return "{member} hasn't finished a tour\n"
  last = sheet.finished[sheet.finished.size - 1]

  var tours: List<List<Text>> = [
    ["went on duty", "released", "on duty", "waiting", "riding", "rest"],
  ]
  for index, tour in sheet.finished {
    rest = required_rest(limits, sheet, index)
    times = [format_time(tour.start), format_time(tour.end)]
    tours.push(row(times, [tour.on_duty, tour.waiting, tour.riding, rest]))
  }

  var months: List<List<Text>> = [["month", "on duty", "limbo", "combined"]]
  for month in months_between(first.start, last.end) {
    totals = month_totals(sheet.finished, month)
    months.push(row(["{month.name}"], [totals.on_duty, totals.limbo, totals.combined()]))
  }

  tour_table = unicode.format_table(tours, [:left, :left, :right, :right, :right, :right])
  month_table = unicode.format_table(months, [:left, :right, :right, :right])
  "{tour_table}\n{month_table}"
}

internal fn events_report(events: [Event]) -> Text {
  var text = ""
  for event in events { text.add("{format_event(event)}\n") }
  text
}

internal fn corrections_report(member: Member, corrections: [Correction]) -> Text {
  if corrections.is_empty() { return "{member} has no corrections\n" }
  var text = ""
  for correction in corrections {
    text.add("{format_time(correction.made_at)} {correction.reason}\n")
    for event in correction.edits.removed { text.add("  removed {format_event(event)}\n") }
    for event in correction.edits.added { text.add("  added {format_event(event)}\n") }
  }

  text
}
