// The rest that follows a tour, and when a crew member may next be called.
pub module

import ./calendar { Minutes, Time, month_of, months_between }
import ./timesheets { Timesheet }
import ./tours { minutes_in, month_totals }

// `tour` and `month` limit on-duty and limbo time together.
pub data Limits { tour: Minutes, month: Minutes, base_rest: Minutes }

// Returns the rest that's required after the tour at this index. If several limits were passed, the
// largest excess counts. It takes the whole timesheet, so that no caller can leave out a tour.
pub fn required_rest(limits: Limits, sheet: Timesheet, index: Int) -> Int {
  require 0 <= index < sheet.finished.size

  spec tours = sheet.finished[..=index]
  spec last = sheet.finished[index]
  spec extra = result - limits.base_rest

  // The rest is never shorter than the base rest.
  claim extra >= 0

  // It grows by all of the excess over each limit.
  claim extra >= last.end - last.start - limits.tour
  claim every month in months_between(last.start, last.end) {
    extra >= minutes_in(tours, month) - limits.month
  }

  // No month in which any minute of the tour fell has its excess overlooked.
  claim every at: Time {
    if last.start <= at <= last.end { extra >= minutes_in(tours, month_of(at)) - limits.month }
  }

  // It grows by nothing else.
  claim extra == 0
    or extra == last.end - last.start - limits.tour
    or any month in months_between(last.start, last.end) {
      extra == minutes_in(tours, month) - limits.month
    }

  tour = sheet.finished[index]
  var excess = max(tour.combined() - limits.tour, 0)
  for month in months_between(tour.start, tour.end) {
    totals = month_totals(sheet.finished[..=index], month)
    excess = max(excess, totals.combined() - limits.month)
  }

  limits.base_rest + excess
}

// Returns when the rest after the tour at this index ends, which may be past the last `Time`.
pub fn rest_end(limits: Limits, sheet: Timesheet, index: Int) -> Int {
  require 0 <= index < sheet.finished.size

  // The rest runs from the release, and is exactly the required rest.
  claim result - sheet.finished[index].end == required_rest(limits, sheet, index)

  sheet.finished[index].end + required_rest(limits, sheet, index)
}

// Lists the next call as it stood before any tour, and then after each release. The latest tour
// doesn't settle it, since someone who was called early is still owed the older rest.
pub fn next_calls(limits: Limits, sheet: Timesheet) -> List<Int> {
  claim result.size == sheet.finished.size + 1
  claim every count in 0..result.size { is_call_after(limits, sheet, count, result[count]) }

  var calls: List<Int> = [0]
  for index in 0..sheet.finished.size {
    invariant calls.size == index + 1
    invariant every count in 0..calls.size { is_call_after(limits, sheet, count, calls[count]) }

    calls.push(max(calls[index], rest_end(limits, sheet, index)))
  }

  calls
}

// Whether this is when the last of the rests after the first `count` tours ends.
pub spec fn is_call_after(limits: Limits, sheet: Timesheet, count: Int, call: Int) -> Bool {
  (every index in 0..count { call >= rest_end(limits, sheet, index) })
    and (call == 0 or any index in 0..count { call == rest_end(limits, sheet, index) })
}

// Returns the first minute at which the crew member may be called, or none until they're released.
pub fn next_call(limits: Limits, sheet: Timesheet) -> Int? {
  claim (result is none) == (sheet.open is not none)

  // No rest is cut short, and nobody is kept waiting once they have all ended.
  claim if result is some(call) {
    every index in 0..sheet.finished.size { call >= rest_end(limits, sheet, index) }
  }

  claim if result is some(call) {
    call == 0 or any index in 0..sheet.finished.size { call == rest_end(limits, sheet, index) }
  }

  // Nobody is called within the base rest of any release.
  claim if result is some(call) {
    every tour in sheet.finished { call - tour.end >= limits.base_rest }
  }

  if sheet.open is not none { return none }
  next_calls(limits, sheet)[sheet.finished.size]
}
