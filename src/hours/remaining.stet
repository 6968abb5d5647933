// How much time a crew member has left before a limit is passed.
pub module

import ./calendar { Time, last_time, longest_month, month_of, months_between }
import ./rest { Limits }
import ./timesheets { Timesheet }
import ./tours { minutes_in, month_totals }

// The minutes that are left under each limit. Someone who is off duty has a whole tour left.
pub data Remaining { tour: Int, month: Int }

pub fn remaining(limits: Limits, sheet: Timesheet, at: Time) -> Remaining {
  require sheet.has_nothing_after(at)

  spec tour_used = if sheet.open is some(open) { at - open.so_far.start } else { 0 }
  spec month_used = minutes_in(sheet.tours_until(at), month_of(at))
  claim result.tour == max(limits.tour - tour_used, 0)
  claim result.month == max(limits.month - month_used, 0)

  in_tour = sheet.tour_at(at)?.combined() else 0
  in_month = month_totals(sheet.tours_until(at), month_of(at)).combined()
  Remaining { tour: max(limits.tour - in_tour, 0), month: max(limits.month - in_month, 0) }
}

// Whether someone who goes on from `at` is past a limit once they have worked `minute` too.
spec fn passes_limit(limits: Limits, sheet: Timesheet, at: Time, minute: Time) -> Bool {
  start = if sheet.open is some(open) { open.so_far.start } else { at }
  month = month_of(minute)
  minute + 1 - start > limits.tour
    or minutes_in(sheet.finished, month) + minute + 1 - max(start, month.start) > limits.month
}

// Returns the longest that the crew member could go on from `at` without passing a limit. For
// someone who is off duty, that's a tour that starts then.
pub fn time_left(limits: Limits, sheet: Timesheet, at: Time) -> Int {
  require sheet.has_nothing_after(at)

  claim 0 <= result <= remaining(limits, sheet, at).tour

  // Working all the time that's said to be left passes no limit.
  claim every minute: Time {
    if at <= minute < at + result { not passes_limit(limits, sheet, at, minute) }
  }

  // One more minute would pass one.
  claim if at + result <= last_time { passes_limit(limits, sheet, at, at + result) }

  tour_left = remaining(limits, sheet, at).tour
  tours = sheet.tours_until(at)
  for month in months_between(at, min(at + tour_left, last_time)) {
    unused = max(limits.month - month_totals(tours, month).combined(), 0)
    runs_out = max(at, month.start) + unused
    if runs_out < month.end { return min(tour_left, runs_out - at) }
  }

  // The calendar ends with a December, so only a tour that outlasts it can run out in the January
  // after. If it lasts through that month, it lasts through any.
  if limits.month >= longest_month { return tour_left }
  min(tour_left, last_time + 1 + limits.month - at)
}
