// How much time a crew member has left before a limit is passed.
pub module

import ./calendar { Time, month_of }
import ./rest { Limits }
import ./timesheets { Timesheet }
import ./tours { minutes_in, month_totals }

// The minutes that are left under each limit. Someone who is off duty has a whole tour left.
pub data Remaining { tour: Int, month: Int }

pub fn Remaining.least(self) -> Int { min(@tour, @month) }

pub fn remaining(limits: Limits, sheet: Timesheet, at: Time) -> Remaining {
  require sheet.has_nothing_after(at)

  spec tour_used = if sheet.open is some(open) { at - open.so_far.start } else { 0 }
  spec month_used = minutes_in(sheet.tours_until(at), month_of(at))
  claim result.tour == max(limits.tour - tour_used, 0)
  claim result.month == max(limits.month - month_used, 0)

  // Using all the time that's said to be left takes nobody past a limit.
  claim if result.least() > 0 {
    tour_used + result.least() <= limits.tour and month_used + result.least() <= limits.month
  }

  in_tour = sheet.tour_at(at)?.combined() else 0
  in_month = month_totals(sheet.tours_until(at), month_of(at)).combined()
  Remaining { tour: max(limits.tour - in_tour, 0), month: max(limits.month - in_month, 0) }
}
