// A tour of duty, and how its minutes are counted.
pub module

import ./calendar { Minutes, Month, Time }

// What a crew member is doing during a tour. Waiting and riding come after a tie-up, and are limbo.
pub type Activity = working | waiting | riding

// A tour from going on duty until `end`. That's the release, or how far an open tour has come.
pub type Tour {
  pub readonly start: Time,
  pub readonly end: Time,
  pub readonly on_duty: Minutes = 0,
  pub readonly waiting: Minutes = 0,
  pub readonly riding: Minutes = 0,
}
  // On-duty minutes and limbo minutes add up to the whole tour.
  claim @on_duty + @waiting + @riding == @end - @start

pub fn Tour.starting(at: Time) -> Tour { Tour { start: at, end: at } }

pub fn Tour.limbo(self) -> Minutes {
  claim @on_duty + result == @end - @start

  @waiting + @riding
}

pub fn Tour.combined(self) -> Minutes {
  claim result == @end - @start

  @on_duty + @limbo()
}

// Returns the tour as it stands once `activity` has gone on until a later time.
pub fn Tour.continued(self, activity: Activity, until: Time) -> Tour {
  require @end <= until

  claim result.start == @start and result.end == until
  claim if activity is not :working { result.on_duty == @on_duty }
  claim if activity is not :waiting { result.waiting == @waiting }
  claim if activity is not :riding { result.riding == @riding }

  elapsed = until - @end
  match activity {
    :working => Tour { ..self, end: until, on_duty: @on_duty + elapsed }
    :waiting => Tour { ..self, end: until, waiting: @waiting + elapsed }
    :riding => Tour { ..self, end: until, riding: @riding + elapsed }
  }
}

pub spec fn is_in_order(tours: [Tour]) -> Bool {
  every later in 0..tours.size {
    every earlier in 0..later { tours[earlier].end <= tours[later].start }
  }
}

pub data Totals { on_duty: Int, limbo: Int }

pub fn Totals.combined(self) -> Int { @on_duty + @limbo }

// Returns how many of the minutes from `start` to `end` fall in the month.
fn overlap(start: Time, end: Time, month: Month) -> Minutes {
  max(min(Int(end), month.end) - max(start, month.start), 0)
}

// The minutes of the month during which the crew member was on one of these tours.
pub spec fn minutes_in(tours: [Tour], month: Month) -> Int {
  tours.sum(
    tour => tour.end.clamp(month.start, month.end) - tour.start.clamp(month.start, month.end)
  )
}

// The minutes of the month that fell between going on duty and stopping work.
spec fn duty_minutes_in(tours: [Tour], month: Month) -> Int {
  tours.sum(tour => {
    (tour.start + tour.on_duty).clamp(month.start, month.end)
      - tour.start.clamp(month.start, month.end)
  })
}

// Adds up the month's minutes. A tour that crosses into another month is split at midnight.
pub fn month_totals(tours: [Tour], month: Month) -> Totals {
  proved require is_in_order(tours)

  claim result.on_duty + result.limbo == minutes_in(tours, month)
  claim result.on_duty == duty_minutes_in(tours, month)
  claim result.on_duty >= 0 and result.limbo >= 0

  // Skipping the earlier months keeps a long career from taking quadratic time.
  recent = tours[tours.partition_point(tour => tour.end <= month.start)..]
  var totals = Totals { on_duty: 0, limbo: 0 }
  for tour in recent {
    if tour.start >= month.end { break }
    tie_up = tour.start + tour.on_duty
    totals.on_duty += overlap(tour.start, tie_up, month)
    totals.limbo += overlap(tie_up, tour.end, month)
  }

  totals
}
