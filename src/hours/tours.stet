// A tour of duty, and how its minutes are counted.
pub module

import ./calendar { Minutes, Time }

// What a crew member is doing during a tour. Waiting and riding come after a tie-up, and are limbo.
pub type Activity = working | waiting | riding

// A tour from going on duty until `end`. That's the release, or how far an open tour has come.
pub type Tour {
  pub readonly start: Time,
  pub readonly end: Time,
  pub readonly on_duty: Minutes = 0,
  pub readonly waiting: Minutes = 0,
  pub readonly riding: Minutes = 0,
}
  // On-duty minutes and limbo minutes add up to the whole tour.
  claim @on_duty + @waiting + @riding == @end - @start

pub fn Tour.starting(at: Time) -> Tour { Tour { start: at, end: at } }

pub fn Tour.limbo(self) -> Minutes {
  claim @on_duty + result == @end - @start

  @waiting + @riding
}

pub fn Tour.combined(self) -> Minutes {
  claim result == @end - @start

  @on_duty + @limbo()
}

// Returns the tour as it stands once `activity` has gone on until a later time.
pub fn Tour.continued(self, activity: Activity, until: Time) -> Tour {
  require @end <= until

  claim result.start == @start and result.end == until
  claim if activity is not :working { result.on_duty == @on_duty }
  claim if activity is not :waiting { result.waiting == @waiting }
  claim if activity is not :riding { result.riding == @riding }

  elapsed = until - @end
  match activity {
    :working => Tour { ..self, end: until, on_duty: @on_duty + elapsed }
    :waiting => Tour { ..self, end: until, waiting: @waiting + elapsed }
    :riding => Tour { ..self, end: until, riding: @riding + elapsed }
  }
}

pub spec fn is_in_order(tours: [Tour]) -> Bool {
  every later in 0..tours.size {
    every earlier in 0..later { tours[earlier].end <= tours[later].start }
  }
}
