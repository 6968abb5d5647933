// One crew member's tours, and which events may come next.
pub module

import ./calendar { Time }
import ./tours { Activity, Tour, is_in_order }

pub type Kind = on_duty | tie_up | transport_start | transport_end | off_duty
pub data Event { kind: Kind, at: Time }

pub type Refusal =
  | out_of_order(latest: Time)
  | not_on_duty
  | out_of_turn(Activity)  // The event can't follow what the crew member is doing.

// The tour that a crew member hasn't been released from, counted up to its latest event.
pub data OpenTour { so_far: Tour, activity: Activity }

pub type Timesheet {
  pub readonly finished: List<Tour> = [],
  pub readonly open: OpenTour? = none,
  pub readonly latest: Event? = none,
}
  // No two tours overlap.
  claim is_in_order(@finished)
  claim if @open is some(open) {
    every tour in @finished { tour.end <= open.so_far.start }
  }

  // Nothing has been counted past the latest event.
  claim every tour in @finished { @latest is some(latest) and tour.end <= latest.at }
  claim if @open is some(open) { @latest is some(latest) and open.so_far.end == latest.at }

pub fn Timesheet.new() -> Timesheet { Timesheet {} }

// A crew may change vehicles, so waiting and riding can alternate. Nobody goes back to work after a
// tie-up, and nobody is released in the middle of a ride.
pub table can_follow(activity: Activity, kind: Kind) -> Bool {
  :working             | :tie_up          => true
  :waiting             | :transport_start => true
  :riding              | :transport_end   => true
  :working or :waiting | :off_duty        => true
  _                    | _                => false
}

pub table activity_after(kind: Kind) -> Activity? {
  :on_duty                  => :working
  :tie_up or :transport_end => :waiting
  :transport_start          => :riding
  :off_duty                 => none
}

// Returns why the event can't be recorded, or none if it can. Events may share a minute.
pub fn Timesheet.refusal(self, event: Event) -> Refusal? {
  if @latest is some(latest) and event.at < latest.at { return :out_of_order(latest.at) }
  open = @open else return if event.kind is :on_duty { none } else { :not_on_duty }
  if can_follow(open.activity, event.kind) { none } else { :out_of_turn(open.activity) }
}

pub fn Timesheet.record(edit self, event: Event) fails Refusal {
  claim fails == ((old self).refusal(event) is not none)
  claim if fails { identical(self, old self) } else { @latest == event }

  // Events are accepted only in time order, and nobody is on two tours at once.
  claim if old @latest is some(latest) and event.at < latest.at { fails }
  claim if old @open is not none and event.kind is :on_duty { fails }

  // A tour starts at the on-duty event, and each later event continues it until the release.
  claim if succeeds and event.kind is :on_duty {
    @open is some(open) and open.so_far.start == event.at
  }

  claim if succeeds and old @open is some(before) {
    spec tour = before.so_far.continued(before.activity, event.at)
    if event.kind is :off_duty {
      @open is none and @finished == old @finished + [tour]
    } else {
      @open is some(open) and open.so_far == tour
    }
  }

  claim if event.kind is not :off_duty { @finished == old @finished }

  // Time counts as duty from going on duty until the next event, and never after that.
  claim if succeeds and @open is some(open) {
    (open.activity is :working) == (event.kind is :on_duty)
  }

  if @refusal(event) is some(reason) { fail reason }
  tour = match @open {
    some(open) => open.so_far.continued(open.activity, event.at)
    none => Tour.starting(event.at)
  }

  if activity_after(event.kind) is some(activity) {
    @open = OpenTour { so_far: tour, activity }
  } else {
    @open = none
    @finished.push(tour)
  }

  @latest = event
}

// Returns the open tour as it stands at `at`, supposing that nothing has changed since its latest
// event.
pub fn Timesheet.tour_at(self, at: Time) -> Tour? {
  require @has_nothing_after(at)

  open = try @open
  open.so_far.continued(open.activity, at)
}

// Returns the finished tours, and then the open one as it stands at `at`.
pub fn Timesheet.tours_until(self, at: Time) -> List<Tour> {
  require @has_nothing_after(at)

  claim is_in_order(result)
  claim result == if @tour_at(at) is some(tour) { @finished + [tour] } else { @finished }

  var all = copy @finished
  if @tour_at(at) is some(tour) { all.push(tour) }
  all
}

pub fn Timesheet.has_nothing_after(self, at: Time) -> Bool {
  latest = @latest else return true
  latest.at <= at
}
