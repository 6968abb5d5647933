// One crew member's tours, and which events may come next.
pub module

import ./calendar { Time }
import ./tours { Activity, Tour, is_in_order }

pub type Kind = on_duty | tie_up | transport_start | transport_end | off_duty
pub data Event { kind: Kind, at: Time }

pub type Refusal =
  | out_of_order(latest: Time)
  | not_on_duty
  | out_of_turn(Activity)  // The event can't follow what the crew member is doing.

// The tour that a crew member hasn't been released from, counted up to its latest event.
pub data OpenTour { so_far: Tour, activity: Activity }

pub type Timesheet {
  pub readonly finished: List<Tour> = [],
  pub readonly open: OpenTour? = none,
  pub readonly latest: Event? = none,
}
  // No two tours overlap.
  claim is_in_order(@finished)
  claim if @open is some(open) {
    every tour in @finished { tour.end <= open.so_far.start }
  }

  // Nothing has been counted past the latest event.
  claim every tour in @finished { @latest is some(latest) and tour.end <= latest.at }
  claim if @open is some(open) { @latest is some(latest) and open.so_far.end == latest.at }

  // The latest event settles what the crew member is doing.
  claim @open?.activity == activity_after(@latest?.kind else :off_duty)

  // A tour's duty all comes before its limbo, which is how `month_totals` places it.
  claim if @open is some(open) and open.activity is :working { open.so_far.limbo() == 0 }

pub fn Timesheet.new() -> Timesheet { Timesheet {} }

// A crew may change vehicles, so waiting and riding can alternate. Nobody goes back to work after a
// tie-up, and nobody is released in the middle of a ride.
pub table can_follow(activity: Activity, kind: Kind) -> Bool {
  :working             | :tie_up          => true
  :waiting             | :transport_start => true
  :riding              | :transport_end   => true
  :working or :waiting | :off_duty        => true
  _                    | _                => false
}

pub table activity_after(kind: Kind) -> Activity? {
  :on_duty                  => :working
  :tie_up or :transport_end => :waiting
  :transport_start          => :riding
  :off_duty                 => none
}

// The order of a tour's events, as NOTES.md gives it. It's written apart from the tables above, so
// that a slip in them can't change it too.
internal spec fn may_come_after(previous: Kind, next: Kind) -> Bool {
  match next {
    :on_duty => previous is :off_duty
    :tie_up => previous is :on_duty
    :transport_start => previous is :tie_up | :transport_end
    :transport_end => previous is :transport_start
    :off_duty => previous is :on_duty | :tie_up | :transport_end
  }
}

// Returns why the event can't come next, or none if it can. Events may share a minute.
pub fn refusal_after(previous: Event?, event: Event) -> Refusal? {
  if previous is some(latest) and event.at < latest.at { return :out_of_order(latest.at) }
  activity = activity_after(previous?.kind else :off_duty) else {
    return if event.kind is :on_duty { none } else { :not_on_duty }
  }

  if can_follow(activity, event.kind) { none } else { :out_of_turn(activity) }
}

pub fn Timesheet.refusal(self, event: Event) -> Refusal? { refusal_after(@latest, event) }

pub fn Timesheet.record(edit self, event: Event) fails Refusal {
  claim fails == ((old self).refusal(event) is not none)
  claim if fails { identical(self, old self) } else { @latest == event }

  // Every event that's in time order and in its turn is accepted, and no other.
  claim succeeds == match old @latest {
    some(latest) => latest.at <= event.at and may_come_after(latest.kind, event.kind)
    none => event.kind is :on_duty
  }

  // A tour starts at the on-duty event, and each later event continues it until the release.
  claim if succeeds and event.kind is :on_duty {
    @open is some(open) and open.so_far.start == event.at
  }

  claim if succeeds and old @open is some(before) {
    spec tour = before.so_far.continued(before.activity, event.at)
    if event.kind is :off_duty {
      @open is none and @finished == old @finished + [tour]
    } else {
      @open is some(open) and open.so_far == tour
    }
  }

  claim if event.kind is not :off_duty { @finished == old @finished }

  // Time counts as duty from going on duty until the next event, and never after that.
  claim if succeeds and @open is some(open) {
    (open.activity is :working) == (event.kind is :on_duty)
  }

  // All the time before a tie-up is duty, and a ride runs from its start until the next event.
  claim if succeeds and @open is some(open) {
    (event.kind is not :tie_up or open.so_far.start + open.so_far.on_duty == event.at)
      and (open.activity is :riding) == (event.kind is :transport_start)
  }

  if @refusal(event) is some(reason) { fail reason }
  tour = match @open {
    some(open) => open.so_far.continued(open.activity, event.at)
    none => Tour.starting(event.at)
  }

  if activity_after(event.kind) is some(activity) {
    @open = OpenTour { so_far: tour, activity }
  } else {
    @open = none
    @finished.push(tour)
  }

  @latest = event
}

// Returns the open tour as it stands at `at`, supposing that nothing has changed since its latest
// event.
pub fn Timesheet.tour_at(self, at: Time) -> Tour? {
  require @has_nothing_after(at)

  claim (result is none) == (@open is none)
  claim if @open is some(open) and result is some(tour) {
    tour.start == open.so_far.start
      and tour.end == at
      and tour.on_duty
        == if open.activity is :working { at - tour.start } else { open.so_far.on_duty }
  }

  open = try @open
  open.so_far.continued(open.activity, at)
}

// Returns the finished tours, and then the open one as it stands at `at`.
pub fn Timesheet.tours_until(self, at: Time) -> List<Tour> {
  require @has_nothing_after(at)

  claim is_in_order(result)
  claim result == if @tour_at(at) is some(tour) { @finished + [tour] } else { @finished }

  var all = copy @finished
  if @tour_at(at) is some(tour) { all.push(tour) }
  all
}

pub fn Timesheet.has_nothing_after(self, at: Time) -> Bool {
  latest = @latest else return true
  latest.at <= at
}
