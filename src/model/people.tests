// A slow model of the spec, which writes down every minute. It shares no code with the program, and
// runs no commands.

// The model's clock starts at 2020-01-31T20:00Z, and the limits are small, so that a few steps can
// pass both of them and cross into February.
const february = 240
pub const tour_limit = 90
pub const month_limit = 150
pub const base_rest = 30

// `status` is what `hours` says of someone whose latest event was this one, during a tour.
pub table Verb    | word: Str         | done: Str           | status: Str {
  on_duty         | "on-duty"         | "went on duty"      | "on duty"
  tie_up          | "tie-up"          | "tied up"           | "tied up and waiting"
  transport_start | "transport-start" | "started transport" | "in transport"
  transport_end   | "transport-end"   | "ended transport"   | "tied up and waiting"
  off_duty        | "off-duty"        | "went off duty"     | ""
}

// `after` is the latest event before this minute.
pub data WorkedMinute { at: Int, tour: Int, after: Verb }
pub data Release { start: Int, end: Int, rest: Int }

pub data Person {
  id: Text,
  last_verb: Verb = :off_duty,
  last_at: Int? = none,
  events: List<(Verb, Int)> = [],
  started_at: Int = 0,
  minutes: List<WorkedMinute> = [],
  releases: List<Release> = [],
  callable_at: Int = 0,
  corrections: List<Text> = [],        // The lines that `corrections` prints
  latest_correction: Text = "",        // Its lines, if nothing has happened since
  latest_merge: (Text, Text)? = none,  // Its command and its reply, if nothing has happened since
}

pub fn stamp(minute: Int) -> Text {
  moment = Moment.from_seconds(1_580_500_800 + minute * 60)
  "{"{moment}".first_bytes(16)}Z"
}

pub fn spell(event: (Verb, Int)) -> Text { "{event.0.word}@{stamp(event.1)}" }

fn month_name(minute: Int) -> Text {
  if minute < february { "2020-01" } else { "2020-02" }
}

pub fn length(minutes: Int) -> Text { "{minutes / 60}h{(minutes % 60).zero_pad(2)}m" }

fn duty(minutes: [WorkedMinute]) -> Text { length(minutes.count(each => each.after is :on_duty)) }

fn limbo(minutes: [WorkedMinute]) -> Text {
  length(minutes.count(each => each.after is not :on_duty))
}

fn in_month_of(minutes: [WorkedMinute], at: Int) -> List<WorkedMinute> {
  minutes.filter(minute => month_name(minute.at) == month_name(at))
}

pub fn Person.allowed(self) -> List<Verb> {
  match @last_verb {
    :off_duty => [:on_duty]
    :on_duty => [:tie_up, :off_duty]
    :tie_up | :transport_end => [:transport_start, :off_duty]
    :transport_start => [:transport_end]
  }
}

pub fn Person.has(self, verb: Verb, at: Int) -> Bool { @last_verb == verb and @last_at == at }

pub fn Person.accepts(self, verb: Verb, at: Int) -> Bool {
  @allowed().has(verb) and at >= (@last_at else at)
}

// What the clerk has to be told before an event that's accepted can be forced.
pub fn Person.warnings(self, verb: Verb, at: Int) -> List<Text> {
  var warnings = List<Text>()
  if @events.has((verb, at)) {
    warnings.push("{@id} already has this event, earlier in the same minute")
  }

  if verb is :on_duty and not @releases.is_empty() and at < @callable_at {
    warnings.push("{@id} is resting until {stamp(@callable_at)}")
  }

  if verb is not :on_duty and at > @started_at + tour_limit + 12 * 60 {
    warnings.push("{@id}'s tour would be {length(at - @started_at)} long")
  }

  warnings
}

fn Person.pass_time(edit self, until: Int) {
  if @last_verb is not :off_duty and @last_at is some(since) {
    for at in since..until {
      @minutes.push(WorkedMinute { at, tour: @releases.size, after: @last_verb })
    }
  }

  @last_at = until
}

fn Person.tour(self, index: Int) -> List<WorkedMinute> {
  @minutes.filter(minute => minute.tour == index)
}

pub fn Person.record(edit self, verb: Verb, at: Int) {
  @pass_time(at)
  @last_verb = verb
  @events.push((verb, at))
  @latest_correction = ""
  @latest_merge = none
  if verb is :on_duty { @started_at = at }
  if verb is not :off_duty { return }

  var excess = max(@tour(@releases.size).size - tour_limit, 0)
  for edge in [@started_at, at] {
    excess = max(excess, in_month_of(@minutes, edge).size - month_limit)
  }

  @releases.push(Release { start: @started_at, end: at, rest: base_rest + excess })
  @callable_at = max(@callable_at, at + base_rest + excess)
}

pub fn Person.acknowledgment(self, at: Int) -> Text {
  event = "{@id} {@last_verb.done} at {stamp(at)}\n"
  if @events.size == 1 { return "{event}  {@id} is new to the ledger\n" }
  if @last_verb is not :off_duty { return event }

  tour = @tour(@releases.size - 1)
  totals = "on duty {duty(tour)}, limbo {limbo(tour)}"
  rest = length(@releases[@releases.size - 1].rest)
  "{event}  {totals}, rest {rest}, next call {stamp(@callable_at)}\n"
}

pub fn Person.next_call(self) -> Text {
  if @last_verb is :off_duty {
    "{@id} may next be called at {stamp(@callable_at)}"
  } else {
    "{@id} is on a tour, and can't be called"
  }
}

// Goes on a minute at a time, and stops at the first that passes a limit.
fn Person.time_left(take self, at: Int) -> Int {
  var minute = at
  loop {
    @minutes.push(WorkedMinute { at: minute, tour: @releases.size, after: :on_duty })
    if @tour(@releases.size).size > tour_limit or in_month_of(@minutes, minute).size > month_limit {
      return minute - at
    }

    minute += 1
  }
}

pub fn Person.hours(take self, at: Int) -> List<Text> {
  @pass_time(at)
  tour = @tour(@releases.size)
  month = in_month_of(@minutes, at)
  tour_left = max(tour_limit - tour.size, 0)
  month_left = max(month_limit - month.size, 0)
  (status, label) = if @last_verb is not :off_duty {
    ("{@last_verb.status}", "this tour")
  } else if at < @callable_at {
    ("resting until {stamp(@callable_at)}", "next tour")
  } else {
    ("rested", "next tour")
  }

  [
    "{@id} has {length(@time_left(at))} left at {stamp(at)}, and is {status}",
    "on duty limbo left",
    "{label} {duty(tour)} {limbo(tour)} {length(tour_left)}",
    "{month_name(at)} {duty(month)} {limbo(month)} {length(month_left)}",
  ]
}

pub fn Person.history(self) -> List<Text> {
  first = @releases.first() else return ["{@id} hasn't finished a tour"]
  var lines: List<Text> = ["went on duty released on duty waiting riding rest"]
  for index, release in @releases {
    tour = @tour(index)
    waiting = tour.count(minute => minute.after is :tie_up | :transport_end)
    riding = tour.count(minute => minute.after is :transport_start)
    lengths = "{duty(tour)} {length(waiting)} {length(riding)} {length(release.rest)}"
    lines.push("{stamp(release.start)} {stamp(release.end)} {lengths}")
  }

  lines.push("")
  lines.push("month on duty limbo combined")
  finished = @minutes.filter(minute => minute.tour < @releases.size)
  var edges: List<Int> = [first.start, @releases[@releases.size - 1].end]
  edges.dedup_by(edge => edge < february)
  for edge in edges {
    month = in_month_of(finished, edge)
    lines.push("{month_name(edge)} {duty(month)} {limbo(month)} {length(month.size)}")
  }

  lines
}

const minute_order: List<Verb> = [:on_duty, :tie_up, :transport_end, :transport_start, :off_duty]

pub data Request { removed: List<(Verb, Int)> = [], added: List<(Verb, Int)> = [] }

pub fn Request.lines(self) -> List<Text> {
  var lines = List<Text>()
  for (label, events) in [("removed", @removed), ("added", @added)] {
    for event in events.sorted_by(((verb, at)) => (at, minute_order.find(verb) else 0)) {
      lines.push("{label} {spell(event)}")
    }
  }

  lines
}

// How far the event would be into a rest, or beyond the longest tour that needs no --force.
fn Person.overrun(self, verb: Verb, at: Int) -> Int {
  if verb is not :on_duty { return max(at - @started_at - tour_limit - 12 * 60, 0) }
  if @releases.is_empty() { 0 } else { max(@callable_at - at, 0) }
}

// `words` are in the refusal, along with the member's ID.
pub data Unfit { id: Text, words: Text }
pub data Noted { verb: Verb, at: Int, overrun: Int = 0, tour_start: Int = 0 }

pub fn Person.known(self) -> Person {
  if @events.is_empty() { fail Unfit { id: @id, words: "isn't in the ledger" } }
  self
}

// Lists the events, so that each remembers its own overrun and tour.
fn Person.notes(self) -> List<Noted> {
  var notes = List<Noted>(), replayed = Person { id: @id }
  for (verb, at) in @events {
    overrun = replayed.overrun(verb, at)
    replayed.record(verb, at)
    notes.push(Noted { verb, at, overrun, tour_start: replayed.started_at })
  }

  notes
}

fn Person.edited_events(self, request: Request) -> List<Noted> {
  var notes = @notes()
  for event in request.removed {
    index = notes.find_last_where(note => (note.verb, note.at) == event)
    notes.remove(index else fail Unfit { id: @id, words: "to remove" })
  }

  notes.extend(request.added.map(((verb, at)) => Noted { verb, at }))
  notes.sorted_by(note => {
    has_gained = request.added.any(event => event.1 == note.at)
    (note.at, if has_gained { minute_order.find(note.verb) else 0 } else { 0 })
  })
}

// Each ID's events keep their order, and in a minute the tour that began earlier goes first.
pub fn Person.merged_events(self, wrong: Person) -> List<Noted> {
  if wrong.events.any(event => @events.has(event)) { fail Unfit { id: @id, words: "wouldn't fit" } }
  moved = wrong.notes().map(note => Noted { ..note, overrun: 0 })
  (@notes() + moved).sorted_by(note => (note.at, note.tour_start))
}

pub fn Person.corrected(self, request: Request, edit warnings: List<Text>) -> Person {
  @with_events(@edited_events(request), request, edit warnings)
}

// Starts again, and records just the events that count now.
pub fn Person.with_events(
  self,
  notes: [Noted],
  request: Request,
  edit warnings: List<Text>,
) -> Person {
  var person = Person { id: @id }
  for note in notes {
    event = spell((note.verb, note.at))
    if not person.accepts(note.verb, note.at) { fail Unfit { id: @id, words: "{event} wouldn't" } }
    if person.overrun(note.verb, note.at) > note.overrun {
      warnings.push(
        if note.verb is :on_duty {
          "{@id} is resting until {stamp(person.callable_at)} at {event}"
        } else {
          "{@id}'s tour would be {length(note.at - person.started_at)} long at {event}"
        }
      )
    }

    person.record(note.verb, note.at)
  }

  person.corrections = @corrections + ["2027-03-01T09:00Z slip"] + request.lines()
  person.latest_correction = request.lines().join(" ")
  person
}

pub fn Person.correction_reply(self) -> Text {
  call = if @events.is_empty() { "{@id} isn't in the ledger" } else { @next_call() }
  "{@id}'s record is corrected\n  {call}\n"
}
