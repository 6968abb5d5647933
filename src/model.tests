// Compares the commands with a slow model of the spec, which writes down every minute. The model
// shares no code with the program.
import server/scenarios { CommandResult, run_command }
import ./helpers { advice, refusal, with_ledger }

// The model's clock starts at 2020-01-31T20:00Z, and the limits are small, so that a few steps can
// pass both of them and cross into February.
const february = 240
const tour_limit = 90
const month_limit = 150
const base_rest = 30

// `status` is what `hours` says of someone whose latest event was this one, during a tour.
table Verb        | word: Str         | done: Str           | status: Str {
  on_duty         | "on-duty"         | "went on duty"      | "on duty"
  tie_up          | "tie-up"          | "tied up"           | "tied up and waiting"
  transport_start | "transport-start" | "started transport" | "in transport"
  transport_end   | "transport-end"   | "ended transport"   | "tied up and waiting"
  off_duty        | "off-duty"        | "went off duty"     | ""
}

// Who a command names, as positions in the list of people.
type Crew = ann | bob | ann_and_bob | bob_and_ann

fn Crew.members(self) -> List<Int> {
  match self {
    :ann => [0]
    :bob => [1]
    :ann_and_bob => [0, 1]
    :bob_and_ann => [1, 0]
  }
}

// Most steps pick from the verbs that are allowed for the first member, so that tours get finished.
// `again` repeats that member's latest event, which may be new for the other.
type Choice = allowed(u8) | also_allowed(u8) | any_verb(Verb) | again
type Gap = Int where -5 <= it <= 100
data Step { crew: Crew, choice: Choice, gap: Gap, force: Bool }

// `after` is the latest event before this minute.
data WorkedMinute { at: Int, tour: Int, after: Verb }
data Release { start: Int, end: Int, rest: Int }

data Person {
  id: Text,
  last_verb: Verb = :off_duty,
  last_at: Int? = none,
  events: List<(Verb, Int)> = [],
  started_at: Int = 0,
  minutes: List<WorkedMinute> = [],
  releases: List<Release> = [],
  callable_at: Int = 0,
  corrections: List<Text> = [],        // The lines that `corrections` prints
  latest_correction: Text = "",        // Its lines, if nothing has happened since
  latest_merge: (Text, Text)? = none,  // Its command and its reply, if nothing has happened since
}

fn stamp(minute: Int) -> Text {
  moment = Moment.from_seconds(1_580_500_800 + minute * 60)
  "{"{moment}".first_bytes(16)}Z"
}

fn spell(event: (Verb, Int)) -> Text { "{event.0.word}@{stamp(event.1)}" }

fn month_name(minute: Int) -> Text {
  if minute < february { "2020-01" } else { "2020-02" }
}

fn length(minutes: Int) -> Text { "{minutes / 60}h{(minutes % 60).zero_pad(2)}m" }

fn duty(minutes: [WorkedMinute]) -> Text { length(minutes.count(each => each.after is :on_duty)) }

fn limbo(minutes: [WorkedMinute]) -> Text {
  length(minutes.count(each => each.after is not :on_duty))
}

fn in_month_of(minutes: [WorkedMinute], at: Int) -> List<WorkedMinute> {
  minutes.filter(minute => month_name(minute.at) == month_name(at))
}

fn Person.allowed(self) -> List<Verb> {
  match @last_verb {
    :off_duty => [:on_duty]
    :on_duty => [:tie_up, :off_duty]
    :tie_up | :transport_end => [:transport_start, :off_duty]
    :transport_start => [:transport_end]
  }
}

fn Person.has(self, verb: Verb, at: Int) -> Bool { @last_verb == verb and @last_at == at }

fn Person.accepts(self, verb: Verb, at: Int) -> Bool {
  @allowed().has(verb) and at >= (@last_at else at)
}

// What the clerk has to be told before an event that's accepted can be forced.
fn Person.warnings(self, verb: Verb, at: Int) -> List<Text> {
  var warnings = List<Text>()
  if @events.has((verb, at)) {
    warnings.push("{@id} already has this event, earlier in the same minute")
  }

  if verb is :on_duty and not @releases.is_empty() and at < @callable_at {
    warnings.push("{@id} is resting until {stamp(@callable_at)}")
  }

  if verb is not :on_duty and at > @started_at + tour_limit + 12 * 60 {
    warnings.push("{@id}'s tour would be {length(at - @started_at)} long")
  }

  warnings
}

fn Person.pass_time(edit self, until: Int) {
  if @last_verb is not :off_duty and @last_at is some(since) {
    for at in since..until {
      @minutes.push(WorkedMinute { at, tour: @releases.size, after: @last_verb })
    }
  }

  @last_at = until
}

fn Person.tour(self, index: Int) -> List<WorkedMinute> {
  @minutes.filter(minute => minute.tour == index)
}

fn Person.record(edit self, verb: Verb, at: Int) {
  @pass_time(at)
  @last_verb = verb
  @events.push((verb, at))
  @latest_correction = ""
  @latest_merge = none
  if verb is :on_duty { @started_at = at }
  if verb is not :off_duty { return }

  var excess = max(@tour(@releases.size).size - tour_limit, 0)
  for edge in [@started_at, at] {
    excess = max(excess, in_month_of(@minutes, edge).size - month_limit)
  }

  @releases.push(Release { start: @started_at, end: at, rest: base_rest + excess })
  @callable_at = max(@callable_at, at + base_rest + excess)
}

fn Person.acknowledgment(self, at: Int) -> Text {
  event = "{@id} {@last_verb.done} at {stamp(at)}\n"
  if @events.size == 1 { return "{event}  {@id} is new to the ledger\n" }
  if @last_verb is not :off_duty { return event }

  tour = @tour(@releases.size - 1)
  totals = "on duty {duty(tour)}, limbo {limbo(tour)}"
  rest = length(@releases[@releases.size - 1].rest)
  "{event}  {totals}, rest {rest}, next call {stamp(@callable_at)}\n"
}

fn Person.next_call(self) -> Text {
  if @last_verb is :off_duty {
    "{@id} may next be called at {stamp(@callable_at)}"
  } else {
    "{@id} is on a tour, and can't be called"
  }
}

// Goes on a minute at a time, and stops at the first that passes a limit.
fn Person.time_left(take self, at: Int) -> Int {
  var minute = at
  loop {
    @minutes.push(WorkedMinute { at: minute, tour: @releases.size, after: :on_duty })
    if @tour(@releases.size).size > tour_limit or in_month_of(@minutes, minute).size > month_limit {
      return minute - at
    }

    minute += 1
  }
}

fn Person.hours(take self, at: Int) -> List<Text> {
  @pass_time(at)
  tour = @tour(@releases.size)
  month = in_month_of(@minutes, at)
  tour_left = max(tour_limit - tour.size, 0)
  month_left = max(month_limit - month.size, 0)
  (status, label) = if @last_verb is not :off_duty {
    ("{@last_verb.status}", "this tour")
  } else if at < @callable_at {
    ("resting until {stamp(@callable_at)}", "next tour")
  } else {
    ("rested", "next tour")
  }

  [
    "{@id} has {length(@time_left(at))} left at {stamp(at)}, and is {status}",
    "on duty limbo left",
    "{label} {duty(tour)} {limbo(tour)} {length(tour_left)}",
    "{month_name(at)} {duty(month)} {limbo(month)} {length(month_left)}",
  ]
}

fn Person.history(self) -> List<Text> {
  first = @releases.first() else return ["{@id} hasn't finished a tour"]
  var lines: List<Text> = ["went on duty released on duty waiting riding rest"]
  for index, release in @releases {
    tour = @tour(index)
    waiting = tour.count(minute => minute.after is :tie_up | :transport_end)
    riding = tour.count(minute => minute.after is :transport_start)
    lengths = "{duty(tour)} {length(waiting)} {length(riding)} {length(release.rest)}"
    lines.push("{stamp(release.start)} {stamp(release.end)} {lengths}")
  }

  lines.push("")
  lines.push("month on duty limbo combined")
  finished = @minutes.filter(minute => minute.tour < @releases.size)
  var edges: List<Int> = [first.start, @releases[@releases.size - 1].end]
  edges.dedup_by(edge => edge < february)
  for edge in edges {
    month = in_month_of(finished, edge)
    lines.push("{month_name(edge)} {duty(month)} {limbo(month)} {length(month.size)}")
  }

  lines
}

// Returns whether the command had to be refused for want of --force, and if so checks that it was.
fn check_needs_force(result: CommandResult, warnings: [Text], force: Bool) -> Bool {
  if force or warnings.is_empty() { return false }
  expect result == refusal("{warnings.join("; ")} {advice}")
  true
}

fn check_unfit(result: CommandResult, unfit: Unfit) {
  expect (result.exit_code, result.stdout) == (1, "")
  expect result.stderr.contains(unfit.id) and result.stderr.contains(unfit.words)
}

fn take_step(edit people: [Person], step: Step, stretch: Int) {
  members = step.crew.members()
  lead = people[members[0]]
  allowed = lead.allowed()
  later = (members.filter_map(member => people[member].last_at).max() else 0) + step.gap * stretch
  (verb, at) = match step.choice {
    :allowed(index) | :also_allowed(index) => (allowed[Int(index) % allowed.size], later)
    :any_verb(chosen) => (chosen, later)
    :again => (lead.last_verb, lead.last_at else 0)
  }

  record(edit people, members, verb, at, step.force)
}

fn record(edit people: [Person], members: [Int], verb: Verb, at: Int, force: Bool) {
  ids = members.map(member => people[member].id).join(" ")
  flag = if force { " --force" } else { "" }
  result = run_command("{verb.word} {ids} --at {stamp(at)}{flag}")
  affected = members.filter(member => not people[member].has(verb, at))
  if affected.any(member => not people[member].accepts(verb, at)) {
    expect (result.exit_code, result.stdout) == (1, "")
    return
  }

  warnings = affected.flat_map(member => people[member].warnings(verb, at))
  if check_needs_force(result, warnings, force) { return }

  for member in affected { people[member].record(verb, at) }
  expect result.exit_code == 0
  expect result.stdout == members.map(member => people[member].acknowledgment(at)).join("")
}

const minute_order: List<Verb> = [:on_duty, :tie_up, :transport_end, :transport_start, :off_duty]

data Request { removed: List<(Verb, Int)> = [], added: List<(Verb, Int)> = [] }

// Each slip is at a position in the first member's events, so that many corrections fit.
type Offset = Int where -60 <= it <= 60

type Slip =
  | mistimed(u8, Offset)
  | extra_events(u8, u8)
  | missed_event(u8, Verb, Offset)
  | missed_tie_up(u8, Offset)
  | missed_ride(u8, Offset)
  | missed_tour(u8, Offset)

data Fix { crew: Crew, slip: Slip, force: Bool }

fn request_for(events: [(Verb, Int)], slip: Slip, stretch: Int) -> Request {
  if events.is_empty() { return Request { added: [(:on_duty, 0)] } }
  match slip {
    :mistimed(index, offset) => {
      (verb, at) = events[Int(index) % events.size]
      Request { removed: [(verb, at)], added: [(verb, at + offset * stretch)] }
    }
    :extra_events(index, count) => Request {
      removed: events[Int(index) % events.size..].first_items(1 + Int(count) % 5),
    }
    :missed_event(index, verb, offset) => Request { added: [(verb, near(events, index, offset))] }
    :missed_tie_up(index, offset) => Request { added: [(:tie_up, near(events, index, offset))] }
    :missed_ride(index, offset) => {
      at = near(events, index, offset)
      Request { added: [(:transport_end, at + 1), (:transport_start, at)] }
    }
    :missed_tour(index, offset) => {
      at = near(events, index, offset)
      Request { added: [(:off_duty, at), (:on_duty, at - offset.abs() / 4)] }
    }
  }
}

fn near(events: [(Verb, Int)], index: u8, offset: Offset) -> Int {
  events[Int(index) % events.size].1 + offset / 6
}

fn Request.lines(self) -> List<Text> {
  var lines = List<Text>()
  for (label, events) in [("removed", @removed), ("added", @added)] {
    for event in events.sorted_by(((verb, at)) => (at, minute_order.find(verb) else 0)) {
      lines.push("{label} {spell(event)}")
    }
  }

  lines
}

// How far the event would be into a rest, or beyond the longest tour that needs no --force.
fn Person.overrun(self, verb: Verb, at: Int) -> Int {
  if verb is not :on_duty { return max(at - @started_at - tour_limit - 12 * 60, 0) }
  if @releases.is_empty() { 0 } else { max(@callable_at - at, 0) }
}

// `words` are in the refusal, along with the member's ID.
data Unfit { id: Text, words: Text }
data Noted { verb: Verb, at: Int, overrun: Int = 0, tour_start: Int = 0 }

fn Person.known(self) -> Person {
  if @events.is_empty() { fail Unfit { id: @id, words: "isn't in the ledger" } }
  self
}

// Lists the events, so that each remembers its own overrun and tour.
fn Person.notes(self) -> List<Noted> {
  var notes = List<Noted>(), replayed = Person { id: @id }
  for (verb, at) in @events {
    overrun = replayed.overrun(verb, at)
    replayed.record(verb, at)
    notes.push(Noted { verb, at, overrun, tour_start: replayed.started_at })
  }

  notes
}

fn Person.edited_events(self, request: Request) -> List<Noted> {
  var notes = @notes()
  for event in request.removed {
    index = notes.find_last_where(note => (note.verb, note.at) == event)
    notes.remove(index else fail Unfit { id: @id, words: "to remove" })
  }

  notes.extend(request.added.map(((verb, at)) => Noted { verb, at }))
  notes.sorted_by(note => {
    has_gained = request.added.any(event => event.1 == note.at)
    (note.at, if has_gained { minute_order.find(note.verb) else 0 } else { 0 })
  })
}

// Each ID's events keep their order, and in a minute the tour that began earlier goes first.
fn Person.merged_events(self, wrong: Person) -> List<Noted> {
  if wrong.events.any(event => @events.has(event)) { fail Unfit { id: @id, words: "wouldn't fit" } }
  moved = wrong.notes().map(note => Noted { ..note, overrun: 0 })
  (@notes() + moved).sorted_by(note => (note.at, note.tour_start))
}

fn Person.corrected(self, request: Request, edit warnings: List<Text>) -> Person {
  @with_events(@edited_events(request), request, edit warnings)
}

// Starts again, and records just the events that count now.
fn Person.with_events(self, notes: [Noted], request: Request, edit warnings: List<Text>) -> Person {
  var person = Person { id: @id }
  for note in notes {
    event = spell((note.verb, note.at))
    if not person.accepts(note.verb, note.at) { fail Unfit { id: @id, words: "{event} wouldn't" } }
    if person.overrun(note.verb, note.at) > note.overrun {
      warnings.push(
        if note.verb is :on_duty {
          "{@id} is resting until {stamp(person.callable_at)} at {event}"
        } else {
          "{@id}'s tour would be {length(note.at - person.started_at)} long at {event}"
        }
      )
    }

    person.record(note.verb, note.at)
  }

  person.corrections = @corrections + ["2027-03-01T09:00Z slip"] + request.lines()
  person.latest_correction = request.lines().join(" ")
  person
}

fn correct(edit people: List<Person>, crew: Crew, request: Request, force: Bool) {
  ids = crew.members().map(member => people[member].id).join(" ")
  options = request.added.map(event => "--add {spell(event)}")
    + request.removed.map(event => "--remove {spell(event)}")
  flag = if force { " --force" } else { "" }
  result = run_command("correct {ids} {options.join(" ")} --reason slip{flag}")
  if Set.of(request.removed + request.added).size < options.size {
    expect (result.exit_code, result.stdout) == (2, "")
    return
  }

  var after = copy people, warnings = List<Text>()
  for member in crew.members() {
    if people[member].latest_correction == request.lines().join(" ") { continue }
    after[member] = people[member].known().corrected(request, edit warnings) catch unfit {
      return check_unfit(result, unfit)
    }
  }

  if check_needs_force(result, warnings, force) { return }

  people = after
  expect result.exit_code == 0
  expect result.stdout == crew.members().map(member => people[member].correction_reply()).join("")
}

fn Person.correction_reply(self) -> Text {
  call = if @events.is_empty() { "{@id} isn't in the ledger" } else { @next_call() }
  "{@id}'s record is corrected\n  {call}\n"
}

fn merge(edit people: List<Person>, wrong: Int, right: Int, force: Bool) {
  command = "merge {people[wrong].id} {people[right].id} --reason slip"
  result = run_command(if force { "{command} --force" } else { command })
  if wrong == right {
    expect (result.exit_code, result.stdout) == (2, "")
    return
  }

  if people[wrong].latest_merge is some((earlier, reply))
      and earlier == command
      and people[right].latest_merge == people[wrong].latest_merge {
    expect (result.exit_code, result.stdout) == (0, reply)
    return
  }

  events = people[wrong].events
  var after = copy people, warnings = List<Text>()
  {
    after[wrong] = people[wrong].known().corrected(Request { removed: events }, edit warnings)
    notes = people[right].merged_events(people[wrong])
    after[right] = people[right].with_events(notes, Request { added: events }, edit warnings)
  } catch unfit {
    return check_unfit(result, unfit)
  }

  if check_needs_force(result, warnings, force) { return }

  var reply = after[wrong].correction_reply() + after[right].correction_reply()
  if people[right].events.is_empty() { reply.add("  {people[right].id} is new to the ledger\n") }
  expect (result.exit_code, result.stdout) == (0, reply)
  for member in [wrong, right] { after[member].latest_merge = (command, reply) }
  people = after
}

// Returns the lines that a question prints, without the padding between columns.
fn answer(question: Str) -> List<Text> {
  result = run_command(question)
  expect result.exit_code == 0
  result.stdout.lines().map(line => line.words().list().join(" "))
}

fn check_answers(person: Person) {
  if not person.corrections.is_empty() {
    expect answer("corrections {person.id}") == person.corrections
  }

  latest = person.last_at else {
    expect run_command("next-call {person.id}").exit_code == 1
    return
  }

  // A rest is at least 30 minutes, so the second question may come before or after its end.
  for at in [latest + 20, latest + 45] {
    expect answer("hours {person.id} --at {stamp(at)}") == person.hours(at)
  }

  expect answer("next-call {person.id}") == [person.next_call()]
  expect answer("history {person.id}") == person.history()
  expect answer("events {person.id}") == person.events.map(event => spell(event))
}

type Who = Int where 0 <= it <= 2

type Turn =
  | step(Step)
  | fix(Fix)
  | repeat_fix(Crew)
  | tour(Who, gap: Gap, duty: Gap, limbo: Gap)
  | merge(wrong: Who, right: Who, force: Bool)
  | repeat_merge

// A tour starts after everyone's latest event, so that the tours of two IDs can often be merged.
fn add_tour(edit people: [Person], who: Who, gaps: [(Verb, Int)]) {
  var at = people.filter_map(person => person.last_at).max() else 0
  for (verb, gap) in gaps {
    at += gap
    record(edit people, [who], verb, at, force: true)
  }
}

fn compare_with_model(steps: [Step], stretch: Int = 1) -> List<Person> {
  compare_turns(steps.map(step => Turn.step(step)), stretch)
}

// Takes the turns with a power cut after each, and then asks about everyone, named or not. Each gap
// is multiplied by `stretch`. Before that, each of `first_tours` works a short tour, in that order.
fn compare_turns(
  turns: [Turn],
  stretch: Int,
  ids: [Str] = ["ANN", "BOB"],
  first_tours: [Who] = [],
) -> List<Person> {
  var people = ids.map(id => Person { id })
  limits = "--tour-limit {length(tour_limit)} --month-limit {length(month_limit)}"
  with_ledger("{limits} --base-rest {length(base_rest)}", () => {
    for who in first_tours {
      add_tour(edit people, who, [(:on_duty, 30), (:off_duty, 55)])
    }

    var request = Request { added: [(:on_duty, 0)] }, latest_merge = (1, 0)
    for turn in turns {
      match turn {
        :step(step) => take_step(edit people, step, stretch)
        :fix(fix) => {
          request = request_for(people[fix.crew.members()[0]].events, fix.slip, stretch)
          correct(edit people, fix.crew, request, fix.force)
        }
        :repeat_fix(crew) => correct(edit people, crew, request, false)
        :tour(who, gap, duty, limbo) => add_tour(edit people, who, [
          (:on_duty, gap),
          (:tie_up, duty * stretch),
          (:off_duty, limbo * stretch),
        ])
        :merge(wrong, right, force) => {
          latest_merge = (wrong, right)
          merge(edit people, wrong, right, force)
        }
        :repeat_merge => merge(edit people, latest_merge.0, latest_merge.1, false)
      }

      scenarios.power_loss()
      for person in people { check_answers(person) }
    }
  })

  people
}

test "every answer matches the model, though the power fails after each command" (steps: [Step; 24])
    with scenarios {
  set_time_limit(120s)
  _ = compare_with_model(steps)
}

// A gap of 90 is now exactly the longest tour that needs no --force.
test "the model agrees about tours that run far past the limit" (steps: [Step; 10]) with scenarios {
  set_time_limit(120s)
  _ = compare_with_model(steps, stretch: 9)
}

// Generated steps needn't get this far, so here's a run that's sure to.
test "the model agrees about a crew that passes each limit, in two months" with scenarios {
  events: List<(Crew, Verb, Gap)> = [
    (:ann, :on_duty, 0),
    (:ann, :off_duty, 100),
    (:bob_and_ann, :on_duty, 40),
    (:ann_and_bob, :tie_up, 50),
    (:ann_and_bob, :transport_start, 10),
    (:ann_and_bob, :transport_end, 15),
    (:ann_and_bob, :off_duty, 5),
    (:ann_and_bob, :on_duty, 10),
    (:ann_and_bob, :tie_up, 80),
    (:ann_and_bob, :off_duty, 5),
    (:bob, :on_duty, 100),
    (:bob, :off_duty, 85),
  ]
  people = compare_with_model(events.map(((crew, verb, gap)) => {
    Step { crew, choice: :any_verb(verb), gap, force: true }
  }))

  expect people[0].releases.map(release => release.rest) == [40, 60, 70]
  expect people[1].releases.map(release => release.rest) == [30, 30, 40]
}

// ANN's unused time in January runs out just before midnight, at midnight or just after.
test "the model agrees about the time left at the end of a month" with scenarios {
  events: List<(Verb, Gap)> = [(:on_duty, 0), (:off_duty, 89), (:on_duty, each(89, 90, 91))]
  _ = compare_with_model(events.map(((verb, gap)) => {
    Step { crew: :ann, choice: :any_verb(verb), gap, force: false }
  }))
}

type TurnWithoutMerges = Turn where it is :step(_) | :fix(_) | :repeat_fix(_)

// The crew starts with three tours, which pass both limits. The last begins in the minute of a
// release.
test "the model agrees about corrections, among later events" (
  turns: [TurnWithoutMerges; 12],
  is_slow: Bool,
) with scenarios {
  set_time_limit(120s)
  events: List<(Verb, Gap)> = [
    (:on_duty, 0),
    (:off_duty, 88),
    (:on_duty, 30),
    (:tie_up, 70),
    (:off_duty, 25),
    (:on_duty, 0),
    (:off_duty, 60),
  ]
  start = events.map(((verb, gap)) => {
    Turn.step(Step { crew: :ann_and_bob, choice: :any_verb(verb), gap, force: true })
  })

  _ = compare_turns(start + turns, if is_slow { 9 } else { 1 })
}

// ANN and BOB start with alternate tours, which only pass the monthly limit once they're merged.
test "the model agrees about merges among three IDs" (turns: [Turn; 15], is_slow: Bool)
    with scenarios {
  set_time_limit(120s)
  stretch = if is_slow { 9 } else { 1 }
  _ = compare_turns(turns, stretch, ids: ["ANN", "BOB", "CY"], first_tours: [0, 1, 0])
}

data Move { choice: u8, is_a_minute_later: Bool }

// This doesn't use the model's rule for a repeat. With no base rest, nothing else is in doubt.
test "repeating any earlier command without --force records nothing" (moves: [Move; 8])
    with scenarios {
  with_ledger("--base-rest 0h", () => {
    var person = Person { id: "ANN" }, at = 0, given = List<Text>()
    for move in moves {
      allowed = person.allowed()
      person.last_verb = allowed[Int(move.choice) % allowed.size]
      if move.is_a_minute_later { at += 1 }
      command = "{person.last_verb.word} ann --at {stamp(at)}"
      expect run_command("{command} --force").exit_code == 0
      given.push(command)
      for earlier in given {
        expect run_command(earlier).exit_code is 0 | 1
        expect scenarios.read_file("data/acknowledged") == "{1 + given.size}\n"
      }
    }
  })
}
