// Compares the commands with a slow model of the spec, which writes down every minute. The model
// shares no code with the program.
import server/scenarios { run_command }
import ./main

// The model's clock starts at 2020-01-31T20:00Z, and the limits are small, so that a few steps can
// pass both of them and cross into February.
const february = 240
const tour_limit = 90
const month_limit = 150
const base_rest = 30

table Verb        | word: Str {
  on_duty         | "on-duty"
  tie_up          | "tie-up"
  transport_start | "transport-start"
  transport_end   | "transport-end"
  off_duty        | "off-duty"
}

// Most steps pick from the verbs that are allowed, so that tours get finished.
type Choice = allowed(u8) | also_allowed(u8) | any_verb(Verb)
type Gap = Int where -5 <= it <= 100
data Step { is_ann: Bool, choice: Choice, gap: Gap, force: Bool }

data WorkedMinute { at: Int, tour: Int, is_limbo: Bool }

data Person {
  last_verb: Verb = :off_duty,
  last_at: Int? = none,
  tour: Int = 0,
  minutes: List<WorkedMinute> = [],
  callable_at: Int = 0,
}

fn stamp(minute: Int) -> Text {
  moment = Moment.from_seconds(1_580_500_800 + minute * 60)
  "{"{moment}".first_bytes(16)}Z"
}

fn length(minutes: Int) -> Text { "{minutes / 60}h{(minutes % 60).zero_pad(2)}m" }

fn Person.allowed(self) -> List<Verb> {
  match @last_verb {
    :off_duty => [:on_duty]
    :on_duty => [:tie_up, :off_duty]
    :tie_up | :transport_end => [:transport_start, :off_duty]
    :transport_start => [:transport_end]
  }
}

fn Person.pass_time(edit self, until: Int) {
  if @last_verb is not :off_duty and @last_at is some(since) {
    for at in since..until {
      @minutes.push(WorkedMinute { at, tour: @tour, is_limbo: @last_verb is not :on_duty })
    }
  }

  @last_at = until
}

fn Person.this_tour(self) -> List<WorkedMinute> { @minutes.filter(minute => minute.tour == @tour) }

fn Person.in_month_of(self, at: Int) -> Int {
  @minutes.count(minute => (minute.at < february) == (at < february))
}

// Returns the line that sums up the tour.
fn Person.release(edit self, at: Int) -> Text {
  tour = @this_tour()
  var excess = max(max(tour.size - tour_limit, @in_month_of(at) - month_limit), 0)
  if tour.first() is some(first) { excess = max(excess, @in_month_of(first.at) - month_limit) }
  @callable_at = max(@callable_at, at + base_rest + excess)
  @tour += 1

  limbo = tour.count(minute => minute.is_limbo)
  totals = "on duty {length(tour.size - limbo)}, limbo {length(limbo)}"
  "  {totals}, rest {length(base_rest + excess)}, next call {stamp(@callable_at)}"
}

fn take_step(edit person: Person, id: Str, step: Step) {
  at = (person.last_at else 0) + step.gap
  allowed = person.allowed()
  verb = match step.choice {
    :allowed(index) | :also_allowed(index) => allowed[Int(index) % allowed.size]
    :any_verb(chosen) => chosen
  }

  flag = if step.force { " --force" } else { "" }
  result = run_command("{verb.word} {id} --at {stamp(at)}{flag}")
  is_repeat = verb == person.last_verb and person.last_at == at
  is_known = person.last_at is not none
  is_early = is_known and verb is :on_duty and at < person.callable_at and not step.force
  is_accepted = allowed.has(verb) and (step.gap >= 0 or not is_known) and not is_early
  expect result.exit_code == if is_accepted or is_repeat { 0 } else { 1 }
  if not is_accepted { return }

  person.pass_time(at)
  person.last_verb = verb
  if verb is :off_duty { expect result.stdout.lines()[1] == person.release(at) }
}

fn check_answers(take person: Person, id: Str) {
  at = (person.last_at else return) + 20
  person.pass_time(at)
  left = max(min(tour_limit - person.this_tour().size, month_limit - person.in_month_of(at)), 0)
  expect run_command("hours {id} --at {stamp(at)}").stdout
    .starts_with("{id} has {length(left)} left")
  expect run_command("next-call {id}").stdout
    == if person.last_verb is :off_duty {
      "{id} may next be called at {stamp(person.callable_at)}\n"
    } else {
      "{id} is on a tour, and can't be called\n"
    }
}

test "every answer matches the model, though the power fails after each command" (steps: [Step; 24])
    with scenarios {
  scenarios.run(main.main, autostart: false, () => {
    limits = "--tour-limit {length(tour_limit)} --month-limit {length(month_limit)}"
    expect run_command("init {limits} --base-rest {length(base_rest)}").exit_code == 0
    var ann = Person {}, bob = Person {}
    for step in steps {
      id = if step.is_ann { "ANN" } else { "BOB" }
      edit person = if step.is_ann { ann } else { bob }
      take_step(edit person, id, step)
      scenarios.power_loss()
      check_answers(person, id)
    }
  })
}
