// Compares the commands with the model, on generated turns and on some that are written out.
import server/scenarios { run_command }
import ../helpers { with_ledger }
import ./drivers { check_answers, correct, merge, record }
import ./people { Person, Request, Verb, base_rest, length, month_limit, stamp, tour_limit }

// Who a command names, as positions in the list of people.
type Crew = ann | bob | ann_and_bob | bob_and_ann

fn Crew.members(self) -> List<Int> {
  match self {
    :ann => [0]
    :bob => [1]
    :ann_and_bob => [0, 1]
    :bob_and_ann => [1, 0]
  }
}

// Most steps pick from the verbs that are allowed for the first member, so that tours get finished.
// `again` repeats that member's latest event, which may be new for the other.
type Choice = allowed(u8) | also_allowed(u8) | any_verb(Verb) | again
type Gap = Int where -5 <= it <= 100
data Step { crew: Crew, choice: Choice, gap: Gap, force: Bool }

fn take_step(edit people: [Person], step: Step, stretch: Int) {
  members = step.crew.members()
  lead = people[members[0]]
  allowed = lead.allowed()
  later = (members.filter_map(member => people[member].last_at).max() else 0) + step.gap * stretch
  (verb, at) = match step.choice {
    :allowed(index) | :also_allowed(index) => (allowed[Int(index) % allowed.size], later)
    :any_verb(chosen) => (chosen, later)
    :again => (lead.last_verb, lead.last_at else 0)
  }

  record(edit people, members, verb, at, step.force)
}

// Each slip is at a position in the first member's events, so that many corrections fit.
type Offset = Int where -60 <= it <= 60

type Slip =
  | mistimed(u8, Offset)
  | extra_events(u8, u8)
  | missed_event(u8, Verb, Offset)
  | missed_tie_up(u8, Offset)
  | missed_ride(u8, Offset)
  | missed_tour(u8, Offset)

data Fix { crew: Crew, slip: Slip, force: Bool }

fn request_for(events: [(Verb, Int)], slip: Slip, stretch: Int) -> Request {
  if events.is_empty() { return Request { added: [(:on_duty, 0)] } }
  match slip {
    :mistimed(index, offset) => {
      (verb, at) = events[Int(index) % events.size]
      Request { removed: [(verb, at)], added: [(verb, at + offset * stretch)] }
    }
    :extra_events(index, count) => Request {
      removed: events[Int(index) % events.size..].first_items(1 + Int(count) % 5),
    }
    :missed_event(index, verb, offset) => Request { added: [(verb, near(events, index, offset))] }
    :missed_tie_up(index, offset) => Request { added: [(:tie_up, near(events, index, offset))] }
    :missed_ride(index, offset) => {
      at = near(events, index, offset)
      Request { added: [(:transport_end, at + 1), (:transport_start, at)] }
    }
    :missed_tour(index, offset) => {
      at = near(events, index, offset)
      Request { added: [(:off_duty, at), (:on_duty, at - offset.abs() / 4)] }
    }
  }
}

fn near(events: [(Verb, Int)], index: u8, offset: Offset) -> Int {
  events[Int(index) % events.size].1 + offset / 6
}

type Who = Int where 0 <= it <= 2

type Turn =
  | step(Step)
  | fix(Fix)
  | repeat_fix(Crew)
  | tour(Who, gap: Gap, duty: Gap, limbo: Gap)
  | merge(wrong: Who, right: Who, force: Bool)
  | repeat_merge

// A tour starts after everyone's latest event, so that the tours of two IDs can often be merged.
fn add_tour(edit people: [Person], who: Who, gaps: [(Verb, Int)]) {
  var at = people.filter_map(person => person.last_at).max() else 0
  for (verb, gap) in gaps {
    at += gap
    record(edit people, [who], verb, at, force: true)
  }
}

fn compare_with_model(steps: [Step], stretch: Int = 1) -> List<Person> {
  compare_turns(steps.map(step => Turn.step(step)), stretch)
}

// Takes the turns with a power cut after each, and then asks about everyone, named or not. Each gap
// is multiplied by `stretch`. Before that, each of `first_tours` works a short tour, in that order.
fn compare_turns(
  turns: [Turn],
  stretch: Int,
  ids: [Str] = ["ANN", "BOB"],
  first_tours: [Who] = [],
) -> List<Person> {
  var people = ids.map(id => Person { id })
  limits = "--tour-limit {length(tour_limit)} --month-limit {length(month_limit)}"
  with_ledger("{limits} --base-rest {length(base_rest)}", () => {
    for who in first_tours {
      add_tour(edit people, who, [(:on_duty, 30), (:off_duty, 55)])
    }

    var request = Request { added: [(:on_duty, 0)] }, latest_merge = (1, 0)
    for turn in turns {
      match turn {
        :step(step) => take_step(edit people, step, stretch)
        :fix(fix) => {
          request = request_for(people[fix.crew.members()[0]].events, fix.slip, stretch)
          correct(edit people, fix.crew.members(), request, fix.force)
        }
        :repeat_fix(crew) => correct(edit people, crew.members(), request, false)
        :tour(who, gap, duty, limbo) => add_tour(edit people, who, [
          (:on_duty, gap),
          (:tie_up, duty * stretch),
          (:off_duty, limbo * stretch),
        ])
        :merge(wrong, right, force) => {
          latest_merge = (wrong, right)
          merge(edit people, wrong, right, force)
        }
        :repeat_merge => merge(edit people, latest_merge.0, latest_merge.1, false)
      }

      scenarios.power_loss()
      for person in people { check_answers(person) }
    }
  })

  people
}

test "every answer matches the model, though the power fails after each command" (steps: [Step; 24])
    with scenarios {
  set_time_limit(120s)
  _ = compare_with_model(steps)
}

// A gap of 90 is now exactly the longest tour that needs no --force.
test "the model agrees about tours that run far past the limit" (steps: [Step; 10]) with scenarios {
  set_time_limit(120s)
  _ = compare_with_model(steps, stretch: 9)
}

// Generated steps needn't get this far, so here's a run that's sure to.
test "the model agrees about a crew that passes each limit, in two months" with scenarios {
  events: List<(Crew, Verb, Gap)> = [
    (:ann, :on_duty, 0),
    (:ann, :off_duty, 100),
    (:bob_and_ann, :on_duty, 40),
    (:ann_and_bob, :tie_up, 50),
    (:ann_and_bob, :transport_start, 10),
    (:ann_and_bob, :transport_end, 15),
    (:ann_and_bob, :off_duty, 5),
    (:ann_and_bob, :on_duty, 10),
    (:ann_and_bob, :tie_up, 80),
    (:ann_and_bob, :off_duty, 5),
    (:bob, :on_duty, 100),
    (:bob, :off_duty, 85),
  ]
  people = compare_with_model(events.map(((crew, verb, gap)) => {
    Step { crew, choice: :any_verb(verb), gap, force: true }
  }))

  expect people[0].releases.map(release => release.rest) == [40, 60, 70]
  expect people[1].releases.map(release => release.rest) == [30, 30, 40]
}

// ANN's unused time in January runs out just before midnight, at midnight or just after.
test "the model agrees about the time left at the end of a month" with scenarios {
  events: List<(Verb, Gap)> = [(:on_duty, 0), (:off_duty, 89), (:on_duty, each(89, 90, 91))]
  _ = compare_with_model(events.map(((verb, gap)) => {
    Step { crew: :ann, choice: :any_verb(verb), gap, force: false }
  }))
}

type TurnWithoutMerges = Turn where it is :step(_) | :fix(_) | :repeat_fix(_)

// The crew starts with three tours, which pass both limits. The last begins in the minute of a
// release.
test "the model agrees about corrections, among later events" (
  turns: [TurnWithoutMerges; 12],
  is_slow: Bool,
) with scenarios {
  set_time_limit(120s)
  events: List<(Verb, Gap)> = [
    (:on_duty, 0),
    (:off_duty, 88),
    (:on_duty, 30),
    (:tie_up, 70),
    (:off_duty, 25),
    (:on_duty, 0),
    (:off_duty, 60),
  ]
  start = events.map(((verb, gap)) => {
    Turn.step(Step { crew: :ann_and_bob, choice: :any_verb(verb), gap, force: true })
  })

  _ = compare_turns(start + turns, if is_slow { 9 } else { 1 })
}

// ANN and BOB start with alternate tours, which only pass the monthly limit once they're merged.
test "the model agrees about merges among three IDs" (turns: [Turn; 15], is_slow: Bool)
    with scenarios {
  set_time_limit(120s)
  stretch = if is_slow { 9 } else { 1 }
  _ = compare_turns(turns, stretch, ids: ["ANN", "BOB", "CY"], first_tours: [0, 1, 0])
}

data Move { choice: u8, is_a_minute_later: Bool }

// This doesn't use the model's rule for a repeat. With no base rest, nothing else is in doubt.
test "repeating any earlier command without --force records nothing" (moves: [Move; 8])
    with scenarios {
  with_ledger("--base-rest 0h", () => {
    var person = Person { id: "ANN" }, at = 0, given = List<Text>()
    for move in moves {
      allowed = person.allowed()
      person.last_verb = allowed[Int(move.choice) % allowed.size]
      if move.is_a_minute_later { at += 1 }
      command = "{person.last_verb.word} ann --at {stamp(at)}"
      expect run_command("{command} --force").exit_code == 0
      given.push(command)
      for earlier in given {
        expect run_command(earlier).exit_code is 0 | 1
        expect scenarios.read_file("data/acknowledged") == "{1 + given.size}\n"
      }
    }
  })
}
