// Gives each command to both the program and the model, and compares what they say.
import server/scenarios { CommandResult, run_command }
import ../helpers { advice, refusal }
import ./people { Person, Request, Unfit, Verb, spell, stamp }

// Returns whether the command had to be refused for want of --force, and if so checks that it was.
fn check_needs_force(result: CommandResult, warnings: [Text], force: Bool) -> Bool {
  if force or warnings.is_empty() { return false }
  expect result == refusal("{warnings.join("; ")} {advice}")
  true
}

fn check_unfit(result: CommandResult, unfit: Unfit) {
  expect (result.exit_code, result.stdout) == (1, "")
  expect result.stderr.contains(unfit.id) and result.stderr.contains(unfit.words)
}

pub fn record(edit people: [Person], members: [Int], verb: Verb, at: Int, force: Bool) {
  ids = members.map(member => people[member].id).join(" ")
  flag = if force { " --force" } else { "" }
  result = run_command("{verb.word} {ids} --at {stamp(at)}{flag}")
  affected = members.filter(member => not people[member].has(verb, at))
  if affected.any(member => not people[member].accepts(verb, at)) {
    expect (result.exit_code, result.stdout) == (1, "")
    return
  }

  warnings = affected.flat_map(member => people[member].warnings(verb, at))
  if check_needs_force(result, warnings, force) { return }

  for member in affected { people[member].record(verb, at) }
  expect result.exit_code == 0
  expect result.stdout == members.map(member => people[member].acknowledgment(at)).join("")
}

pub fn correct(edit people: List<Person>, members: [Int], request: Request, force: Bool) {
  ids = members.map(member => people[member].id).join(" ")
  options = request.added.map(event => "--add {spell(event)}")
    + request.removed.map(event => "--remove {spell(event)}")
  flag = if force { " --force" } else { "" }
  result = run_command("correct {ids} {options.join(" ")} --reason slip{flag}")
  if Set.of(request.removed + request.added).size < options.size {
    expect (result.exit_code, result.stdout) == (2, "")
    return
  }

  var after = copy people, warnings = List<Text>()
  for member in members {
    if people[member].latest_correction == request.lines().join(" ") { continue }
    after[member] = people[member].known().corrected(request, edit warnings) catch unfit {
      return check_unfit(result, unfit)
    }
  }

  if check_needs_force(result, warnings, force) { return }

  people = after
  expect result.exit_code == 0
  expect result.stdout == members.map(member => people[member].correction_reply()).join("")
}

pub fn merge(edit people: List<Person>, wrong: Int, right: Int, force: Bool) {
  command = "merge {people[wrong].id} {people[right].id} --reason slip"
  result = run_command(if force { "{command} --force" } else { command })
  if wrong == right {
    expect (result.exit_code, result.stdout) == (2, "")
    return
  }

  if people[wrong].latest_merge is some((earlier, reply))
      and earlier == command
      and people[right].latest_merge == people[wrong].latest_merge {
    expect (result.exit_code, result.stdout) == (0, reply)
    return
  }

  events = people[wrong].events
  var after = copy people, warnings = List<Text>()
  {
    after[wrong] = people[wrong].known().corrected(Request { removed: events }, edit warnings)
    notes = people[right].merged_events(people[wrong])
    after[right] = people[right].with_events(notes, Request { added: events }, edit warnings)
  } catch unfit {
    return check_unfit(result, unfit)
  }

  if check_needs_force(result, warnings, force) { return }

  var reply = after[wrong].correction_reply() + after[right].correction_reply()
  if people[right].events.is_empty() { reply.add("  {people[right].id} is new to the ledger\n") }
  expect (result.exit_code, result.stdout) == (0, reply)
  for member in [wrong, right] { after[member].latest_merge = (command, reply) }
  people = after
}

// Returns the lines that a question prints, without the padding between columns.
fn answer(question: Str) -> List<Text> {
  result = run_command(question)
  expect result.exit_code == 0
  result.stdout.lines().map(line => line.words().list().join(" "))
}

pub fn check_answers(person: Person) {
  if not person.corrections.is_empty() {
    expect answer("corrections {person.id}") == person.corrections
  }

  latest = person.last_at else {
    expect run_command("next-call {person.id}").exit_code == 1
    return
  }

  // A rest is at least 30 minutes, so the second question may come before or after its end.
  for at in [latest + 20, latest + 45] {
    expect answer("hours {person.id} --at {stamp(at)}") == person.hours(at)
  }

  expect answer("next-call {person.id}") == [person.next_call()]
  expect answer("history {person.id}") == person.history()
  expect answer("events {person.id}") == person.events.map(event => spell(event))
}
