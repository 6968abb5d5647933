// Carries out a clerk's command, and returns what to print.
pub module

import error
import io
import hours/calendar { Time, time_of }
import hours/rest { Limits }
import hours/timesheets { Event, Kind, Timesheet }
import server/wal
import store/journal
import store/ledgers { Correction, AmendmentRefused, Entry, Ledger, Merge, Refused }
import store/members { Member }
import store/tally
import ./correction_doubts { adds_no_long_tour, find_correction_doubts, gives_no_long_tour }
import ./doubts { find_doubts }
import ./options { Command, CorrectOptions, EventOptions, MergeOptions }
import ./reports
import ./wording

pub type Failure =
  | refused(Text)  // The rules don't allow it, and nothing was changed.
  | broken(Text)   // The ledger or the clock couldn't be used.

pub fn run(folder: Path, command: Command) -> Text fails Failure {
  dispatch(folder, command) catch e {
    fail match e {
      Failure(failure) => failure
      Refused(refused) => Failure.refused(wording.describe_refusal(refused))
      AmendmentRefused(refused) => Failure.refused(wording.describe_amendment_refusal(refused))
      journal.Problem(:no_ledger) =>
        Failure.broken("there's no ledger there: check --data, or start one with init")
      journal.Problem(:other_limits(limits)) =>
        Failure.refused("the ledger already exists, with {wording.describe_limits(limits)}")
      journal.Problem(:missing_file) => Failure.broken(
        "one of the journal's two files is missing: init replaces it if it was only the spare"
      )
      journal.Problem(:damaged) => Failure.broken(
        "the journal is damaged, in journal.0 or journal.1. Keep both files unchanged, "
          + "and restore a backup"
      )
      journal.Problem(:lost_records(found, expected)) => Failure.broken(
        "the journal has lost records, and has {found} of {expected}: restore a backup, "
          + "or delete the file {tally.file_name} to go on without them"
      )
      journal.Problem(:not_tallied(reason)) =>
        Failure.broken("the command was carried out, but should be repeated: {reason}")
      error.Error(reason) => Failure.broken(reason.operator_message())
      io.Error(reason) => Failure.broken("{reason}")
    }
  }
}

fn dispatch(folder: Path, command: Command) -> Text {
  match command {
    :init(given) => {
      journal.create(folder, given.limits())
      "The ledger is ready, with {wording.describe_limits(given.limits())}\n"
    }
    :on_duty(crew, given) => record(folder, crew, :on_duty, given)
    :tie_up(crew, given) => record(folder, crew, :tie_up, given)
    :transport_start(crew, given) => record(folder, crew, :transport_start, given)
    :transport_end(crew, given) => record(folder, crew, :transport_end, given)
    :off_duty(crew, given) => record(folder, crew, :off_duty, given)
    :correct(crew, given) => correct(folder, crew, given)
    :merge(given) => merge(folder, given)
    :hours(member, given) => hours(folder, member, given.at?.time)
    :next_call(member) => {
      (limits, sheet) = look_up(folder, member)
      reports.next_call_report(limits, member, sheet)
    }
    :history(member) => {
      (limits, sheet) = look_up(folder, member)
      reports.history_report(limits, member, sheet)
    }
    :events(member) => events(folder, member)
    :corrections(member) => corrections(folder, member)
  }
}

fn now() -> Time {
  time_of(Clock.now()) else fail error.other("this machine's clock is wrong")
}

fn needs_force(doubts: [Text]) -> Failure {
  :refused("{doubts.join("; ")} (use --force to record it anyway)")
}

fn record(folder: Path, crew: [Member], kind: Kind, given: EventOptions) -> Text {
  // What's acknowledged is what the store was given: this event, for all of this crew.
  claim if succeeds {
    any journal.record(_, saved, _) returned _ {
      saved.crew == Set.of(crew)
        and saved.event.kind == kind
        and if given.at is some(at) { saved.event.at == at.time }
    }
  }

  // Without --force, nothing is written that takes a tour more than 12 hours past the limit.
  claim before journal.commit(_, current, added) {
    given.force or every member in added.crew {
      if current.sheet(member) is some(sheet) and sheet.open is some(open) {
        added.event.at - open.so_far.start <= current.limits.tour + 12 * 60
      }
    }
  }

  entry = Entry { crew: Set.of(crew), event: Event { kind, at: given.at?.time else now() } }
  ledger = journal.record(folder, entry, (before, unrecorded) => {
    if given.force { return }
    doubts = find_doubts(before, unrecorded, now())
    if not doubts.is_empty() { fail needs_force(doubts.map(doubt => doubt.describe())) }
  })

  var text = ""
  for member in entry.crew {
    sheet = ledger.sheet(member) else panic("an event was just recorded")
    text.add(wording.acknowledgment(ledger.limits, member, sheet))
  }

  text
}

// This reads the clock again, since the command may have waited for its turn since `made_at`.
fn refuse_if_doubted(before: Ledger, correction: Correction, after: Ledger) {
  claim if succeeds { adds_no_long_tour(before, correction.crew, after) }

  doubts = find_correction_doubts(before, correction, after, now())
  if not doubts.is_empty() { fail needs_force(doubts.map(doubt => doubt.describe())) }
}

fn correct(folder: Path, crew: [Member], given: CorrectOptions) -> Text {
  // What's acknowledged is what the store was given: these edits and this reason, for all of the
  // crew.
  claim if succeeds {
    any journal.correct(_, saved, _) returned _ {
      saved.crew == Set.of(crew) and saved.edits == given.edits() and saved.reason == given.reason
    }
  }

  // Without --force, nothing is written that leaves an event more than 12 hours past the tour
  // limit, unless it was already so by at least as much.
  claim before wal.BlockingLog.append(_, _) {
    given.force
      or (last Ledger.corrected(current, made) returned changed
        and adds_no_long_tour(current, made.crew, changed))
  }

  correction = Correction {
    crew: Set.of(crew),
    edits: given.edits(),
    reason: given.reason,
    made_at: now(),
  }

  ledger = journal.correct(folder, correction, (before, uncorrected, after) => {
    if not given.force { refuse_if_doubted(before, uncorrected, after) }
  })

  var text = ""
  for member in correction.crew {
    text.add(reports.correction_acknowledgment(ledger.limits, member, ledger.sheet(member)))
  }

  text
}

fn merge(folder: Path, given: MergeOptions) -> Text {
  // What's acknowledged is what the store was given: these IDs, this way round, and this reason.
  claim if succeeds {
    any journal.merge(_, saved, _) returned _ {
      saved.wrong == given.wrong and saved.right == given.right and saved.reason == given.reason
    }
  }

  // Without --force, nothing is written that leaves an event more than 12 hours past the tour
  // limit, unless it was already so by at least as much under the right ID.
  claim before wal.BlockingLog.append(_, _) {
    given.force
      or (last Ledger.merged(current, _) returned changed
        and gives_no_long_tour(current, given.right, changed))
  }

  request = Merge { wrong: given.wrong, right: given.right, reason: given.reason, made_at: now() }
  ledger = journal.merge(folder, request, (before, addition, after) => {
    prove addition.crew.has(given.right)  // This makes the proof above steadier.
    if not given.force { refuse_if_doubted(before, addition, after) }
  })

  var text = ""
  for member in [given.wrong, given.right] {
    text.add(reports.correction_acknowledgment(ledger.limits, member, ledger.sheet(member)))
  }

  outcome = ledger.just_merged(request) else panic("the merge was just made")
  if outcome.is_right_new { text.add(wording.newcomer_line(given.right)) }
  text
}

// An unknown ID is refused. It's probably mistyped, and must not pass for someone who is rested.
fn unknown(member: Member) -> Failure { :refused(wording.describe_unknown(member)) }

fn look_up(folder: Path, member: Member) -> (Limits, Timesheet) {
  ledger = journal.load(folder)
  sheet = ledger.sheet(member) else fail unknown(member)
  (ledger.limits, sheet)
}

fn events(folder: Path, member: Member) -> Text {
  ledger = journal.load(folder)
  timeline = ledger.timeline(member) else fail unknown(member)
  reports.events_report(timeline.events())
}

fn corrections(folder: Path, member: Member) -> Text {
  ledger = journal.load(folder)
  reports.corrections_report(member, ledger.corrections_of(member) else fail unknown(member))
}

fn hours(folder: Path, member: Member, given: Time?) -> Text {
  (limits, sheet) = look_up(folder, member)
  at = given else now()
  if sheet.latest is some(latest) and at < latest.at {
    fail Refused { member, reason: :out_of_order(latest.at) }
  }

  reports.hours_report(limits, member, sheet, at)
}
