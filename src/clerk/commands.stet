// Carries out a clerk's command, and returns what to print.
pub module

import error
import io
import hours/calendar { Time, time_of }
import hours/rest { Limits }
import hours/timesheets { Event, Kind, Timesheet }
import server/wal
import store/journal
import store/ledgers { AmendmentRefused, Change, Correction, Entry, Ledger, Merge, Refused }
import store/members { Member }
import store/tally
import ./correction_doubts {
  crew_has_no_new_long_tour, find_correction_doubts, member_has_no_new_long_tour,
}
import ./doubts { find_doubts }
import ./options { Command, CorrectOptions, EventOptions, MergeOptions }
import ./reports
import ./wording

pub type Failure =
  | refused(Text)  // The rules don't allow it, and nothing was changed.
  | broken(Text)   // The ledger or the clock couldn't be used.

pub fn run(folder: Path, command: Command) -> Text fails Failure {
  dispatch(folder, command) catch e {
    fail match e {
      Failure(failure) => failure
      Refused(refused) => Failure.refused(wording.describe_refusal(refused))
      AmendmentRefused(refused) => Failure.refused(wording.describe_amendment_refusal(refused))
      journal.Problem(problem) => {
        message = wording.describe_problem(problem)
        if problem is :other_limits(_) { Failure.refused(message) } else { Failure.broken(message) }
      }
      tally.Damaged(_) => Failure.broken(wording.damaged_tally)
      error.Error(reason) => Failure.broken(reason.operator_message())
      io.Error(reason) => Failure.broken("{reason}")
    }
  }
}

fn dispatch(folder: Path, command: Command) -> Text {
  match command {
    :init(given) => {
      journal.create(folder, given.limits())
      wording.init_acknowledgment(given.limits())
    }
    :on_duty(crew, given) => record(folder, crew, :on_duty, given)
    :tie_up(crew, given) => record(folder, crew, :tie_up, given)
    :transport_start(crew, given) => record(folder, crew, :transport_start, given)
    :transport_end(crew, given) => record(folder, crew, :transport_end, given)
    :off_duty(crew, given) => record(folder, crew, :off_duty, given)
    :correct(crew, given) => correct(folder, crew, given)
    :merge(given) => merge(folder, given)
    :hours(member, given) => hours(folder, member, given.at?.time)
    :next_call(member) => {
      (limits, sheet) = look_up(folder, member)
      reports.next_call_report(limits, member, sheet)
    }
    :history(member) => {
      (limits, sheet) = look_up(folder, member)
      reports.history_report(limits, member, sheet)
    }
    :events(member) => events(folder, member)
    :corrections(member) => corrections(folder, member)
  }
}

fn now() -> Time {
  time_of(Clock.now()) else fail Failure.broken(wording.wrong_clock)
}

fn refuse_if_any(doubts: [Text]) {
  if not doubts.is_empty() { fail Failure.refused(wording.ask_for_force(doubts)) }
}

// The doubts read the clock again, since the command may have had to wait for its turn.
fn submit(folder: Path, change: Change, force: Bool) -> Ledger {
  // Without --force, nothing is written that leaves a member with an event more than 12 hours past
  // the tour limit, unless they already had it, at least as far past.
  claim before wal.BlockingLog.append(_, _) {
    force
      or (last journal.make_if_approved(before, made) returned after and match made {
        :entry(entry) => every member in entry.crew {
          if before.sheet(member) is some(sheet) and sheet.open is some(open) {
            entry.event.at - open.so_far.start <= before.limits.tour + 12 * 60
          }
        }
        :correction(correction) => crew_has_no_new_long_tour(before, correction.crew, after)
        :merge(merge) => member_has_no_new_long_tour(before, merge.right, after)
      })
  }

  journal.commit(
    folder,
    change,
    approve_entry: (before, entry) => {
      if force { return }
      doubts = find_doubts(before, entry, now())
      refuse_if_any(doubts.map(doubt => wording.describe_doubt(doubt)))
    },
    approve_amendment: (before, listed, after) => {
      if force { return }
      doubts = find_correction_doubts(before, listed, after, now())
      refuse_if_any(doubts.map(doubted => wording.describe_doubted_event(doubted)))

      // These steps have the proof above follow `commit` into its calls of these closures.
      prove crew_has_no_new_long_tour(before, listed.crew, after)
      prove if change is :merge(merge) { listed.crew.has(merge.right) }
    },
  )
}

fn record(folder: Path, crew: [Member], kind: Kind, given: EventOptions) -> Text {
  // What's acknowledged is what the store was given: this event, for all of this crew.
  claim if succeeds {
    any journal.commit(_, change) returned _ {
      change is :entry(saved)
        and saved.crew == Set.of(crew)
        and saved.event.kind == kind
        and if given.at is some(at) { saved.event.at == at.time }
    }
  }

  claim before submit(_, _, force) { force == given.force }

  entry = Entry { crew: Set.of(crew), event: Event { kind, at: given.at?.time else now() } }
  ledger = submit(folder, :entry(entry), given.force)
  var text = ""
  for member in entry.crew {
    sheet = ledger.sheet(member) else panic("an event was just recorded")
    text.add(wording.event_acknowledgment(ledger.limits, member, sheet))
  }

  text
}

fn correct(folder: Path, crew: [Member], given: CorrectOptions) -> Text {
  // What's acknowledged is what the store was given: these edits and this reason, for all of the
  // crew.
  claim if succeeds {
    any journal.commit(_, change) returned _ {
      change is :correction(saved)
        and saved.crew == Set.of(crew)
        and saved.edits == given.edits()
        and saved.reason == given.reason
    }
  }

  claim before submit(_, _, force) { force == given.force }

  correction = Correction {
    crew: Set.of(crew),
    edits: given.edits(),
    reason: given.reason,
    made_at: now(),
  }

  ledger = submit(folder, :correction(correction), given.force)
  wording.amendment_acknowledgment(ledger, correction.crew.keys())
}

fn merge(folder: Path, given: MergeOptions) -> Text {
  // What's acknowledged is what the store was given: these IDs, this way round, and this reason.
  claim if succeeds {
    any journal.commit(_, change) returned _ {
      change is :merge(saved)
        and saved.wrong == given.wrong
        and saved.right == given.right
        and saved.reason == given.reason
    }
  }

  claim before submit(_, _, force) { force == given.force }

  request = Merge { wrong: given.wrong, right: given.right, reason: given.reason, made_at: now() }
  ledger = submit(folder, :merge(request), given.force)
  var text = wording.amendment_acknowledgment(ledger, [given.wrong, given.right])
  outcome = ledger.just_merged(request) else panic("the merge was just made")
  if outcome.is_right_new { text.add(wording.newcomer_line(given.right)) }
  text
}

// An unknown ID is refused. It's probably mistyped, and must not pass for someone who is rested.
fn unknown(member: Member) -> Failure { :refused(wording.describe_unknown(member)) }

fn look_up(folder: Path, member: Member) -> (Limits, Timesheet) {
  ledger = journal.load(folder)
  sheet = ledger.sheet(member) else fail unknown(member)
  (ledger.limits, sheet)
}

fn events(folder: Path, member: Member) -> Text {
  ledger = journal.load(folder)
  timeline = ledger.timeline(member) else fail unknown(member)
  reports.events_report(timeline.events())
}

fn corrections(folder: Path, member: Member) -> Text {
  ledger = journal.load(folder)
  reports.corrections_report(member, ledger.corrections_of(member) else fail unknown(member))
}

fn hours(folder: Path, member: Member, given: Time?) -> Text {
  (limits, sheet) = look_up(folder, member)
  at = given else now()
  if sheet.latest is some(latest) and at < latest.at {
    fail Refused { member, reason: :out_of_order(latest.at) }
  }

  reports.hours_report(limits, member, sheet, at)
}
