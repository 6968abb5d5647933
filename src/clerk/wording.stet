// The words that a clerk reads: names for things, refusals, failures and acknowledgments. The
// answers to questions are laid out in reports.stet, and the help is in options.stet.
pub module

import io
import hours/calendar { Time, format_minutes, format_time }
import hours/rest { Limits, next_call, required_rest }
import hours/timesheets { Event, Kind, Timesheet }
import hours/tours { Activity }
import store/journal { Problem }
import store/ledgers { AmendmentRefused, Ledger, Refused }
import store/members { Member }
import store/tally
import ./correction_doubts { DoubtedEvent }
import ./doubts { Doubt }

internal table command_name(kind: Kind) -> Str {
  :on_duty         => "on-duty"
  :tie_up          => "tie-up"
  :transport_start => "transport-start"
  :transport_end   => "transport-end"
  :off_duty        => "off-duty"
}

internal fn format_event(event: Event) -> Text {
  "{command_name(event.kind)}@{format_time(event.at)}"
}

table what_happened(kind: Kind) -> Str {
  :on_duty         => "went on duty"
  :tie_up          => "tied up"
  :transport_start => "started transport"
  :transport_end   => "ended transport"
  :off_duty        => "went off duty"
}

internal table describe_activity(activity: Activity) -> Str {
  :working => "on duty"
  :waiting => "tied up and waiting"
  :riding  => "in transport"
}

table next_commands(activity: Activity) -> Str {
  :working => "tie-up or off-duty"
  :waiting => "transport-start or off-duty"
  :riding  => "transport-end"
}

fn describe_limits(limits: Limits) -> Text {
  tour = format_minutes(limits.tour)
  month = format_minutes(limits.month)
  "tour limit {tour}, month limit {month}, base rest {format_minutes(limits.base_rest)}"
}

internal fn describe_call(call: Int) -> Text {
  if Time.of(call) is some(at) { format_time(at) } else { "a time after the year 9999" }
}

internal fn describe_next_call(limits: Limits, member: Member, sheet: Timesheet) -> Text {
  call = next_call(limits, sheet) else return "{member} is on a tour, and can't be called"
  "{member} may next be called at {describe_call(call)}"
}

internal fn describe_unknown(member: Member) -> Text { "{member} isn't in the ledger" }

internal fn describe_refusal(refused: Refused) -> Text {
  member = refused.member
  match refused.reason {
    :out_of_order(latest) => "{member} already has a later event, at {format_time(latest)}"
    :not_on_duty => "{member} isn't on duty"
    :out_of_turn(activity) =>
      "{member} is {describe_activity(activity)}, so the next event is {next_commands(activity)}"
  }
}

internal fn describe_amendment_refusal(refused: AmendmentRefused) -> Text {
  match refused {
    :unknown(member) => describe_unknown(member)
    :misfit(member, :missing(event)) => "{member} has no {format_event(event)} to remove"
    :misfit(member, :out_of_turn(event, reason)) =>
      "{format_event(event)} wouldn't fit: {describe_refusal(Refused { member, reason })}"
    :misfit(member, :in_both(event)) =>
      "{format_event(event)} wouldn't fit: {member} already has that event"
  }
}

internal fn describe_doubt(doubt: Doubt) -> Text {
  match doubt {
    :in_future(now) => "that time is in the future, since it's now {format_time(now)}"
    :resting(member, until) => "{member} is resting until {describe_call(until)}"
    :repeated(member) => "{member} already has this event, earlier in the same minute"
    :long_tour(member, length) => "{member}'s tour would be {format_minutes(length)} long"
  }
}

internal fn describe_doubted_event(doubted: DoubtedEvent) -> Text {
  event = format_event(doubted.event)
  if doubted.doubt is :in_future(now) {
    "{doubted.member}'s {event} is in the future, since it's now {format_time(now)}"
  } else {
    "{describe_doubt(doubted.doubt)} at {event}"
  }
}

internal fn ask_for_force(doubts: [Text]) -> Text {
  "{doubts.join("; ")} (use --force to record it anyway)"
}

internal fn describe_problem(problem: Problem) -> Text {
  match problem {
    :no_ledger => "there's no ledger there: check --data, or start one with init"
    :other_limits(limits) => "the ledger already exists, with {describe_limits(limits)}"
    :missing_file =>
      "one of the journal's two files is missing: init replaces it if it was only the spare"
    :damaged => "the journal is damaged, in journal.0 or journal.1. Keep both files unchanged, "
      + "and restore a backup"
    :lost_records(found, expected) =>
      "the journal has lost records, and has {found} of {expected}: restore a backup, "
        + "or delete the file {tally.file_name} to go on without them"
    :no_room_to_recover => "there's no disk space to recover the journal"
    :not_tallied(reason) => "the command was carried out, but should be repeated: {reason}"
  }
}

internal const damaged_tally: Text =
  "the file {tally.file_name} is damaged: delete it, and the next event replaces it"

internal const wrong_clock = "this machine's clock is wrong"

pub fn describe_lost_output(reason: io.Error) -> Text {
  "the command was carried out, but its output was lost: {reason}"
}

internal fn init_acknowledgment(limits: Limits) -> Text {
  "The ledger is ready, with {describe_limits(limits)}\n"
}

internal fn newcomer_line(member: Member) -> Text { "  {member} is new to the ledger\n" }

// Confirms the member's latest event. After a release, it also sums up the tour. A first event is
// pointed out, since the ID may be mistyped.
internal fn event_acknowledgment(limits: Limits, member: Member, sheet: Timesheet) -> Text {
  event = sheet.latest else panic("an event was just recorded")
  var text = "{member} {what_happened(event.kind)} at {format_time(event.at)}\n"
  if event.kind is :on_duty and sheet.finished.is_empty() { text.add(newcomer_line(member)) }

  if next_call(limits, sheet) is some(call) and sheet.finished.last() is some(tour) {
    rest = required_rest(limits, sheet, sheet.finished.size - 1)
    text.add("  on duty {format_minutes(tour.on_duty)}, limbo {format_minutes(tour.limbo())}, ")
    text.add("rest {format_minutes(rest)}, next call {describe_call(call)}\n")
  }

  text
}

// Confirms a correction or a merge for each member, with their next call as it now stands.
internal fn amendment_acknowledgment(ledger: Ledger, members: [Member]) -> Text {
  var text = ""
  for member in members {
    call = match ledger.sheet(member) {
      some(sheet) => describe_next_call(ledger.limits, member, sheet)
      none => describe_unknown(member)
    }

    text.add("{member}'s record is corrected\n  {call}\n")
  }

  text
}
