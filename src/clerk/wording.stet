// The words that a clerk reads, for acknowledgments and refusals.
import hours/calendar { Time, format_minutes, format_time }
import hours/rest { Limits, next_call, required_rest }
import hours/timesheets { Kind, Timesheet }
import hours/tours { Activity }
import store/ledgers { AmendmentRefused, Refused }
import store/members { Member }
import ./options { format_event }

table what_happened(kind: Kind) -> Str {
  :on_duty         => "went on duty"
  :tie_up          => "tied up"
  :transport_start => "started transport"
  :transport_end   => "ended transport"
  :off_duty        => "went off duty"
}

internal table describe_activity(activity: Activity) -> Str {
  :working => "on duty"
  :waiting => "tied up and waiting"
  :riding  => "in transport"
}

table next_commands(activity: Activity) -> Str {
  :working => "tie-up or off-duty"
  :waiting => "transport-start or off-duty"
  :riding  => "transport-end"
}

internal fn describe_limits(limits: Limits) -> Text {
  tour = format_minutes(limits.tour)
  month = format_minutes(limits.month)
  "tour limit {tour}, month limit {month}, base rest {format_minutes(limits.base_rest)}"
}

internal fn describe_call(call: Int) -> Text {
  if Time.of(call) is some(at) { format_time(at) } else { "a time after the year 9999" }
}

internal fn describe_unknown(member: Member) -> Text { "{member} isn't in the ledger" }

internal fn describe_refusal(refused: Refused) -> Text {
  member = refused.member
  match refused.reason {
    :out_of_order(latest) => "{member} already has a later event, at {format_time(latest)}"
    :not_on_duty => "{member} isn't on duty"
    :out_of_turn(activity) =>
      "{member} is {describe_activity(activity)}, so the next event is {next_commands(activity)}"
  }
}

internal fn describe_amendment_refusal(refused: AmendmentRefused) -> Text {
  match refused {
    :unknown(member) => describe_unknown(member)
    :misfit(member, :missing(event)) => "{member} has no {format_event(event)} to remove"
    :misfit(member, :out_of_turn(event, reason)) =>
      "{format_event(event)} wouldn't fit: {describe_refusal(Refused { member, reason })}"
    :misfit(member, :in_both(event)) =>
      "{format_event(event)} wouldn't fit: {member} already has that event"
  }
}

internal fn newcomer_line(member: Member) -> Text { "  {member} is new to the ledger\n" }

// Confirms the member's latest event. After a release, it also sums up the tour. A first event is
// pointed out, since the ID may be mistyped.
internal fn acknowledgment(limits: Limits, member: Member, sheet: Timesheet) -> Text {
  event = sheet.latest else panic("an event was just recorded")
  var text = "{member} {what_happened(event.kind)} at {format_time(event.at)}\n"
  if event.kind is :on_duty and sheet.finished.is_empty() { text.add(newcomer_line(member)) }

  if next_call(limits, sheet) is some(call) and sheet.finished.last() is some(tour) {
    rest = required_rest(limits, sheet, sheet.finished.size - 1)
    text.add("  on duty {format_minutes(tour.on_duty)}, limbo {format_minutes(tour.limbo())}, ")
    text.add("rest {format_minutes(rest)}, next call {describe_call(call)}\n")
  }

  text
}
