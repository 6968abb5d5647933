// Events that the ledger can hold, but that are more likely a slip than the truth. Nothing in the
// journal can be taken back, so a clerk has to confirm these with --force.
import hours/calendar { Time, format_time }
import hours/rest { next_call, rest_end }
import store/ledgers { Entry, Ledger }
import store/members { Member }
import ./wording { describe_call }

internal type Doubt =
  | in_future(now: Time)  // A mistyped year would shut out all of the member's later events.
  | resting(member: Member, until: Int)

internal fn find_doubt(ledger: Ledger, entry: Entry, now: Time) -> Doubt? {
  claim (result is :in_future(_)) == (entry.event.at > now)

  // Nobody in the crew starts a tour unquestioned before every rest that they're owed has ended.
  claim if result is none and entry.event.kind is :on_duty {
    every member in entry.crew {
      if ledger.sheets.get(member) is some(sheet) and sheet.open is none {
        every index in 0..sheet.finished.size {
          entry.event.at >= rest_end(ledger.limits, sheet, index)
        }
      }
    }
  }

  // Everyone whose rest the event would cut short is named, whatever else is in doubt.
  claim every member in entry.crew {
    if entry.event.kind is :on_duty
      and ledger.sheets.get(member) is some(sheet)
      and next_call(ledger.limits, sheet) is some(call)
      and entry.event.at < call {
      result == :resting(member, call)
    }
  }

  // Nobody who is rested is held back.
  claim if result is :resting(member, until) {
    entry.event.kind is :on_duty
      and entry.crew.has(member)
      and entry.event.at < until
      and ledger.sheets.get(member) is some(sheet)
      and next_call(ledger.limits, sheet) == until
  }

  if entry.event.at > now { return :in_future(now) }
  if entry.event.kind is not :on_duty { return none }
  for member in entry.crew {
    sheet = ledger.sheets.get(member) else continue
    if next_call(ledger.limits, sheet) is some(call) and entry.event.at < call {
      return :resting(member, call)
    }
  }

  none
}

internal fn Doubt.describe(self) -> Text {
  reason = match self {
    :in_future(now) => "that time is in the future, since it's now {format_time(now)}"
    :resting(member, until) => "{member} is resting until {describe_call(until)}"
  }

  "{reason} (use --force to record it anyway)"
}
