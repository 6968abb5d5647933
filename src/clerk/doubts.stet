// Events that the ledger can hold, but that are more likely a slip than the truth. A clerk has to
// confirm these with --force.
import hours/calendar { Time }
import hours/rest { Limits, next_call, rest_end }
import store/ledgers { Entry, Ledger, count_in }
import store/members { Member }

// How far a tour may run past the tour limit, in minutes, before it's doubted.
const max_overrun = 12 * 60

internal type Doubt =
  | in_future(now: Time)  // A mistyped year would shut out all of the member's later events.
  | resting(member: Member, until: Int)
  | repeated(member: Member)  // It may be a command given twice, or really have happened twice.
  | long_tour(member: Member, length: Int)  // The event may be typed late, or with a wrong date.

internal fn is_very_long(limits: Limits, tour_length: Int) -> Bool {
  tour_length > limits.tour + max_overrun
}

// Lists every doubt, since --force overrides them all at once.
internal fn find_doubts(ledger: Ledger, entry: Entry, now: Time) -> List<Doubt> {
  claim result.has(:in_future(now)) == (entry.event.at > now)

  // Nobody in the crew starts a tour unquestioned before every rest that they're owed has ended.
  claim if result.is_empty() and entry.event.kind is :on_duty {
    every member in entry.crew {
      if ledger.sheet(member) is some(sheet) and sheet.open is none {
        every index in 0..sheet.finished.size {
          entry.event.at >= rest_end(ledger.limits, sheet, index)
        }
      }
    }
  }

  // Everyone whose rest the event would cut short is named, whatever else is in doubt.
  claim every member in entry.crew {
    if entry.event.kind is :on_duty
        and ledger.sheet(member) is some(sheet)
        and next_call(ledger.limits, sheet) is some(call)
        and entry.event.at < call {
      result.has(:resting(member, call))
    }
  }

  // So is everyone who has the event already.
  claim every member in entry.crew {
    if count_in(ledger.timeline(member), entry.event) > 0 { result.has(:repeated(member)) }
  }

  // So is everyone whose tour would be more than 12 hours past the limit, with its whole length.
  claim every member in entry.crew {
    if ledger.sheet(member) is some(sheet) and sheet.open is some(open) {
      spec length = entry.event.at - open.so_far.start
      length - ledger.limits.tour <= 12 * 60 or result.has(:long_tour(member, length))
    }
  }

  // Nobody is held back for a reason that doesn't apply.
  claim every doubt in result {
    match doubt {
      :in_future(_) => entry.event.at > now
      :resting(member, until) => entry.event.kind is :on_duty
        and entry.crew.has(member)
        and entry.event.at < until
        and ledger.sheet(member) is some(sheet)
        and next_call(ledger.limits, sheet) == until
      :repeated(member) =>
        entry.crew.has(member) and count_in(ledger.timeline(member), entry.event) > 0
      :long_tour(member, length) => entry.crew.has(member)
        and length - ledger.limits.tour > 12 * 60
        and ledger.sheet(member) is some(sheet)
        and sheet.open is some(open)
        and length == entry.event.at - open.so_far.start
    }
  }

  var doubts = List<Doubt>()
  if entry.event.at > now { doubts.push(:in_future(now)) }
  for member in entry.crew {
    // Time order keeps an older event from being recorded twice, but not one of the latest minute.
    timeline = ledger.timeline(member) else continue
    if timeline.has(entry.event) { doubts.push(:repeated(member)) }

    sheet = timeline.timesheet()
    if entry.event.kind is :on_duty
        and next_call(ledger.limits, sheet) is some(call)
        and entry.event.at < call {
      doubts.push(:resting(member, call))
    }

    if sheet.open is some(open) {
      length = entry.event.at - open.so_far.start
      if is_very_long(ledger.limits, length) { doubts.push(:long_tour(member, length)) }
    }
  }

  doubts
}
