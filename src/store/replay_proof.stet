// The proof that replaying the journal gives the same totals and the same next-call times.
part of journal

import hours/calendar { Month }
import hours/rest { next_call }
import hours/tours { month_totals }
import ./members { Member }

pub proof fn record_reads_back(record: Record) {
  claim bytes.try_decode<Record>(bytes.encode(record)) == record
}

spec fn has_same_timelines(a: Ledger, b: Ledger) -> Bool {
  a.limits == b.limits
    and every member: Member { identical(a.timelines.get(member), b.timelines.get(member)) }
}

// Offers any entries to a new ledger, and gives `replay` the bytes that `create` and `commit` write
// for those that are accepted. Nothing calls this. It's here for its claim.
pub fn replay_agrees(limits: Limits, offered: [Entry]) -> ProofOnly<Bool> {
  claim result

  var live = Ledger.new(limits), replayed: Ledger? = none
  if not replay(edit replayed, bytes.encode(Record.created(limits))) { return proof_only(false) }
  for entry in offered {
    invariant replayed is some(again) and has_same_timelines(live, again)

    live.apply(entry) catch _ { continue }
    proof record_reads_back(Record.entry(entry))
    if not replay(edit replayed, bytes.encode(Record.entry(entry))) { return proof_only(false) }
  }

  proof_only(replayed is some(again) and has_same_timelines(live, again))
}

// Two such ledgers answer every question about totals and calls alike.
pub proof fn answers_agree(live: Ledger, replayed: Ledger, member: Member, month: Month) {
  require has_same_timelines(live, replayed)

  claim if live.sheet(member) is some(sheet) {
    replayed.sheet(member) is some(again)
      and next_call(replayed.limits, again) == next_call(live.limits, sheet)
      and month_totals(again.finished, month) == month_totals(sheet.finished, month)
  }
}
