// The proof that replaying the journal gives the same totals and the same next-call times.
part of journal

import hours/calendar { Month }
import hours/rest { next_call }
import hours/tours { month_totals }
import ./ledgers { timeline_from }
import ./members { Member }

pub proof fn record_reads_back(record: Record) {
  claim bytes.try_decode<Record>(bytes.encode(record)) == record
}

spec fn has_same_record(a: Ledger, b: Ledger) -> Bool {
  a.limits == b.limits
    and a.corrections == b.corrections
    and every member: Member { identical(a.timelines.get(member), b.timelines.get(member)) }
}

// A crew that's read back is the same set, though a proof doesn't know that it's in the same order.
proof fn equal_changes_agree(a: [Change], b: [Change]) {
  require a == b
  decreases a.size

  claim every member: Member {
    identical(timeline_from(a, member), timeline_from(b, member))
  }

  if a.size > 0 {
    equal_changes_agree(a[..a.size - 1], b[..b.size - 1])
    prove a[a.size - 1] == b[b.size - 1]
    prove if a[a.size - 1] is :correction(first) and b[b.size - 1] is :correction(second) {
      identical(first.edits, second.edits)
    }
  }
}

proof fn timelines_agree(a: Ledger, b: Ledger) {
  require a.changes.size <= Size.max_items(), a.changes == b.changes

  claim every member: Member { identical(a.timelines.get(member), b.timelines.get(member)) }

  equal_changes_agree(a.changes, b.changes)
}

// Offers any changes to a new ledger, and gives `replay` the bytes that `create` and `commit` write
// for those that are accepted. Nothing calls this. It's here for its claim.
pub fn replay_agrees(limits: Limits, offered: [Change]) -> ProofOnly<Bool> {
  claim result

  var live = Ledger.new(limits), replayed: Ledger? = none
  if not replay(edit replayed, bytes.encode(Record.created(limits))) { return proof_only(false) }
  for index, change in offered {
    invariant live.changes.size <= index
    invariant replayed is some(again)
      and has_same_record(live, again)
      and live.changes == again.changes

    match change {
      :entry(entry) => live.apply(entry) catch _ { continue }
      :correction(correction) => live = (copy live).corrected(correction) catch _ { continue }
      :merge(merge) => live = (copy live).merged(merge) catch _ { continue }
    }

    record = record_of(change)
    proof record_reads_back(record)
    if not replay(edit replayed, bytes.encode(record)) { return proof_only(false) }
    proof if replayed is some(again) { timelines_agree(live, again) }
  }

  proof_only(replayed is some(again) and has_same_record(live, again))
}

// Two such ledgers answer every question about totals and calls alike.
pub proof fn answers_agree(live: Ledger, replayed: Ledger, member: Member, month: Month) {
  require has_same_record(live, replayed)

  claim if live.sheet(member) is some(sheet) {
    replayed.sheet(member) is some(again)
      and next_call(replayed.limits, again) == next_call(live.limits, sheet)
      and month_totals(again.finished, month) == month_totals(sheet.finished, month)
  }
}
