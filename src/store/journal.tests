import system { FakeDisk }
import hours/timesheets { Event, Timesheet }
import ./helpers { correction, entry, limits, member, merge_of }
import ./ledgers { AmendmentRefused, Refused }
import ./members { Member }

with Fs, Disk, FileInfo, FileControl = FakeDisk.new()

data Vetoed {}

const start = Event { kind: :on_duty, at: 100 }

fn approve(change: Change) -> Ledger {
  commit("data", change, (_, _) => {}, (_, _, _) => {})
}

fn veto(change: Change) -> Ledger {
  commit("data", change, (_, _) => fail Vetoed {}, (_, _, _) => fail Vetoed {})
}

fn add(given: Entry) -> Ledger { approve(:entry(given)) }

fn make(given: Correction) -> Ledger { approve(:correction(given)) }

fn make_merge(given: Merge) -> Ledger { approve(:merge(given)) }

// A Ledger has no `==`, since one of its fields is only for proofs.
fn contents(ledger: Ledger) -> (Limits, Map<Member, Timesheet>) {
  (ledger.limits, Map.of_pairs(ledger.timelines.map((id, timeline) => (id, timeline.timesheet()))))
}

test "a replay gives the ledger that was acknowledged" {
  create("data", limits)
  _ = add(entry("ann bob", :on_duty, 100))
  acknowledged = add(entry("ann", :off_duty, 900))
  expect contents(load("data")) == contents(acknowledged)
  expect acknowledged.sheet(member("ann"))?.finished.size == 1
}

test "an entry that's refused, vetoed or repeated adds nothing" {
  create("data", limits)
  before = contents(add(entry("ann", :on_duty, 100)))
  expect add(entry("bob ann", :on_duty, 200)) fails Refused { .. }
  expect veto(:entry(entry("bob", :on_duty, 200))) fails Vetoed {}
  expect contents(add(entry("ann", :on_duty, 100))) == before
  expect contents(load("data")) == before
}

test "a replay gives the corrected ledger, with the events that came after" {
  create("data", limits)
  _ = add(entry("ann bob", :on_duty, 100))
  moved = correction("ann", [start], [Event { ..start, at: 40 }])
  expect contents(make(moved)) == contents(load("data"))
  expect contents(add(entry("ann bob", :off_duty, 900))) == contents(load("data"))
  expect load("data").sheet(member("ann"))?.finished[0].on_duty == 860
  expect load("data").corrections == [moved]
}

test "a correction that's refused, vetoed or repeated adds nothing" {
  create("data", limits)
  _ = add(entry("ann bob", :on_duty, 100))
  before = contents(make(correction("ann", [start])))
  expect make(correction("bob cy", [start])) fails AmendmentRefused.unknown(_)
  expect veto(:correction(correction("bob", [start]))) fails Vetoed {}
  expect contents(make(correction("ann", [start]))) == before
  expect contents(load("data")) == before
  expect load("data").corrections.size == 1
}

test "a replay gives the merged ledger, with the events that came after" {
  create("data", limits)
  _ = add(entry("anne", :on_duty, 100))
  acknowledged = make_merge(merge_of("anne", "ann"))
  expect contents(acknowledged) == contents(load("data"))
  expect contents(add(entry("ann", :off_duty, 900))) == contents(load("data"))
  expect load("data").sheet(member("ann"))?.finished[0].on_duty == 800
  expect load("data").corrections == acknowledged.corrections
}

test "a merge that's refused or vetoed adds nothing" {
  create("data", limits)
  before = contents(add(entry("ann anne", :on_duty, 100)))
  expect make_merge(merge_of("anne", "ann")) fails AmendmentRefused.misfit(_, _)
  expect veto(:merge(merge_of("anne", "cy"))) fails Vetoed {}
  expect contents(load("data")) == before
}

test "a repeated merge needs no approval, and adds nothing" {
  create("data", limits)
  _ = add(entry("anne", :on_duty, 100))
  first = make_merge(merge_of("anne", "ann"))
  again = veto(:merge(merge_of("anne", "ann")))
  expect contents(again) == contents(first)
  expect load("data").change_count == 2
}

test "a ledger keeps its first limits" {
  create("data", limits)
  create("data", limits)
  expect create("data", Limits { ..limits, tour: 1 }) fails Problem.other_limits(_)
  expect load("data").limits == limits
}

test "only create starts a ledger" {
  expect load("data") fails Problem.no_ledger
  expect add(entry("ann", :on_duty, 100)) fails Problem.no_ledger
  expect Fs.files.is_empty()
}

test "a journal that breaks the rules is reported as damaged" {
  created = bytes.encode(Record.created(limits))
  on_duty = bytes.encode(Record.entry(entry("ann", :on_duty, 100)))
  removal = bytes.encode(Record.correction(correction("ann", [start])))
  stray_release = Record.correction(correction("ann", [], [Event { kind: :off_duty, at: 99 }]))
  merged = bytes.encode(Record.merge(merge_of("ann", "bob")))
  histories: List<List<List<u8>>> = [
    [on_duty],
    [created, created],
    [created, on_duty, on_duty],
    [created, copy "nonsense".bytes],
    [removal],
    [created, removal],
    [created, on_duty, removal, removal],
    [created, on_duty, bytes.encode(stray_release)],
    [merged],
    [created, on_duty, merged, merged],
    [created, bytes.encode(Record.entry(entry("ann bob", :on_duty, 100))), merged],
  ]
  var log = wal.open_blocking("data", log_name, _ => true)
  for saved in histories[each(0..11)] { log.append(saved) }
  expect load("data") fails error.Error { cause: :damaged, .. }
}

test "what a question saw after a kill is still there after a power cut" {
  create("data", limits)
  _ = add(entry("ann", :on_duty, 100))

  // These are enough to try a kill before each of a command's changes to the disk, and after all.
  Disk.snapshot_at = each(0..30)
  before = Disk.changes_tried
  _ = add(entry("ann", :off_duty, 900))
  expect Disk.changes_tried - before < 30

  with Fs, Disk, FileInfo, FileControl = Disk.at_snapshot() {
    seen = contents(load("data"))
    Disk.restart(0)
    expect contents(load("data")) == seen
  }
}
