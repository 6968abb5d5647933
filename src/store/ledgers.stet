// Everything that the journal's records add up to.
pub module

part ledger_proofs

import hours/calendar { Time }
import hours/edits { Edits }
import hours/rest { Limits }
import hours/timelines { Misfit, Timeline, timesheet_from }
import hours/timesheets { Event, Refusal, Timesheet, refusal_after }
import ./members { Member }

// One event for a whole crew, which is recorded for all of them or for none.
pub data Entry { crew: Set<Member>, event: Event }

// Edits to the record of a whole crew, which are made for all of them or for none.
pub data Correction { crew: Set<Member>, edits: Edits, reason: Text, made_at: Time }

// Gives `right` all of the events that count for `wrong` when it's made.
pub data Merge { wrong: Member, right: Member, reason: Text, made_at: Time } where wrong != right

pub type Change = entry(Entry) | correction(Correction) | merge(Merge)

pub data Refused { member: Member, reason: Refusal }

// An amendment is a correction or a merge.
pub type AmendmentRefused = unknown(Member) | misfit(Member, Misfit)

pub data MergeOutcome { merge: Merge, is_right_new: Bool }

// A member's latest change: where it's listed in `corrections`, and the merge, if it was one. Both
// IDs share that, which keeps this small for the lookup that every replayed event makes.
data Amendment { listed_at: Int, outcome: Frozen<MergeOutcome>? }

pub type Ledger {
  pub readonly limits: Limits,

  // Someone whose events were all removed has an empty timeline, and is out of the ledger.
  pub readonly timelines: Map<Member, Timeline> = Map(),

  // A merge is listed as two: a removal for the wrong ID, and an addition for the right one.
  pub readonly corrections: List<Correction> = [],

  // Only the members who have had no event since their latest correction or merge
  just_amended: Map<Member, Amendment> = Map(),
  pub readonly change_count: Int = 0,
  pub readonly changes: ProofOnly<List<Change>> = proof_only([]),  // All that were made, in order
}
  // A timeline has each change that named its member, with the events that any merge brought, and
  // depends on nothing else.
  claim every member: Member {
    identical(@timelines.get(member), timeline_from(@changes, member))
  }
  claim @change_count == @changes.size

  // Nothing is erased. An event counts as often as it was recorded or added, less each time that a
  // correction on the list removed it.
  claim every member: Member {
    every event: Event {
      count_in(@timelines.get(member), event) + times_removed(@corrections, member, event)
        == times_given(@changes, member, event)
    }
  }

pub fn Ledger.new(limits: Limits) -> Ledger {
  claim result.limits == limits and result.changes.is_empty()

  Ledger { limits }
}

// Returns none unless the member is in the ledger.
pub fn Ledger.timeline(self, member: Member) -> read Timeline? {
  timeline = try @timelines.get(member)
  if timeline.is_empty() { none } else { timeline }
}

// Works out a member's timesheet, which takes time for each of their events.
pub fn Ledger.sheet(self, member: Member) -> Timesheet? {
  // It's what recording just the events that count now would give, and there's none without any.
  claim match @timelines.get(member) {
    some(timeline) if not timeline.is_empty() =>
      result is not none and result == timesheet_from(timeline.listed())
    else => result is none
  }

  (try @timeline(member)).timesheet()
}

pub fn Ledger.latest(self, member: Member) -> Event? { (try @timelines.get(member)).latest() }

// Lists a member's corrections, oldest first. Returns none if they were never in the ledger.
pub fn Ledger.corrections_of(self, member: Member) -> List<Correction>? {
  claim if result is some(listed) {
    identical(listed, @corrections.filter(each => each.crew.has(member)))
  }

  claim (result is none) == (@timelines.get(member) is none)

  if not @timelines.has(member) { return none }
  @corrections.filter(correction => correction.crew.has(member))
}

pub fn Ledger.validate(self, entry: Entry) fails Refused {
  for member in entry.crew {
    if refusal_after(@latest(member), entry.event) is some(reason) {
      fail Refused { member, reason }
    }
  }
}

// New entries and replayed ones both come through here, so they're counted in the same way.
pub fn Ledger.apply(edit self, entry: Entry) fails Refused {
  claim succeeds == (old self).accepts(entry)
  claim if fails { identical(self, old self) }
  claim if succeeds { is_extended(old self, :entry(entry), self) }
  claim if succeeds {
    every member in entry.crew {
      identical(@timelines.get(member), with_event((old @timelines).get(member), entry.event))
    }
  }

  claim if succeeds {
    every member in entry.crew { @latest(member) == entry.event }
  }

  claim every other: Member {
    if not entry.crew.has(other) {
      identical(@timelines.get(other), (old @timelines).get(other))
    }
  }

  @validate(entry)
  for member in entry.crew {
    invariant every other: Member {
      spec before = (old @timelines).get(other)
      if entry.crew.has(other) and not _rest.has(other) {
        identical(@timelines.get(other), with_event(before, entry.event))
          and @timelines.get(other) is some(timeline)
          and timeline.latest() == entry.event
      } else {
        identical(@timelines.get(other), before)
      }
    }

    edit timeline = @timelines.get_or_insert(member, Timeline.new())
    timeline.record(entry.event) catch _ { panic("the event was checked for each member") }
    _ = @just_amended.swap_remove(member)
  }

  proof one_more_entry(@changes, entry)  // This makes the proof of the type's claims quicker.
  @change_count += 1
  @changes = proof_only(@changes + [Change.entry(entry)])
}

// Leaves out the members whose latest event is this very one, so that a clerk who isn't sure that a
// command went through can repeat it.
pub fn Ledger.unrecorded_part(self, entry: Entry) -> Entry {
  // Nobody is left out unless the ledger has this event for them.
  claim result.event == entry.event
  claim every member in entry.crew { result.crew.has(member) or @latest(member) == entry.event }

  // Nobody is added, and nobody gets the same event twice running.
  claim every member in result.crew { entry.crew.has(member) and @latest(member) != entry.event }

  var crew = copy entry.crew
  crew.retain(member => @latest(member) != entry.event)
  Entry { crew, event: entry.event }
}

// New corrections and replayed ones both come through here. A refusal drops the ledger, so nobody
// can see a crew that's half corrected.
pub fn Ledger.corrected(take self, correction: Correction) -> Ledger fails AmendmentRefused {
  claim succeeds == (old self).accepts_correction(correction)
  claim if succeeds { is_extended(old self, :correction(correction), result) }
  claim if succeeds {
    identical(result.corrections, old @corrections + [correction])
  }

  // Each of the crew gets the edits, and nobody else is changed.
  claim if succeeds {
    every member: Member {
      spec before = (old @timelines).get(member)
      identical(
        result.timelines.get(member),
        if correction.crew.has(member) { with_edits(before, correction.edits) } else { before },
      )
    }
  }

  for member in correction.crew {
    invariant every other: Member {
      spec before = (old @timelines).get(other)
      if correction.crew.has(other) and not _rest.has(other) {
        @timelines.has(other)
          and identical(@timelines.get(other), with_edits(before, correction.edits))
      } else {
        identical(@timelines.get(other), before)
      }
    }

    timeline = @timelines.swap_remove(member) else fail AmendmentRefused.unknown(member)
    if timeline.is_empty() { fail AmendmentRefused.unknown(member) }
    @timelines[member] = timeline.edited(correction.edits) catch misfit {
      fail AmendmentRefused.misfit(member, misfit)
    }

    @just_amended[member] = Amendment { listed_at: @corrections.size, outcome: none }
  }

  prove every member in correction.crew {
    with_edits((old @timelines).get(member), correction.edits) is not none
  }

  prove every member: Member {
    spec before = (old @timelines).get(member)
    identical(
      @timelines.get(member),
      if correction.crew.has(member) { with_edits(before, correction.edits) } else { before },
    )
  }

  proof one_more_correction(@changes, correction)
  @corrections.push(correction)
  @change_count += 1
  @changes = proof_only(@changes + [Change.correction(correction)])
  self
}

// Returns how the member's latest change is listed, or none unless it's a correction or a merge.
pub fn Ledger.just_listed(self, member: Member) -> read Correction? {
  @corrections[(try @just_amended.get(member)).listed_at]
}

fn Ledger.is_repeat(self, member: Member, correction: Correction) -> Bool {
  latest = @just_listed(member) else return false
  latest.edits == correction.edits and latest.reason == correction.reason
}

// Leaves out the members whose latest change has these very edits and this reason.
pub fn Ledger.uncorrected_part(self, correction: Correction) -> Correction {
  claim identical(result, Correction { ..correction, crew: result.crew })
  claim every member: Member {
    result.crew.has(member) == (correction.crew.has(member) and not @is_repeat(member, correction))
  }

  var crew = copy correction.crew
  crew.retain(member => not @is_repeat(member, correction))
  Correction { ..correction, crew }
}

fn Merge.correction(self, member: Member, take edits: Edits) -> Correction {
  Correction { crew: Set.of([member]), edits, reason: @reason, made_at: @made_at }
}

// New merges and replayed ones both come through here. A refusal drops the ledger, so nobody can
// see a merge that's half made.
pub fn Ledger.merged(take self, merge: Merge) -> Ledger fails AmendmentRefused {
  spec wrong = (old @timelines).get(merge.wrong)
  spec right = (old @timelines).get(merge.right)
  claim succeeds == (old self).accepts_merge(merge)
  claim if succeeds { is_extended(old self, :merge(merge), result) }

  // The right ID's timeline is merged with the wrong one's, and nobody else is changed.
  claim if succeeds {
    identical(result.timelines.get(merge.right), with_events_of(right, wrong))
  }

  claim if succeeds {
    every other: Member {
      other == merge.wrong
        or other == merge.right
        or identical(result.timelines.get(other), (old @timelines).get(other))
    }
  }

  // No event is lost, doubled or left behind.
  claim if succeeds {
    every event: Event {
      count_in(result.timelines.get(merge.right), event)
          == count_in(right, event) + count_in(wrong, event)
        and count_in(result.timelines.get(merge.wrong), event) == 0
    }
  }

  // Each ID gains one correction, which lists just those events.
  claim if succeeds {
    spec size = (old @corrections).size
    result.corrections.size == size + 2
      and identical(result.corrections[..size], old @corrections)
      and wrong is some(source)
      and merge.is_listed_as(result.corrections[size], merge.wrong, source.listed(), [])
      and merge.is_listed_as(result.corrections[size + 1], merge.right, [], source.listed())
  }

  // The right ID's addition can be found again, to be approved.
  claim if succeeds {
    result.just_listed(merge.right) is some(listed) and listed.crew.has(merge.right)
  }

  // It's now a repeat, and the right ID is called new exactly if it wasn't in the ledger.
  claim if succeeds {
    result.just_merged(merge)?.is_right_new == ((old self).timeline(merge.right) is none)
  }

  source = @timelines.swap_remove(merge.wrong) else fail AmendmentRefused.unknown(merge.wrong)
  if source.is_empty() { fail AmendmentRefused.unknown(merge.wrong) }
  events = source.events()
  removal = merge.correction(merge.wrong, Edits.new(events, []))
  addition = merge.correction(merge.right, Edits.new([], events))

  @timelines[merge.wrong] = Timeline.new()
  timeline = @timelines.swap_remove(merge.right) else Timeline.new()
  outcome = Frozen.of(MergeOutcome { merge, is_right_new: timeline.is_empty() })
  @timelines[merge.right] = timeline.merged(source) catch misfit {
    fail AmendmentRefused.misfit(merge.right, misfit)
  }

  proof one_more_merge(@changes, merge)
  @just_amended[merge.wrong] = Amendment { listed_at: @corrections.size, outcome }
  @corrections.push(removal)
  @just_amended[merge.right] = Amendment { listed_at: @corrections.size, outcome }
  @corrections.push(addition)
  @change_count += 1
  @changes = proof_only(@changes + [Change.merge(merge)])
  self
}

// Returns none unless a merge with these IDs and this reason is the latest change to both of them.
pub fn Ledger.just_merged(self, merge: Merge) -> read MergeOutcome? {
  if @latest_outcome(merge.wrong, merge) is none { return none }
  @latest_outcome(merge.right, merge)
}

// Returns none unless the member's latest change is this merge, at whatever time it was made.
fn Ledger.latest_outcome(self, member: Member, merge: Merge) -> read MergeOutcome? {
  outcome = try (try @just_amended.get(member)).outcome
  made = outcome.merge
  is_same = made.wrong == merge.wrong and made.right == merge.right and made.reason == merge.reason
  if is_same { outcome } else { none }
}

// Returns the part of a change that isn't a repeat, or none if it all is.
pub fn Ledger.new_part(self, change: Change) -> Change? {
  claim match change {
    :entry(entry) => {
      spec part = @unrecorded_part(entry)
      if part.crew.is_empty() {
        result is none
      } else {
        identical(result, some(Change.entry(part)))
      }
    }
    :correction(correction) => {
      spec part = @uncorrected_part(correction)
      if part.crew.is_empty() {
        result is none
      } else {
        identical(result, some(Change.correction(part)))
      }
    }
    :merge(merge) => if @just_merged(merge) is none {
      identical(result, some(change))
    } else {
      result is none
    }
  }

  match change {
    :entry(entry) => {
      part = @unrecorded_part(entry)
      if part.crew.is_empty() { none } else { :entry(part) }
    }
    :correction(correction) => {
      part = @uncorrected_part(correction)
      if part.crew.is_empty() { none } else { :correction(part) }
    }
    :merge(merge) => if @just_merged(merge) is none { change } else { none }
  }
}
