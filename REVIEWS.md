# Reviews

## 2027-01-07, after `merge` (e752a61)
One bug, which is a delay. I saw no wrong answer, lost record or panic.

### What I tried
- About 20,000 random events, corrections, merges and repeats among four IDs, against a separate
  model. They had shared minutes, month and year ends, a leap day, limits of zero and future times.
  Exit codes, events, corrections, rests, next calls and time left all agreed.
- 1,155 ways to cut, zero, flip a bit in or delete one of the ledger's files, each followed by a
  question, an event and `init`. Each gave the right answer or stopped with exit code 3.
- Odd times, offsets, IDs and reasons, a reason of 130 KB, a crew of 60,000, a linked folder, linked
  journal files, a write that's refused for its size, and lost output.
- Every kind of question and change on 1.25 million events (0.4 to 1.5 s each), merges killed
  partway, and recording while others ask questions.

### Bugs
**1. On a large ledger, overlapping questions keep an event from being recorded until they stop.**
- Input: the ten-year ledger that test/large.stet builds in `data`. Start four loops that each run
  `tieup next-call e1`, `e2` and so on, one after another, for 200 s. A second later, run
  `tieup on-duty w1 --at 2027-01-07T06:00Z`.
- Right answer: it's acknowledged in a second or two, once the questions that were running have
  ended. README.md gives about 0.5 s a command at this size, and allows for clerks working at once.
- What it did: it waited 199 s, until the loops ended, while about 2,000 later questions were
  answered from a ledger without that event. After 10 s it printed "waiting for the lock on data/:
  end the run that has it", with advice about WASI. Six loops did the same.
- It takes steady questions, as from a call board or a report. With two or three loops it waited 3
  to 14 s. During one report (`next-call`, `hours` and `history` for 80 members, by `xargs -P4`) it
  waited 18 s. With one loop, or six on a ledger of 90 events, it took 0.5 s or less.

### For the owner to decide
These follow from what README.md, NOTES.md or the ticket says, but could hurt a user.
1. **Some true records can't be merged, even with `--force`.** If BOBB's ride starts and ends at
   16:10, `merge bobb bob` is refused though BOB is new. So is `merge anne ann` if ANNE went on duty
   in the minute of ANN's release. The clerk has to change a true time first. The refusal ("BOB is
   tied up and waiting, so the next event is transport-start or off-duty") doesn't say why.
2. **Repeating an event after a merge brings the mistyped ID back.** Run
   `on-duty anne --at 2027-01-04T06:00Z`, `merge anne ann --reason x`, and the first again. Both IDs
   then have the tour, and merging again is refused. The only hint is "ANNE is new to the ledger".
3. **A mistyped ID escapes the rest check.** `on-duty anne`, an hour after ANN's release, is
   accepted with that same hint.
4. **Months end at midnight UTC, which is 18:00 at -06:00.** With a month limit of 14h, 12h on
   December 28 and a tour from 18:00 to 23:59 on December 31, local time, give only the base rest.
   By the local month it would be 3h59m longer.
5. **After a cut copy, putting back just the cut file may not be enough.** Cut the journal in its
   last record, ANN's on-duty, try an event (exit code 3), and put back the whole file. Commands
   still say "has 4 of 5". Deleting `acknowledged`, as that message offers, then has ANN callable
   during her tour. Restoring the whole folder, as README.md says to, does mend it.
