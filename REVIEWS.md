# Reviews

## 2027-01-07, after `merge` (e752a61)
One bug, which is a delay. I saw no wrong answer, lost record or panic.

### What I tried
- About 20,000 random events, corrections, merges and repeats among four IDs, against a separate
  model. They had shared minutes, month and year ends, a leap day, limits of zero and future times.
  Exit codes, events, corrections, rests, next calls and time left all agreed.
- 1,155 ways to cut, zero, flip a bit in or delete one of the ledger's files, each followed by a
  question, an event and `init`. Each gave the right answer or stopped with exit code 3.
- Odd times, offsets, IDs and reasons, a reason of 130 KB, a crew of 60,000, a linked folder, linked
  journal files, a write that's refused for its size, and lost output.
- Every kind of question and change on 1.25 million events (0.4 to 1.5 s each), merges killed
  partway, and recording while others ask questions.

### Bugs
**1. On a large ledger, overlapping questions keep an event from being recorded until they stop.**
- Input: the ten-year ledger that test/large.stet builds in `data`. Start four loops that each run
  `tieup next-call e1`, `e2` and so on, one after another, for 200 s. A second later, run
  `tieup on-duty w1 --at 2027-01-07T06:00Z`.
- Right answer: it's acknowledged in a second or two, once the questions that were running have
  ended. README.md gives about 0.5 s a command at this size, and allows for clerks working at once.
- What it did: it waited 199 s, until the loops ended, while about 2,000 later questions were
  answered from a ledger without that event. After 10 s it printed "waiting for the lock on data/:
  end the run that has it", with advice about WASI. Six loops did the same.
- It takes steady questions, as from a call board or a report. With two or three loops it waited 3
  to 14 s. During one report (`next-call`, `hours` and `history` for 80 members, by `xargs -P4`) it
  waited 18 s. With one loop, or six on a ledger of 90 events, it took 0.5 s or less.

### For the owner to decide
These follow from what README.md, NOTES.md or the ticket says, but could hurt a user.
1. **Some true records can't be merged, even with `--force`.** If BOBB's ride starts and ends at
   16:10, `merge bobb bob` is refused though BOB is new. So is `merge anne ann` if ANNE went on duty
   in the minute of ANN's release. The clerk has to change a true time first. The refusal ("BOB is
   tied up and waiting, so the next event is transport-start or off-duty") doesn't say why.
2. **Repeating an event after a merge brings the mistyped ID back.** Run
   `on-duty anne --at 2027-01-04T06:00Z`, `merge anne ann --reason x`, and the first again. Both IDs
   then have the tour, and merging again is refused. The only hint is "ANNE is new to the ledger".
3. **A mistyped ID escapes the rest check.** `on-duty anne`, an hour after ANN's release, is
   accepted with that same hint.
4. **Months end at midnight UTC, which is 18:00 at -06:00.** With a month limit of 14h, 12h on
   December 28 and a tour from 18:00 to 23:59 on December 31, local time, give only the base rest.
   By the local month it would be 3h59m longer.
5. **After a cut copy, putting back just the cut file may not be enough.** Cut the journal in its
   last record, ANN's on-duty, try an event (exit code 3), and put back the whole file. Commands
   still say "has 4 of 5". Deleting `acknowledged`, as that message offers, then has ANN callable
   during her tour. Restoring the whole folder, as README.md says to, does mend it.

## 2027-01-07, a second look at the same code (97a866c)
Two small bugs, both needless refusals that change nothing. I saw no wrong hours or next call, lost
record or panic. The bug and the questions above are still open, and I didn't try them again.

### What I tried
- 5,668 disk errors and signals, put into the built program's system calls one place at a time: in
  an event, a correction, a merge, a question and `init`, also while the journal was being copied or
  had a torn end. Each change was there whole or not at all, and a repeat then recorded it once.
- About 28,000 commands for crews of up to eight, against a separate model of the printed words:
  acknowledgments, the `hours` and `history` tables, who a refusal names and each doubt that it
  lists. All agreed. A refusal with 19,999 doubts listed them all.
- A ledger built by 18,000 real commands, with read errors, long runs of zeros, and flipped bits
  just after a copy. Also 343 mixes of files from backups of different ages, and other programs'
  files under the ledger's names. No answer lacked a record that `acknowledged` counted.
- Ledgers from three earlier builds, and those builds on a merged ledger. Twelve clerks writing at
  once to 1.25 million events, a folder replaced under a waiting command, a sync of 40 s, a stalled
  pipe, closed streams, too few file handles, odd options and about 35 spellings of `--data`.

### Bugs
**1. A merge that waits its turn into the next minute calls a past event "in the future".**
- Input: the ten-year ledger that test/large.stet builds, with ANNE on duty. Two seconds before a
  minute ends, start eight `on-duty` commands for others, and then
  `tieup merge anne ann --reason x`. As the new minute starts, run `tieup tie-up anne`, with no
  `--at`. It showed in two tries of three, which were those where the tie-up got its turn first.
- Right answer: the merge is accepted. The tie-up had already happened and been acknowledged, and
  README.md asks for `--force` for an event that's in the future.
- What it did: at 16:49:01 it exited with 1, and said "ANN's tie-up@2027-01-07T16:49Z is in the
  future, since it's now 2027-01-07T16:48Z (use --force to record it anyway)". Running it again
  works. Any wait across a minute's end will do, such as the long ones in the first review's bug.

**2. A `--data` path that ends in `/.` can't be used.**
- Input: a ledger in `office`, with ANN in it, and `tieup --data office/. next-call ann`. So too
  `../.`, or a whole path that ends so, as a script gets from `"$PWD/$(dirname "$0")"`.
- Right answer: ANN's next call, since README.md says that the ledger is in the folder that `--data`
  names. `office/`, `office//`, `office/sub/..`, `.` and `..` all work.
- What it did: it exited with 3, and said "(an invalid path, such as one with a name that's empty, .
  or .., or contains a slash)", without naming the path. Events and `init` fail in the same way.

### For the owner to decide
These follow from what README.md, NOTES.md or the ticket says, but could hurt a user.
1. **Merging two real people takes one command, and can't be undone by one.** If ANNE and ANN both
   exist, and their tours and rests don't clash, `merge anne ann` needs no `--force`. Merging back
   gives ANNE all of ANN's tours too, and `correct anne --add …` is refused, since she's out of the
   ledger. It takes a `correct ann` that removes each moved event, an `on-duty anne`, and a
   `correct anne` that adds the rest. README.md doesn't say so.
2. **A merge's listing doesn't name the other ID, and no command lists the IDs.** After
   `merge anne ann --reason mistyped`, `corrections ann` shows added events, but not that they came
   from ANNE, where any earlier corrections to them stay. And a clerk who sees that ANN's month is
   short has to guess which mistyped ID has the missing tours.
