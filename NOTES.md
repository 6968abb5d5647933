# Notes

## Open questions
None.

## Rules that must always hold
1. Whenever the program or the power fails, an event, a correction or a merge is there whole, for
   everyone that it names, or not at all. One that was acknowledged is always there. An acknowledged
   event still counts, or is shown as removed.
2. A crew member's events are in time order, and nobody is on two tours at once.
3. Every minute from going on duty to release is counted once, as either duty or limbo.
4. Nobody's rest is shorter than the base rest, and it grows by exactly the excess over the limit.
5. Nobody is said to be callable while on a tour, or before every rest that they're owed has ended.
6. Replaying the journal gives the same totals and the same next-call times.
7. Working all the time that's said to be left passes no limit, and one more minute would pass one.
8. No event, correction or merge takes a tour more than 12 hours past the tour limit without `--force`.
9. After any corrections, a member's hours, history, rests and next call are exactly what they'd be if
   only the events that count now had been recorded. Nobody else's are changed.
10. One member's tours under two IDs that share no event can be merged. After any merge, RIGHT has the
    record that they'd have if WRONG's events had been theirs all along. No third member's is changed.
11. However many questions keep coming, an event, a correction or a merge gets its turn.
12. A command that reports lost records changes none of the ledger's files.

## Other rules
**Events**
- A tour goes: on duty, then perhaps a tie-up and any number of rides, then off duty. A ride needs a
  tie-up before it and has to end before the release. Nobody goes back to work after a tie-up.
- Events may share a minute. Times run from 1970 to 9999.
- An ID is ASCII letters, digits, `-`, `_` and `.`, in either case.
- Repeating a member's latest event is acknowledged again in the same words, and needs no `--force`.
- Each event of a very long tour needs `--force`, even if an earlier one was forced.
- Whether a time is in the future goes by the clock when the command gets its turn.

**Hours and rest**
- A tour's monthly excess is all that the month is over by at its release, even the part that has
  already lengthened an earlier rest. A tour that crosses into a new month is split at midnight.
- A tour that was forced during a rest neither cancels nor restarts it.
- For someone who is off duty, the time left is for a tour that starts then. Reaching a limit doesn't
  pass it, so a month's unused time that lasts until midnight goes on into the next month.
- A question about an unknown ID is refused, and so is `hours` for a time before the latest event.

**Corrections and merges**
- A correction may be of any age. Each member must be in the ledger and have each removed event. Of
  two alike, the later goes. A minute that only loses events keeps its order.
- An event that's left out of its turn is refused even with `--force`. The refusal names the first such
  member in the crew, and their first event that doesn't fit. If all of a merge's events are in their
  turn, its refusal names the first that both IDs have.
- The need for `--force` is judged for each event, including those of later tours, and a tour's length
  is given as of that event. A moved event is a new one, and each of two alike is compared with itself.
  A merge's events are all new to RIGHT, so what was forced under WRONG needs `--force` again.
- A correction with the same events and reason as a member's last is acknowledged again for them,
  without `--force`, and isn't recorded twice, unless they've had an event since. For the rest of the
  crew it's a new correction. What a merge has listed for a member counts as their last correction,
  but two corrections with a merge's effect don't count as that merge.
- It's a wrong command line to name no event, or to name an event or a merge's ID twice. That includes
  both removing and adding an event, and writing it with two offsets. So is a reason that's blank or has
  control characters, which include line separators, marks that change the direction of text, and bytes
  that aren't UTF-8.
- Removing a member's last release reopens that tour. Someone who is left with no events is treated as
  an unknown ID, except that `corrections` still lists theirs. They can't be a merge's WRONG, and
  they're new to the ledger when an event or a merge brings them back.
- `corrections` goes in the order that they were recorded, each with the clock's time when its command
  was given. Its removed events come before its added ones, each by time and then in the order that a
  correction gives a minute. That goes for a merge's events too.

**Files and turns**
- A damaged record stops every command, and so does a journal with fewer records than the file
  `acknowledged` says. Deleting that file accepts the loss. Without it, a lost end goes unnoticed. The
  next change or `init` writes it again.
- The journal is two files, of which one is a spare. If either is deleted, questions say so. The next
  change or `init` replaces a missing spare, but reports damage if it's the records that are gone.
- Even with no crash, about one event in 16 has the journal copied to its spare, which needs the room.
- New questions wait for a waiting change even if it's suspended. Changes that wait together get their
  turns in no set order.
- A change that has to wait makes the empty file `waiting`, and leaves it. It's only ever locked, and
  is no part of the ledger.
