# Notes

## Open questions
None.

## Rules that must always hold
1. An event that was acknowledged is never lost, whenever the program or the power fails. It still
   counts, or is shown as removed by a correction.
2. A crew member's events are in time order, and nobody is on two tours at once.
3. Every minute from going on duty to release is counted once, as either duty or limbo.
4. Nobody's rest is shorter than the base rest, and it grows by exactly the excess over the limit.
5. Nobody is said to be callable while on a tour, or before every rest that they're owed has ended.
6. Replaying the journal gives the same totals and the same next-call times.
7. Working all the time that's said to be left passes no limit, and one more minute would pass one.
8. No event, correction or merge takes a tour more than 12 hours past the tour limit without `--force`.
9. After any corrections, a member's hours, history, rests and next call are exactly what they'd be if
   only the events that count now had been recorded. Nobody else's are changed.
10. After a crash, a correction is there whole or not at all, and an acknowledged one is always there.
11. After a merge, RIGHT's hours, history and next call are what they'd be if WRONG's events had been
    recorded under RIGHT all along. No third member's are changed.
12. After a crash, a merge is there for both IDs or for neither, and an acknowledged one is always there.
13. However many questions keep coming, an event, a correction or a merge gets its turn.
14. A command that reports lost records changes none of the ledger's files.
15. If one member's tours were recorded under two IDs that share no event, merging those gives the
    record that one ID would have had.

## Other rules
- A new ledger has the limits of the US law for train crews (12 hours a tour, 276 a month, 10 of base
  rest) unless `init` is given others.
- A tour goes: on duty, then perhaps a tie-up and any number of rides, then off duty. A ride needs a
  tie-up before it and has to end before the release. Nobody goes back to work after a tie-up.
- Waiting after a tie-up is limbo, and is shown apart from riding.
- Events may share a minute. One that's the same as the member's latest is acknowledged again, and
  isn't recorded twice. One that's the same as an earlier event in that minute needs `--force`.
- A tie-up, transport event or release more than 12 hours past the tour limit needs `--force`, even if
  an earlier event of that tour was forced. The refusal gives the length of each such member's tour.
  Once forced, the event counts like any other. Repeating a member's latest event needs no `--force`.
- If a tour passes both limits, the rest grows by the larger excess, and not by their sum.
- A tour's monthly excess is all that the month is over by at its release, even the part that has
  already lengthened an earlier rest.
- A month is the calendar month in UTC. A tour that crosses into a new one is split at midnight, and
  an excess in either month counts.
- A tour that was forced during a rest neither cancels nor restarts it. The next call is when the
  later rest ends.
- There's no roster. A first `on-duty` adds the member, and its acknowledgment says that they're new
  to the ledger. So does a repeat of it.
- An ID is ASCII letters, digits, `-`, `_` and `.`, in either case. A question about an unknown ID is
  refused.
- The time left, in the first line of `hours`, is the longest that the member could go on without
  passing the tour limit, or the limit of any month that those minutes fall in. Off duty, it's for a
  tour that starts then. Reaching a limit doesn't pass it, so unused time that lasts until midnight
  goes on into the next month. The table below that line shows what's unused under each limit.
- `hours` can't ask about a time before the member's latest event.
- Times run from 1970 to 9999.
- A correction's removals and additions are one change, for the whole crew or for nobody, and may be
  of any age. Each member must be in the ledger and have each removed event. Of two alike, the later
  goes. A minute that only loses events keeps its order.
- A correction that leaves an event out of its turn is refused, even with `--force`. The refusal names
  the first such member in the crew, and their first event that doesn't fit.
- A correction needs `--force` for each event that it leaves in the future, starting a tour during
  required rest, or more than 12 hours past the tour limit, unless that event was already so by at
  least as much. That includes later tours. A moved event is a new one, and each of two alike is
  compared with itself. The refusal lists them all, and gives a tour's length as of that event.
- A correction with the same events and reason as a member's last is acknowledged again for them,
  without `--force`, and isn't recorded twice, unless they've had an event since. For the rest of the
  crew it's a new correction.
- Naming no event, or one twice, is a wrong command line. That includes both removing and adding it,
  and writing it with two offsets. So is a reason that's blank or has control characters, which include
  line separators, marks that change the direction of text, and bytes that aren't UTF-8.
- Removing a member's last release reopens that tour. Someone who is left with no events is out of the
  ledger, and is treated as an unknown ID, except that `corrections` still lists theirs.
- `corrections` goes in the order that they were recorded, each with the clock's time when its command
  was given. Its removed events come before its added ones, each by time and then in a minute's order.
- A merge is a correction for each ID, with one time and reason: WRONG loses all of the events that
  count now, and RIGHT gains them. WRONG must be in the ledger, and RIGHT needn't be. Earlier
  corrections stay under their own ID. Naming one ID twice, in either case, is a wrong command line.
- A merge needs `--force` where a correction that left RIGHT with those events would. So what was
  forced under WRONG needs it again. Its refusal names the first event that's out of its turn, or if
  there's none, the first that both IDs have. `corrections` lists its events in a correction's order.
- A merge with the same IDs and reason is acknowledged again in the same words, without `--force`, and
  isn't recorded twice, unless either ID has had an event, a correction or another merge since. Two
  `correct` commands that had the same effect don't count as that merge. But a `correct` with the
  events and reason that a merge has just listed for a member is a repeat for them.
- A merge's acknowledgment says that RIGHT is new if they had no events, even if they once had some.
- A damaged record stops every command, and so does a journal with fewer records than the file
  `acknowledged` says. Deleting that file accepts the loss. Without it, as in a ledger from an earlier
  build, a lost end goes unnoticed. The next event or `init` writes it again.
- The journal is two files, of which one is a spare. If either is deleted, questions say so. The next
  event or `init` replaces a missing spare, but reports damage if it's the records that are gone.
- New questions wait for a waiting change even if it's suspended. Changes that wait together get their
  turns in no set order.
- Whether a time is in the future goes by the clock when the command gets its turn.
- A change that has to wait makes the empty file `waiting`, and leaves it. It's only ever locked, and
  is no part of the ledger. A question makes no file.
- Even with no crash, about one event in 16 has the journal copied to its spare, which needs the room.
