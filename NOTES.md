# Notes

## Open questions
1. **What are the limits?** The spec gives no numbers. A new ledger uses those of the US law for
   train crews (12 hours a tour, 276 a month, 10 of base rest) unless `init` is given others.
2. **Is waiting after a tie-up duty or limbo?** The two have to add up to the whole tour, so it must
   be one of them. Here it's limbo, and is shown apart from riding. Rest is the same either way.
3. **What if a tour passes both limits?** The rest grows by the larger excess and not by their sum,
   which would count the same minutes twice.
4. **What is the monthly excess of a later tour in the same month?** All that the month is over by
   at that release, even the part that has already lengthened an earlier rest.
5. **Whose month?** The calendar month in UTC, so that no machine's time zone can change a replay.
6. **How is a mistake corrected?** The spec has no way, so there's none. An event that looks like a
   mistake, because it's in the future, starts a tour during required rest or may be a repeat, needs
   `--force`. A time that's too early isn't questioned: a tour started in 2026 for 2027 leaves a rest
   of a year, for good. A command that voids an event, or `--force` for a very long tour, would help.
7. **Should members be enrolled first?** A first `on-duty` adds the member, so `on-duty anne` puts a
   new person on duty while ANN is resting. A roster would refuse that.
8. **Does a rest start again when it's interrupted?** Here a tour that was forced during a rest
   neither cancels nor restarts it, and the next call is when the later rest ends. So the member may
   never get the longer rest in one piece.
10. **Do clerks have their own accounts?** The journal's files belong to the account that ran `init`,
    and no other can read them. Clerks have to share it, or be given access to the folder's files.

## Rules that must always hold
1. An event that was acknowledged is never lost, whenever the program or the power fails.
2. A crew member's events are in time order, and nobody is on two tours at once.
3. Every minute from going on duty to release is counted once, as either duty or limbo.
4. Nobody's rest is shorter than the base rest, and it grows by exactly the excess over the limit.
5. Nobody is said to be callable while on a tour, or before every rest that they're owed has ended.
6. Replaying the journal gives the same totals and the same next-call times.
7. Working all the time that's said to be left passes no limit, and one more minute would pass one.

## Other rules
- A tour goes: on duty, then perhaps a tie-up and any number of rides, then off duty. A ride needs a
  tie-up before it and has to end before the release. Nobody goes back to work after a tie-up.
- Events may share a minute. One that's the same as the member's latest is acknowledged again, and
  isn't recorded twice. One that's the same as an earlier event in that minute needs `--force`.
- A tour is recorded however far it runs past a limit.
- A tour that crosses into a new month is split at midnight, and an excess in either month counts.
- An ID is ASCII letters, digits, `-`, `_` and `.`, in either case. A question about an unknown ID is
  refused.
- The time left, in the first line of `hours`, is the longest that the member could go on without
  passing the tour limit, or the limit of any month that those minutes fall in. Off duty, it's for a
  tour that starts then. Reaching a limit doesn't pass it, so unused time that lasts until midnight
  goes on into the next month. The table below that line shows what's unused under each limit.
- `hours` can't ask about a time before the member's latest event.
- Times run from 1970 to 9999.
- A damaged record stops every command, and so does a journal with fewer records than the file
  `acknowledged` says. Deleting that file accepts the loss. Without it, as in a ledger from an earlier
  build, a lost end goes unnoticed. The next event or `init` writes it again.
- The journal is two files, of which one is a spare. If either is deleted, questions say so. The next
  event or `init` replaces a missing spare, but reports damage if it's the records that are gone.
- Even with no crash, about one event in 16 has the journal copied to its spare, which needs the room.
