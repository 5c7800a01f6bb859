# Notes

## Open questions about the spec
- **How long is "too long"?** The spec doesn't say, so each role has its own limit in days. Someone
  is still cleared on the last day of it.
- **Does any rehearsal teach a change?** Taken as no, which is the safer reading: a rehearsal
  teaches only the changes that its record names.
- **Can a performance give someone their first clearance?** Taken as no, as for a lapsed one.
- **Which protects more, a rehearsal that lets one show go on or one that gives ten a spare?** Taken
  as the first, since that show is otherwise certain to be lost.
- **Can one person be in two shows at once?** The spec speaks of one show at a time. Taken as no, so
  shows that overlap are cast together.

## Rules that must always hold
1. Only a performance or a rehearsal that was completed renews my clearance.
2. Once my clearance has lapsed, no number of performances brings it back. It takes a rehearsal.
3. A staging change that I missed stays listed, and I'm not cleared, until I've rehearsed it.
4. A show is called covered only if every role has a different person who is cleared that day.
5. A show is called safe only if it could still be cast with any one person absent.
6. What has been recorded is never forgotten or changed unless the stage manager asks for that.
7. The stage manager is told of every lapse, even if a run fails halfway.

## Other rules
- The report's first line, its open roles and its fragile roles count only on what's completed. The
  suggestions also suppose that each covered show goes on, and renews those who are planned for it.
  So a regular whose limit is shorter than `--days` shows as a risk, but isn't sent to rehearse.
- A rehearsal that's logged as `planned` counts for nothing, and may be suggested again.
- On one day, a rehearsal is taken to come before the performances.
- Clearances are worked out afresh from the whole history on each run. So a late entry, a backdated
  change or a new `lapse_days` also decides which earlier performances counted.
- A lapse is new in every run on the day that it's first reported. After that `status` shows it. One
  that begins and is mended between two runs isn't reported.
- Someone who has never played or rehearsed a role has no lapse and no missed changes in it.
- A new row is refused if it names anyone or anything unknown, or is completed on a future date. A
  row that's already remembered may name people and shows that are gone.
- Names ignore case and extra spaces, but ids don't ignore case. To rename someone, change their log
  rows too and use `--amend`, or they start with no history.
- Amending a change doesn't make anyone learn it again, so new staging needs a new id.
- Today's shows are left out once they've ended. A show whose end is earlier than its start runs past
  midnight, and belongs to the day that it starts. No time is allowed for changing between shows.
- Where shows overlap in a chain (A with B and B with C, but not A with C), a way to cast them can be
  missed. That errs toward a warning. A show that can't be cast still keeps the people it has.
- Only those whom performers.csv lists for a role are suggested for it. A suggested rehearsal is for
  one person in one role, and is taken to be held on its deadline's day.
- Plans are ranked by fewest shows not covered, then most safe shows, then fewest open roles and
  fewest fragile ones. Swaps are tried first, and don't count toward `--rehearsals`.
