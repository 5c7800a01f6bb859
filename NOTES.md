# Notes

## Open questions about the spec
- **What if a renaming can't be told from something else?** By rule 18, a move out of a role is only
  refused if roles.csv no longer has that role. So it isn't noticed if the old name is still there or
  has gone to another role, or if the rows are entered again under new ids. Those look just like
  correcting a wrong role, or cutting one and adding another.
- **Is last night's show still on stage once someone has been renewed in it today?** Taken as no, as
  before: that's how a run with `--today` can tell that it's over. So a rehearsal that's logged for today
  while it's still on frees its cast too soon.

## Rules that must always hold
1. Only a performance or a rehearsal that was completed renews my clearance.
2. Once my clearance has lapsed, no number of performances brings it back. It takes a rehearsal.
3. A staging change that I missed stays listed, and I'm not cleared, until I've rehearsed it.
4. A show is called covered only if every role has a different person who is cleared that day, and
   who is in no other covered show at that time.
5. A show is called safe only if it could still be cast with any one person absent.
6. What has been recorded is never forgotten or changed unless the stage manager asks for that.
7. The stage manager is told of every lapse, even if a run fails halfway. One that begins and is
   mended between two runs, with no performance during it, needn't be reported.
8. A show that can't go on never costs another show its cast or its spare.
9. Within the limit that README.md gives for suggestions, no show is left lost where another choice
   of rehearsals would leave fewer lost.
10. Every suggested rehearsal, and everyone who's added to a call, is needed for what the report
    promises. There are never more rehearsals, or calls in slots with no booking, than I have time for.
11. Within the limit that README.md gives for chains, a show is not covered only if it can't be cast
    along with the shows that are covered.
12. Taking a show that can't be cast even alone off the schedule never changes which others are
    covered or safe on today's clearances.
13. The stage manager is told of every performance given without clearance, even if a run fails
    halfway.
14. The plan never has anyone in two places at once, or in a call on a day away.
15. A call clears nobody until I log it as completed.
16. If I hold the calls and make the swaps, the shows fare at least as well as the last tally says.
17. The sheets that I pin up agree with each other: `--show` never changes how a show is judged, or
    which rehearsals, calls and swaps are chosen.
18. No renaming clears someone who missed a change.
19. Nobody who's on stage is counted on for anything else. That comes before rules 9 and 11.
20. A show that the plan leaves not covered is named on its own sheet.

## Other rules
- Someone is still cleared on the last day of their role's limit.
- A performance can't give someone their first clearance.
- Lost shows that overlap share the people who are left free, and those who are planned come first.
  So one's open role may be explained by a role in the other.
- The report's first line, its open roles and its fragile roles count only on what's completed. The
  suggestions also suppose that each covered show goes on, and renews those who are planned for it.
  So a regular whose limit is shorter than `--days` shows as a risk, but isn't sent to rehearse.
- A rehearsal that's logged as `planned` counts for nothing, and may be suggested again.
- On one day, a rehearsal is taken to come before the performances.
- Clearances are worked out afresh from the whole history on each run. So a late entry, a backdated
  change or a new `lapse_days` also decides which earlier performances counted.
- A lapse is new in every report that takes in its show, on the day that it's first reported. After
  that `status` shows it. A lapse is new again if a correction or a late entry shows that the person
  was cleared when it was reported or since, or changes which session last cleared them.
- One show's report isn't a run for the other shows, as far as rule 7 goes. So a lapse that begins and
  is mended between two reports that take in its show, with no performance during it, isn't listed.
- An uncleared performance is listed in the same way on the day that it's first reported, and on no
  later day, even if one correction excuses it and another takes that back. It's news again if
  `--amend` changes its date, performer or role.
- An uncleared performance is reported even if its performer or role is no longer listed. Its line
  comes last, and a name that's gone is in lower case. A role that's gone has no limit, so only a
  missed change or no rehearsal at all counts there. It's in its show's own report too, but if the
  show is gone, it waits for a report on the whole park.
- Someone who has never played or rehearsed a role has no lapse and no missed changes in it.
- A new row is refused if it names anyone or anything unknown, or is completed on a future date. A
  row that's already remembered may name people and shows that are gone.
- Names ignore case and extra spaces, but ids don't ignore case. A no-break space inside a name makes
  it another name. To rename someone, change their log rows too and use `--amend`, or they start with
  no history.
- A `planned` row may be moved out of a role that's gone, whatever changes that role had. If it's
  completed in the same move, it's refused as a correction would be.
- A change can be withdrawn though its role or show is gone. A row that taught it may still name it
  when it's moved out of that role.
- Amending a change's note doesn't make anyone learn it again, so new staging needs a new id. If its
  date is moved past a rehearsal of `all`, that rehearsal no longer taught it.
- Today's shows are left out once they've ended. A show whose end is earlier than its start runs past
  midnight, and belongs to the day that it starts. No time is allowed for changing between shows.
- Last night's shows that are still on are cast and counted too, if one of them overlaps one of
  today's. One is taken to be over once someone has been renewed in that show today. So taking one of
  today's off the schedule, even a hopeless one, can leave last night's uncounted.
- A row after the last day is checked like any other if its start falls within a show or a slot that's
  tested. Rehearsals and calls teach the changes that are in effect by the last day on which one starts.
- Only those whom performers.csv lists for a role are suggested for it. Without rehearsals.csv, a
  suggested rehearsal is for one person in one role, and is taken to be held on its deadline's day.
- A suggested rehearsal is due before the first show that counts on it. A show that has begun counts
  on none, and nobody is put on in it just to keep them cleared. If it isn't on stage, its other swaps
  are still listed.
- A show that yields the stage to an earlier one with the same person doesn't keep a third off it.
- Someone who's on stage, and is planned in another show meanwhile, is swapped out of that one as
  "needed elsewhere". A rehearsal for them is never due before a show that they're kept out of.
- A booking that's dropped because that person is on stage counts against no plan.
- Where shows overlap across midnight, the suggestions don't count on one before midnight to keep
  someone cleared for one after it. That errs toward a warning.
- Plans are ranked by fewest shows not covered, then most safe shows, then fewest open roles and
  fewest fragile ones. Swaps are tried first, and don't count toward `--rehearsals`. The roles of a
  show that overlaps others, and is lost under both of two plans, only break a tie between them.
- A rehearsal counts as needed even if it only fills a role in a show that stays lost, or gives a
  spare to a role in one that stays fragile.
- A suggested rehearsal may save one show at the cost of another that only goes on today by
  borrowing its people.
- A swap that only keeps someone cleared for a lost show is suggested just if that show overlaps no
  other.
- A show that overlaps others and that no rehearsals could save doesn't choose between plans that
  are as good: the same others go on as under the plan for a schedule without it. Rules 9 and 10 come
  first where they clash with that.
- rehearsals.csv needs its header, even with no rows. Last night's slot counts until it ends.
- A slot counts as booked even if all of its bookings are away or dropped. A booking may be dropped
  after its slot has begun, and being booked twice at one time is refused even on a day away.
- Of plans that tie, "fewer swaps" goes by the lines under "Suggested swaps". After earlier slots
  come fewer people, those who are planned, and the order of performers.csv.
- Someone who's in a call, and is also away or not cleared, is swapped out for that other reason.
- A call for a show that stays lost never takes a covered show's spare, though a booking is still held.
- Nobody is added to a slot that overlaps a show that they're in and that has begun. Last night's show
  may be on without being counted, and then a booking that overlaps it is dropped for anyone who's
  planned in it.
- A slot that runs past midnight is on the day that it starts, like a show. Someone who's away only on
  the second day may be called to it.
