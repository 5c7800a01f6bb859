# Notes
There are no open questions about the spec.

## Rules that must always hold
The exceptions are named as they are under [Known limits](README.md#known-limits) in README.md.

1. Only a performance or a rehearsal that I've logged as completed renews a clearance. A call, a
   suggestion or a `planned` row clears nobody.
2. It takes a rehearsal to give someone their first clearance, or to bring back one that has lapsed. No
   number of performances does. The exception is "Raising `lapse_days`".
3. A staging change that someone missed stays listed, and they aren't cleared, until they've rehearsed
   it, however its role or show is renamed. The exceptions are "Renaming", "The order of a day", "Stray
   quotes" and "A lost memory".
4. What has been recorded is never forgotten or changed unless I ask for that. The exception is "A lost
   memory".
5. I'm told of every lapse and of every performance given without clearance, even if a run fails
   halfway. A lapse needn't be reported if it begins and is mended between two reports that take in its
   show, with no performance during it. The exceptions are "Closing a show", "Stopped shows", "The order
   of a day" and "Looking ahead".
6. A show is called covered only if every role has a different person who is cleared that day, and who is
   in no other covered show at that time. It's called safe only if it could still be cast with any one
   person absent. The exceptions are "No-break spaces" and "File names".
7. Within the limit that README.md gives for chains, a show is not covered only if it can't be cast along
   with the shows that are covered. Past that limit, see "Long chains".
8. A show that can't go on never costs another its cast or its spare. If it can't be cast even alone,
   taking it off the schedule never changes which others are covered or safe on today's clearances.
9. Within the limit that README.md gives for suggestions, no show is left lost where another choice of
   rehearsals would leave fewer lost. Past that limit, see "More rehearsals".
10. Every suggested rehearsal, and everyone who's added to a call, is needed for what the report
    promises. There are never more rehearsals, or calls in slots with no booking, than I have time for.
11. The plan never has anyone in two places at once, or in a call on a day away. Nobody who's on stage is
    counted on for anything else, and that comes before rules 7 and 9. The exceptions are "Who is on
    stage", "Slots past midnight", "No-break spaces" and "File names".
12. If I hold the calls and make the swaps, the shows fare at least as well as the last tally says. The
    exception is "Rehearsing early".
13. The sheets that I pin up agree with each other and with the plan. `--show` never changes how a show is
    judged, or which rehearsals, calls and swaps are chosen, and a show that the plan leaves not covered
    is named on its own sheet.

## Other rules
Clearances:
- Someone is still cleared on the last day of their role's limit.
- On one day, a rehearsal is taken to come before the performances.
- Clearances are worked out afresh from the whole history on each run. So a late entry or a backdated
  change also decides which earlier performances counted.
- Amending a change's note doesn't make anyone learn it again, so new staging needs a new id. If its
  date is moved past a rehearsal of `all`, that rehearsal no longer taught it.
- Someone who has never played or rehearsed a role has no lapse and no missed changes in it.

News:
- A lapse or an uncleared performance is in every report that takes in its show, on the day that it's
  first reported. After that, `status` still shows a lapse.
- A lapse is new again if a correction or a late entry shows that the person was cleared when it was
  reported or since, or changes which session last cleared them.
- An uncleared performance is news again if `--amend` changes its date, performer or role, but not if
  one correction excuses it and another takes that back.
- An uncleared performance is reported even if its performer or role is no longer listed. Its line comes
  last, and a name that's gone is in lower case. In a role that's gone, only a missed change or no
  rehearsal at all counts. If the show is gone, it waits for a report on the whole park.

Rows:
- A new row is refused if it names anyone or anything unknown, or is completed on a future date. A row
  that's already remembered may name people and shows that are gone.
- Names ignore case and extra spaces, but ids don't ignore case. To rename someone, change their log rows
  too and use `--amend`, or they start with no history.
- A `planned` row may be moved out of a role that's gone, whatever changes that role had. If it's
  completed in the same move, it's refused as a correction would be.
- A change can be withdrawn though its role or show is gone. A row that taught it may still name it when
  it's moved out of that role.
- A row after the last day is checked like any other if its start falls within a show or a slot that's
  tested.
- rehearsals.csv needs its header, even with no rows. Booking someone twice at one time is refused even
  on a day away.

Times:
- A show or a slot whose end is earlier than its start runs past midnight, and belongs to the day that it
  starts. No time is allowed for changing between shows.
- Today's shows are left out once they've ended, and last night's slot counts until it ends.
- Last night's shows that are still on are cast and counted too, if one of them overlaps one of today's.
  So taking one of today's off the schedule, even a hopeless one, can leave last night's uncounted.
- Where shows overlap across midnight, the suggestions don't count on one before midnight to keep someone
  cleared for one after it. That errs toward a warning.

Shows that have begun:
- A show that has begun counts on no rehearsal, and nobody is put on in it just to keep them cleared.
- A show that yields the stage to an earlier one with the same person doesn't keep a third off it.
- Someone who's on stage, and is planned in another show meanwhile, is swapped out of that one as "needed
  elsewhere". A rehearsal for them is never due before a show that they're kept out of.
- Nobody is added to a slot that overlaps a covered show that they're in and that has begun. If last
  night's show is on but isn't counted, a booking that overlaps it is dropped for anyone who's planned in it.
- A booking that's dropped because that person is on stage counts against no plan.

Lost shows:
- Lost shows that overlap share the people who are left free, and those who are planned come first. So
  one's open role may be explained by a role in the other.
- The roles of a show that overlaps others, and is lost under both of two plans, only break a tie between
  them. A swap that only keeps someone cleared for such a show isn't suggested, though it is if the show
  overlaps no other.
- A call for a show that stays lost never takes a covered show's spare, though a booking is still held.
- A show that overlaps others and that no rehearsals could save doesn't choose between plans that are as
  good: the same others go on as under the plan for a schedule without it. Rules 9 and 10 come first
  where they clash with that.

Suggestions:
- The report's first line, its open roles and its fragile roles count only on what's completed. The
  suggestions also suppose that each covered show goes on, and renews those who are planned for it. So a
  regular whose limit is shorter than `--days` shows as a risk, but isn't sent to rehearse.
- Only those whom performers.csv lists for a role are suggested for it. A rehearsal that's logged as
  `planned` may be suggested again.
- Without rehearsals.csv, a suggested rehearsal is for one person in one role. It's due before the first
  show that counts on it, and is taken to be held on that day.
- Rehearsals and calls teach the changes that are in effect by the last day that's tested, or by the last
  on which a tested show or slot starts, if that's later.
- Swaps are tried first, and don't count toward `--rehearsals`.
- A rehearsal counts as needed even if it only fills a role in a show that stays lost, or gives a spare to
  a role in one that stays fragile.
- A suggested rehearsal may save one show at the cost of another that only goes on today by borrowing its
  people.

Calls:
- A slot counts as booked even if all of its bookings are away or dropped. A booking may be dropped after
  its slot has begun.
- Of plans that tie, "fewer swaps" goes by the lines under "Suggested swaps". After earlier slots come
  fewer people, those who are planned, and the order of performers.csv.
- Someone who's in a call, and is also away or not cleared, is swapped out for that other reason.
