# understudy

Theme park performers lose their clearance for a role if they go too long without playing it, or miss a
change in its staging. `understudy` keeps track of that for the stage manager. It tests whether the
upcoming shows could still be cast with any one person absent, and suggests the rehearsals and swaps that
would protect the most shows.

## Try it
Build the program, and run it on a copy of the example:

    stet build -o understudy
    cp -r example park
    ./understudy update park --today 2027-01-07

It prints a report. Here is part of it:

    Shows from 2027-01-07 to 2027-01-20, on today's clearances: 2 safe, 4 fragile, 2 not covered

    New lapses
      Cy as Mate in Pirate Cove: missed C1

    Went on uncleared
      Eli as Stowaway in Pirate Cove, for 1 show from 2027-01-04

    Fragile roles
      Queen in Ice Gala depends on Fay for 2 shows from 2027-01-16 15:00

    Suggested rehearsals
      By 2027-01-09 11:00, Cy as Mate in Pirate Cove, with C1: helps 4 shows

    Suggested swaps
      2027-01-09 15:00 Gus as Queen in Ice Gala instead of Fay, to keep Gus cleared

A show is *covered* if every role has a different cleared person, and *lost* if it isn't covered. A covered
show is *safe* if it would stay covered with any one person absent, and otherwise it's *fragile*. The
report ends with how the shows would fare if you followed its suggestions, and names each one that would
still be lost.

To see who is ready for what, without saving anything, run:

    ./understudy status park --today 2027-01-07

To print a sheet for one show, which you can pin up backstage, run:

    ./understudy update park --today 2027-01-07 --show "Ice Gala"

The sheet begins with this line:

    Ice Gala from 2027-01-07 to 2027-01-20, on today's clearances: 2 safe, 2 fragile, 0 not covered

## A day's update
1. Add the latest performances and rehearsals to log.csv, and any new staging to changes.csv.
2. Bring schedule.csv up to date. If someone has called in sick, add them to away.csv.
3. Run `./understudy update park`. It adds the new rows to park/memory.json, and prints the report.
4. Put each swap that you make in schedule.csv, so that a later run knows who is on stage.
5. Hold the rehearsals, and log them. A suggestion clears nobody until you log it as completed.

### The files
The files are comma-separated UTF-8, as a spreadsheet exports them. Dates are like 2027-01-31, and times
are like 14:30. To start a park of your own, log a completed rehearsal for each person's last sign-off in
each role.

| File | Columns | A row is |
|-|-|-|
| roles.csv | show, role, lapse_days | a role, and how many days its clearance lasts |
| performers.csv | performer, show, role | someone who plays, understudies or may learn a role |
| changes.csv | id, date, show, role, note, and optionally withdrawn | a staging change, in effect from that date. A blank role means the whole show. |
| log.csv | id, date, kind, status, performer, show, role, changes | one person's `performance` or `rehearsal`, which is `completed`, `planned`, `canceled` or `stopped` |
| schedule.csv | date, start, end, show, role, performer | who is planned for a role. Leave out a role that isn't cast yet, or leave the last two cells blank if none is. |
| away.csv (optional) | performer, from, to | days that someone can't work. A blank `to` means one day. |
| rehearsals.csv (optional) | the same as schedule.csv | a *slot* in which that show can rehearse. If it names a performer, it's a *booking* too. |

A rehearsal teaches only the changes in its `changes` cell. Write their ids with spaces between them, or
write `all` for every change that was in effect that day.

### The options
| Option | Meaning |
|-|-|
| `--today DATE` | Run as if at the start of that day. Otherwise it goes by the local time. |
| `--days N` | Test this many days of shows, counting today. The default is 14. |
| `--rehearsals N` | Suggest up to this many rehearsals, or calls in slots with no booking. The default is 3. |
| `--amend` | Let rows correct what's remembered under their ids. |
| `--show NAME` | Cut the report down to that show. |

## How far you can trust it
It's proved that clearances follow from the log and the changes, and that a show which is called covered
or safe on today's clearances really has such a cast. For some overlapping shows, that rests on a check that
every run makes. It's also proved that every suggested rehearsal is needed, and that an update forgets no
row that was remembered.

It's only tested that the program reads the files correctly, finds every cast and the best plan, and puts
what it found into the right words. The [full list](#whats-proved-and-whats-only-tested) is near the end
of this page.

## Known limits
Keeping the files:
- **A lost memory.** If memory.json is missing, the next update starts afresh without a word and may
  clear someone who missed a change, so back it up before you clear out any rows.
- **File names.** Name the files in lower case, since Away.csv may be ignored and a sick person's show
  then called covered.
- **Stray quotes.** If you edit changes.csv by hand, don't begin a note with a `"` that isn't closed,
  since it can swallow the rows up to the next one and clear people who never learned those changes.
- **No-break spaces.** Retype a name that you've pasted, since a no-break space in it makes a second
  person who looks the same and can be cast beside the first.
- **Renaming.** Rename a role in changes.csv too, since a change that's left behind isn't noticed if the
  old name is still in roles.csv, has gone to another role, or has its log rows entered again under new ids.
- **Someone who has left.** To cancel or correct one of their rows, put them back in performers.csv for
  that run.

Clearances and news:
- **Raising `lapse_days`.** Run `status` before and after, since a longer limit also counts for the past
  and can clear someone who had lapsed, with no rehearsal.
- **The order of a day.** On a day with new staging, log changes by their ids and check for yourself who
  went on, since `all` teaches even a change that's noted later that day, and an evening's rehearsal
  excuses that day's earlier shows.
- **Stopped shows.** Check the cast of a `stopped` show yourself, since nobody in it is reported as going
  on uncleared.
- **Closing a show.** Run an update without `--show` before you take a role out of roles.csv, or a
  performance in it after too long a gap may never be reported.
- **Looking ahead.** Use a later `--today` only on a copy of the folder, since the lapses that it lists
  count as reported and may be missing from the real report.

Plans:
- **Who is on stage.** Before you take anyone for a call or a swap, check that they aren't on, since a
  cast is taken to be free if the call that cleared it isn't logged yet, or if its show began last night and
  anyone has been renewed in that show today.
- **Slots past midnight.** Check such a call against away.csv, since it may have someone who's away on
  the second day.
- **Rehearsing early.** Hold a rehearsal close to its "By" date if the role's limit is short, since an
  early one can run out before the show.
- **"Needed elsewhere".** Make such a swap even if that person is free, since its real purpose may be to
  keep the other one cleared.
- **A swap to keep someone cleared.** Check the regular in `status` first, since it may take the show that
  would have renewed them, and its line doesn't say so.
- **Roles that aren't cast.** Fill them in schedule.csv before you act on the swaps, since blank roles can
  cause needless ones.
- **One show can cost several.** If shows are lost because someone "is needed as" a role in a longer one,
  try the schedule without that one, since the report doesn't say that canceling it would save them.
- **Long chains.** Check by hand before you cancel a show in a chain of more than six shows or 24 roles,
  since it may be called lost needlessly, and the report doesn't say that the chain is too long.
- **More rehearsals.** If a plan for several days loses a show, try a lower `--rehearsals` too, since more
  time to rehearse can now and then give a worse plan.

## The details
### Correcting and renaming
Rows of log.csv and changes.csv are remembered by their ids, so you may keep them or clear them out after
an update. Only a `planned` row can be changed without `--amend`.

Deleting a row doesn't undo it. Correct it under the same id, or set its status to `canceled`, and run
`update --amend`. To undo a change, set `withdrawn` to `yes` in the same way.

To rename a role or a show, rename it in every file, including its rows of log.csv and changes.csv, and
run `update --amend`. If that would leave a change behind under the old name, the run is refused until
you correct or withdraw that change. Put its row back if you've cleared it out.

### What a run reports
"Went on uncleared" counts each completed performance by someone who wasn't cleared that day, unless it
was reported on an earlier day. That includes those in an older memory.json, and those that a correction
or a backdated change reveals. The section is left out when there are none.

Shows and slots after the last day are tested, counted and listed too if they overlap one that's tested,
directly or through each other. The dates in the first line don't change.

The program exits with 0 whatever the report says, and with 1 for a mistake in a row. It exits with 2 for
a wrong option, or a file that can't be read or written. That includes a broken link, even for an optional
file, and a memory.json that has lost its entries or its notes. A run that's refused saves nothing.

### A sheet for one show
`--show` takes a name from roles.csv, ignoring case and extra spaces. Any other name is a wrong option.

The sheet's first line counts only that show, and each section keeps the lines for its roles and its
calls. "Corrections" stays whole. The last section has only that show's "is still not covered" lines, and
is left out if there are none.

The plan is still the whole park's, so `--rehearsals` and "helps" count across all shows. For sheets that
agree, print them from the same files, with the same `--today`, `--days` and `--rehearsals`.

Printing a sheet is still an update, which checks every file and remembers every show's new rows. The
lapses and uncleared performances on it count as reported, so the next day's report won't repeat them.
Those of the other shows stay new until a report lists them.

### Rehearsal calls
If there's a rehearsals.csv, even with only its header, people rehearse only in its slots. "Rehearsal
calls" then takes the place of "Suggested rehearsals", and lists each new call and each booked slot:

    2027-01-09 18:00 to 19:00 Pirate Cove: helps 2 shows
      Ana as Captain, with C1 (booked)
      Cy as Mate, with C1 (booked, but away)
      Dee as Mate, with C1

- A *call* is a slot with people. It has at most one for each role, and each has one role.
- Nobody is called on a day away, or to two calls at once. A file that books someone twice at one time is
  refused.
- A call counts for the shows that start at or after its end, and renews from its own date.
- Nobody in a call can play in a show that overlaps it, or be a spare for one. A swap for that reason
  ends with ", who is in rehearsal".
- A booking is taken to be held, unless that person is away or it's marked `(drop this booking)`. Adding
  people to a booked slot doesn't count toward `--rehearsals`.
- A slot is ignored if it has ended, or is past what `--days` takes in. One that has begun takes nobody new.
- A show that's still lost "has no slot in time" if none of its slots ends by its start.

### Shows that have begun
A show that has begun is *on stage* if the schedule gives each of its roles a different person who's
cleared and not away. It's covered by that cast, and is safe or fragile by its spares, like any other.

Until it ends, none of its cast is swapped in, called, cast or counted as a spare in anything that
overlaps it, even if that loses another show. Such a booking is marked `(drop this booking)`. The promises
below are only about the casts and plans that keep to this rule.

If two such shows name the same person, only the one that started first is on stage, or else the first in
roles.csv. Any other show that has begun is cast like one that hasn't.

### Shows that overlap
Nobody can be in two shows at once, so shows that overlap are cast together.
- A show is lost only if it can't be cast along with the shows that are covered.
- Covered shows are cast, and judged safe or fragile, as if the lost ones weren't scheduled.
- A lost show gets whoever is left free, only so that its open and fragile roles can be listed. If someone
  is in both a covered show and a lost one meanwhile, "is needed as" names the covered one.
- A show that can't be cast even alone has no say in which others go on.
- Where the rest compete, they're first cast all together, starting from the planned cast, and those that
  come out whole go on. The others give up their people, and are tried again one by one, in order of their
  starts and then of roles.csv.
- The suggestions follow the same rules, so a show that a rehearsal saves needs its people again.

Two shows are linked in a *chain* if they overlap and someone is listed for both. **In a chain of up to
six shows and 24 roles, no cast is missed,** on today's clearances or in the suggestions. If the covered
shows could all be cast without someone, none of their roles depends on that person. A show that's on
twice in a chain counts twice, and so do its roles. In a longer chain, a show may be called fragile or
lost when it needn't be.

### How good the suggested rehearsals are
Without rehearsals.csv, plans rank by the fewest lost shows, then the most safe shows, and then the fewest
open roles and fragile ones. Rehearsals that only help together are suggested together, whichever shows
they're in, up to `--rehearsals`.

**With up to three shows on at once, twelve roles among them and three rehearsals, no other choice ranks
better on the first two counts.** That's for a schedule with one time of day, and with no swap to keep
anyone cleared. Beyond that limit, the search may miss a better choice.

On one day, the promise holds however many understudies there are. Over several days, it's certain while
there are few enough choices to try them all. For twelve roles, that's about 20 missing clearances over
two days, or 6 over five. With more, the search can miss a rehearsal that only helps by changing who goes
on, and so who stays cleared. If there are very many choices, it also leaves out the least promising.

### How good the calls are
With rehearsals.csv, plans rank by the fewest lost shows, then the fewest dropped bookings, then the most
safe shows, and then the fewest open roles and fragile ones. Everyone who's added to a call is needed for
those counts. Ties go to fewer new calls, then fewer swaps, and then earlier slots.

**For one day's shows, with up to three slots, and eight bookings and missing clearances in all, no plan
ranks better on the first three counts.** Shows that are only tested for overlapping that day's don't make
it two days. There's one exception. Where shows compete for people, calling someone who has nothing to gain
by it can keep them out of one show, and so let others go on. That's only looked for in a very small park.

Beyond that limit, every plan is still tried if there are few enough. Otherwise the plan is built a call
at a time and then reworked, which may miss a better one. It does find the two calls that make a restaged
show of twenty roles safe. But it may miss them, or take a third, if only a few more people than roles are
listed and each is listed for several.

### How long it takes
These times are for one update on four cores. Each `--show` sheet takes as long again.

| Park | Seconds |
|-|-|
| 700 upcoming shows and 146,000 log rows | 4 |
| 756 shows in tightly cast chains | 2 |
| Either of those with 140 slots | 2 to 7 |
| 700 shows that overlap all day and share 30 people | 5 to 25 |
| 252 shows in chains of six, with nobody to spare | 1 to 2 |
| The same, if the planned casts never repeat | up to 25 |
| Three shows at once, with 30 people listed for each of twelve roles | up to 3 |
| One day's 50 shows, with eight missing clearances and three slots before them | 4 to 8 |

The first has taken 16 seconds with all ten of its shows restaged at once. A park takes about twice as long
if one show is beyond saving and another is lost too. Three kinds of run take longer still:
- Finding the best calls for one day can mean trying 65,536 plans. That takes over three minutes if 50
  shows overlap all day, and the three slots are among them and not before. Six missing clearances make a
  sixteenth as many plans. `--days 2` takes seconds if there are shows tomorrow, but isn't promised the
  best plan.
- 700 shows with twenty roles each take about a minute, with slots or without.
- 50 shows a day take one to two minutes with `--days 42`, or with `--days 28` if clearances last 14 days.

## What's proved, and what's only tested
The proofs hold for any run that finishes. They start from rows that have been read, and stop before
anything is put into words. It's mostly only tested that each step is handed the results of the one before.
Indexes and arithmetic that aren't proved safe are checked as the program runs. If such a check fails, the
run stops and saves nothing.

### Proved of clearances
- A clearance dates from the latest completed rehearsal, or completed performance by someone who was
  cleared that day, in whatever order they were logged. A performance without clearance gains nobody a day
  of it.
- A change stays on someone's list until a completed rehearsal teaches it, and they aren't cleared while
  it's in effect.
- Someone's clearance in a role comes from that role's limit, all of their own sessions in it up to today,
  and the changes for that role or its whole show that aren't withdrawn. Nothing else counts.

### Proved of news
*News* is what's listed under "New lapses" and "Went on uncleared".
- Each lapse that stands today in the report's shows is news, unless it was reported on an earlier day.
  Nobody who is cleared is listed as lapsed. Telling which show a lapse is in is only tested.
- Given someone's sessions, changes and limit in a role, their uncleared performances are all found, and
  no others. Each one in the report's shows is news, unless it was reported on an earlier day. Looking up
  those sessions, changes and limit is only tested. A role that's gone from roles.csv has no limit, so
  going on after too long a gap isn't found there.
- Nothing is remembered as reported unless it has been news. It's only tested that it stops being news on
  the next day.

### Proved of shows, on today's clearances
- A covered show has a cast in which everyone is cleared for their role, isn't away, and has no other role
  at that time, in that show or another that's covered. A safe show has such a cast with any one person
  absent. The cast may not be the planned one, unless the show is on stage. If it comes from the search of
  a chain, the rule is checked on every run.
- Nobody who's on stage is cast, or counted as a spare, in another show that overlaps theirs, today or under
  a plan. It's checked on every run that their own show keeps its cast, and that they're in no call
  meanwhile. Telling which shows are on stage is only tested.
- While the covered shows are judged safe or fragile, nobody is cast in a lost one.
- A show is covered if it gets its whole cast when the competing shows are first cast together. Which shows
  get to compete is only tested.

### Proved of the plan
A plan's *forecast* is how the shows would fare if it were followed.
- A plan never has more rehearsals than `--rehearsals`. Its forecast would rank worse without any one of
  them, or without anyone whom it adds to a call.
- Forecasts rank as this page and NOTES.md say, by counts that match their shows and roles. Breaking ties,
  and telling whether a call takes a spare just for a lost show, are only tested.
- Nobody is in two of a plan's calls at once, or in one that starts on a day away, and a call has at most
  one person for each of its show's roles. Nobody is added to a slot that has begun, and there are no more
  new calls than `--rehearsals`. These rules are checked on every run.
- A forecast only casts someone, or counts them as a spare, if all of these hold:
  - They aren't away or in a call at that time.
  - They were renewed within their role's limit. That may be in fact, by one of the plan's rehearsals, by a
    call that has ended, or by an earlier covered show that it cast them in.
  - If they've missed a change, the plan rehearses them, or has them in a call that has ended.
- With `--show` or without, all the shows that were read from schedule.csv are judged and planned together,
  with the whole of `--rehearsals`.

### Proved of the memory
- What an update saves has every row that was remembered before, and without `--amend` only a planned
  session is altered. It's only tested that it has each new row too, and that memory.json reads back as it
  was saved.
- If a completed row is moved out of a role that roles.csv no longer has, each change that applies to the
  old role and isn't withdrawn applies to the new one too.
- Only `update` saves the memory, and only after the report has been written out. It's saved as it stood
  before any plan was made, so a suggestion clears nobody.

### Only tested
Reading the files, choosing the swaps, and all of the report's wording and counts are only tested. So are
the following, within the limits given above.
- No cast is missed, and no role is called fragile needlessly. Tests try every cast of one show, of four at
  once, and of chains of up to six shows and 24 roles, with and without the suggested rehearsals. They also
  check which of four shows at once go on, and that a short chain fares as it would with its lost shows off
  the schedule.
- A show that can't be cast even alone changes nothing for the others, in chains of up to 20 shows. One
  that's beyond saving doesn't change which of four others a plan loses. Nor does it cost its neighbor a
  rehearsal or a swap, in parks of two shows.
- The plan has the rehearsals and calls that protect the most shows. Tests try every choice of rehearsals
  in small parks, on one day and on several. Those have two or three shows at once with up to twelve roles,
  or one show with many understudies. They also try every plan of calls for one day's shows and three slots.
- A forecast credits every rehearsal, call and performance that it should, and is right about which shows
  are safe. Its rehearsals come in time, and teach the right changes. One that reuses earlier verdicts is
  the same as one that's made afresh.
- The report's last tally comes true. Tests carry out its rehearsals or calls and its swaps over a week in
  small random parks, with the lost shows called off. Shows may fare better than it says where they overlap
  in a chain or across midnight, or a role isn't cast in the schedule. Some of those runs have more shows
  and slots after the last day. Some are in the middle of a show, and ask for no rehearsal in the past and
  nothing of anyone who's on stage.
- A show that's still on from last night is cast along with those that it overlaps. Nobody is added to a
  call during a covered show of theirs that has begun.
- Each run prints just the new lapses, uncleared performances and missed changes that a plain calendar
  gives. Tests run random seasons of 20 updates, with late entries, corrections, cleared-out files, runs
  that fail and runs for one show.
- The sheets agree with each other. In small random parks, with slots and without, each is the whole park's
  report cut down, their counts add up, and each lost show is named on its own sheet.
- A crash, a failing disk or two runs at once leave the memory whole.

## Working on the code
NOTES.md has the rules that a change has to keep. Start with `prepare` in src/main.stet, which takes an
update through these steps:

| Step | Where to look in src/ |
|-|-|
| Read the files, and work out the clearances | folder.stet, intake.stet and readiness.stet |
| Pick the shows and slots to test | timetable.stet |
| Cast each show, and judge it | coverage.stet |
| Find the best plan | planner.stet, which says which search runs when |
| Write the report | report.stet and advice.stet |

In the code, a *showing* is one performance of a show, and a *seat* is one role in one showing. A *block*
is some showings that overlaps link together, and a *part* is one performer's place in one role.

The tests in src/scenes/ run the whole program, and go by subject. The scripts in test/ run the built
program, on most of the parks whose times are given above. Before you commit, run `stet prove --thorough`
and `stet test --thorough --scripts`.
