# understudy

Remembers when each theme park performer last played each role and which staging changes they've
learned. It tests whether the upcoming shows could still be cast with any one person absent, and
tells the stage manager of new lapses, performances without clearance, fragile roles, and the
rehearsals and swaps that would help most. Given rehearsal slots, it lists calls that can be posted.

Build it with `stet build -o understudy`, and try it on a copy of the example:

    cp -r example park
    ./understudy update park --today 2027-01-07
    ./understudy status park --today 2027-01-07

`update` adds what's new in the folder to its memory.json, and prints a report. Here's part of it:

    Shows from 2027-01-07 to 2027-01-20, on today's clearances: 2 safe, 4 fragile, 2 not covered

    New lapses
      Cy as Mate in Pirate Cove: missed C1

    Went on uncleared
      Eli as Stowaway in Pirate Cove, for 1 show from 2027-01-04

    Fragile roles
      Queen in Ice Gala depends on Fay for 2 shows from 2027-01-16 15:00

    Suggested rehearsals
      By 2027-01-09 11:00, Cy as Mate in Pirate Cove, with C1: helps 4 shows

    Suggested swaps
      2027-01-09 15:00 Gus as Queen in Ice Gala instead of Fay, to keep Gus cleared

A show is *covered* if every role has a different cleared person. It's *safe* if it would stay
covered with any one person absent, and otherwise *fragile*. The report ends with how the shows would
fare if its suggestions were followed, and names each one that would still not be covered. `status`
lists who is ready for what, and saves nothing.

"Went on uncleared" counts each completed performance by someone who wasn't cleared that day, unless
it was reported on an earlier day. That includes those in an older memory.json, and those that a
correction or a backdated change reveals. The section is left out when there are none.

| Option | Meaning |
|-|-|
| `--today DATE` | Run as if at the start of that day. Otherwise it goes by the local time. |
| `--days N` | How many days of shows `update` tests, counting today. The default is 14. |
| `--rehearsals N` | How many rehearsals there's time for, or with rehearsals.csv, how many calls in slots with no booking. The default is 3. |
| `--amend` | Let rows correct what's remembered under their ids. |
| `--show NAME` | Cut `update`'s report down to that show. |

Shows and slots after the last day are tested, counted and listed too if they overlap one that's tested,
directly or through each other. The first line's dates don't change.

It exits with 0 whatever the report says, with 1 for a mistake in a row, and with 2 for a wrong
option or a file that can't be read or written. That includes a broken link, even for an optional file,
and a memory.json that has lost its entries or its notes. A run that's refused saves nothing.

## A report for one show
`update park --show "Ice Gala"` prints the usual report, cut down to pin up backstage:

    Ice Gala from 2027-01-08 to 2027-01-21, on today's clearances: 2 safe, 2 fragile, 0 not covered

- The name is one in roles.csv, ignoring case and extra spaces. Any other is a wrong option.
- The first line counts only that show. Each section keeps the lines for its roles, and its calls with
  their people. "Corrections" stays whole.
- The last section has only that show's "is still not covered" lines, and is left out if there are none.
- The plan is still the whole park's, so `--rehearsals` and "helps" count across all shows. For sheets
  that agree, print them from the same files, with the same `--today`, `--days` and `--rehearsals`.
- It's still an update, which checks every file and remembers every show's new rows.
- **The other shows' new lapses and uncleared performances stay new** until a report lists them. Those
  that it does list count as reported, so the next day's report on the whole park won't repeat them.

## The folder
The files are comma-separated UTF-8, as a spreadsheet exports them. Dates are like 2027-01-31, and
times like 14:30.

| File | Columns | A row is |
|-|-|-|
| roles.csv | show, role, lapse_days | a role, and how many days its clearance lasts |
| performers.csv | performer, show, role | someone who plays, understudies or may learn a role |
| changes.csv | id, date, show, role, note, and optionally withdrawn | a staging change, in effect from that date. A blank role means the whole show. |
| log.csv | id, date, kind, status, performer, show, role, changes | one person's `performance` or `rehearsal`, which is `completed`, `planned`, `canceled` or `stopped` |
| schedule.csv | date, start, end, show, role, performer | who is planned for a role. Leave out a role that isn't cast yet, or leave the last two cells blank if none is. |
| away.csv (optional) | performer, from, to | days that someone can't work. A blank `to` means one day. |
| rehearsals.csv (optional) | the same as schedule.csv | a slot in which that show can rehearse. If it names a performer, it's a booking too. |

- **To start,** log a completed rehearsal for each person's last sign-off in each role.
- **A rehearsal teaches only the changes in its `changes` cell:** their ids, with spaces between
  them, or `all` for every change that was in effect that day.
- **Rows of log.csv and changes.csv are remembered by their ids,** so you may keep them or clear
  them out after an update. Back up memory.json if you clear them out. Only a `planned` row can be
  changed without `--amend`.
- **Deleting a row doesn't undo it.** Correct it under the same id, or set its status to `canceled`
  (for a change, `withdrawn` to `yes`), and run `update --amend`.
- **To rename a role or a show,** rename it in every file, including its rows of log.csv and
  changes.csv, and run `update --amend`. If that would leave a change behind under the old name, the run
  is refused until you correct or withdraw it. Put its row back if you've cleared it out.
- **If someone calls in sick,** add them to away.csv and run `update` to get the swaps.
- **Put each swap that you make in schedule.csv.** That's how a later run knows who is on stage.

## Rehearsal calls
With rehearsals.csv, even if it has only its header, `update` rehearses people only in its slots, and
"Rehearsal calls" takes the place of "Suggested rehearsals". It lists each new call and each booked
slot:

    2027-01-09 18:00 to 19:00 Pirate Cove: helps 2 shows
      Ana as Captain, with C1 (booked)
      Cy as Mate, with C1 (booked, but away)
      Dee as Mate, with C1

- A *call* is a slot with people: at most one for each role, and each in one role. Nobody is called
  on a day away, or to two calls at once, and a file that books someone twice at one time is refused.
- A call counts for the shows that start at or after its end, and renews from its own date. **It
  clears nobody until you log it as completed.**
- Nobody in a call can play in, or be a spare for, a show that overlaps it. A swap for that reason
  ends ", who is in rehearsal".
- A booking is taken to be held, unless that person is away or it's marked `(drop this booking)`.
  Adding people to a booked slot doesn't count toward `--rehearsals`.
- Slots that have ended, or are past what `--days` takes in, are ignored. One that has begun takes nobody new.
- A show that's still not covered "has no slot in time" if none of its slots ends by its start.

Plans rank by fewest shows not covered, then fewest dropped bookings, then most safe shows, and then
fewest open roles and fragile ones. Everyone who's added is needed for those counts. Ties go to fewer
new calls, then fewer swaps, then earlier slots.

**For one day's shows, with up to three slots, and eight bookings and missing clearances in all, no
plan ranks better on the first three counts.** There's one exception. Where shows compete for people,
calling someone who has nothing to gain by it can keep them out of one show and so let others go on.
That's only looked for in a very small park. Shows that are only tested for overlapping that day's don't
make it two days.

Beyond that limit, every plan is still tried if there are few enough. Otherwise the plan is built a
call at a time and then reworked, which may miss a better one. It finds the two calls that make a
restaged show of twenty roles safe, though it may miss them, or take a third, if only a few more people
than roles are listed and each is listed for several.

## Shows that have begun
A show that has begun is *on stage* if the schedule gives each of its roles a different person who's
cleared and not away. It's covered by that cast, and is safe or fragile by its spares, like any other.

**Until it ends, none of them is swapped in, called, cast or counted as a spare in anything that overlaps
it,** even if that loses another show. Such a booking is marked `(drop this booking)`. What this page
promises of casts and plans is among those that keep to that.

If two such shows name the same person, only the earlier start is on stage, or else the first in
roles.csv. Any other show that has begun is cast like one that hasn't.

## Shows that overlap
Nobody can be in two shows at once, so shows that overlap are cast together.
- A show is *lost*, or not covered, only if it can't be cast along with the shows that are covered.
- Covered shows are cast, and judged safe or fragile, as if the lost ones weren't scheduled. A lost
  show gets whoever is left free, only so that its open and fragile roles can be listed. If
  someone is in both a covered show and a lost one meanwhile, "is needed as" names the covered one.
- A show that can't be cast even alone has no say in which others go on.
- Where the rest compete, all are first cast together, starting from the planned cast, and those that
  come out whole go on. The others give up their people, and are tried again one by one: the earlier
  start first, and then the show that's first in roles.csv.
- The suggestions follow the same rules, so a show that a rehearsal saves needs its people again.

**In a chain of up to six shows and 24 roles, no cast is missed,** on today's clearances or in the
suggestions. If the covered shows could all be cast without someone, none of their roles depends on
that person. Two shows are linked in a chain only if they overlap and someone is listed for both. A
show that's on twice in a chain counts twice, and so do its roles.

A longer chain may err toward a warning: a show may be called fragile or not covered when it needn't
be, so check by hand before you cancel one there.

## How good the suggestions are
This is without rehearsals.csv. Plans rank by fewest shows not covered, then by most safe, and then by
fewest open roles and fragile ones.
Rehearsals that only help together are suggested together, whichever shows they're in, up to
`--rehearsals`.

**With up to three shows on at once, twelve roles among them and three rehearsals, no other choice
ranks better on the first two counts.** That's for a schedule with one time of day, and with no swap to
keep anyone cleared.
- On one day, it holds however many understudies there are.
- Over several days, it's certain while there are few enough choices to try them all. For twelve
  roles, that's about 20 missing clearances over two days, or 6 over five. With more, the search can
  miss a rehearsal that only helps by changing who goes on, and so who stays cleared. If there are
  very many choices, it also leaves out the least promising.

Beyond that limit, the search may miss a better choice.

## How long it takes
These times are for one update on four cores. Each `--show` sheet takes as long again.

| Park | Seconds |
|-|-|
| 700 upcoming shows and 146,000 log rows | 4 |
| 756 shows in tightly cast chains | 2 |
| Either of those with 140 slots | 2 to 7 |
| 700 shows that overlap all day and share 30 people | 5 to 25 |
| 252 shows in chains of six, with nobody to spare | 1 to 2 |
| The same, if the planned casts never repeat | up to 25 |
| Three shows at once, with 30 people listed for each of twelve roles | up to 3 |
| One day's 50 shows, with eight missing clearances and three slots before them | 4 to 8 |

The first has taken 16 with all ten of its shows restaged at once. A park takes about twice as long if
one show is beyond saving and another is lost too.

**These still take long:**
- Finding the best calls for one day can mean trying 65,536 plans. With 50 shows that overlap all day,
  and the three slots among them and not before, that takes over three minutes. Six missing clearances
  make a sixteenth as many plans. `--days 2` takes seconds if there are shows tomorrow, but isn't
  promised the best plan.
- 700 shows with twenty roles each take about a minute, with slots or without.
- 50 shows a day take one to two minutes with `--days 42`, or with `--days 28` if clearances last 14 days.

test/large.sh and test/hard_parks.py run most of the parks in the table.

## Known limits
Keeping the files:
- **A lost memory.** If memory.json is missing, the next update starts afresh without a word and may
  clear someone who missed a change, so back it up before you clear out any rows.
- **File names.** Name the files in lower case, since Away.csv may be ignored and a sick person's show
  then called covered.
- **Stray quotes.** If you edit changes.csv by hand, don't begin a note with a `"` that isn't closed,
  since it can swallow the rows up to the next one and clear people who never learned those changes.
- **No-break spaces.** Retype a name that you've pasted, since a no-break space in it makes a second
  person who looks the same and can be cast beside the first.
- **Renaming.** Rename a role in changes.csv too, since a change that's left behind isn't noticed if the
  old name is still in roles.csv, has gone to another role, or has its log rows entered again under new ids.
- **Someone who has left.** To cancel or correct one of their rows, put them back in performers.csv for
  that run.

Clearances and news:
- **Raising `lapse_days`.** Run `status` before and after, since a longer limit also counts for the past
  and can clear someone who had lapsed, with no rehearsal.
- **The order of a day.** On a day with new staging, log changes by their ids and check for yourself who
  went on, since `all` teaches even a change that's noted later that day, and an evening's rehearsal
  excuses that day's earlier shows.
- **Stopped shows.** Check the cast of a `stopped` show yourself, since nobody in it is reported as going
  on uncleared.
- **Closing a show.** Run an update without `--show` before you take a role out of roles.csv, or a
  performance in it after too long a gap may never be reported.
- **Looking ahead.** Use a later `--today` only on a copy of the folder, since the lapses that it lists
  count as reported and may be missing from the real report.

Plans:
- **Who is on stage.** Before you take anyone for a call or a swap, check that they aren't on, since a
  cast is taken to be free if the call that cleared it isn't logged yet, or if its show began last night and
  anyone has been renewed in that show today.
- **Slots past midnight.** Check such a call against away.csv, since it may have someone who's away on
  the second day.
- **Rehearsing early.** Hold a rehearsal close to its "By" date if the role's limit is short, since an
  early one can run out before the show.
- **"Needed elsewhere".** Make such a swap even if that person is free, since its real purpose may be to
  keep the other one cleared.
- **A swap to keep someone cleared.** Check the regular in `status` first, since it may take the show that
  would have renewed them, and its line doesn't say so.
- **Roles that aren't cast.** Fill them in schedule.csv before you act on the swaps, since blank roles can
  cause needless ones.
- **One show can cost several.** If shows are lost because someone "is needed as" a role in a longer one,
  try the schedule without that one, since the report doesn't say that canceling it would save them.
- **Long chains.** Check by hand before you cancel a show in a chain of more than six shows or 24 roles,
  since it may be called lost needlessly, and the report doesn't say that the chain is too long.
- **More rehearsals.** If a plan for several days loses a show, try a lower `--rehearsals` too, since more
  time to rehearse can now and then give a worse plan.

## What's proved, and what's tested
These rules are proved, for any run that finishes. The proofs start from rows that have been read, and
stop before anything is put into words. That each step is handed the results of the one before is
mostly only tested.

Clearances:
- A clearance dates from the latest completed rehearsal, or completed performance by someone who was
  cleared that day, in whatever order the sessions were logged. A performance without clearance
  gains nobody a day of it.
- A change stays on someone's list until a completed rehearsal teaches it, and they aren't cleared
  while it's in effect.
- Someone's clearance in a role comes from that role's limit, all of their own sessions in it up to
  today, and the changes for that role or its whole show that aren't withdrawn. Nothing else counts.

News, which is what's listed under "New lapses" and "Went on uncleared":
- Each lapse that stands today in the report's shows is news, unless it was reported on an earlier day.
  Nobody who is cleared is listed as lapsed. Telling which show a lapse is in is only tested.
- Given someone's sessions, changes and limit in a role, their uncleared performances are all found,
  and no others. Each one in the report's shows is news, unless it was reported on an earlier day.
  Looking up those sessions, changes and limit is only tested. A role that's gone from roles.csv has no
  limit, so going on after too long a gap isn't found there.
- Nothing is remembered as reported unless it has been news. That it stops being news on the next day
  is only tested.

Shows, on today's clearances:
- A covered show has a cast in which everyone is cleared for their role, isn't away, and has no other
  role at that time, in that show or another that's covered. A safe show has such a cast with any one
  person absent. For a cast that the search of a chain proposes, that's checked on every run. The cast
  may not be the planned one, unless the show is on stage.
- Nobody who's on stage is cast, or counted as a spare, in another show that overlaps theirs, today or in a
  forecast. That their own show keeps its cast, and that they're in no call meanwhile, is checked on every
  run. Telling which shows are on stage is only tested.
- While the covered shows are judged safe or fragile, nobody is cast in a lost one.
- A show that gets its whole cast when the competing shows are first cast together is covered. Which
  shows get to compete is only tested.

The suggested plan, and its *forecast* of how the shows would fare:
- A plan never has more rehearsals than `--rehearsals`, and its forecast would rank worse without
  any one of them, or without anyone whom it adds to a call. That it finds the rehearsals and calls
  that would help is only tested.
- Forecasts rank as NOTES.md and this page say, by counts that match their shows and roles. Breaking
  ties, and telling whether a call takes a spare just for a lost show, are only tested.
- Nobody is in two of a plan's calls at once, or in one that starts on a day away, and a call has at
  most one person for each of its show's roles. Nobody is added to a slot that has begun, and there are
  no more new calls than `--rehearsals`. These are checked on every run.
- A forecast only casts someone, or counts them as a spare, if all of these hold:
  - They aren't away or in a call at that time.
  - They were renewed within their role's limit: in fact, by one of the plan's rehearsals, by a call that
    has ended, or by an earlier covered show that it cast them in.
  - If they've missed a change, the plan rehearses them, or has them in a call that has ended.

  The rest of a forecast is only tested: that it credits every rehearsal, call and performance that it
  should, that they teach the right changes, that a rehearsal comes in time, and which shows are safe.
- With `--show` or without, all the shows that were read from schedule.csv are judged and planned
  together, with the whole of `--rehearsals`. That the sheets agree with each other is only tested.

The memory:
- What an update saves has every row that was remembered before, and without `--amend` only a planned
  session is altered. That it has each new row too, and that memory.json reads back as it was saved, are
  only tested.
- If a row is moved out of a role that roles.csv no longer has, and is completed, each change that
  applies to the old role and isn't withdrawn applies to the new one too.
- Only `update` saves the memory, and only after the report has been written out. It's saved as it stood
  before any plan was made, so a suggestion clears nobody.

Only tested:
- That a show which could be cast is found to be, and that no role is called fragile needlessly,
  against trying every cast of one show, of four that are on at once, and of chains of up to six shows
  and 24 roles, with and without the suggested rehearsals. So is which shows go on of four at once,
  and that those in a short chain fare as they would with the lost ones off the schedule.
- That a show which can't be cast even alone changes nothing for the others, in chains of up to 20
  shows, and that one which is beyond saving doesn't change which of four others a plan loses.
- That the suggested rehearsals protect the most shows, against trying every choice in small parks,
  including two or three shows at once with up to twelve roles, on one day and on several, and one
  show by itself with many understudies.
- That no plan of calls ranks better on the first three counts, against trying every one in small
  parks with one day's shows and three slots.
- That the report's last tally comes true, by carrying out its rehearsals or calls and its swaps over
  a week in small drawn parks, with the lost shows called off. Shows may fare better than it says
  where they overlap in a chain or across midnight, or a role isn't cast in the schedule. Some of
  those runs are in the middle of a show, and ask for no rehearsal in the past and nothing of anyone who's
  on stage. Some have more shows and slots after the last day.
- That a show which is still on from last night is cast along with those that it overlaps, and that
  nobody is added to a call during a covered show of theirs that has begun.
- That each run prints just the new lapses, uncleared performances and missed changes that a plain
  calendar gives, over drawn seasons of 20 runs, with late entries, corrections, cleared-out files,
  runs that fail and runs for one show.
- That each show's report is the whole park's cut down, that their counts add up, and that each lost show
  is named on its own sheet, in small drawn parks with slots and without.
- That a show which can't be saved doesn't cost its neighbor a rehearsal or a swap, in parks of two
  shows.
- That a forecast which reuses earlier plans' verdicts is the same as one that's made afresh.
- Reading the files, choosing the swaps, and all of the report's wording and counts.
- That a crash, a failing disk or two runs at once leave the memory whole.

Indexes and arithmetic that aren't proved safe are checked as the program runs. If such a check
fails, the run stops, and saves nothing.
