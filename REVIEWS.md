# Reviews

## 2027-01-08, at 71a9fc9
Three bugs were seen in the built program.

**Tried:**
- About 38,000 small drawn parks, with and without slots, some across midnight. A quarter ran by the
  clock, soon after 00:00. For the rest, both tallies were checked against a separate search of every cast,
  the last after carrying out the printed plan. A quarter had a sheet compared with the whole report.
  There was no panic, no show was wrongly called covered or safe, and no sheet disagreed. Four had bug 3.
- Ten sheets printed at once, odd names for `--show`, odd CSV, links, a memory.json that's cut short,
  output to a full disk, some 35 large runs, and the gaps that are listed below.
- Whether a plan is the best one wasn't checked again.

In the inputs, `/` separates rows, and the headers are left out. Other required files have no rows.

### Bug 1. After another show's sheet, an uncleared performance may never be reported
    roles.csv       Cove,Mate,30 / Gala,Queen,30
    performers.csv  Cy,Cove,Mate / Fay,Gala,Queen
    log.csv         1,2026-11-01,rehearsal,completed,Cy,Cove,Mate,
                    2,2027-01-05,rehearsal,completed,Fay,Gala,Queen,
                    3,2027-01-07,performance,completed,Cy,Cove,Mate,
    schedule.csv    2027-01-10,11:00,12:00,Gala,Queen,Fay

Run `update park --today 2027-01-08 --show Gala`. Cove has closed, so take its rows out of roles.csv
and performers.csv. Then run `update park --today 2027-01-09`.

- **Right answer:** "Went on uncleared" lists Cy's show of 2027-01-07, which came 67 days after he was
  renewed. Rule 13 promises that, and README.md says that other shows' news stays new until a report
  lists it. Without `--show`, the first run lists it.
- **What it did:** neither report mentions Cy. NOTES.md says that a role that's gone has no limit, but
  this row was taken in while its role had one, and only `--show` kept it from being told.

### Bug 2. An update takes minutes in parks of the promised size
This writes 700 shows, in which ten shows of eight roles share 30 people:

```python
import datetime, random
R = random.Random(1)
day = lambda n: datetime.date(2027, 1, 8) + datetime.timedelta(n)
clock = lambda m: f"{m // 60}:{m % 60:02}"
roles, performers = ["show,role,lapse_days"], ["performer,show,role"]
changes, schedule = ["id,date,show,role,note"], ["date,start,end,show,role,performer"]
log = ["id,date,kind,status,performer,show,role,changes"]
for n in range(80):
    title, lead = f"S{n // 8},R{n % 8}", n % 30
    roles.append(f"{title},30")
    for p in [lead] + R.sample([x for x in range(30) if x != lead], 2):
        ago = 1 if p == lead else 99 if R.random() < 0.1 else R.randrange(30)
        performers.append(f"P{p},{title}")
        log.append(f"{len(log)},{day(-ago)},rehearsal,completed,P{p},{title},")
    for k in range(70):
        start = 600 + 20 * (n // 8) + 150 * (k % 5)
        schedule.append(f"{day(k // 5)},{clock(start)},{clock(start + 30)},{title},P{lead}")
for name in ["roles", "performers", "changes", "log", "schedule"]:
    open(f"park/{name}.csv", "w").write("\n".join(globals()[name]) + "\n")
```

- **Right answer:** a report in seconds. The ticket in f8ad8e7 says that "a park with 700 upcoming shows
  must still take seconds". README.md gives two to five, or up to 25 in the worst tight chains, and twice
  that if a show is beyond saving. Each `--show` sheet takes the whole time again.
- **What it did,** on four cores:

| Park | Options, besides `--today` | Time |
|-|-|-|
| The one above, on 2027-01-08 | | 120 s and 135 s |
| The first in test/large.sh, on 2027-01-07 | | 4 s |
| The same, with `range(42)` for `range(14)` | `--days 28` | 12 s |
| | `--days 42` | 126 s |
| That one, with `lapse_days` of 14 | `--days 28` | 82 s |
| | `--days 42` | stopped after 220 s |

### Bug 3. A swap says that someone who is free "is needed elsewhere"
    roles.csv       Cove,Captain,30 / Cove,Mate,30
    performers.csv  Ben,Cove,Captain / Eli,Cove,Captain / Ana,Cove,Captain / Ben,Cove,Mate / Cy,Cove,Mate
    away.csv        Cy,2027-01-08, / Ana,2027-01-12,
    log.csv         1,2026-12-10,rehearsal,completed,Ben,Cove,Captain,
                    2,2026-12-10,rehearsal,completed,Eli,Cove,Captain,
                    3,2027-01-07,rehearsal,completed,Ana,Cove,Captain,
                    4,2027-01-07,rehearsal,completed,Ben,Cove,Mate,
                    5,2027-01-07,rehearsal,completed,Cy,Cove,Mate,
    schedule.csv    2027-01-08,11:00,12:00,Cove,Captain,Ana / 2027-01-08,11:00,12:00,Cove,Mate,Ben
                    2027-01-12,11:00,12:00,Cove,Captain,Eli / 2027-01-12,11:00,12:00,Cove,Mate,Cy

Run `update park --today 2027-01-08`.

- **Right answer:** the swap ends ", to keep Eli cleared". Ana is cleared and has nothing else that day.
- **What it did:** `2027-01-08 11:00 Eli as Captain in Cove instead of Ana, who is needed elsewhere`.
  A stage manager who sees that Ana is free may skip it, and Eli then lapses before his show on the 12th.

### For the owner to decide
Each of these was seen, and could hurt, though the ticket, README.md or NOTES.md allows it.
1. **A sheet doesn't say that the plan cancels its show.** Ana is Gala's only Queen. The plan calls her
   to a Cove slot during Gala, to save two Coves. The whole report says that Gala "is still not covered".
   Gala's sheet says "1 fragile, 0 not covered", with no call, swap or warning.
2. **Renaming a role can wipe out a missed change.** Cy has missed C1 as Mate. Rename the role in every
   file but changes.csv, and run with `--amend`. C1 is no longer listed, and Cy is cleared without
   warning.
3. **A show that has begun is recast.** Twenty minutes into Cove, Fay calls in sick for a Gala that
   overlaps it. Gala is called covered, by Ana, who is on stage, with Ben swapped into the Cove that's
   under way. A booking takes her out of it in the same way.
4. **People who are on stage may be taken to be free.** If this morning's call isn't logged yet, the show
   that it saved is lost, and its cast is added to a call during it. Last night's show is taken to be
   over once anyone has a rehearsal of it logged today, and its cast then covers one that overlaps it.
5. **The order of things on one day isn't known.** A rehearsal of `all` that's already remembered teaches
   a change that's noted later that day. Going on uncleared and rehearsing that evening is never reported.
6. **Raising `lapse_days` restores an old lapse.** Cy rehearsed on October 1, and went on uncleared on
   November 10 and December 20. Going from 30 days to 45 clears him with no rehearsal.
7. **"By" gives no earliest day.** With a limit of 7 days, a rehearsal that's due by the 18th and is held
   on the 9th leaves the show lost, and is asked for again.
8. **A no-break space in a name** makes two people who look the same, so Cy Lee alone covers a show of
   two roles.
9. **A chain of eight shows lost one needlessly** in all three very tight drawn parks that could be cast
   in full. The report doesn't say when a chain is past the limit.
10. **A slot from 23:30 to 01:00** calls someone who's away on the second day.
11. **A remembered row can't be canceled once its performer has left.** Even with `--amend`, the run is
    refused until they're put back in performers.csv.

## 2027-01-08, a second look, at 31a4bd2
Two more bugs were seen in the built program. The code is the same as above, and the numbers go on from there.

**Tried:**
- Whether a plan is the best one, against a separate search of every choice: 8,000 drawn parks on one day,
  8,700 over several, and 15,900 with slots. On one day, with slots or without, it found no better plan.
  Over several days it flagged ten. The seven that I read turn on which of two competing shows goes on,
  which that search only approximates, so I don't count them.
- 11,600 larger parks, each with two values of `--rehearsals`. There was no panic, no swaps that put someone
  in two covered shows at once, and no suggestion that "helps 0 shows".
- 1,740 restaged shows of twenty roles, each built from two calls that make it safe. One took a third call.
- Eight years of log rows, a million in all, which update in under two seconds. Over 36,000 characters in
  names, the years 0 and 9999, huge numbers in options and `lapse_days`, and time zones. All were right.
- Runs in the middle of a show, and long seasons of corrections, weren't tried.

### Bug 4. On the last day tested, a swap can put someone in two shows at once
    roles.csv       Cove,Mate,30 / Gala,Queen,30
    performers.csv  Ana,Cove,Mate / Ben,Cove,Mate / Cy,Cove,Mate / Ana,Gala,Queen
    away.csv        Cy,2027-01-08,
    log.csv         1,2027-01-07,rehearsal,completed,Ana,Cove,Mate,
                    2,2027-01-07,rehearsal,completed,Ben,Cove,Mate,
                    3,2027-01-07,rehearsal,completed,Cy,Cove,Mate,
                    4,2027-01-07,rehearsal,completed,Ana,Gala,Queen,
    schedule.csv    2027-01-08,23:30,00:30,Cove,Mate,Cy / 2027-01-09,00:00,01:00,Gala,Queen,Ana

Run `update park --today 2027-01-08 --days 1`.

- **Right answer:** Ben goes on for Cy, and Cove is fragile, as the default `--days` says. Ana is Gala's only
  Queen, and is planned for it from midnight. By rule 14, the plan never has anyone in two places at once.
- **What it did:** "1 safe", and `2027-01-08 23:30 Ana as Mate in Cove instead of Cy, who is away`. It does
  the same with the default `--days` if Cove is on the fourteenth day.

### Bug 5. Small parks, and `--days 1`, can take a minute or more
Bug 2 needed 700 shows. These runs test 3 to 252, and each is within a limit that README.md gives for finding the
best plan or every cast. Run this in an empty folder:

```python
import os, random
clock = lambda m: f"{m // 60}:{m % 60:02}"

# A seat is (show, role, listed, cleared, planned, times).
def write(park, seats, days):
    roles, performers = ["show,role,lapse_days"], ["performer,show,role"]
    changes, schedule = ["id,date,show,role,note"], ["date,start,end,show,role,performer"]
    log = ["id,date,kind,status,performer,show,role,changes"]
    for s, r, listed, cleared, planned, times in seats:
        roles.append(f"S{s},R{r},30")
        performers += [f"P{p},S{s},R{r}" for p in listed]
        log += [f"{s}-{r}-{p},2027-01-07,rehearsal,completed,P{p},S{s},R{r}," for p in cleared]
        schedule += [f"2027-01-{8 + d:02},{clock(a)},{clock(b)},S{s},R{r},P{planned}"
                     for d in range(days) for a, b in times]
    os.mkdir(park)
    for name in ["roles", "performers", "changes", "log", "schedule"]:
        open(f"{park}/{name}.csv", "w").write("\n".join(locals()[name]) + "\n")

R, seats = random.Random(1), []
for n in range(80):
    s, who = n // 8, [n % 40] + R.sample([p for p in range(40) if p != n % 40], 2)
    times = [(t + 12 * s, t + 12 * s + 40) for t in range(600, 1200, 120)]
    seats.append((s, n % 8, who, who if s else who[::2], who[0], times))
write("slots", seats, 14)
open("slots/rehearsals.csv", "w").write("date,start,end,show,role,performer\n"
    + "".join(f"2027-01-08,{h}:00,{h + 1}:00,S0,,\n" for h in [7, 8, 9]))

ALL = "ABCDEFGHIJKLMN"
shows = [(600, 650, "BCDFGHJKLN", "BCDH"), (620, 670, ALL, "FGJK"), (640, 710, ALL, "ILMN"),
         (660, 690, "ADEHILM", "ADEH"), (680, 710, ALL, "FGJK"), (700, 770, "ABCEFGIJKMN", "ABCE")]
write("chain", [(s, r, who + "A" * (s == 0), who, cast[r], [(a + t, b + t) for t in [0, 240, 480]])
                for s, (a, b, who, cast) in enumerate(shows) for r in range(4)], 14)

write("three", [(n // 4, n % 4, range(30), who, who[0], [(660 + n // 4 * 10, 690 + n // 4 * 10)])
                for n, who in enumerate("378 785 631 743 704 2 219 598 396 70 205 54".split())], 1)
```

- **Right answer:** a report in seconds, as the tickets ask of 700 shows and 140 slots. Testing one day
  shouldn't take 70 times as long as testing fourteen.
- **What it did,** on four cores, with `--today 2027-01-08`:

| Park | What's in it | Options | Time |
|-|-|-|-|
| slots | 50 shows a day, three slots and eight missing clearances | `--days 1` | 142 s and 158 s |
| | | `--days 2`, or none | 2 s |
| three | three shows in all, with 30 people listed for each of their twelve roles | | 74 s |
| chain | 252 shows in chains of six, with 14 people and a sound planned cast that never varies | | 63 s |

### More for the owner to decide
Each of these was seen, and could hurt, though no ticket or rule forbids it.

12. **A missing memory.json isn't noticed.** Clear out changes.csv, as README.md allows, and lose the memory.
    The next update starts afresh without a word, and Cy, who missed C1, is cleared.
13. **A file called Away.csv is ignored** where case counts in file names, and so is an away.csv that's a broken
    link. The sick person's show is then called covered.
14. **Going on uncleared isn't reported if the show was `stopped`,** even for someone who never rehearsed.
15. **Two stray quotes can swallow a change.** With the note `"Ahoy is cut` for C1 and `Plank moves 6"` for C2,
    C2's row is read as part of C1's note, and someone who never learned it is cleared.
16. **One show can cancel three.** Ana is the only one left for a long Cove and for three short Galas during it.
    Cove starts first, so it goes on. The report doesn't say that canceling it would save all three.
17. **More time to rehearse can give a worse plan,** as it did in 9 of the 11,600 parks, all of several days. In
    one, `--rehearsals 2` put a call during a show and lost it, though `--rehearsals 1` kept it.
18. **A swap to keep an understudy cleared can make the regular lapse.** It takes the show that would have renewed
    Cy, and its line doesn't say so. Later lines just say that he "isn't cleared", or send him to rehearse.
19. **Roles that aren't cast yet can cause needless swaps.** Only Dee is planned, as Cook. She's moved to Mate and
    called "needed elsewhere", though Ana could play Mate and Ben Captain, with no swap at all.
20. **A booking just past `--days` is ignored,** so Ana is swapped into a show from 23:30 to 00:30 though she's
    booked to rehearse at midnight.
21. **Looking ahead with `--today` uses up news.** After an update for the 12th that's run on the 8th, a lapse on
    the 11th isn't in the real report on the 15th.
