#!/usr/bin/env python3
# Runs $PROGRAM on parks that have kept an update busy for minutes. It runs in an empty folder.
import os, random, resource, subprocess, tempfile
from parks import Park


# A seat is (show, role, who's listed, days since each rehearsed, who's planned, its times each day).
def park_of(seats, days):
    park = Park("2027-01-08")
    for show, role, listed, rehearsed, planned, times in seats:
        title = f"S{show},R{role}"
        park.role(title)
        for person in listed:
            park.performer(f"P{person}", title)
        for person, ago in rehearsed.items():
            park.completed("rehearsal", -ago, f"P{person}", title)
        for day in range(days):
            for start, end in times:
                park.schedule(day, start, end, title, f"P{planned}")
    return park


cleared = lambda people: dict.fromkeys(people, 1)


# 700 shows that overlap all day, and share 30 people.
def shared(rng):
    seats = []
    for n in range(80):
        lead, start = n % 30, 600 + 20 * (n // 8)
        covers = rng.sample([person for person in range(30) if person != lead], 2)
        rehearsed = {lead: 1} | {it: 99 if rng.random() < 0.1 else rng.randrange(30) for it in covers}
        times = [(t, t + 30) for t in range(start, start + 750, 150)]
        seats.append((n // 8, n % 8, list(rehearsed), rehearsed, lead, times))
    return park_of(seats, 14)


# 50 shows a day, with eight missing clearances and three slots before the first.
def slots(rng):
    seats = []
    for n in range(80):
        show, who = n // 8, [n % 40] + rng.sample([it for it in range(40) if it != n % 40], 2)
        times = [(t + 12 * show, t + 12 * show + 40) for t in range(600, 1200, 120)]
        seats.append((show, n % 8, who, cleared(who if show else who[::2]), who[0], times))
    park = park_of(seats, 14)
    for hour in [7, 8, 9]:
        park.schedule(0, 60 * hour, 60 * hour + 60, "S0,", "", file="rehearsals")
    return park


# 252 shows in chains of six, which need all 14 people though no moment has more than twelve roles.
def chain(is_cleared=lambda: True):
    everyone = "ABCDEFGHIJKLMN"
    shows = [
        (600, 650, "BCDFGHJKLN", "BCDH"), (620, 670, everyone, "FGJK"), (640, 710, everyone, "ILMN"),
        (660, 690, "ADEHILM", "ADEH"), (680, 710, everyone, "FGJK"), (700, 770, "ABCEFGIJKMN", "ABCE"),
    ]
    return park_of([
        (show, role, who + "A" * (show == 0), cleared(it for it in who if it == planned or is_cleared()),
         planned, [(start + t, end + t) for t in [0, 240, 480]])
        for show, (start, end, who, cast) in enumerate(shows) for role, planned in enumerate(cast)
    ], 14)


# Three shows at once, with 30 people listed for each role. `casts` has those who are cleared.
def three(casts):
    return park_of([
        (n // 4, n % 4, range(30), cleared(who), who[0], [(660 + n // 4 * 10, 690 + n // 4 * 10)])
        for n, who in enumerate(casts)
    ], 1)


# Returns the report's last section. The limit is on all the cores' time, so a busy machine meets it too.
def outcome(park, seconds, *options):
    with tempfile.TemporaryDirectory(dir=".") as folder:
        park.write(folder)
        report = subprocess.check_output(
            [os.environ["PROGRAM"], "update", folder, "--today", str(park.today), *options],
            preexec_fn=lambda: resource.setrlimit(resource.RLIMIT_CPU, (seconds, seconds)),
            text=True,
        )
    return report.split("go on as cast\n")[1].splitlines()


# The shows not covered, the shows not safe, and the roles at risk. Less is better.
def rank(lines):
    _, fragile, lost = [int(word) for word in lines[0].split() if word.isdigit()]
    at_risk = sum(int(line.split("at risk in ")[1].split()[0]) for line in lines if "at risk" in line)
    return lost, lost + fragile, at_risk


# Each of these once took minutes. A quicker search mustn't rank worse than that slow one did.
assert rank(outcome(chain(), 30)) <= (0, 168, 630)
assert rank(outcome(three("378 785 631 743 704 2 219 598 396 70 205 54".split()), 60)) <= (0, 0, 0)
assert rank(outcome(slots(random.Random(1)), 60, "--days", "1")) <= (0, 50, 376)
assert rank(outcome(shared(random.Random(1)), 100)) <= (55, 95, 533)

# Others of each kind.
rng = random.Random(2)
outcome(shared(rng), 100)
outcome(slots(rng), 60, "--days", "1")
for _ in range(2):
    outcome(chain(lambda: rng.random() < 0.95), 30)
for _ in range(8):
    people = range(rng.randint(9, 11))
    outcome(three([rng.sample(people, rng.randint(2, 3)) for _ in range(12)]), 60)
