#!/bin/sh
# Runs $PROGRAM on a large park: 10 shows of 8 roles, 140 performers, a year's log, and two weeks of
# 50 showings a day that overlap from morning to night. It runs in an empty folder.
set -eu

mkdir park
python3 - <<'PY'
import datetime, random

random.seed(1)
today = datetime.date(2027, 1, 7)
day = lambda offset: today + datetime.timedelta(offset)
roles, performers = ["show,role,lapse_days"], ["performer,show,role"]
changes, schedule = ["id,date,show,role,note"], ["date,start,end,show,role,performer"]
log = ["id,date,kind,status,performer,show,role,changes"]

def completed(offset, kind, part):
    taught = "all" if kind == "rehearsal" else ""
    log.append(f"{len(log)},{day(offset)},{kind},completed,{part},{taught}")

for show in range(10):
    for role in range(8):
        title = f"Show {show},Role {role}"
        lead = f"Lead {show}-{role}"
        roles.append(f"{title},30")
        performers.append(f"{lead},{title}")
        completed(-365, "rehearsal", f"{lead},{title}")
        for offset in range(-365, 0):
            for _ in range(5):
                completed(offset, "performance", f"{lead},{title}")
        if role == 0:
            changes.append(f"C{show},{day(show - 5)},{title},New entrance")
            completed(min(show - 5, 0), "rehearsal", f"{lead},{title}")
        covers = [f"Swing {n}" for n in random.sample(range(60), 2)] + [f"Lead {show}-{(role + 1) % 8}"]
        for cover in covers:
            performers.append(f"{cover},{title}")
            completed(-random.randrange(50), "rehearsal", f"{cover},{title}")
        for offset in range(14):
            for start in range(600 + 12 * show, 1200, 120):
                times = ",".join(f"{m // 60}:{m % 60:02}" for m in (start, start + 40))
                schedule.append(f"{day(offset)},{times},{title},{lead}")

for name in ["roles", "performers", "changes", "log", "schedule"]:
    with open(f"park/{name}.csv", "w") as file:
        file.write("\n".join(globals()[name]) + "\n")
PY

"$PROGRAM" update park --today 2027-01-07 > first
head -n 1 first | awk '{ exit $(NF-6) + $(NF-4) + $(NF-2) != 700 }'
test "$(grep -c '^  By ' first)" = 3

# With the log emptied, the memory alone gives the same report.
echo 'id,date,kind,status,performer,show,role,changes' > park/log.csv
"$PROGRAM" update park --today 2027-01-07 > second
diff first second
test "$("$PROGRAM" status park --today 2027-01-07 | wc -l)" -eq 321

# Amid all that, a sick call that takes a rehearsal in each of two more shows.
printf '%s\n' 'Cove,Captain,30' 'Gala,Queen,30' >> park/roles.csv
printf '%s\n' 'Cy,Cove,Captain' 'Ana,Cove,Captain' 'Ana,Gala,Queen' 'Ben,Gala,Queen' >> park/performers.csv
printf '%s\n' 'cy,2027-01-04,rehearsal,completed,Cy,Cove,Captain,' \
  'ana,2027-01-04,rehearsal,completed,Ana,Gala,Queen,' >> park/log.csv
printf '%s\n' '2027-01-09,11:00,11:30,Cove,Captain,Cy' '2027-01-09,11:15,12:00,Gala,Queen,Ana' >> park/schedule.csv
printf '%s\n' 'performer,from,to' 'Cy,2027-01-09,' > park/away.csv
"$PROGRAM" update park --today 2027-01-07 --rehearsals 6 > third
grep -q 'Ana as Captain in Cove: helps 1 show' third
grep -q '^  [0-9]* safe, [0-9]* fragile, 0 not covered' third

# The same park with 140 slots among its shows, a quarter of them booked, and one show restaged.
python3 - <<'PY' > park/rehearsals.csv
print("date,start,end,show,role,performer")
for day in range(7, 21):
    for show in range(10):
        hour = 8 + (day + show) % 10
        booking = f"Role 1,Lead {show}-1" if (day + show) % 4 == 0 else ","
        print(f"2027-01-{day:02},{hour}:00,{hour + 1}:00,Show {show},{booking}")
PY
printf '%s\n' '2027-01-09,8:00,9:00,Cove,,' '2027-01-09,8:00,9:00,Gala,,' >> park/rehearsals.csv
echo 'New,2027-01-10,Show 3,,Restaged' >> park/changes.csv
"$PROGRAM" update park --today 2027-01-07 --rehearsals 6 > calls
grep -q '^  2027-01-09 08:00 to 09:00 Cove: helps 1 show' calls
grep -q '^  [0-9]* safe, [0-9]* fragile, 0 not covered' calls
test "$(grep -c -e '(booked)$' -e '(drop this booking)$' calls)" = "$(grep -c Lead park/rehearsals.csv)"

# The restaged show's own report counts its 70 shows, and has just the lines that it had above.
"$PROGRAM" update park --today 2027-01-07 --rehearsals 6 --show 'show 3' > sheet
head -n 1 sheet | awk '{ exit $1 $2 != "Show3" || $(NF-6) + $(NF-4) + $(NF-2) != 70 }'
sed "/^If that's done/,\$d" calls |
  awk '/^  [^ ]/ { own = match($0, /Show [0-9]|Cove|Gala/) && substr($0, RSTART, RLENGTH) == "Show 3" }
       /^  / && own' > by_hand
grep '^  ' sheet | grep -v '^  None$' | diff by_hand -

# Another park, with 756 shows in chains of six. Each chain has 24 roles and only nine people.
mkdir tight
python3 - <<'PY'
import random

random.seed(3)
roles, performers = ["show,role,lapse_days"], ["performer,show,role"]
changes, schedule = ["id,date,show,role,note"], ["date,start,end,show,role,performer"]
log = ["id,date,kind,status,performer,show,role,changes"]
for show in range(6):
    for role in range(4):
        title = f"Show {show},Role {role}"
        roles.append(f"{title},30")
        people = random.sample(range(9), 3)
        for person in people:
            date = "2026-12-01" if random.random() < 0.1 else "2027-01-05"
            performers.append(f"P{person},{title}")
            log.append(f"{len(log)},{date},rehearsal,completed,P{person},{title},")
        for day in range(7, 21):
            for start in range(20 * show, 9 * 150, 150):
                times = ",".join(f"{m // 60}:{m % 60:02}" for m in (start, start + 30))
                schedule.append(f"2027-01-{day:02},{times},{title},P{random.choice(people)}")

for name in ["roles", "performers", "changes", "log", "schedule"]:
    with open(f"tight/{name}.csv", "w") as file:
        file.write("\n".join(globals()[name]) + "\n")
PY

"$PROGRAM" update tight --today 2027-01-07 > fourth
grep -q '^  [0-9]* safe, [0-9]* fragile, 0 not covered' fourth

# With 140 slots, each of which has booked one of the nine. Some of the first day's shows come too
# soon for a call.
python3 - <<'PY' > tight/rehearsals.csv
parts = [line.strip().split(",") for line in open("tight/performers.csv")][1:]
print("date,start,end,show,role,performer")
for number in range(140):
    person, show, role = parts[13 * number % len(parts)]
    hour = 2 * (number % 10)
    print(f"2027-01-{7 + number // 10:02},{hour}:00,{hour + 1}:00,{show},{role},{person}")
PY
"$PROGRAM" update tight --today 2027-01-07 > fifth
test "$(grep 'is still not covered' fifth | grep -c -v 2027-01-07)" = 0
test "$(grep -c ' to ..:00 Show .: helps' fifth)" = 140
