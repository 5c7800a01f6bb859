#!/bin/sh
# Runs $PROGRAM on a large park: 10 shows of 8 roles, 140 performers, a year's log, and two weeks of
# 50 showings a day that overlap from morning to night. It runs in an empty folder.
set -eu

# The Python below imports parks.py, which is beside this script.
export PYTHONPATH="$(dirname "$0")"

python3 - <<'PY'
import parks, random

random.seed(1)
park = parks.Park("2027-01-07")
for show in range(10):
    for role in range(8):
        title = f"Show {show},Role {role}"
        lead = f"Lead {show}-{role}"
        park.role(title)
        park.performer(lead, title)
        park.completed("rehearsal", -365, lead, title, "all")
        for day in range(-365, 0):
            for _ in range(5):
                park.completed("performance", day, lead, title)
        if role == 0:
            park.change(f"C{show}", show - 5, title, "New entrance")
            park.completed("rehearsal", min(show - 5, 0), lead, title, "all")
        covers = [f"Swing {n}" for n in random.sample(range(60), 2)] + [f"Lead {show}-{(role + 1) % 8}"]
        for cover in covers:
            park.performer(cover, title)
            park.completed("rehearsal", -random.randrange(50), cover, title, "all")
        for day in range(14):
            for start in range(600 + 12 * show, 1200, 120):
                park.schedule(day, start, start + 40, title, lead)

park.write("park")
PY

"$PROGRAM" update park --today 2027-01-07 > first
head -n 1 first | awk '{ exit $(NF-6) + $(NF-4) + $(NF-2) != 700 }'
test "$(grep -c '^  By ' first)" = 3

# With the log emptied, the memory alone gives the same report.
echo 'id,date,kind,status,performer,show,role,changes' > park/log.csv
"$PROGRAM" update park --today 2027-01-07 > second
diff first second
test "$("$PROGRAM" status park --today 2027-01-07 | wc -l)" -eq 321

# Amid all that, a sick call that takes a rehearsal in each of two more shows.
printf '%s\n' 'Cove,Captain,30' 'Gala,Queen,30' >> park/roles.csv
printf '%s\n' 'Cy,Cove,Captain' 'Ana,Cove,Captain' 'Ana,Gala,Queen' 'Ben,Gala,Queen' >> park/performers.csv
printf '%s\n' 'cy,2027-01-04,rehearsal,completed,Cy,Cove,Captain,' \
  'ana,2027-01-04,rehearsal,completed,Ana,Gala,Queen,' >> park/log.csv
printf '%s\n' '2027-01-09,11:00,11:30,Cove,Captain,Cy' '2027-01-09,11:15,12:00,Gala,Queen,Ana' >> park/schedule.csv
printf '%s\n' 'performer,from,to' 'Cy,2027-01-09,' > park/away.csv
"$PROGRAM" update park --today 2027-01-07 --rehearsals 6 > third
grep -q 'Ana as Captain in Cove: helps 1 show' third
grep -q '^  [0-9]* safe, [0-9]* fragile, 0 not covered' third

# The same park with 140 slots among its shows, a quarter of them booked, and one show restaged.
python3 - <<'PY'
import parks

rows = []
for day in range(7, 21):
    for show in range(10):
        hour = 8 + (day + show) % 10
        booking = f"Role 1,Lead {show}-1" if (day + show) % 4 == 0 else ","
        rows.append(f"2027-01-{day:02},{hour}:00,{hour + 1}:00,Show {show},{booking}")

parks.write_rows("park", "rehearsals", rows)
PY
printf '%s\n' '2027-01-09,8:00,9:00,Cove,,' '2027-01-09,8:00,9:00,Gala,,' >> park/rehearsals.csv
echo 'New,2027-01-10,Show 3,,Restaged' >> park/changes.csv
"$PROGRAM" update park --today 2027-01-07 --rehearsals 6 > calls
grep -q '^  2027-01-09 08:00 to 09:00 Cove: helps 1 show' calls
grep -q '^  [0-9]* safe, [0-9]* fragile, 0 not covered' calls
test "$(grep -c -e '(booked)$' -e '(drop this booking)$' calls)" = "$(grep -c Lead park/rehearsals.csv)"

# The restaged show's own report counts its 70 shows, and has just the lines that it had above.
"$PROGRAM" update park --today 2027-01-07 --rehearsals 6 --show 'show 3' > sheet
head -n 1 sheet | awk '{ exit $1 $2 != "Show3" || $(NF-6) + $(NF-4) + $(NF-2) != 70 }'
sed "/^If that's done/,\$d" calls |
  awk '/^  [^ ]/ { own = match($0, /Show [0-9]|Cove|Gala/) && substr($0, RSTART, RLENGTH) == "Show 3" }
       /^  / && own' > by_hand
grep '^  ' sheet | grep -v '^  None$' | diff by_hand -

# Another park, with 756 shows in chains of six. Each chain has 24 roles and only nine people.
python3 - <<'PY'
import parks, random

random.seed(3)
park = parks.Park("2027-01-07")
for show in range(6):
    for role in range(4):
        title = f"Show {show},Role {role}"
        park.role(title)
        people = [f"P{person}" for person in random.sample(range(9), 3)]
        for name in people:
            park.performer(name, title)
            park.completed("rehearsal", -37 if random.random() < 0.1 else -2, name, title)
        for day in range(14):
            for start in range(20 * show, 9 * 150, 150):
                park.schedule(day, start, start + 30, title, random.choice(people))

park.write("tight")
PY

"$PROGRAM" update tight --today 2027-01-07 > fourth
grep -q '^  [0-9]* safe, [0-9]* fragile, 0 not covered' fourth

# With 140 slots, each of which has booked one of the nine. Some of the first day's shows come too
# soon for a call.
python3 - <<'PY'
import parks

parts = [line.strip().split(",") for line in open("tight/performers.csv")][1:]
rows = []
for number in range(140):
    person, show, role = parts[13 * number % len(parts)]
    hour = 2 * (number % 10)
    rows.append(f"2027-01-{7 + number // 10:02},{hour}:00,{hour + 1}:00,{show},{role},{person}")

parks.write_rows("tight", "rehearsals", rows)
PY
"$PROGRAM" update tight --today 2027-01-07 > fifth
test "$(grep 'is still not covered' fifth | grep -c -v 2027-01-07)" = 0
test "$(grep -c ' to ..:00 Show .: helps' fifth)" = 140
