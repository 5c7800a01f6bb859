// Small made-up parks for tests. Day 0 is today, and every role's limit is ten days.
import random
import time
import ./clearance { Clearance, Session }
import ./company { Company }
import ./forecast { Outlook }
import ./schedule { Block }
import ./slots { Slot }
import ./timetable { Period }

pub data World {
  company: Company,
  clearances: List<Clearance>,
  schedule_text: Text,
  period: Period,
  blocks: List<Block>,
  slots: List<Slot> = [],
  keeps_to_slots: Bool = false,
}

// `parts` has a line such as "Ana,Pirates,Captain,4" for each part, with the last day on which it's
// cleared. `showings` has lines such as "2,10:00,11:00,Pirates,Captain,Ana", which start with a
// day. `away` has the rows of away.csv, and `hour` is the time today.
pub fn world(parts: [Text], showings: [Text], away: Str = "", hour: Int = 0) -> World {
  var roles = Set<Text>(), clearances = List<Clearance>()
  for line in parts {
    [_, show, role, last] = line.split(',').list() else panic("a part has four cells")
    _ = roles.add("{show},{role},10")
    day = (last.to_int() else panic("that's a day")) - 10
    rehearsal = Session { day, activity: :rehearsal(:all_in_effect), is_completed: true }
    clearances.push(clearance.replay(10, [], [rehearsal]))
  }

  troupe = company.read(
    "show,role,lapse_days\n" + roles.keys().join("\n"),
    "performer,show,role,last\n" + parts.join("\n"),
    "performer,from,to\n{away}",
  )

  schedule_text = file_of(showings)
  period = Period { first: 0, last: 30, minutes_gone: 60 * hour }
  blocks = timetable.read(troupe, clearances, schedule_text, none, period).blocks
  World { company: troupe, clearances, schedule_text, period, blocks }
}

// Adds rehearsals.csv, with lines like those for showings.
pub fn World.with_slots(self, lines: [Text]) -> World {
  tested = timetable.read(@company, @clearances, @schedule_text, file_of(lines), @period)
  World { ..self, slots: tested.slots else [], keeps_to_slots: true }
}

fn file_of(lines: [Text]) -> Text {
  rows = lines.map(line => {
    (day, some(rest)) = line.cut(',') else panic("a line has several cells")
    "{time.Date.from_day_number(day.to_int() else panic("that's a day"))},{rest}"
  })

  "date,start,end,show,role,performer\n" + rows.join("\n")
}

pub fn World.outlook(self) -> Outlook {
  Outlook {
    company: @company,
    clearances: @clearances,
    blocks: @blocks,
    last: @period.last,
    slots: @slots,
    keeps_to_slots: @keeps_to_slots,
  }
}

// Two or three shows that overlap, at the same times on each of `days` days. Each has up to
// `most_roles` roles, with a regular and understudies who may be needed elsewhere. Someone is sick
// on one day. A part's last day is drawn from `last_days`.
pub fn sick_call(
  seed: Int,
  most_roles: Int,
  days: Int = 1,
  last_days: [Int] = [-1, -1, 9],
) -> World {
  var rng = random.new(seed), parts = Map<Text, Text>(), rows = List<Text>(), regular = 0
  sizes = List.filled_by(rng.between(2, 3), _ => rng.between(1, most_roles))
  people = sizes.sum() + rng.below(4)
  for show, size in sizes {
    // The first show overlaps the others, which may or may not overlap each other.
    start = if show == 0 { 10 } else { rng.between(9, 12) }
    end = if show == 0 { 13 } else { start + 2 }
    for role in 0..size {
      title = "S{show},R{role}"
      for _ in 0..rng.between(1, 3) {
        part = "P{rng.below(people)},{title}"
        parts[part] = "{part},{last_days[rng.below(last_days.size)]}"
      }

      parts["P{regular},{title}"] = "P{regular},{title},{if rng.chance(0.9) { 9 } else { -1 }}"
      planned = if rng.chance(0.9) { "P{regular}" } else { "" }
      for day in 0..days { rows.push("{day},{start}:00,{end}:00,{title},{planned}") }
      regular += 1
    }
  }

  away = "P{rng.below(regular)},{time.Date.from_day_number(rng.below(days))},"
  world(parts.values(), rows, away)
}

// Three to five roles today, shared out among one to three shows that are on at once. The first
// role's regular is sick. Most roles have the next one's regular as a lapsed understudy, and one
// has a crowd of lapsed swings as well. The roles are listed in any order.
pub fn crowded_call(seed: Int, shows: Int) -> World {
  var rng = random.new(seed), roles = List<List<Text>>(), rows = List<Text>()
  size = rng.between(3, 5)
  crowded = rng.below(size)
  for role in 0..size {
    title = "S{role % shows},R{role}"
    var parts: List<Text> = ["P{role},{title},9"]
    if rng.chance(0.8) { parts.push("P{role + 1},{title},-1") }
    if role == crowded {
      for swing in 0..rng.between(6, 12) { parts.push("Swing {swing},{title},-1") }
    }

    roles.push(parts)
    rows.push("0,10:00,11:00,{title},P{role}")
  }

  rng.shuffle(edit roles)
  world(roles.flatten(), rows, "P0,{time.Date.from_day_number(0)},")
}

// Some shows of up to `most_roles` roles today, each of which overlaps the next, as the lines that
// `world` takes. There are barely enough people for the busiest moment. A part's last day is drawn
// from `last_days`.
pub fn staggered_lines(
  edit rng: random.Rng,
  shows: Int,
  most_roles: Int,
  last_days: [Int] = [9],
) -> (List<Text>, List<Text>) {
  var parts = Map<Text, Text>(), rows = List<Text>()
  people = 2 * most_roles + rng.below(2)
  for show in 0..shows {
    end = show + if rng.chance(0.8) { 2 } else { 3 }
    for role in 0..rng.between(max(most_roles - 1, 1), most_roles) {
      title = "S{show},R{role}"
      listed = List.filled_by(rng.between(2, 4), _ => "P{rng.below(people)}")
      for name in listed {
        parts["{name},{title}"] = "{name},{title},{last_days[rng.below(last_days.size)]}"
      }

      rows.push("0,{show}:00,{end}:00,{title},{if rng.chance(0.8) { listed[0] } else { "" }}")
    }
  }

  (parts.values(), rows)
}

// Three to six such shows.
pub fn staggered(edit rng: random.Rng, most_roles: Int, last_days: [Int] = [9]) -> World {
  shows = rng.between(3, 6)
  (parts, rows) = staggered_lines(edit rng, shows, most_roles, last_days)
  world(parts, rows)
}

// Two or three shows of up to `most_roles` roles, which share people and may overlap, on each of
// `days` days. Among them are `slot_count` slots, some with bookings. Someone is away on one day. A
// part's last day is drawn from `last_days`.
pub fn slotted_park(
  edit rng: random.Rng,
  most_roles: Int,
  slot_count: Int = 3,
  days: Int = 1,
  last_days: [Int] = [-1, 9, 9],
) -> World {
  var parts = Map<Text, Text>(), listed = List<List<Text>>(), showings = List<Text>(), regular = 0
  sizes = List.filled_by(rng.between(2, 3), _ => rng.between(1, most_roles))
  people = sizes.sum() + rng.between(1, 3)
  for show, size in sizes {
    starts = Set.of([rng.between(10, 13), rng.between(12, 17)]).keys()
    listed.push([])
    for role in 0..size {
      for person in [regular, rng.below(people), rng.below(people)] {
        part = "P{person},S{show},R{role}"
        parts[part] = "{part},{last_days[rng.below(last_days.size)]}"
        listed[show].push("R{role},P{person}")
      }

      for day in 0..days {
        for start in starts {
          showings.push("{day},{start}:00,{start + 1}:30,S{show},R{role},P{regular}")
        }
      }

      regular += 1
    }
  }

  park = world(
    parts.values(),
    showings,
    "P{rng.below(regular)},{time.Date.from_day_number(rng.below(2 * days))},",
  )
  var rows = List<Text>()
  for _ in 0..slot_count {
    (show, start) = (rng.below(sizes.size), rng.between(8, 14))
    slot = "{rng.below(days)},{start}:00,{start + 1}:00,S{show}"
    rows.push("{slot},,")
    for _ in 0..max(rng.between(-1, 2), 0) {
      rows.push("{slot},{listed[show][rng.below(listed[show].size)]}")

      // The booking is taken back if that role or that person has one already.
      _ = park.with_slots(rows) catch _ {
        _ = rows.pop()
        continue
      }
    }
  }

  park.with_slots(rows)
}
