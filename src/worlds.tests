// Small made-up parks for tests. Day 0 is today, and every role's limit is ten days.
import time
import ./clearance { Clearance, Session }
import ./company { Company }
import ./forecast { Outlook }
import ./schedule { Block, Period }

pub data World { company: Company, clearances: List<Clearance>, blocks: List<Block> }

// `parts` has a line such as "Ana,Pirates,Captain,4" for each part, with the last day on which it's
// cleared. `showings` has lines such as "2,10:00,11:00,Pirates,Captain,Ana", which start with a
// day. `away` has the rows of away.csv.
pub fn world(parts: [Text], showings: [Text], away: Str = "") -> World {
  var roles = Set<Text>(), clearances = List<Clearance>()
  for line in parts {
    [_, show, role, last] = line.split(',').list() else panic("a part has four cells")
    _ = roles.add("{show},{role},10")
    day = (last.to_int() else panic("that's a day")) - 10
    rehearsal = Session { day, activity: :rehearsal(:all_in_effect), is_completed: true }
    clearances.push(clearance.replay(10, [], [rehearsal]))
  }

  rows = showings.map(line => {
    (day, some(rest)) = line.cut(',') else panic("a showing has several cells")
    "{time.Date.from_day_number(day.to_int() else panic("that's a day"))},{rest}"
  })

  troupe = company.read(
    "show,role,lapse_days\n" + roles.keys().join("\n"),
    "performer,show,role,last\n" + parts.join("\n"),
    "performer,from,to\n{away}",
  )

  blocks = schedule.read(troupe, "date,start,end,show,role,performer\n" + rows.join("\n"), Period {
    first: 0,
    last: 30,
  })

  World { company: troupe, clearances, blocks }
}

pub fn World.outlook(self) -> Outlook {
  Outlook { company: @company, clearances: @clearances, blocks: @blocks, last: 30 }
}
