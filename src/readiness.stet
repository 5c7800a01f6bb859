// Who is ready for what, going by everything that's remembered.
import time
import unicode
import ./clearance { Change, Clearance, Session }
import ./company { Company }
import ./memory { Entry, Lapse, Memory, PartKey, ReportedLapse }

fn part_key(company: Company, part: Size) -> PartKey {
  role = company.roles[company.parts[part].role]
  PartKey {
    performer: unicode.name_key(company.performers[company.parts[part].performer].name),
    show: unicode.name_key(company.shows[role.show].name),
    role: unicode.name_key(role.name),
  }
}

// Returns a clearance for each of the company's parts.
pub fn clearances(company: Company, memory: Memory, today: time.Date) -> List<Clearance> {
  var sessions = Map<PartKey, List<Session>>()
  for _, entry in memory.entries {
    if entry.date > today { continue }
    key = PartKey { performer: entry.performer, show: entry.show, role: entry.role }
    sessions.get_or_insert(key, []).extend(sessions_of(entry))
  }

  List.filled_by(company.parts.size, part => {
    key = part_key(company, part)
    lapse_days = company.roles[company.parts[part].role].lapse_days
    clearance.replay(lapse_days, changes_for(memory, key), sessions.get(key) else [])
  })
}

// A rehearsal of "all" that also names changes is taken as two on one day.
fn sessions_of(entry: Entry) -> List<Session> {
  claim every session in result {
    session.day == entry.date.day_number()
      and session.is_completed == (entry.status == :completed)
      and (session.activity is :performance) == (entry.kind == :performance)
  }

  day = entry.date.day_number()
  is_completed = entry.status == :completed
  if entry.kind == :performance {
    return [Session { day, is_completed, activity: :performance }]
  }

  named = Session { day, is_completed, activity: :rehearsal(:named(entry.changes)) }
  if not entry.has_all_changes { return [named] }
  [named, Session { day, is_completed, activity: :rehearsal(:all_in_effect) }]
}

fn changes_for(memory: Memory, key: PartKey) -> List<Change> {
  var changes = List<Change>()
  for id, note in memory.notes {
    if note.applies_to(key.show, key.role) and not note.is_withdrawn {
      changes.push(Change { id, first_day: note.date.day_number(), note: note.text })
    }
  }

  changes.sorted_by(change => change.first_day)
}

// Notes in the memory which lapses stand today, and returns the parts whose lapses are new. A lapse
// is new for the whole of the day on which it's first reported, so that a second run shows it too.
pub fn note_lapses(
  edit memory: Memory,
  company: Company,
  clearances: [Clearance],
  today: time.Date,
) -> List<Size> {
  earlier = Map.of(memory.reported, it => (it.lapse, it.first_reported))
  memory.reported.clear()
  var new_lapses = List<Size>()
  for part, clearance in clearances {
    if not clearance.has_started() or clearance.is_cleared(today.day_number()) { continue }
    last_cleared = clearance.last_cleared.map(day => time.Date.from_day_number(day))
    lapse = Lapse { part: part_key(company, part), last_cleared }
    var first_reported = min(earlier.get(lapse) else today, today)

    // A correction can show that they were still cleared then, so that this is another lapse.
    if clearance.cleared_until is some(day) and first_reported.day_number() <= day {
      first_reported = today
    }

    if first_reported == today { new_lapses.push(part) }
    memory.reported.push(ReportedLapse { lapse, first_reported })
  }

  new_lapses
}
