// Who is ready for what, going by everything that's remembered.
import time
import unicode
import ./clearance { Change, Clearance, Day, Session }
import ./company { Company }
import ./memory { Entry, Lapse, Memory, PartKey, ReportedLapse }
import ./scope { Scope }

pub fn part_key(company: Company, part: Size) -> PartKey {
  claim result.performer == unicode.name_key(company.performers[company.parts[part].performer].name)
  claim result.role == unicode.name_key(company.roles[company.parts[part].role].name)
  claim result.show
    == unicode.name_key(company.shows[company.roles[company.parts[part].role].show].name)

  role = company.roles[company.parts[part].role]
  PartKey {
    performer: unicode.name_key(company.performers[company.parts[part].performer].name),
    show: unicode.name_key(company.shows[role.show].name),
    role: unicode.name_key(role.name),
  }
}

spec fn is_own(entry: Entry, key: PartKey, today: time.Date) -> Bool {
  entry.performer == key.performer
    and entry.show == key.show
    and entry.role == key.role
    and not entry.date > today
}

// Whether an entry is a record of a session.
spec fn tells_of(entry: Entry, session: Session) -> Bool {
  session.day == entry.date.day_number()
    and session.is_completed == (entry.status == :completed)
    and match session.activity {
      :performance => entry.kind == :performance
      :rehearsal(:named(ids)) => entry.kind == :rehearsal and ids == entry.changes
      :rehearsal(:all_in_effect) => entry.kind == :rehearsal and entry.has_all_changes
    }
}

// The part has an entry that was completed on that day, and a completed rehearsal.
spec fn has_earned(memory: Memory, key: PartKey, day: Day, today: time.Date) -> Bool {
  (any _, entry in memory.entries {
    is_own(entry, key, today) and entry.status == :completed and entry.date.day_number() == day
  })
    and any _, entry in memory.entries {
      is_own(entry, key, today) and entry.status == :completed and entry.kind == :rehearsal
    }
}

// Returns a clearance for each of the company's parts.
pub fn clearances(company: Company, memory: Memory, today: time.Date) -> List<Clearance> {
  claim result.size == company.parts.size

  // Each part gets its own limit, changes and sessions.
  claim every part, found in result {
    found == clearance.replay(
      company.roles[company.parts[part].role].lapse_days,
      changes_for(memory, part_key(company, part)),
      sessions_by_part(memory, today).get(part_key(company, part)) else [],
    )
  }

  // Nobody is cleared by another's work, by work in another role, or by what wasn't completed.
  claim every part, found in result {
    if found.renewed is some(day) { has_earned(memory, part_key(company, part), day, today) }
  }

  sessions = sessions_by_part(memory, today)
  List.filled_by(company.parts.size, part => {
    key = part_key(company, part)
    lapse_days = company.roles[company.parts[part].role].lapse_days
    clearance.replay(lapse_days, changes_for(memory, key), sessions.get(key) else [])
  })
}

pub fn sessions_by_part(memory: Memory, today: time.Date) -> Map<PartKey, List<Session>> {
  claim every key: PartKey {
    every session: Session {
      (result.get(key) else []).has(session)
        == any _, entry in memory.entries { is_own(entry, key, today) and tells_of(entry, session) }
    }
  }

  var sessions = Map<PartKey, List<Session>>()
  for _, entry in memory.entries {
    invariant every owner: PartKey {
      every session: Session {
        (sessions.get(owner) else []).has(session) == any id, it in memory.entries {
          not _rest.has(id) and is_own(it, owner, today) and tells_of(it, session)
        }
      }
    }

    if entry.date > today { continue }
    sessions.get_or_insert(entry.part(), []).extend(sessions_of(entry))
  }

  sessions
}

// A rehearsal of "all" that also names changes is taken as two on one day.
fn sessions_of(entry: Entry) -> List<Session> {
  claim every session: Session { result.has(session) == tells_of(entry, session) }

  day = entry.date.day_number()
  is_completed = entry.status == :completed
  if entry.kind == :performance {
    return [Session { day, is_completed, activity: :performance }]
  }

  named = Session { day, is_completed, activity: :rehearsal(:named(entry.changes)) }
  if not entry.has_all_changes { return [named] }
  [named, Session { day, is_completed, activity: :rehearsal(:all_in_effect) }]
}

// Whether a change is noted for a part's role or for its whole show, and hasn't been withdrawn.
spec fn is_own_change(memory: Memory, key: PartKey, change: Change) -> Bool {
  memory.notes.get(change.id) is some(note)
    and not note.is_withdrawn
    and note.show == key.show
    and (note.role else key.role) == key.role
    and change.first_day == note.date.day_number()
    and change.note == note.text
}

pub fn changes_for(memory: Memory, key: PartKey) -> List<Change> {
  claim every change: Change { result.has(change) == is_own_change(memory, key, change) }

  var changes = List<Change>()
  for id, note in memory.notes {
    invariant every change: Change {
      changes.has(change) == (not _rest.has(change.id) and is_own_change(memory, key, change))
    }

    if note.applies_to(key.show, key.role) and not note.is_withdrawn {
      changes.push(Change { id, first_day: note.date.day_number(), note: note.text })
    }
  }

  changes.sorted_by(change => change.first_day)
}

// The shows in which someone was renewed today. Their clearance no longer tells of yesterday.
pub fn shows_renewed(company: Company, clearances: [Clearance], today: Day) -> List<Size> {
  company.roles
    .filter(role => role.parts.any(part => clearances[part].renewed == today))
    .map(role => role.show)
}

spec fn has_lapsed(clearance: Clearance, today: time.Date) -> Bool {
  (clearance.renewed is not none or clearance.last_played is not none)
    and not clearance.is_cleared(today.day_number())
}

// Whether a report was of the lapse that a part has now, and not of an earlier one.
spec fn is_about(report: ReportedLapse, key: PartKey, clearance: Clearance) -> Bool {
  report.lapse.part == key
    and report.lapse.last_cleared
      == clearance.last_cleared.map(day => time.Date.from_day_number(day))
    and if clearance.cleared_until is some(day) { day < report.first_reported.day_number() }
}

// Notes in the memory which lapses stand today, and returns the parts in `scope` whose lapses are
// new. A lapse is new for the whole of the day on which it's first reported, so that a second run
// shows it too.
pub fn note_lapses(
  edit memory: Memory,
  company: Company,
  clearances: [Clearance],
  today: time.Date,
  scope: Scope,
) -> List<Size> {
  claim every part in result {
    part < clearances.size and has_lapsed(clearances[part], today) and scope.has_part(company, part)
  }

  // A lapse in scope is only left out if it's remembered as reported on an earlier day.
  claim every part, clearance in clearances {
    if has_lapsed(clearance, today) and scope.has_part(company, part) and not result.has(part) {
      any it in old memory.reported {
        is_about(it, part_key(company, part), clearance) and it.first_reported < today
      }
    }
  }

  // A lapse is only remembered while it stands, and only if it's reported now or was before.
  claim every it in memory.reported {
    any part, clearance in clearances {
      has_lapsed(clearance, today)
        and it.lapse.part == part_key(company, part)
        and (result.has(part) or (old memory.reported).has(it))
    }
  }

  earlier = Map.of(memory.reported, it => (it.lapse, it.first_reported))
  memory.reported.clear()
  var new_lapses = List<Size>()
  for part, clearance in clearances {
    if not clearance.has_started() or clearance.is_cleared(today.day_number()) { continue }
    last_cleared = clearance.last_cleared.map(day => time.Date.from_day_number(day))
    lapse = Lapse { part: part_key(company, part), last_cleared }
    var first_reported = min(earlier.get(lapse) else today, today)

    // A correction can show that they were still cleared then, so that this is another lapse.
    if clearance.cleared_until is some(day) and first_reported.day_number() <= day {
      first_reported = today
    }

    if first_reported == today {
      if scope.has_part(company, part) {
        new_lapses.push(part)
      } else if earlier.get(lapse) != today {
        continue  // No report has told of it yet, so it has to stay new.
      }
    }

    memory.reported.push(ReportedLapse { lapse, first_reported })
  }

  new_lapses
}
