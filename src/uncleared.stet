// Finds the performances that were given without clearance. It goes by the memory and not by the
// company's parts, so that taking someone off performers.csv hides nothing.
import time
import ./clearance { Day, LapseDays, Session }
import ./company { Company }
import ./memory { Memory, PartKey }
import ./readiness { changes_for, sessions_by_part }
import ./scope { Scope }

// Returns the ids of their entries, for the shows in `scope`.
pub fn performances(
  company: Company,
  memory: Memory,
  today: time.Date,
  scope: Scope,
) -> List<Text> {
  claim every id in result { memory.entries.has(id) }
  claim if sessions_by_part(memory, today) returns all {
    every id, entry in memory.entries {
      if days_of(company, memory, all, entry.part()) returns days {
        result.has(id)
          == (entry.kind == :performance
            and entry.status == :completed
            and scope.takes_in(company, entry.show)
            and days.has(entry.date.day_number()))
      }
    }
  }

  sessions = sessions_by_part(memory, today)
  var by_part = Map<PartKey, Set<Day>>(), ids = List<Text>()
  for id, entry in memory.entries {
    invariant every part, days in by_part { days == days_of(company, memory, sessions, part) }
    invariant every done in ids { memory.entries.has(done) }
    invariant every done, it in memory.entries {
      if days_of(company, memory, sessions, it.part()) returns days {
        ids.has(done)
          == (not _rest.has(done)
            and it.kind == :performance
            and it.status == :completed
            and scope.takes_in(company, it.show)
            and days.has(it.date.day_number()))
      }
    }

    if entry.kind != :performance or entry.status != :completed { continue }
    if not scope.has_remembered(company, entry.show) { continue }
    part = entry.part()
    days = by_part.get_or_insert_by(part, () => days_of(company, memory, sessions, part))
    if days.has(entry.date.day_number()) { ids.push(id) }
  }

  ids
}

fn days_of(
  company: Company,
  memory: Memory,
  sessions: Map<PartKey, List<Session>>,
  part: PartKey,
) -> Set<Day> {
  own = sessions.get(part) else []
  clearance.uncleared_days(limit_of(company, part), changes_for(memory, part), own)
}

// A role that's gone from roles.csv has no limit left to go by.
fn limit_of(company: Company, part: PartKey) -> LapseDays {
  if company.find_titled(part.show, part.role) is some(role) {
    company.roles[role].lapse_days
  } else {
    Int.max_value()
  }
}
