// When one performer is cleared for one role.
import time

pub type Day = time.DayNumber
pub type LapseDays = Int where it >= 1

// A change in staging, which is part of the show from `first_day` on.
pub data Change { id: Text, first_day: Day, note: Text }

// The changes that a rehearsal went through. `all_in_effect` is the staging as it stood that day.
pub type Syllabus = all_in_effect | named(List<Text>)
pub type Activity = performance | rehearsal(Syllabus)
pub data Session { day: Day, activity: Activity, is_completed: Bool }

pub fn Session.is_completed_rehearsal(self) -> Bool { @is_completed and @activity is :rehearsal(_) }

pub fn Session.teaches(self, change: Change) -> Bool {
  claim if result { @is_completed and @activity is not :performance }
  claim if @is_completed and @activity is :rehearsal(:named(ids)) { result == ids.has(change.id) }
  claim if @is_completed and @activity is :rehearsal(:all_in_effect) {
    result == (change.first_day <= @day)
  }

  @is_completed and match @activity {
    :performance => false
    :rehearsal(:all_in_effect) => change.first_day <= @day
    :rehearsal(:named(ids)) => ids.has(change.id)
  }
}

pub type Clearance {
  pub readonly lapse_days: LapseDays,
  pub readonly unlearned: List<Change>,  // This includes changes that aren't in effect yet.
  pub readonly renewed: Day? = none,
  pub readonly last_played: Day? = none,  // Even a performance that didn't count is noted here.

  // The day of the last session that left them cleared. It tells one lapse from the next.
  pub readonly last_cleared: Day? = none,
  pub readonly cleared_until: Day? = none,  // the last day that that session cleared them for
}

// Someone who has never played or rehearsed a role has nothing to lose, and has missed nothing.
pub fn Clearance.has_started(self) -> Bool { @renewed is not none or @last_played is not none }

// Whether they've played or rehearsed the role recently enough, whatever changes they've missed.
pub fn Clearance.is_recent(self, day: Day) -> Bool {
  @renewed is some(renewed) and 0 <= day - renewed <= @lapse_days
}

pub fn Clearance.is_cleared(self, day: Day) -> Bool {
  claim result
    == (@renewed is some(renewed)
      and renewed <= day <= renewed + @lapse_days
      and every change in @unlearned { day < change.first_day })

  @is_recent(day) and @unlearned.all(change => day < change.first_day)
}

// The day after which they aren't cleared unless they do more. It's none if they've never
// rehearsed, or if it's outside the calendar.
pub fn Clearance.last_day(self) -> Day? {
  claim if result is some(last) and @renewed is some(first) {
    every day: Day { @is_cleared(day) == (first <= day <= last) }
  }

  renewed = try @renewed
  var last = i128(renewed) + @lapse_days
  for at, change in @unlearned {
    invariant last == renewed + @lapse_days or @unlearned[..at].any(it => it.first_day == last + 1)
    invariant last <= renewed + @lapse_days and every it in @unlearned[..at] { last < it.first_day }

    last = min(last, i128(change.first_day - 1))
  }

  Day.of(try Int.of(last))
}

pub fn Clearance.missed_changes(self, day: Day) -> List<Change> {
  claim every change: Change {
    result.has(change) == (@unlearned.has(change) and change.first_day <= day)
  }

  claim if @is_cleared(day) { result.is_empty() }

  @unlearned.filter(change => change.first_day <= day)
}

// Sessions have to be recorded in order of their days.
pub fn Clearance.record(edit self, session: Session) {
  claim @lapse_days == old @lapse_days
  claim if not session.is_completed { identical(self, old self) }
  claim @renewed
    == if session.is_completed_rehearsal()
        or (session.is_completed and (old self).is_cleared(session.day)) {
          some(session.day)
        } else {
          old @renewed
        }

  claim every change: Change {
    @unlearned.has(change) == ((old @unlearned).has(change) and not session.teaches(change))
  }

  claim (@last_cleared, @cleared_until)
    == if session.is_completed and @is_cleared(session.day) {
      (some(session.day), @last_day())
    } else {
      (old @last_cleared, old @cleared_until)
    }

  // Going on without clearance never gains anyone a day of it.
  claim if session.activity is :performance and not (old self).is_cleared(session.day) {
    every day: Day { @is_cleared(day) == (old self).is_cleared(day) }
  }

  if not session.is_completed { return }
  match session.activity {
    :performance => {
      if @is_cleared(session.day) { @renewed = session.day }
      @last_played = session.day
    }
    :rehearsal(_) => {
      @renewed = session.day
      @unlearned.retain(change => not session.teaches(change))
    }
  }

  if @is_cleared(session.day) {
    @last_cleared = session.day
    @cleared_until = @last_day()
  }
}

// A session's place in time. A rehearsal is taken to come before that day's performances.
spec fn turn(session: Session) -> Int {
  2 * session.day + if session.activity is :performance { 1 } else { 0 }
}

// Each change that's in effect on a day had been rehearsed by then.
spec fn knows_staging(changes: [Change], sessions: [Session], day: Day) -> Bool {
  every change in changes {
    day < change.first_day or any it in sessions { it.day <= day and it.teaches(change) }
  }
}

// Whether a session renews the clearance. This goes by dates alone, and not by the lists' order.
spec fn renews(lapse_days: Int, changes: [Change], sessions: [Session], session: Session) -> Bool {
  decreases turn(session) - 2 * Int.min_value()

  if not session.is_completed { return false }
  if session.activity is :rehearsal(_) { return true }
  knows_staging(changes, sessions, session.day) and any earlier in sessions {
    turn(earlier) < turn(session)
      and session.day - earlier.day <= lapse_days
      and renews(lapse_days, changes, sessions, earlier)
  }
}

// `renewed` is the day of the last of the `done` sessions that renews, or none if none does.
spec fn is_last_renewal(
  renewed: Day?,
  lapse_days: Int,
  changes: [Change],
  sessions: [Session],
  done: [Session],
) -> Bool {
  (renewed is none or any it in done {
    renewed == it.day and renews(lapse_days, changes, sessions, it)
  })
    and every it in done {
      if renews(lapse_days, changes, sessions, it) { renewed is some(day) and it.day <= day }
    }
}

// Works out a clearance from all of a role's changes, and one performer's sessions in any order.
pub fn replay(lapse_days: LapseDays, changes: [Change], sessions: [Session]) -> Clearance {
  claim result.lapse_days == lapse_days

  // A change stays listed until it's rehearsed, and no longer.
  claim every change: Change {
    result.unlearned.has(change)
      == (changes.has(change) and not sessions.any(session => session.teaches(change)))
  }

  // Clearance dates from something that was completed, and never from performances alone.
  claim if result.renewed is some(day) {
    sessions.any(session => session.is_completed and session.day == day)
      and sessions.any(session => session.is_completed_rehearsal())
  }

  // Each performance is judged by what was done up to its own date, however the log is ordered.
  claim is_last_renewal(result.renewed, lapse_days, changes, sessions, sessions)

  var clearance = Clearance { lapse_days, unlearned: copy changes }

  // A rehearsal is taken to come before that day's performances.
  in_order = sessions.sorted_by(session => (session.day, session.activity is :performance))
  for at, session in in_order {
    // The claim holds of the sessions so far, which include all that came before this one.
    invariant is_last_renewal(clearance.renewed, lapse_days, changes, sessions, in_order[..at])

    proof renews_if_cleared(clearance, changes, sessions, in_order[..at], session)
    clearance.record(session)
  }

  clearance
}

// The days on which they completed a performance without clearance.
pub fn uncleared_days(lapse_days: LapseDays, changes: [Change], sessions: [Session]) -> Set<Day> {
  claim every day: Day {
    result.has(day) == any it in sessions {
      it.day == day and it.is_completed and not renews(lapse_days, changes, sessions, it)
    }
  }

  var clearance = Clearance { lapse_days, unlearned: copy changes }, days = Set<Day>()
  in_order = sessions.sorted_by(session => (session.day, session.activity is :performance))
  for at, session in in_order {
    invariant every day: Day {
      days.has(day) == any it in in_order[..at] {
        it.day == day and it.is_completed and not renews(lapse_days, changes, sessions, it)
      }
    }

    proof renews_if_cleared(clearance, changes, sessions, in_order[..at], session)
    if session.is_completed
        and session.activity is :performance
        and not clearance.is_cleared(session.day) {
      _ = days.add(session.day)
    }

    clearance.record(session)
  }

  days
}

// Once all that came before a performance is recorded, it renews just if they're cleared for it.
proof fn renews_if_cleared(
  clearance: Clearance,
  changes: [Change],
  sessions: [Session],
  done: [Session],
  next: Session,
) {
  require every it in sessions {
    if turn(it) < turn(next) { done.has(it) }
  }

  require every it in done { sessions.has(it) and turn(it) <= turn(next) }
  require is_last_renewal(clearance.renewed, clearance.lapse_days, changes, sessions, done)
  require every change: Change {
    clearance.unlearned.has(change)
      == (changes.has(change) and not done.any(it => it.teaches(change)))
  }

  claim if next.is_completed and next.activity is :performance {
    renews(clearance.lapse_days, changes, sessions, next) == clearance.is_cleared(next.day)
  }
}
