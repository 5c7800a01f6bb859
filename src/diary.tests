// A plain model of what has happened in a park, which shares no code with the program. Days count
// from 2027-01-07, and people, shows and roles are numbers.
import time

pub fn date(day: Int) -> time.Date {
  time.Date { year: 2027, month: 1, day: 7 }.plus_days(day) else panic("it's in the calendar")
}

pub data Who { person: Int, show: Int, role: Int }

pub fn Who.title(self) -> Text { "P{@person} as R{@role} in S{@show}" }

pub fn Who.cells(self) -> Text { "P{@person},S{@show},R{@role}" }

// A row of log.csv, whose id is its position.
pub data Logged {
  day: Int,
  who: Who,
  is_rehearsal: Bool,
  changes: List<Text> = [],
  is_completed: Bool = true,
}

// A row of changes.csv, whose id is C and its position.
pub data Noted { day: Int, show: Int, role: Int?, is_withdrawn: Bool = false }

pub data Diary { lapse_days: Int, log: List<Logged> = [], notes: List<Noted> = [] }

pub data Standing {
  has_started: Bool = false,
  cleared_days: List<Int> = [],
  last_session_cleared: Int? = none,
  missed: List<Text> = [],
}

// Walks the calendar a day at a time, up to `today`.
pub fn Diary.standing(self, who: Who, today: Int) -> Standing {
  own = @log.filter(it => it.who == who and it.is_completed)
  var standing = Standing {}, learned = Set<Int>(), days_left = -1
  for day in min(own.map(it => it.day).min() else today, today)..=today {
    done = own.filter(it => it.day == day)
    taught = done.flat_map(it => it.changes)
    standing.missed.clear()
    for id, note in @notes {
      if note.is_withdrawn or note.show != who.show or (note.role else who.role) != who.role {
        continue
      }

      if taught.has("C{id}") or (taught.has("all") and note.day <= day) { learned.add(id) }
      if note.day <= day and not learned.has(id) { standing.missed.push("C{id}") }
    }

    knows_staging = standing.missed.is_empty()
    if done.any(it => it.is_rehearsal or (days_left >= 0 and knows_staging)) {
      days_left = @lapse_days
      if knows_staging { standing.last_session_cleared = day }
    }

    if not done.is_empty() { standing.has_started = true }
    if days_left >= 0 and knows_staging { standing.cleared_days.push(day) }
    days_left -= 1
  }

  standing
}

pub fn Diary.is_cleared(self, who: Who, day: Int) -> Bool {
  @standing(who, day).cleared_days.has(day)
}

// The name and text of each file but the schedule, for a company with these parts.
pub fn Diary.files(self, parts: [Who]) -> List<(Text, Text)> {
  roles = Set.of(parts.map(it => "S{it.show},R{it.role},{@lapse_days}")).keys()
  var changes = "id,date,show,role,note,withdrawn\n"
  for id, note in @notes {
    role = if note.role is some(number) { "R{number}" } else { "" }
    withdrawn = if note.is_withdrawn { "yes" } else { "no" }
    changes.add("C{id},{date(note.day)},S{note.show},{role},New exit,{withdrawn}\n")
  }

  var log = "id,date,kind,status,performer,show,role,changes\n"
  for id, row in @log {
    kind = if row.is_rehearsal { "rehearsal" } else { "performance" }
    status = if row.is_completed { "completed" } else { ["planned", "canceled", "stopped"][id % 3] }
    log.add("{id},{date(row.day)},{kind},{status},{row.who.cells()},{row.changes.join(" ")}\n")
  }

  [
    ("roles.csv", "show,role,lapse_days\n" + roles.join("\n")),
    ("performers.csv", "performer,show,role\n" + parts.map(it => it.cells()).join("\n")),
    ("changes.csv", changes),
    ("log.csv", log),
  ]
}

// The lines below a heading of a report.
pub fn section(text: Str, heading: Str) -> List<Text> {
  (_, some(rest)) = text.cut_text("\n{heading}\n") else return []
  rest.cut_text("\n\n").0.lines().map(line => copy line.trim())
}

// The lines of a section, each as far as `end`.
pub fn listed(text: Str, heading: Str, end: Str) -> List<Text> {
  section(text, heading).filter(line => line != "None").map(line => copy line.cut_text(end).0)
}
