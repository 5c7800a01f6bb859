// Puts what was found into words for the stage manager.
import printf
import time
import unicode
import ./clearance { Change, Clearance, Day }
import ./folder { Books }

fn date(day: Day) -> time.Date { time.Date.from_day_number(day) }

fn change_ids(changes: [Change]) -> Text { changes.map(change => change.id).join(", ") }

// Returns a heading with its lines indented below it, or nothing if there are no lines.
fn section(heading: Str, lines: [Text]) -> Text {
  if lines.is_empty() { return "" }
  "\n{heading}\n" + lines.map(line => "  {printf.replace_control_chars(line)}\n").join("")
}

pub fn update(books: Books) -> Text {
  "Report for {books.today}\n"
    + section("Corrections", corrections(books))
    + section("New lapses", or_none(new_lapses(books)))
    + section("Missed changes", or_none(missed_changes(books)))
}

fn or_none(take lines: List<Text>) -> List<Text> {
  if lines.is_empty() { ["None"] } else { lines }
}

fn corrections(books: Books) -> List<Text> {
  books.amended_changes.map(id => "Change {id} is now as changes.csv has it")
    + books.amended_entries.map(id => "Entry {id} is now as log.csv has it")
}

fn new_lapses(books: Books) -> List<Text> {
  books.new_lapses.map(part => {
    reason = why_not_cleared(books.clearances[part], books.today.day_number())
    "{books.company.part_title(part)}: {reason}"
  })
}

fn missed_changes(books: Books) -> List<Text> {
  var lines = List<Text>()
  for part, clearance in books.clearances {
    if not clearance.has_started() { continue }
    for change in clearance.missed_changes(books.today.day_number()) {
      title = books.company.part_title(part)
      lines.push("{title}: {change.id} of {date(change.first_day)}, {change.note}")
    }
  }

  lines
}

// A table of every part, in the order of roles.csv.
pub fn status(books: Books) -> Text {
  company = books.company
  var rows: List<List<Text>> = [["Show", "Role", "Performer", "Last played", "On {books.today}"]]
  for role in company.roles {
    show = company.shows[role.show].name
    if role.parts.is_empty() { rows.push([show, role.name, "(nobody)"]) }
    for part in role.parts {
      clearance = books.clearances[part]
      rows.push([
        show,
        role.name,
        company.performers[company.parts[part].performer].name,
        if clearance.last_played is some(day) { "{date(day)}" } else { "never" },
        standing(clearance, books.today.day_number()),
      ])
    }
  }

  unicode.format_table(rows, [])
}

fn standing(clearance: Clearance, today: Day) -> Text {
  if not clearance.is_cleared(today) { return "not cleared: {why_not_cleared(clearance, today)}" }

  until = if clearance.last_day() is some(day) { " through {date(day)}" } else { "" }
  to_learn = clearance.unlearned
  "cleared{until}" + if to_learn.is_empty() { "" } else { "; has to learn {change_ids(to_learn)}" }
}

fn why_not_cleared(clearance: Clearance, today: Day) -> Text {
  var reasons = List<Text>()
  if clearance.renewed is some(renewed) {
    if not clearance.is_recent(today) {
      reasons.push(
        "last renewed {date(renewed)}, over {clearance.lapse_days.with_noun("day", "days")} ago"
      )
    }

    missed = clearance.missed_changes(today)
    if not missed.is_empty() { reasons.push("missed {change_ids(missed)}") }
  } else {
    reasons.push("never rehearsed")
  }

  if clearance.last_played is some(played)
      and not (clearance.last_cleared is some(cleared) and cleared >= played) {
    reasons.push("went on uncleared {date(played)}")
  }

  reasons.join("; ")
}
