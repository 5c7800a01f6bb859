// Adds the rows of changes.csv and log.csv to the memory.
//
// A row that's remembered as it stands isn't checked against the company again, so the files may
// still name people who have left and shows that have closed.
import time
import unicode
import ./company { Company }
import ./memory { Entry, Kind, Memory, Note, Outcome, Status, keeps_rows }
import ./sheet { Row }

// Returns the ids of the notes that it amended.
pub fn read_changes(
  edit memory: Memory,
  company: Company,
  text: Str,
  may_amend: Bool,
) -> List<Text> {
  claim keeps_rows(old memory, memory, may_amend)

  var seen = Set<Text>(), amended = List<Text>()
  sheet.each_row("changes.csv", text, ["id", "date", "show", "role", "note"], row => {
    id = unique_id(row, edit seen)
    note = parse_note(row)
    if memory.notes.get(id) == note { return }
    if id.has(' ') or id.has(',') or is_all(id) {
      fail row.problem("a change's id can't be \"all\", or have a space or a comma in it")
    }

    // A change can be withdrawn as it was noted, though its role is gone.
    is_withdrawal = note.is_withdrawn
      and memory.notes.get(id) is some(before)
      and (before.show, before.role) == (note.show, note.role)
    if not is_withdrawal {
      _ = if note.role is none { company.show_in(row) } else { company.role_in(row) }
    }

    settle(memory.keep_note(id, note, may_amend), row, id, edit amended)
  })

  amended
}

// An entry is under each change that it was under `before`, and that isn't withdrawn.
spec fn is_under_same_changes(notes: Map<Text, Note>, before: Entry, entry: Entry) -> Bool {
  every _, note in notes {
    if not note.is_withdrawn and note.applies_to(before.show, before.role) {
      note.applies_to(entry.show, entry.role)
    }
  }
}

// Whatever was completed in a role that's gone is still under that role's changes, by any name.
spec fn keeps_changes(company: Company, was: Memory, now: Memory) -> Bool {
  identical(now.notes, was.notes) and every id, entry in now.entries {
    if entry.status == :completed
        and was.entries.get(id) is some(before)
        and company.find_titled(before.show, before.role) is none {
      is_under_same_changes(was.notes, before, entry)
    }
  }
}

// Returns the ids of the entries that it amended. The changes have to be read first.
pub fn read_log(
  edit memory: Memory,
  company: Company,
  text: Str,
  today: time.Date,
  may_amend: Bool,
) -> List<Text> {
  claim keeps_rows(old memory, memory, may_amend)

  // No renaming lets anyone off a change.
  claim keeps_changes(company, old memory, memory)

  var seen = Set<Text>(), amended = List<Text>()
  columns = ["id", "date", "kind", "status", "performer", "show", "role", "changes"]
  sheet.each_row("log.csv", text, columns, row => {
    invariant keeps_changes(company, old memory, memory)
    invariant every id: Text {
      seen.has(id) or memory.entries.get(id) == (old memory).entries.get(id)
    }

    id = unique_id(row, edit seen)
    entry = parse_entry(row)
    if memory.entries.get(id) == entry { return }
    _ = company.part_in(row)
    if entry.status == :completed and entry.date > today {
      fail row.problem("it can't be completed on {entry.date}, since today is {today}")
    }

    check_changes(memory.notes, moved_from(memory, company, id, entry, may_amend), entry, row)
    settle(memory.keep_entry(id, entry, may_amend), row, id, edit amended)
  })

  amended
}

// The entry that a row would replace, if its role is gone, as it is after a renaming. One that was
// only planned may move freely, so long as it still counts for nothing.
fn moved_from(memory: Memory, company: Company, id: Str, entry: Entry, may_amend: Bool) -> Entry? {
  before = try memory.entries.get(id)
  counts = if before.status == :planned { entry.status == :completed } else { may_amend }
  if counts and company.find_titled(before.show, before.role) is none { before } else { none }
}

// Refuses a row that would leave a change behind in the role that it's `moved` from, or that names
// another role's.
fn check_changes(notes: Map<Text, Note>, moved: Entry?, entry: Entry, row: Row) {
  claim if succeeds and moved is some(before) { is_under_same_changes(notes, before, entry) }

  if moved is some(before) {
    for id, note in notes {
      if not note.is_withdrawn
          and note.applies_to(before.show, before.role)
          and not note.applies_to(entry.show, entry.role) {
        fail row.problem(
          "this row is moved out of a role that's gone, and change {id} would be left behind. Correct or withdraw {id} in changes.csv, and run update with --amend"
        )
      }
    }
  }

  for change in entry.changes {
    note = notes.get(change) else fail row.problem("there's no change called {change}")

    // A moved row may go on naming a change that was withdrawn under the role's old name.
    was_taught = moved is some(before) and before.changes.has(change)
    if not note.applies_to(entry.show, entry.role) and not (note.is_withdrawn and was_taught) {
      fail row.problem("change {change} isn't for this role")
    }
  }
}

fn unique_id(row: Row, edit seen: Set<Text>) -> Text {
  id = row.text("id")
  if not seen.add(id) { fail row.problem("an earlier row has the id {id} too") }
  id
}

fn settle(outcome: Outcome, row: Row, id: Str, edit amended: List<Text>) {
  match outcome {
    :kept => {}
    :amended => amended.push(id)
    :contradicts => fail row.problem(
      "id {id} is remembered with other details. Give this row a new id, or to correct the old one, run update with --amend"
    )
  }
}

fn is_all(word: Str) -> Bool { word.equals_no_case_ascii("all") }

fn parse_note(row: Row) -> Note {
  role = unicode.name_key(row.optional("role"))
  Note {
    date: row.date("date"),
    show: unicode.name_key(row.text("show")),
    role: if role.is_empty() { none } else { role },
    text: row.text("note"),
    is_withdrawn: match row.optional("withdrawn").lower_ascii() {
      "yes" => true
      "no" | "" => false
      else => fail row.problem("withdrawn must be yes, no or blank")
    },
  }
}

fn parse_entry(row: Row) -> Entry {
  kind = Kind.from_name(row.text("kind").lower_ascii())
    else fail row.problem("kind must be performance or rehearsal")
  status = Status.from_name(row.text("status").lower_ascii().replace("cancelled", "canceled"))
    else fail row.problem("status must be completed, planned, canceled or stopped")

  changes: List<Text> = row.optional("changes").replace(",", " ").words().map(word => copy word)
  if kind == :performance and not changes.is_empty() {
    fail row.problem("only a rehearsal can teach a change")
  }

  Entry {
    date: row.date("date"),
    kind,
    status,
    performer: unicode.name_key(row.text("performer")),
    show: unicode.name_key(row.text("show")),
    role: unicode.name_key(row.text("role")),
    changes: changes.filter(word => not is_all(word)),
    has_all_changes: changes.any(word => is_all(word)),
  }
}
