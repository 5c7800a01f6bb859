const roles = "show,role,lapse_days\nPirates,Captain,30\nPirates,Mate,30\n"
const performers = "performer,show,role\nAna,Pirates,Captain\nBen,Pirates,Mate\n"
const today = time.Date { year: 2027, month: 1, day: 7 }
const exit_note = "C1,2027-01-02,Pirates,Captain,New exit,"
const rehearsal_row = "1,2027-01-03,rehearsal,completed,Ana,Pirates,Captain,C1"

// Returns the ids that were amended, or else the problem.
fn take_in(
  edit kept: Memory,
  changes: Str = "",
  log: Str = "",
  may_amend: Bool = false,
  roster: Str = performers,
) -> Text {
  {
    troupe = company.read(roles, roster)
    notes =
      read_changes(edit kept, troupe, "id,date,show,role,note,withdrawn\n{changes}", may_amend)
    header = "id,date,kind,status,performer,show,role,changes"
    (notes + read_log(edit kept, troupe, "{header}\n{log}", today, may_amend)).join(" ")
  } catch e {
    "{e.file}:{e.line}: {e.message}"
  }
}

fn filled() -> Memory {
  var kept = Memory.empty()
  expect take_in(edit kept, exit_note, rehearsal_row) == ""
  kept
}

test "reading the rows again, or files without them, changes nothing" {
  var kept = filled()
  expect take_in(edit kept, each(exit_note, ""), each(rehearsal_row, "")) == ""
  expect kept == filled() and kept.entries.size == 1 and kept.notes.size == 1
}

test "old rows may name someone who has left" {
  var kept = filled()
  expect take_in(edit kept, exit_note, rehearsal_row, roster: "performer,show,role") == ""
}

test "a planned session can be completed later" {
  var kept = Memory.empty()
  expect take_in(edit kept, exit_note, rehearsal_row.replace("completed", "Planned")) == ""
  expect take_in(edit kept, exit_note, rehearsal_row) == "" and kept == filled()
}

test "what's recorded is only rewritten on request" {
  var kept = filled()
  canceled = rehearsal_row.replace("completed", "cancelled")
  expect take_in(edit kept, log: canceled).starts_with("log.csv:2: id 1 is remembered with other")
  expect take_in(edit kept, exit_note + "yes").starts_with("changes.csv:2: id C1 is remembered")
  expect kept == filled()

  expect take_in(edit kept, exit_note + "yes", canceled, may_amend: true) == "C1 1"
  expect kept.entries.get("1")?.status == :canceled and kept.notes.get("C1")?.is_withdrawn == true
}

fn complaint(changes: Str = exit_note, log: Str = "") -> Text {
  var kept = Memory.empty()
  take_in(edit kept, changes, log)
}

fn log_complaint(right: Str, wrong: Str) -> Text {
  complaint(log: rehearsal_row.replace(right, wrong)).trim_prefix("log.csv:2: ")
}

test "a mistake in the log is refused" {
  expect log_complaint("01-03", "01-07") == ""
  expect log_complaint("01-03", "01-08")
    == "it can't be completed on 2027-01-08, since today is 2027-01-07"
  expect log_complaint("rehearsal", "class") == "kind must be performance or rehearsal"
  expect log_complaint("completed", "done")
    == "status must be completed, planned, canceled or stopped"
  expect log_complaint("rehearsal", "performance") == "only a rehearsal can teach a change"
  expect log_complaint("C1", "\"all, C1,C2\"") == "there's no change called C2"
  expect log_complaint("Ana", "Ben") == "performers.csv doesn't list Ben for Captain in Pirates"
  expect log_complaint("Ana,Pirates,Captain", "Ben,Pirates,Mate") == "change C1 isn't for this role"
  expect complaint(log: "{rehearsal_row}\n{rehearsal_row}")
    == "log.csv:3: an earlier row has the id 1 too"
}

test "a mistake in a change note is refused" {
  expect complaint(exit_note.replace("C1", each("All", "C 1")))
    == "changes.csv:2: a change's id can't be \"all\", or have a space or a comma in it"
  expect complaint(exit_note.replace("Captain", "Cook"))
    == "changes.csv:2: roles.csv has no role called Cook in Pirates"
  expect complaint(exit_note.replace("Pirates,Captain", "Parade,"))
    == "changes.csv:2: roles.csv has no show called Parade"
  expect complaint(exit_note + "maybe") == "changes.csv:2: withdrawn must be yes, no or blank"
}
