// Renaming a role or a show in which someone has missed a change.
import server/scenarios { read_file, run_command, write_file }
import ../diary { section }
import ./parks { Park, add_rows, printed, refused, with_park, write_rows }

// Cy has one role, which he rehearsed before C1. `title` is its show and its name, as in
// "Cove,Mate", and `changed` is the show and the role that C1 is for.
fn cy_as(title: Str, changed: Str = "Cove,Mate") -> Park {
  Park {
    parts: ["Cy,{title},2027-01-02"],
    showings: ["2027-01-10,11:00,12:00,{title},Cy"],
    changes: ["C1,2027-01-05,{changed},Enter by the ladder"],
  }
}

// The report on a park in which Cy has missed C1.
fn ladder_report(role: Str, corrections: Str = "") -> Text {
  """
    Shows from 2027-01-08 to 2027-01-21, on today's clearances: 0 safe, 0 fragile, 1 not covered
    {corrections}
    New lapses
      Cy as {role} in Cove: missed C1

    Missed changes
      Cy as {role} in Cove: C1 of 2027-01-05, Enter by the ladder

    Planned, but not cleared for that day
      Cy as {role} in Cove, for 1 show from 2027-01-10 11:00

    Shows that can't be cast
      2027-01-10 11:00 {role} in Cove: Cy isn't cleared

    Fragile roles
      None

    Suggested rehearsals
      By 2027-01-10 11:00, Cy as {role} in Cove, with C1: helps 1 show

    Suggested swaps
      None

    If that's done, and the shows go on as cast
      0 safe, 1 fragile, 0 not covered
      {role} in Cove is still at risk in 1 show, and has no understudy

    """
}

// The scene starts once an update has remembered that Cy missed C1 as Mate.
fn with_missed_change(changed: Str, scene: fn()) {
  with_park(cy_as("Cove,Mate", changed), () => {
    expect printed("update park", "2027-01-08") == ladder_report("Mate")
    scene()
  })
}

fn expect_renaming_refused(options: Str = "--amend") {
  saved = read_file("park/memory.json")
  expect run_command("--today 2027-01-08 update park {options}") == refused(
    1,
    "log.csv, line 2: this row is moved out of a role that's gone, and change C1 would be left behind. Correct or withdraw C1 in changes.csv, and run update with --amend",
  )
  expect read_file("park/memory.json") == saved
}

test "a role can't be renamed until its changes are corrected too" with scenarios {
  with_missed_change("Cove,Mate", () => {
    cy_as("Cove,Bosun").write()
    if each(false, true) { write_rows("changes.csv") }
    expect_renaming_refused()

    cy_as("Cove,Bosun", changed: "Cove,Bosun").write()
    corrections = "\nCorrections\n  Change C1 is now as changes.csv has it\n  Entry 0 is now as log.csv has it\n"
    expect printed("update park --amend", "2027-01-08") == ladder_report("Bosun", corrections)
  })
}

test "nor can a show, though a change for the whole show follows a renamed role" with scenarios {
  with_missed_change("Cove,", () => {
    cy_as("Lagoon,Mate", changed: "Cove,").write()
    expect_renaming_refused()

    cy_as("Cove,Bosun", changed: "Cove,").write()
    expect printed("update park --amend", "2027-01-08")
      == ladder_report("Bosun", "\nCorrections\n  Entry 0 is now as log.csv has it\n")
  })
}

test "a change can be withdrawn under a role's old name, even if a moved row taught it"
    with scenarios {
  with_missed_change("Cove,Mate", () => {
    row = "1,2027-01-06,rehearsal,completed,Cy,Cove,Mate,{each("", "C1")}"
    write_rows("log.csv", row)
    _ = printed("update park", "2027-01-08")

    cy_as("Cove,Bosun").write()
    write_rows("log.csv", row.replace("Mate", "Bosun"))
    expect_renaming_refused()

    write_file(
      "park/changes.csv",
      "id,date,show,role,note,withdrawn\nC1,2027-01-05,Cove,Mate,Enter by the ladder,yes",
    )
    expect section(printed("update park --amend", "2027-01-08"), "Corrections")
      == ["Change C1 is now as changes.csv has it", "Entry 1 is now as log.csv has it"]
  })
}

test "a planned rehearsal can be moved out of a role that's gone, but not completed in the move"
    with scenarios {
  with_missed_change("Cove,Mate", () => {
    row = "1,2027-01-08,rehearsal,planned,Cy,Cove,Mate,"
    write_rows("log.csv", row)
    _ = printed("update park", "2027-01-08")

    cy_as("Cove,Bosun").write()
    moved = row.replace("Mate", "Bosun")
    write_rows("log.csv", moved.replace("planned", "completed"))
    expect_renaming_refused(each("", "--amend"))

    write_rows("log.csv", moved)
    expect printed("update park", "2027-01-08").contains("Bosun in Cove: Cy isn't cleared")
  })
}

test "a role with a missed change can be cut, and a row can leave a role that's still there"
    with scenarios {
  with_missed_change("Cove,Mate", () => {
    cy_as(each("Cove,Cook", "Gala,Queen")).write()
    if each(false, true) {
      write_rows("log.csv", "0,2027-01-02,rehearsal,completed,Cy,Cove,Mate,")
    } else {
      add_rows("roles.csv", "Cove,Mate,30")
    }

    expect section(printed("update park --amend", "2027-01-08"), "Missed changes") == ["None"]
  })
}
