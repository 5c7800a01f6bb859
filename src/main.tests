// These tests run the real main on a simulated machine, whose folder `park` is a copy of example/.
import server/scenarios { CommandResult, remove_file, run_command, write_file }

const example = embed "../example/"

fn with_park(scene: fn()) {
  scenarios.run(main, autostart: false, () => {
    for (name, contents) in example { write_file("park/{name}", contents) }
    scene()
  })
}

fn add_rows(file: Str, rows: Str) {
  before = scenarios.read_file("park/{file}") else panic("the example has that file")
  write_file("park/{file}", "{before}{rows}\n")
}

// Runs a command that has to succeed, and returns what it printed.
fn printed(command: Str, today: Str = "2027-01-07") -> Text {
  result = run_command("--today {today} {command}")
  expect result.exit_code == 0 and result.stderr == ""
  result.stdout
}

fn refused(exit_code: Int, message: Str) -> CommandResult {
  CommandResult { exit_code, stderr: "understudy: {message}\n" }
}

test "status says who is ready for what" with scenarios {
  with_park(() => {
    expect printed("status park") == """
      Show         Role      Performer  Last played  On 2027-01-07
      Pirate Cove  Captain   Ana        2027-01-03   cleared through 2027-02-02
      Pirate Cove  Captain   Ben        never        cleared through 2027-01-11
      Pirate Cove  Mate      Ben        2027-01-03   cleared through 2027-02-02
      Pirate Cove  Mate      Cy         never        not cleared: missed C1
      Pirate Cove  Stowaway  Dee        2027-01-03   cleared through 2027-02-02
      Pirate Cove  Stowaway  Eli        2027-01-04   not cleared: last renewed 2026-12-01, over 30 days ago; went on uncleared 2027-01-04
      Ice Gala     Queen     Fay        2027-01-04   cleared through 2027-01-25
      Ice Gala     Queen     Gus        never        cleared through 2027-01-11
      Ice Gala     Jester    Hal        2027-01-04   cleared through 2027-01-14; has to learn C2
      Ice Gala     Jester    Eli        never        cleared through 2027-01-20

      """
  })
}

test "a change with no role is for the whole show, unless it's withdrawn" with scenarios {
  with_park(() => {
    add_rows("changes.csv", "C3,2027-01-06,Ice Gala,,New music,\nC4,2027-01-06,Ice Gala,,Fog,yes")
    expect printed("status park").count("missed C3\n") == 4

    add_rows("log.csv", "18,2027-01-07,rehearsal,completed,Hal,Ice Gala,Jester,all C2")
    expect printed("status park").contains("2027-01-04   cleared through 2027-01-28\n")
  })
}

test "a mistake in a file exits with 1, and a missing file with 2" with scenarios {
  with_park(() => {
    remove_file("park/away.csv")
    add_rows("log.csv", "18,2027-01-05,rehearsal,completed,Anna,Pirate Cove,Captain,")
    expect run_command("--today 2027-01-07 status park")
      == refused(1, "log.csv, line 19: performers.csv has nobody called Anna")

    remove_file("park/changes.csv")
    expect run_command("--today 2027-01-07 status park")
      == refused(2, "\"park/changes.csv\": no such file or folder")
  })
}
