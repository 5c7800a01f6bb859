// What an update remembers, and that nothing spoils it.
import server/scenarios { read_file, run_command, write_file }
import ../diary { section }
import ./parks { Park, add_rows, printed, refused, with_example, with_park, write_rows }

test "a rehearsal that's entered late makes the performances after it count" with scenarios {
  with_example(() => {
    _ = printed("update park")
    write_rows("log.csv", "18,2026-12-20,rehearsal,completed,Eli,Pirate Cove,Stowaway,")
    expect printed("status park").contains("Eli        2027-01-04   cleared through 2027-02-03")
  })
}

test "a correction needs --amend, and is listed" with scenarios {
  with_example(() => {
    _ = printed("update park")
    saved = read_file("park/memory.json")
    write_rows("log.csv", "10,2027-01-02,rehearsal,stopped,Ben,Pirate Cove,Mate,C1")
    expect run_command("--today 2027-01-08 update park").exit_code == 1
    expect read_file("park/memory.json") == saved

    amended = printed("update park --amend", "2027-01-08")
    expect section(amended, "Corrections") == ["Entry 10 is now as log.csv has it"]
    expect section(amended, "New lapses")
      == ["Ben as Mate in Pirate Cove: never rehearsed; went on uncleared 2027-01-03"]
  })
}

test "an old copy of the log doesn't bring back a rehearsal that was canceled" with scenarios {
  with_example(() => {
    row = "10,2027-01-02,rehearsal,completed,Ben,Pirate Cove,Mate,C1"
    _ = printed("update park")
    write_rows("log.csv", row.replace("completed", each("canceled", "stopped")))
    _ = printed("update park --amend")
    saved = read_file("park/memory.json")

    write_rows("log.csv", row)
    result = run_command("--today 2027-01-07 update park")
    expect result.exit_code == 1 and result.stderr.contains("id 10 is remembered with other")
    expect read_file("park/memory.json") == saved
    expect section(printed("update park --amend"), "Corrections")
      == ["Entry 10 is now as log.csv has it"]
  })
}

test "a damaged memory is left as it is" with scenarios {
  with_example(() => {
    damaged = each("", `{}`)
    write_file("park/memory.json", damaged)
    result = run_command("--today 2027-01-07 update park")
    expect result.exit_code == 2 and result.stderr.contains("memory.json is damaged")
    expect read_file("park/memory.json") == damaged
  })
}

test "nothing is saved if the report can't be written" with scenarios {
  with_example(() => {
    process = scenarios.start_command("--today 2027-01-07 update park")
    process.close_output()
    expect process.wait_for_exit(1m) == 2
    expect read_file("park/memory.json") is none
  })
}

test "whatever fails, the memory is the old one or the new one" with scenarios {
  with_example(() => {
    _ = printed("update park")
    add_rows("log.csv", "18,2027-01-08,rehearsal,completed,Cy,Pirate Cove,Mate,C1")
    scenarios.check_all_or_nothing("--today 2027-01-12 update park")
  })
}

table Concurrent | arguments: Str {
  update         | "--today 2027-01-07 update park"
  later_update   | "--today 2027-01-12 update park"
  one_show       | "--today 2027-01-12 update park --show 'Ice Gala'"
  status         | "--today 2027-01-07 status park"
}

test "two commands at once act as if one ran after the other" (
  first: Concurrent,
  second: Concurrent,
) with scenarios {
  with_example(() => scenarios.check_concurrent(first.arguments, second.arguments))
}

test "a planned rehearsal can be completed, but after that it takes --amend to change it"
    with scenarios {
  park = Park {
    parts: ["Ana,Cove,Mate,", "Ben,Cove,Mate,"],
    showings: ["2027-01-10,11:00,12:00,Cove,Mate,Ana"],
    changes: ["C1,2027-01-05,Cove,Mate,Enter by the ladder"],
    log: [
      "1,2027-01-06,rehearsal,completed,Ana,Cove,Mate,C1",
      "2,2027-01-02,rehearsal,completed,Ben,Cove,Mate,",
      "3,2027-01-09,rehearsal,planned,Ben,Cove,Mate,C1",
    ],
  }

  with_park(park, () => {
    expect printed("update park", "2027-01-08") == """
      Shows from 2027-01-08 to 2027-01-21, on today's clearances: 0 safe, 1 fragile, 0 not covered

      New lapses
        Ben as Mate in Cove: missed C1

      Missed changes
        Ben as Mate in Cove: C1 of 2027-01-05, Enter by the ladder

      Fragile roles
        Mate in Cove depends on Ana for 1 show from 2027-01-10 11:00

      Suggested rehearsals
        By 2027-01-10 11:00, Ben as Mate in Cove, with C1: helps 1 show

      Suggested swaps
        None

      If that's done, and the shows go on as cast
        1 safe, 0 fragile, 0 not covered

      """

    write_rows("log.csv", "3,2027-01-09,rehearsal,completed,Ben,Cove,Mate,C1")
    expect printed("update park", "2027-01-09") == """
      Shows from 2027-01-09 to 2027-01-22, on today's clearances: 1 safe, 0 fragile, 0 not covered

      New lapses
        None

      Missed changes
        None

      Fragile roles
        None

      Suggested rehearsals
        None

      Suggested swaps
        None

      If that's done, and the shows go on as cast
        1 safe, 0 fragile, 0 not covered

      """

    write_rows("log.csv", "3,2027-01-09,rehearsal,canceled,Ben,Cove,Mate,C1")
    expect run_command("--today 2027-01-09 update park") == refused(
      1,
      "log.csv, line 2: id 3 is remembered with other details. Give this row a new id, or to correct the old one, run update with --amend",
    )

    write_file(
      "park/changes.csv",
      "id,date,show,role,note,withdrawn\nC1,2027-01-05,Cove,Mate,Enter by the ladder,yes\n",
    )
    expect printed("update park --amend", "2027-01-09") == """
      Shows from 2027-01-09 to 2027-01-22, on today's clearances: 1 safe, 0 fragile, 0 not covered

      Corrections
        Change C1 is now as changes.csv has it
        Entry 3 is now as log.csv has it

      New lapses
        None

      Missed changes
        None

      Fragile roles
        None

      Suggested rehearsals
        None

      Suggested swaps
        None

      If that's done, and the shows go on as cast
        1 safe, 0 fragile, 0 not covered

      """

    write_file("park/memory.json", `{}`)
    result = run_command("--today 2027-01-09 update park")
    expect result.exit_code == 2 and result.stdout == "" and result.stderr.contains("memory.json")
  })
}
