// What an update remembers, and that nothing spoils it.
import server/scenarios { read_file, run_command, write_file }
import ../diary { section }
import ./parks { add_rows, printed, with_example, write_rows }

test "a rehearsal that's entered late makes the performances after it count" with scenarios {
  with_example(() => {
    _ = printed("update park")
    write_rows("log.csv", "18,2026-12-20,rehearsal,completed,Eli,Pirate Cove,Stowaway,")
    expect printed("status park").contains("Eli        2027-01-04   cleared through 2027-02-03")
  })
}

test "a correction needs --amend, and is listed" with scenarios {
  with_example(() => {
    _ = printed("update park")
    saved = read_file("park/memory.json")
    write_rows("log.csv", "10,2027-01-02,rehearsal,stopped,Ben,Pirate Cove,Mate,C1")
    expect run_command("--today 2027-01-08 update park").exit_code == 1
    expect read_file("park/memory.json") == saved

    amended = printed("update park --amend", "2027-01-08")
    expect section(amended, "Corrections") == ["Entry 10 is now as log.csv has it"]
    expect section(amended, "New lapses")
      == ["Ben as Mate in Pirate Cove: never rehearsed; went on uncleared 2027-01-03"]
  })
}

test "an old copy of the log doesn't bring back a rehearsal that was canceled" with scenarios {
  with_example(() => {
    row = "10,2027-01-02,rehearsal,completed,Ben,Pirate Cove,Mate,C1"
    _ = printed("update park")
    write_rows("log.csv", row.replace("completed", each("canceled", "stopped")))
    _ = printed("update park --amend")
    saved = read_file("park/memory.json")

    write_rows("log.csv", row)
    result = run_command("--today 2027-01-07 update park")
    expect result.exit_code == 1 and result.stderr.contains("id 10 is remembered with other")
    expect read_file("park/memory.json") == saved
    expect section(printed("update park --amend"), "Corrections")
      == ["Entry 10 is now as log.csv has it"]
  })
}

test "a damaged memory is left as it is" with scenarios {
  with_example(() => {
    damaged = each("", `{}`)
    write_file("park/memory.json", damaged)
    result = run_command("--today 2027-01-07 update park")
    expect result.exit_code == 2 and result.stderr.contains("memory.json is damaged")
    expect read_file("park/memory.json") == damaged
  })
}

test "nothing is saved if the report can't be written" with scenarios {
  with_example(() => {
    process = scenarios.start_command("--today 2027-01-07 update park")
    process.close_output()
    expect process.wait_for_exit(1m) == 2
    expect read_file("park/memory.json") is none
  })
}

test "whatever fails, the memory is the old one or the new one" with scenarios {
  with_example(() => {
    _ = printed("update park")
    add_rows("log.csv", "18,2027-01-08,rehearsal,completed,Cy,Pirate Cove,Mate,C1")
    scenarios.check_all_or_nothing("--today 2027-01-12 update park")
  })
}

table Concurrent | arguments: Str {
  update         | "--today 2027-01-07 update park"
  later_update   | "--today 2027-01-12 update park"
  one_show       | "--today 2027-01-12 update park --show 'Ice Gala'"
  status         | "--today 2027-01-07 status park"
}

test "two commands at once act as if one ran after the other" (
  first: Concurrent,
  second: Concurrent,
) with scenarios {
  with_example(() => scenarios.check_concurrent(first.arguments, second.arguments))
}
