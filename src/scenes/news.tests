// Which lapses and uncleared performances a report lists as new.
import server/scenarios { write_file }
import ../diary { listed, section }
import ./parks { Park, add_rows, printed, with_example, with_park, write_rows }

test "a lapse is new on the day that it's first reported, and a missed change stays"
    with scenarios {
  with_example(() => {
    first = printed("update park")
    expect section(first, "New lapses") == [
      "Cy as Mate in Pirate Cove: missed C1",
      "Eli as Stowaway in Pirate Cove: last renewed 2026-12-01, over 30 days ago; went on uncleared 2027-01-04",
    ]
    expect printed("update park") == first

    write_rows("log.csv")
    write_rows("changes.csv")
    second = printed("update park", "2027-01-08")
    expect section(second, "New lapses") == ["None"]
    expect section(second, "Missed changes")
      == ["Cy as Mate in Pirate Cove: C1 of 2027-01-02, Enter by the rope ladder"]

    add_rows("log.csv", "18,2027-01-09,rehearsal,completed,Cy,Pirate Cove,Mate,C1")
    expect section(printed("update park", "2027-01-09"), "Missed changes") == ["None"]
  })
}

test "someone who's cleared and lapses again between two runs is reported again" with scenarios {
  with_example(() => {
    _ = printed("update park")
    add_rows("log.csv", "18,2027-01-08,rehearsal,completed,Eli,Pirate Cove,Stowaway,")
    expect section(printed("update park", "2027-03-01"), "New lapses")
        .filter(it => it.contains("Eli as Stow"))
      == ["Eli as Stowaway in Pirate Cove: last renewed 2027-01-08, over 30 days ago"]
  })
}

test "after a run with a date far ahead, lapses don't stay new for years" with scenarios {
  with_example(() => {
    _ = printed("update park", "2072-01-07")
    expect section(printed("update park"), "New lapses").size == 2
    expect section(printed("update park", "2027-01-08"), "New lapses") == ["None"]
  })
}

test "a lapse is new if the one that was reported has turned out not to be one" with scenarios {
  with_example(() => {
    add_rows("changes.csv", "C3,2027-01-06,Ice Gala,Queen,Fog,no")
    expect section(printed("update park"), "New lapses").has("Gus as Queen in Ice Gala: missed C3")

    // Without C3, Gus was cleared through 2027-01-11.
    write_file(
      "park/changes.csv",
      "id,date,show,role,note,withdrawn\nC3,2027-01-06,Ice Gala,Queen,Fog,yes",
    )
    expect section(printed("update park --amend", "2027-01-12"), "New lapses")
      .has("Gus as Queen in Ice Gala: last renewed 2026-12-21, over 21 days ago")
    expect section(printed("update park", "2027-01-13"), "New lapses") == ["None"]
  })
}

test "a correction makes a lapse new again, even if only another show's report saw it"
    with scenarios {
  with_example(() => {
    fog = "id,date,show,role,note,withdrawn\nC3,2027-01-06,Ice Gala,Queen,Fog"
    add_rows("changes.csv", "C3,2027-01-06,Ice Gala,Queen,Fog,no")
    _ = printed("update park")

    // Without C3, Fay is still cleared, and Gus was through 2027-01-11.
    write_file("park/changes.csv", "{fog},yes")
    _ = printed("update park --amend --show 'Pirate Cove'", "2027-01-12")
    write_file("park/changes.csv", "{fog},no")
    expect listed(printed("update park --amend", "2027-01-13"), "New lapses", ":")
      == ["Fay as Queen in Ice Gala", "Gus as Queen in Ice Gala"]
  })
}

test "a performance without clearance is reported on one day, though it's been mended since"
    with scenarios {
  park = Park {
    parts: ["Ben,Pirate Cove,Mate,", "Cy,Pirate Cove,Mate,", "Eli,Ice Gala,Jester,"],
    showings: ["2027-01-12,11:00,11:30,Pirate Cove,Mate,Ben"],
    changes: ["C1,2027-01-06,Pirate Cove,Mate,Enter by the rope ladder"],
    log: [
      "1,2027-01-02,rehearsal,completed,Ben,Pirate Cove,Mate,",
      "2,2027-01-02,rehearsal,completed,Cy,Pirate Cove,Mate,",
      "3,2026-12-01,rehearsal,completed,Eli,Ice Gala,Jester,",
      "4,2027-01-05,performance,completed,Cy,Pirate Cove,Mate,",
      "5,2027-01-06,performance,canceled,Cy,Pirate Cove,Mate,",
      "6,2027-01-07,performance,completed,Cy,Pirate Cove,Mate,",
      "7,2027-01-07,performance,completed,Cy,Pirate Cove,Mate,",
      "8,2027-01-08,performance,completed,Cy,Pirate Cove,Mate,",
      "9,2027-01-09,performance,completed,Cy,Pirate Cove,Mate,",
      "10,2027-01-09,rehearsal,completed,Cy,Pirate Cove,Mate,C1",
      "11,2027-01-06,rehearsal,completed,Ben,Pirate Cove,Mate,C1",
    ],
  }

  first = """
    Shows from 2027-01-09 to 2027-01-22, on today's clearances: 1 safe, 0 fragile, 0 not covered

    New lapses
      Eli as Jester in Ice Gala: last renewed 2026-12-01, over 30 days ago

    Went on uncleared
      Cy as Mate in Pirate Cove, for 3 shows from 2027-01-07

    Missed changes
      None

    Fragile roles
      None

    Suggested rehearsals
      None

    Suggested swaps
      None

    If that's done, and the shows go on as cast
      1 safe, 0 fragile, 0 not covered

    """

  second = """
    Shows from 2027-01-10 to 2027-01-23, on today's clearances: 1 safe, 0 fragile, 0 not covered

    New lapses
      None

    Went on uncleared
      Cy as Mate in Pirate Cove, for 1 show from 2027-01-08
      Eli as Jester in Ice Gala, for 1 show from 2027-01-09

    Missed changes
      None

    Fragile roles
      None

    Suggested rehearsals
      None

    Suggested swaps
      None

    If that's done, and the shows go on as cast
      1 safe, 0 fragile, 0 not covered

    """

  with_park(park, () => {
    expect printed("update park", "2027-01-09") == first

    write_rows("log.csv")
    expect printed("update park", "2027-01-09") == first

    add_rows("log.csv", "12,2027-01-09,performance,completed,Eli,Ice Gala,Jester,")
    add_rows("log.csv", "13,2027-01-08,performance,completed,Cy,Pirate Cove,Mate,")
    expect printed("update park", "2027-01-10") == second
  })
}

fn went_on_uncleared(today: Str, options: Str = "") -> List<Text> {
  section(printed("update park --amend {options}", today), "Went on uncleared")
}

test "an older memory's uncleared performances are reported, even of people and shows that are gone"
    with scenarios {
  with_example(() => {
    played = `{"date":"2026-11-30","kind":"performance","status":"completed",`
    entries: List<Text> = [
      `"a":` + played + `"performer":"zed","show":"ice gala","role":"queen"}`,
      `"b":` + played + `"performer":"ana","show":"old revue","role":"host"}`,
      `"c":` + played + `"performer":"cy","show":"pirate cove","role":"mate"}`,
    ]

    write_file(
      "park/memory.json",
      `{"entries":{` + entries.join(",") + `},"notes":{},"reported":[]}`,
    )
    expect went_on_uncleared("2027-01-07") == [
      "Cy as Mate in Pirate Cove, for 1 show from 2026-11-30",
      "Eli as Stowaway in Pirate Cove, for 1 show from 2027-01-04",
      "zed as Queen in Ice Gala, for 1 show from 2026-11-30",
      "Ana as host in old revue, for 1 show from 2026-11-30",
    ]
    expect not printed("update park", "2027-01-08").contains("Went on uncleared")
  })
}

test "a reported performance is news again if it was someone else's, or on another day"
    with scenarios {
  with_example(() => {
    row = "18,2027-01-05,performance,completed,Eli,Pirate Cove,Stowaway,"
    add_rows("log.csv", row)
    _ = printed("update park")

    write_rows("log.csv", row.replace("Eli,Pirate Cove,Stowaway", "Cy,Pirate Cove,Mate"))
    expect went_on_uncleared("2027-01-08")
      == ["Cy as Mate in Pirate Cove, for 1 show from 2027-01-05"]

    write_rows("log.csv", "18,2027-01-06,performance,completed,Cy,Pirate Cove,Mate,")
    expect went_on_uncleared("2027-01-09")
      == ["Cy as Mate in Pirate Cove, for 1 show from 2027-01-06"]
    expect went_on_uncleared("2027-01-10").is_empty()
  })
}

test "a show's report has its people and roles that are gone, and a show that's gone has to wait"
    with scenarios {
  with_example(() => {
    played = `{"date":"2026-11-30","kind":"performance","status":"completed",`
    entries: List<Text> = [
      `"a":` + played + `"performer":"zed","show":"ice gala","role":"yeti"}`,
      `"b":` + played + `"performer":"ana","show":"old revue","role":"host"}`,
    ]

    write_file("park/memory.json", `{"entries":{` + entries.join(",") + `},"notes":{}}`)
    expect went_on_uncleared("2027-01-07", "--show 'Ice Gala'")
      == ["zed as yeti in Ice Gala, for 1 show from 2026-11-30"]
    expect went_on_uncleared("2027-01-08") == [
      "Eli as Stowaway in Pirate Cove, for 1 show from 2027-01-04",
      "Ana as host in old revue, for 1 show from 2026-11-30",
    ]
  })
}
