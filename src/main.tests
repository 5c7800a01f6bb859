// The commands and their options, tried on the example. The scenes in scenes/ go by subject.
import server/scenarios { remove_file, run_command }
import ./diary { listed, section }
import ./scenes/parks {
  Park, add_rows, outcome, printed, refused, with_example, with_park, write_rows,
}

test "status says who is ready for what" with scenarios {
  with_example(() => {
    expect printed("status park") == """
      Show         Role      Performer  Last played  On 2027-01-07
      Pirate Cove  Captain   Ana        2027-01-03   cleared through 2027-02-02
      Pirate Cove  Captain   Ben        never        cleared through 2027-01-11
      Pirate Cove  Mate      Ben        2027-01-03   cleared through 2027-02-02
      Pirate Cove  Mate      Cy         never        not cleared: missed C1
      Pirate Cove  Stowaway  Dee        2027-01-03   cleared through 2027-02-02
      Pirate Cove  Stowaway  Eli        2027-01-04   not cleared: last renewed 2026-12-01, over 30 days ago; went on uncleared 2027-01-04
      Ice Gala     Queen     Fay        2027-01-04   cleared through 2027-01-25
      Ice Gala     Queen     Gus        never        cleared through 2027-01-11
      Ice Gala     Jester    Hal        2027-01-04   cleared through 2027-01-14; has to learn C2
      Ice Gala     Jester    Eli        never        cleared through 2027-01-20

      """
  })
}

test "status gives each reason for not being cleared, and lists a role that has nobody"
    with scenarios {
  park = Park {
    parts: [
      "Ana,Cove,Mate,",
      "Ben,Cove,Mate,",
      "Cy,Cove,Mate,",
      "Dee,Cove,Cook,",
      "Eli,Cove,Cook,",
    ],
    changes: ["C1,2027-01-05,Cove,Mate,Enter by the ladder", "C2,2027-01-12,Cove,Mate,New hat"],
    log: [
      "1,2027-01-05,rehearsal,completed,Ana,Cove,Mate,C1",
      "2,2027-01-06,performance,completed,Ana,Cove,Mate,",
      "3,2027-01-02,rehearsal,completed,Ben,Cove,Mate,",
      "4,2027-01-01,rehearsal,completed,Dee,Cove,Cook,",
      "5,2026-12-29,rehearsal,completed,Eli,Cove,Cook,",
      "6,2027-01-06,performance,completed,Eli,Cove,Cook,",
    ],
  }

  with_park(park, () => {
    write_rows("roles.csv", "Cove,Mate,30\nCove,Cook,7\nGala,Queen,30")
    expect printed("status park", "2027-01-08") == """
      Show  Role   Performer  Last played  On 2027-01-08
      Cove  Mate   Ana        2027-01-06   cleared through 2027-01-11; has to learn C2
      Cove  Mate   Ben        never        not cleared: missed C1
      Cove  Mate   Cy         never        not cleared: never rehearsed
      Cove  Cook   Dee        never        cleared through 2027-01-08
      Cove  Cook   Eli        2027-01-06   not cleared: last renewed 2026-12-29, over 7 days ago; went on uncleared 2027-01-06
      Gala  Queen  (nobody)

      """
  })
}

test "a change with no role is for the whole show, unless it's withdrawn" with scenarios {
  with_example(() => {
    add_rows("changes.csv", "C3,2027-01-06,Ice Gala,,New music,\nC4,2027-01-06,Ice Gala,,Fog,yes")
    expect printed("status park").count("missed C3\n") == 4

    add_rows("log.csv", "18,2027-01-07,rehearsal,completed,Hal,Ice Gala,Jester,all C2")
    expect printed("status park").contains("2027-01-04   cleared through 2027-01-28\n")
  })
}

test "the report lists shows that can't be cast, and fragile roles" with scenarios {
  with_example(() => {
    text = printed("update park")
    expect text.lines()[0]
      == "Shows from 2027-01-07 to 2027-01-20, on today's clearances: 2 safe, 4 fragile, 2 not covered"
    expect section(text, "Shows that can't be cast") == [
      "2027-01-16 11:00 Stowaway in Pirate Cove: Dee is away, Eli isn't cleared",
      "2027-01-17 11:00 Stowaway in Pirate Cove: Dee is away, Eli isn't cleared",
    ]

    // Ben is cleared for Captain at first, but nobody could take over from him as Mate.
    expect section(text, "Fragile roles") == [
      "Captain in Pirate Cove depends on Ana for 4 shows from 2027-01-09 11:00",
      "Mate in Pirate Cove depends on Ben for 4 shows from 2027-01-09 11:00",
      "Stowaway in Pirate Cove depends on Dee for 2 shows from 2027-01-09 11:00",
      "Queen in Ice Gala depends on Fay for 2 shows from 2027-01-16 15:00",
      "Jester in Ice Gala depends on Eli for 2 shows from 2027-01-16 15:00",
    ]
  })
}

test "someone who's planned without clearance is named, though the show is covered" with scenarios {
  with_example(() => {
    expect section(printed("update park"), "Planned, but not cleared for that day")
      == ["Hal as Jester in Ice Gala, for 2 shows from 2027-01-16 15:00"]
    expect section(printed("update park --rehearsals 0"), "Suggested swaps")
      .has("2027-01-16 15:00 Eli as Jester in Ice Gala instead of Hal, who isn't cleared")
  })
}

test "the example's suggestions" with scenarios {
  with_example(() => {
    text = printed("update park")
    expect section(text, "Suggested rehearsals") == [
      "By 2027-01-09 11:00, Cy as Mate in Pirate Cove, with C1: helps 4 shows",
      "By 2027-01-09 11:00, Eli as Stowaway in Pirate Cove: helps 4 shows",
      "By 2027-01-16 15:00, Hal as Jester in Ice Gala, with C2: helps 2 shows",
    ]
    expect section(text, "Suggested swaps") == [
      "2027-01-09 11:00 Ben as Captain in Pirate Cove instead of Ana, to keep Ben cleared",
      "2027-01-09 11:00 Cy as Mate in Pirate Cove instead of Ben, who is needed elsewhere",
      "2027-01-09 15:00 Gus as Queen in Ice Gala instead of Fay, to keep Gus cleared",
      "2027-01-16 11:00 Eli as Stowaway in Pirate Cove instead of Dee, who is away",
      "2027-01-17 11:00 Eli as Stowaway in Pirate Cove instead of Dee, who is away",
    ]
    expect section(text, outcome)
      == ["6 safe, 2 fragile, 0 not covered", "Stowaway in Pirate Cove is still at risk in 2 shows"]
  })
}

test "--rehearsals limits the suggestions, and what's left over is listed" with scenarios {
  with_example(() => {
    text = printed("update park --rehearsals 1")
    expect section(text, "Suggested rehearsals")
      == ["By 2027-01-09 11:00, Eli as Stowaway in Pirate Cove: helps 4 shows"]
    expect section(text, outcome).has("Mate in Pirate Cove is still at risk in 4 shows")
  })
}

test "suggestions clear nobody" with scenarios {
  with_example(() => {
    before = printed("status park")
    expect printed("update park").contains("Cy as Mate in Pirate Cove, with C1: helps 4 shows")
    expect printed("status park") == before
  })
}

test "a role that no rehearsal can help is pointed out" with scenarios {
  with_example(() => {
    add_rows("roles.csv", "Ice Gala,Yeti,30")
    text = printed("update park")
    expect section(text, "Shows that can't be cast")
      .has("2027-01-09 15:00 Yeti in Ice Gala: nobody is listed for it")
    expect section(text, outcome)
      .has("Yeti in Ice Gala is still at risk in 4 shows, and has no understudy")
  })
}

test "--days sets how far ahead it looks" with scenarios {
  with_example(() => {
    expect printed("update park --days 2").contains(": 0 safe, 0 fragile, 0 not covered\n")
    expect printed("update park --days 3").contains(": 1 safe, 1 fragile, 0 not covered\n")
    expect run_command("--today 2027-01-07 update park --days 9223372036854775807")
      == refused(2, "--days goes past the year 9999")
  })
}

test "a mistake in a file exits with 1, and a missing file with 2" with scenarios {
  with_example(() => {
    remove_file("park/away.csv")
    add_rows("log.csv", "18,2027-01-05,rehearsal,completed,Anna,Pirate Cove,Captain,")
    expect run_command("--today 2027-01-07 status park")
      == refused(1, "log.csv, line 19: performers.csv has nobody called Anna")

    remove_file("park/changes.csv")
    expect run_command("--today 2027-01-07 status park")
      == refused(2, "\"park/changes.csv\": no such file or folder")
  })
}
