// Rehearsal calls, in a park that has rehearsals.csv.
import server/scenarios { read_file, remove_file, run_command }
import ../diary { section }
import ./parks {
  Park, add_rows, expect_report, outcome, printed, refused, with_example, write_rows,
}

test "with no slots, nobody is rehearsed, and people are still put on to stay cleared"
    with scenarios {
  with_example(() => {
    write_rows("rehearsals.csv")
    text = printed("update park")
    expect section(text, "Rehearsal calls") == ["None"]
      and not text.contains("Suggested rehearsals")
    expect section(text, "Suggested swaps")
      .has("2027-01-09 15:00 Gus as Queen in Ice Gala instead of Fay, to keep Gus cleared")
    lost = section(text, outcome).filter(it => it.contains("still not covered"))
    expect not lost.is_empty() and lost.all(it => it.ends_with(", and has no slot in time"))
  })
}

test "each booked slot is listed, with its people as in roles.csv" with scenarios {
  rows = """
    2027-01-10,23:30,00:30,Ice Gala,Jester,Hal
    2027-01-08,08:00,09:00,Pirate Cove,Stowaway,Eli
    2027-01-08,08:00,09:00,Pirate Cove,Mate,Cy
    2027-01-08,08:00,09:00,Pirate Cove,Captain,Ana
    2027-01-08,12:00,13:00,Ice Gala,,
    """

  with_example(() => {
    write_rows("rehearsals.csv", rows)
    add_rows("away.csv", "Ana,2027-01-08,")
    expect section(printed("update park --days 4 --rehearsals 0"), "Rehearsal calls") == [
      "2027-01-08 08:00 to 09:00 Pirate Cove: helps 2 shows",
      "Ana as Captain (booked, but away)",
      "Cy as Mate, with C1 (booked)",
      "Eli as Stowaway (booked)",
      "2027-01-10 23:30 to 00:30 Ice Gala: helps 0 shows",
      "Hal as Jester (booked)",
    ]
  })
}

test "someone who's booked twice at one time is refused, and nothing is saved" with scenarios {
  rows =
    "2027-01-09,09:00,10:00,Pirate Cove,Stowaway,Eli\n2027-01-09,08:30,09:30,Ice Gala,Jester,Eli"
  with_example(() => {
    write_rows("rehearsals.csv", rows)
    expect run_command("--today 2027-01-09 update park")
      == refused(1, "rehearsals.csv, line 3: an earlier row books Eli at this time too")
    expect read_file("park/memory.json") is none
    _ = printed("status park", "2027-01-09")
  })
}

test "a swap is put down to a rehearsal only if there's no other reason" with scenarios {
  rows =
    "2027-01-09,10:30,11:10,Pirate Cove,Captain,Ana\n2027-01-09,14:30,15:10,Ice Gala,Jester,Hal"
  with_example(() => {
    write_rows("rehearsals.csv", rows)
    add_rows("changes.csv", "C3,2027-01-08,Ice Gala,Jester,New hat,")
    add_rows("log.csv", "18,2027-01-07,rehearsal,completed,Eli,Ice Gala,Jester,C3")
    add_rows("log.csv", "19,2027-01-07,rehearsal,completed,Cy,Pirate Cove,Mate,C1")
    expect section(printed("update park --days 3"), "Suggested swaps") == [
      "2027-01-09 11:00 Ben as Captain in Pirate Cove instead of Ana, who is in rehearsal",
      "2027-01-09 11:00 Cy as Mate in Pirate Cove instead of Ben, who is needed elsewhere",
      "2027-01-09 15:00 Eli as Jester in Ice Gala instead of Hal, who isn't cleared",
    ]
  })
}

// All that rehearsals.csv mustn't change, over two days' runs.
fn above_the_calls(heading: Str) -> List<Text> {
  ["2027-01-07", "2027-01-09"].flat_map(today => [
    copy printed("update park", today).cut_text("\n{heading}\n").0,
    printed("status park", today),
    read_file("park/memory.json") else panic("an update saves it"),
  ])
}

test "a call clears nobody, even once its time has passed" with scenarios {
  with_example(() => {
    without = above_the_calls("Suggested rehearsals")
    remove_file("park/memory.json")
    write_rows(
      "rehearsals.csv",
      """
        2027-01-07,08:00,09:00,Pirate Cove,Mate,Cy
        2027-01-08,08:00,09:00,Ice Gala,,
        2027-01-09,10:30,11:30,Pirate Cove,Captain,Ana
        """,
    )
    expect above_the_calls("Rehearsal calls") == without
  })
}

// Each of Pirate Cove's roles has two people, and all have to learn C1 for tomorrow's two shows.
const restaged_cove = Park {
  parts: [
    "Ana,Pirate Cove,Captain,2027-01-02",
    "Ben,Pirate Cove,Captain,2027-01-02",
    "Cy,Pirate Cove,Mate,2027-01-02",
    "Dee,Pirate Cove,Mate,2027-01-02",
    "Eli,Pirate Cove,Cook,2027-01-02",
    "Fay,Pirate Cove,Cook,2027-01-02",
    "Gus,Pirate Cove,Stowaway,2027-01-02",
    "Hal,Pirate Cove,Stowaway,2027-01-02",
  ],
  showings: [
    "2027-01-10,11:00,11:30,Pirate Cove,Captain,Ana",
    "2027-01-10,11:00,11:30,Pirate Cove,Mate,Cy",
    "2027-01-10,11:00,11:30,Pirate Cove,Cook,Fay",
    "2027-01-10,11:00,11:30,Pirate Cove,Stowaway,Gus",
    "2027-01-10,15:00,15:30,Pirate Cove,Captain,Ana",
    "2027-01-10,15:00,15:30,Pirate Cove,Mate,Cy",
    "2027-01-10,15:00,15:30,Pirate Cove,Cook,Fay",
    "2027-01-10,15:00,15:30,Pirate Cove,Stowaway,Gus",
  ],
  changes: ["C1,2027-01-10,Pirate Cove,,New sword fight"],
}

test "one call covers a restaged show, and a second makes it safe" with scenarios {
  park = Park {
    ..restaged_cove,
    slots: ["2027-01-10,08:00,09:00,Pirate Cove,,", "2027-01-10,13:00,14:00,Pirate Cove,,"],
  }

  expected = """
    Shows from 2027-01-09 to 2027-01-22, on today's clearances: 0 safe, 0 fragile, 2 not covered

    New lapses
      None

    Missed changes
      None

    Planned, but not cleared for that day
      Ana as Captain in Pirate Cove, for 2 shows from 2027-01-10 11:00
      Cy as Mate in Pirate Cove, for 2 shows from 2027-01-10 11:00
      Fay as Cook in Pirate Cove, for 2 shows from 2027-01-10 11:00
      Gus as Stowaway in Pirate Cove, for 2 shows from 2027-01-10 11:00

    Shows that can't be cast
      2027-01-10 11:00 Captain in Pirate Cove: Ana isn't cleared, Ben isn't cleared
      2027-01-10 11:00 Mate in Pirate Cove: Cy isn't cleared, Dee isn't cleared
      2027-01-10 11:00 Cook in Pirate Cove: Eli isn't cleared, Fay isn't cleared
      2027-01-10 11:00 Stowaway in Pirate Cove: Gus isn't cleared, Hal isn't cleared
      2027-01-10 15:00 Captain in Pirate Cove: Ana isn't cleared, Ben isn't cleared
      2027-01-10 15:00 Mate in Pirate Cove: Cy isn't cleared, Dee isn't cleared
      2027-01-10 15:00 Cook in Pirate Cove: Eli isn't cleared, Fay isn't cleared
      2027-01-10 15:00 Stowaway in Pirate Cove: Gus isn't cleared, Hal isn't cleared

    Fragile roles
      None

    Rehearsal calls
      2027-01-10 08:00 to 09:00 Pirate Cove: helps 2 shows
        Ana as Captain, with C1
        Cy as Mate, with C1
        Fay as Cook, with C1
        Gus as Stowaway, with C1
      2027-01-10 13:00 to 14:00 Pirate Cove: helps 1 show
        Ben as Captain, with C1
        Dee as Mate, with C1
        Eli as Cook, with C1
        Hal as Stowaway, with C1

    Suggested swaps
      None

    If that's done, and the shows go on as cast
      1 safe, 1 fragile, 0 not covered
      Captain in Pirate Cove is still at risk in 1 show
      Mate in Pirate Cove is still at risk in 1 show
      Cook in Pirate Cove is still at risk in 1 show
      Stowaway in Pirate Cove is still at risk in 1 show

    """

  expect_report(park, expected)
}

test "adding people to a booked slot is free, and someone who's away frees their role"
    with scenarios {
  park = Park {
    ..restaged_cove,
    slots: [
      "2027-01-09,18:00,19:00,Pirate Cove,Captain,Ana",
      "2027-01-09,18:00,19:00,Pirate Cove,Mate,Cy",
      "2027-01-10,13:00,14:00,Pirate Cove,,",
    ],
    away: ["Cy,2027-01-09,2027-01-09"],
  }

  expected = """
    Shows from 2027-01-09 to 2027-01-22, on today's clearances: 0 safe, 0 fragile, 2 not covered

    New lapses
      None

    Missed changes
      None

    Planned, but not cleared for that day
      Ana as Captain in Pirate Cove, for 2 shows from 2027-01-10 11:00
      Cy as Mate in Pirate Cove, for 2 shows from 2027-01-10 11:00
      Fay as Cook in Pirate Cove, for 2 shows from 2027-01-10 11:00
      Gus as Stowaway in Pirate Cove, for 2 shows from 2027-01-10 11:00

    Shows that can't be cast
      2027-01-10 11:00 Captain in Pirate Cove: Ana isn't cleared, Ben isn't cleared
      2027-01-10 11:00 Mate in Pirate Cove: Cy isn't cleared, Dee isn't cleared
      2027-01-10 11:00 Cook in Pirate Cove: Eli isn't cleared, Fay isn't cleared
      2027-01-10 11:00 Stowaway in Pirate Cove: Gus isn't cleared, Hal isn't cleared
      2027-01-10 15:00 Captain in Pirate Cove: Ana isn't cleared, Ben isn't cleared
      2027-01-10 15:00 Mate in Pirate Cove: Cy isn't cleared, Dee isn't cleared
      2027-01-10 15:00 Cook in Pirate Cove: Eli isn't cleared, Fay isn't cleared
      2027-01-10 15:00 Stowaway in Pirate Cove: Gus isn't cleared, Hal isn't cleared

    Fragile roles
      None

    Rehearsal calls
      2027-01-09 18:00 to 19:00 Pirate Cove: helps 2 shows
        Ana as Captain, with C1 (booked)
        Cy as Mate, with C1 (booked, but away)
        Dee as Mate, with C1
        Fay as Cook, with C1
        Gus as Stowaway, with C1

    Suggested swaps
      2027-01-10 11:00 Dee as Mate in Pirate Cove instead of Cy, who isn't cleared
      2027-01-10 15:00 Dee as Mate in Pirate Cove instead of Cy, who isn't cleared

    If that's done, and the shows go on as cast
      0 safe, 2 fragile, 0 not covered
      Captain in Pirate Cove is still at risk in 2 shows
      Mate in Pirate Cove is still at risk in 2 shows
      Cook in Pirate Cove is still at risk in 2 shows
      Stowaway in Pirate Cove is still at risk in 2 shows

    """

  expect_report(park, expected, "--rehearsals 0")
}

test "a call only counts for shows that start at or after its end" with scenarios {
  park = Park {
    parts: ["Ana,Pirate Cove,Captain,2026-11-22", "Fay,Ice Gala,Queen,2026-11-22"],
    showings: [
      "2027-01-09,11:00,11:30,Pirate Cove,Captain,Ana",
      "2027-01-09,15:00,15:45,Ice Gala,Queen,Fay",
    ],
    slots: ["2027-01-09,10:00,11:00,Pirate Cove,,", "2027-01-09,14:00,15:01,Ice Gala,,"],
  }

  expected = """
    Shows from 2027-01-09 to 2027-01-22, on today's clearances: 0 safe, 0 fragile, 2 not covered

    New lapses
      Ana as Captain in Pirate Cove: last renewed 2026-11-22, over 30 days ago
      Fay as Queen in Ice Gala: last renewed 2026-11-22, over 30 days ago

    Missed changes
      None

    Planned, but not cleared for that day
      Ana as Captain in Pirate Cove, for 1 show from 2027-01-09 11:00
      Fay as Queen in Ice Gala, for 1 show from 2027-01-09 15:00

    Shows that can't be cast
      2027-01-09 11:00 Captain in Pirate Cove: Ana isn't cleared
      2027-01-09 15:00 Queen in Ice Gala: Fay isn't cleared

    Fragile roles
      None

    Rehearsal calls
      2027-01-09 10:00 to 11:00 Pirate Cove: helps 1 show
        Ana as Captain

    Suggested swaps
      None

    If that's done, and the shows go on as cast
      0 safe, 1 fragile, 1 not covered
      2027-01-09 15:00 Ice Gala is still not covered, and has no slot in time
      Captain in Pirate Cove is still at risk in 1 show, and has no understudy
      Queen in Ice Gala is still at risk in 1 show, and has no understudy

    """

  expect_report(park, expected)
}

test "a call is late enough to last, and not on a day away" with scenarios {
  park = Park {
    parts: ["Fay,Ice Gala,Queen,2026-11-22"],
    showings: ["2027-01-16,15:00,15:45,Ice Gala,Queen,Fay"],
    slots: [
      "2027-01-08,08:00,09:00,Ice Gala,Queen,Fay",
      "2027-01-10,08:00,09:00,Ice Gala,,",
      "2027-01-11,08:00,09:00,Ice Gala,,",
      "2027-01-12,08:00,09:00,Ice Gala,,",
      "2027-01-13,08:00,09:00,Ice Gala,,",
    ],
    away: ["Fay,2027-01-11,2027-01-11"],
    lapse_days: 5,
  }

  expected = """
    Shows from 2027-01-09 to 2027-01-22, on today's clearances: 0 safe, 0 fragile, 1 not covered

    New lapses
      Fay as Queen in Ice Gala: last renewed 2026-11-22, over 5 days ago

    Missed changes
      None

    Planned, but not cleared for that day
      Fay as Queen in Ice Gala, for 1 show from 2027-01-16 15:00

    Shows that can't be cast
      2027-01-16 15:00 Queen in Ice Gala: Fay isn't cleared

    Fragile roles
      None

    Rehearsal calls
      2027-01-12 08:00 to 09:00 Ice Gala: helps 1 show
        Fay as Queen

    Suggested swaps
      None

    If that's done, and the shows go on as cast
      0 safe, 1 fragile, 0 not covered
      Queen in Ice Gala is still at risk in 1 show, and has no understudy

    """

  expect_report(park, expected)
}

// Ben is in the morning's Pirate Cove, and has lapsed as the understudy for Ice Gala.
const ben_between = Park {
  parts: [
    "Ana,Pirate Cove,Captain,2027-01-02",
    "Ben,Pirate Cove,Captain,2027-01-02",
    "Fay,Ice Gala,Queen,2027-01-02",
    "Ben,Ice Gala,Queen,2026-11-22",
  ],
  showings: [
    "2027-01-09,11:00,11:30,Pirate Cove,Captain,Ben",
    "2027-01-09,15:00,15:45,Ice Gala,Queen,Fay",
  ],
}

test "someone is swapped out of a show to rehearse for another" with scenarios {
  park = Park {
    ..ben_between,
    slots: ["2027-01-09,11:15,12:15,Ice Gala,,"],
    away: ["Fay,2027-01-09,2027-01-09"],
  }

  expected = """
    Shows from 2027-01-09 to 2027-01-22, on today's clearances: 1 safe, 0 fragile, 1 not covered

    New lapses
      Ben as Queen in Ice Gala: last renewed 2026-11-22, over 30 days ago

    Missed changes
      None

    Shows that can't be cast
      2027-01-09 15:00 Queen in Ice Gala: Fay is away, Ben isn't cleared

    Fragile roles
      None

    Rehearsal calls
      2027-01-09 11:15 to 12:15 Ice Gala: helps 1 show
        Ben as Queen

    Suggested swaps
      2027-01-09 11:00 Ana as Captain in Pirate Cove instead of Ben, who is in rehearsal
      2027-01-09 15:00 Ben as Queen in Ice Gala instead of Fay, who is away

    If that's done, and the shows go on as cast
      0 safe, 2 fragile, 0 not covered
      Captain in Pirate Cove is still at risk in 1 show
      Queen in Ice Gala is still at risk in 1 show

    """

  expect_report(park, expected)
}

test "a booking is dropped to save a show" with scenarios {
  park = Park {
    ..ben_between,
    slots: ["2027-01-09,11:15,12:15,Ice Gala,Queen,Ben", "2027-01-09,13:00,14:00,Ice Gala,,"],
    away: ["Ana,2027-01-09,2027-01-09"],
  }

  expected = """
    Shows from 2027-01-09 to 2027-01-22, on today's clearances: 0 safe, 2 fragile, 0 not covered

    New lapses
      Ben as Queen in Ice Gala: last renewed 2026-11-22, over 30 days ago

    Missed changes
      None

    Fragile roles
      Captain in Pirate Cove depends on Ben for 1 show from 2027-01-09 11:00
      Queen in Ice Gala depends on Fay for 1 show from 2027-01-09 15:00

    Rehearsal calls
      2027-01-09 11:15 to 12:15 Ice Gala: helps 0 shows
        Ben as Queen (drop this booking)
      2027-01-09 13:00 to 14:00 Ice Gala: helps 1 show
        Ben as Queen

    Suggested swaps
      None

    If that's done, and the shows go on as cast
      1 safe, 1 fragile, 0 not covered
      Captain in Pirate Cove is still at risk in 1 show

    """

  expect_report(park, expected)
}

test "nobody is in two calls at once" with scenarios {
  park = Park {
    ..ben_between,
    showings: [
      "2027-01-09,11:00,11:30,Pirate Cove,Captain,Ana",
      "2027-01-09,15:00,15:45,Ice Gala,Queen,Fay",
    ],
    slots: [
      "2027-01-09,09:00,10:00,Pirate Cove,,",
      "2027-01-09,08:30,09:30,Ice Gala,,",
      "2027-01-09,10:00,11:00,Ice Gala,,",
    ],
  }.rehearsed("Ben,Pirate Cove,Captain", "2026-11-22")

  expected = """
    Shows from 2027-01-09 to 2027-01-22, on today's clearances: 0 safe, 2 fragile, 0 not covered

    New lapses
      Ben as Captain in Pirate Cove: last renewed 2026-11-22, over 30 days ago
      Ben as Queen in Ice Gala: last renewed 2026-11-22, over 30 days ago

    Missed changes
      None

    Fragile roles
      Captain in Pirate Cove depends on Ana for 1 show from 2027-01-09 11:00
      Queen in Ice Gala depends on Fay for 1 show from 2027-01-09 15:00

    Rehearsal calls
      2027-01-09 09:00 to 10:00 Pirate Cove: helps 1 show
        Ben as Captain
      2027-01-09 10:00 to 11:00 Ice Gala: helps 1 show
        Ben as Queen

    Suggested swaps
      None

    If that's done, and the shows go on as cast
      2 safe, 0 fragile, 0 not covered

    """

  expect_report(park, expected)
}
