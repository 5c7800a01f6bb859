// Shows and slots that are tested for overlapping the first day's start, or the last day's end.
import server/scenarios { run_command }
import ../diary { section }
import ./parks {
  Park, add_rows, expect_report, printed, refused, with_example, with_park, write_rows,
}

// Eli is the only Stowaway and the only Jester who can go on around the midnight before 2027-01-17.
fn add_midnight_shows(gala_starts: Str) {
  add_rows("log.csv", "18,2027-01-07,rehearsal,completed,Eli,Pirate Cove,Stowaway,")
  write_rows(
    "schedule.csv",
    """
      2027-01-16,23:30,00:30,Pirate Cove,Stowaway,Eli
      2027-01-17,{gala_starts},01:00,Ice Gala,Queen,Fay
      """,
  )
}

test "someone who's still on in last night's show can't cover one after midnight" with scenarios {
  with_example(() => {
    add_midnight_shows(gala_starts: "00:15")
    text = printed("update park", each("2027-01-16", "2027-01-17"))
    expect section(text, "Shows that can't be cast") == [
      "2027-01-17 00:15 Jester in Ice Gala: Hal isn't cleared, Eli is needed as Stowaway in Pirate Cove",
    ]
  })
}

test "last night's show is left out if it overlaps none, or has been put on again" with scenarios {
  with_example(() => {
    is_played_since = each(false, true)
    add_midnight_shows(gala_starts: if is_played_since { "00:15" } else { "00:30" })
    if is_played_since {
      add_rows("log.csv", "19,2027-01-17,performance,completed,Eli,Pirate Cove,Stowaway,")
    }

    text = printed("update park", "2027-01-17")
    expect text.lines()[0].ends_with(": 0 safe, 1 fragile, 0 not covered")
    expect not text.contains("23:30")
  })
}

test "nobody is in a call while they're in last night's show, even if it isn't counted"
    with scenarios {
  park = Park {
    parts: ["Gus,Pirate Cove,Mate,2027-01-04", "Gus,Ice Gala,Queen,2026-11-22"],
    showings: [
      "2027-01-08,23:30,00:30,Pirate Cove,Mate,Gus",
      "2027-01-09,15:00,15:45,Ice Gala,Queen,Gus",
    ],
    slots: ["2027-01-09,00:15,01:00,Ice Gala,Queen,Gus", "2027-01-09,00:30,01:30,Ice Gala,,"],
  }

  with_park(park, () => {
    expect section(printed("update park", "2027-01-09"), "Rehearsal calls") == [
      "2027-01-09 00:15 to 01:00 Ice Gala: helps 0 shows",
      "Gus as Queen (drop this booking)",
      "2027-01-09 00:30 to 01:30 Ice Gala: helps 1 show",
      "Gus as Queen",
    ]
  })
}

// Cy is away for a Cove that runs past the end of 2027-01-08. Ana and Ben could both stand in, and
// Ana is Gala's only Queen.
fn late_cove(later_showings: [Text]) -> Park {
  parts: List<Text> = ["Ana,Cove,Mate", "Ben,Cove,Mate", "Cy,Cove,Mate", "Ana,Gala,Queen"]
  Park {
    parts: parts.map(part => "{part},2027-01-07"),
    showings: copy later_showings + ["2027-01-08,23:30,00:30,Cove,Mate,Cy"],
    away: ["Cy,2027-01-08,"],
  }
}

test "a show after the last day is tested if it overlaps one that is" with scenarios {
  later: List<Text> = [
    "2027-01-09,00:00,01:00,Gala,Queen,Ana", "2027-01-09,01:00,02:00,Cove,Mate,Cy",
  ]
  with_park(late_cove(later), () => {
    expect printed("update park --days 1", "2027-01-08") == """
      Shows from 2027-01-08 to 2027-01-08, on today's clearances: 0 safe, 2 fragile, 0 not covered

      New lapses
        None

      Missed changes
        None

      Fragile roles
        Mate in Cove depends on Ben for 1 show from 2027-01-08 23:30
        Queen in Gala depends on Ana for 1 show from 2027-01-09 00:00

      Suggested rehearsals
        None

      Suggested swaps
        2027-01-08 23:30 Ben as Mate in Cove instead of Cy, who is away

      If that's done, and the shows go on as cast
        0 safe, 2 fragile, 0 not covered
        Mate in Cove is still at risk in 1 show
        Queen in Gala is still at risk in 1 show, and has no understudy

      """
  })
}

test "so is a slot after the last day" with scenarios {
  with_park(late_cove([]), () => {
    write_rows("rehearsals.csv", "2027-01-09,00:00,01:00,Gala,Queen,Ana")
    expect printed("update park --days 1", "2027-01-08") == """
      Shows from 2027-01-08 to 2027-01-08, on today's clearances: 1 safe, 0 fragile, 0 not covered

      New lapses
        None

      Missed changes
        None

      Fragile roles
        None

      Rehearsal calls
        2027-01-09 00:00 to 01:00 Gala: helps 0 shows
          Ana as Queen (booked)

      Suggested swaps
        2027-01-08 23:30 Ben as Mate in Cove instead of Cy, who is away

      If that's done, and the shows go on as cast
        0 safe, 1 fragile, 0 not covered
        Mate in Cove is still at risk in 1 show

      """
  })
}

test "a show after the last day may be linked through a slot, and its mistakes are then refused"
    with scenarios {
  later: List<Text> = ["2027-01-09,00:50,02:00,Gala,Queen,Zed", "2027-01-09,soon,,Revue,,"]
  with_park(late_cove(later), () => {
    write_rows("rehearsals.csv", "2027-01-09,00:20,00:50,Gala,,")
    _ = printed("update park --days 1", "2027-01-08")

    write_rows("rehearsals.csv", "2027-01-09,00:20,00:51,Gala,,")
    expect run_command("--today 2027-01-08 update park --days 1")
      == refused(1, "schedule.csv, line 2: performers.csv has nobody called Zed")
  })
}

test "a rehearsal teaches the changes for a show that's tested after the last day" with scenarios {
  with_park(late_cove(["2027-01-09,00:00,01:00,Gala,Queen,Ana"]), () => {
    add_rows("changes.csv", "C1,2027-01-09,Gala,Queen,New crown")
    expect section(printed("update park --days 1", "2027-01-08"), "Suggested rehearsals")
      == ["By 2027-01-09 00:00, Ana as Queen in Gala, with C1: helps 1 show"]
  })
}

test "a show that's linked through a slot is counted, and the one that starts as it ends isn't"
    with scenarios {
  park = Park {
    parts: [
      "Ana,Cove,Mate,2027-01-07",
      "Ben,Cove,Mate,2027-01-07",
      "Fay,Gala,Queen,2027-01-07",
      "Gus,Gala,Queen,2027-01-07",
    ],
    showings: [
      "2027-01-08,23:00,00:10,Cove,Mate,Ana",
      "2027-01-09,00:40,01:30,Gala,Queen,Fay",
      "2027-01-09,01:30,02:20,Gala,Queen,Fay",
    ],
    slots: ["2027-01-09,00:00,00:45,Gala,Queen,Gus"],
  }

  expected = """
    Shows from 2027-01-08 to 2027-01-08, on today's clearances: 2 safe, 0 fragile, 0 not covered

    New lapses
      None

    Missed changes
      None

    Fragile roles
      None

    Rehearsal calls
      2027-01-09 00:00 to 00:45 Gala: helps 0 shows
        Gus as Queen (booked)

    Suggested swaps
      None

    If that's done, and the shows go on as cast
      1 safe, 1 fragile, 0 not covered
      Queen in Gala is still at risk in 1 show

    """

  expect_report(park, expected, "--days 1", today: "2027-01-08")
}
