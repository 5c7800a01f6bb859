// One show's report, from `update --show`.
import server/scenarios { read_file, run_command }
import ./parks { Park, outcome, printed, refused, with_example, with_park, write_rows }

test "--show cuts the report down to one show, whose name ignores case and extra spaces"
    with scenarios {
  with_example(() => {
    expect printed("update park --show 'Pirate Cove'", "2027-01-07") == """
      Pirate Cove from 2027-01-07 to 2027-01-20, on today's clearances: 0 safe, 2 fragile, 2 not covered

      New lapses
        Cy as Mate in Pirate Cove: missed C1
        Eli as Stowaway in Pirate Cove: last renewed 2026-12-01, over 30 days ago; went on uncleared 2027-01-04

      Went on uncleared
        Eli as Stowaway in Pirate Cove, for 1 show from 2027-01-04

      Missed changes
        Cy as Mate in Pirate Cove: C1 of 2027-01-02, Enter by the rope ladder

      Shows that can't be cast
        2027-01-16 11:00 Stowaway in Pirate Cove: Dee is away, Eli isn't cleared
        2027-01-17 11:00 Stowaway in Pirate Cove: Dee is away, Eli isn't cleared

      Fragile roles
        Captain in Pirate Cove depends on Ana for 4 shows from 2027-01-09 11:00
        Mate in Pirate Cove depends on Ben for 4 shows from 2027-01-09 11:00
        Stowaway in Pirate Cove depends on Dee for 2 shows from 2027-01-09 11:00

      Suggested rehearsals
        By 2027-01-09 11:00, Cy as Mate in Pirate Cove, with C1: helps 4 shows
        By 2027-01-09 11:00, Eli as Stowaway in Pirate Cove: helps 4 shows

      Suggested swaps
        2027-01-09 11:00 Ben as Captain in Pirate Cove instead of Ana, to keep Ben cleared
        2027-01-09 11:00 Cy as Mate in Pirate Cove instead of Ben, who is needed elsewhere
        2027-01-16 11:00 Eli as Stowaway in Pirate Cove instead of Dee, who is away
        2027-01-17 11:00 Eli as Stowaway in Pirate Cove instead of Dee, who is away

      """

    expect printed("update park --show ' ice  GALA'", "2027-01-08") == """
      Ice Gala from 2027-01-08 to 2027-01-21, on today's clearances: 2 safe, 2 fragile, 0 not covered

      New lapses
        None

      Missed changes
        None

      Planned, but not cleared for that day
        Hal as Jester in Ice Gala, for 2 shows from 2027-01-16 15:00

      Fragile roles
        Queen in Ice Gala depends on Fay for 2 shows from 2027-01-16 15:00
        Jester in Ice Gala depends on Eli for 2 shows from 2027-01-16 15:00

      Suggested rehearsals
        By 2027-01-16 15:00, Hal as Jester in Ice Gala, with C2: helps 2 shows

      Suggested swaps
        2027-01-09 15:00 Gus as Queen in Ice Gala instead of Fay, to keep Gus cleared

      """
  })
}

test "--show refuses a name that isn't a show's, and saves nothing" with scenarios {
  with_example(() => {
    expect run_command("--today 2027-01-08 update park --show Pirate")
      == refused(2, "--show: roles.csv has no show called Pirate")
    expect run_command("--today 2027-01-08 update park --show ''").exit_code == 2
    expect read_file("park/memory.json") is none
  })
}

test "--show is in the help, and status doesn't take it" with scenarios {
  with_example(() => {
    expect printed(each("--help", "update --help")).contains("--show NAME")
    expect run_command("status park --show 'Ice Gala'")
      == refused(2, "unknown option --show (see --help)")
  })
}

test "one show's report keeps its own lines, even those that name another show" with scenarios {
  park = Park {
    parts: [
      "Cy,Cove,Captain,2027-01-02",
      "Ana,Cove,Captain,2027-01-02",
      "Ana,Cove Parade,Drummer,2027-01-02",
      "Ben,Cove,Captain,",
    ],
    showings: [
      "2027-01-10,11:00,11:30,Cove,Captain,Cy",
      "2027-01-10,11:15,12:00,Cove Parade,Drummer,Ana",
    ],
    away: ["Cy,2027-01-10,"],
  }

  with_park(park, () => {
    expect printed("update park --show Cove", "2027-01-09") == """
      Cove from 2027-01-09 to 2027-01-22, on today's clearances: 0 safe, 0 fragile, 1 not covered

      New lapses
        None

      Missed changes
        None

      Shows that can't be cast
        2027-01-10 11:00 Captain in Cove: Cy is away, Ana is needed as Drummer in Cove Parade, Ben isn't cleared

      Fragile roles
        None

      Suggested rehearsals
        By 2027-01-10 11:00, Ben as Captain in Cove: helps 1 show

      Suggested swaps
        2027-01-10 11:00 Ben as Captain in Cove instead of Cy, who is away

      """
  })
}

test "a sheet says so if the plan cancels its show" with scenarios {
  park = Park {
    parts: [
      "Ana,Cove,Mate,2026-01-07",
      "Ana,Gala,Queen,2027-01-07",
    ],
    showings: [
      "2027-01-09,11:00,12:00,Gala,Queen,Ana",
      "2027-01-10,11:00,12:00,Cove,Mate,Ana",
      "2027-01-11,11:00,12:00,Cove,Mate,Ana",
    ],
    slots: ["2027-01-09,11:00,12:00,Cove,,"],
  }

  with_park(park, () => {
    expect printed("update park --show Gala", "2027-01-08") == """
      Gala from 2027-01-08 to 2027-01-21, on today's clearances: 0 safe, 1 fragile, 0 not covered

      New lapses
        None

      Missed changes
        None

      Fragile roles
        Queen in Gala depends on Ana for 1 show from 2027-01-09 11:00

      Rehearsal calls
        None

      Suggested swaps
        None

      If that's done, and the shows go on as cast
        2027-01-09 11:00 Gala is still not covered, and has no slot in time

      """

    expect not printed("update park --show Cove", "2027-01-08").contains(outcome)
  })
}

// Three shows, of which two could each use a call on 2027-01-10.
const three_shows = Park {
  parts: [
    "Ana,Pirate Cove,Captain,2027-01-02",
    "Fay,Ice Gala,Queen,2027-01-02",
    "Hal,Night Parade,Drummer,2027-01-03",
    "Ben,Pirate Cove,Captain,",
    "Gus,Ice Gala,Queen,",
  ],
  showings: [
    "2027-01-11,11:00,11:30,Pirate Cove,Captain,Ana",
    "2027-01-11,15:00,15:30,Ice Gala,Queen,Fay",
  ],
  slots: ["2027-01-10,08:00,09:00,Pirate Cove,,", "2027-01-10,09:00,10:00,Ice Gala,,"],
  changes: ["C1,2027-01-11,Ice Gala,,New finale"],
}

test "with --show, the calls are still the whole park's, and every show's rows are remembered"
    with scenarios {
  with_park(three_shows, () => {
    expect printed("update park --rehearsals 1 --show 'Pirate Cove'", "2027-01-09") == """
      Pirate Cove from 2027-01-09 to 2027-01-22, on today's clearances: 0 safe, 1 fragile, 0 not covered

      New lapses
        None

      Missed changes
        None

      Fragile roles
        Captain in Pirate Cove depends on Ana for 1 show from 2027-01-11 11:00

      Rehearsal calls
        None

      Suggested swaps
        None

      """

    write_rows("log.csv")
    write_rows("changes.csv")
    expect printed("update park --rehearsals 2 --days 3 --show 'Ice Gala'", "2027-01-09") == """
      Ice Gala from 2027-01-09 to 2027-01-11, on today's clearances: 0 safe, 0 fragile, 1 not covered

      New lapses
        None

      Missed changes
        None

      Planned, but not cleared for that day
        Fay as Queen in Ice Gala, for 1 show from 2027-01-11 15:00

      Shows that can't be cast
        2027-01-11 15:00 Queen in Ice Gala: Fay isn't cleared, Gus isn't cleared

      Fragile roles
        None

      Rehearsal calls
        2027-01-10 09:00 to 10:00 Ice Gala: helps 1 show
          Fay as Queen, with C1

      Suggested swaps
        None

      """
  })
}

test "with --show, every show's corrections are listed, and its mistakes refused" with scenarios {
  with_park(three_shows, () => {
    _ = printed("update park --show 'Pirate Cove'", "2027-01-09")
    write_rows("log.csv", "1,2027-01-04,rehearsal,completed,Ana,Pirate Cove,Captain,")
    expect printed("update park --amend --show 'Night Parade'", "2027-01-09") == """
      Night Parade from 2027-01-09 to 2027-01-22, on today's clearances: 0 safe, 0 fragile, 0 not covered

      Corrections
        Entry 1 is now as log.csv has it

      New lapses
        None

      Missed changes
        None

      Fragile roles
        None

      Rehearsal calls
        None

      Suggested swaps
        None

      """

    saved = read_file("park/memory.json")
    write_rows("log.csv", "4,2027-01-05,rehearsal,completed,Zed,Ice Gala,Queen,")
    expect run_command("--today 2027-01-09 update park --show 'Pirate Cove'")
      == refused(1, "log.csv, line 2: performers.csv has nobody called Zed")
    expect read_file("park/memory.json") == saved
  })
}
