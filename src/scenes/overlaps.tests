// Which of some overlapping shows go on, and who is cast in them.
import server/scenarios
import ../diary { section }
import ./parks { Park, add_rows, expect_report, printed, with_example }

test "someone can't cover two shows that overlap" with scenarios {
  with_example(() => {
    add_rows("log.csv", "18,2027-01-07,rehearsal,completed,Eli,Pirate Cove,Stowaway,")
    add_rows("schedule.csv", "2027-01-16,15:30,16:00,Pirate Cove,,")
    expect section(printed("update park"), "Shows that can't be cast") == [
      "2027-01-16 15:30 Stowaway in Pirate Cove: Dee is away, Eli is needed as Jester in Ice Gala",
    ]
  })
}

// Ben is Pirate Cove's only Mate, and understudies in Ice Gala, which overlaps it.
const ben_in_both = Park {
  parts: [
    "Ana,Pirate Cove,Captain,2027-01-04",
    "Ben,Pirate Cove,Mate,2027-01-04",
    "Cy,Ice Gala,Jester,2027-01-04",
    "Ben,Ice Gala,Jester,2027-01-04",
  ],
  showings: [
    "2027-01-09,11:00,11:30,Pirate Cove,Captain,Ana",
    "2027-01-09,11:00,11:30,Pirate Cove,Mate,Ben",
    "2027-01-09,11:15,12:00,Ice Gala,Jester,Cy",
  ],
}

test "a lost show's people can save a show that overlaps it" with scenarios {
  park = Park { ..ben_in_both, away: ["Ana,2027-01-09,", "Cy,2027-01-09,"] }
  expected = """
    Shows from 2027-01-09 to 2027-01-22, on today's clearances: 0 safe, 1 fragile, 1 not covered

    New lapses
      None

    Missed changes
      None

    Shows that can't be cast
      2027-01-09 11:00 Captain in Pirate Cove: Ana is away
      2027-01-09 11:00 Mate in Pirate Cove: Ben is needed as Jester in Ice Gala

    Fragile roles
      Jester in Ice Gala depends on Ben for 1 show from 2027-01-09 11:15

    Suggested rehearsals
      None

    Suggested swaps
      2027-01-09 11:15 Ben as Jester in Ice Gala instead of Cy, who is away

    If that's done, and the shows go on as cast
      0 safe, 1 fragile, 1 not covered
      2027-01-09 11:00 Pirate Cove is still not covered
      Captain in Pirate Cove is still at risk in 1 show, and has no understudy
      Mate in Pirate Cove is still at risk in 1 show, and has no understudy
      Jester in Ice Gala is still at risk in 1 show

    """

  expect_report(park, expected)
}

test "a lost show doesn't make its neighbor fragile" with scenarios {
  park = Park { ..ben_in_both, away: ["Ana,2027-01-09,"] }
  expected = """
    Shows from 2027-01-09 to 2027-01-22, on today's clearances: 1 safe, 0 fragile, 1 not covered

    New lapses
      None

    Missed changes
      None

    Shows that can't be cast
      2027-01-09 11:00 Captain in Pirate Cove: Ana is away

    Fragile roles
      Mate in Pirate Cove depends on Ben for 1 show from 2027-01-09 11:00

    Suggested rehearsals
      None

    Suggested swaps
      None

    If that's done, and the shows go on as cast
      1 safe, 0 fragile, 1 not covered
      2027-01-09 11:00 Pirate Cove is still not covered
      Captain in Pirate Cove is still at risk in 1 show, and has no understudy
      Mate in Pirate Cove is still at risk in 1 show, and has no understudy

    """

  expect_report(park, expected)
}

test "nobody leaves a planned role for a lost show" with scenarios {
  park = Park {
    ..ben_in_both,
    showings: [
      "2027-01-09,11:00,11:30,Pirate Cove,Captain,Ana",
      "2027-01-09,11:15,12:00,Ice Gala,Jester,Ben",
    ],
    away: ["Ana,2027-01-09,"],
  }

  expected = """
    Shows from 2027-01-09 to 2027-01-22, on today's clearances: 1 safe, 0 fragile, 1 not covered

    New lapses
      None

    Missed changes
      None

    Shows that can't be cast
      2027-01-09 11:00 Captain in Pirate Cove: Ana is away
      2027-01-09 11:00 Mate in Pirate Cove: Ben is needed as Jester in Ice Gala

    Fragile roles
      None

    Suggested rehearsals
      None

    Suggested swaps
      None

    If that's done, and the shows go on as cast
      1 safe, 0 fragile, 1 not covered
      2027-01-09 11:00 Pirate Cove is still not covered
      Captain in Pirate Cove is still at risk in 1 show, and has no understudy
      Mate in Pirate Cove is still at risk in 1 show, and has no understudy

    """

  expect_report(park, expected)
}

test "of two shows that compete, the one that's covered as planned goes on" with scenarios {
  park = Park {
    ..ben_in_both,
    showings: [
      "2027-01-09,11:00,11:30,Pirate Cove,Captain,Ana",
      "2027-01-09,11:15,12:00,Ice Gala,Jester,Ben",
    ],
    away: ["Cy,2027-01-09,"],
  }

  expected = """
    Shows from 2027-01-09 to 2027-01-22, on today's clearances: 0 safe, 1 fragile, 1 not covered

    New lapses
      None

    Missed changes
      None

    Shows that can't be cast
      2027-01-09 11:00 Mate in Pirate Cove: Ben is needed as Jester in Ice Gala

    Fragile roles
      Captain in Pirate Cove depends on Ana for 1 show from 2027-01-09 11:00
      Jester in Ice Gala depends on Ben for 1 show from 2027-01-09 11:15

    Suggested rehearsals
      None

    Suggested swaps
      None

    If that's done, and the shows go on as cast
      0 safe, 1 fragile, 1 not covered
      2027-01-09 11:00 Pirate Cove is still not covered
      Captain in Pirate Cove is still at risk in 1 show, and has no understudy
      Mate in Pirate Cove is still at risk in 1 show, and has no understudy
      Jester in Ice Gala is still at risk in 1 show

    """

  expect_report(park, expected)
}

test "freed people save the show that starts first" with scenarios {
  park = Park {
    ..ben_in_both,
    parts: copy ben_in_both.parts
      + ["Dee,Parade,Drummer,2027-01-04", "Ben,Parade,Drummer,2027-01-04"],
    showings: copy ben_in_both.showings + ["2027-01-09,11:10,11:40,Parade,Drummer,Dee"],
    away: ["Ana,2027-01-09,", "Cy,2027-01-09,", "Dee,2027-01-09,"],
  }

  expected = """
    Shows from 2027-01-09 to 2027-01-22, on today's clearances: 0 safe, 1 fragile, 2 not covered

    New lapses
      None

    Missed changes
      None

    Shows that can't be cast
      2027-01-09 11:00 Captain in Pirate Cove: Ana is away
      2027-01-09 11:00 Mate in Pirate Cove: Ben is needed as Drummer in Parade
      2027-01-09 11:15 Jester in Ice Gala: Cy is away, Ben is needed as Drummer in Parade

    Fragile roles
      Drummer in Parade depends on Ben for 1 show from 2027-01-09 11:10

    Suggested rehearsals
      None

    Suggested swaps
      2027-01-09 11:10 Ben as Drummer in Parade instead of Dee, who is away

    If that's done, and the shows go on as cast
      0 safe, 1 fragile, 2 not covered
      2027-01-09 11:00 Pirate Cove is still not covered
      2027-01-09 11:15 Ice Gala is still not covered
      Captain in Pirate Cove is still at risk in 1 show, and has no understudy
      Mate in Pirate Cove is still at risk in 1 show, and has no understudy
      Drummer in Parade is still at risk in 1 show
      Jester in Ice Gala is still at risk in 1 show

    """

  expect_report(park, expected)
}

test "of two shows that each hold what the other needs, the first goes on" with scenarios {
  park = Park {
    parts: [
      "Ana,Pirate Cove,Captain,2027-01-04",
      "Dee,Pirate Cove,Mate,2027-01-04",
      "Ben,Pirate Cove,Mate,2027-01-04",
      "Fay,Ice Gala,Queen,2027-01-04",
      "Ana,Ice Gala,Queen,2027-01-04",
      "Ben,Ice Gala,Jester,2027-01-04",
    ],
    showings: [
      "2027-01-09,11:00,11:30,Pirate Cove,Captain,Ana",
      "2027-01-09,11:00,11:30,Pirate Cove,Mate,Dee",
      "2027-01-09,11:15,12:00,Ice Gala,Queen,Fay",
      "2027-01-09,11:15,12:00,Ice Gala,Jester,Ben",
    ],
    away: ["Dee,2027-01-09,", "Fay,2027-01-09,"],
  }

  expected = """
    Shows from 2027-01-09 to 2027-01-22, on today's clearances: 0 safe, 1 fragile, 1 not covered

    New lapses
      None

    Missed changes
      None

    Shows that can't be cast
      2027-01-09 11:15 Queen in Ice Gala: Fay is away, Ana is needed as Captain in Pirate Cove
      2027-01-09 11:15 Jester in Ice Gala: Ben is needed as Mate in Pirate Cove

    Fragile roles
      Captain in Pirate Cove depends on Ana for 1 show from 2027-01-09 11:00
      Mate in Pirate Cove depends on Ben for 1 show from 2027-01-09 11:00

    Suggested rehearsals
      None

    Suggested swaps
      2027-01-09 11:00 Ben as Mate in Pirate Cove instead of Dee, who is away

    If that's done, and the shows go on as cast
      0 safe, 1 fragile, 1 not covered
      2027-01-09 11:15 Ice Gala is still not covered
      Captain in Pirate Cove is still at risk in 1 show, and has no understudy
      Mate in Pirate Cove is still at risk in 1 show
      Queen in Ice Gala is still at risk in 1 show
      Jester in Ice Gala is still at risk in 1 show, and has no understudy

    """

  expect_report(park, expected)
}

test "a show that a rehearsal saves needs its people again" with scenarios {
  park = Park {
    ..ben_in_both,
    parts: copy ben_in_both.parts + ["Dee,Ice Gala,Jester,2026-12-01"],
    away: ["Cy,2027-01-09,"],
  }.rehearsed("Ana,Pirate Cove,Captain", "2026-12-01")

  expected = """
    Shows from 2027-01-09 to 2027-01-22, on today's clearances: 0 safe, 1 fragile, 1 not covered

    New lapses
      Ana as Captain in Pirate Cove: last renewed 2026-12-01, over 30 days ago
      Dee as Jester in Ice Gala: last renewed 2026-12-01, over 30 days ago

    Missed changes
      None

    Planned, but not cleared for that day
      Ana as Captain in Pirate Cove, for 1 show from 2027-01-09 11:00

    Shows that can't be cast
      2027-01-09 11:00 Captain in Pirate Cove: Ana isn't cleared
      2027-01-09 11:00 Mate in Pirate Cove: Ben is needed as Jester in Ice Gala

    Fragile roles
      Jester in Ice Gala depends on Ben for 1 show from 2027-01-09 11:15

    Suggested rehearsals
      By 2027-01-09 11:00, Ana as Captain in Pirate Cove: helps 1 show
      By 2027-01-09 11:15, Dee as Jester in Ice Gala: helps 1 show

    Suggested swaps
      2027-01-09 11:15 Dee as Jester in Ice Gala instead of Cy, who is away

    If that's done, and the shows go on as cast
      0 safe, 2 fragile, 0 not covered
      Captain in Pirate Cove is still at risk in 1 show, and has no understudy
      Mate in Pirate Cove is still at risk in 1 show, and has no understudy
      Jester in Ice Gala is still at risk in 1 show

    """

  expect_report(park, expected)
}

// Pirate Cove has no Captain, and Parade and two Ice Galas all need Ben.
const ben_in_three = Park {
  parts: [
    "Ana,Pirate Cove,Captain,2027-01-02",
    "Ben,Pirate Cove,Mate,2027-01-02",
    "Ben,Ice Gala,Jester,2027-01-02",
    "Dee,Parade,Drummer,2027-01-02",
    "Ben,Parade,Drummer,2027-01-02",
  ],
  showings: [
    "2027-01-09,10:50,11:50,Pirate Cove,Captain,Ana",
    "2027-01-09,10:50,11:50,Pirate Cove,Mate,Ben",
    "2027-01-09,11:00,12:00,Parade,Drummer,Dee",
    "2027-01-09,11:15,11:35,Ice Gala,Jester,Ben",
    "2027-01-09,11:45,12:05,Ice Gala,Jester,Ben",
  ],
  away: ["Ana,2027-01-09,", "Dee,2027-01-09,"],
}

test "a show that can't be cast even alone has no say in which others go on" with scenarios {
  expected = """
    Shows from 2027-01-09 to 2027-01-22, on today's clearances: 0 safe, 2 fragile, 2 not covered

    New lapses
      None

    Missed changes
      None

    Shows that can't be cast
      2027-01-09 10:50 Captain in Pirate Cove: Ana is away
      2027-01-09 10:50 Mate in Pirate Cove: Ben is needed as Jester in Ice Gala
      2027-01-09 11:00 Drummer in Parade: Dee is away, Ben is needed as Jester in Ice Gala

    Fragile roles
      Jester in Ice Gala depends on Ben for 2 shows from 2027-01-09 11:15

    Suggested rehearsals
      None

    Suggested swaps
      None

    If that's done, and the shows go on as cast
      0 safe, 2 fragile, 2 not covered
      2027-01-09 10:50 Pirate Cove is still not covered
      2027-01-09 11:00 Parade is still not covered
      Captain in Pirate Cove is still at risk in 1 show, and has no understudy
      Mate in Pirate Cove is still at risk in 1 show, and has no understudy
      Drummer in Parade is still at risk in 1 show
      Jester in Ice Gala is still at risk in 2 shows, and has no understudy

    """

  expect_report(ben_in_three, expected)
}

test "someone is said to be needed in a covered show, sooner than in a lost one" with scenarios {
  park = Park {
    ..ben_in_three,
    showings: [
      "2027-01-09,10:50,11:10,Pirate Cove,Captain,Ana",
      "2027-01-09,10:50,11:10,Pirate Cove,Mate,Ben",
      "2027-01-09,11:00,12:00,Parade,Drummer,Dee",
      "2027-01-09,11:15,11:35,Ice Gala,Jester,Ben",
      "2027-01-09,11:45,12:05,Ice Gala,Jester,Ben",
    ],
  }

  expected = """
    Shows from 2027-01-09 to 2027-01-22, on today's clearances: 0 safe, 2 fragile, 2 not covered

    New lapses
      None

    Missed changes
      None

    Shows that can't be cast
      2027-01-09 10:50 Captain in Pirate Cove: Ana is away
      2027-01-09 11:00 Drummer in Parade: Dee is away, Ben is needed as Jester in Ice Gala

    Fragile roles
      Jester in Ice Gala depends on Ben for 2 shows from 2027-01-09 11:15
      Mate in Pirate Cove depends on Ben for 1 show from 2027-01-09 10:50

    Suggested rehearsals
      None

    Suggested swaps
      None

    If that's done, and the shows go on as cast
      0 safe, 2 fragile, 2 not covered
      2027-01-09 10:50 Pirate Cove is still not covered
      2027-01-09 11:00 Parade is still not covered
      Captain in Pirate Cove is still at risk in 1 show, and has no understudy
      Mate in Pirate Cove is still at risk in 1 show, and has no understudy
      Drummer in Parade is still at risk in 1 show
      Jester in Ice Gala is still at risk in 2 shows, and has no understudy

    """

  expect_report(park, expected)
}

// Three shows, each of which overlaps the next, and whose Queen is away.
const staggered = Park {
  parts: [
    "Ana,Pirate Cove,Captain,2027-01-02",
    "Ben,Pirate Cove,Captain,2027-01-02",
    "Dee,Ice Gala,Queen,2027-01-02",
    "Ana,Ice Gala,Queen,2027-01-02",
    "Ben,Ice Gala,Queen,2027-01-02",
    "Ben,Ice Gala,Jester,2027-01-02",
    "Cy,Ice Gala,Jester,2027-01-02",
    "Cy,Parade,Drummer,2027-01-02",
    "Ana,Parade,Drummer,2027-01-02",
  ],
  showings: [
    "2027-01-09,10:00,10:30,Pirate Cove,Captain,Ana",
    "2027-01-09,10:20,10:50,Ice Gala,Queen,Dee",
    "2027-01-09,10:20,10:50,Ice Gala,Jester,Ben",
    "2027-01-09,10:40,11:10,Parade,Drummer,Cy",
  ],
  away: ["Dee,2027-01-09,"],
}

test "staggered shows all go on if there's a cast for them" with scenarios {
  expected = """
    Shows from 2027-01-09 to 2027-01-22, on today's clearances: 0 safe, 3 fragile, 0 not covered

    New lapses
      None

    Missed changes
      None

    Fragile roles
      Captain in Pirate Cove depends on Ana for 1 show from 2027-01-09 10:00
      Queen in Ice Gala depends on Ben for 1 show from 2027-01-09 10:20
      Jester in Ice Gala depends on Cy for 1 show from 2027-01-09 10:20
      Drummer in Parade depends on Ana for 1 show from 2027-01-09 10:40

    Suggested rehearsals
      None

    Suggested swaps
      2027-01-09 10:20 Ben as Queen in Ice Gala instead of Dee, who is away
      2027-01-09 10:20 Cy as Jester in Ice Gala instead of Ben, who is needed elsewhere
      2027-01-09 10:40 Ana as Drummer in Parade instead of Cy, who is needed elsewhere

    If that's done, and the shows go on as cast
      0 safe, 3 fragile, 0 not covered
      Captain in Pirate Cove is still at risk in 1 show
      Queen in Ice Gala is still at risk in 1 show
      Jester in Ice Gala is still at risk in 1 show
      Drummer in Parade is still at risk in 1 show

    """

  expect_report(staggered, expected)
}

test "a rehearsal is suggested if it lets staggered shows all be cast" with scenarios {
  park = staggered.rehearsed("Ben,Ice Gala,Queen", "2026-12-01")
  expected = """
    Shows from 2027-01-09 to 2027-01-22, on today's clearances: 2 safe, 0 fragile, 1 not covered

    New lapses
      Ben as Queen in Ice Gala: last renewed 2026-12-01, over 30 days ago

    Missed changes
      None

    Shows that can't be cast
      2027-01-09 10:20 Queen in Ice Gala: Dee is away, Ana is needed as Captain in Pirate Cove, Ben isn't cleared

    Fragile roles
      Jester in Ice Gala depends on Ben for 1 show from 2027-01-09 10:20

    Suggested rehearsals
      By 2027-01-09 10:20, Ben as Queen in Ice Gala: helps 1 show

    Suggested swaps
      2027-01-09 10:20 Ben as Queen in Ice Gala instead of Dee, who is away
      2027-01-09 10:20 Cy as Jester in Ice Gala instead of Ben, who is needed elsewhere
      2027-01-09 10:40 Ana as Drummer in Parade instead of Cy, who is needed elsewhere

    If that's done, and the shows go on as cast
      0 safe, 3 fragile, 0 not covered
      Captain in Pirate Cove is still at risk in 1 show
      Queen in Ice Gala is still at risk in 1 show
      Jester in Ice Gala is still at risk in 1 show
      Drummer in Parade is still at risk in 1 show

    """

  expect_report(park, expected)
}

test "staggered shows are safe if they can be cast without anyone, whatever else is on"
    with scenarios {
  park = Park {
    parts: [
      "Ana,Pirate Cove,Captain,2027-01-02",
      "Ben,Pirate Cove,Captain,2027-01-02",
      "Ben,Ice Gala,Queen,2027-01-02",
      "Ana,Ice Gala,Queen,2027-01-02",
      "Cy,Ice Gala,Queen,2027-01-02",
      "Cy,Parade,Drummer,2027-01-02",
      "Ben,Parade,Drummer,2027-01-02",
      "Ana,Parade,Drummer,2027-01-02",
      "Ben,Magic Hour,Wizard,2027-01-02",
      "Cy,Magic Hour,Wizard,2027-01-02",
      "Hal,Puppet Tales,Narrator,2027-01-02",
      "Ivy,Puppet Tales,Narrator,2027-01-02",
      "Fay,Stunt Show,Rider,2027-01-02",
      "Gus,Stunt Show,Rider,2027-01-02",
    ],
    showings: [
      "2027-01-09,10:00,10:30,Pirate Cove,Captain,Ana",
      "2027-01-09,10:20,10:50,Ice Gala,Queen,Ben",
      "2027-01-09,10:40,11:10,Parade,Drummer,Cy",
      "2027-01-09,10:50,11:20,Magic Hour,Wizard,Ben",
      "2027-01-09,11:15,11:45,Puppet Tales,Narrator,Hal",
      "2027-01-09,11:40,12:10,Stunt Show,Rider,Fay",
      "2027-01-09,12:00,12:30,Puppet Tales,Narrator,Hal",
    ],
  }

  expected = """
    Shows from 2027-01-09 to 2027-01-22, on today's clearances: 7 safe, 0 fragile, 0 not covered

    New lapses
      None

    Missed changes
      None

    Fragile roles
      None

    Suggested rehearsals
      None

    Suggested swaps
      None

    If that's done, and the shows go on as cast
      7 safe, 0 fragile, 0 not covered

    """

  expect_report(park, expected)
}
