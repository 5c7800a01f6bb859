// Suggested rehearsals that only help together, in a park with no rehearsals.csv.
import server/scenarios
import ./parks { Park, expect_report }

// Ana has lapsed as Pirate Cove's understudy, and Ben as hers in Ice Gala, which overlaps it.
const relay_of_two = Park {
  parts: [
    "Cy,Pirate Cove,Captain,2027-01-04",
    "Ana,Pirate Cove,Captain,2026-12-01",
    "Ana,Ice Gala,Queen,2027-01-04",
    "Ben,Ice Gala,Queen,2026-12-01",
  ],
  showings: [
    "2027-01-09,11:00,11:30,Pirate Cove,Captain,Cy",
    "2027-01-09,11:15,12:00,Ice Gala,Queen,Ana",
  ],
}

test "rehearsals in two shows that only help together are suggested together" with scenarios {
  park = Park { ..relay_of_two, away: ["Cy,2027-01-09,"] }
  expected = """
    Shows from 2027-01-09 to 2027-01-22, on today's clearances: 0 safe, 1 fragile, 1 not covered

    New lapses
      Ana as Captain in Pirate Cove: last renewed 2026-12-01, over 30 days ago
      Ben as Queen in Ice Gala: last renewed 2026-12-01, over 30 days ago

    Missed changes
      None

    Shows that can't be cast
      2027-01-09 11:00 Captain in Pirate Cove: Cy is away, Ana isn't cleared

    Fragile roles
      Queen in Ice Gala depends on Ana for 1 show from 2027-01-09 11:15

    Suggested rehearsals
      By 2027-01-09 11:00, Ana as Captain in Pirate Cove: helps 1 show
      By 2027-01-09 11:15, Ben as Queen in Ice Gala: helps 1 show

    Suggested swaps
      2027-01-09 11:00 Ana as Captain in Pirate Cove instead of Cy, who is away
      2027-01-09 11:15 Ben as Queen in Ice Gala instead of Ana, who is needed elsewhere

    If that's done, and the shows go on as cast
      0 safe, 2 fragile, 0 not covered
      Captain in Pirate Cove is still at risk in 1 show
      Queen in Ice Gala is still at risk in 1 show

    """

  expect_report(park, expected)
}

test "with time for just one of two rehearsals, the show that can be is made safe" with scenarios {
  park = Park { ..relay_of_two, away: ["Cy,2027-01-09,"] }
  expected = """
    Shows from 2027-01-09 to 2027-01-22, on today's clearances: 0 safe, 1 fragile, 1 not covered

    New lapses
      Ana as Captain in Pirate Cove: last renewed 2026-12-01, over 30 days ago
      Ben as Queen in Ice Gala: last renewed 2026-12-01, over 30 days ago

    Missed changes
      None

    Shows that can't be cast
      2027-01-09 11:00 Captain in Pirate Cove: Cy is away, Ana isn't cleared

    Fragile roles
      Queen in Ice Gala depends on Ana for 1 show from 2027-01-09 11:15

    Suggested rehearsals
      By 2027-01-09 11:15, Ben as Queen in Ice Gala: helps 1 show

    Suggested swaps
      None

    If that's done, and the shows go on as cast
      1 safe, 0 fragile, 1 not covered
      2027-01-09 11:00 Pirate Cove is still not covered
      Captain in Pirate Cove is still at risk in 1 show

    """

  expect_report(park, expected, "--rehearsals 1")
}

test "saving a show comes before making its neighbor safe" with scenarios {
  park = Park {
    ..relay_of_two,
    parts: copy relay_of_two.parts
      + ["Dee,Ice Gala,Jester,2027-01-04", "Eli,Ice Gala,Jester,2026-12-01"],
    showings: copy relay_of_two.showings + ["2027-01-09,11:15,12:00,Ice Gala,Jester,Dee"],
    away: ["Cy,2027-01-09,"],
  }

  expected = """
    Shows from 2027-01-09 to 2027-01-22, on today's clearances: 0 safe, 1 fragile, 1 not covered

    New lapses
      Ana as Captain in Pirate Cove: last renewed 2026-12-01, over 30 days ago
      Ben as Queen in Ice Gala: last renewed 2026-12-01, over 30 days ago
      Eli as Jester in Ice Gala: last renewed 2026-12-01, over 30 days ago

    Missed changes
      None

    Shows that can't be cast
      2027-01-09 11:00 Captain in Pirate Cove: Cy is away, Ana isn't cleared

    Fragile roles
      Queen in Ice Gala depends on Ana for 1 show from 2027-01-09 11:15
      Jester in Ice Gala depends on Dee for 1 show from 2027-01-09 11:15

    Suggested rehearsals
      By 2027-01-09 11:00, Ana as Captain in Pirate Cove: helps 1 show
      By 2027-01-09 11:15, Ben as Queen in Ice Gala: helps 1 show

    Suggested swaps
      2027-01-09 11:00 Ana as Captain in Pirate Cove instead of Cy, who is away
      2027-01-09 11:15 Ben as Queen in Ice Gala instead of Ana, who is needed elsewhere

    If that's done, and the shows go on as cast
      0 safe, 2 fragile, 0 not covered
      Captain in Pirate Cove is still at risk in 1 show
      Queen in Ice Gala is still at risk in 1 show
      Jester in Ice Gala is still at risk in 1 show

    """

  expect_report(park, expected, "--rehearsals 2")
}

test "two rehearsals can make two fragile shows safe" with scenarios {
  expected = """
    Shows from 2027-01-09 to 2027-01-22, on today's clearances: 0 safe, 2 fragile, 0 not covered

    New lapses
      Ana as Captain in Pirate Cove: last renewed 2026-12-01, over 30 days ago
      Ben as Queen in Ice Gala: last renewed 2026-12-01, over 30 days ago

    Missed changes
      None

    Fragile roles
      Captain in Pirate Cove depends on Cy for 1 show from 2027-01-09 11:00
      Queen in Ice Gala depends on Ana for 1 show from 2027-01-09 11:15

    Suggested rehearsals
      By 2027-01-09 11:00, Ana as Captain in Pirate Cove: helps 1 show
      By 2027-01-09 11:15, Ben as Queen in Ice Gala: helps 2 shows

    Suggested swaps
      None

    If that's done, and the shows go on as cast
      2 safe, 0 fragile, 0 not covered

    """

  expect_report(relay_of_two, expected)
}

// Ben is needed in Parade too, where Dee has lapsed. Cy is away.
const relay_of_three = Park {
  parts: copy relay_of_two.parts
    + ["Ben,Parade,Drummer,2027-01-04", "Dee,Parade,Drummer,2026-12-01"],
  showings: copy relay_of_two.showings + ["2027-01-09,11:20,11:50,Parade,Drummer,Ben"],
  away: ["Cy,2027-01-09,"],
}

test "three rehearsals in three shows can save one" with scenarios {
  expected = """
    Shows from 2027-01-09 to 2027-01-22, on today's clearances: 0 safe, 2 fragile, 1 not covered

    New lapses
      Ana as Captain in Pirate Cove: last renewed 2026-12-01, over 30 days ago
      Ben as Queen in Ice Gala: last renewed 2026-12-01, over 30 days ago
      Dee as Drummer in Parade: last renewed 2026-12-01, over 30 days ago

    Missed changes
      None

    Shows that can't be cast
      2027-01-09 11:00 Captain in Pirate Cove: Cy is away, Ana isn't cleared

    Fragile roles
      Queen in Ice Gala depends on Ana for 1 show from 2027-01-09 11:15
      Drummer in Parade depends on Ben for 1 show from 2027-01-09 11:20

    Suggested rehearsals
      By 2027-01-09 11:00, Ana as Captain in Pirate Cove: helps 1 show
      By 2027-01-09 11:15, Ben as Queen in Ice Gala: helps 1 show
      By 2027-01-09 11:20, Dee as Drummer in Parade: helps 1 show

    Suggested swaps
      2027-01-09 11:00 Ana as Captain in Pirate Cove instead of Cy, who is away
      2027-01-09 11:15 Ben as Queen in Ice Gala instead of Ana, who is needed elsewhere
      2027-01-09 11:20 Dee as Drummer in Parade instead of Ben, who is needed elsewhere

    If that's done, and the shows go on as cast
      0 safe, 3 fragile, 0 not covered
      Captain in Pirate Cove is still at risk in 1 show
      Queen in Ice Gala is still at risk in 1 show
      Drummer in Parade is still at risk in 1 show

    """

  expect_report(relay_of_three, expected)
}

test "with time for two of three rehearsals, the other shows are made safe" with scenarios {
  expected = """
    Shows from 2027-01-09 to 2027-01-22, on today's clearances: 0 safe, 2 fragile, 1 not covered

    New lapses
      Ana as Captain in Pirate Cove: last renewed 2026-12-01, over 30 days ago
      Ben as Queen in Ice Gala: last renewed 2026-12-01, over 30 days ago
      Dee as Drummer in Parade: last renewed 2026-12-01, over 30 days ago

    Missed changes
      None

    Shows that can't be cast
      2027-01-09 11:00 Captain in Pirate Cove: Cy is away, Ana isn't cleared

    Fragile roles
      Queen in Ice Gala depends on Ana for 1 show from 2027-01-09 11:15
      Drummer in Parade depends on Ben for 1 show from 2027-01-09 11:20

    Suggested rehearsals
      By 2027-01-09 11:15, Ben as Queen in Ice Gala: helps 1 show
      By 2027-01-09 11:20, Dee as Drummer in Parade: helps 2 shows

    Suggested swaps
      None

    If that's done, and the shows go on as cast
      2 safe, 0 fragile, 1 not covered
      2027-01-09 11:00 Pirate Cove is still not covered
      Captain in Pirate Cove is still at risk in 1 show

    """

  expect_report(relay_of_three, expected, "--rehearsals 2")
}

test "rehearsals that save a show tomorrow are due today if they help today too" with scenarios {
  park = Park {
    parts: [
      "Cy,Pirate Cove,Captain,",
      "Ana,Pirate Cove,Captain,",
      "Ana,Ice Gala,Queen,",
      "Ben,Ice Gala,Queen,",
    ],
    showings: [
      "2027-01-09,11:00,11:30,Pirate Cove,Captain,Cy",
      "2027-01-09,11:15,12:00,Ice Gala,Queen,Ana",
      "2027-01-10,11:00,11:30,Pirate Cove,Captain,Cy",
      "2027-01-10,11:15,12:00,Ice Gala,Queen,Ana",
    ],
    away: ["Cy,2027-01-10,2027-01-10"],
    changes: ["C1,2027-01-03,Pirate Cove,Captain,Enter by the rope ladder"],
    log: [
      "1,2027-01-04,rehearsal,completed,Cy,Pirate Cove,Captain,all",
      "2,2027-01-01,rehearsal,completed,Ana,Pirate Cove,Captain,",
      "3,2027-01-04,rehearsal,completed,Ana,Ice Gala,Queen,all",
      "4,2026-12-01,rehearsal,completed,Ben,Ice Gala,Queen,",
    ],
  }

  expected = """
    Shows from 2027-01-09 to 2027-01-22, on today's clearances: 0 safe, 3 fragile, 1 not covered

    New lapses
      Ana as Captain in Pirate Cove: missed C1
      Ben as Queen in Ice Gala: last renewed 2026-12-01, over 30 days ago

    Missed changes
      Ana as Captain in Pirate Cove: C1 of 2027-01-03, Enter by the rope ladder

    Shows that can't be cast
      2027-01-10 11:00 Captain in Pirate Cove: Cy is away, Ana isn't cleared

    Fragile roles
      Queen in Ice Gala depends on Ana for 2 shows from 2027-01-09 11:15
      Captain in Pirate Cove depends on Cy for 1 show from 2027-01-09 11:00

    Suggested rehearsals
      By 2027-01-09 11:00, Ana as Captain in Pirate Cove, with C1: helps 2 shows
      By 2027-01-09 11:15, Ben as Queen in Ice Gala: helps 3 shows

    Suggested swaps
      2027-01-10 11:00 Ana as Captain in Pirate Cove instead of Cy, who is away
      2027-01-10 11:15 Ben as Queen in Ice Gala instead of Ana, who is needed elsewhere

    If that's done, and the shows go on as cast
      2 safe, 2 fragile, 0 not covered
      Captain in Pirate Cove is still at risk in 1 show
      Queen in Ice Gala is still at risk in 1 show

    """

  expect_report(park, expected)
}

test "two rehearsals in one show can save it with a person whom its neighbor can spare"
    with scenarios {
  park = Park {
    parts: [
      "Cy,Pirate Cove,Captain,2027-01-04",
      "Ana,Pirate Cove,Captain,2026-12-01",
      "Ana,Pirate Cove,Mate,2027-01-04",
      "Ben,Pirate Cove,Mate,2026-12-01",
      "Ben,Ice Gala,Queen,2027-01-04",
      "Dee,Ice Gala,Queen,2027-01-04",
    ],
    showings: [
      "2027-01-09,11:00,11:30,Pirate Cove,Captain,Cy",
      "2027-01-09,11:00,11:30,Pirate Cove,Mate,Ana",
      "2027-01-09,11:15,12:00,Ice Gala,Queen,Ben",
    ],
    away: ["Cy,2027-01-09,"],
  }

  expected = """
    Shows from 2027-01-09 to 2027-01-22, on today's clearances: 1 safe, 0 fragile, 1 not covered

    New lapses
      Ana as Captain in Pirate Cove: last renewed 2026-12-01, over 30 days ago
      Ben as Mate in Pirate Cove: last renewed 2026-12-01, over 30 days ago

    Missed changes
      None

    Shows that can't be cast
      2027-01-09 11:00 Captain in Pirate Cove: Cy is away, Ana isn't cleared

    Fragile roles
      Mate in Pirate Cove depends on Ana for 1 show from 2027-01-09 11:00

    Suggested rehearsals
      By 2027-01-09 11:00, Ana as Captain in Pirate Cove: helps 1 show
      By 2027-01-09 11:00, Ben as Mate in Pirate Cove: helps 1 show

    Suggested swaps
      2027-01-09 11:00 Ana as Captain in Pirate Cove instead of Cy, who is away
      2027-01-09 11:00 Ben as Mate in Pirate Cove instead of Ana, who is needed elsewhere
      2027-01-09 11:15 Dee as Queen in Ice Gala instead of Ben, who is needed elsewhere

    If that's done, and the shows go on as cast
      0 safe, 2 fragile, 0 not covered
      Captain in Pirate Cove is still at risk in 1 show
      Mate in Pirate Cove is still at risk in 1 show
      Queen in Ice Gala is still at risk in 1 show

    """

  expect_report(park, expected)
}
