// People who are in a show that has begun.
import server/scenarios
import ../diary { section }
import ./parks { Park, expect_report, printed, with_park }

// Ana is on in last night's Cove until 00:30, and could also play Queen. `meanwhile` is the row of
// another showing.
fn ana_on_in_cove(meanwhile: Str) -> Park {
  Park {
    parts: [
      "Ana,Cove,Mate,2027-01-07",
      "Ben,Cove,Mate,2027-01-07",
      "Fay,Gala,Queen,2027-01-07",
      "Ana,Gala,Queen,2027-01-07",
    ],
    showings: ["2027-01-08,23:30,00:30,Cove,Mate,Ana", meanwhile],
  }
}

test "someone who's on stage isn't taken off it to save another show" with scenarios {
  park = Park {
    ..ana_on_in_cove("2027-01-09,00:10,01:00,Gala,Queen,Fay"),
    away: ["Fay,2027-01-09,"],
  }

  with_park(park, () => {
    expect printed("update park", "2027-01-09") == """
      Shows from 2027-01-09 to 2027-01-22, on today's clearances: 1 safe, 0 fragile, 1 not covered

      New lapses
        None

      Missed changes
        None

      Shows that can't be cast
        2027-01-09 00:10 Queen in Gala: Fay is away, Ana is needed as Mate in Cove

      Fragile roles
        None

      Suggested rehearsals
        None

      Suggested swaps
        None

      If that's done, and the shows go on as cast
        1 safe, 0 fragile, 1 not covered
        2027-01-09 00:10 Gala is still not covered
        Queen in Gala is still at risk in 1 show

      """
  })
}

test "a booking is dropped for someone who's on stage" with scenarios {
  var park = ana_on_in_cove("2027-01-09,00:05,00:20,Parade,Drummer,Hal")
  park.parts.push("Hal,Parade,Drummer,2027-01-07")
  park.slots = ["2027-01-09,00:10,01:00,Gala,Queen,Ana"]
  expected = """
    Shows from 2027-01-09 to 2027-01-22, on today's clearances: 1 safe, 1 fragile, 0 not covered

    New lapses
      None

    Missed changes
      None

    Fragile roles
      Drummer in Parade depends on Hal for 1 show from 2027-01-09 00:05

    Rehearsal calls
      2027-01-09 00:10 to 01:00 Gala: helps 0 shows
        Ana as Queen (drop this booking)

    Suggested swaps
      None

    If that's done, and the shows go on as cast
      1 safe, 1 fragile, 0 not covered
      Drummer in Parade is still at risk in 1 show, and has no understudy

    """

  expect_report(park, expected)
}

test "someone who's on stage is swapped out of another show, as needed elsewhere" with scenarios {
  with_park(ana_on_in_cove("2027-01-09,00:10,01:00,Gala,Queen,Ana"), () => {
    text = printed("update park", "2027-01-09")
    expect section(text, "Fragile roles")
      == ["Queen in Gala depends on Fay for 1 show from 2027-01-09 00:10"]
    expect section(text, "Suggested swaps")
      == ["2027-01-09 00:10 Fay as Queen in Gala instead of Ana, who is needed elsewhere"]
  })
}

test "someone who's on stage isn't due to rehearse before they come off" with scenarios {
  park = Park {
    parts: [
      "Ana,Cove,Mate,2027-01-07",
      "Fay,Gala,Queen,2027-01-07",
      "Ana,Gala,Queen,2026-01-07",
    ],
    showings: [
      "2027-01-08,23:30,00:30,Cove,Mate,Ana",
      "2027-01-09,00:10,01:00,Gala,Queen,Fay",
      "2027-01-09,00:50,01:40,Gala,Queen,Fay",
    ],
  }

  with_park(park, () => {
    expect section(printed("update park", "2027-01-09"), "Suggested rehearsals")
      == ["By 2027-01-09 00:50, Ana as Queen in Gala: helps 1 show"]
  })
}

test "someone who's planned in two shows that have begun is on stage in the earlier"
    with scenarios {
  park = Park {
    parts: [
      "Ana,Gala,Queen,2027-01-07",
      "Fay,Gala,Queen,2027-01-07",
      "Ana,Cove,Mate,2027-01-07",
      "Hal,Parade,Drummer,2027-01-07",
      "Ana,Parade,Drummer,2027-01-07",
    ],
    showings: [
      "2027-01-08,23:30,00:45,Gala,Queen,Ana",
      "2027-01-08,23:00,00:30,Cove,Mate,Ana",
      "2027-01-09,00:15,01:00,Parade,Drummer,Hal",
    ],
  }

  expected = """
    Shows from 2027-01-09 to 2027-01-22, on today's clearances: 0 safe, 3 fragile, 0 not covered

    New lapses
      None

    Missed changes
      None

    Fragile roles
      Mate in Cove depends on Ana for 1 show from 2027-01-08 23:00
      Queen in Gala depends on Fay for 1 show from 2027-01-08 23:30
      Drummer in Parade depends on Hal for 1 show from 2027-01-09 00:15

    Suggested rehearsals
      None

    Suggested swaps
      2027-01-08 23:30 Fay as Queen in Gala instead of Ana, who is needed elsewhere

    If that's done, and the shows go on as cast
      0 safe, 3 fragile, 0 not covered
      Mate in Cove is still at risk in 1 show, and has no understudy
      Queen in Gala is still at risk in 1 show
      Drummer in Parade is still at risk in 1 show

    """

  expect_report(park, expected)
}
