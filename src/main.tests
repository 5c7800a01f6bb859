// These tests run the real main on a simulated machine.
import random
import server/scenarios { read_file, remove_file, run_command, write_file }
import ./diary { Diary, Logged, Noted, Who, section }
import ./scenes/parks {
  Park, add_rows, expect_report, outcome, printed, refused, with_example, with_park, write_rows,
}

test "status says who is ready for what" with scenarios {
  with_example(() => {
    expect printed("status park") == """
      Show         Role      Performer  Last played  On 2027-01-07
      Pirate Cove  Captain   Ana        2027-01-03   cleared through 2027-02-02
      Pirate Cove  Captain   Ben        never        cleared through 2027-01-11
      Pirate Cove  Mate      Ben        2027-01-03   cleared through 2027-02-02
      Pirate Cove  Mate      Cy         never        not cleared: missed C1
      Pirate Cove  Stowaway  Dee        2027-01-03   cleared through 2027-02-02
      Pirate Cove  Stowaway  Eli        2027-01-04   not cleared: last renewed 2026-12-01, over 30 days ago; went on uncleared 2027-01-04
      Ice Gala     Queen     Fay        2027-01-04   cleared through 2027-01-25
      Ice Gala     Queen     Gus        never        cleared through 2027-01-11
      Ice Gala     Jester    Hal        2027-01-04   cleared through 2027-01-14; has to learn C2
      Ice Gala     Jester    Eli        never        cleared through 2027-01-20

      """
  })
}

test "a change with no role is for the whole show, unless it's withdrawn" with scenarios {
  with_example(() => {
    add_rows("changes.csv", "C3,2027-01-06,Ice Gala,,New music,\nC4,2027-01-06,Ice Gala,,Fog,yes")
    expect printed("status park").count("missed C3\n") == 4

    add_rows("log.csv", "18,2027-01-07,rehearsal,completed,Hal,Ice Gala,Jester,all C2")
    expect printed("status park").contains("2027-01-04   cleared through 2027-01-28\n")
  })
}

test "a mistake in a file exits with 1, and a missing file with 2" with scenarios {
  with_example(() => {
    remove_file("park/away.csv")
    add_rows("log.csv", "18,2027-01-05,rehearsal,completed,Anna,Pirate Cove,Captain,")
    expect run_command("--today 2027-01-07 status park")
      == refused(1, "log.csv, line 19: performers.csv has nobody called Anna")

    remove_file("park/changes.csv")
    expect run_command("--today 2027-01-07 status park")
      == refused(2, "\"park/changes.csv\": no such file or folder")
  })
}

test "a lapse is new on the day that it's first reported, and a missed change stays"
    with scenarios {
  with_example(() => {
    first = printed("update park")
    expect section(first, "New lapses") == [
      "Cy as Mate in Pirate Cove: missed C1",
      "Eli as Stowaway in Pirate Cove: last renewed 2026-12-01, over 30 days ago; went on uncleared 2027-01-04",
    ]
    expect printed("update park") == first

    write_rows("log.csv")
    write_rows("changes.csv")
    second = printed("update park", "2027-01-08")
    expect section(second, "New lapses") == ["None"]
    expect section(second, "Missed changes")
      == ["Cy as Mate in Pirate Cove: C1 of 2027-01-02, Enter by the rope ladder"]

    add_rows("log.csv", "18,2027-01-09,rehearsal,completed,Cy,Pirate Cove,Mate,C1")
    expect section(printed("update park", "2027-01-09"), "Missed changes") == ["None"]
  })
}

test "someone who's cleared and lapses again between two runs is reported again" with scenarios {
  with_example(() => {
    _ = printed("update park")
    add_rows("log.csv", "18,2027-01-08,rehearsal,completed,Eli,Pirate Cove,Stowaway,")
    expect section(printed("update park", "2027-03-01"), "New lapses")
        .filter(it => it.contains("Eli as Stow"))
      == ["Eli as Stowaway in Pirate Cove: last renewed 2027-01-08, over 30 days ago"]
  })
}

test "a rehearsal that's entered late makes the performances after it count" with scenarios {
  with_example(() => {
    _ = printed("update park")
    write_rows("log.csv", "18,2026-12-20,rehearsal,completed,Eli,Pirate Cove,Stowaway,")
    expect printed("status park").contains("Eli        2027-01-04   cleared through 2027-02-03")
  })
}

test "a correction needs --amend, and is listed" with scenarios {
  with_example(() => {
    _ = printed("update park")
    saved = read_file("park/memory.json")
    write_rows("log.csv", "10,2027-01-02,rehearsal,stopped,Ben,Pirate Cove,Mate,C1")
    expect run_command("--today 2027-01-08 update park").exit_code == 1
    expect read_file("park/memory.json") == saved

    amended = printed("update park --amend", "2027-01-08")
    expect section(amended, "Corrections") == ["Entry 10 is now as log.csv has it"]
    expect section(amended, "New lapses")
      == ["Ben as Mate in Pirate Cove: never rehearsed; went on uncleared 2027-01-03"]
  })
}

test "an old copy of the log doesn't bring back a rehearsal that was canceled" with scenarios {
  with_example(() => {
    row = "10,2027-01-02,rehearsal,completed,Ben,Pirate Cove,Mate,C1"
    _ = printed("update park")
    write_rows("log.csv", row.replace("completed", each("canceled", "stopped")))
    _ = printed("update park --amend")
    saved = read_file("park/memory.json")

    write_rows("log.csv", row)
    result = run_command("--today 2027-01-07 update park")
    expect result.exit_code == 1 and result.stderr.contains("id 10 is remembered with other")
    expect read_file("park/memory.json") == saved
    expect section(printed("update park --amend"), "Corrections")
      == ["Entry 10 is now as log.csv has it"]
  })
}

test "a damaged memory is left as it is" with scenarios {
  with_example(() => {
    damaged = each("", `{}`)
    write_file("park/memory.json", damaged)
    result = run_command("--today 2027-01-07 update park")
    expect result.exit_code == 2 and result.stderr.contains("memory.json is damaged")
    expect read_file("park/memory.json") == damaged
  })
}

test "nothing is saved if the report can't be written" with scenarios {
  with_example(() => {
    process = scenarios.start_command("--today 2027-01-07 update park")
    process.close_output()
    expect process.wait_for_exit(1m) == 2
    expect read_file("park/memory.json") is none
  })
}

test "whatever fails, the memory is the old one or the new one" with scenarios {
  with_example(() => {
    _ = printed("update park")
    add_rows("log.csv", "18,2027-01-08,rehearsal,completed,Cy,Pirate Cove,Mate,C1")
    scenarios.check_all_or_nothing("--today 2027-01-12 update park")
  })
}

table Concurrent | arguments: Str {
  update         | "--today 2027-01-07 update park"
  later_update   | "--today 2027-01-12 update park"
  one_show       | "--today 2027-01-12 update park --show 'Ice Gala'"
  status         | "--today 2027-01-07 status park"
}

test "two commands at once act as if one ran after the other" (
  first: Concurrent,
  second: Concurrent,
) with scenarios {
  with_example(() => scenarios.check_concurrent(first.arguments, second.arguments))
}

test "the report lists shows that can't be cast, and fragile roles" with scenarios {
  with_example(() => {
    text = printed("update park")
    expect text.lines()[0]
      == "Shows from 2027-01-07 to 2027-01-20, on today's clearances: 2 safe, 4 fragile, 2 not covered"
    expect section(text, "Shows that can't be cast") == [
      "2027-01-16 11:00 Stowaway in Pirate Cove: Dee is away, Eli isn't cleared",
      "2027-01-17 11:00 Stowaway in Pirate Cove: Dee is away, Eli isn't cleared",
    ]

    // Ben is cleared for Captain at first, but nobody could take over from him as Mate.
    expect section(text, "Fragile roles") == [
      "Captain in Pirate Cove depends on Ana for 4 shows from 2027-01-09 11:00",
      "Mate in Pirate Cove depends on Ben for 4 shows from 2027-01-09 11:00",
      "Stowaway in Pirate Cove depends on Dee for 2 shows from 2027-01-09 11:00",
      "Queen in Ice Gala depends on Fay for 2 shows from 2027-01-16 15:00",
      "Jester in Ice Gala depends on Eli for 2 shows from 2027-01-16 15:00",
    ]
  })
}

test "--days sets how far ahead it looks" with scenarios {
  with_example(() => {
    expect printed("update park --days 2").contains(": 0 safe, 0 fragile, 0 not covered\n")
    expect printed("update park --days 3").contains(": 1 safe, 1 fragile, 0 not covered\n")
    expect run_command("--today 2027-01-07 update park --days 9223372036854775807")
      == refused(2, "--days goes past the year 9999")
  })
}

test "someone can't cover two shows that overlap" with scenarios {
  with_example(() => {
    add_rows("log.csv", "18,2027-01-07,rehearsal,completed,Eli,Pirate Cove,Stowaway,")
    add_rows("schedule.csv", "2027-01-16,15:30,16:00,Pirate Cove,,")
    expect section(printed("update park"), "Shows that can't be cast") == [
      "2027-01-16 15:30 Stowaway in Pirate Cove: Dee is away, Eli is needed as Jester in Ice Gala",
    ]
  })
}

// Eli is the only Stowaway and the only Jester who can go on around the midnight before 2027-01-17.
fn add_midnight_shows(gala_starts: Str) {
  add_rows("log.csv", "18,2027-01-07,rehearsal,completed,Eli,Pirate Cove,Stowaway,")
  write_rows(
    "schedule.csv",
    """
      2027-01-16,23:30,00:30,Pirate Cove,Stowaway,Eli
      2027-01-17,{gala_starts},01:00,Ice Gala,Queen,Fay
      """,
  )
}

test "someone who's still on in last night's show can't cover one after midnight" with scenarios {
  with_example(() => {
    add_midnight_shows(gala_starts: "00:15")
    text = printed("update park", each("2027-01-16", "2027-01-17"))
    expect section(text, "Shows that can't be cast") == [
      "2027-01-17 00:15 Jester in Ice Gala: Hal isn't cleared, Eli is needed as Stowaway in Pirate Cove",
    ]
  })
}

test "last night's show is left out if it overlaps none, or has been put on again" with scenarios {
  with_example(() => {
    is_played_since = each(false, true)
    add_midnight_shows(gala_starts: if is_played_since { "00:15" } else { "00:30" })
    if is_played_since {
      add_rows("log.csv", "19,2027-01-17,performance,completed,Eli,Pirate Cove,Stowaway,")
    }

    text = printed("update park", "2027-01-17")
    expect text.lines()[0].ends_with(": 0 safe, 1 fragile, 0 not covered")
    expect not text.contains("23:30")
  })
}

test "--rehearsals limits the suggestions, and what's left over is listed" with scenarios {
  with_example(() => {
    text = printed("update park --rehearsals 1")
    expect section(text, "Suggested rehearsals")
      == ["By 2027-01-09 11:00, Eli as Stowaway in Pirate Cove: helps 4 shows"]
    expect section(text, outcome).has("Mate in Pirate Cove is still at risk in 4 shows")
  })
}

test "suggestions clear nobody" with scenarios {
  with_example(() => {
    before = printed("status park")
    expect printed("update park").contains("Cy as Mate in Pirate Cove, with C1: helps 4 shows")
    expect printed("status park") == before
  })
}

test "a role that no rehearsal can help is pointed out" with scenarios {
  with_example(() => {
    add_rows("roles.csv", "Ice Gala,Yeti,30")
    text = printed("update park")
    expect section(text, "Shows that can't be cast")
      .has("2027-01-09 15:00 Yeti in Ice Gala: nobody is listed for it")
    expect section(text, outcome)
      .has("Yeti in Ice Gala is still at risk in 4 shows, and has no understudy")
  })
}

test "the example's suggestions" with scenarios {
  with_example(() => {
    text = printed("update park")
    expect section(text, "Suggested rehearsals") == [
      "By 2027-01-09 11:00, Cy as Mate in Pirate Cove, with C1: helps 4 shows",
      "By 2027-01-09 11:00, Eli as Stowaway in Pirate Cove: helps 4 shows",
      "By 2027-01-16 15:00, Hal as Jester in Ice Gala, with C2: helps 2 shows",
    ]
    expect section(text, "Suggested swaps") == [
      "2027-01-09 11:00 Ben as Captain in Pirate Cove instead of Ana, to keep Ben cleared",
      "2027-01-09 11:00 Cy as Mate in Pirate Cove instead of Ben, who is needed elsewhere",
      "2027-01-09 15:00 Gus as Queen in Ice Gala instead of Fay, to keep Gus cleared",
      "2027-01-16 11:00 Eli as Stowaway in Pirate Cove instead of Dee, who is away",
      "2027-01-17 11:00 Eli as Stowaway in Pirate Cove instead of Dee, who is away",
    ]
    expect section(text, outcome)
      == ["6 safe, 2 fragile, 0 not covered", "Stowaway in Pirate Cove is still at risk in 2 shows"]
  })
}

test "someone who's planned without clearance is named, though the show is covered" with scenarios {
  with_example(() => {
    expect section(printed("update park"), "Planned, but not cleared for that day")
      == ["Hal as Jester in Ice Gala, for 2 shows from 2027-01-16 15:00"]
    expect section(printed("update park --rehearsals 0"), "Suggested swaps")
      .has("2027-01-16 15:00 Eli as Jester in Ice Gala instead of Hal, who isn't cleared")
  })
}

test "after a run with a date far ahead, lapses don't stay new for years" with scenarios {
  with_example(() => {
    _ = printed("update park", "2072-01-07")
    expect section(printed("update park"), "New lapses").size == 2
    expect section(printed("update park", "2027-01-08"), "New lapses") == ["None"]
  })
}

test "a lapse is new if the one that was reported has turned out not to be one" with scenarios {
  with_example(() => {
    add_rows("changes.csv", "C3,2027-01-06,Ice Gala,Queen,Fog,no")
    expect section(printed("update park"), "New lapses").has("Gus as Queen in Ice Gala: missed C3")

    // Without C3, Gus was cleared through 2027-01-11.
    write_file(
      "park/changes.csv",
      "id,date,show,role,note,withdrawn\nC3,2027-01-06,Ice Gala,Queen,Fog,yes",
    )
    expect section(printed("update park --amend", "2027-01-12"), "New lapses")
      .has("Gus as Queen in Ice Gala: last renewed 2026-12-21, over 21 days ago")
    expect section(printed("update park", "2027-01-13"), "New lapses") == ["None"]
  })
}

// Each of the others differs from the first in just one way, so that a mix-up would show.
const season_parts = [
  Who { person: 0, show: 0, role: 0 },
  Who { person: 1, show: 0, role: 0 },
  Who { person: 0, show: 0, role: 1 },
  Who { person: 0, show: 1, role: 0 },
]

// Adds or corrects a row, perhaps days late, or changes the roles' limit.
fn write_up(edit book: Diary, edit rng: random.Rng, today: Int) {
  who = season_parts[rng.below(season_parts.size)]
  day = today - rng.below(4)
  match rng.below(12) {
    0 | 1 => {
      role: Int? = if rng.chance(0.5) { who.role } else { none }
      book.notes.push(Noted { day: day + rng.below(4), show: who.show, role })
    }
    2 => if not book.notes.is_empty() { book.notes[rng.below(book.notes.size)].is_withdrawn = true }
    3 => if not book.log.is_empty() {
      edit row = book.log[rng.below(book.log.size)]
      row.is_completed = not row.is_completed
    }
    4 => book.lapse_days = rng.between(1, 6)
    5..=7 => book.log.push(Logged { day, who, is_rehearsal: false, is_completed: rng.chance(0.8) })
    else => {
      var changes: List<Text> = if rng.chance(0.4) { ["all"] } else { [] }
      for id, note in book.notes {
        if note.show == who.show and (note.role else who.role) == who.role and rng.chance(0.4) {
          changes.push("C{id}")
        }
      }

      book.log.push(Logged { day, who, is_rehearsal: true, changes, is_completed: rng.chance(0.8) })
    }
  }
}

// What the stage manager has been told of a lapse that still stands.
data Told { day: Int, last_session_cleared: Int? }

// Which of the `shown` parts have lapses that are news today.
fn news(book: Diary, edit told: Map<Who, Told>, today: Int, shown: [Who]) -> List<Text> {
  for who in season_parts {
    now = book.standing(who, today)
    if not now.has_started or now.cleared_days.has(today) {
      _ = told.swap_remove(who)
      continue
    }

    is_known = told.get(who) is some(before)
      and before.last_session_cleared == now.last_session_cleared
      and now.cleared_days.all(day => day < before.day)
    if is_known { continue }
    if shown.has(who) {
      told[who] = Told { day: today, last_session_cleared: now.last_session_cleared }
    } else {
      _ = told.swap_remove(who)
    }
  }

  shown.filter(who => told.get(who)?.day == today).map(who => who.title())
}

fn missed_lines(book: Diary, today: Int, shown: [Who]) -> List<Text> {
  shown.flat_map(who => {
    now = book.standing(who, today)
    if now.has_started { now.missed.map(id => "{who.title()}: {id}") } else { [] }
  })
}

// The lines for the uncleared performances that are news today. `told` has the day on which each
// row of the log first was.
fn uncleared_lines(book: Diary, edit told: Map<Int, Int>, today: Int, shown: [Who]) -> List<Text> {
  var lines = List<Text>()
  for who in shown {
    var days = List<Int>()
    for id, row in book.log {
      if row.who != who or row.is_rehearsal or not row.is_completed { continue }
      if not book.is_cleared(who, row.day) and told.get_or_insert(id, today) == today {
        days.push(row.day)
      }
    }

    first = days.min() else continue
    lines.push("{who.title()}, for {days.size.with_noun("show", "shows")} from {diary.date(first)}")
  }

  lines
}

// The lines of a section, each as far as `end`.
fn listed(text: Str, heading: Str, end: Str) -> List<Text> {
  section(text, heading).filter(line => line != "None").map(line => copy line.cut_text(end).0)
}

// If it `has_sheets`, most of the runs are for just one show.
fn expect_season(seed: Int, has_sheets: Bool) {
  scenarios.run(main, autostart: false, () => {
    var rng = random.new(seed), book = Diary { lapse_days: 3 }, today = 0
    var told = Map<Who, Told>(), told_uncleared = Map<Int, Int>(), remembered = Map<Text, Text>()
    write_file("park/schedule.csv", "date,start,end,show,role,performer")
    for _ in 0..20 {
      today += [0, 1, 1, 2, 5][rng.below(5)]
      for _ in 0..rng.below(5) { write_up(edit book, edit rng, today) }

      // A row that has been taken in may be left in its file, or cleared out.
      files = book.files(season_parts)
      for (name, text) in files {
        known = (remembered.get(name) else "").lines()
        rows =
          text.lines().filter(it => it.starts_with("id,") or not known.has(it) or rng.chance(0.3))
        write_file("park/{name}", rows.join("\n"))
      }

      if rng.chance(0.2) {
        process = scenarios.start_command("--today {diary.date(today)} update park --amend")
        process.close_output()
        expect process.wait_for_exit(1m) == 2
        continue
      }

      show: Int? = if has_sheets and rng.chance(0.8) { rng.below(2) } else { none }
      shown = season_parts.filter(who => (show else who.show) == who.show)
      option = if show is some(number) { "--show S{number}" } else { "" }
      text = printed("update park --amend {option}", "{diary.date(today)}")
      expect listed(text, "New lapses", ":") == news(book, edit told, today, shown)
      expect section(text, "Went on uncleared")
        == uncleared_lines(book, edit told_uncleared, today, shown)
      expect listed(text, "Missed changes", " of ").sorted()
        == missed_lines(book, today, shown).sorted()
      remembered = Map.of_pairs(files.filter(((_, rows)) => rows.starts_with("id,")))
    }
  })
}

test "over a season of runs, some of which fail, each warning is news on just one day" (seed: Int)
    with scenarios {
  expect_season(seed, has_sheets: false)
}

test "with --show too, each warning is news on the first day that a report takes in its show" (
  seed: Int,
) with scenarios {
  expect_season(seed, has_sheets: true)
}

// Ben is Pirate Cove's only Mate, and understudies in Ice Gala, which overlaps it.
const ben_in_both = Park {
  parts: [
    "Ana,Pirate Cove,Captain,2027-01-04",
    "Ben,Pirate Cove,Mate,2027-01-04",
    "Cy,Ice Gala,Jester,2027-01-04",
    "Ben,Ice Gala,Jester,2027-01-04",
  ],
  showings: [
    "2027-01-09,11:00,11:30,Pirate Cove,Captain,Ana",
    "2027-01-09,11:00,11:30,Pirate Cove,Mate,Ben",
    "2027-01-09,11:15,12:00,Ice Gala,Jester,Cy",
  ],
}

test "a lost show's people can save a show that overlaps it" with scenarios {
  park = Park { ..ben_in_both, away: ["Ana,2027-01-09,", "Cy,2027-01-09,"] }
  expected = """
    Shows from 2027-01-09 to 2027-01-22, on today's clearances: 0 safe, 1 fragile, 1 not covered

    New lapses
      None

    Missed changes
      None

    Shows that can't be cast
      2027-01-09 11:00 Captain in Pirate Cove: Ana is away
      2027-01-09 11:00 Mate in Pirate Cove: Ben is needed as Jester in Ice Gala

    Fragile roles
      Jester in Ice Gala depends on Ben for 1 show from 2027-01-09 11:15

    Suggested rehearsals
      None

    Suggested swaps
      2027-01-09 11:15 Ben as Jester in Ice Gala instead of Cy, who is away

    If that's done, and the shows go on as cast
      0 safe, 1 fragile, 1 not covered
      2027-01-09 11:00 Pirate Cove is still not covered
      Captain in Pirate Cove is still at risk in 1 show, and has no understudy
      Mate in Pirate Cove is still at risk in 1 show, and has no understudy
      Jester in Ice Gala is still at risk in 1 show

    """

  expect_report(park, expected)
}

test "a lost show doesn't make its neighbor fragile" with scenarios {
  park = Park { ..ben_in_both, away: ["Ana,2027-01-09,"] }
  expected = """
    Shows from 2027-01-09 to 2027-01-22, on today's clearances: 1 safe, 0 fragile, 1 not covered

    New lapses
      None

    Missed changes
      None

    Shows that can't be cast
      2027-01-09 11:00 Captain in Pirate Cove: Ana is away

    Fragile roles
      Mate in Pirate Cove depends on Ben for 1 show from 2027-01-09 11:00

    Suggested rehearsals
      None

    Suggested swaps
      None

    If that's done, and the shows go on as cast
      1 safe, 0 fragile, 1 not covered
      2027-01-09 11:00 Pirate Cove is still not covered
      Captain in Pirate Cove is still at risk in 1 show, and has no understudy
      Mate in Pirate Cove is still at risk in 1 show, and has no understudy

    """

  expect_report(park, expected)
}

test "nobody leaves a planned role for a lost show" with scenarios {
  park = Park {
    ..ben_in_both,
    showings: [
      "2027-01-09,11:00,11:30,Pirate Cove,Captain,Ana",
      "2027-01-09,11:15,12:00,Ice Gala,Jester,Ben",
    ],
    away: ["Ana,2027-01-09,"],
  }

  expected = """
    Shows from 2027-01-09 to 2027-01-22, on today's clearances: 1 safe, 0 fragile, 1 not covered

    New lapses
      None

    Missed changes
      None

    Shows that can't be cast
      2027-01-09 11:00 Captain in Pirate Cove: Ana is away
      2027-01-09 11:00 Mate in Pirate Cove: Ben is needed as Jester in Ice Gala

    Fragile roles
      None

    Suggested rehearsals
      None

    Suggested swaps
      None

    If that's done, and the shows go on as cast
      1 safe, 0 fragile, 1 not covered
      2027-01-09 11:00 Pirate Cove is still not covered
      Captain in Pirate Cove is still at risk in 1 show, and has no understudy
      Mate in Pirate Cove is still at risk in 1 show, and has no understudy

    """

  expect_report(park, expected)
}

test "of two shows that compete, the one that's covered as planned goes on" with scenarios {
  park = Park {
    ..ben_in_both,
    showings: [
      "2027-01-09,11:00,11:30,Pirate Cove,Captain,Ana",
      "2027-01-09,11:15,12:00,Ice Gala,Jester,Ben",
    ],
    away: ["Cy,2027-01-09,"],
  }

  expected = """
    Shows from 2027-01-09 to 2027-01-22, on today's clearances: 0 safe, 1 fragile, 1 not covered

    New lapses
      None

    Missed changes
      None

    Shows that can't be cast
      2027-01-09 11:00 Mate in Pirate Cove: Ben is needed as Jester in Ice Gala

    Fragile roles
      Captain in Pirate Cove depends on Ana for 1 show from 2027-01-09 11:00
      Jester in Ice Gala depends on Ben for 1 show from 2027-01-09 11:15

    Suggested rehearsals
      None

    Suggested swaps
      None

    If that's done, and the shows go on as cast
      0 safe, 1 fragile, 1 not covered
      2027-01-09 11:00 Pirate Cove is still not covered
      Captain in Pirate Cove is still at risk in 1 show, and has no understudy
      Mate in Pirate Cove is still at risk in 1 show, and has no understudy
      Jester in Ice Gala is still at risk in 1 show

    """

  expect_report(park, expected)
}

test "freed people save the show that starts first" with scenarios {
  park = Park {
    ..ben_in_both,
    parts: copy ben_in_both.parts
      + ["Dee,Parade,Drummer,2027-01-04", "Ben,Parade,Drummer,2027-01-04"],
    showings: copy ben_in_both.showings + ["2027-01-09,11:10,11:40,Parade,Drummer,Dee"],
    away: ["Ana,2027-01-09,", "Cy,2027-01-09,", "Dee,2027-01-09,"],
  }

  expected = """
    Shows from 2027-01-09 to 2027-01-22, on today's clearances: 0 safe, 1 fragile, 2 not covered

    New lapses
      None

    Missed changes
      None

    Shows that can't be cast
      2027-01-09 11:00 Captain in Pirate Cove: Ana is away
      2027-01-09 11:00 Mate in Pirate Cove: Ben is needed as Drummer in Parade
      2027-01-09 11:15 Jester in Ice Gala: Cy is away, Ben is needed as Drummer in Parade

    Fragile roles
      Drummer in Parade depends on Ben for 1 show from 2027-01-09 11:10

    Suggested rehearsals
      None

    Suggested swaps
      2027-01-09 11:10 Ben as Drummer in Parade instead of Dee, who is away

    If that's done, and the shows go on as cast
      0 safe, 1 fragile, 2 not covered
      2027-01-09 11:00 Pirate Cove is still not covered
      2027-01-09 11:15 Ice Gala is still not covered
      Captain in Pirate Cove is still at risk in 1 show, and has no understudy
      Mate in Pirate Cove is still at risk in 1 show, and has no understudy
      Drummer in Parade is still at risk in 1 show
      Jester in Ice Gala is still at risk in 1 show

    """

  expect_report(park, expected)
}

test "of two shows that each hold what the other needs, the first goes on" with scenarios {
  park = Park {
    parts: [
      "Ana,Pirate Cove,Captain,2027-01-04",
      "Dee,Pirate Cove,Mate,2027-01-04",
      "Ben,Pirate Cove,Mate,2027-01-04",
      "Fay,Ice Gala,Queen,2027-01-04",
      "Ana,Ice Gala,Queen,2027-01-04",
      "Ben,Ice Gala,Jester,2027-01-04",
    ],
    showings: [
      "2027-01-09,11:00,11:30,Pirate Cove,Captain,Ana",
      "2027-01-09,11:00,11:30,Pirate Cove,Mate,Dee",
      "2027-01-09,11:15,12:00,Ice Gala,Queen,Fay",
      "2027-01-09,11:15,12:00,Ice Gala,Jester,Ben",
    ],
    away: ["Dee,2027-01-09,", "Fay,2027-01-09,"],
  }

  expected = """
    Shows from 2027-01-09 to 2027-01-22, on today's clearances: 0 safe, 1 fragile, 1 not covered

    New lapses
      None

    Missed changes
      None

    Shows that can't be cast
      2027-01-09 11:15 Queen in Ice Gala: Fay is away, Ana is needed as Captain in Pirate Cove
      2027-01-09 11:15 Jester in Ice Gala: Ben is needed as Mate in Pirate Cove

    Fragile roles
      Captain in Pirate Cove depends on Ana for 1 show from 2027-01-09 11:00
      Mate in Pirate Cove depends on Ben for 1 show from 2027-01-09 11:00

    Suggested rehearsals
      None

    Suggested swaps
      2027-01-09 11:00 Ben as Mate in Pirate Cove instead of Dee, who is away

    If that's done, and the shows go on as cast
      0 safe, 1 fragile, 1 not covered
      2027-01-09 11:15 Ice Gala is still not covered
      Captain in Pirate Cove is still at risk in 1 show, and has no understudy
      Mate in Pirate Cove is still at risk in 1 show
      Queen in Ice Gala is still at risk in 1 show
      Jester in Ice Gala is still at risk in 1 show, and has no understudy

    """

  expect_report(park, expected)
}

test "a show that a rehearsal saves needs its people again" with scenarios {
  park = Park {
    ..ben_in_both,
    parts: copy ben_in_both.parts + ["Dee,Ice Gala,Jester,2026-12-01"],
    away: ["Cy,2027-01-09,"],
  }.rehearsed("Ana,Pirate Cove,Captain", "2026-12-01")

  expected = """
    Shows from 2027-01-09 to 2027-01-22, on today's clearances: 0 safe, 1 fragile, 1 not covered

    New lapses
      Ana as Captain in Pirate Cove: last renewed 2026-12-01, over 30 days ago
      Dee as Jester in Ice Gala: last renewed 2026-12-01, over 30 days ago

    Missed changes
      None

    Planned, but not cleared for that day
      Ana as Captain in Pirate Cove, for 1 show from 2027-01-09 11:00

    Shows that can't be cast
      2027-01-09 11:00 Captain in Pirate Cove: Ana isn't cleared
      2027-01-09 11:00 Mate in Pirate Cove: Ben is needed as Jester in Ice Gala

    Fragile roles
      Jester in Ice Gala depends on Ben for 1 show from 2027-01-09 11:15

    Suggested rehearsals
      By 2027-01-09 11:00, Ana as Captain in Pirate Cove: helps 1 show
      By 2027-01-09 11:15, Dee as Jester in Ice Gala: helps 1 show

    Suggested swaps
      2027-01-09 11:15 Dee as Jester in Ice Gala instead of Cy, who is away

    If that's done, and the shows go on as cast
      0 safe, 2 fragile, 0 not covered
      Captain in Pirate Cove is still at risk in 1 show, and has no understudy
      Mate in Pirate Cove is still at risk in 1 show, and has no understudy
      Jester in Ice Gala is still at risk in 1 show

    """

  expect_report(park, expected)
}

// Ana has lapsed as Pirate Cove's understudy, and Ben as hers in Ice Gala, which overlaps it.
const relay_of_two = Park {
  parts: [
    "Cy,Pirate Cove,Captain,2027-01-04",
    "Ana,Pirate Cove,Captain,2026-12-01",
    "Ana,Ice Gala,Queen,2027-01-04",
    "Ben,Ice Gala,Queen,2026-12-01",
  ],
  showings: [
    "2027-01-09,11:00,11:30,Pirate Cove,Captain,Cy",
    "2027-01-09,11:15,12:00,Ice Gala,Queen,Ana",
  ],
}

test "rehearsals in two shows that only help together are suggested together" with scenarios {
  park = Park { ..relay_of_two, away: ["Cy,2027-01-09,"] }
  expected = """
    Shows from 2027-01-09 to 2027-01-22, on today's clearances: 0 safe, 1 fragile, 1 not covered

    New lapses
      Ana as Captain in Pirate Cove: last renewed 2026-12-01, over 30 days ago
      Ben as Queen in Ice Gala: last renewed 2026-12-01, over 30 days ago

    Missed changes
      None

    Shows that can't be cast
      2027-01-09 11:00 Captain in Pirate Cove: Cy is away, Ana isn't cleared

    Fragile roles
      Queen in Ice Gala depends on Ana for 1 show from 2027-01-09 11:15

    Suggested rehearsals
      By 2027-01-09 11:00, Ana as Captain in Pirate Cove: helps 1 show
      By 2027-01-09 11:15, Ben as Queen in Ice Gala: helps 1 show

    Suggested swaps
      2027-01-09 11:00 Ana as Captain in Pirate Cove instead of Cy, who is away
      2027-01-09 11:15 Ben as Queen in Ice Gala instead of Ana, who is needed elsewhere

    If that's done, and the shows go on as cast
      0 safe, 2 fragile, 0 not covered
      Captain in Pirate Cove is still at risk in 1 show
      Queen in Ice Gala is still at risk in 1 show

    """

  expect_report(park, expected)
}

test "with time for just one of two rehearsals, the show that can be is made safe" with scenarios {
  park = Park { ..relay_of_two, away: ["Cy,2027-01-09,"] }
  expected = """
    Shows from 2027-01-09 to 2027-01-22, on today's clearances: 0 safe, 1 fragile, 1 not covered

    New lapses
      Ana as Captain in Pirate Cove: last renewed 2026-12-01, over 30 days ago
      Ben as Queen in Ice Gala: last renewed 2026-12-01, over 30 days ago

    Missed changes
      None

    Shows that can't be cast
      2027-01-09 11:00 Captain in Pirate Cove: Cy is away, Ana isn't cleared

    Fragile roles
      Queen in Ice Gala depends on Ana for 1 show from 2027-01-09 11:15

    Suggested rehearsals
      By 2027-01-09 11:15, Ben as Queen in Ice Gala: helps 1 show

    Suggested swaps
      None

    If that's done, and the shows go on as cast
      1 safe, 0 fragile, 1 not covered
      2027-01-09 11:00 Pirate Cove is still not covered
      Captain in Pirate Cove is still at risk in 1 show

    """

  expect_report(park, expected, "--rehearsals 1")
}

test "saving a show comes before making its neighbor safe" with scenarios {
  park = Park {
    ..relay_of_two,
    parts: copy relay_of_two.parts
      + ["Dee,Ice Gala,Jester,2027-01-04", "Eli,Ice Gala,Jester,2026-12-01"],
    showings: copy relay_of_two.showings + ["2027-01-09,11:15,12:00,Ice Gala,Jester,Dee"],
    away: ["Cy,2027-01-09,"],
  }

  expected = """
    Shows from 2027-01-09 to 2027-01-22, on today's clearances: 0 safe, 1 fragile, 1 not covered

    New lapses
      Ana as Captain in Pirate Cove: last renewed 2026-12-01, over 30 days ago
      Ben as Queen in Ice Gala: last renewed 2026-12-01, over 30 days ago
      Eli as Jester in Ice Gala: last renewed 2026-12-01, over 30 days ago

    Missed changes
      None

    Shows that can't be cast
      2027-01-09 11:00 Captain in Pirate Cove: Cy is away, Ana isn't cleared

    Fragile roles
      Queen in Ice Gala depends on Ana for 1 show from 2027-01-09 11:15
      Jester in Ice Gala depends on Dee for 1 show from 2027-01-09 11:15

    Suggested rehearsals
      By 2027-01-09 11:00, Ana as Captain in Pirate Cove: helps 1 show
      By 2027-01-09 11:15, Ben as Queen in Ice Gala: helps 1 show

    Suggested swaps
      2027-01-09 11:00 Ana as Captain in Pirate Cove instead of Cy, who is away
      2027-01-09 11:15 Ben as Queen in Ice Gala instead of Ana, who is needed elsewhere

    If that's done, and the shows go on as cast
      0 safe, 2 fragile, 0 not covered
      Captain in Pirate Cove is still at risk in 1 show
      Queen in Ice Gala is still at risk in 1 show
      Jester in Ice Gala is still at risk in 1 show

    """

  expect_report(park, expected, "--rehearsals 2")
}

// Ben is needed in Parade too, where Dee has lapsed. Cy is away.
const relay_of_three = Park {
  parts: copy relay_of_two.parts
    + ["Ben,Parade,Drummer,2027-01-04", "Dee,Parade,Drummer,2026-12-01"],
  showings: copy relay_of_two.showings + ["2027-01-09,11:20,11:50,Parade,Drummer,Ben"],
  away: ["Cy,2027-01-09,"],
}

test "three rehearsals in three shows can save one" with scenarios {
  expected = """
    Shows from 2027-01-09 to 2027-01-22, on today's clearances: 0 safe, 2 fragile, 1 not covered

    New lapses
      Ana as Captain in Pirate Cove: last renewed 2026-12-01, over 30 days ago
      Ben as Queen in Ice Gala: last renewed 2026-12-01, over 30 days ago
      Dee as Drummer in Parade: last renewed 2026-12-01, over 30 days ago

    Missed changes
      None

    Shows that can't be cast
      2027-01-09 11:00 Captain in Pirate Cove: Cy is away, Ana isn't cleared

    Fragile roles
      Queen in Ice Gala depends on Ana for 1 show from 2027-01-09 11:15
      Drummer in Parade depends on Ben for 1 show from 2027-01-09 11:20

    Suggested rehearsals
      By 2027-01-09 11:00, Ana as Captain in Pirate Cove: helps 1 show
      By 2027-01-09 11:15, Ben as Queen in Ice Gala: helps 1 show
      By 2027-01-09 11:20, Dee as Drummer in Parade: helps 1 show

    Suggested swaps
      2027-01-09 11:00 Ana as Captain in Pirate Cove instead of Cy, who is away
      2027-01-09 11:15 Ben as Queen in Ice Gala instead of Ana, who is needed elsewhere
      2027-01-09 11:20 Dee as Drummer in Parade instead of Ben, who is needed elsewhere

    If that's done, and the shows go on as cast
      0 safe, 3 fragile, 0 not covered
      Captain in Pirate Cove is still at risk in 1 show
      Queen in Ice Gala is still at risk in 1 show
      Drummer in Parade is still at risk in 1 show

    """

  expect_report(relay_of_three, expected)
}

test "with time for two of three rehearsals, the other shows are made safe" with scenarios {
  expected = """
    Shows from 2027-01-09 to 2027-01-22, on today's clearances: 0 safe, 2 fragile, 1 not covered

    New lapses
      Ana as Captain in Pirate Cove: last renewed 2026-12-01, over 30 days ago
      Ben as Queen in Ice Gala: last renewed 2026-12-01, over 30 days ago
      Dee as Drummer in Parade: last renewed 2026-12-01, over 30 days ago

    Missed changes
      None

    Shows that can't be cast
      2027-01-09 11:00 Captain in Pirate Cove: Cy is away, Ana isn't cleared

    Fragile roles
      Queen in Ice Gala depends on Ana for 1 show from 2027-01-09 11:15
      Drummer in Parade depends on Ben for 1 show from 2027-01-09 11:20

    Suggested rehearsals
      By 2027-01-09 11:15, Ben as Queen in Ice Gala: helps 1 show
      By 2027-01-09 11:20, Dee as Drummer in Parade: helps 2 shows

    Suggested swaps
      None

    If that's done, and the shows go on as cast
      2 safe, 0 fragile, 1 not covered
      2027-01-09 11:00 Pirate Cove is still not covered
      Captain in Pirate Cove is still at risk in 1 show

    """

  expect_report(relay_of_three, expected, "--rehearsals 2")
}

test "rehearsals that save a show tomorrow are due today if they help today too" with scenarios {
  park = Park {
    parts: [
      "Cy,Pirate Cove,Captain,",
      "Ana,Pirate Cove,Captain,",
      "Ana,Ice Gala,Queen,",
      "Ben,Ice Gala,Queen,",
    ],
    showings: [
      "2027-01-09,11:00,11:30,Pirate Cove,Captain,Cy",
      "2027-01-09,11:15,12:00,Ice Gala,Queen,Ana",
      "2027-01-10,11:00,11:30,Pirate Cove,Captain,Cy",
      "2027-01-10,11:15,12:00,Ice Gala,Queen,Ana",
    ],
    away: ["Cy,2027-01-10,2027-01-10"],
    changes: ["C1,2027-01-03,Pirate Cove,Captain,Enter by the rope ladder"],
    log: [
      "1,2027-01-04,rehearsal,completed,Cy,Pirate Cove,Captain,all",
      "2,2027-01-01,rehearsal,completed,Ana,Pirate Cove,Captain,",
      "3,2027-01-04,rehearsal,completed,Ana,Ice Gala,Queen,all",
      "4,2026-12-01,rehearsal,completed,Ben,Ice Gala,Queen,",
    ],
  }

  expected = """
    Shows from 2027-01-09 to 2027-01-22, on today's clearances: 0 safe, 3 fragile, 1 not covered

    New lapses
      Ana as Captain in Pirate Cove: missed C1
      Ben as Queen in Ice Gala: last renewed 2026-12-01, over 30 days ago

    Missed changes
      Ana as Captain in Pirate Cove: C1 of 2027-01-03, Enter by the rope ladder

    Shows that can't be cast
      2027-01-10 11:00 Captain in Pirate Cove: Cy is away, Ana isn't cleared

    Fragile roles
      Queen in Ice Gala depends on Ana for 2 shows from 2027-01-09 11:15
      Captain in Pirate Cove depends on Cy for 1 show from 2027-01-09 11:00

    Suggested rehearsals
      By 2027-01-09 11:00, Ana as Captain in Pirate Cove, with C1: helps 2 shows
      By 2027-01-09 11:15, Ben as Queen in Ice Gala: helps 3 shows

    Suggested swaps
      2027-01-10 11:00 Ana as Captain in Pirate Cove instead of Cy, who is away
      2027-01-10 11:15 Ben as Queen in Ice Gala instead of Ana, who is needed elsewhere

    If that's done, and the shows go on as cast
      2 safe, 2 fragile, 0 not covered
      Captain in Pirate Cove is still at risk in 1 show
      Queen in Ice Gala is still at risk in 1 show

    """

  expect_report(park, expected)
}

test "two rehearsals can make two fragile shows safe" with scenarios {
  expected = """
    Shows from 2027-01-09 to 2027-01-22, on today's clearances: 0 safe, 2 fragile, 0 not covered

    New lapses
      Ana as Captain in Pirate Cove: last renewed 2026-12-01, over 30 days ago
      Ben as Queen in Ice Gala: last renewed 2026-12-01, over 30 days ago

    Missed changes
      None

    Fragile roles
      Captain in Pirate Cove depends on Cy for 1 show from 2027-01-09 11:00
      Queen in Ice Gala depends on Ana for 1 show from 2027-01-09 11:15

    Suggested rehearsals
      By 2027-01-09 11:00, Ana as Captain in Pirate Cove: helps 1 show
      By 2027-01-09 11:15, Ben as Queen in Ice Gala: helps 2 shows

    Suggested swaps
      None

    If that's done, and the shows go on as cast
      2 safe, 0 fragile, 0 not covered

    """

  expect_report(relay_of_two, expected)
}

test "two rehearsals in one show can save it with a person whom its neighbor can spare"
    with scenarios {
  park = Park {
    parts: [
      "Cy,Pirate Cove,Captain,2027-01-04",
      "Ana,Pirate Cove,Captain,2026-12-01",
      "Ana,Pirate Cove,Mate,2027-01-04",
      "Ben,Pirate Cove,Mate,2026-12-01",
      "Ben,Ice Gala,Queen,2027-01-04",
      "Dee,Ice Gala,Queen,2027-01-04",
    ],
    showings: [
      "2027-01-09,11:00,11:30,Pirate Cove,Captain,Cy",
      "2027-01-09,11:00,11:30,Pirate Cove,Mate,Ana",
      "2027-01-09,11:15,12:00,Ice Gala,Queen,Ben",
    ],
    away: ["Cy,2027-01-09,"],
  }

  expected = """
    Shows from 2027-01-09 to 2027-01-22, on today's clearances: 1 safe, 0 fragile, 1 not covered

    New lapses
      Ana as Captain in Pirate Cove: last renewed 2026-12-01, over 30 days ago
      Ben as Mate in Pirate Cove: last renewed 2026-12-01, over 30 days ago

    Missed changes
      None

    Shows that can't be cast
      2027-01-09 11:00 Captain in Pirate Cove: Cy is away, Ana isn't cleared

    Fragile roles
      Mate in Pirate Cove depends on Ana for 1 show from 2027-01-09 11:00

    Suggested rehearsals
      By 2027-01-09 11:00, Ana as Captain in Pirate Cove: helps 1 show
      By 2027-01-09 11:00, Ben as Mate in Pirate Cove: helps 1 show

    Suggested swaps
      2027-01-09 11:00 Ana as Captain in Pirate Cove instead of Cy, who is away
      2027-01-09 11:00 Ben as Mate in Pirate Cove instead of Ana, who is needed elsewhere
      2027-01-09 11:15 Dee as Queen in Ice Gala instead of Ben, who is needed elsewhere

    If that's done, and the shows go on as cast
      0 safe, 2 fragile, 0 not covered
      Captain in Pirate Cove is still at risk in 1 show
      Mate in Pirate Cove is still at risk in 1 show
      Queen in Ice Gala is still at risk in 1 show

    """

  expect_report(park, expected)
}

// Three shows, each of which overlaps the next, and whose Queen is away.
const staggered = Park {
  parts: [
    "Ana,Pirate Cove,Captain,2027-01-02",
    "Ben,Pirate Cove,Captain,2027-01-02",
    "Dee,Ice Gala,Queen,2027-01-02",
    "Ana,Ice Gala,Queen,2027-01-02",
    "Ben,Ice Gala,Queen,2027-01-02",
    "Ben,Ice Gala,Jester,2027-01-02",
    "Cy,Ice Gala,Jester,2027-01-02",
    "Cy,Parade,Drummer,2027-01-02",
    "Ana,Parade,Drummer,2027-01-02",
  ],
  showings: [
    "2027-01-09,10:00,10:30,Pirate Cove,Captain,Ana",
    "2027-01-09,10:20,10:50,Ice Gala,Queen,Dee",
    "2027-01-09,10:20,10:50,Ice Gala,Jester,Ben",
    "2027-01-09,10:40,11:10,Parade,Drummer,Cy",
  ],
  away: ["Dee,2027-01-09,"],
}

test "staggered shows all go on if there's a cast for them" with scenarios {
  expected = """
    Shows from 2027-01-09 to 2027-01-22, on today's clearances: 0 safe, 3 fragile, 0 not covered

    New lapses
      None

    Missed changes
      None

    Fragile roles
      Captain in Pirate Cove depends on Ana for 1 show from 2027-01-09 10:00
      Queen in Ice Gala depends on Ben for 1 show from 2027-01-09 10:20
      Jester in Ice Gala depends on Cy for 1 show from 2027-01-09 10:20
      Drummer in Parade depends on Ana for 1 show from 2027-01-09 10:40

    Suggested rehearsals
      None

    Suggested swaps
      2027-01-09 10:20 Ben as Queen in Ice Gala instead of Dee, who is away
      2027-01-09 10:20 Cy as Jester in Ice Gala instead of Ben, who is needed elsewhere
      2027-01-09 10:40 Ana as Drummer in Parade instead of Cy, who is needed elsewhere

    If that's done, and the shows go on as cast
      0 safe, 3 fragile, 0 not covered
      Captain in Pirate Cove is still at risk in 1 show
      Queen in Ice Gala is still at risk in 1 show
      Jester in Ice Gala is still at risk in 1 show
      Drummer in Parade is still at risk in 1 show

    """

  expect_report(staggered, expected)
}

test "staggered shows are safe if they can be cast without anyone, whatever else is on"
    with scenarios {
  park = Park {
    parts: [
      "Ana,Pirate Cove,Captain,2027-01-02",
      "Ben,Pirate Cove,Captain,2027-01-02",
      "Ben,Ice Gala,Queen,2027-01-02",
      "Ana,Ice Gala,Queen,2027-01-02",
      "Cy,Ice Gala,Queen,2027-01-02",
      "Cy,Parade,Drummer,2027-01-02",
      "Ben,Parade,Drummer,2027-01-02",
      "Ana,Parade,Drummer,2027-01-02",
      "Ben,Magic Hour,Wizard,2027-01-02",
      "Cy,Magic Hour,Wizard,2027-01-02",
      "Hal,Puppet Tales,Narrator,2027-01-02",
      "Ivy,Puppet Tales,Narrator,2027-01-02",
      "Fay,Stunt Show,Rider,2027-01-02",
      "Gus,Stunt Show,Rider,2027-01-02",
    ],
    showings: [
      "2027-01-09,10:00,10:30,Pirate Cove,Captain,Ana",
      "2027-01-09,10:20,10:50,Ice Gala,Queen,Ben",
      "2027-01-09,10:40,11:10,Parade,Drummer,Cy",
      "2027-01-09,10:50,11:20,Magic Hour,Wizard,Ben",
      "2027-01-09,11:15,11:45,Puppet Tales,Narrator,Hal",
      "2027-01-09,11:40,12:10,Stunt Show,Rider,Fay",
      "2027-01-09,12:00,12:30,Puppet Tales,Narrator,Hal",
    ],
  }

  expected = """
    Shows from 2027-01-09 to 2027-01-22, on today's clearances: 7 safe, 0 fragile, 0 not covered

    New lapses
      None

    Missed changes
      None

    Fragile roles
      None

    Suggested rehearsals
      None

    Suggested swaps
      None

    If that's done, and the shows go on as cast
      7 safe, 0 fragile, 0 not covered

    """

  expect_report(park, expected)
}

test "a rehearsal is suggested if it lets staggered shows all be cast" with scenarios {
  park = staggered.rehearsed("Ben,Ice Gala,Queen", "2026-12-01")
  expected = """
    Shows from 2027-01-09 to 2027-01-22, on today's clearances: 2 safe, 0 fragile, 1 not covered

    New lapses
      Ben as Queen in Ice Gala: last renewed 2026-12-01, over 30 days ago

    Missed changes
      None

    Shows that can't be cast
      2027-01-09 10:20 Queen in Ice Gala: Dee is away, Ana is needed as Captain in Pirate Cove, Ben isn't cleared

    Fragile roles
      Jester in Ice Gala depends on Ben for 1 show from 2027-01-09 10:20

    Suggested rehearsals
      By 2027-01-09 10:20, Ben as Queen in Ice Gala: helps 1 show

    Suggested swaps
      2027-01-09 10:20 Ben as Queen in Ice Gala instead of Dee, who is away
      2027-01-09 10:20 Cy as Jester in Ice Gala instead of Ben, who is needed elsewhere
      2027-01-09 10:40 Ana as Drummer in Parade instead of Cy, who is needed elsewhere

    If that's done, and the shows go on as cast
      0 safe, 3 fragile, 0 not covered
      Captain in Pirate Cove is still at risk in 1 show
      Queen in Ice Gala is still at risk in 1 show
      Jester in Ice Gala is still at risk in 1 show
      Drummer in Parade is still at risk in 1 show

    """

  expect_report(park, expected)
}

// Pirate Cove has no Captain, and Parade and two Ice Galas all need Ben.
const ben_in_three = Park {
  parts: [
    "Ana,Pirate Cove,Captain,2027-01-02",
    "Ben,Pirate Cove,Mate,2027-01-02",
    "Ben,Ice Gala,Jester,2027-01-02",
    "Dee,Parade,Drummer,2027-01-02",
    "Ben,Parade,Drummer,2027-01-02",
  ],
  showings: [
    "2027-01-09,10:50,11:50,Pirate Cove,Captain,Ana",
    "2027-01-09,10:50,11:50,Pirate Cove,Mate,Ben",
    "2027-01-09,11:00,12:00,Parade,Drummer,Dee",
    "2027-01-09,11:15,11:35,Ice Gala,Jester,Ben",
    "2027-01-09,11:45,12:05,Ice Gala,Jester,Ben",
  ],
  away: ["Ana,2027-01-09,", "Dee,2027-01-09,"],
}

test "a show that can't be cast even alone has no say in which others go on" with scenarios {
  expected = """
    Shows from 2027-01-09 to 2027-01-22, on today's clearances: 0 safe, 2 fragile, 2 not covered

    New lapses
      None

    Missed changes
      None

    Shows that can't be cast
      2027-01-09 10:50 Captain in Pirate Cove: Ana is away
      2027-01-09 10:50 Mate in Pirate Cove: Ben is needed as Jester in Ice Gala
      2027-01-09 11:00 Drummer in Parade: Dee is away, Ben is needed as Jester in Ice Gala

    Fragile roles
      Jester in Ice Gala depends on Ben for 2 shows from 2027-01-09 11:15

    Suggested rehearsals
      None

    Suggested swaps
      None

    If that's done, and the shows go on as cast
      0 safe, 2 fragile, 2 not covered
      2027-01-09 10:50 Pirate Cove is still not covered
      2027-01-09 11:00 Parade is still not covered
      Captain in Pirate Cove is still at risk in 1 show, and has no understudy
      Mate in Pirate Cove is still at risk in 1 show, and has no understudy
      Drummer in Parade is still at risk in 1 show
      Jester in Ice Gala is still at risk in 2 shows, and has no understudy

    """

  expect_report(ben_in_three, expected)
}

test "someone is said to be needed in a covered show, sooner than in a lost one" with scenarios {
  park = Park {
    ..ben_in_three,
    showings: [
      "2027-01-09,10:50,11:10,Pirate Cove,Captain,Ana",
      "2027-01-09,10:50,11:10,Pirate Cove,Mate,Ben",
      "2027-01-09,11:00,12:00,Parade,Drummer,Dee",
      "2027-01-09,11:15,11:35,Ice Gala,Jester,Ben",
      "2027-01-09,11:45,12:05,Ice Gala,Jester,Ben",
    ],
  }

  expected = """
    Shows from 2027-01-09 to 2027-01-22, on today's clearances: 0 safe, 2 fragile, 2 not covered

    New lapses
      None

    Missed changes
      None

    Shows that can't be cast
      2027-01-09 10:50 Captain in Pirate Cove: Ana is away
      2027-01-09 11:00 Drummer in Parade: Dee is away, Ben is needed as Jester in Ice Gala

    Fragile roles
      Jester in Ice Gala depends on Ben for 2 shows from 2027-01-09 11:15
      Mate in Pirate Cove depends on Ben for 1 show from 2027-01-09 10:50

    Suggested rehearsals
      None

    Suggested swaps
      None

    If that's done, and the shows go on as cast
      0 safe, 2 fragile, 2 not covered
      2027-01-09 10:50 Pirate Cove is still not covered
      2027-01-09 11:00 Parade is still not covered
      Captain in Pirate Cove is still at risk in 1 show, and has no understudy
      Mate in Pirate Cove is still at risk in 1 show, and has no understudy
      Drummer in Parade is still at risk in 1 show
      Jester in Ice Gala is still at risk in 2 shows, and has no understudy

    """

  expect_report(park, expected)
}

test "a performance without clearance is reported on one day, though it's been mended since"
    with scenarios {
  park = Park {
    parts: ["Ben,Pirate Cove,Mate,", "Cy,Pirate Cove,Mate,", "Eli,Ice Gala,Jester,"],
    showings: ["2027-01-12,11:00,11:30,Pirate Cove,Mate,Ben"],
    changes: ["C1,2027-01-06,Pirate Cove,Mate,Enter by the rope ladder"],
    log: [
      "1,2027-01-02,rehearsal,completed,Ben,Pirate Cove,Mate,",
      "2,2027-01-02,rehearsal,completed,Cy,Pirate Cove,Mate,",
      "3,2026-12-01,rehearsal,completed,Eli,Ice Gala,Jester,",
      "4,2027-01-05,performance,completed,Cy,Pirate Cove,Mate,",
      "5,2027-01-06,performance,canceled,Cy,Pirate Cove,Mate,",
      "6,2027-01-07,performance,completed,Cy,Pirate Cove,Mate,",
      "7,2027-01-07,performance,completed,Cy,Pirate Cove,Mate,",
      "8,2027-01-08,performance,completed,Cy,Pirate Cove,Mate,",
      "9,2027-01-09,performance,completed,Cy,Pirate Cove,Mate,",
      "10,2027-01-09,rehearsal,completed,Cy,Pirate Cove,Mate,C1",
      "11,2027-01-06,rehearsal,completed,Ben,Pirate Cove,Mate,C1",
    ],
  }

  first = """
    Shows from 2027-01-09 to 2027-01-22, on today's clearances: 1 safe, 0 fragile, 0 not covered

    New lapses
      Eli as Jester in Ice Gala: last renewed 2026-12-01, over 30 days ago

    Went on uncleared
      Cy as Mate in Pirate Cove, for 3 shows from 2027-01-07

    Missed changes
      None

    Fragile roles
      None

    Suggested rehearsals
      None

    Suggested swaps
      None

    If that's done, and the shows go on as cast
      1 safe, 0 fragile, 0 not covered

    """

  second = """
    Shows from 2027-01-10 to 2027-01-23, on today's clearances: 1 safe, 0 fragile, 0 not covered

    New lapses
      None

    Went on uncleared
      Cy as Mate in Pirate Cove, for 1 show from 2027-01-08
      Eli as Jester in Ice Gala, for 1 show from 2027-01-09

    Missed changes
      None

    Fragile roles
      None

    Suggested rehearsals
      None

    Suggested swaps
      None

    If that's done, and the shows go on as cast
      1 safe, 0 fragile, 0 not covered

    """

  with_park(park, () => {
    expect printed("update park", "2027-01-09") == first

    write_rows("log.csv")
    expect printed("update park", "2027-01-09") == first

    add_rows("log.csv", "12,2027-01-09,performance,completed,Eli,Ice Gala,Jester,")
    add_rows("log.csv", "13,2027-01-08,performance,completed,Cy,Pirate Cove,Mate,")
    expect printed("update park", "2027-01-10") == second
  })
}

fn went_on_uncleared(today: Str, options: Str = "") -> List<Text> {
  section(printed("update park --amend {options}", today), "Went on uncleared")
}

test "an older memory's uncleared performances are reported, even of people and shows that are gone"
    with scenarios {
  with_example(() => {
    played = `{"date":"2026-11-30","kind":"performance","status":"completed",`
    entries: List<Text> = [
      `"a":` + played + `"performer":"zed","show":"ice gala","role":"queen"}`,
      `"b":` + played + `"performer":"ana","show":"old revue","role":"host"}`,
      `"c":` + played + `"performer":"cy","show":"pirate cove","role":"mate"}`,
    ]

    write_file(
      "park/memory.json",
      `{"entries":{` + entries.join(",") + `},"notes":{},"reported":[]}`,
    )
    expect went_on_uncleared("2027-01-07") == [
      "Cy as Mate in Pirate Cove, for 1 show from 2026-11-30",
      "Eli as Stowaway in Pirate Cove, for 1 show from 2027-01-04",
      "zed as Queen in Ice Gala, for 1 show from 2026-11-30",
      "Ana as host in old revue, for 1 show from 2026-11-30",
    ]
    expect not printed("update park", "2027-01-08").contains("Went on uncleared")
  })
}

test "a reported performance is news again if it was someone else's, or on another day"
    with scenarios {
  with_example(() => {
    row = "18,2027-01-05,performance,completed,Eli,Pirate Cove,Stowaway,"
    add_rows("log.csv", row)
    _ = printed("update park")

    write_rows("log.csv", row.replace("Eli,Pirate Cove,Stowaway", "Cy,Pirate Cove,Mate"))
    expect went_on_uncleared("2027-01-08")
      == ["Cy as Mate in Pirate Cove, for 1 show from 2027-01-05"]

    write_rows("log.csv", "18,2027-01-06,performance,completed,Cy,Pirate Cove,Mate,")
    expect went_on_uncleared("2027-01-09")
      == ["Cy as Mate in Pirate Cove, for 1 show from 2027-01-06"]
    expect went_on_uncleared("2027-01-10").is_empty()
  })
}

test "with no slots, nobody is rehearsed, and people are still put on to stay cleared"
    with scenarios {
  with_example(() => {
    write_rows("rehearsals.csv")
    text = printed("update park")
    expect section(text, "Rehearsal calls") == ["None"]
      and not text.contains("Suggested rehearsals")
    expect section(text, "Suggested swaps")
      .has("2027-01-09 15:00 Gus as Queen in Ice Gala instead of Fay, to keep Gus cleared")
    lost = section(text, outcome).filter(it => it.contains("still not covered"))
    expect not lost.is_empty() and lost.all(it => it.ends_with(", and has no slot in time"))
  })
}

test "a swap is put down to a rehearsal only if there's no other reason" with scenarios {
  rows =
    "2027-01-09,10:30,11:10,Pirate Cove,Captain,Ana\n2027-01-09,14:30,15:10,Ice Gala,Jester,Hal"
  with_example(() => {
    write_rows("rehearsals.csv", rows)
    add_rows("changes.csv", "C3,2027-01-08,Ice Gala,Jester,New hat,")
    add_rows("log.csv", "18,2027-01-07,rehearsal,completed,Eli,Ice Gala,Jester,C3")
    add_rows("log.csv", "19,2027-01-07,rehearsal,completed,Cy,Pirate Cove,Mate,C1")
    expect section(printed("update park --days 3"), "Suggested swaps") == [
      "2027-01-09 11:00 Ben as Captain in Pirate Cove instead of Ana, who is in rehearsal",
      "2027-01-09 11:00 Cy as Mate in Pirate Cove instead of Ben, who is needed elsewhere",
      "2027-01-09 15:00 Eli as Jester in Ice Gala instead of Hal, who isn't cleared",
    ]
  })
}

// All that rehearsals.csv mustn't change, over two days' runs.
fn above_the_calls(heading: Str) -> List<Text> {
  ["2027-01-07", "2027-01-09"].flat_map(today => [
    copy printed("update park", today).cut_text("\n{heading}\n").0,
    printed("status park", today),
    read_file("park/memory.json") else panic("an update saves it"),
  ])
}

test "a call clears nobody, even once its time has passed" with scenarios {
  with_example(() => {
    without = above_the_calls("Suggested rehearsals")
    remove_file("park/memory.json")
    write_rows(
      "rehearsals.csv",
      """
        2027-01-07,08:00,09:00,Pirate Cove,Mate,Cy
        2027-01-08,08:00,09:00,Ice Gala,,
        2027-01-09,10:30,11:30,Pirate Cove,Captain,Ana
        """,
    )
    expect above_the_calls("Rehearsal calls") == without
  })
}

test "someone who's booked twice at one time is refused, and nothing is saved" with scenarios {
  rows =
    "2027-01-09,09:00,10:00,Pirate Cove,Stowaway,Eli\n2027-01-09,08:30,09:30,Ice Gala,Jester,Eli"
  with_example(() => {
    write_rows("rehearsals.csv", rows)
    expect run_command("--today 2027-01-09 update park")
      == refused(1, "rehearsals.csv, line 3: an earlier row books Eli at this time too")
    expect read_file("park/memory.json") is none
    _ = printed("status park", "2027-01-09")
  })
}

test "each booked slot is listed, with its people as in roles.csv" with scenarios {
  rows = """
    2027-01-10,23:30,00:30,Ice Gala,Jester,Hal
    2027-01-08,08:00,09:00,Pirate Cove,Stowaway,Eli
    2027-01-08,08:00,09:00,Pirate Cove,Mate,Cy
    2027-01-08,08:00,09:00,Pirate Cove,Captain,Ana
    2027-01-08,12:00,13:00,Ice Gala,,
    """

  with_example(() => {
    write_rows("rehearsals.csv", rows)
    add_rows("away.csv", "Ana,2027-01-08,")
    expect section(printed("update park --days 4 --rehearsals 0"), "Rehearsal calls") == [
      "2027-01-08 08:00 to 09:00 Pirate Cove: helps 2 shows",
      "Ana as Captain (booked, but away)",
      "Cy as Mate, with C1 (booked)",
      "Eli as Stowaway (booked)",
      "2027-01-10 23:30 to 00:30 Ice Gala: helps 0 shows",
      "Hal as Jester (booked)",
    ]
  })
}

// Each of Pirate Cove's roles has two people, and all have to learn C1 for tomorrow's two shows.
const restaged_cove = Park {
  parts: [
    "Ana,Pirate Cove,Captain,2027-01-02",
    "Ben,Pirate Cove,Captain,2027-01-02",
    "Cy,Pirate Cove,Mate,2027-01-02",
    "Dee,Pirate Cove,Mate,2027-01-02",
    "Eli,Pirate Cove,Cook,2027-01-02",
    "Fay,Pirate Cove,Cook,2027-01-02",
    "Gus,Pirate Cove,Stowaway,2027-01-02",
    "Hal,Pirate Cove,Stowaway,2027-01-02",
  ],
  showings: [
    "2027-01-10,11:00,11:30,Pirate Cove,Captain,Ana",
    "2027-01-10,11:00,11:30,Pirate Cove,Mate,Cy",
    "2027-01-10,11:00,11:30,Pirate Cove,Cook,Fay",
    "2027-01-10,11:00,11:30,Pirate Cove,Stowaway,Gus",
    "2027-01-10,15:00,15:30,Pirate Cove,Captain,Ana",
    "2027-01-10,15:00,15:30,Pirate Cove,Mate,Cy",
    "2027-01-10,15:00,15:30,Pirate Cove,Cook,Fay",
    "2027-01-10,15:00,15:30,Pirate Cove,Stowaway,Gus",
  ],
  changes: ["C1,2027-01-10,Pirate Cove,,New sword fight"],
}

test "one call covers a restaged show, and a second makes it safe" with scenarios {
  park = Park {
    ..restaged_cove,
    slots: ["2027-01-10,08:00,09:00,Pirate Cove,,", "2027-01-10,13:00,14:00,Pirate Cove,,"],
  }

  expected = """
    Shows from 2027-01-09 to 2027-01-22, on today's clearances: 0 safe, 0 fragile, 2 not covered

    New lapses
      None

    Missed changes
      None

    Planned, but not cleared for that day
      Ana as Captain in Pirate Cove, for 2 shows from 2027-01-10 11:00
      Cy as Mate in Pirate Cove, for 2 shows from 2027-01-10 11:00
      Fay as Cook in Pirate Cove, for 2 shows from 2027-01-10 11:00
      Gus as Stowaway in Pirate Cove, for 2 shows from 2027-01-10 11:00

    Shows that can't be cast
      2027-01-10 11:00 Captain in Pirate Cove: Ana isn't cleared, Ben isn't cleared
      2027-01-10 11:00 Mate in Pirate Cove: Cy isn't cleared, Dee isn't cleared
      2027-01-10 11:00 Cook in Pirate Cove: Eli isn't cleared, Fay isn't cleared
      2027-01-10 11:00 Stowaway in Pirate Cove: Gus isn't cleared, Hal isn't cleared
      2027-01-10 15:00 Captain in Pirate Cove: Ana isn't cleared, Ben isn't cleared
      2027-01-10 15:00 Mate in Pirate Cove: Cy isn't cleared, Dee isn't cleared
      2027-01-10 15:00 Cook in Pirate Cove: Eli isn't cleared, Fay isn't cleared
      2027-01-10 15:00 Stowaway in Pirate Cove: Gus isn't cleared, Hal isn't cleared

    Fragile roles
      None

    Rehearsal calls
      2027-01-10 08:00 to 09:00 Pirate Cove: helps 2 shows
        Ana as Captain, with C1
        Cy as Mate, with C1
        Fay as Cook, with C1
        Gus as Stowaway, with C1
      2027-01-10 13:00 to 14:00 Pirate Cove: helps 1 show
        Ben as Captain, with C1
        Dee as Mate, with C1
        Eli as Cook, with C1
        Hal as Stowaway, with C1

    Suggested swaps
      None

    If that's done, and the shows go on as cast
      1 safe, 1 fragile, 0 not covered
      Captain in Pirate Cove is still at risk in 1 show
      Mate in Pirate Cove is still at risk in 1 show
      Cook in Pirate Cove is still at risk in 1 show
      Stowaway in Pirate Cove is still at risk in 1 show

    """

  expect_report(park, expected)
}

test "adding people to a booked slot is free, and someone who's away frees their role"
    with scenarios {
  park = Park {
    ..restaged_cove,
    slots: [
      "2027-01-09,18:00,19:00,Pirate Cove,Captain,Ana",
      "2027-01-09,18:00,19:00,Pirate Cove,Mate,Cy",
      "2027-01-10,13:00,14:00,Pirate Cove,,",
    ],
    away: ["Cy,2027-01-09,2027-01-09"],
  }

  expected = """
    Shows from 2027-01-09 to 2027-01-22, on today's clearances: 0 safe, 0 fragile, 2 not covered

    New lapses
      None

    Missed changes
      None

    Planned, but not cleared for that day
      Ana as Captain in Pirate Cove, for 2 shows from 2027-01-10 11:00
      Cy as Mate in Pirate Cove, for 2 shows from 2027-01-10 11:00
      Fay as Cook in Pirate Cove, for 2 shows from 2027-01-10 11:00
      Gus as Stowaway in Pirate Cove, for 2 shows from 2027-01-10 11:00

    Shows that can't be cast
      2027-01-10 11:00 Captain in Pirate Cove: Ana isn't cleared, Ben isn't cleared
      2027-01-10 11:00 Mate in Pirate Cove: Cy isn't cleared, Dee isn't cleared
      2027-01-10 11:00 Cook in Pirate Cove: Eli isn't cleared, Fay isn't cleared
      2027-01-10 11:00 Stowaway in Pirate Cove: Gus isn't cleared, Hal isn't cleared
      2027-01-10 15:00 Captain in Pirate Cove: Ana isn't cleared, Ben isn't cleared
      2027-01-10 15:00 Mate in Pirate Cove: Cy isn't cleared, Dee isn't cleared
      2027-01-10 15:00 Cook in Pirate Cove: Eli isn't cleared, Fay isn't cleared
      2027-01-10 15:00 Stowaway in Pirate Cove: Gus isn't cleared, Hal isn't cleared

    Fragile roles
      None

    Rehearsal calls
      2027-01-09 18:00 to 19:00 Pirate Cove: helps 2 shows
        Ana as Captain, with C1 (booked)
        Cy as Mate, with C1 (booked, but away)
        Dee as Mate, with C1
        Fay as Cook, with C1
        Gus as Stowaway, with C1

    Suggested swaps
      2027-01-10 11:00 Dee as Mate in Pirate Cove instead of Cy, who isn't cleared
      2027-01-10 15:00 Dee as Mate in Pirate Cove instead of Cy, who isn't cleared

    If that's done, and the shows go on as cast
      0 safe, 2 fragile, 0 not covered
      Captain in Pirate Cove is still at risk in 2 shows
      Mate in Pirate Cove is still at risk in 2 shows
      Cook in Pirate Cove is still at risk in 2 shows
      Stowaway in Pirate Cove is still at risk in 2 shows

    """

  expect_report(park, expected, "--rehearsals 0")
}

test "a call only counts for shows that start at or after its end" with scenarios {
  park = Park {
    parts: ["Ana,Pirate Cove,Captain,2026-11-22", "Fay,Ice Gala,Queen,2026-11-22"],
    showings: [
      "2027-01-09,11:00,11:30,Pirate Cove,Captain,Ana",
      "2027-01-09,15:00,15:45,Ice Gala,Queen,Fay",
    ],
    slots: ["2027-01-09,10:00,11:00,Pirate Cove,,", "2027-01-09,14:00,15:01,Ice Gala,,"],
  }

  expected = """
    Shows from 2027-01-09 to 2027-01-22, on today's clearances: 0 safe, 0 fragile, 2 not covered

    New lapses
      Ana as Captain in Pirate Cove: last renewed 2026-11-22, over 30 days ago
      Fay as Queen in Ice Gala: last renewed 2026-11-22, over 30 days ago

    Missed changes
      None

    Planned, but not cleared for that day
      Ana as Captain in Pirate Cove, for 1 show from 2027-01-09 11:00
      Fay as Queen in Ice Gala, for 1 show from 2027-01-09 15:00

    Shows that can't be cast
      2027-01-09 11:00 Captain in Pirate Cove: Ana isn't cleared
      2027-01-09 15:00 Queen in Ice Gala: Fay isn't cleared

    Fragile roles
      None

    Rehearsal calls
      2027-01-09 10:00 to 11:00 Pirate Cove: helps 1 show
        Ana as Captain

    Suggested swaps
      None

    If that's done, and the shows go on as cast
      0 safe, 1 fragile, 1 not covered
      2027-01-09 15:00 Ice Gala is still not covered, and has no slot in time
      Captain in Pirate Cove is still at risk in 1 show, and has no understudy
      Queen in Ice Gala is still at risk in 1 show, and has no understudy

    """

  expect_report(park, expected)
}

// Ben is in the morning's Pirate Cove, and has lapsed as the understudy for Ice Gala.
const ben_between = Park {
  parts: [
    "Ana,Pirate Cove,Captain,2027-01-02",
    "Ben,Pirate Cove,Captain,2027-01-02",
    "Fay,Ice Gala,Queen,2027-01-02",
    "Ben,Ice Gala,Queen,2026-11-22",
  ],
  showings: [
    "2027-01-09,11:00,11:30,Pirate Cove,Captain,Ben",
    "2027-01-09,15:00,15:45,Ice Gala,Queen,Fay",
  ],
}

test "someone is swapped out of a show to rehearse for another" with scenarios {
  park = Park {
    ..ben_between,
    slots: ["2027-01-09,11:15,12:15,Ice Gala,,"],
    away: ["Fay,2027-01-09,2027-01-09"],
  }

  expected = """
    Shows from 2027-01-09 to 2027-01-22, on today's clearances: 1 safe, 0 fragile, 1 not covered

    New lapses
      Ben as Queen in Ice Gala: last renewed 2026-11-22, over 30 days ago

    Missed changes
      None

    Shows that can't be cast
      2027-01-09 15:00 Queen in Ice Gala: Fay is away, Ben isn't cleared

    Fragile roles
      None

    Rehearsal calls
      2027-01-09 11:15 to 12:15 Ice Gala: helps 1 show
        Ben as Queen

    Suggested swaps
      2027-01-09 11:00 Ana as Captain in Pirate Cove instead of Ben, who is in rehearsal
      2027-01-09 15:00 Ben as Queen in Ice Gala instead of Fay, who is away

    If that's done, and the shows go on as cast
      0 safe, 2 fragile, 0 not covered
      Captain in Pirate Cove is still at risk in 1 show
      Queen in Ice Gala is still at risk in 1 show

    """

  expect_report(park, expected)
}

test "a booking is dropped to save a show" with scenarios {
  park = Park {
    ..ben_between,
    slots: ["2027-01-09,11:15,12:15,Ice Gala,Queen,Ben", "2027-01-09,13:00,14:00,Ice Gala,,"],
    away: ["Ana,2027-01-09,2027-01-09"],
  }

  expected = """
    Shows from 2027-01-09 to 2027-01-22, on today's clearances: 0 safe, 2 fragile, 0 not covered

    New lapses
      Ben as Queen in Ice Gala: last renewed 2026-11-22, over 30 days ago

    Missed changes
      None

    Fragile roles
      Captain in Pirate Cove depends on Ben for 1 show from 2027-01-09 11:00
      Queen in Ice Gala depends on Fay for 1 show from 2027-01-09 15:00

    Rehearsal calls
      2027-01-09 11:15 to 12:15 Ice Gala: helps 0 shows
        Ben as Queen (drop this booking)
      2027-01-09 13:00 to 14:00 Ice Gala: helps 1 show
        Ben as Queen

    Suggested swaps
      None

    If that's done, and the shows go on as cast
      1 safe, 1 fragile, 0 not covered
      Captain in Pirate Cove is still at risk in 1 show

    """

  expect_report(park, expected)
}

test "a call is late enough to last, and not on a day away" with scenarios {
  park = Park {
    parts: ["Fay,Ice Gala,Queen,2026-11-22"],
    showings: ["2027-01-16,15:00,15:45,Ice Gala,Queen,Fay"],
    slots: [
      "2027-01-08,08:00,09:00,Ice Gala,Queen,Fay",
      "2027-01-10,08:00,09:00,Ice Gala,,",
      "2027-01-11,08:00,09:00,Ice Gala,,",
      "2027-01-12,08:00,09:00,Ice Gala,,",
      "2027-01-13,08:00,09:00,Ice Gala,,",
    ],
    away: ["Fay,2027-01-11,2027-01-11"],
    lapse_days: 5,
  }

  expected = """
    Shows from 2027-01-09 to 2027-01-22, on today's clearances: 0 safe, 0 fragile, 1 not covered

    New lapses
      Fay as Queen in Ice Gala: last renewed 2026-11-22, over 5 days ago

    Missed changes
      None

    Planned, but not cleared for that day
      Fay as Queen in Ice Gala, for 1 show from 2027-01-16 15:00

    Shows that can't be cast
      2027-01-16 15:00 Queen in Ice Gala: Fay isn't cleared

    Fragile roles
      None

    Rehearsal calls
      2027-01-12 08:00 to 09:00 Ice Gala: helps 1 show
        Fay as Queen

    Suggested swaps
      None

    If that's done, and the shows go on as cast
      0 safe, 1 fragile, 0 not covered
      Queen in Ice Gala is still at risk in 1 show, and has no understudy

    """

  expect_report(park, expected)
}

test "nobody is in two calls at once" with scenarios {
  park = Park {
    ..ben_between,
    showings: [
      "2027-01-09,11:00,11:30,Pirate Cove,Captain,Ana",
      "2027-01-09,15:00,15:45,Ice Gala,Queen,Fay",
    ],
    slots: [
      "2027-01-09,09:00,10:00,Pirate Cove,,",
      "2027-01-09,08:30,09:30,Ice Gala,,",
      "2027-01-09,10:00,11:00,Ice Gala,,",
    ],
  }.rehearsed("Ben,Pirate Cove,Captain", "2026-11-22")

  expected = """
    Shows from 2027-01-09 to 2027-01-22, on today's clearances: 0 safe, 2 fragile, 0 not covered

    New lapses
      Ben as Captain in Pirate Cove: last renewed 2026-11-22, over 30 days ago
      Ben as Queen in Ice Gala: last renewed 2026-11-22, over 30 days ago

    Missed changes
      None

    Fragile roles
      Captain in Pirate Cove depends on Ana for 1 show from 2027-01-09 11:00
      Queen in Ice Gala depends on Fay for 1 show from 2027-01-09 15:00

    Rehearsal calls
      2027-01-09 09:00 to 10:00 Pirate Cove: helps 1 show
        Ben as Captain
      2027-01-09 10:00 to 11:00 Ice Gala: helps 1 show
        Ben as Queen

    Suggested swaps
      None

    If that's done, and the shows go on as cast
      2 safe, 0 fragile, 0 not covered

    """

  expect_report(park, expected)
}

test "nobody is in a call while they're in last night's show, even if it isn't counted"
    with scenarios {
  park = Park {
    parts: ["Gus,Pirate Cove,Mate,2027-01-04", "Gus,Ice Gala,Queen,2026-11-22"],
    showings: [
      "2027-01-08,23:30,00:30,Pirate Cove,Mate,Gus",
      "2027-01-09,15:00,15:45,Ice Gala,Queen,Gus",
    ],
    slots: ["2027-01-09,00:15,01:00,Ice Gala,Queen,Gus", "2027-01-09,00:30,01:30,Ice Gala,,"],
  }

  with_park(park, () => {
    expect section(printed("update park", "2027-01-09"), "Rehearsal calls") == [
      "2027-01-09 00:15 to 01:00 Ice Gala: helps 0 shows",
      "Gus as Queen (drop this booking)",
      "2027-01-09 00:30 to 01:30 Ice Gala: helps 1 show",
      "Gus as Queen",
    ]
  })
}

test "--show cuts the report down to one show, whose name ignores case and extra spaces"
    with scenarios {
  with_example(() => {
    expect printed("update park --show 'Pirate Cove'", "2027-01-07") == """
      Pirate Cove from 2027-01-07 to 2027-01-20, on today's clearances: 0 safe, 2 fragile, 2 not covered

      New lapses
        Cy as Mate in Pirate Cove: missed C1
        Eli as Stowaway in Pirate Cove: last renewed 2026-12-01, over 30 days ago; went on uncleared 2027-01-04

      Went on uncleared
        Eli as Stowaway in Pirate Cove, for 1 show from 2027-01-04

      Missed changes
        Cy as Mate in Pirate Cove: C1 of 2027-01-02, Enter by the rope ladder

      Shows that can't be cast
        2027-01-16 11:00 Stowaway in Pirate Cove: Dee is away, Eli isn't cleared
        2027-01-17 11:00 Stowaway in Pirate Cove: Dee is away, Eli isn't cleared

      Fragile roles
        Captain in Pirate Cove depends on Ana for 4 shows from 2027-01-09 11:00
        Mate in Pirate Cove depends on Ben for 4 shows from 2027-01-09 11:00
        Stowaway in Pirate Cove depends on Dee for 2 shows from 2027-01-09 11:00

      Suggested rehearsals
        By 2027-01-09 11:00, Cy as Mate in Pirate Cove, with C1: helps 4 shows
        By 2027-01-09 11:00, Eli as Stowaway in Pirate Cove: helps 4 shows

      Suggested swaps
        2027-01-09 11:00 Ben as Captain in Pirate Cove instead of Ana, to keep Ben cleared
        2027-01-09 11:00 Cy as Mate in Pirate Cove instead of Ben, who is needed elsewhere
        2027-01-16 11:00 Eli as Stowaway in Pirate Cove instead of Dee, who is away
        2027-01-17 11:00 Eli as Stowaway in Pirate Cove instead of Dee, who is away

      """

    expect printed("update park --show ' ice  GALA'", "2027-01-08") == """
      Ice Gala from 2027-01-08 to 2027-01-21, on today's clearances: 2 safe, 2 fragile, 0 not covered

      New lapses
        None

      Missed changes
        None

      Planned, but not cleared for that day
        Hal as Jester in Ice Gala, for 2 shows from 2027-01-16 15:00

      Fragile roles
        Queen in Ice Gala depends on Fay for 2 shows from 2027-01-16 15:00
        Jester in Ice Gala depends on Eli for 2 shows from 2027-01-16 15:00

      Suggested rehearsals
        By 2027-01-16 15:00, Hal as Jester in Ice Gala, with C2: helps 2 shows

      Suggested swaps
        2027-01-09 15:00 Gus as Queen in Ice Gala instead of Fay, to keep Gus cleared

      """
  })
}

test "--show refuses a name that isn't a show's, and saves nothing" with scenarios {
  with_example(() => {
    expect run_command("--today 2027-01-08 update park --show Pirate")
      == refused(2, "--show: roles.csv has no show called Pirate")
    expect run_command("--today 2027-01-08 update park --show ''").exit_code == 2
    expect read_file("park/memory.json") is none
  })
}

test "--show is in the help, and status doesn't take it" with scenarios {
  with_example(() => {
    expect printed(each("--help", "update --help")).contains("--show NAME")
    expect run_command("status park --show 'Ice Gala'")
      == refused(2, "unknown option --show (see --help)")
  })
}

test "one show's report keeps its own lines, even those that name another show" with scenarios {
  park = Park {
    parts: [
      "Cy,Cove,Captain,2027-01-02",
      "Ana,Cove,Captain,2027-01-02",
      "Ana,Cove Parade,Drummer,2027-01-02",
      "Ben,Cove,Captain,",
    ],
    showings: [
      "2027-01-10,11:00,11:30,Cove,Captain,Cy",
      "2027-01-10,11:15,12:00,Cove Parade,Drummer,Ana",
    ],
    away: ["Cy,2027-01-10,"],
  }

  with_park(park, () => {
    expect printed("update park --show Cove", "2027-01-09") == """
      Cove from 2027-01-09 to 2027-01-22, on today's clearances: 0 safe, 0 fragile, 1 not covered

      New lapses
        None

      Missed changes
        None

      Shows that can't be cast
        2027-01-10 11:00 Captain in Cove: Cy is away, Ana is needed as Drummer in Cove Parade, Ben isn't cleared

      Fragile roles
        None

      Suggested rehearsals
        By 2027-01-10 11:00, Ben as Captain in Cove: helps 1 show

      Suggested swaps
        2027-01-10 11:00 Ben as Captain in Cove instead of Cy, who is away

      """
  })
}

// Three shows, of which two could each use a call on 2027-01-10.
const three_shows = Park {
  parts: [
    "Ana,Pirate Cove,Captain,2027-01-02",
    "Fay,Ice Gala,Queen,2027-01-02",
    "Hal,Night Parade,Drummer,2027-01-03",
    "Ben,Pirate Cove,Captain,",
    "Gus,Ice Gala,Queen,",
  ],
  showings: [
    "2027-01-11,11:00,11:30,Pirate Cove,Captain,Ana",
    "2027-01-11,15:00,15:30,Ice Gala,Queen,Fay",
  ],
  slots: ["2027-01-10,08:00,09:00,Pirate Cove,,", "2027-01-10,09:00,10:00,Ice Gala,,"],
  changes: ["C1,2027-01-11,Ice Gala,,New finale"],
}

test "with --show, the calls are still the whole park's, and every show's rows are remembered"
    with scenarios {
  with_park(three_shows, () => {
    expect printed("update park --rehearsals 1 --show 'Pirate Cove'", "2027-01-09") == """
      Pirate Cove from 2027-01-09 to 2027-01-22, on today's clearances: 0 safe, 1 fragile, 0 not covered

      New lapses
        None

      Missed changes
        None

      Fragile roles
        Captain in Pirate Cove depends on Ana for 1 show from 2027-01-11 11:00

      Rehearsal calls
        None

      Suggested swaps
        None

      """

    write_rows("log.csv")
    write_rows("changes.csv")
    expect printed("update park --rehearsals 2 --days 3 --show 'Ice Gala'", "2027-01-09") == """
      Ice Gala from 2027-01-09 to 2027-01-11, on today's clearances: 0 safe, 0 fragile, 1 not covered

      New lapses
        None

      Missed changes
        None

      Planned, but not cleared for that day
        Fay as Queen in Ice Gala, for 1 show from 2027-01-11 15:00

      Shows that can't be cast
        2027-01-11 15:00 Queen in Ice Gala: Fay isn't cleared, Gus isn't cleared

      Fragile roles
        None

      Rehearsal calls
        2027-01-10 09:00 to 10:00 Ice Gala: helps 1 show
          Fay as Queen, with C1

      Suggested swaps
        None

      """
  })
}

test "with --show, every show's corrections are listed, and its mistakes refused" with scenarios {
  with_park(three_shows, () => {
    _ = printed("update park --show 'Pirate Cove'", "2027-01-09")
    write_rows("log.csv", "1,2027-01-04,rehearsal,completed,Ana,Pirate Cove,Captain,")
    expect printed("update park --amend --show 'Night Parade'", "2027-01-09") == """
      Night Parade from 2027-01-09 to 2027-01-22, on today's clearances: 0 safe, 0 fragile, 0 not covered

      Corrections
        Entry 1 is now as log.csv has it

      New lapses
        None

      Missed changes
        None

      Fragile roles
        None

      Rehearsal calls
        None

      Suggested swaps
        None

      """

    saved = read_file("park/memory.json")
    write_rows("log.csv", "4,2027-01-05,rehearsal,completed,Zed,Ice Gala,Queen,")
    expect run_command("--today 2027-01-09 update park --show 'Pirate Cove'")
      == refused(1, "log.csv, line 2: performers.csv has nobody called Zed")
    expect read_file("park/memory.json") == saved
  })
}

test "a show's report has its people and roles that are gone, and a show that's gone has to wait"
    with scenarios {
  with_example(() => {
    played = `{"date":"2026-11-30","kind":"performance","status":"completed",`
    entries: List<Text> = [
      `"a":` + played + `"performer":"zed","show":"ice gala","role":"yeti"}`,
      `"b":` + played + `"performer":"ana","show":"old revue","role":"host"}`,
    ]

    write_file("park/memory.json", `{"entries":{` + entries.join(",") + `},"notes":{}}`)
    expect went_on_uncleared("2027-01-07", "--show 'Ice Gala'")
      == ["zed as yeti in Ice Gala, for 1 show from 2026-11-30"]
    expect went_on_uncleared("2027-01-08") == [
      "Eli as Stowaway in Pirate Cove, for 1 show from 2027-01-04",
      "Ana as host in old revue, for 1 show from 2026-11-30",
    ]
  })
}

test "a correction makes a lapse new again, even if only another show's report saw it"
    with scenarios {
  with_example(() => {
    fog = "id,date,show,role,note,withdrawn\nC3,2027-01-06,Ice Gala,Queen,Fog"
    add_rows("changes.csv", "C3,2027-01-06,Ice Gala,Queen,Fog,no")
    _ = printed("update park")

    // Without C3, Fay is still cleared, and Gus was through 2027-01-11.
    write_file("park/changes.csv", "{fog},yes")
    _ = printed("update park --amend --show 'Pirate Cove'", "2027-01-12")
    write_file("park/changes.csv", "{fog},no")
    expect listed(printed("update park --amend", "2027-01-13"), "New lapses", ":")
      == ["Fay as Queen in Ice Gala", "Gus as Queen in Ice Gala"]
  })
}

// Cy has one role, which he rehearsed before C1. `title` is its show and its name, as in
// "Cove,Mate", and `changed` is the show and the role that C1 is for.
fn cy_as(title: Str, changed: Str = "Cove,Mate") -> Park {
  Park {
    parts: ["Cy,{title},2027-01-02"],
    showings: ["2027-01-10,11:00,12:00,{title},Cy"],
    changes: ["C1,2027-01-05,{changed},Enter by the ladder"],
  }
}

// The report on a park in which Cy has missed C1.
fn ladder_report(role: Str, corrections: Str = "") -> Text {
  """
    Shows from 2027-01-08 to 2027-01-21, on today's clearances: 0 safe, 0 fragile, 1 not covered
    {corrections}
    New lapses
      Cy as {role} in Cove: missed C1

    Missed changes
      Cy as {role} in Cove: C1 of 2027-01-05, Enter by the ladder

    Planned, but not cleared for that day
      Cy as {role} in Cove, for 1 show from 2027-01-10 11:00

    Shows that can't be cast
      2027-01-10 11:00 {role} in Cove: Cy isn't cleared

    Fragile roles
      None

    Suggested rehearsals
      By 2027-01-10 11:00, Cy as {role} in Cove, with C1: helps 1 show

    Suggested swaps
      None

    If that's done, and the shows go on as cast
      0 safe, 1 fragile, 0 not covered
      {role} in Cove is still at risk in 1 show, and has no understudy

    """
}

// The scene starts once an update has remembered that Cy missed C1 as Mate.
fn with_missed_change(changed: Str, scene: fn()) {
  with_park(cy_as("Cove,Mate", changed), () => {
    expect printed("update park", "2027-01-08") == ladder_report("Mate")
    scene()
  })
}

fn expect_renaming_refused(options: Str = "--amend") {
  saved = read_file("park/memory.json")
  expect run_command("--today 2027-01-08 update park {options}") == refused(
    1,
    "log.csv, line 2: this row is moved out of a role that's gone, and change C1 would be left behind. Correct or withdraw C1 in changes.csv, and run update with --amend",
  )
  expect read_file("park/memory.json") == saved
}

test "a role can't be renamed until its changes are corrected too" with scenarios {
  with_missed_change("Cove,Mate", () => {
    cy_as("Cove,Bosun").write()
    if each(false, true) { write_rows("changes.csv") }
    expect_renaming_refused()

    cy_as("Cove,Bosun", changed: "Cove,Bosun").write()
    corrections = "\nCorrections\n  Change C1 is now as changes.csv has it\n  Entry 0 is now as log.csv has it\n"
    expect printed("update park --amend", "2027-01-08") == ladder_report("Bosun", corrections)
  })
}

test "nor can a show, though a change for the whole show follows a renamed role" with scenarios {
  with_missed_change("Cove,", () => {
    cy_as("Lagoon,Mate", changed: "Cove,").write()
    expect_renaming_refused()

    cy_as("Cove,Bosun", changed: "Cove,").write()
    expect printed("update park --amend", "2027-01-08")
      == ladder_report("Bosun", "\nCorrections\n  Entry 0 is now as log.csv has it\n")
  })
}

test "a change can be withdrawn under a role's old name, even if a moved row taught it"
    with scenarios {
  with_missed_change("Cove,Mate", () => {
    row = "1,2027-01-06,rehearsal,completed,Cy,Cove,Mate,{each("", "C1")}"
    write_rows("log.csv", row)
    _ = printed("update park", "2027-01-08")

    cy_as("Cove,Bosun").write()
    write_rows("log.csv", row.replace("Mate", "Bosun"))
    expect_renaming_refused()

    write_file(
      "park/changes.csv",
      "id,date,show,role,note,withdrawn\nC1,2027-01-05,Cove,Mate,Enter by the ladder,yes",
    )
    expect section(printed("update park --amend", "2027-01-08"), "Corrections")
      == ["Change C1 is now as changes.csv has it", "Entry 1 is now as log.csv has it"]
  })
}

test "a planned rehearsal can be moved out of a role that's gone, but not completed in the move"
    with scenarios {
  with_missed_change("Cove,Mate", () => {
    row = "1,2027-01-08,rehearsal,planned,Cy,Cove,Mate,"
    write_rows("log.csv", row)
    _ = printed("update park", "2027-01-08")

    cy_as("Cove,Bosun").write()
    moved = row.replace("Mate", "Bosun")
    write_rows("log.csv", moved.replace("planned", "completed"))
    expect_renaming_refused(each("", "--amend"))

    write_rows("log.csv", moved)
    expect printed("update park", "2027-01-08").contains("Bosun in Cove: Cy isn't cleared")
  })
}

test "a role with a missed change can be cut, and a row can leave a role that's still there"
    with scenarios {
  with_missed_change("Cove,Mate", () => {
    cy_as(each("Cove,Cook", "Gala,Queen")).write()
    if each(false, true) {
      write_rows("log.csv", "0,2027-01-02,rehearsal,completed,Cy,Cove,Mate,")
    } else {
      add_rows("roles.csv", "Cove,Mate,30")
    }

    expect section(printed("update park --amend", "2027-01-08"), "Missed changes") == ["None"]
  })
}

// Ana is on in last night's Cove until 00:30, and could also play Queen. `meanwhile` is the row of
// another showing.
fn ana_on_in_cove(meanwhile: Str) -> Park {
  Park {
    parts: [
      "Ana,Cove,Mate,2027-01-07",
      "Ben,Cove,Mate,2027-01-07",
      "Fay,Gala,Queen,2027-01-07",
      "Ana,Gala,Queen,2027-01-07",
    ],
    showings: ["2027-01-08,23:30,00:30,Cove,Mate,Ana", meanwhile],
  }
}

test "someone who's on stage isn't taken off it to save another show" with scenarios {
  park = Park {
    ..ana_on_in_cove("2027-01-09,00:10,01:00,Gala,Queen,Fay"),
    away: ["Fay,2027-01-09,"],
  }

  with_park(park, () => {
    expect printed("update park", "2027-01-09") == """
      Shows from 2027-01-09 to 2027-01-22, on today's clearances: 1 safe, 0 fragile, 1 not covered

      New lapses
        None

      Missed changes
        None

      Shows that can't be cast
        2027-01-09 00:10 Queen in Gala: Fay is away, Ana is needed as Mate in Cove

      Fragile roles
        None

      Suggested rehearsals
        None

      Suggested swaps
        None

      If that's done, and the shows go on as cast
        1 safe, 0 fragile, 1 not covered
        2027-01-09 00:10 Gala is still not covered
        Queen in Gala is still at risk in 1 show

      """
  })
}

test "a booking is dropped for someone who's on stage" with scenarios {
  var park = ana_on_in_cove("2027-01-09,00:05,00:20,Parade,Drummer,Hal")
  park.parts.push("Hal,Parade,Drummer,2027-01-07")
  park.slots = ["2027-01-09,00:10,01:00,Gala,Queen,Ana"]
  expected = """
    Shows from 2027-01-09 to 2027-01-22, on today's clearances: 1 safe, 1 fragile, 0 not covered

    New lapses
      None

    Missed changes
      None

    Fragile roles
      Drummer in Parade depends on Hal for 1 show from 2027-01-09 00:05

    Rehearsal calls
      2027-01-09 00:10 to 01:00 Gala: helps 0 shows
        Ana as Queen (drop this booking)

    Suggested swaps
      None

    If that's done, and the shows go on as cast
      1 safe, 1 fragile, 0 not covered
      Drummer in Parade is still at risk in 1 show, and has no understudy

    """

  expect_report(park, expected)
}

test "someone who's on stage is swapped out of another show, as needed elsewhere" with scenarios {
  with_park(ana_on_in_cove("2027-01-09,00:10,01:00,Gala,Queen,Ana"), () => {
    text = printed("update park", "2027-01-09")
    expect section(text, "Fragile roles")
      == ["Queen in Gala depends on Fay for 1 show from 2027-01-09 00:10"]
    expect section(text, "Suggested swaps")
      == ["2027-01-09 00:10 Fay as Queen in Gala instead of Ana, who is needed elsewhere"]
  })
}

test "someone who's on stage isn't due to rehearse before they come off" with scenarios {
  park = Park {
    parts: [
      "Ana,Cove,Mate,2027-01-07",
      "Fay,Gala,Queen,2027-01-07",
      "Ana,Gala,Queen,2026-01-07",
    ],
    showings: [
      "2027-01-08,23:30,00:30,Cove,Mate,Ana",
      "2027-01-09,00:10,01:00,Gala,Queen,Fay",
      "2027-01-09,00:50,01:40,Gala,Queen,Fay",
    ],
  }

  with_park(park, () => {
    expect section(printed("update park", "2027-01-09"), "Suggested rehearsals")
      == ["By 2027-01-09 00:50, Ana as Queen in Gala: helps 1 show"]
  })
}

test "a sheet says so if the plan cancels its show" with scenarios {
  park = Park {
    parts: [
      "Ana,Cove,Mate,2026-01-07",
      "Ana,Gala,Queen,2027-01-07",
    ],
    showings: [
      "2027-01-09,11:00,12:00,Gala,Queen,Ana",
      "2027-01-10,11:00,12:00,Cove,Mate,Ana",
      "2027-01-11,11:00,12:00,Cove,Mate,Ana",
    ],
    slots: ["2027-01-09,11:00,12:00,Cove,,"],
  }

  with_park(park, () => {
    expect printed("update park --show Gala", "2027-01-08") == """
      Gala from 2027-01-08 to 2027-01-21, on today's clearances: 0 safe, 1 fragile, 0 not covered

      New lapses
        None

      Missed changes
        None

      Fragile roles
        Queen in Gala depends on Ana for 1 show from 2027-01-09 11:00

      Rehearsal calls
        None

      Suggested swaps
        None

      If that's done, and the shows go on as cast
        2027-01-09 11:00 Gala is still not covered, and has no slot in time

      """

    expect not printed("update park --show Cove", "2027-01-08").contains(outcome)
  })
}

// Cy is away for a Cove that runs past the end of 2027-01-08. Ana and Ben could both stand in, and
// Ana is Gala's only Queen.
fn late_cove(later_showings: [Text]) -> Park {
  parts: List<Text> = ["Ana,Cove,Mate", "Ben,Cove,Mate", "Cy,Cove,Mate", "Ana,Gala,Queen"]
  Park {
    parts: parts.map(part => "{part},2027-01-07"),
    showings: copy later_showings + ["2027-01-08,23:30,00:30,Cove,Mate,Cy"],
    away: ["Cy,2027-01-08,"],
  }
}

test "a show after the last day is tested if it overlaps one that is" with scenarios {
  later: List<Text> = [
    "2027-01-09,00:00,01:00,Gala,Queen,Ana", "2027-01-09,01:00,02:00,Cove,Mate,Cy",
  ]
  with_park(late_cove(later), () => {
    expect printed("update park --days 1", "2027-01-08") == """
      Shows from 2027-01-08 to 2027-01-08, on today's clearances: 0 safe, 2 fragile, 0 not covered

      New lapses
        None

      Missed changes
        None

      Fragile roles
        Mate in Cove depends on Ben for 1 show from 2027-01-08 23:30
        Queen in Gala depends on Ana for 1 show from 2027-01-09 00:00

      Suggested rehearsals
        None

      Suggested swaps
        2027-01-08 23:30 Ben as Mate in Cove instead of Cy, who is away

      If that's done, and the shows go on as cast
        0 safe, 2 fragile, 0 not covered
        Mate in Cove is still at risk in 1 show
        Queen in Gala is still at risk in 1 show, and has no understudy

      """
  })
}

test "so is a slot after the last day" with scenarios {
  with_park(late_cove([]), () => {
    write_rows("rehearsals.csv", "2027-01-09,00:00,01:00,Gala,Queen,Ana")
    expect printed("update park --days 1", "2027-01-08") == """
      Shows from 2027-01-08 to 2027-01-08, on today's clearances: 1 safe, 0 fragile, 0 not covered

      New lapses
        None

      Missed changes
        None

      Fragile roles
        None

      Rehearsal calls
        2027-01-09 00:00 to 01:00 Gala: helps 0 shows
          Ana as Queen (booked)

      Suggested swaps
        2027-01-08 23:30 Ben as Mate in Cove instead of Cy, who is away

      If that's done, and the shows go on as cast
        0 safe, 1 fragile, 0 not covered
        Mate in Cove is still at risk in 1 show

      """
  })
}

test "a show after the last day may be linked through a slot, and its mistakes are then refused"
    with scenarios {
  later: List<Text> = ["2027-01-09,00:50,02:00,Gala,Queen,Zed", "2027-01-09,soon,,Revue,,"]
  with_park(late_cove(later), () => {
    write_rows("rehearsals.csv", "2027-01-09,00:20,00:50,Gala,,")
    _ = printed("update park --days 1", "2027-01-08")

    write_rows("rehearsals.csv", "2027-01-09,00:20,00:51,Gala,,")
    expect run_command("--today 2027-01-08 update park --days 1")
      == refused(1, "schedule.csv, line 2: performers.csv has nobody called Zed")
  })
}

test "a rehearsal teaches the changes for a show that's tested after the last day" with scenarios {
  with_park(late_cove(["2027-01-09,00:00,01:00,Gala,Queen,Ana"]), () => {
    add_rows("changes.csv", "C1,2027-01-09,Gala,Queen,New crown")
    expect section(printed("update park --days 1", "2027-01-08"), "Suggested rehearsals")
      == ["By 2027-01-09 00:00, Ana as Queen in Gala, with C1: helps 1 show"]
  })
}
