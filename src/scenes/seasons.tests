// Runs drawn seasons of updates, and compares their news with a plain model's.
import random
import server/scenarios { write_file }
import ../diary { Diary, Logged, Noted, Who, listed, section }
import ../main
import ./parks { printed }

// Each of the others differs from the first in just one way, so that a mix-up would show.
const season_parts = [
  Who { person: 0, show: 0, role: 0 },
  Who { person: 1, show: 0, role: 0 },
  Who { person: 0, show: 0, role: 1 },
  Who { person: 0, show: 1, role: 0 },
]

// Adds or corrects a row, perhaps days late, or changes the roles' limit.
fn write_up(edit book: Diary, edit rng: random.Rng, today: Int) {
  who = season_parts[rng.below(season_parts.size)]
  day = today - rng.below(4)
  match rng.below(12) {
    0 | 1 => {
      role: Int? = if rng.chance(0.5) { who.role } else { none }
      book.notes.push(Noted { day: day + rng.below(4), show: who.show, role })
    }
    2 => if not book.notes.is_empty() { book.notes[rng.below(book.notes.size)].is_withdrawn = true }
    3 => if not book.log.is_empty() {
      edit row = book.log[rng.below(book.log.size)]
      row.is_completed = not row.is_completed
    }
    4 => book.lapse_days = rng.between(1, 6)
    5..=7 => book.log.push(Logged { day, who, is_rehearsal: false, is_completed: rng.chance(0.8) })
    else => {
      var changes: List<Text> = if rng.chance(0.4) { ["all"] } else { [] }
      for id, note in book.notes {
        if note.show == who.show and (note.role else who.role) == who.role and rng.chance(0.4) {
          changes.push("C{id}")
        }
      }

      book.log.push(Logged { day, who, is_rehearsal: true, changes, is_completed: rng.chance(0.8) })
    }
  }
}

// What the stage manager has been told of a lapse that still stands.
data Told { day: Int, last_session_cleared: Int? }

// Which of the `shown` parts have lapses that are news today.
fn news(book: Diary, edit told: Map<Who, Told>, today: Int, shown: [Who]) -> List<Text> {
  for who in season_parts {
    now = book.standing(who, today)
    if not now.has_started or now.cleared_days.has(today) {
      _ = told.swap_remove(who)
      continue
    }

    is_known = told.get(who) is some(before)
      and before.last_session_cleared == now.last_session_cleared
      and now.cleared_days.all(day => day < before.day)
    if is_known { continue }
    if shown.has(who) {
      told[who] = Told { day: today, last_session_cleared: now.last_session_cleared }
    } else {
      _ = told.swap_remove(who)
    }
  }

  shown.filter(who => told.get(who)?.day == today).map(who => who.title())
}

fn missed_lines(book: Diary, today: Int, shown: [Who]) -> List<Text> {
  shown.flat_map(who => {
    now = book.standing(who, today)
    if now.has_started { now.missed.map(id => "{who.title()}: {id}") } else { [] }
  })
}

// The lines for the uncleared performances that are news today. `told` has the day on which each
// row of the log first was.
fn uncleared_lines(book: Diary, edit told: Map<Int, Int>, today: Int, shown: [Who]) -> List<Text> {
  var lines = List<Text>()
  for who in shown {
    var days = List<Int>()
    for id, row in book.log {
      if row.who != who or row.is_rehearsal or not row.is_completed { continue }
      if not book.is_cleared(who, row.day) and told.get_or_insert(id, today) == today {
        days.push(row.day)
      }
    }

    first = days.min() else continue
    lines.push("{who.title()}, for {days.size.with_noun("show", "shows")} from {diary.date(first)}")
  }

  lines
}

// If it `has_sheets`, most of the runs are for just one show.
fn expect_season(seed: Int, has_sheets: Bool) {
  scenarios.run(main.main, autostart: false, () => {
    var rng = random.new(seed), book = Diary { lapse_days: 3 }, today = 0
    var told = Map<Who, Told>(), told_uncleared = Map<Int, Int>(), remembered = Map<Text, Text>()
    write_file("park/schedule.csv", "date,start,end,show,role,performer")
    for _ in 0..20 {
      today += [0, 1, 1, 2, 5][rng.below(5)]
      for _ in 0..rng.below(5) { write_up(edit book, edit rng, today) }

      // A row that has been taken in may be left in its file, or cleared out.
      files = book.files(season_parts)
      for (name, text) in files {
        known = (remembered.get(name) else "").lines()
        rows =
          text.lines().filter(it => it.starts_with("id,") or not known.has(it) or rng.chance(0.3))
        write_file("park/{name}", rows.join("\n"))
      }

      if rng.chance(0.2) {
        process = scenarios.start_command("--today {diary.date(today)} update park --amend")
        process.close_output()
        expect process.wait_for_exit(1m) == 2
        continue
      }

      show: Int? = if has_sheets and rng.chance(0.8) { rng.below(2) } else { none }
      shown = season_parts.filter(who => (show else who.show) == who.show)
      option = if show is some(number) { "--show S{number}" } else { "" }
      text = printed("update park --amend {option}", "{diary.date(today)}")
      expect listed(text, "New lapses", ":") == news(book, edit told, today, shown)
      expect section(text, "Went on uncleared")
        == uncleared_lines(book, edit told_uncleared, today, shown)
      expect listed(text, "Missed changes", " of ").sorted()
        == missed_lines(book, today, shown).sorted()
      remembered = Map.of_pairs(files.filter(((_, rows)) => rows.starts_with("id,")))
    }
  })
}

test "over a season of runs, some of which fail, each warning is news on just one day" (seed: Int)
    with scenarios {
  expect_season(seed, has_sheets: false)
}

test "with --show too, each warning is news on the first day that a report takes in its show" (
  seed: Int,
) with scenarios {
  expect_season(seed, has_sheets: true)
}
