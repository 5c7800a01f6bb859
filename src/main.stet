import cli
import io
import system
import time
import zone
import ./coverage
import ./folder { Books }
import ./forecast { Forecast }
import ./memory
import ./planner
import ./report
import ./scope
import ./sheet
import ./timetable { Period }

// Keeps track of who is cleared for which role, and picks the rehearsals that protect the most
// shows. FOLDER has roles.csv, performers.csv, changes.csv, log.csv and schedule.csv, and may have
// away.csv and rehearsals.csv. For one show's report, use `update --show NAME`.
data Options {
  today: time.Date?,  // run as if at the start of this day
  command: Command,
}

type Command =
  | update(folder: cli.File, Update)  // remember what's new, and report on it
  | status(folder: cli.File)          // list who is ready for what

pub type DayCount = Int where it >= 1

pub data Update {
  days: DayCount = 14,   // how many days of shows to test, counting today
  rehearsals: Size = 3,  // how many rehearsals, or new calls, there's time for
  amend: Bool,           // let rows correct what's remembered under their ids
  show: Text?,           // cut the report down to this show
}

Update is cli.Cli { show as "--show NAME" }
Options is cli.Cli { today as "--today DATE", command as "COMMAND" }

data PastTheCalendar {}

pub data Now { date: time.Date, minutes_gone: Int = 0 }

fn local_now() -> Now {
  local = zone.local(system.time_zone()).to_local(Clock.now())
  Now { date: local.date, minutes_gone: local.time.hour * 60 + local.time.minute }
}

// No other command saves the memory, and nothing else writes a file.
claim never uses folder.save except [update]
claim never uses files except [files.read, io.lock, folder.save]

fn update(place: Path, now: Now, options: Update) {
  // Nothing is remembered as reported until the report has been written.
  claim before folder.save(_, _) { io.write_stdout returned _ }

  // What's saved has all that was remembered, and only --amend can alter that.
  claim before folder.save(_, saved) {
    last folder.read_memory returned was and memory.keeps_rows(was, saved.memory, options.amend)
  }

  // It's just what was read from the log and the changes, so no call or booking is in it.
  claim before folder.save(_, saved) { last folder.read returned was and identical(saved, was) }

  // Whichever show it's about, the report is of the whole schedule's review and plan.
  claim before report.update(_, shown, shown_review, shown_best) {
    last folder.read_timetable returned all
      and identical(shown.blocks, all.blocks)
      and last coverage.review(_, _, reviewed) returned found
      and identical(reviewed, all.blocks)
      and identical(shown_review, found)
      and last planner.best_plan(planned, limit) returned chosen
      and identical(planned, shown)
      and limit == options.rehearsals
      and identical(shown_best, chosen)
  }

  _lock = io.lock("{place}/")
  briefing = prepare(place, now, options)
  io.write_stdout(briefing.report)
  folder.save(place, briefing.books)
}

// `best` is the plan that the report tells of. Tests need it, since the report names no safe show.
pub data Briefing { books: Books, best: Forecast, report: Text }

// All of an update but printing and saving.
pub fn prepare(place: Path, now: Now, options: Update) -> Briefing {
  books = folder.read(place, now.date, options.amend, options.show)
  last = now.date.plus_days(options.days - 1) else fail PastTheCalendar {}
  tested = folder.read_timetable(place, books, Period {
    first: now.date.day_number(),
    last: last.day_number(),
    minutes_gone: now.minutes_gone,
  })

  review = coverage.review(books.company, books.clearances, tested.blocks)
  outlook = tested.outlook(books.company, books.clearances)
  best = planner.best_plan(outlook, options.rehearsals)
  text = report.update(books, outlook, review, best)
  Briefing { books, best, report: text }
}

fn run(options: Options) {
  now = if options.today is some(date) { Now { date } } else { local_now() }
  match options.command {
    :update(place, choices) => update(place.path(), now, choices)
    :status(place) => io.write_stdout(report.status(folder.read(place.path(), now.date)))
  }
}

fn complain(exit_code: u8, message: Str) -> u8 {
  io.report(exit_code, "understudy: {system.unquoted_line(message)}")
}

fn main() -> u8 {
  options = cli.read<Options>("understudy") catch e { return cli.report(e) }
  run(options) catch failure {
    return match failure {
      sheet.Problem(e) => complain(1, "{e.file}, line {e.line}: {e.message}")
      folder.DamagedMemory(e) =>
        complain(2, "memory.json is damaged, so restore it from a backup: {e.reason}")
      scope.UnknownShow(e) => complain(2, "--show: roles.csv has no show called {e.name}")
      PastTheCalendar(_) => complain(2, "--days goes past the year 9999")
      io.Error(e) => complain(2, "{e}")
      zone.UnknownZone(e) => complain(2, "{e}")
    }
  }

  0
}
