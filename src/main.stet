import cli
import io
import system
import time
import zone
import ./folder
import ./report
import ./sheet

// Keeps track of who is cleared for which role, and picks the rehearsals that protect the most
// shows. FOLDER has roles.csv, performers.csv, changes.csv and log.csv, and may have away.csv.
data Options {
  today: time.Date?,  // take this as today's date
  command: Command,
}

type Command =
  | status(folder: cli.File)  // list who is ready for what

Options is cli.Cli { today as "--today DATE", command as "COMMAND" }

fn local_date() -> time.Date { zone.local(system.time_zone()).to_local(Clock.now()).date }

fn run(options: Options) {
  today = options.today else local_date()
  match options.command {
    :status(place) => io.write_stdout(report.status(folder.read(place.path(), today)))
  }
}

fn complain(exit_code: u8, message: Str) -> u8 {
  io.report(exit_code, "understudy: {system.unquoted_line(message)}")
}

fn main() -> u8 {
  options = cli.read<Options>("understudy") catch e { return cli.report(e) }
  run(options) catch failure {
    return match failure {
      sheet.Problem(e) => complain(1, "{e.file}, line {e.line}: {e.message}")
      io.Error(e) => complain(2, "{e}")
      zone.UnknownZone(e) => complain(2, "{e}")
    }
  }

  0
}
