// Reads the stage manager's folder.
import io
import time
import ./clearance { Clearance }
import ./company { Company }
import ./intake
import ./memory { Memory }
import ./readiness

// The memory with the files' rows added to it, and what follows from that.
pub data Books {
  today: time.Date,
  company: Company,
  memory: Memory,
  clearances: List<Clearance>,  // by part
}

pub fn read(folder: Path, today: time.Date) -> Books {
  roles = io.read_text("{folder}/roles.csv")
  performers = io.read_text("{folder}/performers.csv")
  troupe = company.read(roles, performers, read_if_there("{folder}/away.csv"))

  var kept = Memory.empty()
  _ = intake.read_changes(edit kept, troupe, io.read_text("{folder}/changes.csv"), false)
  _ = intake.read_log(edit kept, troupe, io.read_text("{folder}/log.csv"), today, false)
  clearances = readiness.clearances(troupe, kept, today)
  Books { today, company: troupe, memory: kept, clearances }
}

fn read_if_there(path: Path) -> Text? {
  some(io.read_text(path)) catch io.Error { reason: :missing, .. } { none }
}
