// Reads the stage manager's folder, and saves the memory there.
import io
import json { Json, RawJson }
import time
import ./clearance { Clearance }
import ./company { Company }
import ./intake
import ./memory { Memory }
import ./readiness
import ./scope { Scope }
import ./timetable { Period, Timetable }
import ./uncleared

// The memory with the files' rows added to it, and what follows from that. The news is only that
// in `scope`, and the memory has no other news as reported.
pub data Books {
  today: time.Date,
  company: Company,
  scope: Scope,
  memory: Memory,
  clearances: List<Clearance>,    // by part
  new_lapses: List<Size>,         // parts
  went_on_uncleared: List<Text>,  // the ids of the entries that are news
  amended_changes: List<Text>,
  amended_entries: List<Text>,
}

pub data DamagedMemory { reason: Text }

pub fn read(folder: Path, today: time.Date, may_amend: Bool = false, show: Str? = none) -> Books {
  claim if succeeds {
    last read_memory returned was and memory.keeps_rows(was, result.memory, may_amend)
  }

  roles = io.read_text("{folder}/roles.csv")
  performers = io.read_text("{folder}/performers.csv")
  troupe = company.read(roles, performers, read_if_there("{folder}/away.csv"))
  shown = scope.named(troupe, show)

  var kept = read_memory(folder)
  changes = io.read_text("{folder}/changes.csv")
  amended_changes = intake.read_changes(edit kept, troupe, changes, may_amend)
  log = io.read_text("{folder}/log.csv")
  amended_entries = intake.read_log(edit kept, troupe, log, today, may_amend)

  clearances = readiness.clearances(troupe, kept, today)
  new_lapses = readiness.note_lapses(edit kept, troupe, clearances, today, shown)
  went_on_uncleared = kept.note_uncleared(uncleared.performances(troupe, kept, today, shown), today)
  Books {
    today,
    company: troupe,
    scope: shown,
    memory: kept,
    clearances,
    new_lapses,
    went_on_uncleared,
    amended_changes,
    amended_entries,
  }
}

pub fn read_timetable(folder: Path, books: Books, period: Period) -> Timetable {
  showings = io.read_text("{folder}/schedule.csv")
  slots = read_if_there("{folder}/rehearsals.csv")
  timetable.read(books.company, books.clearances, showings, slots, period)
}

// The caller has to hold the folder's lock from before it read the books.
pub fn save(folder: Path, books: Books) {
  io.save("{folder}/memory.json", json.encode(books.memory))
}

fn read_memory(folder: Path) -> Memory {
  saved = read_if_there("{folder}/memory.json") else return Memory.empty()
  {
    kept = json.decode_saved<Memory>(saved)
    if kept.entries.is_empty() or kept.notes.is_empty() { _ = json.decode<Outline>(saved) }
    kept
  } catch e {
    fail DamagedMemory { reason: "{e}" }
  }
}

// What every memory.json has been saved with. A Memory would read either as empty if it were lost.
data Outline { entries: Map<Text, RawJson>, notes: Map<Text, RawJson> }
Outline is Json

// A link whose file is gone is still there, and can't be read.
fn read_if_there(path: Path) -> Text? {
  if io.exists(path) { io.read_text(path) } else { none }
}
