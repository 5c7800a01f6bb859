// What's kept from one run to the next. Names are kept as `unicode.name_key` gives them.
import json { Json }
import time

pub type Kind = performance | rehearsal
pub type Status = completed | planned | canceled | stopped

// A row of log.csv.
pub data Entry {
  date: time.Date,
  kind: Kind,
  status: Status,
  performer: Text,
  show: Text,
  role: Text,
  changes: List<Text> = [],
  has_all_changes: Bool = false,
}

// A row of changes.csv. Without a role, it's for everyone in the show.
pub data Note { date: time.Date, show: Text, role: Text?, text: Text, is_withdrawn: Bool = false }

// A part, named in a way that doesn't depend on the order of any file.
pub data PartKey { performer: Text, show: Text, role: Text }

pub fn Entry.part(self) -> PartKey { PartKey { performer: @performer, show: @show, role: @role } }

// Someone who's cleared again and then lapses again has a later `last_cleared`.
pub data Lapse { part: PartKey, last_cleared: time.Date? }
pub data ReportedLapse { lapse: Lapse, first_reported: time.Date }

// A performance without clearance, as the stage manager was told of it.
pub data ReportedPerformance { part: PartKey, date: time.Date, first_reported: time.Date }

pub type Memory {
  pub readonly entries: Map<Text, Entry> = Map(),
  pub readonly notes: Map<Text, Note> = Map(),
  pub reported: List<ReportedLapse> = [],  // the lapses that stood at the last update
  pub readonly reported_uncleared: Map<Text, ReportedPerformance> = Map(),  // by their entries' ids
}

pub Memory is Json { is_saved = true }

pub fn Memory.empty() -> Memory { Memory {} }

pub fn Note.applies_to(self, show: Str, role: Str) -> Bool {
  @show == show and (@role is none or @role == role)
}

// Every row is still there, and unless it `may_amend`, only an entry that was just planned has
// changed.
pub spec fn keeps_rows(was: Memory, now: Memory, may_amend: Bool) -> Bool {
  (every id, entry in was.entries {
    now.entries.has(id) and (may_amend or entry.status == :planned or now.entries.get(id) == entry)
  })
    and every id, note in was.notes {
      now.notes.has(id) and (may_amend or now.notes.get(id) == note)
    }
}

// `contradicts` means that the row wasn't kept, since it would rewrite what has been recorded.
pub type Outcome = kept | amended | contradicts

// An entry that's only planned may change freely, as to completed or to another day.
pub fn Memory.keep_entry(edit self, id: Str, entry: Entry, may_amend: Bool) -> Outcome {
  claim every known, before in old @entries {
    @entries.has(known)
      and if before.status != :planned and not (may_amend and known == id) {
        @entries.get(known) == before
      }
  }

  claim if result != :contradicts { @entries.get(id) == entry }
  claim every other: Text {
    if other != id or result == :contradicts { @entries.get(other) == (old @entries).get(other) }
  }

  claim if may_amend or not (old @entries).has(id) { result != :contradicts }

  // Whatever is put in the place of something that happened is owned up to.
  claim if (old @entries).get(id) is some(before) {
    (result == :kept) == (before.status == :planned or before == entry)
  }

  claim identical(@notes, old @notes)

  is_rewrite = @entries.get(id) is some(before) and before.status != :planned and before != entry
  if is_rewrite and not may_amend { return :contradicts }
  @entries[id] = entry
  if is_rewrite { :amended } else { :kept }
}

pub fn Memory.keep_note(edit self, id: Str, note: Note, may_amend: Bool) -> Outcome {
  claim every known, before in old @notes {
    @notes.has(known) and if not (may_amend and known == id) { @notes.get(known) == before }
  }

  claim if result != :contradicts { @notes.get(id) == note }
  claim if may_amend or not (old @notes).has(id) { result != :contradicts }
  claim identical(@entries, old @entries)

  is_rewrite = @notes.get(id) is some(before) and before != note
  if is_rewrite and not may_amend { return :contradicts }
  @notes[id] = note
  if is_rewrite { :amended } else { :kept }
}

// Whether an entry was reported as uncleared before today, with the part and date that it has now.
fn Memory.was_reported(self, id: Str, today: time.Date) -> Bool {
  @entries.get(id) is some(entry)
    and @reported_uncleared.get(id) is some(report)
    and report.part == entry.part()
    and report.date == entry.date
    and report.first_reported < today
}

// Takes the ids of the uncleared performances, and returns those that are news. Like a lapse, one
// is news for the whole of the day on which it's first reported.
pub fn Memory.note_uncleared(edit self, ids: [Text], today: time.Date) -> List<Text> {
  claim every id: Text {
    result.has(id) == (ids.has(id) and not (old self).was_reported(id, today))
  }

  // Nothing is remembered as reported unless it's reported now or was before.
  claim every id: Text {
    result.has(id) or @reported_uncleared.get(id) == (old @reported_uncleared).get(id)
  }

  claim identical(@entries, old @entries) and identical(@notes, old @notes)

  news = ids.filter(id => not @was_reported(id, today))
  for id in news {
    entry = @entries.get(id) else panic("an uncleared performance is one of the entries")
    @reported_uncleared[id] = ReportedPerformance {
      part: entry.part(),
      date: entry.date,
      first_reported: today,
    }
  }

  news
}
