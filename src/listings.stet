// Reads schedule.csv or rehearsals.csv, which have the same columns.
//
// Only the rows that are tested have to be right, and which those are depends on the times in both
// files. So `read` takes just each row's times, and `drafts` checks the rows that are then picked.
import ./casting { Span }
import ./clearance { Day }
import ./company { Company, Part }
import ./sheet { KeptRows, Problem, Row }

pub const minutes_per_day = 24 * 60
const columns: List<Str> = ["date", "start", "end", "show", "role", "performer"]

pub table File | path: Str {
  schedule     | "schedule.csv"
  rehearsals   | "rehearsals.csv"
}

// When a row is. `start` is none if that cell isn't a time, and `span` if either is wrong.
pub data Times { day: Day, start: Int?, span: Span? }

pub type Listings {
  file: File,
  rows: KeptRows,
  times: List<Times> = [],  // by row

  // The mistake that stopped the reading. It's refused after any in the rows above it.
  unreadable: Problem? = none,
}

// A showing or a slot, as its rows give it. `planned` goes from a role to its performer.
pub data Draft {
  show: Size,
  day: Day,
  span: Span,
  has_begun: Bool,
  is_on_stage: Bool = false,
  planned: Map<Size, Size> = Map(),
}

// Keeps the rows from the `first` day on. Earlier ones only need a valid date.
pub fn read(file: File, text: Str, first: Day) -> Listings {
  var listings = Listings { file, rows: KeptRows() }
  sheet.each_row(file.path, text, columns, row => {
    day = row.date("date").day_number()
    if day < first { return }
    listings.rows.push(row)
    listings.times.push(times_in(row, day))
  }) catch problem {
    listings.unreadable = problem
  }

  listings
}

// An end that's earlier than the start is on the next day.
fn times_in(row: Row, day: Day) -> Times {
  (start, end) = (minute_in(row, "start", day), minute_in(row, "end", day))
  var span: Span? = none
  if start is some(from) and end is some(to) and from != to {
    span = Span { start: from, end: if to < from { to + minutes_per_day } else { to } }
  }

  Times { day, start, span }
}

fn minute_in(row: Row, column: Str, day: Day) -> Int? {
  day * minutes_per_day + try parse_minute(row.optional(column))
}

// Spreadsheets may write 09:30 as 9:30 or 09:30:00.
fn parse_minute(text: Str) -> Int? {
  (hours, some(rest)) = text.cut(':') else return none
  minutes = rest.strip_suffix(":00") else rest
  hour = try hours.parse_digits(10)
  minute = try minutes.parse_digits(10)
  if hour < 24 and minute < 60 and minutes.size == 2 { Int(hour) * 60 + Int(minute) } else { none }
}

pub fn Listings.spans(self) -> List<Span> { @times.filter_map(it => it.span) }

// Checks the rows that are picked, and gathers them by their starts and shows. A row of something
// that `is_over` is left out, and only needs a valid show and times.
pub fn Listings.drafts(
  self,
  company: Company,
  now: Int,
  is_picked: fn(Times) -> Bool,
  is_over: fn(Draft) -> Bool,
) -> List<Draft> {
  var drafts = Map<(Int, Size), Draft>(), booked = Map<Size, List<Span>>()
  for at, times in @times {
    if not is_picked(times) { continue }
    row = @rows.row(at)
    show = company.show_in(row)
    span = times.span else fail mistake_in_times(row)
    uncast = Draft { show, day: times.day, span, has_begun: span.start < now }
    if is_over(uncast) { continue }

    edit draft = drafts.get_or_insert((span.start, show), uncast)
    if draft.span != span {
      fail row.problem("an earlier row gives this show another end")
    }

    if row.optional("performer").is_empty() {
      if not row.optional("role").is_empty() { _ = company.role_in(row) }
      continue
    }

    Part { performer, role } = company.parts[company.part_in(row)]
    if draft.planned.has(role) { fail row.problem("an earlier row casts this role too") }
    draft.planned[role] = performer

    // Someone may be planned for two shows at once, since a swap can mend that.
    if @file == :rehearsals {
      edit spans = booked.get_or_insert(performer, [])
      if spans.any(it => it.overlaps(span)) {
        name = company.performers[performer].name
        fail row.problem("an earlier row books {name} at this time too")
      }

      spans.push(span)
    }
  }

  if @unreadable is some(problem) { fail problem }
  drafts.values()
}

// Says why a row has no span.
fn mistake_in_times(row: Row) -> Problem {
  for column in ["start", "end"] {
    cell = row.optional(column)
    if cell.is_empty() { return row.problem("{column} is blank") }
    if parse_minute(cell) is none {
      return row.problem("{column} must be a time like 14:30, not {cell}")
    }
  }

  row.problem("the show ends as it starts")
}
