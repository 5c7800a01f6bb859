// Reads the stage manager's CSV files, and says where one of them is wrong.
import csv
import time
import unicode

pub data Problem { file: Text, line: Int, message: Text }

pub type Row { file: Str, line: Int, names: [Text], cells: [Text] }

// Passes on each row that isn't blank. The file needs all of `columns`, and may have others.
pub fn each_row(file: Str, text: Str, columns: [Str], handle: fn(Row) fails Problem) {
  {
    var reader = csv.named_reader(text, ',')
    reader.rename_columns(name => unicode.name_key(name))
    for column in columns {
      if not reader.names.any(name => name == column) {
        fail Problem { file, line: 1, message: "there's no column called {column}" }
      }
    }

    while reader.next() {
      if reader.row.all(cell => cell.is_blank()) { continue }
      handle(Row { file, line: reader.line, names: reader.names, cells: reader.row })
    }
  } catch csv.ParseError(e) {
    fail Problem { file, line: e.line, message: "{e.kind.message()}" }
  }
}

pub fn Row.problem(self, message: Str) -> Problem { Problem { file: @file, line: @line, message } }

// Puts text on one line, with single spaces between its words.
pub fn single_spaced(text: Str) -> Text { unicode.trim(text).words().list().join(" ") }

// Returns a cell, single-spaced. It's empty if there's no such column.
pub fn Row.optional(self, column: Str) -> Text {
  at = @names.find_where(name => name == column) else return ""
  single_spaced(@cells[at])
}

pub fn Row.text(self, column: Str) -> Text {
  cell = @optional(column)
  if cell.is_empty() { fail @problem("{column} is blank") }
  cell
}

pub fn Row.date(self, column: Str) -> time.Date {
  cell = @text(column)
  time.Date.parse(cell) else fail @problem("{column} must be a date like 2027-01-31, not {cell}")
}

// Copies of some of one file's rows, for a caller that can't check them as they're read.
pub type KeptRows { file: Text = "", names: List<Text> = [], rows: List<(Int, List<Text>)> = [] }

pub fn KeptRows.new() -> KeptRows { KeptRows {} }

pub fn KeptRows.push(edit self, row: Row) {
  if @rows.is_empty() { (@file, @names) = (copy row.file, copy row.names) }
  @rows.push((row.line, copy row.cells))
}

pub fn KeptRows.row(self, at: Size) -> Row {
  Row { file: @file, line: @rows[at].0, names: @names, cells: @rows[at].1 }
}
