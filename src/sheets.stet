// Reads a CSV file a row at a time, and says where any mistake in it is.
import csv
import io
import streams

// A mistake in an input file. The message begins with the file and the line.
pub data BadInput { message: Text }

pub unique type Sheet {
  name: Text,
  input: io.Reader,
  lines: streams.LineReader,
  rows: csv.LineReader,
}

// Opens the file, and reads its header.
pub fn open(path: Path) -> Sheet {
  // Only a column that's asked for needs a name of its own, and `column` checks that.
  header_rules = csv.HeaderRules { duplicate_names: :first }
  rows = csv.named_line_reader_with(csv.Options { header_rules })
  lines = streams.LineReader.new_fail_fast(max_line_bytes: rows.max_row_bytes)
  var sheet = Sheet { name: "{path}", input: io.reader(path), lines, rows }
  while sheet.rows.names.is_empty() {
    if sheet.read_line() is none { fail sheet.file_mistake("there's no header row") }
  }

  sheet
}

pub fn Sheet.header(self) -> [Text] { @rows.names }

// Finds a column that the file has to have.
pub fn Sheet.column(self, name: Str) -> Size {
  @optional_column(name) else fail @file_mistake("there's no column called {name}")
}

pub fn Sheet.optional_column(self, name: Str) -> Size? {
  if @rows.names.count(heading => heading.trim() == name) > 1 {
    fail @file_mistake("more than one column is called {name}")
  }

  @rows.names.find_where(heading => heading.trim() == name)
}

// Moves to the next row, or returns false at the end of the file.
pub fn Sheet.next(edit self) -> Bool {
  while @read_line() is some(outcome) {
    if outcome is :row { return true }
  }

  false
}

// The current row's cells, just as they were written.
pub fn Sheet.row(self) -> [Text] { @rows.row }

// A cell of the current row, without the spaces around it.
pub fn Sheet.cell(self, column: Size) -> Str { @rows.row[column].trim() }

pub fn Sheet.mistake(self, message: Str) -> BadInput {
  BadInput { message: "{@name}, line {@rows.line}: {message}" }
}

// A mistake that's in no one row.
pub fn Sheet.file_mistake(self, message: Str) -> BadInput {
  BadInput { message: "{@name}: {message}" }
}

// Returns none at the end of the file.
fn Sheet.read_line(edit self) -> csv.LineResult? {
  has_line = @lines.next(() => @input.next()) catch streams.LineTooLong(line) {
    fail BadInput { message: "{@name}, line {line.number}: a row is too long" }
  }

  // The ending is part of a quoted cell that goes on to the next line.
  outcome = if has_line { @rows.add_line(@lines.line_with_ending()) } else { @rows.end() }
  if outcome is :invalid(reason) { fail @mistake("{reason.message()}") }

  if has_line { outcome } else { none }
}
