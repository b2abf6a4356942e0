// Reads a CSV file a row at a time, and says where any mistake in it is.
import csv
import io

// A mistake in an input file. The message begins with the file and the line.
pub data BadInput { message: Text }

pub unique type Sheet { name: Text, input: io.Reader, rows: csv.LineReader }

// Opens the file, and reads its header.
pub fn open(path: Path) -> Sheet {
  var sheet = Sheet { name: "{path}", input: io.reader(path), rows: csv.named_line_reader(',') }
  while sheet.rows.names.is_empty() {
    if sheet.read_line() is none {
      fail BadInput { message: "{sheet.name}: there's no header row" }
    }
  }

  sheet
}

pub fn Sheet.header(self) -> [Text] { @rows.names }

// Finds a column that the file has to have.
pub fn Sheet.column(self, name: Str) -> Size {
  found = @rows.names.find_where(heading => heading.trim() == name)
    else fail BadInput { message: "{@name}: there's no column called {name}" }
  if @rows.names.count(heading => heading.trim() == name) > 1 {
    fail BadInput { message: "{@name}: more than one column is called {name}" }
  }

  found
}

// Moves to the next row, or returns false at the end of the file.
pub fn Sheet.next(edit self) -> Bool {
  while @read_line() is some(outcome) {
    if outcome is :row { return true }
  }

  false
}

// The current row's cells, just as they were written.
pub fn Sheet.row(self) -> [Text] { @rows.row }

// A cell of the current row, without the spaces around it.
pub fn Sheet.cell(self, column: Size) -> Str { @rows.row[column].trim() }

pub fn Sheet.mistake(self, message: Str) -> BadInput {
  BadInput { message: "{@name}, line {@rows.line}: {message}" }
}

// Returns none at the end of the file.
fn Sheet.read_line(edit self) -> csv.LineResult? {
  line = @input.read_line()
  outcome = if line is some(bytes) { @rows.add_line(bytes) } else { @rows.end() }
  if outcome is :invalid(reason) { fail @mistake("{reason.message()}") }

  if line is none { none } else { outcome }
}
