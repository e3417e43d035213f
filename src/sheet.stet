// Reads the CSV files that the command is given, and says where one is wrong.
import csv

// What is wrong with a file. It has no line if it's about the file as a whole.
pub data Problem { line: Int? = none, message: Text }

// The rows below a header. Columns are found by name, and any others are ignored.
pub type Sheet { reader: csv.Reader }

pub fn open(text: Str, columns: [Str]) -> Sheet {
  var reader = csv.named_reader(text, ',') catch e { fail malformed(e) }
  check_is_one_line(reader.names, reader.line)
  reader.rename_columns(name => name.trim().lower_ascii()) catch e { fail malformed(e) }
  for column in columns {
    if not reader.names.any(name => name == column) {
      fail Problem { message: "the header has no column named {column}" }
    }
  }

  Sheet { reader }
}

fn malformed(error: csv.ParseError) -> Problem {
  Problem { line: error.line, message: "{error.kind.message()}" }
}

// CSV lets a quoted cell have several lines, but two ditto marks would then swallow a row.
fn check_is_one_line(cells: [Text], line: Int) {
  if cells.any(cell => cell.has('\n')) {
    fail Problem {
      line,
      message: "a quote isn't closed on this line, which could hide the rows after it",
    }
  }
}

// Moves to the next row, and returns false if there is none.
pub fn Sheet.next(edit self) -> Bool {
  has_row = @reader.next() catch e { fail malformed(e) }
  if has_row { check_is_one_line(@reader.row, @reader.line) }
  has_row
}

pub fn Sheet.cell(self, column: Str) -> Str {
  (@reader.get(column) else panic("`open` was not given this column")).trim()
}

pub fn Sheet.problem(self, message: Str) -> Problem { Problem { line: @reader.line, message } }

pub fn Sheet.bad_cell(self, column: Str, expected: Str) -> Problem {
  @problem("{column} is \"{@cell(column)}\", but must be {expected}")
}

// Fails for a number with more places than D has, since rounding could take it below a limit.
pub fn Sheet.number<D: Decimal>(self, column: Str) -> D {
  D.read(@cell(column))
    else fail @bad_cell(column, "a number with at most {D.places} decimal places")
}
