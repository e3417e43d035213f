// Reads the CSV files that the command is given, and says where one is wrong.
import csv

// What is wrong with a file. It has no line if it's about the file as a whole.
pub data Problem { line: Int? = none, message: Text }

// The rows below a header. Columns are found by name, and any others are ignored.
pub type Sheet { reader: csv.Reader, names: List<Text> }

pub fn open(text: Str, columns: [Str]) -> Sheet {
  claim if succeeds {
    every at in 0..text.size { not is_lone_cr(text.bytes, at) }
  }

  // `csv` allows one inside quotes, but two ditto marks around it would then swallow a row.
  if find_lone_cr(text) is some(at) {
    fail Problem { line: 1 + text[..at].count("\n"), message: "a CR isn't followed by an LF" }
  }

  // The header is read as a row, since `csv.named_reader` refuses any name that is there twice.
  var sheet = Sheet { reader: csv.reader(text, ','), names: [] }
  if sheet.next_line() {
    sheet.names = sheet.reader.row.map(name => name.trim().lower_ascii())
  }

  for column in columns {
    match sheet.names.count(name => name == column) {
      0 => fail Problem { message: "the header has no column named {column}" }
      1 => {}
      else => fail sheet.problem("the header has more than one column named {column}")
    }
  }

  sheet
}

pub spec fn is_lone_cr(text: [u8], at: Int) -> Bool {
  0 <= at < text.size and text[at] == '\r' and (at == text.size - 1 or text[at + 1] != '\n')
}

// The first CR that no LF follows.
fn find_lone_cr(text: [u8]) -> Int? {
  claim if result is some(found) { is_lone_cr(text, found) }
  claim every at in 0..(result else text.size) { not is_lone_cr(text, at) }

  var next = 0
  while text[next..].find('\r') is some(offset) {
    next += offset + 1
    if text.get(next) != '\n' { return next - 1 }
  }

  none
}

// CSV lets a quoted cell have several lines, but two ditto marks would then swallow a row.
fn Sheet.next_line(edit self) -> Bool {
  has_row = @reader.next() catch e { fail Problem { line: e.line, message: "{e.kind.message()}" } }
  if has_row and @reader.row.any(cell => cell.has('\n')) {
    fail @problem("a quote isn't closed on this line, which could hide the rows after it")
  }

  has_row
}

// Moves to the next row. If there is none, it returns false and stays on the last one.
pub fn Sheet.next(edit self) -> Bool {
  if not @next_line() { return false }
  if @reader.row.size != @names.size {
    fail @problem(
      "this row has {@reader.row.size.with_noun("cell", "cells")}, but the header has {@names.size}"
    )
  }

  true
}

pub fn Sheet.cell(self, column: Str) -> Str {
  at = @names.find_where(name => name == column) else panic("`open` was not given this column")
  @reader.row[at].trim()
}

pub fn Sheet.problem(self, message: Str) -> Problem { Problem { line: @reader.line, message } }

pub fn Sheet.bad_cell(self, column: Str, expected: Str) -> Problem {
  @problem("{column} is \"{@cell(column)}\", but must be {expected}")
}

// Fails for a number with more places than D has, since rounding could take it below a limit.
pub fn Sheet.number<D: Decimal>(self, column: Str) -> D {
  D.read(@cell(column))
    else fail @bad_cell(column, "a number with at most {D.places} decimal places")
}
