// Reads an uploaded CSV sheet a row at a time.
import csv
import json { Json }
import unicode
import ./measure { Millimeters, Range }
import ./parts

// `row` is the number that a spreadsheet shows.
pub data Problem is Json { row: Int?, column: Text?, message: Text }

// A sheet is taken whole or not at all.
pub data BadSheet { problems: List<Problem> }

const max_problems = 100
const max_columns = 100
const max_name_chars = 60
const line_breaks = ascii_set("\r\n")

pub fn bad_sheet(take problems: List<Problem>) -> BadSheet {
  problems.truncate(max_problems)
  BadSheet { problems }
}

pub type Row { reader: read csv.Reader }

// Calls `read_row` on each row that isn't blank. If it fails on any, this fails with their
// problems.
pub fn for_each_row(bytes: [u8], needed_columns: [Str], read_row: fn(Row) fails Problem) {
  sent = bytes.utf8() else fail bad_sheet([
    Problem { row: none, column: none, message: "isn't UTF-8 text, so save it as CSV UTF-8" },
  ])

  // Only the header decides, since the rows may be full of commas that separate nothing.
  first_line = sent.trim_prefix("\u{feff}").trim_start().split_in(line_breaks).first()
  separator = csv.guess_separator(first_line else "")

  // An inch mark is a quote, which people don't escape.
  text = csv.repair(sent, separator, csv.Leniency { quotes: :allow_bare, allow_lone_cr: true })
  var problems = List<Problem>(), breaks_in_cells = 0
  {
    var reader = csv.named_reader(text, separator, max_columns)
    breaks_in_cells += reader.names.sum(name => name.count("\n"))
    if hides_rows(reader.names, separator) { problems.push(open_quote(1)) }

    // A header that runs on into a row may gain columns. A row on one line rules that out.
    var is_header_in_doubt = could_be_two_rows(reader.names, separator, needed_columns.size)
    reader.rename_columns(name => measure.plain(name))
    for column in needed_columns {
      if not reader.names.has(column) {
        problems.push(Problem { row: 1, column, message: "is missing from the header" })
      }
    }

    has_header = problems.is_empty()
    while has_header and problems.size < max_problems and reader.next() {
      breaks_in_cells += reader.row.sum(cell => cell.count("\n"))
      if is_header_in_doubt and not reader.row.any(has_lines) { is_header_in_doubt = false }
      if hides_rows(reader.row, separator) {
        problems.push(open_quote(reader.row_number))
      } else if not reader.row.all(cell => cell.is_blank()) {
        read_row(Row { reader }) catch problem { problems.push(problem) }
      }
    }

    if is_header_in_doubt and problems.is_empty() { problems.push(open_quote(1)) }
  } catch e {
    row = e.line - breaks_in_cells
    problems.push(Problem { row, column: none, message: "{e.kind.message()}" })
  }

  if not problems.is_empty() { fail bad_sheet(problems) }
}

// A quote that starts a cell, such as a ditto mark, runs on to the next one, even in a later row.
// If that's in the same column, the cell holds a whole row's separators. With more stray quotes,
// several cells may share them.
fn hides_rows(cells: [Text], separator: csv.Separator) -> Bool {
  cells.any(cell => has_lines(cell) and separators_in(cell, separator) >= cells.size - 1)
    or could_be_two_rows(cells, separator, cells.size)
}

// Whether a line break in these cells has this many columns on each side, if quotes are ignored.
fn could_be_two_rows(cells: [Text], separator: csv.Separator, columns: Int) -> Bool {
  if not cells.any(has_lines) { return false }
  typed = cells.join("{Char(separator)}")
  total = separators_in(typed, separator)
  var before = 0
  for byte in typed.bytes {
    if byte == separator { before += 1 }
    if line_breaks.has(byte) and min(before, total - before) >= columns - 1 { return true }
  }

  false
}

fn has_lines(cell: Str) -> Bool { cell.find_in(line_breaks) is not none }

fn separators_in(text: Str, separator: csv.Separator) -> Int {
  text.bytes.count(byte => byte == separator)
}

fn open_quote(row: Int) -> Problem {
  Problem { row, column: none, message: "has a quote or a ditto mark that runs on to a later row" }
}

pub fn Row.number(self) -> Int { @reader.row_number }

pub fn Row.problem(self, column: Str, message: Str) -> Problem {
  Problem { row: @number(), column, message }
}

// The cell in lower case, or "" if the sheet has no such column.
pub fn Row.word(self, column: Str) -> Text { measure.plain(@reader.get(column) else "") }

pub fn Row.has(self, column: Str) -> Bool { not @word(column).is_empty() }

// The cell as it was typed.
pub fn Row.name(self, column: Str) -> Text {
  name = unicode.trim(@reader.get(column) else "")
  if name.char_count() > max_name_chars {
    fail @problem(column, "must have at most {max_name_chars} characters")
  }

  name
}

pub fn Row.code(self, column: Str) -> Text {
  claim if succeeds { parts.is_code(result) }

  parts.read_code(@word(column)) else fail @problem(column, parts.code_rule)
}

// Returns none for a blank cell.
pub fn Row.size(self, column: Str, range: Range) -> Millimeters? {
  typed = @word(column)
  if typed.is_empty() { return none }
  measure.read(typed, range) catch e {
    fail @problem(column, match e {
      :unreadable => "must be a measurement, such as 45 cm or 18 in"
      :needs_unit => "needs its unit: mm, cm or in"
      :out_of_range => "must be from {range.low} to {range.high} mm"
    })
  }
}
