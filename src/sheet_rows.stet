// Reads an uploaded CSV sheet a row at a time.
import csv
import json { Json }
import unicode
import ./measure { Millimeters, Range }
import ./parts
import ./stray_quotes { QuoteCheck, line_breaks }

// `row` is the number that a spreadsheet shows.
pub data Problem is Json { row: Int?, column: Text?, message: Text }

// A sheet is taken whole or not at all.
pub data BadSheet { problems: List<Problem> }

const max_problems = 100
const max_columns = 100
const max_name_chars = 60
const stray_quote: Str = "has a quote or a ditto mark that runs on to a later row"

pub fn bad_sheet(take problems: List<Problem>) -> BadSheet {
  problems.truncate(max_problems)
  BadSheet { problems }
}

pub type Row { reader: read csv.Reader }

// Calls `read_row` on each row that isn't blank. If it fails on any, this fails with their
// problems.
pub fn for_each_row(bytes: [u8], needed_columns: [Str], read_row: fn(Row) fails Problem) {
  (text, separator) = decode(bytes)
  var reading = Reading { quotes: QuoteCheck(separator) }
  {
    var reader = csv.named_reader(text, separator, max_columns)
    reading.read_header(edit reader, needed_columns)
    if reading.problems.is_empty() { reading.read_rows(edit reader, read_row) }
  } catch e {
    reading.add_problem(reading.row_at(e.line), "{e.kind.message()}")
  }

  if not reading.problems.is_empty() { fail bad_sheet(reading.problems) }
}

// Returns the sheet as strict CSV, and its separator.
fn decode(bytes: [u8]) -> (Text, csv.Separator) {
  sent = bytes.utf8() else fail bad_sheet([
    Problem { row: none, column: none, message: "isn't UTF-8 text, so save it as CSV UTF-8" },
  ])

  // Only the header decides, since the rows may be full of commas that separate nothing.
  first_line = sent.trim_prefix("\u{feff}").trim_start().split_in(line_breaks).first()
  separator = csv.guess_separator(first_line else "")

  // An inch mark is a quote, which people don't escape.
  leniency = csv.Leniency { quotes: :allow_bare, allow_lone_cr: true }
  (csv.repair(sent, separator, leniency), separator)
}

// What has been found in a sheet so far.
type Reading { quotes: QuoteCheck, problems: List<Problem> = [], breaks_in_cells: Int = 0 }

fn Reading.read_header(edit self, edit reader: csv.Reader, needed_columns: [Str]) {
  @count_breaks(reader.names)
  if @quotes.refuses_header(reader.names, needed_columns.size) { @add_problem(1, stray_quote) }
  reader.rename_columns(name => measure.plain(name))
  for column in needed_columns {
    if not reader.names.has(column) {
      @problems.push(Problem { row: 1, column, message: "is missing from the header" })
    }
  }
}

fn Reading.read_rows(edit self, edit reader: csv.Reader, read_row: fn(Row) fails Problem) {
  while @problems.size < max_problems and reader.next() {
    @count_breaks(reader.row)
    if @quotes.refuses_row(reader.row) {
      @add_problem(reader.row_number, stray_quote)
    } else if not reader.row.all(cell => cell.is_blank()) {
      read_row(Row { reader }) catch problem { @problems.push(problem) }
    }
  }

  if @problems.is_empty() and @quotes.is_header_in_doubt { @add_problem(1, stray_quote) }
}

fn Reading.add_problem(edit self, row: Int, message: Str) {
  @problems.push(Problem { row, column: none, message })
}

fn Reading.count_breaks(edit self, cells: [Text]) {
  @breaks_in_cells += cells.sum(cell => cell.count("\n"))
}

// The parser's failures give a line of the file, but a spreadsheet shows a row as one line.
fn Reading.row_at(self, line: Int) -> Int { line - @breaks_in_cells }

pub fn Row.number(self) -> Int { @reader.row_number }

pub fn Row.problem(self, column: Str, message: Str) -> Problem {
  Problem { row: @number(), column, message }
}

// The cell in lower case, or "" if the sheet has no such column.
pub fn Row.word(self, column: Str) -> Text { measure.plain(@reader.get(column) else "") }

pub fn Row.has(self, column: Str) -> Bool { not @word(column).is_empty() }

// The cell as it was typed.
pub fn Row.name(self, column: Str) -> Text {
  name = unicode.trim(@reader.get(column) else "")
  if name.char_count() > max_name_chars {
    fail @problem(column, "must have at most {max_name_chars} characters")
  }

  name
}

pub fn Row.code(self, column: Str) -> Text {
  claim if succeeds { parts.is_code(result) }

  parts.read_code(@word(column)) else fail @problem(column, parts.code_rule)
}

// Returns none for a blank cell.
pub fn Row.size(self, column: Str, range: Range) -> Millimeters? {
  typed = @word(column)
  if typed.is_empty() { return none }
  measure.read(typed, range) catch e {
    fail @problem(column, match e {
      :unreadable => "must be a measurement, such as 45 cm or 18 in"
      :needs_unit => "needs its unit: mm, cm or in"
      :out_of_range => "must be from {range.low} to {range.high} mm"
    })
  }
}
