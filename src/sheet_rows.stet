// Reads an uploaded CSV sheet a row at a time, and the columns that describe a part.
import csv
import json { Json }
import unicode
import ./measure { Millimeters, Range }
import ./parts { Design, Kind, Side, Slot, Tire, Wear }

// `row` is the number that a spreadsheet shows.
pub data Problem is Json { row: Int?, column: Text?, message: Text }

// A sheet is taken whole or not at all.
pub data BadSheet { problems: List<Problem> }

const max_problems = 100
const max_columns = 100
const max_name_chars = 60
const line_breaks = ascii_set("\r\n")

pub fn bad_sheet(take problems: List<Problem>) -> BadSheet {
  problems.truncate(max_problems)
  BadSheet { problems }
}

pub type Row { reader: read csv.Reader }

// Calls `read_row` on each row that isn't blank. If it fails on any, this fails with their
// problems.
pub fn for_each_row(bytes: [u8], needed_columns: [Str], read_row: fn(Row) fails Problem) {
  sent = bytes.utf8() else fail bad_sheet([
    Problem { row: none, column: none, message: "isn't UTF-8 text, so save it as CSV UTF-8" },
  ])

  // Only the header decides, since the rows may be full of commas that separate nothing.
  first_line = sent.trim_prefix("\u{feff}").trim_start().split_in(line_breaks).first()
  separator = csv.guess_separator(first_line else "")

  // An inch mark is a quote, which people don't escape.
  text = csv.repair(sent, separator, csv.Leniency { quotes: :allow_bare, allow_lone_cr: true })
  var problems = List<Problem>(), breaks_in_cells = 0
  {
    var reader = csv.named_reader(text, separator, max_columns)
    breaks_in_cells += reader.names.sum(name => name.count("\n"))
    if hides_rows(reader.names, separator) { problems.push(open_quote(1)) }

    // A header that runs on into a row may gain columns. A row on one line rules that out.
    var is_header_in_doubt = could_be_two_rows(reader.names, separator, needed_columns.size)
    reader.rename_columns(name => measure.plain(name))
    for column in needed_columns {
      if not reader.names.has(column) {
        problems.push(Problem { row: 1, column, message: "is missing from the header" })
      }
    }

    has_header = problems.is_empty()
    while has_header and problems.size < max_problems and reader.next() {
      breaks_in_cells += reader.row.sum(cell => cell.count("\n"))
      if is_header_in_doubt and not reader.row.any(has_lines) { is_header_in_doubt = false }
      if hides_rows(reader.row, separator) {
        problems.push(open_quote(reader.row_number))
      } else if not reader.row.all(cell => cell.is_blank()) {
        read_row(Row { reader }) catch problem { problems.push(problem) }
      }
    }

    if is_header_in_doubt and problems.is_empty() { problems.push(open_quote(1)) }
  } catch e {
    row = e.line - breaks_in_cells
    problems.push(Problem { row, column: none, message: "{e.kind.message()}" })
  }

  if not problems.is_empty() { fail bad_sheet(problems) }
}

// A quote that starts a cell, such as a ditto mark, runs on to the next one, even in a later row.
// If that's in the same column, the cell holds a whole row's separators. With more stray quotes,
// several cells may share them.
fn hides_rows(cells: [Text], separator: csv.Separator) -> Bool {
  cells.any(cell => has_lines(cell) and separators_in(cell, separator) >= cells.size - 1)
    or could_be_two_rows(cells, separator, cells.size)
}

// Whether a line break in these cells has this many columns on each side, if quotes are ignored.
fn could_be_two_rows(cells: [Text], separator: csv.Separator, columns: Int) -> Bool {
  if not cells.any(has_lines) { return false }
  typed = cells.join("{Char(separator)}")
  total = separators_in(typed, separator)
  var before = 0
  for byte in typed.bytes {
    if byte == separator { before += 1 }
    if line_breaks.has(byte) and min(before, total - before) >= columns - 1 { return true }
  }

  false
}

fn has_lines(cell: Str) -> Bool { cell.find_in(line_breaks) is not none }

fn separators_in(text: Str, separator: csv.Separator) -> Int {
  text.bytes.count(byte => byte == separator)
}

fn open_quote(row: Int) -> Problem {
  Problem { row, column: none, message: "has a quote or a ditto mark that runs on to a later row" }
}

pub fn Row.number(self) -> Int { @reader.row_number }

pub fn Row.problem(self, column: Str, message: Str) -> Problem {
  Problem { row: @number(), column, message }
}

// The cell in lower case, or "" if the sheet has no such column.
pub fn Row.word(self, column: Str) -> Text { measure.plain(@reader.get(column) else "") }

pub fn Row.has(self, column: Str) -> Bool { not @word(column).is_empty() }

// The cell as it was typed.
pub fn Row.name(self, column: Str) -> Text {
  name = unicode.trim(@reader.get(column) else "")
  if name.char_count() > max_name_chars {
    fail @problem(column, "must have at most {max_name_chars} characters")
  }

  name
}

pub fn Row.code(self, column: Str) -> Text {
  claim if succeeds { parts.is_code(result) }

  parts.read_code(@word(column)) else fail @problem(column, parts.code_rule)
}

// Returns none for a blank cell.
pub fn Row.size(self, column: Str, range: Range) -> Millimeters? {
  typed = @word(column)
  if typed.is_empty() { return none }
  measure.read(typed, range) catch e {
    fail @problem(column, match e {
      :unreadable => "must be a measurement, such as 45 cm or 18 in"
      :needs_unit => "needs its unit: mm, cm or in"
      :out_of_range => "must be from {range.low} to {range.high} mm"
    })
  }
}

pub const width_range = Range { low: 200, high: 770 }

// A range applies once a size has been rounded to its inches, so 280 mm needs 279 to be in it.
table size_range(kind: Kind) -> Range? {
  :wheel                          => Range { low: 279, high: 720 }
  :caster                         => Range { low: 70, high: 310 }
  :seat or :backrest              => width_range
  :brake or :footrest or :armrest => none
}

pub type Condition = good | worn | broken | missing

// What a row says about a part. Only a usable part is sure to have a fitting, and a tire if it
// rolls.
pub data Entry {
  kind: Kind,
  sides: List<Side>,
  condition: Condition,
  size: Millimeters?,
  fitting: Text?,
  tire: Tire?,
}

pub fn Row.entry(self) -> Entry {
  kind = Kind.from_name(@word("part"))
    else fail @problem("part", "must be one of {Kind.all.map(each => each.name).join(", ")}")
  condition = Condition.from_name(@word("condition"))
    else fail @problem("condition", "must be good, worn, broken or missing")
  entry = Entry {
    kind,
    sides: @sides(),
    condition,
    size: @part_size(kind),
    fitting: fitting_key(@name("fitting")),
    tire: @tire(kind),
  }

  if entry.wear() is none { return entry }
  if entry.fitting is none { fail @problem("fitting", "is needed for a usable part") }
  if kind.sizing is :diameter {
    if entry.size is none { fail @problem("size", "is needed for a usable {kind}") }
    if entry.tire is none { fail @problem("tire", "is needed for a usable {kind}") }
  }

  entry
}

fn Row.sides(self) -> List<Side> {
  match @word("side") {
    "" => []
    "left" | "l" => [:left]
    "right" | "r" => [:right]
    "both" => [:left, :right]
    else => fail @problem("side", "must be left, right or both")
  }
}

fn Row.part_size(self, kind: Kind) -> Millimeters? {
  if size_range(kind) is some(range) { return @size("size", range) }
  if not @has("size") { return none }
  fail @problem("size", "must be blank for a {kind}, so put what matters in its fitting")
}

fn Row.tire(self, kind: Kind) -> Tire? {
  typed = @word("tire")
  if typed.is_empty() { return none }
  if kind.sizing is not :diameter { fail @problem("tire", "must be blank for a {kind}") }
  Tire.from_name(typed) else fail @problem("tire", "must be air or solid")
}

// Fittings are the workshop's own words, so they're compared by spelling. This takes out the
// differences that mean nothing: "Quick-Release 12 mm" is "quick release 12mm".
fn fitting_key(typed: Str) -> Text? {
  var key = ""
  spaced = measure.plain(typed).replace("-", " ")
  for word in spaced.words() {
    is_unit = key.bytes.last()?.is_digit() == true and not word[0].is_digit()
    if not key.is_empty() and not is_unit { key.push(' ') }
    key.add(word)
  }

  if blank_fittings.has(letters_and_digits(key)) { none } else { key }
}

// These don't say how a part attaches, so two parts that share one needn't be alike.
const blank_fittings: List<Text> = [
  "", "unknown", "n/a", "not known", "same", "ditto", "غير معروف", "مجهول",
].map(words => letters_and_digits(words))

fn letters_and_digits(text: Str) -> Text {
  unicode
    .split_where(text, char => not (unicode.is_letter(char) or unicode.is_digit(char)))
    .join("")
}

// The slots of a chair that the row names.
pub fn Entry.slots(self) -> List<Slot> {
  @kind.slots().filter(slot => match slot.side {
    some(side) => @sides.has(side)
    none => true
  })
}

// Returns none if the part can't be used.
pub fn Entry.wear(self) -> Wear? {
  match @condition {
    :good => :good
    :worn => :worn
    :broken | :missing => none
  }
}

// The design of a usable part that's on this side.
pub fn Entry.design(self, side: Side?) -> Design {
  Design {
    kind: @kind,
    side: if @kind.is_handed { side } else { none },
    size: @size,
    fitting: @fitting else panic("a usable part has a fitting"),
    tire: @tire,
  }
}
