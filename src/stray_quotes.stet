// Finds the rows of a sheet that stray quotes have run together, for rule 12 in NOTES.md. A quote
// that starts a cell, such as a ditto mark, runs on to the next quote, even one in a later row.
// There are three signs of that:
// 1. If the two quotes are in the same column, one cell of several lines holds a whole row's
//    separators.
// 2. With more stray quotes, several cells may share those. The row then has a whole row's
//    separators on each side of a line break.
// 3. A header that runs on into a row may gain columns, and then shows neither sign. So it's in
//    doubt if it has even the needed columns on each side of a line break. A row on one line clears
//    it, since that row has as many columns.
import csv

pub const line_breaks = ascii_set("\r\n")

// Give this the header, and then each row. Refuse the sheet if its header is still in doubt.
pub type QuoteCheck { separator: csv.Separator, pub readonly is_header_in_doubt: Bool = false }

pub fn QuoteCheck.new(separator: csv.Separator) -> QuoteCheck { QuoteCheck { separator } }

pub fn QuoteCheck.refuses_header(edit self, names: [Text], needed_columns: Int) -> Bool {
  @is_header_in_doubt = @could_be_two_rows(names, needed_columns)
  @hides_rows(names)
}

pub fn QuoteCheck.refuses_row(edit self, cells: [Text]) -> Bool {
  if cells.any(has_lines) { return @hides_rows(cells) }
  @is_header_in_doubt = false
  false
}

// Whether these cells show the first sign or the second.
fn QuoteCheck.hides_rows(self, cells: [Text]) -> Bool {
  cells.any(cell => has_lines(cell) and @separators_in(cell) >= cells.size - 1)
    or @could_be_two_rows(cells, cells.size)
}

// Whether a line break in these cells has this many columns on each side, if quotes are ignored.
fn QuoteCheck.could_be_two_rows(self, cells: [Text], columns: Int) -> Bool {
  if not cells.any(has_lines) { return false }
  typed = cells.join("{Char(@separator)}")
  total = @separators_in(typed)
  var before = 0
  for byte in typed.bytes {
    if byte == @separator { before += 1 }
    if line_breaks.has(byte) and min(before, total - before) >= columns - 1 { return true }
  }

  false
}

fn QuoteCheck.separators_in(self, text: Str) -> Int { text.bytes.count(byte => byte == @separator) }

fn has_lines(cell: Str) -> Bool { cell.find_in(line_breaks) is not none }
