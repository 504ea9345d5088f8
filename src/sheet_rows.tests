import random
import ./part_columns { Entry }

pub const header = "part,side,condition,size,fitting,tire\n"

pub fn entries(sheet: Str) -> List<Entry> {
  var found = List<Entry>()
  for_each_row(sheet, ["part", "condition"], row => found.push(Entry.read(row)))
  found
}

// The row and column of each problem.
pub fn places(sheet: [u8]) -> List<Text> {
  for_each_row(sheet, ["part", "condition"], row => { _ = Entry.read(row) }) catch e {
    return e.problems.map(problem => "{problem.row else 0} {problem.column else "-"}")
  }

  []
}

test "a row is read however the spreadsheet saved it" {
  sheet = each(
    header + `wheel,both,worn,24",Quick-Release 12 mm,air`,
    "\u{feff} Part ;SIDE;Condition;Size;Fitting;Tire;Notes\r\n;;;;;;\r\n"
      + "Wheel;Both;Worn;60,5 cm;quick  release ١٢MM;Air;a bit rusty\r\n",
  )

  wheels = Entry {
    kind: :wheel,
    sides: [:left, :right],
    condition: :worn,
    size: 610,
    fitting: "quick release 12mm",
    tire: :air,
  }

  expect entries(sheet) == [wheels]
}

test "commas in the notes don't change a sheet's separator" {
  expect entries("part;condition;notes\n" + "seat;missing;\"old, torn\nand, wet\"\n".repeat(3)).size
    == 3
}

test "every bad row is reported, up to a hundred" {
  expect places(header + "a,,,,,\n\nb,,,,,\n") == ["2 part", "4 part"]
  expect places(header + "a,,,,,\n".repeat(500)).size == 100
}

test "a short row has the number that a spreadsheet shows" {
  expect places("part,condition,notes\nseat,missing,\"old\nand torn\"\nseat\n") == ["3 -"]
}

// What may be in a column that's ignored. Some of these are only ever typed by hand.
table Note | cell: Str        | is_well_quoted: Bool {
  blank    | ""               | true
  inches   | "a crack of 2\"" | true
  long     | "\"old, bent, rusty,\ntorn, very crooked\"" | true
  escaped  | "\"\"\"\""       | true
  ditto    | "\""             | false
  unclosed | "\"bent, too"    | false
}

test "whatever the notes say, every row is read or the sheet is refused" {
  notes = List.filled_by(4, _ => each(Note.all))
  layout = each("NOTE,PART,,,,", "PART,,NOTE,,,", "PART;;;;;NOTE") + each("\n", "\r\n", "\r")
  var sheet = layout.replace("PART", "part").replace("NOTE", "notes"), read = List<Text>()
  for at, note in notes {
    sheet += layout.replace("PART", "{at}").replace("NOTE", note.cell)
  }

  for_each_row(sheet, ["part"], row => read.push(row.word("part"))) catch _ {
    expect notes.any(note => not note.is_well_quoted)
    return
  }

  expect read == ["0", "1", "2", "3"]
}

// What a volunteer might type in a cell, with its quotes right or wrong.
const typed_notes: List<Text> = [
  "",
  "bent",
  `crack of 2"`,
  `"`,
  `"bent`,
  "\"rusty\nneeds paint",
  "\"rusty\n\nneeds paint\"",
  `"old, bent"`,
]

// Each row has all the header's columns, and its number under "part". A heading may have a stray
// quote too.
fn typed_sheet(edit rng: random.Rng, row_count: Size) -> Text {
  column_count = 2 + rng.below(6)
  (part_column, one_in) = (rng.below(column_count), 1 + rng.below(4))
  notes = List.filled_by(3, _ => typed_notes[rng.below(typed_notes.size)])
  var sheet = ""
  for row in 0..=row_count {
    cells: List<Text> = List.filled_by(column_count, column => {
      if column == part_column {
        return if row == 0 { "part" } else { "{row}" }
      }

      if row == 0 {
        return if rng.below(20) == 0 { "\"notes {column}" } else { "" }
      }

      if rng.below(one_in) == 0 { notes[rng.below(notes.size)] } else { "" }
    })

    sheet.add(cells.join(",") + "\n")
  }

  sheet
}

test "if each row has all the header's columns, no stray quote loses one" (seed: u32) {
  var rng = random.new(seed), accepted = 0
  for _ in 0..1_000 {
    row_count = 1 + rng.below(4)
    sheet = typed_sheet(edit rng, row_count)
      .replace(",", [",", ";"][rng.below(2)])
      .replace("\n", ["\n", "\r\n", "\r"][rng.below(3)])
    var read = List<Text>()
    for_each_row(sheet, ["part"], row => read.push(row.word("part"))) catch _ { continue }
    expect (sheet, read) == (sheet, List.filled_by(row_count, at => "{at + 1}"))
    accepted += 1
  }

  expect accepted > 200
}

test "three ditto marks in each of two rows don't hide the second" {
  expect places("part,condition,notes,by,on\n" + "seat,missing,\",\",\"\n".repeat(2)) == ["2 -"]
}

test "a heading may have two lines, but its stray quote doesn't hide the only row" {
  expect places("part,condition,notes,\"by\nseat,missing,crack of 2\",Ali\n") == ["1 -"]
  expect entries("part,condition,\"notes\nif any\",by,on\nseat,missing,,,\n").size == 1
}

test "a cell of several lines is refused if, and only if, it has the header's separators" {
  counts = List.filled_by(each(1..=3), _ => each(0..=4))
  note = "\"" + counts.map(count => "word" + ", word".repeat(count)).join("\n") + "\""
  layout = each("NOTE,PART,,", "PART,NOTE,,", "PART,,,NOTE").replace("PART", "part,condition")
  row = layout.replace("part,condition", "seat,missing")
  sheet = [
    layout.replace("NOTE", "notes"),
    row.replace("NOTE", "\"old\nand torn\""),
    row.replace("NOTE", note),
    row.replace("NOTE", ""),
  ].join("\n")

  expect places(sheet.replace(",", each(",", ";", "\t"))).join(" and ")
    == if counts.size > 1 and counts.sum() >= 4 { "3 -" } else { "" }
}

test "every kind of problem counts rows in the same way" {
  (heading, note) =
    (each("notes", Note.long.cell), each(Note.all.filter(one => one.is_well_quoted)))
  above = "part,condition,{heading},,,\n" + "seat,missing,{note.cell},,,\n\n".repeat(2)
  bad = each(
    "bell,good,,,,",
    "seat",
    "seat,missing,,,,,",
    `seat,missing,"torn,,,`,
    `seat,"miss"ing,,,,`,
  )
  [place] = places((above + bad).replace("\n", each("\n", "\r\n"))) else { panic("one is bad") }
  expect place.cut(' ').0 == "6"
}

test "a file that isn't a sheet is refused" {
  expect places("part,side\nwheel,left\n") == ["1 condition"]
  expect places("part,condition,\"notes\nseat,missing,\"\n") == ["1 -"]
  expect places("") == ["1 part", "1 condition"]
  expect places([0xff, 0xfe]) == ["0 -"]
}

test "no upload panics" (bytes: List<u8>, row: Text) {
  _ = places(bytes)
  _ = places(header + row)
}
