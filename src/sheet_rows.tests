import ./part_columns { Entry }

pub const header = "part,side,condition,size,fitting,tire\n"

pub fn entries(sheet: Str) -> List<Entry> {
  var found = List<Entry>()
  for_each_row(sheet, ["part", "condition"], row => found.push(Entry.read(row)))
  found
}

// The row and column of each problem.
pub fn places(sheet: [u8]) -> List<Text> {
  for_each_row(sheet, ["part", "condition"], row => { _ = Entry.read(row) }) catch e {
    return e.problems.map(problem => "{problem.row else 0} {problem.column else "-"}")
  }

  []
}

// What may be in a column that's ignored. Some of these are only ever typed by hand.
pub table Note | cell: Str        | is_well_quoted: Bool {
  blank        | ""               | true
  inches       | "a crack of 2\"" | true
  long         | "\"old, bent, rusty,\ntorn, very crooked\"" | true
  escaped      | "\"\"\"\""       | true
  ditto        | "\""             | false
  unclosed     | "\"bent, too"    | false
}

test "a row is read however the spreadsheet saved it" {
  sheet = each(
    header + `wheel,both,worn,24",Quick-Release 12 mm,air`,
    "\u{feff} Part ;SIDE;Condition;Size;Fitting;Tire;Notes\r\n;;;;;;\r\n"
      + "Wheel;Both;Worn;60,5 cm;quick  release ١٢MM;Air;a bit rusty\r\n",
  )

  wheels = Entry {
    kind: :wheel,
    sides: [:left, :right],
    condition: :worn,
    size: 610,
    fitting: "quick release 12mm",
    tire: :air,
  }

  expect entries(sheet) == [wheels]
}

test "commas in the notes don't change a sheet's separator" {
  expect entries("part;condition;notes\n" + "seat;missing;\"old, torn\nand, wet\"\n".repeat(3)).size
    == 3
}

test "every bad row is reported, up to a hundred" {
  expect places(header + "a,,,,,\n\nb,,,,,\n") == ["2 part", "4 part"]
  expect places(header + "a,,,,,\n".repeat(500)).size == 100
}

test "a short row has the number that a spreadsheet shows" {
  expect places("part,condition,notes\nseat,missing,\"old\nand torn\"\nseat\n") == ["3 -"]
}

test "every kind of problem counts rows in the same way" {
  (heading, note) =
    (each("notes", Note.long.cell), each(Note.all.filter(one => one.is_well_quoted)))
  above = "part,condition,{heading},,,\n" + "seat,missing,{note.cell},,,\n\n".repeat(2)
  bad = each(
    "bell,good,,,,",
    "seat",
    "seat,missing,,,,,",
    `seat,missing,"torn,,,`,
    `seat,"miss"ing,,,,`,
  )
  [place] = places((above + bad).replace("\n", each("\n", "\r\n"))) else { panic("one is bad") }
  expect place.cut(' ').0 == "6"
}

test "a file that isn't a sheet is refused" {
  expect places("part,side\nwheel,left\n") == ["1 condition"]
  expect places("part,condition,\"notes\nseat,missing,\"\n") == ["1 -"]
  expect places("") == ["1 part", "1 condition"]
  expect places([0xff, 0xfe]) == ["0 -"]
}

test "no upload panics" (bytes: List<u8>, row: Text) {
  _ = places(bytes)
  _ = places(header + row)
}
