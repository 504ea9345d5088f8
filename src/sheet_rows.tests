const header = "part,side,condition,size,fitting,tire\n"

fn entries(sheet: Str) -> List<Entry> {
  var found = List<Entry>()
  for_each_row(sheet, ["part", "condition"], row => found.push(row.entry()))
  found
}

// The row and column of each problem.
fn places(sheet: [u8]) -> List<Text> {
  for_each_row(sheet, ["part", "condition"], row => { _ = row.entry() }) catch e {
    return e.problems.map(problem => "{problem.row else 0} {problem.column else "-"}")
  }

  []
}

test "a row is read however the spreadsheet saved it" {
  sheet = each(
    header + `wheel,both,worn,24",Quick-Release 12 mm,air`,
    "\u{feff} Part ;SIDE;Condition;Size;Fitting;Tire;Notes\r\n;;;;;;\r\n"
      + "Wheel;Both;Worn;60,5 cm;quick  release ١٢MM;Air;a bit rusty\r\n",
  )

  wheels = Entry {
    kind: :wheel,
    sides: [:left, :right],
    condition: :worn,
    size: 610,
    fitting: "quick release 12mm",
    tire: :air,
  }

  expect entries(sheet) == [wheels]
}

test "commas in the notes don't change a sheet's separator" {
  expect entries("part;condition;notes\n" + "seat;missing;\"old, torn\nand, wet\"\n".repeat(3)).size
    == 3
}

test "a bad cell is reported by its row and column" {
  (row, column) = each(
    ("bell,,good,,clip,", "part"),
    ("brake,top,good,,push,", "side"),
    ("brake,left,,,push,", "condition"),
    ("brake,left,good,3 in,push,", "size"),
    ("brake,left,good,,push,air", "tire"),
    ("brake,left,good,,,", "fitting"),
    ("brake,left,good,,?,", "fitting"),
    ("brake,left,good,,؟,", "fitting"),
    ("brake,left,good,,{"x".repeat(61)},", "fitting"),
    ("wheel,left,good,,bolt,air", "size"),
    ("wheel,left,good,24 cm,bolt,air", "size"),
    ("wheel,left,good,24 in,bolt,", "tire"),
    ("caster,left,good,8,stem,solid", "size"),
    ("seat,,good,45,5,sling,", "-"),
  )

  expect places(header + "wheel,left,missing,,,\n" + row) == ["3 {column}"]
}

test "every bad row is reported, up to a hundred" {
  expect places(header + "a,,,,,\n\nb,,,,,\n") == ["2 part", "4 part"]
  expect places(header + "a,,,,,\n".repeat(500)).size == 100
}

test "a short row has the number that a spreadsheet shows" {
  expect places("part,condition,notes\nseat,missing,\"old\nand torn\"\nseat\n") == ["3 -"]
}

// What may be in a column that's ignored. Some of these are only ever typed by hand.
table Note | cell: Str        | is_well_quoted: Bool {
  blank    | ""               | true
  inches   | "a crack of 2\"" | true
  long     | "\"old, bent, rusty,\ntorn, very crooked\"" | true
  escaped  | "\"\"\"\""       | true
  ditto    | "\""             | false
  unclosed | "\"bent, too"    | false
}

test "whatever the notes say, every row is read or the sheet is refused" {
  notes = List.filled_by(4, _ => each(Note.all))
  layout = each("NOTE,PART,,,,", "PART,,NOTE,,,", "PART;;;;;NOTE") + each("\n", "\r\n", "\r")
  var sheet = layout.replace("PART", "part").replace("NOTE", "notes"), read = List<Text>()
  for at, note in notes {
    sheet += layout.replace("PART", "{at}").replace("NOTE", note.cell)
  }

  for_each_row(sheet, ["part"], row => read.push(row.word("part"))) catch _ {
    expect notes.any(note => not note.is_well_quoted)
    return
  }

  expect read == ["0", "1", "2", "3"]
}

test "every kind of problem counts rows in the same way" {
  (heading, note) =
    (each("notes", Note.long.cell), each(Note.all.filter(one => one.is_well_quoted)))
  above = "part,condition,{heading},,,\n" + "seat,missing,{note.cell},,,\n\n".repeat(2)
  bad = each(
    "bell,good,,,,",
    "seat",
    "seat,missing,,,,,",
    `seat,missing,"torn,,,`,
    `seat,"miss"ing,,,,`,
  )
  [place] = places((above + bad).replace("\n", each("\n", "\r\n"))) else { panic("one is bad") }
  expect place.cut(' ').0 == "6"
}

test "a file that isn't a sheet is refused" {
  expect places("part,side\nwheel,left\n") == ["1 condition"]
  expect places("part,condition,\"notes\nseat,missing,\"\n") == ["1 -"]
  expect places("") == ["1 part", "1 condition"]
  expect places([0xff, 0xfe]) == ["0 -"]
}

test "no upload panics" (bytes: List<u8>, row: Text) {
  _ = places(bytes)
  _ = places(header + row)
}

expect fitting_key("1 1/2 in") != fitting_key("11/2 in")
expect fitting_key("\u{202a}swing\u{2013}away\u{202c}") == "swing away"

fn common_chars() -> List<Char> {
  List.filled_by(0x1_0000, code => u32(code)).filter_map(code => Char.of(code))
}

test "punctuation doesn't make a fitting known, or unknown" {
  for mark in common_chars().filter(char => unicode.category(char).label.starts_with("P")) {
    for blank in ["{mark}", "{mark} {mark}", "Unknown{mark}", "N{mark}A{mark}"] {
      expect fitting_key(blank) is none
    }

    for name in ["12{mark}", "{mark}bolt", "برغي{mark}"] { expect fitting_key(name) is not none }
  }
}

test "no invisible character or kind of dash tells two fittings apart" {
  for char in common_chars() {
    if unicode.is_default_ignorable(char) {
      expect fitting_key("{char}sw{char}ing {char} away{char}") == "swing away"
    } else if unicode.category(char) is :dash_punctuation {
      expect fitting_key("swing{char}away") == "swing away"
    }
  }
}
