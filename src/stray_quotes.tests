import random
import ./sheet_rows { Note, entries, for_each_row, places }

test "whatever the notes say, every row is read or the sheet is refused" {
  notes = List.filled_by(4, _ => each(Note.all))
  layout = each("NOTE,PART,,,,", "PART,,NOTE,,,", "PART;;;;;NOTE") + each("\n", "\r\n", "\r")
  var sheet = layout.replace("PART", "part").replace("NOTE", "notes"), read = List<Text>()
  for at, note in notes {
    sheet += layout.replace("PART", "{at}").replace("NOTE", note.cell)
  }

  for_each_row(sheet, ["part"], row => read.push(row.word("part"))) catch _ {
    expect notes.any(note => not note.is_well_quoted)
    return
  }

  expect read == ["0", "1", "2", "3"]
}

// What a volunteer might type in a cell, with its quotes right or wrong.
const typed_notes: List<Text> = [
  "",
  "bent",
  `crack of 2"`,
  `"`,
  `"bent`,
  "\"rusty\nneeds paint",
  "\"rusty\n\nneeds paint\"",
  `"old, bent"`,
]

// Each row has all the header's columns, and its number under "part". A heading may have a stray
// quote too.
fn typed_sheet(edit rng: random.Rng, row_count: Size) -> Text {
  column_count = 2 + rng.below(6)
  (part_column, one_in) = (rng.below(column_count), 1 + rng.below(4))
  notes = List.filled_by(3, _ => typed_notes[rng.below(typed_notes.size)])
  var sheet = ""
  for row in 0..=row_count {
    cells: List<Text> = List.filled_by(column_count, column => {
      if column == part_column {
        return if row == 0 { "part" } else { "{row}" }
      }

      if row == 0 {
        return if rng.below(20) == 0 { "\"notes {column}" } else { "" }
      }

      if rng.below(one_in) == 0 { notes[rng.below(notes.size)] } else { "" }
    })

    sheet.add(cells.join(",") + "\n")
  }

  sheet
}

test "if each row has all the header's columns, no stray quote loses one" (seed: u32) {
  var rng = random.new(seed), accepted = 0
  for _ in 0..1_000 {
    row_count = 1 + rng.below(4)
    sheet = typed_sheet(edit rng, row_count)
      .replace(",", [",", ";"][rng.below(2)])
      .replace("\n", ["\n", "\r\n", "\r"][rng.below(3)])
    var read = List<Text>()
    for_each_row(sheet, ["part"], row => read.push(row.word("part"))) catch _ { continue }
    expect (sheet, read) == (sheet, List.filled_by(row_count, at => "{at + 1}"))
    accepted += 1
  }

  expect accepted > 200
}

test "three ditto marks in each of two rows don't hide the second" {
  expect places("part,condition,notes,by,on\n" + "seat,missing,\",\",\"\n".repeat(2)) == ["2 -"]
}

test "a heading may have two lines, but its stray quote doesn't hide the only row" {
  expect places("part,condition,notes,\"by\nseat,missing,crack of 2\",Ali\n") == ["1 -"]
  expect entries("part,condition,\"notes\nif any\",by,on\nseat,missing,,,\n").size == 1
}

test "a cell of several lines is refused if, and only if, it has the header's separators" {
  counts = List.filled_by(each(1..=3), _ => each(0..=4))
  note = "\"" + counts.map(count => "word" + ", word".repeat(count)).join("\n") + "\""
  layout = each("NOTE,PART,,", "PART,NOTE,,", "PART,,,NOTE").replace("PART", "part,condition")
  row = layout.replace("part,condition", "seat,missing")
  sheet = [
    layout.replace("NOTE", "notes"),
    row.replace("NOTE", "\"old\nand torn\""),
    row.replace("NOTE", note),
    row.replace("NOTE", ""),
  ].join("\n")

  expect places(sheet.replace(",", each(",", ";", "\t"))).join(" and ")
    == if counts.size > 1 and counts.sum() >= 4 { "3 -" } else { "" }
}
