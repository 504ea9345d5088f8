import ./sample_rows { chairs_header, spares_header }
import ./samples { design_for }
import ./sheet_rows { BadSheet }

fn chair_from(rows: Str) -> Chair { read_chairs("JAN", chairs_header + rows)[0] }

fn places(sheet: BadSheet) -> Text {
  sheet.problems.map(problem => "{problem.row else 0} {problem.column else "-"}").join(", ")
}

fn chair_problems(rows: Str) -> Text {
  _ = read_chairs("JAN", chairs_header + rows) catch e { return places(e) }
  ""
}

fn spare_problems(rows: Str) -> Text {
  _ = read_spares(spares_header + rows) catch e { return places(e) }
  ""
}

test "a sheet gives the chair that it describes" (lacks: List<Slot>) {
  expect chair_from(sample_rows.rows("a1", lacks, width: "45 cm")) == samples.chair("A1", lacks)
}

test "a chair's rows may be scattered, and give its frame once" {
  sheet = "A,,,wheel,both,good,24,bolt,air\nB,unsafe,40,,,,,,\na,safe,46,seat,,broken,,sling,\n"
  [first, second] = read_chairs("JAN", chairs_header + sheet) else { panic("there are two") }
  expect first.frame == :safe and first.width == 457 and first.broken == [:seat]
  expect first.parts.map(each => each.part.label) == ["JAN.A.LEFT_WHEEL", "JAN.A.RIGHT_WHEEL"]
  expect second.frame == :unsafe and second.parts.is_empty() and second.unknown_slots().size == 12
}

test "a missing part's mount comes from the other side" {
  missing = each("", "A,,,wheel,right,missing,,,\n")
  chair = chair_from("A,safe,18,wheel,left,good,24,standard,solid\n" + missing)
  expect chair.part_in(:right_wheel) is none and chair.takes(:right_wheel, design_for(:right_wheel))
}

test "a mount isn't known without both its size and its fitting" {
  row = each("A,safe,18,wheel,both,missing,24,,\n", "A,safe,18,wheel,both,missing,,bolt,\n")
  expect chair_from(row).mounts.is_empty()
}

// README.md gives this list.
const no_fitting: List<Text> = [
  "unknown", "n/a", "not known", "same", "ditto", "غير معروف", "مجهول",
]

test "a word that names no fitting is read just as a blank is, on any part and either sheet" {
  word = each(no_fitting)
  typed = each("{word}", " {word.upper_ascii()}. ", "(\u{200f}{word.replace(" ", "-")}؟)")
  (slot, condition) = (each(Slot.all), each("good", "worn", "broken", "missing"))
  design = design_for(slot)
  size = design.size.map(mm => "{mm} mm") else ""
  blank =
    "{slot.kind},{slot.side?.name else "left"},{condition},{size},,{design.tire?.name else ""}\n"
  cells = blank.replace(",{size},,", ",{size},{typed},")
  expect spare_problems("S1,{cells}") == spare_problems("S1,{blank}")
  if condition is "good" | "worn" {
    expect chair_problems("A,safe,18,{cells}") == "2 fitting"
  } else {
    expect chair_from("A,safe,18,{cells}").mounts.is_empty()
  }
}

test "such a word is part of a real fitting if there's more" {
  fitting = "{each(no_fitting)} {each("2", "bolt", "برغي")}"
  expect chair_from("A,safe,18,seat,,good,,{fitting},\n").mounts.size == 1
}

test "a seat of the wrong width doesn't fit the chair that it came on" {
  chair = chair_from("A,safe,18,seat,,good,16 in,standard,\n")
  expect chair.part_in(:seat) is some(seat) and not chair.takes(:seat, seat.design)
  expect chair.takes(:seat, design_for(:seat))
}

test "a frame is never taken to be safe unless the sheet says just that" {
  expect chair_problems("A,,18,,,,,,\n") == "2 frame"
  expect chair_problems("A,not safe,18,,,,,,\n") == "2 frame"
  expect chair_problems("A,unsafe,18,,,,,,\nA,safe,18,,,,,,\n") == "3 frame"
}

test "ditto marks don't hide the row that says a frame is unsafe" {
  sheet = "chair,frame,width,part,condition,notes\nA,safe,18,,,\"\nA,unsafe,,,,\"\n"
  expect read_chairs("JAN", sheet) fails BadSheet { .. }
}

test "a chair that's unclear is refused" {
  expect chair_problems("A,safe,,,,,,,\n") == "2 width"
  expect chair_problems("A,safe,18,,,,,,\nA,safe,16,,,,,,\n") == "3 width"
  expect chair_problems(",safe,18,,,,,,\n") == "2 chair"
  expect chair_problems("A,safe,18,,left,good,,push,\n") == "2 part"
  expect chair_problems("A,safe,18,brake,,good,,push,\n") == "2 side"
  expect chair_problems("A,safe,18,brake,both,good,,push,\nA,,,brake,left,broken,,,\n") == "3 part"
}

test "spares are read with the same designs as parts on chairs" {
  rows = "s1,wheel,left,good,600 mm,Standard,solid\ns2,brake,r,worn,,standard,\n"
  expect read_spares(spares_header + rows) == [
    Part { label: "S1", design: design_for(:right_wheel), condition: :good },
    Part { label: "S2", design: design_for(:right_brake), condition: :worn },
  ]
}

test "a spare has to be usable, fully described and labeled once" {
  expect spare_problems("S1,brake,left,broken,,push,\n") == "2 condition"
  expect spare_problems("S1,brake,both,good,,push,\n") == "2 side"
  expect spare_problems("S1,wheel,both,good,24 in,bolt,air\n") == "2 side"
  expect spare_problems("S1,seat,,good,,sling,\n") == "2 size"
  expect spare_problems("S1,seat,,good,18,sling,\ns1,seat,,good,16,sling,\n") == "3 label"
}

test "a row is one spare if it's one part on a chair, and is refused if it's two" {
  (slot, side) = (each(Slot.all), each("left", "right", "both"))
  design = design_for(slot)
  size = design.size.map(mm => "{mm} mm") else ""
  cells = "{slot.kind},{side},good,{size},standard,{design.tire?.name else ""}\n"
  match chair_from("A,safe,18,{cells}").parts {
    [only] => expect read_spares("{spares_header}S1,{cells}") == [Part { ..only.part, label: "S1" }]
    else => expect spare_problems("S1,{cells}") == "2 side"
  }
}
