import ./choices { Choice, Placement }
import ./inspection { ChairSheet }
import ./planner { PlanInput }
import ./printed { sheets_on }
import ./sample_rows { chairs_header, rows }
import ./samples { spare }

fn lines_under(heading: Str, html: Str) -> List<Text> {
  found = sheets_on(html).filter(sheet => sheet.heading == heading)
  [sheet] = found else { panic("there's one such sheet") }
  sheet.lines
}

test "each line of the sheets is printed, under its own chair" {
  odd = rows("A", broken: [:seat], air: [:left_wheel])
  lacks = Slot.all.filter(slot => slot is not :left_brake | :seat | :backrest)
  donor = rows("U", lacks, frame: :unsafe, broken: [:left_brake])
  input = PlanInput {
    chairs: ChairSheet.read("JAN", chairs_header + odd + donor).chairs,
    spares: [spare("S1", :left_wheel)],
  }

  printed =
    page(state.empty_state(), "JAN", 1, sheets.sheets_for(planner.propose(input).plan)).text()
  expect lines_under("Strip chair U", printed) == [
    "left brake | Take off, and discard | ",
    "seat | Give to chair A | JAN.U.SEAT",
    "backrest | Put on the shelf | JAN.U.BACKREST",
  ]

  expect lines_under("Build chair A", printed) == [
    "seat | Take off, and discard | ",
    "left wheel | Take off, and put on the shelf | JAN.A.LEFT_WHEEL",
    "left wheel | Fit from the shelf | S1",
    "right wheel | Keep | JAN.A.RIGHT_WHEEL",
    "left caster | Keep | JAN.A.LEFT_CASTER",
    "right caster | Keep | JAN.A.RIGHT_CASTER",
    "left brake | Keep | JAN.A.LEFT_BRAKE",
    "right brake | Keep | JAN.A.RIGHT_BRAKE",
    "left footrest | Keep | JAN.A.LEFT_FOOTREST",
    "right footrest | Keep | JAN.A.RIGHT_FOOTREST",
    "left armrest | Keep | JAN.A.LEFT_ARMREST",
    "right armrest | Keep | JAN.A.RIGHT_ARMREST",
    "seat | Fit from chair U | JAN.U.SEAT",
    "backrest | Keep | JAN.A.BACKREST",
  ]
}

// The build sheet of a complete chair, when its part from one slot is pinned to another.
fn lines_with_pin(from: Slot, to: Slot) -> List<Text> {
  pin = Choice.pin_part(Placement { part: parts.label_of("JAN", "A", from), chair: "A", slot: to })
  input = PlanInput { chairs: [samples.chair("A")], spares: [spare("S1", from)], choices: [pin] }
  lines_under(
    "Build chair A",
    page(state.empty_state(), "JAN", 1, sheets.sheets_for(planner.propose(input).plan)).text(),
  )
}

test "a wheel that changes sides is moved" {
  expect lines_with_pin(:left_wheel, :right_wheel)[2]
    == "right wheel | Move from the other side | JAN.A.LEFT_WHEEL"
}

test "a build sheet says to keep or take off a part just if it's in that place" {
  from = each(Slot.all)
  to = if from.kind.is_handed { from } else { each(from.kind.slots()) }
  lines = lines_with_pin(from, to)
  in_place = samples.chair("A").parts.map(own => (own.slot.name.replace("_", " "), own.part.label))
  for text in lines {
    [place, action, label] = text.split_text(" | ").list() else { panic("a line has three cells") }
    expect (action is "Keep" | "Take off, and put on the shelf")
      == in_place.any(own => own.0 == place and own.1 == label)
  }
}
