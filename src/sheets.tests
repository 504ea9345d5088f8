import ./parts { Chair }
import ./planner { PlanInput }
import ./samples { chair, spare, unsafe }

// A gets a seat from the unsafe chair U, and a wheel from the shelf in place of its odd one.
fn sample_input() -> PlanInput {
  var repaired = Chair { ..chair("A", [:seat]), broken: [:seat] }
  repaired.parts[0].part.design.tire = :air
  lacks = Slot.all.filter(slot => slot is not :seat | :backrest)
  donor = Chair { ..chair("U", lacks), frame: :unsafe, broken: [:left_brake] }
  PlanInput {
    chairs: [repaired, donor],
    spares: [spare("S1", :left_wheel), spare("S2", :left_brake)],
  }
}

test "the sheets say where every part that moves goes" {
  sheets = sheets_for(planner.propose(sample_input()).plan)
  [build] = sheets.build_sheets else { panic("one chair is repaired") }
  expect build.parts.map(pick => pick.slot) == Slot.all and build.discard == [:seat]
  expect build.parts.filter(pick => pick.source is not :own).map(pick => (pick.slot, pick.source))
    == [(:left_wheel, :shelf), (:seat, :donor("U"))]
  expect build.shelve.map(own => own.slot) == [:left_wheel]

  [stripping] = sheets.stripping_sheets else { panic("one chair is stripped") }
  expect stripping.parts.map(removal => (removal.slot, removal.to))
    == [(:seat, :chair("A")), (:backrest, :shelf)]
  expect stripping.discard == [:left_brake]

  expect sheets.spares_used.map(part => part.label) == ["S1"]
  expect sheets.spares_added.map(part => part.label) == ["JAN.A.LEFT_WHEEL", "JAN.U.BACKREST"]
}

test "the version changes with the plan, and only with it" {
  var input = sample_input()
  version = sheets_for(planner.propose(input).plan).version()
  _ = input.spares.pop()
  expect sheets_for(planner.propose(input).plan).version() == version
  input.spares[0].condition = :worn
  expect sheets_for(planner.propose(input).plan).version() != version
}

test "the version changes if a chair is to be stripped, even though no build does" {
  var input = sample_input()
  seen = sheets_for(planner.propose(input).plan)
  input.chairs.push(unsafe(chair("V", Slot.all)))
  now = sheets_for(planner.propose(input).plan)
  expect now.build_sheets == seen.build_sheets and now.version() != seen.version()
}
