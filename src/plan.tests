import ./samples { chair, spare, unsafe }

// The chair's own parts, and these others.
fn picks_for(repaired: Chair, others: [Pick] = []) -> List<Pick> {
  kept = repaired.parts.filter(own => not others.any(pick => pick.slot == own.slot))
  kept.map(own => Pick { slot: own.slot, part: own.part, source: :own }) + others
}

fn build(repaired: Chair, others: [Pick] = []) -> Build {
  Build.of(repaired, picks_for(repaired, others)) else panic("the sample is sound")
}

fn from_shelf(slot: Slot) -> Pick { Pick { slot, part: spare("S1", slot), source: :shelf } }

fn from_donor(donor: Chair, slot: Slot) -> Pick {
  part = donor.part_in(slot) else panic("the sample has one")
  Pick { slot, part, source: :donor(donor.tag) }
}

test "a build needs a safe frame and a part in every slot" {
  slot = each(Slot.all)
  lacking = chair("A", [slot])
  picks = picks_for(lacking, [from_shelf(slot)])
  expect Build.of(lacking, picks) is not none
  expect Build.of(lacking, picks_for(lacking)) is none
  expect Build.of(unsafe(lacking), picks) is none
}

test "a build refuses a narrow seat, odd tires, and one wheel on both sides" {
  var narrow = from_shelf(:seat), air = from_shelf(each(Slot.left_wheel, Slot.right_caster))
  narrow.part.design.size = 406
  air.part.design.tire = :air
  expect Build.of(chair("A"), picks_for(chair("A"), [narrow])) is none
  expect Build.of(chair("A"), picks_for(chair("A"), [air])) is none

  twice = [from_shelf(:left_wheel), from_shelf(:right_wheel)]
  expect Build.of(chair("A"), picks_for(chair("A"), twice)) is none
}

test "a plan refuses one part in two chairs" {
  (a, b) = (build(chair("A"), [from_shelf(:seat)]), build(chair("B"), [from_shelf(:seat)]))
  expect Plan.of([a, build(chair("B"))], []) is not none
  expect Plan.of([a, b], []) is none
}

test "a plan takes parts only from chairs that it strips, and never strips one that it repairs" {
  a = build(chair("A", [:seat]), [from_donor(chair("B"), :seat)])
  expect Plan.of([a], [chair("B")]) is not none
  expect Plan.of([a], []) is none
  expect Plan.of([a], [chair("B", [:seat])]) is none

  // B could spare its seat, but a chair that's repaired gives nothing.
  b = build(chair("B"), [from_shelf(:seat)])
  expect Plan.of([a, b], []) is none and Plan.of([a, b], [chair("B")]) is none
  expect Plan.of([b], [chair("B")]) is none
}

expect Plan.of([], []) is not none and Plan.of([], [chair("A")]) is not none

test "a plan refuses a part that's on one of its chairs, and is said to come from elsewhere" {
  (a, b) = (chair("A", [:seat]), chair("B"))
  expect Plan.of([build(a, [Pick { ..from_donor(b, :seat), source: :shelf }])], [b]) is none
  expect Plan.of([build(b, [Pick { ..from_donor(b, :seat), source: :shelf }])], []) is none

  // Both donors would be told to give their seat to A.
  expect Plan.of([build(a, [from_donor(b, :seat)])], [b, Chair { ..b, tag: "C" }]) is none
}

test "a plan refuses a chair that's listed twice" {
  bare = chair("A", Slot.all)
  donors: List<Chair> = [chair("B"), chair("C")]
  builds = donors.map(donor => build(bare, Slot.all.map(slot => from_donor(donor, slot))))
  expect Plan.of(copy builds[..1], donors) is not none
  expect Plan.of(builds, donors) is none
  expect Plan.of([], [bare, bare]) is none
}
