import random
import ./choices { OfChair, OfPart, Placement }
import ./containers { container, most_needed, most_repairs }
import ./parts { Tire }
import ./repair_model { best_worth, easiest_tires, is_possible, random_shipment, varied, worth }
import ./samples { chair, rolling, spare, unsafe, wheels, with_design }
import ./sheets
import ./tire_model {
  add_twins, chosen_donors, could_be_less_worn, has_better_twin, with_wear, fewest_moves,
  given_parts, loose_parts, tire_shipment,
}

fn repaired(input: PlanInput) -> List<Text> {
  propose(input).plan.builds.map(build => build.chair.tag)
}

fn stripped(input: PlanInput) -> List<Text> { propose(input).plan.strips.map(donor => donor.tag) }

// The labels of the parts that chairs get from elsewhere.
fn borrowed(input: PlanInput) -> List<Text> {
  picks = propose(input).plan.builds.flat_map(build => build.picks)
  picks.filter(pick => pick.source is not :own).map(pick => pick.part.label)
}

test "two incomplete chairs make one, from the frame that's less work" {
  input = PlanInput { chairs: [chair("A", [:seat, :backrest]), chair("B", [:left_brake])] }
  expect repaired(input) == ["B"] and stripped(input) == ["A"]
  expect borrowed(input) == ["JAN.A.LEFT_BRAKE"]
  expect propose(input).obstacles
    == [Obstacle { chair: "A", reason: :short_of_parts, kinds: [:brake, :seat, :backrest] }]
}

test "a needed width is repaired though it's more work" {
  chairs = [chair("A", [:left_wheel, :right_wheel], width: 406), chair("B")]
  expect repaired(PlanInput { chairs }) == ["B"]
  expect repaired(PlanInput { chairs, needs: Map.of_pairs([(406, 1)]) }) == ["A"]
}

test "a safe frame isn't stripped for what the shelf has" {
  chairs = [chair("A", [:seat]), chair("B", [:left_brake, :right_brake])]
  input = PlanInput { chairs, spares: [spare("S1", :seat)] }
  expect borrowed(input) == ["S1"] and stripped(input).is_empty()
}

test "a good spare is used before a worn one" {
  spares = [Part { ..spare("S1", :seat), condition: :worn }, spare("S2", :seat)]
  expect borrowed(PlanInput { chairs: [chair("A", [:seat])], spares }) == ["S2"]
}

test "a complete chair with an unsafe frame is stripped, even in a needed width" {
  chairs = [unsafe(chair("A")), chair("B", Slot.all)]
  input = PlanInput { chairs, needs: Map.of_pairs([(457, 2)]) }
  expect repaired(input) == ["B"] and stripped(input) == ["A"] and borrowed(input).size == 12
}

test "one donor that has everything is stripped in place of two" {
  only_seat = chair("B", Slot.all.filter(slot => slot != :seat))
  chairs = [
    chair("A", [:seat, :backrest]),
    only_seat,
    chair("C", [:left_brake, :right_brake, :left_wheel]),
  ]
  expect stripped(PlanInput { chairs }) == ["C"]
}

test "an odd wheel is replaced" {
  odd = with_design(chair("A"), :left_wheel, design => design.tire = :air)
  expect repaired(PlanInput { chairs: [odd] }).is_empty()
  expect borrowed(PlanInput { chairs: [odd], spares: [spare("S1", :left_wheel)] }) == ["S1"]
}

test "a chair that's repaired keeps even the odd wheel that it won't use" {
  odd = with_design(chair("A"), :left_wheel, design => design.tire = :air)
  wants_air = with_design(chair("B", [:right_wheel]), :left_wheel, design => design.tire = :air)
  expect repaired(PlanInput { chairs: [odd, wants_air], spares: [spare("S1", :left_wheel)] }).size
    == 1
}

fn with_air(take sample: Chair, slots: [Slot]) -> Chair {
  var changed = sample
  for slot in slots {
    changed = with_design(changed, slot, design => design.tire = :air)
  }

  changed
}

fn spares_with_tires(wanted: [(Slot, Tire)]) -> List<Part> {
  List.filled_by(wanted.size, at => {
    var part = spare("S{at}", wanted[at].0)
    part.design.tire = wanted[at].1
    part
  })
}

test "the tires of a chair's wheels are chosen apart from those of its casters" {
  chairs = [
    with_air(chair("A", [:right_caster]), wheels),
    with_air(chair("B", wheels), [:right_caster]),
  ]
  wanted =
    List.filled(2, (Slot.left_wheel, Tire.solid)) + List.filled(3, (Slot.left_caster, Tire.air))
  expect repaired(PlanInput { chairs, spares: spares_with_tires(wanted) }) == ["A", "B"]
}

test "a safe frame isn't stripped for its wheels if the shelf has a pair with other tires" {
  chairs = [chair("A", wheels), with_air(chair("B", [:seat], width: 406), wheels)]
  spares = [spare("S1", :left_wheel), spare("S2", :left_wheel)]
  expect stripped(PlanInput { chairs, spares }).is_empty()
}

test "a safe frame is stripped to match a chair's one good wheel, which moves fewer parts" {
  chairs = [
    with_air(chair("A", [:right_wheel]), [:left_wheel]),
    with_air(chair("B", [:right_wheel, :seat], width: 406), [:left_wheel]),
  ]
  spares = [spare("S1", :left_wheel), spare("S2", :left_wheel)]
  expect borrowed(PlanInput { chairs, spares }) == ["JAN.B.LEFT_WHEEL"]
}

fn worn_in(take sample: Chair, slots: [Slot]) -> Chair {
  var changed = sample
  for edit own in changed.parts {
    if slots.has(own.slot) { own.part.condition = :worn }
  }

  changed
}

test "a donor is chosen for its good wheels, even if that takes other tires" {
  chairs = [
    chair("A", wheels + [Slot.left_brake]),
    worn_in(chair("B", [:seat], width: 406), wheels),
    chair("C", [:seat], width: 406),
  ]
  spares = spares_with_tires(List.filled(2, (Slot.left_wheel, Tire.air)))
  input = PlanInput { chairs, spares: spares.map(part => Part { ..part, condition: :worn }) }
  expect borrowed(input) == ["JAN.C.LEFT_WHEEL", "JAN.C.RIGHT_WHEEL", "JAN.C.LEFT_BRAKE"]
}

test "a chair keeps its own worn parts, though there are good spares" {
  spares = Slot.all.map(slot => spare("S{Int(slot)}", slot))
  input = PlanInput { chairs: [worn_in(chair("A"), Slot.all)], spares }
  expect repaired(input) == ["A"] and borrowed(input).is_empty()
}

fn with_only(tag: Str, slots: [Slot]) -> Chair {
  chair(tag, Slot.all.filter(slot => not slots.has(slot)), width: 406)
}

test "a safe frame isn't stripped for what the other donors have" {
  left = [Slot.left_brake, Slot.left_footrest, Slot.left_armrest]
  right = [Slot.right_brake, Slot.right_footrest, Slot.right_armrest]
  chairs = [
    chair("A", left[..] + right[..]),
    with_only("B", left[..2] + right[..2]),
    with_only("C", left),
    with_only("D", right),
  ]
  expect stripped(PlanInput { chairs }) == ["C", "D"]
}

test "a chair isn't planned until all its mounts are known" {
  var unknown = chair("A", [:seat])
  unknown.mounts.retain(mount => mount.slot != :seat)
  expect propose(PlanInput { chairs: [unknown], spares: [spare("S1", :seat)] }).obstacles
    == [Obstacle { chair: "A", reason: :unknown_mounts, kinds: [:seat] }]
}

expect repaired(PlanInput { chairs: [] }).is_empty()

// ## The mechanic's choices
// Left alone, the planner repairs B with a brake from A.
fn with_choices(take choices: List<Choice>) -> PlanInput {
  PlanInput { chairs: [chair("A", [:seat, :backrest]), chair("B", [:left_brake])], choices }
}

fn met(input: PlanInput) -> List<Bool> {
  proposal = propose(input)
  input.choices.map(choice => choice.is_met_by(proposal.plan))
}

const a = OfChair { chair: "A" }
const b = OfChair { chair: "B" }

test "each kind of choice changes the plan" {
  choice = each(
    Choice.pin_repair(a),
    Choice.reject_repair(b),
    Choice.pin_strip(b),
    Choice.reject_strip(a),
    Choice.pin_part(Placement { part: "JAN.B.SEAT", chair: "A", slot: :seat }),
    Choice.reject_part(OfPart { part: "JAN.A.LEFT_BRAKE" }),
  )

  input = with_choices([choice])
  expect not choice.is_met_by(propose(with_choices([])).plan) and met(input) == [true]
  expect not repaired(input).has("B")
}

test "a pinned repair comes before a needed width" {
  input = PlanInput {
    chairs: [chair("A", [:left_wheel]), chair("B", width: 406)],
    needs: Map.of_pairs([(406, 1)]),
    choices: [:pin_repair(a)],
  }

  expect repaired(input) == ["A"]
}

test "a pinned wheel brings a matching one with it" {
  var first = spare("S1", :left_wheel)
  first.design.tire = :air
  choices: List<Choice> = [:pin_part(Placement { part: "S1", chair: "A", slot: :right_wheel })]
  spares = [first, Part { ..first, label: "S2" }]
  expect borrowed(PlanInput { chairs: [chair("A")], spares, choices }) == ["S2", "S1"]
  expect met(PlanInput { chairs: [chair("A")], spares: [first], choices }) == [false]
}

test "a chair's own part is replaced if it's rejected" {
  choices: List<Choice> = [:reject_part(OfPart { part: "JAN.A.SEAT" })]
  expect borrowed(PlanInput { chairs: [chair("A")], spares: [spare("S1", :seat)], choices })
    == ["S1"]
}

test "a pinned chair that can't be finished still isn't stripped" {
  input = with_choices([:pin_repair(a), :pin_repair(b)])
  expect met(input) == [false, false] and stripped(input).is_empty()
}

test "no pin rebuilds an unsafe frame" {
  expect met(PlanInput { chairs: [unsafe(chair("A"))], choices: [:pin_repair(a)] }) == [false]
}

// ## Every set of repairs

fn planned_tires(input: PlanInput) -> List<Tire?> {
  builds = propose(input).plan.builds
  input.chairs.map(sample => {
    build = try builds.first_where(each => each.chair.tag == sample.tag)
    (try build.picks.first_where(pick => pick.slot == :left_wheel)).part.design.tire
  })
}

test "the model agrees that a plan is possible, and can't add a repair to it" (
  seed: u32,
  count: u8,
) {
  var rng = random.new(seed)
  input = random_shipment(edit rng, count % 20)
  tires = planned_tires(input)
  expect is_possible(input, tires)
  for at, planned in tires {
    if planned is not none { continue }
    for tire in Tire.all {
      var more = copy tires
      more[at] = tire
      expect not is_possible(input, more)
    }
  }
}

test "the model can't make the same repairs without one of the safe donors" (seed: u32) {
  set_time_limit(120s)
  var rng = random.new(seed)
  input = random_shipment(edit rng, 2 + rng.below(40))
  (tires, donors) = (planned_tires(input), stripped(input))
  for left_whole in input.chairs.filter(
    sample => sample.frame is :safe and donors.has(sample.tag)
  ) {
    var without = copy input
    for at, edit sample in without.chairs {
      gives_parts = donors.has(sample.tag) and sample.tag != left_whole.tag
      if tires[at] is none and not gives_parts { sample.parts.clear() }
    }

    expect not is_possible(without, tires)
    for at, sample in input.chairs {
      if tires[at] is none { continue }
      for tire in easiest_tires(sample).filter(easy => easy != tires[at]) {
        var changed = copy tires
        changed[at] = tire
        expect not is_possible(without, changed)
      }
    }
  }
}

test "on 500 sample shipments of six chairs, the plan is the best there is" {
  set_time_limit(120s)
  var rng = random.new(1)
  for _ in 0..500 {
    input = random_shipment(edit rng, 6)
    expect worth(input, planned_tires(input)) == best_worth(input)
  }
}

// Chairs with any wheels and casters, and a shelf with just what would repair them all.
fn repairable_shipment(edit rng: random.Rng, chair_count: Size) -> PlanInput {
  var chairs = List<Chair>(), wanted = List<(Slot, Tire)>()
  for at in 0..chair_count {
    lacks = rolling.filter(_ => rng.below(5) < 2)
    sample = with_air(chair("C{at}", lacks), rolling.filter(_ => rng.below(2) == 0))
    for kind in [Kind.wheel, Kind.caster] {
      tire = Tire.all[rng.below(2)]
      for slot in kind.slots() {
        if sample.part_in(slot)?.design.tire != tire { wanted.push((slot, tire)) }
      }
    }

    chairs.push(sample)
  }

  PlanInput { chairs, spares: spares_with_tires(wanted) }
}

test "on 1,000 small shipments that the shelf has the parts for, every chair is repaired" {
  set_time_limit(120s)
  var rng = random.new(3)
  for _ in 0..1_000 {
    input = repairable_shipment(edit rng, 2 + rng.below(4))
    expect repaired(input).size == input.chairs.size
  }
}

// The part may be one that its chair lacks, as when a sheet is corrected after the choice.
fn choice_of_any_label(edit rng: random.Rng, input: PlanInput) -> Choice {
  tag = "C{rng.below(input.chairs.size)}"
  slot = varied[rng.below(varied.size)]
  part = if rng.below(4) == 0 {
    "S{rng.below(2)}"
  } else {
    parts.label_of("JAN", "C{rng.below(input.chairs.size)}", slot.kind.slots()[0])
  }

  samples.random_choice(edit rng, tag, part, slot)
}

test "whatever the mechanic chooses, there's a plan, and it meets every rejection" {
  set_time_limit(120s)
  var rng = random.new(2)
  for _ in 0..1_000 {
    var input = random_shipment(edit rng, 1 + rng.below(6))
    for _ in 0..rng.below(8) { input.choices.push(choice_of_any_label(edit rng, input)) }
    proposal = propose(input)
    for choice in input.choices {
      if choice is :reject_repair(_) | :reject_strip(_) | :reject_part(_) {
        expect choice.is_met_by(proposal.plan)
      }
    }
  }
}

// ## Every choice of tires

// Adds up to three choices, of those that the plan can meet.
fn add_choices(edit rng: random.Rng, edit input: PlanInput) {
  for _ in 0..rng.below(4) {
    input.choices.push(choice_of_any_label(edit rng, input))
    if met(input).has(false) { _ = input.choices.pop() }
  }
}

// The safe frames that the plan strips, though its repairs could do without them for no more work.
fn stripped_for_nothing(input: PlanInput) -> List<Text> {
  proposed = propose(input).plan
  moves = given_parts(input, proposed.builds).size
  needless = chosen_donors(input, proposed).filter(left_whole => {
    loose = loose_parts(input, proposed.strips.filter(donor => donor.tag != left_whole.tag))
    fewest_moves(input, proposed.builds, loose) is some(fewest) and fewest <= moves
  })

  needless.map(donor => donor.tag)
}

test "no safe frame is stripped that the repairs could do without, whatever their tires" (
  seed: u32,
) {
  set_time_limit(120s)
  var rng = random.new(seed)
  for is_odd in [false, true] {
    var input = tire_shipment(edit rng, 2 + rng.below(30), is_odd)
    expect stripped_for_nothing(input).is_empty()
    add_choices(edit rng, edit input)
    expect stripped_for_nothing(input).is_empty()
  }
}

// A shipment with some chairs that are alike. All its parts are good.
fn shipment_with_twins(edit rng: random.Rng) -> PlanInput {
  var input = tire_shipment(edit rng, 2 + rng.below(20), is_odd: rng.below(2) == 0)
  add_twins(edit rng, edit input)
  input
}

test "no chair gets a worn part that it could avoid, with what's left or another donor" (
  seed: u32,
) {
  set_time_limit(120s)
  var rng = random.new(seed)
  var input = with_wear(edit rng, shipment_with_twins(edit rng))
  add_choices(edit rng, edit input)
  expect stripped_for_nothing(input).is_empty()
  proposed = propose(input).plan
  expect not proposed.builds.any(build => could_be_less_worn(input, proposed, build))
  expect not chosen_donors(input, proposed).any(donor => has_better_twin(input, proposed, donor))
}

test "avoiding a worn part never costs a repair, a move or a safe frame" (seed: u32) {
  set_time_limit(120s)
  var rng = random.new(seed)
  all_good = shipment_with_twins(edit rng)
  input = with_wear(edit rng, all_good)
  expect Set.of(repaired(input)).has_all(Set.of(repaired(all_good)))

  // The parts that it frees may allow another repair, which has needs of its own.
  if repaired(input) == repaired(all_good) {
    expect borrowed(input).size <= borrowed(all_good).size
    expect stripped(input).size <= stripped(all_good).size
  }
}

// ## Whole containers

test "the limit on a plan is never below what an exhaustive search finds" (seed: u32) {
  set_time_limit(120s)
  var rng = random.new(seed)
  input = random_shipment(edit rng, 6)
  (needed, repairs) = best_worth(input)
  expect most_needed(input) >= needed and most_repairs(input, needed) >= repairs
}

test "on 100 sample containers of 150 chairs, the plan is at or near the limit" {
  set_time_limit(5m)
  var shortfalls = List<Int>()
  for seed in 0..100 {
    input = container(u32(seed))
    builds = propose(input).plan.builds
    var needed = 0
    for width, wanted in input.needs {
      needed += min(wanted, builds.count(build => build.chair.width == width))
    }

    expect needed == most_needed(input)
    shortfalls.push(most_repairs(input, needed) - builds.size)
  }

  // README.md gives these numbers.
  expect shortfalls.all(shortfall => 0 <= shortfall <= 2)
  expect shortfalls.count(shortfall => shortfall == 0) >= 88 and shortfalls.sum() <= 13
}

test "a chair keeps a matching pair of its own" {
  for sheet in sheets.sheets_for(propose(container(46)).plan).build_sheets {
    expect Kind.all.all(kind => sheet.shelve.count(own => own.slot.kind == kind) < 2)
  }
}

test "a wheel only comes off its chair if nothing is left that matches it" {
  set_time_limit(5m)
  for seed in 0..100 {
    input = container(u32(seed))
    paperwork = sheets.sheets_for(propose(input).plan)
    shelf = input.spares.filter(part => not paperwork.spares_used.has(part))
    salvaged =
      paperwork.stripping_sheets.flat_map(sheet => sheet.parts).filter(line => line.to is :shelf)
    left = Set.of(shelf.map(part => part.design) + salvaged.map(line => line.part.design))
    for sheet in paperwork.build_sheets {
      // One of two odd wheels has to come off, whatever is left.
      kept = sheet.parts.filter(pick => pick.source is :own).map(pick => pick.slot.kind)
      expect sheet.shelve.all(own => kept.has(own.slot.kind) or not left.has(own.part.design))
    }
  }
}

// The same container, with every repair in its plan pinned.
fn with_repairs_pinned(input: PlanInput) -> PlanInput {
  PlanInput {
    ..input,
    choices: repaired(input).map(tag => Choice.pin_repair(OfChair { chair: tag })),
  }
}

// Starting from these pins, the search finds all but one of the repairs.
expect not met(with_repairs_pinned(container(28))).has(false)

test "the mechanic can pin all the repairs that were proposed" (seed: u32) {
  set_time_limit(5m)
  expect not met(with_repairs_pinned(container(seed))).has(false)
}

// Every pin that a plan already meets.
fn pins_from(proposed: Plan) -> List<Choice> {
  var pins = proposed.strips.map(donor => Choice.pin_strip(OfChair { chair: donor.tag }))
  for build in proposed.builds {
    tag = build.chair.tag
    pins.push(:pin_repair(OfChair { chair: tag }))
    for pick in build.picks {
      pins.push(:pin_part(Placement { part: pick.part.label, chair: tag, slot: pick.slot }))
    }
  }

  pins
}

test "the mechanic can pin all the repairs and strippings that were proposed" {
  input = container(69)
  choices = pins_from(propose(input).plan).filter(pin => pin is not :pin_part(_))
  expect not met(PlanInput { ..input, choices }).has(false)
}

test "pinning any of what was proposed leaves the sheets as they were" (seed: u32) {
  set_time_limit(5m)
  var rng = random.new(seed), input = container(seed)
  for _ in 0..4 { input.choices.push(choice_of_any_label(edit rng, input)) }
  input.choices.retain(choice => not choice.is_pin())
  proposed = propose(input).plan
  one_in = 1 << rng.below(10)
  input.choices.append(pins_from(proposed).filter(_ => rng.below(one_in) == 0))
  expect sheets.sheets_for(propose(input).plan).version() == sheets.sheets_for(proposed).version()
}
