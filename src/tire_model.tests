// Shipments in which the choice of tires matters, and a plain model that tries every such choice.
// Nothing here uses the planner's code.
import random
import ./measure { Millimeters }
import ./parts { Chair, Design, Frame, Kind, Part, Slot, Tire }
import ./plan { Build, Plan }
import ./planner { PlanInput }
import ./samples { rolling }

// A wheel or a caster has any tire. If `is_odd`, it may also have another size or fitting.
fn any_design(edit rng: random.Rng, slot: Slot, is_odd: Bool) -> Design {
  var design = samples.design_for(slot)
  if not rolling.has(slot) { return design }
  design.tire = Tire.all[rng.below(2)]
  if is_odd and rng.below(4) == 0 { design.fitting = "other" }
  if is_odd and rng.below(6) == 0 {
    design.size = if slot.kind is :wheel { 559 } else { 152 }
  }

  design
}

// The chairs lack only wheels, casters and seats. About a third can only be donors.
pub fn tire_shipment(edit rng: random.Rng, chair_count: Size, is_odd: Bool) -> PlanInput {
  var input = PlanInput { chairs: [] }
  for at in 0..chair_count {
    frame: Frame = if rng.below(12) == 0 { :unsafe } else { :safe }
    input.chairs.push(samples.chair_with("C{at}", 457, frame, slot => {
      if slot is :backrest and rng.below(3) == 0 { return :unknown }
      design = any_design(edit rng, slot, is_odd)
      is_missing =
        (rolling.has(slot) and rng.below(2) == 0) or (slot is :seat and rng.below(8) == 0)
      if is_missing { :missing(design) } else { :good(design) }
    }))
  }

  for at in 0..rng.below(2 * chair_count + 1) {
    design = any_design(edit rng, rolling[rng.below(rolling.size)], is_odd)
    input.spares.push(Part { label: "S{at}", design, condition: :good })
  }

  input
}

// Adds a copy of about a third of the chairs, under a new tag.
pub fn add_twins(edit rng: random.Rng, edit input: PlanInput) {
  for chair in input.chairs.filter(_ => rng.below(3) == 0) {
    var twin = Chair { ..chair, tag: "C{input.chairs.size}" }
    for edit own in twin.parts { own.part.label = parts.label_of("JAN", twin.tag, own.slot) }
    input.chairs.push(twin)
  }
}

// The same shipment, with about a third of its parts worn.
pub fn with_wear(edit rng: random.Rng, take input: PlanInput) -> PlanInput {
  var worn = input
  for edit spare in worn.spares {
    if rng.below(3) == 0 { spare.condition = :worn }
  }

  for edit chair in worn.chairs {
    for edit own in chair.parts {
      if rng.below(3) == 0 { own.part.condition = :worn }
    }
  }

  worn
}

// Whether the head mechanic has rejected this part, or pinned it somewhere.
fn is_spoken_for(input: PlanInput, part: Part) -> Bool {
  input.choices.any(choice => match choice {
    :reject_part(it) => it.part == part.label
    :pin_part(it) => it.part == part.label
    else => false
  })
}

// The parts on the shelf and on these donors that any repair may have.
pub fn loose_parts(input: PlanInput, donors: [Chair]) -> List<Part> {
  all = input.spares + donors.flat_map(donor => donor.parts.map(own => own.part))
  all.filter(part => not is_spoken_for(input, part))
}

// The safe frames that the plan strips, though no pin calls for it.
pub fn chosen_donors(input: PlanInput, proposed: Plan) -> List<Chair> {
  proposed.strips.filter(
    donor => donor.frame is :safe and not input.choices.any(choice => {
      match choice {
        :pin_strip(it) => it.chair == donor.tag
        :pin_part(it) => donor.parts.any(own => own.part.label == it.part)
        else => false
      }
    })
  )
}

// The loose parts that the plan gives its repairs.
pub fn given_parts(input: PlanInput, builds: [Build]) -> List<Part> {
  picks = builds.flat_map(build => build.picks).filter(pick => pick.source is not :own)
  picks.map(pick => pick.part).filter(part => not is_spoken_for(input, part))
}

// For each tire that the pins allow, the loose parts that a build would need of this kind and size.
fn needs_by_tire(
  input: PlanInput,
  build: Build,
  kind: Kind,
  size: Millimeters?,
) -> List<List<Design>> {
  tires: List<Tire?> = if kind is :wheel | :caster { [:air, :solid] } else { [none] }
  tires.filter_map(tire => {
    var needed = List<Design>()
    for pick in build.picks.filter(each => each.slot.kind == kind) {
      design = Design { ..pick.part.design, size, tire }
      if is_spoken_for(input, pick.part) {
        if design != pick.part.design { return none }
      } else if not (build.chair.part_in(pick.slot) is some(own)
          and own.design == design
          and not is_spoken_for(input, own)) {
        needed.push(design)
      }
    }

    some(needed)
  })
}

// The fewest loose parts that make these repairs in their sizes, or none if there aren't enough.
pub fn fewest_moves(input: PlanInput, builds: [Build], loose: [Part]) -> Int? {
  var moves = 0
  for kind in Kind.all {
    stock = loose.map(part => part.design).filter(design => design.kind == kind)
    designs = Set.of(stock).keys()

    // Every count of each design that could be left.
    var outcomes = Set<List<Int>>()
    outcomes.add(designs.map(design => stock.count(each => each == design)))
    for build in builds {
      var next = Set<List<Int>>()
      pick = build.picks.first_where(each => each.slot.kind == kind) else panic("it has them all")
      for needed in needs_by_tire(input, build, kind, pick.part.design.size) {
        if not needed.all(design => designs.has(design)) { continue }
        taken = designs.map(design => needed.count(each => each == design))
        for before in outcomes {
          after = List.filled_by(designs.size, at => before[at] - taken[at])
          if after.all(count => count >= 0) { next.add(after) }
        }
      }

      outcomes = next
    }

    moves += stock.size - try outcomes.map(left => left.sum()).max()
  }

  moves
}

// The fewest worn parts with which these needs can be met, or none if they can't be.
fn fewest_worn(needed: [Design], loose: [Part]) -> Int? {
  var worn = 0
  for design in Set.of(needed) {
    (wanted, found) =
      (needed.count(each => each == design), loose.filter(part => part.design == design))
    if found.size < wanted { return none }
    worn += max(wanted - found.count(part => part.condition is :good), 0)
  }

  worn
}

fn count_worn(given: [Part]) -> Int { given.count(part => part.condition is :worn) }

// Whether this build could get fewer worn parts from what the plan leaves, and move no more.
pub fn could_be_less_worn(input: PlanInput, proposed: Plan, build: Build) -> Bool {
  others = given_parts(input, proposed.builds.filter(each => each.chair.tag != build.chair.tag))
  left = loose_parts(input, proposed.strips).filter(part => not others.has(part))
  build.chair.mounts.any(mount => {
    given = given_parts(input, [build]).filter(part => part.design.kind == mount.slot.kind)
    needs_by_tire(input, build, mount.slot.kind, mount.size).any(needed => {
      needed.size <= given.size
        and fewest_worn(needed, left) is some(worn)
        and worn < count_worn(given)
    })
  })
}

// Whether the repairs would get fewer worn parts from a waiting chair that differs from this donor
// only in wear.
pub fn has_better_twin(input: PlanInput, proposed: Plan, donor: Chair) -> Bool {
  given = given_parts(input, proposed.builds)
  others = proposed.strips.filter(each => each.tag != donor.tag)
  input.chairs.any(twin => {
    is_waiting(input, proposed, twin)
      and offered_by(input, twin) == offered_by(input, donor)
      and fewest_worn(given.map(part => part.design), loose_parts(input, others + [twin]))
        is some(worn)
      and worn < count_worn(given)
  })
}

fn offered_by(input: PlanInput, chair: Chair) -> List<Design> {
  chair.parts.filter(own => not is_spoken_for(input, own.part)).map(own => own.part.design)
}

// Whether the plan leaves this chair alone, though it may be stripped.
fn is_waiting(input: PlanInput, proposed: Plan, chair: Chair) -> Bool {
  not proposed.strips.has(chair)
    and not proposed.builds.any(build => build.chair == chair)
    and not input.choices.any(choice => choice is :reject_strip(it) and it.chair == chair.tag)
}
