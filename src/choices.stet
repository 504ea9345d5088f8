// The head mechanic's pins and rejections.
import json { Json }
import ./parts { Chair, Part, Slot }
import ./plan { Pick, Plan }
import ./sheets { Sheets }

// A chair is named by its tag, and a part by its label.
pub data OfChair { chair: Text }
pub data OfPart { part: Text }
pub data Placement { part: Text, chair: Text, slot: Slot }

pub type Choice =
  | pin_repair(OfChair)
  | reject_repair(OfChair)
  | pin_strip(OfChair)
  | reject_strip(OfChair)
  | pin_part(Placement)
  | reject_part(OfPart)

pub OfChair is Json
pub OfPart is Json
pub Placement is Json
pub Choice is Json { tag = :member("type") }

pub fn Choice.is_pin(self) -> Bool { self is :pin_repair(_) | :pin_strip(_) | :pin_part(_) }

// What it means to meet a choice, in terms of the sheets that the workshop will work from.
pub spec fn Choice.is_followed_on(self, paperwork: Sheets) -> Bool {
  match self {
    :pin_repair(it) => repairs(paperwork, it.chair) and not takes_from(paperwork, it.chair)
    :reject_repair(it) => not repairs(paperwork, it.chair)
    :pin_strip(it) => strips(paperwork, it.chair) and not repairs(paperwork, it.chair)
    :reject_strip(it) => not takes_from(paperwork, it.chair)
    // The part goes in that slot and no other, and nothing else goes there.
    :pin_part(it) => uses_part(paperwork, it.part) and every sheet in paperwork.build_sheets {
      every line in sheet.parts {
        (line.part.label == it.part) == (sheet.chair == it.chair and line.slot == it.slot)
      }
    }
    // If the part comes off a donor, it goes to the shelf.
    :reject_part(it) => not uses_part(paperwork, it.part)
      and every sheet in paperwork.stripping_sheets {
        every line in sheet.parts { line.part.label != it.part or line.to is :shelf }
      }
  }
}

spec fn repairs(paperwork: Sheets, tag: Str) -> Bool {
  any sheet in paperwork.build_sheets { sheet.chair == tag }
}

spec fn strips(paperwork: Sheets, tag: Str) -> Bool {
  any sheet in paperwork.stripping_sheets { sheet.chair == tag }
}

spec fn takes_from(paperwork: Sheets, tag: Str) -> Bool {
  strips(paperwork, tag) or any sheet in paperwork.build_sheets {
    any line in sheet.parts { line.source is :donor(donor) and donor == tag }
  }
}

spec fn uses_part(paperwork: Sheets, label: Str) -> Bool {
  any sheet in paperwork.build_sheets {
    any line in sheet.parts { line.part.label == label }
  }
}

// This looks only at the finished plan, so it doesn't depend on the planner's understanding.
pub fn Choice.is_met_by(self, plan: Plan) -> Bool {
  claim every paperwork: Sheets {
    if paperwork.are_for(plan) { result == @is_followed_on(paperwork) }
  }

  match self {
    :pin_repair(it) => plan.builds.any(build => build.chair.tag == it.chair)
    :reject_repair(it) => plan.builds.all(build => build.chair.tag != it.chair)
    :pin_strip(it) => plan.strips.any(chair => chair.tag == it.chair)
    :reject_strip(it) => plan.strips.all(chair => chair.tag != it.chair)
    :pin_part(it) => plan.builds.any(build => {
      build.chair.tag == it.chair
        and build.picks.any(pick => pick.slot == it.slot and pick.part.label == it.part)
    })
    :reject_part(it) =>
      plan.builds.all(build => build.picks.all(pick => pick.part.label != it.part))
  }
}

// The choices in the form that the planner follows, with their contradictions settled. A rejection
// beats a pin, a repair beats a stripping, and an earlier pin of a part beats a later one. A choice
// that loses isn't met by the plan, which then can't be committed.
pub type Constraints {
  pub readonly must_repair: Set<Text> = Set(),
  pub readonly must_not_repair: Set<Text> = Set(),
  pub readonly must_strip: Set<Text> = Set(),
  pub readonly must_not_strip: Set<Text> = Set(),
  pub readonly pinned_picks: Map<(Text, Slot), Pick> = Map(),
  withheld: Set<Text> = Set(),  // the labels of the parts that are rejected, or pinned somewhere
}

pub fn Constraints.of(choices: [Choice], chairs: [Chair], spares: [Part]) -> Constraints {
  var rules = Constraints {}
  for choice in choices {
    match choice {
      :reject_repair(it) => _ = rules.must_not_repair.add(it.chair)
      :reject_strip(it) => _ = rules.must_not_strip.add(it.chair)
      :reject_part(it) => _ = rules.withheld.add(it.part)
      :pin_repair(_) | :pin_strip(_) | :pin_part(_) => {}
    }
  }

  for choice in choices {
    if choice is :pin_repair(it) and not rules.must_not_repair.has(it.chair) {
      rules.must_repair.add(it.chair)
    }
  }

  for choice in choices {
    if choice is :pin_strip(it) and rules.may_strip(it.chair) { rules.must_strip.add(it.chair) }
  }

  // Each pinned part, with the tag of the chair that it's on.
  placements = choices.filter_map(choice => if choice is :pin_part(it) { it } else { none })
  wanted = Set.of(placements.map(placement => placement.part))
  var found = Map<Text, (Part, Text?)>()
  for part in spares {
    if wanted.has(part.label) { found[part.label] = (part, none) }
  }

  for chair in chairs {
    for own in chair.parts {
      if wanted.has(own.part.label) { found[own.part.label] = (own.part, chair.tag) }
    }
  }

  for placement in placements {
    (part, holder) = found.get(placement.part) else continue
    chair = chairs.first_where(each => each.tag == placement.chair) else continue
    rules.pin(chair, placement.slot, part, holder)
  }

  rules
}

pub fn Constraints.may_strip(self, tag: Str) -> Bool {
  not @must_not_strip.has(tag) and not @must_repair.has(tag)
}

// Pinning a part also pins the repair that it's for, and the stripping of its donor.
fn Constraints.pin(edit self, chair: Chair, slot: Slot, part: Part, holder: Text?) {
  if @must_not_repair.has(chair.tag) or @must_strip.has(chair.tag) { return }
  if @withheld.has(part.label) or @pinned_picks.has((chair.tag, slot)) { return }
  if not chair.takes(slot, part.design) { return }

  var pick = Pick { slot, part, source: :shelf }
  if holder is some(tag) {
    if tag == chair.tag {
      pick.source = :own
    } else {
      if not @may_strip(tag) { return }
      @must_strip.add(tag)
      pick.source = :donor(tag)
    }
  }

  @must_repair.add(chair.tag)
  @withheld.add(part.label)
  @pinned_picks[(chair.tag, slot)] = pick
}

// Returns whether the planner is free to use this part.
pub fn Constraints.allows(self, part: Part) -> Bool { not @withheld.has(part.label) }

// The parts that the planner may take from this chair for another.
pub fn Constraints.offer(self, chair: Chair) -> List<Part> {
  if not @may_strip(chair.tag) { return [] }
  chair.parts.filter(own => @allows(own.part)).map(own => own.part)
}
