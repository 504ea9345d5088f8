// Chairs, parts and choices for the other tests.
import random
import ./choices { Choice, OfChair, OfPart, Placement }
import ./measure { Millimeters }
import ./parts { Attached, Chair, Design, Frame, Kind, Mount, Part, Slot }

pub const wheels: List<Slot> = Kind.wheel.slots()
pub const rolling: List<Slot> = wheels + Kind.caster.slots()

// The design that a sample chair has in this slot.
pub fn design_for(slot: Slot, width: Millimeters = 457) -> Design {
  Design {
    kind: slot.kind,
    side: if slot.kind.is_handed { slot.side } else { none },
    size: match slot.kind {
      :wheel => 610
      :caster => 203
      :seat | :backrest => width
      else => none
    },
    fitting: "standard",
    tire: if slot.kind is :wheel | :caster { :solid } else { none },
  }
}

// What an inspection found in a slot: a good part, only what the slot takes, or nothing.
pub type Finding = good(Design) | missing(Design) | unknown

// A chair of the shipment JAN. `inspect` is called once for each slot, in order.
pub fn chair_with(
  tag: Str,
  width: Millimeters,
  frame: Frame,
  inspect: fn(Slot) -> Finding,
) -> Chair {
  var sample = Chair { tag, model: "", frame, width, mounts: [], parts: [], broken: [] }
  for slot in Slot.all {
    finding = inspect(slot)
    :good(design) | :missing(design) = finding else continue
    sample.mounts.push(Mount { slot, size: design.size, fitting: design.fitting })
    if finding is :missing(_) { continue }
    part = Part { label: parts.label_of("JAN", tag, slot), design, condition: :good }
    sample.parts.push(Attached { slot, part })
  }

  sample
}

// A chair with a safe frame, and every part but those that it lacks.
pub fn chair(tag: Str, lacks: [Slot] = [], width: Millimeters = 457) -> Chair {
  chair_with(tag, width, :safe, slot => {
    design = design_for(slot, width)
    if lacks.has(slot) { :missing(design) } else { :good(design) }
  })
}

pub fn unsafe(take sample: Chair) -> Chair { Chair { ..sample, frame: :unsafe } }

pub fn with_design(take sample: Chair, slot: Slot, change: fn(edit Design)) -> Chair {
  var changed = sample
  for edit own in changed.parts {
    if own.slot == slot { change(edit own.part.design) }
  }

  changed
}

// A good spare that fits this slot of a sample chair.
pub fn spare(label: Str, slot: Slot, width: Millimeters = 457) -> Part {
  Part { label, design: design_for(slot, width), condition: :good }
}

// Any kind of pin or rejection, of this chair or of the part that has this label.
pub fn random_choice(edit rng: random.Rng, tag: Str, label: Str, slot: Slot) -> Choice {
  match rng.below(7) {
    0 => :pin_repair(OfChair { chair: tag })
    1 => :reject_repair(OfChair { chair: tag })
    2 => :pin_strip(OfChair { chair: tag })
    3 => :reject_strip(OfChair { chair: tag })
    4 => :reject_part(OfPart { part: label })
    else => :pin_part(Placement { part: label, chair: tag, slot })
  }
}
