// The parts that a committed chair has now. They start as its build sheet says.
import ./parts { Chair, Design, Slot }
import ./plan { Pick }

// `picks` has one for each filled slot, in any order. A sign-off is for just these parts, so make
// a new Assembly whenever they change.
pub data Assembly { picks: List<Pick>, is_signed_off: Bool = false }

pub fn Assembly.pick_in(self, slot: Slot) -> read Pick? {
  @picks.first_where(pick => pick.slot == slot)
}

pub fn Assembly.has(self, label: Str) -> Bool { @picks.any(pick => pick.part.label == label) }

pub fn Assembly.empty_slots(self) -> List<Slot> { Slot.all.filter(slot => @pick_in(slot) is none) }

// Returns whether a part of this design can go in this empty slot of the chair.
pub fn Assembly.takes(self, chair: Chair, slot: Slot, design: Design) -> Bool {
  claim result == @has_room_for(chair, slot, design)

  chair.takes(slot, design) and @picks.all(other => {
    is_pair = other.slot.kind == slot.kind and slot.kind.sizing is :diameter
    not is_pair or design.matches(other.part.design)
  })
}

// It fits as it would in a plan, and a wheel or a caster matches the one on the other side.
pub spec fn Assembly.has_room_for(self, chair: Chair, slot: Slot, design: Design) -> Bool {
  plan.is_compatible(chair, slot, design) and every other in @picks {
    if other.slot.kind == slot.kind and slot.kind is :wheel | :caster {
      design.size == other.part.design.size and design.tire == other.part.design.tire
    }
  }
}

// Every design that this empty slot takes: smaller first, and then air before solid. People read
// this list, so it doesn't depend on which side each size was on, as the layouts' order does.
pub fn Assembly.designs_for(self, chair: Chair, slot: Slot) -> List<Design> {
  var designs = List<Design>()
  for layout in chair.layouts(slot.kind) {
    (_, design) = layout.first_where(it => it.0 == slot) else panic("a build has every mount")
    if @takes(chair, slot, design) { designs.push(design) }
  }

  designs.sort_by(design => design.size else 0)
  designs
}

pub type Status = stopped | short_of_parts | finished | building

pub fn Assembly.status(self, is_stopped: Bool) -> Status {
  if is_stopped { return :stopped }
  if not @empty_slots().is_empty() { return :short_of_parts }
  if @is_signed_off { :finished } else { :building }
}
