// The parts that a committed chair has now. They start as its build sheet says.
import ./parts { Chair, Design, Slot }
import ./plan { Pick }

// `picks` has one for each filled slot, in any order.
pub data Assembly { picks: List<Pick> }

pub fn Assembly.pick_in(self, slot: Slot) -> read Pick? {
  @picks.first_where(pick => pick.slot == slot)
}

pub fn Assembly.has(self, label: Str) -> Bool { @picks.any(pick => pick.part.label == label) }

pub fn Assembly.empty_slots(self) -> List<Slot> { Slot.all.filter(slot => @pick_in(slot) is none) }

// Returns whether a part of this design can go in this empty slot of the chair.
pub fn Assembly.takes(self, chair: Chair, slot: Slot, design: Design) -> Bool {
  chair.takes(slot, design) and @picks.all(other => {
    is_pair = other.slot.kind == slot.kind and slot.kind.sizing is :diameter
    not is_pair or design.matches(other.part.design)
  })
}

pub type Status = stopped | short_of_parts | building

pub fn Assembly.status(self, is_stopped: Bool) -> Status {
  if is_stopped { return :stopped }
  if @empty_slots().is_empty() { :building } else { :short_of_parts }
}
