// Chairs and parts for the other tests.
import ./measure { Millimeters }
import ./parts { Attached, Chair, Design, Kind, Mount, Part, Slot }

pub const wheels: List<Slot> = Kind.wheel.slots()
pub const rolling: List<Slot> = wheels + Kind.caster.slots()

// The design that a sample chair has in this slot.
pub fn design_for(slot: Slot, width: Millimeters = 457) -> Design {
  Design {
    kind: slot.kind,
    side: if slot.kind.is_handed { slot.side } else { none },
    size: match slot.kind {
      :wheel => 610
      :caster => 203
      :seat | :backrest => width
      else => none
    },
    fitting: "standard",
    tire: if slot.kind is :wheel | :caster { :solid } else { none },
  }
}

// A chair with a safe frame, and every part but those that it lacks.
pub fn chair(tag: Str, lacks: [Slot] = [], width: Millimeters = 457) -> Chair {
  Chair {
    tag,
    model: "",
    frame: :safe,
    width,
    mounts: Slot.all.map(slot => {
      Mount { slot, size: design_for(slot, width).size, fitting: "standard" }
    }),
    parts: Slot.all.filter(slot => not lacks.has(slot)).map(slot => {
      label = parts.label_of("JAN", tag, slot)
      Attached { slot, part: Part { label, design: design_for(slot, width), condition: :good } }
    }),
    broken: [],
  }
}

// A good spare that fits this slot of a sample chair.
pub fn spare(label: Str, slot: Slot, width: Millimeters = 457) -> Part {
  Part { label, design: design_for(slot, width), condition: :good }
}
