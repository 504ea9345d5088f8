// Chairs and parts for the other tests.
import ./measure { Millimeters }
import ./parts { Attached, Chair, Design, Mount, Part, Slot }

// The design that a sample chair has in this slot.
pub fn design_for(slot: Slot, width: Millimeters = 457) -> Design {
  Design {
    kind: slot.kind,
    side: if slot.kind.is_handed { slot.side } else { none },
    size: match slot.kind {
      :wheel => 610
      :caster => 203
      :seat | :backrest => width
      else => none
    },
    fitting: "standard",
    tire: if slot.kind is :wheel | :caster { :solid } else { none },
  }
}

// A chair with a safe frame, and every part but those that it lacks.
pub fn chair(tag: Str, lacks: [Slot] = [], width: Millimeters = 457) -> Chair {
  Chair {
    tag,
    model: "",
    frame: :safe,
    width,
    mounts: Slot.all.map(slot => {
      Mount { slot, size: design_for(slot, width).size, fitting: "standard" }
    }),
    parts: Slot.all.filter(slot => not lacks.has(slot)).map(slot => {
      label = parts.label_of("JAN", tag, slot)
      Attached { slot, part: Part { label, design: design_for(slot, width), condition: :good } }
    }),
    broken: [],
  }
}

// A good spare that fits this slot of a sample chair.
pub fn spare(label: Str, slot: Slot, width: Millimeters = 457) -> Part {
  Part { label, design: design_for(slot, width), condition: :good }
}

pub const chairs_header = "chair,frame,width,part,side,condition,size,fitting,tire\n"
pub const spares_header = "label,part,side,condition,size,fitting,tire\n"

// The rows of an inspection sheet for a chair like `chair`'s.
pub fn rows(tag: Str, lacks: [Slot] = [], width: Str = "18 in", frame: Str = "safe") -> Text {
  var text = ""
  for slot in Slot.all {
    condition = if lacks.has(slot) { "missing" } else { "good" }
    details = match slot.kind {
      :wheel => "24 in,standard,solid"
      :caster => "8 in,standard,solid"
      else => ",standard,"
    }

    text.add("{tag},{frame},{width},{slot.kind},{slot.side?.name else ""},{condition},{details}\n")
  }

  text
}
