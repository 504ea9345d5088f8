// Chairs and parts for the other tests.
import random
import ./measure { Millimeters }
import ./parts { Attached, Chair, Design, Mount, Part, Slot }

// The design that a sample chair has in this slot.
pub fn design_for(slot: Slot, width: Millimeters = 457) -> Design {
  Design {
    kind: slot.kind,
    side: if slot.kind.is_handed { slot.side } else { none },
    size: match slot.kind {
      :wheel => 610
      :caster => 203
      :seat | :backrest => width
      else => none
    },
    fitting: "standard",
    tire: if slot.kind is :wheel | :caster { :solid } else { none },
  }
}

// A chair with a safe frame, and every part but those that it lacks.
pub fn chair(tag: Str, lacks: [Slot] = [], width: Millimeters = 457) -> Chair {
  Chair {
    tag,
    model: "",
    frame: :safe,
    width,
    mounts: Slot.all.map(slot => {
      Mount { slot, size: design_for(slot, width).size, fitting: "standard" }
    }),
    parts: Slot.all.filter(slot => not lacks.has(slot)).map(slot => {
      label = parts.label_of("JAN", tag, slot)
      Attached { slot, part: Part { label, design: design_for(slot, width), condition: :good } }
    }),
    broken: [],
  }
}

// A good spare that fits this slot of a sample chair.
pub fn spare(label: Str, slot: Slot, width: Millimeters = 457) -> Part {
  Part { label, design: design_for(slot, width), condition: :good }
}

pub const chairs_header = "chair,frame,width,part,side,condition,size,fitting,tire\n"
pub const spares_header = "label,part,side,condition,size,fitting,tire\n"

// The rows of an inspection sheet for a chair like `chair`'s.
pub fn rows(tag: Str, lacks: [Slot] = [], width: Str = "18 in", frame: Str = "safe") -> Text {
  var text = ""
  for slot in Slot.all {
    condition = if lacks.has(slot) { "missing" } else { "good" }
    details = match slot.kind {
      :wheel => "24 in,standard,solid"
      :caster => "8 in,standard,solid"
      else => ",standard,"
    }

    text.add("{tag},{frame},{width},{slot.kind},{slot.side?.name else ""},{condition},{details}\n")
  }

  text
}

// Returns `usual` four times in five.
fn mostly(edit rng: random.Rng, usual: Str, other: Str) -> Text {
  if rng.below(5) == 0 { other } else { usual }
}

// The two sides of this chair may differ in size, tire and fitting, and its seat may not fit it.
pub fn odd_rows(edit rng: random.Rng, tag: Str) -> Text {
  frame = "{tag},{mostly(edit rng, "safe", "unsafe")},{mostly(edit rng, "18 in", "16 in")}"
  var sheet = "{frame},,,,,,\n"
  for slot in Slot.all {
    if rng.below(30) == 0 { continue }
    condition =
      mostly(edit rng, mostly(edit rng, "good", "worn"), mostly(edit rng, "missing", "broken"))
    size: Text = match slot.kind {
      :wheel => mostly(edit rng, "24 in", "22 in")
      :caster => mostly(edit rng, "8 in", "6 in")
      :seat | :backrest => mostly(edit rng, "", "16 in")
      :brake | :footrest | :armrest => ""
    }

    tire: Text = if slot.kind is :wheel | :caster { mostly(edit rng, "solid", "air") } else { "" }
    fitting = mostly(edit rng, "standard", "other")
    sheet.add("{frame},{slot.kind},{slot.side?.name else ""},{condition},{size},{fitting},{tire}\n")
  }

  sheet
}
