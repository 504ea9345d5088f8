// The rows of sample sheets, for the tests that read or upload them.
import random
import ./parts { Frame, Kind, Slot, Tire, Wear }
import ./samples { rolling }

pub const chairs_header = "chair,frame,width,part,side,condition,size,fitting,tire\n"
pub const spares_header = "label,part,side,condition,size,fitting,tire\n"

// A row for each of a chair's twelve slots. Unless an argument says otherwise, each part is good
// and has the fitting "standard", the wheels are 24 in, the casters are 8 in, and tires are solid.
pub fn rows(
  tag: Str,
  lacks: [Slot] = [],
  width: Str = "18 in",
  frame: Frame = :safe,
  broken: [Slot] = [],
  worn: [Slot] = [],
  air: [Slot] = [],
  blank_tires: [Slot] = [],
  sizes: [(Slot, Str)] = [],
  fittings: [(Kind, Str)] = [],
) -> Text {
  var text = ""
  for slot in Slot.all {
    condition =
      at_most_one(slot, [(lacks, "missing"), (broken, "broken"), (worn, "worn")]) else "good"
    usual_tire = if rolling.has(slot) { "solid" } else { "" }
    tire = at_most_one(slot, [(air, "air"), (blank_tires, "")]) else usual_tire
    size = sizes.first_where(it => it.0 == slot)?.1 else usual_size(slot.kind)
    fitting = fittings.first_where(it => it.0 == slot.kind)?.1 else "standard"
    text.add("{tag},{frame},{width},{slot.kind},{slot.side?.name else ""},")
    text.add("{condition},{size},{fitting},{tire}\n")
  }

  text
}

// The word for the list that has this slot, if one does.
fn at_most_one(slot: Slot, words: [([Slot], Str)]) -> Str? {
  if words.count(it => it.0.has(slot)) > 1 { panic("a sample says two things about one part") }
  words.first_where(it => it.0.has(slot))?.1
}

table usual_size(kind: Kind) -> Str {
  :wheel  => "24 in"
  :caster => "8 in"
  else    => ""
}

pub fn spare_seat(label: Str, condition: Wear = :good, width: Str = "18 in") -> Text {
  "{label},seat,,{condition},{width},standard,\n"
}

// A spare wheel or caster that fits a sample chair.
pub fn rolling_spare(label: Str, tire: Tire, condition: Wear = :good, kind: Kind = :wheel) -> Text {
  "{label},{kind},,{condition},{usual_size(kind)},standard,{tire}\n"
}

// Returns `usual` four times in five.
fn mostly(edit rng: random.Rng, usual: Str, other: Str) -> Text {
  if rng.below(5) == 0 { other } else { usual }
}

// The two sides of this chair may differ in size, tire and fitting, and its seat may not fit it.
pub fn odd_rows(edit rng: random.Rng, tag: Str) -> Text {
  frame = "{tag},{mostly(edit rng, "safe", "unsafe")},{mostly(edit rng, "18 in", "16 in")}"
  var sheet = "{frame},,,,,,\n"
  for slot in Slot.all {
    if rng.below(30) == 0 { continue }
    condition =
      mostly(edit rng, mostly(edit rng, "good", "worn"), mostly(edit rng, "missing", "broken"))
    size: Text = match slot.kind {
      :wheel => mostly(edit rng, "24 in", "22 in")
      :caster => mostly(edit rng, "8 in", "6 in")
      :seat | :backrest => mostly(edit rng, "", "16 in")
      :brake | :footrest | :armrest => ""
    }

    tire: Text = if slot.kind is :wheel | :caster { mostly(edit rng, "solid", "air") } else { "" }
    fitting = mostly(edit rng, "standard", "other")
    sheet.add("{frame},{slot.kind},{slot.side?.name else ""},{condition},{size},{fitting},{tire}\n")
  }

  sheet
}
