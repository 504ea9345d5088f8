// Chairs, their parts, and which part fits where.
import json { Json }
import ./measure { Millimeters }

pub type Side = left | right

// What a part's size measures. A part that has none is told apart by its fitting alone.
pub type Sizing = diameter | seat_width | unsized

// A part that `is_handed` is made for one side. A wheel or a caster goes on either.
pub table Kind | sizing: Sizing | is_handed: Bool {
  wheel        | :diameter      | false
  caster       | :diameter      | false
  brake        | :unsized       | true
  footrest     | :unsized       | true
  armrest      | :unsized       | true
  seat         | :seat_width    | false
  backrest     | :seat_width    | false
}

// The places on a frame. A complete chair has a part in every one.
pub table Slot   | kind: Kind | side: Side? {
  left_wheel     | :wheel     | :left
  right_wheel    | :wheel     | :right
  left_caster    | :caster    | :left
  right_caster   | :caster    | :right
  left_brake     | :brake     | :left
  right_brake    | :brake     | :right
  left_footrest  | :footrest  | :left
  right_footrest | :footrest  | :right
  left_armrest   | :armrest   | :left
  right_armrest  | :armrest   | :right
  seat           | :seat      | none
  backrest       | :backrest  | none
}

pub fn Kind.slots(self) -> List<Slot> { Slot.all.filter(slot => slot.kind == self) }

pub type Tire = air | solid
pub type Wear = good | worn

// All that decides where a part can go. Two parts of one design can stand in for each other.
pub data Design { kind: Kind, side: Side?, size: Millimeters?, fitting: Text, tire: Tire? }

// A usable part. It keeps its label for good, and no other part has that label.
pub data Part { label: Text, design: Design, condition: Wear }

pub type Frame = safe | unsafe

// What a frame takes in one slot.
pub data Mount { slot: Slot, size: Millimeters?, fitting: Text }

pub data Attached { slot: Slot, part: Part }

// A chair as it was inspected. A slot has no mount if the sheet didn't say what it takes.
pub data Chair {
  tag: Text,
  model: Text,
  frame: Frame,
  width: Millimeters,
  mounts: List<Mount>,
  parts: List<Attached>,
  broken: List<Slot>,
}

pub Slot is Json
pub Part is Json
pub Chair is Json

pub fn Chair.part_in(self, slot: Slot) -> read Part? {
  (try @parts.first_where(attached => attached.slot == slot)).part
}

pub fn Chair.has(self, part: Part) -> Bool { @parts.any(attached => attached.part == part) }

// The slots for which no part can be chosen until the chair is inspected again.
pub fn Chair.unknown_slots(self) -> List<Slot> {
  Slot.all.filter(slot => not @mounts.any(mount => mount.slot == slot))
}

// Returns whether a part of this design can go in this slot of the chair.
pub fn Chair.takes(self, slot: Slot, design: Design) -> Bool {
  has_size = match slot.kind.sizing {
    // A chair that came with odd wheels takes a pair in either size.
    :diameter => design.size is not none
      and @mounts.any(mount => mount.slot.kind == slot.kind and mount.size == design.size)
    :seat_width => design.size == some(@width)
    :unsized => true
  }

  design.kind == slot.kind
    and (design.side == slot.side or not slot.kind.is_handed)
    and @mounts.any(mount => mount.slot == slot and mount.fitting == design.fitting)
    and has_size
}

// A design for each slot of one kind.
pub type Layout = List<(Slot, Design)>

// Wheels and casters have a layout for each size and tire, and the other kinds have just one. The
// left side's size comes first, and then air before solid. Of two that are as much work, the
// planner tries the earlier first, so another order would change its plans.
pub fn Chair.layouts(self, kind: Kind) -> List<Layout> {
  mounts = @mounts.filter(mount => mount.slot.kind == kind)
  var sizes = mounts.map(mount => mount.size)
  sizes.dedup()
  tires: List<Tire?> = if kind.sizing is :diameter { [:air, :solid] } else { [none] }
  sizes.flat_map(size => tires.map(tire => mounts.map(mount => {
    side = if kind.is_handed { mount.slot.side } else { none }
    (mount.slot, Design { kind, side, size, fitting: mount.fitting, tire })
  })))
}

// Returns whether two wheels, or two casters, may go on opposite sides of a chair.
pub fn Design.matches(self, other: Design) -> Bool { @size == other.size and @tire == other.tire }

// All that the proofs about labels need of a shipment's code, a chair's tag or a spare's label.
pub spec fn is_code(text: Str) -> Bool { not text.bytes.has('.') }

// Reads a shipment's code, a chair's tag or a spare's label.
pub fn read_code(typed: Str) -> Text? {
  claim if result is some(code) { is_code(code) }

  code = measure.plain(typed).upper_ascii()
  is_plain = code.bytes.all(byte => byte is 'A'..='Z' | '0'..='9' | '-')
  if is_plain and 1 <= code.size <= 24 { code } else { none }
}

pub const code_rule: Literal = "must be 1 to 24 Latin letters, digits or hyphens"

// The label of a part that arrived on a chair, as in JAN.A12.LEFT_WHEEL.
pub fn label_of(shipment: Str, tag: Str, slot: Slot) -> Text {
  claim if is_code(shipment) and is_code(tag) { is_label_of(result, shipment, tag, slot) }

  "{shipment}.{tag}.{slot.name.upper_ascii()}"
}

pub spec fn is_label_of(label: Str, shipment: Str, tag: Str, slot: Slot) -> Bool {
  pieces = label.bytes.parts('.')
  pieces.size == 3
    and pieces[0] == shipment.bytes
    and pieces[1] == tag.bytes
    and pieces[2] == slot.name.upper_ascii().bytes
}

// A label says which slot of which chair a part arrived in, and is never that of an uploaded spare.
pub proof fn a_label_names_one_place(label: Text, a: (Text, Text, Slot), b: (Text, Text, Slot)) {
  require is_label_of(label, a.0, a.1, a.2), is_label_of(label, b.0, b.1, b.2)

  claim a == b
  claim not is_code(label)
}

// Each of the chair's parts is in a slot of its own, and has that slot's label.
pub spec fn Chair.is_labeled(self, shipment: Str) -> Bool {
  @parts.all_distinct(own => own.slot)
    and every own in @parts { is_label_of(own.part.label, shipment, @tag, own.slot) }
}

// The tag of the chair that a part arrived on.
pub fn tag_in(label: Str) -> Str? { label.split('.').get(1) }

// Returns the label that someone means, as it's stored.
pub fn read_label(typed: Str) -> Text { measure.plain(typed).upper_ascii() }
