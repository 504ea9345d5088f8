// A slow, plain model of a build, written from the rules for the bench in README.md and NOTES.md.
// It shares no logic with the program, which scenes/random_bench_work.tests compares with it.
import json { Json }
import ./measure { Millimeters }
import ./parts { Chair, Design, Part, Slot, Tire }

pub data Spare { part: Part, is_rejected: Bool }

pub data ModelBuild {
  shipment: Text,
  chair: Chair,
  order: Int,
  parts: Map<Slot, Part>,
  failures: List<Fitted> = [],
  signed_parts: Map<Slot, Part>? = none,
  is_stopped: Bool = false,
}

pub fn ModelBuild.failed(self) -> List<Text> { @failures.map(it => it.part.label) }

table opposite(slot: Slot) -> Slot? {
  :left_wheel   => :right_wheel
  :right_wheel  => :left_wheel
  :left_caster  => :right_caster
  :right_caster => :left_caster
  else          => none
}

fn ModelBuild.fits(self, slot: Slot, design: Design) -> Bool {
  mount = @chair.mounts.first_where(it => it.slot == slot) else panic("it was planned")
  if design.kind != slot.kind or design.fitting != mount.fitting { return false }
  if opposite(slot) is some(other) {
    if @parts.get(other) is some(twin) {
      return (design.size, design.tire) == (twin.design.size, twin.design.tire)
    }

    return design.size == mount.size
      or @chair.mounts.any(it => it.slot == other and it.size == design.size)
  }

  if slot is :seat | :backrest { design.size == @chair.width } else { design.side == slot.side }
}

const sample_sizes: List<Millimeters> = [152, 203, 406, 457, 559, 610]

// Every design that a sample sheet can give a part of this slot's kind: smaller first, and then air
// before solid.
fn sample_designs(slot: Slot) -> List<Design> {
  var designs = List<Design>()
  for fitting in ["standard", "other"] {
    plain = Design { kind: slot.kind, side: none, size: none, fitting, tire: none }
    if opposite(slot) is not none {
      for size in sample_sizes {
        for tire in [Tire.air, Tire.solid] { designs.push(Design { ..plain, size, tire }) }
      }
    } else if slot is :seat | :backrest {
      for size in sample_sizes { designs.push(Design { ..plain, size }) }
    } else {
      designs.append([Design { ..plain, side: :left }, Design { ..plain, side: :right }])
    }
  }

  designs
}

// Each action returns "ok", or the error that it's refused with.
pub fn ModelBuild.report(edit self, label: Str) -> Text {
  if @is_stopped { return "stopped" }
  if @failed().has(label) { return "ok" }
  if not @parts.any((_, part) => part.label == label) { return "not_in_build" }
  for slot, part in @parts {
    if part.label == label { @failures.push(Fitted { slot, part }) }
  }

  @parts.retain((_, part) => part.label != label)
  "ok"
}

pub fn ModelBuild.withdraw(edit self, label: Str) -> Text {
  if @is_stopped { return "stopped" }
  if @parts.any((_, part) => part.label == label) { return "ok" }
  at = @failed().find(label) else return "not_in_build"
  slot = @failures[at].slot
  if @parts.has(slot) { return "slot_filled" }
  if not @fits(slot, @failures[at].part.design) { return "does_not_fit" }
  @parts[slot] = @failures.remove(at).part
  @signed_parts = none
  "ok"
}

pub fn ModelBuild.fit(edit self, slot: Slot, label: Str, edit shelf: List<Spare>) -> Text {
  if @is_stopped { return "stopped" }
  if @parts.get(slot) is some(part) {
    return if part.label == label { "ok" } else { "slot_filled" }
  }

  at = shelf.find_where(spare => spare.part.label == label) else return "not_on_shelf"
  if shelf[at].is_rejected { return "rejected" }
  if not @fits(slot, shelf[at].part.design) { return "does_not_fit" }
  @parts[slot] = shelf.remove(at).part
  "ok"
}

pub fn ModelBuild.finish(edit self) -> Text {
  if @is_stopped { return "stopped" }
  if @parts.size < 12 { return "short_of_parts" }
  @signed_parts = @parts
  "ok"
}

fn ModelBuild.status(self) -> Text {
  if @is_stopped { return "stopped" }
  if @parts.size < 12 { return "short_of_parts" }
  if @signed_parts == @parts { "finished" } else { "building" }
}

pub data Fitted { slot: Slot, part: Part }
pub Fitted is Json

data Gap is Json { slot: Slot, takes: List<Design>, spares: List<Text> }

fn ModelBuild.gap(self, slot: Slot, shelf: [Spare]) -> Gap {
  if @is_stopped { return Gap { slot, takes: [], spares: [] } }
  accepted = shelf
    .filter(spare => not spare.is_rejected and @fits(slot, spare.part.design))
    .sorted_by(spare => (spare.part.condition is :worn, spare.part.label[..]))
  Gap {
    slot,
    takes: sample_designs(slot).filter(design => @fits(slot, design)),
    spares: accepted.first_items(5).map(spare => spare.part.label),
  }
}

pub fn ModelBuild.json(self, shelf: [Spare]) -> Text {
  json.object()
    .put("chair", @chair.tag)
    .put("order", @order)
    .put("status", @status())
    .put("parts", Slot.all.filter_map(slot => Fitted { slot, part: try @parts.get(slot) }))
    .put("failed", @failed().sorted())
    .put("empty", Slot.all.filter(slot => not @parts.has(slot)).map(slot => @gap(slot, shelf)))
    .finish()
}
