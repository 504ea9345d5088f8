// Small shipments, and a slow model that tries every set of repairs with every choice of tires.
// Nothing here uses the planner's code.
import random
import ./parts { Chair, Design, Slot, Tire }
import ./planner { PlanInput }
import ./samples { chair, spare, wheels, with_design }

// The model's chairs only vary in these slots.
pub const varied: List<Slot> = [:left_wheel, :right_wheel, :left_brake, :left_footrest, :seat]

pub fn random_shipment(edit rng: random.Rng, chair_count: Size) -> PlanInput {
  var input = PlanInput { chairs: [] }
  for at in 0..chair_count {
    lacks = varied.filter(_ => rng.below(4) == 0)
    var sample = chair("C{at}", lacks, width: if rng.below(2) == 0 { 406 } else { 457 })
    if rng.below(8) == 0 { sample.frame = :unsafe }
    for slot in [Slot.left_brake, Slot.left_footrest] {
      if rng.below(2) == 0 { continue }
      sample = with_design(sample, slot, design => design.fitting = "other")
      for edit mount in sample.mounts {
        if mount.slot == slot { mount.fitting = "other" }
      }
    }

    has_air = rng.below(2) == 0
    for slot in wheels {
      if has_air != (rng.below(8) == 0) {
        sample = with_design(sample, slot, design => design.tire = :air)
      }
    }

    input.chairs.push(sample)
  }

  for at in 0..rng.below(3) {
    input.spares.push(spare("S{at}", varied[rng.below(varied.size)]))
  }

  input.needs[406] = rng.below(3)
  input
}

// Whether the shelf and the other chairs have what these repairs lack. A chair that isn't repaired
// has no tire.
pub fn is_possible(input: PlanInput, tires: [Tire?]) -> Bool {
  var loose = input.spares.map(part => part.design), wanted = List<Design>()
  for at, sample in input.chairs {
    if tires[at] is none {
      loose.append(sample.parts.filter(own => varied.has(own.slot)).map(own => own.part.design))
      continue
    }

    if sample.frame is :unsafe { return false }
    for mount in sample.mounts {
      if not varied.has(mount.slot) { continue }
      var design = Design { ..samples.design_for(mount.slot, sample.width), fitting: mount.fitting }
      if design.kind is :wheel { design.tire = tires[at] }
      if not sample.parts.any(own => own.slot == mount.slot and own.part.design == design) {
        wanted.push(design)
      }
    }
  }

  wanted.all(design => wanted.count(each => each == design) <= loose.count(each => each == design))
}

// How many needed chairs are repaired, and how many in all.
pub fn worth(input: PlanInput, tires: [Tire?]) -> (Int, Int) {
  var narrow = 0
  for at, sample in input.chairs {
    if tires[at] is not none and sample.width == 406 { narrow += 1 }
  }

  (min(narrow, input.needs.get(406) else 0), tires.count(tire => tire is not none))
}

pub fn best_worth(input: PlanInput) -> (Int, Int) {
  choices: List<Tire?> = [none, :air, :solid]
  var best = (0, 0)
  for code in 0..Int(3).pow(input.chairs.size) {
    tires = List.filled_by(input.chairs.size, at => choices[code / Int(3).pow(at) % 3])
    if worth(input, tires) > best and is_possible(input, tires) { best = worth(input, tires) }
  }

  best
}

// The tires that would let a chair keep the most of its own wheels.
pub fn easiest_tires(sample: Chair) -> List<Tire> {
  tires = sample.parts.filter(own => own.slot.kind is :wheel).map(own => own.part.design.tire)
  Tire.all.filter(tire => 2 * tires.count(own => own == tire) >= tires.size)
}
