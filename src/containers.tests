// Sample containers, and a limit on how good any plan for one can be. There are far too many plans
// to try them all. Nothing here uses the planner's code.
import random
import ./measure { Millimeters }
import ./parts { Chair, Design, Frame, Kind, Part, Slot, Tire }
import ./planner { PlanInput }
import ./samples

const chair_count = 150

// The usual widths are listed more than once.
const widths: List<Millimeters> = [305, 356, 406, 406, 457, 457, 457, 508]

fn design_by(maker: Int, slot: Slot, width: Millimeters, tire: Tire) -> Design {
  var design = Design { ..samples.design_for(slot, width), fitting: "maker {maker}" }
  if design.tire is not none { design.tire = tire }
  if slot.kind is :wheel and width < 400 { design.size = 559 }
  design
}

// A container has chairs from one to six makers, with 10% to 40% of their parts missing.
pub fn container(seed: u32) -> PlanInput {
  var rng = random.new(seed), input = PlanInput { chairs: [] }
  (makers, percent_missing) = (1 + rng.below(6), 10 + rng.below(31))
  for at in 0..chair_count {
    (maker, width) = (rng.below(makers), widths[rng.below(widths.size)])
    tires = Kind.all.map(_ => Tire.all[rng.below(2)])
    frame: Frame = if rng.below(10) == 0 { :unsafe } else { :safe }
    input.chairs.push(samples.chair_with("C{at}", width, frame, slot => {
      tire = if rng.below(20) == 0 { Tire.all[rng.below(2)] } else { tires[Int(slot.kind)] }
      design = design_by(maker, slot, width, tire)
      if rng.below(100) < percent_missing { :missing(design) } else { :good(design) }
    }))
  }

  for at in 0..rng.below(chair_count + 1) {
    (slot, width) = (Slot.all[rng.below(Slot.all.size)], widths[rng.below(widths.size)])
    design = design_by(rng.below(makers), slot, width, Tire.all[rng.below(2)])
    input.spares.push(Part { label: "S{at}", design, condition: :good })
  }

  for _ in 0..rng.below(4) {
    width = widths[rng.below(widths.size)]
    input.needs[width] = 1 + rng.below(chair_count / 3 + 1)
  }

  input
}

// ## The limit
// Put any prices on the parts. A plan can't use more parts than there are, so it's worth at most
// the price of them all, and the profit of every repair that's worth more than its parts. Any
// prices give a true limit, so the search for good ones needn't be trusted.
//
// An odd wheel is of no use by itself. So a pair of one design is priced too, as a good of its own.

// What a repair keeps from all other chairs, as positions in `Market.supply`.
type Bundle = List<Size>

// For each kind of part, a repair takes one of the bundles in `options`.
data Repair { width: Millimeters, options: List<List<Bundle>> }

type Market {
  positions: Map<Design, Size> = Map(),  // A design's pairs come just after it.
  supply: List<Int> = [],
  repairs: List<Repair> = [],
}

fn Market.of(input: PlanInput) -> Market {
  var market = Market {}
  for part in input.spares + input.chairs.flat_map(chair => chair.parts.map(own => own.part)) {
    at = market.position(part.design)
    market.supply[at] += 1
    market.supply[at + 1] = market.supply[at] / 2
  }

  for chair in input.chairs {
    if chair.frame is :unsafe { continue }
    options = Kind.all.map(kind => {
      tires: List<Tire?> = if kind is :wheel | :caster { [:air, :solid] } else { [none] }
      tires.map(tire => market.bundle(designs_held(chair, kind, tire)))
    })

    market.repairs.push(Repair { width: chair.width, options })
  }

  market
}

// A chair that's repaired holds on to all its own parts, and takes those that it lacks.
fn designs_held(chair: Chair, kind: Kind, tire: Tire?) -> List<Design> {
  var held = chair.parts.filter(own => own.slot.kind == kind).map(own => own.part.design)
  var unused = copy held
  for mount in chair.mounts {
    if mount.slot.kind != kind { continue }
    usual = samples.design_for(mount.slot)
    design = Design { ..usual, size: mount.size, fitting: mount.fitting, tire }
    if unused.find(design) is some(at) { _ = unused.remove(at) } else { held.push(design) }
  }

  held
}

fn Market.position(edit self, design: Design) -> Size {
  at = @positions.get_or_insert(design, @supply.size)
  @supply.grow_to(at + 2, 0)
  at
}

fn Market.bundle(edit self, designs: [Design]) -> Bundle {
  var goods = designs.map(design => @position(design))
  for at, design in designs {
    if designs[..at].count(each => each == design) == 1 { goods.push(@position(design) + 1) }
  }

  goods
}

// No plan is worth more than this, if each repair is worth `per_repair`, and each one that meets a
// need is worth `per_needed` more. A need is a good too, of which the workshop has only so many.
fn Market.limit(self, needs: Map<Millimeters, Int>, per_needed: F64, per_repair: F64) -> Int {
  needed_widths = needs.keys()
  supply = (@supply + needs.values()).map(count => F64(count))
  var prices = List.filled(supply.size, 0.0), lowest = F64.infinity(), step = 0.02
  for _ in 0..2_000 {
    var unsold = copy supply, total = 0.0
    for good, count in supply { total += prices[good] * count }
    for repair in @repairs {
      var worth = per_repair, goods = List<Size>()
      for bundles in repair.options {
        goods.extend(bundles.min_by(bundle => price(bundle, prices)) else panic("there's one"))
      }

      if needed_widths.find(repair.width) is some(at) and prices[@supply.size + at] < per_needed {
        worth += per_needed
        goods.push(@supply.size + at)
      }

      profit = worth - price(goods, prices)
      if profit <= 0.0 { continue }
      total += profit
      for good in goods { unsold[good] -= 1.0 }
    }

    lowest = min(lowest, total)
    for good, count in unsold { prices[good] = max(prices[good] - step * count, 0.0) }
    step *= 0.997
  }

  // The margin is for rounding in the sums.
  (lowest + 1e-6).floor().to_int() else panic("the first round's total is small")
}

fn price(goods: [Size], prices: [F64]) -> F64 { goods.sum(good => prices[good]) }

// No plan meets more of the needs than this.
pub fn most_needed(input: PlanInput) -> Int { Market.of(input).limit(input.needs, 1.0, 0.0) }

// No plan that meets `needed` of the needs has more repairs than this.
pub fn most_repairs(input: PlanInput, needed: Int) -> Int {
  Market.of(input).limit(input.needs, 3.0, 1.0) - 3 * needed
}
