// Proposes a plan: which chairs to repair, which to take apart, and where each part goes.
import json { Json }
import ./choices { Choice, Constraints }
import ./measure { Millimeters }
import ./parts { Chair, Design, Kind, Layout, Part, Slot }
import ./plan { Build, Pick, Plan, Source }
import ./search { Candidate, DesignId, Donor, Options, Supply, Way }

// All that a plan depends on. The same input always gets the same plan.
pub data PlanInput {
  chairs: List<Chair>,
  spares: List<Part> = [],
  needs: Map<Millimeters, Int> = Map(),
  choices: List<Choice> = [],
}

pub type Reason = unsafe_frame | rejected | pinned_to_strip | unknown_mounts | short_of_parts

// Why a chair isn't repaired. `kinds` are the parts that the reason is about.
pub data Obstacle is Json { chair: Text, reason: Reason, kinds: List<Kind> = [] }

pub data Proposal { plan: Plan, obstacles: List<Obstacle> }

// Pins change the search's course, so it can miss a plan that it would find without them. The
// mechanic may have taken them from that very plan, so this tries it first.
pub fn propose(input: PlanInput) -> Proposal {
  var tries: List<List<Choice>> = [
    input.choices.filter(choice => not choice.is_pin()),
    input.choices.filter(choice => choice is not :pin_repair(_)),
  ]
  tries.dedup()
  for fewer in tries {
    if fewer.size == input.choices.size { break }
    proposal = propose_once(input, fewer)
    if proposal.meets(input.choices) { return proposal }
  }

  propose_once(input, input.choices)
}

fn Proposal.meets(self, choices: [Choice]) -> Bool {
  choices.all(choice => choice.is_met_by(@plan))
}

fn propose_once(input: PlanInput, to_follow: [Choice]) -> Proposal {
  rules = Constraints.of(to_follow, input.chairs, input.spares)
  var stock = Stock {}
  for spare in input.spares {
    if rules.allows(spare) { stock.add(spare) }
  }

  for chair in input.chairs {
    for part in rules.offer(chair) { stock.add(part) }
  }

  var obstacles = List<Obstacle>(), hopeful = List<Int>()
  for at, chair in input.chairs {
    if obstacle_for(chair, rules) is some(obstacle) {
      obstacles.push(obstacle)
    } else {
      hopeful.push(at)
    }
  }

  candidates = hopeful.map(at => stock.candidate(input.chairs[at], rules))
  (to_strip, undecided) = sort_donors(input.chairs, rules)
  donors = undecided.map(at => {
    offered = rules.offer(input.chairs[at])
    Donor {
      candidate: hopeful.find(at),
      offer: offered.map(part => stock.id_of(part)),
      worn: offered.filter(part => part.condition is :worn).map(part => stock.id_of(part)),
    }
  })

  decision = search.choose(candidates, stock.supply, input.needs, donors)
  needed = decision.stripped.map(position => undecided[position])
  strips = (to_strip + needed).sorted().map(at => input.chairs[at])
  var repairs = Map<Int, List<Way>>()
  for position, outcome in decision.outcomes {
    at = hopeful[position]
    match outcome {
      :repair(ways) => repairs[at] = ways
      :short_of(kinds) => {
        obstacles.push(Obstacle { chair: input.chairs[at].tag, reason: :short_of_parts, kinds })
      }
    }
  }

  obstacles.sort_by(obstacle => obstacle.chair[..])
  Proposal { plan: assemble(input, rules, stock, repairs, strips), obstacles }
}

// Returns the positions of the chairs that are sure to be stripped, and of those that may be. An
// unsafe frame is stripped unless the mechanic says otherwise.
fn sort_donors(chairs: [Chair], rules: Constraints) -> (List<Int>, List<Int>) {
  var to_strip = List<Int>(), undecided = List<Int>()
  for at, chair in chairs {
    if not rules.may_strip(chair.tag) { continue }
    if chair.frame is :unsafe or rules.must_strip.has(chair.tag) {
      to_strip.push(at)
    } else {
      undecided.push(at)
    }
  }

  (to_strip, undecided)
}

// Returns what rules out a repair whatever parts there are.
fn obstacle_for(chair: Chair, rules: Constraints) -> Obstacle? {
  if chair.frame is :unsafe { return Obstacle { chair: chair.tag, reason: :unsafe_frame } }
  if rules.must_not_repair.has(chair.tag) {
    return Obstacle { chair: chair.tag, reason: :rejected }
  }

  if rules.must_strip.has(chair.tag) {
    return Obstacle { chair: chair.tag, reason: :pinned_to_strip }
  }

  var kinds = chair.unknown_slots().map(slot => slot.kind)
  kinds.dedup()
  if kinds.is_empty() {
    none
  } else {
    Obstacle { chair: chair.tag, reason: :unknown_mounts, kinds }
  }
}

// Counts the parts that are on offer, by design.
type Stock { ids: Map<Design, DesignId> = Map(), supply: Supply = Supply {} }

fn Stock.add(edit self, part: Part) {
  id = @ids.get_or_insert(part.design, @supply.parts.size)
  @supply.parts.grow_to(id + 1, 0)
  @supply.worn.grow_to(id + 1, 0)
  @supply.parts[id] += 1
  if part.condition is :worn { @supply.worn[id] += 1 }
}

fn Stock.id_of(self, part: Part) -> DesignId {
  @ids.get(part.design) else panic("every part on offer was counted")
}

fn Stock.candidate(self, chair: Chair, rules: Constraints) -> Candidate {
  options = Kind.all.map(kind => {
    ways = chair.layouts(kind).filter_map(layout => @way(chair, layout, rules))
    Options { kind, ways: ways.sorted_by(way => way.borrows.size) }
  })

  Candidate { width: chair.width, is_pinned: rules.must_repair.has(chair.tag), options }
}

// Returns none if the layout calls for a design that isn't on offer, or goes against a pin.
fn Stock.way(self, chair: Chair, layout: Layout, rules: Constraints) -> Way? {
  var way = Way { uses: [], borrows: [], size: layout[0].1.size }
  for (slot, design) in layout {
    var can_keep = false
    if chair.part_in(slot) is some(own) and rules.allows(own) {
      if rules.may_strip(chair.tag) { way.uses.push(@id_of(own)) }
      can_keep = own.design == design
    }

    if rules.pinned_picks.get((chair.tag, slot)) is some(pinned) {
      if pinned.part.design == design { continue } else { return none }
    }

    if can_keep { continue }
    id = try @ids.get(design)
    way.uses.push(id)
    way.borrows.push((slot, id))
  }

  way
}

// A part that has been freed for the repairs.
data Loose { part: Part, source: Source }

// Gives each repair particular parts. `repairs` is keyed by position in `input.chairs`.
fn assemble(
  input: PlanInput,
  rules: Constraints,
  stock: Stock,
  repairs: Map<Int, List<Way>>,
  take strips: List<Chair>,
) -> Plan {
  var bins = List.filled_by(stock.ids.size, _ => List<Loose>())
  for part in input.spares {
    if rules.allows(part) { bins[stock.id_of(part)].push(Loose { part, source: :shelf }) }
  }

  for donor in strips {
    for part in rules.offer(donor) {
      bins[stock.id_of(part)].push(Loose { part, source: :donor(donor.tag) })
    }
  }

  // Parts are taken from the end: good before worn, and then the shelf's first.
  for edit bin in bins {
    bin.sort_by(loose => loose.part.condition is :worn)
    bin.reverse()
  }

  var builds = List<Build>()
  for at, ways in repairs {
    chair = input.chairs[at]
    borrows = ways.flat_map(way => way.borrows)
    var picks = List<Pick>()
    for slot in Slot.all {
      if rules.pinned_picks.get((chair.tag, slot)) is some(pinned) {
        picks.push(pinned)
      } else if borrows.first_where(((wanted, _)) => wanted == slot) is some((_, design)) {
        loose = bins[design].pop() else panic("the search counted this part")
        picks.push(Pick { slot, part: loose.part, source: loose.source })
      } else {
        part = chair.part_in(slot) else panic("what isn't borrowed is the chair's own")
        picks.push(Pick { slot, part, source: :own })
      }
    }

    builds.push(Build.of(chair, picks) else panic("the planner proposed an unsound chair"))
  }

  Plan.of(builds, strips) else panic("the planner's plan breaks a rule")
}
