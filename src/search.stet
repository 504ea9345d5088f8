// Chooses which chairs to repair. Parts of one design are alike, so this only counts them.
//
// Finding the best choice is a knapsack problem. This takes the easiest repairs first, and then
// tries giving some up for whatever their parts would allow. It finds a good answer, and not always
// the best. Its last stage, in donors.stet, decides which safe frames those repairs need.
part donors, pool, wear

import random
import ./measure { Millimeters }
import ./parts { Kind, Slot }

// A position in the supply.
pub type DesignId = Size

// How many parts there are of each design, on the shelf or on a chair that may be stripped, and how
// many of those are worn.
pub data Supply { parts: List<Int> = [], worn: List<Int> = [] }

// One way to give a chair all its parts of one kind. `uses` has what it borrows, and also the parts
// that the chair came with, since no other chair can have those once it's to be repaired.
// `size` is that of the parts that it ends up with.
pub data Way { uses: List<DesignId>, borrows: List<(Slot, DesignId)>, size: Millimeters? = none }

// The ways for one kind of part, with the least work first. No design is of two kinds, so the
// choice for one kind doesn't affect another's.
pub data Options { kind: Kind, ways: List<Way> }

pub data Candidate { width: Millimeters, is_pinned: Bool = false, options: List<Options> }

pub type Outcome = repair(List<Way>) | short_of(List<Kind>)

// An outcome for each candidate, and the positions of the donors to strip.
pub data Decision { outcomes: List<Outcome>, stripped: List<Int> }

// `needs` counts the chairs that are wanted in each width.
pub fn choose(
  candidates: [Candidate],
  supply: Supply,
  needs: Map<Millimeters, Int>,
  donors: [Donor] = [],
) -> Decision {
  var search = Search {
    candidates,
    order: List.filled_by(candidates.size, at => at).sorted_by(at => candidates[at].least_work()),
    free: supply.parts,
    worn: supply.worn,
    unmet: needs,
    chosen: List.filled_by(candidates.size, _ => none),
  }

  for priority in Priority.all {
    _ = search.fill(priority)
    search.settle(priority)

    var trial = copy search
    trial.wander(priority)
    trial.settle(priority)
    if trial.score > search.score { search = trial }
  }

  stripped = search.settle_donors(donors)
  Decision { outcomes: List.filled_by(candidates.size, at => search.outcome(at)), stripped }
}

// A round takes time in the square of the number of chairs, and few rounds gain anything.
const max_rounds = 8

// On sample shipments, twenty times as many steps repaired under 0.5% more chairs.
const wander_steps = 500

// A pair of wheels may be in two sizes, with two kinds of tire.
const max_ways = 4

fn Candidate.least_work(self) -> Int {
  @options.sum(options => options.ways.first()?.borrows.size else 0)
}

// Chairs of one priority are settled before any of the next gets a part.
type Priority = pinned | needed | other

// Earlier fields matter more.
data Score is Ordered { pinned: Int = 0, needed: Int = 0, repairs: Int = 0, work_saved: Int = 0 }

const no_skips: List<Int> = Kind.all.map(_ => 0)

type Search {
  candidates: [Candidate],
  order: List<Int>,
  free: List<Int>,
  worn: [Int],                   // This is as in the Supply, whether the parts are free or not.
  unmet: Map<Millimeters, Int>,  // This goes below 0 once a width has more repairs than it needs.
  chosen: List<List<Way>?>,
  score: Score = Score {},
  // How many ways to pass over for each kind. `wander` sets these, so that other tires get a try.
  skips: List<Int> = no_skips,
}

// Adds every chair of this priority or a higher one that there are parts for, and returns them.
fn Search.fill(edit self, lowest: Priority, except: Int? = none) -> List<Int> {
  // Parts only get scarcer here, so a chair that lacks them now needn't be looked at again.
  possible = @order.filter(at => @chosen[at] is none and some(at) != except and @has_parts(at))
  var added = List<Int>()
  for priority in Priority.all[..=Int(lowest)] {
    for at in possible {
      if @try_to_add(at, priority) { added.push(at) }
    }
  }

  added
}

fn Search.settle(edit self, lowest: Priority) {
  for _ in 0..max_rounds {
    if not @improve(lowest) { break }
  }
}

// Tries each repair's parts elsewhere, and returns whether that gained anything.
fn Search.improve(edit self, lowest: Priority) -> Bool {
  at_start = @score
  for at in reverse copy @order {
    if @chosen[at] is none { continue }
    before = @score
    ways = @remove(at)
    var added = @fill(lowest, except: at)

    // It may still be possible in another way, such as with other tires.
    if @try_to_add(at, lowest) { added.push(at) }
    if @score > before { continue }
    for other in added { _ = @remove(other) }
    @add(at, ways)
  }

  @score > at_start
}

// Exchanges a few repairs at a time for as many others, even if they're more work, to reach gains
// that no single exchange would. The seed is fixed, so that a plan comes out the same each time.
fn Search.wander(edit self, lowest: Priority) {
  var rng = random.new(1)
  easiest_first = copy @order
  for _ in 0..wander_steps {
    var repairs = @order.filter(at => @chosen[at] is not none)
    if repairs.is_empty() or repairs.size == @order.size { break }
    before = @score
    rng.shuffle(edit repairs)
    removed = repairs.first_items(1 + rng.below(3)).map(at => (at, @remove(at)))
    rng.shuffle(edit @order)
    for edit skip in @skips { skip = rng.below(max_ways) }
    added = @fill(lowest)
    if @score >= Score { ..before, work_saved: Int.min_value() } { continue }
    for at in added { _ = @remove(at) }
    for (at, ways) in removed { @add(at, ways) }
  }

  @order = easiest_first
  @skips = no_skips
}

// Moves each repair to the easiest ways that there are free parts for, adds any repair that's then
// possible, and returns whether that raised the score. If it didn't, nothing has changed.
//
// A part is free if no repair holds it, even if its chair isn't to be stripped. So unlike
// `Pool.trade_for_fewer_moves`, this can call for another donor, and only moves one repair at a
// time.
fn Search.use_free_parts(edit self) -> Bool {
  before = @score
  for at, candidate in @candidates {
    if @chosen[at] is none { continue }
    var ways = @remove(at)
    for kind, options in candidate.options {
      easiest = options.ways.first_where(way => @can_supply(way)) else panic("its own way is free")
      if easiest.borrows.size < ways[kind].borrows.size { ways[kind] = easiest }
    }

    @add(at, ways)
  }

  _ = @fill(:other)
  @score > before
}

fn Search.priority(self, at: Int) -> Priority {
  if @candidates[at].is_pinned { return :pinned }
  if (@unmet.get(@candidates[at].width) else 0) > 0 { :needed } else { :other }
}

fn Search.can_supply(self, way: Way) -> Bool {
  way.uses.all(design => @free[design] >= way.uses.count(each => each == design))
}

fn Search.has_parts(self, at: Int) -> Bool {
  @candidates[at].options.all(options => options.ways.any(way => @can_supply(way)))
}

fn Search.try_to_add(edit self, at: Int, lowest: Priority) -> Bool {
  if @chosen[at] is not none or Int(@priority(at)) > Int(lowest) or not @has_parts(at) {
    return false
  }

  ways: List<Way> = @candidates[at].options.map(options => {
    possible = options.ways.filter(way => @can_supply(way))
    possible[@skips[Int(options.kind)] % possible.size]
  })

  @add(at, ways)
  true
}

fn Search.add(edit self, at: Int, take ways: List<Way>) {
  for way in ways {
    for design in way.uses { @free[design] -= 1 }
    @score.work_saved -= way.borrows.size
  }

  edit unmet = @unmet.get_or_insert(@candidates[at].width, 0)
  if unmet > 0 { @score.needed += 1 }
  unmet -= 1
  if @candidates[at].is_pinned { @score.pinned += 1 }
  @score.repairs += 1
  @chosen[at] = ways
}

fn Search.remove(edit self, at: Int) -> List<Way> {
  ways = @chosen[at].take() else panic("only a chosen chair is removed")
  for way in ways {
    for design in way.uses { @free[design] += 1 }
    @score.work_saved += way.borrows.size
  }

  edit unmet = @unmet.get_or_insert(@candidates[at].width, 0)
  unmet += 1
  if unmet > 0 { @score.needed -= 1 }
  if @candidates[at].is_pinned { @score.pinned -= 1 }
  @score.repairs -= 1
  ways
}

fn Search.outcome(self, at: Int) -> Outcome {
  if @chosen[at] is some(ways) { return :repair(ways) }
  :short_of(@candidates[at].options.filter_map(options => {
    if options.ways.any(way => @can_supply(way)) { none } else { options.kind }
  }))
}
