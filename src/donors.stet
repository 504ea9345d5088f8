// Chooses which safe frames to strip. One might be repaired another day, so it's only stripped if
// the repairs can't do without it.
part of search

// A chair that may be stripped, and needn't be. `candidate` is its position, if it's one of those.
// `offer` is in the order of its slots, and `worn` has those of its parts that are.
pub data Donor { candidate: Int?, offer: List<DesignId>, worn: List<DesignId> = [] }

// Keeping a safe frame whole matters more than wear, so wear comes second. It only chooses among
// tires and donors that are otherwise as good, and choosing the donors again undoes its work.
type DonorStep = choose_donors | avoid_wear

// The search's last stage. Returns the positions of the donors to strip.
fn Search.settle_donors(edit self, donors: [Donor]) -> List<Int> {
  // Repairs and moves come before frames, so the donors are chosen once no more can be gained.
  while @use_free_parts() {}

  var stripped = List<Int>(), steps_done = 0
  while DonorStep.all.get(steps_done) is some(step) {
    match step {
      :choose_donors => stripped = @choose_donors(donors)
      :avoid_wear => @avoid_wear(donors, edit stripped)
    }

    // Either step may change a repair's tires, which frees parts. If those are put to use, other
    // donors may be needed, so the steps start again. That can't go on forever, since it only
    // happens when the score rises, no step lowers the score, and the score has a maximum.
    steps_done = if @use_free_parts() { 0 } else { steps_done + 1 }
  }

  stripped
}

// Returns the positions of the donors to strip. Repairs may get other tires, if that saves one.
fn Search.choose_donors(edit self, donors: [Donor]) -> List<Int> {
  var whole = @not_repaired(donors), stripped = List<Int>()
  var left = @left_without(donors, whole)

  // Of two that supply as much, the one with fewer parts is further from being repaired.
  while whole.find_min_by(at => (-donors[at].supplies(left), donors[at].offer.size)) is some(best) {
    at = whole.remove(best)
    if donors[at].supplies(left) == 0 { break }
    stripped.push(at)
    for design in donors[at].offer { left[design] += 1 }
  }

  // Later donors may have all that an earlier one was chosen for. The most complete get the
  // first chance to stay whole.
  stripped.sort_by(at => -donors[at].offer.size)
  var pool = @pool(donors, stripped)
  pool.drop_needless_donors(donors, edit stripped)
  @follow(pool)
  stripped
}

// The positions of the donors that aren't to be repaired.
fn Search.not_repaired(self, donors: [Donor]) -> List<Int> {
  List.filled_by(donors.size, at => at).filter(at => {
    not (donors[at].candidate is some(candidate) and @chosen[candidate] is not none)
  })
}

// The positions of the donors that are neither repaired nor stripped.
fn Search.left_whole(self, donors: [Donor], stripped: [Int]) -> List<Int> {
  @not_repaired(donors).filter(at => not stripped.has(at))
}

// What would be left of each design if these donors stayed whole. It's below 0 if it's short.
fn Search.left_without(self, donors: [Donor], whole: [Int]) -> List<Int> {
  var left = copy @free
  for at in whole {
    for design in donors[at].offer { left[design] -= 1 }
  }

  left
}

// Counts the parts in its offer that are short.
fn Donor.supplies(self, left: [Int]) -> Int {
  var count = 0
  for at, design in @offer {
    if left[design] < 0 and left[design] + @offer[..at].count(each => each == design) < 0 {
      count += 1
    }
  }

  count
}
