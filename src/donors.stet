// Chooses which safe frames to strip. One might be repaired another day, so it's only stripped if
// the repairs can't do without it.
part of search

// A chair that may be stripped, and needn't be. `candidate` is its position, if it's one of those.
pub data Donor { candidate: Int?, offer: List<DesignId> }

// Returns the positions of the donors to strip. A repair may get other tires, if that saves one.
fn Search.choose_donors(edit self, donors: [Donor]) -> List<Int> {
  // What would be left of each design if no more donors were stripped. It's below 0 if it's short.
  var left = copy @free, whole = List<Int>(), stripped = List<Int>()
  for at, donor in donors {
    if donor.candidate is some(candidate) and @chosen[candidate] is not none { continue }
    whole.push(at)
    for design in donor.offer { left[design] -= 1 }
  }

  // Of two that supply as much, the one with fewer parts is further from being repaired.
  while whole.find_min_by(at => (-donors[at].supplies(left), donors[at].offer.size)) is some(best) {
    at = whole.remove(best)
    if donors[at].supplies(left) == 0 { break }
    stripped.push(at)
    for design in donors[at].offer { left[design] += 1 }
  }

  // Later donors may have all that an earlier one was chosen for. The most complete are spared
  // first.
  stripped.sort_by(at => -donors[at].offer.size)
  stripped.retain(at => not @try_to_spare(donors[at], edit left))
  stripped
}

// Counts the parts in its offer that are short.
fn Donor.supplies(self, left: [Int]) -> Int {
  var count = 0
  for at, design in @offer {
    if left[design] < 0 and left[design] + @offer[..at].count(each => each == design) < 0 {
      count += 1
    }
  }

  count
}

// Takes the donor's parts out of `left`, and returns true, if the repairs can do without them for
// no more work. Otherwise it changes nothing.
fn Search.try_to_spare(edit self, donor: Donor, edit left: List<Int>) -> Bool {
  var without = copy left, changes = List<(Int, Int, Way)>()
  for design in donor.offer { without[design] -= 1 }
  for (at, kind, way) in @ways_with_a_choice(without) {
    if not way.is_short(without) { continue }
    other = @candidates[at].options[kind].ways.first_where(each => {
      each.borrows.size <= way.borrows.size and each.can_borrow_from(without)
    }) else continue

    for (_, design) in way.borrows { without[design] += 1 }
    for (_, design) in other.borrows { without[design] -= 1 }
    changes.push((at, kind, other))
  }

  if donor.offer.any(design => without[design] < 0) { return false }
  for (at, kind, way) in changes {
    var ways = @remove(at)
    ways[kind] = way
    @add(at, ways)
  }

  left = without
  true
}

// The chosen ways that are short of a part, and aren't the only way, each with the positions of its
// candidate and its kind. Those that borrow the most are first.
fn Search.ways_with_a_choice(self, left: [Int]) -> List<(Int, Int, Way)> {
  var found = List<(Int, Int, Way)>()
  for at, chosen in @chosen {
    for kind, way in chosen else continue {
      if way.is_short(left) and @candidates[at].options[kind].ways.size > 1 {
        found.push((at, kind, way))
      }
    }
  }

  found.sort_by(((_, _, way)) => -way.borrows.size)
  found
}

fn Way.is_short(self, left: [Int]) -> Bool { @borrows.any(((_, design)) => left[design] < 0) }

fn Way.can_borrow_from(self, left: [Int]) -> Bool {
  @borrows.all(((_, design)) => left[design] >= @borrows.count(((_, each)) => each == design))
}
