// Gives the repairs fewer worn parts, by other tires and other donors. The repairs, moves and safe
// frames have been settled without regard to wear, and nothing here makes those worse.
part of search

fn Search.avoid_wear(edit self, donors: [Donor], edit stripped: List<Int>) {
  loop {
    var whole = @left_whole(donors, stripped), pool = @pool(donors, stripped)
    var saved = pool.switch_to_good(List.filled_by(pool.switches.size, at => at))
    for edit at in stripped {
      for edit twin in whole {
        if pool.try_twin(donors[at], donors[twin]) {
          swap(edit at, edit twin)
          saved += 1
        }
      }
    }

    if saved == 0 { return }

    // A repair that has changed its size may now do without a donor.
    pool.drop_needless_donors(donors, edit stripped)
    @follow(pool)
  }
}

// How many worn parts of this design are borrowed, if `more` are taken. Good ones go first.
fn Pool.worn_in_use(self, design: DesignId, more: Int = 0) -> Int {
  max(@worn[design] - @left[design] + more, 0)
}

// Makes each of these switches for as long as it saves worn parts, and returns how many it saved.
fn Pool.switch_to_good(edit self, switches: [Int]) -> Int {
  var total = 0
  for at in switches {
    while @can_make(at) {
      saved = @switches[at].takes.sum(((design, count)) => {
        @worn_in_use(design) - @worn_in_use(design, more: count)
      })

      if saved <= 0 { break }
      @make([at])
      total += saved
    }
  }

  total
}

// Puts the twin's parts in place of the donor's, and returns true, if they differ only in wear and
// fewer worn parts are then borrowed. Otherwise it changes nothing.
fn Pool.try_twin(edit self, donor: Donor, twin: Donor) -> Bool {
  if twin.offer != donor.offer or twin.worn == donor.worn or donor.worn.is_empty() { return false }
  before = @made.size
  var saved = @replace_worn(donor.worn, twin.worn)
  for design in donor.offer {
    if @giving.get(design) is some(giving) { saved += @switch_to_good(giving) }
    if @taking.get(design) is some(taking) { saved += @switch_to_good(taking) }
  }

  if saved > 0 { return true }
  @undo(before)
  _ = @replace_worn(twin.worn, donor.worn)
  false
}

// Changes which of the pool's parts are worn, and returns how many fewer of those are borrowed.
fn Pool.replace_worn(edit self, before: [DesignId], after: [DesignId]) -> Int {
  var saved = 0
  for design in before {
    if @worn_in_use(design) > 0 { saved += 1 }
    @worn[design] -= 1
  }

  for design in after {
    @worn[design] += 1
    if @worn_in_use(design) > 0 { saved -= 1 }
  }

  saved
}
