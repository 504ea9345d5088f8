// Finds repairs that can take other tires, so that they move fewer parts or do without a donor's.
// Any number may have to change at once, as when one gives up a pair so that another can match its
// own wheel.
part of search

// What a way borrows, in whichever slots.
data Loan { size: Millimeters?, designs: List<DesignId> }

// The repairs that have the same ways for one kind of part, and have chosen the one at `way`. A
// member is the position of a candidate, and that of the kind.
data Team { way: Int, members: List<(Int, Int)> = [] }

// Moves a repair from one team to another. `takes` counts the parts that it then borrows, and is
// below 0 for those that it gives back.
data Switch { from: Int, to: Int, takes: List<(DesignId, Int)>, keeps_size: Bool }

// Switches that are made together, as positions in `Pool.switches`.
type Exchange = List<Int>

// The parts on the shelf and on the stripped chairs, and the repairs that borrow them.
type Pool {
  left: List<Int>,  // How many of each design no repair borrows.
  worn: List<Int>,  // How many of each design are worn, whether they're borrowed or not.
  max_tries: Int,
  teams: List<Team> = [],
  switches: List<Switch> = [],
  giving: Map<DesignId, List<Int>> = Map(),  // The switches that give back each design.
  taking: Map<DesignId, List<Int>> = Map(),
  made: Exchange = [],
}

// A search gives up after this many tries, divided by the number of chairs. It needs few, unless
// chairs have different fittings on their two sides. Then no quick search can always succeed.
const total_tries = 200_000

// The pool that there is if these donors are stripped, and no others.
fn Search.pool(self, donors: [Donor], stripped: [Int]) -> Pool {
  var pool = Pool {
    left: @left_without(donors, @left_whole(donors, stripped)),
    worn: copy @worn,
    max_tries: total_tries / max(@candidates.size, 1),
  }

  for at, donor in donors {
    if not stripped.has(at) { pool.remove_worn(donor) }
  }

  var first_teams = Map<List<Loan>, Int>()
  for at, chosen in @chosen {
    for kind, way in chosen else continue {
      ways = @candidates[at].options[kind].ways
      if ways.size == 1 or way.borrows.is_empty() { continue }
      loans = ways.map(each => {
        Loan { size: each.size, designs: each.borrows.map(((_, design)) => design).sorted() }
      })

      first = first_teams.get_or_insert(loans, pool.teams.size)
      if first == pool.teams.size { pool.add_teams(loans) }
      position = ways.find(way) else panic("it chose one of its ways")
      pool.teams[first + position].members.push((at, kind))
    }
  }

  pool
}

fn Pool.remove_worn(edit self, donor: Donor) {
  for design in donor.worn { @worn[design] -= 1 }
}

// Gives each repair the way that it has in the pool.
fn Search.follow(edit self, pool: Pool) {
  for team in pool.teams {
    for (at, kind) in team.members {
      var ways = @remove(at)
      ways[kind] = @candidates[at].options[kind].ways[team.way]
      @add(at, ways)
    }
  }
}

// Adds a team for each of these ways, and the switches between them that give a part back.
fn Pool.add_teams(edit self, loans: [Loan]) {
  first = @teams.size
  for from, before in loans {
    @teams.push(Team { way: from })
    for to, after in loans {
      if to == from or before.designs.is_empty() { continue }
      var takes = Map<DesignId, Int>()
      for design in before.designs { takes.get_or_insert(design, 0) -= 1 }
      for design in after.designs { takes.increment(design) }
      for design, count in takes {
        if count < 0 { @giving.get_or_insert(design, []).push(@switches.size) }
        if count > 0 { @taking.get_or_insert(design, []).push(@switches.size) }
      }

      @switches.push(Switch {
        from: first + from,
        to: first + to,
        takes: takes.map((design, count) => (design, count)),
        keeps_size: before.size == after.size,
      })
    }
  }
}

fn Switch.extra_moves(self) -> Int { @takes.sum(((_, count)) => count) }

fn Pool.make(edit self, exchange: [Int]) {
  for at in exchange {
    switch = @switches[at]
    member = @teams[switch.from].members.pop() else panic("an exchange counts its repairs")
    @teams[switch.to].members.push(member)
    for (design, count) in switch.takes { @left[design] -= count }
    @made.push(at)
  }
}

// Undoes all but the first `kept` of the switches that were made.
fn Pool.undo(edit self, kept: Size) {
  for at in reverse @made.split_off(kept) {
    switch = @switches[at]
    member = @teams[switch.to].members.pop() else panic("the switch put it there")
    @teams[switch.from].members.push(member)
    for (design, count) in switch.takes { @left[design] += count }
  }
}

// Makes exchanges until the repairs move as few parts as they can in their sizes, with just the
// parts in the pool. Then no move can be saved in one place to make up for doing without a part in
// another, so `find` needn't try that.
fn Pool.trade_for_fewer_moves(edit self) {
  loop {
    before = @made.size
    for at in 0..@switches.size {
      if @switches[at].extra_moves() >= 0 { continue }
      while @can_make(at) { @make([at]) }  // This one may change its size.
      while @can_add([], at) and @find([at], extra_moves: -1) is some(exchange) { @make(exchange) }
    }

    if @made.size == before { return }
  }
}

// Leaves whole each of these donors that the repairs can do without for no more moves.
fn Pool.drop_needless_donors(edit self, donors: [Donor], edit stripped: List<Int>) {
  // One change can allow another, so this ends with a round that finds none.
  loop {
    before = (stripped.size, @made.size)
    var failed_searches = Set<List<DesignId>>()
    stripped.retain(at => not @try_without(donors[at], edit failed_searches))
    @trade_for_fewer_moves()
    if (stripped.size, @made.size) == before { return }
  }
}

// Takes this donor's parts out, and returns true, if that costs no moves. Otherwise it changes
// nothing but `failed_searches`. Each of those is a part that the repairs couldn't do without,
// preceded by the one that had just been taken out, if there was one.
fn Pool.try_without(edit self, donor: Donor, edit failed_searches: Set<List<DesignId>>) -> Bool {
  parts = donor.offer
  if parts.any(design => @left[design] == 0 and not @giving.has(design)) { return false }
  before = @made.size
  for done, design in parts {
    // Of the parts that are already out, only the last can be of the same kind.
    pair = parts[..=done].last_items(2)
    found = if failed_searches.has(pair) { none } else { @find_without(design) }
    exchange = found else {
      failed_searches.add(copy pair)
      for earlier in parts[..done] { @left[earlier] += 1 }
      @undo(before)
      return false
    }

    @make(exchange)
    @left[design] -= 1
  }

  @remove_worn(donor)
  true
}

// A change of size comes last, since it could stand in the way of doing without the next part. It's
// only tried alone, or there would be far more to try.
fn Pool.find_without(self, design: DesignId) -> Exchange? {
  if @find([], extra_moves: 0, without: design) is some(exchange) { return exchange }
  [try (try @giving.get(design)).first_where(at => @can_make(at))]
}

// Adds as few switches to `start` as it can, so that nothing is short even `without` one part, and
// at most `extra_moves` more parts are moved.
fn Pool.find(self, take start: Exchange, extra_moves: Int, without: DesignId? = none) -> Exchange? {
  var tries: List<Exchange> = [start], seen = Set<Exchange>(), next = 0
  while next < tries.size {
    exchange = tries[next]
    next += 1
    var taken = Map<DesignId, Int>()
    if without is some(design) { taken[design] = 1 }
    for at in exchange {
      for (design, count) in @switches[at].takes { taken.get_or_insert(design, 0) += count }
    }

    // Some repair has to give back a part that's short. If none is, only a part that has been given
    // back can let another repair move fewer.
    short = taken.filter_map((design, count) => if count > @left[design] { design } else { none })
    var wanted = List<Int>()
    if short.map(design => @giving.get(design) else []).min_by(each => each.size) is some(giving) {
      wanted.extend(giving)
    } else if exchange.sum(at => @switches[at].extra_moves()) <= extra_moves {
      return exchange
    } else {
      for design, count in taken {
        if count < 0 { wanted.extend(@taking.get(design) else []) }
      }
    }

    // A long chain that has no alternatives doesn't use up the tries.
    for at in wanted {
      if tries.size > @max_tries + exchange.size or not @can_add(exchange, at) { continue }
      longer = exchange + [at]
      if not @ends_in_waste(longer) and seen.add(longer.sorted()) { tries.push(longer) }
    }
  }

  none
}

// Whether a repair that isn't in the exchange yet could make this switch, and stay in its size.
fn Pool.can_add(self, exchange: [Int], at: Int) -> Bool {
  switch = @switches[at]
  switch.keeps_size
    and @teams[switch.from].members.size
      > exchange.count(each => @switches[each].from == switch.from)
}

// Whether a repair could make this switch by itself, and move no more parts.
fn Pool.can_make(self, at: Int) -> Bool {
  switch = @switches[at]
  not @teams[switch.from].members.is_empty()
    and switch.extra_moves() <= 0
    and switch.takes.all(((design, count)) => count <= @left[design])
}

// Whether the last few switches, taken together, give nothing back. They'd be better left out.
fn Pool.ends_in_waste(self, exchange: [Int]) -> Bool {
  var taken = Map<DesignId, Int>(), given_back = 0
  for at in reverse exchange {
    for (design, count) in @switches[at].takes {
      edit total = taken.get_or_insert(design, 0)
      given_back += max(-(total + count), 0) - max(-total, 0)
      total += count
    }

    if given_back == 0 { return true }
  }

  false
}
