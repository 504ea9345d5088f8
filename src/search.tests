fn all_good(counts: [Int]) -> Supply { Supply { parts: counts, worn: counts.map(_ => 0) } }

// A chair that needs one part of each of these designs, and has borrowed `work` of them.
fn candidate(designs: [DesignId], work: Size = 0, width: Millimeters = 457) -> Candidate {
  way = Way { uses: copy designs, borrows: designs[..work].map(design => (Slot.seat, design)) }
  Candidate { width, options: [Options { kind: :seat, ways: [way] }] }
}

fn repaired(
  candidates: [Candidate],
  supply: [Int],
  needs: [(Millimeters, Int)] = [],
) -> List<Bool> {
  choose(candidates, all_good(supply), Map.of_pairs(needs)).outcomes
    .map(outcome => outcome is :repair(_))
}

test "of two chairs that want one part, the one that's less work gets it" {
  expect repaired([candidate([0], work: 1), candidate([0])], [1]) == [false, true]
}

test "an easy repair is given up for two harder ones" {
  chairs = [candidate([0, 1]), candidate([0], work: 1), candidate([1], work: 1)]
  expect repaired(chairs, [1, 1]) == [false, true, true]
}

test "a needed width comes before any number of others, but only until there are enough" {
  narrow = candidate([0, 1], work: 2, width: 406)
  chairs = [candidate([0]), candidate([1]), narrow, narrow]
  expect repaired(chairs, [1, 1], [(406, 1)]) == [false, false, true, false]
  expect repaired(chairs, [2, 2], [(406, 1)]) == [true, true, true, false]
}

test "a chair changes its tires if that lets another be repaired" {
  either = [Way { uses: [0, 0], borrows: [] }, Way { uses: [1, 1], borrows: [] }]
  flexible = Candidate { width: 457, options: [Options { kind: :wheel, ways: either }] }
  expect repaired([flexible, candidate([0, 0], work: 2)], [2, 2]) == [true, true]
}

test "a chair that's left out says what it's short of" {
  expect choose([candidate([0, 0])], all_good([1]), Map()).outcomes == [:short_of([:seat])]
}

// A chair that needs one wheel, of any of these designs and sizes.
fn needs_a_wheel(wheels: [(DesignId, Millimeters)]) -> Candidate {
  ways: List<Way> = wheels.map(((design, size)) => {
    Way { uses: [design], borrows: [(:left_wheel, design)], size }
  })

  Candidate { width: 457, options: [Options { kind: :wheel, ways }] }
}

// Whether all these chairs are repaired without the donor, if there's one part of each design.
fn stays_whole(take offer: List<DesignId>, chairs: [Candidate], designs: Size) -> Bool {
  supply = all_good(List.filled(designs, 1))
  decision = choose(chairs, supply, Map(), [Donor { candidate: none, offer }])
  decision.stripped.is_empty() and decision.outcomes.all(outcome => outcome is :repair(_))
}

test "a donor stays whole though every one of 999 chairs has to take other tires" {
  set_time_limit(120s)
  expect stays_whole(
    [0],
    List.filled_by(999, at => needs_a_wheel([(at, 610), (at + 1, 610)])),
    1_000,
  )
}

test "a chair takes its other size to keep a donor whole, but not if other tires would do better" {
  expect stays_whole([0], [needs_a_wheel([(0, 610), (1, 559)])], 2)
  either_size = needs_a_wheel([(0, 610), (3, 559), (1, 610)])
  expect stays_whole([0, 2], [either_size, needs_a_wheel([(2, 559), (3, 559)])], 4)
}
