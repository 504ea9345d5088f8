// A chair that needs one part of each of these designs, and has borrowed `work` of them.
fn candidate(designs: [DesignId], work: Size = 0, width: Millimeters = 457) -> Candidate {
  way = Way { uses: copy designs, borrows: designs[..work].map(design => (Slot.seat, design)) }
  Candidate { width, options: [Options { kind: :seat, ways: [way] }] }
}

fn repaired(
  candidates: [Candidate],
  supply: [Int],
  needs: [(Millimeters, Int)] = [],
) -> List<Bool> {
  choose(candidates, supply, Map.of_pairs(needs)).outcomes.map(outcome => outcome is :repair(_))
}

test "of two chairs that want one part, the one that's less work gets it" {
  expect repaired([candidate([0], work: 1), candidate([0])], [1]) == [false, true]
}

test "an easy repair is given up for two harder ones" {
  chairs = [candidate([0, 1]), candidate([0], work: 1), candidate([1], work: 1)]
  expect repaired(chairs, [1, 1]) == [false, true, true]
}

test "a needed width comes before any number of others, but only until there are enough" {
  narrow = candidate([0, 1], work: 2, width: 406)
  chairs = [candidate([0]), candidate([1]), narrow, narrow]
  expect repaired(chairs, [1, 1], [(406, 1)]) == [false, false, true, false]
  expect repaired(chairs, [2, 2], [(406, 1)]) == [true, true, true, false]
}

test "a chair changes its tires if that lets another be repaired" {
  either = [Way { uses: [0, 0], borrows: [] }, Way { uses: [1, 1], borrows: [] }]
  flexible = Candidate { width: 457, options: [Options { kind: :wheel, ways: either }] }
  expect repaired([flexible, candidate([0, 0], work: 2)], [2, 2]) == [true, true]
}

test "a chair that's left out says what it's short of" {
  expect choose([candidate([0, 0])], [1], Map()).outcomes == [:short_of([:seat])]
}
