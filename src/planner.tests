import ./samples { chair, spare }

fn repaired(bench: Workbench) -> List<Text> {
  propose(bench).plan.builds.map(build => build.chair.tag)
}

fn stripped(bench: Workbench) -> List<Text> { propose(bench).plan.strips.map(donor => donor.tag) }

// The labels of the parts that chairs get from elsewhere.
fn borrowed(bench: Workbench) -> List<Text> {
  picks = propose(bench).plan.builds.flat_map(build => build.picks)
  picks.filter(pick => pick.source is not :own).map(pick => pick.part.label)
}

fn unsafe(take sample: Chair) -> Chair { Chair { ..sample, frame: :unsafe } }

fn with_design(take sample: Chair, slot: Slot, change: fn(edit Design)) -> Chair {
  var changed = sample
  for edit own in changed.parts {
    if own.slot == slot { change(edit own.part.design) }
  }

  changed
}

test "two incomplete chairs make one, from the frame that's less work" {
  bench = Workbench { chairs: [chair("A", [:seat, :backrest]), chair("B", [:left_brake])] }
  expect repaired(bench) == ["B"] and stripped(bench) == ["A"]
  expect borrowed(bench) == ["JAN.A.LEFT_BRAKE"]
  expect propose(bench).obstacles
    == [Obstacle { chair: "A", reason: :short_of_parts, kinds: [:brake, :seat, :backrest] }]
}

test "a needed width is repaired though it's more work" {
  chairs = [chair("A", [:left_wheel, :right_wheel], width: 406), chair("B")]
  expect repaired(Workbench { chairs }) == ["B"]
  expect repaired(Workbench { chairs, needs: Map.of_pairs([(406, 1)]) }) == ["A"]
}

test "a safe frame isn't stripped for what the shelf has" {
  chairs = [chair("A", [:seat]), chair("B", [:left_brake, :right_brake])]
  bench = Workbench { chairs, spares: [spare("S1", :seat)] }
  expect borrowed(bench) == ["S1"] and stripped(bench).is_empty()
}

test "a good spare is used before a worn one" {
  spares = [Part { ..spare("S1", :seat), condition: :worn }, spare("S2", :seat)]
  expect borrowed(Workbench { chairs: [chair("A", [:seat])], spares }) == ["S2"]
}

test "a complete chair with an unsafe frame is stripped, even in a needed width" {
  chairs = [unsafe(chair("A")), chair("B", Slot.all)]
  bench = Workbench { chairs, needs: Map.of_pairs([(457, 2)]) }
  expect repaired(bench) == ["B"] and stripped(bench) == ["A"] and borrowed(bench).size == 12
}

test "one donor that has everything is stripped in place of two" {
  only_seat = chair("B", Slot.all.filter(slot => slot != :seat))
  chairs = [
    chair("A", [:seat, :backrest]),
    only_seat,
    chair("C", [:left_brake, :right_brake, :left_wheel]),
  ]
  expect stripped(Workbench { chairs }) == ["C"]
}

test "an odd wheel is replaced" {
  odd = with_design(chair("A"), :left_wheel, design => design.tire = :air)
  expect repaired(Workbench { chairs: [odd] }).is_empty()
  expect borrowed(Workbench { chairs: [odd], spares: [spare("S1", :left_wheel)] }) == ["S1"]
}

test "a chair that's repaired keeps even the odd wheel that it won't use" {
  odd = with_design(chair("A"), :left_wheel, design => design.tire = :air)
  wants_air = with_design(chair("B", [:right_wheel]), :left_wheel, design => design.tire = :air)
  expect repaired(Workbench { chairs: [odd, wants_air], spares: [spare("S1", :left_wheel)] }).size
    == 1
}

test "a chair isn't planned until all its mounts are known" {
  var unknown = chair("A", [:seat])
  unknown.mounts.retain(mount => mount.slot != :seat)
  expect propose(Workbench { chairs: [unknown], spares: [spare("S1", :seat)] }).obstacles
    == [Obstacle { chair: "A", reason: :unknown_mounts, kinds: [:seat] }]
}

expect repaired(Workbench { chairs: [] }).is_empty()
