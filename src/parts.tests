import ./samples { chair, design_for }

test "a wheel goes on either side, and a footrest only on its own" {
  expect chair("A").takes(:right_wheel, design_for(:left_wheel))
  expect chair("A").takes(:left_footrest, design_for(:left_footrest))
  expect not chair("A").takes(:right_footrest, design_for(:left_footrest))
  expect not chair("A").takes(:left_armrest, design_for(:left_footrest))
}

test "a part of another size or fitting doesn't fit" {
  wheel = design_for(:left_wheel)
  expect not chair("A").takes(:left_wheel, Design { ..wheel, size: 559 })
  expect not chair("A").takes(:left_wheel, Design { ..wheel, size: 203 })
  expect not chair("A").takes(:left_wheel, Design { ..wheel, fitting: "quick release" })
  expect not chair("A").takes(:seat, design_for(:seat, 406))
}

test "nothing fits a slot whose mount is unknown" {
  var unknown = chair("A")
  unknown.mounts.retain(mount => mount.slot != :seat)
  expect unknown.unknown_slots() == [:seat] and not unknown.takes(:seat, design_for(:seat))
}

test "wheels match only in the same size and tire" {
  wheel = design_for(:left_wheel)
  expect wheel.matches(design_for(:right_wheel))
  expect not wheel.matches(Design { ..wheel, size: 559 })
  expect not wheel.matches(Design { ..wheel, tire: :air })
}

expect read_code(" a-١٢ ") == "A-12"
expect read_code("") is none and read_code("A.1") is none and read_code("A".repeat(25)) is none
