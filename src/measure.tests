const seat = Range { low: 200, high: 770 }
const wheel = Range { low: 300, high: 720 }
const caster = Range { low: 70, high: 310 }

test "every way of writing an 18 inch seat is the same size" {
  typed = each(
    `18"`,
    "18 in",
    "18IN.",
    " 18 inches ",
    "18\u{2033}",
    "45 cm",
    "46cm",
    "45,5 cm",
    "45.72 cm",
    "450 mm",
    "17.7 in",
    "17 3/4 in",
    "17¾”",
    "٤٥ سم",
    "١٨ إنش",
    "٤٥٫٥\u{a0}سم\u{200f}",
    "18",
    "45",
    "457",
  )
  expect read(typed, seat) == 457
}

test "metric wheels are their sizes in inches" {
  expect read("600 mm", wheel) == read("24", wheel) and read("550 mm", wheel) == read("22", wheel)
  expect read("100 mm", caster) == read("4 in", caster)
  expect read("200 mm", caster) == read("8 in", caster)
}

test "sizes between whole inches stay apart" {
  expect read("42 cm", seat) == 420 and read("17 in", seat) == 432 and read("44 cm", seat) == 440
  expect read("7 1/2 in", caster) == 191
}

// 18 inches is 457.2 mm, and 1.6% of that is 7.3 mm.
test "a measurement is taken to the nearest millimeter, and then to an inch within 1.6%" {
  (typed, size) = each(
    ("449 mm", 449),
    ("44.94 cm", 449),
    ("44.95 cm", 457),
    ("17.69 in", 449),
    ("17.7 in", 457),
    ("18.28 in", 457),
    ("18.29 in", 465),
    ("464.4 mm", 457),
    ("464.5 mm", 465),
  )
  expect read(typed, seat) == size
}

test "a missing unit isn't guessed when two would do" {
  expect read("8", caster) fails :needs_unit
  expect read("22", seat) fails :needs_unit
}

test "a size that nobody makes is refused" {
  typed = each("18 cm", "45 in", "0", "100", "900000000000000 in")
  expect read(typed, seat) fails :out_of_range
}

test "what isn't a measurement is refused" {
  typed =
    each("", "cm", "-45 cm", "45 ft", "4 5 cm", "17 1/0 in", "171/2 in", "18x16", "1.2.3", "1/")
  expect read(typed, seat) fails :unreadable
}

fn outcome(typed: Str, range: Range) -> Text {
  "{read(typed, range)}" catch e { "{e}" }
}

test "a hyphen between a whole number and a fraction reads as a space" {
  whole = each("0", "7", "17", "45", "١٧")
  rest = each("1/2", "3/4", "5/16", "3/2", "½", "¾") + each("", " in", `"`, " cm")
  range = each(seat, caster)
  expect outcome(whole + each("-", " - ", "\u{2013}") + rest, range)
    == outcome("{whole} {rest}", range)
}

test "no other hyphen is read" {
  typed =
    each("17-18", "-1/2", "-17 1/2", "17--1/2", "17.5-1/2", "17-1-1/2", "17-1/-2", "17-.5", "17-")
  expect read("{typed} in", seat) fails :unreadable
}

test "a size that was normalized reads back as itself" {
  for measured in 210..=750 {
    size = read("{measured} mm", seat)
    expect read("{size} mm", seat) == size
  }
}

test "no text panics" (typed: Text) {
  _ = read(typed, seat) catch _ { 1 }
}

expect describe(457) == "457 mm (18 in)" and describe(420) == "420 mm"
