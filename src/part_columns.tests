import ./sheet_rows { header, places }

test "a bad cell is reported by its row and column" {
  (row, column) = each(
    ("bell,,good,,clip,", "part"),
    ("brake,top,good,,push,", "side"),
    ("brake,left,,,push,", "condition"),
    ("brake,left,good,3 in,push,", "size"),
    ("brake,left,good,,push,air", "tire"),
    ("brake,left,good,,,", "fitting"),
    ("brake,left,good,,?,", "fitting"),
    ("brake,left,good,,؟,", "fitting"),
    ("brake,left,good,,{"x".repeat(61)},", "fitting"),
    ("wheel,left,good,,bolt,air", "size"),
    ("wheel,left,good,24 cm,bolt,air", "size"),
    ("wheel,left,good,24 in,bolt,", "tire"),
    ("caster,left,good,8,stem,solid", "size"),
    ("seat,,good,45,5,sling,", "-"),
  )

  expect places(header + "wheel,left,missing,,,\n" + row) == ["3 {column}"]
}

test "every size in a part's range is accepted, and needs its unit if two would put it there" {
  range = size_range(each(Kind.all)) else return
  for size in range.low..=range.high { expect measure.read("{size} mm", range) succeeds }
  for number in 1..=range.high {
    in_tenths = [number * 10, number * 100, number * 254]
    if in_tenths.count(tenths => range.low * 10 <= tenths <= range.high * 10) > 1 {
      expect measure.read("{number}", range) fails :needs_unit
    }
  }
}

expect fitting_key("1 1/2 in") != fitting_key("11/2 in")
expect fitting_key("\u{202a}swing\u{2013}away\u{202c}") == "swing away"

fn common_chars() -> List<Char> {
  List.filled_by(0x1_0000, code => u32(code)).filter_map(code => Char.of(code))
}

test "punctuation doesn't make a fitting known, or unknown" {
  for mark in common_chars().filter(char => unicode.category(char).label.starts_with("P")) {
    for blank in ["{mark}", "{mark} {mark}", "Unknown{mark}", "N{mark}A{mark}"] {
      expect fitting_key(blank) is none
    }

    for name in ["12{mark}", "{mark}bolt", "برغي{mark}"] { expect fitting_key(name) is not none }
  }
}

test "no invisible character or kind of dash tells two fittings apart" {
  for char in common_chars() {
    if unicode.is_default_ignorable(char) {
      expect fitting_key("{char}sw{char}ing {char} away{char}") == "swing away"
    } else if unicode.category(char) is :dash_punctuation {
      expect fitting_key("swing{char}away") == "swing away"
    }
  }
}
