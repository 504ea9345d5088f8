// Turns measurements as volunteers write them into millimeters that can be compared exactly.
import unicode

pub type Millimeters = Int where 1 <= it <= 2_000

// The sizes that are believable for one kind of thing. They catch a wrong unit, and supply a
// missing one.
pub data Range { low: Millimeters, high: Millimeters }

pub const width_range = Range { low: 200, high: 770 }

pub type MeasureError = unreadable | needs_unit | out_of_range

type Amount = Decimal(4)

// A size in tenths of a millimeter is a whole number for each of these.
table Unit   | tenths: Int {
  millimeter | 10
  centimeter | 100
  inch       | 254
}

table unit_named(name: Str) -> Unit? {
  "mm" or "مم" or "ملم"    => :millimeter
  "cm" or "سم"             => :centimeter
  "in" or "inch" or "inches" or "\"" or "''" or "\u{2033}" or "”" => :inch
  "انش" or "إنش" or "بوصة" => :inch
  else                     => none
}

// Reads a measurement such as `45 cm`, `17 1/2"` or `٤٥ سم`. The unit may be left out if only one
// would put the size in the range.
pub fn read(typed: Str, range: Range) -> Millimeters {
  claim if succeeds { range.low <= result <= range.high and is_standard(result) }

  text = with_fraction_spaced(plain(typed))
  number_end = text.bytes.find_where(byte => not is_in_number(byte)) else text.size
  amount = read_amount(text[..number_end].trim()) else fail MeasureError.unreadable
  unit_name = text[number_end..].trim_suffix(".")
  if not unit_name.is_empty() {
    unit = unit_named(unit_name) else fail MeasureError.unreadable
    return size_in(amount, unit, range) else fail MeasureError.out_of_range
  }

  var found: Millimeters? = none
  for unit in Unit.all {
    size = size_in(amount, unit, range) else continue
    if found is not none { fail MeasureError.needs_unit }
    found = size
  }

  found else fail MeasureError.out_of_range
}

// Turns "17-1/2" into "17 1/2". Any other hyphen stays, and can't be read.
fn with_fraction_spaced(text: Str) -> Text {
  (whole, some(rest)) = text.cut('-') else return text
  if whole.trim().to_u64() is not none and rest.has('/') { "{whole} {rest}" } else { text }
}

fn is_in_number(byte: u8) -> Bool { byte is '0'..='9' | '.' | ',' | '/' | ' ' }

// Reads "17", "17.5", "17,5", "1/2" or "17 1/2".
fn read_amount(text: Str) -> Amount? {
  (before, denominator) = text.cut('/')
  if denominator is none { return Amount.read(text.replace(",", ".")) }

  (whole, numerator) = match before.cut(' ') {
    (first, some(second)) => (first, second.trim())
    (only, none) => ("0", only)
  }

  (top, bottom) = (try numerator.to_int(), try (try denominator).to_int())
  if not (0 < top < bottom) { return none }
  (try Amount.read(whole)).checked_add(try Amount.from_ratio(top, bottom, :half_up))
}

fn size_in(amount: Amount, unit: Unit, range: Range) -> Millimeters? {
  claim if result is some(size) { range.low <= size <= range.high and is_standard(size) }

  measured = try Millimeters.of((try amount.mul_div(unit.tenths, 10, :down)).to_int(:half_up))
  size = standard(measured)
  if range.low <= size <= range.high { size } else { none }
}

// Chairs are made in whole inches, and sold in metric countries at 25 mm to the inch, so a 600 mm
// wheel is a 24 inch one. A size that's within that 1.6% of a whole number of inches becomes it.
fn standard(measured: Millimeters) -> Int {
  // Such a size does become that one. Past 31 inches, which no sheet may give, two could be as
  // near.
  claim every inches in 1..=31 {
    if is_near(measured, inches) { is_written_as(inches, result) }
  }

  // No other size is changed.
  claim result == measured
    or any inches in 1..=79 { is_near(measured, inches) and is_written_as(inches, result) }

  // The 1.6% is of the inches, so it's up to 1.63% of what was measured, and half a millimeter.
  claim (result - measured).abs() * 984 <= measured * 16 + 492

  tenths = nearest_inch(measured) * 254
  if (measured * 10 - tenths).abs() * 1_000 <= tenths * 16 { (tenths + 5) / 10 } else { measured }
}

// Whether a size is the one that's recorded for a whole number of inches, if it's near one.
spec fn is_standard(size: Int) -> Bool {
  every inches in 1..=31 {
    if is_near(size, inches) { is_written_as(inches, size) }
  }
}

// Whether a size in millimeters is from 98.4% to 101.6% of this many inches.
spec fn is_near(size: Int, inches: Int) -> Bool {
  inches * 254 * 984 <= size * 10_000 <= inches * 254 * 1_016
}

// Whether a size is this many inches, to the nearest millimeter.
spec fn is_written_as(inches: Int, size: Int) -> Bool { -5 < size * 10 - inches * 254 <= 5 }

fn nearest_inch(size: Millimeters) -> Int { (size * 10 + 127) / 254 }

// Writes a size for people, as in "457 mm (18 in)".
pub fn describe(size: Millimeters) -> Text {
  inches = nearest_inch(size)
  if (inches * 254 + 5) / 10 == size { "{size} mm ({inches} in)" } else { "{size} mm" }
}

// Returns the text trimmed and in lower case, with ASCII digits, fractions, hyphens and spaces,
// and without invisible characters, such as the direction marks that come with Arabic text.
pub fn plain(typed: Str) -> Text {
  var text = ""
  for char in unicode.name_key(typed).chars {
    match char {
      '٠'..='٩' => text.add_int(Int(char) - 0x660)
      '۰'..='۹' => text.add_int(Int(char) - 0x6f0)
      '٫' => text.push('.')
      '¼' => text.add(" 1/4")
      '½' => text.add(" 1/2")
      '¾' => text.add(" 3/4")
      _ if unicode.is_default_ignorable(char) => {}
      _ if unicode.category(char) is :dash_punctuation => text.push('-')
      else => if char.is_space() { text.push(' ') } else { text.push_char(char) }
    }
  }

  text.trim()
}
