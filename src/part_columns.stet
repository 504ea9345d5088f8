// Reads the columns that describe a part, which sheets of chairs and of spares have in common.
import unicode
import ./measure { Millimeters, Range, width_range }
import ./parts { Design, Kind, Side, Slot, Tire, Wear }
import ./sheet_rows { Row }

// A range applies once a size has been rounded to its inches, so 280 mm needs 279 to be in it.
table size_range(kind: Kind) -> Range? {
  :wheel                          => Range { low: 279, high: 720 }
  :caster                         => Range { low: 70, high: 310 }
  :seat or :backrest              => width_range
  :brake or :footrest or :armrest => none
}

pub type Condition = good | worn | broken | missing

// What a row says about a part. Only a usable part is sure to have a fitting, and a tire if it
// rolls.
pub data Entry {
  kind: Kind,
  sides: List<Side>,
  condition: Condition,
  size: Millimeters?,
  fitting: Text?,
  tire: Tire?,
}

pub fn Entry.read(row: Row) -> Entry {
  kind = Kind.from_name(row.word("part"))
    else fail row.problem("part", "must be one of {Kind.all.map(each => each.name).join(", ")}")
  condition = Condition.from_name(row.word("condition"))
    else fail row.problem("condition", "must be good, worn, broken or missing")
  entry = Entry {
    kind,
    sides: read_sides(row),
    condition,
    size: read_size(row, kind),
    fitting: fitting_key(row.name("fitting")),
    tire: read_tire(row, kind),
  }

  if entry.wear() is none { return entry }
  if entry.fitting is none { fail row.problem("fitting", "is needed for a usable part") }
  if kind.sizing is :diameter {
    if entry.size is none { fail row.problem("size", "is needed for a usable {kind}") }
    if entry.tire is none { fail row.problem("tire", "is needed for a usable {kind}") }
  }

  entry
}

fn read_sides(row: Row) -> List<Side> {
  match row.word("side") {
    "" => []
    "left" | "l" => [:left]
    "right" | "r" => [:right]
    "both" => [:left, :right]
    else => fail row.problem("side", "must be left, right or both")
  }
}

fn read_size(row: Row, kind: Kind) -> Millimeters? {
  if size_range(kind) is some(range) { return row.size("size", range) }
  if not row.has("size") { return none }
  fail row.problem("size", "must be blank for a {kind}, so put what matters in its fitting")
}

fn read_tire(row: Row, kind: Kind) -> Tire? {
  typed = row.word("tire")
  if typed.is_empty() { return none }
  if kind.sizing is not :diameter { fail row.problem("tire", "must be blank for a {kind}") }
  Tire.from_name(typed) else fail row.problem("tire", "must be air or solid")
}

// Fittings are the workshop's own words, so they're compared by spelling. This takes out the
// differences that mean nothing: "Quick-Release 12 mm" is "quick release 12mm".
fn fitting_key(typed: Str) -> Text? {
  var key = ""
  spaced = measure.plain(typed).replace("-", " ")
  for word in spaced.words() {
    is_unit = key.bytes.last()?.is_digit() == true and not word[0].is_digit()
    if not key.is_empty() and not is_unit { key.push(' ') }
    key.add(word)
  }

  if blank_fittings.has(letters_and_digits(key)) { none } else { key }
}

// These don't say how a part attaches, so two parts that share one needn't be alike.
const blank_fittings: List<Text> = [
  "", "unknown", "n/a", "not known", "same", "ditto", "غير معروف", "مجهول",
].map(words => letters_and_digits(words))

fn letters_and_digits(text: Str) -> Text {
  unicode
    .split_where(text, char => not (unicode.is_letter(char) or unicode.is_digit(char)))
    .join("")
}

// The slots of a chair that the row names.
pub fn Entry.slots(self) -> List<Slot> {
  @kind.slots().filter(slot => match slot.side {
    some(side) => @sides.has(side)
    none => true
  })
}

// Returns none if the part can't be used.
pub fn Entry.wear(self) -> Wear? {
  match @condition {
    :good => :good
    :worn => :worn
    :broken | :missing => none
  }
}

// The design of a usable part that's on this side.
pub fn Entry.design(self, side: Side?) -> Design {
  Design {
    kind: @kind,
    side: if @kind.is_handed { side } else { none },
    size: @size,
    fitting: @fitting else panic("a usable part has a fitting"),
    tire: @tire,
  }
}
