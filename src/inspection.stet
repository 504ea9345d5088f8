// Reads the sheets that volunteers upload: one kind for chairs, and one for spares.
import ./measure { Millimeters, width_range }
import ./part_columns { Entry }
import ./parts { Attached, Chair, Frame, Mount, Part, Side, Slot }
import ./sheet_rows { Problem, Row, bad_sheet, for_each_row }

// Sheets that have been read. Their types carry what's known of their labels into the change that
// saves them.
pub type ChairSheet { pub readonly shipment: Text, pub readonly chairs: List<Chair> }
  claim every chair in @chairs { chair.is_labeled(@shipment) }

pub type SpareSheet { pub readonly spares: List<Part> }
  claim every spare in @spares { parts.is_code(spare.label) }

pub fn ChairSheet.read(shipment: Str, sheet: [u8]) -> ChairSheet {
  proved require parts.is_code(shipment)

  ChairSheet { shipment, chairs: read_chairs(shipment, sheet) }
}

pub fn SpareSheet.read(sheet: [u8]) -> SpareSheet { SpareSheet { spares: read_spares(sheet) } }

// What the rows so far say about one chair.
type Findings {
  first_row: Int,
  model: Text? = none,
  frame: Frame? = none,
  width: Millimeters? = none,
  entries: Map<Slot, Entry> = Map(),
}

// Each row describes one part of a chair, or a pair. Its frame, width and model can be on any of
// its rows, or on all of them.
fn read_chairs(shipment: Str, sheet: [u8]) -> List<Chair> {
  claim if succeeds and parts.is_code(shipment) {
    every chair in result { chair.is_labeled(shipment) }
  }

  var found = Map<Text, Findings>()
  for_each_row(sheet, ["chair", "frame", "width", "part", "condition"], row => {
    invariant every tag, _ in found { parts.is_code(tag) }

    edit findings = found.get_or_insert(row.code("chair"), Findings { first_row: row.number() })
    findings.add_frame(row)
    if ["part", "side", "condition", "size", "fitting", "tire"].any(name => row.has(name)) {
      findings.add_part(row)
    }
  })

  var chairs = List<Chair>(), problems = List<Problem>()
  for tag, findings in found {
    chairs.push(findings.chair(shipment, tag)) catch problem { problems.push(problem) }
  }

  if not problems.is_empty() { fail bad_sheet(problems) }
  chairs
}

fn Findings.add_frame(edit self, row: Row) {
  if row.has("frame") {
    frame =
      Frame.from_name(row.word("frame")) else fail row.problem("frame", "must be safe or unsafe")
    agree(edit @frame, frame, row, "frame")
  }

  if row.size("width", width_range) is some(width) { agree(edit @width, width, row, "width") }
  if row.has("model") { agree(edit @model, row.name("model"), row, "model") }
}

fn agree<T: Equal>(edit known: T?, take value: T, row: Row, column: Str) {
  if known is some(earlier) and earlier != value {
    fail row.problem(column, "differs from an earlier row for this chair")
  }

  known = some(value)
}

fn Findings.add_part(edit self, row: Row) {
  entry = Entry.read(row)
  slots = entry.slots()
  if slots.is_empty() { fail row.problem("side", "is needed for a {entry.kind}") }
  for slot in slots {
    if @entries.has(slot) { fail row.problem("part", "repeats this chair's {slot}") }
    @entries[slot] = entry
  }
}

fn Findings.chair(self, shipment: Str, tag: Str) -> Chair {
  claim if succeeds and parts.is_code(shipment) and parts.is_code(tag) {
    result.is_labeled(shipment)
  }

  frame = @frame else fail @lacks("frame")
  width = @width else fail @lacks("width")
  var attached = List<Attached>()
  for slot in Slot.all {
    entry = @entries.get(slot) else continue
    condition = entry.wear() else continue
    var design = entry.design(slot.side)
    if slot.kind.sizing is :seat_width and design.size is none { design.size = width }
    part = Part { label: parts.label_of(shipment, tag, slot), design, condition }
    attached.push(Attached { slot, part })
  }

  Chair {
    tag,
    model: @model else "",
    frame,
    width,
    mounts: Slot.all.filter_map(slot => @mount(slot, width)),
    parts: attached,
    broken: Slot.all.filter(slot => @entries.get(slot)?.condition == :broken),
  }
}

fn Findings.lacks(self, column: Str) -> Problem {
  Problem { row: @first_row, column, message: "is needed on one of this chair's rows" }
}

// A slot takes what its own row says. Where that says nothing, it takes what the other side does.
fn Findings.mount(self, slot: Slot, width: Millimeters) -> Mount? {
  entries = ([slot] + slot.kind.slots()).filter_map(each => @entries.get(each))
  fitting = try entries.filter_map(entry => entry.fitting).first()
  size: Millimeters? = match slot.kind.sizing {
    :diameter => try entries.filter_map(entry => entry.size).first()
    :seat_width => width
    :unsized => none
  }

  Mount { slot, size, fitting }
}

// Each row describes one spare.
fn read_spares(sheet: [u8]) -> List<Part> {
  claim if succeeds {
    every spare in result { parts.is_code(spare.label) }
  }

  var spares = List<Part>(), labels = Set<Text>()
  for_each_row(sheet, ["label", "part", "condition", "fitting"], row => {
    spare = read_spare(row)
    if not labels.add(spare.label) { fail row.problem("label", "repeats an earlier row's") }
    spares.push(spare)
  })

  spares
}

fn read_spare(row: Row) -> Part {
  claim if succeeds { parts.is_code(result.label) }

  label = row.code("label")
  entry = Entry.read(row)
  condition = entry.wear() else fail row.problem("condition", "must be good or worn for a spare")
  if entry.kind.is_handed and entry.sides.size != 1 {
    fail row.problem("side", "must be left or right for a spare {entry.kind}")
  }

  if entry.slots().size > 1 {
    fail row.problem("side", "can't be both, since each spare needs its own row and label")
  }

  if entry.kind.sizing is :seat_width and entry.size is none {
    fail row.problem("size", "is needed for a spare {entry.kind}")
  }

  Part { label, design: entry.design(entry.sides.first()), condition }
}
