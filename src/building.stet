// What the work at the bench does to the stored data. A build's key is its shipment and its tag.
part of state

pub type Refusal =
  | not_a_build
  | stopped
  | not_in_build
  | slot_filled
  | not_on_shelf
  | rejected
  | does_not_fit
  | short_of_parts

// The build sheet of a chair that's repaired or stopped, and the number of its order.
pub fn State.build_sheet(self, key: (Text, Text)) -> (Int, BuildSheet) {
  for order_key in @orders.all().under(key.0).keys() {
    // An order may have a thousand sheets, which `get` would copy.
    found = @orders.read(order_key, order => {
      order.sheets.build_sheets.filter(sheet => sheet.chair == key.1)
    })

    if found is some([sheet]) { return (order_key.1, sheet) }
  }

  panic("a chair that's committed for repair has a build sheet")
}

pub fn State.chair_of(self, key: (Text, Text)) -> Chair {
  @chairs.get(key) else panic("a committed chair stays on record")
}

pub fn State.assembly_of(self, shipment: Str, sheet: BuildSheet) -> Assembly {
  @assemblies.get((shipment, sheet.chair)) else Assembly { picks: sheet.parts }
}

// The parts that have failed in this build, sorted by label.
pub fn State.failures_in(self, shipment: Str, tag: Str) -> List<Failure> {
  @failures.all_with_key(it => it.build, (shipment, tag)).values()
}

// Fails unless this is a build that can be worked on.
fn State.assembly_to_change(self, key: (Text, Text)) -> Assembly {
  match @fates.get(key) {
    none | some(:stripped) => fail Refusal.not_a_build
    some(:stopped) => fail Refusal.stopped
    some(:repaired) => @assembly_of(key.0, @build_sheet(key).1)
  }
}

// The part keeps its home, so its label can't be used again.
pub fn State.report_failure(edit self, key: (Text, Text), label: Str) {
  picks = @assembly_to_change(key).picks
  home = Home { shipment: key.0, chair: key.1 }
  if @failures.get(label)?.home == home { return }
  failed = picks.first_where(pick => pick.part.label == label) else fail Refusal.not_in_build
  @failures.insert(label, Failure { home, slot: failed.slot, part: failed.part })
  @assemblies.put(key, Assembly { picks: picks.filter(pick => pick.part.label != label) })
}

pub fn State.fit_spare(edit self, key: (Text, Text), slot: Slot, label: Str) {
  now = @assembly_to_change(key)
  if now.pick_in(slot) is some(fitted) {
    if fitted.part.label == label { return }
    fail Refusal.slot_filled
  }

  part = @spares.get(label) else fail Refusal.not_on_shelf
  if @is_rejected(label) { fail Refusal.rejected }
  if not now.takes(@chair_of(key), slot, part.design) { fail Refusal.does_not_fit }
  @spares.remove(label)
  @homes.insert(label, Home { shipment: key.0, chair: key.1 })
  @assemblies.put(key, Assembly { picks: now.picks + [Pick { slot, part, source: :shelf }] })
}

pub fn State.sign_off(edit self, key: (Text, Text)) {
  now = @assembly_to_change(key)
  if not now.empty_slots().is_empty() { fail Refusal.short_of_parts }
  if Build.of(@chair_of(key), now.picks) is none { panic("a build's parts don't go together") }
  @assemblies.put(key, Assembly { ..now, is_signed_off: true })
}
