// What the work at the bench does to the stored data. A build's key is its shipment and its tag.
part of state

pub type Refusal =
  | not_a_build
  | stopped
  | not_in_build
  | slot_filled
  | not_on_shelf
  | rejected
  | does_not_fit
  | short_of_parts

// The build sheet of a chair that's repaired or stopped, and the number of its order.
pub fn State.build_sheet(self, key: (Text, Text)) -> (Int, BuildSheet) {
  claim result.1.chair == key.1
  claim @orders.row((key.0, result.0)) is some(order) and order.sheets.build_sheets.has(result.1)

  for order_key in @orders.all().under(key.0).keys() {
    // An order may have a thousand sheets, which `get` would copy.
    found = @orders.read(order_key, order => {
      order.sheets.build_sheets.filter(sheet => sheet.chair == key.1)
    })

    if found is some([sheet]) { return (order_key.1, sheet) }
  }

  panic("a chair that's committed for repair has a build sheet")
}

pub fn State.chair_of(self, key: (Text, Text)) -> Chair {
  @chairs.get(key) else panic("a committed chair stays on record")
}

pub fn State.assembly_of(self, shipment: Str, sheet: BuildSheet) -> Assembly {
  @assemblies.get((shipment, sheet.chair)) else Assembly { picks: sheet.parts }
}

pub fn State.status_of(self, shipment: Str, sheet: BuildSheet) -> Status {
  spec key = (shipment, sheet.chair)
  claim if result is :finished and @agrees_with_bench() {
    @assemblies.row(key) is some(now)
      and now.is_signed_off
      and @chairs.row(key) is some(chair)
      and plan.is_sound(chair, now.picks)
      and every pick in now.picks { @failures.row(pick.part.label) is none }
  }

  @assembly_of(shipment, sheet).status(is_stopped: @fates.get((shipment, sheet.chair)) == :stopped)
}

// The parts that have failed in this build, sorted by label.
pub fn State.failures_in(self, shipment: Str, tag: Str) -> List<Failure> {
  @failures.all_with_key(it => it.build, (shipment, tag)).values()
}

// Fails unless this is a build that can be worked on.
fn State.assembly_to_change(self, key: (Text, Text)) -> Assembly {
  claim succeeds == (@fates.row(key) is some(:repaired))
  claim if succeeds and @assemblies.row(key) is some(now) { result == now }
  claim if succeeds and @assemblies.row(key) is none { not result.is_signed_off }
  claim if succeeds and @agrees_with_orders() and @agrees_with_bench() { @owns(key, result.picks) }

  match @fates.get(key) {
    none | some(:stripped) => fail Refusal.not_a_build
    some(:stopped) => fail Refusal.stopped
    some(:repaired) => @assembly_of(key.0, @build_sheet(key).1)
  }
}

// The part keeps its home, so its label can't be used again.
pub fn State.report_failure(edit self, key: (Text, Text), label: Str) {
  claim if fails or (old @failures).row(label) is not none { identical(self, old self) }
  claim if succeeds {
    @failures.row(label) is some(failure)
      and failure.home.shipment == key.0
      and failure.home.chair == key.1
  }

  // The build loses that part and its sign-off, and nothing else changes.
  claim if succeeds and (old @failures).row(label) is none {
    before = (old self).assembly_of(key.0, (old self).build_sheet(key).1)
    @assemblies.row(key) is some(now)
      and not now.is_signed_off
      and now.picks == before.picks.filter(pick => pick.part.label != label)
  }

  // The failure has the part and the slot that it left, which a withdrawal relies on.
  claim if succeeds and (old @failures).row(label) is none {
    before = (old self).assembly_of(key.0, (old self).build_sheet(key).1)
    @failures.row(label) is some(failure)
      and failure.part.label == label
      and any pick in before.picks { pick.slot == failure.slot and pick.part == failure.part }
  }

  claim @assemblies.differs_only_at(old @assemblies, key)
    and @failures.differs_only_at(old @failures, label)
  claim identical(self, State { ..old self, assemblies: @assemblies, failures: @failures })

  picks = @assembly_to_change(key).picks
  home = Home { shipment: key.0, chair: key.1 }
  if @failures.get(label)?.home == home { return }
  failed = picks.first_where(pick => pick.part.label == label) else fail Refusal.not_in_build
  @failures.insert(label, Failure { home, slot: failed.slot, part: failed.part })
  @assemblies.put(key, Assembly { picks: picks.filter(pick => pick.part.label != label) })
}

// Puts a part that was reported by mistake back in the slot that it left.
pub fn State.withdraw_failure(edit self, key: (Text, Text), label: Str) {
  claim if fails { identical(self, old self) }
  claim if (old @fates).row(key) is not some(:repaired) { fails }
  claim if (old @fates).row(key) is some(:repaired) {
    before = (old self).assembly_of(key.0, (old self).build_sheet(key).1)
    if any pick in before.picks { pick.part.label == label } {
      succeeds and identical(self, old self)
    } else {
      succeeds == (old self).can_go_back(key, before, label)
    }
  }

  // The build gains just that part, in the slot that it left, and has no sign-off.
  claim if succeeds {
    before = (old self).assembly_of(key.0, (old self).build_sheet(key).1)
    before.has(label)
      or ((old @failures).row(label) is some(failure)
        and @failures.row(label) is none
        and @assemblies.row(key) is some(now)
        and not now.is_signed_off
        and now.picks.last() is some(back)
        and now.picks == before.picks + [back]
        and back.slot == failure.slot
        and back.part == failure.part)
  }

  claim @assemblies.differs_only_at(old @assemblies, key)
    and @failures.differs_only_at(old @failures, label)
  claim identical(self, State { ..old self, assemblies: @assemblies, failures: @failures })

  now = @assembly_to_change(key)
  if now.has(label) { return }
  Failure { home, slot, part } = @failures.get(label) else fail Refusal.not_in_build
  if (home.shipment, home.chair) != key { fail Refusal.not_in_build }
  if now.pick_in(slot) is not none { fail Refusal.slot_filled }

  // An early version let one shipment commit a part that another had rejected.
  if @is_rejected(label) { fail Refusal.rejected }

  // The wheel or caster on the other side may have been replaced since the report.
  if not now.takes(@chair_of(key), slot, part.design) { fail Refusal.does_not_fit }

  // A part that isn't on the build sheet was a replacement.
  sheet = @build_sheet(key).1
  source = sheet.parts.first_where(pick => pick.part.label == label)?.source else :shelf
  @failures.remove(label)
  @assemblies.put(key, Assembly { picks: now.picks + [Pick { slot, part, source }] })
}

// The part failed in this build, and would be accepted as a replacement in the slot that it left.
spec fn State.can_go_back(self, key: (Text, Text), now: Assembly, label: Str) -> Bool {
  @failures.row(label) is some(failure)
    and failure.home.shipment == key.0
    and failure.home.chair == key.1
    and every pick in now.picks { pick.slot != failure.slot }
    and not has_rejection(@choices, label)
    and @chairs.row(key) is some(chair)
    and now.has_room_for(chair, failure.slot, failure.part.design)
}

pub fn State.fit_spare(edit self, key: (Text, Text), slot: Slot, label: Str) {
  claim if fails { identical(self, old self) }
  claim if succeeds and not identical(self, old self) {
    before = (old self).assembly_of(key.0, (old self).build_sheet(key).1)
    (old @spares).row(label) is some(part)
      and not has_rejection(@choices, label)
      and before.pick_in(slot) is none
      and @chairs.row(key) is some(chair)
      and before.has_room_for(chair, slot, part.design)
      and @assemblies.row(key) is some(now)
      and not now.is_signed_off
      and now.picks == before.picks + [Pick { slot, part, source: :shelf }]
      and @spares.row(label) is none
  }

  claim @assemblies.differs_only_at(old @assemblies, key)
    and @spares.differs_only_at(old @spares, label)
  claim identical(self, State {
    ..old self,
    assemblies: @assemblies,
    spares: @spares,
    homes: @homes,
  })

  now = @assembly_to_change(key)
  if now.pick_in(slot) is some(fitted) {
    if fitted.part.label == label { return }
    fail Refusal.slot_filled
  }

  part = @spares.get(label) else fail Refusal.not_on_shelf
  if @is_rejected(label) { fail Refusal.rejected }
  if not now.takes(@chair_of(key), slot, part.design) { fail Refusal.does_not_fit }
  @spares.remove(label)
  @homes.insert(label, Home { shipment: key.0, chair: key.1 })
  @assemblies.put(key, Assembly { picks: now.picks + [Pick { slot, part, source: :shelf }] })
}

pub fn State.sign_off(edit self, key: (Text, Text)) {
  claim if fails { identical(self, old self) }
  claim if succeeds {
    before = (old self).assembly_of(key.0, (old self).build_sheet(key).1)
    @assemblies.row(key) is some(now) and now.is_signed_off and now.picks == before.picks
  }

  claim @assemblies.differs_only_at(old @assemblies, key)
  claim identical(self, State { ..old self, assemblies: @assemblies })

  now = @assembly_to_change(key)
  if not now.empty_slots().is_empty() { fail Refusal.short_of_parts }
  if Build.of(@chair_of(key), now.picks) is none { panic("a build's parts don't go together") }
  @assemblies.put(key, Assembly { ..now, is_signed_off: true })
}
