// The proof that no two parts in the workshop have the same label. `State.rules` has every change
// keep `is_labeled` true.
part of state

spec fn State.is_labeled(self) -> Bool {
  are_chairs_labeled(@chairs)
    and are_spares_labeled(@spares, @fates)
    and are_homes_labeled(@homes, @fates)
    and every label: Text { @spares.row(label) is none or @homes.row(label) is none }
}

spec fn are_chairs_labeled(chairs: Chairs) -> Bool {
  every key: (Text, Text) {
    if chairs.row(key) is some(chair) { chair.tag == key.1 and chair.is_labeled(key.0) }
  }
}

spec fn are_spares_labeled(spares: Shelf, fates: Fates) -> Bool {
  every label: Text {
    if spares.row(label) is some(spare) { spare.label == label and is_released(label, fates) }
  }
}

spec fn are_homes_labeled(homes: Homes, fates: Fates) -> Bool {
  every label: Text {
    if homes.row(label) is not none { is_released(label, fates) }
  }
}

// If this label names a chair, that chair has been repaired or stripped.
spec fn is_released(label: Str, fates: Fates) -> Bool {
  every key: (Text, Text) {
    every slot: Slot {
      if parts.is_label_of(label, key.0, key.1, slot) { fates.row(key) is not none }
    }
  }
}

pub proof fn a_new_state_is_labeled() { claim State {}.is_labeled() }

// A part that a plan moves or keeps was on the shelf, or on a chair that it repairs or strips.
proof fn a_commit_keeps_labels(plan: Plan, shipment: Str, before: State, after: State) {
  require before.is_labeled(), are_chairs_of(plan, shipment, before.chairs)
  require are_fates_after(plan, shipment, before.fates, after.fates)
  require are_homes_after(plan, shipment, before.homes, after.homes)
  require is_shelf_after(plan, before.spares, after.spares)

  claim are_spares_labeled(after.spares, after.fates)
  claim are_homes_labeled(after.homes, after.fates)

  prove every label: Text {
    if is_released(label, before.fates) { is_released(label, after.fates) }
  }

  prove every chair in plan.strips {
    chair.is_labeled(shipment) and after.fates.row((shipment, chair.tag)) is not none
  }

  prove every build in plan.builds {
    build.chair.is_labeled(shipment) and after.fates.row((shipment, build.chair.tag)) is not none
  }

  prove every chair in plan.strips {
    every own in chair.parts { is_released(own.part.label, after.fates) }
  }

  prove every build in plan.builds {
    every own in build.chair.parts { is_released(own.part.label, after.fates) }
  }

  prove every build in plan.builds {
    every pick in build.picks { is_released(pick.part.label, after.fates) }
  }
}

// Everywhere that a part can be. `index` is its position in a waiting chair's list of parts.
type Place = waiting(key: (Text, Text), index: Int) | shelved(Text) | fitted(Text)

spec fn State.label_at(self, place: Place) -> Text? {
  match place {
    :waiting(key, index) => {
      if @fates.row(key) is not none { return none }
      (try (try @chairs.row(key)).parts.get(index)).part.label
    }
    :shelved(key) => @spares.row(key)?.label
    :fitted(key) => if @homes.row(key) is none { none } else { key }
  }
}

pub proof fn no_two_parts_share_a_label(state: State, a: Place, b: Place) {
  require state.is_labeled(), a != b

  claim state.label_at(a) is none or state.label_at(a) != state.label_at(b)
}
