// The proof that the rules still hold as parts fail, and are replaced or put back. `State.rules`
// has every change keep `agrees_with_bench` true.
part of state

spec fn State.is_valid(self) -> Bool {
  @is_labeled() and @agrees_with_orders() and @agrees_with_bench()
}

spec fn State.agrees_with_bench(self) -> Bool {
  every key: (Text, Text) {
    if @assemblies.row(key) is some(now) {
      @owns(key, now.picks)
        and @fates.row(key) is some(:repaired | :stopped)
        and (if now.is_signed_off {
          @fates.row(key) is some(:stopped)
            or (@chairs.row(key) is some(chair) and plan.is_sound(chair, now.picks))
        })
    }
  }
    and every label: Text {
      if @failures.row(label) is some(failure) {
        failure.part.label == label
          and @homes.row(label) == some(failure.home)
          and @assemblies.row((failure.home.shipment, failure.home.chair)) is not none
      }
    }
}

// Each of these parts is recorded as being in this build, and hasn't failed.
spec fn State.owns(self, key: (Text, Text), picks: [Pick]) -> Bool {
  every pick in picks {
    @homes.row(pick.part.label) is some(home)
      and home.shipment == key.0
      and home.chair == key.1
      and @failures.row(pick.part.label) is none
  }
}

pub proof fn a_new_state_agrees_with_bench() { claim State {}.agrees_with_bench() }

spec fn State.has_sheet(self, order: (Text, Int), sheet: BuildSheet) -> Bool {
  @orders.row(order) is some(it) and it.sheets.build_sheets.has(sheet)
}

// `ours` and `theirs` are build sheets of the orders `a` and `b`.
pub proof fn builds_never_share_a_part(
  state: State,
  a: (Text, Int),
  ours: BuildSheet,
  b: (Text, Int),
  theirs: BuildSheet,
) {
  require state.is_valid(), state.has_sheet(a, ours), state.has_sheet(b, theirs)
  require a.0 != b.0 or ours.chair != theirs.chair

  claim every pick in state.assembly_of(a.0, ours).picks {
    every other in state.assembly_of(b.0, theirs).picks { pick.part.label != other.part.label }
  }
}

// A plan is made from the shelf and the waiting chairs.
pub proof fn a_failed_part_is_gone(
  state: State,
  label: Text,
  place: Place,
  order: (Text, Int),
  sheet: BuildSheet,
) {
  require state.is_valid(), state.failures.row(label) is not none

  claim if place is :shelved(_) | :waiting(_, _) { state.label_at(place) != some(label) }
  claim if state.has_sheet(order, sheet) {
    every pick in state.assembly_of(order.0, sheet).picks { pick.part.label != label }
  }
}
