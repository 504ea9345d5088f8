// The proof that the brief's rules hold across all the orders ever committed, and not just in each.
// `State.rules` has every change keep `agrees_with_orders` true.
part of state

spec fn State.agrees_with_orders(self) -> Bool {
  every key: (Text, Int) {
    if @orders.row(key) is some(order) { @agrees_with(key.0, order.sheets) }
  }
}

spec fn State.agrees_with(self, shipment: Str, paperwork: Sheets) -> Bool {
  every sheet in paperwork.build_sheets {
    @is_safe_or_stopped((shipment, sheet.chair)) and every pick in sheet.parts {
      @homes.row(pick.part.label) is some(home)
        and home.shipment == shipment
        and home.chair == sheet.chair
    }
  }
    and every sheet in paperwork.stripping_sheets {
      @fates.row((shipment, sheet.chair)) is some(:stripped)
    }
}

spec fn State.is_safe_or_stopped(self, key: (Text, Text)) -> Bool {
  (@fates.row(key), @chairs.row(key)?.frame) is (some(:repaired), some(:safe))
    | (some(:stopped), some(:unsafe))
}

pub proof fn a_new_state_agrees_with_orders() { claim State {}.agrees_with_orders() }

// `build` is a build sheet of the order `a`, and `b` is any order, or the same one.
pub proof fn orders_never_clash(state: State, a: (Text, Int), b: (Text, Int), build: BuildSheet) {
  require state.agrees_with_orders()
  require state.orders.row(a) is some(first) and first.sheets.build_sheets.has(build)

  // No part goes into two chairs, even if one of them is stopped.
  claim if state.orders.row(b) is some(second) {
    every other in second.sheets.build_sheets {
      (a.0 == b.0 and other.chair == build.chair) or every ours in build.parts {
        every theirs in other.parts { ours.part.label != theirs.part.label }
      }
    }
  }

  // A chair that's repaired is never stripped.
  claim if a.0 == b.0 and state.orders.row(b) is some(second) {
    every stripping in second.sheets.stripping_sheets { stripping.chair != build.chair }
  }

  // A chair that has a build sheet is stopped if, and only if, its frame is marked unsafe.
  claim state.chairs.row((a.0, build.chair)) is some(chair)
    and (chair.frame is :unsafe) == (state.fates.row((a.0, build.chair)) is some(:stopped))
}
