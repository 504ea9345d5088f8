// The proof that the brief's rules hold across all the orders ever committed, and not just in each.
// `State.rules` has every change keep `agrees_with_orders` true.
part of state

spec fn State.agrees_with_orders(self) -> Bool {
  every key: (Text, Int) {
    if @orders.row(key) is some(order) { @agrees_with(key.0, order.sheets) }
  }
}

spec fn State.agrees_with(self, shipment: Str, paperwork: Sheets) -> Bool {
  every sheet in paperwork.build_sheets {
    @fates.row((shipment, sheet.chair)) is some(:repaired)
      and @chairs.row((shipment, sheet.chair))?.frame is some(:safe)
      and every pick in sheet.parts {
        @homes.row(pick.part.label) is some(home)
          and home.shipment == shipment
          and home.chair == sheet.chair
      }
  }
    and every sheet in paperwork.stripping_sheets {
      @fates.row((shipment, sheet.chair)) is some(:stripped)
    }
}

pub proof fn a_new_state_agrees_with_orders() { claim State {}.agrees_with_orders() }

// `build` is a build sheet of the order `a`, and `b` is any order, or the same one.
pub proof fn orders_never_clash(state: State, a: (Text, Int), b: (Text, Int), build: BuildSheet) {
  require state.agrees_with_orders()
  require state.orders.row(a) is some(first) and first.sheets.build_sheets.has(build)

  // No part goes into two chairs.
  claim if state.orders.row(b) is some(second) {
    every other in second.sheets.build_sheets {
      (a.0 == b.0 and other.chair == build.chair) or every ours in build.parts {
        every theirs in other.parts { ours.part.label != theirs.part.label }
      }
    }
  }

  // A chair that's repaired is never stripped.
  claim if a.0 == b.0 and state.orders.row(b) is some(second) {
    every stripping in second.sheets.stripping_sheets { stripping.chair != build.chair }
  }

  // A frame that's marked unsafe has no build sheet.
  claim state.chairs.row((a.0, build.chair))?.frame is some(:safe)
}
