// These tests break each rule in `State.rules` on purpose. The routes never do, so nothing else
// would notice if a rule were weakened or removed.
import ./samples { chair }

// A State with the safe chair A and the unsafe chair U.
fn sample_state() -> State {
  var state = State {}
  state.chairs.put(("JAN", "A"), chair("A"))
  state.chairs.put(("JAN", "U"), Chair { ..chair("U"), frame: :unsafe })
  state
}

// Returns whether the rules allow this edit of the sample State.
fn is_allowed(make_edit: fn(edit State)) -> Bool {
  before = sample_state()
  var after = copy before, tx = saved_state.fake_tx("huda", Moment.epoch())
  make_edit(edit after)
  saved_state.run_rules(before, after, edit tx)
  tx.broken_rule is none
}

test "a frame that's marked unsafe stays so" {
  expect is_allowed(state => state.chairs.put(("JAN", "A"), Chair { ..chair("A"), frame: :unsafe }))
  expect not is_allowed(state => state.chairs.put(("JAN", "U"), chair("U")))
  expect not is_allowed(state => state.chairs.remove(("JAN", "U")))
}

test "there are at most 1,000 shipments, of 1,000 chairs each" {
  (count, fits) = each((1_000, true), (1_001, false))
  shipment = Shipment { description: "", opened: Moment.epoch() }
  expect is_allowed(state => for i in 0..count { state.shipments.put("{i}", shipment) }) == fits
  expect is_allowed(state => for i in 0..count { state.chairs.put(("FEB", "{i}"), chair("")) })
    == fits
}
