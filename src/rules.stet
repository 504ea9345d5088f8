// The rules that every change to the stored data has to pass. `State.rules` lists them, with their
// numbers in NOTES.md. Each is checked on every change, and those that call `keeps_rule` are also
// proved for every route.
part of state

// ## Unsafe frames

fn unsafe_frames_stay_unsafe(before: State, after: State, edit tx: Tx) {
  holds = after.chairs.all_changes(before.chairs, (_, old_chair, new_chair) => {
    old_chair?.frame != :unsafe or new_chair?.frame == :unsafe
  })

  kept = tx.keeps_rule("a frame that's marked unsafe stays so", holds)
  proved require kept
}

fn only_safe_frames_are_repaired(before: State, after: State, edit tx: Tx) {
  holds = after.fates.all_changes(before.fates, (key, _, fate) => {
    fate != :repaired or after.chairs.get(key)?.frame == :safe
  })
    and after.chairs.all_changes(before.chairs, (key, _, chair) => {
      after.fates.get(key) != :repaired or chair?.frame == :safe
    })

  kept = tx.keeps_rule("only a safe frame is repaired", holds)
  proved require kept
}

fn only_unsafe_frames_are_stopped(before: State, after: State, edit tx: Tx) {
  holds = after.fates.all_changes(before.fates, (key, old_fate, fate) => {
    fate != :stopped or (old_fate == :repaired and after.chairs.get(key)?.frame == :unsafe)
  })

  kept = tx.keeps_rule("only the repair of an unsafe frame is stopped", holds)
  proved require kept
}

// ## Commits and the shelf

// So a part has one home, and a chair that was repaired isn't stripped later. The one change that's
// allowed is that a frame is found unsafe, which stops its repair.
fn commits_are_final(before: State, after: State, edit tx: Tx) {
  holds = after.homes.all_old_rows(before.homes, _ => false)
    and after.fates.all_changes(before.fates, (_, old_fate, fate) => {
      old_fate is none or fate == :stopped
    })
    and after.orders.all_old_rows(before.orders, _ => false)
    and after.chairs.all_changes(before.chairs, (key, old_chair, chair) => {
      not before.fates.has(key)
        or (old_chair is some(was) and chair == Chair { ..was, frame: :unsafe })
    })

  kept = tx.keeps_rule("what's committed is final", holds)
  proved require kept
}

fn used_parts_are_off_the_shelf(before: State, after: State, edit tx: Tx) {
  holds = after.spares.all_changes(before.spares, (label, _, spare) => {
    spare is none or not after.homes.has(label)
  }) and after.homes.all_changes(before.homes, (label, _, _) => not after.spares.has(label))

  kept = tx.keeps_rule("a part that's in a chair isn't on the shelf", holds)
  proved require kept
}

fn the_shelf_follows_new_orders(before: State, after: State, edit tx: Tx) {
  holds = after.orders.all_changes(before.orders, (_, _, order) => {
    paperwork = (order else return true).sheets
    paperwork.spares_used.all(part => before.spares.get(part.label) == part)
      and paperwork.spares_used.all(part => not after.spares.has(part.label))
      and paperwork.spares_added.all(part => after.spares.get(part.label) == part)
  })

  kept = tx.keeps_rule("the shelf changes as a new order says", holds)
  proved require kept
}

fn rejected_parts_go_in_no_chair(before: State, after: State, edit tx: Tx) {
  holds = after.homes.all_changes(before.homes, (label, _, _) => not before.is_rejected(label))
  tx.guard_rule("a part that any shipment rejects goes in no chair", holds)
}

// ## The bench

fn only_unstopped_repairs_are_worked_on(before: State, after: State, edit tx: Tx) {
  holds = after.assemblies.all_changes(before.assemblies, (key, _, now) => {
    now is not none and after.fates.get(key) == :repaired
  })

  kept = tx.keeps_rule("only a repair that isn't stopped is worked on", holds)
  proved require kept
}

fn builds_have_only_their_own_parts(before: State, after: State, edit tx: Tx) {
  holds = after.assemblies.all_changes(before.assemblies, (key, _, now) => {
    (now else return true).picks.all(pick => {
      after.homes.get(pick.part.label) == Home { shipment: key.0, chair: key.1 }
        and not after.failures.has(pick.part.label)
    })
  })

  tx.guard_rule("a build only has parts that are recorded as its own, and haven't failed", holds)
}

fn failed_parts_leave_their_builds(before: State, after: State, edit tx: Tx) {
  holds = after.failures.all_changes(before.failures, (label, old_failure, failure) => {
    home = (failure else return true).home
    old_failure is none
      and after.homes.get(label) == home
      and after.assemblies.get((home.shipment, home.chair)) is some(now)
      and not now.has(label)
  })

  tx.guard_rule("a failed part leaves its build, and its failure isn't altered", holds)
}

fn withdrawn_failures_go_back(before: State, after: State, edit tx: Tx) {
  holds = after.failures.all_old_rows(before.failures, failure => {
    after.assemblies.get((failure.home.shipment, failure.home.chair)) is some(now)
      and now.pick_in(failure.slot)?.part == failure.part
  })

  kept = tx.keeps_rule("a withdrawn failure's part is back in the slot that it left", holds)
  proved require kept
}

fn sign_offs_are_for_the_fitted_parts(before: State, after: State, edit tx: Tx) {
  holds = after.assemblies.all_changes(before.assemblies, (key, was, now) => {
    it = now else return true
    if not it.is_signed_off { return true }
    (was is none or was?.picks == it.picks)
      and after.chairs.get(key) is some(chair)
      and Build.of(chair, it.picks) is not none
  })

  kept = tx.keeps_rule("a sign-off is for sound parts that were already there", holds)
  proved require kept
}

// ## Permissions and limits

fn only_the_head_mechanic_decides(before: State, after: State, edit tx: Tx) {
  // A new table won't compile until it's listed here.
  State {
    shipments: _,
    chairs,
    spares,
    needs,
    choices,
    fates,
    homes,
    orders,
    assemblies,
    failures,
  } = after

  // A volunteer can add shipments, chairs and spares, correct an inspection, stop a repair, and
  // report a failure.
  is_volunteers_work = chairs.all_changes(before.chairs, (_, _, chair) => chair is not none)
    and spares.all_old_rows(before.spares, _ => false)
    and needs.all_changes(before.needs, (_, _, _) => false)
    and choices.all_changes(before.choices, (_, _, _) => false)
    and fates.all_changes(before.fates, (_, _, fate) => fate == :stopped)
    and homes.all_changes(before.homes, (_, _, _) => false)
    and orders.all_changes(before.orders, (_, _, _) => false)
    and assemblies.all_changes(before.assemblies, (_, _, now) => now?.is_signed_off == false)
    and failures.all_old_rows(before.failures, _ => false)
  holds = is_volunteers_work or tx.role >= mechanic_role
  kept = tx.keeps_rule("only the head mechanic decides", holds)
  proved require kept
}

// A request may go over these limits, and then gets 409 and the message.
fn sizes_stay_within_limits(before: State, after: State, edit tx: Tx) {
  State { shipments, chairs, spares, choices, .. } = after
  tx.guard_rule(
    "a shipment has at most 1,000 chairs",
    chairs.all_changes(before.chairs, ((code, _), _, _) => chairs.count_under(code) <= 1_000),
    message: "A shipment can have at most 1,000 chairs.",
  )

  tx.guard_rule(
    "there are at most 1,000 shipments",
    shipments.size() <= 1_000,
    message: "There are too many shipments.",
  )

  tx.guard_rule(
    "the shelf has at most 50,000 spares",
    spares.size() <= 50_000,
    message: "The shelf can have at most 50,000 spares.",
  )

  tx.guard_rule(
    "a shipment has at most 2,000 choices",
    choices.all_changes(before.choices, ((code, _), _, _) => choices.count_under(code) <= 2_000),
    message: "A shipment can have at most 2,000 choices.",
  )
}
