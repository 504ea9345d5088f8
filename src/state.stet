// The stored data, and the rules that every change to it has to pass. There's one workshop, and
// everyone who is signed in may see all of it.
import server/saved_state { Tx }
import server/store
import ./choices { Choice }
import ./measure { Millimeters }
import ./parts { Chair, Part }
import ./plan { Build, Plan }
import ./planner { Workbench }
import ./sheets { Sheets }

// The head mechanic's role. Volunteers have role 0.
pub const mechanic_role = 1

pub type Description = Text where it.char_count() <= 200

pub type ChairCount = Int where 1 <= it <= 1_000_000

pub data Shipment { description: Description, opened: Moment }

pub type Fate = repaired | stripped

// The chair that a part went into.
pub data Home { shipment: Text, chair: Text }

pub data Order { committed: Moment, sheets: Sheets }

pub type State {
  pub shipments: store.Table<Text, Shipment> = store.Table(),       // by code
  pub chairs: store.Table<(Text, Text), Chair> = store.Table(),     // by shipment and tag
  pub spares: store.Table<Text, Part> = store.Table(),              // by label
  pub needs: store.Table<Millimeters, ChairCount> = store.Table(),  // chairs still wanted, by width
  pub choices: store.Table<(Text, Text), Choice> = store.Table(),   // by shipment and id

  // Only a commit adds to these. A chair that has no fate yet is waiting for a plan.
  pub readonly fates: store.Table<(Text, Text), Fate> = store.Table(),   // by shipment and tag
  pub readonly homes: store.Table<Text, Home> = store.Table(),           // by the part's label
  pub readonly orders: store.Table<(Text, Int), Order> = store.Table(),  // by shipment and number
}

pub State is store.Tables

pub const database = saved_state.Database<State>.new()

pub State is saved_state.Stored {
  keeps_members = true

  fn rules(before: State, after: State, edit tx: Tx) {
    // A new table won't compile until it's listed here.
    State { shipments, chairs, spares, needs, choices, fates, homes, orders } = after

    stays_unsafe = chairs.all_changes(before.chairs, (_, old_chair, new_chair) => {
      old_chair?.frame != :unsafe or new_chair?.frame == :unsafe
    })

    kept_stays_unsafe = tx.keeps_rule("a frame that's marked unsafe stays so", stays_unsafe)
    proved require kept_stays_unsafe

    is_safe = fates.all_changes(before.fates, (key, _, fate) => {
      fate != :repaired or chairs.get(key)?.frame == :safe
    })

    kept_is_safe = tx.keeps_rule("only a safe frame is repaired", is_safe)
    proved require kept_is_safe

    // So a part has one home, and a chair that was repaired isn't stripped or found unsafe later.
    is_final = homes.all_old_rows(before.homes, _ => false)
      and fates.all_old_rows(before.fates, _ => false)
      and orders.all_old_rows(before.orders, _ => false)
      and chairs.all_changes(before.chairs, (key, _, _) => not before.fates.has(key))
    kept_is_final = tx.keeps_rule("what's committed is final", is_final)
    proved require kept_is_final

    is_in_one_place = spares.all_changes(before.spares, (label, _, spare) => {
      spare is none or not homes.has(label)
    }) and homes.all_changes(before.homes, (label, _, _) => not spares.has(label))

    kept_one_place = tx.keeps_rule("a part that's in a chair isn't on the shelf", is_in_one_place)
    proved require kept_one_place

    // A volunteer can add shipments, chairs and spares, and correct an inspection.
    only_records = chairs.all_changes(before.chairs, (_, _, chair) => chair is not none)
      and spares.all_old_rows(before.spares, _ => false)
      and needs.all_changes(before.needs, (_, _, _) => false)
      and choices.all_changes(before.choices, (_, _, _) => false)
      and fates.all_changes(before.fates, (_, _, _) => false)
    tx.guard_rule("only the head mechanic decides", only_records or tx.role >= mechanic_role)

    // A request may go over these limits, and then gets 409 and the message.
    tx.guard_rule(
      "a shipment has at most 1,000 chairs",
      chairs.all_changes(before.chairs, ((code, _), _, _) => chairs.count_under(code) <= 1_000),
      message: "A shipment can have at most 1,000 chairs.",
    )

    tx.guard_rule(
      "there are at most 1,000 shipments",
      shipments.size() <= 1_000,
      message: "There are too many shipments.",
    )

    tx.guard_rule(
      "the shelf has at most 50,000 spares",
      spares.size() <= 50_000,
      message: "The shelf can have at most 50,000 spares.",
    )

    tx.guard_rule(
      "a shipment has at most 2,000 choices",
      choices.all_changes(before.choices, ((code, _), _, _) => choices.count_under(code) <= 2_000),
      message: "A shipment can have at most 2,000 choices.",
    )
  }
}

pub fn State.waiting_chair(self, shipment: Str, tag: Str) -> Chair? {
  if @fates.has((shipment, tag)) { none } else { @chairs.get((shipment, tag)) }
}

pub fn State.workbench(self, shipment: Str) -> Workbench {
  Workbench {
    chairs: @chairs.all()
      .under(shipment)
      .values()
      .filter(chair => not @fates.has((shipment, chair.tag))),
    spares: @spares.all().values(),
    needs: Map.of(@needs.all().to_list(), ((width, chairs)) => (width, Int(chairs))),
    choices: @choices.all().under(shipment).values(),
  }
}

// Carries out a plan that was made from this shipment's workbench as it is now, and returns its
// order's number. A plan for any other workbench panics if it names what isn't there.
pub fn State.commit(edit self, shipment: Str, plan: Plan, now: Moment) -> Int {
  // The order is a new one, and has this plan's sheets.
  claim (old @orders).row((shipment, result)) is none
  claim @orders.row((shipment, result)) is some(order)
    and order.committed == now
    and order.sheets == sheets.sheets_for(plan)
    and order.sheets.are_for(plan)
  claim @orders.differs_only_at(old @orders, (shipment, result))

  claim are_fates_after(plan, shipment, old @fates, @fates)
  claim are_chairs_of(plan, shipment, @chairs)
  claim are_homes_after(plan, shipment, old @homes, @homes)
  claim is_shelf_after(plan, old @spares, @spares)
  claim are_needs_after(plan.builds, old @needs, @needs)
  claim are_choices_after(shipment, old @choices, @choices)

  // It puts no part both in a chair and on the shelf.
  claim every label: Text {
    if @spares.row(label) is not none and @homes.row(label) is not none {
      @spares.row(label) == (old @spares).row(label)
        and @homes.row(label) == (old @homes).row(label)
    }
  }

  paperwork = sheets.sheets_for(plan)
  @finish_chairs(shipment, plan)
  @take_spares(paperwork.spares_used)
  @record_homes(shipment, plan)
  @shelve(paperwork.spares_added)
  @lower_needs(plan)
  @remove_pins(shipment)

  number = @orders.count_under(shipment) + 1
  @orders.insert((shipment, number), Order { committed: now, sheets: paperwork })
  number
}

// The State's tables, for the claims to name.
type Chairs = store.Table<(Text, Text), Chair>
type Shelf = store.Table<Text, Part>
type Needs = store.Table<Millimeters, ChairCount>
type Choices = store.Table<(Text, Text), Choice>
type Fates = store.Table<(Text, Text), Fate>
type Homes = store.Table<Text, Home>

// Each of the plan's chairs was waiting, and now has the fate that the plan gives it. No other
// chair's fate changes.
spec fn are_fates_after(plan: Plan, shipment: Str, before: Fates, after: Fates) -> Bool {
  every key: (Text, Text) {
    if key.0 == shipment and any build in plan.builds { build.chair.tag == key.1 } {
      before.row(key) is none and after.row(key) is some(:repaired)
    } else if key.0 == shipment and any chair in plan.strips { chair.tag == key.1 } {
      before.row(key) is none and after.row(key) is some(:stripped)
    } else {
      after.row(key) == before.row(key)
    }
  }
}

// The plan's chairs are just as they're recorded.
spec fn are_chairs_of(plan: Plan, shipment: Str, chairs: Chairs) -> Bool {
  every build in plan.builds { chairs.row((shipment, build.chair.tag)) == some(build.chair) }
    and every chair in plan.strips { chairs.row((shipment, chair.tag)) == some(chair) }
}

// Every part that's used is recorded as being in its chair, and wasn't in any chair before.
spec fn are_homes_after(plan: Plan, shipment: Str, before: Homes, after: Homes) -> Bool {
  every build in plan.builds { has_new_homes(build, shipment, before, after) }
    and every label: Text { plan.uses(label) or after.row(label) == before.row(label) }
}

spec fn has_new_homes(build: Build, shipment: Str, before: Homes, after: Homes) -> Bool {
  every pick in build.picks {
    before.row(pick.part.label) is none
      and after.row(pick.part.label) is some(home)
      and home.shipment == shipment
      and home.chair == build.chair.tag
  }
}

// The spares that the plan uses were on the shelf and are gone, and the parts that it leaves over
// weren't and now are. Nothing else on the shelf changes.
spec fn is_shelf_after(plan: Plan, before: Shelf, after: Shelf) -> Bool {
  every part: Part {
    (if plan.takes_from_shelf(part) {
      before.row(part.label) == some(part) and after.row(part.label) is none
    })
      and (if plan.leaves_over(part) {
        before.row(part.label) is none and after.row(part.label) == some(part)
      })
  }
    and every label: Text {
      after.row(label) == before.row(label)
        or (before.row(label) is some(used) and used.label == label and plan.takes_from_shelf(used))
        or (after.row(label) is some(added) and added.label == label and plan.leaves_over(added))
    }
}

fn State.finish_chairs(edit self, shipment: Str, plan: Plan) {
  claim are_fates_after(plan, shipment, old @fates, @fates)
  claim are_chairs_of(plan, shipment, @chairs)

  for build in plan.builds { @finish(shipment, build.chair, :repaired) }
  for chair in plan.strips { @finish(shipment, chair, :stripped) }
}

fn State.finish(edit self, shipment: Str, chair: Chair, fate: Fate) {
  if @waiting_chair(shipment, chair.tag) != chair { panic("the plan is wrong about a chair") }
  @fates.insert((shipment, chair.tag), fate)
}

fn State.record_homes(edit self, shipment: Str, plan: Plan) {
  claim are_homes_after(plan, shipment, old @homes, @homes)
  claim every build in plan.builds {
    every pick in build.picks { @spares.row(pick.part.label) is none }
  }

  for done, build in plan.builds {
    invariant every i in 0..done { has_new_homes(plan.builds[i], shipment, old @homes, @homes) }
    invariant every label: Text {
      @homes.row(label) == (old @homes).row(label)
        or ((old @homes).row(label) is none and plan.uses(label))
    }

    @record_build(shipment, build)
  }
}

fn State.record_build(edit self, shipment: Str, build: Build) {
  claim has_new_homes(build, shipment, old @homes, @homes)
  claim every pick in build.picks { @spares.row(pick.part.label) is none }
  claim every label: Text {
    @homes.row(label) == (old @homes).row(label)
      or any pick in build.picks { pick.part.label == label }
  }

  for pick in build.picks {
    if @spares.has(pick.part.label) { panic("a part that's in a chair is still on the shelf") }
    @homes.insert(pick.part.label, Home { shipment, chair: build.chair.tag })
  }
}

fn State.take_spares(edit self, used: [Part]) {
  claim every part in used {
    (old @spares).row(part.label) == some(part) and @spares.row(part.label) is none
  }

  claim every label: Text {
    @spares.row(label) == (old @spares).row(label) or any part in used { part.label == label }
  }

  for part in used {
    if @spares.get(part.label) != part { panic("the plan is wrong about the shelf") }
    @spares.remove(part.label)
  }
}

fn State.shelve(edit self, added: [Part]) {
  claim every part in added {
    (old @spares).row(part.label) is none
      and @spares.row(part.label) == some(part)
      and @homes.row(part.label) is none
  }

  claim every label: Text {
    @spares.row(label) == (old @spares).row(label) or any part in added { part.label == label }
  }

  for part in added {
    if @homes.has(part.label) { panic("a part that's left over is in a chair") }
    @spares.insert(part.label, part)
  }
}

// Each repair lowers the need for its width by one, until there's none.
spec fn are_needs_after(builds: [Build], before: Needs, after: Needs) -> Bool {
  every width: Millimeters {
    repaired = builds.count(build => build.chair.width == width)
    wanted(after, width) == max(wanted(before, width) - repaired, 0)
  }
}

spec fn wanted(needs: Needs, width: Millimeters) -> Int {
  if needs.row(width) is some(chairs) { chairs } else { 0 }
}

fn State.lower_needs(edit self, plan: Plan) {
  claim are_needs_after(plan.builds, old @needs, @needs)

  for done, build in plan.builds {
    invariant are_needs_after(plan.builds[..done], old @needs, @needs)

    width = build.chair.width
    chairs = @needs.get(width) else continue
    if chairs > 1 { @needs.put(width, chairs - 1) } else { @needs.remove(width) }
  }
}

// The pins have been carried out. The rejections still apply to the chairs that wait.
spec fn are_choices_after(shipment: Str, before: Choices, after: Choices) -> Bool {
  every key: (Text, Text) {
    if key.0 != shipment
        or before.row(key) is some(:reject_repair(_) | :reject_strip(_) | :reject_part(_)) {
      after.row(key) == before.row(key)
    } else {
      after.row(key) is none
    }
  }
}

fn State.remove_pins(edit self, shipment: Str) {
  claim are_choices_after(shipment, old @choices, @choices)

  rows = @choices.all().under(shipment).to_list()
  prove every row in rows { row.0.0 == shipment }
  prove every row in rows { @choices.row(row.0) == some(row.1) }
  prove every key: (Text, Text) {
    if key.0 == shipment and @choices.row(key) is not none {
      any row in rows { row.0 == key }
    }
  }

  for done, (key, choice) in rows {
    invariant every i in 0..done {
      if rows[i].1.is_pin() { @choices.row(rows[i].0) is none }
    }

    invariant every other: (Text, Text) {
      @choices.row(other) == (old @choices).row(other)
        or (@choices.row(other) is none
          and other.0 == shipment
          and (old @choices).row(other) is some(pin)
          and pin.is_pin())
    }

    if choice.is_pin() { @choices.remove(key) }
  }
}
