// What a commit does to the stored data.
part of state

// Carries out a plan that was made from this shipment's input as it is now, and returns its
// order's number. A plan for any other input panics if it names what isn't there.
pub fn State.commit(edit self, shipment: Str, approved: Approval, now: Moment) -> Int {
  // No route can commit sheets that go against one of the shipment's pins or rejections.
  proved require every id: Text {
    if @choices.row((shipment, id)) is some(choice) { choice.is_followed_on(approved.sheets) }
  }

  // The order is a new one, and has the sheets that were approved.
  claim (old @orders).row((shipment, result)) is none
  claim @orders.row((shipment, result)) is some(order)
    and order.committed == now
    and order.sheets == approved.sheets
  claim @orders.differs_only_at(old @orders, (shipment, result))

  claim are_fates_after(approved.plan, shipment, old @fates, @fates)
  claim are_chairs_of(approved.plan, shipment, @chairs)
  claim are_homes_after(approved.plan, shipment, old @homes, @homes)
  claim is_shelf_after(approved.plan, old @spares, @spares)
  claim are_needs_after(approved.plan.builds, old @needs, @needs)
  claim are_choices_after(shipment, old @choices, @choices)

  // The shelf changes as the order says.
  claim every part in approved.sheets.spares_used {
    (old @spares).row(part.label) == some(part) and @spares.row(part.label) is none
  }

  claim every part in approved.sheets.spares_added { @spares.row(part.label) == some(part) }

  // It puts no part both in a chair and on the shelf.
  claim every label: Text {
    if @spares.row(label) is not none and @homes.row(label) is not none {
      @spares.row(label) == (old @spares).row(label)
        and @homes.row(label) == (old @homes).row(label)
    }
  }

  claim if (old self).is_labeled() { @is_labeled() }
  claim if (old self).agrees_with_orders() { @agrees_with_orders() }

  @record_fates(shipment, approved.plan)
  @take_spares(approved.sheets.spares_used)
  @record_homes(shipment, approved.plan)
  @shelve(approved.sheets.spares_added)
  @lower_needs(approved.plan)
  @remove_pins(shipment)

  number = @orders.count_under(shipment) + 1
  @orders.insert((shipment, number), Order { committed: now, sheets: approved.sheets })
  prove if (old self).is_labeled() { @is_labeled() } by {
    a_commit_keeps_labels(approved.plan, shipment, old self, self)
  }

  number
}

// The State's tables, for the claims to name.
type Chairs = store.Table<(Text, Text), Chair>
type Shelf = store.Table<Text, Part>
type Needs = store.Table<Millimeters, ChairCount>
type Choices = store.Table<(Text, Text), Choice, store.InMemory, ChoiceIndexes>
type Fates = store.Table<(Text, Text), Fate>
type Homes = store.Table<Text, Home>

// Each of the plan's chairs was waiting, and now has the fate that the plan gives it. No other
// chair's fate changes.
spec fn are_fates_after(plan: Plan, shipment: Str, before: Fates, after: Fates) -> Bool {
  every key: (Text, Text) {
    if key.0 == shipment and any build in plan.builds { build.chair.tag == key.1 } {
      before.row(key) is none and after.row(key) is some(:repaired)
    } else if key.0 == shipment and any chair in plan.strips { chair.tag == key.1 } {
      before.row(key) is none and after.row(key) is some(:stripped)
    } else {
      after.row(key) == before.row(key)
    }
  }
}

// The plan's chairs are just as they're recorded.
spec fn are_chairs_of(plan: Plan, shipment: Str, chairs: Chairs) -> Bool {
  every build in plan.builds { chairs.row((shipment, build.chair.tag)) == some(build.chair) }
    and every chair in plan.strips { chairs.row((shipment, chair.tag)) == some(chair) }
}

// Every part that's used is recorded as being in its chair, and wasn't in any chair before.
spec fn are_homes_after(plan: Plan, shipment: Str, before: Homes, after: Homes) -> Bool {
  every build in plan.builds { has_new_homes(build, shipment, before, after) }
    and every label: Text { plan.uses(label) or after.row(label) == before.row(label) }
}

spec fn has_new_homes(build: Build, shipment: Str, before: Homes, after: Homes) -> Bool {
  every pick in build.picks {
    before.row(pick.part.label) is none
      and after.row(pick.part.label) is some(home)
      and home.shipment == shipment
      and home.chair == build.chair.tag
  }
}

// The spares that the plan uses were on the shelf and are gone, and the parts that it leaves over
// weren't and now are. Nothing else on the shelf changes.
spec fn is_shelf_after(plan: Plan, before: Shelf, after: Shelf) -> Bool {
  every part: Part {
    (if plan.takes_from_shelf(part) {
      before.row(part.label) == some(part) and after.row(part.label) is none
    })
      and (if plan.leaves_over(part) {
        before.row(part.label) is none and after.row(part.label) == some(part)
      })
  }
    and every label: Text {
      after.row(label) == before.row(label)
        or (before.row(label) is some(used) and used.label == label and plan.takes_from_shelf(used))
        or (after.row(label) is some(added) and added.label == label and plan.leaves_over(added))
    }
}

fn State.record_fates(edit self, shipment: Str, plan: Plan) {
  claim are_fates_after(plan, shipment, old @fates, @fates)
  claim are_chairs_of(plan, shipment, @chairs)

  for build in plan.builds { @record_fate(shipment, build.chair, :repaired) }
  for chair in plan.strips { @record_fate(shipment, chair, :stripped) }
}

fn State.record_fate(edit self, shipment: Str, chair: Chair, fate: Fate) {
  if @waiting_chair(shipment, chair.tag) != chair { panic("the plan is wrong about a chair") }
  @fates.insert((shipment, chair.tag), fate)
}

fn State.record_homes(edit self, shipment: Str, plan: Plan) {
  claim are_homes_after(plan, shipment, old @homes, @homes)
  claim every build in plan.builds {
    every pick in build.picks { @spares.row(pick.part.label) is none }
  }

  for build in plan.builds { @record_build(shipment, build) }
}

fn State.record_build(edit self, shipment: Str, build: Build) {
  claim has_new_homes(build, shipment, old @homes, @homes)
  claim every pick in build.picks { @spares.row(pick.part.label) is none }
  claim every label: Text {
    @homes.row(label) == (old @homes).row(label)
      or any pick in build.picks { pick.part.label == label }
  }

  for pick in build.picks {
    if @spares.has(pick.part.label) { panic("a part that's in a chair is still on the shelf") }
    @homes.insert(pick.part.label, Home { shipment, chair: build.chair.tag })
  }
}

fn State.take_spares(edit self, used: [Part]) {
  claim every part in used {
    (old @spares).row(part.label) == some(part) and @spares.row(part.label) is none
  }

  claim every label: Text {
    @spares.row(label) == (old @spares).row(label) or any part in used { part.label == label }
  }

  for part in used {
    if @spares.get(part.label) != part { panic("the plan is wrong about the shelf") }
    @spares.remove(part.label)
  }
}

fn State.shelve(edit self, added: [Part]) {
  claim every part in added {
    (old @spares).row(part.label) is none
      and @spares.row(part.label) == some(part)
      and @homes.row(part.label) is none
  }

  claim every label: Text {
    @spares.row(label) == (old @spares).row(label) or any part in added { part.label == label }
  }

  for part in added {
    if @homes.has(part.label) { panic("a part that's left over is in a chair") }
    @spares.insert(part.label, part)
  }
}

// Each repair lowers the need for its width by one, until there's none.
spec fn are_needs_after(builds: [Build], before: Needs, after: Needs) -> Bool {
  every width: Millimeters {
    repaired = builds.count(build => build.chair.width == width)
    wanted(after, width) == max(wanted(before, width) - repaired, 0)
  }
}

spec fn wanted(needs: Needs, width: Millimeters) -> Int {
  if needs.row(width) is some(chairs) { chairs } else { 0 }
}

fn State.lower_needs(edit self, plan: Plan) {
  claim are_needs_after(plan.builds, old @needs, @needs)

  for build in plan.builds {
    width = build.chair.width
    chairs = @needs.get(width) else continue
    if chairs > 1 { @needs.put(width, chairs - 1) } else { @needs.remove(width) }
  }
}

// The pins have been carried out. The rejections still apply to later plans.
spec fn are_choices_after(shipment: Str, before: Choices, after: Choices) -> Bool {
  every key: (Text, Text) {
    if key.0 != shipment
        or before.row(key) is some(:reject_repair(_) | :reject_strip(_) | :reject_part(_)) {
      after.row(key) == before.row(key)
    } else {
      after.row(key) is none
    }
  }
}

fn State.remove_pins(edit self, shipment: Str) {
  claim are_choices_after(shipment, old @choices, @choices)

  rows = @choices.all().under(shipment).to_list()
  prove every row in rows { row.0.0 == shipment }
  prove every key: (Text, Text) {
    if key.0 == shipment and @choices.row(key) is not none {
      any row in rows { row.0 == key }
    }
  }

  for done, (key, choice) in rows {
    invariant every i in 0..done {
      if rows[i].1.is_pin() { @choices.row(rows[i].0) is none }
    }

    if choice.is_pin() { @choices.remove(key) }
  }
}
