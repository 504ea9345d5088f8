// The stored data, and the rules that every change to it has to pass. There's one workshop, and
// everyone who is signed in may see all of it.
part bench_actions, bench_proofs, committing, history, labels

import server/saved_state { Tx }
import server/store
import ./approval { Approval }
import ./assembly { Assembly, Status }
import ./choices { Choice }
import ./measure { Millimeters }
import ./parts { Chair, Part, Slot }
import ./plan { Build, Pick, Plan }
import ./planner { PlanInput }
import ./sheets { BuildSheet, Sheets }

// The head mechanic's role. Volunteers have role 0.
pub const mechanic_role = 1

pub type Description = Text where it.char_count() <= 200

pub type ChairCount = Int where 1 <= it <= 1_000_000

pub data Shipment { description: Description, opened: Moment }

// A repair is `stopped` if its frame is found unsafe after the commit.
pub type Fate = repaired | stripped | stopped

// The chair that a part went into.
pub data Home { shipment: Text, chair: Text }

// A part that failed at the bench, and where it was.
pub data Failure { home: Home, slot: Slot, part: Part }

// Finds a build's failures, by its shipment and tag.
pub data FailureIndexes { build: store.Index<(Text, Text)> }

pub FailureIndexes is store.Indexes<Text, Failure> {
  fn add_keys(edit self, _label: Text, failure: Failure) {
    @build.add((failure.home.shipment, failure.home.chair))
  }
}

pub data Order { committed: Moment, sheets: Sheets }

// Finds the choices that reject a part, by its label.
pub data ChoiceIndexes { rejected_part: store.Index<Text> }

pub ChoiceIndexes is store.Indexes<(Text, Text), Choice> {
  fn add_keys(edit self, _key: (Text, Text), choice: Choice) {
    if choice is :reject_part(it) { @rejected_part.add(it.part) }
  }
}

pub type State {
  pub shipments: store.Table<Text, Shipment> = store.Table(),       // by code
  pub chairs: store.Table<(Text, Text), Chair> = store.Table(),     // by shipment and tag
  pub spares: store.Table<Text, Part> = store.Table(),              // by label
  pub needs: store.Table<Millimeters, ChairCount> = store.Table(),  // chairs still wanted, by width

  // by shipment and id
  pub choices: store.Table<(Text, Text), Choice, store.InMemory, ChoiceIndexes> = store.Table(),

  // Only a commit adds to these, or a replacement to `homes`. A chair that has no fate yet is
  // waiting for a plan.
  pub readonly fates: store.Table<(Text, Text), Fate> = store.Table(),   // by shipment and tag
  pub readonly homes: store.Table<Text, Home> = store.Table(),           // by the part's label
  pub readonly orders: store.Table<(Text, Int), Order> = store.Table(),  // by shipment and number

  // by shipment and tag. A build that has no row here is as it was committed.
  pub readonly assemblies: store.Table<(Text, Text), Assembly> = store.Table(),

  // by the part's label
  pub readonly failures: store.Table<Text, Failure, store.InMemory, FailureIndexes> = store.Table(),
}

pub State is store.Tables

pub const database = saved_state.Database<State>.new()

pub State is saved_state.Stored {
  keeps_members = true

  fn rules(before: State, after: State, edit tx: Tx) {
    // A new table won't compile until it's listed here.
    State {
      shipments,
      chairs,
      spares,
      needs,
      choices,
      fates,
      homes,
      orders,
      assemblies,
      failures,
    } = after

    stays_unsafe = chairs.all_changes(before.chairs, (_, old_chair, new_chair) => {
      old_chair?.frame != :unsafe or new_chair?.frame == :unsafe
    })

    kept_stays_unsafe = tx.keeps_rule("a frame that's marked unsafe stays so", stays_unsafe)
    proved require kept_stays_unsafe

    is_safe = fates.all_changes(before.fates, (key, _, fate) => {
      fate != :repaired or chairs.get(key)?.frame == :safe
    })
      and chairs.all_changes(before.chairs, (key, _, chair) => {
        fates.get(key) != :repaired or chair?.frame == :safe
      })

    kept_is_safe = tx.keeps_rule("only a safe frame is repaired", is_safe)
    proved require kept_is_safe

    has_cause = fates.all_changes(before.fates, (key, old_fate, fate) => {
      fate != :stopped or (old_fate == :repaired and chairs.get(key)?.frame == :unsafe)
    })

    kept_has_cause = tx.keeps_rule("only the repair of an unsafe frame is stopped", has_cause)
    proved require kept_has_cause

    // So a part has one home, and a chair that was repaired isn't stripped later. The one change
    // that's allowed is that a frame is found unsafe, which stops its repair.
    is_final = homes.all_old_rows(before.homes, _ => false)
      and fates.all_changes(
        before.fates,
        (_, old_fate, fate) => old_fate is none or fate == :stopped,
      )
      and orders.all_old_rows(before.orders, _ => false)
      and chairs.all_changes(before.chairs, (key, old_chair, chair) => {
        not before.fates.has(key)
          or (old_chair is some(was) and chair == Chair { ..was, frame: :unsafe })
      })

    kept_is_final = tx.keeps_rule("what's committed is final", is_final)
    proved require kept_is_final

    is_in_one_place = spares.all_changes(before.spares, (label, _, spare) => {
      spare is none or not homes.has(label)
    }) and homes.all_changes(before.homes, (label, _, _) => not spares.has(label))

    kept_one_place = tx.keeps_rule("a part that's in a chair isn't on the shelf", is_in_one_place)
    proved require kept_one_place

    follows_orders = orders.all_changes(before.orders, (_, _, order) => {
      paperwork = (order else return true).sheets
      paperwork.spares_used.all(part => before.spares.get(part.label) == part)
        and paperwork.spares_used.all(part => not spares.has(part.label))
        and paperwork.spares_added.all(part => spares.get(part.label) == part)
    })

    kept_follows_orders = tx.keeps_rule("the shelf changes as a new order says", follows_orders)
    proved require kept_follows_orders

    is_under_way = assemblies.all_changes(before.assemblies, (key, _, now) => {
      now is not none and fates.get(key) == :repaired
    })

    kept_under_way = tx.keeps_rule("only a repair that isn't stopped is worked on", is_under_way)
    proved require kept_under_way

    is_sound = assemblies.all_changes(before.assemblies, (key, was, now) => {
      it = now else return true
      if not it.is_signed_off { return true }
      (was is none or was?.picks == it.picks)
        and chairs.get(key) is some(chair)
        and Build.of(chair, it.picks) is not none
    })

    kept_is_sound = tx.keeps_rule("a sign-off is for sound parts that were already there", is_sound)
    proved require kept_is_sound

    // A volunteer can add shipments, chairs and spares, correct an inspection, stop a repair, and
    // report a failure.
    only_records = chairs.all_changes(before.chairs, (_, _, chair) => chair is not none)
      and spares.all_old_rows(before.spares, _ => false)
      and needs.all_changes(before.needs, (_, _, _) => false)
      and choices.all_changes(before.choices, (_, _, _) => false)
      and fates.all_changes(before.fates, (_, _, fate) => fate == :stopped)
      and homes.all_changes(before.homes, (_, _, _) => false)
      and orders.all_changes(before.orders, (_, _, _) => false)
      and assemblies.all_changes(before.assemblies, (_, _, now) => now?.is_signed_off == false)
      and failures.all_old_rows(before.failures, _ => false)
    is_permitted = only_records or tx.role >= mechanic_role
    kept_is_permitted = tx.keeps_rule("only the head mechanic decides", is_permitted)
    proved require kept_is_permitted

    tx.guard_rule(
      "a part that any shipment rejects goes in no chair",
      homes.all_changes(before.homes, (label, _, _) => not before.is_rejected(label)),
    )

    tx.guard_rule(
      "a build only has parts that are recorded as its own, and haven't failed",
      assemblies.all_changes(before.assemblies, (key, _, now) => {
        (now else return true).picks.all(pick => {
          homes.get(pick.part.label) == Home { shipment: key.0, chair: key.1 }
            and not failures.has(pick.part.label)
        })
      }),
    )

    tx.guard_rule(
      "a failed part leaves its build, and its failure isn't altered",
      failures.all_changes(before.failures, (label, old_failure, failure) => {
        home = (failure else return true).home
        old_failure is none
          and homes.get(label) == home
          and assemblies.get((home.shipment, home.chair)) is some(now)
          and not now.has(label)
      }),
    )

    is_back = failures.all_old_rows(before.failures, failure => {
      assemblies.get((failure.home.shipment, failure.home.chair)) is some(now)
        and now.pick_in(failure.slot)?.part == failure.part
    })

    kept_is_back =
      tx.keeps_rule("a withdrawn failure's part is back in the slot that it left", is_back)
    proved require kept_is_back

    // A request may go over these limits, and then gets 409 and the message.
    tx.guard_rule(
      "a shipment has at most 1,000 chairs",
      chairs.all_changes(before.chairs, ((code, _), _, _) => chairs.count_under(code) <= 1_000),
      message: "A shipment can have at most 1,000 chairs.",
    )

    tx.guard_rule(
      "there are at most 1,000 shipments",
      shipments.size() <= 1_000,
      message: "There are too many shipments.",
    )

    tx.guard_rule(
      "the shelf has at most 50,000 spares",
      spares.size() <= 50_000,
      message: "The shelf can have at most 50,000 spares.",
    )

    tx.guard_rule(
      "a shipment has at most 2,000 choices",
      choices.all_changes(before.choices, ((code, _), _, _) => choices.count_under(code) <= 2_000),
      message: "A shipment can have at most 2,000 choices.",
    )

    // These are about every row, so they're only proved, and never run.
    if not tx.skips_proof {
      proved require if before.is_labeled() { after.is_labeled() }
      proved require if before.agrees_with_orders() { after.agrees_with_orders() }
      proved require if before.is_valid() { after.agrees_with_bench() }
    }
  }
}

pub fn State.waiting_chair(self, shipment: Str, tag: Str) -> Chair? {
  if @fates.has((shipment, tag)) { none } else { @chairs.get((shipment, tag)) }
}

pub fn State.is_unsafe(self, shipment: Str, tag: Str) -> Bool {
  @chairs.get((shipment, tag))?.frame == :unsafe
}

// Records a frame as unsafe, whatever has become of its chair, and returns the chair as it now is.
// A stopped repair's parts may be anywhere in the workshop by now, so they stay recorded as used.
pub fn State.mark_unsafe(edit self, key: (Text, Text)) -> Chair? {
  claim result == @chairs.row(key)
  claim if (old @chairs).row(key) is some(was) {
    result == Chair { ..was, frame: :unsafe }
  } else {
    result is none
  }

  claim if result is not none and (old @fates).row(key) is some(:repaired) {
    @fates.row(key) is some(:stopped)
  } else {
    @fates.row(key) == (old @fates).row(key)
  }

  // No other chair changes, and nor do the shelf, the needs or the orders.
  claim @chairs.differs_only_at(old @chairs, key) and @fates.differs_only_at(old @fates, key)
  claim identical(self, State { ..old self, chairs: @chairs, fates: @fates })

  var chair = try @chairs.get(key)
  chair.frame = :unsafe
  @chairs.put(key, chair)
  if @fates.get(key) == :repaired { @fates.put(key, :stopped) }
  chair
}

// Returns whether any shipment rejects the part that has this label.
pub fn State.is_rejected(self, label: Str) -> Bool {
  claim result == has_rejection(@choices, label)

  @choices.count_by(it => it.rejected_part, label) > 0
}

// The sorted codes of the shipments that reject it.
pub fn State.rejected_in(self, label: Str) -> List<Text> {
  @choices.all_with_key(it => it.rejected_part, label).keys().map(((shipment, _)) => shipment)
}

spec fn has_rejection(choices: Choices, label: Str) -> Bool {
  any key: (Text, Text) {
    choices.row(key) is some(:reject_part(it)) and it.part == label
  }
}

pub fn State.plan_input(self, shipment: Str) -> PlanInput {
  // A plan is offered every spare but those that some shipment rejects. A part that's still on a
  // chair can only be rejected in its own shipment, whose choices the plan follows.
  claim every spare in result.spares { not has_rejection(@choices, spare.label) }
  claim every label: Text {
    if @spares.row(label) is some(spare) and not has_rejection(@choices, spare.label) {
      result.spares.has(spare)
    }
  }

  claim every id: Text {
    if @choices.row((shipment, id)) is some(choice) { result.choices.has(choice) }
  }

  PlanInput {
    chairs: @chairs.all()
      .under(shipment)
      .values()
      .filter(chair => not @fates.has((shipment, chair.tag))),
    spares: @spares.all().values().filter(spare => not @is_rejected(spare.label)),
    needs: Map.of(@needs.all().to_list(), ((width, chairs)) => (width, Int(chairs))),
    choices: @choices.all().under(shipment).values(),
  }
}
