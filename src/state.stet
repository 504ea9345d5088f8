// The stored data. rules.stet has the rules that every change to it has to pass. There's one
// workshop, and everyone who is signed in may see all of it.
part bench_actions, bench_proofs, committing, history, labels, rules

import server/saved_state { Tx }
import server/store
import ./approval { Approval }
import ./assembly { Assembly, Status }
import ./choices { Choice }
import ./measure { Millimeters }
import ./parts { Chair, Part, Slot }
import ./plan { Build, Pick, Plan }
import ./planner { PlanInput }
import ./sheets { BuildSheet, Sheets }

// The head mechanic's role. Volunteers have role 0.
pub const mechanic_role = 1

pub type Description = Text where it.char_count() <= 200

pub type ChairCount = Int where 1 <= it <= 1_000_000

pub data Shipment { description: Description, opened: Moment }

// A repair is `stopped` if its frame is found unsafe after the commit.
pub type Fate = repaired | stripped | stopped

// The chair that a part went into.
pub data Home { shipment: Text, chair: Text }

// A part that failed at the bench, and where it was.
pub data Failure { home: Home, slot: Slot, part: Part }

// Finds a build's failures, by its shipment and tag.
pub data FailureIndexes { build: store.Index<(Text, Text)> }

pub FailureIndexes is store.Indexes<Text, Failure> {
  fn add_keys(edit self, _label: Text, failure: Failure) {
    @build.add((failure.home.shipment, failure.home.chair))
  }
}

pub data Order { committed: Moment, sheets: Sheets }

// Finds the choices that reject a part, by its label.
pub data ChoiceIndexes { rejected_part: store.Index<Text> }

pub ChoiceIndexes is store.Indexes<(Text, Text), Choice> {
  fn add_keys(edit self, _key: (Text, Text), choice: Choice) {
    if choice is :reject_part(it) { @rejected_part.add(it.part) }
  }
}

pub type State {
  pub shipments: store.Table<Text, Shipment> = store.Table(),       // by code
  pub chairs: store.Table<(Text, Text), Chair> = store.Table(),     // by shipment and tag
  pub spares: store.Table<Text, Part> = store.Table(),              // by label
  pub needs: store.Table<Millimeters, ChairCount> = store.Table(),  // chairs still wanted, by width

  // by shipment and id
  pub choices: store.Table<(Text, Text), Choice, store.InMemory, ChoiceIndexes> = store.Table(),

  // Only a commit adds to these, or a replacement to `homes`. A chair that has no fate yet is
  // waiting for a plan.
  pub readonly fates: store.Table<(Text, Text), Fate> = store.Table(),   // by shipment and tag
  pub readonly homes: store.Table<Text, Home> = store.Table(),           // by the part's label
  pub readonly orders: store.Table<(Text, Int), Order> = store.Table(),  // by shipment and number

  // by shipment and tag. A build that has no row here is as it was committed.
  pub readonly assemblies: store.Table<(Text, Text), Assembly> = store.Table(),

  // by the part's label
  pub readonly failures: store.Table<Text, Failure, store.InMemory, FailureIndexes> = store.Table(),
}

pub State is store.Tables

pub const database = saved_state.Database<State>.new()

pub State is saved_state.Stored {
  keeps_members = true

  // The numbers are those of the rules in NOTES.md. Rules 1 to 4 are also checked of each plan, in
  // plan.stet. Rule 11 is claimed of `withdraw_failure`, 12 is in stray_quotes.stet, and 13 is in
  // donors.stet.
  fn rules(before: State, after: State, edit tx: Tx) {
    // Unsafe frames
    unsafe_frames_stay_unsafe(before, after, edit tx)      // 4
    only_safe_frames_are_repaired(before, after, edit tx)  // 4
    only_unsafe_frames_are_stopped(before, after, edit tx)

    // Commits and the shelf
    commits_are_final(before, after, edit tx)              // 1 and 2
    used_parts_are_off_the_shelf(before, after, edit tx)   // 1 and 6
    the_shelf_follows_new_orders(before, after, edit tx)   // 6
    rejected_parts_go_in_no_chair(before, after, edit tx)  // 8

    // The bench
    only_unstopped_repairs_are_worked_on(before, after, edit tx)  // 4
    builds_have_only_their_own_parts(before, after, edit tx)      // 1 and 10
    failed_parts_leave_their_builds(before, after, edit tx)       // 10
    withdrawn_failures_go_back(before, after, edit tx)            // 10
    sign_offs_are_for_the_fitted_parts(before, after, edit tx)    // 9

    only_the_head_mechanic_decides(before, after, edit tx)  // 5, 9 and 10
    sizes_stay_within_limits(before, after, edit tx)

    // These are about every row, so they're only proved, and never run.
    if not tx.skips_proof {
      proved require if before.is_labeled() { after.is_labeled() }                  // 7
      proved require if before.agrees_with_orders() { after.agrees_with_orders() }  // 1, 2 and 4
      proved require if before.is_valid() { after.agrees_with_bench() }             // 1, 9 and 10
    }
  }
}

pub fn State.waiting_chair(self, shipment: Str, tag: Str) -> Chair? {
  if @fates.has((shipment, tag)) { none } else { @chairs.get((shipment, tag)) }
}

pub fn State.is_unsafe(self, shipment: Str, tag: Str) -> Bool {
  @chairs.get((shipment, tag))?.frame == :unsafe
}

// Records a frame as unsafe, whatever has become of its chair, and returns the chair as it now is.
// A stopped repair's parts may be anywhere in the workshop by now, so they stay recorded as used.
pub fn State.mark_unsafe(edit self, key: (Text, Text)) -> Chair? {
  claim result == @chairs.row(key)
  claim if (old @chairs).row(key) is some(was) {
    result == Chair { ..was, frame: :unsafe }
  } else {
    result is none
  }

  claim if result is not none and (old @fates).row(key) is some(:repaired) {
    @fates.row(key) is some(:stopped)
  } else {
    @fates.row(key) == (old @fates).row(key)
  }

  // No other chair changes, and nor do the shelf, the needs or the orders.
  claim @chairs.differs_only_at(old @chairs, key) and @fates.differs_only_at(old @fates, key)
  claim identical(self, State { ..old self, chairs: @chairs, fates: @fates })

  var chair = try @chairs.get(key)
  chair.frame = :unsafe
  @chairs.put(key, chair)
  if @fates.get(key) == :repaired { @fates.put(key, :stopped) }
  chair
}

// Returns whether any shipment rejects the part that has this label.
pub fn State.is_rejected(self, label: Str) -> Bool {
  claim result == has_rejection(@choices, label)

  @choices.count_by(it => it.rejected_part, label) > 0
}

// The sorted codes of the shipments that reject it.
pub fn State.rejected_in(self, label: Str) -> List<Text> {
  @choices.all_with_key(it => it.rejected_part, label).keys().map(((shipment, _)) => shipment)
}

spec fn has_rejection(choices: Choices, label: Str) -> Bool {
  any key: (Text, Text) {
    choices.row(key) is some(:reject_part(it)) and it.part == label
  }
}

pub fn State.plan_input(self, shipment: Str) -> PlanInput {
  // A plan is offered every spare but those that some shipment rejects. A part that's still on a
  // chair can only be rejected in its own shipment, whose choices the plan follows.
  claim every spare in result.spares { not has_rejection(@choices, spare.label) }
  claim every label: Text {
    if @spares.row(label) is some(spare) and not has_rejection(@choices, spare.label) {
      result.spares.has(spare)
    }
  }

  claim every id: Text {
    if @choices.row((shipment, id)) is some(choice) { result.choices.has(choice) }
  }

  PlanInput {
    chairs: @chairs.all()
      .under(shipment)
      .values()
      .filter(chair => not @fates.has((shipment, chair.tag))),
    spares: @spares.all().values().filter(spare => not @is_rejected(spare.label)),
    needs: Map.of(@needs.all().to_list(), ((width, chairs)) => (width, Int(chairs))),
    choices: @choices.all().under(shipment).values(),
  }
}
