// These tests break each rule in `State.rules` on purpose. The routes never do, so nothing else
// would notice if a rule were weakened or removed.
import random
import ./choices { OfChair, OfPart }
import ./inspection { ChairSheet }
import ./sample_rows { chairs_header, odd_rows }
import ./samples { chair, spare, unsafe }

fn State.commit_plan_for(edit self, input: PlanInput, shipment: Str = "JAN") {
  proposed = planner.propose(input).plan
  version = sheets.sheets_for(proposed).version()
  :approved(approved) = approval.judge(proposed, input, version) else panic("it's as seen")
  _ = @commit(shipment, approved, Moment.epoch())
}

pub fn empty_state() -> State { State {} }

// A State with the safe chair A, the unsafe chair U and the spare S1. Chair R has been repaired.
fn sample_state() -> State {
  var state = State {}
  state.chairs.put(("JAN", "A"), chair("A"))
  state.chairs.put(("JAN", "U"), unsafe(chair("U")))
  state.spares.put("S1", spare("S1", :seat))
  state.chairs.put(("JAN", "R"), chair("R"))
  state.commit_plan_for(PlanInput { chairs: [chair("R")] })
  state
}

// Returns whether the rules allow this edit of `before`.
fn is_allowed(
  role: Int = mechanic_role,
  before: State = sample_state(),
  make_edit: fn(edit State),
) -> Bool {
  var after = copy before, tx = saved_state.fake_tx("huda", Moment.epoch(), role)
  make_edit(edit after)
  saved_state.run_rules(before, after, edit tx)
  tx.broken_rule is none
}

test "a frame that's marked unsafe stays so" {
  expect is_allowed(state => state.chairs.put(("JAN", "A"), unsafe(chair("A"))))
  expect not is_allowed(state => state.chairs.put(("JAN", "U"), chair("U")))
  expect not is_allowed(state => state.chairs.remove(("JAN", "U")))
}

test "there are at most 1,000 shipments, of 1,000 chairs each" {
  (count, fits) = each((1_000, true), (1_001, false))
  shipment = Shipment { description: "", opened: Moment.epoch() }
  expect is_allowed(state => for i in 0..count { state.shipments.put("{i}", shipment) }) == fits
  expect is_allowed(state => for i in 0..count { state.chairs.put(("FEB", "{i}"), chair("")) })
    == fits
}

test "the shelf has at most 50,000 spares" {
  (count, fits) = each((49_999, true), (50_000, false))
  seat = spare("", :seat)
  expect is_allowed(state => for i in 0..count { state.spares.put("{i}", seat) }) == fits
}

const pin = Choice.pin_repair(OfChair { chair: "A" })

test "a shipment has at most 2,000 choices" {
  (count, fits) = each((2_000, true), (2_001, false))
  expect is_allowed(state => for i in 0..count { state.choices.put(("JAN", "{i}"), pin) }) == fits
}

fn empty_order() -> Order {
  nothing = planner.propose(PlanInput { chairs: [] }).plan
  Order { committed: Moment.epoch(), sheets: sheets.sheets_for(nothing) }
}

test "only the head mechanic decides" {
  role = each(0, mechanic_role)
  may = role == mechanic_role
  expect is_allowed(role, state => state.spares.put("S2", spare("S2", :seat)))
  expect is_allowed(role, state => state.chairs.put(("JAN", "A"), chair("A", [:seat])))
  expect is_allowed(role, state => state.chairs.remove(("JAN", "A"))) == may
  expect is_allowed(role, state => state.spares.remove("S1")) == may
  expect is_allowed(role, state => state.needs.put(457, 1)) == may
  expect is_allowed(role, state => state.choices.put(("JAN", "1"), pin)) == may
  expect is_allowed(role, state => state.fates.put(("JAN", "A"), :stripped)) == may
  expect is_allowed(role, state => state.homes.put("S2", home)) == may
  expect is_allowed(role, state => state.orders.put(("JAN", 2), empty_order())) == may
}

test "only a safe frame is repaired" {
  expect not is_allowed(state => state.chairs.put(("JAN", "R"), unsafe(chair("R"))))
  expect is_allowed(state => state.fates.put(("JAN", "A"), :repaired))
  expect not is_allowed(state => state.fates.put(("JAN", "U"), :repaired))
}

test "only the repair of an unsafe frame is stopped, and anyone may do that" {
  role = each(0, mechanic_role)
  expect is_allowed(role, state => _ = state.mark_unsafe(("JAN", "R")))
  expect not is_allowed(role, state => state.fates.put(("JAN", each("R", "U")), :stopped))
}

test "a stop changes nothing else that's committed, and is final" {
  expect not is_allowed(state => {
    state.chairs.put(("JAN", "R"), unsafe(chair("R", [:seat])))
    state.fates.put(("JAN", "R"), :stopped)
  })

  var stopped = sample_state()
  key: (Text, Text) = ("JAN", "R")
  _ = stopped.mark_unsafe(key)
  expect not is_allowed(before: stopped, state => state.fates.put(key, each(:repaired, :stripped)))
  expect not is_allowed(before: stopped, state => state.fates.remove(key))
}

const home = Home { shipment: "JAN", chair: "A" }

test "what's committed is final" {
  expect not is_allowed(state => state.fates.put(("JAN", "R"), :stripped))
  expect not is_allowed(state => state.homes.put("JAN.R.SEAT", home))
  expect not is_allowed(state => state.homes.remove("JAN.R.SEAT"))
  expect not is_allowed(state => state.orders.remove(("JAN", 1)))
  expect not is_allowed(state => state.chairs.put(("JAN", "R"), chair("R", [:seat])))
}

test "a part that's in a chair isn't on the shelf" {
  expect not is_allowed(state => state.spares.put("JAN.R.SEAT", spare("JAN.R.SEAT", :seat)))
  expect not is_allowed(state => state.homes.put("S1", home))
}

test "a part that any shipment rejects goes in no chair" {
  rejected = each("S2", "S3")
  var before = sample_state()
  before.choices.put((each("JAN", "FEB"), "1"), :reject_part(OfPart { part: rejected }))
  expect is_allowed(before: before, state => state.homes.put("S2", home)) == (rejected != "S2")
}

test "the shelf changes as a new order says" {
  used = spare(each("S1", "S9"), :seat)
  added = spare("S2", :seat)
  (removes, shelves) = (each(true, false), each(true, false))
  var order = empty_order()
  order.sheets.spares_used.push(used)
  order.sheets.spares_added.push(added)
  allowed = is_allowed(state => {
    state.orders.put(("JAN", 2), order)
    if removes { state.spares.remove(used.label) }
    if shelves { state.spares.put(added.label, added) }
  })

  expect allowed == (used.label == "S1" and removes and shelves)
}

const repaired: (Text, Text) = ("JAN", "R")

// The sample State, after R's seat has failed.
fn short_of_a_seat() -> State {
  var state = sample_state()
  state.report_failure(repaired, "JAN.R.SEAT") catch _ { panic("R has that part") }
  state
}

test "only a repair that isn't stopped is worked on" {
  emptied = Assembly { picks: [] }
  expect is_allowed(state => state.assemblies.put(repaired, emptied))
  expect not is_allowed(state => state.assemblies.put(("JAN", "A"), emptied))
  expect not is_allowed(before: short_of_a_seat(), state => state.assemblies.remove(repaired))

  var stopped = sample_state()
  _ = stopped.mark_unsafe(repaired)
  expect not is_allowed(before: stopped, state => state.assemblies.put(repaired, emptied))
}

test "a build only has parts that are recorded as its own, and haven't failed" {
  label = each("JAN.R.BACKREST", "JAN.R.SEAT", "S1", "S2")
  var before = short_of_a_seat()
  before.homes.put("S2", home)
  only_part = Assembly { picks: [Pick { slot: :seat, part: spare(label, :seat), source: :shelf }] }
  expect is_allowed(before: before, state => state.assemblies.put(repaired, only_part))
    == (label == "JAN.R.BACKREST")
}

test "a failed part leaves its build, and its failure isn't altered or just dropped" {
  expect is_allowed(0, state => state.report_failure(repaired, "JAN.R.SEAT") catch _ {
    panic("R has it")
  })

  before = short_of_a_seat()
  failure = before.failures.get("JAN.R.SEAT") else panic("it has failed")
  expect not is_allowed(state => state.failures.put("JAN.R.SEAT", failure))
  expect not is_allowed(
    before: before,
    state => state.failures.put(each("JAN.R.BACKREST", "S1"), failure),
  )
  expect not is_allowed(before: before, state => state.failures.remove("JAN.R.SEAT"))
  moved = Failure { ..failure, slot: :backrest }
  expect not is_allowed(before: before, state => state.failures.put("JAN.R.SEAT", moved))
}

test "only the head mechanic withdraws a failure, and its part goes back to the slot that it left" {
  role = each(0, mechanic_role)
  flaw = each("none", "no seat", "other slot", "worn seat", "signed off")
  var picks = sample_state().build_sheet(repaired).1.parts
  match flaw {
    "no seat" => picks.retain(pick => pick.slot != :seat)
    "other slot" => picks[10].slot = :backrest
    "worn seat" => picks[10].part.condition = :worn
    else => {}
  }

  allowed = is_allowed(role, short_of_a_seat(), state => {
    state.failures.remove("JAN.R.SEAT")
    state.assemblies.put(repaired, Assembly { picks, is_signed_off: flaw == "signed off" })
  })

  expect allowed == (role == mechanic_role and flaw == "none")
}

// No route can reject a part that's in a build, but an early version could commit a rejected one.
test "a failure isn't withdrawn while any shipment rejects its part" {
  var state = short_of_a_seat()
  state.choices.put(("FEB", "1"), :reject_part(OfPart { part: "JAN.R.SEAT" }))
  expect state.withdraw_failure(repaired, "JAN.R.SEAT") fails :rejected
  expect state.failures.has("JAN.R.SEAT")

  state.choices.remove(("FEB", "1"))
  state.withdraw_failure(repaired, "JAN.R.SEAT")
  expect not state.failures.has("JAN.R.SEAT")
}

test "only the head mechanic signs a chair off, and only if it's sound and complete" {
  role = each(0, mechanic_role)
  flaw = each("none", "no seat", "odd wheel", "narrow seat")
  var picks = sample_state().build_sheet(repaired).1.parts
  match flaw {
    "no seat" => picks.retain(pick => pick.slot != :seat)
    "odd wheel" => picks[0].part.design.tire = :air
    "narrow seat" => picks[10].part.design.size = 406
    else => {}
  }

  signed = Assembly { picks, is_signed_off: true }
  expect is_allowed(role, state => state.assemblies.put(repaired, signed))
    == (role == mechanic_role and flaw == "none")
}

test "a sign-off doesn't carry over to other parts" {
  var before = sample_state(), picks = before.build_sheet(repaired).1.parts
  before.assemblies.put(repaired, Assembly { picks, is_signed_off: true })
  before.homes.put("S2", Home { shipment: "JAN", chair: "R" })
  picks[10].part.label = "S2"
  now = Assembly { picks, is_signed_off: each(false, true) }
  expect is_allowed(before: before, state => state.assemblies.put(repaired, now))
    == not now.is_signed_off
}

// ## No part is lost or doubled

data Arrival { lacks: List<Slot>, is_unsafe: Bool, has_odd_wheel: Bool, is_narrow: Bool }
type Step = arrive(Arrival) | shelve(Slot) | commit

// The labels of all the parts that are on the shelf, in a repaired chair, or on a waiting one.
fn all_labels(state: State) -> List<Text> {
  var labels = state.spares.all().keys()
  for order in state.orders.all().values() {
    for sheet in order.sheets.build_sheets {
      labels.append(sheet.parts.map(pick => pick.part.label))
    }
  }

  for (key, waiting) in state.chairs.all().to_list() {
    if not state.fates.has(key) { labels.append(waiting.parts.map(own => own.part.label)) }
  }

  labels.sorted()
}

test "over many plans, each part that came in is in exactly one place" (steps: List<Step>) {
  var state = State {}, received = List<Text>()
  for at, step in steps + [:commit] {
    match step {
      :arrive(it) => {
        var arrived = chair("C{at}", it.lacks, width: if it.is_narrow { 406 } else { 457 })
        if it.is_unsafe { arrived.frame = :unsafe }
        for edit own in arrived.parts {
          if it.has_odd_wheel and own.slot is :left_wheel { own.part.design.tire = :air }
          received.push(own.part.label)
        }

        state.chairs.insert(("JAN", arrived.tag), arrived)
      }
      :shelve(slot) => {
        state.spares.insert("S{at}", spare("S{at}", slot))
        received.push("S{at}")
      }
      :commit => state.commit_plan_for(state.plan_input("JAN"))
    }

    expect all_labels(state) == received.sorted()
  }
}

// ## No rejected part is used

// These are about seats alone, so that the steps often concern the same part.
type SeatStep = donor_arrives | seatless_chair_arrives | reject(u8) | withdraw(u8) | commit

test "no commit uses a part while any shipment rejects it" (steps: List<(Bool, SeatStep)>) {
  var state = State {}, rejections = List<((Text, Text), Text)>()
  state.spares.insert("S1", spare("S1", :seat))
  for at, (is_jan, step) in steps + [(true, :commit), (false, :commit)] {
    shipment: Text = if is_jan { "JAN" } else { "FEB" }
    match step {
      :donor_arrives => state.chairs.insert((shipment, "C{at}"), unsafe(chair("C{at}")))
      :seatless_chair_arrives => state.chairs.insert((shipment, "C{at}"), chair("C{at}", [:seat]))
      :reject(nth) => {
        waiting = state.plan_input(shipment).chairs.flat_map(it => it.parts.map(own => own.part))
        seats = (state.spares.all().values() + waiting).filter(part => part.design.kind is :seat)
        if seats.is_empty() { continue }
        label = seats[nth % seats.size].label
        state.choices.insert((shipment, "{at}"), :reject_part(OfPart { part: label }))
        rejections.push(((shipment, "{at}"), label))
      }
      :withdraw(nth) => if nth < rejections.size { state.choices.remove(rejections.remove(nth).0) }
      :commit => state.commit_plan_for(state.plan_input(shipment), shipment)
    }

    expect rejections.all(((_, label)) => not state.homes.has(label))
  }
}

// ## A valid plan is accepted
// The proofs allow the planner or a commit to panic in place of breaking a rule, so this tries them
// on the oddest chairs that a sheet can describe.

fn odd_chair(edit rng: random.Rng, shipment: Str, tag: Str) -> Chair {
  ChairSheet.read(shipment, chairs_header + odd_rows(edit rng, tag)).chairs[0]
}

fn choice_of_part_on_hand(edit rng: random.Rng, input: PlanInput) -> Choice? {
  tag = (try rng.choice(input.chairs)).tag
  on_hand = input.spares + input.chairs.flat_map(waiting => waiting.parts.map(own => own.part))
  part = try rng.choice(on_hand)
  slot = try rng.choice(part.design.kind.slots())
  samples.random_choice(edit rng, tag, part.label, slot)
}

test "odd chairs in two shipments are planned and committed, with any choices" (seed: u32) {
  set_time_limit(5m)
  var rng = random.new(seed), state = State {}, received = List<Text>()
  for round in 0..6 {
    // The two shipments use the same tags.
    shipment: Text = if round % 2 == 0 { "JAN" } else { "FEB" }
    for at in 0..rng.below(6) {
      arrived = odd_chair(edit rng, shipment, "C{round / 2}-{at}")
      received.append(arrived.parts.map(own => own.part.label))
      state.chairs.insert((shipment, arrived.tag), arrived)
    }

    // The mechanic withdraws a choice if the plan then fails to meet one.
    for at in 0..rng.below(6) {
      choice = choice_of_part_on_hand(edit rng, state.plan_input(shipment)) else break
      state.choices.insert((shipment, "{round}-{at}"), choice)
      input = state.plan_input(shipment)
      proposed = planner.propose(input).plan
      if not input.choices.all(made => made.is_met_by(proposed)) {
        state.choices.remove((shipment, "{round}-{at}"))
      }
    }

    before = copy state
    var tx = saved_state.fake_tx("huda", Moment.epoch(), mechanic_role)
    state.commit_plan_for(state.plan_input(shipment), shipment)
    saved_state.run_rules(before, state, edit tx)
    expect tx.broken_rule is none
    expect all_labels(state) == received.sorted()
  }
}
