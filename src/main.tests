// These tests run the real server on a simulated network, disk and clock.
import json
import random
import tasks
import server/access_test { Customer }
import server/request_search
import server/scenarios { Reply, TestClient, anonymous }
import ./bench_model { Fitted, ModelBuild, Spare }
import ./parts { Chair, Kind, Part, Slot }
import ./sample_rows { odd_rows, rows, spare_seat }
import ./scenes/setups { commit_first_order, three_seats, two_chairs, with_a_failed_seat }
import ./scenes/steps {
  add_shipment, approval, choose, commit, finish, fit, is_refused, list_builds, log_in, login,
  mark_unsafe, open_shipment, print_order, records, reject_part, replacing, report, restart,
  set_needs, shelf_size, shelve, upload, volunteer, with_server, withdraw,
}

// ## A failure that was reported by mistake

// Commits the first order, and shelves the seat S1. B's seat is then reported, and that's
// withdrawn. Returns huda and a volunteer.
fn with_a_withdrawn_failure() -> (TestClient, TestClient) {
  (huda, sami) = (open_shipment(), volunteer("sami"))
  _ = commit_first_order(huda)
  _ = shelve(huda, spare_seat("S1"))
  before = records(sami)
  expect report(sami, "JAN.B.SEAT").status() == 200
  expect withdraw(sami, "JAN.B.SEAT").status() == 403
  build = withdraw(huda, "jan.b.seat")
  expect build.status() == 200 and build.body == list_builds(sami).json_at("builds.0")
  expect records(sami) == before
  (huda, sami)
}

test "a withdrawal leaves everything as it was before the report, even after a restart"
    with scenarios {
  with_server(() => {
    (_, sami) = with_a_withdrawn_failure()
    listed = list_builds(sami)
    expect listed.text_at("builds.0.status") == "building"
    expect listed.int_at("builds.0.parts.size") == 12
    expect listed.json_at("builds.0.failed") == "[]" and listed.json_at("builds.0.empty") == "[]"
    [strip_b, build_a] = print_order(sami) else { panic("there are two sheets") }
    expect build_a.lines.has("seat | Fit from chair B | JAN.B.SEAT")
    expect strip_b.lines.has("seat | Give to chair A | JAN.B.SEAT")
    expect shelf_size(sami) == 12 and sami.get("/needs").int_at("needs.0.chairs") == 2

    before = records(sami)
    restart()
    expect records(sami) == before
  })
}

test "a repeated withdrawal keeps a sign-off, but a new one doesn't bring it back" with scenarios {
  with_server(() => {
    (huda, _) = with_a_withdrawn_failure()
    signed = finish(huda)
    again = withdraw(huda, "JAN.B.SEAT")
    expect again.status() == 200 and again.text_at("status") == "finished"
    expect withdraw(huda, "JAN.A.BACKREST").body == signed.body

    _ = report(huda, "JAN.A.LEFT_BRAKE")
    expect withdraw(huda, "JAN.A.LEFT_BRAKE").text_at("status") == "building"
    expect print_order(huda)[1].lines.has("left brake | Keep | JAN.A.LEFT_BRAKE")
    expect finish(huda).text_at("status") == "finished"
  })
}

test "a withdrawal leaves other failures alone, and its part can be reported again" with scenarios {
  with_server(() => {
    (huda, _) = with_a_withdrawn_failure()
    _ = report(huda, "JAN.A.LEFT_BRAKE")
    _ = report(huda, "JAN.A.RIGHT_BRAKE")
    build = withdraw(huda, "JAN.A.LEFT_BRAKE")
    expect build.text_at("status") == "short_of_parts" and build.int_at("parts.size") == 11
    expect build.json_at("failed") == `["JAN.A.RIGHT_BRAKE"]`
    expect build.int_at("empty.size") == 1 and build.text_at("empty.0.slot") == "right_brake"
    expect build.json_at("empty.0.spares") == `["JAN.B.RIGHT_BRAKE"]`

    again = report(huda, "JAN.A.LEFT_BRAKE")
    expect again.int_at("parts.size") == 10
    expect again.json_at("failed") == `["JAN.A.LEFT_BRAKE","JAN.A.RIGHT_BRAKE"]`
  })
}

test "a part only goes back if its slot is empty, whichever part left it last" with scenarios {
  with_server(() => {
    (huda, _) = with_a_withdrawn_failure()
    _ = report(huda, "JAN.B.SEAT")
    _ = fit(huda, "seat", "S1")
    expect finish(huda).status() == 200
    before = records(huda)
    expect is_refused(withdraw(huda, "JAN.B.SEAT"), "slot_filled") and records(huda) == before

    _ = report(huda, "S1")
    with_spare = withdraw(huda, "S1")
    expect with_spare.text_at("status") == "building"
    expect with_spare.json_at("failed") == `["JAN.B.SEAT"]`
    expect print_order(huda)[1].lines.has("seat | Fit from the shelf | S1")

    _ = report(huda, "S1")
    as_planned = withdraw(huda, "JAN.B.SEAT")
    expect as_planned.text_at("status") == "building" and as_planned.json_at("failed") == `["S1"]`
    expect as_planned.text_at("parts.10.part.label") == "JAN.B.SEAT"
    expect print_order(huda)[1].lines.has("seat | Fit from chair B | JAN.B.SEAT")
    expect shelf_size(huda) == 11 and is_refused(shelve(huda, spare_seat("S1")), "taken")
  })
}

test "a failure is withdrawn in its own build, and every shipment's pages follow" with scenarios {
  with_server(() => {
    (huda, _) = with_a_withdrawn_failure()
    add_shipment(huda, "feb")
    _ = upload(huda, rows("A", broken: [:backrest]), "/shipments/feb/chairs")
    expect commit(huda, "feb").status() == 201 and shelf_size(huda) == 11
    expect report(huda, "JAN.B.BACKREST", "a", "feb").status() == 200
    expect is_refused(withdraw(huda, "JAN.B.BACKREST"), "not_in_build")
    expect print_order(huda)[0].lines.has("backrest | Failed: discard | JAN.B.BACKREST")

    expect withdraw(huda, "JAN.B.BACKREST", "a", "feb").status() == 200
    expect print_order(huda)[0].lines.has("backrest | Put on the shelf | JAN.B.BACKREST")
    expect print_order(huda, 1, "feb")[0].lines
      .has("backrest | Fit from the shelf | JAN.B.BACKREST")
    expect shelf_size(huda) == 11
  })
}

test "a refused withdrawal changes nothing" with scenarios {
  with_server(() => {
    (huda, _) = with_a_withdrawn_failure()
    expect is_refused(withdraw(huda, "S1"), "not_in_build")
    _ = upload(huda, rows("C"))
    _ = commit(huda)
    _ = report(huda, "JAN.C.SEAT", "c")
    _ = report(huda, "JAN.B.SEAT")
    before = records(huda)
    for label in ["S1", "JAN.A.SEAT", "JAN.C.SEAT", "JAN.C.BACKREST", "%20", "x".repeat(2_000)] {
      expect is_refused(withdraw(huda, label), "not_in_build")
    }

    expect is_refused(withdraw(huda, "JAN.B.SEAT", "b"), "not_a_build")
    expect withdraw(huda, "JAN.B.SEAT", "z").status() == 404
    expect records(huda) == before

    _ = mark_unsafe(huda, "a")
    expect is_refused(withdraw(huda, "JAN.B.SEAT"), "stopped")
    expect print_order(huda)[0].lines.has("seat | Failed: discard | JAN.B.SEAT")
  })
}

test "a wheel or caster only goes back if it matches the one that's now on the other side"
    with scenarios {
  with_server(() => {
    (kind, size, smaller) = each((Kind.wheel, "24 in", "22 in"), (Kind.caster, "8 in", "6 in"))
    right = kind.slots()[1]
    huda = open_shipment()
    _ = upload(huda, rows("A", [right], sizes: [(right, smaller)]))
    _ = shelve(huda, "SAME,{kind},,good,{size},standard,solid")
    _ = commit(huda)
    (odd_size, odd_tire) = each((size, "air"), (smaller, "solid"))
    _ = shelve(huda, "ODD,{kind},,good,{odd_size},standard,{odd_tire}")
    left = "jan.a.left_{kind}"
    _ = report(huda, left)
    _ = report(huda, "SAME")
    expect fit(huda, right.name, "ODD").status() == 200

    before = records(huda)
    expect is_refused(withdraw(huda, left), "does_not_fit")
    expect is_refused(withdraw(huda, "SAME"), "slot_filled")  // It doesn't change sides.
    expect records(huda) == before

    _ = report(huda, "ODD")
    expect withdraw(huda, left).status() == 200 and withdraw(huda, "SAME").status() == 200
    expect finish(huda).text_at("status") == "finished"
  })
}

test "however a part reached its build, its lines read as before once its failure is withdrawn"
    with scenarios {
  with_server(() => {
    huda = open_shipment()
    _ = upload(huda, rows("A") + rows("B", [:right_wheel], frame: :unsafe))
    _ = choose(
      huda,
      `{"type":"pin_part","part":"JAN.A.LEFT_WHEEL","chair":"A","slot":"right_wheel"}`,
    )
    _ = commit(huda)

    // The wheel that A gave up to the shelf comes back as a replacement, on its other side.
    _ = report(huda, "JAN.B.LEFT_WHEEL")
    expect fit(huda, "left_wheel", "JAN.A.RIGHT_WHEEL").status() == 200
    expect print_order(huda)[1].lines[..4] == [
      "right wheel | Take off, and put on the shelf | JAN.A.RIGHT_WHEEL",
      "left wheel | Failed: discard | JAN.B.LEFT_WHEEL",
      "left wheel | Fit from the shelf | JAN.A.RIGHT_WHEEL",
      "right wheel | Move from the other side | JAN.A.LEFT_WHEEL",
    ]

    before = records(huda)
    for label in ["JAN.A.LEFT_WHEEL", "JAN.A.RIGHT_WHEEL"] {
      expect report(huda, label).status() == 200
      restart()
      expect withdraw(huda, label).status() == 200 and records(huda) == before
    }
  })
}

// ## Any work at the bench, on odd chairs

fn read_shelf(client: TestClient) -> List<Spare> {
  json.parse(client.get("/spares?limit=1000").body).at("spares").items().map(spare => {
    Spare { part: spare.decode<Part>(), is_rejected: spare.at("rejected_in").json() != "[]" }
  })
}

// A sheet's row for a spare of this slot's kind. It often fits a sample chair, and often doesn't.
fn odd_spare(edit rng: random.Rng, label: Str, slot: Slot) -> Text {
  rows_of_kind = odd_rows(edit rng, "X").lines().filter(row => row.contains(",{slot.kind},"))
  cells = (rng.choice(rows_of_kind) else return "").split(',').list()
  condition = if rng.below(2) == 0 { "good" } else { "worn" }
  size = if slot.kind.sizing is :seat_width { cells[2] } else { cells[6] }
  "{label},{cells[3]},{cells[4]},{condition},{size},{cells[7]},{cells[8]}\n"
}

// Commits some odd chairs, and returns their builds.
fn commit_odd_chairs(
  edit rng: random.Rng,
  huda: TestClient,
  shipment: Str,
  round: Int,
) -> List<ModelBuild> {
  sheet = List.filled_by(5, at => odd_rows(edit rng, "C{at}-{round / 2}")).join("")
  expect upload(huda, sheet, "/shipments/{shipment}/chairs").status() == 200
  committed = commit(huda, shipment)
  if is_refused(committed, "empty_plan") { return [] }
  chairs =
    json.parse(huda.get("/shipments/{shipment}/chairs").body).at("chairs").decode<List<Chair>>()
  json.parse(committed.body).at("build_sheets").items().map(built => {
    tag = built.at("chair").text()
    ModelBuild {
      shipment,
      chair: chairs.first_where(chair => chair.tag == tag) else panic("it was uploaded"),
      order: committed.int_at("number"),
      parts: Map.of(built.at("parts").decode<List<Fitted>>(), it => (it.slot, it.part)),
    }
  })
}

// Most of the work is on these, so that one step often bears on another.
const busy_slots: List<Slot> = [
  :left_wheel,
  :right_wheel,
  :left_caster,
  :right_caster,
  :left_brake,
  :seat,
]

// Does one thing to a build and to its model. `used` has labels that may be in any build, or
// failed.
fn work_on(edit rng: random.Rng, huda: TestClient, edit build: ModelBuild, used: [Text]) {
  var shelf = read_shelf(huda)
  (tag, shipment) = (build.chair.tag, build.shipment)
  empty = busy_slots.filter(slot => not build.parts.has(slot))
  slot = rng.choice(if rng.below(4) == 0 or empty.is_empty() { busy_slots } else { empty })
    else panic("there are slots")
  on_shelf = shelf.filter(it => it.part.design.kind == slot.kind).map(it => it.part.label)
  label = rng.choice(if rng.below(5) == 0 { used } else { on_shelf }) else "NONE"
  (reply, expected) = match rng.below(13) {
    0..=1 => {
      fitted = build.parts.get(rng.choice(busy_slots) else slot)?.label else label
      (report(huda, fitted, tag, shipment), build.report(fitted))
    }
    2 => {
      other = rng.choice(build.failed() + [label]) else label
      (report(huda, other, tag, shipment), build.report(other))
    }
    3..=7 => (fit(huda, slot.name, label, tag, shipment), build.fit(slot, label, edit shelf))
    8..=9 => (finish(huda, tag, shipment), build.finish())
    10..=11 => {
      failed = rng.choice(build.failed()) else label
      (withdraw(huda, failed, tag, shipment), build.withdraw(failed))
    }
    else => {
      other = rng.choice(used) else label
      (withdraw(huda, other, tag, shipment), build.withdraw(other))
    }
  }

  if expected == "ok" {
    expect reply.body == build.json(shelf)
  } else {
    expect is_refused(reply, expected)
  }

  expect read_shelf(huda) == shelf
}

// No part is in two places, and a failed one is in none. No page says to do more than discard it.
fn expect_parts_in_one_place(huda: TestClient, builds: [ModelBuild]) {
  failed = builds.flat_map(build => build.failed())
  labels = failed
    + read_shelf(huda).map(spare => spare.part.label)
    + builds.flat_map(build => build.parts.map((_, part) => part.label))
  expect Set.of(labels).size == labels.size

  for (shipment, number) in Set.of(builds.map(build => (build.shipment, build.order))) {
    for line in print_order(huda, number, shipment).flat_map(sheet => sheet.lines) {
      expect line.contains("discard |") or not failed.any(label => line.ends_with("| {label}"))
    }
  }
}

test "whatever is done at the bench, each build is as a plain model says" (seed: u32)
    with scenarios {
  set_time_limit(5m)
  with_server(() => {
    var rng = random.new(seed), builds = List<ModelBuild>()
    huda = open_shipment()
    add_shipment(huda, "feb")

    // The two shipments use the same tags.
    for round, shipment in ["jan", "feb", "jan"] {
      spares = List.filled_by(18, at => odd_spare(edit rng, "S{at}-{round}", busy_slots[at % 6]))
      expect shelve(huda, spares.join("")).status() == 200
      _ = reject_part(huda, "S{rng.below(18)}-{round}", "feb")
      builds.append(commit_odd_chairs(edit rng, huda, shipment, round))
      if builds.is_empty() { continue }

      used = builds.flat_map(build => build.failed() + build.parts.map((_, part) => part.label))
      for _ in 0..2 {
        edit build = builds[rng.below(builds.size)]
        for _ in 0..13 { work_on(edit rng, huda, edit build, used) }
        if rng.below(5) == 0 {
          _ = mark_unsafe(huda, build.chair.tag, build.shipment)
          build.is_stopped = true
        }
      }
    }

    shelf = read_shelf(huda)
    builds.sort_by(build => build.chair.tag[..])
    for shipment in ["jan", "feb"] {
      expected = builds.filter(build => build.shipment == shipment).map(build => build.json(shelf))
      expect list_builds(huda, shipment).json_at("builds") == "[{expected.join(",")}]"
    }

    expect_parts_in_one_place(huda, builds)
  })
}

// ## Races and failures

// Makes these calls at the same time. The test is run again for each order that's tried.
fn race_all(count: Int, call: concurrent fn(Int) -> Reply) -> List<Reply> {
  simulate(only: [], () => tasks.map_index(count, call))
}

fn race(first: concurrent fn() -> Reply, second: concurrent fn() -> Reply) -> (Reply, Reply) {
  replies = race_all(2, at => if at == 0 { first() } else { second() })
  (replies[0], replies[1])
}

// Commits JAN's plan as `other` is called, and returns the statuses of the commit and of `other`.
fn race_with_commit(huda: TestClient, other: concurrent fn() -> Reply) -> (Int, Int) {
  seen = approval(huda)
  (committed, reply) = race(() => huda.post("/shipments/jan/orders", seen), other)
  (committed.status(), reply.status())
}

test "when two shipments are committed at once, only one gets the last spare" with scenarios {
  with_server(() => {
    huda = open_shipment()
    add_shipment(huda, "feb")
    _ = shelve(huda, spare_seat("S1"))
    codes: List<Text> = ["jan", "feb", "jan"]
    for code in codes {
      _ = upload(huda, rows("A", [:seat]), "/shipments/{code}/chairs")
    }

    approvals = codes.map(code => approval(huda, code))
    replies = race_all(3, at => huda.post("/shipments/{codes[at]}/orders", approvals[at]))
    expect replies.map(reply => reply.status()).sorted() == [201, 409, 409]
    expect huda.get("/spares").int_at("total") == 0
  })
}

test "when a frame is found unsafe as it's committed, only one of those is accepted"
    with scenarios {
  with_server(() => {
    (huda, sami) = (open_shipment(), volunteer("sami"))
    _ = upload(sami, rows("A"))
    statuses = race_with_commit(huda, () => upload(sami, rows("A", frame: :unsafe), replacing))
    expect statuses == (201, 409) or statuses == (409, 200)
  })
}

test "when a crack is posted as its chair is committed, the repair is refused or stopped"
    with scenarios {
  with_server(() => {
    (huda, sami) = (open_shipment(), volunteer("sami"))
    _ = upload(sami, rows("A"))
    statuses = race_with_commit(huda, () => mark_unsafe(sami, "a"))
    order = sami.get("/shipments/jan/orders/1")
    if statuses == (201, 200) {
      expect order.json_at("stopped") == `["A"]` and print_order(sami)[0].lines.is_empty()
    } else {
      expect statuses == (409, 200) and order.status() == 404
    }
  })
}

test "when a repair is rejected as it's committed, only one of those is accepted" with scenarios {
  with_server(() => {
    huda = open_shipment()
    _ = upload(huda, rows("A"))
    statuses = race_with_commit(huda, () => choose(huda, `{"type":"reject_repair","chair":"A"}`))
    expect statuses == (201, 400) or statuses == (409, 201)
  })
}

test "when a spare is rejected as another shipment commits it, only one of those is accepted"
    with scenarios {
  with_server(() => {
    huda = open_shipment()
    add_shipment(huda, "feb")
    _ = upload(huda, rows("A", [:seat]))
    _ = shelve(huda, spare_seat("S1"))
    statuses = race_with_commit(huda, () => reject_part(huda, "S1", "feb"))
    expect statuses == (201, 400) or statuses == (409, 201)
  })
}

test "whatever fails, a commit is saved whole or not at all, and only once" with scenarios {
  set_time_limit(120s)
  with_server(() => {
    huda = open_shipment()
    _ = upload(huda, rows("A", [:seat, :backrest]) + rows("U", [:seat], frame: :unsafe))
    _ = shelve(huda, spare_seat("S1"))
    seen = approval(huda)
    reply = simulate(() => huda.post("/shipments/jan/orders", seen))

    is_saved = huda.get("/shipments/jan/orders/1").status() == 200
    if reply.end is :status(201) { expect is_saved }
    expect huda.get("/spares").int_at("total") == if is_saved { 10 } else { 1 }

    // A mechanic who got no reply tries again.
    expect huda.post("/shipments/jan/orders", seen).status() == if is_saved { 409 } else { 201 }
    expect huda.get("/spares").int_at("total") == 10
    expect huda.get("/shipments").int_at("shipments.0.orders") == 1
  })
}

test "when two builds and a commit want the last spare at once, only one gets it" with scenarios {
  with_server(() => {
    (huda, _) = with_a_failed_seat()
    _ = upload(huda, rows("C"))
    _ = commit(huda)
    _ = report(huda, "JAN.C.SEAT", "c")
    _ = huda.delete("/spares/S1")
    _ = upload(huda, rows("D", [:seat]))
    seen = approval(huda)
    replies = race_all(3, at => {
      if at == 2 { return huda.post("/shipments/jan/orders", seen) }
      fit(huda, "seat", "S2", ["a", "c"][at])
    })

    lost = ["not_on_shelf", "not_on_shelf", "plan_changed"]
    expect [0, 1, 2].count(at => is_refused(replies[at], lost[at])) == 2
    expect list_builds(huda).body.count(`"label":"S2"`) == 1 and shelf_size(huda) == 12
  })
}

test "when a part fails as its chair is signed off, the chair isn't left finished" with scenarios {
  with_server(() => {
    (huda, sami) = with_a_failed_seat()
    _ = fit(huda, "seat", "S2")
    (signed, _) = race(() => finish(huda), () => report(sami, "S2"))
    expect is_refused(signed, "short_of_parts") or signed.text_at("status") == "finished"
    expect list_builds(sami).text_at("builds.0.status") == "short_of_parts"
    expect fit(huda, "seat", "S1").text_at("status") == "building"
  })
}

test "when a crack is posted as a spare is fitted, it's in the stopped build or on the shelf"
    with scenarios {
  with_server(() => {
    (huda, sami) = with_a_failed_seat()
    (fitted, _) = race(() => fit(huda, "seat", "S2"), () => mark_unsafe(sami, "a"))
    is_fitted = not is_refused(fitted, "stopped")
    expect list_builds(sami).text_at("builds.0.status") == "stopped"
    expect list_builds(sami).contains("S2") == is_fitted
    expect shelf_size(sami) == if is_fitted { 13 } else { 14 }
  })
}

test "whatever fails, a replacement is saved whole or not at all, and only once" with scenarios {
  set_time_limit(120s)
  with_server(() => {
    (huda, _) = with_a_failed_seat()
    reply = simulate(() => fit(huda, "seat", "S2"))

    is_saved = list_builds(huda).text_at("builds.0.status") == "building"
    if reply.end is :status(200) { expect is_saved }
    expect shelf_size(huda) == if is_saved { 13 } else { 14 }
    expect fit(huda, "seat", "S2").text_at("status") == "building" and shelf_size(huda) == 13
  })
}

test "when a failure is withdrawn as its slot is filled, only one of those is accepted"
    with scenarios {
  with_server(() => {
    (huda, _) = with_a_failed_seat()
    (withdrawn, fitted) = race(() => withdraw(huda, "JAN.B.SEAT"), () => fit(huda, "seat", "S2"))
    is_back = withdrawn.status() == 200
    (won, lost) = if is_back { (withdrawn, fitted) } else { (fitted, withdrawn) }
    expect is_refused(lost, "slot_filled") and list_builds(huda).json_at("builds.0") == won.body
    expect won.json_at("failed") == if is_back { "[]" } else { `["JAN.B.SEAT"]` }
    expect shelf_size(huda) == if is_back { 14 } else { 13 }
  })
}

test "when a crack is posted as a failure is withdrawn, the part is set aside or stays failed"
    with scenarios {
  with_server(() => {
    (huda, sami) = with_a_failed_seat()
    (withdrawn, _) = race(() => withdraw(huda, "JAN.B.SEAT"), () => mark_unsafe(sami, "a"))
    is_back = not is_refused(withdrawn, "stopped")
    action = if is_back { "Set aside: chair A is stopped" } else { "Failed: discard" }
    expect print_order(sami)[0].lines.has("seat | {action} | JAN.B.SEAT")
    expect list_builds(sami).text_at("builds.0.status") == "stopped" and shelf_size(sami) == 14
  })
}

test "whatever fails, a withdrawal is saved whole or not at all" with scenarios {
  set_time_limit(120s)
  with_server(() => {
    huda = open_shipment()
    _ = commit_first_order(huda)
    _ = shelve(huda, three_seats())
    whole = records(huda)
    _ = report(huda, "JAN.B.SEAT")
    short = records(huda)
    reply = simulate(() => withdraw(huda, "JAN.B.SEAT"))

    after = records(huda)
    expect after == whole or (after == short and reply.end is not :status(200))
    expect withdraw(huda, "JAN.B.SEAT").status() == 200 and records(huda) == whole
  })
}

// ## Every route

// Takes a shipment through every step, and leaves it with more to plan.
fn set_up_workshop(name: Str) -> Customer {
  (huda, helper, leaver) = (log_in("huda"), volunteer(name), volunteer("{name}-leaver"))
  shipment = "/shipments/{name}"
  _ = helper.post("/shipments", json.object().put("code", name).put("description", name).finish())
  _ = upload(helper, two_chairs() + rows("E"), "{shipment}/chairs")
  _ = upload(helper, rows("B", [:right_brake]), "{shipment}/chairs?replace=true")
  _ = huda.post("{shipment}/orders", approval(huda, name))
  _ = upload(
    helper,
    rows("C", [:seat]) + rows("D") + rows("U", frame: :unsafe),
    "{shipment}/chairs",
  )
  _ = mark_unsafe(helper, "B", name)
  _ = shelve(helper, spare_seat(name) + spare_seat("{name}-2"))
  _ = report(helper, "{name.upper_ascii()}.E.SEAT", "E", name)
  _ = fit(huda, "seat", "{name.upper_ascii()}-2", "E", name)
  _ = report(helper, "{name.upper_ascii()}.E.BACKREST", "E", name)
  _ = withdraw(huda, "{name.upper_ascii()}.E.BACKREST", "E", name)
  _ = finish(huda, "E", name)
  _ = set_needs(huda, [("18 in", 2)])
  _ = huda.post("{shipment}/choices", `{"type":"pin_repair","chair":"C"}`)

  id = anonymous().post("/login", login("{name}-leaver")).text_at("id")
  expect huda.delete("/members/{id}").status() == 204
  Customer {
    people: [huda, helper],
    refused: [
      (leaver, "/* except /login /healthz"),
      (helper, "/members/*"),
      (helper, "PUT DELETE /*"),
      (helper, "POST /shipments/:code/choices"),
      (helper, "POST /shipments/:code/orders"),
      (helper, "POST /shipments/:code/chairs/:tag/replacements"),
      (helper, "POST /shipments/:code/chairs/:tag/finish"),
    ],
  }
}

test "each route refuses strangers, and volunteers can't decide" with scenarios {
  set_time_limit(5m)
  access_test.run(with_server, set_up_workshop, [:shared("/*")])
}

test "no sequence of requests breaks a rule or panics" (seed: request_search.Seed) with scenarios {
  set_time_limit(5m)
  request_search.run(with_server, seed, set_up_workshop)
}
