// Requests that are made at the same time.
import tasks
import server/scenarios { Reply, TestClient }
import ../sample_rows { rows, spare_seat }
import ./setups { with_a_failed_seat }
import ./steps {
  add_shipment, approval, choose, commit, finish, fit, is_refused, list_builds, mark_unsafe,
  open_shipment, print_order, reject_part, replacing, report, shelf_size, shelve, upload, volunteer,
  with_server, withdraw,
}

with scenarios

// Makes these calls at the same time. The test is run again for each order that's tried.
fn race_all(count: Int, call: concurrent fn(Int) -> Reply) -> List<Reply> {
  simulate(only: [], () => tasks.map_index(count, call))
}

fn race(first: concurrent fn() -> Reply, second: concurrent fn() -> Reply) -> (Reply, Reply) {
  replies = race_all(2, at => if at == 0 { first() } else { second() })
  (replies[0], replies[1])
}

// Commits JAN's plan as `other` is called, and returns the statuses of the commit and of `other`.
fn race_with_commit(huda: TestClient, other: concurrent fn() -> Reply) -> (Int, Int) {
  seen = approval(huda)
  (committed, reply) = race(() => huda.post("/shipments/jan/orders", seen), other)
  (committed.status(), reply.status())
}

test "when two shipments are committed at once, only one gets the last spare" {
  with_server(() => {
    huda = open_shipment()
    add_shipment(huda, "feb")
    _ = shelve(huda, spare_seat("S1"))
    codes: List<Text> = ["jan", "feb", "jan"]
    for code in codes {
      _ = upload(huda, rows("A", [:seat]), "/shipments/{code}/chairs")
    }

    approvals = codes.map(code => approval(huda, code))
    replies = race_all(3, at => huda.post("/shipments/{codes[at]}/orders", approvals[at]))
    expect replies.map(reply => reply.status()).sorted() == [201, 409, 409]
    expect huda.get("/spares").int_at("total") == 0
  })
}

test "when a frame is found unsafe as it's committed, only one of those is accepted" {
  with_server(() => {
    (huda, sami) = (open_shipment(), volunteer("sami"))
    _ = upload(sami, rows("A"))
    statuses = race_with_commit(huda, () => upload(sami, rows("A", frame: :unsafe), replacing))
    expect statuses == (201, 409) or statuses == (409, 200)
  })
}

test "when a crack is posted as its chair is committed, the repair is refused or stopped" {
  with_server(() => {
    (huda, sami) = (open_shipment(), volunteer("sami"))
    _ = upload(sami, rows("A"))
    statuses = race_with_commit(huda, () => mark_unsafe(sami, "a"))
    order = sami.get("/shipments/jan/orders/1")
    if statuses == (201, 200) {
      expect order.json_at("stopped") == `["A"]` and print_order(sami)[0].lines.is_empty()
    } else {
      expect statuses == (409, 200) and order.status() == 404
    }
  })
}

test "when a repair is rejected as it's committed, only one of those is accepted" {
  with_server(() => {
    huda = open_shipment()
    _ = upload(huda, rows("A"))
    statuses = race_with_commit(huda, () => choose(huda, `{"type":"reject_repair","chair":"A"}`))
    expect statuses == (201, 400) or statuses == (409, 201)
  })
}

test "when a spare is rejected as another shipment commits it, only one of those is accepted" {
  with_server(() => {
    huda = open_shipment()
    add_shipment(huda, "feb")
    _ = upload(huda, rows("A", [:seat]))
    _ = shelve(huda, spare_seat("S1"))
    statuses = race_with_commit(huda, () => reject_part(huda, "S1", "feb"))
    expect statuses == (201, 400) or statuses == (409, 201)
  })
}

test "when two builds and a commit want the last spare at once, only one gets it" {
  with_server(() => {
    (huda, _) = with_a_failed_seat()
    _ = upload(huda, rows("C"))
    _ = commit(huda)
    _ = report(huda, "JAN.C.SEAT", "c")
    _ = huda.delete("/spares/S1")
    _ = upload(huda, rows("D", [:seat]))
    seen = approval(huda)
    replies = race_all(3, at => {
      if at == 2 { return huda.post("/shipments/jan/orders", seen) }
      fit(huda, "seat", "S2", ["a", "c"][at])
    })

    lost = ["not_on_shelf", "not_on_shelf", "plan_changed"]
    expect [0, 1, 2].count(at => is_refused(replies[at], lost[at])) == 2
    expect list_builds(huda).body.count(`"label":"S2"`) == 1 and shelf_size(huda) == 12
  })
}

test "when a part fails as its chair is signed off, the chair isn't left finished" {
  with_server(() => {
    (huda, sami) = with_a_failed_seat()
    _ = fit(huda, "seat", "S2")
    (signed, _) = race(() => finish(huda), () => report(sami, "S2"))
    expect is_refused(signed, "short_of_parts") or signed.text_at("status") == "finished"
    expect list_builds(sami).text_at("builds.0.status") == "short_of_parts"
    expect fit(huda, "seat", "S1").text_at("status") == "building"
  })
}

test "when a crack is posted as a spare is fitted, it's in the stopped build or on the shelf" {
  with_server(() => {
    (huda, sami) = with_a_failed_seat()
    (fitted, _) = race(() => fit(huda, "seat", "S2"), () => mark_unsafe(sami, "a"))
    is_fitted = not is_refused(fitted, "stopped")
    expect list_builds(sami).text_at("builds.0.status") == "stopped"
    expect list_builds(sami).contains("S2") == is_fitted
    expect shelf_size(sami) == if is_fitted { 13 } else { 14 }
  })
}

test "when a failure is withdrawn as its slot is filled, only one of those is accepted" {
  with_server(() => {
    (huda, _) = with_a_failed_seat()
    (withdrawn, fitted) = race(() => withdraw(huda, "JAN.B.SEAT"), () => fit(huda, "seat", "S2"))
    is_back = withdrawn.status() == 200
    (won, lost) = if is_back { (withdrawn, fitted) } else { (fitted, withdrawn) }
    expect is_refused(lost, "slot_filled") and list_builds(huda).json_at("builds.0") == won.body
    expect won.json_at("failed") == if is_back { "[]" } else { `["JAN.B.SEAT"]` }
    expect shelf_size(huda) == if is_back { 14 } else { 13 }
  })
}

test "when a crack is posted as a failure is withdrawn, the part is set aside or stays failed" {
  with_server(() => {
    (huda, sami) = with_a_failed_seat()
    (withdrawn, _) = race(() => withdraw(huda, "JAN.B.SEAT"), () => mark_unsafe(sami, "a"))
    is_back = not is_refused(withdrawn, "stopped")
    action = if is_back { "Set aside: chair A is stopped" } else { "Failed: discard" }
    expect print_order(sami)[0].lines.has("seat | {action} | JAN.B.SEAT")
    expect list_builds(sami).text_at("builds.0.status") == "stopped" and shelf_size(sami) == 14
  })
}
