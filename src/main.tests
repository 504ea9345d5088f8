// These tests run the real server on a simulated network, disk and clock.
import json
import tasks
import server/access_test { Customer }
import server/request_search
import server/scenarios { Reply, TestClient, anonymous }
import ./sample_rows { rows, spare_seat }
import ./scenes/setups { commit_first_order, three_seats, two_chairs, with_a_failed_seat }
import ./scenes/steps {
  add_shipment, approval, choose, commit, finish, fit, is_refused, list_builds, log_in, login,
  mark_unsafe, open_shipment, print_order, records, reject_part, replacing, report, set_needs,
  shelf_size, shelve, upload, volunteer, with_server, withdraw,
}

// ## Races and failures

// Makes these calls at the same time. The test is run again for each order that's tried.
fn race_all(count: Int, call: concurrent fn(Int) -> Reply) -> List<Reply> {
  simulate(only: [], () => tasks.map_index(count, call))
}

fn race(first: concurrent fn() -> Reply, second: concurrent fn() -> Reply) -> (Reply, Reply) {
  replies = race_all(2, at => if at == 0 { first() } else { second() })
  (replies[0], replies[1])
}

// Commits JAN's plan as `other` is called, and returns the statuses of the commit and of `other`.
fn race_with_commit(huda: TestClient, other: concurrent fn() -> Reply) -> (Int, Int) {
  seen = approval(huda)
  (committed, reply) = race(() => huda.post("/shipments/jan/orders", seen), other)
  (committed.status(), reply.status())
}

test "when two shipments are committed at once, only one gets the last spare" with scenarios {
  with_server(() => {
    huda = open_shipment()
    add_shipment(huda, "feb")
    _ = shelve(huda, spare_seat("S1"))
    codes: List<Text> = ["jan", "feb", "jan"]
    for code in codes {
      _ = upload(huda, rows("A", [:seat]), "/shipments/{code}/chairs")
    }

    approvals = codes.map(code => approval(huda, code))
    replies = race_all(3, at => huda.post("/shipments/{codes[at]}/orders", approvals[at]))
    expect replies.map(reply => reply.status()).sorted() == [201, 409, 409]
    expect huda.get("/spares").int_at("total") == 0
  })
}

test "when a frame is found unsafe as it's committed, only one of those is accepted"
    with scenarios {
  with_server(() => {
    (huda, sami) = (open_shipment(), volunteer("sami"))
    _ = upload(sami, rows("A"))
    statuses = race_with_commit(huda, () => upload(sami, rows("A", frame: :unsafe), replacing))
    expect statuses == (201, 409) or statuses == (409, 200)
  })
}

test "when a crack is posted as its chair is committed, the repair is refused or stopped"
    with scenarios {
  with_server(() => {
    (huda, sami) = (open_shipment(), volunteer("sami"))
    _ = upload(sami, rows("A"))
    statuses = race_with_commit(huda, () => mark_unsafe(sami, "a"))
    order = sami.get("/shipments/jan/orders/1")
    if statuses == (201, 200) {
      expect order.json_at("stopped") == `["A"]` and print_order(sami)[0].lines.is_empty()
    } else {
      expect statuses == (409, 200) and order.status() == 404
    }
  })
}

test "when a repair is rejected as it's committed, only one of those is accepted" with scenarios {
  with_server(() => {
    huda = open_shipment()
    _ = upload(huda, rows("A"))
    statuses = race_with_commit(huda, () => choose(huda, `{"type":"reject_repair","chair":"A"}`))
    expect statuses == (201, 400) or statuses == (409, 201)
  })
}

test "when a spare is rejected as another shipment commits it, only one of those is accepted"
    with scenarios {
  with_server(() => {
    huda = open_shipment()
    add_shipment(huda, "feb")
    _ = upload(huda, rows("A", [:seat]))
    _ = shelve(huda, spare_seat("S1"))
    statuses = race_with_commit(huda, () => reject_part(huda, "S1", "feb"))
    expect statuses == (201, 400) or statuses == (409, 201)
  })
}

test "whatever fails, a commit is saved whole or not at all, and only once" with scenarios {
  set_time_limit(120s)
  with_server(() => {
    huda = open_shipment()
    _ = upload(huda, rows("A", [:seat, :backrest]) + rows("U", [:seat], frame: :unsafe))
    _ = shelve(huda, spare_seat("S1"))
    seen = approval(huda)
    reply = simulate(() => huda.post("/shipments/jan/orders", seen))

    is_saved = huda.get("/shipments/jan/orders/1").status() == 200
    if reply.end is :status(201) { expect is_saved }
    expect huda.get("/spares").int_at("total") == if is_saved { 10 } else { 1 }

    // A mechanic who got no reply tries again.
    expect huda.post("/shipments/jan/orders", seen).status() == if is_saved { 409 } else { 201 }
    expect huda.get("/spares").int_at("total") == 10
    expect huda.get("/shipments").int_at("shipments.0.orders") == 1
  })
}

test "when two builds and a commit want the last spare at once, only one gets it" with scenarios {
  with_server(() => {
    (huda, _) = with_a_failed_seat()
    _ = upload(huda, rows("C"))
    _ = commit(huda)
    _ = report(huda, "JAN.C.SEAT", "c")
    _ = huda.delete("/spares/S1")
    _ = upload(huda, rows("D", [:seat]))
    seen = approval(huda)
    replies = race_all(3, at => {
      if at == 2 { return huda.post("/shipments/jan/orders", seen) }
      fit(huda, "seat", "S2", ["a", "c"][at])
    })

    lost = ["not_on_shelf", "not_on_shelf", "plan_changed"]
    expect [0, 1, 2].count(at => is_refused(replies[at], lost[at])) == 2
    expect list_builds(huda).body.count(`"label":"S2"`) == 1 and shelf_size(huda) == 12
  })
}

test "when a part fails as its chair is signed off, the chair isn't left finished" with scenarios {
  with_server(() => {
    (huda, sami) = with_a_failed_seat()
    _ = fit(huda, "seat", "S2")
    (signed, _) = race(() => finish(huda), () => report(sami, "S2"))
    expect is_refused(signed, "short_of_parts") or signed.text_at("status") == "finished"
    expect list_builds(sami).text_at("builds.0.status") == "short_of_parts"
    expect fit(huda, "seat", "S1").text_at("status") == "building"
  })
}

test "when a crack is posted as a spare is fitted, it's in the stopped build or on the shelf"
    with scenarios {
  with_server(() => {
    (huda, sami) = with_a_failed_seat()
    (fitted, _) = race(() => fit(huda, "seat", "S2"), () => mark_unsafe(sami, "a"))
    is_fitted = not is_refused(fitted, "stopped")
    expect list_builds(sami).text_at("builds.0.status") == "stopped"
    expect list_builds(sami).contains("S2") == is_fitted
    expect shelf_size(sami) == if is_fitted { 13 } else { 14 }
  })
}

test "whatever fails, a replacement is saved whole or not at all, and only once" with scenarios {
  set_time_limit(120s)
  with_server(() => {
    (huda, _) = with_a_failed_seat()
    reply = simulate(() => fit(huda, "seat", "S2"))

    is_saved = list_builds(huda).text_at("builds.0.status") == "building"
    if reply.end is :status(200) { expect is_saved }
    expect shelf_size(huda) == if is_saved { 13 } else { 14 }
    expect fit(huda, "seat", "S2").text_at("status") == "building" and shelf_size(huda) == 13
  })
}

test "when a failure is withdrawn as its slot is filled, only one of those is accepted"
    with scenarios {
  with_server(() => {
    (huda, _) = with_a_failed_seat()
    (withdrawn, fitted) = race(() => withdraw(huda, "JAN.B.SEAT"), () => fit(huda, "seat", "S2"))
    is_back = withdrawn.status() == 200
    (won, lost) = if is_back { (withdrawn, fitted) } else { (fitted, withdrawn) }
    expect is_refused(lost, "slot_filled") and list_builds(huda).json_at("builds.0") == won.body
    expect won.json_at("failed") == if is_back { "[]" } else { `["JAN.B.SEAT"]` }
    expect shelf_size(huda) == if is_back { 14 } else { 13 }
  })
}

test "when a crack is posted as a failure is withdrawn, the part is set aside or stays failed"
    with scenarios {
  with_server(() => {
    (huda, sami) = with_a_failed_seat()
    (withdrawn, _) = race(() => withdraw(huda, "JAN.B.SEAT"), () => mark_unsafe(sami, "a"))
    is_back = not is_refused(withdrawn, "stopped")
    action = if is_back { "Set aside: chair A is stopped" } else { "Failed: discard" }
    expect print_order(sami)[0].lines.has("seat | {action} | JAN.B.SEAT")
    expect list_builds(sami).text_at("builds.0.status") == "stopped" and shelf_size(sami) == 14
  })
}

test "whatever fails, a withdrawal is saved whole or not at all" with scenarios {
  set_time_limit(120s)
  with_server(() => {
    huda = open_shipment()
    _ = commit_first_order(huda)
    _ = shelve(huda, three_seats())
    whole = records(huda)
    _ = report(huda, "JAN.B.SEAT")
    short = records(huda)
    reply = simulate(() => withdraw(huda, "JAN.B.SEAT"))

    after = records(huda)
    expect after == whole or (after == short and reply.end is not :status(200))
    expect withdraw(huda, "JAN.B.SEAT").status() == 200 and records(huda) == whole
  })
}

// ## Every route

// Takes a shipment through every step, and leaves it with more to plan.
fn set_up_workshop(name: Str) -> Customer {
  (huda, helper, leaver) = (log_in("huda"), volunteer(name), volunteer("{name}-leaver"))
  shipment = "/shipments/{name}"
  _ = helper.post("/shipments", json.object().put("code", name).put("description", name).finish())
  _ = upload(helper, two_chairs() + rows("E"), "{shipment}/chairs")
  _ = upload(helper, rows("B", [:right_brake]), "{shipment}/chairs?replace=true")
  _ = huda.post("{shipment}/orders", approval(huda, name))
  _ = upload(
    helper,
    rows("C", [:seat]) + rows("D") + rows("U", frame: :unsafe),
    "{shipment}/chairs",
  )
  _ = mark_unsafe(helper, "B", name)
  _ = shelve(helper, spare_seat(name) + spare_seat("{name}-2"))
  _ = report(helper, "{name.upper_ascii()}.E.SEAT", "E", name)
  _ = fit(huda, "seat", "{name.upper_ascii()}-2", "E", name)
  _ = report(helper, "{name.upper_ascii()}.E.BACKREST", "E", name)
  _ = withdraw(huda, "{name.upper_ascii()}.E.BACKREST", "E", name)
  _ = finish(huda, "E", name)
  _ = set_needs(huda, [("18 in", 2)])
  _ = huda.post("{shipment}/choices", `{"type":"pin_repair","chair":"C"}`)

  id = anonymous().post("/login", login("{name}-leaver")).text_at("id")
  expect huda.delete("/members/{id}").status() == 204
  Customer {
    people: [huda, helper],
    refused: [
      (leaver, "/* except /login /healthz"),
      (helper, "/members/*"),
      (helper, "PUT DELETE /*"),
      (helper, "POST /shipments/:code/choices"),
      (helper, "POST /shipments/:code/orders"),
      (helper, "POST /shipments/:code/chairs/:tag/replacements"),
      (helper, "POST /shipments/:code/chairs/:tag/finish"),
    ],
  }
}

test "each route refuses strangers, and volunteers can't decide" with scenarios {
  set_time_limit(5m)
  access_test.run(with_server, set_up_workshop, [:shared("/*")])
}

test "no sequence of requests breaks a rule or panics" (seed: request_search.Seed) with scenarios {
  set_time_limit(5m)
  request_search.run(with_server, seed, set_up_workshop)
}
