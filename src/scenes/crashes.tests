// A change is saved whole or not at all, whatever befalls the server, its disk or the network.
import server/scenarios
import ../sample_rows { rows, spare_seat }
import ./setups { commit_first_order, three_seats, with_a_failed_seat }
import ./steps {
  approval, fit, list_builds, open_shipment, records, report, shelf_size, shelve, upload,
  with_server, withdraw,
}

with scenarios

test "whatever fails, a commit is saved whole or not at all, and only once" {
  set_time_limit(120s)
  with_server(() => {
    huda = open_shipment()
    _ = upload(huda, rows("A", [:seat, :backrest]) + rows("U", [:seat], frame: :unsafe))
    _ = shelve(huda, spare_seat("S1"))
    seen = approval(huda)
    reply = simulate(() => huda.post("/shipments/jan/orders", seen))

    is_saved = huda.get("/shipments/jan/orders/1").status() == 200
    if reply.end is :status(201) { expect is_saved }
    expect huda.get("/spares").int_at("total") == if is_saved { 10 } else { 1 }

    // A mechanic who got no reply tries again.
    expect huda.post("/shipments/jan/orders", seen).status() == if is_saved { 409 } else { 201 }
    expect huda.get("/spares").int_at("total") == 10
    expect huda.get("/shipments").int_at("shipments.0.orders") == 1
  })
}

test "whatever fails, a replacement is saved whole or not at all, and only once" {
  set_time_limit(120s)
  with_server(() => {
    (huda, _) = with_a_failed_seat()
    reply = simulate(() => fit(huda, "seat", "S2"))

    is_saved = list_builds(huda).text_at("builds.0.status") == "building"
    if reply.end is :status(200) { expect is_saved }
    expect shelf_size(huda) == if is_saved { 13 } else { 14 }
    expect fit(huda, "seat", "S2").text_at("status") == "building" and shelf_size(huda) == 13
  })
}

test "whatever fails, a withdrawal is saved whole or not at all" {
  set_time_limit(120s)
  with_server(() => {
    huda = open_shipment()
    _ = commit_first_order(huda)
    _ = shelve(huda, three_seats())
    whole = records(huda)
    _ = report(huda, "JAN.B.SEAT")
    short = records(huda)
    reply = simulate(() => withdraw(huda, "JAN.B.SEAT"))

    after = records(huda)
    expect after == whole or (after == short and reply.end is not :status(200))
    expect withdraw(huda, "JAN.B.SEAT").status() == 200 and records(huda) == whole
  })
}
