// Withdrawing a failure that was reported by mistake.
import server/scenarios { TestClient }
import ../parts { Kind }
import ../sample_rows { rows, spare_seat }
import ./setups { commit_first_order }
import ./steps {
  add_shipment, choose, commit, finish, fit, is_refused, list_builds, mark_unsafe, open_shipment,
  print_order, records, report, restart, shelf_size, shelve, upload, volunteer, with_server,
  withdraw,
}

with scenarios

// Commits the first order, and shelves the seat S1. B's seat is then reported, and that's
// withdrawn. Returns huda and a volunteer.
fn with_a_withdrawn_failure() -> (TestClient, TestClient) {
  (huda, sami) = (open_shipment(), volunteer("sami"))
  _ = commit_first_order(huda)
  _ = shelve(huda, spare_seat("S1"))
  before = records(sami)
  expect report(sami, "JAN.B.SEAT").status() == 200
  expect withdraw(sami, "JAN.B.SEAT").status() == 403
  build = withdraw(huda, "jan.b.seat")
  expect build.status() == 200 and build.body == list_builds(sami).json_at("builds.0")
  expect records(sami) == before
  (huda, sami)
}

test "a withdrawal leaves everything as it was before the report, even after a restart" {
  with_server(() => {
    (_, sami) = with_a_withdrawn_failure()
    listed = list_builds(sami)
    expect listed.text_at("builds.0.status") == "building"
    expect listed.int_at("builds.0.parts.size") == 12
    expect listed.json_at("builds.0.failed") == "[]" and listed.json_at("builds.0.empty") == "[]"
    [strip_b, build_a] = print_order(sami) else { panic("there are two sheets") }
    expect build_a.lines.has("seat | Fit from chair B | JAN.B.SEAT")
    expect strip_b.lines.has("seat | Give to chair A | JAN.B.SEAT")
    expect shelf_size(sami) == 12 and sami.get("/needs").int_at("needs.0.chairs") == 2

    before = records(sami)
    restart()
    expect records(sami) == before
  })
}

test "a repeated withdrawal keeps a sign-off, but a new one doesn't bring it back" {
  with_server(() => {
    (huda, _) = with_a_withdrawn_failure()
    signed = finish(huda)
    again = withdraw(huda, "JAN.B.SEAT")
    expect again.status() == 200 and again.text_at("status") == "finished"
    expect withdraw(huda, "JAN.A.BACKREST").body == signed.body

    _ = report(huda, "JAN.A.LEFT_BRAKE")
    expect withdraw(huda, "JAN.A.LEFT_BRAKE").text_at("status") == "building"
    expect print_order(huda)[1].lines.has("left brake | Keep | JAN.A.LEFT_BRAKE")
    expect finish(huda).text_at("status") == "finished"
  })
}

test "a withdrawal leaves other failures alone, and its part can be reported again" {
  with_server(() => {
    (huda, _) = with_a_withdrawn_failure()
    _ = report(huda, "JAN.A.LEFT_BRAKE")
    _ = report(huda, "JAN.A.RIGHT_BRAKE")
    build = withdraw(huda, "JAN.A.LEFT_BRAKE")
    expect build.text_at("status") == "short_of_parts" and build.int_at("parts.size") == 11
    expect build.json_at("failed") == `["JAN.A.RIGHT_BRAKE"]`
    expect build.int_at("empty.size") == 1 and build.text_at("empty.0.slot") == "right_brake"
    expect build.json_at("empty.0.spares") == `["JAN.B.RIGHT_BRAKE"]`

    again = report(huda, "JAN.A.LEFT_BRAKE")
    expect again.int_at("parts.size") == 10
    expect again.json_at("failed") == `["JAN.A.LEFT_BRAKE","JAN.A.RIGHT_BRAKE"]`
  })
}

test "a part only goes back if its slot is empty, whichever part left it last" {
  with_server(() => {
    (huda, _) = with_a_withdrawn_failure()
    _ = report(huda, "JAN.B.SEAT")
    _ = fit(huda, "seat", "S1")
    expect finish(huda).status() == 200
    before = records(huda)
    expect is_refused(withdraw(huda, "JAN.B.SEAT"), "slot_filled") and records(huda) == before

    _ = report(huda, "S1")
    with_spare = withdraw(huda, "S1")
    expect with_spare.text_at("status") == "building"
    expect with_spare.json_at("failed") == `["JAN.B.SEAT"]`
    expect print_order(huda)[1].lines.has("seat | Fit from the shelf | S1")

    _ = report(huda, "S1")
    as_planned = withdraw(huda, "JAN.B.SEAT")
    expect as_planned.text_at("status") == "building" and as_planned.json_at("failed") == `["S1"]`
    expect as_planned.text_at("parts.10.part.label") == "JAN.B.SEAT"
    expect print_order(huda)[1].lines.has("seat | Fit from chair B | JAN.B.SEAT")
    expect shelf_size(huda) == 11 and is_refused(shelve(huda, spare_seat("S1")), "taken")
  })
}

test "a failure is withdrawn in its own build, and every shipment's pages follow" {
  with_server(() => {
    (huda, _) = with_a_withdrawn_failure()
    add_shipment(huda, "feb")
    _ = upload(huda, rows("A", broken: [:backrest]), "/shipments/feb/chairs")
    expect commit(huda, "feb").status() == 201 and shelf_size(huda) == 11
    expect report(huda, "JAN.B.BACKREST", "a", "feb").status() == 200
    expect is_refused(withdraw(huda, "JAN.B.BACKREST"), "not_in_build")
    expect print_order(huda)[0].lines.has("backrest | Failed: discard | JAN.B.BACKREST")

    expect withdraw(huda, "JAN.B.BACKREST", "a", "feb").status() == 200
    expect print_order(huda)[0].lines.has("backrest | Put on the shelf | JAN.B.BACKREST")
    expect print_order(huda, 1, "feb")[0].lines
      .has("backrest | Fit from the shelf | JAN.B.BACKREST")
    expect shelf_size(huda) == 11
  })
}

test "a refused withdrawal changes nothing" {
  with_server(() => {
    (huda, _) = with_a_withdrawn_failure()
    expect is_refused(withdraw(huda, "S1"), "not_in_build")
    _ = upload(huda, rows("C"))
    _ = commit(huda)
    _ = report(huda, "JAN.C.SEAT", "c")
    _ = report(huda, "JAN.B.SEAT")
    before = records(huda)
    for label in ["S1", "JAN.A.SEAT", "JAN.C.SEAT", "JAN.C.BACKREST", "%20", "x".repeat(2_000)] {
      expect is_refused(withdraw(huda, label), "not_in_build")
    }

    expect is_refused(withdraw(huda, "JAN.B.SEAT", "b"), "not_a_build")
    expect withdraw(huda, "JAN.B.SEAT", "z").status() == 404
    expect records(huda) == before

    _ = mark_unsafe(huda, "a")
    expect is_refused(withdraw(huda, "JAN.B.SEAT"), "stopped")
    expect print_order(huda)[0].lines.has("seat | Failed: discard | JAN.B.SEAT")
  })
}

test "a wheel or caster only goes back if it matches the one that's now on the other side" {
  with_server(() => {
    (kind, size, smaller) = each((Kind.wheel, "24 in", "22 in"), (Kind.caster, "8 in", "6 in"))
    right = kind.slots()[1]
    huda = open_shipment()
    _ = upload(huda, rows("A", [right], sizes: [(right, smaller)]))
    _ = shelve(huda, "SAME,{kind},,good,{size},standard,solid")
    _ = commit(huda)
    (odd_size, odd_tire) = each((size, "air"), (smaller, "solid"))
    _ = shelve(huda, "ODD,{kind},,good,{odd_size},standard,{odd_tire}")
    left = "jan.a.left_{kind}"
    _ = report(huda, left)
    _ = report(huda, "SAME")
    expect fit(huda, right.name, "ODD").status() == 200

    before = records(huda)
    expect is_refused(withdraw(huda, left), "does_not_fit")
    expect is_refused(withdraw(huda, "SAME"), "slot_filled")  // It doesn't change sides.
    expect records(huda) == before

    _ = report(huda, "ODD")
    expect withdraw(huda, left).status() == 200 and withdraw(huda, "SAME").status() == 200
    expect finish(huda).text_at("status") == "finished"
  })
}

test "however a part reached its build, its lines read as before once its failure is withdrawn" {
  with_server(() => {
    huda = open_shipment()
    _ = upload(huda, rows("A") + rows("B", [:right_wheel], frame: :unsafe))
    _ = choose(
      huda,
      `{"type":"pin_part","part":"JAN.A.LEFT_WHEEL","chair":"A","slot":"right_wheel"}`,
    )
    _ = commit(huda)

    // The wheel that A gave up to the shelf comes back as a replacement, on its other side.
    _ = report(huda, "JAN.B.LEFT_WHEEL")
    expect fit(huda, "left_wheel", "JAN.A.RIGHT_WHEEL").status() == 200
    expect print_order(huda)[1].lines[..4] == [
      "right wheel | Take off, and put on the shelf | JAN.A.RIGHT_WHEEL",
      "left wheel | Failed: discard | JAN.B.LEFT_WHEEL",
      "left wheel | Fit from the shelf | JAN.A.RIGHT_WHEEL",
      "right wheel | Move from the other side | JAN.A.LEFT_WHEEL",
    ]

    before = records(huda)
    for label in ["JAN.A.LEFT_WHEEL", "JAN.A.RIGHT_WHEEL"] {
      expect report(huda, label).status() == 200
      restart()
      expect withdraw(huda, label).status() == 200 and records(huda) == before
    }
  })
}
