// The work at the bench: listing builds, reporting failures, fitting spares and signing off.
import json
import server/scenarios { Reply, TestClient, anonymous }
import ../parts { Slot }
import ../printed { PrintedSheet }
import ../sample_rows { rows, spare_seat }
import ../samples { rolling, wheels }
import ./setups { commit_first_order, three_seats, with_a_failed_seat }
import ./steps {
  add_shipment, approval, choose, commit, finish, fit, is_refused, list_builds, mark_unsafe,
  open_shipment, outline, plan, print_order, reject_part, report, restart, shelf_size, shelve,
  upload, volunteer, with_server, withdraw,
}

with scenarios

// Each empty slot's wheels and spares, as in "610 air, 610 solid: W1 W2".
fn wheels_wanted(build: Reply) -> List<Text> {
  List.filled_by(build.int_at("empty.size"), at => {
    takes = List.filled_by(build.int_at("empty.{at}.takes.size"), nth => {
      design = json.parse(build.json_at("empty.{at}.takes.{nth}"))
      "{design.at("size").int()} {design.at("tire").text()}"
    })

    spares = json.decode<List<Text>>(build.json_at("empty.{at}.spares"))
    "{takes.join(", ")}: {spares.join(" ")}"
  })
}

// Goes on from `with_a_failed_seat`, until A has the seat S2 and is signed off.
fn with_a_finished_chair() -> (TestClient, TestClient) {
  (huda, sami) = with_a_failed_seat()
  expect is_refused(finish(huda), "short_of_parts")
  expect fit(huda, "seat", "S2").text_at("status") == "building"
  expect finish(sami).status() == 403
  signed = finish(huda)
  expect signed.status() == 200 and signed.text_at("status") == "finished"
  (huda, sami)
}

// Each thing that can be done to a build.
fn every_action(huda: TestClient, tag: Str, shipment: Str = "jan") -> List<Reply> {
  [
    report(huda, "JAN.B.SEAT", tag, shipment),
    fit(huda, "seat", "S1", tag, shipment),
    finish(huda, tag, shipment),
    withdraw(huda, "JAN.B.SEAT", tag, shipment),
    withdraw(huda, "JAN.A.BACKREST", tag, shipment),
  ]
}

test "the builds are the repairs of every order in the shipment, sorted by tag" {
  with_server(() => {
    (huda, sami) = (open_shipment(), volunteer("sami"))
    add_shipment(huda, "feb")
    first = commit_first_order(huda, others: rows("C"))
    _ = upload(huda, rows("A2"))
    expect commit(huda).status() == 201
    _ = upload(huda, rows("W"))
    _ = mark_unsafe(sami, "c")

    listed = list_builds(sami)
    expect listed.int_at("builds.size") == 3
    expected = [("A", 1, "building"), ("A2", 2, "building"), ("C", 1, "stopped")]
    for at, (tag, number, status) in expected {
      expect listed.text_at("builds.{at}.chair") == tag
      expect listed.int_at("builds.{at}.order") == number
      expect listed.text_at("builds.{at}.status") == status
      expect listed.int_at("builds.{at}.parts.size") == 12
    }

    for at in 0..12 {
      for field in ["slot", "part"] {
        expect listed.json_at("builds.0.parts.{at}.{field}")
          == first.json_at("build_sheets.0.parts.{at}.{field}")
      }
    }

    expect list_builds(sami, "feb").body == `{"builds":[]}`
    expect list_builds(sami, "mar").status() == 404 and list_builds(anonymous()).status() == 401
  })
}

test "a failure empties its slot, and changes nothing else" {
  with_server(() => {
    (huda, sami) = (open_shipment(), volunteer("sami"))
    committed = commit_first_order(huda)
    _ = shelve(huda, three_seats())
    (chairs, needs) = (sami.get("/shipments/jan/chairs"), sami.get("/needs"))
    before = list_builds(sami)
    expect shelf_size(sami) == 14 and before.int_at("builds.size") == 1
    expect before.text_at("builds.0.chair") == "A" and before.int_at("builds.0.order") == 1
    expect before.text_at("builds.0.status") == "building"
    expect before.int_at("builds.0.parts.size") == 12
    expect before.text_at("builds.0.parts.10.part.label") == "JAN.B.SEAT"
    expect before.json_at("builds.0.failed") == "[]" and before.json_at("builds.0.empty") == "[]"

    build = report(sami, "jan.b.seat")
    expect build.status() == 200 and build.body == list_builds(sami).json_at("builds.0")
    expect build.text_at("status") == "short_of_parts" and build.int_at("parts.size") == 11
    expect build.json_at("failed") == `["JAN.B.SEAT"]`
    expect build.int_at("empty.size") == 1 and build.text_at("empty.0.slot") == "seat"
    expect build.json_at("empty.0.takes") == `[{"kind":"seat","size":457,"fitting":"standard"}]`
    expect build.json_at("empty.0.spares") == `["S2","S1"]`
    expect report(sami, "JAN.B.SEAT").body == build.body

    expect sami.get("/shipments/jan/orders/1").body == committed.body and shelf_size(sami) == 14
    expect sami.get("/shipments/jan/chairs").body == chairs.body
    expect sami.get("/needs").body == needs.body
  })
}

test "a part can only fail in the build that has it" {
  with_server(() => {
    (huda, sami) = with_a_failed_seat()
    _ = upload(huda, rows("C"))
    _ = commit(huda)
    before = list_builds(sami)
    for label in ["JAN.B.BACKREST", "JAN.C.SEAT", "JAN.A.SEAT", "S1", "", "x".repeat(20_000)] {
      expect is_refused(report(sami, label), "not_in_build")
    }

    expect is_refused(report(sami, "JAN.B.SEAT", "c"), "not_in_build")
    expect list_builds(sami).body == before.body
  })
}

test "the head mechanic moves a spare that fits to an empty slot" {
  with_server(() => {
    (huda, sami) = with_a_failed_seat()
    (before, order) = (list_builds(sami), sami.get("/shipments/jan/orders/1"))
    expect is_refused(fit(huda, "seat", "S3"), "does_not_fit")
    expect is_refused(fit(huda, "seat", "JAN.B.BACKREST"), "does_not_fit")
    for label in ["JAN.B.SEAT", "JAN.A.BACKREST", "x".repeat(20_000)] {
      expect is_refused(fit(huda, "seat", label), "not_on_shelf")
    }

    expect fit(sami, "seat", "S2").status() == 403 and fit(huda, "roof", "S2").status() == 400
    expect list_builds(sami).body == before.body and shelf_size(sami) == 14

    build = fit(huda, "seat", "s2")
    expect build.status() == 200 and build.text_at("status") == "building"
    expect build.text_at("parts.10.slot") == "seat" and build.text_at("parts.10.part.label") == "S2"
    expect fit(huda, "seat", "S2").body == build.body
    expect report(huda, "JAN.B.SEAT").body == build.body
    expect fit(huda, "backrest", "JAN.A.BACKREST").body == build.body
    for label in ["S1", "S9"] { expect is_refused(fit(huda, "seat", label), "slot_filled") }
    expect list_builds(sami).json_at("builds.0") == build.body and shelf_size(sami) == 13
    expect is_refused(shelve(sami, spare_seat("S2")), "taken")
    expect sami.get("/shipments/jan/orders/1").body == order.body
  })
}

test "a replacement may take a spare that a plan wants, but not one that's rejected" {
  with_server(() => {
    (huda, _) = with_a_failed_seat()
    add_shipment(huda, "feb")
    _ = upload(huda, rows("D", broken: [:seat]), "/shipments/feb/chairs")
    for label in ["S2", "S3"] {
      _ = reject_part(huda, label, "feb")
      expect is_refused(fit(huda, "seat", label), "rejected")
    }

    expect list_builds(huda).json_at("builds.0.empty.0.spares") == `["S1"]`
    is_pinned = each(false, true)
    if is_pinned {
      _ = choose(huda, `{"type":"pin_part","part":"S1","chair":"D","slot":"seat"}`, "feb")
    }

    expect plan(huda, "feb").text_at("build_sheets.0.parts.10.part.label") == "S1"
    seen = approval(huda, "feb")
    expect fit(huda, "seat", "S1").status() == 200
    expect is_refused(huda.post("/shipments/feb/orders", seen), "plan_changed")
    expect plan(huda, "feb").json_at("not_repaired")
      == `[{"chair":"D","reason":"short_of_parts","kinds":["seat"]}]`
    if is_pinned { expect is_refused(commit(huda, "feb"), "unmet_choices") }
  })
}

test "a wheel has to match the one that's now on the other side" {
  with_server(() => {
    huda = open_shipment()
    _ = upload(huda, rows("A", air: rolling))
    _ = commit(huda)
    spares = """
      W1,wheel,,good,24 in,standard,solid
      W2,wheel,,good,24 in,standard,solid
      W3,wheel,,worn,24 in,standard,air
      W4,wheel,,good,22 in,standard,air
      """
    expect shelve(huda, spares).int_at("added") == 4

    expect wheels_wanted(report(huda, "JAN.A.LEFT_WHEEL")) == ["610 air: W3"]
    expect is_refused(fit(huda, "left_wheel", "W1"), "does_not_fit")

    either: Text = "610 air, 610 solid: W1 W2 W3"
    expect wheels_wanted(report(huda, "JAN.A.RIGHT_WHEEL")) == [either, either]
    expect is_refused(fit(huda, "left_wheel", "W4"), "does_not_fit")

    expect wheels_wanted(fit(huda, "left_wheel", "W1")) == ["610 solid: W2"]
    expect is_refused(fit(huda, "right_wheel", "W3"), "does_not_fit")
    expect is_refused(fit(huda, "right_wheel", "W1"), "not_on_shelf")
    expect fit(huda, "right_wheel", "W2").text_at("status") == "building"
  })
}

test "a frame that came with odd wheels takes either size, and is offered the five best spares" {
  with_server(() => {
    huda = open_shipment()
    _ = upload(huda, rows("A", [:right_wheel], sizes: [(:right_wheel, "22 in")]))
    _ = shelve(huda, "W0,wheel,,good,24 in,standard,solid\n")
    _ = commit(huda)
    _ = shelve(huda, """
      A1,wheel,,worn,22 in,standard,air
      W1,wheel,,good,24 in,standard,solid
      W2,wheel,,good,22 in,standard,air
      W3,wheel,,good,24 in,other,air
      W4,wheel,,worn,24 in,standard,solid
      """)
    _ = report(huda, "W0")
    takes = "559 air, 559 solid, 610 air, 610 solid"
    expect wheels_wanted(report(huda, "JAN.A.LEFT_WHEEL"))[1] == "{takes}: W1 W2 A1 W4"

    for number in 10..17 {
      _ = shelve(huda, "W{number},wheel,,good,24 in,standard,air\n")
    }

    for label in ["W10", "W11", "W12", "W13"] { _ = reject_part(huda, label) }

    expect wheels_wanted(report(huda, "W0"))[0] == "{takes}: W1 W14 W15 W16 W2"
  })
}

test "of two odd wheels the left is kept, but an empty slot lists the smaller size first" {
  (smaller, given, unused) = each((Slot.right_wheel, "W24", "W22"), (Slot.left_wheel, "W22", "W24"))
  with_server(() => {
    huda = open_shipment()
    _ = upload(huda, rows("A", air: wheels, sizes: [(smaller, "22 in")]))
    _ = shelve(huda, "W22,wheel,,good,22 in,standard,air\nW24,wheel,,good,24 in,standard,air\n")
    expect outline(huda) == ["A gets {given}"]
    expect commit(huda).text_at("build_sheets.0.parts.0.part.label") == "JAN.A.LEFT_WHEEL"

    _ = report(huda, "JAN.A.LEFT_WHEEL")
    either = "559 air, 559 solid, 610 air, 610 solid: JAN.A.RIGHT_WHEEL {unused}"
    expect wheels_wanted(report(huda, given)) == [either, either]
  })
}

test "a sign-off outlasts a restart, and a repeat of any action" {
  with_server(() => {
    (huda, sami) = with_a_finished_chair()
    restart()
    build = list_builds(sami).json_at("builds.0")
    expect list_builds(sami).text_at("builds.0.status") == "finished"
    expect finish(huda).body == build and fit(huda, "seat", "S2").body == build
    expect report(sami, "JAN.B.SEAT").body == build
    expect sami.get("/shipments/jan/chairs").text_at("chairs.0.fate") == "repaired"
    expect sami.get("/needs").int_at("needs.0.chairs") == 2
  })
}

test "a failure takes a sign-off away, until it's given again" {
  with_server(() => {
    (huda, sami) = with_a_finished_chair()
    build = report(sami, "S2")
    expect build.text_at("status") == "short_of_parts"
    expect build.json_at("failed") == `["JAN.B.SEAT","S2"]`
    expect build.json_at("empty.0.spares") == `["S1"]`
    expect is_refused(shelve(sami, spare_seat("S2")), "taken")
    expect is_refused(fit(huda, "seat", "S2"), "not_on_shelf")

    expect fit(huda, "seat", "S1").text_at("status") == "building"
    expect finish(huda).text_at("status") == "finished" and shelf_size(sami) == 12
  })
}

test "a finished chair that's marked unsafe is stopped" {
  with_server(() => {
    (huda, sami) = with_a_finished_chair()
    expect mark_unsafe(sami, "a").status() == 200
    expect list_builds(sami).text_at("builds.0.status") == "stopped"
    for reply in [report(huda, "S2"), fit(huda, "seat", "S1"), finish(huda)] {
      expect is_refused(reply, "stopped")
    }

    expect shelf_size(sami) == 13 and not sami.get("/spares").contains("S2")
  })
}

test "only a build that isn't stopped can be worked on" {
  with_server(() => {
    (huda, sami) = with_a_failed_seat()
    _ = upload(huda, rows("W"))
    for tag in ["b", "w"] {
      expect every_action(huda, tag).all(reply => is_refused(reply, "not_a_build"))
    }

    for (tag, shipment) in [("z", "jan"), ("a.b", "jan"), ("a", "feb")] {
      expect every_action(huda, tag, shipment).all(reply => reply.status() == 404)
    }

    _ = mark_unsafe(sami, "a")
    expect every_action(huda, "a").all(reply => is_refused(reply, "stopped"))
    expect list_builds(sami).text_at("builds.0.status") == "stopped"
    expect list_builds(sami).json_at("builds.0.empty") == `[{"slot":"seat","takes":[],"spares":[]}]`
  })
}

test "a printed order shows each build as it now stands" {
  with_server(() => {
    (huda, sami) = (open_shipment(), volunteer("sami"))
    _ = commit_first_order(huda)
    _ = shelve(huda, three_seats())
    var expected = print_order(sami)
    failed: Text = "seat | Failed: discard | JAN.B.SEAT"

    _ = report(sami, "jan.b.seat")
    expected[0].lines[10] = failed
    expected[1].lines.insert(1, failed)
    expected[1].lines[12] = "seat | Waiting for a part | "
    expect print_order(sami) == expected

    _ = fit(huda, "seat", "S2")
    expected[1].lines[12] = "seat | Fit from the shelf | S2"
    expect print_order(sami) == expected
    expect finish(huda).status() == 200 and print_order(sami) == expected

    _ = mark_unsafe(sami, "a")
    expected[1] = PrintedSheet {
      heading: "Do not build chair A",
      warning: "This frame is unsafe. Do not build it.",
      lines: ["seat | Take off, and discard | "],
    }

    expect print_order(sami) == expected
  })
}

test "no page sends a part to the shelf once it has failed in another shipment" {
  with_server(() => {
    huda = open_shipment()
    _ = upload(huda, rows("A", air: [:left_wheel]) + rows("B", frame: :unsafe))
    _ = commit(huda)
    var expected = print_order(huda)
    expect expected[0].lines[10] == "seat | Put on the shelf | JAN.B.SEAT"
    expect expected[1].lines[0] == "left wheel | Take off, and put on the shelf | JAN.A.LEFT_WHEEL"

    add_shipment(huda, "feb")
    sheet = rows("A", [:seat, :left_wheel], air: rolling)
    _ = upload(huda, sheet, "/shipments/feb/chairs")
    _ = commit(huda, "feb")
    for label in ["JAN.B.SEAT", "JAN.A.LEFT_WHEEL"] {
      expect report(huda, label, "a", "feb").status() == 200
    }

    expected[0].lines[10] = "seat | Failed: discard | JAN.B.SEAT"
    expected[1].lines[0] = "left wheel | Take off, and discard | JAN.A.LEFT_WHEEL"
    expect print_order(huda) == expected
  })
}
