// Committing a plan, and showing and printing its order.
import server/scenarios
import ../parts { Kind }
import ../sample_rows { rows, spare_seat }
import ./setups { two_chairs }
import ./steps {
  approval, choose, commit, open_shipment, plan, print_order, replacing, restart, set_needs,
  sheet_fields, shelve, upload, volunteer, with_server,
}

with scenarios

test "a commit saves the sheets, and updates the shelf and the needs" {
  with_server(() => {
    (huda, sami) = (open_shipment(), volunteer("sami"))
    _ = upload(sami, rows("A", [:seat, :backrest, :left_wheel]) + rows("B", [:left_brake, :seat]))
    _ = shelve(sami, spare_seat("S1"))
    _ = set_needs(huda, [("18 in", 3)])
    seen = plan(huda)
    expect commit(sami).status() == 403
    expect commit(huda).int_at("number") == 1

    restart()
    order = sami.get("/shipments/jan/orders/1")
    for field in sheet_fields { expect order.json_at(field) == seen.json_at(field) }

    // A had nine parts, and B took one of them.
    spares = sami.get("/spares")
    expect spares.int_at("total") == 8
      and not spares.contains("S1")
      and not spares.contains("LEFT_BRAKE")
    expect sami.get("/needs").int_at("needs.0.chairs") == 2
    expect sami.get("/shipments/jan/chairs").text_at("chairs.0.fate") == "stripped"
    expect commit(huda).text_at("error") == "empty_plan"
  })
}

test "an old sheet can't bring back a used spare or a committed chair" {
  with_server(() => {
    huda = open_shipment()
    _ = upload(huda, rows("A", [:seat]))
    _ = shelve(huda, spare_seat("S1"))
    expect commit(huda).status() == 201
    expect shelve(huda, spare_seat("S1")).text_at("error") == "taken"
    expect upload(huda, rows("A", [:seat])).int_at("unchanged") == 1
    expect upload(huda, rows("A"), replacing).text_at("error") == "committed"
    expect huda.delete("/shipments/jan/chairs/A").text_at("error") == "committed"
    expect choose(huda, `{"type":"pin_strip","chair":"A"}`).status() == 400
    expect plan(huda).int_at("build_sheets.size") == 0
  })
}

test "a plan isn't committed if it has changed since it was seen" {
  with_server(() => {
    huda = open_shipment()
    _ = upload(huda, two_chairs())
    seen = approval(huda)
    _ = upload(huda, rows("B", [:left_brake], frame: :unsafe), replacing)
    expect huda.post("/shipments/jan/orders", seen).text_at("error") == "plan_changed"
    expect huda.get("/shipments/jan/orders/1").status() == 404
  })
}

test "a plan isn't committed while a choice is unmet" {
  with_server(() => {
    huda = open_shipment()
    _ = upload(huda, two_chairs())
    _ = choose(huda, `{"type":"reject_strip","chair":"A"}`)
    _ = choose(huda, `{"type":"pin_strip","chair":"A"}`)
    expect commit(huda).text_at("error") == "unmet_choices"
  })
}

test "chairs that wait can be planned later, and rejections still apply to them" {
  with_server(() => {
    huda = open_shipment()
    _ = upload(huda, rows("A") + rows("B", [:seat], width: "16 in") + rows("C"))
    _ = choose(huda, `{"type":"pin_repair","chair":"A"}`)
    _ = choose(huda, `{"type":"reject_repair","chair":"C"}`)
    expect commit(huda).int_at("build_sheets.size") == 1

    _ = shelve(huda, "S1,seat,,good,40 cm,standard,\n")
    second = commit(huda)
    expect second.int_at("number") == 2 and second.int_at("build_sheets.size") == 1
    expect second.text_at("build_sheets.0.chair") == "B"
  })
}

test "an order prints as a sheet for each chair" {
  with_server(() => {
    huda = open_shipment()
    fittings: List<(Kind, Str)> = Kind.all.map(kind => (kind, "<b>"))
    donor = rows("U", frame: :unsafe, fittings: fittings)
    _ = upload(huda, rows("A", broken: [:seat], fittings: fittings) + donor)
    _ = commit(huda)
    printed = huda.get("/shipments/jan/orders/1/print").body
    expect printed.count("<section>") == 2 and printed.count("Never rebuild it") == 1
    expect printed.contains("<td>seat</td><td>Give to chair A</td><td>JAN.U.SEAT</td>")
    expect printed.contains("<td>seat</td><td>Take off, and discard</td>")
    expect printed.contains("<td>seat</td><td>Fit from chair U</td><td>JAN.U.SEAT</td>")
    expect printed.contains("good, 610 mm (24 in), solid tire, &lt;b&gt;")
    expect not printed.contains("<b>")
  })
}

test "each order shows and prints its own sheets" {
  with_server(() => {
    huda = open_shipment()
    for tag in ["A", "C"] {
      _ = upload(huda, rows(tag))
      expect commit(huda).status() == 201
    }

    for (number, tag) in [(1, "A"), (2, "C")] {
      order = huda.get("/shipments/jan/orders/{number}")
      expect order.int_at("number") == number
      expect order.int_at("build_sheets.size") == 1 and order.int_at("stripping_sheets.size") == 0
      expect order.text_at("build_sheets.0.chair") == tag
      expect print_order(huda, number).map(sheet => sheet.heading) == ["Build chair {tag}"]
    }

    expect huda.get("/shipments/jan/orders/3").status() == 404
    expect huda.get("/shipments/jan/orders/3/print").status() == 404
  })
}
