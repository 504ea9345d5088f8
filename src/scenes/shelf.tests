// The shelf of spares, and the widths that are needed.
import server/scenarios
import ../sample_rows { rows, spare_seat }
import ../samples { wheels }
import ./steps {
  commit, log_in, open_shipment, print_order, set_needs, shelf_size, shelve, upload, volunteer,
  with_server,
}

with scenarios

test "each spare is on the shelf once, however often its sheet is sent" {
  with_server(() => {
    (huda, sami) = (log_in("huda"), volunteer("sami"))
    expect shelve(sami, spare_seat("s1") + spare_seat("s2")).int_at("added") == 2
    expect shelve(sami, spare_seat("S1")).int_at("unchanged") == 1
    expect shelve(sami, spare_seat("S0") + "S1,brake,left,good,,push,\n").json_at("codes")
      == `["S1"]`
    expect shelve(sami, "S3,brake,,good,,push,\n").status() == 422

    first = sami.get("/spares?limit=1")
    expect first.int_at("total") == 2 and first.text_at("spares.0.label") == "S1"
    expect sami.get("/spares?from={first.text_at("next")}").text_at("spares.0.label") == "S2"

    expect sami.delete("/spares/s1").status() == 403
    expect huda.delete("/spares/s1").status() == 204
    expect huda.delete("/spares/s1").status() == 404
  })
}

test "a refused sheet of spares says that nothing was saved" {
  with_server(() => {
    huda = log_in("huda")
    _ = shelve(huda, spare_seat("S1"))
    reply = shelve(huda, spare_seat("S0") + "S1,brake,left,good,,push,\n")
    expect reply.status() == 409 and reply.text_at("error") == "taken"
    expect reply.text_at("message").starts_with("Nothing was saved.")
    expect not reply.contains("unsafe") and huda.get("/spares").int_at("total") == 1
  })
}

test "a deleted spare comes back with its sheet, but a deleted part from a chair can't" {
  with_server(() => {
    huda = open_shipment()
    _ = upload(huda, rows("B", frame: :unsafe, air: wheels))
    _ = shelve(huda, spare_seat("S1"))
    expect commit(huda).status() == 201
    for label in ["S1", "JAN.B.SEAT"] { expect huda.delete("/spares/{label}").status() == 204 }

    again = shelve(huda, spare_seat("S1"))
    expect again.status() == 200 and again.int_at("added") == 1
    refused = shelve(huda, spare_seat("JAN.B.SEAT"))
    expect refused.status() == 422 and refused.text_at("problems.0.column") == "label"
    expect shelf_size(huda) == 12
    expect print_order(huda)[0].lines.has("seat | Put on the shelf | JAN.B.SEAT")
  })
}

test "the head mechanic says which widths are needed" {
  with_server(() => {
    (huda, sami) = (log_in("huda"), volunteer("sami"))
    expect set_needs(sami, [("18 in", 2), ("40 cm", 1)]).status() == 403
    expect set_needs(huda, [("18 in", 2), ("40 cm", 1)]).status() == 200
    expect set_needs(huda, [("18 in", 2), ("45 cm", 1)]).text_at("field") == "needs[1].width"
    expect set_needs(huda, [("wide", 2), ("40 cm", 1)]).status() == 400
    expect sami.get("/needs").json_at("needs")
      == `[{"width":406,"chairs":1},{"width":457,"chairs":2}]`
    expect set_needs(huda, []).int_at("needs.size") == 0
  })
}
