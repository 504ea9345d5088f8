// The shelf of spares, and the widths that are needed.
import server/scenarios
import ../sample_rows { spare_seat }
import ./steps { log_in, set_needs, shelve, volunteer, with_server }

with scenarios

test "each spare is on the shelf once, however often its sheet is sent" {
  with_server(() => {
    (huda, sami) = (log_in("huda"), volunteer("sami"))
    expect shelve(sami, spare_seat("s1") + spare_seat("s2")).int_at("added") == 2
    expect shelve(sami, spare_seat("S1")).int_at("unchanged") == 1
    expect shelve(sami, spare_seat("S0") + "S1,brake,left,good,,push,\n").json_at("codes")
      == `["S1"]`
    expect shelve(sami, "S3,brake,,good,,push,\n").status() == 422

    first = sami.get("/spares?limit=1")
    expect first.int_at("total") == 2 and first.text_at("spares.0.label") == "S1"
    expect sami.get("/spares?from={first.text_at("next")}").text_at("spares.0.label") == "S2"

    expect sami.delete("/spares/s1").status() == 403
    expect huda.delete("/spares/s1").status() == 204
    expect huda.delete("/spares/s1").status() == 404
  })
}

test "a refused sheet of spares says that nothing was saved" {
  with_server(() => {
    huda = log_in("huda")
    _ = shelve(huda, spare_seat("S1"))
    reply = shelve(huda, spare_seat("S0") + "S1,brake,left,good,,push,\n")
    expect reply.status() == 409 and reply.text_at("error") == "taken"
    expect reply.text_at("message").starts_with("Nothing was saved.")
    expect not reply.contains("unsafe") and huda.get("/spares").int_at("total") == 1
  })
}

test "the head mechanic says which widths are needed" {
  with_server(() => {
    (huda, sami) = (log_in("huda"), volunteer("sami"))
    expect set_needs(sami, [("18 in", 2), ("40 cm", 1)]).status() == 403
    expect set_needs(huda, [("18 in", 2), ("40 cm", 1)]).status() == 200
    expect set_needs(huda, [("18 in", 2), ("45 cm", 1)]).text_at("field") == "needs[1].width"
    expect set_needs(huda, [("wide", 2), ("40 cm", 1)]).status() == 400
    expect sami.get("/needs").json_at("needs")
      == `[{"width":406,"chairs":1},{"width":457,"chairs":2}]`
    expect set_needs(huda, []).int_at("needs.size") == 0
  })
}
