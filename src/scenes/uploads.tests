// Opening a shipment, and what becomes of the inspection sheets that are sent to it.
import json
import server/scenarios { anonymous }
import ../parts { Slot }
import ../sample_rows { rows }
import ../samples { wheels }
import ./steps {
  commit, log_in, open_shipment, outline, plan, replacing, restart, upload, volunteer, with_server,
}

with scenarios

data Inspected { is_unsafe: Bool, lacks_seat: Bool }

fn Inspected.rows_for(self, tag: Str) -> Text {
  lacks: List<Slot> = if @lacks_seat { [:seat] } else { [] }
  rows(tag, lacks, frame: if @is_unsafe { :unsafe } else { :safe })
}

// Up to four chairs, whose tags aren't in order.
type AnySheet = [Inspected?; 4]

const any_tags: List<Text> = ["D", "A2", "B", "A10"]

fn sheet_of(chairs: AnySheet) -> Text {
  var text = "Z,safe,16,,,,,,\n"  // A sheet can't be empty.
  for at, chair in chairs { text.add((chair else continue).rows_for(any_tags[at])) }
  text
}

test "a shipment's code is used once, whatever its case, and survives a crash" {
  with_server(() => {
    huda = log_in("huda")
    expect anonymous().post("/shipments", `{"code":"jan"}`).status() == 401
    expect huda.post("/shipments", `{"code":"a.b"}`).status() == 400
    expect huda.post("/shipments", `{"code":"jan"}`).text_at("code") == "JAN"

    restart()
    expect huda.post("/shipments", `{"code":"Jan"}`).status() == 409
  })
}

test "a volunteer's sheets are saved with their measurements normalized" {
  with_server(() => {
    (huda, sami) = (open_shipment(), volunteer("sami"))
    expect upload(sami, rows("a1", width: "45 cm")).int_at("added") == 1
    expect upload(sami, "A2,safe,16,,,,,,\n").json_at("incomplete") == `["A2"]`
    expect upload(sami, rows("a1"), "/shipments/feb/chairs").status() == 404

    chairs = huda.get("/shipments/jan/chairs")
    expect chairs.int_at("chairs.0.width") == 457
    expect chairs.text_at("chairs.0.parts.0.part.label") == "JAN.A1.LEFT_WHEEL"
    expect chairs.int_at("chairs.1.unknown_slots.size") == 12

    expect sami.delete("/shipments/jan/chairs/a2").status() == 403
    expect huda.delete("/shipments/jan/chairs/a2").status() == 204
    expect sami.get("/shipments").int_at("shipments.0.chairs") == 1
  })
}

test "a sheet with a bad row saves nothing" {
  with_server(() => {
    huda = open_shipment()
    reply = upload(huda, rows("A1") + "A2,safe,18 cm,,,,,,\n")
    expect reply.status() == 422
      and reply.json_at("problems")
        == `[{"row":14,"column":"width","message":"must be from 200 to 770 mm"}]`
    expect huda.get("/shipments/jan/chairs").int_at("chairs.size") == 0
  })
}

test "a chair is only overwritten on request" {
  with_server(() => {
    huda = open_shipment()
    _ = upload(huda, rows("A1"))
    expect upload(huda, rows("A1")).int_at("unchanged") == 1

    corrected = rows("A0") + rows("A1", [:seat])
    expect upload(huda, corrected).json_at("codes") == `["A1"]`
    expect huda.get("/shipments/jan/chairs").int_at("chairs.size") == 1
    expect upload(huda, corrected, replacing).int_at("replaced") == 1
    expect huda.get("/shipments/jan/chairs").int_at("chairs.1.parts.size") == 11
  })
}

test "nobody can clear a frame that was marked unsafe" {
  with_server(() => {
    huda = open_shipment()
    _ = upload(huda, rows("A1", frame: :unsafe))
    expect upload(huda, rows("A1"), replacing).text_at("error") == "unsafe_frame"
    expect huda.delete("/shipments/jan/chairs/A1").text_at("error") == "unsafe_frame"
    expect upload(huda, rows("A1", [:seat], frame: :unsafe), replacing).status() == 200
  })
}

test "a refused sheet says that nothing was saved, and which unsafe frames weren't" {
  with_server(() => {
    huda = open_shipment()
    _ = upload(huda, rows("A") + rows("B", frame: :unsafe))
    before = huda.get("/shipments/jan/chairs")
    unsafe_rows = ["E", "A", "B"].map(tag => rows(tag, frame: :unsafe)).join("")
    reply = upload(huda, unsafe_rows + rows("D"))
    expect reply.status() == 409 and reply.text_at("error") == "already_inspected"
    expect reply.json_at("codes") == `["A"]`
    expect reply.text_at("message").starts_with("Nothing was saved.")
    expect reply.json_at("unsafe_not_saved") == `["A","E"]`
    expect huda.get("/shipments/jan/chairs").body == before.body
  })
}

test "a bad row doesn't name the sheet's unsafe frames, and a lone row replaces a whole chair" {
  with_server(() => {
    huda = open_shipment()
    _ = upload(huda, rows("A", air: wheels))
    only_the_frame = "A,unsafe,18 in,,,,,,\n"
    refused = upload(huda, only_the_frame + "Z,safe,wide,,,,,,\n", replacing)
    expect refused.status() == 422 and refused.int_at("problems.size") == 1
    expect refused.int_at("problems.0.row") == 3 and refused.text_at("problems.0.column") == "width"
    expect not refused.contains("unsafe_not_saved")
    expect plan(huda).text_at("build_sheets.0.chair") == "A"

    expect upload(huda, only_the_frame, replacing).int_at("replaced") == 1
    expect huda.get("/shipments/jan/chairs").int_at("chairs.0.parts.size") == 0
    expect outline(huda) == ["strip A"] and plan(huda).json_at("spares_added") == "[]"
  })
}

test "a frame that a sheet marks unsafe is recorded so, or the reply says that it wasn't" (
  first: AnySheet,
  is_committed: Bool,
  second: AnySheet,
  may_replace: Bool,
) {
  set_time_limit(5m)
  with_server(() => {
    huda = open_shipment()
    expect upload(huda, sheet_of(first)).status() == 200
    if is_committed { _ = commit(huda) }
    before = huda.get("/shipments/jan/chairs")
    reply = upload(huda, sheet_of(second), "/shipments/jan/chairs?replace={may_replace}")

    after = huda.get("/shipments/jan/chairs")
    var lost = List<Text>()
    for at, chair in second {
      is_recorded = after.body.contains(`"tag":"` + any_tags[at] + `","model":"","frame":"unsafe"`)
      if chair?.is_unsafe == true and not is_recorded { lost.push(any_tags[at]) }
    }

    if reply.status() == 200 {
      expect lost.is_empty()
      return
    }

    message = reply.text_at("message")
    expect reply.status() == 409 and after.body == before.body
    expect message.starts_with("Nothing was saved.")
    expect reply.json_at("unsafe_not_saved") == json.encode(lost.sorted())
    for advice in ["mend the sheet", "POST /shipments/:code/chairs/:tag/unsafe"] {
      expect message.contains(advice) == not lost.is_empty()
    }
  })
}
