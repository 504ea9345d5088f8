// A shipment's plan, and the head mechanic's pins and rejections.
import json
import server/scenarios
import ../sample_rows { rows, spare_seat }
import ../samples { wheels }
import ./setups { two_chairs }
import ./steps {
  add_shipment, choose, commit, is_refused, open_shipment, plan, print_order, reject_part, restart,
  set_needs, shelf_size, shelve, upload, volunteer, with_server,
}

with scenarios

test "the plan follows the shelf and the workshop's needs" {
  with_server(() => {
    huda = open_shipment()
    _ = upload(huda, rows("A", [:seat]) + rows("B", [:left_wheel, :right_wheel], width: "40 cm"))
    expect plan(huda).text_at("build_sheets.0.chair") == "B"
    expect plan(huda).json_at("stripping_sheets.0.parts.0.to") == `{"chair":"B"}`

    _ = shelve(huda, spare_seat("S1"))
    expect plan(huda).text_at("build_sheets.0.chair") == "A"
    expect plan(huda).text_at("spares_used.0.label") == "S1"
    expect plan(huda).json_at("not_repaired")
      == `[{"chair":"B","reason":"short_of_parts","kinds":["wheel"]}]`

    _ = set_needs(huda, [("16 in", 3)])
    expect plan(huda).json_at("build_sheets.0.parts.0.source") == `{"donor":"A"}`
    expect plan(huda).json_at("needs") == `[{"width":406,"needed":3,"planned":1}]`
    expect plan(huda, "feb").status() == 404
  })
}

test "the head mechanic's choices change the plan until they're withdrawn" {
  with_server(() => {
    (huda, sami) = (open_shipment(), volunteer("sami"))
    _ = upload(sami, two_chairs())
    pin = `{"type":"pin_part","part":"jan.b.seat","chair":"a","slot":"seat"}`
    expect choose(sami, pin).status() == 403
    id = choose(huda, pin).text_at("id")
    expect choose(huda, pin).text_at("id") == id
    expect plan(sami).text_at("build_sheets.0.chair") == "A"
    expect plan(sami).json_at("choices.0.is_met") == "true"

    expect choose(huda, `{"type":"reject_strip","chair":"B"}`).status() == 201
    expect plan(sami).json_at("choices.0.is_met") == "false"

    expect sami.delete("/shipments/jan/choices/{id}").status() == 403
    expect huda.delete("/shipments/jan/choices/{id}").status() == 204
    expect plan(sami).text_at("build_sheets.0.chair") == "B"
  })
}

test "a choice that could never be met is refused" {
  with_server(() => {
    huda = open_shipment()
    _ = upload(huda, two_chairs() + rows("U", frame: :unsafe))
    expect choose(huda, `{"type":"pin_repair","chair":"U"}`).text_at("error") == "unsafe_frame"
    expect choose(huda, `{"type":"pin_strip","chair":"Z"}`).text_at("field") == "chair"
    expect reject_part(huda, "JAN.A.SEAT").text_at("field") == "part"
    expect reject_part(huda, "FEB.B.SEAT").text_at("field") == "part"
    expect reject_part(huda, "x".repeat(20_000)).text_at("field") == "part"

    pin = `{"type":"pin_part","part":"JAN.A.RIGHT_BRAKE","chair":"B","slot":"left_brake"}`
    expect choose(huda, pin).text_at("error") == "does_not_fit"
    expect plan(huda).int_at("choices.size") == 0
  })
}

test "a chair's wheels only change sides if both are pinned" {
  with_server(() => {
    huda = open_shipment()
    _ = upload(huda, rows("A", air: wheels))
    _ = choose(
      huda,
      `{"type":"pin_part","part":"JAN.A.LEFT_WHEEL","chair":"A","slot":"right_wheel"}`,
    )
    expect plan(huda).json_at("choices.0.is_met") == "false"
    expect plan(huda).int_at("build_sheets.size") == 0 and is_refused(commit(huda), "unmet_choices")

    _ = choose(
      huda,
      `{"type":"pin_part","part":"JAN.A.RIGHT_WHEEL","chair":"A","slot":"left_wheel"}`,
    )
    for at in 0..2 { expect plan(huda).json_at("choices.{at}.is_met") == "true" }
    expect commit(huda).status() == 201 and shelf_size(huda) == 0
    expect print_order(huda)[0].lines[..2] == [
      "left wheel | Move from the other side | JAN.A.RIGHT_WHEEL",
      "right wheel | Move from the other side | JAN.A.LEFT_WHEEL",
    ]
  })
}

test "a choice outlasts its chair, and applies to the next one that has its tag" {
  with_server(() => {
    huda = open_shipment()
    _ = upload(huda, rows("A", air: wheels))
    id = choose(huda, `{"type":"reject_repair","chair":"A"}`).text_at("id")
    expect huda.delete("/shipments/jan/chairs/A").status() == 204
    expect plan(huda).text_at("choices.0.id") == id

    _ = upload(huda, rows("A", width: "16 in", air: wheels))
    expect plan(huda).int_at("build_sheets.size") == 0
    expect plan(huda).text_at("not_repaired.0.reason") == "rejected"
  })
}

test "a rejected part is shelved, and no shipment uses it until that's withdrawn" {
  with_server(() => {
    huda = open_shipment()
    _ = upload(huda, rows("B", frame: :unsafe))
    id = reject_part(huda, "JAN.B.SEAT").text_at("id")
    expect commit(huda).status() == 201
    add_shipment(huda, "feb")
    _ = upload(huda, rows("A", broken: [:seat]), "/shipments/feb/chairs")

    restart()
    expect plan(huda, "feb").json_at("not_repaired")
      == `[{"chair":"A","reason":"short_of_parts","kinds":["seat"]}]`
    spares = huda.get("/spares")
    expect spares.int_at("total") == 12
    for at in 0..12 {
      is_seat = spares.text_at("spares.{at}.label") == "JAN.B.SEAT"
      expect spares.json_at("spares.{at}.rejected_in") == if is_seat { `["JAN"]` } else { "[]" }
    }

    pin = `{"type":"pin_part","part":"JAN.B.SEAT","chair":"A","slot":"seat"}`
    expect choose(huda, pin, "feb").status() == 201
    expect plan(huda, "feb").json_at("choices.0.is_met") == "false"
    refused = commit(huda, "feb")
    expect refused.status() == 409 and refused.text_at("error") == "unmet_choices"

    expect huda.delete("/shipments/jan/choices/{id}").status() == 204
    expect plan(huda, "feb").text_at("build_sheets.0.parts.10.part.label") == "JAN.B.SEAT"
    expect plan(huda, "feb").json_at("choices.0.is_met") == "true"
    expect commit(huda, "feb").status() == 201
  })
}

test "a part stays rejected until each shipment that rejects it has withdrawn that" {
  with_server(() => {
    huda = open_shipment()
    _ = upload(huda, rows("A", broken: [:seat]))
    _ = shelve(huda, spare_seat("S1"))
    codes: List<Text> = ["M2", "M-1", "M"]
    ids = codes.map(code => {
      add_shipment(huda, code)
      reject_part(huda, "s1", code).text_at("id")
    })

    for at, code in codes {
      expect plan(huda).int_at("build_sheets.size") == 0
      expect huda.get("/spares").json_at("spares.0.rejected_in")
        == json.encode(codes[at..].sorted())
      expect huda.delete("/shipments/jan/choices/{ids[at]}").status() == 404
      expect huda.delete("/shipments/{code}/choices/{ids[at]}").status() == 204
    }

    expect plan(huda).text_at("spares_used.0.label") == "S1"
  })
}
