// Sheets that are typed by hand, with stray quotes, vague fittings and odd measurements.
import server/scenarios
import ../parts { Kind }
import ../sample_rows { rows }
import ./steps {
  frames, log_in, open_shipment, plan, replacing, set_needs, shelve, upload, with_server,
}

with scenarios

const notes_header = "chair,frame,width,part,condition,notes,by\n"

test "a note of two lines that lacks its closing quote doesn't hide a later row" {
  rest = each(
    `B,unsafe,18 in,,,crack of 2",Ali`,
    "B,unsafe,18 in,,,cracked,Ali\nC,safe,18 in,,,dent of 2\",Ali",
  )

  sheet = notes_header + "A,safe,18 in,,,\"rusty\nneeds paint,Ali\n{rest}\n"
  separator = each(",", ";")
  with_server(() => {
    huda = open_shipment()
    _ = upload(huda, rows("B"))
    before = huda.get("/shipments/jan/chairs")
    reply = huda.post(replacing, sheet.replace(",", separator), :text)
    expect reply.status() == 422 and reply.int_at("problems.0.row") == 2
    expect huda.get("/shipments/jan/chairs").body == before.body
  })
}

test "a note of several lines is refused if it has as many commas as the header" {
  (note, status) = each(
    ("old, bent, rusty\ntorn, dirty, loose, noisy", 200),
    ("old, bent, rusty\ntorn, dirty, loose, noisy, wet", 422),
    ("old, bent, rusty torn, dirty, loose, noisy, wet", 200),
  )

  sheet = notes_header + "A,safe,18 in,,,\"{note}\",Ali\nB,unsafe,18 in,,,crack of 2\",Ali\n"
  with_server(() => {
    huda = open_shipment()
    reply = huda.post(replacing, sheet, :text)
    expect reply.status() == status
    if status == 200 {
      expect frames(huda) == ["safe", "unsafe"]
    } else {
      expect reply.int_at("problems.0.row") == 2 and frames(huda).is_empty()
    }
  })
}

test "a note of two lines is refused if its row has the header's commas on each side of the break" {
  (by, status) = each((`"Ali, Sami"`, 422), ("Ali", 200))
  sheet = notes_header + "A,safe,18 in,,,\"old, bent\ntorn, wet, loose, noisy, dirty\",{by}\n"
  with_server(() => {
    reply = open_shipment().post("/shipments/jan/chairs", sheet, :text)
    expect reply.status() == status
    if status == 200 {
      expect reply.int_at("added") == 1
    } else {
      expect reply.int_at("problems.0.row") == 2
    }
  })
}

test "two columns can't have the same name, even ignored ones, but both may have none" {
  row = "A,safe,18 in,,,old,bent\n"
  with_server(() => {
    (huda, path) = (open_shipment(), "/shipments/jan/chairs")
    refused = huda.post(path, "chair,frame,width,part,condition,notes,notes\n" + row, :text)
    expect refused.status() == 422 and refused.int_at("problems.0.row") == 1
    expect refused.text_at("problems.0.message") == "two columns have the same name"

    accepted = huda.post(path, "chair,frame,width,part,condition,,\n" + row, :text)
    expect accepted.status() == 200 and accepted.json_at("incomplete") == `["A"]`
  })
}

test "a brake isn't moved because nobody knows either fitting" {
  unknown = each("غير معروف", "مجهول", "Not known.", "SAME", "ditto")
  lacking = rows("A", [:left_brake, :right_brake], fittings: [(:brake, unknown)])
  with_server(() => {
    huda = open_shipment()
    refused = upload(huda, lacking + rows("B", frame: :unsafe, fittings: [(:brake, unknown)]))
    expect refused.status() == 422 and frames(huda).is_empty()
    expect refused.int_at("problems.0.row") == 18
      and refused.text_at("problems.0.column") == "fitting"

    expect upload(huda, lacking + rows("B", frame: :unsafe)).json_at("incomplete") == `["A"]`
    expect plan(huda).json_at("not_repaired.0")
      == `{"chair":"A","reason":"unknown_mounts","kinds":["brake"]}`
    expect shelve(huda, "S1,brake,left,good,,{unknown},\n").status() == 422
  })
}

test "any other words are a real fitting" {
  fittings: List<(Kind, Str)> = [(:brake, "same as Action 2")]
  sheet = rows("A", [:left_brake, :right_brake], fittings: fittings)
    + rows("B", frame: :unsafe, fittings: fittings)
  with_server(() => {
    huda = open_shipment()
    expect upload(huda, sheet).status() == 200
    expect plan(huda).text_at("build_sheets.0.parts.4.part.label") == "JAN.B.LEFT_BRAKE"
    expect plan(huda).text_at("build_sheets.0.parts.5.part.label") == "JAN.B.RIGHT_BRAKE"
  })
}

test "a wheel may be as small as 11 inches" {
  (typed, answer) = each(
    ("280 mm", "279"),
    ("283 mm", "279"),
    ("28.0 cm", "279"),
    ("11 in", "279"),
    ("11", "279"),
    ("284 mm", "284"),
    ("28 in", "711"),
    ("28", "needs its unit: mm, cm or in"),
    ("274 mm", "must be from 279 to 720 mm"),
  )

  with_server(() => {
    huda = log_in("huda")
    reply = shelve(huda, "W1,wheel,,good,{typed},x,air\n")
    if answer.to_int() is some(size) {
      expect reply.status() == 200 and huda.get("/spares").int_at("spares.0.design.size") == size
    } else {
      expect reply.status() == 422 and reply.text_at("problems.0.message") == answer
    }
  })
}

test "a hyphen may stand between a whole number and its fraction" {
  width = each("17-1/2 in", `17-1/2"`, "17-½ in", "17 1/2 in")
  with_server(() => {
    huda = open_shipment()
    expect upload(huda, "A,safe,{width},,,,,,\n").status() == 200
    expect huda.get("/shipments/jan/chairs").int_at("chairs.0.width") == 445
    expect set_needs(huda, [("17-1/2 in", 1)]).int_at("needs.0.width") == 445
    _ = shelve(huda, "C1,caster,,good,7-1/2 in,x,solid\n")
    expect huda.get("/spares").int_at("spares.0.design.size") == 191
    for bad in ["17-18 in", "-1/2 in"] {
      expect upload(huda, "B,safe,{bad},,,,,,\n").status() == 422
    }
  })
}
