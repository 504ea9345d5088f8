// Marking a frame unsafe, before or after its chair is committed.
import json
import random
import server/scenarios { Reply, TestClient, anonymous }
import ../printed { PrintedSheet }
import ../sample_rows { rows }
import ./setups { commit_first_order }
import ./steps {
  add_shipment, choose, commit, mark_unsafe, open_shipment, plan, print_order, replacing, restart,
  set_needs, sheet_fields, upload, volunteer, with_server,
}

with scenarios

// An order, as it was shown and printed when it was committed.
data Committed { shipment: Text, number: Int, shown: Reply, printed: List<PrintedSheet> }

// What a sheet has to say once the frames with these tags are unsafe.
fn amended(sheet: PrintedSheet, unsafe_tags: [Text]) -> PrintedSheet {
  var now = copy sheet
  for tag in unsafe_tags {
    if sheet.heading == "Strip chair {tag}" {
      now.warning = "This frame is unsafe. Never rebuild it."
    }

    if sheet.heading == "Build chair {tag}" {
      now.heading = "Do not build chair {tag}"
      now.warning = "This frame is unsafe. Do not build it."
      now.lines.retain(line => line.contains("| Take off"))
    }

    for edit line in now.lines {
      line = line.replace("| Give to chair {tag} |", "| Set aside: chair {tag} is stopped |")
    }
  }

  now
}

fn expect_up_to_date(client: TestClient, order: Committed, unsafe_tags: [Text]) {
  printed = print_order(client, order.number, order.shipment)
  expect printed == order.printed.map(sheet => amended(sheet, unsafe_tags))

  shown = client.get("/shipments/{order.shipment}/orders/{order.number}")
  for field in sheet_fields { expect shown.json_at(field) == order.shown.json_at(field) }
  stopped = unsafe_tags.filter(tag => printed.any(sheet => sheet.is_build_of(tag)))
  expect shown.json_at("stopped") == json.encode(stopped.sorted())

  // However a sheet words it, an unsafe frame only has parts taken off, and is sent none.
  for tag in unsafe_tags {
    for sheet in printed {
      is_own = sheet.is_build_of(tag)
      expect sheet.lines.all(line => line.contains("| Take off") or not is_own)
      expect sheet.lines.all(line => not line.contains("to chair {tag}"))
    }
  }
}

// It may lack a seat or a backrest, or have an odd wheel that has to come off.
fn any_chair(edit rng: random.Rng, tag: Str) -> Text {
  match rng.below(5) {
    0 => rows(tag, broken: [:seat])
    1 => rows(tag, broken: [:backrest])
    2 => rows(tag, air: [:left_wheel])
    else => rows(tag)
  }
}

// Marks up to two of the shipment's chairs as unsafe, whatever has become of them.
fn find_cracks(
  edit rng: random.Rng,
  client: TestClient,
  shipment: Str,
  chair_count: Int,
  edit unsafe_tags: List<Text>,
) {
  stock = (client.get("/spares").body, client.get("/needs").body)
  for _ in 0..rng.below(3) {
    tag = "C{rng.below(chair_count)}"
    expect mark_unsafe(client, tag, shipment).status() == 200
    unsafe_tags.push_unique(tag)
  }

  expect (client.get("/spares").body, client.get("/needs").body) == stock
}

test "a crack that's found after a commit stops that build, for good" {
  with_server(() => {
    (huda, sami) = (open_shipment(), volunteer("sami"))
    committed = commit_first_order(huda, others: rows("C"))
    [strip_b, build_a, build_c] = print_order(sami) else { panic("there are three sheets") }
    expect build_a.lines.has("seat | Fit from chair B | JAN.B.SEAT")
    shelf = sami.get("/spares")
    expect shelf.int_at("total") == 11 and sami.get("/needs").int_at("needs.0.chairs") == 1

    stopped_a = PrintedSheet {
      heading: "Do not build chair A",
      warning: "This frame is unsafe. Do not build it.",
      lines: ["seat | Take off, and discard | "],
    }

    var set_aside = copy strip_b
    set_aside.lines[10] = "seat | Set aside: chair A is stopped | JAN.B.SEAT"
    for step in ["post", "repeat", "restart"] {
      if step == "restart" {
        restart()
      } else {
        reply = mark_unsafe(sami, "a")
        expect reply.status() == 200
        expect reply.body == sami.get("/shipments/jan/chairs").json_at("chairs.0")
      }

      chairs = sami.get("/shipments/jan/chairs")
      expect chairs.text_at("chairs.0.frame") == "unsafe"
      expect chairs.text_at("chairs.0.fate") == "stopped"
      expect chairs.int_at("chairs.0.parts.size") == 11

      order = sami.get("/shipments/jan/orders/1")
      expect committed.json_at("stopped") == "[]" and order.json_at("stopped") == `["A"]`
      for field in sheet_fields { expect order.json_at(field) == committed.json_at(field) }
      expect print_order(sami) == [set_aside, stopped_a, build_c]
      expect sami.get("/spares").body == shelf.body
      expect sami.get("/needs").int_at("needs.0.chairs") == 1
    }
  })
}

test "a stopped chair's parts stay out of later plans, and its record is final" {
  with_server(() => {
    huda = open_shipment()
    _ = commit_first_order(huda, others: rows("C"))
    expect mark_unsafe(huda, "a").status() == 200
    add_shipment(huda, "feb")
    _ = upload(
      huda,
      rows("D", broken: [:seat]) + rows("E", broken: [:backrest]),
      "/shipments/feb/chairs",
    )
    for choice in [`{"type":"reject_strip","chair":"D"}`, `{"type":"reject_strip","chair":"E"}`] {
      expect choose(huda, choice, "feb").status() == 201
    }

    feb = plan(huda, "feb")
    expect feb.int_at("build_sheets.size") == 1 and feb.text_at("build_sheets.0.chair") == "E"
    expect feb.text_at("build_sheets.0.parts.11.part.label") == "JAN.B.BACKREST"
    expect feb.json_at("not_repaired")
      == `[{"chair":"D","reason":"short_of_parts","kinds":["seat"]}]`

    expect plan(huda).int_at("stripping_sheets.size") == 0
    for sheet in [rows("A", broken: [:seat]), rows("A", frame: :unsafe)] {
      expect upload(huda, sheet, replacing).text_at("error") == "committed"
    }

    expect huda.delete("/shipments/jan/chairs/a").text_at("error") == "committed"
  })
}

test "a waiting chair that's marked unsafe is planned like any unsafe frame" {
  with_server(() => {
    huda = open_shipment()
    _ = upload(huda, rows("A"))
    id = choose(huda, `{"type":"pin_repair","chair":"A"}`).text_at("id")
    expect mark_unsafe(anonymous(), "a").status() == 401
    expect mark_unsafe(huda, "z").status() == 404 and mark_unsafe(huda, "a.b").status() == 404
    expect mark_unsafe(huda, "a", "feb").status() == 404

    reply = mark_unsafe(huda, "a")
    expect reply.status() == 200 and reply.text_at("frame") == "unsafe"
    expect reply.int_at("parts.size") == 12 and not reply.contains("fate")
    expect plan(huda).json_at("choices.0.is_met") == "false"

    expect huda.delete("/shipments/jan/choices/{id}").status() == 204
    expect plan(huda).int_at("build_sheets.size") == 0
    expect plan(huda).text_at("stripping_sheets.0.chair") == "A"
    expect plan(huda).int_at("spares_added.size") == 12
  })
}

test "a stripped chair that's marked unsafe gains the warning, and still gives its parts" {
  with_server(() => {
    huda = open_shipment()
    _ = upload(huda, rows("A", broken: [:seat]) + rows("B"))
    _ = choose(huda, `{"type":"pin_strip","chair":"B"}`)
    committed = commit(huda)
    [strip_b, build_a] = print_order(huda) else { panic("there are two sheets") }
    expect strip_b.warning is none and strip_b.lines.has("seat | Give to chair A | JAN.B.SEAT")

    reply = mark_unsafe(huda, "b")
    expect reply.status() == 200 and reply.text_at("fate") == "stripped"
    warned = PrintedSheet { ..strip_b, warning: "This frame is unsafe. Never rebuild it." }
    expect print_order(huda) == [warned, build_a]
    order = huda.get("/shipments/jan/orders/1")
    expect order.json_at("stopped") == "[]" and order.body == committed.body
  })
}

test "whenever a frame is found unsafe, nothing says to build it, and no part is used twice" (
  seed: u32,
) {
  set_time_limit(5m)
  with_server(() => {
    var rng = random.new(seed), unsafe_tags = Map<Text, List<Text>>()
    var orders = List<Committed>(), fitted = Set<Text>()
    (huda, sami) = (open_shipment(), volunteer("sami"))
    add_shipment(huda, "feb")
    _ = set_needs(huda, [("18 in", 20)])

    // The two shipments use the same tags.
    for (shipment, arrived) in [("jan", 0), ("feb", 0), ("jan", 3), ("feb", 3)] {
      sheet = [0, 1, 2].map(at => any_chair(edit rng, "C{arrived + at}")).join("")
      expect upload(sami, sheet, "/shipments/{shipment}/chairs").status() == 200
      edit tags = unsafe_tags.get_or_insert(shipment, [])
      find_cracks(edit rng, sami, shipment, arrived + 3, edit tags)

      shown = commit(huda, shipment)
      if shown.status() == 201 {
        for at in 0..shown.int_at("build_sheets.size") {
          expect not tags.has(shown.text_at("build_sheets.{at}.chair"))
          for slot in 0..12 {
            expect fitted.add(shown.text_at("build_sheets.{at}.parts.{slot}.part.label"))
          }
        }

        number = shown.int_at("number")
        printed = print_order(sami, number, shipment)
        orders.push(Committed { shipment, number, shown, printed })
      } else {
        expect shown.text_at("error") == "empty_plan"
      }

      find_cracks(edit rng, sami, shipment, arrived + 3, edit tags)
      for order in orders {
        expect_up_to_date(sami, order, unsafe_tags.get(order.shipment) else [])
      }
    }
  })
}
