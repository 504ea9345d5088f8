// Which tires and donors a plan chooses, to keep safe frames whole and avoid worn parts.
import json
import server/scenarios { TestClient }
import ../parts { Kind, Slot, Tire }
import ../sample_rows { rolling_spare, rows, spare_seat }
import ../samples { rolling, wheels }
import ./steps { choose, commit, open_shipment, outline, shelf_size, shelve, upload, with_server }

with scenarios

// A pair with air tires and a pair with solid ones, of which these are worn.
fn two_pairs(worn: [Str], kind: Kind = :wheel) -> Text {
  spares: List<(Str, Tire)> = [
    ("AIR1", :air),
    ("AIR2", :air),
    ("SOLID1", :solid),
    ("SOLID2", :solid),
  ]
  spares
    .map(
      ((label, tire)) => rolling_spare(
        label,
        tire,
        if worn.has(label) { :worn } else { :good },
        kind,
      )
    )
    .join("")
}

// A lacks its seat. B and C can't be repaired, and differ only in which of their seats is worn.
fn with_two_donors(with_worn_seat: Str) -> TestClient {
  huda = open_shipment()
  _ = upload(huda, rows("A", [:seat], air: wheels))
  for tag in ["B", "C"] {
    worn: List<Slot> = if tag == with_worn_seat { [:seat] } else { [] }
    donor = rows(tag, rolling, worn: worn, blank_tires: rolling, fittings: [(:caster, "zz")])
    _ = upload(huda, donor)
  }

  huda
}

test "a safe frame isn't stripped if two chairs can trade tires instead" {
  with_server(() => {
    huda = open_shipment()
    a = rows("A", wheels, blank_tires: wheels)
    b = rows("B", [:right_wheel, :seat], air: [:left_wheel], blank_tires: [:right_wheel])
    c = rows("C", [:right_wheel, :backrest], "16 in", air: [:left_wheel], blank_tires: [
      :right_wheel,
    ])
    _ = upload(huda, a + b)
    _ = upload(huda, c)
    solid_pair = rolling_spare("SOLID1", :solid) + rolling_spare("SOLID2", :solid)
    _ = shelve(huda, rolling_spare("AIR", :air) + solid_pair)
    _ = shelve(huda, spare_seat("SEAT"))
    expect outline(huda) == ["A gets SOLID1 SOLID2", "B gets AIR SEAT"]

    id = choose(huda, `{"type":"pin_strip","chair":"C"}`).text_at("id")
    expect outline(huda).map(line => line.cut_text(" gets").0) == ["A", "B", "strip C"]
    _ = huda.delete("/shipments/jan/choices/{id}")

    expect commit(huda).status() == 201 and shelf_size(huda) == 0
    expect not huda.get("/shipments/jan/chairs").json_at("chairs.2").contains("fate")
  })
}

test "a chair gets the pair with fewer worn parts, whatever its tires" {
  kind = each(Kind.wheel, Kind.caster)
  worn: List<Str> = each("AIR1 AIR2", "AIR2", "AIR1 AIR2 SOLID2").words().list()
  with_server(() => {
    huda = open_shipment()
    lacks = kind.slots()
    own_wheels = wheels.filter(slot => not lacks.has(slot))
    _ = upload(huda, rows("A", lacks, air: own_wheels, blank_tires: lacks))
    _ = shelve(huda, two_pairs(worn, kind))
    expect outline(huda) == ["A gets SOLID1 SOLID2"]
  })
}

test "no extra part is moved to avoid a worn one" {
  worn: List<Slot> = each([], [:left_wheel])
  sheet = rows("A", [:right_wheel], worn: worn, air: [:left_wheel], blank_tires: [:right_wheel])
  with_server(() => {
    huda = open_shipment()
    _ = upload(huda, sheet)
    _ = shelve(huda, two_pairs(["AIR1", "AIR2"]))
    expect outline(huda) == ["A gets AIR1"]
  })
}

test "of two donors that differ only in wear, the one with the good seat is stripped" {
  (worn, good) = each(("B", "C"), ("C", "B"))
  with_server(() => {
    huda = with_two_donors(worn)
    expect outline(huda) == ["A gets JAN.{good}.SEAT", "strip {good}"]
    _ = choose(huda, json.object().put("type", "reject_strip").put("chair", good).finish())
    expect outline(huda) == ["A gets JAN.{worn}.SEAT", "strip {worn}"]
  })
}

test "no safe frame is stripped to avoid a worn spare" {
  with_server(() => {
    huda = with_two_donors("B")
    _ = shelve(huda, spare_seat("SEAT", :worn))
    expect outline(huda) == ["A gets SEAT"]
  })
}
