// Any work at the bench, on odd chairs, compared with the plain model in bench_model.tests.
import json
import random
import server/scenarios { TestClient }
import ../bench_model { Fitted, ModelBuild, Spare }
import ../parts { Chair, Part, Slot }
import ../sample_rows { odd_rows }
import ./steps {
  add_shipment, commit, finish, fit, is_refused, list_builds, mark_unsafe, open_shipment,
  print_order, reject_part, report, shelve, upload, with_server, withdraw,
}

with scenarios

fn read_shelf(client: TestClient) -> List<Spare> {
  json.parse(client.get("/spares?limit=1000").body).at("spares").items().map(spare => {
    Spare { part: spare.decode<Part>(), is_rejected: spare.at("rejected_in").json() != "[]" }
  })
}

// A sheet's row for a spare of this slot's kind. It often fits a sample chair, and often doesn't.
fn odd_spare(edit rng: random.Rng, label: Str, slot: Slot) -> Text {
  rows_of_kind = odd_rows(edit rng, "X").lines().filter(row => row.contains(",{slot.kind},"))
  cells = (rng.choice(rows_of_kind) else return "").split(',').list()
  condition = if rng.below(2) == 0 { "good" } else { "worn" }
  size = if slot.kind.sizing is :seat_width { cells[2] } else { cells[6] }
  "{label},{cells[3]},{cells[4]},{condition},{size},{cells[7]},{cells[8]}\n"
}

// Commits some odd chairs, and returns their builds.
fn commit_odd_chairs(
  edit rng: random.Rng,
  huda: TestClient,
  shipment: Str,
  round: Int,
) -> List<ModelBuild> {
  sheet = List.filled_by(5, at => odd_rows(edit rng, "C{at}-{round / 2}")).join("")
  expect upload(huda, sheet, "/shipments/{shipment}/chairs").status() == 200
  committed = commit(huda, shipment)
  if is_refused(committed, "empty_plan") { return [] }
  chairs =
    json.parse(huda.get("/shipments/{shipment}/chairs").body).at("chairs").decode<List<Chair>>()
  json.parse(committed.body).at("build_sheets").items().map(built => {
    tag = built.at("chair").text()
    ModelBuild {
      shipment,
      chair: chairs.first_where(chair => chair.tag == tag) else panic("it was uploaded"),
      order: committed.int_at("number"),
      parts: Map.of(built.at("parts").decode<List<Fitted>>(), it => (it.slot, it.part)),
    }
  })
}

// Most of the work is on these, so that one step often bears on another.
const busy_slots: List<Slot> = [
  :left_wheel,
  :right_wheel,
  :left_caster,
  :right_caster,
  :left_brake,
  :seat,
]

// Does one thing to a build and to its model. `used` has labels that may be in any build, or
// failed.
fn work_on(edit rng: random.Rng, huda: TestClient, edit build: ModelBuild, used: [Text]) {
  var shelf = read_shelf(huda)
  (tag, shipment) = (build.chair.tag, build.shipment)
  empty = busy_slots.filter(slot => not build.parts.has(slot))
  slot = rng.choice(if rng.below(4) == 0 or empty.is_empty() { busy_slots } else { empty })
    else panic("there are slots")
  on_shelf = shelf.filter(it => it.part.design.kind == slot.kind).map(it => it.part.label)
  label = rng.choice(if rng.below(5) == 0 { used } else { on_shelf }) else "NONE"
  (reply, expected) = match rng.below(13) {
    0..=1 => {
      fitted = build.parts.get(rng.choice(busy_slots) else slot)?.label else label
      (report(huda, fitted, tag, shipment), build.report(fitted))
    }
    2 => {
      other = rng.choice(build.failed() + [label]) else label
      (report(huda, other, tag, shipment), build.report(other))
    }
    3..=7 => (fit(huda, slot.name, label, tag, shipment), build.fit(slot, label, edit shelf))
    8..=9 => (finish(huda, tag, shipment), build.finish())
    10..=11 => {
      failed = rng.choice(build.failed()) else label
      (withdraw(huda, failed, tag, shipment), build.withdraw(failed))
    }
    else => {
      other = rng.choice(used) else label
      (withdraw(huda, other, tag, shipment), build.withdraw(other))
    }
  }

  if expected == "ok" {
    expect reply.body == build.json(shelf)
  } else {
    expect is_refused(reply, expected)
  }

  expect read_shelf(huda) == shelf
}

// No part is in two places, and a failed one is in none. No page says to do more than discard it.
fn expect_parts_in_one_place(huda: TestClient, builds: [ModelBuild]) {
  failed = builds.flat_map(build => build.failed())
  labels = failed
    + read_shelf(huda).map(spare => spare.part.label)
    + builds.flat_map(build => build.parts.map((_, part) => part.label))
  expect Set.of(labels).size == labels.size

  for (shipment, number) in Set.of(builds.map(build => (build.shipment, build.order))) {
    for line in print_order(huda, number, shipment).flat_map(sheet => sheet.lines) {
      expect line.contains("discard |") or not failed.any(label => line.ends_with("| {label}"))
    }
  }
}

test "whatever is done at the bench, each build is as a plain model says" (seed: u32) {
  set_time_limit(5m)
  with_server(() => {
    var rng = random.new(seed), builds = List<ModelBuild>()
    huda = open_shipment()
    add_shipment(huda, "feb")

    // The two shipments use the same tags.
    for round, shipment in ["jan", "feb", "jan"] {
      spares = List.filled_by(18, at => odd_spare(edit rng, "S{at}-{round}", busy_slots[at % 6]))
      expect shelve(huda, spares.join("")).status() == 200
      _ = reject_part(huda, "S{rng.below(18)}-{round}", "feb")
      builds.append(commit_odd_chairs(edit rng, huda, shipment, round))
      if builds.is_empty() { continue }

      used = builds.flat_map(build => build.failed() + build.parts.map((_, part) => part.label))
      for _ in 0..2 {
        edit build = builds[rng.below(builds.size)]
        for _ in 0..13 { work_on(edit rng, huda, edit build, used) }
        if rng.below(5) == 0 {
          _ = mark_unsafe(huda, build.chair.tag, build.shipment)
          build.is_stopped = true
        }
      }
    }

    shelf = read_shelf(huda)
    builds.sort_by(build => build.chair.tag[..])
    for shipment in ["jan", "feb"] {
      expected = builds.filter(build => build.shipment == shipment).map(build => build.json(shelf))
      expect list_builds(huda, shipment).json_at("builds") == "[{expected.join(",")}]"
    }

    expect_parts_in_one_place(huda, builds)
  })
}
