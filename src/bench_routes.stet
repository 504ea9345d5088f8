// The routes for the work at the bench, which comes after a commit. A build is a committed repair,
// as it now stands.
import error
import json { Json }
import server/http { Request, Response, SignedIn, Staff }
import server/verbs { Verbs }
import ./assembly { Status }
import ./parts { Attached, Design, Slot }
import ./sheets { BuildSheet }
import ./shipments
import ./shortlist { Shortlist }
import ./state { database, Refusal, State }

pub fn add_routes(edit router: http.Router<Text>) {
  router.read("GET /shipments/:code/builds", list)
  router.write("POST /shipments/:code/chairs/:tag/failures", report_failure)
  router.write("DELETE /shipments/:code/chairs/:tag/failures/:label", withdraw_failure)
  router.write("POST /shipments/:code/chairs/:tag/replacements", fit_spare)
  router.write("POST /shipments/:code/chairs/:tag/finish", sign_off)
}

data EmptySlot is Json { slot: Slot, takes: List<Design>, spares: List<Text> }

data BuildView is Json {
  chair: Text,
  order: Int,
  status: Status,
  parts: List<Attached>,
  failed: List<Text>,
  empty: List<EmptySlot>,
}

data BuildList is Json { builds: List<BuildView> }

// This leaves the spares for `add_spares`.
fn view(state: State, shipment: Str, order: Int, sheet: BuildSheet) -> BuildView {
  status = state.status_of(shipment, sheet)
  chair = state.chair_of((shipment, sheet.chair))
  now = state.assembly_of(shipment, sheet)
  BuildView {
    chair: sheet.chair,
    order,
    status,
    parts: Slot.all.filter_map(slot => Attached { slot, part: (try now.pick_in(slot)).part }),
    failed: state.failures_in(shipment, sheet.chair).map(failure => failure.part.label),
    empty: now.empty_slots().map(slot => {
      takes: List<Design> = if status is :stopped { [] } else { now.designs_for(chair, slot) }
      EmptySlot { slot, takes, spares: [] }
    }),
  }
}

// The shelf is large, so it's searched once for all of the builds.
fn add_spares(state: State, edit builds: [BuildView]) {
  wanted = builds.flat_map(build => build.empty.flat_map(gap => gap.takes))
  best = Shortlist.of(state, Set.of(wanted))
  for edit build in builds {
    for edit gap in build.empty { gap.spares = best.labels_for(gap.takes) }
  }
}

fn list(_: SignedIn<Text>, request: Request, code: Str) -> BuildList {
  database.read(request, state => {
    shipment = shipments.find(state, code)
    var builds = state.orders.all().under(shipment).to_list().flat_map((((_, number), order)) => {
      order.sheets.build_sheets.map(sheet => view(state, shipment, number, sheet))
    })

    builds.sort_by(build => build.chair[..])
    add_spares(state, edit builds)
    BuildList { builds }
  })
}

// Does something to the build that a path names, and answers with that build.
fn act(
  edit state: State,
  code: Str,
  tag: Str,
  action: fn(edit State, (Text, Text)) fails Refusal,
) -> Response {
  key = (shipments.find(state, code), error.found(parts.read_code(tag)))
  if not state.chairs.has(key) { fail error.not_found("There's no such chair.") }
  action(edit state, key) catch refusal { fail conflict_for(refusal) }
  (order, sheet) = state.build_sheet(key)
  var builds = [view(state, key.0, order, sheet)]
  add_spares(state, edit builds)
  http.json_of(200, builds[0])
}

fn conflict_for(refusal: Refusal) -> error.Error {
  match refusal {
    :not_a_build => error.conflict("That chair isn't committed for repair.", code: "not_a_build")
    :stopped => error.conflict("That frame is unsafe, so its build is stopped.", code: "stopped")
    :not_in_build => error.conflict("That part isn't in this build.", code: "not_in_build")
    :slot_filled => error.conflict("That slot has another part in it.", code: "slot_filled")
    :not_on_shelf => error.conflict("That part isn't on the shelf.", code: "not_on_shelf")
    :rejected => error.conflict("A shipment rejects that part.", code: "rejected")
    :does_not_fit => error.conflict("That part doesn't fit there.", code: "does_not_fit")
    :short_of_parts => error.conflict("That chair has an empty slot.", code: "short_of_parts")
  }
}

data FailedPart is Json { part: Text }

fn report_failure(
  caller: SignedIn<Text>,
  request: Request,
  code: Str,
  tag: Str,
  sent: FailedPart,
) -> Response {
  label = parts.read_label(sent.part)
  database.write(request, caller, (state, _) => {
    act(edit state, code, tag, (edited, key) => edited.report_failure(key, label))
  })
}

fn withdraw_failure(
  mechanic: Staff<Text>,
  request: Request,
  code: Str,
  tag: Str,
  label: Str,
) -> Response {
  failed = parts.read_label(label)
  database.write(request, mechanic, (state, _) => {
    act(edit state, code, tag, (edited, key) => edited.withdraw_failure(key, failed))
  })
}

data Replacement is Json { slot: Slot, part: Text }

fn fit_spare(
  mechanic: Staff<Text>,
  request: Request,
  code: Str,
  tag: Str,
  sent: Replacement,
) -> Response {
  label = parts.read_label(sent.part)
  database.write(request, mechanic, (state, _) => {
    act(edit state, code, tag, (edited, key) => edited.fit_spare(key, sent.slot, label))
  })
}

fn sign_off(mechanic: Staff<Text>, request: Request, code: Str, tag: Str) -> Response {
  database.write(request, mechanic, (state, _) => {
    act(edit state, code, tag, (edited, key) => edited.sign_off(key))
  })
}
