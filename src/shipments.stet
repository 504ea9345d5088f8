// The routes for shipments and the chairs in them.
import error
import format
import json { Json }
import server/http { Created, Reply, Request, Response, SignedIn, Staff }
import server/verbs { Verbs }
import ./inspection { ChairSheet }
import ./parts { Chair, Slot }
import ./state { database, Description, Fate, Shipment, State }
import ./uploads

pub fn add_routes(edit router: http.Router<Text>) {
  router.write("POST /shipments", open)
  router.read("GET /shipments", list)
  router.read("GET /shipments/:code/chairs", list_chairs)
  router.write("DELETE /shipments/:code/chairs/:tag", remove_chair)
  router.write("POST /shipments/:code/chairs/:tag/unsafe", mark_unsafe)
  router.with(uploads.options, group => group.write("POST /shipments/:code/chairs", upload))
}

// Returns the stored form of a code from a path, or fails with 404.
pub fn find(state: State, typed: Str) -> Text {
  claim if succeeds { parts.is_code(result) }

  code = error.found(parts.read_code(typed))
  if not state.shipments.has(code) { fail error.not_found("There's no such shipment.") }
  code
}

data NewShipment is Json { code: Text, description: Description = "" }

data ShipmentView is Json {
  code: Text,
  description: Text,
  opened: Moment,
  chairs: Int,
  orders: Int,
}

data ShipmentList is Json { shipments: List<ShipmentView> }

fn view(state: State, code: Str, shipment: Shipment) -> ShipmentView {
  chairs = state.chairs.count_under(code)
  ShipmentView {
    code,
    description: shipment.description,
    opened: shipment.opened,
    chairs,
    orders: state.orders.count_under(code),
  }
}

fn open(caller: SignedIn<Text>, request: Request, new: NewShipment) -> Response {
  code = error.check_field("code", parts.read_code(new.code), parts.code_rule)
  database.write(request, caller, (state, tx) => {
    if state.shipments.has(code) { fail error.conflict("That code is in use.", code: "taken") }
    shipment = Shipment { description: new.description, opened: tx.now }
    state.shipments.insert(code, shipment)
    Created(view(state, code, shipment)).respond()
  })
}

fn list(_: SignedIn<Text>, request: Request) -> ShipmentList {
  database.read(request, state => {
    ShipmentList {
      shipments: state.shipments.all()
        .to_list()
        .map(((code, shipment)) => view(state, code, shipment)),
    }
  })
}

data ChairView is Json { chair: format.Flat<Chair>, fate: Fate?, unknown_slots: List<Slot> }
data ChairList is Json { chairs: List<ChairView> }

fn chair_view(state: State, shipment: Str, chair: Chair) -> ChairView {
  fate = state.fates.get((shipment, chair.tag))
  ChairView { chair: format.Flat(chair), fate, unknown_slots: chair.unknown_slots() }
}

fn list_chairs(_: SignedIn<Text>, request: Request, code: Str) -> ChairList {
  database.read(request, state => {
    shipment = find(state, code)
    chairs = state.chairs.all().under(shipment).values()
    ChairList { chairs: chairs.map(chair => chair_view(state, shipment, chair)) }
  })
}

fn mark_unsafe(caller: SignedIn<Text>, request: Request, code: Str, tag: Str) -> Response {
  database.write(request, caller, (state, _) => {
    shipment = find(state, code)
    chair = error.found(state.mark_unsafe((shipment, error.found(parts.read_code(tag)))))
    http.json_of(200, chair_view(state, shipment, chair))
  })
}

// Two volunteers may give two chairs one tag, so a chair is only overwritten on request.
data UploadOptions is http.Query { replace: Bool = false }

// `incomplete` lists the safe frames that can't be planned until more is known about them.
data Uploaded is Json { added: Int, replaced: Int, unchanged: Int, incomplete: List<Text> }

fn upload(
  caller: SignedIn<Text>,
  request: Request,
  code: Str,
  options: UploadOptions,
  sheet: http.Body,
) -> Response {
  shipment = find(database.state(), code)
  match uploads.read(request, () => ChairSheet.read(shipment, sheet.bytes)) {
    :refused(bad) => uploads.refuse_sheet(bad)
    :rows(rows) => database.write(request, caller, (state, _) => {
      save_chairs(edit state, rows, options.replace)
    })
  }
}

fn save_chairs(edit state: State, sheet: ChairSheet, may_replace: Bool) -> Response {
  // A sheet is never accepted without its unsafe frames being recorded as unsafe.
  claim if result.status != 409 {
    every chair in sheet.chairs {
      if chair.frame is :unsafe {
        state.chairs.row((sheet.shipment, chair.tag))?.frame is some(:unsafe)
      }
    }
  }

  shipment = sheet.shipment
  chairs = sheet.chairs

  // This has to come before the edits, since a refusal discards them.
  newly_unsafe = chairs
    .filter(chair => chair.frame is :unsafe and not state.is_unsafe(shipment, chair.tag))
    .map(chair => chair.tag)
    .sorted()

  var added = 0, replaced = List<Text>(), cleared = List<Text>(), committed = List<Text>()
  for chair in chairs {
    key: (Text, Text) = (shipment, chair.tag)
    earlier = state.chairs.get(key)
    if earlier == chair { continue }
    if state.fates.has(key) {
      committed.push(chair.tag)
    } else if earlier?.frame == :unsafe and chair.frame is :safe {
      cleared.push(chair.tag)
    } else {
      if earlier is none { added += 1 } else { replaced.push(chair.tag) }
      state.chairs.put(key, chair)
    }
  }

  // A 409 discards the edits above.
  if not committed.is_empty() {
    reason = "These chairs are in a committed plan."
    return uploads.refuse_codes("committed", reason, committed, newly_unsafe)
  }

  if not cleared.is_empty() {
    reason = "A frame that was marked unsafe stays so."
    return uploads.refuse_codes("unsafe_frame", reason, cleared, newly_unsafe)
  }

  if not replaced.is_empty() and not may_replace {
    reason = "These chairs were inspected differently before. Add ?replace=true to correct them."
    return uploads.refuse_codes("already_inspected", reason, replaced, newly_unsafe)
  }

  incomplete = chairs.filter(chair => chair.frame is :safe and not chair.unknown_slots().is_empty())
  http.json_of(200, Uploaded {
    added,
    replaced: replaced.size,
    unchanged: chairs.size - added - replaced.size,
    incomplete: incomplete.map(chair => chair.tag),
  })
}

// This is for a chair that was entered by mistake.
fn remove_chair(mechanic: Staff<Text>, request: Request, code: Str, tag: Str) -> Response {
  database.write(request, mechanic, (state, _) => {
    key = (find(state, code), error.found(parts.read_code(tag)))
    chair = error.found(state.chairs.get(key))
    if state.fates.has(key) {
      fail error.conflict("That chair is in a committed plan.", code: "committed")
    }

    if chair.frame is :unsafe {
      fail error.conflict("A frame that was marked unsafe stays on record.", code: "unsafe_frame")
    }

    state.chairs.remove(key)
    http.empty(204)
  })
}
