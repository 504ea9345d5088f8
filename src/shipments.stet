// The routes for shipments and the chairs in them.
import error
import json { Json }
import server/http { Created, Reply, Request, Response, SignedIn }
import server/verbs { Verbs }
import ./state { database, Description, Shipment }

pub fn add_routes(edit router: http.Router<Text>) { router.write("POST /shipments", open) }

data NewShipment is Json { code: Text, description: Description = "" }
data ShipmentView is Json { code: Text, description: Text, opened: Moment }

fn open(caller: SignedIn<Text>, request: Request, new: NewShipment) -> Response {
  code =
    error.check_field("code", read_code(new.code), "must be 1 to 24 letters, digits or hyphens")
  database.write(request, caller, (state, tx) => {
    if state.shipments.has(code) { fail error.conflict("That code is in use.", code: "taken") }
    state.shipments.insert(code, Shipment { description: new.description, opened: tx.now })
    Created(ShipmentView { code, description: new.description, opened: tx.now }).respond()
  })
}

fn read_code(typed: Str) -> Text? {
  code = typed.trim().upper_ascii()
  is_plain = code.bytes.all(byte => byte is 'A'..='Z' | '0'..='9' | '-')
  if is_plain and 1 <= code.size <= 24 { code } else { none }
}
