// The routes for shipments and the chairs in them.
import error
import json { Json }
import server/http { Created, Reply, Request, Response, SignedIn }
import server/verbs { Verbs }
import ./parts
import ./state { database, Description, Shipment }

pub fn add_routes(edit router: http.Router<Text>) { router.write("POST /shipments", open) }

data NewShipment is Json { code: Text, description: Description = "" }
data ShipmentView is Json { code: Text, description: Text, opened: Moment }

fn open(caller: SignedIn<Text>, request: Request, new: NewShipment) -> Response {
  code = error.check_field("code", parts.read_code(new.code), parts.code_rule)
  database.write(request, caller, (state, tx) => {
    if state.shipments.has(code) { fail error.conflict("That code is in use.", code: "taken") }
    state.shipments.insert(code, Shipment { description: new.description, opened: tx.now })
    Created(ShipmentView { code, description: new.description, opened: tx.now }).respond()
  })
}
