// The steps that the scenes share. A scene runs the real server on a simulated network, disk and
// clock. Unless it says otherwise, a step is about the shipment JAN and its chair A.
import json { Json }
import server/scenarios { Reply, TestClient, anonymous, as_user, kill, start }
import ../main
import ../printed { PrintedSheet, sheets_on }
import ../sample_rows { chairs_header, spares_header }
import ../sheets { Sheets }

// ## The server, and its people

const environment: List<Text> = ["MECHANIC_NAME=huda", "MECHANIC_PASSWORD=huda's password"]

pub fn with_server(scene: fn()) { scenarios.run(main.main, settings: environment, scene) }

// Kills the server, and starts it again on the same disk.
pub fn restart() {
  kill()
  start([])
}

// The body that logs this person in, or adds them.
pub fn login(name: Str) -> Text {
  json.object().put("name", name).put("password", "{name}'s password").finish()
}

// The head mechanic is huda.
pub fn log_in(name: Str) -> TestClient {
  as_user(name).with_login(anonymous().post("/login", login(name)))
}

// Has the head mechanic add a volunteer, and logs them in.
pub fn volunteer(name: Str) -> TestClient {
  expect log_in("huda").post("/members", login(name)).status() == 201
  log_in(name)
}

pub fn is_refused(reply: Reply, error: Str) -> Bool {
  reply.status() == 409 and reply.text_at("error") == error
}

// ## Shipments, the shelf and the needs

// Logs the head mechanic in, and opens the shipment JAN.
pub fn open_shipment() -> TestClient {
  huda = log_in("huda")
  add_shipment(huda, "jan")
  huda
}

pub fn add_shipment(client: TestClient, code: Str) {
  expect client.post("/shipments", json.object().put("code", code).finish()).status() == 201
}

pub fn upload(client: TestClient, sheet: Str, path: Str = "/shipments/jan/chairs") -> Reply {
  client.post(path, chairs_header + sheet, :text)
}

pub const replacing: Str = "/shipments/jan/chairs?replace=true"

// Whether each of JAN's frames is safe, in the order of their tags.
pub fn frames(client: TestClient) -> List<Text> {
  listed = client.get("/shipments/jan/chairs")
  List.filled_by(listed.int_at("chairs.size"), at => listed.text_at("chairs.{at}.frame"))
}

pub fn mark_unsafe(client: TestClient, tag: Str, shipment: Str = "jan") -> Reply {
  client.post("/shipments/{shipment}/chairs/{tag}/unsafe", "")
}

pub fn shelve(client: TestClient, sheet: Str) -> Reply {
  client.post("/spares", spares_header + sheet, :text)
}

pub fn shelf_size(client: TestClient) -> Int { client.get("/spares").int_at("total") }

data Need is Json { width: Text, chairs: Int }

// Each need is a width, and a number of chairs.
pub fn set_needs(client: TestClient, needs: [(Str, Int)]) -> Reply {
  wanted = needs.map(((width, chairs)) => Need { width, chairs })
  client.put("/needs", json.object().put("needs", wanted).finish())
}

// ## Plans and orders

pub fn plan(client: TestClient, shipment: Str = "jan") -> Reply {
  client.get("/shipments/{shipment}/plan")
}

// Each repair in JAN's plan with the parts that it's given, and then each chair that's stripped.
pub fn outline(client: TestClient) -> List<Text> {
  proposed = json.decode<Sheets>(plan(client).body)
  repairs: List<Text> = proposed.build_sheets.map(sheet => {
    given = sheet.parts.filter(pick => pick.source is not :own).map(pick => pick.part.label)
    "{sheet.chair} gets {given.join(" ")}"
  })

  repairs + proposed.stripping_sheets.map(sheet => "strip {sheet.chair}")
}

pub fn choose(client: TestClient, choice: Str, shipment: Str = "jan") -> Reply {
  client.post("/shipments/{shipment}/choices", choice)
}

pub fn reject_part(client: TestClient, label: Str, shipment: Str = "jan") -> Reply {
  choose(client, json.object().put("type", "reject_part").put("part", label).finish(), shipment)
}

// The body that commits the plan as it now stands.
pub fn approval(client: TestClient, shipment: Str = "jan") -> Text {
  json.object().put("version", plan(client, shipment).text_at("version")).finish()
}

pub fn commit(client: TestClient, shipment: Str = "jan") -> Reply {
  client.post("/shipments/{shipment}/orders", approval(client, shipment))
}

pub const sheet_fields: List<Text> = [
  "build_sheets", "stripping_sheets", "spares_used", "spares_added",
]

pub fn print_order(
  client: TestClient,
  number: Int = 1,
  shipment: Str = "jan",
) -> List<PrintedSheet> {
  reply = client.get("/shipments/{shipment}/orders/{number}/print")
  expect reply.status() == 200
  sheets_on(reply.body)
}

// All that can be read about JAN's first order, the shelf and the needs.
pub fn records(client: TestClient) -> List<Text> {
  of_jan = ["chairs", "builds", "orders/1", "orders/1/print"].map(end => "/shipments/jan/{end}")
  (of_jan + ["/spares", "/needs"]).map(path => client.get(path).body)
}

// ## The bench

pub fn list_builds(client: TestClient, shipment: Str = "jan") -> Reply {
  client.get("/shipments/{shipment}/builds")
}

pub fn report(client: TestClient, label: Str, tag: Str = "a", shipment: Str = "jan") -> Reply {
  body = json.object().put("part", label).finish()
  client.post("/shipments/{shipment}/chairs/{tag}/failures", body)
}

pub fn withdraw(client: TestClient, label: Str, tag: Str = "a", shipment: Str = "jan") -> Reply {
  client.delete("/shipments/{shipment}/chairs/{tag}/failures/{label}")
}

pub fn fit(
  client: TestClient,
  slot: Str,
  label: Str,
  tag: Str = "a",
  shipment: Str = "jan",
) -> Reply {
  body = json.object().put("slot", slot).put("part", label).finish()
  client.post("/shipments/{shipment}/chairs/{tag}/replacements", body)
}

pub fn finish(client: TestClient, tag: Str = "a", shipment: Str = "jan") -> Reply {
  client.post("/shipments/{shipment}/chairs/{tag}/finish", "")
}
