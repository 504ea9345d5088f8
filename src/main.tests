// These tests run the real server on a simulated network, disk and clock.
import json
import server/scenarios { TestClient, anonymous, as_user, kill, start }

const environment: List<Text> = ["MECHANIC_NAME=huda", "MECHANIC_PASSWORD=huda's password"]

fn with_server(scene: fn()) { scenarios.run(main, settings: environment, scene) }

fn login(name: Str) -> Text {
  json.object().put("name", name).put("password", "{name}'s password").finish()
}

fn log_in(name: Str) -> TestClient {
  as_user(name).with_login(anonymous().post("/login", login(name)))
}

test "a shipment's code is used once, whatever its case, and survives a crash" with scenarios {
  with_server(() => {
    huda = log_in("huda")
    expect anonymous().post("/shipments", `{"code":"jan"}`).status() == 401
    expect huda.post("/shipments", `{"code":"a.b"}`).status() == 400
    expect huda.post("/shipments", `{"code":"jan"}`).text_at("code") == "JAN"

    kill()
    start([])
    expect huda.post("/shipments", `{"code":"Jan"}`).status() == 409
  })
}
