// These tests run the real server on a simulated network, disk and clock.
import json
import server/scenarios { TestClient, anonymous, as_user, kill, start }

const environment: List<Text> = ["MECHANIC_NAME=huda", "MECHANIC_PASSWORD=huda's password"]

fn with_server(scene: fn()) { scenarios.run(main, settings: environment, scene) }

fn login(name: Str) -> Text {
  json.object().put("name", name).put("password", "{name}'s password").finish()
}

fn log_in(name: Str) -> TestClient {
  as_user(name).with_login(anonymous().post("/login", login(name)))
}

test "a shipment's code is used once, whatever its case, and survives a crash" with scenarios {
  with_server(() => {
    huda = log_in("huda")
    expect anonymous().post("/shipments", `{"code":"jan"}`).status() == 401
    expect huda.post("/shipments", `{"code":"a.b"}`).status() == 400
    expect huda.post("/shipments", `{"code":"jan"}`).text_at("code") == "JAN"

    kill()
    start([])
    expect huda.post("/shipments", `{"code":"Jan"}`).status() == 409
  })
}

// Has the head mechanic add a volunteer, and logs them in.
fn volunteer(name: Str) -> TestClient {
  expect log_in("huda").post("/members", login(name)).status() == 201
  log_in(name)
}

test "only the head mechanic adds and removes volunteers" with scenarios {
  with_server(() => {
    (huda, sami) = (log_in("huda"), volunteer("sami"))
    id = anonymous().post("/login", login("sami")).text_at("id")
    expect anonymous().post("/members", login("omar")).status() == 401
    expect sami.post("/members", login("omar")).status() == 403
    expect sami.delete("/members/{id}").status() == 403
    expect huda.get("/members").int_at("members.size") == 2
    expect sami.post("/shipments", `{"code":"jan"}`).status() == 201

    expect huda.delete("/members/{id}").status() == 204
    expect sami.post("/shipments", `{"code":"feb"}`).status() == 401
  })
}

test "a volunteer can change their password" with scenarios {
  with_server(() => {
    sami = volunteer("sami")
    change = `{"password":"sami's password","new_password":"only sami knows"}`
    expect sami.post("/password", change).status() == 200
    expect anonymous().post("/login", login("sami")).status() == 401
    expect anonymous().post("/login", `{"name":"sami","password":"only sami knows"}`).status()
      == 200
  })
}
