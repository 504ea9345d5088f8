// These tests try every route of the real server. Those of one subject are in scenes/.
import json
import server/access_test { Customer }
import server/request_search
import server/scenarios { anonymous }
import ./sample_rows { rows, spare_seat }
import ./scenes/setups { two_chairs }
import ./scenes/steps {
  approval, finish, fit, log_in, login, mark_unsafe, report, set_needs, shelve, upload, volunteer,
  with_server, withdraw,
}

// Takes a shipment through every step, and leaves it with more to plan.
fn set_up_workshop(name: Str) -> Customer {
  (huda, helper, leaver) = (log_in("huda"), volunteer(name), volunteer("{name}-leaver"))
  shipment = "/shipments/{name}"
  _ = helper.post("/shipments", json.object().put("code", name).put("description", name).finish())
  _ = upload(helper, two_chairs() + rows("E"), "{shipment}/chairs")
  _ = upload(helper, rows("B", [:right_brake]), "{shipment}/chairs?replace=true")
  _ = huda.post("{shipment}/orders", approval(huda, name))
  _ = upload(
    helper,
    rows("C", [:seat]) + rows("D") + rows("U", frame: :unsafe),
    "{shipment}/chairs",
  )
  _ = mark_unsafe(helper, "B", name)
  _ = shelve(helper, spare_seat(name) + spare_seat("{name}-2"))
  _ = report(helper, "{name.upper_ascii()}.E.SEAT", "E", name)
  _ = fit(huda, "seat", "{name.upper_ascii()}-2", "E", name)
  _ = report(helper, "{name.upper_ascii()}.E.BACKREST", "E", name)
  _ = withdraw(huda, "{name.upper_ascii()}.E.BACKREST", "E", name)
  _ = finish(huda, "E", name)
  _ = set_needs(huda, [("18 in", 2)])
  _ = huda.post("{shipment}/choices", `{"type":"pin_repair","chair":"C"}`)

  id = anonymous().post("/login", login("{name}-leaver")).text_at("id")
  expect huda.delete("/members/{id}").status() == 204
  Customer {
    people: [huda, helper],
    refused: [
      (leaver, "/* except /login /healthz"),
      (helper, "/members/*"),
      (helper, "PUT DELETE /*"),
      (helper, "POST /shipments/:code/choices"),
      (helper, "POST /shipments/:code/orders"),
      (helper, "POST /shipments/:code/chairs/:tag/replacements"),
      (helper, "POST /shipments/:code/chairs/:tag/finish"),
    ],
  }
}

test "each route refuses strangers, and volunteers can't decide" with scenarios {
  set_time_limit(5m)
  access_test.run(with_server, set_up_workshop, [:shared("/*")])
}

test "no sequence of requests breaks a rule or panics" (seed: request_search.Seed) with scenarios {
  set_time_limit(5m)
  request_search.run(with_server, seed, set_up_workshop)
}
