// Logging in and out, and adding and removing volunteers.
import server/scenarios { anonymous, as_user }
import ./steps { log_in, login, volunteer, with_server }

with scenarios

test "only the head mechanic adds and removes volunteers" {
  with_server(() => {
    (huda, sami) = (log_in("huda"), volunteer("sami"))
    id = anonymous().post("/login", login("sami")).text_at("id")
    expect anonymous().post("/members", login("omar")).status() == 401
    expect sami.post("/members", login("omar")).status() == 403
    expect sami.delete("/members/{id}").status() == 403
    expect huda.get("/members").int_at("members.size") == 2
    expect sami.post("/shipments", `{"code":"jan"}`).status() == 201

    expect huda.delete("/members/{id}").status() == 204
    expect sami.post("/shipments", `{"code":"feb"}`).status() == 401
  })
}

test "a volunteer can change their password" {
  with_server(() => {
    sami = volunteer("sami")
    change = `{"password":"sami's password","new_password":"only sami knows"}`
    expect sami.post("/password", change).status() == 200
    expect anonymous().post("/login", login("sami")).status() == 401
    expect anonymous().post("/login", `{"name":"sami","password":"only sami knows"}`).status()
      == 200
  })
}

test "the head mechanic can't remove their own account, and logging out ends just one session" {
  with_server(() => {
    session = anonymous().post("/login", login("huda"))
    (first, second) = (as_user("huda").with_login(session), log_in("huda"))
    refused = first.delete("/members/{session.text_at("id")}")
    expect refused.status() == 403 and refused.text_at("error") == "outranked"

    expect first.post("/logout", "").status() == 204
    expect first.get("/needs").status() == 401 and second.get("/needs").status() == 200
  })
}
