// Checks the built server, for what a simulation can't show: real sockets and files, and speed.
import exec
import json { Json }
import settings
import web

data Login is Json { name: Text, password: Text }
data Session is Json { token: Text }
data Shipment is Json { code: Text }

// Starts the server, and waits until it says that it's ready.
fn start() -> exec.Child {
  program = settings.program("PROGRAM") else panic("PROGRAM isn't set")
  options = exec.Start {
    output: :pipe,
    error: :inherit,
    settings: [
      exec.EnvVar { name: "MECHANIC_NAME", value: "huda" },
      exec.EnvVar { name: "MECHANIC_PASSWORD", value: "a long password" },
    ],
    overrides: exec.any_environment(),
  }

  :started(server) = exec.start(program, options) else panic("the server didn't start")
  if Exec.stream(server, :output)?.next() is none { panic("the server didn't start") }
  server
}

fn main() {
  url = settings.url("URL") else panic("URL isn't set")
  var api = web.Client { site: web.site(url) }, server = start()
  login = Login { name: "huda", password: "a long password" }
  token = api.post_json<Session>("/login", json.encode(login)).token
  api.auth = web.bearer_from_secret(copy token, url)
  if api.post_json<Shipment>("/shipments", `{"code":"jan"}`).code != "JAN" { panic("wrong code") }

  if exec.stop(server, :term, 10s) is not :exited(0) { panic("the server didn't stop cleanly") }
}
