// Runs the built server at its limits: 1,000 chairs, 2,000 choices and 50,000 spares.
import clock { Clock }
import exec
import json { Json }
import random
import settings
import web

data Login is Json { name: Text, password: Text }
data Session is Json { token: Text }

// Starts the server, and waits until it says that it's ready.
fn start() -> exec.Child {
  program = settings.program("PROGRAM") else panic("PROGRAM isn't set")
  options = exec.Start {
    output: :pipe,
    error: :inherit,
    settings: [
      exec.EnvVar { name: "MECHANIC_NAME", value: "huda" },
      exec.EnvVar { name: "MECHANIC_PASSWORD", value: "a long password" },
    ],
    overrides: exec.any_environment(),
  }

  :started(server) = exec.start(program, options) else panic("the server didn't start")
  if Exec.stream(server, :output)?.next() is none { panic("the server didn't start") }
  server
}

// Makes a request that has to succeed.
fn call(api: web.Client, path: Url, request: web.Request = web.Request {}) -> json.Doc {
  json.parse(api.request(path, request).body)
}

fn post_sheet(api: web.Client, path: Url, sheet: Str) {
  _ = call(api, path, web.Request { method: "POST", body: :bytes("text/csv", sheet) })
}

// A quarter of the parts are missing, some are worn, and each kind comes in four fittings.
fn inspection_sheet(from: Int, to: Int, all_safe: Bool = false) -> Text {
  var rng = random.new(from + 1)
  var sheet = "chair,frame,width,part,side,condition,size,fitting,tire\n"
  for number in from..to {
    frame = if rng.below(10) == 0 and not all_safe { "unsafe" } else { "safe" }
    chair = "C{number},{frame},{14 + rng.below(6)} in"
    for kind in ["wheel", "caster", "brake", "footrest", "armrest", "seat", "backrest"] {
      fitting = "the usual fitting of maker {rng.below(4)}"
      tire = if rng.below(2) == 0 { "air" } else { "solid" }
      details = match kind {
        "wheel" => "600 mm,{fitting},{tire}"
        "caster" => "8 in,{fitting},{tire}"
        else => ",{fitting},"
      }

      sides: List<Text> = if kind is "seat" | "backrest" { [""] } else { ["left", "right"] }
      for side in sides {
        condition = ["missing", "worn", "good", "good"][rng.below(4)]
        sheet.add("{chair},{kind},{side},{condition},{details}\n")
      }
    }
  }

  sheet
}

fn spares_sheet(from: Int, to: Int) -> Text {
  var sheet = "label,part,side,condition,fitting\n"
  for number in from..to {
    sheet.add("S{number},brake,left,good,the usual fitting of maker {number % 5_000}\n")
  }

  sheet
}

// This is the slowest kind of plan, since it's searched for three times.
fn plan_with_an_unmet_pin(api: web.Client) {
  var sheet = "chair,frame,width,part,side,condition,size,fitting\n"
  for part in ["wheel,both,missing,24 in", "caster,both,missing,8 in"] {
    sheet.add("C0,safe,18 in,{part},rare\n")
  }

  for kind in ["brake", "footrest", "armrest", "seat", "backrest"] {
    sheet.add("C0,safe,18 in,{kind},both,missing,,rare\n")
  }

  post_sheet(api, "/shipments/jan/chairs?replace=true", sheet)
  pins = [`{"type":"pin_repair","chair":"C0"}`, `{"type":"pin_strip","chair":"C1"}`]
  ids: List<Text> = pins.map(pin => {
    call(api, "/shipments/jan/choices", web.Request { method: "POST", body: :json(pin) })
      .at("id")
      .text()
  })

  plan = call(api, "/shipments/jan/plan")
  if plan.at("choices").item(0).at("is_met").bool() { panic("no part fits that chair") }
  for id in ids {
    _ = api.request("/shipments/jan/choices/{id}", web.Request { method: "DELETE" })
  }
}

// Each wheel and caster has any of 12 fittings, so there are the most ways to trade tires.
fn plan_odd_fittings(api: web.Client) {
  var rng = random.new(1), sheet = "chair,frame,width,part,side,condition,size,fitting,tire\n"
  for number in 0..1_000 {
    chair = "C{number},safe,18 in"
    for kind in ["brake", "footrest", "armrest", "seat", "backrest"] {
      sheet.add("{chair},{kind},both,good,,usual,\n")
    }

    for (kind, size) in [("wheel", "24 in"), ("caster", "8 in")] {
      for side in ["left", "right"] {
        condition = ["missing", "worn", "good"][rng.below(3)]
        tire = ["air", "solid"][rng.below(2)]
        sheet.add("{chair},{kind},{side},{condition},{size},odd {rng.below(12)},{tire}\n")
      }
    }
  }

  _ = api.post("/shipments", :json(`{"code":"mar"}`))
  post_sheet(api, "/shipments/mar/chairs", sheet)
  repairs = call(api, "/shipments/mar/plan").at("build_sheets").items().count()
  if repairs < 500 { panic("the plan has too few repairs") }
}

// A plan that took just about the server's 250 ms of CPU time once got 500, though quicker and
// slower ones didn't. Its size depends on the machine, so this adds and removes chairs to find it.
fn plan_around_the_cpu_limit(api: web.Client) {
  _ = api.post("/shipments", :json(`{"code":"feb"}`))
  var chairs = 0
  for _ in 0..120 {
    began = Clock.monotonic()
    _ = api.get("/shipments/feb/plan")
    wanted = (chairs + (255ms - clock.since(began)) / 2ms).clamp(0, 1_000)
    if wanted > chairs {
      // An unsafe frame couldn't be removed again.
      post_sheet(api, "/shipments/feb/chairs", inspection_sheet(chairs, wanted, all_safe: true))
    }

    for number in wanted..chairs {
      _ = api.request("/shipments/feb/chairs/C{number}", web.Request { method: "DELETE" })
    }

    chairs = wanted
  }
}

// The shelf is full of left brakes, so these slots have the most spares to choose from.
fn report_every_left_brake(api: web.Client, order: json.Doc) {
  for sheet in order.at("build_sheets").items() {
    label = sheet.at("parts").item(4).at("part").at("label").text()
    failed = json.object().put("part", label).finish()
    _ = api.post("/shipments/jan/chairs/{sheet.at("chair").text()}/failures", :json(failed))
  }
}

fn report_and_withdraw_every_left_brake(api: web.Client, order: json.Doc) {
  printed = api.get("/shipments/jan/orders/1/print").body
  report_every_left_brake(api, order)
  for build in call(api, "/shipments/jan/builds").at("builds").items() {
    (tag, label) = (build.at("chair").text(), build.at("failed").item(0).text())
    _ = call(api, "/shipments/jan/chairs/{tag}/failures/{label}", web.Request { method: "DELETE" })
  }

  if api.get("/shipments/jan/orders/1/print").body != printed { panic("the page has changed") }
}

// Has every left brake fail. Then replaces them, and signs off.
fn replace_every_left_brake(api: web.Client, order: json.Doc) {
  report_every_left_brake(api, order)
  builds = order.at("build_sheets").items().count()
  printed = api.get("/shipments/jan/orders/1/print").body.utf8_lossy()
  if printed.count("Waiting for a part") != builds { panic("a failure isn't printed") }

  var finished = 0
  for build in call(api, "/shipments/jan/builds").at("builds").items() {
    tag = build.at("chair").text()
    gap = build.at("empty").item(0)
    if gap.at("spares").items().count() != 5 { panic("a slot is offered too few spares") }

    // The builds are offered the same spares, so each gets a new one.
    fitting = gap.at("takes").item(0).at("fitting").text()
    post_sheet(
      api,
      "/spares",
      "label,part,side,condition,fitting\nN-{tag},brake,left,good,{fitting}",
    )
    spare = json.object().put("slot", "left_brake").put("part", "N-{tag}").finish()
    _ = api.post("/shipments/jan/chairs/{tag}/replacements", :json(spare))
    signed = call(api, "/shipments/jan/chairs/{tag}/finish", web.Request { method: "POST" })
    if signed.at("status").text() == "finished" { finished += 1 }
  }

  if finished != builds { panic("a build wasn't finished") }
}

fn stop_every_build(api: web.Client, order: json.Doc) {
  for sheet in order.at("build_sheets").items() {
    tag = sheet.at("chair").text()
    _ = call(api, "/shipments/jan/chairs/{tag}/unsafe", web.Request { method: "POST" })
  }

  builds = order.at("build_sheets").items().count()
  stopped = call(api, "/shipments/jan/orders/1").at("stopped").items().count()
  printed = api.get("/shipments/jan/orders/1/print").body
  if stopped != builds or printed.contains("Fit from") or printed.contains("Give to") {
    panic("a build wasn't stopped")
  }
}

fn main() {
  url = settings.url("URL") else panic("URL isn't set")
  var api = web.Client { site: web.site(url), timeout: 60s }, server = start()
  login = Login { name: "huda", password: "a long password" }
  token = api.post_json<Session>("/login", json.encode(login)).token
  api.auth = web.bearer_from_secret(copy token, url)

  _ = api.post("/shipments", :json(`{"code":"jan"}`))
  post_sheet(api, "/shipments/jan/chairs", inspection_sheet(0, 1_000))
  _ = call(api, "/shipments/jan/chairs")

  // This leaves room on the shelf for what the commit adds.
  post_sheet(api, "/spares", spares_sheet(0, 45_000))
  needs = `{"needs":[{"width":"35 cm","chairs":100},{"width":"40 cm","chairs":500}]}`
  _ = call(api, "/needs", web.Request { method: "PUT", body: :json(needs) })
  plan_around_the_cpu_limit(api)
  plan_with_an_unmet_pin(api)
  plan_odd_fittings(api)
  for number in 0..2_000 {
    choice = json.object().put("type", "reject_part").put("part", "S{number}").finish()
    _ = api.post("/shipments/jan/choices", :json(choice))
  }

  plan = call(api, "/shipments/jan/plan")
  repairs = plan.at("build_sheets").items().count()
  if repairs < 600 { panic("the plan has too few repairs") }
  approval = json.object().put("version", plan.at("version").text()).finish()
  _ = call(api, "/shipments/jan/orders", web.Request { method: "POST", body: :json(approval) })

  // The order is really on the disk.
  _ = exec.stop(server, :kill, 0s)
  server = start()
  order = call(api, "/shipments/jan/orders/1")
  if order.at("build_sheets").json() != plan.at("build_sheets").json() {
    panic("the order differs")
  }

  _ = api.get("/shipments/jan/orders/1/print")
  report_and_withdraw_every_left_brake(api, order)
  replace_every_left_brake(api, order)
  stop_every_build(api, order)

  // JAN's rejections keep their spares out of FEB's plan too.
  for spare in call(api, "/shipments/feb/plan").at("spares_used").items() {
    number = spare.at("label").text().trim_prefix("S").to_int() else continue
    if number < 2_000 { panic("a rejected spare is used") }
  }

  total = call(api, "/spares").at("total").int()
  moved = order.at("spares_added").items().count() - order.at("spares_used").items().count()
  if total != 45_000 + moved { panic("the shelf doesn't add up") }
  post_sheet(api, "/spares", spares_sheet(45_000, 95_000 - total))
  _ = call(api, "/shipments/jan/plan")

  if exec.stop(server, :term, 10s) is not :exited(0) { panic("the server didn't stop cleanly") }
}
