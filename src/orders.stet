// The routes for work orders. A work order is a plan that has been committed.
import error
import format
import json { Json }
import server/http { Created, Reply, Request, Response, SignedIn, Staff }
import server/page
import server/verbs { Verbs }
import ./approval
import ./planner
import ./printout
import ./sheets { Sheets }
import ./shipments
import ./state { database, Order, State }

pub fn add_routes(edit router: http.Router<Text>) {
  router.with(
    http.Options { cpu: 2s },
    group => group.write("POST /shipments/:code/orders", commit),
  )
  router.read("GET /shipments/:code/orders/:number", show)
  router.read("GET /shipments/:code/orders/:number/print", print)
}

// The sheets are as they were committed. `stopped` has the tags of those that mustn't be built.
data OrderView is Json {
  number: Int,
  committed: Moment,
  stopped: List<Text>,
  sheets: format.Flat<Sheets>,
}

fn view(state: State, shipment: Str, number: Int) -> OrderView {
  order = find(state, shipment, number)
  builds = order.sheets.build_sheets.map(sheet => sheet.chair)
  stopped = builds.filter(tag => state.fates.get((shipment, tag)) == :stopped).sorted()
  OrderView { number, committed: order.committed, stopped, sheets: format.Flat(order.sheets) }
}

// `version` is that of the plan that the mechanic has looked at.
data Seen is Json { version: Text }

fn commit(mechanic: Staff<Text>, request: Request, code: Str, seen: Seen) -> Response {
  // Planning is too slow to make other writers wait for it.
  (shipment, input, plan) = database.read(request, state => {
    found = shipments.find(state, code)
    current = state.plan_input(found)
    (found, current, planner.propose(current).plan)
  })

  verdict = request.compute(() => approval.judge(plan, input, seen.version))
  database.write(request, mechanic, (state, tx) => {
    if verdict is :unmet_choices {
      fail error.conflict("Withdraw the choices that the plan can't meet.", code: "unmet_choices")
    }

    :approved(approved) = verdict else fail plan_changed()
    if state.plan_input(shipment) != approved.input { fail plan_changed() }
    if plan.builds.is_empty() and plan.strips.is_empty() {
      fail error.conflict("The plan has nothing to repair or strip.", code: "empty_plan")
    }

    number = state.commit(shipment, approved, tx.now)
    Created(view(state, shipment, number)).respond()
  })
}

fn plan_changed() -> error.Error {
  error.conflict("The plan has changed, so look at it again.", code: "plan_changed")
}

fn find(state: State, shipment: Str, number: Int) -> Order {
  state.orders.get((shipment, number)) else fail error.not_found("There's no such order.")
}

fn show(_: SignedIn<Text>, request: Request, code: Str, number: Int) -> OrderView {
  database.read(request, state => view(state, shipments.find(state, code), number))
}

fn print(_: SignedIn<Text>, request: Request, code: Str, number: Int) -> Response {
  html = database.read(request, state => {
    shipment = shipments.find(state, code)
    printout.page(state, shipment, number, find(state, shipment, number).sheets)
  })

  page.html(200, html)
}
