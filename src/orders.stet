// The routes for work orders. A work order is a plan that has been committed.
import error
import format
import json { Json }
import server/http { Created, Reply, Request, Response, SignedIn, Staff }
import server/page
import server/verbs { Verbs }
import ./planner
import ./printout
import ./sheets { Sheets }
import ./shipments
import ./state { database, Order, State }

pub fn add_routes(edit router: http.Router<Text>) {
  router.with(
    http.Options { cpu: 2s },
    group => group.write("POST /shipments/:code/orders", commit),
  )
  router.read("GET /shipments/:code/orders/:number", show)
  router.read("GET /shipments/:code/orders/:number/print", print)
}

data OrderView is Json { number: Int, committed: Moment, sheets: format.Flat<Sheets> }

fn view(number: Int, order: Order) -> OrderView {
  OrderView { number, committed: order.committed, sheets: format.Flat(order.sheets) }
}

// `version` is that of the plan that the mechanic has looked at.
data Approval is Json { version: Text }

fn commit(mechanic: Staff<Text>, request: Request, code: Str, approval: Approval) -> Response {
  // Planning is too slow to make other writers wait for it.
  (shipment, bench, plan) = database.read(request, state => {
    found = shipments.find(state, code)
    current = state.workbench(found)
    (found, current, planner.propose(current).plan)
  })

  is_as_seen = request.compute(() => sheets.sheets_for(plan).version() == approval.version)
  is_as_chosen = request.compute(() => bench.choices.all(choice => choice.is_met_by(plan)))
  database.write(request, mechanic, (state, tx) => {
    if not is_as_seen or state.workbench(shipment) != bench {
      fail error.conflict("The plan has changed, so look at it again.", code: "plan_changed")
    }

    if not is_as_chosen {
      fail error.conflict("Withdraw the choices that the plan can't meet.", code: "unmet_choices")
    }

    if plan.builds.is_empty() and plan.strips.is_empty() {
      fail error.conflict("The plan has nothing to repair or strip.", code: "empty_plan")
    }

    number = state.commit(shipment, plan, tx.now)
    Created(view(number, find(state, shipment, number))).respond()
  })
}

fn find(state: State, shipment: Str, number: Int) -> Order {
  state.orders.get((shipment, number)) else fail error.not_found("There's no such order.")
}

fn show(_: SignedIn<Text>, request: Request, code: Str, number: Int) -> OrderView {
  database.read(request, state => view(number, find(state, shipments.find(state, code), number)))
}

fn print(_: SignedIn<Text>, request: Request, code: Str, number: Int) -> Response {
  html = database.read(request, state => {
    shipment = shipments.find(state, code)
    printout.page(shipment, number, find(state, shipment, number).sheets)
  })

  page.html(200, html)
}
