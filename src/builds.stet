// The routes for builds. A build is a committed repair, as it now stands at the bench.
import json { Json }
import server/http { Request, SignedIn }
import server/verbs { Verbs }
import ./parts { Attached }
import ./sheets { BuildSheet }
import ./shipments
import ./state { database, State }

pub fn add_routes(edit router: http.Router<Text>) {
  router.read("GET /shipments/:code/builds", list)
}

type Status = stopped | building

data BuildView is Json { chair: Text, order: Int, status: Status, parts: List<Attached> }

data BuildList is Json { builds: List<BuildView> }

fn view(state: State, shipment: Str, order: Int, sheet: BuildSheet) -> BuildView {
  is_stopped = state.fates.get((shipment, sheet.chair)) == :stopped
  BuildView {
    chair: sheet.chair,
    order,
    status: if is_stopped { :stopped } else { :building },
    parts: sheet.parts.map(pick => Attached { slot: pick.slot, part: pick.part }),
  }
}

fn list(_: SignedIn<Text>, request: Request, code: Str) -> BuildList {
  database.read(request, state => {
    shipment = shipments.find(state, code)
    var builds = state.orders.all().under(shipment).to_list().flat_map((((_, number), order)) => {
      order.sheets.build_sheets.map(sheet => view(state, shipment, number, sheet))
    })

    builds.sort_by(build => build.chair[..])
    BuildList { builds }
  })
}
