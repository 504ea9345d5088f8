// The routes for a shipment's plan.
import format
import json { Json }
import server/http { Request, SignedIn }
import server/verbs { Verbs }
import ./measure { Millimeters }
import ./planner { Obstacle, Workbench }
import ./sheets { Sheets }
import ./shipments
import ./state { database, State }

pub fn add_routes(edit router: http.Router<Text>) {
  router.read("GET /shipments/:code/plan", show_plan)
}

fn workbench(state: State, shipment: Str) -> Workbench {
  Workbench {
    chairs: state.chairs.all().under(shipment).values(),
    spares: state.spares.all().values(),
    needs: Map.of(state.needs.all().to_list(), ((width, chairs)) => (width, Int(chairs))),
  }
}

data Progress is Json { width: Millimeters, needed: Int, planned: Int }

data PlanView is Json {
  version: Text,
  needs: List<Progress>,
  not_repaired: List<Obstacle>,
  sheets: format.Flat<Sheets>,
}

// A plan isn't stored until it's committed, so it always reflects the shelf as it is now.
fn show_plan(_: SignedIn<Text>, request: Request, code: Str) -> PlanView {
  database.read(request, state => {
    bench = workbench(state, shipments.find(state, code))
    proposal = planner.propose(bench)
    paperwork = sheets.sheets_for(proposal.plan)
    needs = bench.needs.map((width, needed) => {
      Progress {
        width,
        needed,
        planned: proposal.plan.builds.count(build => build.chair.width == width),
      }
    })

    PlanView {
      version: paperwork.version(),
      needs,
      not_repaired: proposal.obstacles,
      sheets: format.Flat(paperwork),
    }
  })
}
