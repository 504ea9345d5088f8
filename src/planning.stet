// The routes for a shipment's plan.
import format
import json { Json }
import server/http { Request, SignedIn }
import server/verbs { Verbs }
import ./choices { Choice }
import ./measure { Millimeters }
import ./planner { Obstacle }
import ./sheets { Sheets }
import ./shipments
import ./state { database }

pub fn add_routes(edit router: http.Router<Text>) {
  // The largest shipments take about half a second to plan, or three times that with pins.
  // With a time limit, the CPU limit is on each stretch of work, and not on their total. `slow`
  // won't do: a plan that's done just inside the total is then stopped as its reply is written.
  router.with(
    http.Options { time_limit: 30s },
    group => group.read("GET /shipments/:code/plan", show_plan),
  )
}

data Progress is Json { width: Millimeters, needed: Int, planned: Int }

data ChoiceStatus is Json { id: Text, choice: Choice, is_met: Bool }

data PlanView is Json {
  version: Text,
  needs: List<Progress>,
  choices: List<ChoiceStatus>,
  not_repaired: List<Obstacle>,
  sheets: format.Flat<Sheets>,
}

// A plan isn't stored until it's committed, so it always reflects the shelf as it is now.
fn show_plan(_: SignedIn<Text>, request: Request, code: Str) -> PlanView {
  database.read(request, state => {
    shipment = shipments.find(state, code)
    input = state.plan_input(shipment)
    proposal = planner.propose(input)
    paperwork = sheets.sheets_for(proposal.plan)
    needs = input.needs.map((width, needed) => {
      Progress {
        width,
        needed,
        planned: proposal.plan.builds.count(build => build.chair.width == width),
      }
    })

    statuses = state.choices.all().under(shipment).to_list().map((((_, id), choice)) => {
      ChoiceStatus { id, choice, is_met: choice.is_met_by(proposal.plan) }
    })

    PlanView {
      version: paperwork.version(),
      needs,
      choices: statuses,
      not_repaired: proposal.obstacles,
      sheets: format.Flat(paperwork),
    }
  })
}
