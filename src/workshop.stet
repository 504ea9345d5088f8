// The routes for what the workshop has and wants: its shelf of spares, and the widths that it
// needs.
import error
import format
import json { Json }
import server/http { Request, Response, SignedIn, Staff }
import server/verbs { Verbs }
import ./inspection { SpareSheet }
import ./measure { Millimeters, width_range }
import ./parts { Part }
import ./state { ChairCount, database, State }
import ./uploads

pub fn add_routes(edit router: http.Router<Text>) {
  router.read("GET /spares", list_spares)
  router.write("DELETE /spares/:label", remove_spare)
  router.with(uploads.options, group => group.write("POST /spares", upload_spares))
  router.read("GET /needs", list_needs)
  router.write("PUT /needs", set_needs)
}

type PageSize = Int where 1 <= it <= 1_000
data Wanted is http.Query { from: Text = "", limit: PageSize = 200 }

data SpareView is Json { part: format.Flat<Part>, rejected_in: List<Text> }

data SpareList { total: Int, spares: List<SpareView>, next: Text? }
SpareList is Json { writes_null = true }

fn list_spares(_: SignedIn<Text>, request: Request, wanted: Wanted) -> SpareList {
  database.read(request, state => {
    page = state.spares.all().page<SpareView>(wanted.from, wanted.limit, (label, part) => {
      SpareView { part: format.Flat(part), rejected_in: state.rejected_in(label) }
    })

    SpareList { total: state.spares.size(), spares: page.items, next: page.next }
  })
}

data Uploaded is Json { added: Int, unchanged: Int }

fn upload_spares(caller: SignedIn<Text>, request: Request, sheet: http.Body) -> Response {
  match uploads.read(request, () => SpareSheet.read(sheet.bytes)) {
    :refused(bad) => uploads.refuse_sheet(bad)
    :rows(rows) => database.write(request, caller, (state, _) => save_spares(edit state, rows))
  }
}

fn save_spares(edit state: State, sheet: SpareSheet) -> Response {
  var added = 0, taken = List<Text>()
  for spare in sheet.spares {
    if state.homes.has(spare.label) {
      taken.push(spare.label)
    } else if state.spares.get(spare.label) is some(earlier) {
      if earlier != spare { taken.push(spare.label) }
    } else {
      state.spares.insert(spare.label, spare)
      added += 1
    }
  }

  // A 409 discards the edits above.
  if not taken.is_empty() {
    return uploads.refuse_codes(
      "taken",
      "These labels are on other spares, or on parts that have been used.",
      taken,
    )
  }

  http.json_of(200, Uploaded { added, unchanged: sheet.spares.size - added })
}

// This is for a spare that's lost, broken or wrongly described.
fn remove_spare(mechanic: Staff<Text>, request: Request, label: Str) -> Response {
  database.write(request, mechanic, (state, _) => {
    key = parts.read_label(label)
    if not state.spares.has(key) { fail error.not_found("There's no such spare.") }
    state.spares.remove(key)
    http.empty(204)
  })
}

data Need is Json { width: Millimeters, chairs: ChairCount }
data NeedList is Json { needs: List<Need> }

fn needs_in(state: State) -> NeedList {
  NeedList { needs: state.needs.all().to_list().map(((width, chairs)) => Need { width, chairs }) }
}

fn list_needs(_: SignedIn<Text>) -> NeedList { needs_in(database.state()) }

data NewNeed is Json { width: Text, chairs: ChairCount }
data NewNeeds is Json { needs: List<NewNeed> }

fn set_needs(mechanic: Staff<Text>, request: Request, new: NewNeeds) -> Response {
  database.write(request, mechanic, (state, _) => {
    state.needs.clear()
    for at, need in new.needs {
      width = measure.read(need.width, width_range) catch _ {
        fail bad_width(at, "must be a seat's width with its unit, such as 45 cm or 18 in")
      }

      if state.needs.has(width) { fail bad_width(at, "is the same size as an earlier one") }
      state.needs.insert(width, need.chairs)
    }

    http.json_of(200, needs_in(state))
  })
}

fn bad_width(at: Int, why: error.Sentence) -> error.Error {
  error.with_field(error.bad_request(why), "needs[{at}].width")
}
