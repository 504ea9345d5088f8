# Wheelchair triage

An HTTP service for a workshop that receives used wheelchairs. Volunteers upload inspection sheets, and it proposes which chairs to repair and which to take apart, using the spares on the shelf and favoring the widths that are needed. The head mechanic pins or rejects choices and commits the plan, which gives stripping sheets, build sheets and an updated shelf. It then follows each build at the bench, as parts fail and are replaced, until the chair is signed off.

## Running it

    stet build
    MECHANIC_NAME=huda MECHANIC_PASSWORD='a long password' tmp/main

That creates the head mechanic's account the first time. It listens on `HOST` and `PORT` (127.0.0.1:8080), and keeps its data in the folder `DATA` (data/). In another shell:

    field() { python3 -c "import json, sys; print(json.load(sys.stdin)['$1'])"; }
    token=$(curl -s 127.0.0.1:8080/login --json '{"name": "huda", "password": "a long password"}' | field token)
    api() { route=$1; shift; curl -s -H "Authorization: Bearer $token" "127.0.0.1:8080$route" "$@"; }

    api /shipments --json '{"code": "JAN"}'
    api /shipments/JAN/chairs --data-binary @samples/chairs.csv
    api /spares --data-binary @samples/spares.csv
    api /needs -X PUT --json '{"needs": [{"width": "45 cm", "chairs": 4}]}'
    api /shipments/JAN/choices --json '{"type": "reject_strip", "chair": "A3"}'
    version=$(api /shipments/JAN/plan | field version)
    api /shipments/JAN/orders --json "{\"version\": \"$version\"}"
    api /shipments/JAN/orders/1/print > tmp/sheets.html

## Routes

| Anyone who's logged in | |
|-|-|
| `POST /login`, `/logout`, `/password` | `{name, password}` gets a bearer token, and `{password, new_password}` changes the password |
| `GET`, `POST /shipments` | Lists them, or opens one with `{code, description}` |
| `GET`, `POST /shipments/:code/chairs` | Lists the chairs, or takes an inspection sheet. Add `?replace=true` to correct chairs that are already there |
| `POST /shipments/:code/chairs/:tag/unsafe` | Records that frame as unsafe, even after a commit, and answers with the chair. It takes no body |
| `GET`, `POST /spares` | Lists the shelf (`?limit=`, and `?from=` the last page's `next`; a very large page ends early), or takes a spares sheet. A spare's `rejected_in` has the shipments that reject it, and no plan uses it until that's empty |
| `GET /needs` | The chairs that are still needed, by width |
| `GET /shipments/:code/plan` | The plan as it stands, its `version`, and why each other chair isn't repaired |
| `GET /shipments/:code/orders/:number` | A committed plan, and which of its builds are `stopped`. Add `/print` for a page with a sheet for each chair |
| `GET /shipments/:code/builds` | Every chair that's committed for repair, as it now stands |
| `POST /shipments/:code/chairs/:tag/failures` | Records that this `{part}` has failed, and empties its slot |

| Only the head mechanic | |
|-|-|
| `GET`, `POST /members`, `DELETE /members/:id` | Lists accounts, adds a volunteer with `{name, password}`, or removes one |
| `PUT /needs` | Replaces the needs |
| `POST /shipments/:code/choices` | `{type, chair}` for `pin_repair`, `reject_repair`, `pin_strip` or `reject_strip`; `{type, part, chair, slot}` for `pin_part`; `{type, part}` for `reject_part` |
| `DELETE /shipments/:code/choices/:id` | Withdraws a choice |
| `POST /shipments/:code/orders` | Commits the plan that has this `{version}` |
| `DELETE /shipments/:code/chairs/:tag/failures/:label` | Withdraws a failure that was reported by mistake, and puts the part back in the slot that it left |
| `POST /shipments/:code/chairs/:tag/replacements` | Moves a spare to an empty slot, given `{slot, part}` |
| `POST /shipments/:code/chairs/:tag/finish` | Signs the chair off. It takes no body |
| `DELETE /shipments/:code/chairs/:tag`, `DELETE /spares/:label` | Removes a wrong entry |

Sizes in replies are in millimeters. An error has `error` and `message`. `GET /healthz` needs no login.

## At the bench

A build has its `chair`, its `order`, and:
- `status`: the first that applies of `stopped`, `short_of_parts`, `finished` and `building`.
- `parts`: `{slot, part}` for each filled slot.
- `failed`: the sorted labels of its failed parts.
- `empty`: `{slot, takes, spares}` for each empty slot. `takes` has every design that would fit, smaller first and then air before solid. `spares` has the first five that would be accepted, good before worn and then by label. Both are `[]` for a stopped build.

The four actions answer with the build. Each gives 404 for an unknown chair, 409 `not_a_build` for a waiting or stripped one, and 409 `stopped`. Their other 409s, in order, are:
- `failures`: `not_in_build`.
- Withdrawing a failure: `not_in_build`, `slot_filled`, `rejected` and `does_not_fit`, which is for a wheel or caster that doesn't match the one that's now on the other side. If the part is in the build already, the answer is 200 and nothing changes.
- `replacements`: `slot_filled`, `not_on_shelf`, `rejected` and `does_not_fit`.
- `finish`: `short_of_parts`.

An order's JSON stays as it was committed, but its printed page follows the builds. An empty slot reads "Waiting for a part", and a replacement "Fit from the shelf". A failed part has a line "Failed: discard" on its build's sheet, and on its donor's, until its failure is withdrawn.

## A crack that's found later

A waiting chair that's marked unsafe is planned like any unsafe frame. If its repair was committed, its fate becomes `stopped`. The order's JSON keeps its sheets as they were committed, so check `stopped` before you work from it, or print the order again:
- A stopped chair's sheet is headed "Do not build chair A", says "This frame is unsafe. Do not build it.", and keeps only its "Take off" lines.
- A stripping line that gave it a part reads "Set aside: chair A is stopped", unless that part has failed.
- A stripped chair that's marked unsafe gains the usual warning.

## Sheets

A sheet is CSV in UTF-8, like those in samples/. Other columns are ignored. If any row is bad, nothing is saved, and the reply gives the rows and columns at fault.

A ditto mark or an unclosed quote can run rows together. So if a cell of several lines holds at least as many separators as stand between the header's columns, the sheet gets 422 for the row where that cell starts, even if it's a real note. Put such a note on one line. Several stray quotes can share those separators among cells, so a row is also refused if it has that many on each side of a line break.

This only protects rows that were typed with all the header's columns. A stray quote can still hide a row if it, or the row before it, leaves some out.

A sheet that clashes with what's recorded gets 409 `already_inspected`, `committed`, `unsafe_frame` or, for spares, `taken`. Its message begins "Nothing was saved.", and `codes` has the tags or labels. The first three also have `unsafe_not_saved`: the sorted tags that the sheet marks unsafe, and that aren't recorded so. Mend the sheet, or use the `unsafe` route for a chair that's already there.

| Column | |
|-|-|
| `chair`, or a spare's `label` | Up to 24 Latin letters, digits and hyphens |
| `frame`, `width`, `model` | `safe` or `unsafe`, the seat's width, and an optional name. Give them on any of a chair's rows |
| `part`, `side` | `wheel`, `caster`, `brake`, `footrest` or `armrest`, with `left`, `right` or `both`; or `seat` or `backrest`. A pair of spares takes two rows |
| `condition` | `good`, `worn`, `broken` or `missing` |
| `size` | A wheel's or caster's diameter, or a seat's or backrest's width if it isn't the chair's. As in `45 cm`, `450 mm`, `17 3/4"`, `17-1/2 in` or `٤٥ سم` |
| `fitting` | How it attaches, in the workshop's own words. A part only fits where the words are the same. For a missing part, give what the frame takes |
| `tire` | `air` or `solid`, for a wheel or a caster |

A fitting counts as blank if it has no letter or digit, or if it's `unknown`, `not known`, `n/a`, `same`, `ditto`, `غير معروف` or `مجهول`, whatever its case, spaces and punctuation. Any other words are taken as a real fitting, even `same as Action 2`.

## What's proved, and what's tested

The proofs start from the chairs and parts as they're recorded, and take the store and sign-in on trust. They're about the plans and the saved data, and not the replies or the printed page. Most would still hold if a valid request were refused, or failed with 500, so it's only tested that valid requests succeed.

**Checked on every plan, by a check that's proved** (src/plan.stet). The search that proposes a plan isn't proved. The check is proved to accept a plan if, and only if, it keeps these rules:
- No part goes into two chairs, and no two chairs to repair have a label in common.
- A chair that's repaired isn't stripped, and gives no part to another. No chair is listed twice.
- Each repaired chair has one part in each of its twelve slots, of the kind, side, fitting and size that were recorded for its frame. Its wheels match in size and tire, and so do its casters.
- No unsafe frame is rebuilt.
- A part that's on one of the plan's chairs is listed as coming from that chair. Any other is listed as coming from the shelf.

**Proved of a plan's build sheets and stripping sheets** (src/sheets.stet, src/choices.stet).
- They're for exactly the plan's chairs. A build sheet has the plan's parts, and shelves the chair's other usable ones.
- A stripping sheet sends each usable part to the chair whose build sheet expects it, or to the shelf if no chair uses it.
- `spares_used` is just what comes from the shelf, and `spares_added` is just the usable parts that come off a chair and aren't used.
- A pin or a rejection counts as met if, and only if, the sheets follow it.

**Proved of a commit** (src/approval.stet, src/committing.stet).
- A plan is approved for a commit if, and only if, its sheets have the version that's asked for and follow every choice. No route can commit sheets that go against a pin or a rejection that's stored for their shipment at that moment.
- The new order has those very sheets. Each chair in it is recorded as repaired or stripped, as the plan says, and no other is.
- The shelf loses the spares that are used, gains the parts that are left over, and doesn't otherwise change.
- Each used part is recorded as being in its chair, the needs go down by the repairs, and the shipment's pins are removed while its rejections stay.

Every commit also checks that the plan's chairs are still waiting and unchanged, that its spares are on the shelf, and that none of its parts was used before.

**Proved for every route** (src/state.stet). These are also checked on every change.
- A frame that's recorded as unsafe stays so, and is never recorded as repaired.
- Committed orders and the record of where each part went never change. Nor do their chairs, except that a frame can be marked unsafe. That stops its repair for good, and nothing else stops one.
- A part that's in a chair isn't also on the shelf, and a new order's spares leave and join the shelf as it says.
- Only the head mechanic commits, changes the choices or the needs, removes a chair or a spare, withdraws a failure, or signs a chair off.
- A failure is only removed if that part goes back to the build and the slot that it left.
- Only a repair that isn't stopped has its parts changed or is signed off, and a sign-off isn't carried over to other parts.

**Proved of all the data, starting from an empty store** (src/labels.stet, src/history.stet, src/bench_proofs.stet). Nothing checks these of data that an earlier version saved.
- No two parts have the same label, whether they're on a waiting chair, on the shelf, in a build or failed.
- Across all orders, no part goes into two chairs, no repaired chair is stripped, and a chair with a build sheet is stopped if, and only if, its frame is unsafe.
- No two builds have the same part, whatever has been replaced or put back.
- Until its failure is withdrawn, a failed part isn't on the shelf, on a waiting chair or in any build. That no proposed plan has one is only tested, though every commit checks it.
- A build's status is `finished` only if it's signed off, its frame is safe, and it has twelve parts that fit, with matching wheels and casters and none failed. The fit is checked at each sign-off, by the check that plans get.

**Proved of the work at the bench** (src/bench_actions.stet, src/assembly.stet). These say how a build changes. That it starts with all the parts on its build sheet is only tested.
- A refusal changes nothing, and no action changes the needs, the orders, a chair's inspection or fate, or another build.
- A new failure is recorded with its part and slot, and takes just that part and the sign-off from its build. A repeat changes nothing.
- A failure is withdrawn if, and only if, the part failed in that build, the build isn't stopped, the slot is empty, no shipment rejects the part, and it still fits. A wheel or caster only fits if it matches the one on the other side.
- A withdrawal puts just that part back, and leaves the chair without a sign-off. The shelf and the other failures don't change. If the part is in the build already, nothing changes.
- All that a replacement can do is move that spare from the shelf to that slot, and leave the chair without a sign-off. It only does so if the slot is empty, no shipment rejects the spare, and it fits. That an accepted replacement does move the spare is only tested.
- A sign-off doesn't change a build's parts.

**Proved of sizes** (src/measure.stet). For sizes up to 31 inches, one that's within 1.6% of a whole number of inches becomes that size, and no other is changed. This starts from whole millimeters. No measurement is read without that rounding.

**Proved of marking a frame unsafe** (src/state.stet). The frame is recorded as unsafe, and a committed repair as stopped. Nothing else changes. That the route marks the chair that's named in its path is only tested.

**Proved of an upload** (src/shipments.stet). If a sheet is accepted, every frame that was read from it as unsafe is recorded as unsafe.

**Proved of rejected spares** (src/state.stet). The search is given every spare on the shelf that no shipment rejects, and none that's rejected. That it keeps to those spares is only tested.

**Checked on every change, and tested.**
- That no commit puts a part in a chair while any shipment rejects it.
- That a failure on record is never altered.
- The limits on shipments, chairs, choices and spares.

**Only tested.**
- Reading uploaded sheets and units, and saving them, apart from the labels, the rounding and the unsafe frames above.
- That no stray quote loses a row that has all the header's columns, on random sheets.
- That a refused sheet saves nothing, and names the unsafe frames that it didn't record.
- A spare's `rejected_in`.
- A build's reply, including `takes` and `spares`, which refusal an action gets, and that the routes act on the chair and the part that are named. Random work on odd chairs is compared with a plain model (src/bench_model.tests).
- That a printed page shows failures and replacements, and never says to fit or shelve a failed part.
- That a part's printed lines read as they did before, once its failure is withdrawn.
- Which kind of part each slot takes. The claims and the code use the same table.
- That the replies and the printed page show the right sheets, and that the commit route passes on the version that was sent. A version is 96 bits of the sheets' SHA-256, and is assumed to differ when they do.
- That a printed page never says to fit a part to a frame that's been found unsafe, and that an order's `stopped` lists the right chairs.
- That the search always proposes a plan that passes the check, and follows the pins and rejections where it can. It may miss a way to meet some sets of pins, but not those that were taken from a plan that had none.
- That no safe frame is stripped if the same repairs could do without it, in the same sizes and moving no more parts. Random shipments of up to 31 chairs are compared with a model that tries every choice of tires (src/tire_model.tests). The search has a limit on its tries, so it can miss a way in a large shipment where many chairs have different fittings on their two sides.
- That no chair gets a worn part that it could avoid with what's left, or with a donor that differs only in wear, and that avoiding one costs no repair, move or safe frame. These use the same random shipments.
- That no chair gets a new pair of wheels while a match for its own is left over on the shelf or a stripped chair.
- Races, crashes and disk failures.
- That the largest shipments are planned and committed, have failures withdrawn and parts replaced, and are signed off and stopped within the server's limits on time (test/run.stet).
- How good a plan is. On 500 sample shipments of six chairs, it meets as many needs and has as many repairs as an exhaustive search. On 100 sample containers of 150 chairs, it's compared with a limit that no plan can beat (src/containers.tests). It meets as many needs as is possible in all of them, and also has the most repairs possible in at least 88. The rest miss at most two repairs each, and 13 in all. The samples are generated, and no test compares the number of parts moved with the fewest possible.
