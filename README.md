# Wheelchair triage

This is an HTTP service for a workshop that receives used wheelchairs, few of them complete. Volunteers upload inspection sheets, and it proposes which chairs to repair and which to take apart, using the spares on the shelf and favoring the widths that are needed. The head mechanic pins or rejects choices and commits the plan, which gives stripping sheets, build sheets and an updated shelf. The service then follows each build at the bench, as parts fail and are replaced, until the chair is signed off. NOTES.md has the rules in detail.

## Planning a shipment

Build the server and start it, from this folder:

    stet build
    MECHANIC_NAME=huda MECHANIC_PASSWORD='a long password' tmp/main

That creates the head mechanic's account the first time. The server listens on `HOST` and `PORT` (127.0.0.1:8080), and keeps its data in the folder `DATA` (data/).

In another shell, these commands log in, upload three sample chairs and two spares, ask for four 45 cm chairs, and rule out stripping the chair A3. They then commit the plan, and save its sheets for printing.

    field() { python3 -c "import json, sys; print(json.load(sys.stdin)['$1'])"; }
    token=$(curl -s 127.0.0.1:8080/login --json '{"name": "huda", "password": "a long password"}' | field token)
    api() { route=$1; shift; curl -s -H "Authorization: Bearer $token" "127.0.0.1:8080$route" "$@"; }

    api /shipments --json '{"code": "JAN"}'
    api /shipments/JAN/chairs --data-binary @samples/chairs.csv
    api /spares --data-binary @samples/spares.csv
    api /needs -X PUT --json '{"needs": [{"width": "45 cm", "chairs": 4}]}'
    api /shipments/JAN/choices --json '{"type": "reject_strip", "chair": "A3"}'
    version=$(api /shipments/JAN/plan | field version)
    api /shipments/JAN/orders --json "{\"version\": \"$version\"}"
    api /shipments/JAN/orders/1/print > tmp/sheets.html

The plan repairs A1, which gets a wheel and a footrest from A2, and the seat S1 from the shelf. It strips A2, whose frame is unsafe, and shelves its other five parts. A3 waits, since it lacks both wheels and the shelf has only one that fits. Three 45 cm chairs are still needed afterwards. Open tmp/sheets.html to see the sheets for A2 and A1.

## Limits to know about

- A head mechanic's account can't be removed, and starting the server with a new `MECHANIC_NAME` adds a second one.
- A printed order still says "Put on the shelf" for a spare that has since been deleted.
- A sheet with two columns of the same name is refused, even if they're ignored ones.

## Routes

| Anyone who's logged in | |
|-|-|
| `POST /login`, `/logout`, `/password` | `{name, password}` gets a bearer token, and `{password, new_password}` changes the password |
| `GET`, `POST /shipments` | Lists them, or opens one with `{code, description}` |
| `GET`, `POST /shipments/:code/chairs` | Lists the chairs, or takes an inspection sheet. Add `?replace=true` to correct chairs that are already there |
| `POST /shipments/:code/chairs/:tag/unsafe` | Records that frame as unsafe, even after a commit, and answers with the chair. It takes no body |
| `GET`, `POST /spares` | Lists the shelf (`?limit=`, and `?from=` the last page's `next`; a very large page ends early), or takes a spares sheet. A spare's `rejected_in` has the shipments that reject it, and no plan uses it until that's empty |
| `GET /needs` | The chairs that are still needed, by width |
| `GET /shipments/:code/plan` | The plan as it stands, its `version`, and why each other chair isn't repaired |
| `GET /shipments/:code/orders/:number` | A committed plan, and which of its builds are `stopped`. Add `/print` for a page with a sheet for each chair |
| `GET /shipments/:code/builds` | Every chair that's committed for repair, as it now stands |
| `POST /shipments/:code/chairs/:tag/failures` | Records that this `{part}` has failed, and empties its slot |

| Only the head mechanic | |
|-|-|
| `GET`, `POST /members`, `DELETE /members/:id` | Lists accounts, adds a volunteer with `{name, password}`, or removes one |
| `PUT /needs` | Replaces the needs |
| `POST /shipments/:code/choices` | `{type, chair}` for `pin_repair`, `reject_repair`, `pin_strip` or `reject_strip`; `{type, part, chair, slot}` for `pin_part`; `{type, part}` for `reject_part` |
| `DELETE /shipments/:code/choices/:id` | Withdraws a choice |
| `POST /shipments/:code/orders` | Commits the plan that has this `{version}` |
| `DELETE /shipments/:code/chairs/:tag/failures/:label` | Withdraws a failure that was reported by mistake, and puts the part back in the slot that it left |
| `POST /shipments/:code/chairs/:tag/replacements` | Moves a spare to an empty slot, given `{slot, part}` |
| `POST /shipments/:code/chairs/:tag/finish` | Signs the chair off. It takes no body |
| `DELETE /shipments/:code/chairs/:tag`, `DELETE /spares/:label` | Removes a wrong entry |

Sizes in replies are in millimeters. An error has `error` and `message`. `GET /healthz` needs no login.

## At the bench

A build is a committed repair, as it now stands. It has its `chair`, its `order` and these fields:
- `status` is the first that applies of `stopped`, `short_of_parts`, `finished` and `building`.
- `parts` has `{slot, part}` for each filled slot.
- `failed` has the sorted labels of its failed parts.
- `empty` has `{slot, takes, spares}` for each empty slot. `takes` has every design that would fit, smaller first and then air before solid. `spares` has the first five that would be accepted, good before worn and then by label. Both are `[]` for a stopped build.

The four actions answer with the build. Each gives 404 for an unknown chair, 409 `not_a_build` for a waiting or stripped one, and 409 `stopped`. Their other 409s are tried in this order:

| Action | Refusals |
|-|-|
| Reporting a failure | `not_in_build` |
| Withdrawing a failure | `not_in_build`, `slot_filled`, `rejected`, `does_not_fit` |
| Fitting a replacement | `slot_filled`, `not_on_shelf`, `rejected`, `does_not_fit` |
| Signing off | `short_of_parts` |

A replacement, or a part that goes back, has to fit as it would in a plan. A wheel or caster also has to match the one that's now on the other side. Withdrawing the failure of a part that's in the build already gets 200, and changes nothing.

An order's JSON stays as it was committed, but its printed page follows the builds. An empty slot reads "Waiting for a part", and a replacement "Fit from the shelf". A failed part has a line "Failed: discard" on its build's sheet, and on its donor's. Once its failure is withdrawn, its lines read as they did before.

## A crack that's found later

A waiting chair that's marked unsafe is planned like any unsafe frame. If its repair was committed, its fate becomes `stopped`. The order's JSON keeps its sheets as they were committed, so check `stopped` before you work from it, or print the order again:
- A stopped chair's sheet is headed "Do not build chair A", says "This frame is unsafe. Do not build it.", and keeps only its "Take off" lines.
- A stripping line that gave it a part reads "Set aside: chair A is stopped", unless that part has failed.
- A stripped chair that's marked unsafe gains the usual warning.

## Sheets

A sheet is CSV in UTF-8, like those in samples/. Other columns are ignored. If any row is bad, nothing is saved, and the reply gives the rows and columns at fault.

A ditto mark or an unclosed quote can run rows together. So if a cell of several lines holds at least as many separators as stand between the header's columns, the sheet gets 422 for the row where that cell starts, even if it's a real note. Put such a note on one line. Several stray quotes can share those separators among cells, so a row is also refused if it has that many on each side of a line break. That too can refuse a real note, if another cell in its row has separators.

This only protects rows that were typed with all the header's columns. A stray quote can still hide a row if it, or the row before it, leaves some out.

A sheet that clashes with what's recorded gets 409 `already_inspected`, `committed`, `unsafe_frame` or, for spares, `taken`. Its message begins "Nothing was saved.", and `codes` has the tags or labels. The first three also have `unsafe_not_saved`: the sorted tags that the sheet marks unsafe, and that aren't recorded so. Mend the sheet, or use the `unsafe` route for a chair that's already there.

| Column | |
|-|-|
| `chair`, or a spare's `label` | Up to 24 Latin letters, digits and hyphens |
| `frame`, `width`, `model` | `safe` or `unsafe`, the seat's width, and an optional name. Give them on any of a chair's rows |
| `part`, `side` | `wheel`, `caster`, `brake`, `footrest` or `armrest`, with `left`, `right` or `both`; or `seat` or `backrest`. A pair of spares takes two rows |
| `condition` | `good`, `worn`, `broken` or `missing` |
| `size` | A wheel's or caster's diameter, or a seat's or backrest's width if it isn't the chair's. |
| `fitting` | How it attaches, in the workshop's own words. A part only fits where the words are the same. For a missing part, give what the frame takes |
| `tire` | `air` or `solid`, for a wheel or a caster |

Any measurement may be written as in `45 cm`, `450 mm`, `17 3/4"`, `17-1/2 in` or `٤٥ سم`.

A fitting counts as blank if it has no letter or digit, or if it's `unknown`, `not known`, `n/a`, `same`, `ditto`, `غير معروف` or `مجهول`, whatever its case, spaces and punctuation. Any other words are taken as a real fitting, even `same as Action 2`.

## What's proved, and what's tested

`stet prove` checks the proofs, `stet prove --list-claims` gives them in full, and `stet test --scripts` runs the tests. The proofs start from the chairs and parts as they're recorded, and trust the store and sign-in. Most would still hold if a valid request were refused, so it's only tested that valid requests succeed.

**Every plan is checked, by a check that's proved** (src/plan.stet). It accepts a plan only if no part goes into two chairs, no repaired chair is stripped and no unsafe frame is rebuilt. Each repair has to have twelve parts that fit, with matching wheels and casters. The search that proposes the plan isn't proved.

**These are proved:**
- A plan's build sheets and stripping sheets say what the plan does, and account for every usable part of its chairs (src/sheets.stet).
- A commit follows every pin and rejection in its shipment. It saves the approved sheets, changes the shelf as they say, and lowers the needs by its repairs (src/committing.stet). That its chairs and spares are still available is checked on every commit.
- A frame that's recorded as unsafe stays so, and its repair is stopped if it was committed. Committed orders never change (src/rules.stet).
- Only the head mechanic commits, changes the choices or the needs, removes a chair or a spare, withdraws a failure, or signs a chair off (src/rules.stet).
- Reporting a failure, withdrawing one or fitting a spare moves no other part, and changes no other build. A part only goes into an empty slot if it fits and no shipment rejects it (src/bench_actions.stet).
- No two parts share a label, no two builds share a part, and a failed part isn't on the shelf or in any build. A chair is only `finished` if it's signed off, with a safe frame and twelve parts whose fit is checked at each sign-off. These hold from an empty store, and nothing checks them of data that an earlier version saved (src/labels.stet, src/history.stet, src/bench_proofs.stet).
- If a sheet is accepted, every frame that was read from it as unsafe is recorded so (src/shipments.stet).
- Once it's in millimeters, a size of up to 31 inches is rounded to whole inches if it's within 1.6% of them, and not otherwise (src/measure.stet).

**These are checked on every change, and tested:** no commit uses a rejected part, a recorded failure is never altered, and the limits on shipments, chairs, choices and spares are kept.

**These are only tested:** reading sheets and catching stray quotes, which kind of part each slot takes, the replies and the printed page. It's also only tested that a route acts on the chair or part that's named, that a commit is for the version that was sent, and that a build starts with the parts on its sheet. src/scenes/ tests the real server by subject, with races, crashes and disk failures, and test/run.stet runs it at its limits.

**A plan is good, but not always the best.** On 500 generated shipments of six chairs, it meets as many needs and has as many repairs as an exhaustive search. On 100 generated containers of 150 chairs, it meets as many needs as is possible, and in at least 88 it has the most repairs too. The rest miss at most two repairs each, and 13 in all. That it strips no safe frame needlessly, and avoids worn parts, is tested on random shipments of up to 31 chairs. It may miss a way to meet some sets of pins, and no test compares the parts that it moves with the fewest possible.
