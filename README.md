# Wheelchair triage

An HTTP service for a workshop that receives used wheelchairs. Volunteers upload inspection sheets, and it proposes which chairs to repair and which to take apart, using the spares on the shelf and favoring the widths that are needed. The head mechanic pins or rejects choices and commits the plan, which gives stripping sheets, build sheets and an updated shelf.

## Running it

    stet build
    MECHANIC_NAME=huda MECHANIC_PASSWORD='a long password' tmp/main

That creates the head mechanic's account the first time. It listens on `HOST` and `PORT` (127.0.0.1:8080), and keeps its data in the folder `DATA` (data/). In another shell:

    field() { python3 -c "import json, sys; print(json.load(sys.stdin)['$1'])"; }
    token=$(curl -s 127.0.0.1:8080/login --json '{"name": "huda", "password": "a long password"}' | field token)
    api() { route=$1; shift; curl -s -H "Authorization: Bearer $token" "127.0.0.1:8080$route" "$@"; }

    api /shipments --json '{"code": "JAN"}'
    api /shipments/JAN/chairs --data-binary @samples/chairs.csv
    api /spares --data-binary @samples/spares.csv
    api /needs -X PUT --json '{"needs": [{"width": "45 cm", "chairs": 4}]}'
    api /shipments/JAN/choices --json '{"type": "reject_strip", "chair": "A3"}'
    version=$(api /shipments/JAN/plan | field version)
    api /shipments/JAN/orders --json "{\"version\": \"$version\"}"
    api /shipments/JAN/orders/1/print > tmp/sheets.html

## Routes

| Anyone who's logged in | |
|-|-|
| `POST /login`, `/logout`, `/password` | `{name, password}` gets a bearer token, and `{password, new_password}` changes the password |
| `GET`, `POST /shipments` | Lists them, or opens one with `{code, description}` |
| `GET`, `POST /shipments/:code/chairs` | Lists the chairs, or takes an inspection sheet. Add `?replace=true` to correct chairs that are already there |
| `GET`, `POST /spares` | Lists the shelf (`?limit=`, and `?from=` the last page's `next`), or takes a spares sheet |
| `GET /needs` | The chairs that are still needed, by width |
| `GET /shipments/:code/plan` | The plan as it stands, its `version`, and why each other chair isn't repaired |
| `GET /shipments/:code/orders/:number` | A committed plan. Add `/print` for a page with a sheet for each chair |

| Only the head mechanic | |
|-|-|
| `GET`, `POST /members`, `DELETE /members/:id` | Lists accounts, adds a volunteer with `{name, password}`, or removes one |
| `PUT /needs` | Replaces the needs |
| `POST /shipments/:code/choices` | `{type, chair}` for `pin_repair`, `reject_repair`, `pin_strip` or `reject_strip`; `{type, part, chair, slot}` for `pin_part`; `{type, part}` for `reject_part` |
| `DELETE /shipments/:code/choices/:id` | Withdraws a choice |
| `POST /shipments/:code/orders` | Commits the plan that has this `{version}` |
| `DELETE /shipments/:code/chairs/:tag`, `DELETE /spares/:label` | Removes a wrong entry |

Sizes in replies are in millimeters. An error has `error` and `message`. `GET /healthz` needs no login.

## Sheets

A sheet is CSV in UTF-8, like those in samples/. Other columns are ignored. If any row is bad, nothing is saved, and the reply gives the rows and columns at fault.

| Column | |
|-|-|
| `chair`, or a spare's `label` | Up to 24 Latin letters, digits and hyphens |
| `frame`, `width`, `model` | `safe` or `unsafe`, the seat's width, and an optional name. Give them on any of a chair's rows |
| `part`, `side` | `wheel`, `caster`, `brake`, `footrest` or `armrest`, with `left`, `right` or `both`; or `seat` or `backrest` |
| `condition` | `good`, `worn`, `broken` or `missing` |
| `size` | A wheel's or caster's diameter, or a seat's or backrest's width if it isn't the chair's. As in `45 cm`, `450 mm`, `17 3/4"` or `٤٥ سم` |
| `fitting` | How it attaches, in the workshop's own words. A part only fits where the words are the same. For a missing part, give what the frame takes |
| `tire` | `air` or `solid`, for a wheel or a caster |

## What's proved, and what's tested

**Proved, for every plan that's shown or committed.** The search that proposes a plan isn't proved. Its answer is checked on every call, and the proof is that no plan which breaks these gets through that check:
- No part goes into two chairs. Parts are told apart by their labels, and that no two get the same label is only tested.
- A chair that's repaired isn't stripped, and gives no part to another.
- Each repaired chair has one part in each of its twelve slots, of the kind, side, fitting and size that were recorded for its frame. Its wheels match in size and tire, and so do its casters.
- No unsafe frame is rebuilt.

**Proved, for every route.** A frame that's recorded as unsafe stays so, and is never recorded as repaired. Committed orders, their chairs and the record of where each part went never change. A part that's in a chair isn't also on the shelf. A commit records every part that it uses, and checks on every call that none was used before.

Also proved: a plan's sheets are for exactly its chairs, each build sheet has the plan's parts, and rounding to a standard size moves a measurement by at most 1.7% and half a millimeter.

**Checked as it runs, and tested.** Only the head mechanic decides. A commit is of the version that was seen, and meets every pin and rejection.

**Only tested.** Reading sheets and units. The lines of the stripping sheets, and the printed page. That the shelf adds up, with no part lost over many plans. Races, crashes and disk failures. How good a plan is: it equals an exhaustive search on 500 sample shipments of six chairs, but a larger one may miss a repair that was possible.
