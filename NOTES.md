# Notes

## Rules that must always hold
1. No part goes into two chairs, whether by a commit or as a replacement, even after a build is stopped.
2. A chair chosen for repair is never stripped.
3. Every planned chair has all its required parts in compatible sizes, with matching wheels on both sides.
4. A frame marked unsafe is never rebuilt. Once it's recorded so, nobody can take that back, no new plan repairs it, and no page printed afterwards says to fit a part to it.
5. Only the head mechanic decides, and what's committed is the plan that they saw, with all their pins and rejections.
6. The shelf stays true: a commit removes the spares that it uses, and adds every usable part that it takes off and doesn't use. A replacement removes its spare.
7. No two parts in the workshop have the same label. That of a part that has been used, or has failed, is never given to another.
8. While a part is rejected in any shipment, no commit, replacement or withdrawn failure puts it in a chair.
9. A chair shows `finished` only if the head mechanic has signed off the very parts that it has now: all twelve, none failed, compatible, with matching wheels and casters, on a safe frame.
10. A failed part stays off the shelf, and out of every plan and build, unless the head mechanic withdraws its failure.
11. Withdrawing a failure changes no other build, and never the shelf, the needs or an order's JSON.
12. If each row of a sheet was typed with all the header's columns, no stray quote loses one: every row is read, or the sheet is refused.
13. No safe frame is stripped that the same repairs could do without, in the same sizes and moving no more parts, unless a pin calls for it. Any number of repairs take other tires to save a frame, but one may be stripped to match a chair's one good wheel, where that moves fewer parts. The search for other tires has a limit on its tries, and the frame is stripped if it reaches that. This can happen if many chairs, such as 150, have different fittings on their two sides.

## Other rules
Chairs:
- A chair requires twelve parts: two each of rear wheels, casters, brakes, footrests and armrests, a seat and a backrest. One that was designed without armrests can't be planned.
- Wheels and casters go on either side. Brakes, footrests and armrests are left or right, and have no size.
- Two wheels match if they have the same diameter and the same kind of tire, and so do two casters. A chair that arrives with two sizes of wheel may get a pair in either size.
- If a waiting chair is marked unsafe by mistake, replace it with one that has no parts, and inspect it again under a new tag.

Measurements and names:
- A measurement is taken to the nearest millimeter. One within 1.6% of a whole number of inches then counts as that size, so 45 cm, 46 cm, 17.7 in and 18 in are one width, and 600 mm is a 24 inch wheel. Others, such as 42 cm, have to agree to the millimeter.
- A measurement may leave out its unit if only one of mm, cm and inches is believable. Widths are 200 to 770 mm, wheels 279 to 720, and casters 70 to 310, once they're rounded as above. So a wheel of `28` needs its unit.
- Fittings are compared without regard to case, extra spaces or invisible characters. A hyphen or a dash counts as a space, so "swing-away" is "swing away", but isn't "swingaway". Codes, tags and labels ignore case.
- If an earlier version saved a word such as "same" as a fitting, it matches others with that word until the chair's sheet is corrected.
- A part from a chair is labeled as in JAN.A1.LEFT_WHEEL.

Sheets:
- A part that has no row is missing. If nothing says what its slot takes, the other side's row does. Failing that, the chair is `incomplete`: it can't be repaired, and may be stripped.
- A heading may have several lines. But if it could be two rows that have run together, the sheet is refused unless one of its rows is on a single line.
- A refused sheet doesn't even save "unsafe". That frame can be planned and committed until the sheet is accepted, or it's marked by its own route. A 422, or a 409 for going over a limit, doesn't name the sheet's unsafe frames.
- `replace` replaces the whole of each chair that's on the sheet. So a single row that only marks a chair unsafe also erases its parts, and the reply doesn't say so.
- Sending a sheet again changes nothing, except that any of its spares that were deleted come back to the shelf. It's refused if it calls a frame safe that has been marked unsafe since. A deleted part from a chair can only come back under a new label.

Plans:
- A plan aims first for the pinned repairs, then for needed widths up to the number needed, then for the most repairs, and then for the fewest parts moved. Needs don't decide which of the other chairs are stripped.
- An unsafe frame is stripped unless the head mechanic rejects that, and its parts are used like any others.
- A chair keeps its own parts where they fit, even worn ones, so one with odd wheels may keep the worn one. It's given good parts before worn ones, whatever their tires, and then the shelf's before a donor's.
- Of donors that offer the same parts apart from wear, those are stripped that put fewer worn parts in the repairs. Avoiding a worn part never costs a repair, moves an extra part or strips an extra safe frame.
- Nothing is reserved. Several empty slots may list the same spare, and a replacement, or another shipment's commit or rejection, may change a plan. A pin of a spare that has gone that way is shown as not met.

Pins and rejections:
- A choice that could never be met is refused. One that clashes with another or lacks parts, such as a pin of a rejected part, is shown as not met, and stops a commit until it's withdrawn.
- Pinning a part also pins its chair's repair and its donor's stripping.
- A chair's own wheel or caster can be pinned to its other side. The one that it displaces goes to the shelf, and doesn't fill the side that's left empty. So to swap the two, pin both.
- A part's rejection is withdrawn in the shipment where it was made. The part is still shelved if it comes off, so correct its sheet if it's broken.
- A plan that has no pins stays the same when any of what it proposes is pinned. One that meets every choice, and has no `pin_repair`, stays the same when any of its repairs are pinned. Any other pin may rearrange the plan.
- A choice stays when its chair or part is corrected or removed, and applies to the next one that has that tag or label.

After a commit:
- A commit can't be undone, and its chairs' inspections can't be corrected. Their frames can be marked unsafe, but only by the `unsafe` route, and not by a sheet.
- A commit lowers the needs by the chairs that it repairs. The chairs that it leaves alone wait for a later plan in the same shipment, where earlier rejections still apply.
- A stopped chair stays stopped, is never stripped, and still counts against the needs. Its parts, whether planned or replacements, stay off the shelf and out of every plan.

At the bench:
- Only a failure empties a slot. To change a chair to the other kind of tire, its good wheel has to be reported too.
- A failure removes any sign-off, and withdrawing it doesn't bring that back. It's withdrawn in the build where it was reported, and the part can then be reported again.
- Repeating a failure, a replacement or a sign-off changes nothing, so a chair that's been signed off since stays so. A stopped build refuses even a repeat.
- A failed part's stripping line reads "Failed: discard" even if the part went by way of the shelf to another order or shipment. A build sheet that shelved it reads "Take off, and discard".

Limits:
- There may be 1,000 shipments, 1,000 chairs and 2,000 choices in each, 50,000 spares, 4 MiB in a sheet, and 60 characters in a fitting or a model. At most 100 of a sheet's problems are reported.
- Volunteers are trusted not to fill the service up. One can open all 1,000 shipments, and none can be removed. One sheet can fill the shelf, which then refuses any commit that adds to it until spares are removed, one at a time.
