# Notes

## Open questions for the owner
- **Is a second test for stray quotes acceptable?** The ticket asks for one rule, and also for rule 12 below. That one rule alone loses a row if two rows each end in three ditto marks. So a row is also refused if it has a whole row's separators on each side of a line break. That can refuse a real note of two lines, but only if another of its row's cells has separators too.
- **May rule 13 give way to speed, if many chairs have different fittings on their two sides?** For those, no search can be both quick and complete, and the ticket asks for both. The search gives up after a number of tries, and the frame is then stripped. That can happen with 150 such chairs. It has never missed a way in random shipments of up to 31.

## Rules that must always hold
1. No part goes into two chairs, whether by a commit or as a replacement, even after a build is stopped.
2. A chair chosen for repair is never stripped.
3. Every planned chair has all its required parts in compatible sizes, with matching wheels on both sides.
4. A frame marked unsafe is never rebuilt. Once it's recorded so, no new plan repairs it, and no page printed afterwards says to fit a part to it.
5. Only the head mechanic decides, and what's committed is the plan that they saw, with all their pins and rejections.
6. The shelf stays true: a commit removes the spares that it uses, and adds every usable part that it takes off and doesn't use. A replacement removes its spare.
7. No two parts in the workshop have the same label.
8. While a part is rejected in any shipment, no commit, replacement or withdrawn failure puts it in a chair.
9. A chair shows `finished` only if the head mechanic has signed off the very parts that it has now: all twelve, none failed, compatible, with matching wheels and casters, on a safe frame.
10. A failed part stays off the shelf, and out of every plan and build, unless the head mechanic withdraws its failure.
11. Withdrawing a failure changes no other build, and never the shelf, the needs or an order's JSON.
12. If each row of a sheet was typed with all the header's columns, no stray quote loses one: every row is read, or the sheet is refused.
13. No safe frame is stripped that the same repairs could do without, in the same sizes and moving no more parts, unless a pin calls for it.

## Other rules
Chairs:
- A chair requires twelve parts: two each of rear wheels, casters, brakes, footrests and armrests, a seat and a backrest. One that was designed without armrests can't be planned.
- Two wheels match if they have the same diameter and the same kind of tire, and so do two casters. A chair that arrives with two sizes of wheel may get a pair in either size.
- A measurement is taken to the nearest millimeter. One within 1.6% of a whole number of inches then counts as that size, so 45 cm, 46 cm, 17.7 in and 18 in are one width, and 600 mm is a 24 inch wheel. Others, such as 42 cm, have to agree to the millimeter.
- "Unsafe" is final, even for the head mechanic. After a slip on a chair that's waiting, replace it with one that has no parts, and inspect it again under a new tag.
- An unsafe frame's parts may be used. Each has its own condition on the sheet.

Sheets:
- A measurement may leave out its unit if only one of mm, cm and inches is believable. Widths are 200 to 770 mm, wheels 279 to 720, and casters 70 to 310, once they're rounded as above. So a wheel of `28` needs its unit.
- In any measurement, a hyphen between a whole number and a fraction reads as a space.
- Fittings are compared without regard to case, extra spaces or invisible characters. A hyphen or a dash counts as a space, so "swing-away" is "swing away", but isn't "swingaway". Codes, tags and labels ignore case.
- Words such as "unknown" only count as blank on a sheet. A fitting that's already saved stays as it is, and still matches others with the same words.
- A part that has no row is missing. If nothing says what its slot takes, the other side's row does. Failing that, the chair is `incomplete`: it can't be repaired, and may be stripped.
- Wheels and casters go on either side. Brakes, footrests and armrests are left or right, and have no size.
- A heading may have several lines. But if it could be two rows that have run together, the sheet is refused unless one of its rows is on a single line.
- A refused sheet saves nothing, not even "unsafe". That frame can be planned and committed until the sheet is accepted, or it's marked by its own route. A 422, or a 409 for going over a limit, doesn't name the sheet's unsafe frames.
- A sheet that's sent again changes nothing, though it's refused if it calls a frame safe that has been marked unsafe since. `replace` replaces the whole of each chair that's on the sheet.
- A part from a chair is labeled as in JAN.A1.LEFT_WHEEL. The label of a part that has been used can't be put on the shelf again, but that of an uploaded spare that was deleted can, even by sending its old sheet again. A deleted part from a chair needs a new label.

Plans:
- A plan aims first for the pinned repairs, then for needed widths up to the number needed, then for the most repairs, and then for the fewest parts moved.
- Needs decide which chairs are repaired, and not which of the rest are stripped.
- A chair keeps its own parts where they fit, even worn ones. It's given good parts before worn ones, whatever their tires, and then the shelf's before a donor's.
- Of donors that offer the same parts apart from wear, those are stripped that put fewer worn parts in the repairs.
- Avoiding a worn part never costs a repair, moves an extra part or strips an extra safe frame. Only the parts that a chair is given count, so one with odd wheels may keep the worn one.
- Unsafe frames are stripped. A safe one is stripped only for parts that the shelf and the other donors lack. Any number of repairs take other tires if that saves a frame and moves no more parts in all. But a frame may be stripped to match a chair's one good wheel, where that moves fewer parts. The head mechanic can overrule either.
- Pinning a part also pins its chair's repair and its donor's stripping.
- A part's rejection holds in every shipment, until it's withdrawn where it was made. The part is still shelved if it comes off, so correct its sheet if it's broken. A pin of it is accepted, and shown as not met.
- A chair's own wheel or caster can be pinned to its other side. The one that it displaces goes to the shelf, unless that's pinned too.
- A choice that could never be met is refused. One that clashes with another or lacks parts is shown as not met, and stops a commit until it's withdrawn.
- A plan that has no pins stays the same when any of what it proposes is pinned. One that meets every choice, and has no `pin_repair`, stays the same when any of its repairs are pinned. Any other pin may rearrange the plan.
- A choice stays when its chair or part is corrected or removed, and applies to the next one that has that tag or label.
- A plan reserves nothing, so a replacement, or another shipment's commit or rejection, may change it. A pin of a spare that has gone that way is shown as not met.
- A commit lowers the needs by the chairs that it repairs. The chairs that it leaves alone wait for a later plan in the same shipment, where earlier rejections still apply.

After a commit:
- A commit isn't undone. An order's sheets never change in its JSON. The only change to a committed chair's inspection is that its frame is marked unsafe, by its route and not by a sheet.
- A stopped chair stays stopped, and is never stripped. Its parts, whether planned or replacements, stay off the shelf and out of every plan, and their labels can't be used again. The shelf and the needs don't change. Its printed sheet is headed "Do not build chair A".

At the bench:
- Anyone may report that a part in a build has failed. That empties its slot and removes any sign-off. No other part can be given its label.
- Only a failure empties a slot. To change a chair to the other kind of tire, its good wheel has to be reported too.
- Only the head mechanic withdraws a failure, in the build where it was reported. The part goes back to the slot that it left, and can be reported again. An earlier sign-off doesn't come back.
- A part stays failed while any shipment rejects it, if another has its slot, or if it's a wheel or caster that doesn't match the one that's now on the other side. The last gets `does_not_fit`, as a replacement would.
- Only the head mechanic fills an empty slot from the shelf, or signs a chair off. A replacement has to fit as it would in a plan, and a wheel or caster has to match the one that's now on the other side.
- Repeating a failure, a replacement or a sign-off changes nothing, so a chair that's been signed off since stays so. Nor does a withdrawal change anything if its part is in the build. A stopped build refuses all four, even a repeat.
- None of them changes the needs, or a chair's inspection or fate.
- An empty slot's spares aren't reserved, so several slots may list the same one.
- A printed order shows each build as it now stands. A failed part's stripping line reads "Failed: discard", even if the part went by way of the shelf to another order or shipment. A build sheet that shelved it reads "Take off, and discard". Once the failure is withdrawn, the part's lines read as they did before the report.

Limits: 1,000 shipments, 1,000 chairs and 2,000 choices in each, 50,000 spares, 4 MiB in a sheet, and 60 characters in a fitting or a model. At most 100 of a sheet's problems are reported.

Volunteers are trusted not to fill the service up. One can open all 1,000 shipments, and none can be removed. One sheet can fill the shelf, which then refuses any commit that adds to it until spares are removed, one at a time.
