# Notes

## Open questions for the owner
- **Which parts does a chair require?** The brief doesn't list them. I chose twelve: two each of rear wheels, casters, brakes, footrests and armrests, a seat and a backrest. A chair that was designed without armrests can't be planned.
- **When do two wheels match?** I chose the same diameter and the same kind of tire, for casters as well as rear wheels.
- **Can "unsafe" be taken back?** I chose no, not even by the head mechanic, so that an old or mistaken sheet can never clear it.
- **Are the parts of an unsafe frame fit to use?** I chose yes. Each part has its own condition on the sheet.

## Rules that must always hold
1. No part goes into two chairs, in one plan or across plans.
2. A chair chosen for repair is never stripped.
3. Every planned chair has all its required parts in compatible sizes, with matching wheels on both sides.
4. A frame marked unsafe is never rebuilt.
5. Only the head mechanic decides, and what's committed is the plan that they saw, with all their pins and rejections.
6. The shelf stays true: a commit removes the spares that it uses, and adds every usable part that it takes off and doesn't use.
