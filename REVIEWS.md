# Reviews

## 2027-01-08, at 3bb06db

I found two bugs. Neither is in withdrawing a failure.

### What I tried
All of it was against the built server.
- 3,000 random shipments of two to five chairs, compared with an exhaustive search. Each then got random pins and rejections, and a commit. None missed a need or a repair, or got a 500.
- About 60,000 failures, withdrawals, replacements and sign-offs in those builds, compared with a separate model. The replies, the suggested spares and the shelf agreed, and each part that went back printed as it had before.
- About 100 odd sheets: quotes, separators, blank rows, repeated columns, fractions, Arabic text and huge numbers.
- A stranger and a volunteer on each of the head mechanic's routes, a removed volunteer, and HTML in a model's name.
- Eight commits at once, 100 races among a withdrawal, a replacement and a sign-off, and a restart after a kill.
- 1,000 chairs with up to 50,000 spares, the longest fittings or 400 pins. The slowest plan and the slowest commit each took 1.4 s.

### Bug 1: a safe frame is stripped, though the shelf alone would do with less work
**Input.** JAN has three safe chairs. Their parts are good, with one fitting and 24 in air wheels, except that:
- A, 18 in wide, is missing both wheels.
- B, 18 in wide, is missing its right wheel and its seat.
- C, 16 in wide, is missing its right wheel and its backrest.

There are no needs or choices. The shelf has these, where `x` is that fitting:

    label,part,side,condition,size,fitting,tire
    AIR,wheel,,good,24 in,x,air
    SOLID1,wheel,,good,24 in,x,solid
    SOLID2,wheel,,good,24 in,x,solid
    SEAT,seat,,good,18 in,x,

**Right answer.** A gets SOLID1 and SOLID2, B gets AIR and SEAT, and C waits. That moves four parts. NOTES.md says that a safe frame "is stripped only for parts that the shelf and the other donors lack", and that "a repair takes other tires if that saves a frame and moves no more parts". Its exception, for matching a chair's one good wheel, doesn't apply, since C's wheel goes to a chair that has none.

**What it did.** The plan strips C. A gets AIR and JAN.C.LEFT_WHEEL. B's good wheel is taken off and shelved, and B gets SOLID1, SOLID2 and SEAT. That moves five parts. The commit was accepted, so C is stripped for good. With `reject_strip` on C, the plan is the right one, but nothing prompts the head mechanic to try that.

A frame was also stripped for nothing in 1 of the 3,000 small shipments, and in 1 of 40 random ones of 30 chairs.

### Bug 2: an unclosed quote in a note of two lines hides a later row, even "unsafe"
This takes a sheet that was typed or edited by hand, so it should be rare.

**Input.** B is recorded as a safe, complete chair. Send this with `?replace=true`. A's note lacks its closing quote, and B's ends in an inch mark.

    chair,frame,width,part,condition,notes,by
    A,safe,18 in,,,"rusty
    needs paint,Ali
    B,unsafe,18 in,,,crack of 2",Ali

**Right answer.** 422, with nothing saved. NOTES.md says that a sheet is refused if a cell's lines "look like rows that a ditto mark or an unclosed quote has run together".

**What it did.** It answered 200, with `added` 1 and `replaced` 0, and said nothing of B. B stayed safe, and its repair was then committed. A whole row between the two quotes is lost in the same way.

### For the owner to decide
I saw each of these. They're gaps that README.md or NOTES.md names or allows, but they could hurt.
1. **Should a 422 name the sheet's unsafe frames?** A sheet marked A unsafe, and had a bad width for another chair. The reply only named the width, and A's repair was then committed.
2. **Should more words count as a blank fitting?** Only "unknown" and "n/a" do. Two different chairs each had `غير معروف` (Arabic for "unknown") as a brake's fitting, and the plan moved the brake from one to the other. It did the same for "not known" and "same".
3. **Is a missed repair acceptable when the shelf has every part?** Of 240 such shipments, two of 30 chairs got 29 repairs. Pinning all 30 still gave 29, and the commit got `unmet_choices`. Cut down to ten chairs, one still called a chair `short_of_parts`.
4. **Should the plan try harder to move few parts?** It moved more than it had to in 33 of the 3,000 small shipments. The worst moved eleven where six would do.
5. **Should a deleted spare stay deleted?** The head mechanic deleted one, as they would if it broke. A volunteer sent its old sheet again, and it was back on the shelf as good.
6. **Should `replace` warn when it drops parts?** A sheet of one row that only marked a complete chair unsafe also erased its twelve parts. The reply only said `replaced` 1.

Also, a sheet with two columns named "notes" gets 422, though other columns are ignored. The reply says why, but not which columns.

## 2027-01-08, second review, at 77f8f9a

I looked where the review above didn't, and found two more bugs. Neither breaks a rule that must always hold, or loses data.

### What I tried
All of it was against the built server.
- About 6,000 mixed actions in three shipments that share a shelf, with 422 commits and some restarts after a kill. After each one, every part was in exactly one place, and no rejected part had entered a build.
- 900 random shipments of 3 to 25 chairs, with odd wheels and seats of the wrong width. Pinning what a plan proposed never changed it, in either case that NOTES.md promises.
- Data saved by two earlier versions. All 284 failures that d2fb210 recorded could be withdrawn, and the printed order was then as before.
- Every millimeter of each range of sizes, in all three units.
- A data file that was cut short, damaged, missing or in use by another server. Each time, the server refused to start and said why. A linked folder worked, and an upload that was cut off saved nothing.
- Changing passwords, Arabic and repeated account names, a commit repeated with an idempotency key, and paging the shelf across a deletion and a restart.
- About 150 shipments of 1,000 chairs, with pins. The slowest commit took 3.3 s, and succeeded despite its route's 2 s CPU limit.

I read the printed page only as text and HTML.

### Bug 1: a chair gets worn wheels, though good ones that fit are on the shelf
**Input.** JAN has only A, which is safe and 18 in wide. Its parts are good, but both wheels are missing. Their rows give 24 in, the fitting `x` and no tire. There are no needs or choices. The shelf has:

    label,part,side,condition,size,fitting,tire
    AIR1,wheel,,worn,24 in,x,air
    AIR2,wheel,,worn,24 in,x,air
    SOLID1,wheel,,good,24 in,x,solid
    SOLID2,wheel,,good,24 in,x,solid

**Right answer.** A gets SOLID1 and SOLID2. NOTES.md says that a chair is "given good parts before worn ones". Either pair fits and moves two parts, and no other chair wants them.

**What it did.** A got AIR1 and AIR2, the commit was accepted, and the good pair stayed on the shelf. It also chose the worn pair when A's rows said `solid`, when that pair was on an unsafe donor, and for casters. When the good pair had the air tires, it chose the good pair.

In 6 of 100 random shipments of 30 chairs, a new pair had a worn wheel or caster while the same plan shelved a good pair that fits.

**The same rule is broken between donors.** The shelf is empty, and A, B and C are safe and 18 in wide. A is missing its seat. B and C are each missing both wheels, and both casters, which take a fitting that nothing has. They differ only in that B's seat is worn and C's is good. The plan should strip C. It strips B, and gives A the worn seat.

### Bug 2: a 280 mm wheel is refused, because it "must be from 280 to 720 mm"
This is minor, since such a wheel is rare.

**Input.** Upload this as spares:

    label,part,side,condition,size,fitting,tire
    W1,wheel,,good,280 mm,x,air

**Right answer.** 200. NOTES.md gives wheels as 280 to 720 mm, and so does the reply.

**What it did.** 422, with "must be from 280 to 720 mm". It did the same for 281 to 283 mm, and for 28.0 cm. A bare `28` was saved as 711 mm, where it should need its unit, since 28 cm and 28 in are both in that range.

### For the owner to decide
I saw each of these. They follow from the rules as they're written, or no rule covers them, but they could hurt.
1. **May a part that comes off a repaired chair be used in the same plan?** It can't be now, and that costs repairs and safe frames.
   - Two safe, complete chairs each had one air wheel and one solid. Trading a wheel would repair both. The plan stripped one to repair the other, and pins for the trade weren't met.
   - An 18 in chair came with a 16 in seat, and got a new one from the shelf. The same order shelved its old seat, and stripped a safe frame for nothing but a 16 in seat of the same design.
   - In 150 of my 900 shipments, a safe frame was stripped though the same plan shelved a match for every part that it gave. They had many more odd parts than a real container would.
2. **Should fittings that an early version saved be checked again?** At e5c3fbc, `؟` was saved as a fitting. Today it counts as blank on a sheet, but not in that data. After the upgrade, a plan moved a `؟` brake between two different chairs, and was committed. This only matters if the workshop has data that old.
3. **Should a printed order say "Put on the shelf" for a part that's no longer a spare?** It did for a spare that the head mechanic had deleted, as they would if it broke, and still called it good. It also did for one that had become a replacement in a chair that was then stopped.
4. **How is a head mechanic who leaves shut out?** Starting with a new `MECHANIC_NAME` adds a second one, and the first keeps that role. Removing the first gets 403 `outranked`, whichever of them asks, and a new `MECHANIC_PASSWORD` is ignored. So there's no way to do it without knowing their password.
