# Reviews

## 2027-01-08, at 3bb06db

I found two bugs. Neither is in withdrawing a failure.

### What I tried
All of it was against the built server.
- 3,000 random shipments of two to five chairs, compared with an exhaustive search. Each then got random pins and rejections, and a commit. None missed a need or a repair, or got a 500.
- About 60,000 failures, withdrawals, replacements and sign-offs in those builds, compared with a separate model. The replies, the suggested spares and the shelf agreed, and each part that went back printed as it had before.
- About 100 odd sheets: quotes, separators, blank rows, repeated columns, fractions, Arabic text and huge numbers.
- A stranger and a volunteer on each of the head mechanic's routes, a removed volunteer, and HTML in a model's name.
- Eight commits at once, 100 races among a withdrawal, a replacement and a sign-off, and a restart after a kill.
- 1,000 chairs with up to 50,000 spares, the longest fittings or 400 pins. The slowest plan and the slowest commit each took 1.4 s.

### Bug 1: a safe frame is stripped, though the shelf alone would do with less work
**Input.** JAN has three safe chairs. Their parts are good, with one fitting and 24 in air wheels, except that:
- A, 18 in wide, is missing both wheels.
- B, 18 in wide, is missing its right wheel and its seat.
- C, 16 in wide, is missing its right wheel and its backrest.

There are no needs or choices. The shelf has these, where `x` is that fitting:

    label,part,side,condition,size,fitting,tire
    AIR,wheel,,good,24 in,x,air
    SOLID1,wheel,,good,24 in,x,solid
    SOLID2,wheel,,good,24 in,x,solid
    SEAT,seat,,good,18 in,x,

**Right answer.** A gets SOLID1 and SOLID2, B gets AIR and SEAT, and C waits. That moves four parts. NOTES.md says that a safe frame "is stripped only for parts that the shelf and the other donors lack", and that "a repair takes other tires if that saves a frame and moves no more parts". Its exception, for matching a chair's one good wheel, doesn't apply, since C's wheel goes to a chair that has none.

**What it did.** The plan strips C. A gets AIR and JAN.C.LEFT_WHEEL. B's good wheel is taken off and shelved, and B gets SOLID1, SOLID2 and SEAT. That moves five parts. The commit was accepted, so C is stripped for good. With `reject_strip` on C, the plan is the right one, but nothing prompts the head mechanic to try that.

A frame was also stripped for nothing in 1 of the 3,000 small shipments, and in 1 of 40 random ones of 30 chairs.

### Bug 2: an unclosed quote in a note of two lines hides a later row, even "unsafe"
This takes a sheet that was typed or edited by hand, so it should be rare.

**Input.** B is recorded as a safe, complete chair. Send this with `?replace=true`. A's note lacks its closing quote, and B's ends in an inch mark.

    chair,frame,width,part,condition,notes,by
    A,safe,18 in,,,"rusty
    needs paint,Ali
    B,unsafe,18 in,,,crack of 2",Ali

**Right answer.** 422, with nothing saved. NOTES.md says that a sheet is refused if a cell's lines "look like rows that a ditto mark or an unclosed quote has run together".

**What it did.** It answered 200, with `added` 1 and `replaced` 0, and said nothing of B. B stayed safe, and its repair was then committed. A whole row between the two quotes is lost in the same way.

### For the owner to decide
I saw each of these. They're gaps that README.md or NOTES.md names or allows, but they could hurt.
1. **Should a 422 name the sheet's unsafe frames?** A sheet marked A unsafe, and had a bad width for another chair. The reply only named the width, and A's repair was then committed.
2. **Should more words count as a blank fitting?** Only "unknown" and "n/a" do. Two different chairs each had `غير معروف` (Arabic for "unknown") as a brake's fitting, and the plan moved the brake from one to the other. It did the same for "not known" and "same".
3. **Is a missed repair acceptable when the shelf has every part?** Of 240 such shipments, two of 30 chairs got 29 repairs. Pinning all 30 still gave 29, and the commit got `unmet_choices`. Cut down to ten chairs, one still called a chair `short_of_parts`.
4. **Should the plan try harder to move few parts?** It moved more than it had to in 33 of the 3,000 small shipments. The worst moved eleven where six would do.
5. **Should a deleted spare stay deleted?** The head mechanic deleted one, as they would if it broke. A volunteer sent its old sheet again, and it was back on the shelf as good.
6. **Should `replace` warn when it drops parts?** A sheet of one row that only marked a complete chair unsafe also erased its twelve parts. The reply only said `replaced` 1.

Also, a sheet with two columns named "notes" gets 422, though other columns are ignored. The reply says why, but not which columns.
