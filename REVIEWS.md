# Reviews

## 2027-01-07, of d14f709
One bug was found. Each case starts from README.md's flacon and Bo's terms, and changes only what it
says. Sizes are in mm, and "round 40" is an oval of 40 by 40.

### Bug: a bottle with a dished or beveled floor is declined for a thick wall that it doesn't have
**Input.** Ann sends the flacon to `POST /bottles` or `POST /trials`, with these fields changed. It's
a round bottle with 3 mm sides and a 3 mm base, and a 45° bevel around the floor.

```json
"label_ml": 45,
"outer": [
  {"shape": "oval", "height_mm": 70, "bottom": {"width_mm": 40, "depth_mm": 40}},
  {"shape": "oval", "height_mm": 10, "bottom": {"width_mm": 16, "depth_mm": 16}}
],
"base_mm": 3,
"inner": [
  {"shape": "oval", "height_mm": 6, "bottom": {"width_mm": 22, "depth_mm": 22},
   "top": {"width_mm": 34, "depth_mm": 34}},
  {"shape": "oval", "height_mm": 57, "bottom": {"width_mm": 34, "depth_mm": 34}},
  {"shape": "oval", "height_mm": 14, "bottom": {"width_mm": 10, "depth_mm": 10}}
]
```

**The right answer** is a quote, for €13,701. NOTES.md says that a wall's thickness is "the shortest
distance from the inside to the outside, in any direction", that it's "never overstated", and that
the base isn't held to the maximum. The bevel's foot is 3 mm from the underside, and no point of the
bevel is more than 6 mm from the outside. Bo allows 8.

**The program** declines it: `wall_too_thick`, from 3.00 to 4.00 mm, measured 9.00.

With a `max_taper_deg` of 90, the same outside shows it more plainly:
- A flat floor is quoted, whether the base is 4 (€13,678) or 6 (€13,732). A floor between those two
  is declined. That's a base of 4, under a dish 2 high that widens from round 10 to round 34, and a
  body 60 high. It gets `wall_too_thick`, from 4.00 to 5.20 mm, measured 15.00.
- With a base of 1 and a body 63 high, that dish gets `wall_too_thin` from 0.00 to 1.00 mm alone. It's
  within 2 mm of the underside up to 2.00 mm, and rule 4 promises every height.

Case 6 of the ticket in 3383bd8 raises the maximum wall to 30 for a tapered floor, so the owner may
have seen this. But NOTES.md's only exception is for the opening's wall.

### Gaps that could hurt a user, for the owner to decide
README.md or NOTES.md names or borders on each, so none is counted as a bug.
1. **A sloping wall that's right on the minimum is declined.** One of exactly 2.00 is measured as
   1.96. That's an outside 44 high, from round 96 to round 30, around an inside from round 85 to round
   25 on a base of 4. The other way, a slope of 8.016 is quoted under a maximum of 8.
2. **Glass of 0.01 mm is quoted, if it's a collar or a shelf.** Bo quotes €13,907 for a disc 200
   across and 0.01 thick, halfway up the neck. He quotes €13,845 for a shelf 0.01 thick that spans the
   body at 64 mm, with a 10 mm hole. The exception was made for a neck's thin beads.
3. **A lip of 0.01 mm decides the neck.** A neck that's round 23, but round 16 for its last 0.01, gets
   €13,962 from Bo, whose maximum is 20.
4. **A bottle that can't stand is quoted.** On a foot 0.01 high and 0.01 across, the flacon's tipping
   angle is 0.00°, and Bo quotes €13,897. A base 56 thick is quoted too, though his maximum wall is 8.
5. **A designer can work out a glassmaker's limits.** Ten trials with different bases found a minimum
   wall of 2.37 exactly, and saved nothing. So rule 3 rests on no glassmaker getting a designer's
   account, or a designer's help.
6. **A repeated `POST /bottles` can show a removed glassmaker.** With the same `Idempotency-Key`, it
   gets its first report again, with 201, even once a glassmaker in it has been removed or the bottle
   deleted. NOTES.md says that a removed member is "in no report". `GET /bottles/:id` is right.
7. **An attempt to replace the operator can leave the old one in charge.** Anyone can join under the
   intended name first. The server then starts as usual, with only a warning in its log. A new
   `OPERATOR_PASSWORD` under the old name changes nothing, and the old password still works.

### What else was tried, on the built server, and held
- About 5,900 random sketches, from 0.05 to 80 mm high and up to 500 across, against a separate model
  of crossings, fill height, weight, tipping angle, outer taper, and the least that a wall's worst
  figures must show. Eight were refused though the model had them clear. All eight were 0.05 mm high in
  all, and each span at fault was 0.01 mm, which is NOTES.md's margin.
- About 60 sketches made to be slow, of up to 200 sections, took at most 1.4 s. Forty large ones at
  once, with 100 glassmakers, all got answers.
- Odd numbers, names and queries, and unknown or doubled fields. Both routes treat a sketch alike.
- Strangers and each role on the others' routes, one key used by two members, twelve repeats at once,
  deleting while paging, and replacing the operator.
- Four kills during writes, and 10,020 large bottles from eight callers: exactly 10,000 were kept, and
  went with their designer. A log that's halved, emptied, missing or altered stops the start. One cut
  within its last record loses that record, and says so. Data behind a link, or replaced in use, held.

## 2027-01-08, of 5f0c3d2
No new bug was found. The code is as it was, so the bug above is still open. Cases start from the
same flacon and terms.

### More gaps that could hurt a user, for the owner to decide
None is counted as a bug. The first five break no rule in SPEC.md, README.md or NOTES.md. The sixth
goes against README.md, but it took a contrived sketch, and nothing was lost.
1. **Grooves of 0.01 mm hide a thick wall.** With an outer body of 60 by 44, Bo declines the flacon
   for `wall_too_thick`, measured 14.14. Make that body of seven pairs of sections, one 9.99 high at
   60 by 44 and one 0.01 high at 46 by 30, and he quotes €16,541, though his maximum is 8. He also
   quotes €15,283 for a solid fin, 200 by 30 and 10 high, that starts 30 up the body.
2. **A neck needs no height.** One that's 0.01 high, around a bore 4.01 high and with a tube of 30,
   gets €13,861. No pump could be fixed to it.
3. **The pump's size is taken on trust.** With a label of 54.5 ml, the flacon is declined as 0.41 ml
   short. With a pump whose four sizes are all 0.01, in the same 10 mm bore, it gets €13,897.
4. **A tier that leaves out `glass_eur_per_kg` charges nothing for glass.** Without it in his second
   tier, Bo quotes €12,700 and not €13,897. Neither README.md nor NOTES.md gives that default.
5. **Nobody can change or reset a password.** Logging out leaves a member's other sessions open. So
   the only cure for a leaked or forgotten one is to remove the account, with its sketches or terms.
6. **A repeat of a very large `POST /bottles` doesn't get its first report,** as README.md says it
   does. With 200 sections and 71 glassmakers the report was 1.2 MB, and the same `Idempotency-Key`
   then got 409 `already_done`, with no id. The bottle was saved once, and was in the list.

### What else was tried, on the built server, and held
- Upgrades. About 650 bottles each were saved by f00c853, 47650b0 and 93ae803, and all open now, with
  the old sessions and terms. Only the newer of two operators is in charge. Those of 93ae803, from
  before rounded corners, keep their figures and verdicts (rule 10). Most reports from the two older
  builds differ. The rules have changed since, and the differences weren't checked one by one.
- About 15,000 random sketches under random limits, against a separate model of inner taper, throats,
  and the thinnest and thickest wall at 116,000 heights. Like the service, it leaves out the underside.
  It differed only where failures within 1 mm are joined, and at seven heights where a top spreads
  out by its depth, to within 0.01 mm.
- The same sketches with width and depth swapped, with each section cut in two, and with circles
  written as round squares. Figures agreed within 0.02, and the same rules failed, walls not compared.
- A search for slow sketches that bred the slowest of 3,500. The worst took 1.2 s, of the 5 s allowed.
- While a bottle was being measured: its designer removed, leaving or logging out, a glassmaker
  leaving, and terms changing. A removed designer's name, taken again, has none of their bottles.
- Starts under the name of an operator who has left, in other capitals, or under a member's name.
  `HEAD` and `OPTIONS` in each role, and `DELETE /me` after ten minutes, when it needs the password.
