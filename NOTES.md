# Notes

## Open questions
- **Should thick spots that are within 1 mm of each other be listed apart?** They're still joined into
  one failure, as every rule's are. So a `wall_too_thick` failure starts and ends at thick glass, but
  may span up to 1 mm at a time that isn't. Rule 13 could be read to forbid that. No verdict depends
  on it.

## Rules that must always hold
1. A bottle gets a quote only if it holds its labeled volume and the required air, with the pump in.
   That's never less air than 3 % of its label, and what rounded corners take away isn't room.
2. A sketch whose inner shape crosses the outer one, at any height, is refused, even if they cross at
   a corner alone.
3. No glassmaker ever sees or changes another's limits or prices. Their trial shows no rival's quote,
   failures or name.
4. A glassmaker never quotes for a bottle that breaks one of their limits, in any direction or at any
   throat, and the designer is told every height where it does.
5. A quote is what the glassmaker's price table says for that quantity.
6. A designer's sketch is seen by nobody else, and isn't lost once it has been accepted.
7. An operator's account is never admitted as a glassmaker, even once they're retired.
8. Once a new operator has been added, no earlier one can list, admit or remove anyone.
9. No glassmaker quotes for a bottle with an outer corner that's sharper than their minimum, at any
   height.
10. A sketch with no radii, under terms with no minimum corner, gets the figures and verdicts that it
    got before corners could be rounded, except where the underside, the floor or the neck's 3 mm
    changes a verdict.
11. A trial saves nothing, and changes no bottle and no terms.
12. A glassmaker's quote or failures in a trial are exactly those that a designer would get from them
    for the same sketch.
13. No bottle is declined for a thick wall at a height where it has none, and a floor is never too
    thick.
14. No glassmaker quotes for a bottle that breaks their neck limits anywhere in its top 3 mm.
15. Once a password is changed, the old one and every earlier session are useless.

## Other rules
- Touching counts as crossing, and shapes that come within about 0.01 mm may count as touching.
- Every figure follows the rounded shape, but the neck, the bore and throats go by width and depth.
- The required air is what the perfume grows by from 20 °C to its warmest, plus a cushion. The
  defaults are 50 °C, 0.11 % a degree and 3 % of the label, and a sketch may give its own.
- A bottle that's too small is still kept and measured. Every glassmaker declines it.
- Volumes are rounded to 0.001 ml, against the bottle. The pump and its tube count as solid.
- A wall's thickness is the shortest distance from the inside to the outside, in any direction. Each
  0.05 mm of height gets its worst figure, which is never overstated. On any section it may be
  understated by up to 0.1 mm and 0.2 %.
- The underside is part of the outside, for both wall limits, so no wall is thicker than its height
  above the table.
- Counting up from the lowest inner section, each one whose width and depth both grow by at least
  twice its height is floor, until one doesn't. Floor is held to the minimum wall and to taper, but
  not to the maximum wall.
- The maximum wall is compared with the thickest wall in any direction around the bottle.
- The base is held to the minimum wall but not the maximum. So is the height of a flat top, wherever
  the inside spreads out from the opening by more than that, in any direction. The opening's own wall
  is held to both, and is measured on the level. So a 40 mm cube with 3 mm of glass all over and a
  10 mm opening is 23 mm thick there.
- A thin collar or shelf isn't a wall, since real necks have thin beads. It only meets the rules on
  ledges and taper.
- Taper is how far a section's steepest side leans from upright, in or out, on either shape. A
  rounded corner is a side too, even where only its radius changes. The corners of a section that's
  sharp at both ends aren't.
- A ledge is where a section doesn't start with the size, shape and radius that the one below ended
  with. `allows_ledges` decides those, and `max_taper_deg` doesn't.
- A square whose radius is half its width, rounded down to 0.01 mm, is round. It meets a round oval
  of that width with no ledge. A radius of 0 is never round, even on a square of 0.01 mm.
- The minimum corner applies to each outer rectangle that isn't round at both ends. The failure spans
  the whole section, even on a slope, and shows its least radius. A sharp corner measures 0.
- The neck is the top 3 mm of the outside, or all of a shorter bottle. Its width and its depth have to
  suit at every height there. A section that ends exactly 3 mm below the rim doesn't count. A failure
  spans its section's whole part of the neck, even on a slope, and shows that part's worst figure,
  rounded against the bottle.
- The opening is measured at the rim. Both its width and its depth have to suit.
- A throat is any height where the inside's width, or its depth, is less than at some lower height.
  That width or depth is held to the minimum bore, but not the maximum. The failure spans the whole
  section, even on a slope. An inside that only widens from a narrow floor has no throat.
- A figure that's right on a limit passes.
- Failures of one rule that are within 1 mm of each other are reported as one. A failure shows the
  bottle's worst figure, and not the limit.
- Glass weighs 2.5 g/ml, and its weight is rounded up to 0.01 g.
- The tipping angle is toward the nearest edge of the foot, and takes the perfume as not moving. It
  fails nothing.
- Prices are in euros before tax. A tier prices the whole order, so a larger order can cost less.
  One bottle is rounded to €0.0001 and the order to a cent, with a half going up.
- Either every tier gives `glass_eur_per_kg`, or none does and it's 0. A written 0 counts as given.
  Other terms get 400, which names the first tier without it, and the earlier terms stay.
- Quotes aren't saved and bind nobody. Reading a bottle quotes it again, on the terms of the day.
- A glassmaker who has no terms isn't in any report, not even their own trial's.
- A trial doesn't count toward a designer's 10,000 bottles, and one who has that many can still try.
- An operator who's admitted as a designer can try a sketch, as any designer can.
- On both routes that take a sketch, one that can't be read gets 400 before the member's role is
  looked at. The role's 403 comes before any 422.
- The operator admits each account in one role, for good, since quotes and failures give away a
  glassmaker's terms. They have to know who is behind it, as one person may have two accounts.
- Removing a participant deletes their account, with its sketches or terms. From then on they're in
  no new report or list.
- Changing a password always takes the old one, even just after logging in. Leaving it out gets 400.
- A retired operator can still log in, change their password and leave, and stays a designer if they
  were admitted as one. Everyone whom they admitted stays. The operator in charge can remove their
  account.
- In data that had several operators before any could be retired, the newest who still has an account
  is in charge. The others are retired at the first start that serves, whatever its `OPERATOR_NAME`.
- A start with no name, or a name that was used before, retires nobody and restores nobody.
- A start under the name of a member who was never an operator fails, whatever its capitals, and even
  if an operator who has left once had that name.
- The operator in charge gets 403 `outranked` for removing themselves, but can leave by `DELETE /me`.
  Nobody is in charge then, until the server is started with a new `OPERATOR_NAME`.
- An operator's account that was admitted as a glassmaker before rule 7 can't admit or remove anyone.
  Start the server with a new `OPERATOR_NAME`, and review the designers whom the old one admitted.
