# Notes

## Rules that must always hold
1. A bottle gets a quote only if it holds its labeled volume and the required air, with the pump in.
   That's never less air than 3 % of its label, and what rounded corners take away isn't room.
2. A sketch whose inner shape crosses the outer one, at any height, is refused, even if they cross at
   a corner alone.
3. A glassmaker never quotes for a bottle that breaks one of their limits, at any height or in any
   direction. That takes in every throat, every outer corner and the whole top 3 mm of the neck. The
   designer is told every height where a limit is broken.
4. No bottle is declined for a thick wall that it doesn't have, and its base and its dish are never
   too thick. A `wall_too_thick` failure starts and ends at glass that's too thick. Like any failure,
   it may span gaps of up to 1 mm where the limit is kept.
5. A quote is what the glassmaker's price table says for that quantity.
6. No glassmaker ever sees or changes another's limits or prices. Their trial shows no rival's quote,
   failures or name.
7. A designer's sketch is seen by nobody else, and isn't lost once it has been accepted.
8. A trial saves and changes nothing. A glassmaker's quote or failures in it are exactly those that a
   designer would get from them for the same sketch.
9. Only the newest operator can list, admit or remove anyone. No operator's account, in charge or
   retired, is ever admitted as a glassmaker.
10. Once a password is changed, the old one and every earlier session are useless.

## Other rules

### Shapes, room and weight
- Touching counts as crossing, and shapes that come within about 0.01 mm may count as touching.
- Every figure follows the rounded shape, but the neck, the bore and throats go by width and depth.
- A square whose radius is half its width, rounded down to 0.01 mm, is round. A radius of 0 is never
  round, even on a square of 0.01 mm.
- The perfume's growth is counted from 20 °C, and its cushion is a share of the label.
- Volumes are rounded to 0.001 ml, against the bottle. The pump and its tube count as solid.
- A bottle that's too small is still kept and measured. Every glassmaker declines it.
- Glass weighs 2.5 g/ml, and its weight is rounded up to 0.01 g.
- The tipping angle is toward the nearest edge of the foot, and takes the perfume as not moving. It
  fails nothing.

### Walls
- A wall's thickness is the shortest distance from the inside to the outside, in any direction. The
  underside is part of the outside, so no wall is thicker than its height above the table.
- Each 0.05 mm of height gets its thinnest and its thickest figure, all the way around. Neither is
  ever overstated.
- The floor is the height where the inside starts, and the base is the glass under it. Counting up
  from the floor, each inner section whose width and depth both grow by at least twice its height is
  part of the dish, until one doesn't. The base and the dish are held to the minimum wall but not the
  maximum, and the dish to taper too.
- The height of a flat top is held to the minimum wall but not the maximum, wherever the inside
  spreads out from the opening by more than that, in any direction. The opening's own wall is held to
  both, and is measured on the level. So a 40 mm cube with 3 mm of glass all over and a 10 mm opening
  is 23 mm thick there.
- A thin collar or shelf isn't a wall, since real necks have thin beads. It only meets the rules on
  ledges and taper.

### The other limits
- Taper is how far a section's steepest side leans from upright, in or out, on either shape. A
  rounded corner is a side too, even where only its radius changes. The corners of a section that's
  sharp at both ends aren't.
- A ledge is where a section doesn't start with the size, shape and radius that the one below ended
  with. `allows_ledges` decides those, and `max_taper_deg` doesn't.
- The minimum corner applies to each outer rectangle that isn't round at both ends. Its failure shows
  the section's least radius, and a sharp corner measures 0.
- The neck is the top 3 mm of the outside, or all of a shorter bottle. Its width and its depth have to
  suit at every height there. A section that ends exactly 3 mm below the rim doesn't count. A neck's
  figure is rounded against the bottle.
- The opening is measured at the rim. Both its width and its depth have to suit the bore limits.
- A throat is any height where the inside's width, or its depth, is less than at some lower height.
  That width or depth is held to the minimum bore, but not the maximum. An inside that only widens
  from a narrow floor has no throat.

### Failures and quotes
- A figure that's right on a limit passes.
- A corner's or a throat's failure spans its whole section, and a neck's spans its section's whole
  part of the neck, even on a slope.
- Failures of one rule that are within 1 mm of each other are reported as one. A failure shows the
  bottle's worst figure between its heights, and not the limit.
- Prices are in euros before tax. A tier prices the whole order, so a larger order can cost less.
  One bottle is rounded to €0.0001 and the order to a cent, with a half going up.
- Either every tier gives `glass_eur_per_kg`, or none does and it's 0. A written 0 counts as given.
  Other terms get 400, which names the first tier without it, and the earlier terms stay.
- Quotes aren't saved and bind nobody. Reading a bottle quotes it again, on the terms of the day.
- A glassmaker who has no terms isn't in any report, not even their own trial's.

### Members and operators
- On both routes that take a sketch, one that can't be read gets 400 before the member's role is
  looked at. The role's 403 comes before any 422.
- The operator admits each account in one role, for good, since quotes and failures give away a
  glassmaker's terms. They have to know who is behind it, as one person may have two accounts.
- Removing a participant deletes their account, with its sketches or terms. From then on they're in
  no new report or list.
- Changing a password always takes the old one, even just after logging in. Leaving it out gets 400.
- A start with no `OPERATOR_NAME`, or one that was used before, retires nobody and restores nobody.
  But a name that's now held by a member who was never an operator is taken, whatever its capitals,
  and even if an operator who has left once had it.
- Any operator can log in, change their password, leave by `DELETE /me` and be a designer, even once
  they're retired. Everyone whom they admitted stays. The one in charge can remove a retired one, but
  gets 403 `outranked` for removing themselves. If they leave, nobody is in charge until a start with
  a new `OPERATOR_NAME`.
- Older data may have several operators and none in charge. The newest who still has an account takes
  charge at the first start that serves, whatever its `OPERATOR_NAME`, and the others are retired. It
  may also have an operator who was admitted as a glassmaker, and they can't admit or remove anyone.
  Start the server with a new `OPERATOR_NAME`, and review the designers whom they admitted.
