# Perfume bottle feasibility

This HTTP service tells a designer whether a perfume bottle can be made, before they pay for a mold.
Glassmakers keep their limits and prices in it, and a designer sends it a sketch. It works out the
bottle's capacity, fill height, air space, glass weight and tipping angle. Then it gives each
glassmaker's quote, or the heights where the bottle breaks their limits.

## Quote your first bottle

Build the server and start it. It listens on 127.0.0.1:8080 (`HOST`, `PORT`), keeps its data in data/
(`DATA`), and makes an account for its operator.

    stet build
    OPERATOR_NAME=operator OPERATOR_PASSWORD='a long password' tmp/main

Run the rest in a second terminal. Anyone can make an account, but it's of no use until the operator
admits it. Here Ann joins as a designer, and Bo as a glassmaker.

```sh
api() { curl -s -X "$2" "127.0.0.1:8080$3" -H "Authorization: Bearer $1" ${4:+--json "$4"}; }
field() { sed "s/.*\"$1\":\"\([^\"]*\)\".*/\1/"; }
enter() { curl -s "127.0.0.1:8080/$1" -d "name=$2" -d 'password=a long password'; }

operator=$(enter login operator | field token)
ann=$(enter join ann)
bo=$(enter join bo)
api $operator PUT /participants/$(echo $ann | field id) '{"role": "designer", "company": "Atelier Ann"}'
api $operator PUT /participants/$(echo $bo | field id) '{"role": "glassmaker", "company": "Verrerie Bo"}'
```

Bo sets his terms, which are his limits and his prices.

```sh
api $(echo $bo | field token) PUT /terms '{
  "limits": {
    "wall_mm": {"min": 2, "max": 8}, "max_taper_deg": 45, "allows_ledges": true,
    "neck_mm": {"min": 13, "max": 20}, "bore_mm": {"min": 8, "max": 12},
    "glass_weight_g": {"min": 30, "max": 400}
  },
  "prices": {"mold_eur": 8500, "tiers": [
    {"min_quantity": 5000, "bottle_eur": 0.60, "glass_eur_per_kg": 1.5},
    {"min_quantity": 10000, "bottle_eur": 0.42, "glass_eur_per_kg": 1.2}
  ]}
}'
```

Ann submits a flacon. Its outside and its inside are each a box under a round neck.

```sh
flacon='{
  "name": "Flacon", "label_ml": 50, "quantity": 10000,
  "outer": [
    {"shape": "rectangle", "height_mm": 70, "bottom": {"width_mm": 46, "depth_mm": 30}},
    {"shape": "oval", "height_mm": 10, "bottom": {"width_mm": 16, "depth_mm": 16}}
  ],
  "base_mm": 6,
  "inner": [
    {"shape": "rectangle", "height_mm": 60, "bottom": {"width_mm": 40, "depth_mm": 24}},
    {"shape": "oval", "height_mm": 14, "bottom": {"width_mm": 10, "depth_mm": 10}}
  ],
  "pump": {"body_diameter_mm": 8, "body_length_mm": 20, "tube_diameter_mm": 2,
           "tube_length_mm": 53, "weight_g": 12}
}'
api $(echo $ann | field token) POST /bottles "$flacon"
```

The report says that this bottle holds 58.699 ml, fills to 58.26 mm, has 99.78 g of glass and tips
at 21.85° when filled. Its `quotes` has Bo's, for €13,897. Had he asked for 3.5 mm walls, he would be
under `declined`, with failures such as
`{"rule":"wall_too_thin","from_mm":6.00,"to_mm":66.00,"measured":3.00,"unit":"mm"}`.

### Try a sketch without saving it

Bo checks his terms with a trial, which takes the same sketch and saves nothing.

```sh
api $(echo $bo | field token) POST /trials "$flacon"
```

He gets 200 and that report with no `id`, and sees his own quote for €13,897. Had he typed 0.042 for
0.42, it would say €10,117. A glassmaker's trial never shows a rival. A designer's has every
glassmaker, so Ann can adjust a sketch before she submits it. Other members get 403
`not_a_participant`.

### Round the corners

Real bottles have rounded corners. This one's shoulder ends as a square whose radius is half its
width. That's round, so it blends into the neck, and suits a glassmaker who forbids ledges.

```sh
api $(echo $ann | field token) POST /bottles '{
  "name": "Blended", "label_ml": 50, "quantity": 10000,
  "outer": [
    {"shape": "rectangle", "height_mm": 55,
     "bottom": {"width_mm": 46, "depth_mm": 30, "corner_mm": 8}},
    {"shape": "rectangle", "height_mm": 20,
     "bottom": {"width_mm": 46, "depth_mm": 30, "corner_mm": 8},
     "top": {"width_mm": 16, "depth_mm": 16, "corner_mm": 8}},
    {"shape": "oval", "height_mm": 10, "bottom": {"width_mm": 16, "depth_mm": 16}}
  ],
  "base_mm": 6,
  "inner": [
    {"shape": "rectangle", "height_mm": 49,
     "bottom": {"width_mm": 40, "depth_mm": 24, "corner_mm": 5}},
    {"shape": "rectangle", "height_mm": 20,
     "bottom": {"width_mm": 40, "depth_mm": 24, "corner_mm": 5},
     "top": {"width_mm": 10, "depth_mm": 10, "corner_mm": 5}},
    {"shape": "oval", "height_mm": 10, "bottom": {"width_mm": 10, "depth_mm": 10}}
  ],
  "pump": {"body_diameter_mm": 8, "body_length_mm": 20, "tube_diameter_mm": 2,
           "tube_length_mm": 58, "weight_g": 12}
}'
```

It holds 55.544 ml and has 83.02 g of glass, and Bo quotes €13,696. His `limits` may also give a
`min_corner_mm`, from 0 (the default) to 250, which is the least radius that he can form outside.

## A sketch
- `outer` and `inner` each have up to 100 sections, from the bottom up, centered on one axis. A
  section with a `top`, written like its `bottom`, tapers to it. Sizes go from 0.01 to 500 mm, and
  heights are from the table.
- A rectangle's `bottom` and `top` may each give a `corner_mm` (0), which is the radius of its four
  corners, up to half the smaller of its width and its depth. The radius changes evenly between
  them, and a section with no `top` keeps it. An oval can't have one above 0.
- The inner shape starts `base_mm` up, and has to end exactly at the outer one's rim.
- The pump's body hangs from the rim, and its tube from the body. Its `weight_g` includes the cap,
  and is centered at `center_above_rim_mm` (0).
- `perfume` may give `warmest_celsius` (50), `expansion_percent_per_degree` (0.11),
  `air_cushion_percent` (3) and `grams_per_ml` (0.85). The `required_air_ml` is the growth
  (`expansion_ml`) plus the cushion, or 3 % of the label if that's more.

A sketch that isn't a bottle gets 422 with the `heights` at fault, and the `error` `shapes_cross`,
`no_opening`, `pump_too_long` or `pump_too_wide`. A glassmaker declines one for `too_little_room`,
`wall_too_thin`, `wall_too_thick`, `outer_taper`, `inner_taper`, `outer_ledge`, `inner_ledge`,
`corner_too_sharp`, `neck_too_narrow`, `neck_too_wide`, `bore_too_narrow`, `bore_too_wide`,
`too_light` or `too_heavy`, or because the quantity is under their `minimum_order`. NOTES.md says
how each is measured.

## Routes

| Who | Routes |
|-|-|
| Anyone | `POST /join`, `POST /login`, `GET /healthz` |
| Any member | `POST /logout`, `POST /me/password`, `DELETE /me` |
| Operator | `GET /participants`, `PUT /participants/:id`, `DELETE /participants/:id` |
| Glassmaker | `PUT /terms`, `GET /terms`, `DELETE /terms` |
| Designer | `POST /bottles`, `GET /bottles`, `GET /bottles/:id?quantity=N`, `DELETE /bottles/:id` |
| Designer or glassmaker | `POST /trials` |

A list takes a `?limit=` of 1 to 200, and `?from=` with the `next` of the page before. A designer can
keep 10,000 bottles. Trials don't count toward those, and one who has that many can still try more.

`POST /me/password` takes the form fields `old_password` and `new_password`. It answers 200 with a new
`token`, and ends all of the member's earlier sessions. Their role, terms and sketches stay. A wrong
old password gets 403 `bad_password`, and an unfit new one gets 400. A forgotten password can't be
reset, and `OPERATOR_PASSWORD` only sets an operator's first one.

## Operators

An operator's own account can't be a glassmaker, and admitting it as one gets 409
`operator_is_glassmaker`.

To replace the operator, start the server with a new `OPERATOR_NAME`. Every earlier operator is then
retired for good, and gets 403 `operator_is_retired` on the `/participants` routes. If the name
belongs to a member who was never an operator, the server says that it's taken, and exits with 2
before it listens.

## Known limits
- Grooves and fins can hide thick glass, since a wall is measured to the nearest part of the outside.
- The pump's size is taken on trust. A sketch that understates it can pass with too little room.
- A `POST /bottles` that's repeated with the same `Idempotency-Key`, within a day, gets the first
  report, even one with a glassmaker who has since been removed. If that report was very large, it
  gets 409 `already_done` instead.
- A wall may be measured up to 0.1 mm and 0.2 % thinner than it is.
- The service knows accounts, and can't tell if one person has two.
- A designer can work out a glassmaker's limits and prices by trying enough sketches.

## What's proved

`stet prove` checks these for every input. The proofs cover calls that return, and they trust sign-in,
the store and the server library. They start once a request's JSON has been read, and end before the
reply's is written.

**A bottle,** whether its sections are oval, sharp or rounded:
- It has a base, and its inner shape is strictly inside its outer one, at every height and all the
  way around. No other sketch is saved.
- Its pump is the sketch's body and tube, which hang from the rim, clear of the sides and no lower
  than the floor.
- Its capacity and its pump's volume are right to 0.002 ml, and its glass weight to 0.013 g. That
  takes only π's digits and the area of an oval on trust.

**A verdict,** taking the measured wall thickness and taper as given:
- A glassmaker quotes exactly when the bottle breaks none of their limits and the order reaches a
  tier. The quote is the mold plus the bottles, at the largest such tier. Every height that breaks a
  limit is in a failure of that rule, and each failure starts and ends at such a height. NOTES.md
  says where each limit applies, and a slope breaks a corner, throat or neck limit as a whole.
- A quoted bottle has room for the label, the warm perfume's growth, the cushion and the pump, and its
  air is at least 3 % of the label. No bottle is declined for room if it has 0.004 ml to spare.
- A quoted bottle suits the neck limits all through its top 3 mm. It has no throat that's under the
  minimum bore, and no outer corner that's under the minimum radius.
- Each measurement that breaks a limit is in a failure whose figure is at least as bad.
- No `wall_too_thick` failure reaches down into the dish, or to within the maximum wall of the table.
  Wherever the inside is nearer to the table than the minimum wall, there's a `wall_too_thin` failure.
- No height between the floor and the rim is skipped, and a ledge is found just where the size, the
  shape or the radius jumps. A round square that meets a circle of its width makes none.

**A report:**
- A designer's is for the sketch and the quantity that they asked for, in a trial too. It has each
  glassmaker who has terms once, under their own name, with their quote or all of their failures. The
  cheapest quote is first.
- A glassmaker's trial has just the entry that a designer would get from them, or none if they have
  no terms.
- A trial saves nothing, and only a designer or a glassmaker gets its report.

**Who sees and changes what:**
- In the functions that src/privacy.stet lists, a glassmaker's terms, and whether they have any, make
  no difference to what anyone else is told, except a designer. An operator may be one. The proof
  doesn't cover timing.
- Stored terms are opened only for their owner, or to give a designer a verdict. A sketch is shown
  only to its owner.
- A change touches only the terms and sketches of the member that it's made for, and never overwrites
  a sketch. Removing an account is the exception, since that deletes them in the member's name.
- No change switches a participant's role. An account that's taken for an operator's is never admitted
  as a glassmaker, and a glassmaker admits nobody.
- Only the operator who's recorded as in charge admits anyone.

Two more rules aren't proved, but are **checked on every change:** whoever admits a member has an
operator's account, and a designer has at most 10,000 bottles.

## What's only tested

`stet test --scripts` runs the tests. Those in src/scenes/ run the whole server, and have a file for
each subject.

**Measuring,** for ovals and for sharp and rounded rectangles:
- Wall thickness and a thin top are compared with slow versions that try every height, all the way
  around. Taper is compared with a scan around each rounded corner.
- Fill height, the weight with pump and perfume, and the tipping angle are compared with thin slices
  and with figures worked by hand.
- A sound sketch is accepted, a refusal lists the right heights, and the right sections are listed
  as throats.
- A report shows the right figures for air space, growth, required air and a neck that fails.
- Sketches with no radii get the volumes, weights, fill heights and tipping angles that they always
  have.

**Requests and replies:**
- Sketches and terms are read correctly from JSON, and reports are written correctly.
- Terms are refused if only some of their tiers give `glass_eur_per_kg`.
- A trial refuses the same sketches as `POST /bottles`, and a designer with 10,000 bottles can still
  try more.
- What's saved survives crashes and disk faults.

**Members and operators:**
- The routes use the stored data only through the functions in src/privacy.stet, and nobody else can
  tell that a designer has a sketch.
- Only the operator or the member can remove an account. A removed glassmaker drops out of reports at
  once, and a removed account can't come back in the other role.
- Operators' accounts are told apart from others, and each new operator is recorded as in charge. A
  retired one can't list or remove anyone.
- The server doesn't start under the name of a member who was never an operator.
- A new password ends the old one, and every earlier session.
