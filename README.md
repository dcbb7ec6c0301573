# Perfume bottle feasibility

An HTTP service that tells a designer whether a sketched bottle can be made. It works out the
bottle's capacity, fill height, air space, glass weight and tipping angle. Then it gives each
glassmaker's quote, or the heights where the bottle breaks their rules.

## Running it

    stet build
    OPERATOR_NAME=operator OPERATOR_PASSWORD='a long password' tmp/main

It listens on 127.0.0.1:8080 (`HOST`, `PORT`) and keeps its data in data/ (`DATA`). Anyone can make
an account, but it's of no use until the operator admits it as a designer or a glassmaker.

```sh
api() { curl -s -X "$2" "127.0.0.1:8080$3" -H "Authorization: Bearer $1" ${4:+--json "$4"}; }
field() { sed "s/.*\"$1\":\"\([^\"]*\)\".*/\1/"; }
enter() { curl -s "127.0.0.1:8080/$1" -d "name=$2" -d 'password=a long password'; }

operator=$(enter login operator | field token)
ann=$(enter join ann)
bo=$(enter join bo)
api $operator PUT /participants/$(echo $ann | field id) '{"role": "designer", "company": "Atelier Ann"}'
api $operator PUT /participants/$(echo $bo | field id) '{"role": "glassmaker", "company": "Verrerie Bo"}'

api $(echo $bo | field token) PUT /terms '{
  "limits": {
    "wall_mm": {"min": 2, "max": 8}, "max_taper_deg": 45, "allows_ledges": true,
    "neck_mm": {"min": 13, "max": 20}, "bore_mm": {"min": 8, "max": 12},
    "glass_weight_g": {"min": 30, "max": 400}
  },
  "prices": {"mold_eur": 8500, "tiers": [
    {"min_quantity": 5000, "bottle_eur": 0.60, "glass_eur_per_kg": 1.5},
    {"min_quantity": 10000, "bottle_eur": 0.42, "glass_eur_per_kg": 1.2}
  ]}
}'

api $(echo $ann | field token) POST /bottles '{
  "name": "Flacon", "label_ml": 50, "quantity": 10000,
  "outer": [
    {"shape": "rectangle", "height_mm": 70, "bottom": {"width_mm": 46, "depth_mm": 30}},
    {"shape": "oval", "height_mm": 10, "bottom": {"width_mm": 16, "depth_mm": 16}}
  ],
  "base_mm": 6,
  "inner": [
    {"shape": "rectangle", "height_mm": 60, "bottom": {"width_mm": 40, "depth_mm": 24}},
    {"shape": "oval", "height_mm": 14, "bottom": {"width_mm": 10, "depth_mm": 10}}
  ],
  "pump": {"body_diameter_mm": 8, "body_length_mm": 20, "tube_diameter_mm": 2,
           "tube_length_mm": 53, "weight_g": 12}
}'
```

The report says that this bottle holds 58.699 ml, fills to 58.26 mm, has 99.78 g of glass and tips
at 21.85° when filled, and its `quotes` has one for €13,897. Had Bo asked for 3.5 mm walls, he would
be under `declined`, with failures such as
`{"rule":"wall_too_thin","from_mm":6.00,"to_mm":66.00,"measured":3.00,"unit":"mm"}`.

| Who | Routes |
|-|-|
| Anyone | `POST /join`, `POST /login`, `GET /healthz` |
| Any member | `POST /logout`, `DELETE /me` |
| Operator | `GET /participants`, `PUT /participants/:id`, `DELETE /participants/:id` |
| Glassmaker | `PUT /terms`, `GET /terms`, `DELETE /terms` |
| Designer | `POST /bottles`, `GET /bottles`, `GET /bottles/:id?quantity=N`, `DELETE /bottles/:id` |

A list takes `?limit=`, and `?from=` with the `next` of the page before.

## A sketch
- `outer` and `inner` each have up to 100 sections, from the bottom up, centered on one axis. A
  section with a `top`, written like its `bottom`, tapers to it. Sizes go from 0.01 to 500 mm, and
  heights are from the table.
- The inner shape starts `base_mm` up, and has to end exactly at the outer one's rim.
- The pump's body hangs from the rim, and its tube from the body. Its `weight_g` includes the cap,
  and is centered at `center_above_rim_mm` (0).
- `perfume` may give `warmest_celsius` (50), `expansion_percent_per_degree` (0.11),
  `air_cushion_percent` (3) and `grams_per_ml` (0.85).

A sketch that isn't a bottle gets 422 with the `heights` at fault, and the `error` `shapes_cross`,
`no_opening`, `pump_too_long` or `pump_too_wide`. A glassmaker declines one for `too_little_room`,
`wall_too_thin`, `wall_too_thick`, `outer_taper`, `inner_taper`, `outer_ledge`, `inner_ledge`,
`neck_too_narrow`, `neck_too_wide`, `bore_too_narrow`, `bore_too_wide`, `too_light` or `too_heavy`,
or because the quantity is under their `minimum_order`. NOTES.md says how each is measured.

## What's proved, and what's tested
Proved:
- A bottle's inner shape is strictly inside its outer one at every height, to the nanometer, and has
  a base. That a sound sketch is accepted, and the heights in a refusal, are only tested.
- A bottle is quoted only if it has room for the label, the warm perfume's growth, the cushion and
  the pump. The formula for one section's volume, and where the pump hangs, are only tested.
- A glassmaker quotes exactly when every measurement is within their limits and the order reaches a
  tier. Every measurement that isn't is inside a reported failure of its rule. Taking the
  measurements, and which limit each is compared with, are only tested.
- A quote is the mold plus the bottles, at the largest tier that the quantity reaches.
- No request changes another member's terms or sketches, or a participant's role. Stored terms are
  opened only for their owner or a designer, and a sketch only for its owner. This trusts sign-in.

Checked on every change: only the operator admits members, and a designer has at most 10,000 bottles.

Only tested: wall thickness and volumes, against plain versions that use points and slices; fill
height, weight and tipping angle, against figures worked by hand; copying all of this into replies;
that no reply to a rival depends on a glassmaker's terms; and that what's saved survives crashes and
disk faults.
