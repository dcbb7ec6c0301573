// The figures that a glassmaker's limits are compared with, each with the heights where it applies.
import json { Json }
import ./bottles { Bottle }
import ./sketches { Grams }
import ./stacks { Extent, mm, Outline, Piece, Span }
import ./walls

// A rule is named for how it fails. It's either a minimum or a maximum.
pub table Rule    | unit: Str | is_minimum: Bool {
  too_little_room | "ml"      | false  // The reading is how much room is missing.
  wall_too_thin   | "mm"      | true
  wall_too_thick  | "mm"      | false
  outer_taper     | "deg"     | false
  inner_taper     | "deg"     | false
  outer_ledge     | "deg"     | false
  inner_ledge     | "deg"     | false
  neck_too_narrow | "mm"      | true
  neck_too_wide   | "mm"      | false
  bore_too_narrow | "mm"      | true
  bore_too_wide   | "mm"      | false
  too_light       | "g"       | true
  too_heavy       | "g"       | false
}

pub Rule is Json

// A number in its rule's unit.
pub type Figure = Decimal(2)

pub data Reading { rule: Rule, span: Span, figure: Figure }

// Each rule's readings are together, from the bottom up.
pub fn of(bottle: Bottle, glass_weight: Grams) -> List<Reading> {
  (whole, rim) = (Span { from: 0, to: bottle.rim }, Span { from: bottle.rim, to: bottle.rim })
  (neck, bore) = (bottle.neck(), bottle.bore())
  wall_readings(bottle)
    + tapers(:outer_taper, bottle.outer)
    + tapers(:inner_taper, bottle.inner)
    + ledges(:outer_ledge, bottle.outer)
    + ledges(:inner_ledge, bottle.inner)
    + [
      length(:neck_too_narrow, rim, min(neck.width, neck.depth)),
      length(:neck_too_wide, rim, max(neck.width, neck.depth)),
      length(:bore_too_narrow, rim, min(bore.width, bore.depth)),
      length(:bore_too_wide, rim, max(bore.width, bore.depth)),
      Reading { rule: :too_light, span: whole, figure: Figure.units(glass_weight.units) },
      Reading { rule: :too_heavy, span: whole, figure: Figure.units(glass_weight.units) },
    ]
}

fn length(rule: Rule, span: Span, hundredths: Int) -> Reading {
  Reading { rule, span, figure: Figure.units(hundredths) }
}

// The base has to be as thick as a wall, but a heavy base isn't held to a wall's maximum.
fn wall_readings(bottle: Bottle) -> List<Reading> {
  measured = walls.measure(bottle)
  [length(:wall_too_thin, Span { from: 0, to: bottle.floor }, bottle.floor)]
    + measured.map(wall => length(:wall_too_thin, wall.span, wall.thinnest.units))
    + measured.map(wall => length(:wall_too_thick, wall.span, wall.thickest.units))
}

// How far each piece's steepest side leans from upright, either way, rounded up.
fn tapers(rule: Rule, pieces: [Piece]) -> List<Reading> {
  pieces.map(piece => {
    change = max(
      (piece.width.top - piece.width.bottom).abs(),
      (piece.depth.top - piece.depth.bottom).abs(),
    )
    degrees = (F64(change) / 2.0).atan2(F64(piece.height())).to_degrees()

    // The allowance keeps a float's last digit from making 45° into 45.01°.
    figure = Figure.from_float(degrees - 1e-9, :ceiling) else panic("an angle is finite")
    Reading { rule, span: piece.span(), figure }
  })
}

// A piece that doesn't start as the one below it ends leaves a flat ledge.
fn ledges(rule: Rule, pieces: [Piece]) -> List<Reading> {
  var found = List<Reading>()
  for i in 1..pieces.size {
    if pieces[i - 1].top() != pieces[i].bottom() {
      found.push(Reading {
        rule,
        span: Span { from: pieces[i].from, to: pieces[i].from },
        figure: 90,
      })
    }
  }

  found
}
