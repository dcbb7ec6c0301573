// The figures that a glassmaker's limits are compared with, each with the heights where it applies.
import json { Json }
import ./bottles { Bottle }
import ./necks
import ./pieces { is_round_square, Level, Outline, Piece, sharp, Span }
import ./sketches { Grams }
import ./stacks { mm }
import ./throats
import ./walls { Wall }

// A rule is named for how it fails. It's either a minimum or a maximum.
pub table Rule     | unit: Str | is_minimum: Bool {
  too_little_room  | "ml"      | false  // The reading is how much room is missing.
  wall_too_thin    | "mm"      | true
  wall_too_thick   | "mm"      | false
  outer_taper      | "deg"     | false
  inner_taper      | "deg"     | false
  outer_ledge      | "deg"     | false
  inner_ledge      | "deg"     | false
  corner_too_sharp | "mm"      | true
  neck_too_narrow  | "mm"      | true
  neck_too_wide    | "mm"      | false
  bore_too_narrow  | "mm"      | true
  bore_too_wide    | "mm"      | false
  too_light        | "g"       | true
  too_heavy        | "g"       | false
}

pub Rule is Json

// A number in its rule's unit.
pub type Figure = Decimal(2)

pub data Reading { rule: Rule, span: Span, figure: Figure }

// Whether a bottle with these walls and this weight calls for the reading. Room is left to
// `Measurements`.
pub spec fn is_due(reading: Reading, bottle: Bottle, measured: [Wall], weight: Grams) -> Bool {
  bore = bottle.inner[bottle.inner.size - 1]
  rim = bottle.rim
  match reading.rule {
    :too_little_room => false
    :wall_too_thin => reading.says(0, bottle.floor, bottle.floor) or any wall in measured {
      reading.says(wall.span.from, wall.span.to, wall.thinnest.units)
    }
    :wall_too_thick => any wall in measured {
      wall.span.to > bottle.dish_top
        and reading.says(max(wall.span.from, bottle.dish_top), wall.span.to, wall.thickest.units)
    }
    :outer_taper => is_taper(reading, bottle.outer)
    :inner_taper => is_taper(reading, bottle.inner)
    :outer_ledge => is_ledge(reading, bottle.outer)
    :inner_ledge => is_ledge(reading, bottle.inner)
    :corner_too_sharp => is_corner(reading, bottle.outer)
    :neck_too_narrow | :neck_too_wide => is_neck(reading, bottle.outer, rim)
    :bore_too_narrow => reading.says(rim, rim, min(bore.width.top, bore.depth.top))
      or is_throat(reading, bottle.inner)
    :bore_too_wide => reading.says(rim, rim, max(bore.width.top, bore.depth.top))
    :too_light | :too_heavy => reading.says(0, rim, weight.units)
  }
}

spec fn Reading.says(self, from: Int, to: Int, hundredths: Int) -> Bool {
  @span.from == from and @span.to == to and @figure.units == hundredths
}

spec fn is_taper(reading: Reading, pieces: [Piece]) -> Bool {
  any piece in pieces {
    taper(piece) is some(angle) and reading.says(piece.from, piece.to, angle.units)
  }
}

spec fn is_ledge(reading: Reading, pieces: [Piece]) -> Bool {
  any i in 1..pieces.size {
    has_ledge(pieces[i - 1], pieces[i]) and reading.says(pieces[i].from, pieces[i].from, 9000)
  }
}

spec fn is_corner(reading: Reading, pieces: [Piece]) -> Bool {
  any piece in pieces {
    piece.has_corners()
      and reading.says(piece.from, piece.to, min(piece.corner.bottom, piece.corner.top))
  }
}

spec fn is_neck(reading: Reading, pieces: [Piece], rim: Level) -> Bool {
  any piece in pieces {
    necks.part_of(piece, rim) is some(necks.Part { span, narrowest, widest })
      and reading.says(
        span.from,
        span.to,
        if reading.rule is :neck_too_narrow { narrowest } else { widest },
      )
  }
}

spec fn is_throat(reading: Reading, pieces: [Piece]) -> Bool {
  any i in 0..pieces.size {
    throats.least_in(pieces, i) is some(size) and reading.says(pieces[i].from, pieces[i].to, size)
  }
}

pub spec fn has_ledge(below: Piece, above: Piece) -> Bool {
  (width, depth) = (above.width.bottom, above.depth.bottom)
  below.width.top != width or below.depth.top != depth or match (below.shape, above.shape) {
    (:oval, :oval) => false
    (:oval, :rectangle) => not is_round_square(width, depth, above.corner.bottom)
    (:rectangle, :oval) => not is_round_square(width, depth, below.corner.top)
    (:rectangle, :rectangle) => below.corner.top != above.corner.bottom
  }
}

// Each rule's readings are together, from the bottom up.
pub fn of(bottle: Bottle, measured: [Wall], glass_weight: Grams) -> List<Reading> {
  claim every reading: Reading {
    result.has(reading) == is_due(reading, bottle, measured, glass_weight)
  }

  (whole, rim) = (Span { from: 0, to: bottle.rim }, Span { from: bottle.rim, to: bottle.rim })
  bore = bottle.bore()
  wall_readings(bottle, measured)
    + tapers(:outer_taper, bottle.outer)
    + tapers(:inner_taper, bottle.inner)
    + ledges(:outer_ledge, bottle.outer)
    + ledges(:inner_ledge, bottle.inner)
    + corner_readings(bottle.outer)
    + neck_readings(:neck_too_narrow, bottle)
    + neck_readings(:neck_too_wide, bottle)
    + throat_readings(bottle.inner)
    + [
      length(:bore_too_narrow, rim, min(bore.width, bore.depth)),
      length(:bore_too_wide, rim, max(bore.width, bore.depth)),
      Reading { rule: :too_light, span: whole, figure: Figure.units(glass_weight.units) },
      Reading { rule: :too_heavy, span: whole, figure: Figure.units(glass_weight.units) },
    ]
}

fn length(rule: Rule, span: Span, hundredths: Int) -> Reading {
  Reading { rule, span, figure: Figure.units(hundredths) }
}

// The base has to be as thick as a wall, but a heavy base isn't held to a wall's maximum. Nor is
// the glass under a dish.
fn wall_readings(bottle: Bottle, measured: [Wall]) -> List<Reading> {
  claim every reading: Reading {
    result.has(reading)
      == (reading.rule is :wall_too_thin | :wall_too_thick and is_due(reading, bottle, measured, 0))
  }

  [length(:wall_too_thin, Span { from: 0, to: bottle.floor }, bottle.floor)]
    + measured.map(wall => length(:wall_too_thin, wall.span, wall.thinnest.units))
    + measured.filter_map(wall => {
      length(:wall_too_thick, try wall.span.above(bottle.dish_top), wall.thickest.units)
    })
}

fn tapers(rule: Rule, pieces: [Piece]) -> List<Reading> {
  claim every reading: Reading {
    result.has(reading) == (reading.rule == rule and is_taper(reading, pieces))
  }

  pieces.map(piece => {
    Reading { rule, span: piece.span(), figure: taper(piece) else panic("an angle is finite") }
  })
}

// How far a piece's steepest side leans from upright, either way, rounded up. It's never none, but
// a claim can't call a function that panics.
pub fn taper(piece: Piece) -> Figure? {
  (wider, deeper) = (piece.width.top - piece.width.bottom, piece.depth.top - piece.depth.bottom)
  var shift = F64(max(wider.abs(), deeper.abs())) / 2.0
  if piece.corner != sharp { shift = max(shift, corner_shift(piece, wider, deeper)) }
  degrees = shift.atan2(F64(piece.height())).to_degrees()

  // The allowance keeps a float's last digit from making 45° into 45.01°.
  Figure.from_float(degrees - 1e-9, :ceiling)
}

// How far a rounded corner moves, in or out, along the line that its center moves on. Only there
// can it move further than the flat sides do. It's 0 if no part of the corner faces along that
// line.
fn corner_shift(piece: Piece, wider: Int, deeper: Int) -> F64 {
  rounder = F64(piece.corner.top - piece.corner.bottom)
  (x, y) = (F64(wider) / 2.0 - rounder, F64(deeper) / 2.0 - rounder)
  if x > 0.0 and y > 0.0 { return (rounder + x.hypot(y)).abs() }
  if x < 0.0 and y < 0.0 { return (rounder - x.hypot(y)).abs() }
  0.0
}

// A piece that doesn't start as the one below it ends leaves a flat ledge.
fn ledges(rule: Rule, pieces: [Piece]) -> List<Reading> {
  claim every reading: Reading {
    result.has(reading) == (reading.rule == rule and is_ledge(reading, pieces))
  }

  var found = List<Reading>()
  for i in 1..pieces.size {
    if not are_flush(pieces[i - 1].top(), pieces[i].bottom()) {
      found.push(Reading {
        rule,
        span: Span { from: pieces[i].from, to: pieces[i].from },
        figure: 90,
      })
    }
  }

  found
}

fn are_flush(below: Outline, above: Outline) -> Bool {
  below == above or (below.is_round() and above.is_round() and below.width == above.width)
}

// Each spans its whole piece, with the radius of its sharper end.
fn corner_readings(pieces: [Piece]) -> List<Reading> {
  claim every reading: Reading {
    result.has(reading) == (reading.rule is :corner_too_sharp and is_corner(reading, pieces))
  }

  var found = List<Reading>()
  for piece in pieces {
    if piece.shape is :oval or (piece.bottom().is_round() and piece.top().is_round()) { continue }
    found.push(length(:corner_too_sharp, piece.span(), min(piece.corner.bottom, piece.corner.top)))
  }

  found
}

// Each spans the whole of its piece's part of the neck, even if only some of a slope doesn't suit.
fn neck_readings(rule: Rule, bottle: Bottle) -> List<Reading> {
  claim every reading: Reading {
    result.has(reading) == (reading.rule == rule and is_neck(reading, bottle.outer, bottle.rim))
  }

  var found = List<Reading>()
  for done, piece in bottle.outer {
    invariant every reading: Reading {
      found.has(reading)
        == (reading.rule == rule and is_neck(reading, bottle.outer[..done], bottle.rim))
    }

    if necks.part_of(piece, bottle.rim) is some(necks.Part { span, narrowest, widest }) {
      found.push(length(rule, span, if rule is :neck_too_narrow { narrowest } else { widest }))
    }
  }

  found
}

// Each spans its whole piece, even if only part of a slope is narrow.
fn throat_readings(pieces: [Piece]) -> List<Reading> {
  claim every reading: Reading {
    result.has(reading) == (reading.rule is :bore_too_narrow and is_throat(reading, pieces))
  }

  var found = List<Reading>()
  for i, piece in pieces {
    if throats.least_in(pieces, i) is some(size) {
      found.push(length(:bore_too_narrow, piece.span(), size))
    }
  }

  found
}
