// What one glassmaker can make, and where a bottle goes beyond it.
part lemmas/limits

import json { Json }
import ./measurements { Measurements }
import ./necks
import ./pieces { Piece, Span }
import ./readings { Figure, Reading, Rule }
import ./throats
import ./walls { Wall }

pub type Bound = Figure where 0 <= it <= 1_000_000
pub type Taper = Figure where 0 <= it <= 90
pub type LeastCorner = Figure where 0 <= it <= 250

// Both ends are allowed.
pub data Range { min: Bound, max: Bound } where min <= max, "min can't be more than max"

// Only the minimum corner has a default, so any other limit that's forgotten is refused, and
// doesn't let everything through.
pub data Limits {
  wall_mm: Range,
  max_taper_deg: Taper,
  allows_ledges: Bool,
  neck_mm: Range,  // the top 3 mm of the outside
  bore_mm: Range,  // the opening, and for the minimum any throat below it
  glass_weight_g: Range,
  min_corner_mm: LeastCorner = 0,  // the radius, on the outside
}

pub Limits is Json

// Whether the bottle breaks a rule at a height. This is what the claims hold a verdict to, so it
// goes by the bottle and the limits, and uses neither the readings nor `allow`.
pub spec fn Limits.are_broken(self, measured: Measurements, rule: Rule, level: Int) -> Bool {
  (bottle, weight) = (measured.bottle, measured.balance.glass_weight_g.units)
  bore = bottle.inner[bottle.inner.size - 1]
  match rule {
    :too_little_room => bottle.floor <= level <= bottle.rim and not measured.filling.holds_label
    :wall_too_thin => (0 <= level <= bottle.floor and bottle.floor < @wall_mm.min.units)
      or any wall in measured.walls {
        wall.span.has(level) and wall.thinnest.units < @wall_mm.min.units
      }
    :wall_too_thick => level >= bottle.dish_top and any wall in measured.walls {
      wall.span.has(level)
        and wall.span.to > bottle.dish_top
        and wall.thickest.units > @wall_mm.max.units
    }
    :outer_taper => leans_past(bottle.outer, level, @max_taper_deg)
    :inner_taper => leans_past(bottle.inner, level, @max_taper_deg)
    :outer_ledge => not @allows_ledges and has_ledge_at(bottle.outer, level)
    :inner_ledge => not @allows_ledges and has_ledge_at(bottle.inner, level)
    :corner_too_sharp => has_sharp_corner_at(bottle.outer, level, @min_corner_mm)
    :neck_too_narrow => any piece in bottle.outer {
      necks.has(piece, bottle.rim, level) and necks.is_narrow(piece, bottle.rim, @neck_mm.min.units)
    }
    :neck_too_wide => any piece in bottle.outer {
      necks.has(piece, bottle.rim, level) and necks.is_wide(piece, bottle.rim, @neck_mm.max.units)
    }
    :bore_too_narrow => (level == bottle.rim and ends_under(bore, @bore_mm.min))
      or has_throat_at(bottle.inner, level, @bore_mm.min)
    :bore_too_wide => level == bottle.rim and ends_over(bore, @bore_mm.max)
    :too_light => 0 <= level <= bottle.rim and weight < @glass_weight_g.min.units
    :too_heavy => 0 <= level <= bottle.rim and weight > @glass_weight_g.max.units
  }
}

spec fn leans_past(pieces: [Piece], level: Int, limit: Taper) -> Bool {
  any piece in pieces {
    piece.from <= level <= piece.to and readings.taper(piece) is some(angle) and angle > limit
  }
}

spec fn has_ledge_at(pieces: [Piece], level: Int) -> Bool {
  any i in 1..pieces.size {
    pieces[i].from == level and readings.has_ledge(pieces[i - 1], pieces[i])
  }
}

spec fn has_sharp_corner_at(pieces: [Piece], level: Int, limit: LeastCorner) -> Bool {
  any piece in pieces {
    piece.from <= level <= piece.to
      and piece.has_corners()
      and (piece.corner.bottom < limit.units or piece.corner.top < limit.units)
  }
}

spec fn has_throat_at(pieces: [Piece], level: Int, limit: Bound) -> Bool {
  any i in 0..pieces.size {
    pieces[i].from <= level <= pieces[i].to and throats.is_under(pieces, i, limit.units)
  }
}

spec fn ends_under(piece: Piece, limit: Bound) -> Bool {
  piece.width.top < limit.units or piece.depth.top < limit.units
}

spec fn ends_over(piece: Piece, limit: Bound) -> Bool {
  piece.width.top > limit.units or piece.depth.top > limit.units
}

// Whether each height where a rule is broken is in a failure of that rule, and each failure starts
// and ends at such a height.
pub spec fn Limits.are_reported(self, measured: Measurements, failures: [Reading]) -> Bool {
  (every rule: Rule {
    every level: Int {
      if @are_broken(measured, rule, level) {
        any failure in failures { failure.rule == rule and failure.span.has(level) }
      }
    }
  })
    and every failure in failures {
      @are_broken(measured, failure.rule, failure.span.from)
        and @are_broken(measured, failure.rule, failure.span.to)
    }
}

pub fn Limits.allow(self, reading: Reading) -> Bool {
  figure = reading.figure
  match reading.rule {
    :too_little_room => figure <= 0
    :wall_too_thin => figure >= @wall_mm.min
    :wall_too_thick => figure <= @wall_mm.max
    :outer_taper | :inner_taper => figure <= @max_taper_deg
    :outer_ledge | :inner_ledge => @allows_ledges
    :corner_too_sharp => figure >= @min_corner_mm
    :neck_too_narrow => figure >= @neck_mm.min
    :neck_too_wide => figure <= @neck_mm.max
    :bore_too_narrow => figure >= @bore_mm.min
    :bore_too_wide => figure <= @bore_mm.max
    :too_light => figure >= @glass_weight_g.min
    :too_heavy => figure <= @glass_weight_g.max
  }
}

// Whether the failure takes in the reading's heights, with a figure that's at least as bad.
pub spec fn covers(failure: Reading, reading: Reading) -> Bool {
  failure.rule == reading.rule
    and failure.span.from <= reading.span.from
    and reading.span.to <= failure.span.to
    and if reading.rule is :wall_too_thin | :corner_too_sharp | :neck_too_narrow | :bore_too_narrow
        | :too_light {
          failure.figure <= reading.figure
        } else {
          failure.figure >= reading.figure
        }
}

// Whether the failure's start, its end and its figure each come from a reading that isn't allowed.
pub spec fn Limits.is_founded(self, failure: Reading, all: [Reading]) -> Bool {
  (any first in all {
    first.rule == failure.rule and not @allow(first) and first.span.from == failure.span.from
  })
    and (any last in all {
      last.rule == failure.rule and not @allow(last) and last.span.to == failure.span.to
    })
    and any worst in all { covers(failure, worst) and worst.figure == failure.figure }
}

// The readings that aren't allowed. Those that run on from one another become one, which has the
// worst of their figures.
pub fn Limits.failures(self, all: [Reading]) -> List<Reading> {
  claim result.is_empty() == all.all(reading => @allow(reading))
  claim every reading in all {
    @allow(reading) or any failure in result { covers(failure, reading) }
  }

  claim every failure in result { not @allow(failure) and @is_founded(failure, all) }

  var found = List<Reading>()
  for reading in all {
    if @allow(reading) { continue }
    if edit found.last() is some(last) and runs_on(last, reading) {
      last.span.to = max(last.span.to, reading.span.to)
      last.figure = worse(reading.rule, last.figure, reading.figure)
    } else {
      found.push(reading)
    }
  }

  found
}

// A sloping wall that's right at a limit dips in and out of it as its last digit is rounded. That
// would be hundreds of failures, so those within 1 mm of each other are joined.
const joined_gap = 100

fn runs_on(earlier: Reading, later: Reading) -> Bool {
  earlier.rule == later.rule
    and earlier.span.from <= later.span.from <= earlier.span.to + joined_gap
}

fn worse(rule: Rule, a: Figure, b: Figure) -> Figure {
  if rule.is_minimum { min(a, b) } else { max(a, b) }
}
