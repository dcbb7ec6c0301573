// How thick the glass is at each height of the inner shape. Thickness is the shortest distance to
// the outside, so a slope or a flat shoulder is measured straight through and not on the level.
import ./bottles { Bottle }
import ./gaps { Direction }
import ./stacks { Level, mm, Mm, Piece, Slope, Span }

// `thinnest` is over every direction, and `thickest` is over the sides, the faces and the
// diagonals. Each is the worst in its band, and neither is overstated. On a slope they can fall
// short by up to 0.1 mm, and 0.2 % more.
pub data Wall { span: Span, thinnest: Mm, thickest: Mm }

// Each band of this many levels is measured as if all of its outlines were at each of its heights,
// so that no thin or thick spot falls between two samples.
const band_height = 5

// Whether the walls take in every height between two levels, and no other.
pub spec fn cover(walls: [Wall], from: Int, to: Int) -> Bool {
  (every level in from..to {
    any wall in walls { wall.span.from <= level < wall.span.to }
  }) and every wall in walls { from <= wall.span.from and wall.span.to <= to }
}

// Whether a band has been measured at every height between two levels.
spec fn is_measured(from: Int, to: Int) -> Bool {
  every level in from..to {
    any measure_band(_, _, span) returned _ { span.from <= level < span.to }
  }
}

// Whether each band that has been measured is in a wall with the same figures.
spec fn has_every_band(walls: [Wall]) -> Bool {
  every measure_band(_, _, span) returned band {
    any wall in walls {
      wall.span.from <= span.from
        and span.to <= wall.span.to
        and wall.thinnest == band.thinnest
        and wall.thickest == band.thickest
    }
  }
}

pub fn measure(bottle: Bottle) -> List<Wall> {
  claim cover(result, bottle.floor, bottle.rim)
  claim is_measured(bottle.floor, bottle.rim) and has_every_band(result)
  claim before measure_band(measured, piece, span) {
    measured == bottle and bottle.inner.has(piece) and piece.covers(span)
  }

  var walls = List<Wall>()
  for done, piece in bottle.inner {
    spec reached = if done == 0 { bottle.floor } else { bottle.inner[done - 1].to }

    invariant is_measured(bottle.floor, reached) and has_every_band(walls)

    var from = piece.from
    while from < piece.to {
      invariant piece.from <= from <= piece.to and cover(walls, bottle.floor, from)

      wall = measure_band(bottle, piece, Span { from, to: min(from + band_height, piece.to) })
      if edit walls.last() is some(last)
          and (last.thinnest, last.thickest) == (wall.thinnest, wall.thickest) {
        last.span.to = wall.span.to
      } else {
        walls.push(wall)
      }

      from = wall.span.to
    }
  }

  walls
}

data Band { span: Span, slope: Slope }

const round_about: [Direction; 3] = [:sideways, :frontways, :diagonal]

fn measure_band(bottle: Bottle, piece: Piece, span: Span) -> Wall {
  claim result.span == span

  band = Band { span, slope: piece.slope_at_most(span) }
  var thinnest = band.distance_to(bottle.outer, :nearest), thickest = mm(0)
  if has_roof(bottle, piece, span.from) or has_roof(bottle, piece, span.to) {
    thinnest = min(thinnest, mm(bottle.rim - span.to))
  }

  for direction in round_about {
    thickest = max(thickest, band.distance_to(bottle.outer, direction))
  }

  Wall { span, thinnest, thickest }
}

// Whether the glass between a level and the top face is a wall. The bore ends in that face, so it
// only counts where the inside spreads out from the opening by more than it's below it.
fn has_roof(bottle: Bottle, piece: Piece, level: Level) -> Bool {
  here = piece.outline_at_least(level)
  below_rim = F64(bottle.rim - level)
  round_about.any(direction => gaps.between(bottle.bore(), here, direction) > below_rim)
}

// A part of the outer shape, none of which is nearer to the band than `distance`.
data Stretch { piece: Piece, span: Span, distance: F64 }

fn is_nearer(a: Stretch, b: Stretch) -> Bool { a.distance < b.distance }

// Halves whichever stretch might be nearest, until it's short enough to be taken as upright.
fn Band.distance_to(self, outer: [Piece], direction: Direction) -> Mm {
  whole_pieces = outer.map(piece => @stretch(piece, piece.span(), direction))
  var stretches = Heap.of(whole_pieces, is_nearer)
  loop {
    Stretch { piece, span, distance } = stretches.pop(is_nearer) else panic("a stack isn't empty")
    if piece.is_upright() or F64(span.to - span.from) <= 1.0 + distance / 500.0 {
      // The allowance keeps a float's last digit from taking 0.01 mm off an exact thickness.
      return mm((distance + 1e-6).floor().to_int() else panic("a distance is finite"))
    }

    (lower, upper) = span.halves()
    stretches.push(@stretch(piece, lower, direction), is_nearer)
    stretches.push(@stretch(piece, upper, direction), is_nearer)
  }
}

fn Band.stretch(self, piece: Piece, span: Span, direction: Direction) -> Stretch {
  across = gaps.between_slopes(@slope, piece.slope_at_least(span), direction)
  up = F64(max(max(span.from - @span.to, @span.from - span.to), 0))
  Stretch { piece, span, distance: (across * across + up * up).sqrt() }
}
