// How thick the glass is at each height of the inner shape. Thickness is the shortest distance to
// the outside, so a slope or a flat shoulder is measured straight through and not on the level. The
// underside is part of the outside.
import ./bottles { Bottle }
import ./gaps { Direction, Sector }
import ./pieces { Level, Piece, Span }
import ./slopes { Slope }
import ./stacks { mm, Mm }

// Each figure is the worst in its band, in any direction, and neither is overstated. They can fall
// short by up to 0.1 mm, and 0.2 % more.
pub data Wall { span: Span, thinnest: Mm, thickest: Mm }

// Each band of this many levels is measured as if all of its outlines were at each of its heights,
// so that no thin or thick spot falls between two samples.
const band_height = 5

// Whether the walls take in every height between two levels, and no other.
pub spec fn cover(walls: [Wall], from: Int, to: Int) -> Bool {
  (every level in from..to {
    any wall in walls { wall.span.from <= level < wall.span.to }
  }) and every wall in walls { from <= wall.span.from and wall.span.to <= to }
}

// Whether neither figure is more than the wall's height above the table, anywhere in its span.
pub spec fn Wall.counts_underside(self) -> Bool {
  @thinnest.units <= @span.from and @thickest.units <= @span.from
}

// Whether a band has been measured at every height between two levels.
spec fn is_measured(from: Int, to: Int) -> Bool {
  every level in from..to {
    any measure_band(_, _, span) returned _ { span.from <= level < span.to }
  }
}

// Whether each band that has been measured is in a wall with the same figures.
spec fn has_every_band(walls: [Wall]) -> Bool {
  every measure_band(_, _, span) returned band {
    any wall in walls {
      wall.span.from <= span.from
        and span.to <= wall.span.to
        and wall.thinnest == band.thinnest
        and wall.thickest == band.thickest
    }
  }
}

pub fn measure(bottle: Bottle) -> List<Wall> {
  claim cover(result, bottle.floor, bottle.rim)
  claim every wall in result { wall.counts_underside() }
  claim is_measured(bottle.floor, bottle.rim) and has_every_band(result)
  claim before measure_band(measured, piece, span) {
    measured == bottle and bottle.inner.has(piece) and piece.covers(span)
  }

  var walls = List<Wall>()
  for done, piece in bottle.inner {
    spec reached = if done == 0 { bottle.floor } else { bottle.inner[done - 1].to }

    invariant is_measured(bottle.floor, reached) and has_every_band(walls)

    var from = piece.from
    while from < piece.to {
      invariant piece.from <= from <= piece.to and cover(walls, bottle.floor, from)

      wall = measure_band(bottle, piece, Span { from, to: min(from + band_height, piece.to) })
      if edit walls.last() is some(last)
          and (last.thinnest, last.thickest) == (wall.thinnest, wall.thickest) {
        last.span.to = wall.span.to
      } else {
        walls.push(wall)
      }

      from = wall.span.to
    }
  }

  walls
}

data Band { span: Span, slope: Slope }

// This keeps a float's last digit from counting against an exact figure.
const allowance = 1e-6

fn measure_band(bottle: Bottle, piece: Piece, span: Span) -> Wall {
  claim result.span == span and result.counts_underside()

  band = Band { span, slope: slopes.at_most(piece, span) }
  var thinnest = rounded_down(band.nearest_stretch(bottle.outer, :nearest).distance)
  top = mm(bottle.rim - span.to)
  if top < thinnest and (has_roof(bottle, piece, span.from) or has_roof(bottle, piece, span.to)) {
    thinnest = top
  }

  (thickest, to_underside) = (rounded_down(band.thickest(bottle.outer)), mm(span.from))
  Wall { span, thinnest: min(thinnest, to_underside), thickest: min(thickest, to_underside) }
}

fn rounded_down(distance: F64) -> Mm {
  mm((distance + allowance).floor().to_int() else panic("a distance is finite"))
}

// Whether the glass between a level and the top face is a wall. The bore ends in that face, so it
// only counts where the inside spreads out from the opening by more than it's below it.
fn has_roof(bottle: Bottle, piece: Piece, level: Level) -> Bool {
  gaps.widest(bottle.bore(), slopes.outline_at_least(piece, level))
    > F64(bottle.rim - level) + allowance
}

// A part of the outer shape, none of which is nearer to the band than `distance`.
data Stretch { piece: Piece, span: Span, distance: F64 }

fn is_nearer(a: Stretch, b: Stretch) -> Bool { a.distance < b.distance }

// Halves whichever stretch might be nearest, until it's short enough to be taken as upright.
fn Band.nearest_stretch(self, outer: [Piece], direction: Direction) -> Stretch {
  whole_pieces = outer.map(piece => @stretch(piece, piece.span(), direction))
  var stretches = Heap.of(whole_pieces, is_nearer)
  loop {
    nearest = stretches.pop(is_nearer) else panic("a stack isn't empty")
    Stretch { piece, span, distance } = nearest
    if piece.is_upright() or F64(span.to - span.from) <= 1.0 + distance / 500.0 { return nearest }

    (lower, upper) = span.halves()
    stretches.push(@stretch(piece, lower, direction), is_nearer)
    stretches.push(@stretch(piece, upper, direction), is_nearer)
  }
}

fn Band.stretch(self, piece: Piece, span: Span, direction: Direction) -> Stretch {
  Patch { slope, up } = @patch(piece, span)
  Stretch { piece, span, distance: slant(gaps.between_slopes(@slope, slope, direction), up) }
}

// A part of the outer shape, and how far it's above or below the band.
data Patch { slope: Slope, up: F64 }

fn Band.patch(self, piece: Piece, span: Span) -> Patch {
  up = max(max(span.from - @span.to, @span.from - span.to), 0)
  Patch { slope: slopes.at_least(piece, span), up: F64(up) }
}

fn slant(across: F64, up: F64) -> F64 { (across * across + up * up).sqrt() }

// A sector that's still to be searched. Its wall is no thicker than the distance to either patch.
data Arc { sector: Sector, first: Patch, last: Patch }

fn Arc.distance(self, gap_to: fn(Slope) -> F64) -> F64 {
  min(slant(gap_to(@first.slope), @first.up), slant(gap_to(@last.slope), @last.up))
}

// Looking through the whole outer shape is slow. So after the diagonal, this only does that in a
// direction where the patches that it has found leave room for a thicker wall.
fn Band.thickest(self, outer: [Piece]) -> F64 {
  diagonal = @nearest_stretch(outer, :toward(0.5))
  start = @patch(diagonal.piece, diagonal.span)
  var thickest = diagonal.distance
  var arcs: List<Arc> = [Arc { sector: Sector { from: 0.0, to: 1.0 }, first: start, last: start }]
  while arcs.pop() is some(arc) {
    lean = @furthest_lean(arc, beyond: thickest) else continue
    Stretch { piece, span, distance } = @nearest_stretch(outer, :toward(lean))
    thickest = max(thickest, distance)

    (before, after) = arc.sector.split_at(lean)
    arcs.push(Arc { ..arc, sector: before, last: @patch(piece, span) })
    arcs.push(Arc { ..arc, sector: after, first: @patch(piece, span) })
  }

  thickest
}

// The search may miss 0.01 mm. With a band's height and the rounding, that's still under 0.1 mm.
const search_margin = 1.0

// The direction in which the arc's patches are furthest away, or none if they're never beyond that
// distance. It halves each sector that might have a further one.
fn Band.furthest_lean(self, arc: Arc, beyond: F64) -> F64? {
  var furthest = beyond + allowance, found: F64? = none
  for lean in [arc.sector.from, arc.sector.to] {
    distance = arc.distance(slope => gaps.between_slopes(@slope, slope, :toward(lean)))
    if distance > furthest { (furthest, found) = (distance, some(lean)) }
  }

  // Most insides are upright, and for those it's quick to see that there's nothing more to find.
  if @slope.bottom == @slope.top
      and arc.distance(slope => gaps.widest(@slope.top, slope.top)) <= furthest + search_margin {
    return found
  }

  var sectors: List<Sector> = [arc.sector]
  while sectors.pop() is some(sector) {
    if arc.distance(slope => gaps.at_most(@slope, slope, sector)) <= furthest + search_margin {
      continue
    }

    lean = sector.middle()
    distance = arc.distance(slope => gaps.between_slopes(@slope, slope, :toward(lean)))
    if distance > furthest { (furthest, found) = (distance, some(lean)) }

    (before, after) = sector.split_at(lean)
    sectors.push(before)
    sectors.push(after)
  }

  found
}
