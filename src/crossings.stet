// Finds the heights where one shape isn't strictly inside another. Touching counts as crossing.
//
// Comparing the ends of each section isn't enough, since a rectangle's corners can come through an
// oval partway up when their proportions change.
part lemmas/crossings, lemmas/outlines

import ./pieces { Outline, Piece, Span }
import ./slopes { Slope }
import ./stacks { Shape }

// The spans are in order, and right to about 0.01 mm. What's closer than that may count as
// touching.
pub fn find(inner: [Piece], outer: [Piece]) -> List<Span> {
  claim if result.is_empty() { stays_inside(inner, outer) }

  var found = List<Span>()
  for done, piece in inner {
    // Until a crossing is found, every piece so far is inside.
    invariant if found.is_empty() { stays_inside(inner[..done], outer) }

    for passed, around in outer {
      invariant if found.is_empty() {
        stays_inside(inner[..done], outer)
          and every i in 0..passed { piece_stays_inside(piece, outer[i]) }
      }

      // Pieces that only meet at one level are compared too, as there may be no glass between their
      // flat ends.
      (from, to) = (max(piece.from, around.from), min(piece.to, around.to))
      if from <= to { search(piece, around, Span { from, to }, edit found) }
    }
  }

  found
}

// Halves the span until each part is clear, or too thin to halve.
fn search(inner: Piece, outer: Piece, span: Span, edit found: List<Span>) {
  require inner.covers(span), outer.covers(span)

  decreases span.to - span.from

  claim terminates
  claim if found.is_empty() {
    (old found).is_empty() and is_clear(inner, outer, span.from, span.to)
  }

  (inside, outside) = (slopes.at_most(inner, span), slopes.at_least(outer, span))
  if ends_fit(inside, outside) {
    prove every nm in span.from * nm_per_level..=span.to * nm_per_level {
      is_inside_at(inner, outer, nm)
    } by {
      clear_if_ends_fit(inner, outer, span, inside, outside, nm)
    }

    return
  }

  if span.to - span.from > 1 {
    (lower, upper) = span.halves()

    // allow(deep-input): a span has at most 100,000 levels, so it's halved at most 17 times.
    search(inner, outer, lower, edit found)
    search(inner, outer, upper, edit found)
  } else if edit found.last() is some(last) and last.to >= span.from {
    last.to = max(last.to, span.to)
  } else {
    found.push(span)
  }
}

// If each end of one slope fits in both ends of the other, so does everything between them.
fn ends_fit(inner: Slope, outer: Slope) -> Bool {
  fits(inner.bottom, outer.bottom)
    and fits(inner.bottom, outer.top)
    and fits(inner.top, outer.bottom)
    and fits(inner.top, outer.top)
}

fn fits(inner: Outline, outer: Outline) -> Bool {
  claim if result { is_inside(cut_of(inner), cut_of(outer)) }

  proof fit_is_sound(inner, outer)
  if inner.width >= outer.width or inner.depth >= outer.depth { return false }
  match (inner.shape, outer.shape) {
    // Even fully round corners stay outside an oval of the same width and depth.
    (:oval, _) => true
    (:rectangle, :rectangle) => rounded_corner_clears(inner, outer)
    (:rectangle, :oval) => sharp_corner_fits(inner, outer)
      or (inner.corner_diameter > 0 and rounded_corner_fits(inner, outer, best_split(inner, outer)))
  }
}

// Taking the inner radius off both outlines leaves a sharp corner, which has to be inside what's
// left of the outer one's curve.
fn rounded_corner_clears(inner: Outline, outer: Outline) -> Bool {
  curve = outer.corner_diameter - inner.corner_diameter
  (across, along) = (curve - (outer.width - inner.width), curve - (outer.depth - inner.depth))
  across <= 0 or along <= 0 or across * across + along * along < curve * curve
}

fn sharp_corner_fits(inner: Outline, oval: Outline) -> Bool {
  across = i128(inner.width) * oval.depth
  along = i128(inner.depth) * oval.width
  whole = i128(oval.width) * oval.depth
  across * across + along * along < whole * whole
}

// A circle of radius r around (x, y) is inside an oval with radii a and b just if some t, between 0
// and the smaller of a² and b², makes x² / (a² - t) + y² / (b² - t) + r² / t less than 1. This
// tries one t, exactly, so a poor one can't pass a corner that crosses.
fn rounded_corner_fits(inner: Outline, oval: Outline, t: Int) -> Bool {
  claim if result { is_split_by(inner, oval, t) }

  r = i128(inner.corner_diameter)
  (x, y) = (inner.width - r, inner.depth - r)
  (across, along) = (i128(oval.width) * oval.width - t, i128(oval.depth) * oval.depth - t)
  t > 0
    and across > 0
    and along > 0
    and (x * x * along + y * y * across) * t + r * r * across * along < across * along * t
}

// The t that makes that sum least. The sum is convex, so this looks for where it starts to rise.
fn best_split(inner: Outline, oval: Outline) -> Int {
  r = F64(inner.corner_diameter)
  (x, y) = (F64(inner.width) - r, F64(inner.depth) - r)
  (a_squared, b_squared) = (oval.width * oval.width, oval.depth * oval.depth)
  var low = 1, high = min(a_squared, b_squared)
  while high - low > 1 {
    t = (low + high) / 2
    rise = (x / F64(a_squared - t)).powi(2) + (y / F64(b_squared - t)).powi(2)
    if rise > (r / F64(t)).powi(2) { high = t } else { low = t }
  }

  low
}

// What the claims mean by "inside". They speak of every height in nanometers, and round no size.

const nm_per_level = 10_000

pub spec fn stays_inside(inner: [Piece], outer: [Piece]) -> Bool {
  every piece in inner {
    every around in outer { piece_stays_inside(piece, around) }
  }
}

spec fn piece_stays_inside(inner: Piece, outer: Piece) -> Bool {
  is_clear(inner, outer, max(inner.from, outer.from), min(inner.to, outer.to))
}

spec fn is_clear(inner: Piece, outer: Piece, from: Int, to: Int) -> Bool {
  every nm in from * nm_per_level..=to * nm_per_level { is_inside_at(inner, outer, nm) }
}

// Each size is multiplied by the heights of both pieces, which leaves their proportions alone.
spec fn is_inside_at(inner: Piece, outer: Piece, nm: Int) -> Bool {
  is_inside(cut_at(inner, nm, outer.to - outer.from), cut_at(outer, nm, inner.to - inner.from))
}

// An outline of any size. Its `corner` is a diameter.
spec data Cut { shape: Shape, width: Int, depth: Int, corner: Int }

spec fn cut_of(outline: Outline) -> Cut {
  Cut {
    shape: outline.shape,
    width: outline.width,
    depth: outline.depth,
    corner: outline.corner_diameter,
  }
}

spec fn cut_at(piece: Piece, nm: Int, scale: Int) -> Cut {
  Cut {
    shape: piece.shape,
    width: size_at(piece, piece.width.bottom, piece.width.top, nm),
    depth: size_at(piece, piece.depth.bottom, piece.depth.top, nm),
    corner: 2 * size_at(piece, piece.corner.bottom, piece.corner.top, nm),
  }.times(scale)
}

spec fn size_at(piece: Piece, bottom: Int, top: Int, nm: Int) -> Int {
  bottom * (piece.to * nm_per_level - nm) + top * (nm - piece.from * nm_per_level)
}

spec fn Cut.times(self, scale: Int) -> Cut {
  Cut { shape: @shape, width: @width * scale, depth: @depth * scale, corner: @corner * scale }
}

// The shapes are symmetric, so one quarter stands for all four. Every point of a quarter circle,
// of any fineness, is put in the inner shape's corner, or stretched to fill its oval.
spec fn is_inside(inner: Cut, outer: Cut) -> Bool {
  every spot: Spot {
    if spot.is_in_circle() { is_spot_inside(inner, outer, spot) }
  }
}

spec data Spot { x: Int, y: Int, radius: Int }

spec fn Spot.is_in_circle(self) -> Bool {
  0 <= @x <= @radius
    and 0 <= @y <= @radius
    and @radius > 0
    and square(@x) + square(@y) <= square(@radius)
}

spec fn is_spot_inside(inner: Cut, outer: Cut, spot: Spot) -> Bool {
  outer.times(spot.radius).surrounds(inner.x_of(spot), inner.y_of(spot))
}

// Where the spot is in the cut, doubled as a width is, and times the spot's radius.
spec fn Cut.x_of(self, spot: Spot) -> Int {
  if @shape is :oval {
    @width * spot.x
  } else {
    (@width - @corner) * spot.radius + @corner * spot.x
  }
}

spec fn Cut.y_of(self, spot: Spot) -> Int {
  if @shape is :oval {
    @depth * spot.y
  } else {
    (@depth - @corner) * spot.radius + @corner * spot.y
  }
}

// A point is inside an oval if (x / width)² + (y / depth)² < 1. In a rectangle, it has to be within
// the sides, and either short of the corner's curve or within its circle.
spec fn Cut.surrounds(self, x: Int, y: Int) -> Bool {
  if @shape is :oval {
    return square(x * @depth) + square(y * @width) < square(@width * @depth)
  }

  (across, along) = (x - (@width - @corner), y - (@depth - @corner))
  x < @width
    and y < @depth
    and (across <= 0 or along <= 0 or square(across) + square(along) < square(@corner))
}

spec fn square(n: Int) -> Int { n * n }
