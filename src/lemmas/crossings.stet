// Why a span is clear if both ends of its inner slope fit in both ends of its outer one.
part of crossings

// How much a height within a span takes after its bottom and its top.
spec data Mix { bottom: Int, top: Int }

spec fn Mix.is_sound(self) -> Bool { @bottom >= 0 and @top >= 0 and @total() > 0 }
spec fn Mix.total(self) -> Int { @bottom + @top }

// The mean of the two, times the mix's total.
spec fn Mix.of(self, bottom: Int, top: Int) -> Int { @bottom * bottom + @top * top }

spec fn mix_at(span: Span, nm: Int) -> Mix {
  if span.from == span.to { return Mix { bottom: 1, top: 0 } }
  Mix { bottom: span.to * nm_per_level - nm, top: nm - span.from * nm_per_level }
}

// Whether each size of the cut is that mix of its sizes in the other two.
spec fn Mix.gives(self, cut: Cut, bottom: Cut, top: Cut) -> Bool {
  cut.shape == bottom.shape
    and cut.shape == top.shape
    and cut.width * @total() == @of(bottom.width, top.width)
    and cut.depth * @total() == @of(bottom.depth, top.depth)
    and cut.corner * @total() == @of(bottom.corner, top.corner)
}

// Whether the cut is no wider, no deeper and no sharper than its bound.
spec fn Cut.is_at_most(self, bound: Cut) -> Bool {
  @shape == bound.shape
    and @width <= bound.width
    and @depth <= bound.depth
    and @corner >= bound.corner
}

// The other way, the cut may be rounder than a bound that's fully round, by what it has to spare.
spec fn Cut.is_at_least(self, bound: Cut) -> Bool {
  @shape == bound.shape
    and @width >= bound.width
    and @depth >= bound.depth
    and @corner - bound.corner <= max(@width - bound.width, @depth - bound.depth)
}

spec fn is_around(outline: Outline, piece: Piece, level: Int) -> Bool {
  cut_at(piece, level * nm_per_level, 1)
    .is_at_most(cut_of(outline).times((piece.to - piece.from) * nm_per_level))
}

spec fn is_within(outline: Outline, piece: Piece, level: Int) -> Bool {
  cut_at(piece, level * nm_per_level, 1)
    .is_at_least(cut_of(outline).times((piece.to - piece.from) * nm_per_level))
}

spec fn are_ends_inside(inside: Slope, outer: Outline) -> Bool {
  is_inside(cut_of(inside.bottom), cut_of(outer)) and is_inside(cut_of(inside.top), cut_of(outer))
}

proof fn clear_if_ends_fit(
  inner: Piece,
  outer: Piece,
  span: Span,
  inside: Slope,
  outside: Slope,
  nm: Int,
) {
  require inner.covers(span),
    outer.covers(span),
    span.from * nm_per_level <= nm <= span.to * nm_per_level
  require is_around(inside.bottom, inner, span.from), is_around(inside.top, inner, span.to)
  require is_within(outside.bottom, outer, span.from), is_within(outside.top, outer, span.to)
  require are_ends_inside(inside, outside.bottom), are_ends_inside(inside, outside.top)

  claim is_inside_at(inner, outer, nm)

  (mix, from, to) = (mix_at(span, nm), span.from * nm_per_level, span.to * nm_per_level)
  (inner_height, outer_height) = (inner.to - inner.from, outer.to - outer.from)
  (inner_cut, outer_cut) = (cut_at(inner, nm, outer_height), cut_at(outer, nm, inner_height))
  inner_ends = Ends {
    bottom: cut_at(inner, from, outer_height),
    top: cut_at(inner, to, outer_height),
  }

  outer_ends = Ends {
    bottom: cut_at(outer, from, inner_height),
    top: cut_at(outer, to, inner_height),
  }

  ends_are_inside(inner, span.from, inside.bottom, outer, span.from, outside.bottom)
  ends_are_inside(inner, span.from, inside.bottom, outer, span.to, outside.top)
  ends_are_inside(inner, span.to, inside.top, outer, span.from, outside.bottom)
  ends_are_inside(inner, span.to, inside.top, outer, span.to, outside.top)
  cut_is_mixed(inner, span, nm, outer_height)
  cut_is_mixed(outer, span, nm, inner_height)
  cut_is_sound(inner, nm, outer_height)
  prove every spot: Spot {
    if spot.is_in_circle() { is_spot_inside(inner_cut, outer_cut, spot) }
  } by {
    mixes_fit(mix, inner_cut, inner_ends, outer_cut, outer_ends, spot)
  }
}

spec data Ends { bottom: Cut, top: Cut }

proof fn cut_is_sound(piece: Piece, nm: Int, scale: Int) {
  require piece.from * nm_per_level <= nm <= piece.to * nm_per_level, scale > 0

  claim cut_at(piece, nm, scale).is_sound()

  prove cut_at(piece, nm, 1).is_sound()
}

proof fn stays_sound(cut: Cut, scale: Int) {
  require cut.is_sound(), scale > 0

  claim cut.times(scale).is_sound()
}

proof fn cut_is_mixed(piece: Piece, span: Span, nm: Int, scale: Int) {
  require span.from * nm_per_level <= nm <= span.to * nm_per_level

  claim mix_at(span, nm).gives(
    cut_at(piece, nm, scale),
    cut_at(piece, span.from * nm_per_level, scale),
    cut_at(piece, span.to * nm_per_level, scale),
  )
}

// The pieces' own cuts are inside each other if their bounds are.
proof fn ends_are_inside(
  inner: Piece,
  inner_level: Int,
  most: Outline,
  outer: Piece,
  outer_level: Int,
  least: Outline,
) {
  spec (inner_height, outer_height) = (inner.to - inner.from, outer.to - outer.from)
  spec inner_cut = cut_at(inner, inner_level * nm_per_level, outer_height)
  spec outer_cut = cut_at(outer, outer_level * nm_per_level, inner_height)

  require inner.from <= inner_level <= inner.to, is_inside(cut_of(most), cut_of(least))
  require is_around(most, inner, inner_level), is_within(least, outer, outer_level)

  claim is_inside(inner_cut, outer_cut)

  scale = inner_height * outer_height * nm_per_level
  bounds_scale(
    cut_at(inner, inner_level * nm_per_level, 1),
    cut_of(most).times(inner_height * nm_per_level),
    outer_height,
  )
  bounds_scale(
    cut_at(outer, outer_level * nm_per_level, 1),
    cut_of(least).times(outer_height * nm_per_level),
    inner_height,
  )
  prove inner_cut.is_at_most(cut_of(most).times(scale))
  prove outer_cut.is_at_least(cut_of(least).times(scale))
  cut_is_sound(inner, inner_level * nm_per_level, outer_height)
  stays_sound(cut_of(least), scale)
  prove every spot: Spot {
    if spot.is_in_circle() { is_spot_inside(inner_cut, outer_cut, spot) }
  } by {
    spot_scales(cut_of(most), cut_of(least), spot, scale)
    inside_if_smaller(
      inner_cut,
      outer_cut,
      cut_of(most).times(scale),
      cut_of(least).times(scale),
      spot,
    )
  }
}

proof fn bounds_scale(cut: Cut, bound: Cut, scale: Int) {
  require scale > 0

  claim if cut.is_at_most(bound) { cut.times(scale).is_at_most(bound.times(scale)) }
  claim if cut.is_at_least(bound) { cut.times(scale).is_at_least(bound.times(scale)) }
}

proof fn spot_scales(inner: Cut, outer: Cut, spot: Spot, scale: Int) {
  require is_spot_inside(inner, outer, spot), scale > 0

  claim is_spot_inside(inner.times(scale), outer.times(scale), spot)

  surrounds_scales(outer.times(spot.radius), inner.x_of(spot), inner.y_of(spot), scale)
  prove inner.times(scale).x_of(spot) == inner.x_of(spot) * scale
  prove inner.times(scale).y_of(spot) == inner.y_of(spot) * scale
}

proof fn inside_if_smaller(inner: Cut, outer: Cut, most: Cut, least: Cut, spot: Spot) {
  require inner.is_sound(), least.is_sound(), inner.is_at_most(most), outer.is_at_least(least)
  require spot.is_in_circle(), is_spot_inside(most, least, spot)

  claim is_spot_inside(inner, outer, spot)

  (x, y, n) = (inner.x_of(spot), inner.y_of(spot), spot.radius)
  surrounds_nearer(least.times(n), most.x_of(spot), most.y_of(spot), x, y)
  larger_surrounds(outer.times(n), least.times(n), x, y)
}

proof fn larger_surrounds(cut: Cut, least: Cut, x: Int, y: Int) {
  require cut.is_at_least(least), least.is_sound(), least.surrounds(x, y), x >= 0, y >= 0

  claim cut.surrounds(x, y)

  if cut.shape is :oval {
    in_circle_if_nearer(
      x * cut.depth,
      y * cut.width,
      cut.width * cut.depth,
      x * least.depth,
      y * least.width,
      least.width * least.depth,
    )
  } else {
    clearances_add(
      least.width - x,
      least.depth - y,
      least.corner,
      cut.width - least.width,
      cut.depth - least.depth,
      cut.corner - least.corner,
    )
  }
}

proof fn mixes_fit(mix: Mix, inner: Cut, inside: Ends, outer: Cut, outside: Ends, spot: Spot) {
  require mix.is_sound(),
    spot.is_in_circle(),
    inner.is_sound(),
    outside.bottom.is_sound(),
    outside.top.is_sound()
  require mix.gives(inner, inside.bottom, inside.top), mix.gives(outer, outside.bottom, outside.top)
  require is_spot_inside(inside.bottom, outside.bottom, spot),
    is_spot_inside(inside.top, outside.bottom, spot)
  require is_spot_inside(inside.bottom, outside.top, spot),
    is_spot_inside(inside.top, outside.top, spot)

  claim is_spot_inside(inner, outer, spot)

  // The spot is inside the cut at each end, and so inside the one between.
  n = spot.radius
  mixed_spot_fits(mix, inner, inside, outside.bottom.times(n), spot)
  mixed_spot_fits(mix, inner, inside, outside.top.times(n), spot)
  spot_is_bounded(inner, spot)
  stays_sound(outside.bottom, n)
  stays_sound(outside.top, n)
  mixed_cut_surrounds(
    mix,
    outer.times(n),
    outside.bottom.times(n),
    outside.top.times(n),
    inner.x_of(spot),
    inner.y_of(spot),
  )
}

proof fn mixed_spot_fits(mix: Mix, inner: Cut, ends: Ends, outer: Cut, spot: Spot) {
  spec (x0, y0, x1, y1) =
    (ends.bottom.x_of(spot), ends.bottom.y_of(spot), ends.top.x_of(spot), ends.top.y_of(spot))

  require mix.is_sound(), mix.gives(inner, ends.bottom, ends.top)
  require outer.surrounds(x0, y0), outer.surrounds(x1, y1)

  claim outer.surrounds(inner.x_of(spot), inner.y_of(spot))

  prove inner.x_of(spot) * mix.total() == mix.of(x0, x1)
  prove inner.y_of(spot) * mix.total() == mix.of(y0, y1)
  cut_is_convex(mix, outer, x0, y0, x1, y1)
  surrounds_scales(outer, inner.x_of(spot), inner.y_of(spot), mix.total())
}

// A cut that's around two points is around the line between them.
proof fn cut_is_convex(mix: Mix, cut: Cut, x0: Int, y0: Int, x1: Int, y1: Int) {
  require mix.is_sound(), cut.surrounds(x0, y0), cut.surrounds(x1, y1)

  claim cut.times(mix.total()).surrounds(mix.of(x0, x1), mix.of(y0, y1))

  Cut { width, depth, corner, .. } = cut
  if cut.shape is :oval {
    circle_is_convex(mix, x0 * depth, y0 * width, x1 * depth, y1 * width, width * depth)
    in_scaled_oval(cut, mix.of(x0, x1), mix.of(y0, y1), mix.total())
  } else {
    clearances_mix(mix, width - x0, depth - y0, corner, width - x1, depth - y1, corner)
  }
}

proof fn clearances_mix(mix: Mix, a0: Int, b0: Int, c0: Int, a1: Int, b1: Int, c1: Int) {
  require mix.is_sound(), clears(a0, b0, c0), clears(a1, b1, c1)

  claim clears(mix.of(a0, a1), mix.of(b0, b1), mix.of(c0, c1))

  Mix { bottom, top } = mix
  if bottom > 0 { clearance_scales(a0, b0, c0, bottom) }
  if top > 0 { clearance_scales(a1, b1, c1, top) }
  if bottom > 0 and top > 0 {
    clearances_add(a0 * bottom, b0 * bottom, c0 * bottom, a1 * top, b1 * top, c1 * top)
  }
}

// A point that's inside two cuts is inside each cut between them.
proof fn mixed_cut_surrounds(mix: Mix, cut: Cut, bottom: Cut, top: Cut, x: Int, y: Int) {
  require mix.is_sound(), mix.gives(cut, bottom, top), bottom.is_sound(), top.is_sound()
  require x >= 0, y >= 0, bottom.surrounds(x, y), top.surrounds(x, y)

  claim cut.surrounds(x, y)

  if cut.shape is :oval {
    fits_mixed_oval(mix, x, y, bottom, top)
  } else {
    clearances_mix(
      mix,
      bottom.width - x,
      bottom.depth - y,
      bottom.corner,
      top.width - x,
      top.depth - y,
      top.corner,
    )
  }

  surrounds_scales(cut, x, y, mix.total())
}

// As a share of the two ovals, the point is two points in a circle. As a share of the one between,
// it's nearer to the center than their mix.
proof fn fits_mixed_oval(mix: Mix, x: Int, y: Int, bottom: Cut, top: Cut) {
  spec (w0, d0, w1, d1) = (bottom.width, bottom.depth, top.width, top.depth)
  spec (n, outer_w, outer_d) = (mix.total(), mix.of(w0, w1), mix.of(d0, d1))

  require mix.is_sound(), x >= 0, y >= 0, bottom.is_sound(), top.is_sound()
  require bottom.shape is :oval, top.shape is :oval, bottom.surrounds(x, y), top.surrounds(x, y)

  claim square(x * n * outer_d) + square(y * n * outer_w) < square(outer_w * outer_d)

  (w, d) = (x * n, y * n)
  (x0, y0, x1, y1) = (w * d0 * w1 * d1, d * w0 * w1 * d1, w * d1 * w0 * d0, d * w1 * w0 * d0)
  radius = n * w0 * d0 * w1 * d1
  circle_scales(x * d0, y * w0, w0 * d0, n * w1 * d1)
  circle_scales(x * d1, y * w1, w1 * d1, n * w0 * d0)
  circle_is_convex(mix, x0, y0, x1, y1, radius)
  prove outer_w > 0 and outer_d > 0
  share_is_convex(mix, w, w0, w1, outer_d, d0 * d1, mix.of(x0, x1), n * radius)
  share_is_convex(mix, d, d0, d1, outer_w, w0 * w1, mix.of(y0, y1), n * radius)
  in_circle_if_nearer(
    w * outer_d,
    d * outer_w,
    outer_w * outer_d,
    mix.of(x0, x1),
    mix.of(y0, y1),
    n * radius,
  )
}

spec fn is_share_at_most(part: Int, whole: Int, numerator: Int, denominator: Int) -> Bool {
  part >= 0 and whole > 0 and part * denominator <= numerator * whole
}

// A size's share of the mean of a and b is at most the mean of its shares of each, which is
// `part / whole`. The two fractions are expanded by `left` and `right`.
proof fn share_is_convex(
  mix: Mix,
  size: Int,
  a: Int,
  b: Int,
  left: Int,
  right: Int,
  part: Int,
  whole: Int,
) {
  require mix.is_sound(), size >= 0, a > 0, b > 0, left > 0, right > 0
  require part == size * mix.of(b, a) * right, whole == square(mix.total()) * a * b * right

  claim whole > 0 and is_share_at_most(size * left, mix.of(a, b) * left, part, whole)

  prove mix.of(a, b) > 0

  mul_nonnegative(mix.bottom * mix.top, square(a - b))
  mul_monotonic(square(mix.total()) * a * b, mix.of(a, b) * mix.of(b, a), size * left * right)
}

proof fn circle_is_convex(mix: Mix, x0: Int, y0: Int, x1: Int, y1: Int, r: Int) {
  require mix.is_sound(), square(x0) + square(y0) < square(r), square(x1) + square(y1) < square(r)

  claim square(mix.of(x0, x1)) + square(mix.of(y0, y1)) < square(mix.total() * r)

  mul_nonnegative(mix.bottom * mix.top, square(x0 - x1) + square(y0 - y1))
  mean = mix.of(square(x0) + square(y0), square(x1) + square(y1))
  mul_monotonic(mean + 1, mix.total() * square(r), mix.total())
}

// If (a, b) is inside a circle of radius c, a point that's nearer in proportion is inside one of r.
proof fn in_circle_if_nearer(x: Int, y: Int, r: Int, a: Int, b: Int, c: Int) {
  require c > 0, is_share_at_most(x, r, a, c), is_share_at_most(y, r, b, c)
  require square(a) + square(b) < square(c)

  claim square(x) + square(y) < square(r)

  mul_monotonic(square(a) + square(b) + 1, square(c), square(r))
  prove (square(x) + square(y)) * square(c) < square(r) * square(c)
}
