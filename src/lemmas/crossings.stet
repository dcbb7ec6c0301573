// Why a span is clear if both ends of its inner slope fit in both ends of its outer one.
part of crossings

// How much a height within a span takes after its bottom and its top.
spec data Mix { bottom: Int, top: Int }

spec fn Mix.is_sound(self) -> Bool { @bottom >= 0 and @top >= 0 and @total() > 0 }
spec fn Mix.total(self) -> Int { @bottom + @top }

// The mean of the two, times the mix's total.
spec fn Mix.of(self, bottom: Int, top: Int) -> Int { @bottom * bottom + @top * top }

spec fn mix_at(span: Span, nm: Int) -> Mix {
  if span.from == span.to { return Mix { bottom: 1, top: 0 } }
  Mix { bottom: span.to * nm_per_level - nm, top: nm - span.from * nm_per_level }
}

spec fn is_at_most(piece: Piece, side: Side, span: Span, bottom: Int, top: Int) -> Bool {
  scale = (piece.to - piece.from) * nm_per_level
  size_at(piece, side, span.from * nm_per_level) <= bottom * scale
    and size_at(piece, side, span.to * nm_per_level) <= top * scale
}

spec fn is_at_least(piece: Piece, side: Side, span: Span, bottom: Int, top: Int) -> Bool {
  scale = (piece.to - piece.from) * nm_per_level
  size_at(piece, side, span.from * nm_per_level) >= bottom * scale
    and size_at(piece, side, span.to * nm_per_level) >= top * scale
}

spec fn is_within(has_corner: Bool, inner: Outline, outer: Outline) -> Bool {
  is_inside(has_corner, inner.width, inner.depth, outer.width, outer.depth)
}

spec fn are_ends_within(has_corner: Bool, inside: Slope, outer: Outline) -> Bool {
  is_within(has_corner, inside.bottom, outer) and is_within(has_corner, inside.top, outer)
}

proof fn clear_if_ends_fit(
  inner: Piece,
  outer: Piece,
  span: Span,
  inside: Slope,
  outside: Slope,
  nm: Int,
) {
  require inner.covers(span), span.from * nm_per_level <= nm <= span.to * nm_per_level
  require is_at_most(inner, inner.width, span, inside.bottom.width, inside.top.width)
  require is_at_most(inner, inner.depth, span, inside.bottom.depth, inside.top.depth)
  require is_at_least(outer, outer.width, span, outside.bottom.width, outside.top.width)
  require is_at_least(outer, outer.depth, span, outside.bottom.depth, outside.top.depth)
  require are_ends_within(
    inner.shape is :rectangle and outer.shape is :oval,
    inside,
    outside.bottom,
  )
  require are_ends_within(inner.shape is :rectangle and outer.shape is :oval, inside, outside.top)

  claim is_inside_at(inner, outer, nm)

  has_corner = inner.shape is :rectangle and outer.shape is :oval
  mix = mix_at(span, nm)
  (width, outer_width) = (
    Side { bottom: inside.bottom.width, top: inside.top.width },
    Side { bottom: outside.bottom.width, top: outside.top.width },
  )
  (depth, outer_depth) = (
    Side { bottom: inside.bottom.depth, top: inside.top.depth },
    Side { bottom: outside.bottom.depth, top: outside.top.depth },
  )
  in_proportion(inner, inner.width, outer, outer.width, span, width, outer_width, nm)
  in_proportion(inner, inner.depth, outer, outer.depth, span, depth, outer_depth, nm)
  mixes_fit(has_corner, mix, inside, outside)
  inside_if_smaller(
    has_corner,
    size_at(inner, inner.width, nm) * (outer.to - outer.from),
    size_at(inner, inner.depth, nm) * (outer.to - outer.from),
    size_at(outer, outer.width, nm) * (inner.to - inner.from),
    size_at(outer, outer.depth, nm) * (inner.to - inner.from),
    mix.of(width.bottom, width.top),
    mix.of(depth.bottom, depth.top),
    mix.of(outer_width.bottom, outer_width.top),
    mix.of(outer_depth.bottom, outer_depth.top),
  )
}

// The inner size is no larger a share of the outer one than the bounds say.
proof fn in_proportion(
  inner: Piece,
  inner_side: Side,
  outer: Piece,
  outer_side: Side,
  span: Span,
  most: Side,
  least: Side,
  nm: Int,
) {
  require inner.covers(span), span.from * nm_per_level <= nm <= span.to * nm_per_level
  require is_at_most(inner, inner_side, span, most.bottom, most.top)
  require is_at_least(outer, outer_side, span, least.bottom, least.top)

  claim is_share_at_most(
    size_at(inner, inner_side, nm) * (outer.to - outer.from),
    size_at(outer, outer_side, nm) * (inner.to - inner.from),
    mix_at(span, nm).of(most.bottom, most.top),
    mix_at(span, nm).of(least.bottom, least.top),
  )

  mix = mix_at(span, nm)
  size_is_mixed(inner, inner_side, span, nm)
  size_is_mixed(outer, outer_side, span, nm)
  mix_grows(
    mix,
    size_at(inner, inner_side, span.from * nm_per_level),
    size_at(inner, inner_side, span.to * nm_per_level),
    most.bottom * (inner.to - inner.from) * nm_per_level,
    most.top * (inner.to - inner.from) * nm_per_level,
  )
  mix_grows(
    mix,
    least.bottom * (outer.to - outer.from) * nm_per_level,
    least.top * (outer.to - outer.from) * nm_per_level,
    size_at(outer, outer_side, span.from * nm_per_level),
    size_at(outer, outer_side, span.to * nm_per_level),
  )
  share_of_bounds(
    size_at(inner, inner_side, nm),
    size_at(outer, outer_side, nm),
    inner.to - inner.from,
    outer.to - outer.from,
    mix.of(most.bottom, most.top),
    mix.of(least.bottom, least.top),
    mix.total(),
  )
}

proof fn size_is_mixed(piece: Piece, side: Side, span: Span, nm: Int) {
  require span.from * nm_per_level <= nm <= span.to * nm_per_level

  claim size_at(piece, side, nm) * mix_at(span, nm).total() == mix_at(span, nm).of(
    size_at(piece, side, span.from * nm_per_level),
    size_at(piece, side, span.to * nm_per_level),
  )
}

proof fn mix_grows(mix: Mix, bottom: Int, top: Int, more_bottom: Int, more_top: Int) {
  require mix.is_sound(), bottom <= more_bottom, top <= more_top

  claim mix.of(bottom, top) <= mix.of(more_bottom, more_top)
}

proof fn share_of_bounds(
  a: Int,
  b: Int,
  a_height: Int,
  b_height: Int,
  most: Int,
  least: Int,
  total: Int,
) {
  require a_height > 0, b_height > 0, most > 0, least > 0, total > 0, a >= 0
  require a * total <= most * a_height * nm_per_level, b * total >= least * b_height * nm_per_level

  claim is_share_at_most(a * b_height, b * a_height, most, least)
}

spec fn is_share_at_most(part: Int, whole: Int, numerator: Int, denominator: Int) -> Bool {
  part >= 0 and whole > 0 and part * denominator <= numerator * whole
}

proof fn mixes_fit(has_corner: Bool, mix: Mix, inside: Slope, outside: Slope) {
  require mix.is_sound()
  require are_ends_within(has_corner, inside, outside.bottom)
  require are_ends_within(has_corner, inside, outside.top)

  claim is_inside(
    has_corner,
    mix.of(inside.bottom.width, inside.top.width),
    mix.of(inside.bottom.depth, inside.top.depth),
    mix.of(outside.bottom.width, outside.top.width),
    mix.of(outside.bottom.depth, outside.top.depth),
  )

  if has_corner {
    // The corner is inside the oval at each end, and so inside the one between.
    mixed_corner_fits(mix, inside, outside.bottom)
    mixed_corner_fits(mix, inside, outside.top)
    fits_mixed_oval(
      mix,
      mix.of(inside.bottom.width, inside.top.width),
      mix.of(inside.bottom.depth, inside.top.depth),
      outside,
    )
  }
}

// Whether the corner of a rectangle that's w / n wide and d / n deep is inside the oval.
spec fn is_corner_inside(w: Int, d: Int, n: Int, oval: Outline) -> Bool {
  square(w * oval.depth) + square(d * oval.width) < square(n * oval.width * oval.depth)
}

// An oval that's around two corners is around the line between them.
proof fn mixed_corner_fits(mix: Mix, inside: Slope, oval: Outline) {
  require mix.is_sound(), are_ends_within(true, inside, oval)

  claim is_corner_inside(
    mix.of(inside.bottom.width, inside.top.width),
    mix.of(inside.bottom.depth, inside.top.depth),
    mix.total(),
    oval,
  )

  circle_is_convex(
    mix,
    inside.bottom.width * oval.depth,
    inside.bottom.depth * oval.width,
    inside.top.width * oval.depth,
    inside.top.depth * oval.width,
    oval.width * oval.depth,
  )
}

// A corner that's inside two ovals is inside each oval between them. As a share of those two, it's
// two points in a circle. As a share of the one between, it's nearer to the center than their mix.
proof fn fits_mixed_oval(mix: Mix, w: Int, d: Int, ovals: Slope) {
  require mix.is_sound(), w > 0, d > 0
  require is_corner_inside(w, d, mix.total(), ovals.bottom)
  require is_corner_inside(w, d, mix.total(), ovals.top)

  claim is_inside(
    true,
    w,
    d,
    mix.of(ovals.bottom.width, ovals.top.width),
    mix.of(ovals.bottom.depth, ovals.top.depth),
  )

  (w0, d0, w1, d1) = (ovals.bottom.width, ovals.bottom.depth, ovals.top.width, ovals.top.depth)
  (n, outer_w, outer_d) = (mix.total(), mix.of(w0, w1), mix.of(d0, d1))
  (x0, y0, x1, y1) = (w * d0 * w1 * d1, d * w0 * w1 * d1, w * d1 * w0 * d0, d * w1 * w0 * d0)
  radius = n * w0 * d0 * w1 * d1
  circle_scales(w * d0, d * w0, n * w0 * d0, w1 * d1)
  circle_scales(w * d1, d * w1, n * w1 * d1, w0 * d0)
  circle_is_convex(mix, x0, y0, x1, y1, radius)
  prove outer_w > 0 and outer_d > 0
  share_is_convex(mix, w, w0, w1, outer_d, d0 * d1, mix.of(x0, x1), n * radius)
  share_is_convex(mix, d, d0, d1, outer_w, w0 * w1, mix.of(y0, y1), n * radius)
  in_circle_if_nearer(
    w * outer_d,
    d * outer_w,
    outer_w * outer_d,
    mix.of(x0, x1),
    mix.of(y0, y1),
    n * radius,
  )
}

proof fn circle_scales(x: Int, y: Int, r: Int, scale: Int) {
  require scale > 0, square(x) + square(y) < square(r)

  claim square(x * scale) + square(y * scale) < square(r * scale)
}

// A size's share of the mean of a and b is at most the mean of its shares of each, which is
// `part / whole`. The two fractions are expanded by `left` and `right`.
proof fn share_is_convex(
  mix: Mix,
  size: Int,
  a: Int,
  b: Int,
  left: Int,
  right: Int,
  part: Int,
  whole: Int,
) {
  require mix.is_sound(), size > 0, a > 0, b > 0, left > 0, right > 0
  require part == size * mix.of(b, a) * right, whole == square(mix.total()) * a * b * right

  claim whole > 0 and is_share_at_most(size * left, mix.of(a, b) * left, part, whole)

  prove mix.of(a, b) > 0

  mul_nonnegative(mix.bottom * mix.top, square(a - b))
  mul_monotonic(square(mix.total()) * a * b, mix.of(a, b) * mix.of(b, a), size * left * right)
}

proof fn circle_is_convex(mix: Mix, x0: Int, y0: Int, x1: Int, y1: Int, r: Int) {
  require mix.is_sound(), square(x0) + square(y0) < square(r), square(x1) + square(y1) < square(r)

  claim square(mix.of(x0, x1)) + square(mix.of(y0, y1)) < square(mix.total() * r)

  mul_nonnegative(mix.bottom * mix.top, square(x0 - x1) + square(y0 - y1))
  mean = mix.of(square(x0) + square(y0), square(x1) + square(y1))
  mul_monotonic(mean + 1, mix.total() * square(r), mix.total())
}

proof fn inside_if_smaller(
  has_corner: Bool,
  w: Int,
  d: Int,
  outer_w: Int,
  outer_d: Int,
  most_w: Int,
  most_d: Int,
  least_w: Int,
  least_d: Int,
) {
  require least_w > 0, least_d > 0, is_inside(has_corner, most_w, most_d, least_w, least_d)
  require is_share_at_most(w, outer_w, most_w, least_w),
    is_share_at_most(d, outer_d, most_d, least_d)

  claim is_inside(has_corner, w, d, outer_w, outer_d)

  if has_corner {
    in_circle_if_nearer(
      w * outer_d,
      d * outer_w,
      outer_w * outer_d,
      most_w * least_d,
      most_d * least_w,
      least_w * least_d,
    )
  }
}

// If (a, b) is inside a circle of radius c, a point that's nearer in proportion is inside one of r.
proof fn in_circle_if_nearer(x: Int, y: Int, r: Int, a: Int, b: Int, c: Int) {
  require c > 0, is_share_at_most(x, r, a, c), is_share_at_most(y, r, b, c)
  require square(a) + square(b) < square(c)

  claim square(x) + square(y) < square(r)

  mul_monotonic(square(a) + square(b) + 1, square(c), square(r))
  prove (square(x) + square(y)) * square(c) < square(r) * square(c)
}
