// Why a span is clear if its widest inner outline fits in its narrowest outer one.
part of crossings

spec fn is_at_most(piece: Piece, side: Side, span: Span, bound: Int) -> Bool {
  max(size_at(piece, side, span.from * nm_per_level), size_at(piece, side, span.to * nm_per_level))
    <= bound * (piece.to - piece.from) * nm_per_level
}

spec fn is_at_least(piece: Piece, side: Side, span: Span, bound: Int) -> Bool {
  min(size_at(piece, side, span.from * nm_per_level), size_at(piece, side, span.to * nm_per_level))
    >= bound * (piece.to - piece.from) * nm_per_level
}

proof fn clear_if_bounds_fit(
  inner: Piece,
  outer: Piece,
  span: Span,
  widest: Outline,
  narrowest: Outline,
  nm: Int,
) {
  require inner.covers(span), span.from * nm_per_level <= nm <= span.to * nm_per_level
  require is_at_most(inner, inner.width, span, widest.width)
  require is_at_most(inner, inner.depth, span, widest.depth)
  require is_at_least(outer, outer.width, span, narrowest.width)
  require is_at_least(outer, outer.depth, span, narrowest.depth)
  require is_inside(
    inner.shape is :rectangle and outer.shape is :oval,
    widest.width,
    widest.depth,
    narrowest.width,
    narrowest.depth,
  )

  claim is_inside_at(inner, outer, nm)

  in_proportion(inner, inner.width, outer, outer.width, span, widest.width, narrowest.width, nm)
  in_proportion(inner, inner.depth, outer, outer.depth, span, widest.depth, narrowest.depth, nm)
  inside_if_smaller(
    inner.shape is :rectangle and outer.shape is :oval,
    size_at(inner, inner.width, nm) * (outer.to - outer.from),
    size_at(inner, inner.depth, nm) * (outer.to - outer.from),
    size_at(outer, outer.width, nm) * (inner.to - inner.from),
    size_at(outer, outer.depth, nm) * (inner.to - inner.from),
    widest,
    narrowest,
  )
}

// The inner size is no larger a share of the outer one than the bounds say.
proof fn in_proportion(
  inner: Piece,
  inner_side: Side,
  outer: Piece,
  outer_side: Side,
  span: Span,
  most: Extent,
  least: Extent,
  nm: Int,
) {
  require inner.covers(span), span.from * nm_per_level <= nm <= span.to * nm_per_level
  require is_at_most(inner, inner_side, span, most), is_at_least(outer, outer_side, span, least)

  claim is_share_at_most(
    size_at(inner, inner_side, nm) * (outer.to - outer.from),
    size_at(outer, outer_side, nm) * (inner.to - inner.from),
    most,
    least,
  )

  share_of_bounds(
    size_at(inner, inner_side, nm),
    size_at(outer, outer_side, nm),
    inner.to - inner.from,
    outer.to - outer.from,
    most,
    least,
  )
}

proof fn share_of_bounds(a: Int, b: Int, a_height: Int, b_height: Int, most: Int, least: Int) {
  require a_height > 0, b_height > 0, most > 0, least > 0
  require 0 <= a <= most * a_height * nm_per_level, b >= least * b_height * nm_per_level

  claim is_share_at_most(a * b_height, b * a_height, most, least)
}

spec fn is_share_at_most(part: Int, whole: Int, numerator: Int, denominator: Int) -> Bool {
  part >= 0 and whole > 0 and part * denominator <= numerator * whole
}

proof fn inside_if_smaller(
  has_corner: Bool,
  w: Int,
  d: Int,
  outer_w: Int,
  outer_d: Int,
  widest: Outline,
  narrowest: Outline,
) {
  require is_share_at_most(w, outer_w, widest.width, narrowest.width)
  require is_share_at_most(d, outer_d, widest.depth, narrowest.depth)
  require is_inside(has_corner, widest.width, widest.depth, narrowest.width, narrowest.depth)

  claim is_inside(has_corner, w, d, outer_w, outer_d)

  if has_corner {
    in_circle_if_nearer(
      w * outer_d,
      d * outer_w,
      outer_w * outer_d,
      widest.width * narrowest.depth,
      widest.depth * narrowest.width,
      narrowest.width * narrowest.depth,
    )
  }
}

// If (a, b) is inside a circle of radius c, a point that's nearer in proportion is inside one of r.
proof fn in_circle_if_nearer(x: Int, y: Int, r: Int, a: Int, b: Int, c: Int) {
  require c > 0, is_share_at_most(x, r, a, c), is_share_at_most(y, r, b, c)
  require square(a) + square(b) < square(c)

  claim square(x) + square(y) < square(r)

  mul_monotonic(square(a) + square(b) + 1, square(c), square(r))
  prove (square(x) + square(y)) * square(c) < square(r) * square(c)
}
