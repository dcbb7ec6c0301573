// Why an outline that `fits` has each of its points inside the other.
part of crossings

spec fn is_narrower(inner: Outline, outer: Outline) -> Bool {
  inner.width < outer.width and inner.depth < outer.depth
}

spec fn is_split_by(inner: Outline, oval: Outline, t: Int) -> Bool {
  r = inner.corner_diameter
  is_split(inner.width - r, inner.depth - r, r, square(oval.width) - t, square(oval.depth) - t, t)
}

// Whether x² / across + y² / along + r² / t < 1.
spec fn is_split(x: Int, y: Int, r: Int, across: Int, along: Int, t: Int) -> Bool {
  t > 0
    and across > 0
    and along > 0
    and (x * x * along + y * y * across) * t + r * r * across * along < across * along * t
}

spec fn is_taken_to_fit(inner: Outline, outer: Outline) -> Bool {
  is_narrower(inner, outer) and match (inner.shape, outer.shape) {
    (:oval, _) => true
    (:rectangle, :rectangle) => clears(
      outer.width - inner.width,
      outer.depth - inner.depth,
      outer.corner_diameter - inner.corner_diameter,
    )
    (:rectangle, :oval) => cut_of(outer).surrounds(inner.width, inner.depth)
      or any t: Int { is_split_by(inner, outer, t) }
  }
}

proof fn fit_is_sound(inner: Outline, outer: Outline) {
  claim if is_taken_to_fit(inner, outer) { is_inside(cut_of(inner), cut_of(outer)) }

  if is_taken_to_fit(inner, outer) {
    prove every spot: Spot {
      if spot.is_in_circle() { is_spot_inside(cut_of(inner), cut_of(outer), spot) }
    } by {
      spot_fits(inner, outer, spot)
    }
  }
}

proof fn spot_fits(inner: Outline, outer: Outline, spot: Spot) {
  require is_taken_to_fit(inner, outer), spot.is_in_circle()

  claim is_spot_inside(cut_of(inner), cut_of(outer), spot)

  (inside, outside) = (cut_of(inner), cut_of(outer))
  match (inner.shape, outer.shape) {
    (:oval, :oval) => oval_in_oval(inside, outside, spot)
    (:oval, :rectangle) => oval_in_rectangle(inside, outside, spot)
    (:rectangle, :rectangle) => rectangle_in_rectangle(inside, outside, spot)
    (:rectangle, :oval) => if outside.surrounds(inside.width, inside.depth) {
      box_in_oval(inside, outside, spot)
    } else {
      prove every t: Int {
        if is_split_by(inner, outer, t) { is_spot_inside(inside, outside, spot) }
      } by {
        curve_in_oval(inside, outside, spot, t)
      }
    }
  }
}

spec fn Cut.is_sound(self) -> Bool {
  @width > 0 and @depth > 0 and 0 <= @corner <= min(@width, @depth)
}

proof fn oval_in_oval(inner: Cut, outer: Cut, spot: Spot) {
  require inner.shape is :oval, outer.shape is :oval, spot.is_in_circle()
  require 0 < inner.width < outer.width, 0 < inner.depth < outer.depth

  claim is_spot_inside(inner, outer, spot)

  (across, along) = (inner.width * outer.depth, inner.depth * outer.width)
  squeezed_circle(across, along, outer.width * outer.depth, spot)
  in_scaled_oval(outer, inner.x_of(spot), inner.y_of(spot), spot.radius)
}

proof fn squeezed_circle(across: Int, along: Int, whole: Int, spot: Spot) {
  require 0 <= across < whole, 0 <= along < whole, spot.is_in_circle()

  claim square(across * spot.x) + square(along * spot.y) < square(whole * spot.radius)

  most = square(max(across, along))
  prove square(across) <= most and square(along) <= most and most < square(whole)

  // Squeezing both ways by the larger factor leaves a smaller circle.
  mul_monotonic(square(across), most, square(spot.x))
  mul_monotonic(square(along), most, square(spot.y))
  mul_monotonic(square(spot.x) + square(spot.y), square(spot.radius), most)
}

proof fn in_scaled_oval(oval: Cut, x: Int, y: Int, n: Int) {
  require oval.shape is :oval, n > 0
  require square(x * oval.depth) + square(y * oval.width) < square(n * oval.width * oval.depth)

  claim oval.times(n).surrounds(x, y)

  circle_scales(x * oval.depth, y * oval.width, n * oval.width * oval.depth, n)
}

proof fn box_in_oval(inner: Cut, outer: Cut, spot: Spot) {
  require inner.shape is :rectangle, inner.is_sound(), outer.is_sound(), spot.is_in_circle()
  require outer.surrounds(inner.width, inner.depth)

  claim is_spot_inside(inner, outer, spot)

  (n, scaled) = (spot.radius, outer.times(spot.radius))
  surrounds_scales(outer, inner.width, inner.depth, n)
  spot_is_bounded(inner, spot)
  surrounds_nearer(scaled, inner.width * n, inner.depth * n, inner.x_of(spot), inner.y_of(spot))
}

proof fn spot_is_bounded(cut: Cut, spot: Spot) {
  require cut.is_sound(), spot.is_in_circle()

  claim 0 <= cut.x_of(spot) <= cut.width * spot.radius
  claim 0 <= cut.y_of(spot) <= cut.depth * spot.radius
}

proof fn curve_in_oval(inner: Cut, outer: Cut, spot: Spot, t: Int) {
  spec (r, across, along) = (inner.corner, square(outer.width) - t, square(outer.depth) - t)

  require inner.shape is :rectangle, outer.shape is :oval, spot.is_in_circle()
  require is_split(inner.width - r, inner.depth - r, r, across, along, t)

  claim is_spot_inside(inner, outer, spot)

  (x, y, n) = (inner.width - r, inner.depth - r, spot.radius)
  square_splits(x * n, r * spot.x, across, t)
  square_splits(y * n, r * spot.y, along, t)
  split_scales(x, y, r, across, along, t, spot)
  shares_add_up(
    square(inner.x_of(spot)),
    square(inner.y_of(spot)),
    square(x * n) * t + square(r * spot.x) * across,
    square(y * n) * t + square(r * spot.y) * along,
    across,
    along,
    t,
    square(n),
  )
  in_scaled_oval(outer, inner.x_of(spot), inner.y_of(spot), n)
}

// (a + b)² / (s + t) is at most a² / s + b² / t.
proof fn square_splits(a: Int, b: Int, s: Int, t: Int) {
  claim square(a + b) * s * t <= (square(a) * t + square(b) * s) * (s + t)

  prove square(a * t - b * s) >= 0
}

proof fn split_scales(x: Int, y: Int, r: Int, across: Int, along: Int, t: Int, spot: Spot) {
  require is_split(x, y, r, across, along, t), spot.is_in_circle()

  claim (square(x * spot.radius) * t + square(r * spot.x) * across) * along
      + (square(y * spot.radius) * t + square(r * spot.y) * along) * across
    < square(spot.radius) * across * along * t

  curve = r * r * across * along
  mul_monotonic(square(spot.x) + square(spot.y), square(spot.radius), curve)
}

// If a / (across + t) and b / (along + t) are each at most a share, and the shares come to less
// than `whole`, so do they.
proof fn shares_add_up(
  a: Int,
  b: Int,
  a_share: Int,
  b_share: Int,
  across: Int,
  along: Int,
  t: Int,
  whole: Int,
) {
  require across > 0, along > 0, t > 0
  require a * across * t <= a_share * (across + t), b * along * t <= b_share * (along + t)
  require a_share * along + b_share * across < whole * across * along * t

  claim a * (along + t) + b * (across + t) < whole * (across + t) * (along + t)

  mul_monotonic(a * across * t, a_share * (across + t), along * (along + t))
  mul_monotonic(b * along * t, b_share * (along + t), across * (across + t))
  cancel(a * (along + t) + b * (across + t), whole * (across + t) * (along + t), across * along * t)
}

proof fn cancel(a: Int, b: Int, factor: Int) {
  require factor > 0, a * factor < b * factor

  claim a < b
}

// Whether a point that's this far in from a rectangle's two sides is inside its corner's curve.
spec fn clears(a: Int, b: Int, corner: Int) -> Bool {
  a > 0
    and b > 0
    and (a >= corner or b >= corner or square(corner - a) + square(corner - b) < square(corner))
}

// The same, or on the curve.
spec fn meets(a: Int, b: Int, corner: Int) -> Bool {
  a >= 0
    and b >= 0
    and (a >= corner or b >= corner or square(corner - a) + square(corner - b) <= square(corner))
}

// A point clears any corner up to a + b + √(2ab).
proof fn largest_corner(a: Int, b: Int, corner: Int) {
  require a >= 0, b >= 0

  spec excess = square(max(corner - a - b, 0))
  claim clears(a, b, corner) == (excess < 2 * a * b)
  claim meets(a, b, corner) == (excess <= 2 * a * b)
}

// Everything about rectangles comes down to this.
proof fn clearances_add(a: Int, b: Int, corner: Int, more_a: Int, more_b: Int, more_corner: Int) {
  require clears(a, b, corner), meets(more_a, more_b, more_corner)

  claim clears(a + more_a, b + more_b, corner + more_corner)

  // The largest corner of the sum is at least the sum of the two largest corners.
  largest_corner(a, b, corner)
  largest_corner(more_a, more_b, more_corner)
  largest_corner(a + more_a, b + more_b, corner + more_corner)
  (excess, more) = (max(corner - a - b, 0), max(more_corner - more_a - more_b, 0))
  roots_add(a, b, excess, more_a, more_b, more)
  squares_grow(max(corner + more_corner - a - more_a - b - more_b, 0), excess + more)
}

proof fn roots_add(a: Int, b: Int, e: Int, c: Int, d: Int, f: Int) {
  require a >= 0, b >= 0, c >= 0, d >= 0, e >= 0, f >= 0
  require square(e) < 2 * a * b, square(f) <= 2 * c * d

  claim square(e + f) < 2 * (a + c) * (b + d)

  mul_monotonic(square(e), 2 * a * b, square(f))
  prove square(a * d - b * c) >= 0
  squares_grow(e * f, a * d + b * c)
}

proof fn squares_grow(a: Int, b: Int) {
  require a >= 0, b >= 0

  claim (a <= b) == (square(a) <= square(b))
}

proof fn clearance_scales(a: Int, b: Int, corner: Int, scale: Int) {
  require scale > 0

  claim clears(a * scale, b * scale, corner * scale) == clears(a, b, corner)

  circle_scales(corner - a, corner - b, corner, scale)
}

proof fn spot_meets(spot: Spot, corner: Int) {
  require spot.is_in_circle(), corner >= 0

  claim meets(
    corner * (spot.radius - spot.x),
    corner * (spot.radius - spot.y),
    corner * spot.radius,
  )

  mul_monotonic(square(spot.x) + square(spot.y), square(spot.radius), square(corner))
}

proof fn rectangle_in_rectangle(inner: Cut, outer: Cut, spot: Spot) {
  spec (a, b, curve) =
    (outer.width - inner.width, outer.depth - inner.depth, outer.corner - inner.corner)

  require inner.shape is :rectangle, outer.shape is :rectangle, spot.is_in_circle()
  require inner.corner >= 0, clears(a, b, curve)

  claim is_spot_inside(inner, outer, spot)

  (n, corner) = (spot.radius, inner.corner)
  clearance_scales(a, b, curve, n)
  spot_meets(spot, corner)
  clearances_add(a * n, b * n, curve * n, corner * (n - spot.x), corner * (n - spot.y), corner * n)
}

proof fn oval_in_rectangle(inner: Cut, outer: Cut, spot: Spot) {
  require inner.shape is :oval, outer.shape is :rectangle, spot.is_in_circle(), outer.is_sound()
  require 0 < inner.width < outer.width, 0 < inner.depth < outer.depth

  claim is_spot_inside(inner, outer, spot)

  (n, corner) = (spot.radius, outer.corner)
  (a, b) = (corner * (n - spot.x), corner * (n - spot.y))
  (in_x, in_y) = (outer.width * n - inner.x_of(spot), outer.depth * n - inner.y_of(spot))
  spot_meets(spot, corner)
  if spot.x > 0 and spot.y > 0 { clearances_add(in_x - a, in_y - b, 0, a, b, corner * n) }
}

proof fn surrounds_scales(cut: Cut, x: Int, y: Int, scale: Int) {
  require scale > 0

  claim cut.times(scale).surrounds(x * scale, y * scale) == cut.surrounds(x, y)

  if cut.shape is :oval {
    circle_scales(x * cut.depth, y * cut.width, cut.width * cut.depth, scale * scale)
  } else {
    clearance_scales(cut.width - x, cut.depth - y, cut.corner, scale)
  }
}

proof fn circle_scales(x: Int, y: Int, r: Int, scale: Int) {
  require scale > 0

  claim (square(x * scale) + square(y * scale) < square(r * scale))
    == (square(x) + square(y) < square(r))
}

proof fn surrounds_nearer(cut: Cut, x: Int, y: Int, nearer_x: Int, nearer_y: Int) {
  require cut.surrounds(x, y), 0 <= nearer_x <= x, 0 <= nearer_y <= y, cut.width > 0, cut.depth > 0

  claim cut.surrounds(nearer_x, nearer_y)
}
