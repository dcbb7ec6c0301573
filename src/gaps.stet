// The level distance from an outline to another that's around it, in hundredths of a millimeter.
//
// Two searches here are a little coarser for sharp corners than for rounded ones, on purpose. A
// saved bottle is measured again each time that it's read, and bottles with sharp corners have been
// reported with the coarser figures. A finer search could move a wall's last digit, and so change
// the verdict on a saved bottle that's right on a limit.
import ./pieces { Outline }
import ./slopes { Slope }

// A lean is a direction's squared cosine with the width, so 1 is sideways and 0 is frontways. The
// shapes are symmetric, so the leans between those stand for every direction.
pub type Direction = nearest | toward(lean: F64)

// The gap between two slopes, whatever their heights. For `nearest`, that's the least between any
// of their outlines. In another direction, it's between the outlines that reach least far. It's 0
// if the inner one reaches the outer one.
pub fn between_slopes(inner: Slope, outer: Slope, direction: Direction) -> F64 {
  gap = match direction {
    :nearest => nearest_ends(inner, outer)
    :toward(lean) => least_reach(outer, lean) - least_reach(inner, lean)
  }

  max(gap, 0.0)
}

// The directions between two leans.
pub data Sector { from: F64, to: F64 }

pub fn Sector.middle(self) -> F64 { (@from + @to) / 2.0 }

pub fn Sector.split_at(self, lean: F64) -> (Sector, Sector) {
  (Sector { from: @from, to: lean }, Sector { from: lean, to: @to })
}

// No gap in the sector is more than this. A reach is a concave function of the lean, so over each
// half of the sector, the inner one is above its chord and the outer one is below the other half's.
pub fn at_most(inner: Slope, outer: Slope, sector: Sector) -> F64 {
  middle = least_reach(outer, sector.middle())
  at_middle = middle - least_reach(inner, sector.middle())
  at_start = 2.0 * middle - least_reach(outer, sector.to) - least_reach(inner, sector.from)
  at_end = 2.0 * middle - least_reach(outer, sector.from) - least_reach(inner, sector.to)
  bound = max(max(at_start, at_end), at_middle)

  // Rounded corners can have an even gap, which that bound takes hundreds of sectors to rule out.
  // So they get a closer one. Sharp corners mustn't, since the bound decides which directions are
  // tried, and so could change a saved bottle's figures (see the top of this file).
  ends = [inner.bottom, inner.top, outer.bottom, outer.top]
  if ends.all(end => end.shape is :rectangle) and ends.any(end => end.corner_diameter > 0) {
    return max(min(bound, between_curves_at_most(inner, outer, sector)), 0.0)
  }

  max(bound, 0.0)
}

// A rectangular slope reaches least far at an end. So the gap is from one of the inner ends, and is
// no more than that end's gap to either outer one.
fn between_curves_at_most(inner: Slope, outer: Slope, sector: Sector) -> F64 {
  var most = -F64.infinity()
  for inside in [curve_of(inner.bottom), curve_of(inner.top)] {
    to_bottom = curve_of(outer.bottom).beyond(inside).furthest_in(sector)
    most = max(most, min(to_bottom, curve_of(outer.top).beyond(inside).furthest_in(sector)))
  }

  most
}

// Only the ends matter. A convex outline that's around both ends of a slope is around all of it,
// and a point that's inside both ends is inside all of it.
fn nearest_ends(inner: Slope, outer: Slope) -> F64 {
  var least = F64.infinity()
  for inside in [inner.bottom, inner.top] {
    for outside in [outer.bottom, outer.top] { least = min(least, nearest(inside, outside)) }
  }

  least
}

// An oval that widens one way as it narrows the other may reach least far partway up.
fn least_reach(slope: Slope, lean: F64) -> F64 {
  at_ends = min(reach(slope.bottom, lean), reach(slope.top, lean))
  ((a, b), (top_a, top_b)) = (radii(slope.bottom), radii(slope.top))
  (wider, deeper) = (top_a - a, top_b - b)
  if slope.bottom.shape is :rectangle or wider * deeper >= 0.0 { return at_ends }

  // The square of its reach is a parabola, which is lowest here.
  up = -(a * wider * lean + b * deeper * (1.0 - lean))
    / (wider * wider * lean + deeper * deeper * (1.0 - lean))
  if 0.0 < up < 1.0 { oval_reach(a + wider * up, b + deeper * up, lean) } else { at_ends }
}

fn radii(outline: Outline) -> (F64, F64) { (F64(outline.width) / 2.0, F64(outline.depth) / 2.0) }

// A rectangle's corner, as the center and the radius of its curve.
data Curve { x: F64, y: F64, radius: F64 }

fn curve_of(rectangle: Outline) -> Curve {
  ((a, b), radius) = (radii(rectangle), F64(rectangle.corner_diameter) / 2.0)
  Curve { x: a - radius, y: b - radius, radius }
}

// Its reach is the gap between the two, though any of its numbers may be negative.
fn Curve.beyond(self, inner: Curve) -> Curve {
  Curve { x: @x - inner.x, y: @y - inner.y, radius: @radius - inner.radius }
}

fn Curve.reach(self, lean: F64) -> F64 { @x * lean.sqrt() + @y * (1.0 - lean).sqrt() + @radius }

// In any direction. That's toward the center, if it's off both axes, or else along one of them.
fn Curve.furthest(self) -> F64 {
  @radius + if @x > 0.0 and @y > 0.0 { @x.hypot(@y) } else { max(@x, @y) }
}

fn Curve.furthest_in(self, sector: Sector) -> F64 {
  to_center = @x * @x / (@x * @x + @y * @y)
  if @x > 0.0 and @y > 0.0 and sector.from < to_center < sector.to { return @furthest() }
  max(@reach(sector.from), @reach(sector.to))
}

// How far an outline reaches in the direction whose squared cosine with its width is `lean`.
fn reach(outline: Outline, lean: F64) -> F64 {
  (a, b) = radii(outline)
  match outline.shape {
    :rectangle => curve_of(outline).reach(lean)
    :oval => oval_reach(a, b, lean)
  }
}

fn oval_reach(a: F64, b: F64, lean: F64) -> F64 { (a * a * lean + b * b * (1.0 - lean)).sqrt() }

fn gap_toward(inner: Outline, outer: Outline, lean: F64) -> F64 {
  reach(outer, lean) - reach(inner, lean)
}

// The greatest gap in any direction. Neither outline has to be around the other.
pub fn widest(inner: Outline, outer: Outline) -> F64 {
  on_axes = max(max(gap_toward(inner, outer, 0.0), gap_toward(inner, outer, 1.0)), 0.0)
  match (inner.shape, outer.shape) {
    (:rectangle, :oval) => on_axes
    (:oval, :oval) => max(on_axes, gap_toward(inner, outer, turning_lean(inner, outer)))
    (:oval, :rectangle) => max(on_axes, -curve_to_oval(curve_of(outer), inner))
    (:rectangle, :rectangle) => max(on_axes, curve_of(outer).beyond(curve_of(inner)).furthest())
  }
}

// Both outlines are convex, so this is the least gap in any direction. It's negative if they cross.
pub fn nearest(inner: Outline, outer: Outline) -> F64 {
  on_axes = min(gap_toward(inner, outer, 0.0), gap_toward(inner, outer, 1.0))
  match (inner.shape, outer.shape) {
    (:oval, :rectangle) => on_axes
    (:oval, :oval) => min(on_axes, gap_toward(inner, outer, turning_lean(inner, outer)))
    (:rectangle, :oval) => curve_to_oval(curve_of(inner), outer)
    (:rectangle, :rectangle) => -curve_of(inner).beyond(curve_of(outer)).furthest()
  }
}

// The gap between two ovals stops growing or shrinking in at most one direction between their axes.
// Returns that lean, or an axis's if there's none.
fn turning_lean(inner: Outline, outer: Outline) -> F64 {
  ((a, b), (outer_a, outer_b)) = (radii(inner), radii(outer))
  (p, q) = (a * a - b * b, outer_a * outer_a - outer_b * outer_b)
  if p == 0.0 or q == 0.0 or p == q { return 0.0 }
  lean = ((p * outer_b).powi(2) - (q * b).powi(2)) / (p * q * (q - p))
  if 0.0 < lean < 1.0 { lean } else { 0.0 }
}

// It's negative if the curve comes outside the oval.
fn curve_to_oval(curve: Curve, oval: Outline) -> F64 {
  (a, b) = radii(oval)

  // Stopping early can add 0.00002 mm near the axis, which is where a nearly round square's curve
  // is centered, so a rounded corner's search runs to the end. A sharp corner is that near only if
  // its rectangle is as thin as a hair. It stops early, so that a saved bottle's figures don't
  // change (see the top of this file).
  precision = if curve.radius > 0.0 { 0.0 } else { 1e-12 }
  point_to_oval(curve.x, curve.y, a, b, precision) - curve.radius
}

// The oval's nearest point to (x, y) is (a²x / (a² - t), b²y / (b² - t)), for the t that puts it on
// the oval. The distance is negative if (x, y) is outside.
fn point_to_oval(x: F64, y: F64, a: F64, b: F64, precision: F64) -> F64 {
  // A fully round end is centered on an axis. Deep inside the long one, t is the short radius
  // squared.
  if x == 0.0 and y == 0.0 { return min(a, b) }
  if x == 0.0 and a * a <= b * (b - y) { return a * (1.0 - y * y / (b * b - a * a)).sqrt() }
  if y == 0.0 and b * b <= a * (a - x) { return b * (1.0 - x * x / (a * a - b * b)).sqrt() }

  // This t is too large, and `excess` is convex, so Newton's method falls steadily to the answer.
  var t = min(a * (a - x), b * (b - y))
  loop {
    (u, v) = (a * x / (a * a - t), b * y / (b * b - t))
    excess = u * u + v * v - 1.0
    step = excess / (2.0 * (u * u / (a * a - t) + v * v / (b * b - t)))
    if step <= t.abs() * precision or t - step == t { return t * (u / a).hypot(v / b) }
    t -= step
  }
}
