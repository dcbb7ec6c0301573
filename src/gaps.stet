// The level distance from an outline to another that's around it, in hundredths of a millimeter.
import ./stacks { Outline, Slope }

// A lean is a direction's squared cosine with the width, so 1 is sideways and 0 is frontways. The
// shapes are symmetric, so the leans between those stand for every direction.
pub type Direction = nearest | toward(lean: F64)

// The gap between two slopes, whatever their heights. For `nearest`, that's the least between any
// of their outlines. In another direction, it's between the outlines that reach least far. It's 0
// if the inner one reaches the outer one.
pub fn between_slopes(inner: Slope, outer: Slope, direction: Direction) -> F64 {
  gap = match direction {
    :nearest => nearest_ends(inner, outer)
    :toward(lean) => least_reach(outer, lean) - least_reach(inner, lean)
  }

  max(gap, 0.0)
}

// The directions between two leans.
pub data Sector { from: F64, to: F64 }

pub fn Sector.middle(self) -> F64 { (@from + @to) / 2.0 }

pub fn Sector.split_at(self, lean: F64) -> (Sector, Sector) {
  (Sector { from: @from, to: lean }, Sector { from: lean, to: @to })
}

// No gap in the sector is more than this. A reach is a concave function of the lean, so over each
// half of the sector, the inner one is above its chord and the outer one is below the other half's.
pub fn at_most(inner: Slope, outer: Slope, sector: Sector) -> F64 {
  middle = least_reach(outer, sector.middle())
  at_middle = middle - least_reach(inner, sector.middle())
  at_start = 2.0 * middle - least_reach(outer, sector.to) - least_reach(inner, sector.from)
  at_end = 2.0 * middle - least_reach(outer, sector.from) - least_reach(inner, sector.to)
  max(max(at_start, at_end), max(at_middle, 0.0))
}

// Only the ends matter. A convex outline that's around both ends of a slope is around all of it,
// and a point that's inside both ends is inside all of it.
fn nearest_ends(inner: Slope, outer: Slope) -> F64 {
  var least = F64.infinity()
  for inside in [inner.bottom, inner.top] {
    for outside in [outer.bottom, outer.top] { least = min(least, nearest(inside, outside)) }
  }

  least
}

// An oval that widens one way as it narrows the other may reach least far partway up.
fn least_reach(slope: Slope, lean: F64) -> F64 {
  at_ends = min(reach(slope.bottom, lean), reach(slope.top, lean))
  ((a, b), (top_a, top_b)) = (radii(slope.bottom), radii(slope.top))
  (wider, deeper) = (top_a - a, top_b - b)
  if slope.bottom.shape is :rectangle or wider * deeper >= 0.0 { return at_ends }

  // The square of its reach is a parabola, which is lowest here.
  up = -(a * wider * lean + b * deeper * (1.0 - lean))
    / (wider * wider * lean + deeper * deeper * (1.0 - lean))
  if 0.0 < up < 1.0 { oval_reach(a + wider * up, b + deeper * up, lean) } else { at_ends }
}

fn radii(outline: Outline) -> (F64, F64) { (F64(outline.width) / 2.0, F64(outline.depth) / 2.0) }

// How far an outline reaches in the direction whose squared cosine with its width is `lean`.
fn reach(outline: Outline, lean: F64) -> F64 {
  (a, b) = radii(outline)
  match outline.shape {
    :rectangle => a * lean.sqrt() + b * (1.0 - lean).sqrt()
    :oval => oval_reach(a, b, lean)
  }
}

fn oval_reach(a: F64, b: F64, lean: F64) -> F64 { (a * a * lean + b * b * (1.0 - lean)).sqrt() }

fn gap_toward(inner: Outline, outer: Outline, lean: F64) -> F64 {
  reach(outer, lean) - reach(inner, lean)
}

// The greatest gap in any direction. Neither outline has to be around the other.
pub fn widest(inner: Outline, outer: Outline) -> F64 {
  (frontways, sideways) =
    (max(gap_toward(inner, outer, 0.0), 0.0), max(gap_toward(inner, outer, 1.0), 0.0))
  on_axes = max(frontways, sideways)
  match (inner.shape, outer.shape) {
    (:rectangle, :oval) => on_axes
    (:oval, :oval) => max(on_axes, gap_toward(inner, outer, turning_lean(inner, outer)))
    (:oval, :rectangle) => max(on_axes, -corner_to_oval(outer, inner))
    (:rectangle, :rectangle) => frontways.hypot(sideways)
  }
}

// Both outlines are convex, so this is the least gap in any direction. It's negative if they cross.
pub fn nearest(inner: Outline, outer: Outline) -> F64 {
  on_axes = min(gap_toward(inner, outer, 0.0), gap_toward(inner, outer, 1.0))
  match (inner.shape, outer.shape) {
    (_, :rectangle) => on_axes
    (:oval, :oval) => min(on_axes, gap_toward(inner, outer, turning_lean(inner, outer)))
    (:rectangle, :oval) => corner_to_oval(inner, outer)
  }
}

// The gap between two ovals stops growing or shrinking in at most one direction between their axes.
// Returns that lean, or an axis's if there's none.
fn turning_lean(inner: Outline, outer: Outline) -> F64 {
  ((a, b), (outer_a, outer_b)) = (radii(inner), radii(outer))
  (p, q) = (a * a - b * b, outer_a * outer_a - outer_b * outer_b)
  if p == 0.0 or q == 0.0 or p == q { return 0.0 }
  lean = ((p * outer_b).powi(2) - (q * b).powi(2)) / (p * q * (q - p))
  if 0.0 < lean < 1.0 { lean } else { 0.0 }
}

// The oval's nearest point to the corner (x, y) is (a²x / (a² - t), b²y / (b² - t)), for the t that
// puts it on the oval. The distance is negative if the corner is outside.
fn corner_to_oval(rectangle: Outline, oval: Outline) -> F64 {
  ((x, y), (a, b)) = (radii(rectangle), radii(oval))

  // This t is too large, and `excess` is convex, so Newton's method falls steadily to the answer.
  var t = min(a * (a - x), b * (b - y))
  loop {
    (u, v) = (a * x / (a * a - t), b * y / (b * b - t))
    excess = u * u + v * v - 1.0
    step = excess / (2.0 * (u * u / (a * a - t) + v * v / (b * b - t)))
    if step <= t.abs() * 1e-12 or t - step == t { return t * (u / a).hypot(v / b) }
    t -= step
  }
}
