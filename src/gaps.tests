import math { pi }
import ./pieces
import ./samples { extent, Step }
import ./stacks { Shape }

fn oval(width: pieces.Extent, depth: pieces.Extent) -> Outline {
  Outline { shape: :oval, width, depth }
}

fn rectangle(width: pieces.Extent, depth: pieces.Extent) -> Outline {
  Outline { shape: :rectangle, width, depth }
}

fn soft_rectangle(width: pieces.Extent, depth: pieces.Extent, radius: pieces.Radius) -> Outline {
  Outline { shape: :rectangle, width, depth, corner_diameter: 2 * radius }
}

// The gap between two upright slopes.
fn between(inner: Outline, outer: Outline, direction: Direction) -> F64 {
  between_slopes(
    Slope { bottom: inner, top: inner },
    Slope { bottom: outer, top: outer },
    direction,
  )
}

fn is_near(a: F64, b: F64) -> Bool { (a - b).abs() < 1e-6 }

test "gaps that can be worked by hand" {
  expect is_near(between(oval(600, 600), oval(1000, 1000), :nearest), 200.0)
  expect is_near(between(rectangle(600, 800), oval(1200, 1200), :nearest), 100.0)
  expect between(rectangle(900, 900), oval(1000, 1000), :nearest) == 0.0

  (inner, outer) = (rectangle(600, 800), rectangle(1200, 1000))
  expect between(inner, outer, :nearest) == 100.0 and between(inner, outer, :toward(0.0)) == 100.0
  expect between(inner, outer, :toward(1.0)) == 300.0
  expect is_near(between(inner, outer, :toward(0.5)), 400.0 / 2.0.sqrt())
}

test "so can gaps at rounded corners" {
  expect is_near(nearest(rectangle(1600, 1600), soft_rectangle(2000, 2200, 600)), 100.0)
  expect is_near(widest(soft_rectangle(4000, 2400, 500), soft_rectangle(4600, 3000, 800)), 300.0)
  expect is_near(
    widest(soft_rectangle(1000, 1000, 500), rectangle(1000, 1000)),
    500.0 * 2.0.sqrt() - 500.0,
  )
  expect is_near(nearest(soft_rectangle(1000, 1000, 500), oval(1600, 1600)), 300.0)
  expect is_near(widest(oval(1000, 1000), soft_rectangle(1600, 1600, 800)), 300.0)

  // The center of the end is 240 from the axis, and 240 from the oval at (375, 198.4).
  expect is_near(nearest(soft_rectangle(680, 200, 100), oval(1000, 600)), 140.0)
  expect is_near(nearest(soft_rectangle(200, 680, 100), oval(600, 1000)), 140.0)
}

// The oval's flat side curves in by 0.0000027 on the way to a center that's 0.5 off the axis.
test "a nearly round square's gap to an oval isn't overstated" {
  expect is_near(nearest(soft_rectangle(1001, 1001, 500), oval(2374, 14_894)), 686.5 - 2.7e-6)
  expect (nearest(rectangle(1, 1), oval(2374, 14_894)) - 1186.5).abs() < 1e-5
}

test "two flat ovals are nearer between their axes than on them" {
  expect between(oval(5400, 1400), oval(6000, 2000), :nearest) < 280.0
}

// A quarter of an outline, as points.
fn points(outline: Outline) -> List<(F64, F64)> {
  (a, b) = (F64(outline.width) / 2.0, F64(outline.depth) / 2.0)
  List.filled_by(201, i => {
    part = F64(i) / 200.0
    match outline.shape {
      :oval => (a * (part * pi / 2.0).cos(), b * (part * pi / 2.0).sin())
      :rectangle => (a * min(2.0 - 2.0 * part, 1.0), b * min(2.0 * part, 1.0))
    }
  })
}

type Size100 = Int where 1 <= it <= 100

test "the nearest gap is the least distance between points on the two outlines" (
  shapes: (Shape, Shape),
  sizes: [Size100; 4],
) {
  inner = Outline { shape: shapes.0, width: sizes[0] * 10, depth: sizes[1] * 10 }
  outer = Outline {
    shape: shapes.1,
    width: inner.width + sizes[2] * 10,
    depth: inner.depth + sizes[3] * 10,
  }

  gap = between(inner, outer, :nearest)
  corner = (F64(inner.width) / F64(outer.width)).hypot(F64(inner.depth) / F64(outer.depth))
  if shapes == (:rectangle, :oval) and corner > 1.0 {
    expect gap < 1e-6
    return
  }

  var least = F64.infinity()
  around = points(outer)
  for (x, y) in points(inner) {
    for (outer_x, outer_y) in around { least = min(least, (x - outer_x).hypot(y - outer_y)) }
  }

  // The points are under 10 apart, so the nearest pair may be a little out of line.
  expect gap - 1e-6 <= least <= gap.hypot(10.0) + 0.1
}

test "any two outlines have a gap, of at most the outer one's radius" (
  inner: Outline,
  outer: Outline,
) {
  expect 0.0 <= between(inner, outer, :nearest) <= F64(min(outer.width, outer.depth)) / 2.0
}

fn eased(part: F64) -> F64 { (part * pi / 2.0).sin().powi(2) }

// Leans from 0 to 1. They crowd toward the axes, where a very flat oval's reach turns sharply.
fn leans(count: Int) -> List<F64> {
  List.filled_by(count + 1, i => eased(eased(F64(i) / F64(count))))
}

test "the widest gap is the greatest in any direction" (inner: Outline, outer: Outline) {
  var greatest = 0.0
  for lean in leans(4000) {
    greatest = max(greatest, between(inner, outer, :toward(lean)))
  }

  expect greatest - 1e-6 <= widest(inner, outer) <= greatest + 0.05
}

// In fifteenths of the most, so that fully round ends are often tried.
fn softened(outline: Outline, fifteenths: Step) -> Outline {
  if outline.shape is :oval { return outline }
  Outline { ..outline, corner_diameter: min(outline.width, outline.depth) * fifteenths / 15 }
}

test "the nearest and the widest gap are the least and the greatest at any corners" (
  outlines: [Outline; 2],
  roundness: [Step; 2],
) {
  (inner, outer) = (softened(outlines[0], roundness[0]), softened(outlines[1], roundness[1]))
  var least = F64.infinity(), greatest = 0.0
  for lean in leans(4000) {
    (u, v) = (lean.sqrt(), (1.0 - lean).sqrt())
    gap = extent(outer, u, v) - extent(inner, u, v)
    (least, greatest) = (min(least, gap), max(greatest, gap))
  }

  expect greatest - 1e-6 <= widest(inner, outer) <= greatest + 0.05

  // `curve_to_oval` says why a sharp corner in an oval is a little less exact.
  is_sharp_in_oval =
    (inner.shape, outer.shape) == (:rectangle, :oval) and inner.corner_diameter == 0
  most = max(least, 0.0) + if is_sharp_in_oval { 0.002 } else { 1e-6 }
  expect max(least, 0.0) - 0.05 <= between(inner, outer, :nearest) <= most
}

fn reshaped(outline: Outline, shape: Shape) -> Outline {
  if shape is :oval { oval(outline.width, outline.depth) } else { Outline { ..outline, shape } }
}

test "no gap in a sector is more than its bound" (
  inner: Slope,
  outer: Slope,
  ends: (Size100, Size100),
) {
  sloping = [inner, outer].map(it => Slope { ..it, top: reshaped(it.top, it.bottom.shape) })
  (from, to) = (F64(min(ends.0, ends.1) - 1) / 100.0, F64(max(ends.0, ends.1)) / 100.0)
  bound = at_most(sloping[0], sloping[1], Sector { from, to })
  for part in leans(50) {
    lean = min(from + (to - from) * part, to)
    expect between_slopes(sloping[0], sloping[1], :toward(lean)) <= bound + 1e-6
  }
}
