import math { pi }
import ./pieces { Outline }
import ./samples {
  block, Corners, cylinder, Drawing, extent, flacon, Fold, rounded, rounded_by, soft_block,
  soft_flacon, Step, tapered, tiny_pump,
}
import ./sketches { Sketch }
import ./stacks { Length, Section, Shape, Stack }

fn bottle_of(outer: Stack, base_mm: Length, inner: Stack) -> Bottle {
  Bottle(Sketch { ..flacon(), outer, base_mm, inner, pump: tiny_pump() })
}

fn wall_at(bottle: Bottle, level: Int) -> Wall {
  measure(bottle).first_where(wall => wall.span.from < level <= wall.span.to)
    else panic("no wall there")
}

// The same wall, once the bottle is on a plinth that puts the underside too far away to count.
fn raised_wall_at(bottle: Bottle, level: Int) -> Wall {
  Sketch { outer, base_mm, inner, .. } = bottle.sketch
  wall_at(bottle_of([block(400, 500, 500)] + outer, base_mm + 400, inner), level + 40_000)
}

test "upright walls are measured exactly, from the floor to the rim" {
  bottle = Bottle(flacon())
  expect wall_at(bottle, 3000).thinnest == 3 and wall_at(bottle, 3000).thickest == 4.24
  expect wall_at(bottle, 8000).thinnest == 3 and wall_at(bottle, 8000).thickest == 3

  walls = measure(bottle)
  expect walls[0].span.from == 600 and walls[walls.size - 1].span.to == 8000
  for i in 1..walls.size { expect walls[i - 1].span.to == walls[i].span.from }
}

test "a thin flat shoulder is found, though the glass beside it is thick" {
  bottle = bottle_of(flacon().outer, 6, [block(63.5, 40, 24), cylinder(10.5, 10)])
  expect wall_at(bottle, 6950).thinnest == 0.5
  expect wall_at(bottle, 6800).thinnest == 2
}

test "so is a thin top around the opening, but a neck that narrows a little isn't one" {
  flat_top = bottle_of([block(50, 40, 40)], 5, [block(44.6, 30, 30), cylinder(0.4, 10)])
  expect wall_at(flat_top, 4960).thinnest == 0.4

  narrowing = bottle_of([cylinder(50, 20)], 5, [tapered(cylinder(45, 14), 10, 10)])
  expect measure(narrowing).all(wall => wall.thinnest >= 3)
}

// The inside spreads 1.8 mm past the opening sideways, 0.75 mm frontways and 1.95 mm at a corner.
test "a thin top is found where only the inside's corners spread far enough under it" {
  inner: Stack = [block(43.1, 13.6, 11.5), block(1.9, 10, 10)]
  expect wall_at(bottle_of([block(50, 20, 20)], 5, inner), 4810).thinnest == 1.9
}

test "the opening in a flat top is measured on the level, like a neck" {
  cube = bottle_of([block(40, 40, 40)], 3, [block(34, 34, 34), cylinder(3, 10)])
  expect wall_at(cube, 3900).thinnest == 15 and wall_at(cube, 3900).thickest == 23.28
}

test "a thin top is found over a slit that's no higher than a band" {
  slit = tapered(cylinder(0.05, 30), 10, 10)
  bottle = bottle_of([cylinder(50, 40)], 5, [cylinder(44.55, 10), slit, cylinder(0.4, 10)])
  expect wall_at(bottle, 4960).thinnest == 0.4
}

// The wall is 4 mm on the level, which is 4 / √2 straight through.
test "a slope is measured straight through" {
  bottle = bottle_of([tapered(cylinder(20, 20), 60, 60)], 4, [tapered(cylinder(16, 20), 52, 52)])
  expect 2.78 <= wall_at(bottle, 1000).thinnest <= 2.82
}

// At the waist, the inside is 10 mm across and the wall is 15 mm.
test "a thick spot is found at the end of a nearly flat slope" {
  waist: Stack = [tapered(cylinder(0.5, 30), 10, 10), tapered(cylinder(0.5, 10), 30, 30)]
  inner: Stack = [cylinder(20, 30), waist[0], waist[1], cylinder(24, 30)]
  bottle = bottle_of([cylinder(50, 40)], 5, inner)
  expect wall_at(bottle, 2550).thickest == 15 and wall_at(bottle, 2551).thickest == 15
}

// Half way through the twist, the inside is 22 mm across, and 25√2 - 11 mm from the corners. At
// either end, it's further still.
test "a thick spot is found where a nearly flat section twists, inside or out" {
  waist = tapered(samples.upright(:oval, 0.05, 40, 4), 4, 40)
  inside = bottle_of([block(50, 50, 50)], 5, [cylinder(20, 44), waist, cylinder(24.95, 44)])
  expect raised_wall_at(inside, 2505).thickest == 25.09

  // The corners are 45 / √2 mm from the axis, at every height.
  outer: Stack = [block(25, 60, 30), tapered(block(0.05, 60, 30), 30, 60), block(24.95, 30, 60)]
  expect raised_wall_at(bottle_of(outer, 5, [cylinder(45, 10)]), 2505).thickest == 26.81
}

// The inside is never both 30 mm wide and 30 mm deep, so its corners stay √226 mm from the axis.
test "a twist doesn't make a wall thinner than it is" {
  waist = tapered(block(0.05, 30, 2), 2, 30)
  bottle = bottle_of([cylinder(50, 40)], 5, [cylinder(20, 30), waist, cylinder(24.95, 30)])
  expect wall_at(bottle, 2505).thinnest == 4.96
}

test "a square inside is thinnest at its corners" {
  wall = wall_at(bottle_of([cylinder(50, 60)], 5, [block(45, 30, 40)]), 2000)
  expect wall.thinnest == 5 and wall.thickest == 15
}

test "rounded corners with one center have an even wall, and others are thinner or thicker" {
  even = wall_at(Bottle(soft_flacon()), 3000)
  expect even.thinnest == 3 and even.thickest == 3

  // The centers are 2√2 mm apart, either way.
  expect wall_at(Bottle(soft_flacon(10, 5)), 3000).thinnest == 2.17
  expect wall_at(Bottle(soft_flacon(6, 5)), 3000).thickest == 3.82
}

// The corner is 3 mm from each side, so at a radius of r its wall is 3√2 - (√2 - 1) r on the level.
test "a wall follows a corner where only the radius changes" {
  bottle = bottle_of([rounded(block(100, 46, 30), 0, 10)], 5, [block(95, 40, 24)])
  expect wall_at(bottle, 2000).thinnest == 3
  expect 0.9 <= wall_at(bottle, 8000).thinnest <= 0.92
}

// Sharp corners spread 1.95 mm past the opening, and these only 1.8 mm, as the sides do.
test "a top isn't thin if rounding keeps the corners from spreading under it" {
  inner: Stack = [soft_block(43.1, 13.6, 11.5, 1), block(1.9, 10, 10)]
  expect wall_at(bottle_of([block(50, 20, 20)], 5, inner), 4810).thinnest == 3.2

  round_opening: Stack = [block(48, 10, 10), soft_block(2, 10, 10, 5)]
  expect wall_at(bottle_of([block(55, 20, 20)], 5, round_opening), 5300).thinnest == 2
}

// The plain version: points on both surfaces, and the distance between every pair.

type Point = (F64, F64, F64)

fn ring(piece: Piece, level: Int, count: Int) -> List<Point> {
  up = F64(level - piece.from) / F64(piece.to - piece.from)
  a = (F64(piece.width.bottom) * (1.0 - up) + F64(piece.width.top) * up) / 200.0
  b = (F64(piece.depth.bottom) * (1.0 - up) + F64(piece.depth.top) * up) / 200.0
  r = (F64(piece.corner.bottom) * (1.0 - up) + F64(piece.corner.top) * up) / 100.0
  z = F64(level) / 100.0
  var points = List<Point>()
  for i in 0..=count {
    part = F64(i) / F64(count)
    (u, v) = ((part * pi / 2.0).cos(), (part * pi / 2.0).sin())
    if piece.shape is :oval {
      points.push((a * u, b * v, z))
    } else {
      points.push(
        if part <= 0.5 {
          (a, (b - r) * 2.0 * part, z)
        } else {
          ((a - r) * (2.0 - 2.0 * part), b, z)
        }
      )
      if r > 0.0 { points.push((a - r + r * u, b - r + r * v, z)) }
    }
  }

  points
}

fn least_distance(inside: [Point], outside: [Point]) -> F64 {
  var least = F64.infinity()
  for (x, y, z) in inside {
    for (u, v, w) in outside {
      least = min(least, (x - u) * (x - u) + (y - v) * (y - v) + (z - w) * (z - w))
    }
  }

  least.sqrt()
}

// One of five sizes or heights.
type Notch = Int where 0 <= it <= 4

fn drawn(shape: Shape, height: Length, least: Int, notches: [Notch; 4]) -> Section {
  sizes = notches.map(notch => Mm(least + notch))
  tapered(samples.upright(shape, height, sizes[0], sizes[1]), sizes[2], sizes[3])
}

test "the thinnest wall is the least distance between points on the two surfaces" (
  shapes: (Shape, Shape),
  outer_notches: [Notch; 4],
  inner_notches: [Notch; 4],
  height: Notch,
  corners: [Corners; 2],
) {
  // The opening is as wide as the inside ever is, so there's no roof.
  bottle = bottle_of([rounded_by(drawn(shapes.0, 4, 10, outer_notches), corners[0])], 1, [
    rounded_by(drawn(shapes.1, 2.5, 2, inner_notches), corners[1]),
    samples.upright(shapes.1, 0.5, 6, 6),
  ])
  level = 120 + height * 50
  var outside = List<Point>()
  for at in 0..=400 by 5 { outside.append(ring(bottle.outer[0], at, 60)) }

  plain = least_distance(ring(bottle.inner[0], level, 40), outside)
  expect plain - 0.1 <= F64(raised_wall_at(bottle, level).thinnest) <= plain + 1e-6
}

type Millimeters = Int where 4 <= it <= 60

test "the thickest wall is as deep as the inside is under any point of the outside" (
  shapes: (Shape, Shape),
  sizes: [Millimeters; 4],
  corners: (Step, Step)?,
) {
  // Half as much again leaves room for a rectangle's corners in an oval, or in rounded ones.
  room = if shapes == (:oval, :rectangle) or corners is not none { 3 } else { 2 }
  (width, depth) = (sizes[0] * room / 2 + sizes[2], sizes[1] * room / 2 + sizes[3])
  (outer, inner) = corners else (0, 0)
  bottle = bottle_of(
    [rounded_by(samples.upright(shapes.0, 2, Mm(width), Mm(depth)), [outer, outer])],
    1,
    [rounded_by(samples.upright(shapes.1, 1, Mm(sizes[0]), Mm(sizes[1])), [inner, inner])],
  )
  inside = ring(bottle.inner[0], 150, 600)
  var plain = 0.0
  for point in ring(bottle.outer[0], 150, 100) {
    plain = max(plain, least_distance(inside, [point]))
  }

  expect least_for(plain) <= F64(raised_wall_at(bottle, 150).thickest) <= plain + 0.001
}

// A second plain version, for whole stacks: from heights all through a band, try every height
// outside, all the way around. For the thinnest wall it uses `gaps`, which has its own.

// A height inside or outside, with the shape's outline there.
data Cut { level: F64, outline: Outline }

// Cuts a span into equal steps, which may be less than a level.
fn cuts(piece: Piece, span: Span, steps: Int) -> List<Cut> {
  List.filled_by(steps + 1, i => {
    at = span.from * (steps - i) + span.to * i
    (above, below) = (piece.to * steps - at, at - piece.from * steps)
    sizes = [piece.width, piece.depth].map(
      side => (side.bottom * above + side.top * below) / (above + below)
    )
    diameter = 2 * (piece.corner.bottom * above + piece.corner.top * below) / (above + below)
    outline = Outline {
      shape: piece.shape,
      width: sizes[0],
      depth: sizes[1],
      corner_diameter: diameter,
    }

    Cut { level: F64(at) / F64(steps), outline }
  })
}

// The least distance to any of the cuts, which are in order of how far they are above or below.
fn scanned(inside: Cut, outside: [Cut], gap_to: fn(Outline) -> F64) -> F64 {
  var least = F64.infinity()
  for Cut { level, outline } in outside {
    (across, up) = (max(gap_to(outline), 0.0), (level - inside.level).abs())
    if up >= least { break }
    least = min(least, (across * across + up * up).sqrt())
  }

  least / 100.0
}

// The greatest figure along any unit vector. It tries every 3°, and closes in on each peak.
fn greatest_around(figure_along: fn(F64, F64) -> F64) -> F64 {
  step = pi / 60.0
  coarse = List.filled_by(31, i => figure_along((F64(i) * step).cos(), (F64(i) * step).sin()))
  var greatest = 0.0
  for i, figure in coarse {
    if figure < coarse[max(i - 1, 0)] or figure < coarse[min(i + 1, 30)] { continue }
    var angle = F64(i) * step, peak = figure
    for halvings in 1..=14 {
      turn = step / F64(1 << halvings)
      for tried in [angle - turn, angle + turn] {
        there = figure_along(tried.cos(), tried.sin())
        if there > peak {
          angle = tried
          peak = there
        }
      }
    }

    greatest = max(greatest, peak)

    // A figure that's the same all the way around has one peak, not 31.
    if coarse.all(other => (other - figure).abs() < 1e-9) { break }
  }

  greatest
}

// The top is a wall where it's wider, from the opening outward, than it's thick.
fn glass_above(bottle: Bottle, inside: Cut) -> F64 {
  thickness = F64(bottle.rim) - inside.level
  spread = greatest_around((x, y) => extent(inside.outline, x, y) - extent(bottle.bore(), x, y))
  if spread > thickness + 1e-6 { thickness / 100.0 } else { F64.infinity() }
}

// The least that may be reported for a true thickness, as the comment on Wall says.
fn least_for(thickness: F64) -> F64 { thickness * 0.998 - 0.1 }

// The thinnest and the thickest glass around one cut, in mm.
data Glass { thinnest: F64, thickest: F64 }

// The plain version's rounding adds up to 0.01 mm.
fn check_wall(wall: Wall, plain: [Glass]) {
  thinnest = plain.map(glass => glass.thinnest).min() else panic("a band has cuts")
  thickest = plain.map(glass => glass.thickest).max() else panic("a band has cuts")
  expect least_for(thinnest) <= F64(wall.thinnest) <= thinnest + 0.01
  expect least_for(thickest) <= F64(wall.thickest) <= thickest + 0.01
}

fn check_band(bottle: Bottle, piece: Piece, from: Int, steps: Int) {
  span = Span { from, to: min(from + band_height, piece.to) }
  var outside =
    bottle.outer.flat_map(around => cuts(around, around.span(), max(around.height(), 40)))
  var raised = List<Glass>(), on_table = List<Glass>()
  for inside in cuts(piece, span, steps) {
    outside.sort_by(cut => (cut.level - inside.level).abs())
    nearest = scanned(inside, outside, outline => gaps.nearest(inside.outline, outline))
    thinnest = min(nearest, glass_above(bottle, inside))
    thickest = greatest_around((x, y) => {
      reached = extent(inside.outline, x, y)
      scanned(inside, outside, outline => extent(outline, x, y) - reached)
    })

    below = inside.level / 100.0
    raised.push(Glass { thinnest, thickest })
    on_table.push(Glass { thinnest: min(thinnest, below), thickest: min(thickest, below) })
  }

  check_wall(raised_wall_at(bottle, span.to), raised)
  check_wall(wall_at(bottle, span.to), on_table)
}

type Percent = Int where 0 <= it < 100

test "both figures of a band are the worst found by trying every height outside" (
  drawing: Drawing,
  up: Percent,
) {
  set_time_limit(120s)
  bottle = Bottle(drawing.sketch())
  for piece in bottle.inner {
    from = piece.from + piece.height() * up / 100 / band_height * band_height
    check_band(bottle, piece, from, steps: 1)
  }
}

test "so they are in a nearly flat section, whichever way it spreads" (fold: Fold) {
  set_time_limit(120s)
  bottle = Bottle(fold.sketch())
  piece = bottle.inner[1]
  for from in piece.from..piece.to by band_height { check_band(bottle, piece, from, steps: 20) }
}

fn widened(stack: Stack) -> Stack {
  stack.map(section => {
    (bottom, top) = (section.bottom, section.top else section.bottom)
    wide =
      samples.upright(section.shape, section.height_mm, bottom.width_mm * 8, bottom.depth_mm * 8)
    rounded(
      tapered(wide, top.width_mm * 8, top.depth_mm * 8),
      bottom.corner_mm * 8,
      top.corner_mm * 8,
    )
  })
}

// A small error in direction matters most here.
test "so they are in a bottle that's up to 472 mm across" (drawing: Drawing, up: Percent) {
  set_time_limit(120s)
  sketch = drawing.sketch()
  bottle = bottle_of(widened(sketch.outer), sketch.base_mm, widened(sketch.inner))
  for piece in bottle.inner {
    from = piece.from + piece.height() * up / 100 / band_height * band_height
    check_band(bottle, piece, from, steps: 1)
  }
}
