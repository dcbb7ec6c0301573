import math { pi }
import ./pieces { Level, Side }
import ./samples { block, cylinder, rounded, soft_block, Step, tapered, upright }
import ./stacks { Mm, Stack }

fn crossed(inner: Stack, floor: Level, outer: Stack) -> List<(Int, Int)> {
  find(pieces.place(inner, floor), pieces.place(outer, 0))
    .map(span => (Int(span.from), Int(span.to)))
}

test "a wall of 0.01 mm is inside, and touching isn't" {
  expect crossed([block(10, 19.98, 9.98)], 0, [block(10, 20, 10)]) == []
  expect crossed([block(10, 19, 10)], 0, [block(10, 20, 10)]) == [(0, 1000)]
  expect crossed([upright(:oval, 10, 19.98, 9.98)], 0, [block(10, 20, 10)]) == []
}

test "a rectangle's corners come through an oval that's wider and deeper" {
  expect crossed([block(10, 30, 40)], 0, [cylinder(10, 50)]) == [(0, 1000)]
  expect crossed([block(10, 30, 39.99)], 0, [cylinder(10, 50)]) == []
}

test "a cone crosses from the height where it meets the wall" {
  expect crossed([tapered(cylinder(20, 10), 30, 30)], 0, [cylinder(20, 20)]) == [(999, 2000)]
}

test "a flat shoulder needs glass over it" {
  outer: Stack = [block(50, 40, 40), cylinder(10, 15)]
  expect crossed([block(44.99, 30, 30), cylinder(10.01, 9)], 500, outer) == []
  expect crossed([block(45, 30, 30), cylinder(10, 9)], 500, outer) == [(5000, 5000)]
  expect crossed([block(47, 30, 30), cylinder(8, 9)], 500, outer) == [(5000, 5200)]
}

test "corners that are inside at both ends can cross in the middle" {
  outer = tapered(upright(:oval, 100, 100, 10), 10, 100)
  inner = tapered(block(100, 90, 1), 1, 90)
  [(from, to)] = crossed([inner], 0, [outer]) else panic("they cross once")
  expect 0 < from < 5000 < to < 10_000
}

// The corners are never more than 15.04 mm from the axis, so there's nearly 5 mm of glass.
test "a nearly flat twist doesn't cross an oval that's well clear of it" {
  expect crossed([tapered(block(0.01, 30, 2), 2, 30)], 100, [cylinder(10, 40)]) == []
}

test "crossings that are apart are listed apart" {
  inner: Stack = [cylinder(5, 25), cylinder(5, 10), cylinder(5, 25), cylinder(5, 26)]
  expect crossed(inner, 0, [cylinder(20, 20)]) == [(0, 500), (1000, 2000)]
}

// The inner corner is (3, 4) mm from the center of the outer one's curve.
test "a rounded outside cuts into a sharp corner, and touching it counts" {
  expect crossed([block(10, 16, 18)], 0, [soft_block(10, 20, 20, 5)]) == [(0, 1000)]
  expect crossed([block(10, 16, 17.99)], 0, [soft_block(10, 20, 20, 5)]) == []
  expect crossed([soft_block(10, 16, 18, 0.01)], 0, [soft_block(10, 20, 20, 5)]) == []
}

// The center of the inner curve is 20 mm from the axis.
test "a rounded inside fits an oval until its corners touch" {
  expect crossed([soft_block(10, 34, 42, 5)], 0, [cylinder(10, 50)]) == [(0, 1000)]
  expect crossed([soft_block(10, 34, 42, 5)], 0, [cylinder(10, 50.01)]) == []
}

test "a round square and a circle fit in each other with 0.01 mm to spare, at any size" {
  sizes: [stacks.Length; 3] = [0.02, 16, 499.98]
  for size in sizes {
    (circle, square) = (cylinder(10, size), soft_block(10, size, size, Mm.units(size.units / 2)))
    wider = soft_block(10, size + 0.02, size + 0.02, Mm.units(size.units / 2 + 1))
    expect crossed([square], 0, [cylinder(10, size + 0.01)]) == []
    expect crossed([circle], 0, [wider]) == [] and crossed([square], 0, [wider]) == []
    expect crossed([square], 0, [circle]) == [(0, 1000)]
    expect crossed([circle], 0, [square]) == [(0, 1000)]
  }
}

test "a corner crosses from the height where its radius gets too large" {
  expect crossed([block(10, 16, 18)], 0, [rounded(block(10, 20, 20), 0, 10)]) == [(499, 1000)]
}

test "rounded corners that are inside at both ends can cross in the middle" {
  outer = tapered(upright(:oval, 100, 100, 30), 30, 100)
  inner = rounded(tapered(block(100, 90, 10), 10, 90), 2, 2)
  [(from, to)] = crossed([inner], 0, [outer]) else panic("they cross once")
  expect 0 < from < 5000 < to < 10_000
}

type Few = Int where 1 <= it <= 30
data Small { shape: stacks.Shape, sizes: [Few; 4] }

fn Small.piece(self) -> Piece {
  width = Side { bottom: @sizes[0] * 100, top: @sizes[1] * 100 }
  depth = Side { bottom: @sizes[2] * 100, top: @sizes[3] * 100 }
  Piece { shape: @shape, from: 0, to: 1000, width, depth }
}

// How far the inner shape reaches toward the outer one, where 1 is touching.
fn reach(inner: Piece, inner_level: Int, outer: Piece, outer_level: Int) -> F64 {
  (inner_up, outer_up) = (F64(inner_level) / 1000.0, F64(outer_level) / 1000.0)
  x = between(inner.width, inner_up) / between(outer.width, outer_up)
  y = between(inner.depth, inner_up) / between(outer.depth, outer_up)
  if inner.shape is :rectangle and outer.shape is :oval {
    (x * x + y * y).sqrt()
  } else {
    max(x, y)
  }
}

fn between(side: Side, up: F64) -> F64 { F64(side.bottom) * (1.0 - up) + F64(side.top) * up }

test "a height is listed if the shapes cross there, and not if they're well apart" (
  a: Small,
  b: Small,
) {
  (inner, outer) = (a.piece(), b.piece())
  found = find([inner], [outer])
  for level in 0..=1000 by 10 {
    is_listed = found.any(span => span.from <= level <= span.to)
    if reach(inner, level, outer, level) >= 1.0 { expect is_listed }
    if reach(inner, level, outer, level) < 0.93 { expect not is_listed }
  }
}

type Large = Int where 20 <= it <= 30

// Such a section is too low to halve, so each outline of one is compared with each of the other's.
test "corners in a section 0.01 mm high are listed only if they reach the oval within that height" (
  inner_sizes: [Few; 4],
  outer_sizes: [Large; 4],
) {
  inner = Small { shape: :rectangle, sizes: inner_sizes }.piece()
  outer = Small {
    shape: :oval,
    sizes: [outer_sizes[0], outer_sizes[1], outer_sizes[2], outer_sizes[3]],
  }.piece()

  var furthest = 0.0
  for inner_level in 0..=1000 by 100 {
    for outer_level in 0..=1000 by 100 {
      furthest = max(furthest, reach(inner, inner_level, outer, outer_level))
    }
  }

  is_listed = not find([Piece { ..inner, to: 1 }], [Piece { ..outer, to: 1 }]).is_empty()
  if is_listed { expect furthest > 1.0 - 1e-9 } else { expect furthest < 1.0 }
}

// The plain version for rounded shapes: points around the inner outline, each tried in the outer.

// Half of the width and of the depth, and the radius.
fn halves_at(piece: Piece, level: F64) -> (F64, F64, F64) {
  up = level / F64(piece.to)
  radius = F64(piece.corner.bottom) * (1.0 - up) + F64(piece.corner.top) * up
  (between(piece.width, up) / 2.0, between(piece.depth, up) / 2.0, radius)
}

fn has_point(piece: Piece, level: F64, x: F64, y: F64) -> Bool {
  (a, b, r) = halves_at(piece, level)
  if piece.shape is :oval { return (x / a).hypot(y / b) < 1.0 }
  x < a and y < b and (x <= a - r or y <= b - r or (x - a + r).hypot(y - b + r) < r)
}

// Whether the inner outline reaches the outer one, once it has grown by this much all around.
fn reaches(inner: Piece, outer: Piece, level: F64, grown: F64) -> Bool {
  (a, b, r) = halves_at(inner, level)
  for i in 0..=200 {
    (u, v) = ((F64(i) * pi / 400.0).cos(), (F64(i) * pi / 400.0).sin())
    (x, y) = if inner.shape is :oval { (a * u, b * v) } else { (a - r + r * u, b - r + r * v) }
    if not has_point(outer, level, x + grown * u, y + grown * v) { return true }
  }

  false
}

data Soft { shape: stacks.Shape, sizes: [Few; 4], corners: [Step; 2] }

fn Soft.piece(self, sizes: [Int]) -> Piece {
  lengths = sizes.map(size => Mm.units(size))
  section = tapered(upright(@shape, 10, lengths[0], lengths[1]), lengths[2], lengths[3])
  pieces.place([samples.rounded_by(section, @corners)], 0)[0]
}

// The outside is always wider and deeper, so it's the corners that decide.
test "rounded shapes are listed where they cross, and not where they're 0.03 mm apart" (
  a: Soft,
  b: Soft,
) {
  sizes = a.sizes.map(size => size * 97)
  inner = a.piece(sizes)
  outer = b.piece([0, 1, 2, 3].map(i => sizes[i] + b.sizes[i] * b.sizes[i]))
  found = find([inner], [outer])
  for level in 0..=1000 by 25 {
    if found.any(span => span.from <= level <= span.to) {
      // A listed span is 0.01 mm high, and each shape may be taken at either end of it.
      expect reaches(inner, outer, F64(level), grown: 3.0 + sway(inner) + sway(outer))
    } else {
      expect not reaches(inner, outer, F64(level), grown: 0.0)
    }
  }
}

// The most that an outline moves in one level.
fn sway(piece: Piece) -> F64 {
  ((a, b, r), (next_a, next_b, next_r)) = (halves_at(piece, 0.0), halves_at(piece, 1.0))
  (next_a - a).hypot(next_b - b) + (next_r - r).abs() * 0.42
}

// This grows the outside until it's taken to fit, so every run ends right at the limit.
test "an outside is accepted once it clears the corners by 0.01 mm, and never while they touch" (
  inner: Outline,
  outer_shape: stacks.Shape,
  roundness: Step,
  deeper: Step,
) {
  var last: Outline? = none
  for wider in 0..=50_000 - inner.width {
    (width, depth) = (inner.width + wider, inner.depth + wider * (1 + deeper) / 8)
    if depth > 50_000 { break }
    corner_diameter = if outer_shape is :oval { 0 } else { min(width, depth) * roundness / 30 * 2 }
    outer = Outline { shape: outer_shape, width, depth, corner_diameter }
    inside = Outline { ..inner, corner_diameter: inner.corner_diameter / 2 * 2 }
    if not fits(inside, outer) {
      last = outer
      continue
    }

    expect not reaches(column(inside), column(outer), 0.0, grown: 0.0)
    if last is some(refused) {
      expect reaches(column(inside), column(refused), 0.0, grown: 1.0)
    }

    break
  }
}

fn column(outline: Outline) -> Piece {
  Outline { shape, width, depth, corner_diameter } = outline
  corner = pieces.Rounding { bottom: corner_diameter / 2, top: corner_diameter / 2 }
  Piece {
    shape,
    from: 0,
    to: 1,
    width: Side { bottom: width, top: width },
    depth: Side { bottom: depth, top: depth },
    corner,
  }
}
