import ./samples { block, cylinder, tapered, upright }
import ./stacks { Level, Stack }

fn crossed(inner: Stack, floor: Level, outer: Stack) -> List<(Int, Int)> {
  find(stacks.place(inner, floor), stacks.place(outer, 0))
    .map(span => (Int(span.from), Int(span.to)))
}

test "a wall of 0.01 mm is inside, and touching isn't" {
  expect crossed([block(10, 19.98, 9.98)], 0, [block(10, 20, 10)]) == []
  expect crossed([block(10, 19, 10)], 0, [block(10, 20, 10)]) == [(0, 1000)]
  expect crossed([upright(:oval, 10, 19.98, 9.98)], 0, [block(10, 20, 10)]) == []
}

test "a rectangle's corners come through an oval that's wider and deeper" {
  expect crossed([block(10, 30, 40)], 0, [cylinder(10, 50)]) == [(0, 1000)]
  expect crossed([block(10, 30, 39.99)], 0, [cylinder(10, 50)]) == []
}

test "a cone crosses from the height where it meets the wall" {
  expect crossed([tapered(cylinder(20, 10), 30, 30)], 0, [cylinder(20, 20)]) == [(999, 2000)]
}

test "a flat shoulder needs glass over it" {
  outer: Stack = [block(50, 40, 40), cylinder(10, 15)]
  expect crossed([block(44.99, 30, 30), cylinder(10.01, 9)], 500, outer) == []
  expect crossed([block(45, 30, 30), cylinder(10, 9)], 500, outer) == [(5000, 5000)]
  expect crossed([block(47, 30, 30), cylinder(8, 9)], 500, outer) == [(5000, 5200)]
}

test "corners that are inside at both ends can cross in the middle" {
  outer = tapered(upright(:oval, 100, 100, 10), 10, 100)
  inner = tapered(block(100, 90, 1), 1, 90)
  [(from, to)] = crossed([inner], 0, [outer]) else panic("they cross once")
  expect 0 < from < 5000 < to < 10_000
}

// The corners are never more than 15.04 mm from the axis, so there's nearly 5 mm of glass.
test "a nearly flat twist doesn't cross an oval that's well clear of it" {
  expect crossed([tapered(block(0.01, 30, 2), 2, 30)], 100, [cylinder(10, 40)]) == []
}

test "crossings that are apart are listed apart" {
  inner: Stack = [cylinder(5, 25), cylinder(5, 10), cylinder(5, 25), cylinder(5, 26)]
  expect crossed(inner, 0, [cylinder(20, 20)]) == [(0, 500), (1000, 2000)]
}

type Few = Int where 1 <= it <= 30
data Small { shape: stacks.Shape, sizes: [Few; 4] }

fn Small.piece(self) -> Piece {
  width = Side { bottom: @sizes[0] * 100, top: @sizes[1] * 100 }
  depth = Side { bottom: @sizes[2] * 100, top: @sizes[3] * 100 }
  Piece { shape: @shape, from: 0, to: 1000, width, depth }
}

// How far the inner shape reaches toward the outer one, where 1 is touching.
fn reach(inner: Piece, inner_level: Int, outer: Piece, outer_level: Int) -> F64 {
  (inner_up, outer_up) = (F64(inner_level) / 1000.0, F64(outer_level) / 1000.0)
  x = between(inner.width, inner_up) / between(outer.width, outer_up)
  y = between(inner.depth, inner_up) / between(outer.depth, outer_up)
  if inner.shape is :rectangle and outer.shape is :oval {
    (x * x + y * y).sqrt()
  } else {
    max(x, y)
  }
}

fn between(side: Side, up: F64) -> F64 { F64(side.bottom) * (1.0 - up) + F64(side.top) * up }

test "a height is listed if the shapes cross there, and not if they're well apart" (
  a: Small,
  b: Small,
) {
  (inner, outer) = (a.piece(), b.piece())
  found = find([inner], [outer])
  for level in 0..=1000 by 10 {
    is_listed = found.any(span => span.from <= level <= span.to)
    if reach(inner, level, outer, level) >= 1.0 { expect is_listed }
    if reach(inner, level, outer, level) < 0.93 { expect not is_listed }
  }
}

type Large = Int where 20 <= it <= 30

// Such a section is too low to halve, so each outline of one is compared with each of the other's.
test "corners in a section 0.01 mm high are listed only if they reach the oval within that height" (
  inner_sizes: [Few; 4],
  outer_sizes: [Large; 4],
) {
  inner = Small { shape: :rectangle, sizes: inner_sizes }.piece()
  outer = Small {
    shape: :oval,
    sizes: [outer_sizes[0], outer_sizes[1], outer_sizes[2], outer_sizes[3]],
  }.piece()

  var furthest = 0.0
  for inner_level in 0..=1000 by 100 {
    for outer_level in 0..=1000 by 100 {
      furthest = max(furthest, reach(inner, inner_level, outer, outer_level))
    }
  }

  is_listed = not find([Piece { ..inner, to: 1 }], [Piece { ..outer, to: 1 }]).is_empty()
  if is_listed { expect furthest > 1.0 - 1e-9 } else { expect furthest < 1.0 }
}
