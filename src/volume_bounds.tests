import math { pi }
import ./pieces { place }
import ./samples { block, cylinder, rounded, soft_block, tapered }
import ./stacks { Section }

fn cubic_mm(section: Section) -> Int { at_least(place([section], 0)[0]) / 1_000_000 }

test "volumes agree with the school formulas" {
  expect cubic_mm(block(50, 40, 25)) == 50_000
  expect cubic_mm(cylinder(100, 20)) == 31_415
  expect cubic_mm(tapered(block(30, 20, 20), 10, 10)) == 7_000  // h (a² + ab + b²) / 3
  expect cubic_mm(tapered(cylinder(30, 20), 10, 10)) == 5_497
  expect cubic_mm(block(500, 500, 500)) == 125_000_000
}

test "so do those with rounded corners" {
  expect cubic_mm(soft_block(60, 40, 24, 5)) == 56_312  // h (wd - (4 - π) r²)
  expect cubic_mm(soft_block(100, 20, 20, 10)) == 31_415
  expect cubic_mm(rounded(tapered(block(30, 20, 20), 10, 10), 10, 5)) == 5_497
  expect cubic_mm(rounded(block(30, 20, 20), 0, 10)) == 11_141  // h (wd - (4 - π) r² / 3)
  expect cubic_mm(soft_block(500, 500, 500, 250)) == 98_174_770
}

test "a volume is that of many thin slices, and its two bounds are close" (piece: Piece) {
  var sliced = 0.0
  for slice in 0..1000 {
    up = (F64(slice) + 0.5) / 1000.0
    width = F64(piece.width.bottom) * (1.0 - up) + F64(piece.width.top) * up
    depth = F64(piece.depth.bottom) * (1.0 - up) + F64(piece.depth.top) * up
    radius = F64(piece.corner.bottom) * (1.0 - up) + F64(piece.corner.top) * up
    cross = (width - 2.0 * radius) * depth + 2.0 * radius * (depth - 2.0 * radius)
    area = if piece.shape is :oval {
      pi * width * depth / 4.0
    } else {
      cross + pi * radius * radius
    }

    sliced += area * F64(piece.to - piece.from) / 1000.0
  }

  (least, most) = (at_least(piece), at_most(piece))
  expect (F64(least) - sliced).abs() <= sliced * 1e-5 + 1.0
  expect least <= most <= least + least / 100_000_000 + 2
}
