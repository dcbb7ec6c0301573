import math { pi }
import ./samples { block, cylinder, rounded, soft_block, tapered }

fn cubic_mm(section: Section) -> Int { place([section], 0)[0].volume_at_least() / 1_000_000 }

test "volumes agree with the school formulas" {
  expect cubic_mm(block(50, 40, 25)) == 50_000
  expect cubic_mm(cylinder(100, 20)) == 31_415
  expect cubic_mm(tapered(block(30, 20, 20), 10, 10)) == 7_000  // h (a² + ab + b²) / 3
  expect cubic_mm(tapered(cylinder(30, 20), 10, 10)) == 5_497
  expect cubic_mm(block(500, 500, 500)) == 125_000_000
}

test "so do those with rounded corners" {
  expect cubic_mm(soft_block(60, 40, 24, 5)) == 56_312  // h (wd - (4 - π) r²)
  expect cubic_mm(soft_block(100, 20, 20, 10)) == 31_415
  expect cubic_mm(rounded(tapered(block(30, 20, 20), 10, 10), 10, 5)) == 5_497
  expect cubic_mm(rounded(block(30, 20, 20), 0, 10)) == 11_141  // h (wd - (4 - π) r² / 3)
  expect cubic_mm(soft_block(500, 500, 500, 250)) == 98_174_770
}

test "a volume is that of many thin slices, and its two bounds are close" (piece: Piece) {
  var sliced = 0.0
  for slice in 0..1000 {
    up = (F64(slice) + 0.5) / 1000.0
    width = F64(piece.width.bottom) * (1.0 - up) + F64(piece.width.top) * up
    depth = F64(piece.depth.bottom) * (1.0 - up) + F64(piece.depth.top) * up
    radius = F64(piece.corner.bottom) * (1.0 - up) + F64(piece.corner.top) * up
    cross = (width - 2.0 * radius) * depth + 2.0 * radius * (depth - 2.0 * radius)
    area = if piece.shape is :oval {
      pi * width * depth / 4.0
    } else {
      cross + pi * radius * radius
    }

    sliced += area * F64(piece.to - piece.from) / 1000.0
  }

  (least, most) = (piece.volume_at_least(), piece.volume_at_most())
  expect (F64(least) - sliced).abs() <= sliced * 1e-5 + 1.0
  expect least <= most <= least + least / 100_000_000 + 2
}

test "each section stands on the one before" {
  pieces = place([block(50, 40, 25), tapered(cylinder(10, 20), 15, 12)], 400)
  expect pieces.map(piece => (piece.from, piece.to)) == [(400, 5400), (5400, 6400)]
  expect pieces[0].width == Side { bottom: 4000, top: 4000 }
  expect pieces[1].depth == Side { bottom: 2000, top: 1200 }
}

test "a stack that's empty, flat or too high can't be read" {
  tall = json.encode(cylinder(300, 20))
  expect json.try_decode<Stack>("[{tall}]") is not none
  expect json.try_decode<Stack>("[{tall},{tall}]") is none
  expect json.try_decode<Stack>("[{tall.replace("300.00", "0")}]") is none
  expect json.try_decode<Stack>("[]") is none
}

fn is_readable(shape: Str, bottom: Str, top: Str) -> Bool {
  section = `{"shape":"SHAPE","height_mm":5,"bottom":{"width_mm":46,"depth_mm":30,"corner_mm":BOTTOM},"top":{"width_mm":16.01,"depth_mm":20,"corner_mm":TOP}}`
  json.try_decode<Section>(
    section.replace("SHAPE", shape).replace("BOTTOM", bottom).replace("TOP", top)
  ) is not none
}

test "each end's radius runs up to half its smaller side, and an oval has none" {
  expect is_readable("rectangle", "15", "8") and is_readable("oval", "0", "0")
  expect not is_readable("rectangle", "15.01", "8") and not is_readable("rectangle", "15", "8.01")
  expect not is_readable("oval", "0.01", "0") and not is_readable("oval", "0", "0.01")
}
