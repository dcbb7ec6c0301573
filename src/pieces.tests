import ./samples { block, cylinder, tapered }

test "each section stands on the one before" {
  pieces = place([block(50, 40, 25), tapered(cylinder(10, 20), 15, 12)], 400)
  expect pieces.map(piece => (piece.from, piece.to)) == [(400, 5400), (5400, 6400)]
  expect pieces[0].width == Side { bottom: 4000, top: 4000 }
  expect pieces[1].depth == Side { bottom: 2000, top: 1200 }
}
