import math { pi }
import ./pieces
import ./samples { block, extent, rounded, soft_block, tapered }
import ./stacks { Section }

// The plain version tries both flat sides, and every 0.005° of a corner that's rounded at either
// end.
test "a taper is the least hundredth of a degree that no side leans past" (piece: Piece) {
  angle = F64(taper(piece) else panic("every piece has a taper"))
  var leans = [piece.width, piece.depth].map(side => {
    F64((side.top - side.bottom).abs()) / 2.0 / F64(piece.to - piece.from)
  })

  if piece.corner.bottom > 0 or piece.corner.top > 0 {
    for i in 1..18_000 {
      (x, y) = ((F64(i) * pi / 36_000.0).cos(), (F64(i) * pi / 36_000.0).sin())
      moved = extent(piece.top(), x, y) - extent(piece.bottom(), x, y)
      leans.push(moved.abs() / F64(piece.to - piece.from))
    }
  }

  expect 0.0 <= angle <= 90.0
  expect angle == 90.0 or leans.all(lean => lean <= (angle + 1e-8).to_radians().tan())
  expect leans.any(lean => lean > (angle - 0.01).to_radians().tan())
}

fn taper_of(section: Section) -> Figure? { taper(pieces.place([section], 0)[0]) }

test "a corner leans where only its radius changes, but a sharp one isn't a side" {
  expect taper_of(soft_block(10, 46, 30, 8)) == 0
  expect taper_of(rounded(block(10, 46, 30), 0, 10)) == 22.5  // tan 22.5° is √2 - 1
  expect taper_of(rounded(block(10, 46, 30), 10, 0)) == 22.5

  pyramid = tapered(block(10, 40, 40), 20, 20)
  expect taper_of(pyramid) == 45 and taper_of(rounded(pyramid, 20, 10)) == 45
  expect taper_of(rounded(pyramid, 1, 1)) == 54.74
}
