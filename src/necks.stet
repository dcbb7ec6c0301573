// The neck is the top 3 mm of the outside, which the pump grips, or all of a shorter bottle.
import ./stacks { Piece, Side }

// Whether a height of the piece is in the neck. A piece that ends where the neck starts has none.
pub spec fn has(piece: Piece, rim: Int, level: Int) -> Bool {
  piece.from <= level <= piece.to and rim - level <= 300 and rim - piece.to < 300
}

// How much larger than `size` a side is at a height, times the piece's height so that it's exact.
spec fn excess(piece: Piece, side: Side, level: Int, size: Int) -> Int {
  (side.bottom - size) * (piece.to - level) + (side.top - size) * (level - piece.from)
}

spec fn is_under(piece: Piece, level: Int, least: Int) -> Bool {
  excess(piece, piece.width, level, least) < 0 or excess(piece, piece.depth, level, least) < 0
}

spec fn is_over(piece: Piece, level: Int, most: Int) -> Bool {
  excess(piece, piece.width, level, most) > 0 or excess(piece, piece.depth, level, most) > 0
}

// Whether the width and the depth are from `least` to `most`, at every height of the neck.
pub spec fn is_within(outer: [Piece], rim: Int, least: Int, most: Int) -> Bool {
  every piece in outer {
    every level: Int {
      if has(piece, rim, level) {
        not is_under(piece, level, least) and not is_over(piece, level, most)
      }
    }
  }
}
