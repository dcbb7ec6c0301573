// The neck is the top 3 mm of the outside, which the pump grips, or all of a shorter bottle.
part lemmas/necks

import ./pieces { Level, Piece, Side, Span }

const neck_height = 300

// One piece's part of the neck, with the least and the greatest of its widths and depths. They're
// rounded against the bottle.
pub data Part { span: Span, narrowest: Int, widest: Int }

// Returns none if the piece is below the neck. Its sides are straight, so only the ends matter.
pub fn part_of(piece: Piece, rim: Level) -> Part? {
  span = try piece.span().above(rim - neck_height)
  (width, depth) = (piece.scaled(piece.width, span.from), piece.scaled(piece.depth, span.from))
  (height, top) = (piece.height(), piece.top())
  Part {
    span,
    narrowest: min(min(width, depth) / height, min(top.width, top.depth)),
    widest: max((max(width, depth) + height - 1) / height, max(top.width, top.depth)),
  }
}

// Whether a height of the piece is in the neck. A piece that ends where the neck starts has none.
pub spec fn has(piece: Piece, rim: Int, level: Int) -> Bool {
  piece.from <= level <= piece.to and rim - level <= 300 and rim - piece.to < 300
}

// How much larger than `size` a side is at a height, times the piece's height so that it's exact.
spec fn excess(piece: Piece, side: Side, level: Int, size: Int) -> Int {
  (side.bottom - size) * (piece.to - level) + (side.top - size) * (level - piece.from)
}

spec fn is_under(piece: Piece, level: Int, least: Int) -> Bool {
  excess(piece, piece.width, level, least) < 0 or excess(piece, piece.depth, level, least) < 0
}

spec fn is_over(piece: Piece, level: Int, most: Int) -> Bool {
  excess(piece, piece.width, level, most) > 0 or excess(piece, piece.depth, level, most) > 0
}

pub spec fn is_narrow(piece: Piece, rim: Int, least: Int) -> Bool {
  any level in piece.from..=piece.to { has(piece, rim, level) and is_under(piece, level, least) }
}

pub spec fn is_wide(piece: Piece, rim: Int, most: Int) -> Bool {
  any level in piece.from..=piece.to { has(piece, rim, level) and is_over(piece, level, most) }
}

// Whether the width and the depth are from `least` to `most`, at every height of the neck.
pub spec fn is_within(outer: [Piece], rim: Int, least: Int, most: Int) -> Bool {
  every piece in outer {
    every level: Int {
      if has(piece, rim, level) {
        not is_under(piece, level, least) and not is_over(piece, level, most)
      }
    }
  }
}
