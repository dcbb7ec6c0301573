// Parts of a piece, with their outlines rounded to whole numbers, outward or inward. Walls and
// crossings are found from these.
import ./pieces { Level, Outline, Piece, Span }

// A part of a shape, whose sides run straight from one outline to another.
pub data Slope { bottom: Outline, top: Outline }

// A slope that's around this span of the piece.
pub fn at_most(piece: Piece, span: Span) -> Slope {
  Slope { bottom: outline_at_most(piece, span.from), top: outline_at_most(piece, span.to) }
}

// A slope that's within this span of the piece.
pub fn at_least(piece: Piece, span: Span) -> Slope {
  // Measuring walls mostly asks for whole pieces, and those need no dividing.
  if span == piece.span() { return Slope { bottom: piece.bottom(), top: piece.top() } }
  Slope { bottom: outline_at_least(piece, span.from), top: outline_at_least(piece, span.to) }
}

// The piece's outline at a level, with its width and its depth rounded up, and its corners sharper.
fn outline_at_most(piece: Piece, level: Level) -> Outline {
  require piece.from <= level <= piece.to

  width = piece.scaled(piece.width, level).ceil_div(piece.height())
  depth = piece.scaled(piece.depth, level).ceil_div(piece.height())
  corner_diameter = scaled_corner_diameter(piece, level) / piece.height()
  Outline { shape: piece.shape, width, depth, corner_diameter }
}

// The same, rounded down, and with rounder corners unless they're fully round already.
pub fn outline_at_least(piece: Piece, level: Level) -> Outline {
  require piece.from <= level <= piece.to

  width = piece.scaled(piece.width, level) / piece.height()
  depth = piece.scaled(piece.depth, level) / piece.height()
  corner_diameter =
    min(scaled_corner_diameter(piece, level).ceil_div(piece.height()), min(width, depth))
  Outline { shape: piece.shape, width, depth, corner_diameter }
}

fn scaled_corner_diameter(piece: Piece, level: Level) -> Int {
  2 * (piece.corner.bottom * (piece.to - level) + piece.corner.top * (level - piece.from))
}
