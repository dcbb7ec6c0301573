// The least and the most that a piece's volume can be, in whole numbers. The room and the glass
// weight are added up from these, and lemmas/volumes.stet holds them to the exact volumes.
import ./pieces { Piece, Rounding }

// A cube with sides of 0.01 mm holds one picoliter.
pub type Picoliters = Int

// π/4 lies between this many billionths and one more.
const quarter_pi = 785_398_163

// Six times the volume that the piece would have as a sharp rectangle, by the prismatoid formula.
pub fn six_boxes(piece: Piece) -> Int {
  ends = piece.width.bottom * piece.depth.bottom + piece.width.top * piece.depth.top
  four_middles = (piece.width.bottom + piece.width.top) * (piece.depth.bottom + piece.depth.top)
  piece.height() * (ends + four_middles)
}

// The four corners make a circle. This is the same for the square around that circle.
pub fn six_corner_boxes(piece: Piece) -> Int {
  Rounding { bottom, top } = piece.corner
  8 * piece.height() * (bottom * bottom + bottom * top + top * top)
}

// Six billion times a rectangular piece's volume, if π/4 is this many billionths.
fn rounded_boxes(piece: Piece, circle_share: Int) -> i128 {
  i128(six_boxes(piece)) * 1_000_000_000
    - i128(six_corner_boxes(piece)) * (1_000_000_000 - circle_share)
}

pub fn at_least(piece: Piece) -> Picoliters {
  match piece.shape {
    :rectangle => Int(rounded_boxes(piece, quarter_pi) / 6_000_000_000)
    :oval => Int(i128(six_boxes(piece)) * quarter_pi / 6_000_000_000)
  }
}

pub fn at_most(piece: Piece) -> Picoliters {
  match piece.shape {
    :rectangle => Int((rounded_boxes(piece, quarter_pi + 1) + 5_999_999_999) / 6_000_000_000)
    :oval => Int(i128(six_boxes(piece)) * (quarter_pi + 1) / 6_000_000_000) + 1
  }
}
