// A throat is a height where the inside's width or its depth is less than it is somewhere lower.
import ./stacks { Piece, Side }

pub type Axis = width | depth

pub fn side_of(piece: Piece, axis: Axis) -> Side {
  match axis {
    :width => piece.width
    :depth => piece.depth
  }
}

// A width or a depth at one height, as an exact fraction.
spec data Across { over: Int, under: Int }

spec fn across(piece: Piece, axis: Axis, level: Int) -> Across {
  side = side_of(piece, axis)
  Across {
    over: side.bottom * (piece.to - level) + side.top * (level - piece.from),
    under: piece.to - piece.from,
  }
}

spec fn is_less(a: Across, b: Across) -> Bool { a.over * b.under < b.over * a.under }

// Whether the shape pinches to under `least` at a height, from being wider at a lower one.
spec fn pinches(
  piece: Piece,
  level: Int,
  lower: Piece,
  below: Int,
  axis: Axis,
  least: Int,
) -> Bool {
  here = across(piece, axis, level)
  piece.from <= level <= piece.to
    and lower.from <= below <= lower.to
    and below <= level
    and is_less(here, across(lower, axis, below))
    and here.over < least * here.under
}

// Whether no throat is under `least`. It compares every two heights, whatever their sections.
pub spec fn are_at_least(pieces: [Piece], least: Int) -> Bool {
  every i in 0..pieces.size {
    every j in 0..=i {
      every axis: Axis {
        every level: Int {
          every below: Int { not pinches(pieces[i], level, pieces[j], below, axis, least) }
        }
      }
    }
  }
}
