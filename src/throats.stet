// A throat is a height where the inside's width or its depth is less than it is somewhere lower.
part lemmas/throats

import ./pieces { Extent, Piece, Side }

type Axis = width | depth

fn side_of(piece: Piece, axis: Axis) -> Side {
  match axis {
    :width => piece.width
    :depth => piece.depth
  }
}

// The least width or depth of a throat in one of the pieces, or none if that piece has no throat.
pub fn least_in(pieces: [Piece], index: Int) -> Extent? {
  require 0 <= index < pieces.size

  match (least_along(pieces, index, :width), least_along(pieces, index, :depth)) {
    (some(width), some(depth)) => min(width, depth)
    (width, depth) => width else depth
  }
}

fn least_along(pieces: [Piece], index: Int, axis: Axis) -> Extent? {
  require 0 <= index < pieces.size

  Side { bottom, top } = side_of(pieces[index], axis)
  if top < bottom { return top }
  was_wider = pieces[..index].any(lower => {
    side = side_of(lower, axis)
    bottom < max(side.bottom, side.top)
  })

  if was_wider { bottom } else { none }
}

// Whether the piece has a throat that's under `least`.
pub spec fn is_under(pieces: [Piece], index: Int, least: Int) -> Bool {
  least_in(pieces, index) is some(size) and size < least
}

// A width or a depth at one height, as an exact fraction.
spec data Across { over: Int, under: Int }

spec fn across(piece: Piece, axis: Axis, level: Int) -> Across {
  side = side_of(piece, axis)
  Across {
    over: side.bottom * (piece.to - level) + side.top * (level - piece.from),
    under: piece.to - piece.from,
  }
}

spec fn is_less(a: Across, b: Across) -> Bool { a.over * b.under < b.over * a.under }

// Whether the shape pinches to under `least` at a height, from being wider at a lower one.
spec fn pinches(
  piece: Piece,
  level: Int,
  lower: Piece,
  below: Int,
  axis: Axis,
  least: Int,
) -> Bool {
  here = across(piece, axis, level)
  piece.from <= level <= piece.to
    and lower.from <= below <= lower.to
    and below <= level
    and is_less(here, across(lower, axis, below))
    and here.over < least * here.under
}

// Whether no throat is under `least`. It compares every two heights, whatever their sections.
pub spec fn are_at_least(pieces: [Piece], least: Int) -> Bool {
  every i in 0..pieces.size {
    every j in 0..=i {
      every axis: Axis {
        every level: Int {
          every below: Int { not pinches(pieces[i], level, pieces[j], below, axis, least) }
        }
      }
    }
  }
}
