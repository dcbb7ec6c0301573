// Why the rounded figures at a part's two ends give the verdict for every height between them.
part of necks

// A limit is a whole number of hundredths, so rounding against the bottle never crosses it.
proof fn rounding_is_fair(piece: Piece, side: Side, level: Level, least: Int, most: Int) {
  require piece.from <= level <= piece.to

  spec (scaled, height) = (piece.scaled(side, level), piece.height())
  claim (scaled / height < least) == (excess(piece, side, level, least) < 0)
  claim ((scaled + height - 1) / height > most) == (excess(piece, side, level, most) > 0)
}

proof fn worst_is_at_an_end(piece: Piece, side: Side, start: Int, size: Int) {
  require piece.from <= start <= piece.to

  claim every level in start..=piece.to {
    if excess(piece, side, level, size) < 0 {
      excess(piece, side, start, size) < 0 or side.top < size
    }
  }

  claim every level in start..=piece.to {
    if excess(piece, side, level, size) > 0 {
      excess(piece, side, start, size) > 0 or side.top > size
    }
  }
}

pub proof fn part_is_exact(piece: Piece, rim: Level, least: Int, most: Int) {
  claim if part_of(piece, rim) is some(found) {
    (found.narrowest < least) == is_narrow(piece, rim, least)
      and (found.widest > most) == is_wide(piece, rim, most)
  }

  if part_of(piece, rim) is some(Part { span, narrowest, widest }) {
    rounding_is_fair(piece, piece.width, span.from, least, most)
    rounding_is_fair(piece, piece.depth, span.from, least, most)
    prove (narrowest < least)
      == (is_under(piece, span.from, least) or is_under(piece, piece.to, least))
    prove (widest > most) == (is_over(piece, span.from, most) or is_over(piece, piece.to, most))
    worst_is_at_an_end(piece, piece.width, span.from, least)
    worst_is_at_an_end(piece, piece.depth, span.from, least)
    worst_is_at_an_end(piece, piece.width, span.from, most)
    worst_is_at_an_end(piece, piece.depth, span.from, most)
  }
}
