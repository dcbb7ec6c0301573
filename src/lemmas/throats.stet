// Why looking at the ends of each piece finds every throat.
part of throats

proof fn pinch_is_found(
  pieces: [Piece],
  i: Int,
  level: Int,
  j: Int,
  below: Int,
  axis: Axis,
  least: Int,
) {
  require 0 <= j <= i < pieces.size, pinches(pieces[i], level, pieces[j], below, axis, least)

  claim is_under(pieces, i, least)

  (side, lower) = (side_of(pieces[i], axis), side_of(pieces[j], axis))
  (here, there) = (across(pieces[i], axis, level), across(pieces[j], axis, below))
  (narrowest, widest) = (min(side.bottom, side.top), max(lower.bottom, lower.top))
  prove narrowest * here.under <= here.over
  prove there.over <= widest * there.under
  prove narrowest < least
  prove narrowest < widest
}

pub proof fn none_is_missed(pieces: [Piece], least: Int) {
  require every i in 0..pieces.size { not is_under(pieces, i, least) }

  claim are_at_least(pieces, least)

  prove every i in 0..pieces.size {
    every j in 0..=i {
      every axis: Axis {
        every level: Int {
          every below: Int {
            if pinches(pieces[i], level, pieces[j], below, axis, least) {
              is_under(pieces, i, least)
            }
          }
        }
      }
    }
  } by {
    pinch_is_found(pieces, i, level, j, below, axis, least)
  }
}
