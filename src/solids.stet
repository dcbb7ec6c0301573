// Volumes and moments in floating point, for the fill height and the balance. No verdict depends on
// them.
import math { pi }
import ./pieces { Level, Piece, Side }

// In ml, and ml times mm above the table.
pub data Solid { volume: F64, moment: F64 }

pub fn Solid.without(self, hollow: Solid) -> Solid {
  Solid { volume: @volume - hollow.volume, moment: @moment - hollow.moment }
}

// The part of a shape that's below a level. Simpson's rule is exact here, because a piece's area is
// a quadratic of the height.
pub fn solid_below(pieces: [Piece], level: Level) -> Solid {
  var volume = 0.0, moment = 0.0
  for piece in pieces {
    if piece.from >= level { continue }
    (from, to) = (F64(piece.from), F64(min(piece.to, level)))
    for (at, weight) in [(from, 1.0), ((from + to) / 2.0, 4.0), (to, 1.0)] {
      share = area_at(piece, at) * weight * (to - from) / 6.0
      volume += share
      moment += share * at
    }
  }

  Solid { volume: volume / 1e9, moment: moment / 1e11 }
}

fn area_at(piece: Piece, level: F64) -> F64 {
  up = (level - F64(piece.from)) / F64(piece.height())
  box = partway(piece.width, up) * partway(piece.depth, up)
  radius = F64(piece.corner.bottom) + F64(piece.corner.top - piece.corner.bottom) * up
  match piece.shape {
    :rectangle => box - (4.0 - pi) * radius * radius
    :oval => box * pi / 4.0
  }
}

fn partway(side: Side, up: F64) -> F64 { F64(side.bottom) + F64(side.top - side.bottom) * up }
