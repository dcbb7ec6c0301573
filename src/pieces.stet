// A stack's sections in their places, in hundredths of a millimeter. The geometry works on these.
import ./stacks { Section, Shape, Stack }

// A Level is a height above the table.
pub type Level = Int where 0 <= it <= 100_000
pub type Extent = Int where 1 <= it <= 50_000
pub type Radius = Int where 0 <= it <= 25_000

// The heights between two levels, including both.
pub data Span { from: Level, to: Level } where from <= to

pub spec fn Span.has(self, level: Int) -> Bool { @from <= level <= @to }

// The part from a level up, or none if the span ends at that level or below it.
pub fn Span.above(self, level: Int) -> Span? {
  if @to > level { Span { from: max(@from, level), to: @to } } else { none }
}

pub fn Span.halves(self) -> (Span, Span) {
  middle = (@from + @to) / 2
  (Span { from: @from, to: middle }, Span { from: middle, to: @to })
}

pub type Diameter = Int where 0 <= it <= 50_000

// A horizontal cut through a shape. Its corners are given by their diameter, so that they can be
// fully round at an odd width.
pub data Outline { shape: Shape, width: Extent, depth: Extent, corner_diameter: Diameter = 0 }
  where corner_diameter <= min(width, depth) and (shape is :rectangle or corner_diameter == 0)

// A circle, or a square whose radius is within a rounding of making it one. A sharp square never
// is, however small.
pub fn Outline.is_round(self) -> Bool {
  @width == @depth and (@shape is :oval or @corner_diameter >= max(@width - 1, 1))
}

// How a width or a depth changes from the bottom of a piece to its top.
pub data Side { bottom: Extent, top: Extent }

// How the radius of its corners does.
pub data Rounding { bottom: Radius, top: Radius }

pub const sharp = Rounding { bottom: 0, top: 0 }

// A section in its place.
pub data Piece {
  shape: Shape,
  from: Level,
  to: Level,
  width: Side,
  depth: Side,
  corner: Rounding = sharp,
}
  where from < to
    and 2 * corner.bottom <= min(width.bottom, depth.bottom)
    and 2 * corner.top <= min(width.top, depth.top)
    and (shape is :rectangle or corner == sharp)

// Whether these are the stack's own sections, each standing on the one before.
pub spec fn is_placed(pieces: [Piece], stack: [Section]) -> Bool {
  pieces.size == stack.size
    and (every i in 0..pieces.size { is_piece_of(pieces[i], stack[i]) })
    and every i in 1..pieces.size { pieces[i].from == pieces[i - 1].to }
}

pub spec fn is_piece_of(piece: Piece, section: Section) -> Bool {
  top = section.top else section.bottom
  piece.shape == section.shape
    and piece.to - piece.from == section.height_mm.units
    and piece.width.bottom == section.bottom.width_mm.units
    and piece.depth.bottom == section.bottom.depth_mm.units
    and piece.width.top == top.width_mm.units
    and piece.depth.top == top.depth_mm.units
    and piece.corner.bottom == section.bottom.corner_mm.units
    and piece.corner.top == top.corner_mm.units
}

// Whether a rectangle is a square whose radius is half its width, rounded down, and isn't 0.
pub spec fn is_round_square(width: Int, depth: Int, radius: Int) -> Bool {
  width == depth and radius == width / 2 and radius > 0
}

// Whether it's a rectangle that isn't round at both ends.
pub spec fn Piece.has_corners(self) -> Bool {
  @shape is :rectangle
    and not (is_round_square(@width.bottom, @depth.bottom, @corner.bottom)
      and is_round_square(@width.top, @depth.top, @corner.top))
}

// Whether no corner's radius is under `least`, at any height.
pub spec fn have_corners_of_at_least(pieces: [Piece], least: Int) -> Bool {
  every piece in pieces {
    every level in piece.from..=piece.to {
      if piece.has_corners() {
        piece.corner.bottom * (piece.to - level) + piece.corner.top * (level - piece.from)
          >= least * (piece.to - piece.from)
      }
    }
  }
}

pub fn place(stack: Stack, start: Level) -> List<Piece> {
  claim is_placed(result, stack) and result[0].from == start
  claim result[result.size - 1].to > start

  var pieces = List<Piece>(), from = start
  for Section { shape, height_mm, bottom, top } in stack {
    end = top else bottom
    to = from + height_mm.units
    width = Side { bottom: bottom.width_mm.units, top: end.width_mm.units }
    depth = Side { bottom: bottom.depth_mm.units, top: end.depth_mm.units }
    corner = Rounding { bottom: bottom.corner_mm.units, top: end.corner_mm.units }
    pieces.push(Piece { shape, from, to, width, depth, corner })
    from = to
  }

  pieces
}

pub fn Piece.height(self) -> Int { @to - @from }
pub fn Piece.span(self) -> Span { Span { from: @from, to: @to } }

pub fn Piece.bottom(self) -> Outline {
  Outline {
    shape: @shape,
    width: @width.bottom,
    depth: @depth.bottom,
    corner_diameter: 2 * @corner.bottom,
  }
}

pub fn Piece.top(self) -> Outline {
  Outline { shape: @shape, width: @width.top, depth: @depth.top, corner_diameter: 2 * @corner.top }
}

pub fn Piece.is_upright(self) -> Bool {
  @width.bottom == @width.top and @depth.bottom == @depth.top and @corner.bottom == @corner.top
}

// A side's size at a level, times the piece's height so that it's a whole number.
pub fn Piece.scaled(self, side: Side, level: Level) -> Int {
  side.bottom * (@to - level) + side.top * (level - @from)
}

pub fn Piece.covers(self, span: Span) -> Bool { @from <= span.from and span.to <= @to }
