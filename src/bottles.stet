// A sketch whose shapes make a bottle. Everything that's measured is measured on one of these.
import ./crossings
import ./pieces { Level, Outline, Piece, Side, Span }
import ./sketches { Pump, Sketch }
import ./stacks { Length }

pub type Bottle {
  pub readonly sketch: Sketch,
  pub readonly outer: List<Piece>,
  pub readonly inner: List<Piece>,
  pub readonly pump: List<Piece>,  // what's below the rim
  pub readonly floor: Level,       // where the inside starts, on top of the base
  pub readonly dish_top: Level,    // where its dish ends, or `floor` if it has none
  pub readonly rim: Level,
}
  claim pieces.is_placed(@outer, @sketch.outer) and pieces.is_placed(@inner, @sketch.inner)
  claim @floor == @sketch.base_mm.units
  // The inner shape doesn't cross or touch the outer one, at its sides, its base or its top.
  claim crossings.stays_inside(@inner, @outer)
  claim @inner.size > 0 and @outer.size > 0 and 0 < @floor < @rim
  claim @inner[0].from == @floor and @inner[@inner.size - 1].to == @rim
  claim @outer[0].from == 0 and @outer[@outer.size - 1].to == @rim
  // The pieces of the dish lie below `dish_top`, and the others above it.
  claim every i, piece in @inner {
    if is_in_dish(@inner, i) { piece.to <= @dish_top } else { @dish_top <= piece.from }
  }
  // The pump is the sketch's. Its body hangs from the rim, and its tube from the body.
  claim @pump.size == 2 and @pump[1].to == @rim and @pump[0].to == @pump[1].from
  claim is_rod(@pump[1], @sketch.pump.body_diameter_mm, @sketch.pump.body_length_mm)
  claim is_rod(@pump[0], @sketch.pump.tube_diameter_mm, @sketch.pump.tube_length_mm)
  // It doesn't reach below the floor, or touch the glass beside it.
  claim @pump[0].from >= @floor and crossings.stays_inside(@pump, @inner)

pub spec fn is_rod(piece: Piece, diameter: Length, length: Length) -> Bool {
  piece.shape is :oval
    and piece.to - piece.from == length.units
    and piece.width.bottom == diameter.units
    and piece.width.top == diameter.units
    and piece.depth == piece.width
}

// Whether an inner piece is part of the dish, which is the shallow bottom of the inside. Its width
// and its depth grow by at least twice its height, and so do those of every piece below it.
pub spec fn is_in_dish(inner: [Piece], index: Int) -> Bool {
  0 <= index < inner.size and every i in 0..=index {
    inner[i].width.top - inner[i].width.bottom >= 2 * (inner[i].to - inner[i].from)
      and inner[i].depth.top - inner[i].depth.bottom >= 2 * (inner[i].to - inner[i].from)
  }
}

pub table Fault | message: Str {
  shapes_cross  | "The inner shape crosses or touches the outer one."
  no_opening    | "The inner shape ends below the rim, so the bottle has no opening."
  pump_too_long | "The pump reaches below the bottom of the inner shape."
  pump_too_wide | "The pump touches the glass."
}

pub data Refusal { fault: Fault, heights: List<Span> }

pub fn Bottle.new(sketch: Sketch) -> Bottle {
  claim if succeeds { result.sketch == sketch }

  floor: Level = sketch.base_mm.units
  (outer, inner) = (pieces.place(sketch.outer, 0), pieces.place(sketch.inner, floor))
  (rim, mouth) = (outer[outer.size - 1].to, inner[inner.size - 1].to)

  var crossed = crossings.find(inner, outer)
  if mouth > rim { crossed.push(Span { from: max(rim, floor), to: mouth }) }
  refuse_any(:shapes_cross, crossed)
  if mouth < rim {
    fail Refusal { fault: :no_opening, heights: [Span { from: mouth, to: rim }] }
  }

  pump = hang(sketch.pump, floor, rim)
  refuse_any(:pump_too_wide, crossings.find(pump, inner))
  dish_top = inner.first_where(piece => not is_shallow(piece))?.from else rim
  Bottle { sketch, outer, inner, pump, floor, dish_top, rim }
}

fn is_shallow(piece: Piece) -> Bool {
  min(piece.width.top - piece.width.bottom, piece.depth.top - piece.depth.bottom)
    >= 2 * piece.height()
}

// The inside, at the rim.
pub fn Bottle.bore(self) -> Outline { @inner[@inner.size - 1].top() }

fn refuse_any(fault: Fault, heights: [Span]) {
  if not heights.is_empty() { fail Refusal { fault, heights } }
}

// A pump that fits where it hangs can also be put in, since it's no wider at the bottom.
fn hang(pump: Pump, floor: Level, rim: Level) -> List<Piece> {
  joint = rim - pump.body_length_mm.units
  tip = joint - pump.tube_length_mm.units
  if tip < floor {
    fail Refusal { fault: :pump_too_long, heights: [Span { from: max(tip, 0), to: floor }] }
  }

  [rod(pump.tube_diameter_mm, tip, joint), rod(pump.body_diameter_mm, joint, rim)]
}

fn rod(diameter: Length, from: Level, to: Level) -> Piece {
  side = Side { bottom: diameter.units, top: diameter.units }
  Piece { shape: :oval, from, to, width: side, depth: side }
}
