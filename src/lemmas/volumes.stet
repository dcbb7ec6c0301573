// Why the volumes that the code adds up are within a hair of the exact ones, on the safe side.
part of volumes

proof fn slices_add_up(a: Ramp, b: Ramp, n: Int, count: Int) {
  require count >= 0

  decreases count

  claim 3 * sliced(a, b, n, count)
    == 12 * n * n * count * a.start * b.start
      + 6 * n * count * count * (a.start * b.growth + b.start * a.growth)
      + count * (4 * count * count - 1) * a.growth * b.growth

  if count > 0 { slices_add_up(a, b, n, count - 1) }
}

// The code's bounds are off by at most 5 pl for each level of height.
spec fn slack(height: Int) -> Int { 5 * height * picoliter }

proof fn piece_is_bounded(piece: Piece, section: Section) {
  require is_piece_of(piece, section)

  claim 0
    <= of_section(section, pi_below) - volume_bounds.at_least(piece) * picoliter
    <= slack(piece.to - piece.from)
  claim 0
    <= volume_bounds.at_most(piece) * picoliter - of_section(section, pi_above)
    <= slack(piece.to - piece.from)

  (boxes, corners) = (six_boxes(piece), six_corner_boxes(piece))
  prove boxes == section.height_mm.units * six_mean_areas(section)
  prove corners == 4 * section.height_mm.units * six_mean_squares(section)
  boxes_are_bounded(piece)

  // The exact volume can be written in the code's terms, at either bound of π.
  prove of_section(section, pi_below) == of_boxes(piece, pi_below)
  prove of_section(section, pi_above) == of_boxes(piece, pi_above)
}

spec fn of_boxes(piece: Piece, pi: Int) -> Int {
  if piece.shape is :oval { return six_boxes(piece) * pi }
  six_boxes(piece) * 4_000_000_000_000 - six_corner_boxes(piece) * (4_000_000_000_000 - pi)
}

proof fn boxes_are_bounded(piece: Piece) {
  spec height = piece.to - piece.from
  claim 0 <= of_boxes(piece, pi_below) - volume_bounds.at_least(piece) * picoliter <= slack(height)
  claim 0 <= volume_bounds.at_most(piece) * picoliter - of_boxes(piece, pi_above) <= slack(height)

  prove 0 <= six_boxes(piece) <= height * 15_000_000_000
  corners_are_in_boxes(piece)
}

proof fn corners_are_in_boxes(piece: Piece) {
  claim 0 <= six_corner_boxes(piece) <= six_boxes(piece)

  (bottom, top) = (2 * piece.corner.bottom, 2 * piece.corner.top)
  (width, depth) = (piece.width, piece.depth)
  prove bottom * bottom <= width.bottom * depth.bottom
  prove top * top <= width.top * depth.top
  prove (bottom + top) * (bottom + top) <= (width.bottom + width.top) * (depth.bottom + depth.top)
}

pub proof fn stack_is_bounded(pieces: [Piece], stack: [Section]) {
  require is_placed(pieces, stack), pieces.size > 0

  decreases pieces.size

  spec most = slack(pieces[pieces.size - 1].to - pieces[0].from)
  claim 0
    <= of_stack(stack, pi_below) - pieces.sum(piece => volume_bounds.at_least(piece)) * picoliter
    <= most
  claim 0
    <= pieces.sum(piece => volume_bounds.at_most(piece)) * picoliter - of_stack(stack, pi_above)
    <= most

  last = pieces.size - 1
  piece_is_bounded(pieces[last], stack[last])
  if last > 0 { stack_is_bounded(pieces[..last], stack[..last]) }
}

proof fn rod_is_bounded(piece: Piece, diameter: Length, length: Length) {
  require bottles.is_rod(piece, diameter, length)

  claim 0
    <= volume_bounds.at_most(piece) * picoliter - of_cylinder(diameter, length, pi_above)
    <= slack(length.units)

  prove 0 <= six_boxes(piece) <= length.units * 15_000_000_000
}

pub proof fn pump_is_bounded(bottle: Bottle) {
  spec measured = bottle.pump.sum(piece => volume_bounds.at_most(piece)) * picoliter
  claim 0 <= measured - of_pump(bottle.sketch.pump, pi_above) <= slack(bottle.rim)

  pump = bottle.sketch.pump
  rod_is_bounded(bottle.pump[0], pump.tube_diameter_mm, pump.tube_length_mm)
  rod_is_bounded(bottle.pump[1], pump.body_diameter_mm, pump.body_length_mm)
}
