// Why the volumes that the code adds up are within a hair of the exact ones, on the safe side.
part of volumes

proof fn slices_add_up(section: Section, n: Int, count: Int) {
  require count >= 0

  decreases count

  spec (width, depth) = (section.bottom.width_mm.units, section.bottom.depth_mm.units)
  spec (wider, deeper) = (widening(section), deepening(section))
  claim 3 * sliced(section, n, count)
    == 12 * n * n * count * width * depth
      + 6 * n * count * count * (width * deeper + depth * wider)
      + count * (4 * count * count - 1) * wider * deeper

  if count > 0 { slices_add_up(section, n, count - 1) }
}

// The code's bounds are off by at most 5 pl for each level of height.
spec fn slack(height: Int) -> Int { 5 * height * picoliter }

proof fn piece_is_bounded(piece: Piece, section: Section) {
  require stacks.is_piece_of(piece, section)

  claim 0
    <= of_section(section, pi_below) - piece.volume_at_least() * picoliter
    <= slack(piece.to - piece.from)
  claim 0
    <= piece.volume_at_most() * picoliter - of_section(section, pi_above)
    <= slack(piece.to - piece.from)

  prove piece.six_boxes() == section.height_mm.units * six_mean_areas(section)
  prove 0 <= piece.six_boxes() <= (piece.to - piece.from) * 15_000_000_000
  prove piece.six_corner_boxes() == 4 * section.height_mm.units * six_mean_squares(section)
  prove 0 <= piece.six_corner_boxes() <= (piece.to - piece.from) * 15_000_000_000
}

pub proof fn stack_is_bounded(pieces: [Piece], stack: [Section]) {
  require stacks.is_placed(pieces, stack), pieces.size > 0

  decreases pieces.size

  spec most = slack(pieces[pieces.size - 1].to - pieces[0].from)
  claim 0
    <= of_stack(stack, pi_below) - pieces.sum(piece => piece.volume_at_least()) * picoliter
    <= most
  claim 0
    <= pieces.sum(piece => piece.volume_at_most()) * picoliter - of_stack(stack, pi_above)
    <= most

  last = pieces.size - 1
  piece_is_bounded(pieces[last], stack[last])
  if last > 0 { stack_is_bounded(pieces[..last], stack[..last]) }
}

proof fn rod_is_bounded(piece: Piece, diameter: Length, length: Length) {
  require bottles.is_rod(piece, diameter, length)

  claim 0
    <= piece.volume_at_most() * picoliter - of_cylinder(diameter, length, pi_above)
    <= slack(length.units)

  prove 0 <= piece.six_boxes() <= length.units * 15_000_000_000
}

pub proof fn pump_is_bounded(bottle: Bottle) {
  spec measured = bottle.pump.sum(piece => piece.volume_at_most()) * picoliter
  claim 0 <= measured - of_pump(bottle.sketch.pump, pi_above) <= slack(bottle.rim)

  pump = bottle.sketch.pump
  rod_is_bounded(bottle.pump[0], pump.tube_diameter_mm, pump.tube_length_mm)
  rod_is_bounded(bottle.pump[1], pump.body_diameter_mm, pump.body_length_mm)
}
