// What the claims mean by a volume. It's worked out from the sketch's own numbers, with no rounding
// and none of the code that measures a bottle.
part lemmas/volumes

import ./bottles { Bottle }
import ./pieces { is_piece_of, is_placed, Piece }
import ./sketches { Pump, Sketch }
import ./stacks { Length, Mm, Section }
import ./volume_bounds { six_boxes, six_corner_boxes }  // only for the lemmas

// In trillionths. π is between these two.
pub const pi_below = 3_141_592_653_589
pub const pi_above = 3_141_592_653_590

// Volumes here are in a unit so small that they're whole numbers.
pub const picoliter = 24_000_000_000_000
pub spec fn microliters(count: Int) -> Int { count * 1_000_000 * picoliter }

// The room that's left once the pump and the perfume are in, and the perfume has warmed and has its
// cushion of air. Those two count as at least 3 % of the label.
pub spec fn spare_room(sketch: Sketch) -> Int {
  perfume = sketch.perfume
  growth = perfume.expansion_percent_per_degree.units * (perfume.warmest_celsius - 20)
  needed = sketch.label_ml.units * max(growth + perfume.air_cushion_percent.units, 3_000) * 10
  of_air(sketch) - needed * picoliter
}

// The air that's over the cool perfume, with the pump in. π is taken against the bottle.
pub spec fn of_air(sketch: Sketch) -> Int {
  of_stack(sketch.inner, pi_below)
    - of_pump(sketch.pump, pi_above)
    - microliters(sketch.label_ml.units)
}

// Whether that's at least 3 % of the label, whatever the sketch says of its perfume.
pub spec fn has_least_air(sketch: Sketch) -> Bool {
  100 * of_air(sketch) >= 3 * microliters(sketch.label_ml.units)
}

// The glass, with π taken to make it the most.
pub spec fn of_glass(sketch: Sketch) -> Int {
  of_stack(sketch.outer, pi_above) - of_stack(sketch.inner, pi_below)
}

pub spec fn of_pump(pump: Pump, pi: Int) -> Int {
  of_cylinder(pump.body_diameter_mm, pump.body_length_mm, pi)
    + of_cylinder(pump.tube_diameter_mm, pump.tube_length_mm, pi)
}

spec fn of_cylinder(diameter: Length, length: Length, pi: Int) -> Int {
  6 * pi * diameter.units * diameter.units * length.units
}

pub spec fn of_stack(stack: [Section], pi: Int) -> Int {
  stack.sum(section => of_section(section, pi))
}

// An oval covers π/4 of the rectangle around it. A rounded corner covers π/4 of the square of its
// radius, so the four of them take (4 - π) such squares from a rectangle.
spec fn of_section(section: Section, pi: Int) -> Int {
  quarters = if section.shape is :oval { pi } else { 4_000_000_000_000 }
  corners = section.height_mm.units * six_mean_squares(section) * 4 * (4_000_000_000_000 - pi)
  section.height_mm.units * six_mean_areas(section) * quarters - corners
}

spec fn six_mean_areas(section: Section) -> Int {
  (bottom, top) = (section.bottom, section.top else section.bottom)
  six_mean_products(ramp(bottom.width_mm, top.width_mm), ramp(bottom.depth_mm, top.depth_mm))
}

spec fn six_mean_squares(section: Section) -> Int {
  radius = ramp(section.bottom.corner_mm, (section.top else section.bottom).corner_mm)
  six_mean_products(radius, radius)
}

// A size that changes evenly from a section's bottom to its top.
pub spec data Ramp { start: Int, growth: Int }

spec fn ramp(bottom: Mm, top: Mm) -> Ramp {
  Ramp { start: bottom.units, growth: top.units - bottom.units }
}

// The integral of one size times another, from the bottom to the top, times six.
spec fn six_mean_products(a: Ramp, b: Ramp) -> Int {
  6 * a.start * b.start + 3 * (a.start * b.growth + b.start * a.growth) + 2 * a.growth * b.growth
}

// The products at the middles of the lowest `count` of `n` equal slices, added up, times 4n².
spec fn sliced(a: Ramp, b: Ramp, n: Int, count: Int) -> Int {
  if count <= 0 { return 0 }
  a_there = 2 * n * a.start + (2 * count - 1) * a.growth
  b_there = 2 * n * b.start + (2 * count - 1) * b.growth
  sliced(a, b, n, count - 1) + a_there * b_there
}

// So that the integral isn't taken on trust: the mean of n slices differs from it by the product
// of the growths over 12n², which vanishes as the slices get thinner.
pub proof fn slices_approach_the_integral(a: Ramp, b: Ramp, n: Int) {
  require n > 0

  claim 3 * sliced(a, b, n, n) == 2 * n * n * n * six_mean_products(a, b) - n * a.growth * b.growth

  slices_add_up(a, b, n, n)
}
