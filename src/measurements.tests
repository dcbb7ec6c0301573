// The plain version cuts a sketch into slices of 0.01 mm, and pours the perfume in from the bottom.
import math { pi }
import ./samples { Drawing }
import ./sketches { Sketch }
import ./stacks { Section }

// In mm², at a height above the bottom of the stack.
fn area_at(stack: [Section], height: F64) -> F64 {
  var left = height
  for section in stack {
    up = left / F64(section.height_mm)
    if 0.0 <= up < 1.0 {
      top = section.top else section.bottom
      width = F64(section.bottom.width_mm) * (1.0 - up) + F64(top.width_mm) * up
      depth = F64(section.bottom.depth_mm) * (1.0 - up) + F64(top.depth_mm) * up
      if section.shape is :oval { return pi * width * depth / 4.0 }
      radius = F64(section.bottom.corner_mm) * (1.0 - up) + F64(top.corner_mm) * up
      return width * depth - 4.0 * (radius * radius - pi * radius * radius / 4.0)
    }

    left -= F64(section.height_mm)
  }

  0.0
}

fn pump_area_at(sketch: Sketch, below_rim: F64) -> F64 {
  pump = sketch.pump
  if below_rim > F64(pump.body_length_mm) + F64(pump.tube_length_mm) { return 0.0 }
  diameter = if below_rim > F64(pump.body_length_mm) {
    pump.tube_diameter_mm
  } else {
    pump.body_diameter_mm
  }

  pi * F64(diameter).powi(2) / 4.0
}

data Sliced { grams: F64, center: F64, fill_height: F64? }

fn sliced(sketch: Sketch, ml: F64) -> Sliced {
  slices = sketch.outer.sum(section => section.height_mm.units)
  rim = F64(slices) / 100.0
  var grams = F64(sketch.pump.weight_g), left = ml
  var moment = grams * (rim + F64(sketch.pump.center_above_rim_mm))
  var fill_height: F64? = none
  for slice in 0..slices {
    height = (F64(slice) + 0.5) / 100.0
    inside = area_at(sketch.inner, height - F64(sketch.base_mm))
    glass_ml = (area_at(sketch.outer, height) - inside) / 1e5
    poured = min((inside - pump_area_at(sketch, rim - height)) / 1e5, left)
    left -= poured
    if poured > 0.0 and left == 0.0 { fill_height = F64(slice + 1) / 100.0 }
    weight = glass_ml * 2.5 + poured * F64(sketch.perfume.grams_per_ml)
    grams += weight
    moment += weight * height
  }

  Sliced { grams, center: moment / grams, fill_height }
}

fn is_within(figure: F64, plain: F64, margin: F64) -> Bool { (figure - plain).abs() <= margin }

test "a sound sketch is accepted, and weighs and tips as its slices do" (drawing: Drawing) {
  sketch = drawing.sketch()
  weighed = Measurements(Bottle(sketch)).balance
  foot = sketch.outer[0].bottom
  to_edge = F64(min(foot.width_mm, foot.depth_mm)) / 2.0
  for (stance, ml) in [(weighed.empty, 0.0), (weighed.filled, F64(sketch.label_ml))] {
    plain = sliced(sketch, ml)
    expect is_within(F64(stance.weight_g), plain.grams, 0.006)
    expect is_within(F64(stance.center_of_mass_mm), plain.center, 0.006)

    // The angle is rounded down.
    angle = (to_edge / plain.center).atan().to_degrees()
    expect is_within(F64(stance.tipping_angle_deg), angle - 0.005, 0.006)
  }
}

test "the perfume rises as high as it does in slices, cool and warm" (drawing: Drawing) {
  sketch = drawing.sketch()
  filled = Measurements(Bottle(sketch)).filling
  cool = F64(sketch.label_ml)
  warm = cool + F64(filled.expansion_ml)
  expect is_within(warm, cool * 1.033 + 0.0005, 0.00051)
  for (height, ml) in [(filled.fill_height_mm, cool), (filled.warm_fill_height_mm, warm)] {
    match height {
      some(found) =>
        expect sliced(sketch, ml).fill_height is some(plain) and is_within(F64(found), plain, 0.011)
      // The capacity and the pump are each rounded by up to 1 µl, against the bottle.
      none => expect sliced(sketch, ml + 0.002).fill_height is none
    }
  }
}
