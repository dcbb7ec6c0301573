import ./samples { block, cylinder, flacon, tapered }
import ./sketches { Pump }

// The glass is 96,600 mm³ at 35 mm and 640π at 75, less 57,600 at 36 and 350π at 73. The pump is
// 12 g at 80 mm, and the perfume is 42.5 g at 32.12 mm. The foot's nearest edge is 15 mm away.
test "the flacon's figures agree with those worked by hand" {
  expect measure(Bottle(flacon())) == Balance {
    glass_weight_g: 99.78,
    empty: Stance { weight_g: 111.78, center_of_mass_mm: 39.41, tipping_angle_deg: 20.83 },
    filled: Stance { weight_g: 154.28, center_of_mass_mm: 37.4, tipping_angle_deg: 21.85 },
  }
}

fn tipping_angle(sketch: Sketch) -> Degrees { measure(Bottle(sketch)).filled.tipping_angle_deg }

test "a narrow foot or a tall cap makes a bottle tip sooner" {
  outer: stacks.Stack = [tapered(block(2, 46, 10), 46, 30), block(68, 46, 30), cylinder(10, 16)]
  expect tipping_angle(Sketch { ..flacon(), outer }) == 7.5

  pump = Pump { ..flacon().pump, weight_g: 60, center_above_rim_mm: 20 }
  expect tipping_angle(Sketch { ..flacon(), pump }) == 15.67
}

test "an overfilled bottle weighs what fits in it" {
  expect measure(Bottle(Sketch { ..flacon(), label_ml: 500 })).filled.weight_g == 160.68
}

test "the smallest bottle can be weighed" {
  sketch = Sketch {
    ..flacon(),
    outer: [cylinder(0.03, 0.03)],
    base_mm: 0.01,
    inner: [cylinder(0.02, 0.02)],
    pump: Pump {
      body_diameter_mm: 0.01,
      body_length_mm: 0.01,
      tube_diameter_mm: 0.01,
      tube_length_mm: 0.01,
      weight_g: 0,
    },
  }

  expect measure(Bottle(sketch)).glass_weight_g == 0.01
}
