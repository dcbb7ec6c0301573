import ./samples { block, cylinder, flacon, tapered }
import ./sketches { Label, Perfume, Sketch }

fn filled_with(label_ml: Label) -> Filling { measure(Bottle(Sketch { ..flacon(), label_ml })) }

// The inside is 57,600 + 350π mm³, and the pump is 320π + 53π mm³. The perfume rises through
// 960 - π mm² from the tube's tip at 7 mm, and through 960 - 16π mm² from 60 mm.
test "the flacon's figures agree with those worked by hand" {
  expect filled_with(50) == Filling {
    capacity_ml: 58.699,
    pump_ml: 1.172,
    air_space_ml: 7.527,
    expansion_ml: 1.65,
    required_air_ml: 3.15,
    holds_label: true,
    fill_height_mm: 58.26,
    warm_fill_height_mm: 59.98,
  }
}

test "a bottle passes with exactly the required air, and fails with any less" {
  exact = filled_with(54.117)
  expect exact.air_space_ml == exact.required_air_ml and exact.holds_label
  expect not filled_with(54.118).holds_label
}

test "a bottle that's only large enough without its pump fails" {
  tight = filled_with(55)
  expect tight.capacity_ml >= 55 + tight.required_air_ml and not tight.holds_label
}

test "perfume that overflows has no height" {
  expect filled_with(57).fill_height_mm is not none and filled_with(57).warm_fill_height_mm is none
  expect filled_with(58).fill_height_mm is none and filled_with(58).air_space_ml == -0.473
}

test "a sketch can say how warm its perfume gets" {
  perfume = Perfume {
    warmest_celsius: 60,
    expansion_percent_per_degree: 0.1,
    air_cushion_percent: 0,
  }

  expect measure(Bottle(Sketch { ..flacon(), perfume })).required_air_ml == 2
}

test "the required air is at least 3 % of the label, rounded up, and isn't added to the rest" {
  mild = Sketch { ..flacon(), perfume: Perfume { warmest_celsius: 30, air_cushion_percent: 1 } }
  filled = measure(Bottle(Sketch { ..mild, label_ml: 50.001 }))
  expect filled.expansion_ml == 0.551 and filled.required_air_ml == 1.501
}

// Half way up, the inside is 30 mm square, so it holds 30 (40² + 40·30 + 30²) / 3 mm³. The tube
// takes 29π of those.
test "the fill height follows a sloping wall" {
  sketch = Sketch {
    ..flacon(),
    label_ml: 36.908,
    outer: [block(70, 46, 46), cylinder(10, 16)],
    inner: [tapered(block(60, 40, 40), 20, 20), cylinder(14, 10)],
  }

  expect measure(Bottle(sketch)).fill_height_mm == 36
}
