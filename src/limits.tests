import ./balance
import ./bottles { Bottle }
import ./pieces
import ./samples {
  block, cylinder, Drawing, flacon, roomy_limits, rounded, soft_block, Step, tapered, tiny_pump,
  upright,
}
import ./sketches { Sketch }
import ./stacks { mm, Mm, Section, Stack }
import ./walls

fn failed(sketch: Sketch, limits: Limits) -> List<Text> {
  bottle = Bottle(sketch)
  all = readings.of(bottle, walls.measure(bottle), balance.measure(bottle).glass_weight_g)
  limits.failures(all).map(it => "{it.rule.name} {mm(it.span.from)}-{mm(it.span.to)}: {it.figure}")
}

fn exactly(figure: Bound) -> Range { Range { min: figure, max: figure } }

// The flacon is right on every one of these.
fn tight() -> Limits {
  Limits {
    wall_mm: Range { min: 3, max: 5 },
    max_taper_deg: 0,
    allows_ledges: true,
    neck_mm: exactly(16),
    bore_mm: exactly(10),
    glass_weight_g: exactly(99.78),
  }
}

test "a figure that's right on a limit passes" { expect failed(flacon(), tight()) == [] }

test "the neck, the bore and the weight each fail just past their limits" {
  expect failed(flacon(), Limits { ..tight(), neck_mm: exactly(16.01) })
    == ["neck_too_narrow 77.00-80.00: 16.00"]
  expect failed(flacon(), Limits { ..tight(), neck_mm: exactly(15.99) })
    == ["neck_too_wide 77.00-80.00: 16.00"]
  expect failed(flacon(), Limits { ..tight(), bore_mm: exactly(10.01) })
    == ["bore_too_narrow 66.00-80.00: 10.00"]
  expect failed(flacon(), Limits { ..tight(), bore_mm: exactly(9.99) })
    == ["bore_too_wide 80.00-80.00: 10.00"]
  expect failed(flacon(), Limits { ..tight(), glass_weight_g: exactly(99.79) })
    == ["too_light 0.00-80.00: 99.78"]
  expect failed(flacon(), Limits { ..tight(), glass_weight_g: exactly(99.77) })
    == ["too_heavy 0.00-80.00: 99.78"]
}

test "an oval neck has to suit in both width and depth" {
  sketch = Sketch { ..flacon(), outer: [block(70, 46, 30), upright(:oval, 10, 17, 15)] }
  expect failed(sketch, Limits { ..roomy_limits(), neck_mm: exactly(16) })
    == ["neck_too_narrow 77.00-80.00: 15.00", "neck_too_wide 77.00-80.00: 17.00"]
}

fn neck_failures(outer: Stack) -> List<Text> {
  inner: Stack = [cylinder(mm(outer.sum(section => section.height_mm.units)) - 1, 10)]
  sketch = Sketch { ..flacon(), outer, base_mm: 1, inner, pump: tiny_pump() }
  failed(sketch, roomy_limits()).filter(line => line.starts_with("neck"))
}

// At 7 mm, these are 20, 20.003, 13 and 12.997 mm across.
test "a slope is measured from where the neck starts, and rounded against the bottle" {
  expect neck_failures([tapered(cylinder(10, 27), 17, 17)]) == []
  expect neck_failures([tapered(cylinder(10, 27.01), 17, 17)])
    == ["neck_too_wide 7.00-10.00: 20.01"]
  expect neck_failures([tapered(cylinder(10, 12.3), 13.3, 13.3)]) == []
  expect neck_failures([tapered(cylinder(10, 12.29), 13.3, 13.3)])
    == ["neck_too_narrow 7.00-10.00: 12.99"]
}

test "a short bottle is all neck, and beads that are apart fail apart" {
  expect neck_failures([tapered(cylinder(2, 21), 12, 16)])
    == ["neck_too_narrow 0.00-2.00: 12.00", "neck_too_wide 0.00-2.00: 21.00"]
  expect neck_failures([cylinder(7.5, 22), cylinder(2, 16), cylinder(0.5, 21)])
    == ["neck_too_wide 7.00-7.50: 22.00", "neck_too_wide 9.50-10.00: 21.00"]
}

// Just above the inner shoulder, the bore is more than 3 mm from the foot of the neck.
test "walls fail at the heights where they're thin or thick" {
  expect failed(flacon(), Limits { ..tight(), wall_mm: Range { min: 3.01, max: 5 } })
    == ["wall_too_thin 6.00-66.00: 3.00", "wall_too_thin 69.75-80.00: 3.00"]
  expect failed(flacon(), Limits { ..tight(), wall_mm: Range { min: 3, max: 4.5 } })
    == ["wall_too_thick 66.00-66.60: 4.96"]
}

test "the base is held to the thinnest wall" {
  sketch = Sketch { ..flacon(), base_mm: 1, inner: [block(65, 40, 24), cylinder(14, 10)] }
  expect failed(sketch, roomy_limits()) == ["wall_too_thin 0.00-2.00: 1.00"]
}

// Where the wall starts to be too thick, over a base of 20 mm and in a block that's thick all over.
fn thick_from(inner: Stack) -> Mm? {
  outer: Stack = [block(20 + mm(inner.sum(section => section.height_mm.units)), 200, 200)]
  bottle = Bottle(Sketch { ..flacon(), outer, base_mm: 20, inner, pump: tiny_pump() })
  failures = tight().failures(readings.of(bottle, walls.measure(bottle), 0))
  failures.first_where(it => it.rule is :wall_too_thick).map(it => mm(it.span.from))
}

test "the dish ends at the first section that doesn't spread by twice its height, both ways" {
  dish = tapered(cylinder(2, 10), 14, 14)
  expect thick_from([dish, dish]) is none
  expect thick_from([dish, dish, cylinder(2, 14)]) == 24
  expect thick_from([dish, cylinder(0.01, 14), dish]) == 22
  expect thick_from([tapered(cylinder(2, 10), 13.99, 30), dish]) == 20
  expect thick_from([tapered(cylinder(2, 10), 30, 13.99), dish]) == 20
  expect thick_from([tapered(cylinder(2, 14), 10, 10), dish]) == 20
}

test "a taper fails inside or out, whichever way it leans, with the steepest of a run" {
  sketch = Sketch {
    ..flacon(),
    outer: [tapered(block(2, 42, 30), 46, 30), block(68, 46, 30), cylinder(10, 16)],
    inner: [
      block(50, 40, 24),
      tapered(block(5, 40, 24), 40, 20),
      tapered(block(5, 40, 20), 20, 20),
      cylinder(14, 10),
    ],
  }

  expect failed(sketch, Limits { ..roomy_limits(), max_taper_deg: 20 })
    == ["outer_taper 0.00-2.00: 45.00", "inner_taper 56.00-66.00: 63.44"]
  expect failed(sketch, Limits { ..roomy_limits(), max_taper_deg: 45 })
    == ["inner_taper 61.00-66.00: 63.44"]
}

test "a ledge fails unless the glassmaker allows them, even if only the shape changes" {
  smooth = Limits { ..roomy_limits(), allows_ledges: false }
  expect failed(flacon(), smooth)
    == ["outer_ledge 70.00-70.00: 90.00", "inner_ledge 66.00-66.00: 90.00"]

  tube = Sketch {
    ..flacon(),
    outer: [cylinder(40, 16), cylinder(40, 16)],
    inner: [cylinder(74, 10)],
  }

  expect failed(tube, smooth) == []
  expect failed(Sketch { ..tube, outer: [block(40, 16, 16), cylinder(40, 16)] }, smooth)
    == ["outer_ledge 40.00-40.00: 90.00"]
}

// Whether one section makes a ledge on the other, which mustn't depend on which is on top.
fn make_ledge(a: Section, b: Section) -> Bool {
  found = [[a, b], [b, a]].map(pair => {
    outer: Stack = [pair[0], pair[1], block(78, 46, 30)]
    sketch = Sketch { ..flacon(), outer, inner: [cylinder(74, 10)] }
    failed(sketch, Limits { ..roomy_limits(), allows_ledges: false })
      .any(line => line.starts_with("outer_ledge 1.00-"))
  })

  expect found[0] == found[1]
  found[0]
}

test "a change of radius is a ledge, but a round square meets a circle of its width without one" {
  expect not make_ledge(soft_block(1, 20, 16, 5), soft_block(1, 20, 16, 5))
  expect make_ledge(soft_block(1, 20, 16, 5), soft_block(1, 20, 16, 5.01))

  expect not make_ledge(soft_block(1, 16, 16, 8), cylinder(1, 16))
  expect not make_ledge(soft_block(1, 16.01, 16.01, 8), cylinder(1, 16.01))
  expect make_ledge(soft_block(1, 16, 16, 7.99), cylinder(1, 16))
  expect make_ledge(soft_block(1, 16.01, 16.01, 8), cylinder(1, 16))
  expect make_ledge(soft_block(1, 16.01, 16, 8), upright(:oval, 1, 16.01, 16))
}

test "the smallest sharp square still makes a ledge on a circle" {
  expect make_ledge(block(1, 0.01, 0.01), cylinder(1, 0.01))
}

fn corner_failures(outer: Stack, min_corner_mm: LeastCorner) -> List<Text> {
  failed(
    Sketch { ..flacon(), outer, inner: [cylinder(74, 10)] },
    Limits { ..roomy_limits(), min_corner_mm },
  ).filter(line => line.starts_with("corner"))
}

test "a slope is held to the minimum corner at its sharper end, unless it's round at both" {
  expect corner_failures([rounded(block(80, 46, 30), 9, 4)], 4) == []
  expect corner_failures([rounded(block(80, 46, 30), 9, 4)], 4.01)
    == ["corner_too_sharp 0.00-80.00: 4.00"]
  expect corner_failures([rounded(block(80, 46, 30), 4, 9)], 4.01)
    == ["corner_too_sharp 0.00-80.00: 4.00"]

  expect corner_failures([rounded(tapered(block(80, 30.01, 30.01), 16, 16), 15, 8)], 250) == []
  expect corner_failures([rounded(tapered(block(80, 30, 30), 16, 16), 14.99, 8)], 9)
    == ["corner_too_sharp 0.00-80.00: 8.00"]
  expect corner_failures([block(1, 0.01, 0.01), cylinder(79, 16)], 0.01)
    == ["corner_too_sharp 0.00-1.00: 0.00"]
}

test "sharp corners that are apart are listed apart, and the inside's aren't at all" {
  outer: Stack = [soft_block(10, 46, 30, 2), upright(:oval, 60, 46, 12), block(10, 16, 16)]
  expect corner_failures(outer, 3)
    == ["corner_too_sharp 0.00-10.00: 2.00", "corner_too_sharp 70.00-80.00: 0.00"]
  expect failed(samples.soft_flacon(3, 0), Limits { ..roomy_limits(), min_corner_mm: 3 }) == []
}

fn bore_failures(inner: Stack) -> List<Text> {
  sketch = Sketch { ..flacon(), inner, pump: tiny_pump() }
  failed(sketch, roomy_limits()).filter(line => line.starts_with("bore"))
}

test "only a width or a depth that has been greater is a throat" {
  // The depth is 5 mm from the floor up, so only the width pinches, and not under 8 mm.
  expect bore_failures([block(30, 40, 5), block(30, 9, 5), cylinder(14, 10)]) == []
  expect bore_failures([block(30, 40, 5.01), block(30, 9, 5), cylinder(14, 10)])
    == ["bore_too_narrow 36.00-66.00: 5.00"]
}

test "a narrow rim fails though it's no throat, and the maximum bore applies only there" {
  expect bore_failures([cylinder(74, 7)]) == ["bore_too_narrow 80.00-80.00: 7.00"]
  expect bore_failures([block(50, 40, 24), cylinder(10, 20), cylinder(14, 10)]) == []
}

// The plain version: each height where the width or the depth is less than it has been, or that's
// the rim, with that size.
fn bores_of(bottle: Bottle) -> List<(Int, F64)> {
  var found = List<(Int, F64)>(), widest = [0.0, 0.0]
  for piece in bottle.inner {
    for level in piece.from..=piece.to {
      for i, side in [piece.width, piece.depth] {
        grown = F64((side.top - side.bottom) * (level - piece.from)) / F64(piece.height())
        size = F64(side.bottom) + grown
        if size < widest[i] or level == bottle.rim { found.push((level, size)) }
        widest[i] = max(widest[i], size)
      }
    }
  }

  found
}

test "the bore fails in just the sections with a narrow throat, and at a narrow rim" (
  drawing: Drawing,
  step: Step,
) {
  (bottle, least) = (Bottle(drawing.sketch()), Figure(6 + step))
  limits = Limits { ..roomy_limits(), bore_mm: Range { min: least, max: 30 } }
  failures = limits.failures(readings.of(bottle, [], 0)).filter(it => it.rule is :bore_too_narrow)
  narrow = bores_of(bottle).filter(((_, size)) => size < F64(least.units))
  for (level, _) in narrow {
    expect failures.any(it => it.span.from <= level <= it.span.to)
  }

  for Reading { span, figure, .. } in failures {
    inside = narrow.filter(((level, _)) => span.from <= level <= span.to)
    expect inside.map(((_, size)) => size).min() == F64(figure.units)
    for piece in bottle.inner {
      if piece.from < span.to and span.from < piece.to {
        expect inside.any(((level, _)) => piece.from <= level <= piece.to)
      }
    }
  }
}

test "a sloping wall that's right at the limit is one failure" {
  sketch = Sketch {
    ..flacon(),
    outer: [tapered(cylinder(80, 33), 61.37, 61.37)],
    base_mm: 5,
    inner: [tapered(cylinder(75, 29.03), 55.63, 55.63)],
  }

  limits = Limits { ..roomy_limits(), wall_mm: Range { min: 2.81, max: 20 } }
  expect failed(sketch, limits).count(line => line.starts_with("wall_too_thin")) == 1
}

// As many as can be stacked under the highest level.
type Thicknesses = List<Bound> where it.size <= 980

test "a failure never spans over 1 mm at which its rule is kept" (thicknesses: Thicknesses) {
  all = List.filled_by(thicknesses.size, i => {
    Reading {
      rule: :wall_too_thin,
      span: pieces.Span { from: i * 102, to: i * 102 + 102 },
      figure: thicknesses[i],
    }
  })

  failures = tight().failures(all)
  for i, thickness in thicknesses {
    expect failures.any(it => it.span.from < i * 102 + 51 < it.span.to) == (thickness < 3)
  }
}
