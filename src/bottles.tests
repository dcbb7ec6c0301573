import ./samples { block, cylinder, flacon }

fn refusal(fault: Fault, from: Level, to: Level) -> Refusal {
  Refusal { fault, heights: [Span { from, to }] }
}

fn why_refused(sketch: Sketch) -> Refusal? {
  _ = Bottle(sketch) catch why { return why }
  none
}

test "a sound sketch makes a bottle, whose pump hangs from the rim" {
  bottle = Bottle(flacon())
  expect (bottle.floor, bottle.rim) == (600, 8000)
  expect bottle.pump.map(piece => (piece.from, piece.to)) == [(700, 6000), (6000, 8000)]
}

test "an inner shape can't come through the side or the top" {
  wide = Sketch { ..flacon(), inner: [block(60, 47, 24), cylinder(14, 10)] }
  expect why_refused(wide) == refusal(:shapes_cross, 600, 6600)
  expect why_refused(Sketch { ..flacon(), base_mm: 7 }) == refusal(:shapes_cross, 8000, 8100)
  expect why_refused(Sketch { ..flacon(), base_mm: 100 }) == refusal(:shapes_cross, 10_000, 17_400)
}

test "a bottle needs an opening" {
  expect why_refused(Sketch { ..flacon(), base_mm: 5 }) == refusal(:no_opening, 7900, 8000)
}

test "the pump has to fit" {
  var sketch = flacon()
  sketch.pump.tube_length_mm = 54
  expect why_refused(sketch) is none
  sketch.pump.tube_length_mm = 54.01
  expect why_refused(sketch) == refusal(:pump_too_long, 599, 600)
  sketch.pump.tube_length_mm = 500
  expect why_refused(sketch) == refusal(:pump_too_long, 0, 600)

  sketch = flacon()
  sketch.pump.body_diameter_mm = 10
  expect why_refused(sketch) == refusal(:pump_too_wide, 6600, 8000)
}

test "any sketch makes a bottle, or is refused at some height" (sketch: Sketch) {
  expect why_refused(sketch)?.heights.is_empty() != true
}
