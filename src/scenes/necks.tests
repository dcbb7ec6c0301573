// Verdicts on the neck and the bore.
import server/scenarios
import ../main { with_server }
import ../samples { block, cylinder, flacon, tapered }
import ../sketches { Pump, Sketch }
import ../stacks { Length, Stack }
import ./helpers { ann_and_bo, bos_terms, failures, figure_at, judged, set_terms, total }

fn necked(neck: Stack) -> Sketch { Sketch { ..flacon(), outer: [block(70, 46, 30)] + neck } }

fn short_necked(height: Length) -> Sketch {
  Sketch {
    ..necked([cylinder(height, 16)]),
    inner: [block(60, 40, 24), cylinder(height + 4, 10)],
    pump: Pump { ..flacon().pump, tube_length_mm: 30 },
  }
}

fn pinched_to(throat: Length) -> Sketch {
  Sketch {
    ..flacon(),
    inner: [block(60, 40, 24), cylinder(3, throat), cylinder(11, 10)],
    pump: Pump { ..flacon().pump, body_length_mm: 8, tube_length_mm: 60 },
  }
}

test "a chamfer or a lip doesn't hide a neck that's too wide or too narrow" with scenarios {
  with_server(() => {
    (ann, bo) = ann_and_bo()
    chamfered = necked([cylinder(8.5, 23), tapered(cylinder(1.5, 23), 20, 20)])
    expect failures(judged(ann, chamfered)) == ["neck_too_wide 77.00-80.00: 23.00"]
    expect failures(judged(ann, necked([cylinder(9.99, 23), cylinder(0.01, 16)])))
      == ["neck_too_wide 77.00-79.99: 23.00"]
    expect figure_at(judged(ann, necked([cylinder(7, 23), cylinder(3, 16)])), total) == 13_942

    var terms = bos_terms()
    terms.limits.neck_mm.min = 15
    expect set_terms(bo, terms).status() == 200
    expect failures(judged(ann, necked([cylinder(9, 14), cylinder(1, 16)])))
      == ["neck_too_narrow 77.00-79.00: 14.00"]
  })
}

test "failures of one rule are joined if they're within 1 mm of each other" with scenarios {
  with_server(() => {
    (ann, _) = ann_and_bo()
    joined = necked([cylinder(8, 22), cylinder(1, 16), cylinder(1, 21)])
    expect failures(judged(ann, joined)) == ["neck_too_wide 77.00-80.00: 22.00"]

    apart = necked([cylinder(8, 22), cylinder(1.01, 16), cylinder(0.99, 21)])
    expect failures(judged(ann, apart))
      == ["neck_too_wide 77.00-78.00: 22.00", "neck_too_wide 79.01-80.00: 21.00"]
  })
}

test "a neck that's under 3 mm high takes in the shoulder" with scenarios {
  with_server(() => {
    (ann, _) = ann_and_bo()
    expect figure_at(judged(ann, short_necked(3)), total) == 13_872
    expect failures(judged(ann, short_necked(2.99))) == ["neck_too_wide 69.99-70.00: 46.00"]
  })
}

test "a throat is held to the minimum bore, but a narrow floor isn't" with scenarios {
  with_server(() => {
    (ann, bo) = ann_and_bo()
    pinched = judged(ann, pinched_to(5))
    expect pinched.int_at("quotes.size") == 0
    expect pinched.json_at("declined.0.failures")
      == `[{"rule":"bore_too_narrow","from_mm":66.00,"to_mm":69.00,"measured":5.00,"unit":"mm"}]`

    on_limit = judged(ann, pinched_to(8))
    expect on_limit.json_at(total) == "13900.00"

    inner: Stack = [tapered(block(18, 4, 4), 40, 24), block(42, 40, 24), cylinder(14, 10)]
    expect set_terms(bo, bos_terms(30)).status() == 200
    funnel = judged(ann, Sketch { ..flacon(), label_ml: 40, inner })
    expect funnel.json_at(total) == "14217.00"
  })
}
