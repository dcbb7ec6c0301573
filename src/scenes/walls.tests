// Verdicts on the walls, the base and the dish.
import server/scenarios
import ../main { with_server }
import ../samples { blended_flacon, block, cylinder, flacon, tapered, upright }
import ../sketches { Sketch }
import ../stacks { Length }
import ./helpers { ann_and_bo, bos_terms, failures, figure_at, judged, measured, set_terms, total }

// A round bottle with 3 mm sides, whose inside starts by spreading out from a narrower foot.
fn dished(base_mm: Length, foot: Length, rise: Length, body: Length) -> Sketch {
  Sketch {
    ..flacon(),
    label_ml: 45,
    outer: [cylinder(base_mm + rise + body + 4, 40), cylinder(10, 16)],
    base_mm,
    inner: [tapered(cylinder(rise, foot), 34, 34), cylinder(body, 34), cylinder(14, 10)],
  }
}

// The sides are 8 mm and the faces 3.3 mm, so the corners are 8.654 mm.
test "a box's corners are held to the maximum wall" with scenarios {
  with_server(() => {
    (ann, bo) = ann_and_bo()
    box = Sketch { ..flacon(), outer: [block(70, 56, 30.6), cylinder(10, 16)] }
    report = judged(ann, box)
    expect report.int_at("quotes.size") == 0 and report.int_at("declined.0.failures.size") == 1
    expect report.text_at("declined.0.failures.0.rule") == "wall_too_thick"
    expect report.json_at("declined.0.failures.0.from_mm") == "8.05"
    expect 61.9 <= figure_at(report, "declined.0.failures.0.to_mm") <= 62
    expect 8.53 <= figure_at(report, measured) <= 8.65

    expect set_terms(bo, bos_terms(8.66)).status() == 200
    expect judged(ann, box).json_at(total) == "14598.00"
  })
}

test "so are a box's corners around a flat oval" with scenarios {
  with_server(() => {
    (ann, _) = ann_and_bo(bos_terms(9))
    flask = Sketch {
      ..flacon(),
      label_ml: 40,
      outer: [block(70, 76, 20), cylinder(10, 16)],
      inner: [upright(:oval, 60, 70, 14), cylinder(14, 10)],
    }

    report = judged(ann, flask)
    expect report.int_at("quotes.size") == 0 and report.int_at("declined.0.failures.size") == 1
    expect report.text_at("declined.0.failures.0.rule") == "wall_too_thick"
    expect 9.02 <= figure_at(report, measured) <= 9.14
  })
}

test "a thick side fails only from where it's that far above the table" with scenarios {
  with_server(() => {
    (ann, _) = ann_and_bo()
    heavy = Sketch { ..flacon(), outer: [block(70, 60, 44), cylinder(10, 16)] }
    expect failures(judged(ann, heavy)) == ["wall_too_thick 8.05-61.95: 14.14"]
    expect figure_at(judged(ann, flacon()), total) == 13_897
    expect figure_at(judged(ann, blended_flacon()), total) == 13_696
  })
}

test "a bevel is no thicker than its height above the table" with scenarios {
  with_server(() => {
    (ann, _) = ann_and_bo()
    expect figure_at(judged(ann, dished(base_mm: 3, foot: 22, rise: 6, body: 57)), total) == 13_701
    expect figure_at(judged(ann, dished(base_mm: 3, foot: 22, rise: 6.01, body: 56.99)), total)
      == 13_701
  })
}

test "a bevel on a heavy base is too thick only if it's too steep to be a dish" with scenarios {
  with_server(() => {
    (ann, _) = ann_and_bo()
    expect figure_at(judged(ann, dished(base_mm: 10, foot: 22, rise: 6, body: 57)), total) == 13_965
    expect failures(judged(ann, dished(base_mm: 10, foot: 22, rise: 6.01, body: 56.99)))
      == ["wall_too_thick 10.00-11.00: 9.00"]
  })
}

test "a dish is held to the minimum wall, but not the maximum" with scenarios {
  with_server(() => {
    (ann, bo) = ann_and_bo()
    sound = dished(base_mm: 4, foot: 10, rise: 2, body: 60)
    expect failures(judged(ann, sound)) == ["inner_taper 4.00-6.00: 80.54"]

    var terms = bos_terms()
    terms.limits.max_taper_deg = 90
    expect set_terms(bo, terms).status() == 200
    expect figure_at(judged(ann, sound), total) == 13_707
    expect failures(judged(ann, dished(base_mm: 1, foot: 10, rise: 2, body: 63)))
      == ["wall_too_thin 0.00-2.00: 1.00"]
  })
}
