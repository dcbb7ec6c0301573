// What rounded corners do to a bottle's figures and verdicts.
import server/scenarios { kill, start }
import ../main { with_server }
import ../samples { blended_flacon, block, cylinder, flacon, soft_block, soft_flacon, upright }
import ../sketches { Sketch }
import ../stacks { Stack }
import ./helpers {
  admitted, ann_and_bo, bos_terms, failures, figure_at, judged, measured, set_terms, submit, total,
  with_min_corner,
}

test "the soft flacon's figures follow its corners, also after a restart" with scenarios {
  with_server(() => {
    (ann, _) = ann_and_bo()
    report = judged(ann, soft_flacon())
    expect report.json_at("filling.capacity_ml") == "57.411"
    expect figure_at(report, "filling.fill_height_mm") == 59.45
    expect figure_at(report, "balance.glass_weight_g") == 93.39
    expect 21.65 <= figure_at(report, "balance.filled.tipping_angle_deg") <= 21.75
    expect figure_at(report, total) == 13_821

    kill()
    start([])
    expect ann.get("/bottles/{report.text_at("id")}").body == report.body
  })
}

test "rounding the outside can cut into the inside" with scenarios {
  with_server(() => {
    (ann, _) = ann_and_bo()
    refused = submit(ann, soft_flacon(11, 0))
    expect refused.status() == 422 and refused.text_at("error") == "shapes_cross"
    expect refused.json_at("heights") == `[{"from_mm":6.00,"to_mm":66.00}]`

    thin = judged(ann, soft_flacon(10, 0))
    expect thin.int_at("quotes.size") == 0 and thin.int_at("declined.0.failures.size") == 1
    expect thin.text_at("declined.0.failures.0.rule") == "wall_too_thin"
      and figure_at(thin, measured) == 0.1
    expect figure_at(thin, "declined.0.failures.0.from_mm") == 6
    expect figure_at(thin, "declined.0.failures.0.to_mm") == 66
  })
}

test "rounding the inside can make it fit an oval" with scenarios {
  with_server(() => {
    ann = admitted("ann", "designer").client
    outer: Stack = [upright(:oval, 70, 50, 36), cylinder(10, 16)]
    refused = submit(ann, Sketch { ..flacon(), outer, label_ml: 45 })
    expect refused.status() == 422 and refused.text_at("error") == "shapes_cross"

    report = submit(ann, Sketch { ..soft_flacon(inner_corner: 10), outer, label_ml: 45 })
    expect report.status() == 201 and report.json_at("filling.capacity_ml") == "53.549"
  })
}

test "a shoulder that ends round blends into the neck with no ledge" with scenarios {
  with_server(() => {
    var terms = bos_terms()
    terms.limits.allows_ledges = false
    (ann, _) = ann_and_bo(terms)
    report = judged(ann, blended_flacon())
    expect report.json_at("filling.capacity_ml") == "55.544"
    expect figure_at(report, "balance.glass_weight_g") == 83.02
    expect figure_at(report, total) == 13_696
    expect failures(submit(ann, blended_flacon(7.99))) == ["outer_ledge 75.00-75.00: 90.00"]
  })
}

test "a shoulder's corners lean further than its flat sides" with scenarios {
  with_server(() => {
    var terms = bos_terms()
    terms.limits.max_taper_deg = 38
    (ann, _) = ann_and_bo(terms)
    expect failures(judged(ann, blended_flacon()))
      == ["outer_taper 55.00-75.00: 39.62", "inner_taper 55.00-75.00: 39.62"]
  })
}

test "a glassmaker declines an outer corner that's under their minimum" with scenarios {
  with_server(() => {
    (ann, bo) = ann_and_bo(with_min_corner(8))
    expect figure_at(judged(ann, soft_flacon()), total) == 13_821

    expect set_terms(bo, with_min_corner(8.01)).status() == 200
    expect judged(ann, soft_flacon()).json_at("declined.0.failures")
      == `[{"rule":"corner_too_sharp","from_mm":0.00,"to_mm":70.00,"measured":8.00,"unit":"mm"}]`

    expect set_terms(bo, with_min_corner(9)).status() == 200
    for neck in [cylinder(10, 16), soft_block(10, 16, 16, 8)] {
      sharp = Sketch { ..flacon(), outer: [block(70, 46, 30), neck] }
      expect failures(judged(ann, sharp)) == ["corner_too_sharp 0.00-70.00: 0.00"]
    }
  })
}
