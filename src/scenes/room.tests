// Whether a bottle holds its perfume and its air.
import server/scenarios
import ../main { with_server }
import ../readings { Figure }
import ../samples { flacon, soft_flacon, usual_terms }
import ../sketches { Label, Perfume, Sketch }
import ./helpers { ann_and_bo, failures, figure_at, judged, measured, submit, total }

test "nobody quotes for a bottle that's a microliter too small" with scenarios {
  with_server(() => {
    (ann, _) = ann_and_bo(usual_terms())
    expect submit(ann, Sketch { ..flacon(), label_ml: 54.117 }).int_at("quotes.size") == 1

    report = submit(ann, Sketch { ..flacon(), label_ml: 54.118 })
    expect report.int_at("quotes.size") == 0 and report.json_at("filling.holds_label") == "false"
    expect report.json_at("declined.0.failures")
      == `[{"rule":"too_little_room","from_mm":6.00,"to_mm":80.00,"measured":0.01,"unit":"ml"}]`
  })
}

test "a bottle needs 3 % of air, even if its sketch asks for none" with scenarios {
  with_server(() => {
    (ann, _) = ann_and_bo()
    cold = Sketch { ..flacon(), perfume: Perfume { warmest_celsius: 20, air_cushion_percent: 0 } }
    too_full: [(Label, Str); 2] = [(57.5, "1.725"), (55.9, "1.677")]
    for (label_ml, required) in too_full {
      report = judged(ann, Sketch { ..cold, label_ml })
      expect report.json_at("filling.expansion_ml") == "0.000"
      expect report.json_at("filling.required_air_ml") == required
      expect report.text_at("declined.0.failures.0.rule") == "too_little_room"
    }

    roomy = judged(ann, Sketch { ..cold, label_ml: 55.8 })
    expect roomy.json_at("filling.required_air_ml") == "1.674"
    expect roomy.json_at(total) == "13897.00"

    usual = judged(ann, flacon())
    expect usual.json_at("filling.required_air_ml") == "3.150"
    expect usual.json_at(total) == "13897.00"
  })
}

test "what rounded corners take from the inside isn't room" with scenarios {
  with_server(() => {
    (ann, _) = ann_and_bo()
    roomy = judged(ann, Sketch { ..soft_flacon(), label_ml: 52.9 })
    expect figure_at(roomy, total) == 13_821

    too_full: [(Label, Figure); 2] = [(53, 0.1), (54, 1.17)]
    for (label_ml, missing) in too_full {
      report = submit(ann, Sketch { ..soft_flacon(), label_ml })
      expect report.int_at("quotes.size") == 0 and figure_at(report, measured) == missing
      expect report.text_at("declined.0.failures.0.rule") == "too_little_room"
    }

    sharp = submit(ann, Sketch { ..flacon(), label_ml: 54 })
    expect figure_at(sharp, total) == 13_897
  })
}

test "a bottle that overflows has no fill heights, and its order can be too small as well"
    with scenarios {
  with_server(() => {
    (ann, _) = ann_and_bo()
    report = judged(ann, Sketch { ..flacon(), label_ml: 58, quantity: 4_999 })
    expect report.json_at("filling.air_space_ml") == "-0.473"
    expect report.json_at("filling.required_air_ml") == "3.654"
    expect not report.contains("fill_height_mm")  // nor the warm one
    expect report.int_at("declined.0.minimum_order") == 5_000
    expect failures(report) == ["too_little_room 6.00-80.00: 4.13"]
  })
}
