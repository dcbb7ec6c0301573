// Which quotes a designer's report has, and on which terms.
import tasks
import server/scenarios
import ../main { with_server }
import ../samples { flacon, usual_terms }
import ./helpers { admitted, ann_and_bo, glassmaker_with, other_terms, set_terms, submit }

test "a designer gets the cheapest quote first, and the heights where a rule fails" with scenarios {
  with_server(() => {
    var cheap = usual_terms()
    cheap.prices.mold_eur = 8_000
    for (name, terms) in [("bo", usual_terms()), ("cy", other_terms()), ("di", cheap)] {
      _ = glassmaker_with(name, terms)
    }

    report = submit(admitted("ann", "designer").client, flacon())
    expect report.int_at("quotes.size") == 2 and report.int_at("declined.size") == 1
    expect report.text_at("quotes.0.glassmaker.company") == "Maison di"
    expect report.json_at("quotes.1.price")
      == `{"quantity":10000,"each_eur":0.5397,"bottles_eur":5397.00,"mold_eur":8500.00,"total_eur":13897.00}`
    expect report.text_at("declined.0.glassmaker.company") == "Maison cy"
    expect report.json_at("declined.0.failures.0")
      == `{"rule":"wall_too_thin","from_mm":6.00,"to_mm":66.00,"measured":3.00,"unit":"mm"}`
    expect not report.contains("3.50")
      and not report.contains("6.25")
      and not report.contains("7000.00")
  })
}

test "a saved bottle is quoted for any quantity, on the terms of the day" with scenarios {
  with_server(() => {
    (ann, bo) = ann_and_bo(terms: none)
    path = "/bottles/{submit(ann, flacon()).text_at("id")}"
    expect ann.get(path).int_at("quotes.size") == 0

    expect set_terms(bo, usual_terms()).status() == 200
    expect ann.get("{path}?quantity=5000").json_at("quotes.0.price.each_eur") == "0.7497"
    expect ann.get("{path}?quantity=4999").int_at("declined.0.minimum_order") == 5_000
    expect ann.get("{path}?quantity=0").status() == 400

    expect bo.delete("/me").status() == 204
    expect ann.get(path).int_at("quotes.size") == 0 and ann.get(path).int_at("declined.size") == 0
  })
}

test "a verdict never mixes a glassmaker's old limits with their new prices" with scenarios {
  set_time_limit(5m)
  with_server(() => {
    (ann, bo) = ann_and_bo(usual_terms())
    replies = simulate(only: [], () => tasks.map_index(3, i => {
      if i == 1 { set_terms(bo, other_terms()) } else { submit(ann, flacon()) }
    }))

    expect replies[1].status() == 200
    for report in [replies[0], replies[2]] {
      expect report.int_at("declined.size") == 1
        or report.json_at("quotes.0.price.mold_eur") == "8500.00"
    }
  })
}
