// Setting and keeping a glassmaker's limits and prices.
import json
import server/scenarios { kill, start }
import ../main { with_server }
import ../prices { Rate, Tier }
import ../samples { flacon, usual_terms }
import ./helpers {
  admitted, ann_and_bo, bos_terms, figure_at, judged, other_terms, set_terms, total,
  with_min_corner,
}

test "each glassmaker keeps their own terms, through a crash" with scenarios {
  with_server(() => {
    (bo, cy) = (admitted("bo", "glassmaker").client, admitted("cy", "glassmaker").client)
    expect set_terms(bo, usual_terms()).status() == 200
    expect cy.get("/terms").status() == 404 and cy.delete("/terms").status() == 404
    expect set_terms(cy, other_terms()).status() == 200

    kill()
    start([])
    expect bo.get("/terms").body == json.encode(usual_terms())
    expect bo.delete("/terms").status() == 204 and bo.get("/terms").status() == 404
    expect cy.get("/terms").body == json.encode(other_terms())
  })
}

test "terms are refused from a designer, or if a range is upside down" with scenarios {
  with_server(() => {
    (ann, bo) = ann_and_bo(terms: none)
    expect set_terms(ann, usual_terms()).status() == 403

    upside_down = json.encode(usual_terms()).replace(`"min":2.00`, `"min":21`)
    refused = bo.put("/terms", upside_down)
    expect refused.status() == 400 and refused.text_at("field") == "limits.wall_mm"
  })
}

test "a minimum corner is 0 if it's left out, and a bad one changes nothing" with scenarios {
  with_server(() => {
    (bo, terms) = (admitted("bo", "glassmaker").client, json.encode(with_min_corner(250)))
    expect bo.put("/terms", terms).json_at("limits.min_corner_mm") == "250.00"
    for least in ["-1", "250.01", "8.001"] {
      expect bo.put("/terms", terms.replace("250.00", least)).status() == 400
      expect bo.get("/terms").body == terms
    }

    expect bo.put("/terms", terms.replace(`,"min_corner_mm":250.00`, "")).status() == 200
    expect bo.get("/terms").json_at("limits.min_corner_mm") == "0.00"
  })
}

// Bo's terms, without the glass prices that have these figures.
fn terms_without(glass_prices: [Str]) -> Text {
  var terms = json.encode(bos_terms())
  for price in glass_prices { terms = terms.replace(",\"glass_eur_per_kg\":{price}", "") }
  terms
}

test "a glass price that's left out of one tier is refused, and the terms stay" with scenarios {
  with_server(() => {
    (ann, bo) = ann_and_bo()
    for tier, price in ["1.5000", "1.2000"] {
      refused = bo.put("/terms", terms_without([price]))
      expect refused.status() == 400 and refused.text_at("message").contains("glass_eur_per_kg")
      expect refused.text_at("field") == "prices.tiers[{tier}].glass_eur_per_kg"
      expect figure_at(judged(ann, flacon()), total) == 13_897
    }
  })
}

test "a glass price is 0 if that's written, or if it's left out of every tier" with scenarios {
  with_server(() => {
    (ann, bo) = ann_and_bo()
    written = json.encode(bos_terms())
    expect bo.put("/terms", written.replace("1.5000", "null").replace("1.2000", "null")).status()
      == 400

    for free in [written.replace("1.2000", "0"), terms_without(["1.5000", "1.2000"])] {
      expect bo.put("/terms", written).status() == 200 and bo.put("/terms", free).status() == 200
      expect figure_at(judged(ann, flacon()), total) == 12_700
    }
  })
}

type PriceField = mold_eur | bottle_eur | glass_eur_per_kg
data DrawnTier { bottle_eur: Rate, glass_eur_per_kg: Rate, is_forgetful: Bool }
type DrawnTiers = List<DrawnTier> where 1 <= it.size <= 5

test "every saved price was written, unless no tier prices its glass" (
  drawn: DrawnTiers,
  forgotten: PriceField,
) with scenarios {
  set_time_limit(120s)
  forgetful = drawn.count(tier => tier.is_forgetful)
  is_glass_free = forgotten is :glass_eur_per_kg and forgetful == drawn.size
  var meant = bos_terms(), sent = List<Text>()
  meant.prices.tiers = List.filled_by(drawn.size, i => Tier {
    min_quantity: i + 1,
    bottle_eur: drawn[i].bottle_eur,
    glass_eur_per_kg: if is_glass_free { 0 } else { drawn[i].glass_eur_per_kg },
  })

  for i, tier in meant.prices.tiers {
    var fields = json.parse(json.encode(tier)).root().tree()
    if drawn[i].is_forgetful { _ = fields.remove(forgotten.name) }
    sent.push(json.encode_deep(fields))
  }

  mold = if forgotten is :mold_eur { "" } else { `"mold_eur":8500,` }
  terms = `{"limits":LIMITS,"prices":{PRICES}}`
    .replace("LIMITS", json.encode(meant.limits))
    .replace("PRICES", "{mold}\"tiers\":[{sent.join(",")}]")
  is_sound = forgotten is not :mold_eur and (forgetful == 0 or is_glass_free)
  with_server(() => {
    (_, bo) = ann_and_bo()
    reply = bo.put("/terms", terms)
    if is_sound {
      expect reply.status() == 200 and bo.get("/terms").body == json.encode(meant)
    } else {
      expect reply.status() == 400 and reply.text_at("field").ends_with(forgotten.name)
      expect reply.text_at("error") == "bad_request"
      expect bo.get("/terms").body == json.encode(bos_terms())
    }
  })
}
