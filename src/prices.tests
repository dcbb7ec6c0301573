import ./samples { usual_prices }

test "a quote is the mold, and the tier's price for each bottle and its glass" {
  expect usual_prices().quote(10_000, 99.78) == Quote {
    quantity: 10_000,
    each_eur: 0.5397,
    bottles_eur: 5_397,
    mold_eur: 8_500,
    total_eur: 13_897,
  }
}

test "a tier starts at its own quantity, and a smaller order than the first gets no quote" {
  expect usual_prices().quote(4_999, 100) is none and usual_prices().minimum_order() == 5_000
  expect usual_prices().quote(5_000, 100)?.each_eur == 0.75
  expect usual_prices().quote(9_999, 100)?.each_eur == 0.75
  expect usual_prices().quote(1_000_000_000, 100)?.each_eur == 0.54
}

test "half a cent goes up" {
  prices = Prices { mold_eur: 0, tiers: [Tier { min_quantity: 1, bottle_eur: 0.0025 }] }
  expect prices.quote(1, 100)?.total_eur == 0 and prices.quote(2, 100)?.total_eur == 0.01
}

test "the heaviest bottle can be quoted at the highest prices" {
  tier = Tier { min_quantity: 1, bottle_eur: 10_000, glass_eur_per_kg: 10_000 }
  prices = Prices { mold_eur: 10_000_000, tiers: [tier] }
  expect prices.quote(1_000_000_000, 312_500)?.total_eur == 3_135_000_010_000_000
}

test "tiers that are missing, repeated or out of order can't be read" {
  (small, large) = (`{"min_quantity":1,"bottle_eur":2}`, `{"min_quantity":9,"bottle_eur":1}`)
  expect json.try_decode<Tiers>("[{small},{large}]") is not none
  expect json.try_decode<Tiers>(each("[]", "[{small},{small}]", "[{large},{small}]")) is none
}
