// All that a glassmaker keeps with us, and that their rivals mustn't learn.
import json { Json }
import ./bottles
import ./limits { Limits }
import ./measurements { Measurements }
import ./necks
import ./pieces
import ./prices { Prices, Quote }
import ./readings { Reading, Rule }
import ./sketches { Quantity }
import ./throats
import ./volumes

pub data Terms { limits: Limits, prices: Prices }
pub Terms is Json

// What a designer may learn of a glassmaker's terms. Only `Terms.judge` can make one.
pub type Verdict {
  pub readonly quote: Quote?,
  pub readonly failures: List<Reading>,
  pub readonly minimum_order: Quantity?,  // only if the order is smaller
}
  // There's either a quote or a reason why not.
  claim (@quote is none) == (not @failures.is_empty() or @minimum_order is not none)

// Whether this is the verdict that the terms call for. With the claim on Verdict, it has a quote
// exactly when no rule is broken at any height and the order reaches a tier.
pub spec fn Terms.give(self, verdict: Verdict, measured: Measurements, quantity: Int) -> Bool {
  @limits.are_reported(measured, verdict.failures)
    and (if verdict.quote is some(quote) {
      @prices.gives(quote, quantity, measured.balance.glass_weight_g)
    })
    and match verdict.minimum_order {
      none => any tier in @prices.tiers { tier.min_quantity <= quantity }
      some(least) => least == @prices.tiers[0].min_quantity
        and every tier in @prices.tiers { quantity < tier.min_quantity }
    }
}

pub fn Terms.judge(self, measured: Measurements, quantity: Quantity) -> Verdict {
  claim @give(result, measured, quantity)

  // No mold is quoted for a bottle that the glassmaker can't make.
  claim if result.quote is not none {
    every rule: Rule {
      every level: Int { not @limits.are_broken(measured, rule, level) }
    }
  }

  // Nor for one whose inside pinches to under their least bore, at any height.
  claim if result.quote is not none {
    throats.are_at_least(measured.bottle.inner, @limits.bore_mm.min.units)
  }

  // Nor for one with an outer corner that's sharper than they can form, at any height.
  claim if result.quote is not none {
    pieces.have_corners_of_at_least(measured.bottle.outer, @limits.min_corner_mm.units)
  }

  // Nor for one that's outside their neck limits anywhere in its top 3 mm.
  spec neck = @limits.neck_mm
  claim if result.quote is not none {
    necks.is_within(measured.bottle.outer, measured.bottle.rim, neck.min.units, neck.max.units)
  }

  // No dish is called too thick, and nor is a wall that's within the maximum of the underside.
  spec inner = measured.bottle.inner
  claim every failure in result.failures {
    if failure.rule is :wall_too_thick {
      failure.span.from > @limits.wall_mm.max.units and every i in 0..inner.size {
        if bottles.is_in_dish(inner, i) { inner[i].to <= failure.span.from }
      }
    }
  }

  // Wherever the inside is nearer to the underside than the minimum, the designer is told.
  claim every level in measured.bottle.floor..measured.bottle.rim {
    if level < @limits.wall_mm.min.units {
      any failure in result.failures { failure.rule is :wall_too_thin and failure.span.has(level) }
    }
  }

  // No mold is quoted for a bottle that can't hold its perfume, however lax the limits are.
  claim if result.quote is not none { volumes.spare_room(measured.bottle.sketch) >= 0 }
  claim if result.quote is not none { volumes.has_least_air(measured.bottle.sketch) }
  claim (result.quote is not none)
    == (measured.readings.all(reading => @limits.allow(reading))
      and @prices.tiers.any(tier => tier.min_quantity <= quantity))
  claim every reading in measured.readings {
    @limits.allow(reading) or any failure in result.failures { limits.covers(failure, reading) }
  }

  claim if result.quote is some(quote) {
    @prices.gives(quote, quantity, measured.balance.glass_weight_g)
  }

  failures = @limits.failures(measured.readings)
  proof limits.failures_are_reported(@limits, measured, failures)
  proof limits.throats_are_clear(@limits, measured)
  proof limits.corners_are_clear(@limits, measured)
  priced = @prices.quote(quantity, measured.balance.glass_weight_g)
  Verdict {
    quote: if failures.is_empty() { priced } else { none },
    failures,
    minimum_order: if priced is none { @prices.minimum_order() } else { none },
  }
}

pub data Offer { glassmaker_id: Text, company: Text, verdict: Verdict }
