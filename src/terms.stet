// All that a glassmaker keeps with us, and that their rivals mustn't learn.
import json { Json }
import ./bottles { Bottle }
import ./limits { Limits }
import ./measurements { Measurements }
import ./necks
import ./pieces
import ./prices { Prices, Quote }
import ./readings { Reading, Rule }
import ./sketches { Quantity }
import ./throats
import ./volumes

pub data Terms { limits: Limits, prices: Prices }
pub Terms is Json

// What a designer may learn of a glassmaker's terms. Only `Terms.judge` can make one.
pub type Verdict {
  pub readonly quote: Quote?,
  pub readonly failures: List<Reading>,
  pub readonly minimum_order: Quantity?,  // only if the order is smaller
}
  // There's either a quote or a reason why not.
  claim (@quote is none) == (not @failures.is_empty() or @minimum_order is not none)

// Whether this is the verdict that the terms call for. With the claim on Verdict, it has a quote
// exactly when no rule is broken at any height and the order reaches a tier.
pub spec fn Terms.give(self, verdict: Verdict, measured: Measurements, quantity: Int) -> Bool {
  @limits.are_reported(measured, verdict.failures)
    and (if verdict.quote is some(quote) {
      @prices.gives(quote, quantity, measured.balance.glass_weight_g)
    })
    and match verdict.minimum_order {
      none => any tier in @prices.tiers { tier.min_quantity <= quantity }
      some(least) => least == @prices.tiers[0].min_quantity
        and every tier in @prices.tiers { quantity < tier.min_quantity }
    }
}

// Whether the bottle breaks no limit, at any height.
spec fn Terms.are_kept(self, measured: Measurements) -> Bool {
  every rule: Rule {
    every level: Int { not @limits.are_broken(measured, rule, level) }
  }
}

// Whether each reading that breaks a limit is within one failure, whose figure is at least as bad.
// `give` says nothing of figures.
spec fn Terms.shows_worst_figures(self, failures: [Reading], measured: Measurements) -> Bool {
  every reading in measured.readings {
    @limits.allow(reading) or any failure in failures { limits.covers(failure, reading) }
  }
}

// Whether no failure calls the dish too thick, nor a wall that's within `most` of the table.
spec fn spares_dish_and_base(failures: [Reading], bottle: Bottle, most: Int) -> Bool {
  every failure in failures {
    if failure.rule is :wall_too_thick {
      failure.span.from > most and every i in 0..bottle.inner.size {
        if bottles.is_in_dish(bottle.inner, i) { bottle.inner[i].to <= failure.span.from }
      }
    }
  }
}

// Whether there's a thin wall's failure wherever the inside is nearer to the table than `least`.
spec fn shows_thin_base(failures: [Reading], bottle: Bottle, least: Int) -> Bool {
  every level in bottle.floor..bottle.rim {
    if level < least {
      any failure in failures { failure.rule is :wall_too_thin and failure.span.has(level) }
    }
  }
}

// README.md lists these claims in the same order.
pub fn Terms.judge(self, measured: Measurements, quantity: Quantity) -> Verdict {
  // The main promise: the quote, the failures and the minimum order are what the terms call for.
  claim @give(result, measured, quantity)

  // No mold is quoted for a bottle that the glassmaker can't make.
  claim if result.quote is not none { @are_kept(measured) }

  // Nor for one that's too small, or has the wrong neck, a narrow throat or a sharp corner. These
  // don't go by `are_broken`, so that a slip there can't hide one.
  spec bottle = measured.bottle
  spec neck = @limits.neck_mm
  claim if result.quote is not none {
    volumes.spare_room(bottle.sketch) >= 0 and volumes.has_least_air(bottle.sketch)
  }

  claim if result.quote is not none {
    necks.is_within(bottle.outer, bottle.rim, neck.min.units, neck.max.units)
      and throats.are_at_least(bottle.inner, @limits.bore_mm.min.units)
      and pieces.have_corners_of_at_least(bottle.outer, @limits.min_corner_mm.units)
  }

  // The failures don't mislead the designer.
  claim @shows_worst_figures(result.failures, measured)
  claim spares_dish_and_base(result.failures, bottle, @limits.wall_mm.max.units)
  claim shows_thin_base(result.failures, bottle, @limits.wall_mm.min.units)

  failures = @limits.failures(measured.readings)
  proof limits.failures_are_reported(@limits, measured, failures)
  proof limits.throats_are_clear(@limits, measured)
  proof limits.corners_are_clear(@limits, measured)
  priced = @prices.quote(quantity, measured.balance.glass_weight_g)
  Verdict {
    quote: if failures.is_empty() { priced } else { none },
    failures,
    minimum_order: if priced is none { @prices.minimum_order() } else { none },
  }
}

pub data Offer { glassmaker_id: Text, company: Text, verdict: Verdict }
