// A glassmaker's price table, and the quotes that it gives. Prices are in euros, before tax.
import json { Json }
import ./sketches { Grams, Quantity }

pub type Euros = Decimal(2)
pub type UnitEuros = Decimal(4)

pub type MoldPrice = Euros where 0 <= it <= 10_000_000
pub type Rate = UnitEuros where 0 <= it <= 10_000

// The price of every bottle in an order of at least this many.
pub data Tier { min_quantity: Quantity, bottle_eur: Rate, glass_eur_per_kg: Rate = 0 }

pub type Tiers = List<Tier>
  where 1 <= it.size <= 100 and is_rising(it),
    "must have 1 to 100 tiers, in rising order of min_quantity"

fn is_rising(tiers: [Tier]) -> Bool {
  every i in 1..tiers.size { tiers[i - 1].min_quantity < tiers[i].min_quantity }
}

pub data Prices { mold_eur: MoldPrice, tiers: Tiers }
pub Prices is Json
Tier is Json

pub data Quote {
  quantity: Int,
  each_eur: UnitEuros,
  bottles_eur: Euros,
  mold_eur: Euros,
  total_eur: Euros,
}

pub fn Prices.minimum_order(self) -> Quantity { @tiers[0].min_quantity }

// Whether this is the largest tier that the quantity reaches.
spec fn Prices.applies(self, tier: Tier, quantity: Int) -> Bool {
  tier.min_quantity <= quantity and every other in @tiers {
    other.min_quantity <= tier.min_quantity or other.min_quantity > quantity
  }
}

// Whether `rounded` is the nearest whole number to `exact / divisor`, with a half going up.
spec fn is_rounded(rounded: Int, exact: Int, divisor: Int) -> Bool {
  -divisor < 2 * (rounded * divisor - exact) <= divisor
}

pub spec fn Prices.gives(self, quote: Quote, quantity: Int, weight: Grams) -> Bool {
  quote.quantity == quantity
    and quote.mold_eur == @mold_eur
    and quote.total_eur.units == quote.mold_eur.units + quote.bottles_eur.units
    and is_rounded(quote.bottles_eur.units, quote.each_eur.units * quantity, 100)
    and any tier in @tiers {
      @applies(tier, quantity)
        and is_rounded(
          quote.each_eur.units - tier.bottle_eur.units,
          tier.glass_eur_per_kg.units * weight.units,
          100_000,
        )
    }
}

// Returns none if the order is too small.
pub fn Prices.quote(self, quantity: Quantity, weight: Grams) -> Quote? {
  require weight >= 0

  claim (result is none) == @tiers.all(tier => quantity < tier.min_quantity)
  claim if result is some(quote) { @gives(quote, quantity, weight) }

  // Nobody is quoted less than the mold costs.
  claim if result is some(quote) { quote.total_eur >= @mold_eur }

  tier = try @tiers.last_where(tier => tier.min_quantity <= quantity)
  glass = tier.glass_eur_per_kg.units.mul_div(weight.units, 100_000, :half_up)
    else panic("a bottle weighs under 400 kg")
  each_eur = tier.bottle_eur + UnitEuros.units(glass)
  bottles_eur = Euros.units(
    each_eur.units.mul_div(quantity, 100, :half_up) else panic("the ranges keep a total in an Int")
  )
  Quote { quantity, each_eur, bottles_eur, mold_eur: @mold_eur, total_eur: @mold_eur + bottles_eur }
}
