// Whether a bottle holds its perfume and the air that it needs, with the pump in. Each volume is
// rounded to a microliter, and always against the bottle.
import ./bottles { Bottle }
import ./pieces { Level }
import ./sketches { filling_celsius, Ml, Percent }
import ./solids { Solid, solid_below }
import ./stacks { mm, Mm }
import ./volume_bounds
import ./volumes { microliters }

pub data Filling {
  capacity_ml: Ml,  // to the brim, with no pump
  pump_ml: Ml,
  air_space_ml: Ml,  // negative if the perfume itself overflows
  expansion_ml: Ml,
  required_air_ml: Ml,
  holds_label: Bool,
  fill_height_mm: Mm?,  // none if it overflows
  warm_fill_height_mm: Mm?,
}

const pl_per_ul = 1_000_000

// A Percent's units in a whole.
const whole = 100_000

// Of the label, however little the growth and the cushion come to.
const least_air: Percent = 3

pub fn measure(bottle: Bottle) -> Filling {
  // Rounding never passes a bottle that's too small, nor fails one with 4 µl to spare.
  spec spare = volumes.spare_room(bottle.sketch)
  claim if result.holds_label { spare >= 0 } else { spare < microliters(4) }
  claim result.holds_label == (result.air_space_ml >= result.required_air_ml)

  // Warm perfume has somewhere to go.
  claim if result.holds_label {
    bottle.sketch.label_ml + result.expansion_ml + result.pump_ml <= result.capacity_ml
  }

  // No sketch can do without air.
  claim if result.holds_label { volumes.has_least_air(bottle.sketch) }

  // The capacity that's reported is never too much, nor the pump too little.
  spec inside = volumes.of_stack(bottle.sketch.inner, volumes.pi_below)
  spec pump = volumes.of_pump(bottle.sketch.pump, volumes.pi_above)
  claim 0 <= inside - microliters(result.capacity_ml.units) < microliters(2)
  claim 0 <= microliters(result.pump_ml.units) - pump < microliters(2)

  proof volumes.stack_is_bounded(bottle.inner, bottle.sketch.inner)
  proof volumes.pump_is_bounded(bottle)

  (label, perfume) = (bottle.sketch.label_ml, bottle.sketch.perfume)
  capacity_ml =
    Ml.units(bottle.inner.sum(piece => volume_bounds.at_least(piece)).floor_div(pl_per_ul))
  pump_ml = Ml.units(bottle.pump.sum(piece => volume_bounds.at_most(piece)).ceil_div(pl_per_ul))
  air_space_ml = capacity_ml - pump_ml - label

  growth = perfume.expansion_percent_per_degree.units * (perfume.warmest_celsius - filling_celsius)
  expansion_ml = Ml.units((label.units * growth).ceil_div(whole))
  cushion_ml = Ml.units((label.units * perfume.air_cushion_percent.units).ceil_div(whole))
  least_air_ml = Ml.units((label.units * least_air.units).ceil_div(whole))
  required_air_ml = max(expansion_ml + cushion_ml, least_air_ml)

  Filling {
    capacity_ml,
    pump_ml,
    air_space_ml,
    expansion_ml,
    required_air_ml,
    holds_label: air_space_ml >= required_air_ml,
    fill_height_mm: if air_space_ml >= 0 { mm(surface(bottle, label)) } else { none },
    warm_fill_height_mm: if air_space_ml >= expansion_ml {
      mm(surface(bottle, label + expansion_ml))
    } else {
      none
    },
  }
}

// The lowest level that has this much room under it, or else the rim.
pub fn surface(bottle: Bottle, amount: Ml) -> Level {
  var low = bottle.floor, high = bottle.rim
  while high - low > 1 {
    middle = (low + high) / 2
    if liquid_below(bottle, middle).volume >= F64(amount) { high = middle } else { low = middle }
  }

  high
}

pub fn liquid_below(bottle: Bottle, level: Level) -> Solid {
  solid_below(bottle.inner, level).without(solid_below(bottle.pump, level))
}
