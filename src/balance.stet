// What a bottle weighs, and how far it can lean before it falls.
import ./bottles { Bottle }
import ./filling
import ./sketches { Grams, Sketch }
import ./solids { Solid, solid_below }
import ./stacks { mm, Mm }
import ./volume_bounds
import ./volumes { microliters }

pub type Degrees = Decimal(2)

pub data Balance {
  glass_weight_g: Grams,
  empty: Stance,  // with its pump and cap
  filled: Stance,
}

pub data Stance { weight_g: Grams, center_of_mass_mm: Mm, tipping_angle_deg: Degrees }

// Soda-lime glass weighs 2.5 g/ml, so this much of it weighs 0.01 g.
const pl_per_centigram = 4_000_000
const glass_grams_per_ml = 1e7 / F64(pl_per_centigram)

// In grams, and grams times mm above the table.
data Mass { grams: F64, moment: F64 }

fn Mass.with_solid(self, solid: Solid, grams_per_ml: F64) -> Mass {
  Mass {
    grams: @grams + solid.volume * grams_per_ml,
    moment: @moment + solid.moment * grams_per_ml,
  }
}

pub fn measure(bottle: Bottle) -> Balance {
  claim is_glass_weight(bottle.sketch, result.glass_weight_g)

  sketch = bottle.sketch
  pump_grams = F64(sketch.pump.weight_g)
  pump_center = F64(mm(bottle.rim) + sketch.pump.center_above_rim_mm)
  glass = solid_below(bottle.outer, bottle.rim).without(solid_below(bottle.inner, bottle.rim))
  empty = Mass { grams: pump_grams, moment: pump_grams * pump_center }.with_solid(
    glass, glass_grams_per_ml,
  )
  filled = empty.with_solid(perfume(bottle), F64(sketch.perfume.grams_per_ml))
  Balance {
    glass_weight_g: glass_weight(bottle),
    empty: stance(bottle, empty),
    filled: stance(bottle, filled),
  }
}

// Whether this is what the glass weighs, at 0.01 g for 4 µl. It's rounded up, and 1 µl is allowed
// for the rounding of the volumes.
pub spec fn is_glass_weight(sketch: Sketch, weight: Grams) -> Bool {
  0 <= microliters(4 * weight.units) - volumes.of_glass(sketch) < microliters(4 + 1)
}

fn glass_weight(bottle: Bottle) -> Grams {
  claim is_glass_weight(bottle.sketch, result)

  proof volumes.stack_is_bounded(bottle.outer, bottle.sketch.outer)
  proof volumes.stack_is_bounded(bottle.inner, bottle.sketch.inner)

  outside = bottle.outer.sum(piece => volume_bounds.at_most(piece))
  inside = bottle.inner.sum(piece => volume_bounds.at_least(piece))
  Grams.units((outside - inside).ceil_div(pl_per_centigram))
}

// The labeled volume, or as much of it as fits.
fn perfume(bottle: Bottle) -> Solid {
  label = bottle.sketch.label_ml
  poured = filling.liquid_below(bottle, filling.surface(bottle, label))

  // The surface is rounded up to a level, which holds a little more than the label.
  share = min(F64(label) / poured.volume, 1.0)
  Solid { volume: poured.volume * share, moment: poured.moment * share }
}

// A bottle falls once its center of mass is past the nearest edge of its foot.
fn stance(bottle: Bottle, mass: Mass) -> Stance {
  foot = bottle.outer[0]
  to_edge = F64(mm(min(foot.width.bottom, foot.depth.bottom))) / 2.0
  center = mass.moment / mass.grams
  Stance {
    weight_g: Grams.from_float(mass.grams, :half_even) else panic("a weight is finite"),
    center_of_mass_mm: Mm.from_float(center, :half_even) else panic("glass has weight"),
    tipping_angle_deg: Degrees.from_float(to_edge.atan2(center).to_degrees(), :floor)
      else panic("an angle is finite"),
  }
}
