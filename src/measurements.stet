// All that's worked out from a bottle before any glassmaker is asked.
import ./balance { Balance }
import ./bottles { Bottle }
import ./filling { Filling }
import ./readings { Figure, Reading }
import ./stacks { Span }
import ./volumes

pub type Measurements {
  pub readonly bottle: Bottle,
  pub readonly filling: Filling,
  pub readonly balance: Balance,
  pub readonly readings: List<Reading>,
}
  claim if @filling.holds_label { volumes.spare_room(@bottle.sketch) >= 0 }
  claim @readings.size > 0 and @readings[0].rule is :too_little_room
  claim @filling.holds_label == (@readings[0].figure <= 0)

pub fn Measurements.new(bottle: Bottle) -> Measurements {
  (filled, weighed) = (filling.measure(bottle), balance.measure(bottle))
  missing = filled.required_air_ml - filled.air_space_ml
  room = Reading {
    rule: :too_little_room,
    span: Span { from: bottle.floor, to: bottle.rim },
    figure: Figure.units(missing.units.ceil_div(10)),
  }

  all = [room] + readings.of(bottle, weighed.glass_weight_g)
  Measurements { bottle, filling: filled, balance: weighed, readings: all }
}
