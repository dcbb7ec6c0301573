// All that's worked out from a bottle before any glassmaker is asked.
import ./balance { Balance }
import ./bottles { Bottle }
import ./filling { Filling }

pub type Measurements {
  pub readonly bottle: Bottle,
  pub readonly filling: Filling,
  pub readonly balance: Balance,
}
  claim if @filling.holds_label { filling.spare_room(@bottle) >= 0 }

pub fn Measurements.new(bottle: Bottle) -> Measurements {
  Measurements { bottle, filling: filling.measure(bottle), balance: balance.measure(bottle) }
}
