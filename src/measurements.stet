// All that's worked out from a bottle before any glassmaker is asked.
import ./balance { Balance }
import ./bottles { Bottle }
import ./filling { Filling }
import ./pieces { Span }
import ./readings { Figure, Reading }
import ./volumes { microliters }
import ./walls { Wall }

pub type Measurements {
  pub readonly bottle: Bottle,
  pub readonly filling: Filling,
  pub readonly balance: Balance,
  pub readonly walls: List<Wall>,
  pub readonly readings: List<Reading>,
}
  claim if @filling.holds_label {
    volumes.spare_room(@bottle.sketch) >= 0 and volumes.has_least_air(@bottle.sketch)
  } else {
    volumes.spare_room(@bottle.sketch) < microliters(4)
  }
  claim balance.is_glass_weight(@bottle.sketch, @balance.glass_weight_g)
  claim walls.cover(@walls, @bottle.floor, @bottle.rim)
  claim every wall in @walls { wall.counts_underside() }
  // The first reading is of the room in the whole of the inside.
  claim @readings.size > 0 and @readings[0].rule is :too_little_room
  claim @readings[0].span.from == @bottle.floor and @readings[0].span.to == @bottle.rim
  claim @filling.holds_label == (@readings[0].figure <= 0)
  // The others are all those that the bottle calls for, and no more.
  claim every reading: Reading {
    @readings[1..].has(reading)
      == readings.is_due(reading, @bottle, @walls, @balance.glass_weight_g)
  }

pub fn Measurements.new(bottle: Bottle) -> Measurements {
  claim result.bottle == bottle and walls.measure(bottle) returned result.walls

  (filled, weighed) = (filling.measure(bottle), balance.measure(bottle))
  missing = filled.required_air_ml - filled.air_space_ml
  room = Reading {
    rule: :too_little_room,
    span: Span { from: bottle.floor, to: bottle.rim },
    figure: Figure.units(missing.units.ceil_div(10)),
  }

  gauged = walls.measure(bottle)
  all = [room] + readings.of(bottle, gauged, weighed.glass_weight_g)
  Measurements { bottle, filling: filled, balance: weighed, walls: gauged, readings: all }
}
