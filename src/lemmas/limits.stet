// Why the readings that aren't allowed are just the places where a rule is broken.
part of limits

spec fn is_refused_at(limits: Limits, measured: Measurements, rule: Rule, level: Int) -> Bool {
  any reading in measured.readings {
    reading.rule == rule and reading.span.has(level) and not limits.allow(reading)
  }
}

// Offers the prover one reading that might be the refused one.
proof fn consider(limits: Limits, measured: Measurements, level: Int, reading: Reading) {
  spec weight = measured.balance.glass_weight_g
  spec is_due = readings.is_due(reading, measured.bottle, measured.walls, weight)
  claim if is_due and reading.span.has(level) and not limits.allow(reading) {
    is_refused_at(limits, measured, reading.rule, level)
  }
}

proof fn breach_has_reading(limits: Limits, measured: Measurements, rule: Rule, level: Int) {
  require limits.are_broken(measured, rule, level)

  claim is_refused_at(limits, measured, rule, level)

  bottle = measured.bottle
  is_refused = is_refused_at(limits, measured, rule, level)
  match rule {
    :too_little_room => {}
    :wall_too_thin | :wall_too_thick => {
      base = Reading {
        rule,
        span: Span { from: 0, to: bottle.floor },
        figure: Figure.units(bottle.floor),
      }

      consider(limits, measured, level, base)
      prove every wall in measured.walls {
        if of_wall(rule, wall, bottle.dish_top) is some(reading)
            and reading.span.has(level)
            and not limits.allow(reading) {
          is_refused
        }
      } by {
        consider(limits, measured, level, of_wall(rule, wall, bottle.dish_top) else base)
      }
    }
    :outer_taper | :inner_taper => {
      pieces = if rule is :outer_taper { bottle.outer } else { bottle.inner }
      prove every piece in pieces {
        if piece.span().has(level)
            and readings.taper(piece) is some(angle)
            and angle > limits.max_taper_deg {
          is_refused
        }
      } by {
        figure = readings.taper(piece) else 0
        consider(limits, measured, level, Reading { rule, span: piece.span(), figure })
      }
    }
    :outer_ledge | :inner_ledge => {
      span = Span { from: level, to: level }
      consider(limits, measured, level, Reading { rule, span, figure: 90 })
    }
    :corner_too_sharp => {
      prove every piece in bottle.outer {
        if piece.span().has(level)
            and piece.has_corners()
            and min(piece.corner.bottom, piece.corner.top) < limits.min_corner_mm.units {
          is_refused
        }
      } by {
        figure = Figure.units(min(piece.corner.bottom, piece.corner.top))
        consider(limits, measured, level, Reading { rule, span: piece.span(), figure })
      }
    }
    :neck_too_narrow | :neck_too_wide => {
      parts_are_exact(limits, measured)
      prove every piece in bottle.outer {
        if necks.part_of(piece, bottle.rim) is some(found)
            and found.span.has(level)
            and not limits.allow(of_neck(rule, found)) {
          is_refused
        }
      } by {
        if necks.part_of(piece, bottle.rim) is some(refused) {
          consider(limits, measured, level, of_neck(rule, refused))
        }
      }
    }
    :bore_too_narrow | :bore_too_wide => {
      end = bottle.bore()
      span = Span { from: bottle.rim, to: bottle.rim }
      size = if rule.is_minimum { min(end.width, end.depth) } else { max(end.width, end.depth) }
      consider(limits, measured, level, Reading { rule, span, figure: Figure.units(size) })
      prove every i in 0..bottle.inner.size {
        if rule is :bore_too_narrow
            and bottle.inner[i].span().has(level)
            and throats.is_under(bottle.inner, i, limits.bore_mm.min.units) {
          is_refused
        }
      } by {
        figure = Figure.units(throats.least_in(bottle.inner, i) else 0)
        consider(limits, measured, level, Reading { rule, span: bottle.inner[i].span(), figure })
      }
    }
    :too_light | :too_heavy => {
      span = Span { from: 0, to: bottle.rim }
      figure = Figure.units(measured.balance.glass_weight_g.units)
      consider(limits, measured, level, Reading { rule, span, figure })
    }
  }
}

spec fn of_wall(rule: Rule, wall: Wall, dish_top: Int) -> Reading? {
  span = if rule is :wall_too_thin { wall.span } else { try wall.span.above(dish_top) }
  thickness = if rule is :wall_too_thin { wall.thinnest } else { wall.thickest }
  Reading { rule, span, figure: Figure.units(thickness.units) }
}

spec fn of_neck(rule: Rule, found: necks.Part) -> Reading {
  size = if rule is :neck_too_narrow { found.narrowest } else { found.widest }
  Reading { rule, span: found.span, figure: Figure.units(size) }
}

proof fn parts_are_exact(limits: Limits, measured: Measurements) {
  spec (rim, least, most) =
    (measured.bottle.rim, limits.neck_mm.min.units, limits.neck_mm.max.units)
  claim every piece in measured.bottle.outer {
    if necks.part_of(piece, rim) is some(found) {
      (found.narrowest < least) == necks.is_narrow(piece, rim, least)
        and (found.widest > most) == necks.is_wide(piece, rim, most)
    }
  } by {
    necks.part_is_exact(piece, rim, least, most)
  }
}

proof fn reading_is_breach(limits: Limits, measured: Measurements, reading: Reading, level: Int) {
  require measured.readings.has(reading), not limits.allow(reading), reading.span.has(level)

  claim limits.are_broken(measured, reading.rule, level)

  parts_are_exact(limits, measured)
}

pub proof fn failures_are_reported(limits: Limits, measured: Measurements, failures: [Reading]) {
  require every reading in measured.readings {
    limits.allow(reading) or any failure in failures { covers(failure, reading) }
  }

  require every failure in failures { limits.is_founded(failure, measured.readings) }

  claim limits.are_reported(measured, failures)

  prove every rule: Rule {
    every level: Int {
      if limits.are_broken(measured, rule, level) {
        any failure in failures { failure.rule == rule and failure.span.has(level) }
      }
    }
  } by {
    breach_has_reading(limits, measured, rule, level)
  }

  prove every reading in measured.readings {
    if not limits.allow(reading) {
      limits.are_broken(measured, reading.rule, reading.span.from)
        and limits.are_broken(measured, reading.rule, reading.span.to)
    }
  } by {
    // A failure starts and ends where refused readings do.
    reading_is_breach(limits, measured, reading, reading.span.from)
    reading_is_breach(limits, measured, reading, reading.span.to)
  }
}

pub proof fn throats_are_clear(limits: Limits, measured: Measurements) {
  spec (inner, least) = (measured.bottle.inner, limits.bore_mm.min.units)
  claim if every level: Int { not limits.are_broken(measured, :bore_too_narrow, level) } {
    throats.are_at_least(inner, least)
  }

  if every level: Int { not limits.are_broken(measured, :bore_too_narrow, level) } {
    prove every i in 0..inner.size { not throats.is_under(inner, i, least) } by {
      prove not limits.are_broken(measured, :bore_too_narrow, inner[i].from)
    }

    throats.none_is_missed(inner, least)
  }
}

pub proof fn corners_are_clear(limits: Limits, measured: Measurements) {
  spec (outer, least) = (measured.bottle.outer, limits.min_corner_mm.units)
  claim if every level: Int { not limits.are_broken(measured, :corner_too_sharp, level) } {
    pieces.have_corners_of_at_least(outer, least)
  }

  if every level: Int { not limits.are_broken(measured, :corner_too_sharp, level) } {
    prove every piece in outer {
      if piece.has_corners() { min(piece.corner.bottom, piece.corner.top) >= least }
    } by {
      prove not limits.are_broken(measured, :corner_too_sharp, piece.from)
    }
  }
}
