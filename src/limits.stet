// What one glassmaker can make, and where a bottle goes beyond it.
import json { Json }
import ./readings { Figure, Reading, Rule }

pub type Bound = Figure where 0 <= it <= 1_000_000
pub type Taper = Figure where 0 <= it <= 90

// Both ends are allowed.
pub data Range { min: Bound, max: Bound } where min <= max, "min can't be more than max"

// No field has a default, so a limit that's forgotten doesn't let everything through.
pub data Limits {
  wall_mm: Range,
  max_taper_deg: Taper,
  allows_ledges: Bool,
  neck_mm: Range,  // the outside, at the rim
  bore_mm: Range,  // the opening
  glass_weight_g: Range,
}

pub Limits is Json

pub fn Limits.allow(self, reading: Reading) -> Bool {
  figure = reading.figure
  match reading.rule {
    :too_little_room => figure <= 0
    :wall_too_thin => figure >= @wall_mm.min
    :wall_too_thick => figure <= @wall_mm.max
    :outer_taper | :inner_taper => figure <= @max_taper_deg
    :outer_ledge | :inner_ledge => @allows_ledges
    :neck_too_narrow => figure >= @neck_mm.min
    :neck_too_wide => figure <= @neck_mm.max
    :bore_too_narrow => figure >= @bore_mm.min
    :bore_too_wide => figure <= @bore_mm.max
    :too_light => figure >= @glass_weight_g.min
    :too_heavy => figure <= @glass_weight_g.max
  }
}

pub spec fn covers(failure: Reading, reading: Reading) -> Bool {
  failure.rule == reading.rule
    and failure.span.from <= reading.span.from
    and reading.span.to <= failure.span.to
}

// The readings that aren't allowed. Those that run on from one another become one, which has the
// worst of their figures.
pub fn Limits.failures(self, all: [Reading]) -> List<Reading> {
  claim result.is_empty() == all.all(reading => @allow(reading))
  claim every reading in all {
    @allow(reading) or any failure in result { covers(failure, reading) }
  }

  claim every failure in result { not @allow(failure) }

  var found = List<Reading>()
  for reading in all {
    if @allow(reading) { continue }
    if edit found.last() is some(last) and runs_on(last, reading) {
      last.span.to = max(last.span.to, reading.span.to)
      last.figure = worse(reading.rule, last.figure, reading.figure)
    } else {
      found.push(reading)
    }
  }

  found
}

// A sloping wall that's right at a limit dips in and out of it as its last digit is rounded. That
// would be hundreds of failures, so those within 1 mm of each other are joined.
const joined_gap = 100

fn runs_on(earlier: Reading, later: Reading) -> Bool {
  earlier.rule == later.rule
    and earlier.span.from <= later.span.from <= earlier.span.to + joined_gap
}

fn worse(rule: Rule, a: Figure, b: Figure) -> Figure {
  if rule.is_minimum { min(a, b) } else { max(a, b) }
}
