// What a designer is told about a sketch.
import json { Json }
import ./balance { Balance }
import ./bottles { Refusal }
import ./filling { Filling }
import ./measurements { Measurements }
import ./sketches { Sketch }
import ./stacks { mm, Mm }

pub data Report { id: Text, sketch: Sketch, filling: Filling, balance: Balance }
pub Report is Json

pub fn of_bottle(id: Str, measured: Measurements) -> Report {
  Report {
    id,
    sketch: measured.bottle.sketch,
    filling: measured.filling,
    balance: measured.balance,
  }
}

pub data Heights { from_mm: Mm, to_mm: Mm }

// The server's usual error, with heights added.
pub data RefusalReport { error: Text, message: Text, heights: List<Heights> }
pub RefusalReport is Json

pub fn of_refusal(refusal: Refusal) -> RefusalReport {
  RefusalReport {
    error: refusal.fault.name,
    message: refusal.fault.message,
    heights: refusal.heights.map(span => Heights { from_mm: mm(span.from), to_mm: mm(span.to) }),
  }
}
