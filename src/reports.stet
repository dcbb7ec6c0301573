// What a designer is told about a sketch.
import json { Json }
import ./balance { Balance }
import ./bottles { Refusal }
import ./filling { Filling }
import ./measurements { Measurements }
import ./prices { Quote }
import ./readings { Figure, Reading, Rule }
import ./sketches { Sketch }
import ./stacks { mm, Mm }
import ./terms { Offer }

pub data Report {
  id: Text,
  sketch: Sketch,
  filling: Filling,
  balance: Balance,
  quotes: List<Quoted>,  // cheapest first
  declined: List<Declined>,
}

pub Report is Json

pub data Glassmaker { id: Text, company: Text }
pub data Quoted { glassmaker: Glassmaker, price: Quote }
pub data Declined { glassmaker: Glassmaker, failures: List<Failure>, minimum_order: Int? }

// `measured` is the bottle's worst figure between those heights. The limit itself isn't shown.
pub data Failure { rule: Rule, from_mm: Mm, to_mm: Mm, measured: Figure, unit: Text }

pub fn of_bottle(id: Str, measured: Measurements, offers: [Offer]) -> Report {
  var quotes = List<Quoted>(), declined = List<Declined>()
  for Offer { glassmaker_id, company, verdict } in offers {
    glassmaker = Glassmaker { id: glassmaker_id, company }
    if verdict.quote is some(price) {
      quotes.push(Quoted { glassmaker, price })
    } else {
      failures = verdict.failures.map(of_failure)
      declined.push(Declined { glassmaker, failures, minimum_order: verdict.minimum_order })
    }
  }

  quotes.sort_by(quoted => quoted.price.total_eur)
  Report {
    id,
    sketch: measured.bottle.sketch,
    filling: measured.filling,
    balance: measured.balance,
    quotes,
    declined,
  }
}

fn of_failure(reading: Reading) -> Failure {
  Reading { rule, span, figure } = reading
  Failure { rule, from_mm: mm(span.from), to_mm: mm(span.to), measured: figure, unit: rule.unit }
}

pub data Heights { from_mm: Mm, to_mm: Mm }

// The server's usual error, with heights added.
pub data RefusalReport { error: Text, message: Text, heights: List<Heights> }
pub RefusalReport is Json

pub fn of_refusal(refusal: Refusal) -> RefusalReport {
  RefusalReport {
    error: refusal.fault.name,
    message: refusal.fault.message,
    heights: refusal.heights.map(span => Heights { from_mm: mm(span.from), to_mm: mm(span.to) }),
  }
}
