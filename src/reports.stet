// What a designer is told about a sketch.
import json { Json }
import ./balance { Balance }
import ./bottles { Refusal }
import ./filling { Filling }
import ./measurements { Measurements }
import ./prices { Quote }
import ./readings { Figure, Reading, Rule }
import ./sketches { Sketch }
import ./stacks { mm, Mm }
import ./terms { Offer }

pub data Report {
  id: Text?,  // none in a trial
  sketch: Sketch,
  filling: Filling,
  balance: Balance,
  quotes: List<Quoted>,  // cheapest first
  declined: List<Declined>,
}

pub Report is Json

pub data Glassmaker { id: Text, company: Text }
pub data Quoted { glassmaker: Glassmaker, price: Quote }
pub data Declined { glassmaker: Glassmaker, failures: List<Failure>, minimum_order: Int? }

// `measured` is the bottle's worst figure between those heights. The limit itself isn't shown.
pub data Failure { rule: Rule, from_mm: Mm, to_mm: Mm, measured: Figure, unit: Text }

spec fn Glassmaker.made(self, offer: Offer) -> Bool {
  @id == offer.glassmaker_id and @company == offer.company
}

spec fn Quoted.shows(self, offer: Offer) -> Bool {
  @glassmaker.made(offer) and offer.verdict.quote == some(@price)
}

spec fn Declined.shows(self, offer: Offer) -> Bool {
  failures = offer.verdict.failures
  @glassmaker.made(offer)
    and offer.verdict.quote is none
    and @minimum_order == offer.verdict.minimum_order
    and @failures.size == failures.size
    and every i in 0..failures.size { @failures[i].shows(failures[i]) }
}

spec fn Failure.shows(self, reading: Reading) -> Bool {
  @rule == reading.rule
    and @from_mm.units == reading.span.from
    and @to_mm.units == reading.span.to
    and @measured == reading.figure
    and @unit == reading.rule.unit
}

// Whether each offer is shown, and nothing else is.
spec fn show_all(quotes: [Quoted], declined: [Declined], offers: [Offer]) -> Bool {
  quotes.size + declined.size == offers.size
    and (every offer in offers {
      (any entry in quotes { entry.shows(offer) }) or any entry in declined { entry.shows(offer) }
    })
    and (every entry in quotes {
      any offer in offers { entry.shows(offer) }
    })
    and every entry in declined {
      any offer in offers { entry.shows(offer) }
    }
}

pub fn of_bottle(id: Str?, measured: Measurements, offers: [Offer]) -> Report {
  claim result.id == id and result.sketch == measured.bottle.sketch
  claim result.filling == measured.filling and result.balance == measured.balance
  claim show_all(result.quotes, result.declined, offers)
  claim every i in 1..result.quotes.size {
    result.quotes[i - 1].price.total_eur <= result.quotes[i].price.total_eur
  }

  var quotes = List<Quoted>(), declined = List<Declined>()
  for done, Offer { glassmaker_id, company, verdict } in offers {
    invariant show_all(quotes, declined, offers[..done])

    glassmaker = Glassmaker { id: glassmaker_id, company }
    if verdict.quote is some(price) {
      quotes.push(Quoted { glassmaker, price })
    } else {
      failures = verdict.failures.map(of_failure)
      declined.push(Declined { glassmaker, failures, minimum_order: verdict.minimum_order })
    }
  }

  quotes.sort_by(quoted => quoted.price.total_eur)
  Report {
    id,
    sketch: measured.bottle.sketch,
    filling: measured.filling,
    balance: measured.balance,
    quotes,
    declined,
  }
}

fn of_failure(reading: Reading) -> Failure {
  Reading { rule, span, figure } = reading
  Failure { rule, from_mm: mm(span.from), to_mm: mm(span.to), measured: figure, unit: rule.unit }
}

pub data Heights { from_mm: Mm, to_mm: Mm }

// The server's usual error, with heights added.
pub data RefusalReport { error: Text, message: Text, heights: List<Heights> }
pub RefusalReport is Json

pub fn of_refusal(refusal: Refusal) -> RefusalReport {
  claim result.error == refusal.fault.name and result.heights.size == refusal.heights.size
  claim every i, span in refusal.heights {
    result.heights[i].from_mm.units == span.from and result.heights[i].to_mm.units == span.to
  }

  RefusalReport {
    error: refusal.fault.name,
    message: refusal.fault.message,
    heights: refusal.heights.map(span => Heights { from_mm: mm(span.from), to_mm: mm(span.to) }),
  }
}
