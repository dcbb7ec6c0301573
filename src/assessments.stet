// The steps from a sketch to its measurements and offers, which bottles and trials share.
import json
import server/http { Request, Response, SignedIn }
import ./access
import ./bottles { Bottle, Refusal }
import ./measurements { Measurements }
import ./reports
import ./sketches { Quantity, Sketch }
import ./state { database }
import ./terms { Offer }

// Measuring takes some 10 ms for a usual bottle, but up to 2 s for the largest.
pub const measuring = http.Options { cpu: 5s }

// Only a designer gets offers for a bottle, but a glassmaker gets their own in a trial.
pub type Purpose = bottle | trial

pub data Assessment { measured: Measurements, offers: List<Offer> }

// Fails with a Refusal if the sketch isn't a bottle. Check the caller's role first, so that nobody
// else starts the long work.
pub fn assess(
  request: Request,
  caller: SignedIn<Text>,
  purpose: Purpose,
  sketch: Sketch,
  quantity: Quantity,
) -> Assessment {
  measured = match request.compute(() => examine(sketch)) {
    :sound(measured) => measured
    :refused(refusal) => fail refusal
  }

  accounts = database.members()
  offers = database.read(request, state => match purpose {
    :bottle => access.offers(state, accounts, caller, measured, quantity)
    :trial => access.trial_offers(state, accounts, caller, measured, quantity)
  })

  Assessment { measured, offers }
}

pub fn refusal_response(refusal: Refusal) -> Response {
  http.json(422, json.encode(reports.of_refusal(refusal)))
}

// `request.compute` can't pass on a Refusal as a failure, so it's returned.
type Examined = sound(Measurements) | refused(Refusal)

fn examine(sketch: Sketch) -> Examined {
  bottle = Bottle(sketch) catch refusal { return :refused(refusal) }
  :sound(Measurements(bottle))
}
