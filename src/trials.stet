// The route for trying a sketch without saving it, which designers and glassmakers share.
import json
import server/http { Request, Response, SignedIn }
import server/verbs { Verbs }
import ./access
import ./designers { examine }
import ./measurements { Measurements }
import ./reports { Report }
import ./sketches { Sketch }
import ./state { database }

pub fn add_routes(edit router: http.Router<Text>) {
  // The compiler checks that a route saves nothing unless it `writes`.
  claim before http.Router.adds(_, route, _) { not route.writes }

  router.with(designers.measuring, group => {
    // allow(mass-assignment): every field of a Sketch is the caller's to choose.
    group.read("POST /trials", try_sketch)
  })
}

fn try_sketch(caller: SignedIn<Text>, request: Request, sketch: Sketch) -> Response {
  claim before Measurements.new(bottle) { bottle.sketch == sketch }
  claim before access.trial_offers(_, _, asker, _, quantity) {
    asker.id == caller.id and quantity == sketch.quantity
  }

  claim before reports.of_bottle(id, measured, offers) {
    id is none and any access.trial_offers(_, _, _, judged, _) returned found {
      judged == measured and found == offers
    }
  }

  claim before http.json_of<Report>(_, sent) { reports.of_bottle returned sent }

  access.permit_trying(database.state(), caller)  // so that nobody else starts the long work
  measured = match request.compute(() => examine(sketch)) {
    :sound(measured) => measured
    :refused(refusal) => return http.json(422, json.encode(reports.of_refusal(refusal)))
  }

  accounts = database.members()
  offers = database.read(
    request,
    state => access.trial_offers(state, accounts, caller, measured, sketch.quantity),
  )
  http.json_of(200, reports.of_bottle(none, measured, offers))
}
