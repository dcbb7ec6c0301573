// The route for trying a sketch without saving it, which designers and glassmakers share.
import server/http { Request, Response, SignedIn }
import server/verbs { Verbs }
import ./access
import ./assessments { assess }
import ./bottles { Refusal }
import ./measurements { Measurements }
import ./reports { Report }
import ./sketches { Sketch }
import ./state { database }

pub fn add_routes(edit router: http.Router<Text>) {
  // The compiler checks that a route saves nothing unless it `writes`.
  claim before http.Router.adds(_, route, _) { not route.writes }

  router.with(assessments.measuring, group => {
    // allow(mass-assignment): every field of a Sketch is the caller's to choose.
    group.read("POST /trials", try_sketch)
  })
}

fn try_sketch(caller: SignedIn<Text>, request: Request, sketch: Sketch) -> Response {
  claim before Measurements.new(bottle) { bottle.sketch == sketch }
  claim before access.trial_offers(_, _, asker, _, quantity) {
    asker.id == caller.id and quantity == sketch.quantity
  }

  claim before reports.of_bottle(id, measured, offers) {
    id is none and any access.trial_offers(_, _, _, judged, _) returned found {
      judged == measured and found == offers
    }
  }

  claim before http.json_of<Report>(_, sent) { reports.of_bottle returned sent }

  access.permit_trying(database.state(), caller)
  assessed = assess(request, caller, :trial, sketch, sketch.quantity) catch Refusal(refusal) {
    return assessments.refusal_response(refusal)
  }

  http.json_of(200, reports.of_bottle(none, assessed.measured, assessed.offers))
}
