// The route for trying a sketch without saving it, which designers and glassmakers share.
import json
import server/http { Request, Response, SignedIn }
import server/verbs { Verbs }
import ./access
import ./designers { examine }
import ./reports
import ./sketches { Sketch }
import ./state { database }

pub fn add_routes(edit router: http.Router<Text>) {
  // It's a `read`, so the compiler checks that it saves nothing.
  router.with(designers.measuring, group => {
    // allow(mass-assignment): every field of a Sketch is the caller's to choose.
    group.read("POST /trials", try_sketch)
  })
}

fn try_sketch(caller: SignedIn<Text>, request: Request, sketch: Sketch) -> Response {
  access.permit_trying(database.state(), caller)  // so that nobody else starts the long work
  measured = match request.compute(() => examine(sketch)) {
    :sound(measured) => measured
    :refused(refusal) => return http.json(422, json.encode(reports.of_refusal(refusal)))
  }

  accounts = database.members()
  offers = database.read(
    request,
    state => access.trial_offers(state, accounts, caller, measured, sketch.quantity),
  )
  http.json_of(200, reports.of_bottle(none, measured, offers))
}
