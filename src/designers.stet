// The routes for a designer's bottles.
import json { Json }
import server/http { Created, Reply, Request, Response, SignedIn }
import server/private_rows { Private }
import server/saved_state { Tx }
import server/verbs { Verbs }
import ./access
import ./assessments { assess }
import ./bottles { Bottle, Refusal }
import ./measurements { Measurements }
import ./paging { Wanted }
import ./reports { Report }
import ./sketches { Ml, Quantity, Sketch }
import ./state { database, State }
import ./terms { Offer }

pub fn add_routes(edit router: http.Router<Text>) {
  router.with(assessments.measuring, group => {
    // allow(mass-assignment): every field of a Sketch is the designer's to choose.
    group.write("POST /bottles", submit)
    group.read("GET /bottles/:id", show)
  })

  router.read("GET /bottles", list)
  router.write("DELETE /bottles/:id", delete)
}

// Whether these are the offers that this request got for this bottle.
spec fn were_asked_for(offers: [Offer], measured: Measurements) -> Bool {
  any access.offers(_, _, _, judged, _) returned found { judged == measured and found == offers }
}

fn submit(caller: SignedIn<Text>, request: Request, sketch: Sketch) -> Response {
  claim before Measurements.new(bottle) { bottle.sketch == sketch }
  claim before access.offers(_, _, _, _, quantity) { quantity == sketch.quantity }
  claim before reports.of_bottle(_, measured, offers) { were_asked_for(offers, measured) }
  claim before Created<Report>.respond(sent) { reports.of_bottle returned sent.value }

  // A bottle is only reported once it has been saved, under the id in the report.
  claim before reports.of_bottle(id, measured, _) {
    id is some(saved_id) and save_bottle(id: saved_id, bottle: measured.bottle) returned _
  }

  access.permit(database.state(), caller, :designer)
  assessed = assess(request, caller, :bottle, sketch, sketch.quantity) catch Refusal(refusal) {
    return assessments.refusal_response(refusal)
  }

  database.write(request, caller, (state, tx) => {
    id = tx.new_id()
    save_bottle(edit state, caller, tx, id, assessed.measured.bottle)
    Created(reports.of_bottle(id, assessed.measured, assessed.offers)).respond()
  })
}

pub fn save_bottle(edit state: State, caller: SignedIn<Text>, tx: Tx, id: Str, bottle: Bottle) {
  claim if succeeds {
    state.sketches.row((tx.user_id, id)) == some(Private(tx.user_id, bottle.sketch))
  }

  access.permit(state, caller, :designer)
  state.sketches.insert((tx.user_id, id), Private(tx.user_id, bottle.sketch))
}

data Order is http.Query { quantity: Quantity? }

// Verdicts aren't saved, so these are by the glassmakers' terms as they are now.
fn show(caller: SignedIn<Text>, request: Request, id: Str, order: Order) -> Report {
  claim before access.Designer.sketch(_, _, asked_id) { asked_id == id }
  claim before Measurements.new(bottle) { access.Designer.sketch returned bottle.sketch }
  claim before access.offers(_, _, _, _, quantity) {
    any access.Designer.sketch returned saved { quantity == (order.quantity else saved.quantity) }
  }

  claim before reports.of_bottle(shown_id, measured, offers) {
    shown_id == id and were_asked_for(offers, measured)
  }

  claim if succeeds { reports.of_bottle returned result }

  sketch = database.read(request, state => access.designer_for(state, caller).sketch(state, id))
  quantity = order.quantity else sketch.quantity
  assessed = assess(request, caller, :bottle, sketch, quantity) catch Refusal(_) {
    panic("only bottles are saved")
  }

  reports.of_bottle(id, assessed.measured, assessed.offers)
}

pub data Summary { id: Text, name: Text, label_ml: Ml }
pub data Page { bottles: List<Summary>, next: Text? }
pub Page is Json { writes_null = true }

fn list(caller: SignedIn<Text>, request: Request, wanted: Wanted) -> Page {
  database.read(request, state => page_of(state, caller, wanted))
}

pub fn page_of(state: State, caller: SignedIn<Text>, wanted: Wanted) -> Page {
  designer = access.designer_for(state, caller)
  rows = state.sketches.all().under(caller.id)
  page = rows.page(wanted.from, wanted.limit, ((_, id), stored) => {
    sketch = try designer.read(stored)
    Summary { id, name: sketch.name, label_ml: sketch.label_ml }
  })

  Page { bottles: page.items, next: page.next }
}

fn delete(caller: SignedIn<Text>, request: Request, id: Str) -> Response {
  database.write(request, caller, (state, tx) => remove_bottle(edit state, caller, tx, id))
}

pub fn remove_bottle(edit state: State, caller: SignedIn<Text>, tx: Tx, id: Str) -> Response {
  // Only the sketch that was named goes.
  claim if succeeds {
    state.sketches.row((tx.user_id, id)) is none
      and state.sketches.differs_only_at(old state.sketches, (tx.user_id, id))
  }

  _ = access.designer_for(state, caller).sketch(state, id)
  state.sketches.remove((tx.user_id, id))
  http.empty(204)
}
