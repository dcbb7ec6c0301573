// The routes for a glassmaker's own limits and prices. None takes an id, so none can name a
// rival's.
import server/http { Request, Response, SignedIn }
import server/private_rows { Private }
import server/saved_state { Tx }
import server/verbs { Verbs }
import ./access
import ./state { database, State }
import ./terms { Terms }

pub fn add_routes(edit router: http.Router<Text>) {
  // allow(mass-assignment): every field of Terms is the glassmaker's to choose.
  router.write("PUT /terms", set)
  router.read("GET /terms", show)
  router.write("DELETE /terms", withdraw)
}

// Limits and prices are replaced together, so no quote mixes old ones with new.
fn set(caller: SignedIn<Text>, request: Request, terms: Terms) -> Response {
  database.write(request, caller, (state, tx) => save_terms(edit state, caller, tx, terms))
}

pub fn save_terms(edit state: State, caller: SignedIn<Text>, tx: Tx, terms: Terms) -> Response {
  claim succeeds == ((old state).role_of(caller.id) == :glassmaker)
  claim if succeeds {
    state.terms.row(tx.user_id) == some(Private(tx.user_id, terms))
  }

  access.permit(state, caller, :glassmaker)
  state.terms.put(tx.user_id, Private(tx.user_id, terms))
  http.json_of(200, terms)
}

fn show(caller: SignedIn<Text>, request: Request) -> Terms {
  database.read(request, state => access.own_terms(state, caller))
}

fn withdraw(caller: SignedIn<Text>, request: Request) -> Response {
  database.write(request, caller, (state, tx) => remove_terms(edit state, caller, tx))
}

pub fn remove_terms(edit state: State, caller: SignedIn<Text>, tx: Tx) -> Response {
  claim if succeeds { state.terms.row(tx.user_id) is none }

  _ = access.own_terms(state, caller)
  state.terms.remove(tx.user_id)
  http.empty(204)
}
