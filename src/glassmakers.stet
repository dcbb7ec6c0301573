// The routes for a glassmaker's own limits and prices. None takes an id, so none can name a
// rival's.
import error
import json
import server/http { Request, Response, SignedIn }
import server/private_rows { Private }
import server/saved_state { Tx }
import server/verbs { Verbs }
import ./access
import ./state { database, State }
import ./terms { Terms }

pub fn add_routes(edit router: http.Router<Text>) {
  // allow(mass-assignment): every field of Terms is the glassmaker's to choose.
  router.write("PUT /terms", set)
  router.read("GET /terms", show)
  router.write("DELETE /terms", withdraw)
}

// Limits and prices are replaced together, so no quote mixes old ones with new.
fn set(
  caller: SignedIn<Text>,
  request: Request,
  terms: Terms,
  sent: http.Later<json.Doc>,
) -> Response {
  check_glass_prices(sent.read())
  database.write(request, caller, (state, tx) => save_terms(edit state, caller, tx, terms))
}

// A glass price that's left out is read as 0, so only the JSON shows that a tier forgot it.
fn check_glass_prices(sent: json.Doc) {
  tiers = sent.at("prices").at("tiers").items()
  given = tiers.map(tier => tier.at("glass_eur_per_kg").has_value())
  if given.has(true) and given.find(false) is some(index) {
    refusal = error.bad_request("is needed, since another tier has it")
    fail error.with_field(refusal, "prices.tiers[{index}].glass_eur_per_kg")
  }
}

pub fn save_terms(edit state: State, caller: SignedIn<Text>, tx: Tx, terms: Terms) -> Response {
  claim succeeds == ((old state).role_of(caller.id) == :glassmaker)
  claim if succeeds {
    state.terms.row(tx.user_id) == some(Private(tx.user_id, terms))
  }

  access.permit(state, caller, :glassmaker)
  state.terms.put(tx.user_id, Private(tx.user_id, terms))
  http.json_of(200, terms)
}

fn show(caller: SignedIn<Text>, request: Request) -> Terms {
  database.read(request, state => access.own_terms(state, caller))
}

fn withdraw(caller: SignedIn<Text>, request: Request) -> Response {
  database.write(request, caller, (state, tx) => remove_terms(edit state, caller, tx))
}

pub fn remove_terms(edit state: State, caller: SignedIn<Text>, tx: Tx) -> Response {
  claim if succeeds { state.terms.row(tx.user_id) is none }

  _ = access.own_terms(state, caller)
  state.terms.remove(tx.user_id)
  http.empty(204)
}
