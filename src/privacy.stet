// Proves that a glassmaker's terms make no difference to a request from anyone but that glassmaker
// or a designer. Nothing calls this code: `stet prove` proves it.
import error
import server/http { Response, SignedIn }
import server/saved_state { Tx }
import ./access
import ./bottles { Bottle }
import ./designers
import ./glassmakers
import ./measurements { Measurements }
import ./paging { Wanted }
import ./participants { Admission }
import ./sketches { Quantity, Sketch }
import ./state { State }
import ./terms { Offer, Terms }

// Everything that a handler asks of the State. Add a case for each new one.
pub type Call =
  | show_terms
  | save_terms(Terms)
  | remove_terms
  | permit_designer
  | offers(Measurements, Quantity)
  | permit_trying
  | trial_offers(Measurements, Quantity)
  | save_bottle(id: Text, Bottle)
  | show_sketch(id: Text)
  | list_bottles(Wanted)
  | remove_bottle(id: Text)
  | permit_in_charge
  | permit_operating
  | admit(id: Text, Admission)
  | list_participants(Wanted)

type Outcome =
  | done
  | response(Response)
  | terms(Terms)
  | offers(List<Offer>)
  | sketch(Sketch)
  | bottles(designers.Page)
  | participants(participants.Page)
  | refused(error.Error)

fn run(edit state: State, caller: SignedIn<Text>, tx: Tx, call: Call) -> Outcome {
  match call {
    :show_terms => :terms(access.own_terms(state, caller))
    :save_terms(terms) => :response(glassmakers.save_terms(edit state, caller, tx, terms))
    :remove_terms => :response(glassmakers.remove_terms(edit state, caller, tx))
    :permit_designer => {
      access.permit(state, caller, :designer)
      :done
    }
    :offers(measured, quantity) =>
      :offers(access.offers(state, tx.members, caller, measured, quantity))
    :permit_trying => {
      access.permit_trying(state, caller)
      :done
    }
    :trial_offers(measured, quantity) =>
      :offers(access.trial_offers(state, tx.members, caller, measured, quantity))
    :save_bottle(id, bottle) => {
      designers.save_bottle(edit state, caller, tx, id, bottle)
      :done
    }
    :show_sketch(id) => :sketch(access.designer_for(state, caller).sketch(state, id))
    :list_bottles(wanted) => :bottles(designers.page_of(state, caller, wanted))
    :remove_bottle(id) => :response(designers.remove_bottle(edit state, caller, tx, id))
    :permit_in_charge => {
      access.permit_in_charge(state, caller.id)
      :done
    }
    :permit_operating => {
      access.permit_operating(state, tx.user_id)
      :done
    }
    :admit(id, admission) => :response(participants.save_admission(edit state, tx, id, admission))
    :list_participants(wanted) => :participants(participants.page_of(state, tx.members, wanted))
  }
}

fn outcome_of(edit state: State, caller: SignedIn<Text>, tx: Tx, call: Call) -> Outcome {
  run(edit state, caller, tx, call) catch refusal { :refused(refusal) }
}

// Makes the same call in two worlds, where the owner has different terms or none. Unless the caller
// is the owner or a designer, the outcomes are the same, even if they're refusals. Whoever calls,
// the worlds still differ only in the owner's row, so no later call can tell them apart either.
pub fn terms_change_no_outcome(
  edit first: State,
  edit second: State,
  owner: Str,
  caller: SignedIn<Text>,
  tx: Tx,
  call: Call,
) -> ProofOnly<Bool> fails nothing {
  proved require differ_only_in_terms_of(first, second, owner) and tx.user_id == caller.id

  claim result

  // This doesn't call `role_of`, or a mistake there would change the rule along with the code.
  may_know = caller.id == owner or first.participants.get(caller.id)?.role == :designer
  in_first = outcome_of(edit first, caller, tx, call)
  in_second = outcome_of(edit second, caller, tx, call)
  spec is_hidden = may_know or identical(in_first, in_second)
  spec stays_hidden = differ_only_in_terms_of(first, second, owner)
  prove is_hidden
  proof_only(is_hidden and stays_hidden)
}

pub spec fn differ_only_in_terms_of(first: State, second: State, owner: Str) -> Bool {
  // A new table won't compile until it's listed here.
  State { participants: admitted, sketches, terms, operator_id } = first
  identical(admitted, second.participants)
    and identical(sketches, second.sketches)
    and operator_id == second.operator_id
    and every id: Text {
      id == owner or identical(terms.row(id), second.terms.row(id))
    }
}
