// Who may do what. Handlers look inside private rows only through these functions.
import error
import server/http { SignedIn, Staff }
import server/members { Members }
import server/private_rows { Private, Reader }
import server/verbs
import ./measurements { Measurements }
import ./sketches { Quantity, Sketch }
import ./state { database, is_member, is_operator, Role, State }
import ./terms { Offer, Terms }

pub fn permit(state: State, caller: SignedIn<Text>, role: Role) {
  claim succeeds == (state.role_of(caller.id) == role)

  if state.role_of(caller.id) != role {
    fail error.forbidden("Only an admitted {role} can do this.", code: "not_a_{role}")
  }
}

// The operator who's in charge. One who's retired is refused before their request is read, and so
// isn't sent the stored reply to an old one either.
pub check Operator { pub readonly staff: Staff<Text> }

pub Operator is verbs.Caller<Text> {
  checks = ["in charge"]
  fn admit(take by: Staff<Text>, _given: (), edit _tx: verbs.NoDatabase) -> Operator {
    permit_in_charge(database.state(), by.id)
    Operator { staff: by }
  }
}

pub fn permit_in_charge(state: State, operator_id: Str) {
  claim succeeds == (state.operator_id == operator_id)

  if state.operator_id != operator_id {
    fail error.forbidden("A newer operator has taken over.", code: "operator_is_retired")
  }
}

// An operator's account could once be admitted as a glassmaker. Such an account mustn't choose the
// designers, or remove its rivals.
pub fn permit_operating(state: State, operator_id: Str) {
  claim succeeds == (state.operator_id == operator_id and state.role_of(operator_id) != :glassmaker)

  permit_in_charge(state, operator_id)
  if state.role_of(operator_id) == :glassmaker {
    fail error.forbidden("A glassmaker can't act as the operator.", code: "operator_is_glassmaker")
  }
}

pub fn permit_admitting(accounts: Members, member_id: Str, role: Role) {
  if role is :glassmaker and is_operator(accounts, member_id) {
    fail error.conflict("An operator can't be a glassmaker.", code: "operator_is_glassmaker")
  }
}

// Whether the name is that of a member who was never an operator, and so can't be given to one.
pub fn is_taken(accounts: Members, name: Str) -> Bool {
  accounts.by_name(name) is some(member) and not is_operator(accounts, member.id)
}

// Retired operators have the same rank as the one in charge, so a rank can't decide for them.
pub fn permission_to_remove(
  operator: Operator,
  accounts: Members,
  member_id: Str,
) -> members.Permission {
  if member_id != operator.staff.id and is_operator(accounts, member_id) {
    members.allowed_by_app()
  } else {
    members.as_staff(operator.staff)
  }
}

pub fn own_terms(state: State, caller: SignedIn<Text>) -> Terms {
  claim before private_rows.read_as(owner) { owner == caller.id }

  permit(state, caller, :glassmaker)
  stored = error.found(state.terms.get(caller.id))
  error.found(stored.read(private_rows.read_as(caller.id)))
}

// A caller who was admitted as a designer.
pub check Designer { reader: Reader }

pub fn designer_for(state: State, caller: SignedIn<Text>) -> Designer {
  claim if succeeds {
    result.reader.owner == caller.id and state.role_of(caller.id) == :designer
  }

  permit(state, caller, :designer)
  Designer { reader: private_rows.read_as(caller.id) }
}

// Returns none if it's someone else's.
pub fn Designer.read(self, stored: Private<Sketch>) -> Sketch? {
  claim if result is not none { stored.owner == @reader.owner }

  stored.read(@reader)
}

// Someone else's sketch gets 404, as if it didn't exist.
pub fn Designer.sketch(self, state: State, id: Str) -> Sketch {
  claim if succeeds {
    state.sketches.row((@reader.owner, id)) is some(stored) and @read(stored) == some(result)
  }

  error.found(@read(error.found(state.sketches.get((@reader.owner, id)))))
}

// Whether the offer is under the name of the glassmaker who has this row, and is by their terms.
spec fn is_offer_of(
  offer: Offer,
  state: State,
  row: (Text, Private<Terms>),
  measured: Measurements,
  quantity: Quantity,
) -> Bool {
  (id, stored) = row
  offer.glassmaker_id == id
    and state.participants.row(id) is some(maker)
    and offer.company == maker.company
    and stored.read(private_rows.read_as(id)) is some(terms)
    and terms.give(offer.verdict, measured, quantity)
    and offer.verdict == terms.judge(measured, quantity)
}

// Each glassmaker's verdict. This is the only code that reads terms for anyone but their owner, so
// it's for designers alone, and never returns the terms themselves.
pub fn offers(
  state: State,
  accounts: Members,
  caller: SignedIn<Text>,
  measured: Measurements,
  quantity: Quantity,
) -> List<Offer> {
  claim before private_rows.read_as(_) { state.role_of(caller.id) == :designer }
  claim succeeds == (state.role_of(caller.id) == :designer)

  // There's one offer from each glassmaker who has terms, and still has an account.
  spec rows = state.terms.entries().filter(((id, _)) => accounts.get(id) is not none)
  claim if succeeds {
    result.size == rows.size
      and every i in 0..rows.size { is_offer_of(result[i], state, rows[i], measured, quantity) }
  }

  permit(state, caller, :designer)
  current = state.terms.all().to_list().filter(((id, _)) => is_member(accounts, id))
  var found = List<Offer>()
  for (glassmaker_id, stored) in current {
    terms = stored.read(private_rows.read_as(glassmaker_id))
      else panic("terms are under their owner's id")
    found.push(offer_by(state, glassmaker_id, terms, measured, quantity))
  }

  found
}

fn offer_by(
  state: State,
  glassmaker_id: Str,
  terms: Terms,
  measured: Measurements,
  quantity: Quantity,
) -> Offer {
  maker = state.participants.get(glassmaker_id) else panic("terms are removed with their owner")
  Offer { glassmaker_id, company: maker.company, verdict: terms.judge(measured, quantity) }
}

pub fn permit_trying(state: State, caller: SignedIn<Text>) {
  claim succeeds == (state.role_of(caller.id) is some(:designer | :glassmaker))

  if state.role_of(caller.id) is not some(:designer | :glassmaker) {
    fail error.forbidden(
      "Only an admitted designer or glassmaker can do this.",
      code: "not_a_participant",
    )
  }
}

// A designer gets every offer. A glassmaker gets only their own, since a rival's quote or failures
// would give away that rival's terms.
pub fn trial_offers(
  state: State,
  accounts: Members,
  caller: SignedIn<Text>,
  measured: Measurements,
  quantity: Quantity,
) -> List<Offer> {
  claim succeeds == (state.role_of(caller.id) is some(:designer | :glassmaker))
  claim if state.role_of(caller.id) == :designer and succeeds {
    offers(state, accounts, caller, measured, quantity) returned result
  }

  // A glassmaker gets what `offers` would have for them, which is nothing if they have no terms.
  claim if state.role_of(caller.id) == :glassmaker and succeeds {
    if state.terms.row(caller.id) is some(stored) and accounts.get(caller.id) is not none {
      result.size == 1 and is_offer_of(result[0], state, (caller.id, stored), measured, quantity)
    } else {
      result.is_empty()
    }
  }

  permit_trying(state, caller)
  if state.role_of(caller.id) == :designer {
    return offers(state, accounts, caller, measured, quantity)
  }

  if state.terms.get(caller.id) is none or not is_member(accounts, caller.id) { return [] }
  terms = own_terms(state, caller) catch _ { panic("terms are under their owner's id") }
  [offer_by(state, caller.id, terms, measured, quantity)]
}
