// These tests break each rule in `State.rules` on purpose. The routes never do, so nothing else
// would notice if a rule were weakened or removed.
import ./samples { flacon, usual_terms }

// Ann is a designer with one sketch, and Bo and Cy are glassmakers with terms.
fn sample_state() -> State {
  var state = State { operator_id: "operator" }
  admit(edit state, "ann", :designer)
  for id in ["bo", "cy"] {
    admit(edit state, id, :glassmaker)
    state.terms.put(id, Private(id, usual_terms()))
  }

  add_sketch(edit state, "ann", 0)
  state
}

fn admit(edit state: State, id: Str, role: Role) {
  state.participants.put(id, Participant { role, company: "Maison" })
}

fn add_sketch(edit state: State, owner: Str, number: Int) {
  state.sketches.put((owner, "{number}"), Private(owner, flacon()))
}

// Returns whether the rules let `user_id` make this edit to the sample.
fn is_allowed(user_id: Str, make_edit: fn(edit State)) -> Bool {
  before = sample_state()
  role = if user_id == "operator" or user_id == "retired" { operator_role } else { 0 }
  var after = copy before, tx = saved_state.fake_tx(user_id, Moment.epoch(), role)
  make_edit(edit after)
  saved_state.run_rules(before, after, edit tx)
  tx.broken_rule is none
}

test "only the operator admits a member" {
  expect is_allowed("operator", state => admit(edit state, "di", :designer))
  expect not is_allowed("di", state => admit(edit state, "di", :designer))
  expect not is_allowed("bo", state => state.participants.remove("cy"))
}

test "a plain member admits nobody, even if they're recorded as in charge" {
  before = State { ..sample_state(), operator_id: "ann" }
  var after = copy before, tx = saved_state.fake_tx("ann", Moment.epoch())
  admit(edit after, "di", :designer)
  saved_state.run_rules(before, after, edit tx)
  expect tx.broken_rule is not none
}

test "a retired operator admits nobody" {
  expect not is_allowed("retired", state => admit(edit state, "di", :designer))
  expect not is_allowed("retired", state => state.participants.remove("cy"))
}

test "a participant's role never changes" {
  expect not is_allowed("operator", state => admit(edit state, "bo", :designer))
}

// Returns whether the rules let an operator admit a new account, which has the given rank.
fn can_admit(operator_id: Str, rank: Int, role: Role) -> Bool {
  before = State { ..sample_state(), operator_id }
  var after = copy before, tx = saved_state.fake_tx(operator_id, Moment.epoch(), operator_role)
  id = members.add_account(edit tx, "di", members.no_password(), database).id
  members.set_role(edit tx, id, rank, members.allowed_by_app(), database)
  admit(edit after, id, role)
  saved_state.run_rules(before, after, edit tx)
  tx.broken_rule is none
}

test "an operator isn't admitted as a glassmaker" {
  expect can_admit("operator", 0, :glassmaker) and can_admit("operator", operator_role, :designer)
  expect not can_admit("operator", operator_role, :glassmaker)
}

test "a glassmaker admits nobody, even if they're an operator" {
  expect can_admit("ann", 0, :designer)
  expect not can_admit("bo", 0, each(Role.all))
}

test "a glassmaker changes only their own terms" {
  expect is_allowed("bo", state => state.terms.remove("bo"))
  expect not is_allowed("bo", state => state.terms.remove("cy"))
  expect not is_allowed("bo", state => state.terms.put("di", Private("di", usual_terms())))
  expect not is_allowed("bo", state => state.terms.put("bo", Private("cy", usual_terms())))
}

test "a designer changes only their own sketches" {
  expect is_allowed("ann", state => state.sketches.remove(("ann", "0")))
  expect not is_allowed("bo", state => state.sketches.remove(("ann", "0")))
  expect not is_allowed("bo", state => add_sketch(edit state, "ann", 1))
  expect not is_allowed("ann", state => state.sketches.put(("ann", "1"), Private("bo", flacon())))
}

test "a saved sketch is never overwritten" {
  renamed = Sketch { ..flacon(), name: "Other" }
  expect not is_allowed("ann", state => state.sketches.put(("ann", "0"), Private("ann", renamed)))
}

test "a designer has at most 10,000 sketches" {
  expect is_allowed("ann", state => for i in 1..10_000 { add_sketch(edit state, "ann", i) })
  expect not is_allowed("ann", state => for i in 1..10_001 { add_sketch(edit state, "ann", i) })
}

test "a removed member's rows are deleted, and nobody else's are" {
  var state = sample_state(), tx = saved_state.fake_tx("bo", Moment.epoch())
  state.remove_member(edit tx, "bo")
  expect state.participants.all().keys() == ["ann", "cy"] and state.sketches.size() == 1
  expect state.terms.all().keys() == ["cy"]

  tx = saved_state.fake_tx("ann", Moment.epoch())
  state.remove_member(edit tx, "ann")
  expect state.sketches.size() == 0
}
