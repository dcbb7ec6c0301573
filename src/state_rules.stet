// What each of `State.rules` tests, and why.
part of state

// The operator chooses who sees quotes and who gives them. Anyone else can only remove their own
// row.
//
// This goes by the account's rank, and the next rule by `operator_id`. Both are needed. A retired
// operator keeps the rank, so only the next rule stops them. But that one trusts `operator_id`, so
// only this one stops a plain member who was recorded there by mistake.
fn admitter_is_operator(before: State, after: State, tx: Tx) -> Bool {
  after.participants.all_changes(before.participants, (id, _, saved) => {
    tx.role >= operator_role or (saved is none and id == tx.user_id)
  })
}

// Replacing the operator has to take away the earlier one's power.
fn admitter_is_in_charge(before: State, after: State, tx: Tx) -> Bool {
  after.participants.all_changes(before.participants, (id, _, saved) => {
    before.operator_id == tx.user_id or (saved is none and id == tx.user_id)
  })
}

// A glassmaker who became a designer could ask for their rivals' quotes.
fn no_role_changes(before: State, after: State) -> Bool {
  after.participants.all_changes(before.participants, (_, earlier, saved) => {
    earlier is none or saved is none or earlier?.role == saved?.role
  })
}

// A glassmaker who was an operator could admit a designer of their own, and so read every rival's
// quotes.
fn admitted_glassmaker_is_no_operator(before: State, after: State, tx: Tx) -> Bool {
  after.participants.all_changes(before.participants, (id, _, saved) => {
    saved?.role != :glassmaker or not is_operator(tx.members, id)
  })
}

// The rule above only looks at new admissions, and older data may already have an operator who's a
// glassmaker. This keeps them from admitting that designer.
fn admitter_is_no_glassmaker(before: State, after: State, tx: Tx) -> Bool {
  after.participants.all_changes(before.participants, (_, _, saved) => {
    saved is none or before.role_of(tx.user_id) != :glassmaker
  })
}

// Otherwise a rival could set the limits and prices that a glassmaker quotes by.
fn changed_terms_are_own(before: State, after: State, tx: Tx) -> Bool {
  after.terms.all_changes(before.terms, (owner, _, saved) => {
    owner == tx.user_id and (saved is none or saved?.owner == owner)
  })
}

// Otherwise someone else could delete a designer's sketch, or save one in their name.
fn changed_sketches_are_own(before: State, after: State, tx: Tx) -> Bool {
  after.sketches.all_changes(before.sketches, ((owner, _), _, saved) => {
    owner == tx.user_id and (saved is none or saved?.owner == owner)
  })
}

// An accepted sketch mustn't be lost, even to a later one with the same id.
fn no_sketch_is_overwritten(before: State, after: State) -> Bool {
  after.sketches.all_changes(before.sketches, (_, earlier, saved) => {
    earlier is none or saved is none or earlier == saved
  })
}

// Rows are kept in memory, so one designer mustn't be able to fill it.
fn sketches_are_within_quota(before: State, after: State, tx: Tx) -> Bool {
  count = after.sketches.count_under(tx.user_id)
  count <= 10_000 or count <= before.sketches.count_under(tx.user_id)
}
