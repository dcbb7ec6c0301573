// The stored data, and the rules that it follows. Rows are kept in memory, and each change is
// synced to a log on disk before its response is sent.
import json { Json }
import server/members { Members, NewMember }
import server/private_rows { Private }
import server/saved_state { Tx }
import server/store
import ./sketches { Sketch }
import ./terms { Terms }

pub type Role = designer | glassmaker
pub Role is Json

pub type Company = Text where 1 <= it.size <= 200 and not it.is_blank(), "must have 1 to 200 bytes"

// A member whom the operator has admitted. Other members can do nothing but sign in and leave.
pub data Participant { role: Role, company: Company }

pub type State {
  pub participants: store.Table<Text, Participant> = store.Table(),          // by member
  pub sketches: store.Table<(Text, Text), Private<Sketch>> = store.Table(),  // by designer and id
  pub terms: store.Table<Text, Private<Terms>> = store.Table(),              // by glassmaker

  // The operator who was added last. It stays if they leave, so that nobody is restored.
  pub readonly operator_id: Text? = none,
}

pub State is store.Tables

pub const database = saved_state.Database<State>.new()

// The role that server/members gives to the account named in the settings.
pub const operator_role = 1

// A removed member's rows stay for a moment, until `State.remove_member` has run. So check this
// before showing them to anyone else.
pub fn is_member(accounts: Members, member_id: Str) -> Bool { accounts.get(member_id) is not none }

// Each new OPERATOR_NAME adds one. This is also true of those who are retired.
pub fn is_operator(accounts: Members, member_id: Str) -> Bool {
  accounts.get(member_id) is some(member) and member.role >= operator_role
}

pub fn State.role_of(self, member_id: Str) -> Role? { @participants.get(member_id)?.role }

// Retires every earlier operator. It takes a new account, so none of them can come back.
pub fn State.hand_over(edit self, successor: NewMember) { @operator_id = successor.id }

// Older data has operators but no `operator_id`. The newest is in charge, and retired the others.
pub fn State.find_operator(edit self, accounts: Members) {
  claim if old @operator_id is not none { @operator_id == old @operator_id }

  if @operator_id is none {
    @operator_id = accounts.list().items.last_where(member => member.role >= operator_role)?.id
  }
}

// Deletes a removed member's rows. The library calls it as that member.
pub fn State.remove_member(edit self, edit tx: Tx, _member_id: Str) {
  // A new table won't compile until it's listed here.
  State { participants: _, sketches: _, terms: _, operator_id: _ } = self
  @participants.remove(tx.user_id)
  @terms.remove(tx.user_id)
  _ = @sketches.remove_range(:under(tx.user_id))
}

pub State is saved_state.Stored {
  keeps_members = true

  // This runs after every change, whichever route made it. If a rule is broken, nothing is saved.
  fn rules(before: State, after: State, edit tx: Tx) {
    // A new table won't compile until it's listed here.
    State { participants, sketches, terms, operator_id: _ } = after

    by_operator = participants.all_changes(before.participants, (id, _, saved) => {
      tx.role >= operator_role or (saved is none and id == tx.user_id)
    })

    tx.guard_rule("only the operator admits a member", by_operator)

    not_by_retired = participants.all_changes(before.participants, (id, _, saved) => {
      before.operator_id == tx.user_id or (saved is none and id == tx.user_id)
    })

    kept_not_by_retired = tx.keeps_rule("a retired operator admits nobody", not_by_retired)
    proved require kept_not_by_retired

    // A glassmaker who became a designer could ask for their rivals' quotes.
    same_role = participants.all_changes(before.participants, (_, earlier, saved) => {
      earlier is none or saved is none or earlier?.role == saved?.role
    })

    kept_same_role = tx.keeps_rule("a participant's role never changes", same_role)
    proved require kept_same_role

    // A glassmaker who was an operator could admit a designer of their own, and so read every
    // rival's quotes. The second rule is for one who was admitted before there was a first.
    no_operator_makes_glass = participants.all_changes(before.participants, (id, _, saved) => {
      saved?.role != :glassmaker or not is_operator(tx.members, id)
    })

    kept_operator_apart =
      tx.keeps_rule("an operator isn't admitted as a glassmaker", no_operator_makes_glass)
    proved require kept_operator_apart

    no_glassmaker_admits = participants.all_changes(before.participants, (_, _, saved) => {
      saved is none or before.role_of(tx.user_id) != :glassmaker
    })

    kept_glassmaker_apart = tx.keeps_rule("a glassmaker admits nobody", no_glassmaker_admits)
    proved require kept_glassmaker_apart

    own_terms = terms.all_changes(before.terms, (owner, _, saved) => {
      owner == tx.user_id and (saved is none or saved?.owner == owner)
    })

    kept_own_terms = tx.keeps_rule("a glassmaker changes only their own terms", own_terms)
    proved require kept_own_terms

    own_sketches = sketches.all_changes(before.sketches, ((owner, _), _, saved) => {
      owner == tx.user_id and (saved is none or saved?.owner == owner)
    })

    kept_own_sketches = tx.keeps_rule("a designer changes only their own sketches", own_sketches)
    proved require kept_own_sketches

    same_sketch = sketches.all_changes(before.sketches, (_, earlier, saved) => {
      earlier is none or saved is none or earlier == saved
    })

    kept_same_sketch = tx.keeps_rule("a saved sketch is never overwritten", same_sketch)
    proved require kept_same_sketch

    count = sketches.count_under(tx.user_id)
    tx.guard_rule(
      "a designer has at most 10,000 sketches",
      count <= 10_000 or count <= before.sketches.count_under(tx.user_id),
      message: "You have too many bottles. Delete one first.",
    )
  }
}
