// The stored data, and the rules that it follows. Rows are kept in memory, and each change is
// synced to a log on disk before its response is sent.
part state_rules

import json { Json }
import server/members { Members, NewMember }
import server/private_rows { Private }
import server/saved_state { Tx }
import server/store
import ./sketches { Sketch }
import ./terms { Terms }

pub type Role = designer | glassmaker
pub Role is Json

pub type Company = Text where 1 <= it.size <= 200 and not it.is_blank(), "must have 1 to 200 bytes"

// A member whom the operator has admitted. Other members can do nothing but sign in and leave.
pub data Participant { role: Role, company: Company }

pub type State {
  pub participants: store.Table<Text, Participant> = store.Table(),          // by member
  pub sketches: store.Table<(Text, Text), Private<Sketch>> = store.Table(),  // by designer and id
  pub terms: store.Table<Text, Private<Terms>> = store.Table(),              // by glassmaker

  // The operator who was added last. It stays if they leave, so that nobody is restored.
  pub readonly operator_id: Text? = none,
}

pub State is store.Tables

pub const database = saved_state.Database<State>.new()

// The role that server/members gives to the account named in the settings.
pub const operator_role = 1

// A removed member's rows stay for a moment, until `State.remove_member` has run. So check this
// before showing them to anyone else.
pub fn is_member(accounts: Members, member_id: Str) -> Bool { accounts.get(member_id) is not none }

// Each new OPERATOR_NAME adds one. This is also true of those who are retired.
pub fn is_operator(accounts: Members, member_id: Str) -> Bool {
  accounts.get(member_id) is some(member) and member.role >= operator_role
}

pub fn State.role_of(self, member_id: Str) -> Role? { @participants.get(member_id)?.role }

// Retires every earlier operator. It takes a new account, so none of them can come back.
pub fn State.hand_over(edit self, successor: NewMember) { @operator_id = successor.id }

// Older data has operators but no `operator_id`. The newest is in charge, and retired the others.
pub fn State.find_operator(edit self, accounts: Members) {
  claim if old @operator_id is not none { @operator_id == old @operator_id }

  if @operator_id is none {
    @operator_id = accounts.list().items.last_where(member => is_operator(accounts, member.id))?.id
  }
}

// Deletes a removed member's rows. The library calls it as that member.
pub fn State.remove_member(edit self, edit tx: Tx, _member_id: Str) {
  // A new table won't compile until it's listed here.
  State { participants: _, sketches: _, terms: _, operator_id: _ } = self
  @participants.remove(tx.user_id)
  @terms.remove(tx.user_id)
  _ = @sketches.remove_range(:under(tx.user_id))
}

pub State is saved_state.Stored {
  keeps_members = true

  // This runs after every change, whichever route made it. If a rule is broken, nothing is saved.
  // No route can break one that has a `proved require`. state_rules.stet gives each one's reason.
  fn rules(before: State, after: State, edit tx: Tx) {
    // A new table won't compile until it's listed here.
    State { participants: _, sketches: _, terms: _, operator_id: _ } = after

    // Who may admit a member, and in which role.
    tx.guard_rule("only the operator admits a member", admitter_is_operator(before, after, tx))
    not_by_retired =
      tx.keeps_rule("a retired operator admits nobody", admitter_is_in_charge(before, after, tx))
    proved require not_by_retired

    same_role = tx.keeps_rule("a participant's role never changes", no_role_changes(before, after))
    proved require same_role

    not_an_operator = tx.keeps_rule(
      "an operator isn't admitted as a glassmaker",
      admitted_glassmaker_is_no_operator(before, after, tx),
    )
    proved require not_an_operator

    not_by_glassmaker =
      tx.keeps_rule("a glassmaker admits nobody", admitter_is_no_glassmaker(before, after, tx))
    proved require not_by_glassmaker

    // Who may change terms and sketches.
    own_terms = tx.keeps_rule(
      "a glassmaker changes only their own terms",
      changed_terms_are_own(before, after, tx),
    )
    proved require own_terms

    own_sketches = tx.keeps_rule(
      "a designer changes only their own sketches",
      changed_sketches_are_own(before, after, tx),
    )
    proved require own_sketches

    same_sketch =
      tx.keeps_rule("a saved sketch is never overwritten", no_sketch_is_overwritten(before, after))
    proved require same_sketch

    tx.guard_rule(
      "a designer has at most 10,000 sketches",
      sketches_are_within_quota(before, after, tx),
      message: "You have too many bottles. Delete one first.",
    )
  }
}
