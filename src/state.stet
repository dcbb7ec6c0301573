// The stored data, and the rules that it follows. Rows are kept in memory, and each change is
// synced to a log on disk before its response is sent.
import json { Json }
import server/saved_state { Tx }
import server/store

pub type Role = designer | glassmaker
pub Role is Json

pub type Company = Text where 1 <= it.size <= 200 and not it.is_blank(), "must have 1 to 200 bytes"

// A member whom the operator has admitted. Other members can do nothing but sign in and leave.
pub data Participant { role: Role, company: Company }

pub type State {
  pub participants: store.Table<Text, Participant> = store.Table(),  // by member
}

pub State is store.Tables

pub const database = saved_state.Database<State>.new()

// The role that server/members gives to the account named in the settings.
pub const operator_role = 1

// Deletes a removed member's rows. The library calls it as that member.
pub fn State.remove_member(edit self, edit tx: Tx, _member_id: Str) {
  State { participants: _ } = self  // A new table won't compile until it's listed here.
  @participants.remove(tx.user_id)
}

pub State is saved_state.Stored {
  keeps_members = true

  // This runs after every change, whichever route made it. If a rule is broken, nothing is saved.
  fn rules(before: State, after: State, edit tx: Tx) {
    State { participants } = after  // A new table won't compile until it's listed here.

    by_operator = participants.all_changes(before.participants, (id, _, saved) => {
      tx.role >= operator_role or (saved is none and id == tx.user_id)
    })

    tx.guard_rule("only the operator admits a member", by_operator)

    // A glassmaker who became a designer could ask for their rivals' quotes.
    same_role = participants.all_changes(before.participants, (_, earlier, saved) => {
      earlier is none or saved is none or earlier?.role == saved?.role
    })

    tx.guard_rule("a participant's role never changes", same_role)
  }
}
