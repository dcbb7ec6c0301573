// The operator's routes, which say who is a designer and who is a glassmaker.
import error
import json { Json }
import server/http { Request, Response }
import server/members { Members }
import server/saved_state { Tx }
import server/verbs { Verbs }
import ./access { Operator }
import ./paging { Wanted }
import ./state { Company, database, is_member, Participant, Role, State }

pub fn add_routes(edit router: http.Router<Text>) {
  router.write("PUT /participants/:id", admit)
  router.read("GET /participants", list)
  router.write("DELETE /participants/:id", remove)
}

pub data Admission { role: Role, company: Company }
pub Admission is Json
pub data ParticipantView is Json { id: Text, role: Role, company: Text }

// Admits a member, or renames the company of one who is already in.
fn admit(operator: Operator, request: Request, id: Str, admission: Admission) -> Response {
  database.write(
    request,
    operator.staff,
    (state, tx) => save_admission(edit state, tx, id, admission),
  )
}

pub fn save_admission(edit state: State, tx: Tx, id: Str, admission: Admission) -> Response {
  Admission { role, company } = admission
  access.permit_operating(state, tx.user_id)
  _ = error.found(tx.members.get(id))
  access.permit_admitting(tx.members, id, role)
  if state.participants.get(id) is some(earlier) and earlier.role != role {
    fail error.conflict("A participant's role can't be changed.", code: "role_is_fixed")
  }

  state.participants.put(id, Participant { role, company })
  http.json_of(200, ParticipantView { id, role, company })
}

pub data Page { participants: List<ParticipantView>, next: Text? }
pub Page is Json { writes_null = true }

fn list(_: Operator, request: Request, wanted: Wanted) -> Page {
  accounts = database.members()
  database.read(request, state => page_of(state, accounts, wanted))
}

pub fn page_of(state: State, accounts: Members, wanted: Wanted) -> Page {
  page = state.participants.all().page(wanted.from, wanted.limit, (id, participant) => {
    if not is_member(accounts, id) { return none }
    ParticipantView { id, role: participant.role, company: participant.company }
  })

  Page { participants: page.items, next: page.next }
}

// The whole account goes, so that it can't come back in the other role. Its sessions end at once,
// and `State.remove_member` then deletes its rows.
fn remove(operator: Operator, request: Request, id: Str) -> Response {
  claim before members.remove_account { access.permit_operating returned _ }

  database.write(request, operator.staff, (state, tx) => {
    access.permit_operating(state, tx.user_id)
    permission = access.permission_to_remove(operator, tx.members, id)
    members.remove_account(edit tx, id, permission, database)
    http.empty(204)
  })
}
