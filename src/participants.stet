// The operator's routes, which say who is a designer and who is a glassmaker.
import error
import json { Json }
import server/http { Request, Response, Staff }
import server/verbs { Verbs }
import ./state { Company, database, Participant, Role }

pub fn add_routes(edit router: http.Router<Text>) { router.write("PUT /participants/:id", admit) }

data Admission is Json { role: Role, company: Company }
data ParticipantView is Json { id: Text, role: Role, company: Text }

// Admits a member, or renames the company of one who is already in.
fn admit(operator: Staff<Text>, request: Request, id: Str, admission: Admission) -> Response {
  Admission { role, company } = admission
  database.write(request, operator, (state, tx) => {
    _ = error.found(tx.members.get(id))
    if state.participants.get(id) is some(earlier) and earlier.role != role {
      fail error.conflict("A participant's role can't be changed.", code: "role_is_fixed")
    }

    state.participants.put(id, Participant { role, company })
    http.json_of(200, ParticipantView { id, role, company })
  })
}
