// The steps that scenes of several subjects share.
import json
import server/scenarios { Reply, TestClient, anonymous, as_user }
import ../limits { Bound, LeastCorner }
import ../readings { Figure }
import ../samples { usual_terms }
import ../sketches { Sketch }
import ../terms { Terms }

// Members.

pub data Member { id: Text, client: TestClient }

fn signed_in(name: Str, reply: Reply) -> Member {
  Member { id: reply.text_at("id"), client: as_user(name).with_login(reply) }
}

// A member's first password is their name and " password".
pub fn sign_up(name: Str) -> Member {
  signed_in(name, anonymous().post("/join", "name={name}&password={name}+password", :form))
}

pub fn try_password(name: Str, password: Str) -> Reply {
  anonymous().post("/login", "name={name}&password={password}", :form)
}

pub fn log_in(name: Str) -> Member { signed_in(name, try_password(name, "{name}+password")) }

pub fn change_password(member: TestClient, from: Str, to: Str) -> Reply {
  member.post("/me/password", "old_password={from}&new_password={to}", :form)
}

// Returns the member's new session.
pub fn renewed(member: TestClient) -> TestClient {
  changed = change_password(member, "{member.name}+password", "a+new+secret")
  expect changed.status() == 200
  as_user(member.name).with_login(changed)
}

pub fn admit(by: TestClient, member: Member, role: Str) -> Reply {
  admission = json.object().put("role", role).put("company", "Maison {member.client.name}")
  by.put("/participants/{member.id}", admission.finish())
}

pub fn admitted(name: Str, role: Str) -> Member {
  member = sign_up(name)
  expect admit(log_in("operator").client, member, role).status() == 200
  member
}

// Terms.

// Bo's terms in README.md, but for his maximum wall.
pub fn bos_terms(max_wall: Bound = 8) -> Terms {
  var terms = usual_terms()
  terms.limits.wall_mm.max = max_wall
  terms.limits.max_taper_deg = 45
  terms.limits.glass_weight_g.min = 30
  terms
}

pub fn with_min_corner(min_corner_mm: LeastCorner) -> Terms {
  var terms = bos_terms()
  terms.limits.min_corner_mm = min_corner_mm
  terms
}

pub fn other_terms() -> Terms {
  var terms = usual_terms()
  terms.limits.wall_mm.min = 3.5
  terms.limits.min_corner_mm = 6.25
  terms.prices.mold_eur = 7_000
  terms
}

pub fn set_terms(glassmaker: TestClient, terms: Terms) -> Reply {
  glassmaker.put("/terms", json.encode(terms))
}

pub fn glassmaker_with(name: Str, terms: Terms) -> Member {
  maker = admitted(name, "glassmaker")
  expect set_terms(maker.client, terms).status() == 200
  maker
}

// Ann, and Bo with his terms, as in README.md.
pub fn ann_and_bo(terms: Terms? = bos_terms()) -> (TestClient, TestClient) {
  (ann, bo) = (admitted("ann", "designer").client, admitted("bo", "glassmaker").client)
  if terms is some(given) { expect set_terms(bo, given).status() == 200 }
  (ann, bo)
}

// Sketches and their reports.

pub fn submit(designer: TestClient, sketch: Sketch) -> Reply {
  designer.post("/bottles", json.encode(sketch))
}

pub fn try_out(member: TestClient, sketch: Sketch) -> Reply {
  member.post("/trials", json.encode(sketch))
}

// Ann's report on a sketch, which has to be the same whether she tries it or submits it.
pub fn judged(ann: TestClient, sketch: Sketch) -> Reply {
  report = submit(ann, sketch)
  expect report.status() == 201 and try_out(ann, sketch).body == without_id(report)
  report
}

pub fn without_id(report: Reply) -> Text {
  report.body.replace("\"id\":\"{report.text_at("id")}\",", "")
}

// Paths in a report, to the cheapest quote's total and to the first failure's figure.
pub const total = "quotes.0.price.total_eur"
pub const measured = "declined.0.failures.0.measured"

pub fn figure_at(report: Reply, path: Str) -> Figure { json.decode<Figure>(report.json_at(path)) }

pub fn failures(report: Reply) -> List<Text> {
  List.filled_by(report.int_at("declined.0.failures.size"), i => {
    at = "declined.0.failures.{i}"
    heights = "{report.json_at("{at}.from_mm")}-{report.json_at("{at}.to_mm")}"
    "{report.text_at("{at}.rule")} {heights}: {report.json_at("{at}.measured")}"
  })
}
