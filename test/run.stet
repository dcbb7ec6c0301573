// A check of the built server, for what a simulation can't show: real sockets and files, the
// largest sketch and the most bottles. It runs in an empty folder, with the program in PROGRAM and
// its address in URL.
import exec
import json { Json }
import math { pi }
import settings
import tasks
import web

data Login is Json { name: Text, password: Text }
data Joined is Json { id: Text, token: Text }
data Quoted is Json { price: json.RawJson }
data Report is Json { id: Text, quotes: List<Quoted> }
data Trial is Json { quotes: List<Quoted> }

const password = "a long password"
const glassmaker_count = 20

// Starts the server, and waits until it says that it's ready.
fn start() -> exec.Child {
  program = settings.program("PROGRAM") else panic("PROGRAM isn't set")
  options = exec.Start {
    output: :pipe,
    error: :inherit,
    overrides: exec.any_environment(),
    settings: [
      exec.EnvVar { name: "OPERATOR_NAME", value: "operator" },
      exec.EnvVar { name: "OPERATOR_PASSWORD", value: "a long password" },
    ],
  }

  :started(server) = exec.start(program, options) else panic("the server didn't start")
  if Exec.stream(server, :output)?.next() is none { panic("the server didn't start") }
  server
}

// Returns the member's id, and a client that's signed in as them.
fn sign_in(name: Str, is_new: Bool) -> (Text, web.Client) {
  url = settings.url("URL") else panic("URL isn't set")
  guest = web.Client { site: web.site(url) }
  login = json.encode(Login { name, password })
  member = if is_new {
    guest.post_json<Joined>("/join", login)
  } else {
    guest.post_json<Joined>("/login", login)
  }

  (member.id, web.Client { ..guest, auth: web.bearer_from_secret(copy member.token, url) })
}

fn put(body: Str) -> web.Request {
  web.Request { method: "PUT", body: :bytes("application/json", body) }
}

fn admitted(operator: web.Client, name: Str, role: Str) -> web.Client {
  (id, client) = sign_in(name, is_new: true)
  admission = json.object().put("role", role).put("company", name).finish()
  _ = operator.request("/participants/{id}", put(admission))
  client
}

// Limits that allow anything, and the longest price table.
fn largest_terms() -> Text {
  tiers = List.filled_by(
    100,
    i => `{"bottle_eur":10000,"glass_eur_per_kg":10000,"min_quantity":` + "{i + 1}}",
  )
  `{"limits":{"wall_mm":ANY,"max_taper_deg":90,"allows_ledges":true,"neck_mm":ANY,"bore_mm":ANY,"glass_weight_g":ANY},"prices":{"mold_eur":10000000,"tiers":[TIERS]}}`
    .replace("ANY", `{"min":0,"max":1000000}`)
    .replace("TIERS", tiers.join(","))
}

// A hundred sections, whose width and depth trade places in each.
fn zigzag(shape: Str, height: Str, large: Int, small: Int, corner: Int = 0) -> Text {
  wide =
    json.object().put("width_mm", large).put("depth_mm", small).put("corner_mm", corner).finish()
  deep =
    json.object().put("width_mm", small).put("depth_mm", large).put("corner_mm", corner).finish()
  start = "\{\"shape\":\"{shape}\",\"height_mm\":{height}"
  pair = "{start},\"bottom\":{wide},\"top\":{deep}},{start},\"bottom\":{deep},\"top\":{wide}}"
  List.filled(50, pair).join(",")
}

fn giant(outer: Str, inner: Str) -> Text {
  `{"name":"Giant","label_ml":50,"quantity":1000000000,"outer":[OUTER],"base_mm":1,"inner":[INNER],"pump":{"body_diameter_mm":5,"body_length_mm":20,"tube_diameter_mm":2,"tube_length_mm":470,"weight_g":12}}`
    .replace("OUTER", outer)
    .replace("INNER", inner)
}

// Slow to measure: as tall as can be, with corners far inside a twisting oval.
fn largest_sketch() -> Text {
  giant(zigzag("oval", "5", 500, 300), zigzag("rectangle", "4.99", 20, 10))
}

// Rounded corners that only just fit in a twisting oval, and a wall that's even all the way around.
fn rounded_sketches() -> List<Text> {
  [
    giant(zigzag("oval", "5", 500, 499), zigzag("rectangle", "4.99", 498, 497, 248)),
    giant(zigzag("rectangle", "5", 500, 499, 20), zigzag("rectangle", "4.99", 480, 479, 10)),
  ]
}

// The slowest to search around: thin ovals that are all 60 mm from the corners of a square inside,
// each in its own direction.
fn ringed_sketch() -> Text {
  rings = List.filled_by(98, i => {
    angle = (F64(i) + 0.5) / 98.0 * pi / 2.0
    reach = 30.0 * (angle.cos() + angle.sin()) + 60.0
    sizes = [angle.cos(), angle.sin()].map(
      part => min(2.0 * ((30.0 / part + 60.0) * reach).sqrt(), 500.0)
    )
    upright("oval", 0.01, sizes[0], sizes[1])
  })

  half = upright("rectangle", 249.51, 500.0, 500.0)
  giant("{half},{rings.join(",")},{half}", upright("rectangle", 499.0, 60.0, 60.0))
}

fn upright(shape: Str, height: F64, width: F64, depth: F64) -> Text {
  bottom = "\{\"width_mm\":{width.to_fixed(2)},\"depth_mm\":{depth.to_fixed(2)}}"
  "\{\"shape\":\"{shape}\",\"height_mm\":{height.to_fixed(2)},\"bottom\":{bottom}}"
}

fn submit(designer: web.Client, sketch: Str) -> Report {
  json.decode<Report>(designer.post("/bottles", :bytes("application/json", sketch)).body)
}

fn try_out(member: web.Client, sketch: Str) -> Trial {
  json.decode<Trial>(member.post("/trials", :bytes("application/json", sketch)).body)
}

// Quick to measure.
const vial = `{"name":"Vial","label_ml":0.01,"quantity":1,"outer":[{"shape":"rectangle","height_mm":2,"bottom":{"width_mm":9,"depth_mm":9}}],"base_mm":1,"inner":[{"shape":"rectangle","height_mm":1,"bottom":{"width_mm":7,"depth_mm":7}}],"pump":{"body_diameter_mm":1,"body_length_mm":0.1,"tube_diameter_mm":1,"tube_length_mm":0.1,"weight_g":0}}`

// A trial takes none of a designer's 10,000 places, and needs none.
fn fill_and_try(designer: web.Client) {
  _ = try_out(designer, vial)
  _ = tasks.map_index(20, _ => for _ in 0..500 { _ = submit(designer, vial) })
  one_more = web.Request { method: "POST", body: :bytes("application/json", vial) }
  :response(refused) = designer.send("/bottles", one_more) else panic("there was no response")
  if refused.status != 409 { panic("a bottle past the limit wasn't refused") }
  _ = try_out(designer, vial)
}

fn main() {
  var server = start()
  (_, operator) = sign_in("operator", is_new: false)
  fill_and_try(admitted(operator, "di", "designer"))

  terms = largest_terms()
  makers = List.filled_by(glassmaker_count, i => admitted(operator, "glassmaker-{i}", "glassmaker"))
  for maker in makers { _ = maker.request("/terms", put(terms)) }

  (ann, sketch) = (admitted(operator, "ann", "designer"), largest_sketch())
  others = [ringed_sketch()] + rounded_sketches()
  reports = tasks.map_index(4, _ => submit(ann, sketch)) + others.map(other => submit(ann, other))
  if reports.any(report => report.quotes.size != glassmaker_count) { panic("a quote is missing") }

  // Every glassmaker has the same terms, and so the same price.
  for i, tried in [sketch] + others {
    quotes = reports[3 + i].quotes
    trials = tasks.map_index(2, j => try_out(if j == 0 { ann } else { makers[0] }, tried).quotes)
    if trials[0] != quotes or trials[1] != [quotes[0]] { panic("a trial has other quotes") }
  }

  // The sketch and the terms are really on the disk.
  _ = exec.stop(server, :kill, 0s)
  server = start()
  for report in [reports[0], reports[reports.size - 1]] {
    if ann.get_json<Report>("/bottles/{report.id}") != report { panic("the report has changed") }
  }

  if exec.stop(server, :term, 10s) is not :exited(0) { panic("the server didn't stop cleanly") }
}
