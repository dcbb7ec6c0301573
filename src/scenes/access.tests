// That no route gives away or changes what's someone else's.
import json
import server/access_test { Customer }
import server/request_search
import server/scenarios { TestClient, anonymous }
import server/two_worlds
import ../main { with_server }
import ../readings { Figure }
import ../samples { block, cylinder, flacon, soft_flacon, tapered, usual_terms }
import ../sketches { Sketch }
import ./helpers {
  admitted, ann_and_bo, change_password, glassmaker_with, log_in, other_terms, renewed, set_terms,
  sign_up, submit, try_out,
}

// A sketch that's made up from nothing is never a bottle, so the tests copy this one. Each of its
// shapes has a rectangle and an oval, and each of those has a `top`.
fn flared_flacon(name: Str) -> Sketch {
  Sketch {
    ..flacon(),
    name,
    outer: [tapered(block(70, 46, 30), 48, 32), tapered(cylinder(10, 16), 15, 15)],
    inner: [tapered(block(60, 40, 24), 41, 25), tapered(cylinder(14, 10), 9, 9)],
  }
}

// Has each outsider try a sound sketch and submit it, so that two worlds compare the replies, and
// returns the statuses. A trial goes as bytes, or two_worlds would vary it in more ways than fit in
// a test.
fn send_sketches(outsiders: [TestClient]) -> List<(Int, Int)> {
  sketch = flared_flacon("Flared")
  outsiders.map(outsider => {
    as_json = outsider.with_header("content-type", "application/json")
    trial = as_json.call_with_bytes("POST", "/trials", json.encode(sketch))
    (trial.status(), submit(outsider, sketch).status())
  })
}

// The old password is wrong, since a change would end the sessions that two_worlds goes on to use.
fn send_passwords(outsiders: [TestClient]) -> List<Int> {
  outsiders.map(outsider => change_password(outsider, "a+wrong+guess", "a+new+secret").status())
}

test "nobody else can tell that Ann has a sketch" with scenarios {
  set_time_limit(5m)
  two_worlds.run(with_server, worlds => {
    (ann, bo) = ann_and_bo(terms: none)
    (di, guest) = (admitted("di", "designer").client, anonymous())
    _ = worlds.secretly(owner: ann, outsiders: [di, bo, guest], () => submit(ann, flacon()))
    expect send_sketches([di, bo, guest]) == [(200, 201), (200, 403), (401, 401)]
    expect send_passwords([di, bo, guest]) == [403, 403, 401]
  })
}

// Bo sets different terms in each of two worlds. Then the others try every route, and the test
// fails if they're sent anything different.
test "no rival, stranger or operator can tell what a glassmaker's terms are" with scenarios {
  set_time_limit(5m)
  two_worlds.run(with_server, worlds => {
    (ann, bo) = ann_and_bo(terms: none)
    cy = glassmaker_with("cy", usual_terms()).client
    expect submit(ann, flacon()).status() == 201
    outsiders = [cy, sign_up("di").client, log_in("operator").client, anonymous()]
    _ = worlds.secretly_either(
      owner: bo,
      outsiders: outsiders,
      () => set_terms(bo, usual_terms()),
      () => set_terms(bo, other_terms()),
    )
    expect submit(cy, flacon()).status() == 403
    expect send_sketches(outsiders) == [(200, 403), (403, 403), (403, 403), (401, 401)]
    expect send_passwords(outsiders) == [403, 403, 403, 401]
  })
}

test "nor whether a glassmaker has any terms" with scenarios {
  set_time_limit(5m)
  two_worlds.run(with_server, worlds => {
    (bo, cy) = (admitted("bo", "glassmaker").client, admitted("cy", "glassmaker").client)
    outsiders = [cy, sign_up("di").client, log_in("operator").client, anonymous()]
    _ = worlds.secretly(owner: bo, outsiders: outsiders, () => set_terms(bo, usual_terms()))
    expect cy.get("/terms").status() == 404

    // An exact guess at Bo's terms is treated like any other.
    expect set_terms(cy, usual_terms()).status() == 200

    // A made-up sketch would be refused as unsound, before a route could give anything away.
    for outsider in outsiders { expect submit(outsider, soft_flacon()).status() is 401 | 403 }
    expect send_sketches(outsiders) == [(200, 403), (403, 403), (403, 403), (401, 401)]
    expect send_passwords(outsiders) == [403, 403, 403, 401]
  })
}

// The next three tests find each route by themselves. Designers are meant to see every glassmaker's
// name and quote, so each role is kept apart from its own kind in a test of its own.

fn customer(name: Str, client: TestClient, refused: Str) -> Customer {
  // Another member changes their password, so that the customer's own sessions last.
  _ = renewed(sign_up("{name}-renewed").client)
  spare = log_in(name).client
  Customer {
    people: [client],
    refused: [(client, refused)],
    staff: [log_in("operator").client],
    staff_only: ["/participants/*"],
    leavers: [(spare, spare.new_request("POST", "/logout", ""))],
  }
}

fn set_up_designer(name: Str) -> Customer {
  designer = admitted(name, "designer").client
  expect submit(designer, flared_flacon(name)).status() == 201
  expect try_out(designer, flared_flacon(name)).status() == 200
  customer(name, designer, refused: "/terms")
}

fn set_up_glassmaker(name: Str) -> Customer {
  var terms = usual_terms()
  terms.limits.glass_weight_g.max = Figure(name.bytes.sum(letter => Int(letter)))  // theirs alone
  glassmaker = glassmaker_with(name, terms).client
  expect try_out(glassmaker, flared_flacon(name)).status() == 200
  customer(name, glassmaker, refused: "/bottles/*")
}

test "each route keeps designers apart" with scenarios {
  set_time_limit(5m)
  access_test.run(with_server, set_up_designer, [:untested("/terms")])
}

test "each route keeps glassmakers apart" with scenarios {
  set_time_limit(5m)
  access_test.run(with_server, set_up_glassmaker, [:untested("/bottles/*")])
}

test "no sequence of requests breaks a rule" (seed: request_search.Seed) with scenarios {
  set_time_limit(5m)
  request_search.run(with_server, seed, name => {
    (designer, glassmaker) = (set_up_designer(name), set_up_glassmaker("{name}-glass"))
    Customer { ..designer, people: designer.people + glassmaker.people }
  })
}
