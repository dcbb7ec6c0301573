// These tests run the real server on a simulated network, disk and clock.
import json
import server/access_test { Customer }
import server/request_search
import server/scenarios { TestClient, anonymous, kill, start }
import server/two_worlds
import ./readings { Figure }
import ./samples {
  blended_flacon, block, cylinder, flacon, soft_block, soft_flacon, tapered, upright, usual_terms,
}
import ./sketches { Label, Perfume, Pump, Sketch }
import ./stacks { Length, Stack }
import ./scenes/helpers {
  admitted, ann_and_bo, bos_terms, change_password, failures, figure_at, glassmaker_with, judged,
  log_in, measured, other_terms, renewed, set_terms, sign_up, submit, total, try_out,
  with_min_corner,
}

pub fn with_server(scenario: fn()) {
  scenarios.run(
    main,
    settings: ["OPERATOR_NAME=operator", "OPERATOR_PASSWORD=operator password"],
    scenario,
  )
}

// A sketch that's made up from nothing is never a bottle, so the tests copy this one. Each of its
// shapes has a rectangle and an oval, and each of those has a `top`.
fn flared_flacon(name: Str) -> Sketch {
  Sketch {
    ..flacon(),
    name,
    outer: [tapered(block(70, 46, 30), 48, 32), tapered(cylinder(10, 16), 15, 15)],
    inner: [tapered(block(60, 40, 24), 41, 25), tapered(cylinder(14, 10), 9, 9)],
  }
}

// Has each outsider try a sound sketch and submit it, so that two worlds compare the replies, and
// returns the statuses. A trial goes as bytes, or two_worlds would vary it in more ways than fit in
// a test.
fn send_sketches(outsiders: [TestClient]) -> List<(Int, Int)> {
  sketch = flared_flacon("Flared")
  outsiders.map(outsider => {
    as_json = outsider.with_header("content-type", "application/json")
    trial = as_json.call_with_bytes("POST", "/trials", json.encode(sketch))
    (trial.status(), submit(outsider, sketch).status())
  })
}

// The old password is wrong, since a change would end the sessions that two_worlds goes on to use.
fn send_passwords(outsiders: [TestClient]) -> List<Int> {
  outsiders.map(outsider => change_password(outsider, "a+wrong+guess", "a+new+secret").status())
}

test "nobody else can tell that Ann has a sketch" with scenarios {
  set_time_limit(5m)
  two_worlds.run(with_server, worlds => {
    (ann, bo) = ann_and_bo(terms: none)
    (di, guest) = (admitted("di", "designer").client, anonymous())
    _ = worlds.secretly(owner: ann, outsiders: [di, bo, guest], () => submit(ann, flacon()))
    expect send_sketches([di, bo, guest]) == [(200, 201), (200, 403), (401, 401)]
    expect send_passwords([di, bo, guest]) == [403, 403, 401]
  })
}

test "nobody quotes for a bottle that's a microliter too small" with scenarios {
  with_server(() => {
    (ann, _) = ann_and_bo(usual_terms())
    expect submit(ann, Sketch { ..flacon(), label_ml: 54.117 }).int_at("quotes.size") == 1

    report = submit(ann, Sketch { ..flacon(), label_ml: 54.118 })
    expect report.int_at("quotes.size") == 0 and report.json_at("filling.holds_label") == "false"
    expect report.json_at("declined.0.failures")
      == `[{"rule":"too_little_room","from_mm":6.00,"to_mm":80.00,"measured":0.01,"unit":"ml"}]`
  })
}

// The sides are 8 mm and the faces 3.3 mm, so the corners are 8.654 mm.
test "a box's corners are held to the maximum wall" with scenarios {
  with_server(() => {
    (ann, bo) = ann_and_bo()
    box = Sketch { ..flacon(), outer: [block(70, 56, 30.6), cylinder(10, 16)] }
    report = judged(ann, box)
    expect report.int_at("quotes.size") == 0 and report.int_at("declined.0.failures.size") == 1
    expect report.text_at("declined.0.failures.0.rule") == "wall_too_thick"
    expect report.json_at("declined.0.failures.0.from_mm") == "8.05"
    expect 61.9 <= figure_at(report, "declined.0.failures.0.to_mm") <= 62
    expect 8.53 <= figure_at(report, measured) <= 8.65

    expect set_terms(bo, bos_terms(8.66)).status() == 200
    expect judged(ann, box).json_at(total) == "14598.00"
  })
}

test "so are a box's corners around a flat oval" with scenarios {
  with_server(() => {
    (ann, _) = ann_and_bo(bos_terms(9))
    flask = Sketch {
      ..flacon(),
      label_ml: 40,
      outer: [block(70, 76, 20), cylinder(10, 16)],
      inner: [upright(:oval, 60, 70, 14), cylinder(14, 10)],
    }

    report = judged(ann, flask)
    expect report.int_at("quotes.size") == 0 and report.int_at("declined.0.failures.size") == 1
    expect report.text_at("declined.0.failures.0.rule") == "wall_too_thick"
    expect 9.02 <= figure_at(report, measured) <= 9.14
  })
}

test "a bottle needs 3 % of air, even if its sketch asks for none" with scenarios {
  with_server(() => {
    (ann, _) = ann_and_bo()
    cold = Sketch { ..flacon(), perfume: Perfume { warmest_celsius: 20, air_cushion_percent: 0 } }
    too_full: [(Label, Str); 2] = [(57.5, "1.725"), (55.9, "1.677")]
    for (label_ml, required) in too_full {
      report = judged(ann, Sketch { ..cold, label_ml })
      expect report.json_at("filling.expansion_ml") == "0.000"
      expect report.json_at("filling.required_air_ml") == required
      expect report.text_at("declined.0.failures.0.rule") == "too_little_room"
    }

    roomy = judged(ann, Sketch { ..cold, label_ml: 55.8 })
    expect roomy.json_at("filling.required_air_ml") == "1.674"
    expect roomy.json_at(total) == "13897.00"

    usual = judged(ann, flacon())
    expect usual.json_at("filling.required_air_ml") == "3.150"
    expect usual.json_at(total) == "13897.00"
  })
}

fn pinched_to(throat: Length) -> Sketch {
  Sketch {
    ..flacon(),
    inner: [block(60, 40, 24), cylinder(3, throat), cylinder(11, 10)],
    pump: Pump { ..flacon().pump, body_length_mm: 8, tube_length_mm: 60 },
  }
}

test "a throat is held to the minimum bore, but a narrow floor isn't" with scenarios {
  with_server(() => {
    (ann, bo) = ann_and_bo()
    pinched = judged(ann, pinched_to(5))
    expect pinched.int_at("quotes.size") == 0
    expect pinched.json_at("declined.0.failures")
      == `[{"rule":"bore_too_narrow","from_mm":66.00,"to_mm":69.00,"measured":5.00,"unit":"mm"}]`

    on_limit = judged(ann, pinched_to(8))
    expect on_limit.json_at(total) == "13900.00"

    inner: Stack = [tapered(block(18, 4, 4), 40, 24), block(42, 40, 24), cylinder(14, 10)]
    expect set_terms(bo, bos_terms(30)).status() == 200
    funnel = judged(ann, Sketch { ..flacon(), label_ml: 40, inner })
    expect funnel.json_at(total) == "14217.00"
  })
}

test "the soft flacon's figures follow its corners, also after a restart" with scenarios {
  with_server(() => {
    (ann, _) = ann_and_bo()
    report = judged(ann, soft_flacon())
    expect report.json_at("filling.capacity_ml") == "57.411"
    expect figure_at(report, "filling.fill_height_mm") == 59.45
    expect figure_at(report, "balance.glass_weight_g") == 93.39
    expect 21.65 <= figure_at(report, "balance.filled.tipping_angle_deg") <= 21.75
    expect figure_at(report, total) == 13_821

    kill()
    start([])
    expect ann.get("/bottles/{report.text_at("id")}").body == report.body
  })
}

test "what rounded corners take from the inside isn't room" with scenarios {
  with_server(() => {
    (ann, _) = ann_and_bo()
    roomy = judged(ann, Sketch { ..soft_flacon(), label_ml: 52.9 })
    expect figure_at(roomy, total) == 13_821

    too_full: [(Label, Figure); 2] = [(53, 0.1), (54, 1.17)]
    for (label_ml, missing) in too_full {
      report = submit(ann, Sketch { ..soft_flacon(), label_ml })
      expect report.int_at("quotes.size") == 0 and figure_at(report, measured) == missing
      expect report.text_at("declined.0.failures.0.rule") == "too_little_room"
    }

    sharp = submit(ann, Sketch { ..flacon(), label_ml: 54 })
    expect figure_at(sharp, total) == 13_897
  })
}

test "rounding the outside can cut into the inside" with scenarios {
  with_server(() => {
    (ann, _) = ann_and_bo()
    refused = submit(ann, soft_flacon(11, 0))
    expect refused.status() == 422 and refused.text_at("error") == "shapes_cross"
    expect refused.json_at("heights") == `[{"from_mm":6.00,"to_mm":66.00}]`

    thin = judged(ann, soft_flacon(10, 0))
    expect thin.int_at("quotes.size") == 0 and thin.int_at("declined.0.failures.size") == 1
    expect thin.text_at("declined.0.failures.0.rule") == "wall_too_thin"
      and figure_at(thin, measured) == 0.1
    expect figure_at(thin, "declined.0.failures.0.from_mm") == 6
    expect figure_at(thin, "declined.0.failures.0.to_mm") == 66
  })
}

test "rounding the inside can make it fit an oval" with scenarios {
  with_server(() => {
    ann = admitted("ann", "designer").client
    outer: Stack = [upright(:oval, 70, 50, 36), cylinder(10, 16)]
    refused = submit(ann, Sketch { ..flacon(), outer, label_ml: 45 })
    expect refused.status() == 422 and refused.text_at("error") == "shapes_cross"

    report = submit(ann, Sketch { ..soft_flacon(inner_corner: 10), outer, label_ml: 45 })
    expect report.status() == 201 and report.json_at("filling.capacity_ml") == "53.549"
  })
}

test "a shoulder that ends round blends into the neck with no ledge" with scenarios {
  with_server(() => {
    var terms = bos_terms()
    terms.limits.allows_ledges = false
    (ann, _) = ann_and_bo(terms)
    report = judged(ann, blended_flacon())
    expect report.json_at("filling.capacity_ml") == "55.544"
    expect figure_at(report, "balance.glass_weight_g") == 83.02
    expect figure_at(report, total) == 13_696
    expect failures(submit(ann, blended_flacon(7.99))) == ["outer_ledge 75.00-75.00: 90.00"]
  })
}

test "a shoulder's corners lean further than its flat sides" with scenarios {
  with_server(() => {
    var terms = bos_terms()
    terms.limits.max_taper_deg = 38
    (ann, _) = ann_and_bo(terms)
    expect failures(judged(ann, blended_flacon()))
      == ["outer_taper 55.00-75.00: 39.62", "inner_taper 55.00-75.00: 39.62"]
  })
}

test "a glassmaker declines an outer corner that's under their minimum" with scenarios {
  with_server(() => {
    (ann, bo) = ann_and_bo(with_min_corner(8))
    expect figure_at(judged(ann, soft_flacon()), total) == 13_821

    expect set_terms(bo, with_min_corner(8.01)).status() == 200
    expect judged(ann, soft_flacon()).json_at("declined.0.failures")
      == `[{"rule":"corner_too_sharp","from_mm":0.00,"to_mm":70.00,"measured":8.00,"unit":"mm"}]`

    expect set_terms(bo, with_min_corner(9)).status() == 200
    for neck in [cylinder(10, 16), soft_block(10, 16, 16, 8)] {
      sharp = Sketch { ..flacon(), outer: [block(70, 46, 30), neck] }
      expect failures(judged(ann, sharp)) == ["corner_too_sharp 0.00-70.00: 0.00"]
    }
  })
}

// A round bottle with 3 mm sides, whose inside starts by spreading out from a narrower foot.
fn dished(base_mm: Length, foot: Length, rise: Length, body: Length) -> Sketch {
  Sketch {
    ..flacon(),
    label_ml: 45,
    outer: [cylinder(base_mm + rise + body + 4, 40), cylinder(10, 16)],
    base_mm,
    inner: [tapered(cylinder(rise, foot), 34, 34), cylinder(body, 34), cylinder(14, 10)],
  }
}

test "a bevel is no thicker than its height above the table" with scenarios {
  with_server(() => {
    (ann, _) = ann_and_bo()
    expect figure_at(judged(ann, dished(base_mm: 3, foot: 22, rise: 6, body: 57)), total) == 13_701
    expect figure_at(judged(ann, dished(base_mm: 3, foot: 22, rise: 6.01, body: 56.99)), total)
      == 13_701
  })
}

test "a bevel on a heavy base is too thick only if it's too steep to be floor" with scenarios {
  with_server(() => {
    (ann, _) = ann_and_bo()
    expect figure_at(judged(ann, dished(base_mm: 10, foot: 22, rise: 6, body: 57)), total) == 13_965
    expect failures(judged(ann, dished(base_mm: 10, foot: 22, rise: 6.01, body: 56.99)))
      == ["wall_too_thick 10.00-11.00: 9.00"]
  })
}

test "a dish is held to the minimum wall, but not the maximum" with scenarios {
  with_server(() => {
    (ann, bo) = ann_and_bo()
    sound = dished(base_mm: 4, foot: 10, rise: 2, body: 60)
    expect failures(judged(ann, sound)) == ["inner_taper 4.00-6.00: 80.54"]

    var terms = bos_terms()
    terms.limits.max_taper_deg = 90
    expect set_terms(bo, terms).status() == 200
    expect figure_at(judged(ann, sound), total) == 13_707
    expect failures(judged(ann, dished(base_mm: 1, foot: 10, rise: 2, body: 63)))
      == ["wall_too_thin 0.00-2.00: 1.00"]
  })
}

test "a thick side fails only from where it's that far above the table" with scenarios {
  with_server(() => {
    (ann, _) = ann_and_bo()
    heavy = Sketch { ..flacon(), outer: [block(70, 60, 44), cylinder(10, 16)] }
    expect failures(judged(ann, heavy)) == ["wall_too_thick 8.05-61.95: 14.14"]
    expect figure_at(judged(ann, flacon()), total) == 13_897
    expect figure_at(judged(ann, blended_flacon()), total) == 13_696
  })
}

fn necked(neck: Stack) -> Sketch { Sketch { ..flacon(), outer: [block(70, 46, 30)] + neck } }

test "a chamfer or a lip doesn't hide a neck that's too wide or too narrow" with scenarios {
  with_server(() => {
    (ann, bo) = ann_and_bo()
    chamfered = necked([cylinder(8.5, 23), tapered(cylinder(1.5, 23), 20, 20)])
    expect failures(judged(ann, chamfered)) == ["neck_too_wide 77.00-80.00: 23.00"]
    expect failures(judged(ann, necked([cylinder(9.99, 23), cylinder(0.01, 16)])))
      == ["neck_too_wide 77.00-79.99: 23.00"]
    expect figure_at(judged(ann, necked([cylinder(7, 23), cylinder(3, 16)])), total) == 13_942

    var terms = bos_terms()
    terms.limits.neck_mm.min = 15
    expect set_terms(bo, terms).status() == 200
    expect failures(judged(ann, necked([cylinder(9, 14), cylinder(1, 16)])))
      == ["neck_too_narrow 77.00-79.00: 14.00"]
  })
}

fn short_necked(height: Length) -> Sketch {
  Sketch {
    ..necked([cylinder(height, 16)]),
    inner: [block(60, 40, 24), cylinder(height + 4, 10)],
    pump: Pump { ..flacon().pump, tube_length_mm: 30 },
  }
}

test "a neck that's under 3 mm high takes in the shoulder" with scenarios {
  with_server(() => {
    (ann, _) = ann_and_bo()
    expect figure_at(judged(ann, short_necked(3)), total) == 13_872
    expect failures(judged(ann, short_necked(2.99))) == ["neck_too_wide 69.99-70.00: 46.00"]
  })
}

// Saves what earlier releases did: two operators, a later member and no `operator_id`.
fn save_older_data() {
  with saved_state.Store = database.open() {
    members.add_admin_from_env("OPERATOR_NAME", "OPERATOR_PASSWORD", database, operator_role)
    members.add_admin_from_env("SECOND_NAME", "SECOND_PASSWORD", database, operator_role)
    database.change(rules.no_caller(), (_, tx) => {
      if tx.members.by_name("eve") is none {
        _ = members.add_account(edit tx, "eve", members.no_password(), database)
      }
    })

    database.close()
  }
}

fn upgraded_main() -> u8 {
  save_older_data() catch _ { return 1 }
  main()
}

pub fn with_older_data(scenario: fn()) {
  older = [
    "OPERATOR_NAME=operator",
    "OPERATOR_PASSWORD=operator password",
    "SECOND_NAME=second",
    "SECOND_PASSWORD=second password",
  ]

  scenarios.run(upgraded_main, settings: older, scenario)
}

// Bo sets different terms in each of two worlds. Then the others try every route, and the test
// fails if they're sent anything different.
test "no rival, stranger or operator can tell what a glassmaker's terms are" with scenarios {
  set_time_limit(5m)
  two_worlds.run(with_server, worlds => {
    (ann, bo) = ann_and_bo(terms: none)
    cy = glassmaker_with("cy", usual_terms()).client
    expect submit(ann, flacon()).status() == 201
    outsiders = [cy, sign_up("di").client, log_in("operator").client, anonymous()]
    _ = worlds.secretly_either(
      owner: bo,
      outsiders: outsiders,
      () => set_terms(bo, usual_terms()),
      () => set_terms(bo, other_terms()),
    )
    expect submit(cy, flacon()).status() == 403
    expect send_sketches(outsiders) == [(200, 403), (403, 403), (403, 403), (401, 401)]
    expect send_passwords(outsiders) == [403, 403, 403, 401]
  })
}

test "nor whether a glassmaker has any terms" with scenarios {
  set_time_limit(5m)
  two_worlds.run(with_server, worlds => {
    (bo, cy) = (admitted("bo", "glassmaker").client, admitted("cy", "glassmaker").client)
    outsiders = [cy, sign_up("di").client, log_in("operator").client, anonymous()]
    _ = worlds.secretly(owner: bo, outsiders: outsiders, () => set_terms(bo, usual_terms()))
    expect cy.get("/terms").status() == 404

    // An exact guess at Bo's terms is treated like any other.
    expect set_terms(cy, usual_terms()).status() == 200

    // A made-up sketch would be refused as unsound, before a route could give anything away.
    for outsider in outsiders { expect submit(outsider, soft_flacon()).status() is 401 | 403 }
    expect send_sketches(outsiders) == [(200, 403), (403, 403), (403, 403), (401, 401)]
    expect send_passwords(outsiders) == [403, 403, 403, 401]
  })
}

// The next three tests find each route by themselves. Designers are meant to see every glassmaker's
// name and quote, so each role is kept apart from its own kind in a test of its own.

fn customer(name: Str, client: TestClient, refused: Str) -> Customer {
  // Another member changes their password, so that the customer's own sessions last.
  _ = renewed(sign_up("{name}-renewed").client)
  spare = log_in(name).client
  Customer {
    people: [client],
    refused: [(client, refused)],
    staff: [log_in("operator").client],
    staff_only: ["/participants/*"],
    leavers: [(spare, spare.new_request("POST", "/logout", ""))],
  }
}

fn set_up_designer(name: Str) -> Customer {
  designer = admitted(name, "designer").client
  expect submit(designer, flared_flacon(name)).status() == 201
  expect try_out(designer, flared_flacon(name)).status() == 200
  customer(name, designer, refused: "/terms")
}

fn set_up_glassmaker(name: Str) -> Customer {
  var terms = usual_terms()
  terms.limits.glass_weight_g.max = Figure(name.bytes.sum(letter => Int(letter)))  // theirs alone
  glassmaker = glassmaker_with(name, terms).client
  expect try_out(glassmaker, flared_flacon(name)).status() == 200
  customer(name, glassmaker, refused: "/bottles/*")
}

test "each route keeps designers apart" with scenarios {
  set_time_limit(5m)
  access_test.run(with_server, set_up_designer, [:untested("/terms")])
}

test "each route keeps glassmakers apart" with scenarios {
  set_time_limit(5m)
  access_test.run(with_server, set_up_glassmaker, [:untested("/bottles/*")])
}

test "no sequence of requests breaks a rule" (seed: request_search.Seed) with scenarios {
  set_time_limit(5m)
  request_search.run(with_server, seed, name => {
    (designer, glassmaker) = (set_up_designer(name), set_up_glassmaker("{name}-glass"))
    Customer { ..designer, people: designer.people + glassmaker.people }
  })
}
