// Trying a sketch without saving it.
import json
import tasks
import server/scenarios { Reply, TestClient, anonymous, kill, set_disk_fault, start }
import ../main { with_server }
import ../samples { blended_flacon, flacon, soft_flacon, usual_terms }
import ../sketches { Sketch }
import ./helpers {
  admit, admitted, ann_and_bo, bos_terms, failures, figure_at, glassmaker_with, log_in, other_terms,
  set_terms, sign_up, submit, total, try_out, with_min_corner, without_id,
}

fn entries(report: Reply, list: Str) -> List<Text> {
  List.filled_by(report.int_at("{list}.size"), i => report.json_at("{list}.{i}"))
}

test "a designer's trial is the report that they'd get, with no id, and isn't kept" with scenarios {
  with_server(() => {
    (ann, bo) = ann_and_bo()
    trial = try_out(ann, flacon())
    expect trial.status() == 200 and trial.json_at(total) == "13897.00"
    expect trial.body == try_out(bo, flacon()).body
    expect ann.get("/bottles").int_at("bottles.size") == 0

    kill()
    start([])
    expect ann.get("/bottles").int_at("bottles.size") == 0
    created = submit(ann, flacon())
    expect created.status() == 201 and without_id(created) == trial.body
  })
}

test "a trial is refused just as its sketch would be" with scenarios {
  with_server(() => {
    (ann, bo) = ann_and_bo()
    crossing = json.encode(soft_flacon(11, 0))
    too_round = crossing.replace(`"corner_mm":11.00`, `"corner_mm":15.01`)
    refused = ann.post("/trials", crossing)
    expect refused.text_at("error") == "shapes_cross"
    expect refused.json_at("heights") == `[{"from_mm":6.00,"to_mm":66.00}]`

    for (sketch, status) in [(crossing, 422), (too_round, 400)] {
      submitted = ann.post("/bottles", sketch)
      for member in [ann, bo] {
        trial = member.post("/trials", sketch)
        expect trial.status() == status and trial.body == submitted.body
      }
    }
  })
}

test "only an admitted designer or glassmaker may try a sketch" with scenarios {
  with_server(() => {
    (_, bo) = ann_and_bo()
    (operator, di) = (log_in("operator"), sign_up("di"))
    for sketch in [flacon(), soft_flacon(11, 0)] {
      for member in [operator, di] {
        refused = try_out(member.client, sketch)
        expect refused.status() == 403 and refused.text_at("error") == "not_a_participant"
      }
    }

    expect try_out(anonymous(), flacon()).status() == 401
    expect submit(bo, flacon()).status() == 403

    expect admit(operator.client, operator, "designer").status() == 200
    expect try_out(operator.client, flacon()).int_at("quotes.size") == 1
  })
}

test "a glassmaker's trial has the bottle's figures, and their quote if they have terms"
    with scenarios {
  with_server(() => {
    (_, bo) = ann_and_bo()
    quoted = try_out(bo, flacon())
    expect quoted.int_at("quotes.size") == 1
    expect quoted.text_at("quotes.0.glassmaker.company") == "Maison bo"
    expect figure_at(quoted, total) == 13_897

    expect bo.delete("/terms").status() == 204
    unquoted = try_out(bo, flacon())
    expect unquoted.int_at("quotes.size") == 0
    for trial in [quoted, unquoted] {
      expect trial.status() == 200 and trial.body.starts_with(`{"sketch":`)
      expect trial.json_at("filling.capacity_ml") == "58.699"
      expect figure_at(trial, "balance.glass_weight_g") == 99.78
      expect trial.int_at("declined.size") == 0
    }
  })
}

test "a trial shows a glassmaker what their tiers and their limits do" with scenarios {
  with_server(() => {
    (_, bo) = ann_and_bo()
    least = try_out(bo, Sketch { ..flacon(), quantity: 5_000 })
    expect figure_at(least, total) == 12_248.5
    too_few = try_out(bo, Sketch { ..flacon(), quantity: 4_999 })
    expect too_few.int_at("quotes.size") == 0 and failures(too_few).is_empty()
    expect too_few.int_at("declined.0.minimum_order") == 5_000

    var mistyped = bos_terms()
    mistyped.prices.tiers[1].bottle_eur = 0.042
    expect set_terms(bo, mistyped).status() == 200
    expect figure_at(try_out(bo, flacon()), total) == 10_117

    expect set_terms(bo, with_min_corner(8)).status() == 200
    expect failures(try_out(bo, flacon())) == ["corner_too_sharp 0.00-70.00: 0.00"]
    expect figure_at(try_out(bo, soft_flacon()), total) == 13_821
  })
}

test "a glassmaker's trial has their own entry from a designer's report, and no rival's"
    with scenarios {
  with_server(() => {
    (ann, bo) = ann_and_bo()
    var makers: List<TestClient> = [bo, admitted("eve", "glassmaker").client]  // Eve has no terms.
    for (name, terms) in [("cy", other_terms()), ("di", with_min_corner(8))] {
      makers.push(glassmaker_with(name, terms).client)
    }

    for sketch in [flacon(), soft_flacon(), Sketch { ..blended_flacon(), quantity: 4_999 }] {
      report = submit(ann, sketch)
      expect report.int_at("quotes.size") + report.int_at("declined.size") == 3
      expect try_out(ann, sketch).body == without_id(report)
      for maker in makers {
        trial = try_out(maker, sketch)
        for list in ["quotes", "declined"] {
          own = entries(report, list).filter(entry => entry.contains("Maison {maker.name}"))
          expect entries(trial, list) == own
        }
      }
    }
  })
}

test "a trial writes nothing to the disk, and leaves bottles and terms as they were"
    with scenarios {
  with_server(() => {
    (ann, bo) = ann_and_bo()
    saved = submit(ann, flacon())
    set_disk_fault(:full)
    for member in [ann, bo] { expect try_out(member, soft_flacon()).status() == 200 }

    expect submit(ann, soft_flacon()).status() == 507
    set_disk_fault(:ok)
    expect ann.get("/bottles").int_at("bottles.size") == 1
    expect ann.get("/bottles/{saved.text_at("id")}").body == saved.body
    expect bo.get("/terms").body == json.encode(bos_terms())
  })
}

test "a repeated trial is on the terms of the day, even with the same key" with scenarios {
  with_server(() => {
    (_, bo) = ann_and_bo()
    repeater = bo.with_header("idempotency-key", "key")
    expect try_out(repeater, flacon()).int_at("quotes.size") == 1
    expect set_terms(bo, other_terms()).status() == 200
    expect try_out(repeater, flacon()).int_at("quotes.size") == 0
  })
}

test "trials at the same time as new terms each get the old verdict or the new" with scenarios {
  set_time_limit(5m)
  with_server(() => {
    (ann, bo) = ann_and_bo()
    cy = glassmaker_with("cy", usual_terms()).client
    members = [ann, bo, cy]
    before = members.map(member => try_out(member, flacon()).body)
    replies = simulate(only: [], () => tasks.map_index(4, i => {
      if i == 3 { set_terms(bo, other_terms()) } else { try_out(members[i], flacon()) }
    }))

    after = members.map(member => try_out(member, flacon()).body)
    expect replies[3].status() == 200 and before[1] != after[1] and before[2] == after[2]
    for i in 0..3 {
      expect replies[i].body == before[i] or replies[i].body == after[i]
    }
  })
}
