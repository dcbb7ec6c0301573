// Admitting, listing and removing designers and glassmakers.
import tasks
import server/scenarios { kill, start }
import ../main { with_server }
import ../samples { flacon, usual_terms }
import ./helpers {
  admit, ann_and_bo, figure_at, glassmaker_with, judged, log_in, Member, sign_up, submit, total,
}

test "only the operator admits members, and a role is for good" with scenarios {
  with_server(() => {
    (operator, bo) = (log_in("operator").client, sign_up("bo"))
    expect admit(bo.client, bo, "designer").status() == 403
    expect admit(operator, Member { ..bo, id: "nobody" }, "designer").status() == 404
    expect admit(operator, bo, "glassmaker").text_at("role") == "glassmaker"

    kill()
    start([])
    expect admit(operator, bo, "designer").text_at("error") == "role_is_fixed"
    expect admit(operator, bo, "glassmaker").status() == 200
  })
}

test "when a member is given both roles at once, only one is kept" with scenarios {
  with_server(() => {
    (operator, bo) = (log_in("operator").client, sign_up("bo"))
    statuses = simulate(only: [], () => tasks.map_index(2, i => {
      admit(operator, bo, if i == 0 { "designer" } else { "glassmaker" }).status()
    }))

    expect statuses.has(200) and statuses.has(409)
  })
}

test "admitting a glassmaker again renames their company, but not to a blank" with scenarios {
  with_server(() => {
    (ann, _) = ann_and_bo()
    (operator, path) = (log_in("operator").client, "/participants/{log_in("bo").id}")
    expect operator.put(path, `{"role":"glassmaker","company":"Verrerie Neuve"}`).status() == 200
    report = judged(ann, flacon())
    expect report.text_at("quotes.0.glassmaker.company") == "Verrerie Neuve"
    expect figure_at(report, total) == 13_897

    blank = operator.put(path, `{"role":"glassmaker","company":"   "}`)
    expect blank.status() == 400 and blank.text_at("field") == "company"
  })
}

test "participants are listed in pages of 1 to 200" with scenarios {
  with_server(() => {
    _ = ann_and_bo()
    operator = log_in("operator").client
    first = operator.get("/participants?limit=1")
    second = operator.get("/participants?limit=1&from={first.text_at("next")}")
    for (page, company) in [(first, "Maison ann"), (second, "Maison bo")] {
      expect page.int_at("participants.size") == 1
      expect page.text_at("participants.0.company") == company
    }

    expect second.json_at("next") == "null"
    expect [200, 0, 201].map(limit => operator.get("/participants?limit={limit}").status())
      == [200, 400, 400]
  })
}

test "the operator lists participants, and can remove one with all that they kept" with scenarios {
  with_server(() => {
    _ = ann_and_bo(usual_terms())
    (operator, ann, bo) = (log_in("operator").client, log_in("ann"), log_in("bo"))
    expect operator.get("/participants").text_at("participants.1.company") == "Maison bo"
    expect bo.client.get("/participants").status() == 403
    expect bo.client.delete("/participants/{ann.id}").status() == 403

    expect operator.delete("/participants/{bo.id}").status() == 204
    expect bo.client.get("/terms").status() == 401
    expect admit(operator, bo, "designer").status() == 404

    expect operator.delete("/participants/{bo.id}").status() == 404
    expect operator.get("/participants").int_at("participants.size") == 1
    expect submit(ann.client, flacon()).int_at("quotes.size") == 0
  })
}

test "a glassmaker quotes for nothing once their removal is confirmed" with scenarios {
  with_server(() => {
    (ann, _) = ann_and_bo(usual_terms())
    (operator, bo) = (log_in("operator").client, log_in("bo"))
    path = "/bottles/{submit(ann, flacon()).text_at("id")}"

    expect operator.delete("/participants/{bo.id}").status() == 204
    expect ann.get(path).int_at("quotes.size") == 0
  })
}

test "whatever fails, no reply names a member who is gone, or drops one who stays" with scenarios {
  set_time_limit(5m)
  leaves = each(true, false)
  with_server(() => {
    (ann, _) = ann_and_bo(usual_terms())
    (operator, bo) = (log_in("operator").client, log_in("bo"))
    cy = glassmaker_with("cy", usual_terms())
    path = "/bottles/{submit(ann, flacon()).text_at("id")}"

    simulate(() => {
      removal = if leaves {
        bo.client.delete("/me")
      } else {
        operator.delete("/participants/{bo.id}")
      }

      replies = tasks.map_index(3, i => match i {
        0 => operator.get("/participants")
        1 => ann.get(path)
        else => submit(ann, flacon())
      })

      for reply in replies {
        if reply.end is not :status(200 | 201) { continue }
        expect reply.contains(cy.id)
        if removal.end is :status(204) { expect not reply.contains(bo.id) }
      }
    })
  })
}
