// Submitting a sketch, and keeping it.
import json
import tasks
import server/scenarios { Reply, TestClient, anonymous }
import ../main { with_server }
import ../samples { block, cylinder, flacon, soft_flacon }
import ../sketches { Sketch }
import ./helpers { admitted, sign_up, submit }

test "a designer keeps bottles, lists them in pages and deletes them" with scenarios {
  with_server(() => {
    ann = admitted("ann", "designer").client
    first = submit(ann, flacon()).text_at("id")
    second = submit(ann, Sketch { ..flacon(), name: "Été" }).text_at("id")
    expect ann.get("/bottles/{first}").json_at("sketch") == json.encode(flacon())

    page = ann.get("/bottles?limit=1")
    expect page.int_at("bottles.size") == 1 and page.text_at("bottles.0.id") == first
    expect ann.get("/bottles?from={page.text_at("next")}").text_at("bottles.0.name") == "Été"

    expect ann.delete("/bottles/{second}").status() == 204
    expect ann.get("/bottles/{second}").status() == 404
  })
}

test "a bottle is measured when it's submitted, and when it's read" with scenarios {
  with_server(() => {
    ann = admitted("ann", "designer").client
    created = submit(ann, flacon())
    expect created.json_at("filling.capacity_ml") == "58.699"
    expect created.json_at("balance.filled.tipping_angle_deg") == "21.85"
    expect ann.get("/bottles/{created.text_at("id")}").body == created.body
  })
}

test "only an admitted designer may submit" with scenarios {
  with_server(() => {
    expect submit(anonymous(), flacon()).status() == 401
    expect submit(sign_up("di").client, flacon()).text_at("error") == "not_a_designer"
    expect submit(admitted("bo", "glassmaker").client, flacon()).status() == 403
  })
}

test "crossing shapes are refused with their heights, and aren't kept" with scenarios {
  with_server(() => {
    ann = admitted("ann", "designer").client
    refused = submit(ann, Sketch { ..flacon(), inner: [block(60, 47, 24), cylinder(14, 10)] })
    expect refused.status() == 422 and refused.text_at("error") == "shapes_cross"
    expect refused.json_at("heights") == `[{"from_mm":6.00,"to_mm":66.00}]`
    expect ann.get("/bottles").int_at("bottles.size") == 0

    negative = ann.post("/bottles", json.encode(flacon()).replace(`"base_mm":6`, `"base_mm":-6`))
    expect negative.status() == 400 and negative.text_at("field") == "base_mm"
  })
}

test "a report shows the radii, and its sketch can be sent again" with scenarios {
  with_server(() => {
    ann = admitted("ann", "designer").client
    report = submit(ann, soft_flacon())
    expect report.json_at("sketch.outer.0.bottom.corner_mm") == "8.00"
    expect report.json_at("sketch.inner.0.bottom.corner_mm") == "5.00"

    again = ann.post("/bottles", report.json_at("sketch"))
    expect again.status() == 201 and again.json_at("sketch") == report.json_at("sketch")

    left_out = json.encode(flacon()).replace(`,"corner_mm":0.00`, "")
    expect not left_out.contains("corner_mm")
    expect ann.post("/bottles", left_out).json_at("sketch") == json.encode(flacon())
  })
}

test "a radius is refused if it's out of range, too fine or on an oval" with scenarios {
  with_server(() => {
    (ann, sketch) = (admitted("ann", "designer").client, json.encode(soft_flacon()))
    for radius in ["15.01", "-1", "8.001", "null", "1e18"] {
      changed = sketch.replace(`"corner_mm":8.00`, "\"corner_mm\":{radius}")
      expect ann.post("/bottles", changed).status() == 400
    }

    neck = sketch.replace(`"depth_mm":16.00,"corner_mm":0.00`, `"depth_mm":16,"corner_mm":1`)
    refused = ann.post("/bottles", neck)
    expect refused.status() == 400 and refused.text_at("field") == "outer[1]"
    expect refused.text_at("message") == "outer[1]: an oval can't have a corner_mm"
    expect ann.get("/bottles").int_at("bottles.size") == 0
  })
}

fn submit_once(designer: TestClient, i: Int) -> Reply {
  submit(designer.with_header("idempotency-key", "key-{i}"), flacon())
}

// Each run has a different fault: a crash, a power loss, a full disk or a failed sync.
test "whatever fails, an accepted sketch is kept and a retry doesn't save it twice" with scenarios {
  set_time_limit(5m)
  with_server(() => {
    ann = admitted("ann", "designer").client
    replies = simulate(() => tasks.map_index(3, i => submit_once(ann, i)))

    saved = ann.get("/bottles")
    for reply in replies {
      if reply.end is :status(201) { expect saved.contains(reply.text_at("id")) }
    }

    retries = tasks.map_index(3, i => submit_once(ann, i))
    expect retries.all(reply => reply.status() == 201)
    expect ann.get("/bottles").int_at("bottles.size") == 3
  })
}
