// Submitting a sketch, and keeping it.
import json
import tasks
import server/scenarios { Reply, TestClient, anonymous }
import ../main { with_server }
import ../samples { block, cylinder, flacon, soft_flacon }
import ../sketches { Perfume, Pump, Sketch }
import ./helpers { admitted, ann_and_bo, figure_at, judged, sign_up, submit, total }

test "a designer keeps bottles, lists them in pages and deletes them" with scenarios {
  with_server(() => {
    ann = admitted("ann", "designer").client
    first = submit(ann, flacon()).text_at("id")
    second = submit(ann, Sketch { ..flacon(), name: "Été" }).text_at("id")
    expect ann.get("/bottles/{first}").json_at("sketch") == json.encode(flacon())

    page = ann.get("/bottles?limit=1")
    expect page.int_at("bottles.size") == 1 and page.text_at("bottles.0.id") == first
    expect ann.get("/bottles?from={page.text_at("next")}").text_at("bottles.0.name") == "Été"

    expect ann.delete("/bottles/{second}").status() == 204
    expect ann.get("/bottles/{second}").status() == 404
  })
}

test "a bottle is measured when it's submitted, and when it's read" with scenarios {
  with_server(() => {
    ann = admitted("ann", "designer").client
    created = submit(ann, flacon())
    expect created.json_at("filling.capacity_ml") == "58.699"
    expect created.json_at("balance.filled.tipping_angle_deg") == "21.85"
    expect ann.get("/bottles/{created.text_at("id")}").body == created.body
  })
}

test "a denser perfume changes how the filled bottle stands, and no other figure" with scenarios {
  with_server(() => {
    (ann, _) = ann_and_bo()
    report = judged(ann, Sketch { ..flacon(), perfume: Perfume { grams_per_ml: 1 } })
    expect report.json_at("balance.filled")
      == `{"weight_g":161.78,"center_of_mass_mm":37.16,"tipping_angle_deg":21.98}`
    expect figure_at(report, "balance.empty.weight_g") == 111.78
    expect figure_at(report, "balance.empty.tipping_angle_deg") == 20.83
    expect figure_at(report, "filling.fill_height_mm") == 58.26
    expect figure_at(report, total) == 13_897
  })
}

test "only an admitted designer may submit" with scenarios {
  with_server(() => {
    expect submit(anonymous(), flacon()).status() == 401
    expect submit(sign_up("di").client, flacon()).text_at("error") == "not_a_designer"
    expect submit(admitted("bo", "glassmaker").client, flacon()).status() == 403
  })
}

test "a sketch is read before the role is looked at, and examined after" with scenarios {
  with_server(() => {
    (_, bo) = ann_and_bo()
    unnamed = bo.post("/bottles", json.encode(flacon()).replace(`"Flacon"`, `""`))
    expect unnamed.status() == 400 and unnamed.text_at("field") == "name"

    closed = submit(bo, Sketch { ..flacon(), base_mm: 5 })
    expect closed.status() == 403 and closed.text_at("error") == "not_a_designer"
  })
}

test "crossing shapes are refused with their heights, and aren't kept" with scenarios {
  with_server(() => {
    ann = admitted("ann", "designer").client
    refused = submit(ann, Sketch { ..flacon(), inner: [block(60, 47, 24), cylinder(14, 10)] })
    expect refused.status() == 422 and refused.text_at("error") == "shapes_cross"
    expect refused.json_at("heights") == `[{"from_mm":6.00,"to_mm":66.00}]`
    expect ann.get("/bottles").int_at("bottles.size") == 0

    negative = ann.post("/bottles", json.encode(flacon()).replace(`"base_mm":6`, `"base_mm":-6`))
    expect negative.status() == 400 and negative.text_at("field") == "base_mm"
  })
}

test "a sketch with no opening, or whose pump doesn't fit, is refused on both routes"
    with scenarios {
  with_server(() => {
    (ann, _) = ann_and_bo()
    (sound, pump, path) = (flacon(), flacon().pump, each("/bottles", "/trials"))
    closed = Sketch { ..sound, base_mm: 5 }
    too_long = Sketch { ..sound, pump: Pump { ..pump, tube_length_mm: 54.01 } }
    too_wide = Sketch { ..sound, pump: Pump { ..pump, body_diameter_mm: 10 } }
    for (sketch, fault, heights) in [
      (closed, "no_opening", `[{"from_mm":79.00,"to_mm":80.00}]`),
      (too_long, "pump_too_long", `[{"from_mm":5.99,"to_mm":6.00}]`),
      (too_wide, "pump_too_wide", `[{"from_mm":66.00,"to_mm":80.00}]`),
    ] {
      refused = ann.post(path, json.encode(sketch))
      expect refused.status() == 422 and refused.text_at("error") == fault
      expect refused.json_at("heights") == heights
    }

    wide_tube = json.encode(sound).replace(`"tube_diameter_mm":2.00`, `"tube_diameter_mm":9`)
    unread = ann.post(path, wide_tube)
    expect unread.status() == 400 and unread.text_at("field") == "pump"
  })
}

test "a report shows the radii, and its sketch can be sent again" with scenarios {
  with_server(() => {
    ann = admitted("ann", "designer").client
    report = submit(ann, soft_flacon())
    expect report.json_at("sketch.outer.0.bottom.corner_mm") == "8.00"
    expect report.json_at("sketch.inner.0.bottom.corner_mm") == "5.00"

    again = ann.post("/bottles", report.json_at("sketch"))
    expect again.status() == 201 and again.json_at("sketch") == report.json_at("sketch")

    left_out = json.encode(flacon()).replace(`,"corner_mm":0.00`, "")
    expect not left_out.contains("corner_mm")
    expect ann.post("/bottles", left_out).json_at("sketch") == json.encode(flacon())
  })
}

test "a radius is refused if it's out of range, too fine or on an oval" with scenarios {
  with_server(() => {
    (ann, sketch) = (admitted("ann", "designer").client, json.encode(soft_flacon()))
    for radius in ["15.01", "-1", "8.001", "null", "1e18"] {
      changed = sketch.replace(`"corner_mm":8.00`, "\"corner_mm\":{radius}")
      expect ann.post("/bottles", changed).status() == 400
    }

    neck = sketch.replace(`"depth_mm":16.00,"corner_mm":0.00`, `"depth_mm":16,"corner_mm":1`)
    refused = ann.post("/bottles", neck)
    expect refused.status() == 400 and refused.text_at("field") == "outer[1]"
    expect refused.text_at("message") == "outer[1]: an oval can't have a corner_mm"
    expect ann.get("/bottles").int_at("bottles.size") == 0
  })
}

fn submit_once(designer: TestClient, i: Int) -> Reply {
  submit(designer.with_header("idempotency-key", "key-{i}"), flacon())
}

// Each run has a different fault: a crash, a power loss, a full disk or a failed sync.
test "whatever fails, an accepted sketch is kept and a retry doesn't save it twice" with scenarios {
  set_time_limit(5m)
  with_server(() => {
    ann = admitted("ann", "designer").client
    replies = simulate(() => tasks.map_index(3, i => submit_once(ann, i)))

    saved = ann.get("/bottles")
    for reply in replies {
      if reply.end is :status(201) { expect saved.contains(reply.text_at("id")) }
    }

    retries = tasks.map_index(3, i => submit_once(ann, i))
    expect retries.all(reply => reply.status() == 201)
    expect ann.get("/bottles").int_at("bottles.size") == 3
  })
}
