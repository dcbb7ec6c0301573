// These tests run the real server on a simulated network, disk and clock.
import json
import tasks
import server/access_test { Customer }
import server/request_search
import server/scenarios { Reply, TestClient, anonymous, as_user, day, kill, start, wait }

fn with_server(scenario: fn()) {
  scenarios.run(
    main,
    settings: ["OPERATOR_NAME=operator", "OPERATOR_PASSWORD=operator password"],
    scenario,
  )
}

data Member { id: Text, client: TestClient }

fn sign_up(name: Str) -> Member {
  joined = anonymous().post("/join", "name={name}&password={name}+password", :form)
  Member { id: joined.text_at("id"), client: as_user(name).with_login(joined) }
}

fn log_in(name: Str) -> TestClient {
  as_user(name)
    .with_login(anonymous().post("/login", "name={name}&password={name}+password", :form))
}

fn admit(by: TestClient, member: Member, role: Str) -> Reply {
  admission = json.object().put("role", role).put("company", "Maison {member.client.name}")
  by.put("/participants/{member.id}", admission.finish())
}

fn admitted(name: Str, role: Str) -> Member {
  member = sign_up(name)
  expect admit(log_in("operator"), member, role).status() == 200
  member
}

test "only the operator admits members, and a role is for good" with scenarios {
  with_server(() => {
    (operator, bo) = (log_in("operator"), sign_up("bo"))
    expect admit(bo.client, bo, "designer").status() == 403
    expect admit(operator, Member { ..bo, id: "nobody" }, "designer").status() == 404
    expect admit(operator, bo, "glassmaker").text_at("role") == "glassmaker"

    kill()
    start([])
    expect admit(operator, bo, "designer").text_at("error") == "role_is_fixed"
    expect admit(operator, bo, "glassmaker").status() == 200
  })
}

test "when a member is given both roles at once, only one is kept" with scenarios {
  with_server(() => {
    (operator, bo) = (log_in("operator"), sign_up("bo"))
    statuses = simulate(only: [], () => tasks.map_index(2, i => {
      admit(operator, bo, if i == 0 { "designer" } else { "glassmaker" }).status()
    }))

    expect statuses.has(200) and statuses.has(409)
  })
}

// The next two tests find each route by themselves.
fn set_up_customer(name: Str) -> Customer {
  designer = admitted(name, "designer").client
  Customer { people: [designer], staff: [log_in("operator")], staff_only: ["/participants/*"] }
}

test "each route keeps customers apart" with scenarios {
  set_time_limit(5m)
  access_test.run(with_server, set_up_customer)
}

test "no sequence of requests breaks a rule" (seed: request_search.Seed) with scenarios {
  request_search.run(with_server, seed, set_up_customer)
}

test "an old session needs the password to delete the account" with scenarios {
  with_server(() => {
    ann = sign_up("ann").client
    wait(day)
    expect ann.delete("/me").status() == 403
    expect ann.call("DELETE", "/me", `{"password":"ann password"}`).status() == 204
  })
}
