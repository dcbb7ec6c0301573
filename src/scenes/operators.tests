// Who's in charge, and what a start under another name does.
import server/scenarios { TestClient, anonymous, kill, start }
import ../main { with_older_data, with_server }
import ../samples { flacon, usual_terms }
import ./helpers {
  admit, ann_and_bo, log_in, Member, renewed, set_terms, sign_up, submit, total, try_password,
}

fn start_as(name: Str) {
  start(["OPERATOR_NAME={name}", "OPERATOR_PASSWORD={name} password"])
}

fn expect_name_taken(name: Str) {
  kill()
  since = scenarios.checkpoint()
  start_as(name)
  expect since.exit_codes() == [2] and since.was_logged("name is taken")
  expect anonymous().get("/healthz").end is not :status(_)
}

// The statuses for listing, for admitting one member and for removing another.
fn operate(by: TestClient, newcomer: Member, leaver: Member) -> List<Int> {
  [
    by.get("/participants").status(),
    admit(by, newcomer, "designer").status(),
    by.delete("/participants/{leaver.id}").status(),
  ]
}

// It's 404 from someone in charge, since there's no such member.
fn statuses_for(client: TestClient) -> List<Int> {
  nobody = Member { id: "nobody", client }
  operate(client, nobody, nobody)
}

test "no operator can be a glassmaker, whether they're in charge or retired" with scenarios {
  with_server(() => {
    kill()
    start_as("second")
    (first, second) = (log_in("operator"), log_in("second"))
    for member in [first, second] {
      refused = admit(second.client, member, "glassmaker")
      expect refused.status() == 409 and refused.text_at("error") == "operator_is_glassmaker"
      expect set_terms(member.client, usual_terms()).status() == 403
    }

    expect admit(second.client, first, "designer").status() == 200
  })
}

test "an operator can leave, but neither they nor an earlier one can remove them" with scenarios {
  with_server(() => {
    kill()
    start_as("second")
    (first, second) = (log_in("operator"), log_in("second"))
    for (member, reason) in [(first, "operator_is_retired"), (second, "outranked")] {
      refused = member.client.delete("/participants/{second.id}")
      expect refused.status() == 403 and refused.text_at("error") == reason
    }

    expect first.client.delete("/me").status() == 204
    expect first.client.get("/participants").status() == 401
    expect second.client.get("/participants").status() == 200
  })
}

test "a new operator retires the earlier one for good" with scenarios {
  with_server(() => {
    (ann, _) = ann_and_bo()
    (first, bo, eve) = (log_in("operator"), log_in("bo"), sign_up("eve"))

    start_as("second")
    second = log_in("second").client
    for client in [first.client, log_in("operator").client] {
      expect operate(client, eve, bo) == [403, 403, 403]
    }

    expect admit(second, eve, "designer").status() == 200
    expect admit(second, first, "glassmaker").status() == 409
    expect submit(ann, flacon()).json_at(total) == "13897.00"

    start_as("operator")
    expect operate(first.client, eve, bo) == [403, 403, 403]
    expect second.get("/participants").status() == 200
    expect second.delete("/participants/{first.id}").status() == 204
    expect first.client.get("/participants").status() == 401
  })
}

test "a retired operator stays a designer, but can't repeat an old request" with scenarios {
  with_server(() => {
    first = log_in("operator")
    repeater = first.client.with_header("idempotency-key", "key")
    expect admit(repeater, first, "designer").status() == 200

    start_as("second")
    expect submit(first.client, flacon()).status() == 201
    expect admit(repeater, first, "designer").status() == 403
    expect admit(first.client, first, "no such role").status() == 403
  })
}

test "a retired operator with a new password is still retired" with scenarios {
  with_server(() => {
    start_as("second")
    expect statuses_for(renewed(log_in("operator").client)) == [403, 403, 403]
    expect statuses_for(log_in("second").client) == [200, 404, 404]
  })
}

test "a start with a member's name fails, and promotes and retires nobody" with scenarios {
  with_server(() => {
    (first, eve) = (log_in("operator").client, sign_up("second").client)
    expect_name_taken(each("second", "SECOND", " second "))

    start_as("operator")
    expect statuses_for(first) == [200, 404, 404] and statuses_for(eve) == [403, 403, 403]

    for name in ["third", "operator"] {
      start_as(name)
      expect statuses_for(first) == [403, 403, 403] and statuses_for(eve) == [403, 403, 403]
      expect statuses_for(log_in("third").client) == [200, 404, 404]
    }
  })
}

test "whatever fails in a start, the new operator is never there beside the old" with scenarios {
  set_time_limit(5m)
  with_server(() => {
    first = log_in("operator").client
    simulate(() => start_as("second"))

    start(["OPERATOR_NAME="])
    login = try_password("second", "second+password")
    expect first.get("/participants").status() == if login.status() == 200 { 403 } else { 200 }
  })
}

test "in older data, the newest operator is in charge, and the others are retired" with scenarios {
  with_older_data(() => {
    (first, second) = (log_in("operator"), log_in("second").client)
    expect statuses_for(first.client) == [403, 403, 403]
    expect statuses_for(second) == [200, 404, 404]

    if each(true, false) {
      expect second.delete("/participants/{first.id}").status() == 204
    } else {
      expect second.delete("/me").status() == 204
      start([])
      expect statuses_for(first.client) == [403, 403, 403]
    }
  })
}

type Candidate = operator | second | third
type Event = start(Candidate) | start_unnamed | join(Candidate) | leave(Candidate)
type Events = List<Event> where it.size <= 6

test "whoever starts, joins or leaves, only the newest operator has any power" (events: Events)
    with scenarios {
  set_time_limit(5m)
  with_server(() => {
    var added: List<Candidate> = [:operator], present = Set.of(added), joined = Set<Candidate>()

    // Few drawn histories have a join and then a start under one name, so each ends with those.
    for event in events + Candidate.all.flat_map(it => [Event.join(it), Event.start(it)]) {
      match event {
        :start(candidate) if joined.has(candidate) => {
          expect_name_taken(candidate.name)
          start(["OPERATOR_NAME="])
        }
        :start(candidate) => {
          start_as(candidate.name)
          if not added.has(candidate) {
            added.push(candidate)
            present.add(candidate)
          }
        }
        :start_unnamed => start(["OPERATOR_NAME="])
        :join(candidate) => if not present.has(candidate) {
          _ = sign_up(candidate.name)
          present.add(candidate)
          joined.add(candidate)
        }
        :leave(candidate) => if present.has(candidate) {
          expect log_in(candidate.name).client.delete("/me").status() == 204
          present.retain(other => other != candidate)
          joined.retain(other => other != candidate)
        }
      }

      for candidate in present {
        expected: List<Int> = if added.last() == candidate and not joined.has(candidate) {
          [200, 404, 404]
        } else {
          [403, 403, 403]
        }

        expect statuses_for(log_in(candidate.name).client) == expected
      }
    }
  })
}
