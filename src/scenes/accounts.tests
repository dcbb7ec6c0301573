// Changing a password, logging out and leaving.
import json
import tasks
import server/scenarios { anonymous, as_user, day, start, wait }
import ../main { with_server }
import ../samples { flacon }
import ./helpers {
  ann_and_bo, bos_terms, change_password, figure_at, log_in, renewed, sign_up, submit, total,
  try_password,
}

test "a new password ends the old one and every earlier session, also after a restart"
    with scenarios {
  with_server(() => {
    (ann, bo) = ann_and_bo()
    (spare, operator) = (log_in("bo").client, log_in("operator").client)
    path = "/bottles/{submit(ann, flacon()).text_at("id")}"
    (new_ann, new_bo, new_operator) = (renewed(ann), renewed(bo), renewed(operator))
    if each(false, true) { start([]) }

    for earlier in [ann, bo, spare, operator] {
      expect earlier.get("/terms").status() == 401
      expect try_password(earlier.name, "{earlier.name}+password").status() == 401
      expect try_password(earlier.name, "a+new+secret").status() == 200
    }

    expect new_bo.get("/terms").body == json.encode(bos_terms())
    expect figure_at(new_ann.get(path), total) == 13_897
    expect new_operator.get("/participants").status() == 200
  })
}

test "a new password that's refused changes nothing" with scenarios {
  with_server(() => {
    (_, bo) = ann_and_bo()
    spare = log_in("bo").client
    expect change_password(anonymous(), "bo+password", "a+new+secret").status() == 401

    // Unlike leaving, this needs the old password even just after logging in.
    expect bo.post("/me/password", "new_password=a+new+secret", :form).status() == 400
    wrong = change_password(bo, "a+wrong+guess", "a+new+secret")
    wait(day)
    expect wrong.status() == 403
    expect wrong.body == bo.call("DELETE", "/me", "password=a+wrong+guess", :form).body

    for password in ["", "short", "password"] {
      unfit = change_password(bo, "bo+password", password)
      expect unfit.status() == 400
      expect unfit.body == anonymous().post("/join", "name=di&password={password}", :form).body
    }

    expect bo.get("/terms").status() == 200 and spare.get("/terms").status() == 200
    expect try_password("bo", "bo+password").status() == 200
    expect try_password("bo", "a+new+secret").status() == 401
  })
}

test "of two new passwords at once only one is kept, and a login beside them doesn't last"
    with scenarios {
  set_time_limit(5m)
  with_server(() => {
    (_, bo) = ann_and_bo()
    sessions = [bo, log_in("bo").client]
    replies = simulate(only: [], () => tasks.map_index(3, i => {
      if i == 2 { return try_password("bo", "bo+password") }
      change_password(sessions[i], "bo+password", "new+secret+{i}")
    }))

    expect replies[..2].count(reply => reply.status() == 200) == 1
    for i, reply in replies {
      is_kept = i < 2 and reply.status() == 200
      expect try_password("bo", "new+secret+{i}").status() == if is_kept { 200 } else { 401 }
      if reply.status() == 200 {
        expect as_user("bo").with_login(reply).get("/terms").status()
          == if is_kept { 200 } else { 401 }
      }
    }
  })
}

test "whatever fails, a new password and the end of the sessions are saved together"
    with scenarios {
  set_time_limit(5m)
  with_server(() => {
    (_, bo) = ann_and_bo()
    reply = simulate(() => change_password(bo, "bo+password", "a+new+secret"))

    statuses = (
      try_password("bo", "a+new+secret").status(),
      try_password("bo", "bo+password").status(),
      bo.get("/terms").status(),
    )
    expect statuses == (200, 401, 401)
      or (statuses == (401, 200, 200) and reply.end is not :status(200))
  })
}

test "after a new password, repeating an earlier request's key gets no session" with scenarios {
  with_server(() => {
    calls = ["/join", "/login"].map(path => {
      guest = anonymous().with_header("idempotency-key", "key-{path.size}")
      guest.new_request("POST", path, "name=bo&password=bo+password", :form)
    })

    expect calls.all(call => call.send().contains("token"))
    repeater = log_in("bo").client.with_header("idempotency-key", "key")
    _ = renewed(repeater)
    expect calls.map(call => call.send().status()) == [409, 401]
    expect change_password(repeater, "bo+password", "a+new+secret").status() == 401
  })
}

test "logging out ends only the session that asked" with scenarios {
  with_server(() => {
    (ann, _) = ann_and_bo()
    spare = log_in("ann").client
    expect ann.post("/logout", "").status() == 204
    expect ann.get("/bottles").status() == 401 and spare.get("/bottles").status() == 200
  })
}

test "an old session needs the password to delete the account" with scenarios {
  with_server(() => {
    ann = sign_up("ann").client
    wait(day)
    expect ann.delete("/me").status() == 403
    expect ann.call("DELETE", "/me", `{"password":"ann password"}`).status() == 204
  })
}
