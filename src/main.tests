// These tests run the real server on a simulated network, disk and clock.
import server/access_test { Customer }
import server/request_search
import server/scenarios { anonymous, day, kill, start, stored_rows, wait }
import server/two_worlds
import ./clients {
  bytes_on_disk, claim_job, claimed_job, finish_job, log_in, send_report, sign_up, start_job,
  with_server,
}
import ./runs { counting, running }

test "a job is saved once for each idempotency key, and survives a crash" with scenarios {
  with_server(() => {
    ann = sign_up("ann")
    for _ in 0..2 {
      created = ann.with_header("idempotency-key", "k").post("/jobs", `{"kind":"export"}`)
      expect created.status() == 201
      expect created.text_at("status") == "queued" and created.int_at("percent") == 0
    }

    kill()
    start([])
    expect stored_rows("jobs").size == 1
  })
}

test "a job needs an owner, a well-formed kind and an input that fits" with scenarios {
  with_server(() => {
    expect anonymous().post("/jobs", `{"kind":"export"}`).status() == 401
    ann = sign_up("ann")
    for body in [
      `{}`,
      `{"kind":""}`,
      `{"kind":"a/b"}`,
      "\{\"kind\":\"a\",\"input\":\"{"x".repeat(16_383)}\"}",
    ] {
      expect ann.post("/jobs", body).status() == 400
    }
  })
}

// The next tests find each route by themselves, starting from what this sends.
fn set_up_customer(name: Str) -> Customer {
  (owner, spare) = (sign_up(name), log_in(name))
  (operator, kind) = (log_in("olga"), "{name}-export")
  ids = List.filled_by(4, _ => start_job(owner, kind))
  for id in ids[..3] {
    _ = claim_job(operator, kind)
    _ = send_report(operator, id, 1, [running("{name}-render", [counting("pages", 1, 3)])])
  }

  _ = finish_job(operator, ids[0])
  _ = finish_job(operator, ids[1], "failed")

  Customer {
    people: [owner],
    staff: [operator],
    staff_only: ["/members/*", "/work/*", "/accuracy/*"],
    leavers: [(spare, spare.new_request("POST", "/logout", ""))],
  }
}

test "each route keeps owners apart" with scenarios {
  set_time_limit(5m)
  access_test.run(with_server, set_up_customer)
}

test "no sequence of requests breaks a rule" (seed: request_search.Seed) with scenarios {
  request_search.run(with_server, seed, set_up_customer)
}

// Ann starts a job in only one of two worlds. Then Bo and a guest try every route in both.
test "no other owner can tell that Ann has a job" with scenarios {
  two_worlds.run(with_server, worlds => {
    (ann, bo) = (set_up_customer("ann").people[0], set_up_customer("bo").people[0])
    _ = worlds.secretly(
      owner: ann,
      outsiders: [bo, anonymous()],
      () => ann.post("/jobs", `{"kind":"payroll"}`),
    )
  })
}

// Here her job is of Bo's kind, and a worker has reported on it. Only a success is learned from.
test "no other owner can tell that Ann has a job that's running or has failed" with scenarios {
  has_failed = each(false, true)
  two_worlds.run(with_server, worlds => {
    (ann, bo, olga) = (sign_up("ann"), sign_up("bo"), log_in("olga"))
    _ = worlds.secretly(owner: ann, outsiders: [bo, anonymous()], () => {
      created = ann.post("/jobs", `{"kind":"export","input":"payroll"}`)
      id = claim_job(olga).text_at("id")
      _ = send_report(olga, id, 1, [running("query"), counting("salaries", 1, 3)])
      if has_failed { _ = finish_job(olga, id, "failed") }
      created
    })

    id = claimed_job(bo, olga)
    _ = send_report(olga, id, 1, [running("query")])
  })
}

test "an old session needs the password to delete the account" with scenarios {
  with_server(() => {
    ann = sign_up("ann")
    wait(day)
    expect ann.delete("/me").status() == 403
    expect ann.call("DELETE", "/me", `{"password":"ann password"}`).status() == 204
  })
}

// `State.rules` can't see a row that's put back unchanged, so this looks at the disk.
test "no write on a job touches the disk when it's repeated, however the job ends" with scenarios {
  ending = each("running", "succeeded", "failed", "canceled")
  with_server(() => {
    (ann, olga) = (sign_up("ann"), log_in("olga"))
    id = start_job(ann)
    bytes = List.filled_by(2, _ => {
      _ = claim_job(olga)
      _ = send_report(olga, id, 1, [running("query")])
      if ending is "succeeded" | "failed" { _ = finish_job(olga, id, ending) }
      if ending != "running" { _ = ann.post("/jobs/{id}/cancel", "") }
      bytes_on_disk()
    })

    expect ann.get("/jobs/{id}").text_at("status") == ending
    expect bytes[1] == bytes[0]
  })
}
