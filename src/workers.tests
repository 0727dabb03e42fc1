import json
import tasks
import server/scenarios { wait }
import ./clients {
  appoint, claim_job, claimed_job, finish_job, log_in, send_report, sign_up, start_job, with_people,
  with_server,
}
import ./runs { running }

with scenarios

test "a worker is given the oldest job of its kinds, with its input" {
  with_people((ann, will) => {
    _ = start_job(ann, "backup")
    first = ann.post("/jobs", `{"kind":"import","input":{"year":2026}}`).text_at("id")
    second = start_job(ann, "export")
    wanted = `{"kinds":["export","import"]}`
    expect ann.post("/work/claim", wanted).status() == 403

    claimed = will.post("/work/claim", wanted)
    expect claimed.text_at("id") == first and claimed.int_at("input.year") == 2026
    expect ann.get("/jobs/{first}").text_at("status") == "running"
    expect will.post("/work/claim", wanted).text_at("id") == second
    expect will.post("/work/claim", wanted).status() == 204
  })
}

test "workers who claim at the same time never get the same job" {
  with_server(() => {
    ann = sign_up("ann")
    workers = ["will", "wanda", "walt"].map(name => appoint(name, "worker"))
    ids = [start_job(ann), start_job(ann)]
    replies = simulate(only: [], () => tasks.map_index(3, i => claim_job(workers[i])))
    expect replies.filter(it => it.status() == 200).map(it => it.text_at("id")).sorted()
      == ids.sorted()
  })
}

test "only success gives 100, and a repeated finish changes nothing" {
  with_people((ann, will) => {
    for (outcome, other, percent) in [("succeeded", "failed", 100), ("failed", "succeeded", 0)] {
      id = start_job(ann)
      expect finish_job(will, id, outcome).text_at("error") == "not_yours"
      _ = claim_job(will)
      body = "\{\"attempt\":1,\"outcome\":\"{outcome}\",\"message\":\"see the file\"}"
      expect will.post("/work/{id}/finish", body).status() == 204
      seen = ann.get("/jobs/{id}")
      expect seen.text_at("status") == outcome and seen.int_at("percent") == percent
      expect seen.text_at("message") == "see the file"

      wait(1s)
      expect finish_job(will, id, outcome).status() == 204
      expect finish_job(will, id, other).text_at("error") == "ended"
      expect ann.post("/jobs/{id}/cancel", "").text_at("error") == "ended"
      expect ann.get("/jobs/{id}").body == seen.body
    }
  })
}

test "a canceled job isn't handed out, and can't be finished" {
  with_people((ann, will) => {
    ids = [start_job(ann), start_job(ann)]
    _ = claim_job(will)
    for id in ids { _ = ann.post("/jobs/{id}/cancel", "") }
    wait(1h)
    expect claim_job(will).status() == 204
    expect finish_job(will, ids[0]).text_at("error") == "canceled"
  })
}

test "when a cancel and a finish race, one wins and the other is told" {
  with_people((ann, will) => {
    id = claimed_job(ann, will)
    (canceled, finished) = simulate(only: [], () => {
      tasks.all(
        () => ann.post("/jobs/{id}/cancel", "").status(),
        () => finish_job(will, id).status(),
      )
    })

    ending = (canceled, finished, ann.get("/jobs/{id}").text_at("status"))
    expect ending == (200, 409, "canceled") or ending == (409, 204, "succeeded")
  })
}

test "another worker takes a job over once its lease has run out, and not before" {
  with_people((ann, will) => {
    wanda = appoint("wanda", "worker")
    id = start_job(ann)
    _ = claim_job(will, lease: 60s)
    wait(58s)
    expect claim_job(wanda).status() == 204
    expect finish_job(wanda, id).text_at("error") == "not_yours"

    wait(3s)
    expect claim_job(wanda).int_at("attempt") == 2
    expect finish_job(will, id).text_at("error") == "not_yours"
    expect finish_job(wanda, id, attempt: 1).text_at("error") == "not_yours"
    expect finish_job(wanda, id, attempt: 2).status() == 204
  })
}

test "jobs whose leases have run out are handed out oldest first too" {
  with_people((ann, will) => {
    ids = List.filled_by(3, _ => start_job(ann))
    for lease in [60s, 10s] { _ = claim_job(will, lease: lease) }

    wait(2m)
    expect List.filled_by(3, _ => claim_job(will).text_at("id")) == ids
  })
}

test "a worker whose lease has run out may carry on if nobody took over" {
  with_people((ann, will) => {
    id = claimed_job(ann, will)
    wait(1h)
    expect finish_job(will, id).status() == 204
  })
}

test "a claim, a report or a finish that's past a limit is refused, and changes nothing" {
  with_people((ann, will) => {
    id = start_job(ann)
    for count in [0, 101] {
      kinds = List.filled_by(count, i => if i == 0 { "export" } else { "kind{i}" })
      expect will.post("/work/claim", json.object().put("kinds", kinds).finish()).status() == 400
    }

    for lease in [0s, 24h + 1s] { expect claim_job(will, lease: lease).status() == 400 }
    expect claim_job(will).int_at("attempt") == 1
    expect send_report(will, id, 0, [running("query")]).status() == 400

    // The limit on a message is in bytes, and this letter takes two.
    for (letters, reply, status) in [(2_001, 400, "running"), (2_000, 204, "succeeded")] {
      body = "\{\"attempt\":1,\"outcome\":\"succeeded\",\"message\":\"{"é".repeat(letters)}\"}"
      expect will.post("/work/{id}/finish", body).status() == reply
      expect ann.get("/jobs/{id}").text_at("status") == status
    }
  })
}

test "a claim that found no job is kept under its idempotency key" {
  with_people((ann, will) => {
    expect claim_job(will.with_header("idempotency-key", "a")).status() == 204
    id = start_job(ann)
    expect claim_job(will.with_header("idempotency-key", "a")).status() == 204
    expect claim_job(will.with_header("idempotency-key", "b")).text_at("id") == id
  })
}

test "a worker carries on after logging in again, and once demoted its job waits out the lease" {
  with_people((ann, will) => {
    wanda = appoint("wanda", "worker")
    id = start_job(ann)
    _ = claim_job(will, lease: 8s)
    _ = will.post("/logout", "")
    expect send_report(will, id, 1, [running("query")]).status() == 401

    wait(3s)  // So the lease from the claim would end before the renewed one.
    will_again = log_in("will")
    expect send_report(will_again, id, 1, [running("query")]).json_at("applied") == "true"
    reported_at = Clock.now()
    expect log_in("olga").put("/members/will/role", `{"role":"owner"}`).status() == 204
    expect send_report(will_again, id, 2, [running("query")]).status() == 403

    wait(reported_at + 7s - Clock.now())
    expect claim_job(wanda).status() == 204
    wait(2s)
    expect claim_job(wanda).int_at("attempt") == 2
  })
}
