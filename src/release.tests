// Scenes in which workers hand jobs back.
import tasks
import server/scenarios { Reply, anonymous, day, kill, power_loss, start, wait }
import ./clients {
  appoint, claim_job, claimed_job, finish_job, release_job, send_report, start_job, with_people,
}
import ./desk { pass, with_desk }
import ./runs { counting, one_by_one, running }

with scenarios

fn is_conflict(reply: Reply, code: Str) -> Bool {
  reply.status() == 409 and reply.text_at("error") == code
}

test "another worker gets a released job at once, with its id, size and input" {
  with_people((ann, will) => {
    wanda = appoint("wanda", "worker")
    id = ann.post("/jobs", `{"kind":"export","size":5000,"input":{"year": 2026}}`).text_at("id")
    first = claim_job(will, lease: 24h)
    expect release_job(will, id, first.int_at("attempt")).status() == 204
    seen = ann.get("/jobs/{id}")
    expect seen.text_at("status") == "queued" and seen.json_at("ended_at") == "null"

    second = claim_job(wanda)
    expect second.text_at("id") == id and second.int_at("size") == 5_000
    expect second.int_at("input.year") == 2026
    expect finish_job(wanda, id, attempt: second.int_at("attempt")).status() == 204
    expect ann.get("/jobs/{id}").text_at("status") == "succeeded"
  })
}

test "a released job keeps its place, and can be claimed just after a start" {
  with_people((ann, will) => {
    (a, b) = (start_job(ann), start_job(ann))
    expect claim_job(will).text_at("id") == a
    expect release_job(will, a).status() == 204
    c = start_job(ann)
    kill()
    start([])
    expect List.filled_by(3, _ => claim_job(will).text_at("id")) == [a, b, c]
    expect claim_job(will).status() == 204
  })
}

test "only the worker that holds a job can release it" {
  with_people((ann, will) => {
    wanda = appoint("wanda", "worker")
    (id, unclaimed) = (start_job(ann), start_job(ann))
    _ = claim_job(will)
    expect is_conflict(release_job(wanda, id), "not_yours")
    expect is_conflict(release_job(will, id, 7), "not_yours")
    expect release_job(ann, id).status() == 403
    expect release_job(anonymous(), id).status() == 401
    expect will.post("/work/{id}/release", `{}`).status() == 400
    expect release_job(will, "0".repeat(32)).status() == 404
    expect ann.get("/jobs/{id}").text_at("status") == "running"
    expect send_report(will, id, 1, [running("query")]).json_at("applied") == "true"

    for attempt in [0, 1] {
      expect is_conflict(release_job(will, unclaimed, attempt), "not_yours")
    }
  })
}

test "a release can be repeated until the job leaves the queue" {
  with_people((ann, will) => {
    wanda = appoint("wanda", "worker")
    id = claimed_job(ann, will)
    expect release_job(will, id).status() == 204
    bytes = clients.bytes_on_disk()
    expect release_job(will, id).status() == 204
    expect clients.bytes_on_disk() == bytes
    expect is_conflict(release_job(wanda, id), "not_yours")
    expect is_conflict(ann.delete("/jobs/{id}"), "not_ended")

    expect ann.post("/jobs/{id}/cancel", "").text_at("status") == "canceled"
    expect claim_job(wanda).status() == 204
    expect is_conflict(release_job(will, id), "canceled")
  })
}

test "a released attempt's late calls can't touch the next one, and the percentage holds" {
  with_people((ann, will) => {
    id = claimed_job(ann, will)
    _ = send_report(will, id, 7, [counting("rows", 6, 10)])
    wait(1h)  // The lease has run out, but nobody has taken over.
    expect release_job(will, id).status() == 204
    queued = ann.get("/jobs/{id}")
    expect (queued.int_at("percent"), queued.int_at("attempts")) == (60, 1)
    expect is_conflict(send_report(will, id, 8, [counting("rows", 9, 10)]), "not_yours")
    expect is_conflict(finish_job(will, id), "not_yours")

    expect claim_job(will).int_at("attempt") == 2
    expect send_report(will, id, 1, [counting("rows", 1, 10)], attempt: 2).int_at("percent") == 60
    expect is_conflict(send_report(will, id, 8, [counting("rows", 9, 10)]), "not_yours")
    expect is_conflict(finish_job(will, id), "not_yours")
    expect is_conflict(release_job(will, id), "not_yours")
    expect ann.get("/jobs/{id}").int_at("stages.0.done") == 1

    expect finish_job(will, id, each("succeeded", "failed"), attempt: 2).status() == 204
    expect is_conflict(release_job(will, id, 2), "ended")
  })
}

test "a released job looks like any queued one, and its run is reviewed but not learned from" {
  with_desk(desk => {
    wanda = appoint("wanda", "worker")
    desk.learn(1_000, one_by_one(["query"], [20s]), times: 6)
    id = desk.begin(1_000, [running("query")])
    pass(41s)
    expect ["stalled", "overdue"].map(flag => desk.look(id).json_at(flag)) == ["true", "true"]
    expect release_job(desk.olga, id).status() == 204

    fields = ["status", "estimate", "stalled", "overdue", "expected_seconds"]
    for time in [0s, 1h] {
      pass(time)
      (seen, listed) = (desk.look(id), desk.olga.get("/jobs"))
      expect seen.json_at("stages") == "[]"
      expect fields.map(field => seen.json_at(field))
        == [`"queued"`, "null", "false", "false", "20"]
      expect fields.all(field => listed.json_at("jobs.0.{field}") == seen.json_at(field))
    }

    attempt = claim_job(wanda).int_at("attempt")
    pass(100s)
    expect finish_job(wanda, id, attempt: attempt).status() == 204
    expect desk.expected(1_000) == "20"
    expect desk.look(desk.claimed(1_000)).int_at("estimate.runs") == 6
    expect desk.olga.get("/accuracy/export").int_at("runs") == 7
  })
}

test "a release sends an event, and the stream stays open" {
  with_people((ann, will) => {
    wanda = appoint("wanda", "worker")
    id = start_job(ann)
    live = ann.stream("/jobs/{id}/events")
    expect live.next(1s).text_at("status") == "queued"
    _ = claim_job(will)
    expect live.next(1s).text_at("status") == "running"
    _ = release_job(will, id)
    expect live.next(1s).text_at("status") == "queued"
    _ = release_job(will, id)
    expect live.read_for(5s).is_empty()

    attempt = claim_job(wanda).int_at("attempt")
    expect live.next(1s).text_at("status") == "running"
    _ = finish_job(wanda, id, attempt: attempt)
    expect live.next(1s).text_at("status") == "succeeded"
    _ = live.wait_for_close(1s)
  })
}

test "a released job outlasts its worker's account, and goes with its owner's" {
  with_people((ann, will) => {
    wanda = appoint("wanda", "worker")
    id = claimed_job(ann, will)
    _ = release_job(will, id)
    expect will.delete("/me").status() == 204
    power_loss()
    start([])
    wait(day)
    expect ann.get("/jobs/{id}").text_at("status") == "queued"

    expect ann.call("DELETE", "/me", `{"password":"ann password"}`).status() == 204
    wait(1s)  // A background task deletes her jobs.
    expect claim_job(wanda).status() == 204
  })
}

test "whatever fails, a release that was acknowledged stays, and one that wasn't can be retried" {
  with_people((ann, will) => {
    wanda = appoint("wanda", "worker")
    id = ann.post("/jobs", `{"kind":"export","input":2026}`).text_at("id")
    _ = claim_job(will)
    released = simulate(() => release_job(will, id))
    if released.end is not :status(204) { expect release_job(will, id).status() == 204 }

    power_loss()
    start([])
    claimed = claim_job(wanda)
    expect claimed.text_at("id") == id and claimed.int_at("input") == 2026
    expect claimed.int_at("attempt") == 2
  })
}

test "when a release races a takeover, the new holder keeps the job" {
  with_people((ann, will) => {
    wanda = appoint("wanda", "worker")
    id = start_job(ann)
    _ = claim_job(will, lease: 1s)
    wait(2s)
    (released, claimed) = simulate(only: [], () => {
      tasks.all(() => release_job(will, id), () => claim_job(wanda))
    })

    expect released.status() == 204 or is_conflict(released, "not_yours")
    expect claimed.int_at("attempt") == 2 and claim_job(will).status() == 204
    expect finish_job(wanda, id, attempt: 2).status() == 204
  })
}

test "when a release races a finish, just one wins" {
  with_people((ann, will) => {
    id = claimed_job(ann, will)
    (released, finished) = simulate(only: [], () => {
      tasks.all(() => release_job(will, id).status(), () => finish_job(will, id).status())
    })

    ending = (released, finished, ann.get("/jobs/{id}").text_at("status"))
    expect ending == (204, 409, "queued") or ending == (409, 204, "succeeded")
  })
}

test "when a release races a cancel, the job stays canceled" {
  with_people((ann, will) => {
    wanda = appoint("wanda", "worker")
    id = claimed_job(ann, will)
    (released, canceled) = simulate(only: [], () => {
      tasks.all(() => release_job(will, id), () => ann.post("/jobs/{id}/cancel", ""))
    })

    expect released.status() == 204 or is_conflict(released, "canceled")
    expect canceled.status() == 200 and claim_job(wanda).status() == 204
    seen = ann.get("/jobs/{id}")
    expect seen.text_at("status") == "canceled" and seen.int_at("attempts") == 1
  })
}
