import server/scenarios
import ./clients {
  bytes_on_disk, claimed_job, send_report, sign_up, start_job, with_people, with_server,
}
import ./runs { running }

with scenarios

test "an owner's jobs are listed newest first, a page at a time" {
  with_server(() => {
    ann = sign_up("ann")
    ids = List.filled_by(3, _ => start_job(ann))
    _ = start_job(sign_up("bo"))

    first = ann.get("/jobs?limit=2")
    expect first.text_at("jobs.0.id") == ids[2] and first.text_at("jobs.1.id") == ids[1]
    second = ann.get("/jobs?limit=2&from={first.text_at("next")}")
    expect second.int_at("jobs.size") == 1 and second.text_at("jobs.0.id") == ids[0]
    expect second.json_at("next") == "null"
  })
}

test "a page has from 1 to 200 jobs" {
  with_server(() => {
    ann = sign_up("ann")
    expect [0, 1, 200, 201].map(limit => ann.get("/jobs?limit={limit}").status())
      == [400, 200, 200, 400]
  })
}

test "a job can be canceled, twice, and only then deleted" {
  with_server(() => {
    ann = sign_up("ann")
    id = start_job(ann)
    expect ann.delete("/jobs/{id}").text_at("error") == "not_ended"

    canceled = ann.post("/jobs/{id}/cancel", "")
    expect canceled.text_at("status") == "canceled"
    scenarios.wait(1s)
    expect ann.post("/jobs/{id}/cancel", "").body == canceled.body

    expect ann.delete("/jobs/{id}").status() == 204
    expect ann.get("/jobs/{id}").status() == 404
  })
}

test "canceling a job again stores nothing, even under a new idempotency key" {
  with_people((ann, will) => {
    id = claimed_job(ann, will)
    _ = send_report(will, id, 1, [running("query")])
    canceled = ann.post("/jobs/{id}/cancel", "")
    (rows, bytes) = (scenarios.stored_rows().size, bytes_on_disk())

    for key in ["a", "b", "a"] {
      expect ann.with_header("idempotency-key", key).post("/jobs/{id}/cancel", "").body
        == canceled.body
    }

    expect scenarios.stored_rows().size == rows
    expect bytes_on_disk() == bytes
  })
}

test "another owner can't see, cancel or delete a job" {
  with_server(() => {
    (ann, bo) = (sign_up("ann"), sign_up("bo"))
    id = start_job(ann)
    expect bo.get("/jobs/{id}").status() == 404
    expect bo.post("/jobs/{id}/cancel", "").status() == 404
    expect bo.delete("/jobs/{id}").status() == 404
    expect ann.get("/jobs/{id}").text_at("status") == "queued"
  })
}
