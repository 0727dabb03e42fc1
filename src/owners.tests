import server/scenarios
import ./clients { sign_up, start_job, with_server }

with scenarios

test "an owner's jobs are listed newest first, a page at a time" {
  with_server(() => {
    ann = sign_up("ann")
    ids = List.filled_by(3, _ => start_job(ann))
    _ = start_job(sign_up("bo"))

    first = ann.get("/jobs?limit=2")
    expect first.text_at("jobs.0.id") == ids[2] and first.text_at("jobs.1.id") == ids[1]
    second = ann.get("/jobs?limit=2&from={first.text_at("next")}")
    expect second.int_at("jobs.size") == 1 and second.text_at("jobs.0.id") == ids[0]
    expect second.json_at("next") == "null"
  })
}

test "a job can be canceled, twice, and only then deleted" {
  with_server(() => {
    ann = sign_up("ann")
    id = start_job(ann)
    expect ann.delete("/jobs/{id}").text_at("error") == "not_ended"

    canceled = ann.post("/jobs/{id}/cancel", "")
    expect canceled.text_at("status") == "canceled"
    scenarios.wait(1s)
    expect ann.post("/jobs/{id}/cancel", "").body == canceled.body

    expect ann.delete("/jobs/{id}").status() == 204
    expect ann.get("/jobs/{id}").status() == 404
  })
}

test "another owner can't see, cancel or delete a job" {
  with_server(() => {
    (ann, bo) = (sign_up("ann"), sign_up("bo"))
    id = start_job(ann)
    expect bo.get("/jobs/{id}").status() == 404
    expect bo.post("/jobs/{id}/cancel", "").status() == 404
    expect bo.delete("/jobs/{id}").status() == 404
    expect ann.get("/jobs/{id}").text_at("status") == "queued"
  })
}
