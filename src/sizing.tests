// Scenes in which owners say how big their jobs are.
import server/scenarios { power_loss, start, stored_rows }
import ./clients { claim_job, finish_job, log_in, sign_up, with_server }

with scenarios

test "a size is shown to the owner, the worker and operators, and outlasts a restart" {
  with_server(() => {
    (ann, olga) = (sign_up("ann"), log_in("olga"))
    created = ann.post("/jobs", `{"kind":"export","size":5000}`)
    id = created.text_at("id")
    expect created.int_at("size") == 5_000
    expect ann.get("/jobs").int_at("jobs.0.size") == 5_000
    expect ann.stream("/jobs/{id}/events").next(1s).int_at("size") == 5_000
    expect claim_job(olga).int_at("size") == 5_000

    power_loss()
    start([])
    expect ann.get("/jobs/{id}").int_at("size") == 5_000
    _ = finish_job(olga, id)
    expect olga.get("/accuracy/export/runs").int_at("runs.0.size") == 5_000
  })
}

test "a job with no size shows null, and its claim has none" {
  with_server(() => {
    (ann, olga) = (sign_up("ann"), log_in("olga"))
    for body in [`{"kind":"export"}`, `{"kind":"export","size":null}`] {
      expect ann.post("/jobs", body).json_at("size") == "null"
      expect not claim_job(olga).body.contains("size")
    }
  })
}

test "a size that isn't a whole number in range is refused, and saves nothing" {
  with_server(() => {
    ann = sign_up("ann")
    for size in ["0", "-1", "1.5", `"big"`, "1000000000000", `"5000"`, `""`, "true", "[1]"] {
      expect ann.post("/jobs", "\{\"kind\":\"export\",\"size\":{size}}").status() == 400
    }

    expect stored_rows("jobs").is_empty()
  })
}
