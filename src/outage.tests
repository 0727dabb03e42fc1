// Scenes in which the server is down while workers hold jobs.
import server/scenarios { Reply, TestClient, kill, start, wait }
import ./clients { appoint, claim_job, send_report, sign_up, start_job, with_server }
import ./runs { counting }

with scenarios

fn claim_for(worker: TestClient, lease: Duration) -> Reply {
  worker.post("/work/claim", "\{\"kinds\":[\"export\"],\"lease_seconds\":{lease.seconds()}}")
}

test "after an outage, a job's worker has a lease's length in which to report" {
  is_alive = each(true, false)
  with_server(() => {
    (ann, wes, xan) = (sign_up("ann"), appoint("wes", "worker"), appoint("xan", "worker"))
    held = start_job(ann)
    _ = claim_for(wes, 3s)
    _ = send_report(wes, held, 1, [counting("rows", 90, 100)])
    newer = start_job(ann)
    kill()
    wait(4s)
    start([])

    expect claim_job(xan).text_at("id") == newer
    expect claim_job(xan).status() == 204
    if is_alive {
      expect send_report(wes, held, 2, [counting("rows", 95, 100)]).json_at("applied") == "true"
    } else {
      wait(4s)
      claimed = claim_job(xan)
      expect claimed.text_at("id") == held and claimed.int_at("attempt") == 2
    }

    seen = ann.get("/jobs/{held}")
    expect (seen.int_at("percent"), seen.int_at("attempts"))
      == if is_alive { (95, 1) } else { (90, 2) }
  })
}
