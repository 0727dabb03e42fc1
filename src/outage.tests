// Scenes in which the server is down while workers hold jobs.
import random
import server/scenarios { kill, move_clock, start, wait }
import ./clients { appoint, claim_job, release_job, send_report, start_job, with_people }
import ./runs { counting }

with scenarios

test "after an outage, a job's worker has a lease's length in which to report" {
  is_alive = each(true, false)
  with_people((ann, will) => {
    wanda = appoint("wanda", "worker")
    held = start_job(ann)
    _ = claim_job(will, lease: 3s)
    _ = send_report(will, held, 1, [counting("rows", 90, 100)])
    newer = start_job(ann)
    kill()
    wait(4s)
    start([])

    expect claim_job(wanda).text_at("id") == newer
    expect claim_job(wanda).status() == 204
    if is_alive {
      expect send_report(will, held, 2, [counting("rows", 95, 100)]).json_at("applied") == "true"
    } else {
      wait(4s)
      claimed = claim_job(wanda)
      expect claimed.text_at("id") == held and claimed.int_at("attempt") == 2
    }

    seen = ann.get("/jobs/{held}")
    expect (seen.int_at("percent"), seen.int_at("attempts"))
      == if is_alive { (95, 1) } else { (90, 2) }
  })
}

data Held {
  id: Text,
  attempt: Int = 0,
  is_released: Bool = false,
  lease: Duration = 0s,
  silent_for: Duration = 0s,
}

// Time passes in whole minutes and leases end between them, so the requests' own time can't matter.
test "a claim gets the oldest job whose worker has had its chance, whatever the outages" (
  seed: u64,
) {
  with_people((ann, will) => {
    var rng = random.new(seed), uptime = 0s
    var jobs = List.filled_by(4, _ => Held { id: start_job(ann) })
    for step in 1..=44 {
      var passed = 0s
      match rng.below(11) {
        0 | 1 => {
          passed = 1m * rng.below(30)
          kill()
          wait(passed)
          start([])
          uptime = 0s
        }
        2 | 3 => {
          passed = 1m * rng.below(11)
          wait(passed)
          uptime += passed
        }
        4 => {
          // Setting the clock moves the leases' ends, but the server hasn't been up any longer.
          passed = if rng.chance(0.5) { 15m } else { -15m }
          move_clock(passed)
        }
        5 => {
          edit job = jobs[rng.below(4)]
          if job.attempt == 0 { continue }
          reply = send_report(will, job.id, step, [], job.attempt)
          if job.is_released {
            expect reply.text_at("error") == "not_yours"
          } else {
            expect reply.json_at("applied") == "true"
            job.silent_for = 0s
          }
        }
        6 => {
          edit job = jobs[rng.below(4)]
          expect release_job(will, job.id, job.attempt - 1).text_at("error") == "not_yours"
          if job.attempt == 0 { continue }
          expect release_job(will, job.id, job.attempt).status() == 204
          job.is_released = true
        }
        else => {
          lease = 30s + 1m * rng.below(20)
          claimed = claim_job(will, lease: lease)
          oldest = jobs.find_where(job => {
            job.attempt == 0
              or job.is_released
              or (job.silent_for > job.lease and (uptime > job.lease or uptime >= 10m))
          })

          if oldest is some(i) {
            jobs[i] = Held { id: jobs[i].id, attempt: jobs[i].attempt + 1, lease }
            expect claimed.text_at("id") == jobs[i].id
              and claimed.int_at("attempt") == jobs[i].attempt
          } else {
            expect claimed.status() == 204
          }
        }
      }

      for edit job in jobs { job.silent_for += passed }
    }
  })
}
