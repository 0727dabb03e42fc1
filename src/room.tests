// Scenes in which the kept jobs fill the room.
import random
import tasks
import server/scenarios { Reply, TestClient, kill, start }
import ./clients { appoint, claim_job, finish_job, release_job, send_report, sign_up, with_server }
import ./main
import ./runs { counting }

with scenarios

// Queues a job whose input has this many bytes with its quotes, or for 0, one that has no input.
fn queue(owner: TestClient, input_bytes: Int = 0) -> Reply {
  if input_bytes == 0 { return owner.post("/jobs", `{"kind":"export"}`) }
  owner.post("/jobs", "\{\"kind\":\"export\",\"input\":\"{"x".repeat(input_bytes - 2)}\"}")
}

fn is_full(reply: Reply) -> Bool { reply.status() == 507 and reply.text_at("error") == "full" }

test "a full room refuses only new jobs, until one is deleted" {
  with_server(() => {
    start(["JOB_ROOM=10000"])
    (ann, bo, will) = (sign_up("ann"), sign_up("bo"), appoint("will", "worker"))
    id = queue(ann, 4_000).text_at("id")
    for _ in 0..2 { expect queue(bo).status() == 201 }
    expect is_full(queue(bo))
    expect bo.get("/jobs").int_at("jobs.size") == 2

    expect claim_job(will).text_at("id") == id
    expect send_report(will, id, 1, [counting("rows", 1, 2)]).status() == 200
    expect finish_job(will, id).status() == 204
    expect is_full(queue(bo))
    kill()
    start([])
    expect is_full(queue(bo))

    expect ann.delete("/jobs/{id}").status() == 204
    expect List.filled_by(4, _ => queue(bo).status()) == [201, 201, 201, 507]
  })
}

test "a full room doesn't refuse a release, and the job keeps its share" {
  with_server(() => {
    start(["JOB_ROOM=4000"])
    (ann, will, wanda) = (sign_up("ann"), appoint("will", "worker"), appoint("wanda", "worker"))
    ids = List.filled_by(2, _ => queue(ann).text_at("id"))
    expect is_full(queue(ann))
    expect claim_job(will).text_at("id") == ids[0]
    start(["JOB_ROOM={each(4_000, 1)}"])

    expect release_job(will, ids[0]).status() == 204
    expect is_full(queue(ann))
    expect claim_job(wanda).text_at("id") == ids[0]
  })
}

test "jobs that arrive at once never overfill the room, and outlast its shrinking" {
  with_server(() => {
    start(["JOB_ROOM=10000"])
    (owners, will) = ([sign_up("ann"), sign_up("bo")], appoint("will", "worker"))
    senders = List.filled_by(20, i => owners[i % 2].with_header("idempotency-key", "key-{i}"))
    replies = simulate(only: [], () => tasks.map_index(20, i => queue(senders[i])))
    expect replies.count(reply => reply.status() == 201) == 5 and replies.count(is_full) == 15

    for i, reply in replies {
      again = queue(senders[i])
      expect again.status() == reply.status() and again.body == reply.body
    }

    start(["JOB_ROOM=4000"])
    expect owners.sum(owner => owner.get("/jobs").int_at("jobs.size")) == 5
    for _ in 0..5 {
      expect finish_job(will, claim_job(will).text_at("id")).status() == 204
    }

    expect is_full(queue(owners[0]))
  })
}

// This is short, so that many more orders are tried.
test "when two jobs race for the last of the room, just one gets it" {
  with_server(() => {
    start(["JOB_ROOM=3999"])
    owners = [sign_up("ann"), sign_up("bo")]
    statuses = simulate(only: [], () => tasks.map_index(2, i => queue(owners[i]).status()))
    expect statuses.sorted() == [201, 507]
  })
}

test "the other refusals come before the room's" {
  with_server(() => {
    start(["JOB_ROOM=2000"])
    ann = sign_up("ann")
    expect queue(ann.with_header("idempotency-key", "k")).status() == 201
    expect queue(scenarios.anonymous()).status() == 401
    expect queue(ann, 16_385).status() == 400
    expect queue(ann.with_header("idempotency-key", "k"), 2).text_at("error") == "key_reused"
  })
}

test "a bad JOB_ROOM stops the start" {
  scenarios.run(main.main, autostart: false, () => {
    ended = scenarios.run_command("JOB_ROOM={each("0", "lots", "-1", "1.5", "10MB")}")
    expect ended.exit_code == 2 and ended.stderr.contains("JOB_ROOM")
  })
}

data Kept { id: Text, owner: Int, bytes: Int }

test "a job is refused exactly when it doesn't fit, and nothing else is" (seed: u64) {
  with_server(() => {
    var rng = random.new(seed), room_bytes = 7_000, kept = List<Kept>()
    start(["JOB_ROOM={room_bytes}"])
    var owners = [sign_up("ann"), sign_up("bo")]
    will = appoint("will", "worker")
    for step in 0..25 {
      (owner, free) = (rng.below(2), room_bytes - kept.sum(job => job.bytes))
      match rng.below(12) {
        0 => {
          expect owners[owner].delete("/me").status() == 204
          kept.retain(job => job.owner != owner)
          owners[owner] = sign_up("heir{step}")
        }
        1 => {
          room_bytes = rng.between(1, 15_000)
          kill()
          start(["JOB_ROOM={room_bytes}"])
        }
        2 | 3 => {
          job = kept.remove(kept.find_where(it => it.owner == owner) else continue)
          _ = owners[owner].post("/jobs/{job.id}/cancel", "")
          expect owners[owner].delete("/jobs/{job.id}").status() == 204
        }
        4 | 5 => {
          claimed = claim_job(will)
          if claimed.status() == 204 { continue }
          id = claimed.text_at("id")
          expect send_report(will, id, 1, [counting("rows", 1, 2)]).status() == 200
          if rng.chance(0.5) { expect finish_job(will, id).status() == 204 }
        }
        else => {
          // Half of the inputs just fit, or are a byte too long.
          input_bytes =
            [0, rng.between(2, 3_000), max(free - 2_000, 2), max(free - 1_999, 2)][rng.below(4)]
          (reply, bytes) = (queue(owners[owner], input_bytes), 2_000 + input_bytes)
          if bytes <= free {
            kept.push(Kept { id: reply.text_at("id"), owner, bytes })
          } else {
            expect is_full(reply)
          }
        }
      }
    }

    expect scenarios.stored_rows("jobs").size == kept.size
  })
}
