// Scenes in which the kept jobs fill the room.
import server/scenarios { Reply, TestClient, kill, start }
import ./clients { appoint, claim_job, finish_job, send_report, sign_up, with_server }
import ./runs { counting }

with scenarios

// Queues a job whose input has this many bytes with its quotes, or for 0, one that has no input.
fn queue(owner: TestClient, input_bytes: Int = 0) -> Reply {
  if input_bytes == 0 { return owner.post("/jobs", `{"kind":"export"}`) }
  owner.post("/jobs", "\{\"kind\":\"export\",\"input\":\"{"x".repeat(input_bytes - 2)}\"}")
}

fn is_full(reply: Reply) -> Bool { reply.status() == 507 and reply.text_at("error") == "full" }

test "a full room refuses only new jobs, until one is deleted" {
  with_server(() => {
    start(["JOB_ROOM=10000"])
    (ann, bob, will) = (sign_up("ann"), sign_up("bob"), appoint("will", "worker"))
    id = queue(ann, 4_000).text_at("id")
    for _ in 0..2 { expect queue(bob).status() == 201 }
    expect is_full(queue(bob))
    expect bob.get("/jobs").int_at("jobs.size") == 2

    expect claim_job(will).text_at("id") == id
    expect send_report(will, id, 1, [counting("rows", 1, 2)]).status() == 200
    expect finish_job(will, id).status() == 204
    expect is_full(queue(bob))
    kill()
    start([])
    expect is_full(queue(bob))

    expect ann.delete("/jobs/{id}").status() == 204
    expect List.filled_by(4, _ => queue(bob).status()) == [201, 201, 201, 507]
  })
}
