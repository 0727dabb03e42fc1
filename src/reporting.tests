// Scenes in which a worker reports, and the owner looks at the job.
import json
import random
import tasks
import server/scenarios { TestClient, power_loss, start, wait }
import ./clients {
  begin_run, claim_job, claimed_job, finish_job, run_to_success, seconds_until, send_report,
  sign_up, start_job, with_people,
}
import ./drawn
import ./plain_run { Said }
import ./report { Reported }
import ./runs { counting, done, running, waiting }

with scenarios

test "the percentage holds when more work turns up, and waits at 99 for success" {
  with_people((ann, will) => {
    id = claimed_job(ann, will)
    percents = List.filled_by(5, i => {
      (so_far, total) = [(29, 100), (40, 400), (100, 400), (200, 400), (400, 400)][i]
      _ = send_report(will, id, i + 1, [counting("rows", so_far, total)])
      ann.get("/jobs/{id}").int_at("percent")
    })

    expect percents == [29, 29, 29, 50, 99]

    _ = finish_job(will, id)
    seen = ann.get("/jobs/{id}")
    expect seen.int_at("percent") == 100 and seen.text_at("stages.0.state") == "done"
  })
}

test "the owner sees the nested stages" {
  with_people((ann, will) => {
    id = claimed_job(ann, will)
    _ = send_report(will, id, 1, [
      done("query"),
      running("render", [counting("pages", 1, 2), waiting("index")]),
    ])
    seen = ann.get("/jobs/{id}")
    expect seen.int_at("percent") == 62 and seen.json_at("stages.0.total") == "null"
    expect seen.json_at("stages.2.path") == `["render","pages"]`
      and seen.int_at("stages.2.done") == 1
  })
}

test "a late or repeated report changes nothing, even after a power failure" {
  with_people((ann, will) => {
    id = claimed_job(ann, will)
    wait(1m)  // At this pace, the estimate is still ahead after the restart.
    expect send_report(will, id, 5, [counting("rows", 5, 10)]).json_at("applied") == "true"
    seen = ann.get("/jobs/{id}")

    power_loss()
    start([])
    for sequence in [4, 5] {
      reply = send_report(will, id, sequence, [counting("rows", 9, 10)])
      expect reply.json_at("applied") == "false" and reply.int_at("sequence") == 5
    }

    expect ann.get("/jobs/{id}").body == seen.body
  })
}

// This runs many times, with the reports in other orders and a crash or a disk fault among them.
test "whatever fails, the newest report that was acknowledged is never lost" {
  with_people((ann, will) => {
    id = claimed_job(ann, will)
    replies = simulate(() => {
      tasks.map_index(3, i => send_report(will, id, i + 1, [counting("rows", i + 1, 10)]))
    })

    seen = ann.get("/jobs/{id}")
    for i, reply in replies {
      if reply.end is :status(200) { expect seen.int_at("stages.0.done") >= i + 1 }
    }

    for i in reverse 0..3 {
      _ = send_report(will, id, i + 1, [counting("rows", i + 1, 10)])
    }

    retried = ann.get("/jobs/{id}")
    expect retried.int_at("stages.0.done") == 3 and retried.int_at("percent") == 30
  })
}

test "new reports renew the lease, and after a takeover the old attempt's are refused" {
  with_people((ann, will) => {
    id = claimed_job(ann, will)
    wait(9m)
    _ = send_report(will, id, 7, [counting("rows", 6, 10)])
    wait(9m)
    expect claim_job(will).status() == 204
    _ = send_report(will, id, 7, [counting("rows", 6, 10)])
    wait(2m)
    expect claim_job(will).int_at("attempt") == 2

    _ = send_report(will, id, 1, [counting("rows", 1, 10)], attempt: 2)
    expect send_report(will, id, 8, [counting("rows", 9, 10)]).text_at("error") == "not_yours"
    seen = ann.get("/jobs/{id}")
    expect seen.int_at("percent") == 60 and seen.int_at("stages.0.done") == 1
  })
}

test "a report on a job that has ended tells the worker to stop" {
  with_people((ann, will) => {
    id = claimed_job(ann, will)
    _ = send_report(will, id, 1, [counting("rows", 3, 10)])
    if each(true, false) {
      _ = ann.post("/jobs/{id}/cancel", "")
    } else {
      _ = finish_job(will, id, "failed")
    }

    seen = ann.get("/jobs/{id}")
    why = if seen.text_at("status") == "canceled" { "canceled" } else { "ended" }
    expect send_report(will, id, 2, [done("rows")]).text_at("error") == why
    expect ann.get("/jobs/{id}").body == seen.body and seen.int_at("percent") == 30
  })
}

test "a report that contradicts itself is refused, and doesn't use up its number" {
  with_people((ann, will) => {
    id = claimed_job(ann, will)
    expect send_report(will, id, 1, [counting("rows", 11, 10)]).status() == 400
    expect send_report(will, id, 1, [counting("rows", 1, 10)]).json_at("applied") == "true"
  })
}

// A report from a worker that has finished some tables, and says just that of them.
fn tables(finished: Int, parts_of_next: Int) -> List<Reported> {
  parts = List.filled_by(parts_of_next, i => running("part {i}"))
  List.filled_by(finished, i => done("table {i}")) + [running("table {finished}", parts)]
}

test "a job may have 2,000 stages, counting those that are kept under one that's done" {
  with_people((ann, will) => {
    id = claimed_job(ann, will)
    for i in 0..5 {
      expect send_report(will, id, i + 1, tables(i, 399)).status() == 200
    }

    seen = ann.get("/jobs/{id}")
    expect seen.int_at("stages.size") == 2_000

    expect send_report(will, id, 6, tables(5, 0)).status() == 400
    expect ann.get("/jobs/{id}").json_at("stages") == seen.json_at("stages")

    // A count takes the place of a stage's substages, which makes room.
    var shorter = tables(5, 0)
    shorter[0].done = 399
    expect send_report(will, id, 6, shorter).json_at("applied") == "true"
    expect ann.get("/jobs/{id}").int_at("stages.size") == 1_602
    expect finish_job(will, id).status() == 204
  })
}

test "a stage weighs as much as it took in other owners' jobs of the same kind" {
  with_people((ann, will) => {
    first = claimed_job(ann, will)
    _ = send_report(will, first, 1, [running("query"), waiting("render")])
    wait(85s)
    _ = send_report(will, first, 2, [done("query"), running("render")])
    wait(20s)
    _ = finish_job(will, first)

    bo = sign_up("bo")
    for (kind, percent) in [("export", 80), ("backup", 50)] {
      id = claimed_job(bo, will, kind)
      _ = send_report(will, id, 1, [done("query"), running("render")])
      expect bo.get("/jobs/{id}").int_at("percent") == percent
    }
  })
}

test "an estimate is learned, outlasts a restart, and is never in the past" {
  with_people((ann, will) => {
    first = claimed_job(ann, will)
    expect ann.get("/jobs/{first}").json_at("estimate") == "null"
    _ = finish_job(will, first, "failed")
    run_to_success(ann, will, 10s)
    power_loss()
    start([])

    id = start_job(ann)
    expect ann.get("/jobs/{id}").json_at("estimate") == "null"
    _ = claim_job(will)
    seen = ann.get("/jobs/{id}")
    expect seen.int_at("estimate.runs") == 1
    expect ["earliest", "likely", "latest"].map(field => seconds_until(seen, field))
      == [50, 100, 200]

    wait(120s)
    late = ann.get("/jobs/{id}")
    expect ["earliest", "likely", "latest"].map(field => seconds_until(late, field)) == [0, 0, 80]
    expect late.json_at("overdue") == "false"

    wait(90s)
    overdue = ann.get("/jobs/{id}")
    expect overdue.json_at("estimate") == "null" and overdue.json_at("overdue") == "true"

    _ = send_report(will, id, 1, [counting("rows", 50, 100)])
    expect seconds_until(ann.get("/jobs/{id}"), "likely") == 157
    _ = finish_job(will, id)
    ended = ann.get("/jobs/{id}")
    expect ended.json_at("estimate") == "null" and ended.json_at("overdue") == "false"
  })
}

test "a stall is flagged despite heartbeats, and clears with progress or the job's end" {
  with_people((ann, will) => {
    run_to_success(ann, will, 10s)
    id = claimed_job(ann, will)
    _ = send_report(will, id, 1, [counting("rows", 1, 100)])
    wait(15s)
    _ = send_report(will, id, 2, [counting("rows", 1, 100)])
    expect stall_flags(ann, id) == ["false", "false"]
    wait(10s)
    expect stall_flags(ann, id) == ["true", "true"]
    expect ann.get("/jobs").json_at("jobs.0.stalled") == "true"

    _ = send_report(will, id, 3, [counting("rows", 2, 100)])
    expect stall_flags(ann, id) == ["false", "false"]
    wait(25s)
    expect stall_flags(ann, id) == ["true", "true"]
    _ = ann.post("/jobs/{id}/cancel", "")
    expect stall_flags(ann, id) == ["false", "false"]
  })
}

// The job's flag, and its first stage's.
fn stall_flags(owner: TestClient, id: Str) -> List<Text> {
  seen = owner.get("/jobs/{id}")
  [seen.json_at("stalled"), seen.json_at("stages.0.stalled")]
}

test "a stage is judged by history that it gained after its last report" {
  // The first run's pause, and whether six minutes or half a minute is then a stall.
  (usual, waited, is_stalled) = each((4m, 6m, "false"), (1s, 30s, "true"))
  with_people((ann, will) => {
    first = claimed_job(ann, will)
    second = claimed_job(ann, will)
    for id in [first, second] { _ = send_report(will, id, 1, [running("query")]) }
    wait(usual)
    _ = finish_job(will, first)

    wait(waited - usual)
    expect stall_flags(ann, second) == [is_stalled, is_stalled]
    expect ann.get("/jobs").json_at("jobs.0.stalled") == is_stalled
  })
}

fn succeed_without_upload(owner: TestClient, worker: TestClient) -> Text {
  id = begin_run(owner, worker, [running("query"), waiting("upload")])
  wait(1s)
  _ = send_report(worker, id, 2, [done("query"), waiting("upload")])
  _ = finish_job(worker, id)
  id
}

// Starts a run in `upload`, and returns whether that's flagged after each of these pauses.
fn upload_stalls(owner: TestClient, worker: TestClient, pauses: [Duration]) -> List<Text> {
  id = begin_run(owner, worker, [done("query"), running("upload")])
  reported_at = Clock.now()
  pauses.map(pause => {
    wait(reported_at + pause - Clock.now())
    seen = owner.get("/jobs/{id}")
    expect seen.json_at("stalled") == seen.json_at("stages.1.stalled")
    seen.json_at("stalled")
  })
}

test "a stage that was only ever left waiting is given five minutes" {
  with_people((ann, will) => {
    first = ann.get("/jobs/{succeed_without_upload(ann, will)}")
    expect first.text_at("stages.0.state") == "done" and first.text_at("stages.1.state") == "done"
    power_loss()
    start([])
    expect upload_stalls(ann, will, [11s, 299s, 301s]) == ["false", "false", "true"]

    third = begin_run(ann, will, [running("query"), waiting("upload")])
    wait(11s)
    expect stall_flags(ann, third) == ["true", "true"]
  })
}

test "runs that left a stage waiting don't count toward its worst tenth" {
  with_people((ann, will) => {
    for _ in 0..9 { _ = succeed_without_upload(ann, will) }
    id = begin_run(ann, will, [done("query"), running("upload")])
    wait(20s)
    _ = finish_job(will, id)
    expect upload_stalls(ann, will, [39s, 41s]) == ["false", "true"]
  })
}

test "a waiting substage whose parent is then just called done has its pause learned" {
  with_people((ann, will) => {
    first = begin_run(ann, will, [running("render", [running("pages"), waiting("index")])])
    wait(20s)
    _ = send_report(will, first, 2, [done("render")])
    _ = finish_job(will, first)

    id = begin_run(ann, will, [running("render", [done("pages"), running("index")])])
    for (pause, is_stalled) in [(39s, "false"), (2s, "true")] {
      wait(pause)
      seen = ann.get("/jobs/{id}")
      expect seen.json_at("stalled") == is_stalled
      expect [0, 1, 2].map(i => seen.json_at("stages.{i}.stalled"))
        == ["false", "false", is_stalled]
    }
  })
}

test "a job is flagged if its worker never reports, but not while it's queued" {
  with_people((ann, will) => {
    claimed = claimed_job(ann, will)
    queued = start_job(ann)
    wait(6m)
    expect ann.get("/jobs/{claimed}").json_at("stalled") == "true"
    expect ann.get("/jobs/{queued}").json_at("stalled") == "false"
  })
}

test "stages that share a name or a parent are each judged by their own history, after a restart" {
  with_people((ann, will) => {
    first = claimed_job(ann, will)
    begun: List<Reported> = [
      running("load", [running("rows")]),
      running("save", [running("rows"), running("index")]),
    ]
    _ = send_report(will, first, 1, begun)
    wait(20s)
    _ = send_report(will, first, 2, [done("load"), begun[1]])
    wait(40s)
    _ = send_report(will, first, 3, [
      done("load"),
      running("save", [running("rows"), done("index")]),
    ])
    wait(240s)
    _ = finish_job(will, first)

    id = claimed_job(ann, will)
    _ = send_report(will, id, 1, begun.reversed())
    reported_at = Clock.now()
    power_loss()
    start([])

    // The stages are now save, its rows and index, and then load and its rows.
    for (limit, stage) in [(40s, 4), (120s, 2), (600s, 1)] {
      wait(reported_at + limit - 1s - Clock.now())
      expect ann.get("/jobs/{id}").json_at("stages.{stage}.stalled") == "false"
      wait(2s)
      expect ann.get("/jobs/{id}").json_at("stages.{stage}.stalled") == "true"
    }
  })
}

test "the owner is sent the newest report's stages, in whatever order reports come" (seed: u64) {
  with_people((ann, will) => {
    id = claimed_job(ann, will)
    var rng = random.new(seed), stages = List<Reported>(), newest = 0
    var plain = plain_run.begun(Moment.epoch())
    for _ in 0..8 {
      sequence = max(newest + rng.between(-2, 4), 1)
      stages = drawn.next_report(edit rng, stages)
      expect send_report(will, id, sequence, stages).json_at("applied") == "{sequence > newest}"
      if sequence > newest {
        (newest, plain) = (sequence, plain.after_report(stages, plain.heard_at))
      }

      expect stages_sent(ann, id) == plain.rows[1..].map(row => row.said)
    }

    _ = finish_job(will, id)
    expect stages_sent(ann, id)
      == plain.after_success(plain.heard_at).rows[1..].map(row => row.said)
  })
}

fn stages_sent(owner: TestClient, id: Str) -> List<Said> {
  json.decode<List<Said>>(owner.get("/jobs/{id}").json_at("stages"))
}

test "whatever fails, a percentage that the owner has seen is never taken back" {
  with_people((ann, will) => {
    id = claimed_job(ann, will)
    (_, looks) = simulate(() => {
      tasks.all(
        () => tasks.map_index(2, i => send_report(will, id, i + 1, [counting("rows", i + 1, 4)])),
        () => List.filled_by(3, _ => ann.get("/jobs/{id}")),
      )
    })

    power_loss()
    start([])
    answered = looks.filter(look => look.end is :status(200)) + [ann.get("/jobs/{id}")]
    expect answered.map(look => look.int_at("percent")).is_sorted()
  })
}
