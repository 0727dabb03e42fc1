import server/scenarios { wait }
import ./clients {
  claim_job, claimed_job, finish_job, send_report, sign_up, start_job, with_people, with_server,
}
import ./runs { counting, done, running }

with scenarios

test "an owner is sent each change, and a stall, until the job ends" {
  with_people((ann, will) => {
    id = start_job(ann)
    live = ann.stream("/jobs/{id}/events")
    expect live.next(1s).text_at("status") == "queued"
    _ = claim_job(will)
    expect live.next(1s).text_at("status") == "running"

    _ = send_report(will, id, 2, [running("query")])
    expect live.next(1s).json_at("stages.0.path") == `["query"]`
    _ = send_report(will, id, 1, [counting("query", 1, 2)])
    expect live.read_for(299s).is_empty()
    expect live.next(4s).json_at("stages.0.stalled") == "true"

    _ = send_report(will, id, 3, [counting("query", 1, 2)])
    moving = live.next(1s)
    expect moving.int_at("percent") == 50 and moving.json_at("stalled") == "false"
    _ = finish_job(will, id)
    expect live.next(1s).int_at("percent") == 100
    _ = live.wait_for_close(1s)
  })
}

test "an owner is told when new history ends one stall and starts another" {
  with_people((ann, will) => {
    (first, second) = (start_job(ann), start_job(ann))
    for id in [first, second] {
      _ = claim_job(will)
      _ = send_report(will, id, 1, [running("query"), running("index")])
    }

    _ = send_report(will, first, 2, [running("query"), done("index")])
    wait(4m)
    _ = send_report(will, second, 2, [running("query"), counting("index", 1, 2)])
    wait(2m)
    live = ann.stream("/jobs/{second}/events")
    before = live.next(1s)
    expect [0, 1].map(i => before.json_at("stages.{i}.stalled")) == ["true", "false"]
    _ = finish_job(will, first)
    after = live.next(3s)
    expect [0, 1].map(i => after.json_at("stages.{i}.stalled")) == ["false", "true"]
  })
}

test "a stream that has been quiet still hears of a change at once" {
  with_server(() => {
    (ann, bo) = (sign_up("ann"), sign_up("bo"))
    id = start_job(ann)
    live = ann.stream("/jobs/{id}/events")
    _ = live.next(1s)
    for _ in 0..20 {
      _ = start_job(bo)
      wait(50ms)
    }

    _ = ann.post("/jobs/{id}/cancel", "")
    expect live.next(200ms).text_at("status") == "canceled"
    _ = live.wait_for_close(1s)
  })
}

test "a job that has ended is sent once, and only to its owner" {
  with_server(() => {
    ann = sign_up("ann")
    id = start_job(ann)
    _ = ann.post("/jobs/{id}/cancel", "")
    expect sign_up("bo").get("/jobs/{id}/events").status() == 404

    whole = ann.get("/jobs/{id}/events")
    expect whole.body.count("data:") == 1 and whole.body.contains("id: end")
    expect ann.with_header("last-event-id", "end").get("/jobs/{id}/events").status() == 410
  })
}

test "an owner may have 100 streams open, and one that's closed frees its place" {
  with_server(() => {
    ann = sign_up("ann")
    path = "/jobs/{start_job(ann)}/events"
    streams = List.filled_by(100, _ => ann.stream(path))
    expect streams.all(live => live.response.status() == 200)
    expect ann.get(path).status() == 429

    streams[0].close()
    wait(5s)
    expect ann.stream(path).response.status() == 200
  })
}

test "a job whose worker is silent sends one event as it's overdue, and one as it stalls" {
  with_people((ann, will) => {
    first = claimed_job(ann, will)
    wait(2s)
    _ = finish_job(will, first)

    id = claimed_job(ann, will)
    claimed_at = Clock.now()
    live = ann.stream("/jobs/{id}/events")
    expect live.next(1s).json_at("estimate") != "null"

    for (due, stalled) in [(5s, "false"), (10s, "true")] {
      event = live.next(7s)
      expect due <= Clock.now() - claimed_at <= due + 2s
      expect ["estimate", "overdue", "stalled"].map(field => event.json_at(field))
        == ["null", "true", stalled]
    }

    expect live.read_for(claimed_at + 15s - Clock.now()).is_empty()
  })
}
