// Scenes in which owners say how big their jobs are.
import server/scenarios { power_loss, start, stored_rows }
import ./clients { claim_job, finish_job, log_in, seconds_until, sign_up, start_job, with_server }
import ./desk { Desk, pass, with_desk }
import ./report { Count, Name, Reported }
import ./runs { counting, done, in_turn, one_by_one, running, waiting }

with scenarios

test "a size is shown to the owner, the worker and operators, and outlasts a restart" {
  with_server(() => {
    (ann, olga) = (sign_up("ann"), log_in("olga"))
    created = ann.post("/jobs", `{"kind":"export","size":5000}`)
    id = created.text_at("id")
    expect created.int_at("size") == 5_000 and created.json_at("expected_seconds") == "null"
    expect ann.get("/jobs").int_at("jobs.0.size") == 5_000
    expect ann.stream("/jobs/{id}/events").next(1s).int_at("size") == 5_000
    expect claim_job(olga).int_at("size") == 5_000

    power_loss()
    start([])
    expect ann.get("/jobs/{id}").int_at("size") == 5_000
    _ = finish_job(olga, id)
    expect olga.get("/accuracy/export/runs").int_at("runs.0.size") == 5_000
  })
}

test "a job with no size shows null, and its claim has none" {
  with_server(() => {
    (ann, olga) = (sign_up("ann"), log_in("olga"))
    for body in [`{"kind":"export"}`, `{"kind":"export","size":null}`] {
      expect ann.post("/jobs", body).json_at("size") == "null"
      expect not claim_job(olga).body.contains("size")
    }
  })
}

test "a size that isn't a whole number in range is refused, and saves nothing" {
  with_server(() => {
    ann = sign_up("ann")
    for size in ["0", "-1", "1.5", `"big"`, "1000000000000", `"5000"`, `""`, "true", "[1]"] {
      expect ann.post("/jobs", "\{\"kind\":\"export\",\"size\":{size}}").status() == 400
    }

    expect stored_rows("jobs").is_empty()
  })
}

// Whether a stage of a new job is flagged a second after this limit, and not a second before it.
fn Desk.stalls_at(self, size: Int?, names: [Name], stage: Int, limit: Duration) -> Bool {
  id = @begin(size, in_turn(names, stage))
  flags = [limit - 1s, 2s].map(time => {
    pass(time)
    seen = @look(id)
    expect @olga.get("/jobs?limit=1").json_at("jobs.0.stalled") == seen.json_at("stalled")
    "{seen.json_at("stalled")} {seen.json_at("stages.{stage}.stalled")}"
  })

  flags == ["false false", "true true"]
}

test "after runs of one size, time is taken to be in proportion, with a range that allows for less" {
  names: List<Name> = ["query", "upload"]
  with_desk(desk => {
    desk.learn(1_000, one_by_one(names, [10s, 10s]), times: 6)
    expect desk.expected(40_000) == "800" and desk.expected(500) == "10"
    expect desk.expected(none) == "20" and desk.expected(1) == "0.02"

    id = desk.claimed(40_000)
    at_claim = desk.look(id)
    desk.report(id, 1, in_turn(names, 0))
    for seen in [at_claim, desk.look(id)] {
      expect seen.json_at("expected_seconds") == "null"
      expect seconds_until(seen, "likely") == 800 and seconds_until(seen, "earliest") <= 20
    }

    pass(200s)
    desk.report(id, 2, in_turn(names, 0))
    expect desk.look(id).int_at("percent") == 25
    expect seconds_until(desk.look(desk.claimed(500)), "latest") >= 20

    expect desk.stalls_at(40_000, names, 0, 800s)
    expect desk.stalls_at(500, names, 0, 20s) and desk.stalls_at(none, names, 0, 20s)
  })
}

test "runs of several sizes show which stages grow, despite a freak" {
  names: List<Name> = ["connect", "query"]
  with_desk(desk => {
    for size in [1_000, 2_000, 4_000] {
      desk.learn(size, one_by_one(names, [30s, 1s * (size / 100)]))
    }

    expect desk.expected(9_000) == "120"
    id = desk.begin(9_000, in_turn(names, 0))
    pass(30s)
    desk.report(id, 2, in_turn(names, 1))
    expect desk.look(id).int_at("percent") == 25 and seconds_until(desk.look(id), "likely") == 90
    expect desk.stalls_at(9_000, names, 1, 180s)

    for size in [1_000, 2_000, 4_000, 1_000, 2_000, 4_000] {
      desk.learn(size, one_by_one(names, [30s, 1s * (size / 100)]))
    }

    desk.learn(4_000, one_by_one(names, [300s, 400s]))
    expect desk.expected(9_000) == "120"
  })
}

test "a stage that's scaled by its items isn't scaled again by size" {
  with_desk(desk => {
    for _ in 0..3 {
      id = desk.query_before_render(1_000, 1_000)
      pass(10s)
      _ = finish_job(desk.olga, id)
    }

    for (total, percent, left) in [(3_000, 50, 30), (1_000, 75, 10)] {
      seen = desk.look(desk.query_before_render(3_000, total))
      expect seen.int_at("percent") == percent and seconds_until(seen, "likely") == left
    }
  })
}

fn Desk.query_before_render(self, size: Int, total: Count) -> Text {
  id = @begin(size, [running("query"), Reported { ..waiting("render"), total }])
  pass(1s * (size / 100))
  @report(id, 2, [done("query"), counting("render", 0, total)])
  id
}

test "many tiny runs don't crowd out the large ones, even after a restart" {
  with_desk(desk => {
    desk.learn(50_000, one_by_one(["query"], [500s]), times: 2)
    desk.learn(10, one_by_one(["query"], [1s]), times: 30)
    power_loss()
    start([])

    expect desk.expected(50_000) == "500" and desk.expected(10) == "1"
    expect desk.look(desk.claimed(50_000)).int_at("estimate.runs") == 20
    expect desk.stalls_at(50_000, ["query"], 0, 1_000s) and desk.stalls_at(10, ["query"], 0, 10s)
  })
}

test "a stage goes by the pauses of the nearest band that has any, and the larger on a tie" {
  is_skipped = each(false, true)
  names: List<Name> = ["query", "upload"]
  with_desk(desk => {
    desk.learn(50, one_by_one(names, [1s, 20s]))
    desk.learn(5_000, one_by_one(names, [1s, 30s].first_items(if is_skipped { 1 } else { 2 })))
    expect desk.stalls_at(500, names, 1, if is_skipped { 400s } else { 60s })
  })
}

test "the largest job after the smallest has no estimate, and stalls after two days" {
  with_desk(desk => {
    largest = 999_999_999_999
    desk.learn(1, one_by_one(["query"], [10s]))
    expect desk.expected(largest) == "null"
    expect desk.look(desk.claimed(largest)).json_at("estimate") == "null"
    expect desk.stalls_at(largest, ["query"], 0, 48h)
  })
}

test "a sized job goes by runs with no size until its kind has a sized one" {
  with_desk(desk => {
    desk.learn(none, one_by_one(["query"], [20s]), times: 3)
    expect desk.expected(7_000) == "20"
    desk.learn(7_000, one_by_one(["query"], [70s]))
    expect desk.expected(7_000) == "70" and desk.expected(none) == "20"
    expect desk.look(desk.claimed(7_000)).int_at("estimate.runs") == 1
    expect desk.look(desk.claimed(none)).int_at("estimate.runs") == 4

    all = desk.olga.get("/accuracy/export/runs")
    expect [0, 1, 2, 3].map(i => all.json_at("runs.{i}.size")) == ["7000", "null", "null", "null"]
    for (query, count) in [("", 4), ("?size=1000", 1), ("?size=10", 0)] {
      expect desk.olga.get("/accuracy/export{query}").int_at("runs") == count
      expect desk.olga.get("/accuracy/export/runs{query}").int_at("runs.size") == count
    }
  })
}

test "a queued job's expected time follows the history, to the millisecond, and sends no event" {
  with_desk(desk => {
    first = desk.begin(3, [running("query")])
    id = start_job(desk.olga, size: 2)
    live = desk.olga.stream("/jobs/{id}/events")
    expect live.next(1s).json_at("expected_seconds") == "null"
    pass(1s)
    _ = finish_job(desk.olga, first)

    expect live.read_for(5s).is_empty()
    expect desk.look(id).json_at("expected_seconds") == "0.667"
    expect desk.olga.stream("/jobs/{id}/events").next(1s).json_at("expected_seconds") == "0.667"
    expect desk.olga.post("/jobs", `{"kind":"export","size":6}`).json_at("expected_seconds") == "2"
  })
}
