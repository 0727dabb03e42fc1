// Scenes in which owners say how big their jobs are.
import server/scenarios { Reply, TestClient, power_loss, start, stored_rows }
import ./clients {
  claim_job, finish_job, log_in, release_job, seconds_until, send_report, sign_up, start_job,
  with_server,
}
import ./report { Count, Name, Reported }
import ./runs { counting, done, in_turn, running, waiting }

with scenarios

test "a size is shown to the owner, the worker and operators, and outlasts a restart" {
  with_server(() => {
    (ann, olga) = (sign_up("ann"), log_in("olga"))
    created = ann.post("/jobs", `{"kind":"export","size":5000}`)
    id = created.text_at("id")
    expect created.int_at("size") == 5_000 and created.json_at("expected_seconds") == "null"
    expect ann.get("/jobs").int_at("jobs.0.size") == 5_000
    expect ann.stream("/jobs/{id}/events").next(1s).int_at("size") == 5_000
    expect claim_job(olga).int_at("size") == 5_000

    power_loss()
    start([])
    expect ann.get("/jobs/{id}").int_at("size") == 5_000
    _ = finish_job(olga, id)
    expect olga.get("/accuracy/export/runs").int_at("runs.0.size") == 5_000
  })
}

test "a job with no size shows null, and its claim has none" {
  with_server(() => {
    (ann, olga) = (sign_up("ann"), log_in("olga"))
    for body in [`{"kind":"export"}`, `{"kind":"export","size":null}`] {
      expect ann.post("/jobs", body).json_at("size") == "null"
      expect not claim_job(olga).body.contains("size")
    }
  })
}

test "a size that isn't a whole number in range is refused, and saves nothing" {
  with_server(() => {
    ann = sign_up("ann")
    for size in ["0", "-1", "1.5", `"big"`, "1000000000000", `"5000"`, `""`, "true", "[1]"] {
      expect ann.post("/jobs", "\{\"kind\":\"export\",\"size\":{size}}").status() == 400
    }

    expect stored_rows("jobs").is_empty()
  })
}

// Olga owns these jobs and does them too.
type Desk { olga: TestClient, names: List<Name> }

// The server's clock moves only by `pass`, or the time that calls take would be learned and scaled.
fn with_stages(names: List<Name>, scene: fn(Desk)) {
  with_server(() => {
    olga = log_in("olga")
    scenarios.main_host().set_clock_speed(0)
    scene(Desk { olga, names })
  })
}

// Queues a job, and returns what it's expected to take. Once it's canceled, that's null.
fn Desk.expected(self, size: Int?) -> Text {
  id = start_job(@olga, size: size)
  seconds = @look(id).json_at("expected_seconds")
  expect @olga.get("/jobs?limit=1").json_at("jobs.0.expected_seconds") == seconds
  expect @olga.post("/jobs/{id}/cancel", "").json_at("expected_seconds") == "null"
  seconds
}

fn Desk.look(self, id: Str) -> Reply { @olga.get("/jobs/{id}") }

fn Desk.claimed(self, size: Int?) -> Text {
  id = start_job(@olga, size: size)
  expect claim_job(@olga).text_at("id") == id
  id
}

fn Desk.report(self, id: Str, sequence: Int, stages: List<Reported>) {
  expect send_report(@olga, id, sequence, stages).json_at("applied") == "true"
}

fn Desk.begin(self, size: Int?) -> Text {
  id = @claimed(size)
  @report(id, 1, in_turn(@names, 0))
  id
}

fn pass(seconds: Int) { scenarios.move_clock(1s * seconds) }

// Runs a job whose stages take these times. Any that's left over stays waiting.
fn Desk.succeed(self, size: Int?, seconds: [Int]) {
  id = @begin(size)
  for i, time in seconds {
    if i > 0 { @report(id, i + 1, in_turn(@names, i)) }
    pass(time)
  }

  expect finish_job(@olga, id).status() == 204
}

// Whether a stage of a new job is flagged a second after this limit, and not a second before it.
fn Desk.stalls_at(self, size: Int?, stage: Int, limit: Int) -> Bool {
  id = @claimed(size)
  @report(id, 1, in_turn(@names, stage))
  flags = [limit - 1, 2].map(seconds => {
    pass(seconds)
    seen = @look(id)
    expect @olga.get("/jobs?limit=1").json_at("jobs.0.stalled") == seen.json_at("stalled")
    "{seen.json_at("stalled")} {seen.json_at("stages.{stage}.stalled")}"
  })

  flags == ["false false", "true true"]
}

test "after runs of one size, time is taken to be in proportion, with a range that allows for less" {
  with_stages(["query", "upload"], desk => {
    for _ in 0..6 { desk.succeed(1_000, [10, 10]) }
    expect desk.expected(40_000) == "800" and desk.expected(500) == "10"
    expect desk.expected(none) == "20" and desk.expected(1) == "0.02"

    id = desk.claimed(40_000)
    at_claim = desk.look(id)
    desk.report(id, 1, in_turn(desk.names, 0))
    for seen in [at_claim, desk.look(id)] {
      expect seen.json_at("expected_seconds") == "null"
      expect seconds_until(seen, "likely") == 800 and seconds_until(seen, "earliest") <= 20
    }

    pass(200)
    desk.report(id, 2, in_turn(desk.names, 0))
    expect desk.look(id).int_at("percent") == 25
    expect seconds_until(desk.look(desk.claimed(500)), "latest") >= 20

    expect desk.stalls_at(40_000, 0, 800)
    expect desk.stalls_at(500, 0, 20) and desk.stalls_at(none, 0, 20)
  })
}

test "runs of several sizes show which stages grow, despite a freak" {
  with_stages(["connect", "query"], desk => {
    for size in [1_000, 2_000, 4_000] { desk.succeed(size, [30, size / 100]) }
    expect desk.expected(9_000) == "120"
    id = desk.begin(9_000)
    pass(30)
    desk.report(id, 2, in_turn(desk.names, 1))
    expect desk.look(id).int_at("percent") == 25 and seconds_until(desk.look(id), "likely") == 90
    expect desk.stalls_at(9_000, 1, 180)

    for size in [1_000, 2_000, 4_000, 1_000, 2_000, 4_000] { desk.succeed(size, [30, size / 100]) }
    desk.succeed(4_000, [300, 400])
    expect desk.expected(9_000) == "120"
  })
}

test "a stage that's scaled by its items isn't scaled again by size" {
  with_stages([], desk => {
    for _ in 0..3 {
      id = desk.query_before_render(1_000, 1_000)
      pass(10)
      _ = finish_job(desk.olga, id)
    }

    for (total, percent, left) in [(3_000, 50, 30), (1_000, 75, 10)] {
      seen = desk.look(desk.query_before_render(3_000, total))
      expect seen.int_at("percent") == percent and seconds_until(seen, "likely") == left
    }
  })
}

fn Desk.query_before_render(self, size: Int, total: Count) -> Text {
  id = @claimed(size)
  @report(id, 1, [running("query"), Reported { ..waiting("render"), total }])
  pass(size / 100)
  @report(id, 2, [done("query"), counting("render", 0, total)])
  id
}

test "many tiny runs don't crowd out the large ones, even after a restart" {
  with_stages(["query"], desk => {
    for _ in 0..2 { desk.succeed(50_000, [500]) }
    for _ in 0..30 { desk.succeed(10, [1]) }
    power_loss()
    start([])

    expect desk.expected(50_000) == "500" and desk.expected(10) == "1"
    expect desk.look(desk.claimed(50_000)).int_at("estimate.runs") == 20
    expect desk.stalls_at(50_000, 0, 1_000) and desk.stalls_at(10, 0, 10)
  })
}

test "a stage goes by the pauses of the nearest band that has any, and the larger on a tie" {
  is_skipped = each(false, true)
  with_stages(["query", "upload"], desk => {
    desk.succeed(50, [1, 20])
    desk.succeed(5_000, [1, 30].first_items(if is_skipped { 1 } else { 2 }))
    expect desk.stalls_at(500, 1, if is_skipped { 400 } else { 60 })
  })
}

test "the largest job after the smallest has no estimate, and stalls after two days" {
  with_stages(["query"], desk => {
    largest = 999_999_999_999
    desk.succeed(1, [10])
    expect desk.expected(largest) == "null"
    expect desk.look(desk.claimed(largest)).json_at("estimate") == "null"
    expect desk.stalls_at(largest, 0, 2 * 86_400)
  })
}

test "a sized job goes by runs with no size until its kind has a sized one" {
  with_stages(["query"], desk => {
    for _ in 0..3 { desk.succeed(none, [20]) }
    expect desk.expected(7_000) == "20"
    desk.succeed(7_000, [70])
    expect desk.expected(7_000) == "70" and desk.expected(none) == "20"
    expect desk.look(desk.claimed(7_000)).int_at("estimate.runs") == 1
    expect desk.look(desk.claimed(none)).int_at("estimate.runs") == 4

    all = desk.olga.get("/accuracy/export/runs")
    expect [0, 1, 2, 3].map(i => all.json_at("runs.{i}.size")) == ["7000", "null", "null", "null"]
    for (query, count) in [("", 4), ("?size=1000", 1), ("?size=10", 0)] {
      expect desk.olga.get("/accuracy/export{query}").int_at("runs") == count
      expect desk.olga.get("/accuracy/export/runs{query}").int_at("runs.size") == count
    }
  })
}

test "a queued job's expected time follows the history, to the millisecond, and sends no event" {
  with_stages(["query"], desk => {
    first = desk.begin(3)
    id = start_job(desk.olga, size: 2)
    live = desk.olga.stream("/jobs/{id}/events")
    expect live.next(1s).json_at("expected_seconds") == "null"
    pass(1)
    _ = finish_job(desk.olga, first)

    expect live.read_for(5s).is_empty()
    expect desk.look(id).json_at("expected_seconds") == "0.667"
    expect desk.olga.stream("/jobs/{id}/events").next(1s).json_at("expected_seconds") == "0.667"
    expect desk.olga.post("/jobs", `{"kind":"export","size":6}`).json_at("expected_seconds") == "2"
  })
}

test "a released job looks like any queued one, and its run is reviewed but not learned from" {
  with_stages(["query"], desk => {
    wanda = clients.appoint("wanda", "worker")
    for _ in 0..6 { desk.succeed(1_000, [20]) }
    id = desk.begin(1_000)
    pass(41)
    expect ["stalled", "overdue"].map(flag => desk.look(id).json_at(flag)) == ["true", "true"]
    expect release_job(desk.olga, id).status() == 204

    fields = ["status", "estimate", "stalled", "overdue", "expected_seconds"]
    for seconds in [0, 3_600] {
      pass(seconds)
      (seen, listed) = (desk.look(id), desk.olga.get("/jobs"))
      expect seen.json_at("stages") == "[]"
      expect fields.map(field => seen.json_at(field))
        == [`"queued"`, "null", "false", "false", "20"]
      expect fields.all(field => listed.json_at("jobs.0.{field}") == seen.json_at(field))
    }

    attempt = claim_job(wanda).int_at("attempt")
    pass(100)
    expect finish_job(wanda, id, attempt: attempt).status() == 204
    expect desk.expected(1_000) == "20"
    expect desk.look(desk.claimed(1_000)).int_at("estimate.runs") == 6
    expect desk.olga.get("/accuracy/export").int_at("runs") == 7
  })
}
