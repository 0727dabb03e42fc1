// Scenes that check the server's numbers to the millisecond. Its clock moves only when the scene
// says, or the time that calls take would be learned and scaled.
import server/scenarios { Reply, TestClient }
import ./clients { begin_run, claimed_job, finish_job, log_in, send_report, start_job, with_server }
import ./report { Reported }
import ./runs { Script }

// Olga owns these jobs and does them too.
pub data Desk { olga: TestClient }

pub fn with_desk(scene: fn(Desk)) {
  with_server(() => {
    olga = log_in("olga")
    scenarios.main_host().set_clock_speed(0)
    scene(Desk { olga })
  })
}

pub fn pass(time: Duration) { scenarios.move_clock(time) }

pub fn Desk.look(self, id: Str) -> Reply { @olga.get("/jobs/{id}") }

pub fn Desk.claimed(self, size: Int?) -> Text { claimed_job(@olga, @olga, size: size) }

pub fn Desk.begin(self, size: Int?, stages: List<Reported>) -> Text {
  begin_run(@olga, @olga, stages, size)
}

pub fn Desk.report(self, id: Str, sequence: Int, stages: List<Reported>) {
  expect send_report(@olga, id, sequence, stages).json_at("applied") == "true"
}

// Runs a job to success, and calls `after_report` with its id after each report.
pub fn Desk.run(self, size: Int?, script: Script, after_report: fn(Str)) {
  id = @claimed(size)
  var now = 0s
  for i, (time, stages) in script.reports {
    pass(time - now)
    now = time
    @report(id, i + 1, stages)
    after_report(id)
  }

  pass(script.end - now)
  expect finish_job(@olga, id).status() == 204
}

pub fn Desk.learn(self, size: Int?, script: Script, times: Int = 1) {
  for _ in 0..times {
    @run(size, script, _ => {})
  }
}

// Queues a job, and returns what it's expected to take. Once it's canceled, that's null.
pub fn Desk.expected(self, size: Int?) -> Text {
  id = start_job(@olga, size: size)
  seconds = @look(id).json_at("expected_seconds")
  expect @olga.get("/jobs?limit=1").json_at("jobs.0.expected_seconds") == seconds
  expect @olga.post("/jobs/{id}/cancel", "").json_at("expected_seconds") == "null"
  seconds
}
