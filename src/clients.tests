// The people who call the server in scenes. Ann and Bo own jobs, Will and Wanda are workers, and
// Olga is the first operator.
import json
import time
import server/scenarios { Reply, TestClient, anonymous, as_user, wait }
import ./main
import ./report { Reported }
import ./runs { counting }

pub fn with_server(scene: fn()) {
  scenarios.run(
    main.main,
    settings: ["OPERATOR_NAME=olga", "OPERATOR_PASSWORD=olga password"],
    scene,
  )
}

// A scene with Ann and Will.
pub fn with_people(scene: fn(TestClient, TestClient)) {
  with_server(() => scene(sign_up("ann"), appoint("will", "worker")))
}

// What the server has written, leaving out the zeros that it keeps in reserve.
pub fn bytes_on_disk() -> Int {
  scenarios.main_host().edit_disk(disk => {
    disk.files.values().sum(file => file.count(byte => byte != 0))
  })
}

pub fn sign_up(name: Str) -> TestClient {
  as_user(name).with_login(anonymous().post("/join", "name={name}&password={name}+password", :form))
}

pub fn log_in(name: Str) -> TestClient {
  as_user(name)
    .with_login(anonymous().post("/login", "name={name}&password={name}+password", :form))
}

// Signs someone up, and has Olga give them a role.
pub fn appoint(name: Str, role: Str) -> TestClient {
  member = sign_up(name)
  expect log_in("olga").put("/members/{name}/role", "\{\"role\":\"{role}\"}").status() == 204
  member
}

data NewJob is json.Json { kind: Text, size: Int? }

// Returns the new job's id.
pub fn start_job(owner: TestClient, kind: Str = "export", size: Int? = none) -> Text {
  owner.post("/jobs", json.encode(NewJob { kind, size })).text_at("id")
}

data Wanted is json.Json { kinds: List<Text>, lease_seconds: Int? }

// With no lease, it leaves that to the server.
pub fn claim_job(worker: TestClient, kind: Str = "export", lease: Duration? = none) -> Reply {
  worker.post("/work/claim", json.encode(Wanted { kinds: [kind], lease_seconds: lease?.seconds() }))
}

// Returns the id of a new job that the worker has claimed.
pub fn claimed_job(
  owner: TestClient,
  worker: TestClient,
  kind: Str = "export",
  size: Int? = none,
) -> Text {
  id = start_job(owner, kind, size)
  expect claim_job(worker, kind).text_at("id") == id
  id
}

// The same for a job that it has also sent one report on.
pub fn begin_run(
  owner: TestClient,
  worker: TestClient,
  take stages: List<Reported>,
  size: Int? = none,
) -> Text {
  id = claimed_job(owner, worker, size: size)
  expect send_report(worker, id, 1, stages).json_at("applied") == "true"
  id
}

pub fn finish_job(
  worker: TestClient,
  id: Str,
  outcome: Str = "succeeded",
  attempt: Int = 1,
) -> Reply {
  worker.post(
    "/work/{id}/finish",
    json.object().put("attempt", attempt).put("outcome", outcome).finish(),
  )
}

pub fn release_job(worker: TestClient, id: Str, attempt: Int = 1) -> Reply {
  worker.post("/work/{id}/release", json.object().put("attempt", attempt).finish())
}

data Report is json.Json { attempt: Int, sequence: Int, stages: List<Reported> }

pub fn send_report(
  worker: TestClient,
  id: Str,
  sequence: Int,
  take stages: List<Reported>,
  attempt: Int = 1,
) -> Reply {
  body = json.encode_deep(Report { attempt, sequence, stages }) catch _ { panic("it's too deep") }
  worker.post("/work/{id}/reports", body)
}

// How many seconds from now one of the job's estimated times is.
pub fn seconds_until(seen: Reply, field: Str) -> Int {
  moment = time.parse(seen.text_at("estimate.{field}")) else panic("it isn't a time")
  (moment.ms() - scenarios.checkpoint().at + 500) / 1_000
}

// Runs a job of 100 rows that does ten of them in each `step`.
pub fn run_to_success(owner: TestClient, worker: TestClient, step: Duration) {
  id = claimed_job(owner, worker)
  for i in 0..10 {
    _ = send_report(worker, id, i + 1, [counting("rows", i * 10, 100)])
    wait(step)
  }

  _ = finish_job(worker, id)
}
