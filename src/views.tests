import random
import server/saved_state
import ./drawn
import ./held { will, with_report }
import ./runs { running }
import ./state

pub fn stages_shown(saved: State, job: Job, now: Moment) -> List<StageView> {
  some(some(stages)) =
    of_job(saved, "0", job, now).stages else panic("a job's own view has its stages")
  stages
}

// Returns a job of this size whose only stage is running, as of the epoch.
fn querying(size: JobSize?) -> Job {
  with_report(Job("export", Moment.epoch(), size), 1, [running("query")])
}

fn learn(edit saved: State, edit tx: saved_state.Tx, size: JobSize?, pause: Duration) {
  var job = querying(size)
  expect job.finish(will, :succeeded, none, Moment.epoch() + pause)
  saved.learn_from(edit tx, "0", job)
}

test "no number of jobs outside my band moves a limit that it has set" (seed: u64) {
  var rng = random.new(seed)
  var saved = state.empty()
  var tx = saved_state.fake_tx("will", Moment.epoch())
  learn(edit saved, edit tx, 1_000, 30s)
  (mine, deadline) = (querying(2_000), Moment.epoch() + 120s)
  for _ in 0..150 {
    size = drawn.size(edit rng)
    if size is some(1_000..=9_999) { continue }
    learn(edit saved, edit tx, size, drawn.gap(edit rng))
    expect not stages_shown(saved, mine, deadline)[0].stalled
    expect stages_shown(saved, mine, deadline + 1us)[0].stalled
  }
}
