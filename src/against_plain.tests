// Takes jobs through drawn runs, and compares what their owner sees with the plain versions.
import random
import server/saved_state
import ./drawn
import ./held { claimed, will }
import ./job { Job }
import ./plain_numbers
import ./plain_run { PlainRun }
import ./report { Reported }
import ./state { State }
import ./views { StageView, of_job, stages_shown }

type Runs = Int where 1 <= it <= 21

// Calls `check` after each claim and report, with the saved history, the job and their plain
// versions.
fn each_step(seed: u64, runs: Runs, check: fn(State, Job, PlainRun, [PlainRun])) {
  has_sizes = each(false, true)
  var rng = random.new(seed), now = Moment.epoch() + 24h
  var saved = state.empty(), succeeded = List<PlainRun>()
  var tx = saved_state.fake_tx("will", now)
  for _ in 0..runs {
    size = if has_sizes { drawn.size(edit rng) } else { none }
    var job = Job("export", now, size)
    var plain = plain_run.begun(now, size)
    var stages = List<Reported>()
    (earlier, plain_earlier) = (saved.earlier_runs(job), plain.history(succeeded))
    job = claimed(job, earlier)
    check(saved, job, plain, plain_earlier)

    for sequence in 1..=rng.below(7) {
      now += drawn.gap(edit rng)
      stages = drawn.next_report(edit rng, stages)
      report.validate(stages)
      expect job.report(will, sequence, stages, earlier, now)
      plain = plain.after_report(stages, now)
      check(saved, job, plain, plain_earlier)
    }

    now += drawn.gap(edit rng)
    expect job.finish(will, :succeeded, none, now)
    plain = plain.after_success(now)
    expect stages_shown(saved, job, now + 24h) == plain_stages(plain, plain_earlier, now + 24h)[1..]
    saved.learn_from(edit tx, "0", job)
    succeeded.push(plain)
  }
}

// The first of these is the whole job.
fn plain_stages(run: PlainRun, earlier: [PlainRun], now: Moment) -> List<StageView> {
  run.rows.map(row => StageView {
    path: row.said.path,
    state: row.said.state,
    done: row.said.done,
    total: row.said.total,
    stalled: run.deadline(row, earlier) is some(deadline) and now > deadline,
  })
}

test "the stages and their stalls agree with a plain version" (seed: u64, runs: Runs) {
  each_step(seed, runs, (saved, job, plain, earlier) => {
    deadlines = plain.rows.filter_map(row => plain.deadline(row, earlier))
    expect not deadlines.is_empty()  // So a job that goes quiet is always flagged in the end.
    for deadline in deadlines {
      for now in [deadline, deadline + 1us] {
        wanted = plain_stages(plain, earlier, now)
        expect stages_shown(saved, job, now) == wanted[1..]
        expect of_job(saved, "0", job, now).stalled == wanted.any(stage => stage.stalled)
      }
    }
  })
}

test "the weights and the percentage agree with a plain version" (seed: u64, runs: Runs) {
  var highest = 0
  each_step(seed, runs, (saved, job, plain, earlier) => {
    if job.sequence() == 0 {
      highest = 0
    } else {
      fraction = plain_numbers.job_fraction_done(plain, earlier)
      reached = List.filled_by(99, i => F64(i + 1)).count(it => it <= fraction * 100.0 + 1e-9)
      highest = max(highest, reached)
    }

    expect of_job(saved, "0", job, plain.heard_at).percent == highest
  })
}

// The two versions round in different places, and a Moment is in whole microseconds.
fn is_close(time: Duration, seconds: F64) -> Bool {
  (time.float_seconds() - seconds).abs() <= 2e-6 + seconds * 1e-12
}

test "the estimate agrees with a plain version" (seed: u64, runs: Runs) {
  each_step(seed, runs, (saved, job, plain, earlier) => {
    (now, century) = (plain.heard_at, 100.0 * 365.25 * 86_400.0)
    shown = of_job(saved, "0", job, now).estimate
    if plain_numbers.job_time_left(plain, earlier) is some(left) and left[2] <= century {
      estimate = shown else panic("the plain version has an estimate")
      expect is_close(estimate.earliest - now, left[0]) and is_close(estimate.likely - now, left[1])
      expect is_close(estimate.latest - now, max(left[2], 5.0))
      expect estimate.runs == earlier.size
    } else {
      expect shown is none
    }
  })
}
