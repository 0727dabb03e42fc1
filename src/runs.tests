// Short ways for tests to write reports, and the runs that they add up to.
import ./estimate
import ./history { Compared }
import ./lessons { Lesson }
import ./progress
import ./report { Count, Name, Reported }
import ./sizes { JobSize }
import ./stage { Stage }

pub fn waiting(take name: Name) -> Reported { Reported { name, state: :waiting } }

pub fn done(take name: Name) -> Reported { Reported { name, state: :done } }

pub fn running(take name: Name, take stages: List<Reported> = []) -> Reported {
  Reported { name, state: :running, stages }
}

pub fn counting(take name: Name, so_far: Count, total: Count?) -> Reported {
  Reported { name, state: :running, done: so_far, total }
}

// Stages that run one after another, of which this many have finished.
pub fn in_turn(names: [Name], finished: Int) -> List<Reported> {
  List.filled_by(names.size, i => {
    if i < finished {
      done(names[i])
    } else if i == finished {
      running(names[i])
    } else {
      waiting(names[i])
    }
  })
}

pub fn at(seconds: Int) -> Moment { Moment.epoch() + Duration.from_seconds(seconds) }

// Returns the tree after these reports, on a job that was claimed at second 0. It calls `look` with
// the tree after the last report at each time.
fn feed(reports: [(Duration, List<Reported>)], look: fn(Duration, Stage)) -> Stage {
  var tree = stage.root(at(0)), since = 0s
  for i, (time, stages) in reports {
    tree = tree.after_report(stages, at(0) + since, at(0) + time)
    since = time
    if reports.get(i + 1)?.0 != time { look(time, tree) }
  }

  tree
}

// Returns the tree after these reports, each of which has the second at which it came.
pub fn run_of(reports: List<(Int, List<Reported>)>) -> Stage {
  feed(reports.map(((second, stages)) => (1s * second, stages)), (_, _) => {})
}

// The same for a run that succeeded at its last report.
pub fn success_of(reports: List<(Int, List<Reported>)>, size: JobSize? = none) -> Lesson {
  end = at(reports.last()?.0 else 0)
  Lesson(run_of(reports).after_success(end, end), size)
}

// A worker's reports, and when it succeeds. Times are from the claim.
pub data Script { reports: List<(Duration, List<Reported>)>, end: Duration = 10s }

// Stages that run in turn, and take these times. Any that's left over stays waiting.
pub fn one_by_one(names: [Name], times: [Duration]) -> Script {
  Script {
    reports: List.filled_by(times.size, i => (times[..i].sum(), in_turn(names, i))),
    end: times.sum(),
  }
}

// Runs a job with no server, and returns what later jobs learn from it. At each time that has a
// report, it calls `look` with the job beside its earlier runs.
pub fn Script.replay(
  self,
  size: JobSize?,
  earlier: [Lesson],
  look: fn(Duration, Compared),
) -> Lesson {
  for (_, stages) in @reports { report.validate(stages) }
  tree = feed(@reports, (time, so_far) => look(time, history.compare(so_far, size, earlier)))
  Lesson(tree.after_success(at(0) + (@reports.last()?.0 else 0s), at(0) + @end), size)
}

// The percentage that a job shows, if it showed `shown` before.
pub fn percent_of(job: Compared, shown: Int = 0) -> Int {
  progress.steady_percent(shown, progress.fraction_done(job))
}

// How long after its claim a job is likely to finish, as of this time.
pub fn likely_finish(job: Compared, time: Duration) -> Duration? {
  (try estimate.of_job(job, at(0) + time)).likely - at(0)
}

// Whether there's a likely finish, and it's true to a millisecond.
pub fn is_true_finish(likely: Duration?, end: Duration) -> Bool {
  likely is some(finish) and end - 1ms < finish < end + 1ms
}
