// Short ways for tests to write reports, and the runs that they add up to.
import ./lessons { Lesson }
import ./report { Count, Name, Reported }
import ./sizes { JobSize }
import ./stage { Stage }

pub fn waiting(take name: Name) -> Reported { Reported { name, state: :waiting } }

pub fn done(take name: Name) -> Reported { Reported { name, state: :done } }

pub fn running(take name: Name, take stages: List<Reported> = []) -> Reported {
  Reported { name, state: :running, stages }
}

pub fn counting(take name: Name, so_far: Count, total: Count?) -> Reported {
  Reported { name, state: :running, done: so_far, total }
}

// Stages that run one after another, of which this many have finished.
pub fn in_turn(names: [Name], finished: Int) -> List<Reported> {
  List.filled_by(names.size, i => {
    if i < finished {
      done(names[i])
    } else if i == finished {
      running(names[i])
    } else {
      waiting(names[i])
    }
  })
}

pub fn at(seconds: Int) -> Moment { Moment.epoch() + Duration.from_seconds(seconds) }

// Returns the tree after these reports, each of which has the second at which it came.
pub fn run_of(reports: List<(Int, List<Reported>)>) -> Stage {
  var tree = stage.root(at(0)), since = at(0)
  for (second, stages) in reports {
    tree = tree.after_report(stages, since, at(second))
    since = at(second)
  }

  tree
}

// The same for a run that succeeded at its last report.
pub fn success_of(reports: List<(Int, List<Reported>)>, size: JobSize? = none) -> Lesson {
  end = at(reports.last()?.0 else 0)
  Lesson(run_of(reports).after_success(end, end), size)
}

// A worker's reports, and when it succeeds. Times are from the claim.
pub data Script { reports: List<(Duration, List<Reported>)>, end: Duration = 10s }

// Stages that run in turn, and take these times. Any that's left over stays waiting.
pub fn one_by_one(names: [Name], times: [Duration]) -> Script {
  Script {
    reports: List.filled_by(times.size, i => (times[..i].sum(), in_turn(names, i))),
    end: times.sum(),
  }
}
