// What an owner is told about a job.
import json { Json }
import server/http
import ./estimate { Estimate }
import ./history { Compared }
import ./job { Job, Status }
import ./lessons { Past }
import ./report { Phase }
import ./sizes { JobSize }
import ./stage { Stage }
import ./stall
import ./state { State }

pub type PageSize = Int where 1 <= it <= 200
pub data WantedPage is http.Query { from: Text = "", limit: PageSize = 50 }

pub data JobView {
  id: Text,
  kind: Text,
  size: JobSize?,
  status: Status,
  percent: Int,
  expected_seconds: F64? = none,  // how long a queued job would likely run
  estimate: Estimate?,
  overdue: Bool,  // Its last estimate has passed, with no report since.
  stalled: Bool,
  created_at: Moment,
  ended_at: Moment?,
  attempts: Int,
  message: Text?,
  stages: List<StageView>?? = none,  // left out of lists
}

pub JobView is Json { writes_null = true }

pub data StageView { path: List<Text>, state: Phase, done: Int, total: Int?, stalled: Bool }
pub StageView is Json { writes_null = true }

spec data Line { path: List<Text>, state: Phase, done: Int, total: Int?, stalled: Bool }

// What an owner should be told of the stages under `parent`: each one as it's saved, followed by
// its substages, and flagged just if it has stalled while the job is running.
spec fn lines_under(
  parent: Stage,
  size: JobSize?,
  earlier: [Past],
  path: [Text],
  status: Status,
  now: Moment,
) -> [Line] {
  parent.stages.flat_map(stage => {
    same = history.namesakes(earlier, stage.name)
    line = Line {
      path: path + [stage.name],
      state: stage.tally.state,
      done: stage.tally.done,
      total: stage.tally.total,
      stalled: status is :running and stall.has_stalled(stage, size, same, now),
    }

    [line] + lines_under(stage, size, same, line.path, status, now)
  })
}

spec fn as_lines(views: [StageView]) -> [Line] {
  views.map(it => {
    Line { path: it.path, state: it.state, done: it.done, total: it.total, stalled: it.stalled }
  })
}

// The job's own flag is up if any stage has stalled, or the job has between its stages.
spec fn is_flagged(job: Job, earlier_runs: [Past], now: Moment) -> Bool {
  job.status is :running
    and job.run is some(run)
    and stall.any_has_stalled(run.tree, job.size, earlier_runs, now)
}

// Stalls are judged by the history that `state` has, however old the job's last report is.
pub fn of_job(state: State, id: Str, job: Job, now: Moment) -> JobView {
  claim result.percent == job.percent and result.status == job.status
  claim result.stalled == is_flagged(job, history.roots(state.earlier_runs(job)), now)
  claim result.stages is some(some(shown))
    and as_lines(shown)
      == if job.run is some(run) {
        lines_under(run.tree, job.size, history.roots(state.earlier_runs(job)), [], job.status, now)
      } else {
        []
      }

  run = job.run else return JobView { ..summary(state, id, job, now), stages: some(some([])) }
  earlier_runs = state.earlier_runs(job)
  compared = history.compare(run.tree, job.size, earlier_runs)
  stages = stages_under(run.tree, compared, [], job.status, now)
  JobView { ..flagged(id, job, run.tree, compared, now), stages: some(some(stages)) }
}

// Lists each stage, followed by its substages.
fn stages_under(
  parent: Stage,
  compared: Compared,
  parent_path: List<Text>,
  status: Status,
  now: Moment,
) -> List<StageView> {
  proved require compared.is_for(parent, compared.size, compared.earlier)
  claim as_lines(result)
    == lines_under(parent, compared.size, compared.earlier, parent_path, status, now)

  var views = List<StageView>()
  for i, stage in parent.stages {
    var path = copy parent_path
    path.push(stage.name)
    views.push(StageView {
      path,
      state: stage.tally.state,
      done: stage.tally.done,
      total: stage.tally.total,
      stalled: status is :running and stall.is_stalled(stage, compared.stages[i], now),
    })

    views.append(stages_under(stage, compared.stages[i], path, status, now))
  }

  views
}

// The same without its stages, for a list.
pub fn summary(state: State, id: Str, job: Job, now: Moment) -> JobView {
  claim result.percent == job.percent and result.status == job.status
  claim result.stalled == is_flagged(job, history.roots(state.earlier_runs(job)), now)

  if job.status is :queued {
    first = job.estimate_at_claim(state.earlier_runs(job), now)
    expected_seconds = first.map(it => (it.likely - now).float_seconds().round_to(3))
    return JobView { ..unflagged(id, job, now), expected_seconds }
  }

  // A job that has ended is never flagged, so its history isn't looked up.
  if job.has_ended() { return unflagged(id, job, now) }
  tree = job.run?.tree else return unflagged(id, job, now)
  earlier_runs = state.earlier_runs(job)
  flagged(id, job, tree, history.compare(tree, job.size, earlier_runs), now)
}

// A job with its flag for a stall. `compared` is its tree beside its history.
fn flagged(id: Str, job: Job, tree: Stage, compared: Compared, now: Moment) -> JobView {
  proved require compared.is_for(tree, compared.size, compared.earlier)

  stalled = job.status is :running and stall.any_is_stalled(tree, compared, now)
  JobView { ..unflagged(id, job, now), stalled }
}

fn unflagged(id: Str, job: Job, now: Moment) -> JobView {
  last_estimate = if job.has_ended() { none } else { job.run?.estimate }
  estimate = last_estimate?.as_of(now)
  JobView {
    id,
    kind: job.kind,
    size: job.size,
    status: job.status,
    percent: job.percent,
    estimate,
    overdue: last_estimate is not none and estimate is none,
    stalled: false,
    created_at: job.created_at,
    ended_at: job.ended_at,
    attempts: job.attempts(),
    message: job.message,
  }
}

// The job's flag for a stall, and then each stage's.
pub fn JobView.stall_flags(self) -> List<Bool> {
  some(some(stages)) = @stages else return [@stalled]
  [@stalled] + stages.map(stage => stage.stalled)
}
