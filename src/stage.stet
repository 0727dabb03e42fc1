// A job's tree of stages, with the times that this server has seen them take.
import ./report { Count, Name, Phase, Reported }

// What is known about one stage in one run.
pub data Tally {
  state: Phase = :waiting,
  done: Count = 0,
  total: Count? = none,

  // The first total that it gave. Comparing that with the last shows how much work turned up.
  first_total: Count? = none,

  // Stages that run side by side share the time, so that their sum is time on the clock.
  spent: Duration = 0s,
  idle: Duration = 0s,  // the part of that when it had substages, and none was at work

  // When it or a substage last changed, and the longest that it has run without changing.
  changed_at: Moment = Moment.epoch(),
  longest_pause: Duration = 0s,
}

pub data Stage {
  name: Name,
  tally: Tally = Tally {},
  is_discovered: Bool = false,      // It was missing from its parent's first list of substages.
  pause_limit: Duration = forever,  // set from its history, after each report
  stages: List<Stage> = [],
}

// The whole job, as a stage that the worker's stages are under.
pub fn root(now: Moment) -> Stage {
  Stage { name: "job", tally: Tally { state: :running, changed_at: now } }
}

// Returns the tree after a report at `now`. The one before it came at `since`.
pub fn Stage.after_report(self, take stages: List<Reported>, since: Moment, now: Moment) -> Stage {
  @after(Reported { name: @name, state: :running, stages }, since, now)
}

// Returns the tree of a job that has succeeded, where everything counts as done.
pub fn Stage.after_success(self, since: Moment, now: Moment) -> Stage {
  @after(@as_done(), since, now)
}

fn Stage.after(self, sent: Reported, since: Moment, now: Moment) -> Stage {
  interval = time_between(since, now)
  charge(compare(self, sent, interval, now), interval)
}

// No time has passed if the clock was set back.
fn time_between(since: Moment, now: Moment) -> Duration { max(now - since, 0s) }

fn Stage.as_done(self) -> Reported {
  Reported {
    name: @name,
    state: :done,
    done: if @tally.state is :done { @tally.done } else { @tally.total else @tally.done },
    total: @tally.total,
    stages: @stages.map(stage => stage.as_done()),
  }
}

// A stage as a report leaves it, before the time since the last report has been shared out.
data Step { stage: Stage, has_changed: Bool, was_at_work: Bool, steps: List<Step> }

// allow(may-not-terminate): it goes down this report's tree or the last one's, which have 8 levels at most.
fn compare(was: Stage, sent: Reported, interval: Duration, now: Moment) -> Step {
  // A worker may say just that a stage is done, and its counts and substages are then kept.
  is_bare = not sent.has_counts() and sent.stages.is_empty()
  if sent.state is :done and is_bare { return compare_in_full(was, was.as_done(), interval, now) }
  compare_in_full(was, sent, interval, now)
}

fn compare_in_full(was: Stage, sent: Reported, interval: Duration, now: Moment) -> Step {
  positions = Map.of_pairs(List.filled_by(was.stages.size, i => (copy was.stages[i].name, i)))
  steps = sent.stages.map(substage => {
    if positions.get(substage.name) is some(i) {
      return compare(was.stages[i], substage, interval, now)
    }

    new = Stage { name: substage.name, is_discovered: not was.stages.is_empty() }
    Step { ..compare(new, substage, interval, now), has_changed: true }
  })

  before = was.tally
  has_changed = (before.state, before.done, before.total) != (sent.state, sent.done, sent.total)
    or steps.size != was.stages.size
    or steps.any(step => step.has_changed)
  was_at_work = before.state is :running
    or (sent.state is :done and before.state is not :done)
    or sent.done > before.done
    or steps.any(step => step.was_at_work)

  var tally = Tally { ..before, state: sent.state, done: sent.done, total: sent.total }
  if (tally.first_total else 0) == 0 { tally.first_total = sent.total }
  if has_changed { tally.changed_at = now }
  if has_changed and was_at_work {
    // A stage that began after the last report can't have paused for longer than that.
    pause = if before.state is :running { time_between(before.changed_at, now) } else { interval }
    tally.longest_pause = max(tally.longest_pause, pause)
  }

  stage = Stage { name: was.name, tally, is_discovered: was.is_discovered }
  Step { stage, has_changed, was_at_work, steps }
}

// Adds `time` to a stage, and splits it evenly among the substages that were at work.
fn charge(step: Step, time: Duration) -> Stage {
  at_work = step.steps.count(each => each.was_at_work)
  var stage = copy step.stage
  stage.tally.spent += time
  if at_work == 0 and not step.steps.is_empty() { stage.tally.idle += time }
  stage.stages =
    step.steps.map(each => charge(each, if each.was_at_work { time / at_work } else { 0s }))
  stage
}
