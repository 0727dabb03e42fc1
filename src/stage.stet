// A job's tree of stages, with the times that this server has seen them take.
import server/store
import ./outline { Outline }
import ./report { Count, Name, Phase, Reported }

// What is known about one stage in one run.
pub data Tally {
  state: Phase = :waiting,
  done: Count = 0,
  total: Count? = none,

  // The total that it started from, as `first_total_after` keeps it, and whether that was ever 0.
  first_total: Count? = none,
  started_at_zero: Bool = false,

  // Stages that run side by side share the time, so that their sum is time on the clock.
  spent: Duration = 0s,
  idle: Duration = 0s,     // the part of that when it had substages, and none was at work
  on_item: Duration = 0s,  // the part since `done` last changed

  // When it or a substage last changed, and the longest that it has run without changing.
  changed_at: Moment = Moment.epoch(),
  longest_pause: Duration = 0s,

  // It was waiting when its job succeeded, so this run doesn't show how long it may pause.
  was_left_waiting: Bool = false,
}

pub data Stage {
  name: Name,
  tally: Tally = Tally {},
  is_discovered: Bool = false,  // It was missing from its parent's first list of substages.

  // Siblings begin in the order of their turns, and may share one. It's none until the stage
  // begins.
  turn: Int? = none,
  stages: List<Stage> = [],
}

// Earlier releases saved each stage's limit for a stall.
pub Stage is store.Row { removed = ["pause_limit"] }

// How many stages are under this one, at any depth.
pub fn Stage.count_substages(self) -> Int {
  claim result == outline.of(self).size()

  @stages.sum(substage => 1 + substage.count_substages())
}

// The whole job, as a stage that the worker's stages are under.
pub fn root(now: Moment) -> Stage {
  Stage { name: "job", tally: Tally { state: :running, changed_at: now } }
}

// Returns the tree after a report at `now`. The one before it came at `since`.
pub fn Stage.after_report(self, take stages: List<Reported>, since: Moment, now: Moment) -> Stage {
  claim result.tally.state is :running
  claim outline.of(result).shows_substages(old stages, outline.of(self))
  claim outline.of(result).times_report(old stages, outline.of(self), now)

  interval = time_between(since, now)
  step = apply(self, Reported { name: @name, state: :running, stages }, interval, now)
  var tree = charge(step, interval)
  give_turns(edit tree)
  tree
}

// Returns the tree of a job that has succeeded, where everything counts as done.
pub fn Stage.after_success(self, since: Moment, now: Moment) -> Stage {
  claim outline.of(result).closes(outline.of(self))
  claim outline.of(result).times_closing(outline.of(self), now)
  claim outline.of(result).marks_waiting(outline.of(self))

  interval = time_between(since, now)
  var tree = charge(close(self, interval, now, is_success: true), interval)
  give_turns(edit tree)
  tree
}

// No time has passed if the clock was set back.
fn time_between(since: Moment, now: Moment) -> Duration { max(now - since, 0s) }

// A stage as a report leaves it, before the time since the last report has been shared out.
data Step {
  stage: Stage,
  has_changed: Bool,
  has_counted: Bool,
  was_at_work: Bool,
  steps: List<Step>,
}

spec fn outline_of(step: Step) -> Outline {
  Outline { ..outline.without_substages(step.stage), stages: step.steps.map(it => outline_of(it)) }
}

// Applies what was sent of a stage to it, and to those under it.
fn apply(was: Stage, sent: Reported, interval: Duration, now: Moment) -> Step {
  proved require was.name == sent.name
  claim outline_of(result).shows(sent, outline.of(was))
  claim outline_of(result).times(sent, outline.of(was), now)
  claim result.has_changed == outline.of(was).is_changed_by(sent)

  // A worker may say just that a stage is done, and its counts and substages are then kept.
  is_bare = not sent.has_counts() and sent.stages.is_empty()
  if sent.state is :done and is_bare { return close(was, interval, now, is_success: false) }

  var positions = Map<Text, Size>()
  for i, substage in was.stages {
    invariant every name: Text {
      positions.get(name) == was.stages[..i].find_last_where(it => it.name == name)
    }

    positions[substage.name] = i
  }

  spec before = outline.of(was)
  var steps = List<Step>()
  for at, substage in sent.stages {
    invariant steps.size == at
    invariant every i in 0..at {
      outline_of(steps[i]).shows(sent.stages[i], before.substage(sent.stages[i].name))
    }

    invariant every i in 0..at {
      outline_of(steps[i]).times(sent.stages[i], before.substage(sent.stages[i].name), now)
    }

    invariant every i in 0..at { steps[i].has_changed == before.is_news(sent.stages[i]) }

    if positions.get(substage.name) is some(i) {
      prove before.substage(substage.name) == outline.of(was.stages[i])
      prove before.has_substage(substage.name)
      steps.push(apply(was.stages[i], substage, interval, now))
    } else {
      new = Stage { name: substage.name, is_discovered: not was.stages.is_empty() }
      prove before.substage(substage.name) == outline.of(new)
      prove not before.has_substage(substage.name)
      steps.push(Step { ..apply(new, substage, interval, now), has_changed: true })
    }
  }

  advance(was, Said { state: sent.state, done: sent.done, total: sent.total }, steps, interval, now)
}

// Marks a stage as done, along with all those under it.
fn close(was: Stage, interval: Duration, now: Moment, is_success: Bool) -> Step {
  claim outline_of(result).closes(outline.of(was))
  claim outline_of(result).times_closing(outline.of(was), now)
  claim result.has_changed == not outline.of(was).is_all_done()
  claim if is_success { outline_of(result).marks_waiting(outline.of(was)) }

  Tally { state, done, total, .. } = was.tally
  said = Said { state: :done, done: if state is :done { done } else { total else done }, total }
  steps = was.stages.map(substage => close(substage, interval, now, is_success))
  var step = advance(was, said, steps, interval, now)
  step.stage.tally.was_left_waiting = is_success and state is :waiting
  step
}

data Said { state: Phase, done: Count, total: Count? }

// Takes one stage to where it's said to be, given the steps that its substages have taken.
fn advance(
  was: Stage,
  sent: Said,
  take steps: List<Step>,
  interval: Duration,
  now: Moment,
) -> Step {
  before = was.tally
  has_changed = (before.state, before.done, before.total) != (sent.state, sent.done, sent.total)
    or steps.size != was.stages.size
    or steps.any(step => step.has_changed)
  was_at_work = before.state is :running
    or (sent.state is :done and before.state is not :done)
    or sent.done > before.done
    or steps.any(step => step.was_at_work)

  first_total = first_total_after(before.first_total, sent.total)
  var tally = Tally {
    ..before,
    state: sent.state,
    done: sent.done,
    total: sent.total,
    first_total,
    started_at_zero: before.started_at_zero or first_total == 0,
  }

  if has_changed { tally.changed_at = now }
  if has_changed and was_at_work {
    // A stage that began after the last report can't have paused for longer than that.
    pause = if before.state is :running { time_between(before.changed_at, now) } else { interval }
    tally.longest_pause = max(tally.longest_pause, pause)
  }

  stage = Stage { name: was.name, tally, is_discovered: was.is_discovered, turn: was.turn }
  Step { stage, has_changed, has_counted: sent.done != before.done, was_at_work, steps }
}

// Comparing a stage's first total with its last shows how much work turned up. A 0 can't show that,
// so it gives way to whatever is sent next. A lower total corrects the first, and takes its place.
fn first_total_after(first: Count?, sent: Count?) -> Count? {
  match (first, sent) {
    (none | some(0), _) => sent
    (some(kept), some(total)) => min(kept, total)
    (some(kept), none) => kept
  }
}

// Adds `time` to a stage, and splits it evenly among the substages that were at work.
fn charge(step: Step, time: Duration) -> Stage {
  claim outline.of(result) == outline_of(step)

  at_work = step.steps.count(each => each.was_at_work)
  var stage = copy step.stage
  stage.tally.spent += time
  stage.tally.on_item = if step.has_counted { 0s } else { stage.tally.on_item + time }
  if at_work == 0 and not step.steps.is_empty() { stage.tally.idle += time }
  stage.stages = step.steps.map(each => {
    charge(each, if each.was_at_work { time / at_work } else { 0s })
  })

  stage
}

// Gives a turn to each stage in the tree that has just begun, after those of its siblings.
// allow(may-not-terminate): it goes down a tree, whose depth a report limits.
fn give_turns(edit parent: Stage) {
  claim outline.of(parent) == outline.of(old parent)

  last_turn = parent.stages.filter_map(substage => substage.turn).max() else 0
  for edit substage in parent.stages {
    substage.turn = substage.turn else first_turn(substage.tally, last_turn)
    give_turns(edit substage)
  }
}

// Of the stages that one report shows to have begun, those that are already done came first.
fn first_turn(tally: Tally, last_turn: Int) -> Int? {
  match tally.state {
    :waiting => none
    :done => if tally.was_left_waiting { none } else { last_turn + 1 }
    :running => last_turn + 2
  }
}
