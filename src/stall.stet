// Decides when a stage has gone without progress for too long.
import ./history { Compared }
import ./outline
import ./stage { Stage }

const limit_without_history = 5m

// Below this, a pause is more likely to be the network than the stage.
const shortest_limit = 10s

// Whether a stage may pause for just this long, given its longest pause in each earlier run. Only
// one limit fits.
spec fn is_limit_for(limit: Duration, pauses: [Duration]) -> Bool {
  if pauses.is_empty() { return limit == 5m }

  // It's at least twice every pause but the worst tenth, and any shorter limit wouldn't be.
  worst_tenth = pauses.size / 10
  limit >= 10s
    and pauses.count(pause => pause * 2 > limit) <= worst_tenth
    and (limit == 10s or pauses.count(pause => pause * 2 >= limit) > worst_tenth)
}

// Whether a pause is a stall, given the stage's longest pause in each earlier run: it's over ten
// seconds, and over twice all of those but the worst tenth.
spec fn is_too_long(pause: Duration, pauses: [Duration]) -> Bool {
  if pauses.is_empty() { return pause > 5m }
  pause > 10s and pauses.count(then => then * 2 >= pause) <= pauses.size / 10
}

// How long a stage may pause, given its longest pause in each earlier run. It's twice the longest
// of those, leaving out the worst tenth so that one bad day doesn't hide the next.
pub fn limit_for(pauses: [Duration]) -> Duration {
  claim is_limit_for(result, pauses)

  // A stall isn't missed: history alone sets the limit, apart from the ten seconds.
  claim pauses.is_empty() or result == 10s or pauses.any(pause => result == pause * 2)

  // And a pause that's usual for the stage isn't called one.
  claim pauses.count(pause => pause > result) <= pauses.size / 10

  if pauses.is_empty() { return limit_without_history }
  ordered = pauses.sorted()
  max(ordered[ordered.size - 1 - ordered.size / 10] * 2, shortest_limit)
}

pub proof fn only_one_limit_fits(a: Duration, b: Duration, pauses: [Duration]) {
  require is_limit_for(a, pauses), is_limit_for(b, pauses)
  claim a == b
}

// Whether this stage, and each one under it, has the limit that its own history gives it. `earlier`
// is the same stage in the earlier runs.
pub spec fn has_own_limits(stage: Stage, earlier: [Stage]) -> Bool {
  is_limit_for(stage.pause_limit, earlier.map(then => then.tally.longest_pause))
    and every substage in stage.stages {
      has_own_limits(substage, history.namesakes(earlier, substage.name))
    }
}

// Saves each stage's limit in the tree, so that looking at a job doesn't have to read its history.
pub fn set_limits(edit stage: Stage, compared: Compared, earlier: ProofOnly<List<Stage>>) {
  proved require compared.is_for(stage, earlier)
  claim has_own_limits(stage, earlier)
  claim outline.of(stage) == outline.of(old stage)

  pauses = compared.earlier.map(then => then.longest_pause)
  prove pauses == earlier.map(then => then.tally.longest_pause)
  stage.pause_limit = limit_for(pauses)
  for i, edit substage in stage.stages {
    spec same = history.namesakes(earlier, substage.name)
    set_limits(edit substage, compared.stages[i], proof_only(same))
  }
}

// Whether a stage has gone unchanged for too long. `earlier` is the same stage in the earlier runs.
spec fn is_overlong(stage: Stage, earlier: [Stage], now: Moment) -> Bool {
  is_too_long(now - stage.tally.changed_at, earlier.map(then => then.tally.longest_pause))
}

// Only a running stage can stall. While a substage is running, it's the substage that is judged.
pub spec fn has_stalled(stage: Stage, earlier: [Stage], now: Moment) -> Bool {
  stage.tally.state is :running
    and is_overlong(stage, earlier, now)
    and every substage in stage.stages { substage.tally.state is :waiting | :done }
}

pub spec fn any_has_stalled(stage: Stage, earlier: [Stage], now: Moment) -> Bool {
  has_stalled(stage, earlier, now) or any substage in stage.stages {
    any_has_stalled(substage, history.namesakes(earlier, substage.name), now)
  }
}

pub fn is_stalled(stage: Stage, now: Moment) -> Bool {
  stage.tally.state is :running
    and not stage.stages.any(substage => substage.tally.state is :running)
    and now - stage.tally.changed_at > stage.pause_limit
}

pub fn any_is_stalled(stage: Stage, now: Moment) -> Bool {
  is_stalled(stage, now) or stage.stages.any(substage => any_is_stalled(substage, now))
}

// Whether this stage and all those under it have gone unchanged for too long.
spec fn is_silent(stage: Stage, earlier: [Stage], now: Moment) -> Bool {
  is_overlong(stage, earlier, now) and every substage in stage.stages {
    is_silent(substage, history.namesakes(earlier, substage.name), now)
  }
}

// However its stages are arranged, a job can't hang unnoticed.
pub proof fn silence_is_flagged(stage: Stage, earlier: [Stage], now: Moment) {
  require stage.tally.state is :running, is_silent(stage, earlier, now)
  claim any_has_stalled(stage, earlier, now)

  if stage.stages.first_where(each => each.tally.state is :running) is some(substage) {
    silence_is_flagged(substage, history.namesakes(earlier, substage.name), now)
  }
}

// A stage isn't flagged within ten seconds of a change, whatever its history, or if the clock is
// set back.
pub proof fn progress_is_not_flagged(stage: Stage, earlier: [Stage], now: Moment) {
  require now - stage.tally.changed_at <= 10s
  claim not has_stalled(stage, earlier, now)
}
