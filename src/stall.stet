// Decides when a stage has gone without progress for too long.
import ./history { Compared }
import ./lessons { Past }
import ./sizes { JobSize }
import ./stage { Stage }

const limit_without_history = 5m

// Below this, a pause is more likely to be the network than the stage.
const shortest_limit = 10s

const longest_stretch = 24h

// Whether a pause is a stall, given the stage's longest pause in each earlier run: it's over ten
// seconds, and over twice all of those but the worst tenth.
spec fn is_too_long(pause: Duration, pauses: [Duration]) -> Bool {
  if pauses.is_empty() { return pause > 5m }
  pause > 10s and pauses.count(then => then * 2 >= pause) <= pauses.size / 10
}

// How long a stage may pause, given its longest pause in each earlier run. It's twice the longest
// of those, leaving out the worst tenth so that one bad day doesn't hide the next.
pub fn limit_for(pauses: [Duration]) -> Duration {
  claim every pause: Duration { (pause > result) == is_too_long(pause, pauses) }

  // A stall isn't missed: history alone sets the limit, apart from the ten seconds.
  claim pauses.is_empty() or result == 10s or pauses.any(pause => result == pause * 2)

  // And a pause that's usual for the stage isn't called one.
  claim pauses.count(pause => pause > result) <= pauses.size / 10

  if pauses.is_empty() { return limit_without_history }
  ordered = pauses.sorted()
  limit = max(ordered[ordered.size - 1 - ordered.size / 10] * 2, shortest_limit)

  // It's at least twice every pause but the worst tenth, and any shorter limit wouldn't be.
  prove pauses.count(then => then * 2 > limit) <= pauses.size / 10
  prove limit == 10s or pauses.count(then => then * 2 >= limit) > pauses.size / 10
  limit
}

// An earlier run's longest pause, as a job of this size counts it.
spec fn stretched(then: Past, size: JobSize?) -> Duration {
  pause = then.stage.tally.longest_pause
  (some(ours), some(theirs)) = (size, then.size) else return pause
  if theirs >= ours or not (0s < pause < 24h) { return pause }
  1us * min(pause.micros() * ours / theirs, 86_400_000_000)
}

fn stretch(then: Past, size: JobSize?) -> Duration {
  claim result == stretched(then, size)

  // No size shortens a pause, or lets a stage hang for years.
  claim then.stage.tally.longest_pause <= result <= max(then.stage.tally.longest_pause, 24h)

  pause = then.stage.tally.longest_pause
  (ours, theirs) = (size else return pause, then.size else return pause)
  if ours <= theirs { return pause }
  in_proportion = i128(pause.micros()) * ours / theirs
  max(pause, 1us * Int(min(in_proportion, longest_stretch.micros())))
}

// A stage's history of pauses, given the same stage in the earlier runs. They come from the first
// band in this job's order that has any.
spec fn pauses_in(earlier: [Past], size: JobSize?) -> [Duration] {
  ran = earlier.filter(then => not then.stage.tally.was_left_waiting)
  ran
    .filter(
      then => ran.all(other => sizes.distance(size, then.size) <= sizes.distance(size, other.size))
    )
    .map(then => stretched(then, size))
}

fn pauses_of(stage: Compared) -> List<Duration> {
  claim result == pauses_in(stage.earlier, stage.size)

  size = stage.size
  ran = stage.earlier.filter(then => not then.stage.tally.was_left_waiting)
  nearest = ran.map(then => sizes.distance(size, then.size)).min()
  ran.filter(then => sizes.distance(size, then.size) == nearest).map(then => stretch(then, size))
}

// Whether a stage has gone unchanged for too long. `earlier` is the same stage in the earlier runs.
spec fn is_overlong(stage: Stage, size: JobSize?, earlier: [Past], now: Moment) -> Bool {
  is_too_long(now - stage.tally.changed_at, pauses_in(earlier, size))
}

// Only a running stage can stall. While a substage is running, it's the substage that is judged.
pub spec fn has_stalled(stage: Stage, size: JobSize?, earlier: [Past], now: Moment) -> Bool {
  stage.tally.state is :running
    and is_overlong(stage, size, earlier, now)
    and every substage in stage.stages { substage.tally.state is :waiting | :done }
}

pub spec fn any_has_stalled(stage: Stage, size: JobSize?, earlier: [Past], now: Moment) -> Bool {
  has_stalled(stage, size, earlier, now) or any substage in stage.stages {
    any_has_stalled(substage, size, history.namesakes(earlier, substage.name), now)
  }
}

// `compared` is the stage beside its history.
pub fn is_stalled(stage: Stage, compared: Compared, now: Moment) -> Bool {
  claim result == has_stalled(stage, compared.size, compared.earlier, now)

  if stage.tally.state is not :running { return false }
  if stage.stages.any(substage => substage.tally.state is :running) { return false }
  now - stage.tally.changed_at > limit_for(pauses_of(compared))
}

pub fn any_is_stalled(stage: Stage, compared: Compared, now: Moment) -> Bool {
  proved require compared.is_for(stage, compared.size, compared.earlier)
  claim result == any_has_stalled(stage, compared.size, compared.earlier, now)

  for i, substage in stage.stages {
    if any_is_stalled(substage, compared.stages[i], now) { return true }
  }

  is_stalled(stage, compared, now)
}

// Whether this stage and all those under it have gone unchanged for too long.
spec fn is_silent(stage: Stage, size: JobSize?, earlier: [Past], now: Moment) -> Bool {
  is_overlong(stage, size, earlier, now) and every substage in stage.stages {
    is_silent(substage, size, history.namesakes(earlier, substage.name), now)
  }
}

// However its stages are arranged, a job can't hang unnoticed.
pub proof fn silence_is_flagged(stage: Stage, size: JobSize?, earlier: [Past], now: Moment) {
  require stage.tally.state is :running, is_silent(stage, size, earlier, now)
  claim any_has_stalled(stage, size, earlier, now)

  if stage.stages.first_where(each => each.tally.state is :running) is some(substage) {
    silence_is_flagged(substage, size, history.namesakes(earlier, substage.name), now)
  }
}

// A stage isn't flagged within ten seconds of a change, whatever its history, or if the clock is
// set back.
pub proof fn progress_is_not_flagged(stage: Stage, size: JobSize?, earlier: [Past], now: Moment) {
  require now - stage.tally.changed_at <= 10s
  claim not has_stalled(stage, size, earlier, now)
}

// A run that left a stage waiting can neither raise its flag nor hide it, wherever that run came.
pub proof fn skipping_changes_no_flag(
  stage: Stage,
  size: JobSize?,
  older: [Past],
  skipped: Past,
  newer: [Past],
  now: Moment,
) {
  require skipped.stage.tally.was_left_waiting
  claim has_stalled(stage, size, older + [skipped] + newer, now)
    == has_stalled(stage, size, older + newer, now)
}

// Once a stage has a pause on record in its job's band, no run outside that band can raise its flag
// or hide it, however many there are.
pub proof fn other_bands_change_no_flag(stage: Stage, size: JobSize, earlier: [Past], now: Moment) {
  require any then in earlier {
    sizes.is_in_band(then.size, size) and not then.stage.tally.was_left_waiting
  }

  claim has_stalled(stage, size, earlier, now)
    == has_stalled(stage, size, earlier.filter(then => sizes.is_in_band(then.size, size)), now)

  // With the others, the pauses are the band's own.
  goes_by_own_band(earlier, size)

  // They are without the others too.
  own = earlier.filter(then => sizes.is_in_band(then.size, size))
  goes_by_own_band(own, size)
  filter_all(own, then => sizes.is_in_band(then.size, size))
}

proof fn goes_by_own_band(earlier: [Past], size: JobSize) {
  require any then in earlier {
    sizes.is_in_band(then.size, size) and not then.stage.tally.was_left_waiting
  }

  claim pauses_in(earlier, size)
    == earlier
      .filter(then => sizes.is_in_band(then.size, size))
      .filter(then => not then.stage.tally.was_left_waiting)
      .map(then => stretched(then, size))

  ran = earlier.filter(then => not then.stage.tally.was_left_waiting)
  prove any then in ran { sizes.distance(size, then.size) == 0 }
  filters_commute(
    earlier,
    then => sizes.is_in_band(then.size, size),
    then => not then.stage.tally.was_left_waiting,
  )
}

proof fn filters_commute(all: [Past], first: fn(Past) -> Bool, second: fn(Past) -> Bool) {
  claim identical(all.filter(first).filter(second), all.filter(second).filter(first))

  if not all.is_empty() { filters_commute(all[..all.size - 1], first, second) }
}

// A job with no size goes by the pauses of all its earlier runs, just as they were.
pub proof fn no_size_changes_no_pause(earlier: [Past]) {
  claim pauses_in(earlier, none)
    == earlier
      .filter(then => not then.stage.tally.was_left_waiting)
      .map(then => then.stage.tally.longest_pause)
}
