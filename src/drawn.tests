// Draws the reports of a worker that mostly moves forward, but also finds work, drops it, takes it
// back and shuffles it. There are few names, so stages often meet themselves in other runs, and
// have namesakes under other parents.
import random { Rng }
import ./report { Count, Name, Phase, Reported }
import ./sizes { JobSize }

const names: List<Name> = ["a", "b", "c", "d"]
const max_levels = 3

// How long after the last report the next one comes. The clock may also be set back.
pub fn gap(edit rng: Rng) -> Duration {
  match rng.below(12) {
    0 => 0s
    1 => -1ms * rng.below(5_000)
    2 => 1s * rng.below(4_000)
    else => 1ms * rng.below(40_000)
  }
}

// Most sizes are in a few bands that are close together, and some come back.
pub fn size(edit rng: Rng) -> JobSize? {
  match rng.below(8) {
    0 => none
    1 => JobSize.of([1, 999_999_999_999][rng.below(2)])
    2 | 3 => JobSize.of([999, 1_000, 2_000][rng.below(3)])
    else => JobSize.of(1 + rng.below(10.pow(2 + rng.below(4))))
  }
}

// Returns a valid report to follow `last`.
pub fn next_report(edit rng: Rng, last: [Reported]) -> List<Reported> {
  if rng.chance(0.1) { copy last } else { next_level(edit rng, last, 1) }
}

// The same report, with each of its lists in a new order.
pub fn shuffled(edit rng: Rng, stages: [Reported]) -> List<Reported> {
  var all = stages.map(stage => Reported { ..stage, stages: shuffled(edit rng, stage.stages) })
  rng.shuffle(edit all)
  all
}

fn next_level(edit rng: Rng, last: [Reported], level: Int) -> List<Reported> {
  var stages = List<Reported>()
  for stage in last {
    if not rng.chance(0.05) { stages.push(next_stage(edit rng, stage, level)) }
  }

  for i, name in names {
    // The first names are usually planned, and the others are usually found later.
    odds = if last.is_empty() { [0.8, 0.6, 0.3, 0.1][i] } else { [0.1, 0.1, 0.4, 0.1][i] }
    if rng.chance(odds) and not last.any(stage => stage.name == name) {
      stages.push(next_stage(edit rng, new_stage(edit rng, name, level), level))
    }
  }

  if rng.chance(0.05) { rng.shuffle(edit stages) }
  stages
}

fn new_stage(edit rng: Rng, take name: Name, level: Int) -> Reported {
  if level < max_levels and rng.chance(0.3) {
    stages = next_level(edit rng, [], level + 1).map(each => all_in(each, :waiting))
    return Reported { name, state: :waiting, stages }
  }

  Reported {
    name,
    state: :waiting,
    total: if rng.chance(0.5) { some_count(edit rng) } else { none },
  }
}

fn some_count(edit rng: Rng) -> Count {
  if rng.chance(0.25) { return 0 }
  if rng.chance(0.02) { 1 << 45 } else { rng.below(30) }
}

fn next_stage(edit rng: Rng, last: Reported, level: Int) -> Reported {
  if rng.chance(if last.state is :done { 0.9 } else { 0.35 }) { return copy last }
  match rng.below(12) {
    0 => all_in(last, :waiting)
    1 => all_in(last, :done)
    2 | 3 => Reported { name: last.name, state: :done }
    4 => Reported { name: last.name, state: :running }
    5 if level < max_levels => with_substages(edit rng, last, level)
    else => if last.stages.is_empty() {
      with_counts(edit rng, last)
    } else {
      with_substages(edit rng, last, level)
    }
  }
}

fn with_substages(edit rng: Rng, last: Reported, level: Int) -> Reported {
  Reported {
    name: last.name,
    state: :running,
    stages: next_level(edit rng, last.stages, level + 1),
  }
}

fn with_counts(edit rng: Rng, last: Reported) -> Reported {
  total: Count? = if rng.chance(0.2) { some_count(edit rng) } else { last.total }
  done = max(last.done + rng.between(-1, 8), 0)
  Reported { name: last.name, state: :running, done: min(done, total else done), total }
}

fn all_in(stage: Reported, state: Phase) -> Reported {
  Reported {
    ..stage,
    state,
    done: if state is :waiting { 0 } else { stage.done },
    stages: stage.stages.map(substage => all_in(substage, state)),
  }
}
