// A job that goes just as an earlier one did is the one case with a right answer that needs no
// formula. These tests draw such jobs.
import random { Rng }
import ./estimate
import ./history
import ./lessons { Lesson }
import ./progress
import ./report { Name, Phase, Reported }
import ./runs { at, done, running, waiting }
import ./stage
import ./sizes

// A stage runs from `start` until `end`, in seconds. Its substages run in turn, and may leave gaps.
data Plan {
  name: Text,
  start: Int,
  end: Int,
  is_renamed: Bool,  // It has another name in each run, as a file might.
  is_listed: Bool,   // Its substages are reported before the first of them begins.
  parts: List<Plan>,
}

fn gap(edit rng: Rng) -> Int {
  if rng.chance(0.4) { rng.below(10) } else { 0 }
}

fn draw(edit rng: Rng, take name: Text, start: Int, level: Int) -> Plan {
  var parts = List<Plan>(), end = start
  if level == 0 or (level < 3 and rng.chance(0.6)) {
    for i in 0..=rng.below(3) {
      part = draw(edit rng, "{i}", end + gap(edit rng), level + 1)
      end = part.end
      parts.push(part)
    }
  }

  end += if parts.is_empty() { 1 + rng.below(10) } else { gap(edit rng) }
  is_renamed = level > 1 and rng.chance(0.3)
  Plan { name, start, end, is_renamed, is_listed: rng.chance(0.7), parts }
}

fn report_at(plans: [Plan], second: Int, run: Int) -> List<Reported> {
  plans.map(plan => {
    state: Phase = if second < plan.start {
      :waiting
    } else if second < plan.end {
      :running
    } else {
      :done
    }

    shows_parts = plan.is_listed or plan.parts.any(part => part.start <= second)
    Reported {
      name: if plan.is_renamed { "{plan.name} of run {run}" } else { copy plan.name },
      state,
      stages: if shows_parts { report_at(plan.parts, second, run) } else { [] },
    }
  })
}

test "as each stage of a repeated job ends, the percentage and the likely finish are true" (
  seed: u64,
) {
  var rng = random.new(seed), earlier = List<Lesson>()
  job = draw(edit rng, "job", 0, 0)
  for run in 0..3 {
    var tree = stage.root(at(0))
    for second in 0..=job.end {
      stages = report_at(job.parts, second, run)
      report.validate(stages)
      tree = tree.after_report(stages, at(max(second - 1, 0)), at(second))
      if run == 0 or not job.parts.any(part => part.end == second) { continue }

      compared = history.compare(tree, none, earlier)
      expect progress.steady_percent(0, progress.fraction_done(compared))
        == min(100 * second / job.end, 99)
      found = estimate.of_job(compared, at(second)) else panic("there's history to go by")
      expect (found.likely - at(job.end)).float_seconds().abs() < 0.001
    }

    earlier.push(Lesson(tree.after_success(at(job.end), at(job.end)), none))
  }
}

// Runs a job whose steps have these names and take ten seconds each, and returns its tree. It lists
// the first `planned` from the start, and each of the others as it gets there. As each step ends,
// the percentage and the likely finish have to be true, if there's history to go by.
fn run_steps(names: [Name], planned: Int, earlier: [Lesson]) -> Lesson {
  end = at(10 * names.size)
  var tree = stage.root(at(0))
  for step, name in names {
    now = at(10 * step)
    stages = names[..step].map(it => done(it))
      + [running(name)]
      + names[step + 1..max(planned, step + 1)].map(it => waiting(it))
    tree = tree.after_report(stages, max(now - 10s, at(0)), now)
    if earlier.is_empty() or step == 0 { continue }

    compared = history.compare(tree, none, earlier)
    expect progress.steady_percent(0, progress.fraction_done(compared)) == 100 * step / names.size
    found = estimate.of_job(compared, now) else panic("there's history to go by")
    expect (found.likely - end).float_seconds().abs() < 0.001
  }

  Lesson(tree.after_success(end - 10s, end), none)
}

test "steps that take equally long count the same, however often their names come back" (
  seed: u64,
) {
  var rng = random.new(seed), earlier = List<Lesson>()
  choices = List.filled_by(2 + rng.below(8), _ => [1, 2, 5, 1_000][rng.below(4)])
  for _ in 0..6 {
    var names = List.filled_by(choices.size, i => Name("{i}-{rng.below(choices[i])}"))
    rng.shuffle(edit names)
    earlier.push(run_steps(names, names.size, earlier))
  }
}

test "steps that are discovered count the same, whether or not they keep their names" (seed: u64) {
  var rng = random.new(seed), earlier = List<Lesson>()
  is_renamed = List.filled_by(2 + rng.below(8), _ => rng.chance(0.6))
  planned = 1 + rng.below(is_renamed.size)
  for run in 0..6 {
    names =
      List.filled_by(is_renamed.size, i => Name(if is_renamed[i] { "{i}-{run}" } else { "{i}" }))
    earlier.push(run_steps(names, planned, earlier))
  }
}

// How long each second of a plan lasts in a job of some size: a fixed time, and a time per unit.
data Pace { fixed: Duration, per_unit: Duration }

test "a job that repeats others at a new size shows its true percentage and likely finish" (
  seed: u64,
) {
  var rng = random.new(seed), earlier = List<Lesson>()
  job = draw(edit rng, "job", 0, 0)

  // With no fixed times, the guess after one run is right too.
  has_fixed = rng.chance(0.7)
  paces = List.filled_by(job.end, _ => {
    is_fixed = has_fixed and rng.chance(0.5)
    if is_fixed { Pace { fixed: 1s, per_unit: 0s } } else { Pace { fixed: 0s, per_unit: 1ms } }
  })

  for run in 0..4 {
    size = sizes.JobSize(if run < 2 { 1_000 << run } else { 1 + rng.below(100_000) })
    times =
      List.filled_by(job.end + 1, i => at(0) + paces[..i].sum(it => it.fixed + it.per_unit * size))
    end = times[job.end]
    var tree = stage.root(at(0))
    is_known = run >= if has_fixed { 2 } else { 1 }
    if is_known {
      expect_finish(history.compare(tree, size, earlier), at(0), end)
    }

    for second, now in times {
      tree = tree.after_report(report_at(job.parts, second, run), times[max(second - 1, 0)], now)
      if not is_known or not job.parts.any(part => part.end == second) { continue }

      compared = history.compare(tree, size, earlier)
      expect progress.steady_percent(0, progress.fraction_done(compared))
        == min(100 * now.ms() / end.ms(), 99)
      expect_finish(compared, now, end)
    }

    earlier.push(Lesson(tree.after_success(end, end), size))
  }
}

fn expect_finish(job: history.Compared, now: Moment, end: Moment) {
  found = estimate.of_job(job, now) else panic("there's history to go by")
  expect (found.likely - end).float_seconds().abs() < 0.001
}
