// A job that goes just as an earlier one did is the one case with a right answer that needs no
// formula. These tests draw such jobs.
import random { Rng }
import ./history { Compared }
import ./lessons { Lesson }
import ./report { Name, Phase, Reported }
import ./runs { Script, done, is_true_finish, likely_finish, percent_of, run_of, running, waiting }
import ./sizes

// A stage runs from `start` until `end`, in seconds. Its substages run in turn, and may leave gaps.
data Plan {
  name: Text,
  start: Int,
  end: Int,
  is_renamed: Bool,  // It has another name in each run, as a file might.
  is_listed: Bool,   // Its substages are reported before the first of them begins.
  parts: List<Plan>,
}

fn gap(edit rng: Rng) -> Int {
  if rng.chance(0.4) { rng.below(10) } else { 0 }
}

fn draw(edit rng: Rng, take name: Text, start: Int, level: Int) -> Plan {
  var parts = List<Plan>(), end = start
  if level == 0 or (level < 3 and rng.chance(0.6)) {
    for i in 0..=rng.below(3) {
      part = draw(edit rng, "{i}", end + gap(edit rng), level + 1)
      end = part.end
      parts.push(part)
    }
  }

  end += if parts.is_empty() { 1 + rng.below(10) } else { gap(edit rng) }
  is_renamed = level > 1 and rng.chance(0.3)
  Plan { name, start, end, is_renamed, is_listed: rng.chance(0.7), parts }
}

fn report_at(plans: [Plan], second: Int, run: Int) -> List<Reported> {
  plans.map(plan => {
    state: Phase = if second < plan.start {
      :waiting
    } else if second < plan.end {
      :running
    } else {
      :done
    }

    shows_parts = plan.is_listed or plan.parts.any(part => part.start <= second)
    Reported {
      name: if plan.is_renamed { "{plan.name} of run {run}" } else { copy plan.name },
      state,
      stages: if shows_parts { report_at(plan.parts, second, run) } else { [] },
    }
  })
}

// It reports at each second of the plan, and `times` says when each of those really comes.
fn Plan.script(self, run: Int, times: [Duration]) -> Script {
  Script {
    reports: List.filled_by(@end + 1, second => (times[second], report_at(@parts, second, run))),
    end: times[@end],
  }
}

fn expect_truth(job: Compared, time: Duration, end: Duration) {
  expect percent_of(job) == min(100 * time.ms() / end.ms(), 99)
  expect is_true_finish(likely_finish(job, time), end)
}

test "as each stage of a repeated job ends, the percentage and the likely finish are true" (
  seed: u64,
) {
  var rng = random.new(seed), earlier = List<Lesson>()
  job = draw(edit rng, "job", 0, 0)
  times = List.filled_by(job.end + 1, second => 1s * second)
  for run in 0..3 {
    script = job.script(run, times)
    lesson = script.replay(none, earlier, (time, compared) => {
      if run > 0 and job.parts.any(part => times[part.end] == time) {
        expect_truth(compared, time, script.end)
      }
    })

    earlier.push(lesson)
  }
}

// Runs a job whose steps have these names and take ten seconds each, and returns the run. It lists
// the first `planned` from the start, and each of the others as it gets there. As each step ends,
// the percentage and the likely finish have to be true, if there's history to go by.
fn run_steps(names: [Name], planned: Int, earlier: [Lesson]) -> Lesson {
  reports = List.filled_by(names.size, step => {
    stages = names[..step].map(it => done(it))
      + [running(names[step])]
      + names[step + 1..max(planned, step + 1)].map(it => waiting(it))
    (10s * step, stages)
  })

  script = Script { reports, end: 10s * names.size }
  script.replay(none, earlier, (time, compared) => {
    if not earlier.is_empty() and time > 0s { expect_truth(compared, time, script.end) }
  })
}

test "steps that take equally long count the same, however often their names come back" (
  seed: u64,
) {
  var rng = random.new(seed), earlier = List<Lesson>()
  choices = List.filled_by(2 + rng.below(8), _ => [1, 2, 5, 1_000][rng.below(4)])
  for _ in 0..6 {
    var names = List.filled_by(choices.size, i => Name("{i}-{rng.below(choices[i])}"))
    rng.shuffle(edit names)
    earlier.push(run_steps(names, names.size, earlier))
  }
}

test "steps that are discovered count the same, whether or not they keep their names" (seed: u64) {
  var rng = random.new(seed), earlier = List<Lesson>()
  is_renamed = List.filled_by(2 + rng.below(8), _ => rng.chance(0.6))
  planned = 1 + rng.below(is_renamed.size)
  for run in 0..6 {
    names =
      List.filled_by(is_renamed.size, i => Name(if is_renamed[i] { "{i}-{run}" } else { "{i}" }))
    earlier.push(run_steps(names, planned, earlier))
  }
}

// How long each second of a plan lasts in a job of some size: a fixed time, and a time per unit.
data Pace { fixed: Duration, per_unit: Duration }

test "a job that repeats others at a new size shows its true percentage and likely finish" (
  seed: u64,
) {
  var rng = random.new(seed), earlier = List<Lesson>()
  job = draw(edit rng, "job", 0, 0)

  // With no fixed times, the guess after one run is right too.
  has_fixed = rng.chance(0.7)
  paces = List.filled_by(job.end, _ => {
    is_fixed = has_fixed and rng.chance(0.5)
    if is_fixed { Pace { fixed: 1s, per_unit: 0s } } else { Pace { fixed: 0s, per_unit: 1ms } }
  })

  for run in 0..4 {
    size = sizes.JobSize(if run < 2 { 1_000 << run } else { 1 + rng.below(100_000) })
    times = List.filled_by(job.end + 1, i => paces[..i].sum(it => it.fixed + it.per_unit * size))
    script = job.script(run, times)
    is_known = run >= if has_fixed { 2 } else { 1 }
    if is_known {
      at_claim = history.compare(run_of([]), size, earlier)
      expect is_true_finish(likely_finish(at_claim, 0s), script.end)
    }

    lesson = script.replay(size, earlier, (time, compared) => {
      if is_known and job.parts.any(part => times[part.end] == time) {
        expect_truth(compared, time, script.end)
      }
    })

    earlier.push(lesson)
  }
}
