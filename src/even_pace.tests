// Draws jobs that count their items, and do them at the same even pace in every run. However the
// worker reports, the true percentage and finish are then known without any formula.
import random { Rng }
import ./drawn
import ./lessons { Lesson }
import ./report { Count, Phase, Reported }
import ./runs { Script, is_true_finish, likely_finish, percent_of }
import ./sizes { JobSize }

// A stage of one run. Each of its items takes `pace` seconds.
data Task {
  items: Count,
  pace: Int,

  // The total that the worker gives before this second of the job.
  guess: Count? = none,
  guessed_until: Int = 0,

  // If it finds its items as it goes, the total that it gives until it has done more than that.
  found_at_first: Count? = none,
}

fn Task.seconds(self) -> Int { @items * @pace }

// The tasks run in turn.
fn length(tasks: [Task]) -> Int { tasks.sum(task => task.seconds()) }

fn draw_tasks(edit rng: Rng) -> List<Task> {
  List.filled_by(1 + rng.below(4), _ => Task { items: 1 + rng.below(6), pace: 1 + rng.below(4) })
}

fn report_at(tasks: [Task], second: Int) -> List<Reported> {
  List.filled_by(tasks.size, i => {
    (task, elapsed) = (tasks[i], second - length(tasks[..i]))
    state: Phase = if elapsed < 0 {
      :waiting
    } else if elapsed < task.seconds() {
      :running
    } else {
      :done
    }

    done = (elapsed / task.pace).clamp(0, task.items)
    found = max(task.found_at_first else task.items, done)
    total = if second < task.guessed_until { task.guess } else { found }
    Reported { name: "task {i}", state, done, total }
  })
}

// How many seconds of the job had passed when its latest item was done.
fn seconds_counted(tasks: [Task], second: Int) -> Int {
  var seconds = 0
  for i, sent in report_at(tasks, second) { seconds += sent.done * tasks[i].pace }
  seconds
}

// It reports each second. Stages that end in one report share its time, so the empty ones end in a
// second report.
fn script_of(tasks: [Task]) -> Script {
  var reports = List<(Duration, List<Reported>)>()
  for second in 0..=length(tasks) {
    stages = report_at(tasks, second)
    first = stages.map(each => {
      Reported {
        ..each,
        state: if each.state is :done and each.done == 0 { :waiting } else { each.state },
      }
    })

    reports.extend([(1s * second, first), (1s * second, stages)])
  }

  Script { reports, end: 1s * length(tasks) }
}

// What the owner is told after a report. The finish is from the claim.
data Told { percent: Int, finish: Duration? }

// Returns what the owner was told at each second, and the run.
fn run(tasks: [Task], size: JobSize?, earlier: [Lesson]) -> (List<Told>, Lesson) {
  var told = List<Told>()
  lesson = script_of(tasks).replay(size, earlier, (time, job) => {
    percent = percent_of(job, shown: told.last()?.percent else 0)
    told.push(Told { percent, finish: likely_finish(job, time) })
  })

  (told, lesson)
}

// From this second on, the numbers have to be true at the start, and as each item is done.
fn expect_truth(tasks: [Task], told: [Told], since: Int = 0) {
  for second, each in told {
    if second < since or seconds_counted(tasks, second) != second { continue }
    expect each.percent == min(100 * second / length(tasks), 99)
    expect is_true_finish(each.finish, 1s * length(tasks))
  }
}

test "a job on schedule gets true numbers, however long its totals usually stay at 0" (seed: u64) {
  var rng = random.new(seed), earlier = List<Lesson>()
  var tasks = draw_tasks(edit rng)
  (size, starts_at_zero) = (drawn.size(edit rng), tasks.map(_ => rng.chance(0.7)))
  for _ in 0..5 {
    for i in 0..tasks.size {
      tasks[i].guess = if starts_at_zero[i] { 0 } else { none }
      tasks[i].guessed_until = 1 + rng.below(length(tasks[..i]) + tasks[i].pace)
    }

    (told, lesson) = run(tasks, size, earlier)
    if not earlier.is_empty() { expect_truth(tasks, told) }
    earlier.push(lesson)
  }
}

// The same tasks on a night when these have nothing to do.
fn emptied(tasks: [Task], is_empty: [Bool]) -> List<Task> {
  List.filled_by(tasks.size, i => if is_empty[i] {
    Task { ..tasks[i], items: 0 }
  } else {
    tasks[i]
  })
}

test "a job on schedule gets true numbers, however many earlier runs had empty stages" (seed: u64) {
  var rng = random.new(seed)
  tasks = draw_tasks(edit rng)
  var earlier: List<Lesson> = [run(tasks, drawn.size(edit rng), []).1]
  for _ in 0..=rng.below(19) {
    earlier.push(run(emptied(tasks, tasks.map(_ => rng.chance(0.7))), drawn.size(edit rng), []).1)
  }

  rng.shuffle(edit earlier)
  expect_truth(tasks, run(tasks, drawn.size(edit rng), earlier).0)
}

test "a stage with items gets the same numbers after empty runs as after runs without it" (
  seed: u64,
) {
  var rng = random.new(seed)
  tasks = draw_tasks(edit rng) + draw_tasks(edit rng)

  // The first task always has work. The job may also skip its last, whose time the others inherit.
  is_empty = List.filled_by(tasks.size, i => i > 0 and rng.chance(0.5))
  tonight = tasks[..tasks.size - rng.below(2)]
  with_empty = List.filled_by(1 + rng.below(4), _ => {
    run(emptied(tasks, is_empty), drawn.size(edit rng), []).1
  })

  without = with_empty.map(lesson => {
    var tree = copy lesson.tree.value
    tree.stages.retain(each => each.tally.total != 0)
    Lesson(tree, lesson.size)
  })

  size = drawn.size(edit rng)
  expect run(tonight, size, with_empty).0 == run(tonight, size, without).0
}

// A history in which this pace is the usual one, with as many faster runs as slower.
fn runs_around(edit rng: Rng, tasks: [Task], size: JobSize?) -> List<Lesson> {
  var earlier: List<Lesson> = [run(tasks, size, []).1]
  for _ in 0..rng.below(4) {
    faster = tasks.map(task => Task { ..task, pace: 1 + rng.below(task.pace) })
    slower = tasks.map(task => Task { ..task, pace: task.pace + rng.below(9) })
    earlier.extend([run(faster, size, []).1, run(slower, size, []).1])
  }

  earlier
}

test "a job at its usual pace gets its true finish in every report between items" (seed: u64) {
  var rng = random.new(seed)
  (tasks, size) = (draw_tasks(edit rng), drawn.size(edit rng))
  (told, _) = run(tasks, size, runs_around(edit rng, tasks, size))
  expect_truth(tasks, told)
  for each in told { expect is_true_finish(each.finish, 1s * length(tasks)) }
}

test "with or without totals, reports between items never promise an even pace later" (seed: u64) {
  var rng = random.new(seed)
  var tasks = draw_tasks(edit rng)
  for edit task in tasks {
    task.guessed_until = if rng.chance(0.7) { Int.max_value() } else { 0 }
  }

  size = drawn.size(edit rng)
  (told, _) = run(tasks, size, runs_around(edit rng, tasks, size))
  for second, each in told {
    expect (try each.finish) <= (try told[seconds_counted(tasks, second)].finish) + 1ms
  }
}

test "an item that hangs is promised later with each report once its time is up" (seed: u64) {
  var rng = random.new(seed)
  (usual, size) = (draw_tasks(edit rng), drawn.size(edit rng))
  var tasks = copy usual
  hung = rng.below(tasks.size)
  tasks[hung].pace += 10
  (told, _) = run(tasks, size, runs_around(edit rng, usual, size))
  due = length(usual[..hung]) + usual[hung].pace
  for second in due + 1..due + 10 {
    expect (try told[second].finish) > max(try told[second - 1].finish, 1s * second)
  }
}

test "once its guesses are lowered a job gets true numbers, whatever any run guessed" (seed: u64) {
  var rng = random.new(seed), earlier = List<Lesson>()
  var tasks = draw_tasks(edit rng)
  size = drawn.size(edit rng)

  // A guess may be lowered to 0, or to a total that then grows as it always does.
  for edit task in tasks { task.found_at_first = rng.below(task.items + 1) }
  for _ in 0..5 {
    for i in 0..tasks.size {
      tasks[i].guess = tasks[i].items + rng.below(1_000)
      tasks[i].guessed_until = rng.below(length(tasks[..i]) + tasks[i].pace)
    }

    (told, lesson) = run(tasks, size, earlier)
    corrected_at = try tasks.map(task => task.guessed_until).max()
    if not earlier.is_empty() { expect_truth(tasks, told, since: corrected_at) }
    earlier.push(lesson)
  }
}
