import random
import ./lessons { Lesson }
import ./report { Name, Reported }
import ./runs {
  Script, at, counting, done, in_turn, one_by_one, percent_of, run_of, running, success_of, waiting,
}
import ./sizes { JobSize }
import ./stats

// The seconds left, earliest to latest, for a run that goes from `first` to `second` in `seconds`.
fn left(
  earlier: List<Lesson>,
  first: List<Reported>,
  seconds: Int,
  second: List<Reported>,
) -> List<Int>? {
  now = at(seconds)
  found = try of_job(history.compare(run_of([(0, first), (seconds, second)]), none, earlier), now)
  [found.earliest, found.likely, found.latest].map(time => ((time - now).ms() + 500) / 1_000)
}

fn rows(so_far: Int, total: Int = 100) -> List<Reported> { [counting("rows", so_far, total)] }

fn rows_in(seconds: Int) -> Lesson { success_of([(0, rows(0)), (seconds, rows(100))]) }

test "a first run has no estimate until it has a pace" {
  expect left([], rows(0), 10, rows(0)) is none
  expect left([], [running("a")], 10, [running("a")]) is none
  expect left([], rows(0), 10, rows(20)) == [20, 40, 80]
}

test "a stage about which nothing is known is guessed from its siblings, and widely" {
  expect left([], [running("a"), waiting("b")], 40, [done("a"), running("b")]) == [10, 40, 160]
}

test "a substage with a new name is given the time of those that it has replaced" {
  earlier = success_of([
    (0, [running("open"), waiting("may")]),
    (1, [done("open"), running("may")]),
    (901, [done("open"), done("may")]),
  ])
  expect left([earlier], [running("open"), waiting("june")], 1, [done("open"), running("june")])
    == [225, 900, 3_600]
}

test "the range narrows as more runs agree, and widens if they don't" {
  expect left([rows_in(100)], [], 0, []) == [50, 100, 200]
  expect left(List.filled(18, rows_in(100)), [], 0, []) == [87, 100, 115]
  expect left(List.filled_by(18, i => rows_in(if i < 5 { 300 } else { 100 })), [], 0, [])
    == [87, 100, 345]
}

test "history is scaled to the number of items, and blended with this run's pace" {
  expect left([rows_in(100)], rows(0, 300), 0, rows(0, 300)) == [150, 300, 600]
  expect left([rows_in(100)], rows(0), 75, rows(25)) == [75, 150, 300]
}

test "a stage with no total that overruns is never said to be over" {
  expect left([rows_in(100)], [running("rows")], 900, [running("rows")]) == [0, 100, 450]
}

test "time that earlier runs spent after their last stage is allowed for" {
  earlier = success_of([(0, rows(0)), (10, [done("rows")]), (70, [done("rows")])])
  expect left([earlier], rows(0), 10, [done("rows")]) == [30, 60, 120]
}

test "a job with no work left is given a moment to finish" {
  expect left([], rows(0), 10, rows(100)) == [0, 0, 5]
}

test "a wait of centuries gives no estimate" {
  expect left([], rows(0, (1 << 53) - 1), 10, rows(1, (1 << 53) - 1)) is none
}

// What a worker reports `elapsed` seconds into a job whose stages take these times. It queries,
// renders `pages` pages, and only announces its upload when it gets there.
fn export_at(elapsed: Int, times: [Int; 3], pages: Int) -> List<Reported> {
  if elapsed < times[0] {
    return [running("query"), Reported { ..waiting("pages"), total: pages }]
  }

  rendered = pages * (elapsed - times[0]) / times[1]
  if rendered < pages { return [done("query"), counting("pages", rendered, pages)] }
  [done("query"), done("pages"), running("upload")]
}

test "over exports of varied size and speed, the range holds and the percentage tracks the time" {
  var rng = random.new(each(1..=3)), earlier = List<Lesson>()
  var looks = 0, hits = 0, points_off = 0
  for run in 0..30 {
    (pages, slowness) = (200 + rng.below(1_800), 70 + rng.below(60))
    times = [30 + rng.below(40), pages * slowness / 400, 60 + rng.below(60)]
    end = 1s * times.sum()
    reports =
      List.filled_by(times.sum().ceil_div(10), i => (10s * i, export_at(10 * i, times, pages)))

    var percent = 0
    lesson = Script { reports, end }.replay(none, earlier.last_items(20), (time, job) => {
      if run < 5 { return }

      found = of_job(job, at(0) + time) else panic("there's history to go by")
      percent = percent_of(job, shown: percent)
      looks += 1
      if found.earliest <= at(0) + end <= found.latest { hits += 1 }
      points_off += (percent - 100 * time.seconds() / end.seconds()).abs()
      if end - time > 100s { expect found.latest - found.earliest < end - time + 60s }
    })

    earlier.push(lesson)
  }

  expect 100 * hits >= 85 * looks
  expect points_off <= 4 * looks
}

// The seconds left, earliest to latest, after a sized job's first report.
fn left_at_size(earlier: List<Lesson>, size: JobSize, stages: List<Reported>) -> List<Int>? {
  found = try of_job(history.compare(run_of([(0, stages)]), size, earlier), at(0))
  [found.earliest, found.likely, found.latest].map(time => (time.ms() + 500) / 1_000)
}

fn one_stage(name: Name, seconds: Int, size: JobSize) -> Lesson {
  success_of([(0, [running(name)]), (seconds, [done(name)])], size)
}

test "each guess's range allows for size making no difference, even under a new name" {
  small = one_stage("a", 40, 100)
  expect left_at_size([small], 1_000, [running("a")]) == [20, 400, 800]
  expect left_at_size([small], 10, [running("a")]) == [2, 4, 80]
  expect left_at_size([small], 1_000, [running("new")]) == [20, 400, 800]
  expect left_at_size([small], 1_000, [running("a"), waiting("new")]) == [30, 800, 2_400]

  names: List<Name> = ["a", "old"]
  both =
    success_of([(0, in_turn(names, 0)), (40, in_turn(names, 1)), (120, in_turn(names, 2))], 100)
  expect left_at_size([both], 1_000, [running("a"), waiting("new")]) == [40, 1_200, 4_000]

  // One stage was seen in a smaller job, and the other in a larger.
  expect left_at_size([small, one_stage("b", 400, 10_000)], 1_000, [running("a"), waiting("b")])
    == [40, 440, 1_600]
}

test "a total doesn't stop size from scaling a run that counted nothing" {
  expect left_at_size([one_stage("rows", 40, 100)], 1_000, rows(0)) == [20, 400, 800]
}

test "a stage that counts with no total expects as many items as its job's size suggests" {
  earlier = [JobSize(1_000), JobSize(2_000)].map(size => {
    success_of(
      [(0, [running("rows")]), (size / 10 + 50, [counting("rows", size + 500, none)])],
      size,
    )
  })

  tree = run_of([(0, [running("rows")]), (250, [counting("rows", 2_500, none)])])
  compared = history.compare(tree, 9_500, earlier)
  expect percent_of(compared) == 25
  expect of_job(compared, at(250))?.likely == at(1_000)
}

test "over exports of sizes from 100 to 99,999, the first estimates are close and mostly hold" {
  var rng = random.new(each(1..=5)), kept = List<Lesson>()
  var hits = 0, errors = List<F64>(), widths = List<F64>()
  names: List<Name> = ["connect", "query", "upload"]
  for run in 0..240 {
    size = JobSize(try F64(10.0).pow(2.0 + 3.0 * rng.float()).floor().to_int())
    times = [5.0, 2.0 + 0.01 * F64(size), 0.005 * F64(size)].map(usual => {
      Duration.from_float_seconds(usual * (0.85 + 0.3 * rng.float())) else panic("it's a time")
    })

    // Its last report calls every stage done.
    script = one_by_one(names, times + [0s])
    var first: Estimate? = none
    lesson = script.replay(size, lessons.choose(kept, size), (time, job) => {
      if time == 0s { first = of_job(job, at(0)) }
    })

    kept.push(lesson)
    if run < 40 { continue }

    (found, end, length) = (try first, at(0) + script.end, script.end.float_seconds())
    if found.earliest <= end <= found.latest { hits += 1 }
    errors.push((found.likely - end).float_seconds().abs() / length)
    widths.push((found.latest - found.earliest).float_seconds() / length)
  }

  expect hits >= 170 and (try stats.median(errors)) < 0.1 and (try stats.median(widths)) < 1.0
}

test "a run that counted nothing isn't given the items of those that did" {
  counted = [(100, 90), (1_000, 10)].map(((size, items)) => {
    success_of([(0, [running("rows")]), (10, rows(items, items))], JobSize(size))
  })

  earlier = [one_stage("rows", 10, 100)] + counted
  compared = history.compare(run_of([(0, rows(0))]), 100, earlier)
  expect amounts.precedents(compared.stages[0], :in_proportion)[0].items == 0.0
}
