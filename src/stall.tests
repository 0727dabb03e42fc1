import ./lessons { Lesson }
import ./report { Reported }
import ./runs { at, counting, done, run_of, running, success_of, waiting }

expect limit_for([]) == 5m
expect limit_for([0s]) == 10s
expect limit_for([1h, 20s]) == 2h
expect limit_for(List.filled_by(10, i => if i == 3 { 9h } else { 1m })) == 2m

// Nine runs have no worst tenth, and twenty have two in theirs.
expect limit_for(List.filled_by(9, i => if i == 3 { 9h } else { 1m })) == 18h
expect limit_for(List.filled_by(20, i => 1m * (20 - i))) == 36m

// A run whose query takes an hour, and whose rows then come every 20 seconds.
fn earlier_run() -> Lesson {
  success_of([
    (0, [running("query"), waiting("rows")]),
    (3_600, [done("query"), counting("rows", 0, 2)]),
    (3_620, [done("query"), counting("rows", 1, 2)]),
    (3_640, [done("query"), done("rows")]),
  ])
}

// Whether a job is stalled, and which of its stages are, this long after its only report.
fn flags(stages: List<Reported>, seconds: Int) -> (Bool, List<Text>) {
  (tree, now) = (run_of([(0, stages)]), at(seconds))
  earlier: List<Lesson> = [earlier_run()]
  compared = history.compare(tree, none, earlier)
  var stalled = List<Text>()
  for i, stage in tree.stages {
    if is_stalled(stage, compared.stages[i], now) { stalled.push(stage.name) }
  }

  (any_is_stalled(tree, compared, now), stalled)
}

test "each stage is judged by its own history" {
  expect flags([running("query"), waiting("rows")], 7_200) == (false, [])
  expect flags([running("query"), waiting("rows")], 7_201) == (true, ["query"])
  expect flags([done("query"), counting("rows", 1, 9)], 40) == (false, [])
  expect flags([running("query"), counting("rows", 1, 9)], 41) == (true, ["rows"])
}

test "a stage with no history is given five minutes" {
  expect flags([running("mail")], 300) == (false, [])
  expect flags([running("mail")], 301) == (true, ["mail"])
}

test "a stalled substage is flagged in place of its parent" {
  expect flags([running("rows", [running("new")])], 300) == (false, [])
  expect flags([running("rows", [running("new")])], 301) == (true, [])
}

test "a job can stall between its stages" {
  expect flags([done("query"), waiting("rows")], 7_201) == (true, [])
}

// The pauses that a job of this size goes by, after one run of another that paused for this long.
fn pauses_after(pause: Duration, then: JobSize, size: JobSize) -> List<Duration> {
  earlier = [success_of([(pause.seconds(), [])], then)]
  pauses_of(history.compare(run_of([]), size, earlier))
}

test "a pause is stretched as far as a day, and never shortened" {
  expect pauses_after(10s, 4_000, 9_000) == [22.5s]
  expect pauses_after(10s, 9_000, 4_000) == [10s]
  expect pauses_after(13h, 1, 2) == [24h]
  expect pauses_after(30h, 1, 999_999_999_999) == [30h]
  expect pauses_after(1h, 333_333_333_333, 999_999_999_999) == [3h]
}
