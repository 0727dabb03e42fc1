import ./lessons { Lesson }
import ./report { Name, Reported }
import ./runs { counting, done, in_turn, run_of, running, success_of, waiting }

// The percentage after a run's first report, which came after this many seconds.
fn percent(earlier: List<Lesson>, stages: List<Reported>, seconds: Int = 0) -> Int {
  tree = run_of([(0, copy stages), (seconds, stages)])
  steady_percent(0, fraction_done(history.compare(tree, none, earlier)))
}

// A run whose query took this long, and whose 100 pages then took 20 seconds.
fn export(query: Int) -> Lesson {
  success_of([
    (0, [running("query"), waiting("pages")]),
    (query, [done("query"), counting("pages", 0, 100)]),
    (query + 20, [done("query"), done("pages")]),
  ])
}

test "with no history, a stage's substages weigh the same" {
  expect percent([], []) == 0
  expect percent([], [done("a"), running("b", [done("c"), counting("d", 1, 2)])]) == 87
  expect percent([], [running("a"), counting("b", 5, none), counting("c", 0, 0)], 60) == 0
}

test "a stage weighs its median time, so one slow run doesn't count for much" {
  earlier = [export(70), export(9_000), export(80)]
  expect percent(earlier, [done("query"), counting("pages", 0, 100)]) == 80
  expect percent(earlier, [done("query"), counting("pages", 50, 100)]) == 90
}

test "a stage with more items weighs more" {
  expect percent([export(80)], [done("query"), counting("pages", 0, 1_200)]) == 25
}

test "a stage with no total goes by its history, but never all the way" {
  expect percent([export(80)], [running("query"), waiting("pages")], 40) == 40
  expect percent([export(80)], [running("query"), waiting("pages")], 4_000) == 72
  expect percent([export(80)], [done("query"), counting("pages", 50, none)]) == 90
  expect percent([export(80)], [done("query"), counting("pages", 5_000, none)]) == 98
}

test "a new stage weighs as much as its siblings do on average" {
  expect percent([export(80)], [done("query"), done("pages"), running("mail")]) == 66
}

test "new substages share their parent's weight" {
  expect percent([export(80)], [running("query", [done("a"), running("b")]), waiting("pages")])
    == 40
}

test "a stage's weight includes its time outside its substages" {
  earlier = success_of([
    (0, [running("query"), waiting("save")]),
    (100, [done("query"), running("save", [running("write")])]),
    (110, [done("query"), running("save", [done("write")])]),
    (200, [done("query"), done("save")]),
  ])
  expect percent([earlier], [done("query"), running("save", [running("write")])]) == 50
}

test "a stage keeps its weight when only some of its substages keep their names" {
  earlier = success_of([
    (0, [running("query"), waiting("save")]),
    (100, [done("query"), running("save", [running("open"), waiting("may")])]),
    (101, [done("query"), running("save", [done("open"), running("may")])]),
    (1_000, [done("query"), done("save")]),
  ])
  expect percent([earlier], [done("query"), running("save", [running("open"), waiting("june")])])
    == 10
}

// A run whose two stages took ten seconds each.
fn two_tables(first: Name, second: Name) -> Lesson {
  success_of([
    (0, [running(first), waiting(second)]),
    (10, [done(first), running(second)]),
    (20, [done(first), done(second)]),
  ])
}

test "a new stage doesn't get the time of those that its siblings have replaced" {
  earlier = [two_tables("a", "b"), two_tables("c", "d"), two_tables("e", "f")]
  expect percent(earlier, [done("new"), running("a")]) == 50
}

test "a stage that earlier runs discovered is expected, until the run has passed it" {
  earlier = success_of([
    (0, [running("a")]),
    (10, [done("a"), running("b")]),
    (70, [done("a"), done("b"), running("c")]),
    (100, [done("a"), done("b"), done("c")]),
  ])
  expect percent([earlier], [done("a")]) == 10
  expect percent([earlier], [done("a"), running("c")]) == 25

  // A new stage isn't taken for it under another name, once two runs have had it.
  expect percent([earlier, earlier], [done("a"), done("new")]) == 32

  // It isn't expected if only half of the runs had it.
  short = success_of([(0, [running("a")]), (10, [done("a")])])
  expect percent([earlier, short], [counting("a", 1, 2)]) == 50
}

// A run that announced `a` to `d` in turn, and spent ten seconds on each.
fn announced() -> Lesson {
  names: List<Name> = ["a", "b", "c", "d"]
  success_of(List.filled_by(5, i => (10 * i, in_turn(names.first_items(i + 1), i))))
}

test "a run that an earlier release saved is taken to have listed its stages as they began" {
  var tree = copy announced().tree.value
  for edit each in tree.stages { each.turn = none }
  for earlier in [announced(), Lesson(tree, none)] {
    expect percent([earlier], [running("b"), done("a")]) == 25
    expect percent([earlier], [running("c"), done("a")]) == 33
  }
}

test "of the stages that began in one report, those that were done came before those running" {
  earlier = success_of([
    (0, [running("a")]),
    (30, [running("d"), done("c"), done("b"), done("a")]),
    (40, [done("d"), done("c"), done("b"), done("a")]),
  ])
  expect percent([earlier], [done("a"), running("b")]) == 25
  expect percent([earlier], [done("a"), running("c")]) == 25
  expect percent([earlier], [done("a"), running("d")]) == 50
}

test "beginning a stage that earlier runs left waiting passes over nothing" {
  earlier = success_of([
    (0, [running("a"), waiting("extra")]),
    (10, [done("a"), running("b"), waiting("extra")]),
    (40, [done("a"), done("b"), waiting("extra")]),
  ])
  expect percent([earlier], [done("a"), done("extra")]) == 25
}

// What a worker reports once it has opened its archive and read some of that day's files.
fn files(day: Int, finished: Int) -> List<Reported> {
  List.filled_by(finished + 1, i => done(if i == 0 { "open" } else { "day {day}, file {i}" }))
}

// A run that opened its archive and then found nine files, and spent ten seconds on each step.
fn nine_files(day: Int) -> Lesson {
  success_of(List.filled_by(10, i => (10 * (i + 1), files(day, i))))
}

test "stages that are discovered under new names in each run are expected too" {
  (runs, finished) = (each(1, 2, 5), each(0, 4, 8))
  expect percent(List.filled_by(runs, nine_files), files(9, finished)) == 10 * (finished + 1)
}

test "a stage that earlier runs planned, and this one doesn't, isn't expected" {
  expect percent([export(80)], [counting("query", 1, 2)]) == 50
}

test "a total that grew in earlier runs is expected to grow again" {
  earlier = success_of([(0, [counting("crawl", 0, 10)]), (50, [counting("crawl", 50, 50)])])
  expect percent([earlier], [counting("crawl", 20, 20)]) == 20
}

test "stages that took no time still add up" {
  instant = success_of([(0, [done("a"), done("b")])])
  expect percent([instant], [done("a"), waiting("b")]) == 50
}
