import ./runs { at, counting, done, run_of, running, waiting }

fn times(parent: Stage) -> List<Duration> { parent.stages.map(stage => stage.tally.spent) }

test "each stage is charged for the time that it ran" {
  tree = run_of([
    (2, [running("query"), waiting("render")]),
    (12, [done("query"), running("render", [counting("pages", 0, 8)])]),
    (42, [done("query"), running("render", [counting("pages", 6, 8), waiting("index")])]),
  ])
  expect tree.tally.spent == 42s and times(tree) == [10s, 30s]
  expect times(tree.stages[1]) == [30s, 0s]
  expect tree.stages[1].stages.map(stage => stage.is_discovered) == [false, true]
}

test "stages that ran side by side, or between two reports, share the time" {
  expect times(run_of([(0, [running("a"), running("b")]), (10, [done("a"), running("b")])]))
    == [5s, 5s]
  expect times(run_of([(9, [done("a"), done("b"), counting("c", 1, 2), running("d")])]))
    == [3s, 3s, 3s, 0s]
}

test "a report that changes nothing doesn't end a pause" {
  tree = run_of([
    (0, [counting("rows", 0, 9)]),
    (5, [counting("rows", 1, 9)]),
    (15, [counting("rows", 1, 9)]),
    (25, [counting("rows", 2, 9)]),
    (28, [counting("rows", 2, 9)]),
  ])
  expect tree.stages[0].tally.longest_pause == 20s and tree.stages[0].tally.changed_at == at(25)
  expect tree.tally.changed_at == at(25)
}

test "swapping one waiting substage for another ends a pause, and reordering them doesn't" {
  first: List<Reported> = [waiting("a"), waiting("b")]
  expect run_of([(1, first), (9, [waiting("a"), waiting("c")])]).tally.changed_at == at(9)
  expect run_of([(1, first), (9, [waiting("b"), waiting("a")])]).tally.changed_at == at(1)
}

test "a stage that's just called done keeps its counts and substages" {
  tree = run_of([
    (0, [running("render", [counting("pages", 0, 4)])]),
    (5, [running("render", [counting("pages", 3, 8)])]),
    (9, [done("render")]),
    (20, [done("render")]),
  ])
  pages = tree.stages[0].stages[0].tally
  expect pages is Tally { state: :done, done: 8, total: some(8), first_total: some(4), .. }
  expect pages.spent == 9s
}

test first_total_after {
  none, 10 => 10
  0, 10    => 10
  0, none  => none
  10, 50   => 10
  10, 4    => 4
  10, 0    => 0
  10, none => 10
}

test "success closes the stages that were still open" {
  cut_short = Reported { ..counting("a", 3, 4), state: :done }
  tree = run_of([(0, [cut_short, counting("b", 0, 4)])]).after_success(at(0), at(7))
  expect times(tree) == [0s, 7s] and tree.stages[1].tally.state is :done
}

test "no time is charged when the clock is set back" {
  expect times(run_of([(10, [running("a")]), (4, [running("a")]), (5, [done("a")])])) == [1s]
}
