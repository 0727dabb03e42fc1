import bytes
import ./runs { counting, done, run_of }

// The sizes of the runs that a job goes by, given those that are kept, oldest first.
fn chosen(kept: List<JobSize?>, size: JobSize?) -> List<JobSize?> {
  choose(kept.map(then => Lesson(run_of([]), then)), size).map(run => run.size)
}

test "a sized job goes by its own band, then the nearest, the larger first, and the newest first" {
  expect chosen([500, 50, 5_000, none, 5, 50_000, 999, 10, 1_000, 100], 500)
    == [100, 999, 500, 1_000, 5_000, 10, 50, 50_000, 5]
}

test "a sized job goes by at most 20 runs, and its own band's are never crowded out" {
  others: List<JobSize?> = List.filled_by(20, i => JobSize.of(10 + i))
  own: List<JobSize?> = [50_000, 50_000]
  expect chosen(own + others, 10_000) == own + others[2..].reversed()
}

test "a job with no size goes by the latest 20 runs, sized or not" {
  kept: List<JobSize?> = List.filled_by(30, i => JobSize.of(i % 3 * 10.pow(i % 7)))
  expect chosen(kept, none) == kept[10..]
}

test "a sized job goes by runs with no size only while there are no others" {
  expect chosen([none, none], 7_000) == [none, none]
  expect chosen([none, 1, none], 7_000) == [1]
}

test "a tree that an earlier release saved is a run with no size" {
  tree = run_of([(0, [counting("rows", 1, 2)]), (20, [done("rows")])])
  var saved = List<u8>()
  bytes.write_row(tree, edit saved)
  expect bytes.read_row<Lesson>(saved) == Lesson(tree, none)
}
