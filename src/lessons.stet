// The runs that a kind has learned from, and which of them a job goes by.
import server/store
import ./sizes { JobSize }
import ./stage { Stage }

// How many runs a job goes by. A kind keeps as many in each band, and as many with no size.
pub const max_runs = 20

// A run that succeeded at its first attempt. Its tree is shared, so a copy is cheap.
pub data Lesson { size: JobSize?, tree: Frozen<Stage> }

// Earlier releases saved just the tree.
pub Lesson is store.Row {
  version = 2
  fn upgrade(take old: Stage) -> Lesson { Lesson(old, none) }
}

pub fn Lesson.new(take tree: Stage, size: JobSize?) -> Lesson {
  Lesson { size, tree: Frozen.of(tree) }
}

// The history of a job of this size. `kept` has its kind's runs, oldest first.
pub fn choose(kept: [Lesson], size: JobSize?) -> List<Lesson> {
  var sized = kept.filter(run => run.size is not none).reversed()
  if size is none or sized.is_empty() { return copy kept.last_items(max_runs) }
  sized.sort_by_int(run => sizes.distance(size, run.size))
  sized.truncate(max_runs)
  sized
}
