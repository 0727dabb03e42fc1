// The runs that a kind has learned from, and which of them a job goes by.
import server/store
import ./sizes { JobSize }
import ./stage { Stage }

// How many runs a job goes by. A kind keeps as many in each band, and as many with no size.
pub const max_runs = 20

// A run that succeeded at its first attempt. Its tree is shared, so a copy is cheap.
pub data Lesson { size: JobSize?, tree: Frozen<Stage> }

// Earlier releases saved just the tree.
pub Lesson is store.Row {
  version = 2
  fn upgrade(take old: Stage) -> Lesson { Lesson(old, none) }
}

pub fn Lesson.new(take tree: Stage, size: JobSize?) -> Lesson {
  Lesson { size, tree: Frozen.of(tree) }
}

// A stage in an earlier run, and the size of that run's job.
pub data Past { size: JobSize?, stage: read Stage }

// The history of a job of this size. `kept` has its kind's runs, oldest first.
pub fn choose(kept: [Lesson], size: JobSize?) -> List<Lesson> {
  claim result.size <= 20 and every run in result { kept.has(run) }
  claim if size is none or every run in kept { run.size is none } {
    result == kept.last_items(20)
  } else {
    every run in result { run.size is not none }
  }

  // No other band's runs crowd out the job's own.
  claim if size is some(own) and kept.count(run => sizes.is_in_band(run.size, own)) <= 20 {
    every run in kept { not sizes.is_in_band(run.size, own) or result.has(run) }
  }

  var sized = kept.filter(run => run.size is not none).reversed()
  if size is none or sized.is_empty() { return copy kept.last_items(max_runs) }
  sized.sort_by_int(run => sizes.distance(size, run.size))
  proof own_band_is_first(sized, size)
  sized.truncate(max_runs)
  sized
}

proof fn own_band_is_first(runs: [Lesson], size: JobSize?) {
  require every i in 0..runs.size {
    every j in 0..i {
      sizes.distance(size, runs[j].size) <= sizes.distance(size, runs[i].size)
    }
  }

  claim if size is some(own) {
    every i, run in runs {
      not sizes.is_in_band(run.size, own) or i < runs.count(it => sizes.is_in_band(it.size, own))
    }
  }

  if runs.last() is some(last) and size is some(own) {
    own_band_is_first(runs[..runs.size - 1], size)
  }
}
