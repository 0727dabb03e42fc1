// What a worker says about its stages. Every report has the whole tree, so nothing is lost when
// an older one is ignored.
import error
import json { Json }

const max_stages = 500
const max_levels = 8

pub type Phase = waiting | running | done
pub type Name = Text where 1 <= it.size <= 100
pub type Count = Int where 0 <= it < 1 << 53

pub data Reported is Json {
  name: Name,
  state: Phase,
  done: Count = 0,
  total: Count? = none,
  stages: List<Reported> = [],
}

pub fn Reported.has_counts(self) -> Bool { @done > 0 or @total is not none }

// Fails with 400 if the stages contradict themselves, or there are too many.
pub fn validate(stages: [Reported]) {
  count = validate_level(stages, parent: :running, level: 1)
  error.check(count <= max_stages, "A report may have {max_stages} stages.")
}

// Returns how many stages there are, at this level and below.
fn validate_level(stages: [Reported], parent: Phase, level: Int) -> Int {
  var names = Set<Text>(), count = stages.size
  for stage in stages {
    error.check(level <= max_levels, "Stages may be nested {max_levels} deep.")
    error.check(not names.has(stage.name), "Two stages with the same parent have the same name.")
    names.add(stage.name)

    error.check(
      parent is :running or stage.state == parent,
      "A stage that is waiting or done has a substage that isn't.",
    )
    error.check(
      stage.done <= (stage.total else stage.done),
      "A stage has done more than its total.",
    )
    error.check(
      stage.state is not :waiting or stage.done == 0,
      "A waiting stage has done some work.",
    )
    error.check(
      stage.stages.is_empty() or not stage.has_counts(),
      "A stage has both counts and substages.",
    )
    count += validate_level(stage.stages, stage.state, level + 1)
  }

  count
}
