// Sets each stage of a run beside the same stage in earlier runs of that kind of job. The proofs
// about stalls rest on this pairing.
import ./lessons { Lesson, Past }
import ./sizes { JobSize }
import ./stage { Stage, Tally }
import ./upcoming

pub data Compared {
  now: Tally,
  size: JobSize?,  // of this run's job
  earlier: List<Past>,

  // The reported substages in their order, and then any that are expected to turn up.
  stages: List<Compared>,

  // If a substage has no history, what such newcomers have taken the place of in each earlier run.
  replaced: List<Replaced> = [],
}

// An earlier run's time on substages that this run doesn't have. Its heirs are the substages of
// this run that it didn't have, and those with no history.
pub data Replaced { size: JobSize?, spent: Duration, heirs: Int }

// Whether an earlier run counts toward the stage's weight and time left. One that had no items
// doesn't show how long some take. It still counts for stalls.
fn Compared.goes_by(self, then: Past) -> Bool {
  (@now.total else 0) == 0 or then.stage.tally.total != 0
}

pub fn Compared.counted_runs(self) -> List<Past> { @earlier.filter(then => @goes_by(then)) }

pub fn Compared.has_history(self) -> Bool { @earlier.any(then => @goes_by(then)) }

// A substage's history, given its parent's: the substages of those that have its name.
pub spec fn namesakes(parents: [Past], name: Str) -> [Past] {
  parents.flat_map(parent => {
    parent.stage.stages
      .filter(it => it.name == name)
      .map(stage => Past { size: parent.size, stage })
  })
}

// Whether this stage, and each one under it, has been set beside its own history and no other's.
pub spec fn Compared.is_for(self, stage: Stage, size: JobSize?, earlier: [Past]) -> Bool {
  @now == stage.tally
    and @size == size
    and @earlier == earlier
    and @stages.size >= stage.stages.size
    and every i, substage in stage.stages {
      @stages[i].is_for(substage, size, namesakes(earlier, substage.name))
    }
}

// The history of the whole job, as a stage.
pub fn roots(earlier_runs: [Lesson]) -> List<Past> {
  claim result == earlier_runs.map(run => Past { size: run.size, stage: run.tree.value })

  var earlier = List<Past>()
  for run in earlier_runs { earlier.push(Past { size: run.size, stage: run.tree.value }) }
  earlier
}

pub fn compare(tree: Stage, size: JobSize?, earlier_runs: [Lesson]) -> Compared {
  from earlier_runs
  claim result.is_for(tree, size, roots(earlier_runs))

  compare_stage(tree, size, roots(earlier_runs))
}

fn compare_stage(stage: Stage, size: JobSize?, take earlier: List<Past>) -> Compared {
  from earlier
  claim result.is_for(stage, size, old earlier)

  // With no substages yet, the stage's own history covers all that's to come.
  if stage.stages.is_empty() {
    return Compared { now: stage.tally, size, earlier, stages: [] }
  }

  var by_name = Map<Text, List<Past>>()
  for runs_seen, parent in earlier {
    invariant every name: Text {
      (by_name.get(name) else []) == namesakes(earlier[..runs_seen], name)
    }

    for seen, substage in parent.stage.stages {
      invariant every name: Text {
        (by_name.get(name) else [])
          == namesakes(earlier[..runs_seen], name)
            + parent.stage.stages[..seen]
              .filter(it => it.name == name)
              .map(it => Past { size: parent.size, stage: it })
      }

      by_name.get_or_insert(substage.name, []).push(Past { size: parent.size, stage: substage })
    }
  }

  var stages = List<Compared>()
  for at, substage in stage.stages {
    invariant stages.size == at
    invariant every i in 0..at {
      stages[i].is_for(stage.stages[i], size, namesakes(earlier, stage.stages[i].name))
    }

    stages.push(compare_stage(substage, size, by_name.get(substage.name) else []))
  }

  expected = upcoming.substages(stage, earlier, by_name)
  stages.append(expected.names.map(name => unreported(size, by_name[name])))
  stages.grow_by(expected.unnamed, unreported(size, []))
  replaced = find_replaced(stages, earlier)
  Compared { now: stage.tally, size, earlier, stages, replaced }
}

fn unreported(size: JobSize?, take earlier: List<Past>) -> Compared {
  Compared { now: Tally {}, size, earlier, stages: [] }
}

// `earlier` is the history of these substages' parent.
fn find_replaced(substages: [Compared], earlier: [Past]) -> List<Replaced> {
  if substages.all(substage => substage.has_history()) { return [] }

  // This has the name of each substage that an earlier run had too, and whether it has a history.
  var kept = Map<Str, Bool>()
  for substage in substages {
    if substage.earlier.first() is some(then) { kept[then.stage.name] = substage.has_history() }
  }

  earlier.map(past => {
    then = past.stage
    var spent = if then.stages.is_empty() { then.tally.spent } else { 0s }, heirs = substages.size
    for substage in then.stages {
      match kept.get(substage.name) {
        none => spent += substage.tally.spent
        some(true) => heirs -= 1
        some(false) => {}
      }
    }

    Replaced { size: past.size, spent, heirs }
  })
}
