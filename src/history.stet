// Sets each stage of a run beside the same stage in earlier runs of that kind of job.
import ./growth { Guess, Sample }
import ./lessons { Lesson, Past }
import ./report { Count }
import ./sizes { JobSize }
import ./stage { Stage, Tally }
import ./stats { median }
import ./upcoming

pub data Compared {
  now: Tally,
  size: JobSize?,  // of this run's job
  earlier: List<Past>,

  // The reported substages in their order, and then any that are expected to turn up.
  stages: List<Compared>,

  // The seconds that each earlier run leaves for each substage that has no history, if there's one.
  shares: List<Sample> = [],
}

// A substage's history, given its parent's: the substages of those that have its name.
pub spec fn namesakes(parents: [Past], name: Str) -> [Past] {
  parents.flat_map(parent => {
    parent.stage.stages
      .filter(it => it.name == name)
      .map(stage => Past { size: parent.size, stage })
  })
}

// Whether this stage, and each one under it, has been set beside its own history and no other's.
pub spec fn Compared.is_for(self, stage: Stage, size: JobSize?, earlier: [Past]) -> Bool {
  @now == stage.tally
    and @size == size
    and @earlier == earlier
    and @stages.size >= stage.stages.size
    and every i, substage in stage.stages {
      @stages[i].is_for(substage, size, namesakes(earlier, substage.name))
    }
}

// The history of the whole job, as a stage.
pub fn roots(earlier_runs: [Lesson]) -> List<Past> {
  claim result == earlier_runs.map(run => Past { size: run.size, stage: run.tree.value })

  var earlier = List<Past>()
  for run in earlier_runs { earlier.push(Past { size: run.size, stage: run.tree.value }) }
  earlier
}

pub fn compare(tree: Stage, size: JobSize?, earlier_runs: [Lesson]) -> Compared {
  from earlier_runs
  claim result.is_for(tree, size, roots(earlier_runs))

  compare_stage(tree, size, roots(earlier_runs))
}

// allow(may-not-terminate): it goes down a report's tree, and an expected stage has no substages.
fn compare_stage(stage: Stage, size: JobSize?, take earlier: List<Past>) -> Compared {
  from earlier
  claim result.is_for(stage, size, old earlier)

  // With no substages yet, the stage's own history covers all that's to come.
  if stage.stages.is_empty() {
    return Compared { now: stage.tally, size, earlier, stages: [] }
  }

  var by_name = Map<Text, List<Past>>()
  for runs_seen, parent in earlier {
    invariant every name: Text {
      (by_name.get(name) else []) == namesakes(earlier[..runs_seen], name)
    }

    for seen, substage in parent.stage.stages {
      invariant every name: Text {
        (by_name.get(name) else [])
          == namesakes(earlier[..runs_seen], name)
            + parent.stage.stages[..seen]
              .filter(it => it.name == name)
              .map(it => Past { size: parent.size, stage: it })
      }

      by_name.get_or_insert(substage.name, []).push(Past { size: parent.size, stage: substage })
    }
  }

  var stages = List<Compared>()
  expected = upcoming.substages(stage, earlier, by_name)
  substages = stage.stages + expected.named
  for at, substage in substages {
    invariant stages.size == at
    invariant every i in 0..at {
      stages[i].is_for(substages[i], size, namesakes(earlier, substages[i].name))
    }

    stages.push(
      if by_name.get(substage.name) is some(same) {
        compare_stage(substage, size, same)
      } else {
        compare_stage(substage, size, [])
      }
    )
  }

  stages.grow_by(expected.unnamed, Compared { now: Tally {}, size, earlier: [], stages: [] })
  has_newcomers = stages.any(substage => not substage.has_history())
  shares = if has_newcomers { shares_for(substages, stages, earlier) } else { [] }
  Compared { now: stage.tally, size, earlier, stages, shares }
}

// Whether an earlier run counts toward the stage's weight and time left. One that had no items
// doesn't show how long some take. It still counts for stalls.
fn Compared.goes_by(self, then: Past) -> Bool {
  (@now.total else 0) == 0 or then.stage.tally.total != 0
}

fn Compared.counted_runs(self) -> List<Past> { @earlier.filter(then => @goes_by(then)) }

pub fn Compared.has_history(self) -> Bool { @earlier.any(then => @goes_by(then)) }

// The time that it usually takes outside its substages, in seconds.
pub fn Compared.gap(self) -> F64 {
  median(@resized(:in_proportion, then => gap_in(then).float_seconds())) else 0.0
}

// If a run had no substages, its time counts as replaced by this one's.
fn gap_in(then: Stage) -> Duration {
  if then.stages.is_empty() { return 0s }
  then.tally.spent - then.stages.sum(substage => substage.tally.spent)
}

// The seconds for a newcomer. Each earlier run's time on other substages than these is shared among
// all of these that it didn't have, of which a newcomer is always one. `compared` has the same
// substages, and then the unnamed ones.
fn shares_for(substages: [Stage], compared: [Compared], earlier: [Past]) -> List<Sample> {
  var has_history = Map<Text, Bool>()
  for i, substage in substages { has_history[substage.name] = compared[i].has_history() }
  earlier.map(past => {
    then = past.stage
    replaced = if then.stages.is_empty() {
      then.tally.spent
    } else {
      then.stages.sum(it => if has_history.has(it.name) { 0s } else { it.tally.spent })
    }

    in_both = then.stages.count(substage => has_history.get(substage.name) == true)
    heirs = F64(compared.size - in_both)
    Sample { size: past.size, amount: replaced.float_seconds() / heirs }
  })
}

// The seconds for each substage that has no history, if those have taken the place of others.
pub fn Compared.stand_in(self, guess: Guess) -> F64? {
  usual = try median(growth.resize_all(@shares, @size, guess))
  if usual > 0.0 { usual } else { none }
}

// How many items a stage that's done had, or 0 if it didn't count them.
pub fn items_in(finished: Tally) -> F64 { F64(finished.total else finished.done) }

// The total that the numbers go by. Where most runs start at 0, a 0 says only that the stage hasn't
// found its items yet.
pub fn Compared.believed_total(self) -> Count? {
  if @now.total != 0 or @now.state is :done { return @now.total }
  is_usual = 2 * @earlier.count(then => then.stage.tally.started_at_zero) > @earlier.size
  if is_usual { none } else { @now.total }
}

// How many items a stage will have in the end, if its total grows as it did in an earlier run.
fn Compared.expected_items(self, then: Tally) -> F64? {
  now = @now
  if now.state is :done and now.done > 0 { return items_in(now) }
  total = F64(try @believed_total())
  (first_now, first_then) = (F64(now.first_total else 0), F64(then.first_total else 0))
  if now.state is :done or first_then == 0.0 {
    total
  } else {
    max(total, first_now * items_in(then) / first_then)
  }
}

fn Compared.samples(self, amount: fn(Stage) -> F64) -> List<Sample> {
  @counted_runs().map(then => Sample { size: then.size, amount: amount(then.stage) })
}

// What an amount would have been in each earlier run, had that been of this job's size.
pub fn Compared.resized(self, guess: Guess, amount: fn(Stage) -> F64) -> List<F64> {
  growth.resize_all(@samples(amount), @size, guess)
}

// An earlier run's time and items, and how many items this run will have, if its reports say.
pub data Precedent { seconds: F64, items: F64, items_now: F64? }

fn Precedent.goes_by_items(self) -> Bool { @items_now is not none and @items > 0.0 }

// How many seconds the stage takes in all, if it goes at that earlier run's pace.
pub fn Precedent.expected_seconds(self) -> F64 {
  items_now = @items_now else return @seconds
  if @items == 0.0 { @seconds } else { @seconds * items_now / @items }
}

// The stage's earlier runs. Each is scaled to this job's size, unless its items will scale it.
pub fn Compared.precedents(self, guess: Guess) -> List<Precedent> {
  var precedents = @counted_runs().map(past => {
    then = past.stage.tally
    Precedent {
      seconds: then.spent.float_seconds(),
      items: items_in(then),
      items_now: @expected_items(then),
    }
  })

  if @size is none or precedents.all(then => then.goes_by_items()) { return precedents }

  seconds = @resized(guess, then => then.tally.spent.float_seconds())
  items = @samples(then => items_in(then.tally))

  // A run that didn't count its items doesn't show how they grow.
  item_growth = growth.learn(items.filter(then => then.amount > 0.0), @size, guess)
  for i, edit then in precedents {
    if then.goes_by_items() { continue }
    then.seconds = seconds[i]
    if then.items > 0.0 { then.items = item_growth.resize(items[i]) }
  }

  precedents
}
