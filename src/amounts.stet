// Turns a stage's earlier runs into the seconds and items that its weight and time left go by.
import ./growth { Guess, Sample }
import ./history { Compared }
import ./report { Count }
import ./stage { Stage, Tally }
import ./stats { median }

fn samples(stage: Compared, amount: fn(Stage) -> F64) -> List<Sample> {
  stage.counted_runs().map(then => Sample { size: then.size, amount: amount(then.stage) })
}

// What an amount would have been in each earlier run, had that been of this job's size.
pub fn resized(stage: Compared, guess: Guess, amount: fn(Stage) -> F64) -> List<F64> {
  growth.resize_all(samples(stage, amount), stage.size, guess)
}

// The time that a stage usually takes outside its substages, in seconds.
pub fn gap(stage: Compared) -> F64 {
  median(resized(stage, :in_proportion, then => gap_in(then).float_seconds())) else 0.0
}

// If a run had no substages, its time counts as replaced by this one's.
fn gap_in(then: Stage) -> Duration {
  if then.stages.is_empty() { return 0s }
  then.tally.spent - then.stages.sum(substage => substage.tally.spent)
}

// The seconds for each substage that has no history, if those have taken the place of others.
pub fn stand_in(parent: Compared, guess: Guess) -> F64? {
  shares = parent.replaced.map(then => {
    Sample { size: then.size, amount: then.spent.float_seconds() / F64(then.heirs) }
  })

  usual = try median(growth.resize_all(shares, parent.size, guess))
  if usual > 0.0 { usual } else { none }
}

// How many items a stage that's done had, or 0 if it didn't count them.
fn items_in(finished: Tally) -> F64 { F64(finished.total else finished.done) }

// The total that the numbers go by. Where most runs start at 0, a 0 says only that the stage hasn't
// found its items yet.
fn believed_total(stage: Compared) -> Count? {
  (now, earlier) = (stage.now, stage.earlier[..])
  if now.total != 0 or now.state is :done { return now.total }
  is_usual = 2 * earlier.count(then => then.stage.tally.started_at_zero) > earlier.size
  if is_usual { none } else { now.total }
}

// What shows how far along a stage is: its count out of a total, just its count, or only the clock.
pub type Measure = total(Count) | count | clock

pub fn measure(stage: Compared) -> Measure {
  if believed_total(stage) is some(total) { return :total(total) }
  if stage.now.done > 0 { :count } else { :clock }
}

// How many items a stage will have in the end, if its total grows as it did in an earlier run.
fn expected_items(stage: Compared, then: Tally) -> F64? {
  now = stage.now
  if now.state is :done and now.done > 0 { return items_in(now) }
  total = F64(try believed_total(stage))
  (first_now, first_then) = (F64(now.first_total else 0), F64(then.first_total else 0))
  if now.state is :done or first_then == 0.0 {
    total
  } else {
    max(total, first_now * items_in(then) / first_then)
  }
}

// An earlier run's time and items, and how many items this run will have, if its reports say.
pub data Precedent { seconds: F64, items: F64, items_now: F64? }

fn Precedent.goes_by_items(self) -> Bool { @items_now is not none and @items > 0.0 }

// How many items this run has to do: what its reports say, or else as many as that run had.
pub fn Precedent.goal(self) -> F64 { @items_now else @items }

// How many seconds the stage takes in all, if it goes at that earlier run's pace.
pub fn Precedent.expected_seconds(self) -> F64 {
  items_now = @items_now else return @seconds
  if @items == 0.0 { @seconds } else { @seconds * items_now / @items }
}

// The stage's earlier runs. Each is scaled to this job's size, unless its items will scale it.
pub fn precedents(stage: Compared, guess: Guess) -> List<Precedent> {
  var runs = stage.counted_runs().map(past => {
    then = past.stage.tally
    Precedent {
      seconds: then.spent.float_seconds(),
      items: items_in(then),
      items_now: expected_items(stage, then),
    }
  })

  if stage.size is none or runs.all(then => then.goes_by_items()) { return runs }

  seconds = resized(stage, guess, then => then.tally.spent.float_seconds())
  items = samples(stage, then => items_in(then.tally))

  // A run that didn't count its items doesn't show how they grow.
  item_growth = growth.learn(items.filter(then => then.amount > 0.0), stage.size, guess)
  for i, edit then in runs {
    if then.goes_by_items() { continue }
    then.seconds = seconds[i]
    if then.items > 0.0 { then.items = item_growth.resize(items[i]) }
  }

  runs
}
