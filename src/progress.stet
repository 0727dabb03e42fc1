// Combines a tree of stages into one percentage, weighing each by how long it took in earlier runs.
import ./amounts { Precedent }
import ./history { Compared }
import ./stats { add_up, mean, median }

// Only a total or the worker's word says that a stage is nearly over. By its history alone, it's
// never taken to be further along than this.
pub const max_guessed_fraction = 0.9

// This keeps a tree of stages that took no time from weighing nothing at all.
const min_weight = 0.001

// The percentage to show for a job that's still running. When more work turns up, it holds where
// it was until the work done catches up.
pub fn steady_percent(shown: Int, fraction: F64) -> Int {
  require 0 <= shown <= 99
  claim shown <= result <= 99

  // The small addition keeps 29 of 100 from rounding down to 28.
  max(shown, (fraction * 100.0 + 1e-9).floor().to_int_clamped(0, 99))
}

// How much of a job is done, from 0 to 1.
pub fn fraction_done(job: Compared) -> F64 { weigh(job).fraction }

// A weight is in seconds, and is none for a stage that has no history.
data Weighed { weight: F64?, fraction: F64 }

fn weigh(stage: Compared) -> Weighed {
  if stage.stages.is_empty() {
    earlier = amounts.precedents(stage, :in_proportion)
    weight =
      median(earlier.map(then => then.expected_seconds())).map(seconds => max(seconds, min_weight))
    return Weighed { weight, fraction: fraction_of_leaf(stage, earlier, weight) }
  }

  // A substage with no history is taken to be like those that it replaced, or else its siblings.
  parts = stage.stages.map(substage => weigh(substage))
  like_siblings = mean(parts.filter_map(part => part.weight)) else min_weight
  usual = amounts.stand_in(stage, :in_proportion) else like_siblings

  gap = amounts.gap(stage)
  total = add_up(parts.map(part => part.weight else usual)) + gap
  done =
    add_up(parts.map(part => (part.weight else usual) * part.fraction)) + gap_passed(stage, gap)
  Weighed { weight: if stage.has_history() { total } else { none }, fraction: done / total }
}

// Only the clock says how much of a stage's time outside its substages is behind it.
fn gap_passed(stage: Compared, gap: F64) -> F64 {
  if stage.now.state is :done { return gap }
  outside = stage.now.spent - stage.stages.sum(substage => substage.now.spent)
  min(outside.float_seconds(), gap)
}

fn fraction_of_leaf(stage: Compared, earlier: [Precedent], usual_seconds: F64?) -> F64 {
  now = stage.now
  if now.state is :done { return 1.0 }
  if now.state is :waiting { return 0.0 }

  by_clock = usual_seconds.map(usual => now.spent.float_seconds() / usual) else 0.0
  match amounts.measure(stage) {
    :total(total) => {
      items = usual_goal(earlier) else F64(total)
      if items == 0.0 { 0.0 } else { F64(now.done) / items }
    }
    :count => {
      items = usual_goal(earlier) else 0.0
      min(if items > 0.0 { F64(now.done) / items } else { by_clock }, max_guessed_fraction)
    }
    :clock => min(by_clock, max_guessed_fraction)
  }
}

fn usual_goal(earlier: [Precedent]) -> F64? { median(earlier.map(then => then.goal())) }
