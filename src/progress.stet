// Combines a tree of stages into one percentage.
import ./stage { Stage }

// The percentage to show for a job that's still running. When more work turns up, it holds where
// it was until the work done catches up.
pub fn steady_percent(shown: Int, fraction: F64) -> Int {
  require 0 <= shown <= 99
  claim shown <= result <= 99

  // The small addition keeps 29 of 100 from rounding down to 28.
  max(shown, (fraction * 100.0 + 1e-9).floor().to_int_clamped(0, 99))
}

// How much of a stage is done, from 0 to 1.
pub fn fraction_done(stage: Stage) -> F64 {
  if stage.tally.state is :done { return 1.0 }
  if not stage.stages.is_empty() {
    return stage.stages.sum(each => fraction_done(each)) / F64(stage.stages.size)
  }

  total = stage.tally.total else 0
  if total == 0 { 0.0 } else { F64(stage.tally.done) / F64(total) }
}
