// Compares the estimates that jobs were given with when they really finished.
import json { Json }
import ./estimate { Estimate }
import ./sizes { JobSize }
import ./stats { median }

// An estimate as it was made, and the percentage that the job showed then.
pub data Forecast { percent: Int, estimate: Estimate }

// Which tenth of a job's progress a percentage is in.
fn tenth_of(percent: Int) -> Int { percent / 10 }

pub fn Forecast.tenth(self) -> Int { tenth_of(@percent) }

// The record of one job that succeeded. It has no owner or input, so it outlasts the job.
pub data Review {
  job_id: Text,
  finished_at: Moment,
  forecasts: List<Forecast>,
  size: JobSize? = none,
}

pub type Verdict = early | in_range | late

pub fn verdict(estimate: Estimate, finished_at: Moment) -> Verdict {
  claim (result is :in_range) == (estimate.earliest <= finished_at <= estimate.latest)
  claim (result is :late) == (finished_at > estimate.latest)

  if finished_at < estimate.earliest { return :early }
  if finished_at > estimate.latest { :late } else { :in_range }
}

// One estimate, and how it turned out. `error_seconds` is how long after its likely time the job
// finished.
pub data Scored is Json { percent: Int, estimate: Estimate, finished: Verdict, error_seconds: F64 }

pub fn Review.scored(self) -> List<Scored> {
  @forecasts.map(forecast => Scored {
    percent: forecast.percent,
    estimate: forecast.estimate,
    finished: verdict(forecast.estimate, @finished_at),
    error_seconds: (@finished_at - forecast.estimate.likely).float_seconds(),
  })
}

// A wide range is easy to hit, so the ranges' width is given beside the hits.
pub data Score {
  estimates: Int,
  in_range: Int,
  finished_early: Int,
  finished_late: Int,
  median_error_seconds: F64?,
  median_absolute_error_seconds: F64?,
  median_range_seconds: F64?,
}

pub Score is Json { writes_null = true }

fn score(all: [Scored]) -> Score {
  claim result.in_range + result.finished_early + result.finished_late == result.estimates

  Score {
    estimates: all.size,
    in_range: all.count(each => each.finished is :in_range),
    finished_early: all.count(each => each.finished is :early),
    finished_late: all.count(each => each.finished is :late),
    median_error_seconds: median_to_ms(all.map(each => each.error_seconds)),
    median_absolute_error_seconds: median_to_ms(all.map(each => each.error_seconds.abs())),
    median_range_seconds: median_to_ms(
      all.map(each => (each.estimate.latest - each.estimate.earliest).float_seconds())
    ),
  }
}

fn median_to_ms(seconds: [F64]) -> F64? { median(seconds)?.round_to(3) }

pub data Tenth { from_percent: Int, score: Score }
pub data Summary { runs: Int, overall: Score, by_progress: List<Tenth> }
pub Summary is Json { writes_null = true }

pub fn summarize(reviews: [Review]) -> Summary {
  all = reviews.flat_map(review => review.scored())
  by_progress = List.filled_by(10, tenth => {
    within = all.filter(each => tenth_of(each.percent) == tenth)
    Tenth { from_percent: tenth * 10, score: score(within) }
  })

  Summary { runs: reviews.size, overall: score(all), by_progress }
}
