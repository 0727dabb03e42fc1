import ./runs { at }

// A job that finished at this second, having been told 90 to 120, and most likely 100.
fn finished_at(second: Int, percent: Int) -> Review {
  estimate = Estimate {
    made_at: at(0),
    earliest: at(90),
    likely: at(100),
    latest: at(120),
    runs: 3,
  }

  Review { job_id: "1", finished_at: at(second), forecasts: [Forecast { percent, estimate }] }
}

test "estimates are scored in all, and by how far along the job was" {
  summary = summarize([
    finished_at(89, 0),
    finished_at(90, 9),
    finished_at(120, 10),
    finished_at(121, 99),
    finished_at(500, 99),
  ])
  expect summary.overall == Score {
    estimates: 5,
    in_range: 2,
    finished_early: 1,
    finished_late: 2,
    median_error_seconds: 20.0,
    median_absolute_error_seconds: 20.0,
    median_range_seconds: 30.0,
  }

  expect summary.by_progress.map(tenth => tenth.score.estimates) == [2, 1, 0, 0, 0, 0, 0, 0, 0, 2]

  first = summary.by_progress[0].score
  expect first.median_error_seconds == -10.5 and first.median_absolute_error_seconds == 10.5
  expect summary.by_progress[5].score.median_error_seconds is none
}
