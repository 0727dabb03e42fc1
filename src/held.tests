// Jobs that a worker holds, for tests that run no server.
import ./job { Holder, Job }
import ./lessons { Lesson }
import ./report { Reported }

// Will's hold on a job that he was the first to claim.
pub const will = Holder { worker: "will", attempt: 1 }

// Returns the job after a claim with a lease of a minute, by default as soon as it was queued.
pub fn claimed(
  take job: Job,
  earlier: [Lesson] = [],
  worker: Str = "will",
  now: Moment? = none,
) -> Job {
  _ = job.start(worker, 1m, earlier, now else job.created_at, uptime: 1h)
  job
}

// Returns a queued job after Will has claimed it and sent one report, both at once.
pub fn with_report(take queued: Job, sequence: Int, take stages: List<Reported>) -> Job {
  var job = claimed(queued)
  applied = job.report(will, sequence, stages, [], job.created_at) catch _ { panic("he holds it") }
  expect applied
  job
}
