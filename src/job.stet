// One job's life. Its fields change only through the methods here.
import error
import server/store
import ./accuracy { Forecast }
import ./estimate { Estimate }
import ./history
import ./lessons { Lesson }
import ./outline { Outline }
import ./progress
import ./report { Reported }
import ./sizes { JobSize }
import ./stage { Stage }

// The name of a kind of job, such as "orders-export". Jobs of one kind learn from each other.
pub type Kind = Text where is_kind(it), "must be 1 to 64 letters, digits, dashes or underscores"

fn is_kind(text: Str) -> Bool {
  1 <= text.size <= 64 and text.bytes.all(c => c.is_letter() or c.is_digit() or c is '-' | '_')
}

// A job can have more stages than any one report, since a stage that's done keeps its substages.
pub const max_stages = 2_000

pub type Status = queued | running | succeeded | failed | canceled
pub type Percent = Int where 0 <= it <= 100

pub type Outcome = succeeded | failed

// One worker's claim on a job. The number tells apart two claims by the same worker.
pub data Holder { worker: Text, attempt: Int }

// The latest attempt at a job, unless it was handed back.
pub data Run {
  holder: Holder,
  lease: Duration,
  heard_at: Moment,   // when it was claimed, or its newest report came
  sequence: Int = 0,  // the worker's number for that report
  tree: Stage,
  estimate: Estimate?,
}

pub fn Run.lease_ends_at(self) -> Moment { @heard_at + @lease }

// How long the server has to be up before a takeover, since nobody can report while it's down.
pub fn Run.grace(self) -> Duration { min(@lease, 10m) }

pub type Job {
  pub readonly kind: Kind,
  pub readonly size: JobSize? = none,
  pub readonly created_at: Moment,
  pub readonly status: Status = :queued,
  pub readonly percent: Percent = 0,
  pub readonly run: Run? = none,
  pub readonly ended_at: Moment? = none,
  pub readonly message: Text? = none,  // what the worker said as it finished

  // The first estimate that was made in each tenth of its progress, for operators to review.
  pub readonly forecasts: List<Forecast> = [],

  // The last attempt that was handed back. Its run is gone, but its number mustn't be used again.
  pub readonly released: Holder? = none,
}
  claim (@percent == 100) == (@status is :succeeded)
  claim if @status is :queued { @run is none }

pub Job is store.Row
pub Job is Equal

pub fn Job.new(take kind: Kind, now: Moment, size: JobSize? = none) -> Job {
  Job { kind, size, created_at: now }
}

pub fn Job.has_ended(self) -> Bool { @status is :succeeded | :failed | :canceled }

// How many times the job has been claimed.
pub fn Job.attempts(self) -> Int { @run?.holder.attempt else @released?.attempt else 0 }

// The number of this attempt's newest report, or 0 before its first.
pub fn Job.sequence(self) -> Int { @run?.sequence else 0 }

// The run that later jobs should learn from, if any. A second attempt may have picked up where the
// first one stopped, so its times would mislead.
pub fn Job.lesson(self) -> Lesson? {
  if @status is :succeeded and @attempts() == 1 { Lesson(try @run?.tree, @size) } else { none }
}

// A lease that has run out only lets another worker in. Until one comes, the holder may carry on.
pub fn Job.is_claimable(self, now: Moment, uptime: Duration) -> Bool {
  // Nobody takes a job from its worker while the lease runs, or too soon after the server's start.
  claim if result and @run is some(run) {
    run.heard_at + run.lease <= now and (uptime >= run.lease or uptime >= 10m)
  }

  // A queued job waits for neither, even if it was handed back.
  claim result or @status is not :queued

  if @has_ended() { return false }
  run = @run else return true
  run.lease_ends_at() <= now and run.grace() <= uptime
}

// The estimate that the job gets if it's claimed at `now`.
pub fn Job.estimate_at_claim(self, earlier_runs: [Lesson], now: Moment) -> Estimate? {
  estimate.of_job(history.compare(stage.root(now), @size, earlier_runs), now)
}

// Gives the job to a worker, and returns the number of this attempt.
pub fn Job.start(
  edit self,
  worker: Str,
  lease: Duration,
  earlier_runs: [Lesson],
  now: Moment,
  uptime: Duration,
) -> Int {
  require @is_claimable(now, uptime)
  claim @run is some(run)
    and outline.of(run.tree) == Outline { name: run.tree.name, state: :running, changed_at: now }

  attempt = @attempts() + 1
  @status = :running
  holder = Holder { worker, attempt }
  first = @estimate_at_claim(earlier_runs, now)
  @run = Run { holder, lease, heard_at: now, tree: stage.root(now), estimate: first }
  @keep_forecast()
  attempt
}

// Returns the run, or fails with the reason that this worker has to stop.
fn Job.run_held_by(self, holder: Holder) -> Run {
  if @status is :canceled {
    fail error.conflict("The owner canceled the job.", code: "canceled")
  }

  if @run is some(run) and run.holder == holder {
    if @has_ended() { fail already_ended() }
    return run
  }

  fail error.conflict("You don't hold this attempt at the job.", code: "not_yours")
}

// Whether this is `was` after a report with this number and these stages, which came at `now`.
pub spec fn Job.has_applied(self, sequence: Int, sent: [Reported], was: Job, now: Moment) -> Bool {
  @status is :running
    and @percent >= was.percent
    and @run is some(run)
    and was.run is some(earlier)
    and run.holder == earlier.holder
    and run.sequence == sequence
    and run.tree.tally.state is :running
    and outline.of(run.tree).size() <= 2_000
    and outline.of(run.tree).shows_substages(sent, outline.of(earlier.tree))
    and outline.of(run.tree).times_report(sent, outline.of(earlier.tree), now)
}

// Returns false, and changes nothing, if the report is no newer than one that has been applied.
pub fn Job.report(
  edit self,
  holder: Holder,
  sequence: Int,
  take stages: List<Reported>,
  earlier_runs: [Lesson],
  now: Moment,
) -> Bool {
  claim succeeds
    == (old @status is :running
      and old @run is some(earlier)
      and earlier.holder == holder
      and (sequence <= earlier.sequence
        or outline.of(earlier.tree.after_report(old stages, earlier.heard_at, now)).size()
          <= 2_000))
  claim if succeeds { result == (sequence > (old self).sequence()) }
  claim if succeeds and result { @sequence() == sequence } else { identical(self, old self) }
  claim if succeeds and result { @has_applied(sequence, old stages, old self, now) }

  run = @run_held_by(holder)
  if sequence <= run.sequence { return false }

  tree = run.tree.after_report(stages, run.heard_at, now)
  error.check(
    tree.count_substages() <= max_stages,
    "A job may have {max_stages} stages, counting those that are kept under one that's done.",
  )

  compared = history.compare(tree, @size, earlier_runs)
  @percent = progress.steady_percent(@percent, progress.fraction_done(compared))
  @run = Run { ..run, heard_at: now, sequence, tree, estimate: estimate.of_job(compared, now) }
  @keep_forecast()
  true
}

fn Job.keep_forecast(edit self) {
  forecast = Forecast { percent: @percent, estimate: @run?.estimate else return }
  if @forecasts.last()?.tenth() != forecast.tenth() { @forecasts.push(forecast) }
}

// Returns false if this repeats the call that ended the job, so that a worker can safely retry.
pub fn Job.finish(
  edit self,
  holder: Holder,
  outcome: Outcome,
  take message: Text?,
  now: Moment,
) -> Bool {
  // Only the holder's word that it succeeded takes a job to 100.
  claim (@percent == 100)
    == (old @percent == 100
      or (old @status is :running and old @run?.holder == holder and outcome is :succeeded))

  // Success ends the last pauses, so that later jobs learn from those too. It marks the stages that
  // were still waiting, whose pauses they mustn't learn from.
  claim if succeeds and result and outcome is :succeeded {
    @run is some(run)
      and old @run is some(earlier)
      and outline.of(run.tree).times_closing(outline.of(earlier.tree), now)
      and outline.of(run.tree).marks_waiting(outline.of(earlier.tree))
  }

  ending: Status = match outcome {
    :succeeded => :succeeded
    :failed => :failed
  }

  if @status == ending and @run?.holder == holder { return false }

  run = @run_held_by(holder)
  @status = ending
  @ended_at = now
  @message = message
  if outcome is :succeeded {
    @percent = 100
    @run = Run { ..run, tree: run.tree.after_success(run.heard_at, now) }
  }

  true
}

// Whether this is `was` back in the queue, with no stages or estimate and nothing else lost.
pub spec fn Job.is_handed_back(self, was: Job) -> Bool {
  identical(self, Job { ..was, status: :queued, run: none, released: was.run?.holder })
}

// Puts the job back in the queue. Returns false if this repeats the call that put it there, so that
// a worker can safely retry.
pub fn Job.release(edit self, holder: Holder) -> Bool {
  if @status is :queued and @released == holder { return false }

  _ = @run_held_by(holder)
  @status = :queued
  @run = none
  @released = holder
  true
}

// Returns false if it was already canceled, so that an owner can safely retry.
pub fn Job.cancel(edit self, now: Moment) -> Bool {
  if @status is :canceled { return false }
  if @has_ended() { fail already_ended() }
  @status = :canceled
  @ended_at = now
  true
}

fn already_ended() -> error.Error { error.conflict("The job has already ended.", code: "ended") }
