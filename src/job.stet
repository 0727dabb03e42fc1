// One job's life. Its fields change only through the methods here.
import error
import server/store

// The name of a kind of job, such as "orders-export". Jobs of one kind learn from each other.
pub type Kind = Text where is_kind(it), "must be 1 to 64 letters, digits, dashes or underscores"

fn is_kind(text: Str) -> Bool {
  1 <= text.size <= 64 and text.bytes.all(c => c.is_letter() or c.is_digit() or c is '-' | '_')
}

pub type Status = queued | running | succeeded | failed | canceled
pub type Percent = Int where 0 <= it <= 100

pub type Job {
  pub readonly kind: Kind,
  pub readonly created_at: Moment,
  pub readonly status: Status = :queued,
  pub readonly percent: Percent = 0,
  pub readonly ended_at: Moment? = none,
}

pub Job is store.Row

pub fn Job.new(take kind: Kind, now: Moment) -> Job { Job { kind, created_at: now } }

pub fn Job.has_ended(self) -> Bool { @status is :succeeded | :failed | :canceled }

// Canceling a job again does nothing, so that an owner can safely retry.
pub fn Job.cancel(edit self, now: Moment) {
  if @status is :canceled { return }
  if @has_ended() {
    fail error.conflict("The job has already ended.", code: "ended")
  }

  @status = :canceled
  @ended_at = now
}
