// What an owner is told about a job.
import json { Json }
import server/http
import ./job { Job, Status }

pub type PageSize = Int where 1 <= it <= 200
pub data WantedPage is http.Query { from: Text = "", limit: PageSize = 50 }

pub data JobView {
  id: Text,
  kind: Text,
  status: Status,
  percent: Int,
  created_at: Moment,
  ended_at: Moment?,
  attempts: Int,
  message: Text?,
}

pub JobView is Json { writes_null = true }

pub fn of_job(id: Str, job: Job) -> JobView {
  JobView {
    id,
    kind: job.kind,
    status: job.status,
    percent: job.percent,
    created_at: job.created_at,
    ended_at: job.ended_at,
    attempts: job.attempts(),
    message: job.message,
  }
}
