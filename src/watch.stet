// Sends an owner their job each time that it changes, as server-sent events.
import error
import json
import server/http { Request, SignedIn }
import server/slots
import ./access { Owner }
import ./job { Job, Status }
import ./state { database }
import ./views { JobView }

const streams_per_owner = slots.Limit { name: "watchers", max_per_key: 100 }

// A stall comes with no change to the job, so it's looked for this often.
const heartbeat = 2s

// The id of the last event. A browser sends it back when it reconnects.
const last_id = "end"

// All that's worth an event. It leaves out the estimate's times, which move with the clock.
data Position { status: Status, attempts: Int, sequence: Int, overdue: Bool, stalls: List<Bool> }

pub fn watch(caller: SignedIn<Text>, edit out: http.Stream, request: Request, id: Str) {
  if request.header("last-event-id") == last_id {
    fail error.new(410, "The job has ended.", code: "ended")
  }

  slots.try_run(streams_per_owner, caller.id, () => {
    out.send_with(http.events(), to => follow(caller, id, edit to))
  }) else fail error.new(429, "You have too many streams open.", code: "too_many_streams")
}

fn follow(caller: SignedIn<Text>, id: Str, edit to: http.BodyWriter) {
  to.end_at_shutdown()
  owner = access.owner_for(caller)
  var sent: Position? = none
  loop {
    (job, view) = look(owner, id)
    if job.has_ended() {
      return to.add_now("id: {last_id}\ndata: {json.encode(view)}\n\n")
    }

    position = Position {
      status: job.status,
      attempts: job.attempts(),
      sequence: job.sequence(),
      overdue: view.overdue,
      stalls: view.stall_flags(),
    }

    // A comment keeps a quiet connection open, and finds out if the client has gone.
    to.add_now(if sent == position { ":\n\n" } else { "data: {json.encode(view)}\n\n" })
    sent = position

    news = database.watch(state => owner.job(state, id) != job)
    _ = to.wait_until(news.key, heartbeat, () => news.is_due())
  }
}

// This is apart from `follow` so that the state isn't held while the stream waits.
fn look(owner: Owner, id: Str) -> (Job, JobView) {
  state = database.state()
  job = owner.job(state, id)
  (job, views.of_job(state, id, job, Clock.now()))
}
