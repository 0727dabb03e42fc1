// Sends an owner their job each time that it changes, as server-sent events.
import error
import json
import sse
import server/http { Request, SignedIn }
import server/rules
import server/updates
import ./access
import ./job { Status }
import ./state { database, State }
import ./views

// A stall comes with no change to the store, so it's only noticed at a heartbeat.
const options = updates.Options { heartbeat: 2s }

// The id of the last event. A browser sends it back when it reconnects.
const last_id = "end"

data Snapshot { state: Frozen<State>, now: Moment }

// All that's worth an event. It leaves out the estimate's times, which move with the clock.
data Position { status: Status, attempts: Int, sequence: Int, overdue: Bool, stalls: Int }

pub fn watch(caller: SignedIn<Text>, edit out: http.Stream, request: Request, id: Str) {
  if request.header("last-event-id") == last_id {
    fail error.new(410, "The job has ended.", code: "ended")
  }

  start: Position? = none
  updates.stream(
    request,
    rules.caller(caller),
    options,
    edit out,
    start,
    () => (Frozen.of(Snapshot { state: database.state(), now: Clock.now() }), database.members()),
    (snapshot, sent, events) => {
      job = access.owner_for(caller).job(snapshot.state, id)
      view = views.of_job(id, job, snapshot.now)
      position = Position {
        status: job.status,
        attempts: job.attempts(),
        sequence: job.sequence(),
        overdue: view.overdue,
        stalls: view.count_stalls(),
      }

      if sent == position { return :wait }

      sent = position
      events.push(sse.Event {
        data: json.encode(view),
        id: if job.has_ended() { last_id } else { "" },
      })

      if job.has_ended() { :end } else { :wait }
    },
  )
}
