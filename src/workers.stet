// The routes for the programs that do the jobs.
import json { Json, RawJson }
import settings
import server/http { Request, Response }
import server/saved_state { Tx }
import server/verbs { Verbs }
import ./access { Worker }
import ./job { Holder, Kind, Outcome }
import ./outline
import ./report { Reported }
import ./sizes { JobSize }
import ./state { database, State }

pub fn add_routes(edit router: http.Router<Text>) {
  router.write("POST /work/claim", hand_out)
  router.with(http.Options { max_body: 262_144 }, group => {
    group.write("POST /work/:id/reports", add_report)
  })

  router.write("POST /work/:id/finish", finish)
  router.write("POST /work/:id/release", release)
}

// When the server had opened its data and begun to serve. Setting the date doesn't move it.
pub data Started { at: MonotonicTime }

type Kinds = List<Kind> where 1 <= it.size <= 100
type LeaseSeconds = Int where 1 <= it <= 86_400

data Wanted is Json { kinds: Kinds, lease_seconds: LeaseSeconds = 600 }
data Claimed is Json { id: Text, kind: Text, size: JobSize?, attempt: Int, input: RawJson? }

fn hand_out(worker: Worker, request: Request, wanted: Wanted) -> Response {
  database.write(request, worker.caller, (state, tx) => {
    uptime = Clock.monotonic() - settings.Given<Started>.get().at
    id = state.next_job(wanted.kinds, tx.now, uptime) else return http.empty(204)
    var work = access.work_on(state, worker, id)
    lease = Duration.from_seconds(wanted.lease_seconds)
    earlier_runs = state.earlier_runs(work.job)
    attempt = work.job.start(tx.user_id, lease, earlier_runs, tx.now, uptime)
    work.save(edit state)
    input = work.input(state).map(text => RawJson.read_json(text) else panic("an input is JSON"))
    http.json_of(200, Claimed { id, kind: work.job.kind, size: work.job.size, attempt, input })
  })
}

type Sequence = Int where 1 <= it

data Report is Json { attempt: Int, sequence: Sequence, stages: List<Reported> }
data Receipt is Json { applied: Bool, sequence: Int, percent: Int }

fn add_report(worker: Worker, request: Request, id: Str, sent: Report) -> Response {
  report.validate(sent.stages)
  database.write(request, worker.caller, (state, tx) => {
    http.json_of(200, save_report(edit state, tx, worker, id, sent))
  })
}

fn save_report(edit state: State, tx: Tx, worker: Worker, id: Str, sent: Report) -> Receipt {
  // The holder of a running job is only refused if it would have too many stages. Anyone else is.
  claim succeeds
    == ((old state).saved_job(id) is some(was)
      and was.status is :running
      and was.run is some(run)
      and run.holder == Holder { worker: tx.user_id, attempt: sent.attempt }
      and (sent.sequence <= run.sequence
        or outline.of(run.tree.after_report(sent.stages, run.heard_at, tx.now)).size() <= 2_000))

  // A newer report is saved as it was sent, and any other changes nothing.
  claim if succeeds and result.applied {
    (old state).saved_job(id) is some(was)
      and state.saved_job(id) is some(job)
      and job.has_applied(sent.sequence, sent.stages, was, tx.now)
      and state.jobs.differs_only_at(old state.jobs, id)
      and state.jobs.row(id)?.owner == (old state).jobs.row(id)?.owner
  } else {
    identical(state, old state)
  }

  claim if succeeds {
    (old state).saved_job(id) is some(was) and result.applied == (sent.sequence > was.sequence())
  }

  var work = access.work_on(state, worker, id)
  holder = Holder { worker: tx.user_id, attempt: sent.attempt }
  earlier_runs = state.earlier_runs(work.job)
  applied = work.job.report(holder, sent.sequence, sent.stages, earlier_runs, tx.now)
  if applied { work.save(edit state) }
  Receipt { applied, sequence: work.job.sequence(), percent: work.job.percent }
}

type Message = Text where it.size <= 4_000
data Finish is Json { attempt: Int, outcome: Outcome, message: Message? }

fn finish(worker: Worker, request: Request, id: Str, sent: Finish) -> Response {
  database.write(request, worker.caller, (state, tx) => {
    var work = access.work_on(state, worker, id)
    holder = Holder { worker: tx.user_id, attempt: sent.attempt }
    if work.job.finish(holder, sent.outcome, sent.message, tx.now) {
      work.save(edit state)
      state.learn_from(edit tx, id, work.job)
    }

    http.empty(204)
  })
}

data Release is Json { attempt: Int }

fn release(worker: Worker, request: Request, id: Str, sent: Release) -> Response {
  database.write(request, worker.caller, (state, tx) => {
    save_release(edit state, tx, worker, id, sent.attempt)
    http.empty(204)
  })
}

fn save_release(edit state: State, tx: Tx, worker: Worker, id: Str, attempt: Int) {
  spec sender = Holder { worker: tx.user_id, attempt }

  // The holder of a running job is never refused, and nor is a repeat while it's queued. Anyone
  // else is.
  claim succeeds
    == ((old state).saved_job(id) is some(was)
      and ((was.status is :running and was.run?.holder == sender)
        or (was.status is :queued and was.released == sender)))

  // The job is saved as queued, with its owner and input. A repeat or a refusal changes nothing.
  claim if succeeds and (old state).saved_job(id) is some(was) and was.status is :running {
    state.saved_job(id) is some(job)
      and job.is_handed_back(was)
      and state.jobs.differs_only_at(old state.jobs, id)
      and state.jobs.row(id)?.owner == (old state).jobs.row(id)?.owner
      and identical(state.inputs, (old state).inputs)
  } else {
    identical(state, old state)
  }

  var work = access.work_on(state, worker, id)
  if work.job.release(Holder { worker: tx.user_id, attempt }) { work.save(edit state) }
}
