// The routes for people who start jobs.
import error
import json { Json, RawJson }
import server/http { Created, Reply, Request, Response, SignedIn }
import server/private_rows { Private }
import server/rules
import server/saved_state { Tx }
import server/verbs { Verbs }
import ./access { Owner }
import ./job { Job, Kind }
import ./sizes { JobSize }
import ./state { database, State }
import ./views { JobView }
import ./watch

pub fn add_routes(edit router: http.Router<Text>) {
  router.write("POST /jobs", create)
  router.read("GET /jobs", list)
  router.read("GET /jobs/:id", show)
  router.stream("GET /jobs/:id/events", watch.watch)
  router.write("POST /jobs/:id/cancel", cancel)
  router.write("DELETE /jobs/:id", delete)
}

const max_input_bytes = 16_384

data NewJob is Json { kind: Kind, size: JobSize?, input: RawJson? }

fn create(caller: SignedIn<Text>, request: Request, new: NewJob) -> Response {
  input = new.input?.json()
  error.check((input?.size else 0) <= max_input_bytes, "An input may have {max_input_bytes} bytes.")
  database.write(request, caller, (state, tx) => {
    (id, job) = (tx.new_id(), Job(new.kind, tx.now, new.size))
    state.jobs.insert(id, Private(tx.user_id, job))
    if input is some(text) { state.inputs.insert(id, Private(tx.user_id, text)) }

    // The rules hold an owner to their limit too, but that refusal has to come before the room's.
    state.check_job_limit(tx.user_id)
    state.check_room()
    Created(views.of_job(state, id, job, tx.now)).respond()
  })
}

data JobList { jobs: List<JobView>, next: Text? }
JobList is Json { writes_null = true }

// Lists the caller's jobs, newest first.
fn list(caller: SignedIn<Text>, request: Request, wanted: views.WantedPage) -> JobList {
  now = Clock.now()
  database.read(request, state => {
    owner = access.owner_for(caller)
    rows = state.jobs.all_with_key(it => it.owner, caller.id).reversed()
    page = rows.page(
      wanted.from,
      wanted.limit,
      (id, _) => views.summary(state, id, owner.job(state, id), now),
    )
    JobList { jobs: page.items, next: page.next }
  })
}

fn show(caller: SignedIn<Text>, request: Request, id: Str) -> JobView {
  now = Clock.now()
  database.read(request, state => view_job(state, access.owner_for(caller), id, now))
}

// It's safe to repeat without a key, and keeping its large reply under each key would fill memory.
fn cancel(caller: SignedIn<Text>, request: Request, id: Str) -> Response {
  author = rules.caller(caller).ignore_idempotency_key()
  database.write(request, author, (state, tx) => http.json_of(200, cancel_job(edit state, tx, id)))
}

fn delete(caller: SignedIn<Text>, request: Request, id: Str) -> Response {
  database.write(request, caller, (state, tx) => {
    delete_job(edit state, tx, id)
    http.empty(204)
  })
}

// privacy.stet proves that these three say nothing of anyone else's job.

pub fn view_job(state: State, owner: Owner, id: Str, now: Moment) -> JobView {
  views.of_job(state, id, owner.job(state, id), now)
}

pub fn cancel_job(edit state: State, tx: Tx, id: Str) -> JobView {
  var job = access.owner_in(tx).job(state, id)
  if job.cancel(tx.now) { state.jobs.put(id, Private(tx.user_id, job)) }
  views.of_job(state, id, job, tx.now)
}

pub fn delete_job(edit state: State, tx: Tx, id: Str) {
  if not access.owner_in(tx).job(state, id).has_ended() {
    fail error.conflict("Cancel the job before you delete it.", code: "not_ended")
  }

  state.remove_job(id)
}
