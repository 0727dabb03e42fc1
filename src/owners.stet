// The routes for people who start jobs.
import json { Json }
import server/http { Created, Reply, Request, Response, SignedIn }
import server/private_rows { Private }
import server/verbs { Verbs }
import ./job { Job, Kind }
import ./state { database }
import ./views

pub fn add_routes(edit router: http.Router<Text>) { router.write("POST /jobs", create) }

data NewJob is Json { kind: Kind }

fn create(caller: SignedIn<Text>, request: Request, new: NewJob) -> Response {
  database.write(request, caller, (state, tx) => {
    (id, job) = (tx.new_id(), Job(new.kind, tx.now))
    state.jobs.insert(id, Private(tx.user_id, job))
    Created(views.of_job(id, job)).respond()
  })
}
