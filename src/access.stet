// Who may see what. Handlers look inside rows only through these functions.
import error
import settings
import sha256
import server/config
import server/http
import server/private_rows { Private, Reader }
import server/saved_state { Tx }
import server/verbs
import ./job { Job }
import ./state { State }

// A member's role. Each includes those of lower rank.
pub table Role | rank: Int {
  owner        | 0
  worker       | 1
  operator     | 2
}

// Who may join: anyone, or those who send the code that has this hash.
pub type Door { code_hash: [u8; 32]? }

const min_code_characters = 16

pub fn door_from_settings() -> Door {
  code = settings.secret("JOIN_CODE") else return Door { code_hash: none }
  if code.expose().char_count() < min_code_characters {
    fail settings.invalid("JOIN_CODE", "must have at least {min_code_characters} characters")
  }

  Door { code_hash: config.secret_hash("JOIN_CODE") }
}

pub fn may_join(request: http.Request) -> Bool {
  code_hash = settings.Given<Door>.get().code_hash else return true
  sent = request.header_bytes("join-code") else return false
  sha256.constant_time_eq(sha256.sha256(sent), code_hash)
}

// A member who is asking about their own jobs.
pub check Owner { reader: Reader }

pub fn owner_for(caller: http.SignedIn<Text>) -> Owner {
  claim result.reader.owner == caller.id

  Owner { reader: private_rows.read_as(caller.id) }
}

// The same inside a change, where a proof of the rules knows who it's for.
pub fn owner_in(tx: Tx) -> Owner {
  claim result.reader.owner == tx.user_id

  Owner { reader: private_rows.read_as(tx.user_id) }
}

// Someone else's job gets 404, as if it didn't exist.
pub fn Owner.job(self, state: State, id: Str) -> Job {
  claim succeeds == (state.jobs.row(id)?.owner == @reader.owner)
  claim if succeeds { state.saved_job(id) == result }

  stored = error.found(state.jobs.get(id))
  error.found(stored.read(@reader))
}

// A caller whose role is at least `Role.worker`.
pub type Worker = verbs.HasRole<Text, 1>

// A copy of anyone's job, for a worker to edit and then save.
pub type Work { pub job: Job, id: Text, reader: Reader }

// Only a worker's route has a Worker to pass. The job itself checks who holds it.
pub fn work_on(state: State, _worker: Worker, id: Str) -> Work {
  stored = error.found(state.jobs.get(id))
  reader = private_rows.read_as(stored.owner)
  Work { job: error.found(stored.read(reader)), id, reader }
}

pub fn Work.input(self, state: State) -> Text? { state.inputs.get(@id)?.read(@reader) }

pub fn Work.save(self, edit state: State) { state.jobs.put(@id, Private(@reader.owner, @job)) }
