// Who may see what. Handlers look inside rows only through these functions.
import error
import server/http
import server/private_rows { Reader }
import server/saved_state { Tx }
import ./job { Job }
import ./state { State }

// A member's role. Each includes those of lower rank.
pub table Role | rank: Int {
  owner        | 0
  worker       | 1
  operator     | 2
}

// A member who is asking about their own jobs.
pub check Owner { reader: Reader }

pub fn owner_for(caller: http.SignedIn<Text>) -> Owner {
  claim result.reader.owner == caller.id

  Owner { reader: private_rows.read_as(caller.id) }
}

// The same inside a change, where a proof of the rules knows who it's for.
pub fn owner_in(tx: Tx) -> Owner {
  claim result.reader.owner == tx.user_id

  Owner { reader: private_rows.read_as(tx.user_id) }
}

// Someone else's job gets 404, as if it didn't exist.
pub fn Owner.job(self, state: State, id: Str) -> Job {
  claim if succeeds { state.jobs.row(id)?.owner == @reader.owner }

  stored = error.found(state.jobs.get(id))
  error.found(stored.read(@reader))
}
