// Proves that asking about a job by its id tells an owner nothing of anyone else's, not even that
// it exists. Nothing calls this code.
import error
import server/saved_state { Tx }
import ./access
import ./owners
import ./state { State }
import ./views { JobView }

// The owners' routes that take a job's id, apart from its events. Add a case for each new one.
pub type Ask = show | cancel | delete

type Outcome = replied(JobView?) | refused(error.Error)

// allow(lost-edit): only the reply matters here, so each write is a dry run.
fn reply_to(take state: State, tx: Tx, ask: Ask, id: Str) -> JobView? {
  match ask {
    :show => owners.view_job(state, access.owner_in(tx), id, tx.now)
    :cancel => owners.cancel_job(edit state, tx, id)
    :delete => {
      owners.delete_job(edit state, tx, id)
      none
    }
  }
}

fn outcome_of(state: State, tx: Tx, ask: Ask, id: Str) -> Outcome {
  :replied(reply_to(copy state, tx, ask, id) catch refusal { return :refused(refusal) })
}

// Whatever job and input someone else has under `other_id`, the caller gets the same reply or
// refusal as if there were none.
pub fn others_job_changes_no_reply(
  edit state: State,
  tx: Tx,
  ask: Ask,
  asked_id: Str,
  other_id: Str,
) -> ProofOnly<Bool> fails nothing {
  claim result

  if state.jobs.get(other_id)?.owner == tx.user_id { return proof_only(true) }
  with_it = outcome_of(state, tx, ask, asked_id)
  state.jobs.remove(other_id)
  state.inputs.remove(other_id)
  without_it = outcome_of(state, tx, ask, asked_id)
  proof_only(identical(with_it, without_it))
}
