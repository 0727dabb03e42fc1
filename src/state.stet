// The stored data, and the rules that every change to it follows.
import server/private_rows { Private }
import server/saved_state { Tx }
import server/store
import ./job { Job }

const max_jobs_per_owner = 1_000

pub data JobIndexes { owner: store.Index<Text> }

pub JobIndexes is store.Indexes<Text, Private<Job>> {
  fn add_keys(edit self, _id: Text, stored: Private<Job>) { @owner.add(stored.owner) }
}

pub type State {
  pub jobs: store.Table<Text, Private<Job>, store.InMemory, JobIndexes> = store.Table(),
}

pub State is store.Tables

pub const database = saved_state.Database<State>.new()

// Deletes a removed member's jobs. The library calls it as that member.
pub fn State.remove_member(edit self, edit tx: Tx, _member_id: Str) {
  State { jobs: _ } = self  // A new table won't compile until it's listed here.
  for id in @jobs.all_with_key(it => it.owner, tx.user_id).keys() { @jobs.remove(id) }
}

pub State is saved_state.Stored {
  keeps_members = true

  // This runs after every change, whichever route made it. If a rule is broken, nothing is saved.
  fn rules(before: State, after: State, edit tx: Tx) {
    State { jobs } = after  // A new table won't compile until it's listed here.

    ended_stays = jobs.all_changes(before.jobs, (_, old_row, new_row) => {
      was = old_row else return true
      new_row is none or not (was.read(private_rows.read_as(was.owner))?.has_ended() else false)
    })

    tx.guard_rule("a job that has ended never changes", ended_stays)

    true_owner = jobs.all_new_values(before.jobs, row => row.owner, id => id == tx.user_id)
    tx.guard_rule("a job belongs to the member who started it", true_owner)

    within_limit = jobs.all_new_values(
      before.jobs,
      row => row.owner,
      owner => jobs.count_by(it => it.owner, owner) <= max_jobs_per_owner,
    )
    tx.guard_rule(
      "a member has at most 1,000 jobs",
      within_limit,
      message: "You have 1,000 jobs. Delete some that have ended.",
    )
  }
}
