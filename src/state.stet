// The stored data, and the rules that every change to it follows.
import error
import server/private_rows { Private }
import server/saved_state { Tx }
import server/store
import ./accuracy { Review }
import ./job { Job, Kind, max_stages }
import ./lessons { Lesson }
import ./outline
import ./room
import ./sizes { JobSize }
import ./stage { Stage }

const max_jobs_per_owner = 1_000
const too_many_jobs: Literal = "You have 1,000 jobs. Delete some that have ended."
const runs_to_review = 1_000

pub data JobIndexes {
  owner: store.Index<Text>,
  queued: store.Index<Text>,                      // by kind
  leased: store.Index<(Text, Moment, Duration)>,  // by kind, when the lease ends, and its grace
}

pub JobIndexes is store.Indexes<Text, Private<Job>> {
  fn add_keys(edit self, _id: Text, stored: Private<Job>) {
    @owner.add(stored.owner)
    job = stored.read_for_index(@queued)
    if job.status is :queued { @queued.add(job.kind) }
    if job.status is :running and job.run is some(run) {
      @leased.add((job.kind, run.lease_ends_at(), run.grace()))
    }
  }
}

// Every input is under this one key, so the store keeps their total.
const all_inputs = 0

pub data InputIndexes { bytes: store.Index<Int> }

pub InputIndexes is store.Indexes<Text, Private<Text>> {
  fn add_keys(edit self, _id: Text, stored: Private<Text>) {
    @bytes.add_amount(all_inputs, stored.read_for_index(@bytes).size)
  }
}

// Runs with no size are kept as a band of their own.
fn band_key(kind: Str, size: JobSize?) -> (Text, Int) { (kind, size.map(sizes.band) else 0) }

pub data LessonIndexes { band: store.Index<(Text, Int)> }

pub LessonIndexes is store.Indexes<(Text, Text), Lesson> {
  fn add_keys(edit self, key: (Text, Text), lesson: Lesson) {
    @band.add(band_key(key.0, lesson.size))
  }
}

pub data ReviewIndexes { band: store.Index<(Text, Int)> }  // by kind, and its size's band

pub ReviewIndexes is store.Indexes<(Text, Text), Review> {
  fn add_keys(edit self, key: (Text, Text), review: Review) {
    if review.size is not none { @band.add(band_key(key.0, review.size)) }
  }
}

pub type State {
  pub jobs: store.Table<Text, Private<Job>, store.InMemory, JobIndexes> = store.Table(),

  // Each job's input, as JSON. It's kept apart so that a report doesn't write it again.
  pub inputs: store.Table<Text, Private<Text>, store.InMemory, InputIndexes> = store.Table(),

  // The latest successful runs in each band, by kind and in the order that they ended.
  history: store.Table<(Text, Text), Lesson, store.InMemory, LessonIndexes> = store.Table(),

  // How their estimates turned out, in the same order.
  pub readonly reviews: store.Table<(Text, Text), Review, store.InMemory, ReviewIndexes> =
    store.Table(),
}

pub State is store.Tables

pub const database = saved_state.Database<State>.new()

// A saved job, whoever owns it. Only claims can look at one this way.
pub spec fn State.saved_job(self, id: Text) -> Job? {
  stored = try @jobs.row(id)
  stored.read(private_rows.read_as(stored.owner))
}

// How many bytes the kept jobs count as, whatever their owner or status.
fn State.room_taken(self) -> Int {
  @jobs.size() * room.bytes_per_job + @inputs.sum_by(it => it.bytes, all_inputs)
}

fn State.is_within_job_limit(self, owner: Str) -> Bool {
  @jobs.count_by(it => it.owner, owner) <= max_jobs_per_owner
}

// Call this after adding a job of `owner`'s. It fails if they have too many, so it isn't saved.
pub fn State.check_job_limit(self, owner: Str) {
  if not @is_within_job_limit(owner) { fail error.conflict("{too_many_jobs}") }
}

// Call this after adding a job. It fails if the job didn't fit, so it isn't saved.
pub fn State.check_room(self) {
  if @room_taken() > room.bytes() {
    full = error.new(507, "The kept jobs would be over JOB_ROOM.", code: "full")
    fail error.with_client_message(full, "The server has no room for this job.")
  }
}

// Returns the id of the job that a worker of these kinds should get. Ids are in order of age.
pub fn State.next_job(self, kinds: [Kind], now: Moment, uptime: Duration) -> Text? {
  var candidates = List<Text>()
  for kind in kinds {
    candidates.append(@jobs.all_with_key(it => it.queued, kind).limit(1).keys())

    // These are in the order that their leases ended, so any of them may be the oldest.
    for lapsed in @jobs.all_by(it => it.leased).under(kind).through((kind, now)) {
      (_, _, grace) = lapsed.walk_key()
      if grace <= uptime { candidates.push(lapsed.key()) }
    }
  }

  candidates.min()
}

// The runs that this job goes by.
pub fn State.earlier_runs(self, job: Job) -> List<Lesson> {
  // The claims about stalls rest on this using the job's own kind and size.
  claim result == lessons.choose(@kept_runs(job.kind), job.size)

  lessons.choose(@kept_runs(job.kind), job.size)
}

fn State.kept_runs(self, kind: Str) -> List<Lesson> {
  // It has all the runs that are saved for this kind of job, and no other kind's.
  claim every (key, run) in @history.entries() { key.0 != kind or result.has(run) }
  claim every run in result {
    any (key, saved) in @history.entries() { key.0 == kind and saved == run }
  }

  claim result.size == @history.count_in(:under(kind))

  @history.all().under(kind).values()
}

fn State.reviews_in_band(
  self,
  kind: Str,
  size: JobSize,
) -> store.Iter<(Text, Text), Review, store.InMemory, store.ByIndex<(Text, Text)>> {
  from self

  @reviews.all_with_key(it => it.band, band_key(kind, size))
}

// A kind's reviews. With a size, it's only those in that size's band.
pub fn State.all_reviews(self, kind: Str, size: JobSize?) -> List<Review> {
  if size is some(own) {
    @reviews_in_band(kind, own).values()
  } else {
    @reviews.all().under(kind).values()
  }
}

// A page of the same, newest first.
pub fn State.review_page<Item: Owned>(
  self,
  kind: Str,
  size: JobSize?,
  cursor: Str,
  limit: Int,
  to_item: fn(Review) -> Item,
) -> store.Page<Item> {
  if size is some(own) {
    @reviews_in_band(kind, own).reversed().page(cursor, limit, (_, review) => to_item(review))
  } else {
    @reviews.all().under(kind).reversed().page(cursor, limit, (_, review) => to_item(review))
  }
}

// Call this once for each job that a worker finishes.
pub fn State.learn_from(edit self, edit tx: Tx, id: Str, job: Job) {
  if job.status is not :succeeded { return }

  review = Review { job_id: id, finished_at: tx.now, forecasts: job.forecasts, size: job.size }
  @reviews.insert((job.kind, tx.new_id()), review)
  surplus = @reviews.count_under(job.kind) - runs_to_review
  if surplus > 0 { _ = @reviews.remove_range(:under(job.kind), limit: surplus) }

  lesson = job.lesson() else return
  @history.insert((job.kind, tx.new_id()), lesson)
  in_band = @history.all_with_key(it => it.band, band_key(job.kind, job.size)).keys()
  if in_band.size > lessons.max_runs { @history.remove(in_band[0]) }
}

pub fn State.remove_job(edit self, id: Str) {
  @jobs.remove(id)
  @inputs.remove(id)
}

// Deletes a removed member's jobs. The library calls it as that member.
pub fn State.remove_member(edit self, edit tx: Tx, _member_id: Str) {
  // A new table won't compile until it's listed here.
  State { jobs: _, inputs: _, history: _, reviews: _ } = self
  for id in @jobs.all_with_key(it => it.owner, tx.user_id).keys() {
    invariant every other: Text {
      @jobs.row(other) is none or (old self).jobs.row(other) is not none
    }

    @remove_job(id)
  }
}

// Whether a change to a job is one that `user` may make: a worker's to a job that it holds or has
// just claimed, and an owner's to cancel it.
fn is_by_right_hands(was: Job, job: Job, owner: Str, user: Str, now: Moment) -> Bool {
  if job.status is :canceled { return user == owner and job.run == was.run }
  if job.status is :queued { return was.run?.holder.worker == user }
  run = job.run else return false
  earlier = was.run else return run.holder.worker == user
  run.holder.worker == user
    and (run.holder == earlier.holder or earlier.heard_at + earlier.lease <= now)
}

// A job ends with its newest report, and success only closes the stages that were still open.
// Handing it back drops the report, and the next attempt is still a later one.
fn keeps_newest_report(was: Job, job: Job) -> Bool {
  run = job.run
    else return job.attempts() == was.attempts() and (was.run is none or job.status is :queued)

  earlier = was.run else return run.holder.attempt > was.attempts()
  match job.status {
    :queued | :running => run == earlier
      or run.holder.attempt > earlier.holder.attempt
      or (run.holder == earlier.holder and run.sequence > earlier.sequence)
    :failed | :canceled => run == earlier
    :succeeded => run.holder == earlier.holder
      and run.sequence == earlier.sequence
      and is_only_closed(earlier.tree, run.tree)
  }
}

fn is_only_closed(was: Stage, stage: Stage) -> Bool {
  claim result == outline.of(stage).closes(outline.of(was))

  (before, after) = (was.tally, stage.tally)
  stage.name == was.name
    and after.state is :done
    and after.total == before.total
    and after.done
      == (if before.state is :done { before.done } else { before.total else before.done })
    and stage.stages.size == was.stages.size
    and every i, substage in stage.stages { is_only_closed(was.stages[i], substage) }
}

// Tests each job that a change edited, as it was and as it is, along with its owner.
inline fn all_edits(before: State, after: State, rule: fn(Job, Job, Str) -> Bool) -> Bool {
  after.jobs.all_changes(before.jobs, (_, old_row, new_row) => {
    was = old_row else return true
    now = new_row else return true
    reader = private_rows.read_as(was.owner)
    rule(was.read(reader) else return false, now.read(reader) else return false, was.owner)
  })
}

pub State is saved_state.Stored {
  keeps_members = true

  // This runs after every change, whichever route made it. If a rule is broken, nothing is saved.
  fn rules(before: State, after: State, edit tx: Tx) {
    // A new table won't compile until it's listed here.
    State { jobs, inputs, history: _, reviews: _ } = after

    never_falls = all_edits(before, after, (was, job, _) => job.percent >= was.percent)
    kept_never_falls = tx.keeps_rule("a job's percentage never falls", never_falls)
    proved require kept_never_falls

    newest_stays = all_edits(before, after, (was, job, _) => keeps_newest_report(was, job))
    kept_newest_stays = tx.keeps_rule("only a newer report replaces a report", newest_stays)
    proved require kept_newest_stays

    ended_stays = all_edits(before, after, (was, _, _) => was.status is :queued | :running)
    kept_ended_stays = tx.keeps_rule("a job that has ended never changes", ended_stays)
    proved require kept_ended_stays

    right_hands = all_edits(before, after, (was, job, owner) => {
      is_by_right_hands(was, job, owner, tx.user_id, tx.now)
    })

    kept_right_hands =
      tx.keeps_rule("only its holder works on a job, and only its owner cancels it", right_hands)
    proved require kept_right_hands

    queued_stays = all_edits(before, after, (was, job, _) => {
      was.status is not :queued or job.status is :running | :canceled
    })

    kept_queued_stays =
      tx.keeps_rule("a queued job stays queued until it's claimed or canceled", queued_stays)
    proved require kept_queued_stays

    // A job ends with the stages that it had, so this limits those in the history too.
    stages_fit = all_edits(before, after, (_, job, _) => {
      job.status is not :running or (job.run?.tree.count_substages() else 0) <= max_stages
    })

    kept_stages_fit = tx.keeps_rule("a job has at most 2,000 stages", stages_fit)
    proved require kept_stages_fit

    owner_deletes = jobs.all_changes(before.jobs, (id, old_row, new_row) => {
      new_row is not none or (old_row?.owner == tx.user_id and not inputs.has(id))
    })

    kept_owner_deletes =
      tx.keeps_rule("only its owner deletes a job, and its input goes with it", owner_deletes)
    proved require kept_owner_deletes

    true_owner = jobs.all_new_values(before.jobs, row => row.owner, id => id == tx.user_id)
    tx.guard_rule("a job belongs to the member who started it", true_owner)

    within_limit =
      jobs.all_new_values(before.jobs, row => row.owner, owner => after.is_within_job_limit(owner))
    tx.guard_rule("a member has at most 1,000 jobs", within_limit, message: too_many_jobs)

    // Only a new job is held to this, since the room may be smaller than when the others came.
    none_is_new = jobs.all_changes(before.jobs, (_, old_row, _) => old_row is not none)
    new_jobs_fit = none_is_new or after.room_taken() <= room.bytes()
    kept_new_jobs_fit = tx.keeps_rule("no new job takes the kept jobs past the room", new_jobs_fit)
    proved require kept_new_jobs_fit
  }
}
