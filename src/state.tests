// These tests break each rule in `State.rules` on purpose. The routes never do, so nothing else
// would notice if a rule were weakened or removed.

import settings
import ./held { claimed, will, with_report }
import ./job { Outcome }
import ./report { Count, Reported }
import ./runs { counting, running, waiting }

const start = Moment.epoch()

with settings.Given = settings.give(room.Room { bytes: 3_000_000 })

pub fn empty() -> State { State {} }

fn queued_job() -> Job { Job("export", start) }

// Returns whether the rules let `user_id` make this edit, when Ann's only job, "0", is `job`.
fn is_allowed(user_id: Str, job: Job, make_edit: fn(edit State)) -> Bool {
  var before = State {}
  before.jobs.put("0", Private("ann", job))
  var after = copy before, tx = saved_state.fake_tx(user_id, start)
  make_edit(edit after)
  saved_state.run_rules(before, after, edit tx)
  tx.broken_rule is none
}

fn add_job(edit state: State, owner: Str, number: Int) {
  state.jobs.put("{number}", Private(owner, queued_job()))
}

fn canceled_job() -> Job {
  var job = queued_job()
  _ = job.cancel(start) catch _ { panic("a queued job can be canceled") }
  job
}

// Returns whether the rules let `user_id` turn Ann's job from `was` into `now`.
pub fn may_change(user_id: Str, was: Job, now: Job) -> Bool {
  is_allowed(user_id, was, state => state.jobs.put("0", Private("ann", now)))
}

test "a job that has ended never changes" {
  expect may_change("ann", queued_job(), canceled_job())
  expect not may_change("ann", canceled_job(), queued_job())
  expect is_allowed("ann", canceled_job(), state => state.jobs.remove("0"))
}

test "only its holder works on a job, and only its owner cancels it" {
  begun = claimed(queued_job())
  expect may_change("will", queued_job(), begun)
  expect not may_change("wanda", queued_job(), begun)
  expect not may_change("bo", queued_job(), canceled_job())

  var finished = copy begun
  _ = finished.finish(will, :succeeded, none, start)
  expect may_change("will", begun, finished)
  expect not may_change("ann", begun, finished)

  // The rules are run at `start`, when only the first of these leases has run out.
  for (claimed_at, is_free) in [(start - 1m, true), (start - 59s, false)] {
    was = claimed(queued_job(), now: claimed_at)
    expect may_change("wanda", was, claimed(was, worker: "wanda", now: start + 1h)) == is_free
  }
}

fn handed_back(take job: Job) -> Job {
  holder = job.run?.holder else panic("it has been claimed")
  _ = job.release(holder) catch _ { panic("it's running") }
  job
}

test "only its holder hands a job back, even once the lease has run out" {
  begun = claimed(queued_job(), now: each(start, start - 1h))
  for user in ["will", "wanda", "ann"] {
    expect may_change(user, begun, handed_back(begun)) == (user == "will")
  }
}

test "a job that's handed back never uses an attempt's number again" {
  first = claimed(queued_job())
  released = handed_back(first)
  expect may_change("will", released, claimed(released))
  expect not may_change("will", released, first)
  expect not may_change("will", first, queued_job())
}

test "a queued job stays queued until it's claimed or canceled" {
  queued = each(queued_job(), handed_back(claimed(queued_job())))
  var job = claimed(queued)
  expect may_change("will", queued, job)
  _ = job.finish(try job.run?.holder, each(Outcome.all), none, start)
  expect not may_change("will", queued, job)
}

// A job on which Will has sent one report, of so many rows out of ten.
fn reported(sequence: Int, rows: Count) -> Job {
  with_report(queued_job(), sequence, [counting("rows", rows, 10)])
}

test "a job's percentage never falls" {
  expect may_change("will", reported(1, 5), reported(2, 5))
  expect not may_change("will", reported(1, 5), reported(2, 4))
}

test "only a newer report replaces a report" {
  expect may_change("will", reported(2, 5), reported(3, 6))
  expect not may_change("will", reported(2, 5), reported(2, 6))
  expect not may_change("will", reported(2, 5), reported(1, 6))
}

// A job that Will finished after one report.
fn finished_after(
  sequence: Int,
  take stages: List<Reported>,
  outcome: Outcome = :succeeded,
) -> Job {
  var job = with_report(queued_job(), sequence, stages)
  _ = job.finish(will, outcome, none, start + 5s)
  job
}

fn rendering(take pages: Reported) -> List<Reported> {
  [running("render", [pages]), waiting("mail")]
}

test "success only closes the newest report's stages" {
  sent = rendering(counting("pages", 5, 10))
  was = with_report(queued_job(), 2, sent)
  expect may_change("will", was, finished_after(2, sent))
  expect not may_change("will", was, finished_after(each(1, 3), sent))

  other = each(
    copy sent[..1],
    sent.reversed(),
    sent + [waiting("more")],
    rendering(counting("rows", 5, 10)),
    rendering(counting("pages", 5, 11)),
    rendering(counting("pages", 10, none)),
    rendering(Reported { ..counting("pages", 5, 10), state: :done }),
  )
  expect not may_change("will", was, finished_after(2, other))
}

test "failure leaves the newest report as it is" {
  was = reported(2, 5)
  expect may_change("will", was, finished_after(2, [counting("rows", 5, 10)], :failed))
  expect not may_change("will", was, finished_after(each(2, 3), [counting("rows", 6, 10)], :failed))
}

test "canceling leaves the newest report as it is" {
  was = reported(2, 0)
  for (from, is_kept) in [(copy was, true), (handed_back(was), false)] {
    var canceled = copy from
    _ = canceled.cancel(start)
    expect may_change("ann", was, canceled) == is_kept
  }
}

test "only its owner deletes a job, and its input goes with it" {
  expect is_allowed("ann", canceled_job(), state => state.remove_job("0"))
  expect not is_allowed("bo", canceled_job(), state => state.remove_job("0"))
  expect not is_allowed("ann", canceled_job(), state => {
    state.inputs.put("0", Private("ann", "1"))
    state.jobs.remove("0")
  })
}

test "a job belongs to the member who started it" {
  expect is_allowed("bo", queued_job(), state => add_job(edit state, "bo", 1))
  expect not is_allowed("bo", queued_job(), state => add_job(edit state, "ann", 1))
}

test "a member has at most 1,000 jobs" {
  job = queued_job()
  expect is_allowed("ann", job, state => for i in 1..1_000 { add_job(edit state, "ann", i) })
  expect not is_allowed("ann", job, state => for i in 1..1_001 { add_job(edit state, "ann", i) })
}

test "no new job takes the kept jobs past the room" {
  // Two jobs count as 4,000 bytes, and the room here is 3,000,000.
  for (input_bytes, fits) in [(2_996_000, true), (2_996_001, false)] {
    expect fits == is_allowed("bo", queued_job(), state => {
      add_job(edit state, "bo", 1)
      state.inputs.put("1", Private("bo", "1".repeat(input_bytes)))
    })
  }
}

test "a removed member's jobs are deleted, and nobody else's are" {
  var state = State {}, tx = saved_state.fake_tx("ann", start)
  for i, owner in ["ann", "bo"] { add_job(edit state, owner, i) }
  state.remove_member(edit tx, "ann")
  expect state.jobs.all().keys() == ["1"]
}

test "only a kind's latest 20 runs that succeeded at once are learned from" {
  var state = State {}, tx = saved_state.fake_tx("will", start)
  for seconds in 1..=30 {
    var job = claimed(Job(if seconds == 28 { "export2" } else { "export" }, start))
    if seconds == 29 { job = claimed(job, now: start + 1h) }
    outcome: Outcome = if seconds == 30 { :failed } else { :succeeded }
    _ = job.finish(try job.run?.holder, outcome, none, start + 1s * seconds)
    state.learn_from(edit tx, "{seconds}", job)
  }

  expect state.earlier_runs(queued_job()).map(run => run.tree.tally.spent.seconds())
    == List.filled_by(20, i => i + 8)
}

test "a kind keeps its latest 20 runs in each band, and 20 with no size" {
  var state = State {}, tx = saved_state.fake_tx("will", start), all = List<(JobSize?, Int)>()
  for seconds in 1..=25 {
    for size in [0, 1_000 - seconds, 999 + seconds].map(it => JobSize.of(it)) {
      var job = claimed(Job("export", start, size))
      _ = job.finish(will, :succeeded, none, start + 1s * seconds)
      state.learn_from(edit tx, "0", job)
      all.push((size, seconds))
    }
  }

  kept = state.kept_runs("export")
  expect kept.map(run => (run.size, run.tree.tally.spent.seconds())) == all.last_items(60)
  expect state.earlier_runs(queued_job()) == kept.last_items(20)
}

type Sort = backup | export | exports
type Seconds = Int where 0 <= it <= 5
data Drawn { sort: Sort, lease: Seconds?, is_canceled: Bool }

test "a worker gets the oldest job of its kinds that's queued, or whose lease and grace are over" (
  jobs: List<Drawn>,
  sorts: List<Sort>,
  waited: Seconds,
  up_for: Seconds,
) {
  var state = State {}, free = List<Text>()
  for i, drawn in jobs {
    id = i.zero_pad(9)
    var job = Job(drawn.sort.name, start)
    if drawn.lease is some(seconds) { _ = job.start("will", 1s * seconds, [], start, uptime: 0s) }
    if drawn.is_canceled { _ = job.cancel(start) }
    state.jobs.put(id, Private("ann", job))
    if sorts.has(drawn.sort)
        and not drawn.is_canceled
        and (drawn.lease else 0) <= min(waited, up_for) {
      free.push(id)
    }
  }

  kinds: List<Kind> = sorts.map(sort => Kind(sort.name))
  expect state.next_job(kinds, start + 1s * waited, 1s * up_for) == free.first()
}

test "a long lease that ran out before the start is kept for just ten minutes" {
  var state = State {}, job = queued_job()
  _ = job.start("will", 24h, [], start, uptime: 0s)
  state.jobs.put("0", Private("ann", job))
  for (uptime, is_free) in [(10m - 1us, false), (10m, true)] {
    expect (state.next_job([job.kind], start + 48h, uptime) is not none) == is_free
    expect job.is_claimable(start + 48h, uptime) == is_free
  }
}
