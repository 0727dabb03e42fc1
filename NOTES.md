# Notes

## Rules that must always hold

1. My job's percentage never falls, whatever the sizes, even when more work turns up, it's handed
   back or another worker takes over.
2. It says 100 when my job has succeeded, and at no other time.
3. A late or repeated report never overwrites a newer one. I see the stages that the newest one
   sent, until the job is handed back or taken over, and success only closes them.
4. A stage is called stalled by comparison with its own history, when it has one. A run that
   succeeds with the stage waiting in its newest report adds no pause to that history. Once the
   stage has a pause on record in my job's band, no job outside that band can raise or hide its
   flag, however many there are.
5. Once my job has ended, it stays as it ended. If I canceled it, no worker brings it back.
6. Only the worker that holds my job can report on it or hand it back, and once they hand it back,
   nobody holds it. Nobody takes it while their lease runs, or before the server has been up for
   that lease's length or ten minutes, whichever is shorter.
7. No other owner can see or cancel my job.
8. No new job takes the kept jobs past the room, even when many arrive at once.
9. Sizes play no part in the percentages, estimates and stalls of a kind whose jobs never have one.
10. A job that's handed back is never lost. It stays queued, through restarts, until it's claimed,
    or I cancel it or delete my account.
11. The order in which a report lists its stages never changes my percentage or estimate.
12. A stage that does its items at its usual, even pace is never promised later for reporting
    between them, with two exceptions. If a sibling that ran beside it stops, its next count is
    promised too soon, and a report between items may move that later. And a stage with one item and
    no total goes by the clock, so it's promised later in its last tenth.

## Other rules that a user would notice

### Accounts and jobs

- A worker may claim any owner's job. Nobody can demote an operator.
- A join code is checked before the name or the password is looked at. Guesses at it aren't limited,
  and setting or changing it leaves the existing accounts as they are.
- A size can't be changed once the job is queued.
- Canceling twice, or repeating a finish, succeeds and changes nothing. A cancel that's repeated
  after a delete gets 404.
- An event stream's last event has the id `end`, and reconnecting with that id gets 410. An event
  shows the job as it is by then, so one that's claimed just after a release may go from `running`
  to `running`, with one more attempt.
- Stage names, timings and sizes, and reviews with their job's id, outlast a deleted job or account.
  They have no owner, input or message, and owners never see another job's stage names.
- A claim's reply is kept under its idempotency key with the job's input, even if the job or its
  owner is deleted. Only that worker can ask for it again.

### Leases and attempts

- Owners don't take turns, so one owner's 1,000 jobs go ahead of any that come later.
- A worker whose lease has run out may carry on, or release the job, until another claims it.
- A takeover starts the job again, with no stages. Nothing limits the attempts: the owner sees their
  number, and can cancel.
- A job that's handed back keeps its number of attempts, so a queued job can show more than 0. Its
  stages are gone for good, even if it's then canceled.
- A report or a finish for an attempt that was released gets 409 `not_yours`, or `canceled` if the
  job has been.
- An outage counts as a pause, and leases run during it. Each start begins rule 6's wait afresh.
- A demoted or deleted worker's jobs wait out their leases, which may take a day.

### Reports

- The substages of a stage that's waiting or done have to be so too.
- A stage that a report leaves out is dropped.
- A newer report may take a count or a state back, and the stages show that.
- Stages that run side by side, or between two reports, share that time evenly.

### The percentage and the estimate

- Only a run that succeeded at its first attempt is learned from.
- The percentage and the estimate are worked out at each report, from the runs that had succeeded by
  then. `expected_seconds` is worked out as you look, from those that have by now.
- No estimate is given for a wait of over a century.
- A running stage with no total is credited by its history, up to 90% of its weight.
- A total "usually starts at 0" if it did in over half of the runs that had that stage, even if the
  stage was first listed with no total. One that's lowered to 0 counts as having started there. One
  that starts at 0 grows from, or is corrected against, its first value above 0.
- One item is expected to take the median of the earlier runs' paces, each blended with this run's.
  Its time starts when `done` changes, up or down, and a new total doesn't start it again. A stage
  that counts with no total is given that time too, once it has counted an item.
- A run in which a stage was empty still counts for its stalls, and in an estimate's `runs`.
- An earlier run that didn't count a stage's items is scaled by size, even if this one has a total.
- An earlier run's time on stages that are now missing is shared among their siblings that it didn't
  have, and a stage with no history weighs its usual share. If that's nothing, it weighs the average
  of its siblings that have a history.
- A run is expected to discover as many more stages as most earlier ones did. One that it has, and
  an earlier run didn't, is taken for that run's next missing one under a new name, unless that name
  was in most runs, and in at least two. So if stages that are announced one at a time have long
  kept their names, and those all change, the percentage is far too low until half of the runs have
  the new ones.
- A usual stage is taken as skipped once the job begins a sibling that earlier runs began after it.
  Stages that began in one report are level, except that those already done came first. One that a
  run left waiting never began. Runs that an earlier release saved go by the order of their lists.

### Stalls

- Putting a stage's substages in another order doesn't end its pause.
- A stage that's left waiting at success has its pauses left out even if it had run and been set
  back to waiting. Runs that an earlier release saved count as they were learned.
- A waiting substage whose parent is later called just `done` did run, so its pause is learned.

### Accuracy

- Accuracy covers each kind's latest 1,000 successful jobs. Failed and canceled jobs have no true
  finishing time, so they aren't scored.
- Asking for a `size` picks that band's reviews from those 1,000, so a rare band may have none left.
  An empty `size=` means none.
- An estimate from before a release or a takeover is scored against the job's real finish, so the
  wait for the next worker counts against it.
