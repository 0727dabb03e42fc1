# Honest progress for long jobs

This is an HTTP job service for people who start a long job, such as an export, and want to know how
far along it is. An *owner* queues a job, and a *worker* claims it and reports its stages. The
service turns those reports into one percentage that never falls, and a range of finishing times
that's learned from earlier runs of the same kind of job. It flags stalls, lets owners watch and
cancel their jobs, and shows *operators* how good its past estimates were.

## Running it

Build the server and start it. The two settings make the first operator.

    stet build
    OPERATOR_NAME=olga OPERATOR_PASSWORD='a long password' tmp/main

It listens on 127.0.0.1:8080, and keeps its data in data/. Run this in another shell, which needs
bash, curl and python3. Ann queues a job, and Olga stands in for a worker.

```sh
api() { curl -s -w '\n' "127.0.0.1:8080$2" -H "Authorization: Bearer $1" ${3:+--json "$3"}; }
field() { python3 -c "import json, sys; print(json.load(sys.stdin)['$1'])"; }
sign() { curl -s "127.0.0.1:8080/$1" -d "name=$2&password=a+long+password" | field token; }
ann=$(sign join ann); olga=$(sign login olga)

job=$(api $ann /jobs '{"kind": "export", "input": {"year": 2026}}' | field id)
api $olga /work/claim '{"kinds": ["export"]}'
sleep 4
api $olga /work/$job/reports '{"attempt": 1, "sequence": 1, "stages": [
  {"name": "query", "state": "done"},
  {"name": "render", "state": "running", "stages": [
    {"name": "pages", "state": "running", "done": 40, "total": 100},
    {"name": "index", "state": "waiting"}]}]}'
api $ann /jobs/$job
api $olga /work/$job/finish '{"attempt": 1, "outcome": "succeeded"}'
api $ann /jobs/$job | field percent
```

It prints a line for each reply: the claimed job, the report's receipt, and the job at 60 percent
with an estimate. The finish has no body, so its line is empty, and the job is then at `100`.

## Owning jobs

Whoever joins may own jobs. Send the `token` from joining or logging in as a bearer token, as above.

| Route | What it does |
|-|-|
| `POST /join`, `POST /login` | Take `name` and `password`, and return a `token`. Joining needs the `JOIN_CODE`, if there is one |
| `POST /jobs` | Queues a job of a `kind`, with any JSON as its `input`, and a `size` if you know it |
| `GET /jobs`, `GET /jobs/:id` | List your jobs, newest first, or show one with its stages |
| `GET /jobs/:id/events` | Sends the job as a server-sent event at each change, until it ends |
| `POST /jobs/:id/cancel` | Cancels it. Its worker is told at its next report |
| `DELETE /jobs/:id` | Deletes one that has ended |
| `POST /logout`, `DELETE /me` | End the session, or delete the account and its jobs |

A job has a `status` (`queued`, `running`, `succeeded`, `failed` or `canceled`), a `percent`, the
flags `stalled` and `overdue`, and an `estimate` with `earliest`, `likely`, `latest` and the number
of `runs` that it was learned from. The estimate is null if the job isn't running, if there's
nothing to go by yet, or if it's `overdue`, which means that `latest` has passed with no new report.
It also has its `size`, or null, and `expected_seconds`: how long it would likely run if it were
claimed now. That's null unless it's queued and would get an estimate, and a change in it alone
sends no event.

Any list takes `limit`, and `from`, which is the last page's `next`. A write to a job, by its owner
or its worker, that repeats an `idempotency-key` header within a day gets the first reply. A cancel
needs no key, and ignores one.

## Writing a worker

A worker claims a job, reports on it as it goes, and then finishes it. Its account needs the role
`worker`, which an operator gives. Each claim of a job is a new `attempt`, and the worker sends that
number with each later call.

| Route | What it does |
|-|-|
| `POST /work/claim` | Takes `kinds` and `lease_seconds` (600 by default). Returns the oldest job's `id`, `kind`, `attempt` and any `size` and `input`, or 204 if there's none |
| `POST /work/:id/reports` | Takes `attempt`, `sequence` and `stages` |
| `POST /work/:id/finish` | Takes `attempt`, `outcome` (`succeeded` or `failed`) and a `message` for the owner, if any |
| `POST /work/:id/release` | Takes `attempt`, and hands the job back to the queue. Returns 204 |

- Send the whole tree in each report, with a `sequence` that starts at 1 and rises. One that's no
  higher than an earlier one gets `"applied": false`.
- A stage is `waiting`, `running` or `done`. It may have counts (`done`, and `total` if you know it)
  or `stages`, but not both. Add stages and raise totals as you find more work. A total that you
  lower below its first value counts from then on as if it had been the first.
- To keep reports short, send a finished stage as just `done`. It keeps its substages, up to 2,000
  stages in the job. To let those go, give it a count instead, but later runs can't then learn from
  them.
- List the stages that you know of from the start, and keep their names the same from run to run.
  A kind's first run can't foresee the others, so it may wait at a high percentage. List them in any
  order: the owner sees that order, and the numbers don't depend on it.
- Leave out a stage that you skip, since one that's still waiting at success is shown as done, and
  its time counts toward weights and estimates. It adds nothing to its history of pauses. One that
  you send as `done` takes a share of the time since your last report from the stage that had it.
- Report as each stage begins and ends, since stages are timed by when reports arrive. Report within
  your lease even if nothing has changed. That keeps the job yours, and doesn't hide a stall.
- If the server is down, keep trying. Once it's back, nobody can take your job for your lease's
  length or ten minutes, whichever is shorter, even if the lease ran out before the outage.
  Meanwhile other workers' claims pass over it.
- If you have to shut down, stop work and release the job. Failing it would end it for good, and
  falling silent makes its owner wait out your lease. A released job keeps its place by age, and any
  worker may claim it at once, so stop claiming first or you may get it back. Nothing limits
  releases, so fail a job that no worker could do.
- A released job starts afresh, as a new `attempt` with no stages, and its run isn't learned from.
  Its percentage holds until the work catches up. It's safe to repeat a release: that gets 204 while
  the job is still queued, and is otherwise refused as a report would be.
- Use a new `idempotency-key` for each poll, since a claim that found no job is kept under its key.
- At a 401, log in again and carry on. A session lasts 30 days, and an account keeps only 20, so its
  21st login ends another.
- Stop at a 403, a 404, or a 409 whose `error` is `canceled`, `ended` or `not_yours`.

## How the numbers are made

- **The percentage** weighs each stage by its median time in earlier runs, scaled by its number of
  items. A stage with substages weighs their sum, and the time that it usually spends outside them.
  It allows for stages that most of those runs discovered later, even under other names, and totals
  that grew. If more work turns up anyway, it holds until the work catches up.
- **A total of 0** counts as no total until its stage is done, if that stage's total usually starts
  at 0. Otherwise it's believed. Owners always see the total that was sent. While a total is above
  0, runs in which it ended at 0 don't count toward the stage's weight or time left. If no run
  remains, the stage goes as one with no history.
- **The range** comes from how long the rest would take at each earlier run's pace, blended with
  this run's. For each stage it takes the middle 80%, and adds a margin that shrinks with more runs.
  In a counted stage that has a history, a report that repeats the count leaves the finish where it
  was, until the item under way has taken as long as one is expected to. Time past that slows the
  pace, and all of it counts once the item is done. The percentage goes by whole items.
- **A stall** is a pause of over twice the stage's longest in earlier runs, leaving out the worst
  tenth of them, and of over ten seconds. A run that succeeded with the stage still waiting doesn't
  count, even toward that tenth. With no run left, it's five minutes.

## Sizes

If jobs of one kind vary in size, give each a `size`, and its numbers are scaled to suit.

    api $ann /jobs '{"kind": "export", "size": 40000}'

A `size` is a whole number from 1 to 999,999,999,999, in any unit that all of a kind's owners agree
on, such as rows. Sizes with the same number of digits form a *band*.

**Which runs count.** A kind keeps its latest 20 runs in each band, and 20 with no size. A sized job
goes by up to 20 sized runs: its own band's, then the nearest bands', the larger first on a tie, and
the newest first. A job with no size goes by the kind's latest 20 runs, with nothing scaled by size.
So does a sized job whose kind has no sized run.

**What's scaled.** Each earlier run's amounts are scaled to the job's size, and then used as above:
each stage's time, its time outside its substages, the items of one that counts with no total, and
the whole job's time before its first report. A stage that's scaled by its reported items isn't
scaled again.

- If the stage's history has one size at least twice another, the amount is taken to be a fixed part
  plus a part per unit, neither negative. The lines that are tried are the level and the
  proportional one through each run, and the one through each two. The one that misses least wins.
  A miss is a share of the larger amount, and counts for less as that run's size is further from the
  job's, by the square root of their ratio. With five runs or more, the misses' sum is multiplied by
  their sum without the worst, so one freak hardly counts. The runs' spread around the line gives
  the range.
- Otherwise it's guessed to be in proportion to size, and the range also allows for size making no
  difference. That's also done if, of three runs or more, only one gives that spread of sizes, and
  it's off the line by over a factor of two.

**Stalls.** A stage goes by the pauses of one band: the first in that history, in the order above,
that has any for it. A smaller run's pause is stretched by this job's size over that run's, as far
as a day. No pause is shortened.

## Operating the server

These routes are for operators, except that anyone may call the last.

| Route | What it does |
|-|-|
| `PUT /members/:name/role` | Sets a `role`: `owner`, `worker` or `operator`. Each includes those before it |
| `GET /accuracy` | Lists the kinds that have succeeded |
| `GET /accuracy/:kind` | Says how often jobs finished in range, with the median error and width of range, in all and for each tenth of progress |
| `GET /accuracy/:kind/runs` | Lists each run's `size` and estimates, beside when it finished |
| `GET /healthz` | Says that the server is up |

Both of a kind's accuracy routes take a `size`, and then cover only the kept reviews in its band.

Appoint a second operator. If the only one deletes their account, a restart doesn't bring it back,
and anyone may join under that name, as an owner. Give `OPERATOR_NAME` a new name to make another.

### Settings and memory

`HOST` and `PORT` set where the server listens, and `DATA` sets its folder. Two more settings keep
it from filling up.

| Setting | What it is | Default |
|-|-|-|
| `JOB_ROOM` | The room for all the kept jobs, as a positive whole number of bytes | A quarter of the memory limit, which is `STET_MEMORY`, or else the container's or the machine's |
| `JOIN_CODE` | A secret of at least 16 characters that can be sent in a header. Joining then needs a `join-code` header that matches, or gets 403. Logging in doesn't | Anyone may join |

A bad value stops the start, with a message that names the setting. An empty one counts as unset.

Each kept job, whatever its owner or status, counts as 2,000 bytes plus its input's JSON. A new job
that would take the sum past the room gets 507 with the `error` `full`, and isn't saved. Any other
refusal comes first, and a repeat under an idempotency key still gets its first reply. The room
refuses nothing else, and data that's already over it still opens. Deleting a job or an account
frees its share.

The room doesn't count a job's stages or its worker's message, the history and reviews of earlier
runs, accounts and sessions, or the replies that are kept for idempotency keys. Those can still fill
the memory, and once three quarters of it is in use, a worker's calls can get 507 too. So keep
the room well under the memory limit. A kind whose jobs have sizes can keep 260 runs and not 20: a
server with that many of the largest trees took 196 MB.

## Limits

- A kind is 1 to 64 ASCII letters, digits, dashes or underscores, and needn't be registered.
- An owner may keep 1,000 jobs, and deletes ended ones to make room. Nothing expires by itself.
- An owner may have 100 event streams open, and a page of a list has 1 to 200 items.
- An input may have 16,384 bytes, and a worker's message 4,000.
- A claim names 1 to 100 kinds, and its lease is 1 second to 24 hours.
- A report may have 500 stages, 8 deep, in 256 KiB. A name has up to 100 bytes, and differs from its
  siblings'. A count is below 2^53, and `done` can't be over `total`.
- A job may have 2,000 stages, counting the substages that are kept under one that's done. A report
  that would take it past that gets 400, and the job can still be finished or canceled.
- A stage that spends long before its first item looks slow once it has a total, and is promised far
  too late. Report that preparation as a stage of its own.
- A report that comes while a stage is running, and hasn't yet listed its substages, can add the
  time until then to every later estimate. List them as it begins.
- Stages that are announced one at a time have to be done in their usual order. Beginning a late one
  early makes those before it look skipped, and the percentage runs ahead. Or list them all at
  first.
- Stages that run side by side share the time, and are promised too soon if they end far apart. When
  one stops, the other's next count is promised too soon, and a report between items can then move
  the finish later.
- A stage with neither a total nor a count goes by the clock, and is never taken to be over 90%
  done. So one that has a single item and no total is promised later in its last tenth.
- A stage's time is scaled by its total with no limit. That misleads if the time hardly depends on
  the items, if the total grows by a very different factor in each run, or if a run ended the stage
  far short of its total. Lower the total when you stop early.
- Until a total is above 0, nothing shows that this run has work. If the stage is usually empty too,
  the percentage can reach 99 and stay there. Give the total from the start if you can.
- Sizes are fitted to a line, so time that grows faster than size, or in steps, doesn't fit. A job
  that's larger than all earlier ones is then promised too soon, and a first large run may be taken
  for a freak.
- A learned range doesn't widen with the distance from the known sizes, so trust it less far outside
  them. There, a little noise in a stage that takes a fixed time can look like growth.
- A stage with a total is scaled by its items, from runs of every size, and not by its job's size.
  A fixed time in small runs is then multiplied, and a large job can be promised far too late. Leave
  out the total of such a stage.
- The number of stages that are still to be discovered doesn't follow size.
- Pauses are stretched by size even in a stage that doesn't grow, so a band's first job may be
  flagged late.
- Sizes are taken on trust. A false one affects the weights and estimates of any job that goes by
  that run, and the stalls of its own band, of bands that have no pause yet and of jobs with no
  size.
- Only the first estimate in each tenth of a job's progress is scored, so accuracy can look perfect
  while the estimates that came later in a long tenth missed.
- A deleted account's jobs, with their inputs, can still be claimed for a moment afterward.
- An event stream may last 30 seconds after its session is logged out.
- After a kill, a journal that has been cut short still opens, with only a line in the log to say
  that its end is lost. After a clean stop it's refused.

## What's proved, and what's tested

The main rules about a job's life, its reports, its stalls and who may see it are proved, as listed
here. Whether the percentage and the estimate are any good is only tested. `stet prove` checks the
proofs, and `stet test --scripts` runs the tests.

These are proved of what's saved, for every route:

- A job's percentage never falls, and is 100 exactly when the job has succeeded.
- A report is replaced only by one with a higher number, or by a later attempt, and is dropped only
  when the job is handed back. Failing or canceling leaves it as it is. Success keeps its stages,
  marks them done, and raises each unfinished one's count to its total.
- A job that has ended never changes.
- Only a job's owner cancels or deletes it. Only the worker who holds it reports on it, finishes it
  or hands it back.
- Nobody takes a job over while its lease runs. That the lease is as long as the worker asked, and
  that each new report renews it, is only tested.
- A queued job, such as one that was handed back, stays queued until it's claimed, or its owner
  cancels or deletes it. Its next attempt has a higher number than its last.
- No report or takeover leaves a job with more than 2,000 stages.
- No new job takes the kept jobs past the room. That each job counts as 2,000 bytes plus its input
  is only tested.

These are proved of reports and releases:

- A valid report from a running job's holder is accepted, unless the job would have over 2,000
  stages. A late or repeated one changes nothing. A newer one is saved with just the names, states
  and counts that it sent, in their order. A stage that it sends as just `done` keeps its counts and
  substages, and is finished as it would be at success.
- A release is accepted just from a running job's holder, or as a repeat of the job's latest release
  while it's queued. The job is saved as queued, with no stages or estimate, and keeps its owner,
  kind, size, input and percentage. A repeat or a refusal changes nothing.

These are proved of stalls:

- A report ends the pause of just those stages whose state, counts or substages it changes. So a
  report with no news, or a sibling's progress, can't hide a stall. A running stage's pause is
  recorded when it ends. The pause of a stage that ran wholly between two reports is only tested.
- A stage is flagged exactly when it and its job are running, none of its substages is, and its
  pause is over its limit. The job is flagged exactly when a stage is, or when it has paused too
  long itself with no stage running. So a running job is flagged once every limit has passed, and no
  stage is flagged within ten seconds of a change.
- The limit is exactly the one under "How the numbers are made" and "Sizes". It comes from the
  stages with the same path of names in the job's history, as that is when the owner looks.
- That history is at most 20 of the runs that are saved for the job's kind. If the job has a size,
  and its kind has a sized run, they all have sizes. They then include all of its own band's, so
  long as that band has no more than 20.
- Once a stage's history has a pause from its job's band, runs from other bands don't change its
  flag.
- Success marks just the stages that were still waiting. In a later job, a run with that mark
  neither raises nor hides the stage's flag, though it still takes one of the 20 places.

These take the saved runs as given. It's only tested that the right runs are saved, with their true
kind, size, pauses and marks, that the newest runs and the nearest bands are chosen first, and that
a size's band is its number of digits.

These are proved of what an owner sees:

- A job is shown with its saved percentage, status and stages.
- Looking up a job finds the owner's own, and no other. Showing, canceling or deleting a job gives
  the same reply or refusal whether or not another owner's job exists. That the list of jobs and the
  event stream give nothing away is only tested, and how long a reply takes isn't checked. Two
  things are shared on purpose: a job that succeeds affects the estimates and stalls of everyone's
  jobs of its kind, and the room's refusals show how much everyone has stored in all.
- Bringing an estimate up to date leaves none of its finishing times in the past. That this is done
  each time an owner looks is only tested.

The proofs are about calls that return, so they don't rule out a panic, or a 507 when memory or the
disk is full, and they take the store's word for what its tables do. They stop at HTTP: reading and
validating a request, finding its caller, passing those to the proved function, and writing the
reply's JSON are only tested.

Some rules are checked on every call. An estimate's three times are in order, a new job belongs to
whoever started it, and an owner has at most 1,000 jobs. A job is only handed to a worker if it's
queued, or if its lease has run out and the wait after the server's start is over. The proof about
takeovers rests on that check.

These are only tested:

- The time that each stage is charged, the weights, the percentage and the estimate, and which
  earlier runs they're worked out from, have to agree with slow, plain versions (src/plain_*.tests).
  src/against_plain.tests compares them on drawn (randomly made) runs with up to 20 earlier ones,
  with sizes and without. That catches a slip in the code, but not a poor formula.
- The formulas are tried on simulated exports (src/estimate.tests). With five or more earlier runs,
  85% of ranges have to hold the real finish, and the percentage has to be within 4 points of the
  time that has passed, on average. src/worked_examples.tests has jobs that were worked out by hand.
- A drawn job that repeats an earlier one has to show its true percentage and likely finish as each
  of its top stages ends. So does one of equal steps that are renamed or announced one at a time
  (src/repeated_jobs.tests).
- Drawn jobs that do their items at an even pace have to show their true percentage and finish, even
  with totals that start at 0 or are lowered, empty runs, and reports between items
  (src/even_pace.tests).
- The order of a report's lists mustn't change any number, so a drawn job's shuffled twin has to get
  exactly the same ones (src/job.tests).
- Scaling by size has to learn drawn lines exactly, even with one freak among ten runs
  (src/growth.tests), and a drawn job that's repeated at a new size has to show its true percentage
  and finish. Over simulated exports of sizes from 100 to 99,999, 85% of the first ranges have to
  hold, with a median error under 10% of the job's length, and a median width under 100%.
  src/sizing.tests checks `expected_seconds`.
- A released job has to be handed out at once and in its place, even after a restart, and its run
  has to be reviewed but not learned from (src/release.tests).
- Other tests run the server on a simulated network, disk and clock. They cover the accuracy
  figures, roles and sign-in, event streams, which job a worker gets, and surviving races, crashes
  and disk faults. They also cover the settings, the join code, that the room refuses only a new job
  that doesn't fit, and measuring how long the server has been up.
- test/largest.py runs the built server at the largest sizes, and with a full room in 128 MB.
