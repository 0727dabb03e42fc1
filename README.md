# Honest progress for long jobs

An HTTP job service that turns workers' nested progress reports into one steady percentage, and a
range of finishing times that's learned from earlier runs. It flags stalls, lets owners watch and
cancel their jobs, and shows operators how good its past estimates were.

## Running it

    stet build
    OPERATOR_NAME=olga OPERATOR_PASSWORD='a long password' tmp/main

It listens on 127.0.0.1:8080 (`HOST`, `PORT`), and keeps its data in data/ (`DATA`). Those two
settings make the first operator. In another shell, with the operator standing in for a worker:

```sh
api() { curl -s "127.0.0.1:8080$2" -H "Authorization: Bearer $1" ${3:+--json "$3"}; }
field() { python3 -c "import json, sys; print(json.load(sys.stdin)['$1'])"; }
sign() { curl -s "127.0.0.1:8080/$1" -d "name=$2&password=a+long+password" | field token; }
ann=$(sign join ann); olga=$(sign login olga)

job=$(api $ann /jobs '{"kind": "export", "input": {"year": 2026}}' | field id)
api $olga /work/claim '{"kinds": ["export"]}'
sleep 4
api $olga /work/$job/reports '{"attempt": 1, "sequence": 1, "stages": [
  {"name": "query", "state": "done"},
  {"name": "render", "state": "running", "stages": [
    {"name": "pages", "state": "running", "done": 40, "total": 100},
    {"name": "index", "state": "waiting"}]}]}'
api $ann /jobs/$job        # 60 percent, with an estimate
api $olga /work/$job/finish '{"attempt": 1, "outcome": "succeeded"}'
api $olga /accuracy/export
```

## Routes

| Who | Route | What it does |
|-|-|-|
| Anyone | `POST /join`, `POST /login` | Take `name` and `password`, and return a `token` |
| | `GET /healthz` | Says that the server is up |
| Owners | `POST /jobs` | Queues a job of a `kind`, with any JSON as its `input` |
| | `GET /jobs`, `GET /jobs/:id` | Their jobs, newest first, or one with its stages |
| | `GET /jobs/:id/events` | Sends the job as a server-sent event at each change, until it ends |
| | `POST /jobs/:id/cancel` | Cancels it. Its worker is told at its next report |
| | `DELETE /jobs/:id` | Deletes one that has ended |
| | `POST /logout`, `DELETE /me` | End the session, or delete the account and its jobs |
| Workers | `POST /work/claim` | Takes `kinds` and `lease_seconds` (600). Returns the oldest job's `id`, `kind`, `input` and `attempt`, or 204 |
| | `POST /work/:id/reports` | Takes `attempt`, `sequence` and `stages` |
| | `POST /work/:id/finish` | Takes `attempt`, `outcome` (`succeeded` or `failed`) and a `message` for the owner, if any |
| Operators | `PUT /members/:name/role` | Sets a `role`: `owner`, `worker` or `operator`. Each includes those before it |
| | `GET /accuracy` | The kinds that have succeeded |
| | `GET /accuracy/:kind` | How often jobs finished in range, and the median error and width of range, in all and for each tenth of progress |
| | `GET /accuracy/:kind/runs` | Each run's estimates, beside when it finished |

A list takes `limit`, and `from`, which is the last page's `next`. A write to a job that repeats an
`idempotency-key` header gets the first reply.

A job has a `status` (`queued`, `running`, `succeeded`, `failed` or `canceled`), a `percent`, the
flags `stalled` and `overdue`, and an `estimate` with `earliest`, `likely`, `latest` and the number
of `runs` that it was learned from. The estimate is null if the job isn't running, if there's
nothing to go by yet, or if it's `overdue`, which means that `latest` has passed with no new report.

## Writing a worker

- Send the whole tree in each report, with a `sequence` that starts at 1 and rises. One that's no
  higher than an earlier one gets `"applied": false`.
- A stage is `waiting`, `running` or `done`. It may have counts (`done`, and `total` if you know it)
  or `stages`, but not both. Add stages and raise totals as you find more work.
- List the stages that you know of from the start, and keep their names the same from run to run.
  A kind's first run can't foresee the others, so it may wait at a high percentage.
- Report as each stage begins and ends, since stages are timed by when reports arrive. Report within
  your lease even if nothing has changed. That keeps the job yours, and doesn't hide a stall.
- Stop at a 404, or a 409 whose `error` is `canceled`, `ended` or `not_yours`.

## How the numbers are made

- **The percentage** weighs each stage by its median time in earlier runs, scaled by its number of
  items. It allows for stages that most of those runs discovered later, and totals that grew. If
  more work turns up anyway, it holds until the work catches up.
- **The range** comes from how long the rest would take at each earlier run's pace, blended with
  this run's. For each stage it takes the middle 80%, and adds a margin that shrinks with more runs.
- **A stall** is a pause of over twice the stage's longest in earlier runs, leaving out the worst
  tenth of them, and of over ten seconds. With no history, it's five minutes.

## What's proved, and what's tested

Proved, for every route:

- A saved job's percentage never falls, and is 100 exactly when the job has succeeded. The view
  that's built for its owner has that percentage and status.
- A report is replaced only by one with a higher number, or by a later attempt, though success
  closes its open stages. A running job doesn't refuse a valid, newer report from its holder, and a
  late or repeated one changes nothing.
- A job that has ended never changes. Only its owner cancels or deletes it, and only the worker who
  holds it reports on it or finishes it.

Also proved:

- The lookup behind the owners' routes returns only the caller's own job.
- Given a stage's earlier pauses, at most a tenth of them are over its limit for a stall, and that
  limit is ten seconds or twice one of them. Measuring and finding the pauses, and raising the flag,
  are only tested.
- An estimate that's adjusted for showing has no time in the past.

Checked on every call: a job is only claimed if it's queued or its lease has run out, an estimate's
three times are in order, and an owner has at most 1,000 jobs.

Only tested: the weights and the estimates themselves, the accuracy figures, roles and sign-in,
event streams, which job a worker gets, and surviving races, crashes and disk faults. On simulated
exports with five or more earlier runs, the tests require that 85% of ranges hold the real finish,
and that the percentage is within 4 points of the time that has passed, on average.
test/largest.py runs the built server at its largest sizes.
