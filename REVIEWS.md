# Reviews

Bugs 1 to 5 have since been fixed. The owner left the other findings as built, and README.md gives
them as limits or advice.

## 2027-01-07, at fd9d1cb

Three bugs, all in the percentage and the estimate. None was found in releases, access or storage.

### What was tried

All of it was on the built server.

- Odd inputs, sizes, stage names, sequence numbers and page cursors. A stranger on each of an
  owner's routes, repeats under idempotency keys, and a demoted or deleted worker.
- Releases with event streams, stalls, history, leases and restarts.
- Twelve workers sending drawn trees out of order, and racing releases, finishes and cancels, over
  2,821 claims and 20 kills. No job was lost, no attempt was given out twice and no percentage fell.
- A second server on the same data, data behind a link, a journal cut short, a full memory, and
  test/largest.py, whose slowest call took 57 ms.
- Sixteen timed jobs of different shapes, each set beside its true progress.

### Bugs

In each, the job has no size and succeeds 10 seconds after its claim, and its kind has three earlier
runs. Times are from the claim, and `40/100` means `"done": 40, "total": 100`.

**1. A total that starts at 0 sends the job to 99%, in every run.** The earlier runs and this one all
report:

| At | `scan` | `copy` | Right | Shown | Likely time left |
|-|-|-|-|-|-|
| 0 s | running 0/10 | waiting, total 0 | 0% | 0% | 1 s |
| 0.5 s | running 5/10 | waiting, total 0 | 5% | 50% | 0.5 s |
| 1 s | done | running 0/0 | 10% | 99% | 0 s, and 5 s at the latest |
| 2 s | done | running 100/900 | 20% | 99% | 8 s |
| 5 s | done | running 400/900 | 50% | 99% | 5 s |
| 9 s | done | running 800/900 | 90% | 99% | 1 s |

README.md tells workers to list their stages from the start and to raise totals as they find work,
and says that the percentage allows for totals that grew in earlier runs. `copy` took nine tenths of
each of those. With a first total of 1, or with none, the same job gets the right percentages, and
10, 9.5 and 9 seconds left at the first three reports.

**2. A total that the worker lowers is still counted at its first value.** The earlier runs report
`rows` as running, with 0/100 at 0 s, 10/100 at 1 s, 50/100 at 5 s and 90/100 at 9 s. This run
starts with a rough total, and then corrects it:

| At | `rows` | Right | Shown | Likely time left |
|-|-|-|-|-|
| 0 s | running 0/1000 | 0% | 0% | 100 s |
| 1 s | running 10/100 | 10% | 1% | 99 s |
| 5 s | running 50/100 | 50% | 5% | 95 s |
| 9 s | running 90/100 | 90% | 9% | 91 s |
| 9.9 s | running 100/100 | 99% | 10% | 89 s, and 64 s at the earliest |

NOTES.md lets a newer report take a count back, and no earlier run's total grew, so nothing suggests
more than 100 rows. The owner sees the job's only stage at 100 of 100, beside 10%. With no history,
the same reports get the right percentages, and 9, 5, 1 and 0 seconds left.

**3. Discovered stages aren't expected if they're listed ahead of one that has begun.** The earlier
runs and this one do `part0` to `part9`, for a second each. Each report adds the next part as
running, and calls those before it done.

| How each report lists them | At 1 s | At 2 s | At 5 s | Time left at 0 s |
|-|-|-|-|-|
| Right, and shown if they're oldest first | 10% | 20% | 50% | 10 s |
| Newest first | 49% | 66% | 83% | 1 s, and 5 s at the latest |
| Oldest first, and then an `upload` that runs throughout | 16% | 30% | 62% | 5.5 s, and 7.7 s at the latest |

NOTES.md says that a run is expected to discover as many more stages as most earlier ones did, and
nothing asks a worker to list them in any order. With `upload` listed first, the answers are right
to within a point.

### For the owner to decide

Each of these was seen, and may be deliberate. The timed jobs are set up as above.

- **Ended jobs' stages can fill the memory.** At 128 MB, 677 failed jobs with 500 long-named stages
  each were well inside `JOB_ROOM`, but another job's report and finish then got 507. A release
  still worked. README.md names this gap. Should the room count stages?
- **One owner's jobs change another's flags.** After three runs of 12 seconds, a job wasn't stalled
  at 10.5 seconds. Eighteen instant jobs of another owner's then got it flagged, and the kind's
  `expected_seconds` was 0.002. NOTES.md names this gap.
- **A deleted account's jobs can be claimed for a moment,** with their inputs. That lasted about
  25 ms after the 204 of `DELETE /me`, in every try. Neither README.md nor NOTES.md says so.
- **A job that's always released holds up its kind.** A lone worker got the same job 200 times, and
  never the next. The ticket asks for this, and README.md warns workers.
- **Giving a finished stage a count, as README.md suggests, loses its substages' history.** With
  bug 3's parts under a stage that ends as `"done": 10`, the fourth run still showed 49% at a tenth.
  README.md doesn't give that cost, and NOTES.md names only two cases of a poor percentage.
- **Totals are scaled with no limit.** NOTES.md names none of these either:
  - A one-second stage that had 1 item before, and 1,000 now, took its job to 99% at a tenth.
  - A total that grew from 1 to 1,000 before, and from 20 to 1,000 now, gave 4% at nine tenths.
  - A five-second stage that ended early, as done with 10/1000, was learned as 1,000 items. The next
    run did 10/10 in the same time, and showed 1% at half way.
- **Workers aren't told what to do at a 401.** An account's 21st login ended the session of a worker
  that held a job, and the server's log says that a session lasts 30 days. After logging in again,
  the worker could carry on. Should "Writing a worker" say so?
- **A journal that's cut short after a kill still opens.** Cut in half, it gave 34 of 100 jobs, with
  one line in the log. After a clean stop it's refused. That's the store's way of starting.

## 2027-01-07, second review, at 0a9777f

Four more bugs, all in the percentage and the estimate, and numbered on from those above. The code
hasn't changed, so bugs 1 to 3 are still open.

### What was tried

All of it was on the built server, where the first review didn't look.

- About thirty timed jobs, each beside its true progress: with sizes, with reports that have no
  news, with very few items or none, and with stages side by side or in a new order.
- Stalls for four sizes and for none, on both sides of each limit, and the five minutes with no
  history.
- Data from two earlier releases (bd4ad75 and 7325fb7), with a job running and one queued. Jobs,
  inputs, history, accuracy and idempotency keys all survived, and the old job could be released.
- Event streams held for five minutes, through a logout and a deleted account, and past the limit of
  100. A logged-out stream ends within the server library's 30 seconds.
- Accuracy by page and by band, with kinds whose names begin alike. Odd values of `JOIN_CODE` and
  `JOB_ROOM`, form bodies, and inputs nested 8,000 deep.
- A list of 200 sized jobs of 1,994 stages each, which took a second. At 128 MB, 100 unread streams
  of such a job: 83 got 503, and workers' reports and finishes still worked.

### Bugs

The jobs are set up and written as in the first review, unless a bug gives other earlier runs.

**4. Earlier runs with nothing to do send a job that has work to 99%.** Think of a nightly export
that usually finds nothing new. The kind has five earlier runs. Three did `scan` in a second, with
`copy` waiting with a total of 0, and succeeded just after reporting `copy` as running 0/0. The other
two, and this one, report:

| At | `scan` | `copy` | Right | Shown | Likely time left |
|-|-|-|-|-|-|
| 0 s | running 0/10 | waiting, total 900 | 0% | 0% | 1 s |
| 0.5 s | running 5/10 | waiting, total 900 | 5% | 49% | 0.5 s |
| 1 s | done | running 0/900 | 10% | 99% | 0 s |
| 2 s | done | running 100/900 | 20% | 99% | 2.5 s |
| 5 s | done | running 400/900 | 50% | 99% | 3.2 s |
| 9 s | done | running 800/900 | 90% | 99% | 0.8 s |

README.md says that a stage weighs its time in earlier runs, scaled by its number of items. Every
run that copied anything took 9 seconds for 900, and a run with no items says nothing of how long
900 take. If the three empty runs leave `copy` out, the answers are right. With 11 empty runs of 20,
they're as wrong as here. Unlike in bug 1, no total changes during a run.

**5. A job that's exactly on its usual schedule is promised later and later, until its first item is
done.** The earlier runs and this one all report `files` as running 0/1, once a second:

| At | Right time left | Earliest | Likely | Latest |
|-|-|-|-|-|
| 0 s | 10 s | 7 s | 10 s | 14 s |
| 1 s | 9 s | 10 s | 14 s | 20 s |
| 5 s | 5 s | 21 s | 30 s | 42 s |
| 9 s | 1 s | 33 s | 46 s | 64 s |

README.md tells workers to give a total if they know it, and to report even if nothing has changed.
Every earlier run took 10 seconds, and this one is no slower, but each range from 1 s on misses the
finish. Twenty earlier runs give the same likely times, in a narrower range. With no total, the
same reports get the right ones. Two other jobs that exactly repeat their earlier runs show it too:

- With three files, at even intervals, the report of 0/3 at 3 s gets 22 s left, and not 7.
- `rows` runs with no counts for 5 seconds, and then does 200 of 1,000 each second. At 4 s it rightly
  has 6 s left. Its report of 0/1000 at 5 s makes that 30 s, and 21 s at the earliest.

**6. Discovered stages aren't expected if the work is done in another order.** The earlier runs do
`t0` to `t9`, for a second each. Each report adds the next at the end of the list as running, and
calls those before it done. This run does the same ten, and lists them in the same way:

| Its order | At 1 s | At 2 s | At 5 s | Time left at 0 s |
|-|-|-|-|-|
| Right, and shown for `t0` to `t9` | 10% | 20% | 50% | 10 s |
| `t9`, and then `t0` to `t8` | 50% | 66% | 83% | 1 s, and 5 s at the latest |

NOTES.md says that a run is expected to discover as many more stages as most earlier ones did. All
three had these ten names, and nothing asks a worker to keep to an order. With all four runs
shuffled, one try showed 50% at 3 s. This is akin to bug 3, but here every report lists its stages
in the order that they began.

**7. One report with no news adds time that has already been spent to every later estimate.** The
earlier runs report `w` as running at 0 s, with no substages. At 5 s they give it the substage `rows`,
running 0/100, and that's 40/100 at 7 s and 80/100 at 9 s. This run does the same, and also repeats
its first report's stages at 4 s:

| At | Right, and shown without that report | Likely time left | Earliest |
|-|-|-|-|
| 5 s | 5 s | 9 s | 6.4 s |
| 7 s | 3 s | 7 s | 5 s |
| 9 s | 1 s | 5 s | 3.6 s |

The work and its timing are the same, and README.md asks for such reports. All three ranges miss the
finish. The percentage stays right.

### For the owner to decide

- **A total undoes what was learned from sizes.** `query` takes 0.5 s plus 0.45 ms a row, and then
  `upload` takes 0.5 ms a row. After four runs of size 10 and three of size 10,000, another of
  10,000 was rightly promised in 10 s at its claim. Its first report gave `query` a total of 10,000,
  which made that 506 s, and it showed 99% at half way. With no totals, both were right. The ticket
  for sizes asks that items scale such a stage, but README.md's "Limits" doesn't give this cost.
  Should the runs in a job's own band count for more?
- **Accuracy can look perfect while most estimates miss.** Eight runs of bug 5's job scored 7 of 7 in
  range, with a median error of 0. Only the first estimate in each tenth of progress is scored, as
  NOTES.md says, and that job stays at 0%. Should estimates be sampled by time as well?
- **Stages that run side by side are promised too soon.** Seven 2-second stages ran beside one of 10
  seconds, all with steady counts. After 20 identical runs, the job showed 34% at 2 s, and 5 s left
  at the latest, when it had 8. NOTES.md says that they share the time, but not that ranges miss.
- **Skipped stages that are sent as `done` take time from the one before.** Earlier runs had three,
  in the report that ended a 4-second stage. The next showed 18% when it was 40% through. README.md
  only warns against leaving them `waiting`.
- **The only operator can delete their account, and a restart doesn't bring it back.** A stranger
  could then join under that name, though only as an owner. The log says to give `OPERATOR_NAME` a
  new name, but README.md doesn't.
- **An empty claim is kept under its idempotency key.** A worker that polled again with the same key
  got 204 with a job queued. That follows README.md's rule for keys. Should "Writing a worker" say
  to use a new key for each poll?
