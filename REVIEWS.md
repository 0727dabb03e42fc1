# Reviews

## 2027-01-07, at fd9d1cb

Three bugs, all in the percentage and the estimate. None was found in releases, access or storage.

### What was tried

All of it was on the built server.

- Odd inputs, sizes, stage names, sequence numbers and page cursors. A stranger on each of an
  owner's routes, repeats under idempotency keys, and a demoted or deleted worker.
- Releases with event streams, stalls, history, leases and restarts.
- Twelve workers sending drawn trees out of order, and racing releases, finishes and cancels, over
  2,821 claims and 20 kills. No job was lost, no attempt was given out twice and no percentage fell.
- A second server on the same data, data behind a link, a journal cut short, a full memory, and
  test/largest.py, whose slowest call took 57 ms.
- Sixteen timed jobs of different shapes, each set beside its true progress.

### Bugs

In each, the job has no size and succeeds 10 seconds after its claim, and its kind has three earlier
runs. Times are from the claim, and `40/100` means `"done": 40, "total": 100`.

**1. A total that starts at 0 sends the job to 99%, in every run.** The earlier runs and this one all
report:

| At | `scan` | `copy` | Right | Shown | Likely time left |
|-|-|-|-|-|-|
| 0 s | running 0/10 | waiting, total 0 | 0% | 0% | 1 s |
| 0.5 s | running 5/10 | waiting, total 0 | 5% | 50% | 0.5 s |
| 1 s | done | running 0/0 | 10% | 99% | 0 s, and 5 s at the latest |
| 2 s | done | running 100/900 | 20% | 99% | 8 s |
| 5 s | done | running 400/900 | 50% | 99% | 5 s |
| 9 s | done | running 800/900 | 90% | 99% | 1 s |

README.md tells workers to list their stages from the start and to raise totals as they find work,
and says that the percentage allows for totals that grew in earlier runs. `copy` took nine tenths of
each of those. With a first total of 1, or with none, the same job gets the right percentages, and
10, 9.5 and 9 seconds left at the first three reports.

**2. A total that the worker lowers is still counted at its first value.** The earlier runs report
`rows` as running, with 0/100 at 0 s, 10/100 at 1 s, 50/100 at 5 s and 90/100 at 9 s. This run
starts with a rough total, and then corrects it:

| At | `rows` | Right | Shown | Likely time left |
|-|-|-|-|-|
| 0 s | running 0/1000 | 0% | 0% | 100 s |
| 1 s | running 10/100 | 10% | 1% | 99 s |
| 5 s | running 50/100 | 50% | 5% | 95 s |
| 9 s | running 90/100 | 90% | 9% | 91 s |
| 9.9 s | running 100/100 | 99% | 10% | 89 s, and 64 s at the earliest |

NOTES.md lets a newer report take a count back, and no earlier run's total grew, so nothing suggests
more than 100 rows. The owner sees the job's only stage at 100 of 100, beside 10%. With no history,
the same reports get the right percentages, and 9, 5, 1 and 0 seconds left.

**3. Discovered stages aren't expected if they're listed ahead of one that has begun.** The earlier
runs and this one do `part0` to `part9`, for a second each. Each report adds the next part as
running, and calls those before it done.

| How each report lists them | At 1 s | At 2 s | At 5 s | Time left at 0 s |
|-|-|-|-|-|
| Right, and shown if they're oldest first | 10% | 20% | 50% | 10 s |
| Newest first | 49% | 66% | 83% | 1 s, and 5 s at the latest |
| Oldest first, and then an `upload` that runs throughout | 16% | 30% | 62% | 5.5 s, and 7.7 s at the latest |

NOTES.md says that a run is expected to discover as many more stages as most earlier ones did, and
nothing asks a worker to list them in any order. With `upload` listed first, the answers are right
to within a point.

### For the owner to decide

Each of these was seen, and may be deliberate. The timed jobs are set up as above.

- **Ended jobs' stages can fill the memory.** At 128 MB, 677 failed jobs with 500 long-named stages
  each were well inside `JOB_ROOM`, but another job's report and finish then got 507. A release
  still worked. README.md names this gap. Should the room count stages?
- **One owner's jobs change another's flags.** After three runs of 12 seconds, a job wasn't stalled
  at 10.5 seconds. Eighteen instant jobs of another owner's then got it flagged, and the kind's
  `expected_seconds` was 0.002. NOTES.md names this gap.
- **A deleted account's jobs can be claimed for a moment,** with their inputs. That lasted about
  25 ms after the 204 of `DELETE /me`, in every try. Neither README.md nor NOTES.md says so.
- **A job that's always released holds up its kind.** A lone worker got the same job 200 times, and
  never the next. The ticket asks for this, and README.md warns workers.
- **Giving a finished stage a count, as README.md suggests, loses its substages' history.** With
  bug 3's parts under a stage that ends as `"done": 10`, the fourth run still showed 49% at a tenth.
  README.md doesn't give that cost, and NOTES.md names only two cases of a poor percentage.
- **Totals are scaled with no limit.** NOTES.md names none of these either:
  - A one-second stage that had 1 item before, and 1,000 now, took its job to 99% at a tenth.
  - A total that grew from 1 to 1,000 before, and from 20 to 1,000 now, gave 4% at nine tenths.
  - A five-second stage that ended early, as done with 10/1000, was learned as 1,000 items. The next
    run did 10/10 in the same time, and showed 1% at half way.
- **Workers aren't told what to do at a 401.** An account's 21st login ended the session of a worker
  that held a job, and the server's log says that a session lasts 30 days. After logging in again,
  the worker could carry on. Should "Writing a worker" say so?
- **A journal that's cut short after a kill still opens.** Cut in half, it gave 34 of 100 jobs, with
  one line in the log. After a clean stop it's refused. That's the store's way of starting.
