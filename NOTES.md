# Notes

## Open questions about the spec

- **What is a stall for a stage that has no history?** The spec only says what happens when it has
  one. Here it's five minutes without a change, so that a first run that hangs is flagged too.
- **What if a worker dies?** The spec doesn't say. Here a claim has a lease, which each new report
  renews. Once that has run out, another worker may take the job over and start it again, so a job
  can run more than once. Nothing limits the attempts: the owner sees their number, and can cancel.
- **Which stages are "similar"?** Here, those with the same path of names in the same kind of job,
  whoever owned it, in the latest 20 runs that succeeded at their first attempt.
- **Who is a worker or an operator?** Here anyone may sign up and own jobs. The first operator comes
  from the settings, and operators appoint workers. A worker may claim any owner's job.

## Rules that must always hold

1. My job's percentage never falls, even when more work turns up or another worker takes over.
2. It says 100 when my job has succeeded, and at no other time.
3. A late or repeated report never overwrites a newer one.
4. A stage is called stalled by comparison with its own history, when it has one.
5. Once my job has ended, it stays as it ended. If I canceled it, no worker brings it back.
6. Only the worker that holds my job can report on it, and nobody takes it while their lease runs.
7. No other owner can see or cancel my job.
