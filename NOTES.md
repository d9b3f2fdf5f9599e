# Notes

## What must always hold

1. Nothing after my wait-to-continue reaches the instrument until all of its overlapped operations have finished.
2. The operation-complete query answers 1 only when the instrument has nothing pending.
3. A step that timed out is never reported as passed, and the rest of my sequence on that instrument is aborted.
4. I get one email for each run, in the morning after it has ended or been aborted. It may come twice, with the same Message-ID, if the relay's answer is lost, or the server stops before it has saved that answer.
5. That email lists every step once.
6. Nobody else's run uses my instruments while mine is running.
7. Only I can see or change my sequences and runs.
8. If a run that I start has passed, every settle and sweep in it that I didn't skip had its full time, or was stopped by my own `*RST`. Runs that were queued before there was a `no_wait` refusal are the only exception.
9. A sequence is refused with `no_wait` only if it really has a settle or a sweep with no later `*WAI`, `*OPC?` or `*RST` on its role. For a run, only the steps that I didn't skip count.
10. A step with limits is reported as passed only if it has a reply whose every number is within them, and as out of limits only if one isn't.
11. Once a critical step has ended without passing, no further command of its run reaches any instrument, even after a restart.
12. A step that I asked to skip never reaches its instrument and is never reported as passed, even after a restart.
13. Only the steps that I named are skipped, and only in that run.
14. A run that I start never sends a `FETCH?` whose sweep I skipped. Runs that were queued before there was a refusal for that go on.
15. A run's end is never later than the machine's clock was when it ended.
16. Nobody's uploads or runs can fill the memory so that my accepted run can't end, be emailed, be aborted or be deleted.

## Other rules

These are the rules that neither SPEC.md nor README.md gives.

### Accounts and quotas

- Mail goes to an engineer's address with A to Z in lower case, however they wrote it.
- An account can't be deleted, and its address and password can't be changed.
- An engineer can keep 200 sequences, and 1,000 runs of 250,000 steps in all. Nothing is deleted automatically.

### Sequences

- A sequence has up to 10,000 steps. Times are from 1 ms to a week, and voltages are within 1,000 V of zero, both to three places.
- An unknown command, or several joined by `;`, is refused at the upload. Case doesn't matter.
- A limit has to be a voltage on a `MEAS?` or a `FETCH?`, and `min_volts` can't be above `max_volts`. Otherwise the upload gets 400 `bad_request`, with a `field` that begins with the step's `steps[i]`.
- A sequence can't be edited, and deleting it doesn't affect its runs.

### Refusals

- An upload or a new run that's refused saves nothing. It gets the first of these that applies, and an upload can only get 1, 7, 8 and 10:
  1. 400 `bad_request` for a body that isn't of the right form. A `null` is neither a limit nor a `skip`, so leave the field out instead. The body of `POST /runs` can be up to 1 MiB, and gets 413 past that.
  2. 404 `not_found`, with a message that names `sequence_id`. It's the same whether the sequence never existed, was deleted or is another engineer's.
  3. 400 for a `skip` that has a number which isn't a step's, or that leaves no step.
  4. 400 `wrong_roles` unless `instruments` names just the sequence's roles, and then 400 `shared_instrument` if two roles share one.
  5. 400 for a skipped critical step.
  6. 400 for a `FETCH?` whose sweep is skipped, which names the first such fetch.
  7. 409 for going over a quota.
  8. 400 `no_wait`, which names the first such step.
  9. 400 for a skipped wait.
  10. 507 for a full lab, disk or memory.
- Refusals 3, 5, 6 and 9 have the `field` `skip`.
- A sequence that was saved before there was a `no_wait` refusal can be run if the run skips each settle and sweep that nothing waits for.

### While a run goes on

- A run starts when it's the oldest that wants each of its instruments, and a worker is free. It finds them reset, and keeps all of them until it ends.
- Steps go in one order over all roles, so a wait on one instrument also holds the later steps for the others.
- The bus carries one message at a time, and takes no time to do so. An instrument that's holding a wait doesn't block it for other runs.
- `*OPC?` never answers 0. It holds its answer until it can say 1, or the step times out.
- A step that's done exactly at its deadline passes.
- An instrument's error fails that step, and the sequence goes on unless the step is critical. A second settle or sweep, while the first of its kind is running, is such an error.
- After a timeout, the steps for the run's other instruments go on. A critical step on the instrument that timed out ends the run when its place in the order comes, and not at the timeout.
- A step that's to be skipped is `pending` until the run comes to it. Going past it may take a moment, during which the instruments' operations go on.
- Operations go on while the server is down, and a wait is judged by when they finished. The next step is sent once the server is back.

### How a run ends

- A run's verdict is the first of these that applies: `aborted` by its engineer or by a fault in the server, `timed_out`, `failed`, `passed`.
- An abort doesn't undo a step that had already finished or timed out, however late the server is in looking. The run keeps its own verdict if that was a critical step that didn't pass, or if all the steps after it were to be skipped, or if it had nothing left to send before a critical step on an instrument that had timed out.
- An operation that's still going when its run ends, as after a timeout, an abort or a critical step, is stopped.

### Reports

- A run that ends during the morning is reported at once.
- A report that missed its morning, because the server or the relay was down, goes as soon as it can, at any hour.
- A report is marked `undelivered`, and logged as an error, if the relay refuses it for good or can't be reached for 30 days. It isn't sent again.
- "Look at steps:" is the line after the totals. It gives the first 20 numbers in order, and then ends " and N more".
- A step with limits that gets no reading, through an error, a timeout or an abort, isn't judged, and its line in the report doesn't give the limits.

### The log

- Running out of memory just as a turn is saved may lose lines of the log, as a crash may. Either way, the run's saved steps still have that command and reply.
