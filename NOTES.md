# Notes

## Open questions about the spec

None.

## What must always hold

1. Nothing after my wait-to-continue reaches the instrument until all of its overlapped operations have finished.
2. The operation-complete query answers 1 only when the instrument has nothing pending.
3. A step that timed out is never reported as passed, and the rest of my sequence on that instrument is aborted.
4. I get one email for each run, in the morning after it has ended or been aborted. It may come twice, with the same Message-ID, if the relay's answer is lost, or the server stops before it has saved that answer.
5. That email lists every step once.
6. Nobody else's run uses my instruments while mine is running.
7. Only I can see or change my sequences and runs.
8. If a run that I start has passed, every settle and sweep in it that I didn't skip had its full time, or was stopped by my own `*RST`. Runs that were queued before there was a `no_wait` refusal are the only exception.
9. A sequence is refused with `no_wait` only if it really has a settle or a sweep with no later `*WAI`, `*OPC?` or `*RST` on its role. For a run, only the steps that I didn't skip count.
10. A step with limits is reported as passed only if it has a reply whose every number is within them, and as out of limits only if one isn't.
11. Once a critical step has ended without passing, no further command of its run reaches any instrument, even after a restart.
12. A step that I asked to skip never reaches its instrument and is never reported as passed, even after a restart.
13. Only the steps that I named are skipped, and only in that run.
14. A run that I start never sends a `FETCH?` whose sweep I skipped. Runs that were queued before there was a refusal for that go on.
15. A run's end is never later than the machine's clock was when it ended.
16. Nobody's uploads or runs can fill the memory so that my accepted run can't end, be emailed, be aborted or be deleted.

## Other rules

- Every `SETTLE` and `SWEEP` needs a later `*WAI`, `*OPC?` or `*RST` on its role, and one of those covers all of the role's earlier operations. No other command counts, and nor does the time that other steps take. Being critical excuses nothing.
- An upload that breaks this gets 400 `no_wait`, and saves nothing. The message gives the first such step as "step N", counted from 1, with its role and what to add.
- A saved sequence that breaks it can be listed, read and deleted, but starting a run of it gets the same refusal, unless the run skips each such settle and sweep. Its runs that were already queued go on, and are reported.
- A run gets `no_wait` too if it keeps a settle or a sweep, and skips every later `*WAI`, `*OPC?` and `*RST` on its role.
- If a run skips a wait (`*WAI` or `*OPC?`) that had a settle or a sweep to wait for, the next step that it keeps on that role has to be another wait, even if one comes further on (rule 1). Otherwise it gets 400 `bad_request`, with the `field` `skip`. A `*RST` won't do, since it would stop the operation that the wait was to let finish.
- A run may skip a critical step only if it skips every later step too (rule 11). Otherwise it gets 400 `bad_request`, with the `field` `skip`.
- The refusal of a `FETCH?` whose sweep is skipped names the first such fetch. It comes after the refusal of a skipped critical step, and before a quota's.
- Anything else that's wrong with the request is refused before `no_wait`, and so is going over a quota. A skipped wait's `bad_request` isn't, and nor is the 507 for a full lab, disk or memory, which comes last.
- Starting a run of a sequence that isn't one of mine gets 404 `not_found`, with a message that names `sequence_id`. It's the same whether the sequence never existed, was deleted or is another engineer's.
- A `skip` of `null` isn't a list, so leave the field out instead. The body of `POST /runs` can be up to 1 MiB.
- A step that's to be skipped is `pending` until the run comes to it. It's aborted instead if the run ends before then, or if its instrument has timed out.
- Going past a skipped step may take a moment, during which the instruments' operations go on.
- An operation that's still going when its run ends, as after a timeout, an abort or a critical step, is stopped.
- A run starts when it's the oldest that wants each of its instruments, and a worker is free. There's a worker for each of the 30 instruments, unless `WORKERS` is set lower.
- A run keeps all of its instruments until it ends, and two of its roles can't share one.
- Steps go in one order over all roles, so a wait on one instrument also holds the later steps for the others.
- `*OPC?` never answers 0. It holds its answer until it can say 1, or the step times out.
- Every run finds its instruments reset.
- The bus carries one message at a time, and takes no time to do so. An instrument that's holding a wait doesn't block it for other runs.
- An unknown command, or several joined by `;`, is refused at the upload. Case doesn't matter.
- An instrument's error fails that step, and the sequence goes on unless the step is critical. A second settle or sweep, while the first of its kind is running, is such an error.
- An upload gets 400 `bad_request`, with a `field` that begins with the step's `steps[i]`, if a limit isn't a voltage, isn't on `MEAS?` or `FETCH?`, or `min_volts` is above `max_volts`. A limit of `null` isn't a voltage, so leave the field out instead.
- A reading that's out of limits is logged like any other reply.
- A step with limits that gets no reading, through an error, a timeout or an abort, isn't judged, and its line in the report doesn't give the limits.
- A step that's done exactly at its deadline passes.
- After a timeout, the steps for the run's other instruments go on, until a critical step ends the run.
- A critical step on an instrument that has timed out ends the run when its place in the order comes, and not at the timeout.
- Every step after the critical step that ended a run is put down to that step, even on an instrument that had timed out.
- A run's verdict is the first of these that applies: `aborted` by its engineer or by a fault in the server, `timed_out`, `failed`, `passed`. Skipped steps don't count. So a run that a critical step ended is `timed_out` or `failed`.
- An abort doesn't undo a step that had already finished or timed out. If that was the last step that I didn't skip, or a critical step that didn't pass, the run keeps its own verdict.
- So does a run that had nothing left to send before a critical step on an instrument that had timed out, however late the server is in looking. A skipped step isn't something to send.
- Operations go on while the server is down, and a wait is judged by when they finished. The next step is sent once the server is back.
- The morning is 07:00 until noon in the lab's time zone, unless it's set otherwise. A run that ends during it is reported at once.
- If any step failed or timed out, the line after a report's totals is "Look at steps:" with their numbers in order. Past the first 20, it ends " and N more". Aborted and skipped steps aren't in it.
- A report that missed its morning, because the server or the relay was down, goes as soon as it can, at any hour.
- A crash, or running out of memory just as a turn is saved, may lose up to two lines of the log for each run that's under way. The run's saved steps still have that command and reply.
- Lines of the log may be dropped while nothing reads them.
- A report is marked `undelivered`, and logged as an error, if the relay refuses it for good or can't be reached for 30 days. It isn't sent again.
- A sequence has up to 10,000 steps. Times are from 1 ms to a week, and voltages are within 1,000 V of zero, both to three places.
- An engineer can keep 200 sequences, and 1,000 runs of 250,000 steps in all, counting those that are skipped. Nothing is deleted automatically.
- A sequence can't be edited, and deleting it doesn't affect its runs.
- Anyone who can reach the server and confirm an email address is an engineer. There are no admins, so nobody can abort another engineer's run.
- Mail goes to an engineer's address with A to Z in lower case, however they wrote it.
- An account can't be deleted, and its address and password can't be changed.
