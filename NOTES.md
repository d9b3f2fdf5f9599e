# Notes

## Open questions about the spec

- **"Exactly one" email.** SMTP can't promise that. If the relay takes a report and its answer is lost, or the server stops or runs out of memory before it saves that answer, we can't tell whether the report went. A lost report seems worse than a second copy, so it's sent again with the same Message-ID, by which many mailboxes hide the copy.
- **When is morning?** We took it as 07:00 until noon in one time zone for the whole lab, with settings for the hour and the zone. A run that ends during the morning is reported at once, and not a day later.
- **Should a late report wait for the next morning?** One that missed its morning, because the server or the relay was down, is sent as soon as it can be, at any hour. But a run ends only when the server sees its last step end. So if the server is down then and until the afternoon, that report waits for the next morning. And if the clock is wrongly a year ahead then, it waits for a year.
- **Should a run pass if its last operation never finished?** It does. An operation that's still going when a run ends is stopped, and the report doesn't say so. So a sequence of just `SWEEP 3600` passes at once. The run could instead wait for it, or the upload could be refused.
- **"Every" command and reply in the log.** A turn is logged just after it's saved, so a crash, or running out of memory just then, loses up to two lines. The run's saved steps still have that command and reply. Logging first would avoid that, but would log some commands twice.
- **How does a sequence use several instruments?** Each step names a role, such as `source`, and a run gives each role an instrument. The steps go in one order, so a wait on one instrument also holds the later steps for the others.
- **Does `*OPC?` ever answer 0?** No. As in IEEE 488.2, it holds its answer until it can say 1, or the step times out.
- **Who is an engineer?** Anyone who can reach the server and confirm an email address. There are no admins, so nobody can abort another engineer's run, however long it holds an instrument or a worker. One account can take every worker for weeks, and its quotas allow about 200 MB of the server's memory. Once that's full, everyone's uploads are refused. Joining could be limited to the lab's own domain.

## What must always hold

1. Nothing after my wait-to-continue reaches the instrument until all of its overlapped operations have finished.
2. The operation-complete query answers 1 only when the instrument has nothing pending.
3. A step that timed out is never reported as passed, and the rest of my sequence on that instrument is aborted.
4. I get one email for each run, in the morning after it has ended or been aborted.
5. That email lists every step once.
6. Nobody else's run uses my instruments while mine is running.
7. Only I can see or change my sequences and runs.

## Other rules

- A run starts when it's the oldest that wants each of its instruments, and a worker is free. It keeps all of them until it ends, and two of its roles can't share one.
- Every run finds its instruments reset.
- The bus carries one message at a time, and takes no time to do so. An instrument that's holding a wait doesn't block it for other runs.
- An unknown command, or several joined by `;`, is refused at the upload. Case doesn't matter.
- An instrument's error fails that step, and the sequence goes on. A second settle or sweep, while the first of its kind is running, is such an error.
- A step that's done exactly at its deadline passes.
- After a timeout, the steps for the run's other instruments go on.
- A run's verdict is the first of these that applies: `aborted` by its engineer or by a fault in the server, `timed_out`, `failed`, `passed`.
- An abort doesn't undo a step that had already finished or timed out. If that was the last step, the run keeps its own verdict.
- Operations go on while the server is down, and a wait is judged by when they finished. The next step is sent once the server is back.
- Simulated time is the machine's clock. If that's set forward, operations end sooner. If it's set back, a run's next step that takes time waits until the clock has caught up.
- A report is marked `undelivered`, and logged as an error, if the relay refuses it for good or can't be reached for 30 days.
- A sequence has up to 10,000 steps. Times are from 1 ms to a week, and voltages are within 1,000 V of zero, both to three places.
- An engineer can keep 200 sequences, and 1,000 runs of 250,000 steps in all. Nothing is deleted automatically.
- A sequence can't be edited, and deleting it doesn't affect its runs.
- Mail goes to an engineer's address with A to Z in lower case, however they wrote it.
- An account can't be deleted, and its address and password can't be changed.
