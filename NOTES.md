# Notes

## Open questions about the spec

- **"Exactly one" email.** SMTP can't promise that. If the relay takes a report and its answer is lost, or the server stops before it saves that answer, we can't tell whether the report went. A lost report seems worse than a second copy, so it's sent again with the same Message-ID, by which many mailboxes hide the copy.
- **When is morning?** We took it as 07:00 until noon in one time zone for the whole lab, with settings for the hour and the zone. A run that ends during the morning is reported at once, and not a day later.
- **How does a sequence use several instruments?** Each step names a role, such as `source`, and a run gives each role an instrument. The steps go in one order, so a wait on one instrument also holds the later steps for the others.
- **Does `*OPC?` ever answer 0?** No. As in IEEE 488.2, it holds its answer until it can say 1, or the step times out.
- **Who is an engineer?** Anyone who can reach the server and confirm an email address. There are no admins, so nobody can abort another engineer's run, however long it holds an instrument.

## What must always hold

1. Nothing after my wait-to-continue reaches the instrument until all of its overlapped operations have finished.
2. The operation-complete query answers 1 only when the instrument has nothing pending.
3. A step that timed out is never reported as passed, and the rest of my sequence on that instrument is aborted.
4. I get one email for each run, in the morning after it has ended or been aborted.
5. That email lists every step once.
6. Nobody else's run uses my instruments while mine is running.
7. Only I can see or change my sequences and runs.
