# Reviews

## 2027-01-07, after the ticket on skipping steps

**No bug found.**

Tried on the built server:
- 2,250 random requests for runs, with skips, limits, critical steps, timeouts and aborts, from three engineers at once, through 17 kills and shutdowns. Every refusal, and each of the 1,555 runs, matched a model written apart. Each run had one email, and no two overlapped on an instrument. Two commands were missing from the log, as NOTES.md allows after a crash.
- Odd `skip` values, misspelled and repeated fields, odd commands and names, a stranger on the routes for runs, one idempotency key from 12 callers at once, and aborts that came before the server had seen a step end.
- The largest input: 10,000 steps on 30 roles (12 s), 25 runs of 10,000 steps at once (26 s), a 1 MiB `skip`, and a restart with 190 of the longest sequences saved (1 s).
- A TLS relay that deferred, refused, hung or lost its answer for some engineers. Another's reports weren't held up, and arrived whole, even at 1.4 MB. The morning was right in four time zones.
- A data file cut short, and a second server on the same data. The server refuses to start, and says why.

Not tried: a full disk or memory, and setting the machine's clock.

### For the owner to decide

1. **Two kinds of `skip` that the ticket seems to allow are refused** (the open questions in NOTES.md). With `SETTLE 1,0.1`; `*WAI`; a critical `MEAS?`; `*RST`, `"skip": [3]` gets 400. So a broken point that's critical still needs a shortened copy. `"skip": [2]` on the ticket's sequence L gets 400 too. Should either be allowed?
2. **Skipping a sweep can leave its `FETCH?` to pass on an earlier sweep's data.** Run `SWEEP 0.1`; `*WAI`; `FETCH?`; `SETTLE 2,0.1`; `*WAI`; `SWEEP 0.1`; `*WAI`; `FETCH?` with `"skip": [6, 7]`. Step 8 passes with "0.000,0.000", from step 1, while the output is at 2 V. That's what README.md says of `FETCH?`, but nothing on that line of the report says that the data is old. Should such a `skip` be refused?
3. **Skipped steps take time, about 1 ms each here, which can change a verdict.** `SWEEP 2` and then `*WAI` with a timeout of 0.5 times out. With 9,998 skipped steps between the two, it passes after 11 s, since the sweep is over before the wait is sent. Should skipping take no time, as in a shortened copy?
4. **A report that the relay refuses for good reaches nobody.** After a 550, the run's report shows `undelivered`, and there's no route to send it again. The engineer finds out only by looking. Is that enough?
5. **A run of a sequence that isn't there** gets 404 with just "it wasn't found". The ticket asks that the message say why a run can't be started. Should it name `sequence_id`?

## 2027-01-07, a second look, where the first didn't

**Three bugs found.** They need a full memory, a clock that's been put right, or a crash.

### Bugs, worst first

1. **Runs that the server has accepted can fill its memory, and then nobody can get it going again through the API.**
   - Input: start the built server with `STET_MEMORY=128M`. Five engineers each upload `SWEEP 20`; `*WAI`; and 9,998 `*IDN?`, queue 25 runs of it over the 30 instruments, and delete the sequence. That's within the quotas, and all 125 runs get 202. Wait three minutes.
   - Right answer: each run ends and gets its email (rule 4), or is refused when it's queued. At the least, engineers can abort runs and delete reported ones to make room. README.md says only that a full memory refuses uploads.
   - What it did: 30 runs were reported, and 30 more passed but their reports stayed `sending`. The other 65 stayed `running` or `queued`, and no further command was sent. Every abort of those got 507, and so did every `DELETE` of a reported run. After a restart it got a little further, and stuck in the same way. Only a restart with more memory helped, after which all 125 passed, with one email each. With 256M and 13 engineers, the aborts and deletes got 507 too.
   - Uploads can stop runs as well. With 200M, one engineer's 112 sequences of 10,000 steps stalled another's 11 long runs, and an abort of a twelfth got 507. The runs went on once those sequences were deleted. Until then they showed `running`, and only the log said why.
2. **A run that's aborted after a fast clock has been put right ends in the future, and its email is days late.**
   - Input, in a scene on 2027-03-01: run `SETTLE 5,600`; `*WAI`; `MEAS?`; `SWEEP 600`; `*WAI`; `FETCH?`. After 5 s, move the clock forward 7 days, and 2 minutes later move it back. The run now waits for the clock, as NOTES.md says. Abort it a day later, at 09:02 on 03-02.
   - Right answer: it ends on 03-02 and is reported at once. NOTES.md says that a run ends "when the server sees it end, by the machine's clock", and that the email comes in the morning after an abort (rule 4).
   - What it did: the abort's reply had `ended_at` and `report.due_at` of 2027-03-08T09:01. A day later there was no email, and `DELETE` got 409. The email had come by 03-09. The next run on that instrument shows that it started six days before this one ended.
3. **A crash loses up to two lines of the log for each busy run, and not two in all.**
   - Input: start 30 runs of 5,000 `*IDN?`, one on each instrument. Kill the server half a second later, start it again, and let them finish.
   - Right answer: at most two commands or replies are missing from the log. NOTES.md says "up to two lines", and README.md "a line or two".
   - What it did: 60 were missing. Twelve more kills lost 58 or 60 each, and a kill with two runs lost 4. No run lost more than two, and a clean shutdown lost none. The runs' results were right, so the owner may prefer to change the words.

### Also tried, and found right

- On the built server: 5,200 random steps, with readings in the middle of a settle and sweeps that overlap one, against exact arithmetic. Limits and timeouts with exponents or too many places. Ten callers racing for each quota, with one email for each of 1,000 runs. Paging while deleting, and with a stranger's `from`. About 30 odd email addresses, from the code to the report. Bad settings. A data folder reached through a link, and its files replaced while in use, after which an upload gets 503.
- In scenes: the clock set back by 2 s to an hour during a wait, with a restart. A full or failing disk during a wait, with and without a restart.

Not tried: a real full disk or a real change of the clock, a relay's login, and restoring a backup.

### For the owner to decide

The first review's five questions are still open.

6. **If whatever reads the log stalls, commands and replies are dropped.** With the reader of standard error paused for one run of 10,000 `*IDN?`, 10,785 of its 20,000 lines never came, and I found no line that said so. That's the server library's way, but the spec asks that every command be logged, and NOTES.md doesn't name this loss. Is that acceptable?
7. **A report can come twice though the relay's answer wasn't lost.** In a scene, the disk filled while a report was being sent, and the server was killed before it had room. The report came again after the restart, with the same Message-ID. README.md allows that, but rule 4 names only a lost answer. Should the rule allow it too?
