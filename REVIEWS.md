# Reviews

## 2027-01-07, after the ticket on skipping steps

**No bug found.**

Tried on the built server:
- 2,250 random requests for runs, with skips, limits, critical steps, timeouts and aborts, from three engineers at once, through 17 kills and shutdowns. Every refusal, and each of the 1,555 runs, matched a model written apart. Each run had one email, and no two overlapped on an instrument. Two commands were missing from the log, as NOTES.md allows after a crash.
- Odd `skip` values, misspelled and repeated fields, odd commands and names, a stranger on the routes for runs, one idempotency key from 12 callers at once, and aborts that came before the server had seen a step end.
- The largest input: 10,000 steps on 30 roles (12 s), 25 runs of 10,000 steps at once (26 s), a 1 MiB `skip`, and a restart with 190 of the longest sequences saved (1 s).
- A TLS relay that deferred, refused, hung or lost its answer for some engineers. Another's reports weren't held up, and arrived whole, even at 1.4 MB. The morning was right in four time zones.
- A data file cut short, and a second server on the same data. The server refuses to start, and says why.

Not tried: a full disk or memory, and setting the machine's clock.

### For the owner to decide

1. **Two kinds of `skip` that the ticket seems to allow are refused** (the open questions in NOTES.md). With `SETTLE 1,0.1`; `*WAI`; a critical `MEAS?`; `*RST`, `"skip": [3]` gets 400. So a broken point that's critical still needs a shortened copy. `"skip": [2]` on the ticket's sequence L gets 400 too. Should either be allowed?
2. **Skipping a sweep can leave its `FETCH?` to pass on an earlier sweep's data.** Run `SWEEP 0.1`; `*WAI`; `FETCH?`; `SETTLE 2,0.1`; `*WAI`; `SWEEP 0.1`; `*WAI`; `FETCH?` with `"skip": [6, 7]`. Step 8 passes with "0.000,0.000", from step 1, while the output is at 2 V. That's what README.md says of `FETCH?`, but nothing on that line of the report says that the data is old. Should such a `skip` be refused?
3. **Skipped steps take time, about 1 ms each here, which can change a verdict.** `SWEEP 2` and then `*WAI` with a timeout of 0.5 times out. With 9,998 skipped steps between the two, it passes after 11 s, since the sweep is over before the wait is sent. Should skipping take no time, as in a shortened copy?
4. **A report that the relay refuses for good reaches nobody.** After a 550, the run's report shows `undelivered`, and there's no route to send it again. The engineer finds out only by looking. Is that enough?
5. **A run of a sequence that isn't there** gets 404 with just "it wasn't found". The ticket asks that the message say why a run can't be started. Should it name `sequence_id`?
