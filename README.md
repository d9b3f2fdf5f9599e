# Overnight instrument sequence runner

This is an HTTP service for test engineers who leave long measurements running overnight. You upload a sequence of commands, choose its instruments from a rack of 30 simulated ones, and go home. The server runs the sequence in the background, and goes on with it after a restart. In the morning it emails you a report with each step's result and timing.

**This server belongs on the lab's own network. Don't put it on the internet.** Anyone who can reach it and confirm an email address is an engineer, and there are no admins to remove them or abort their runs. One account can hold every instrument for weeks, and take up all of the lab's room, so that everyone's uploads and new runs are refused.

## A first run

Run these commands in one shell, from the top of the project. They need `curl`.

First, build the server and start it. `SMTP=log` makes it write its mail to its log, so you don't need a mail relay.

```sh
stet build
SMTP=log MAIL_FROM=rack@example.com tmp/main 2> rack.log &
URL=http://127.0.0.1:8080
until curl -sf $URL/healthz > /dev/null; do sleep 1; done
```

Next, join. The server mails you a code, which you send back with a password, and its reply has a token that signs you in. The function `field` picks one field out of a reply.

```sh
field() { sed "s/.*\"$1\":\"\([^\"]*\)\".*/\1/"; }

curl -s $URL/join-code --json '{"email": "ann@example.com"}'
until grep -q 'within an hour' rack.log; do sleep 1; done
CODE=$(sed -n 's/.*within an hour: \([a-z0-9-]*\).*/\1/p' rack.log)
TOKEN=$(curl -s $URL/join --json '{"email": "ann@example.com", "password": "a long password", "code": "'$CODE'"}' | field token)
```

Now upload a sequence. This one settles at 5 V and checks the output, and then does the same at 40 V. Each step names a role, which is the sequence's own name for an instrument. The reply has the sequence's id.

```sh
SEQUENCE=$(curl -s $URL/sequences -H "Authorization: Bearer $TOKEN" --json '{"name": "soak", "steps": [
  {"role": "source", "command": "SETTLE 5,2"},
  {"role": "source", "command": "*WAI", "timeout_seconds": 10},
  {"role": "source", "command": "MEAS?", "min_volts": 4.9, "max_volts": 5.1, "critical": true},
  {"role": "source", "command": "SETTLE 40,600"},
  {"role": "source", "command": "*WAI"},
  {"role": "source", "command": "MEAS?", "min_volts": 39.9},
  {"role": "source", "command": "*RST"}]}' | field id)
```

Run it with instrument 5 as the source. Steps 4 to 6 would take ten minutes, so this run skips them. The reply has the run's id, and you can read the report as soon as the run has ended.

```sh
RUN=$(curl -s $URL/runs -H "Authorization: Bearer $TOKEN" --json '{"sequence_id": "'$SEQUENCE'", "instruments": {"source": 5}, "skip": [4, 5, 6]}' | field id)
until curl -sf $URL/runs/$RUN/report -H "Authorization: Bearer $TOKEN"; do sleep 1; done
```

The report looks like this, with your own id and times. The same text is emailed to you in the morning.

```text
Sequence: soak
Run: 066481f1d09b383a02b62a27c4b011e9
Result: passed
Totals: 4 passed, 0 failed, 0 timed out, 0 aborted, 3 skipped
Instruments: source at address 5
Started: 2027-01-07 21:58:50 UTC
Ended: 2027-01-07 21:58:52 UTC

Step 1 | source | SETTLE 5,2 | passed | sent 2027-01-07 21:58:50 UTC, took 0s
Step 2 | source | *WAI | passed | sent 2027-01-07 21:58:50 UTC, took 2s
Step 3 | source | MEAS? | passed, reply 5.000, limits 4.900 to 5.100 | sent 2027-01-07 21:58:52 UTC, took 100ms
Step 4 | source | SETTLE 40,600 | SKIPPED | not sent
Step 5 | source | *WAI | SKIPPED | not sent
Step 6 | source | MEAS? | SKIPPED | not sent
Step 7 | source | *RST | passed | sent 2027-01-07 21:58:52 UTC, took 0s
```

Stop the server with `kill $!`. Your account and the run are saved in the folder `data`, so remove that before you try this example again.

## Settings and routes

The server reads its settings from environment variables.

| Setting | Meaning | Default |
|-|-|-|
| `SMTP` | The mail relay's `HOST:PORT`, which needs TLS. `log` prints mail to the log instead | required |
| `SMTP_LOGIN` | `user:password@HOST`, if the relay needs it | none |
| `MAIL_FROM` | The sender's address | required |
| `TIME_ZONE` | The lab's zone, such as `Europe/Berlin` | UTC |
| `MORNING_HOUR` | When the morning starts, from 0 to 11. It ends at noon | 7 |
| `WORKERS` | How many runs go at once, from 1 to 30. With 30, a run waits only for its instruments | 30 |
| `STET_MEMORY` | The server's memory limit, such as `1G`, which sets the lab's room | the container's, or the machine's |
| `HOST`, `PORT`, `DATA` | Where it listens, and its data folder | 127.0.0.1, 8080, `data` |

Every route but those for joining, logging in and `/healthz` needs your token.

| Route | Does |
|-|-|
| `POST /join-code`, `/join`, `/login`, `/logout` | Accounts. `/login` takes `email` and `password` |
| `POST /sequences`, `GET /sequences`, `GET` or `DELETE /sequences/:id` | Your sequences |
| `GET /instruments` | The rack's addresses, 1 to 30, and how busy each is |
| `POST /runs`, `GET /runs` | Queues a run, which may skip some steps, or lists yours |
| `GET /runs/:id` | Its status, its email's status, what it skips, and each step's command, limits, reply and times |
| `GET /runs/:id/report` | The email's text, as soon as the run has ended |
| `POST /runs/:id/abort` | Ends it now, and returns it with its status. It's still reported |
| `DELETE /runs/:id` | Removes it, once its email has gone or been given up |
| `GET /healthz` | Answers while the server is up |

Lists are newest first, and take `limit`, and `from` with the `next` of the page before. The log, on standard error, has each command and reply with its run, step and instrument. A crash can lose up to two of those lines for each run that's under way, so 60 if all 30 instruments are busy. Lines may also be dropped while nothing reads them.

## Commands

A sequence's steps go one at a time, in order. Each has `timeout_seconds`, which is an hour unless you set it.

| Command | What the instrument does |
|-|-|
| `SETTLE volts,seconds` | Overlapped. Moves its output to that voltage over that time |
| `SWEEP seconds` | Overlapped. Watches its output for that long |
| `*WAI` | Holds every later step until its settle and its sweep have finished |
| `*OPC?` | The same, and then replies 1 |
| `MEAS?` | Replies with its output, which takes 100 ms |
| `FETCH?` | Replies with the output at the start and the end of its last sweep, or with an error unless that has finished |
| `*RST` | Stops its operations, and goes back to 0 V |
| `*IDN?` | Replies with its name and address |

An overlapped command starts an operation, which goes on while the instrument takes further commands. Such a step passes as soon as it has started its operation, so put the time limit on the wait that follows it.

Every `SETTLE` and `SWEEP` needs a later `*WAI`, `*OPC?` or `*RST` on the same role, or the run could end and throw the operation away. One such step covers all of its role's earlier operations. An upload without it gets 400 and the error `no_wait`, whose message names the step and its role. So does starting a run of such a sequence that was saved before this rule.

## Limits and critical steps

A `MEAS?` or `FETCH?` step may have `min_volts`, `max_volts` or both, as in the first run. Every number in its reply must be within them, and one that equals a limit is. Otherwise the step is `failed`, with its `reply` and the `error` "out of limits", and the sequence goes on. The report gives the limits after the reading:

    passed, reply 5.000, limits 4.900 to 5.100
    FAILED, reply 5.000, at least 5.001
    FAILED, reply 5.000, at most 4.999

Any step may have `"critical": true`. If it fails, times out, or is aborted after a timeout on its instrument, the run ends there, as `timed_out` if any step timed out and otherwise as `failed`. No later step is sent to any instrument, not even a `*RST`. Each has `aborted_by` set to `critical_step`, and reads "ABORTED after critical step N".

If any step failed or timed out, the report's heading says which, as in "Look at steps: 5, 6".

## Skipping steps

To leave some steps out of one run, give their numbers, counted from 1, as `skip`. Order and repeats don't matter. The first run, above, skips its steps 4 to 6 in that way.

Every step keeps its number. A skipped step isn't sent or logged, has the result `skipped`, and doesn't count against the run. One that would have been aborted unsent anyway is aborted. `GET /runs/:id` shows `skip`, and the report lists each skipped step and counts them in its totals.

Every role still needs its instrument, and skipped steps count toward your quota. The run gets 400, with a message that says why, and isn't queued, if `skip`:

| Does this | Error |
|-|-|
| Isn't a list of the sequence's step numbers, or leaves no step | `bad_request` |
| Skips a critical step, but keeps a later step | `bad_request` |
| Keeps a `FETCH?`, but skips the nearest earlier `SWEEP` on its role, whatever lies between | `bad_request` |
| Keeps a settle or a sweep, but no later `*WAI`, `*OPC?` or `*RST` on its role | `no_wait` |
| Skips a wait that had a kept settle or sweep to wait for, and the next step kept on that role isn't another wait | `bad_request` |

## The lab's room

Everything is kept in memory, so the whole lab has one limit: **2,600 steps for each MiB of `STET_MEMORY` past the first 24.** It counts the steps of every saved sequence and run, whether or not the run has ended, and 100 more for each sequence and each run. Accounts and sign-ins don't count toward the limit, though they take memory.

| `STET_MEMORY` | Steps | Sequences and runs of 10,000 steps |
|-|-|-|
| `128M` | 270,400 | 26 |
| `1G` | 2,600,000 | 257 |

An upload or a new run that would go over it gets 507, and saves nothing. That leaves room for every accepted run to end and be emailed, and for aborts and deletes. Deleting a sequence or a reported run makes room again.

The refusal may come sooner if other things have taken the memory, such as accounts, sign-ins or a day's worth of `Idempotency-Key` replies, or if there's less than `128M` of it. That's once the memory in use, with what the accepted runs' results will add and 24 MiB to work in, would be over 70% of `STET_MEMORY`. So give it at least `64M`.

Work that's under way is kept within that room too. Uploads, and the starting, aborting and deleting of runs, go one at a time. One report is sent at once for each 64 MiB, from one to eight. Large bodies and replies share a sixteenth of the memory, past which an upload waits, and a read gets 503 and can be tried again.

Data that's already too big for the memory, because it's from before this limit or `STET_MEMORY` was lowered, may stall its runs and refuse aborts and deletes. Restart the server with more memory, and it goes on.

## If the clock is changed

Simulated time is the machine's clock, so setting that forward ends operations sooner. However a run ends, its `ended_at` is what the clock says when the server sees it end, and its email is due by that. There are limits to what putting the clock right can mend:

- A run's steps never go back in time. So once the clock has been set back, their times may be later than the run's end, and so may its `started_at`.
- A run's next step that takes time waits until a clock that was set back has caught up, even if that takes a week. You can abort the run instead.
- A run that ended while the clock was wrong keeps its times, and its email is due by those.

## What's proved, and what's tested

What's proved holds for every input, and `stet prove --thorough` checks that. What's only tested has been tried on some inputs, by `stet test --thorough --scripts`. Here a "wait" is a `*WAI` or an `*OPC?`, and an "operation" is a settle or a sweep.

### The rules that must always hold

The rules are numbered as in NOTES.md, which gives them in full. What's proved of a run holds whichever route or job changes it (src/history.stet and src/state.stet). What's proved of a check, a reply or a report is about the function that does that work. The limits under "Where the proofs stop" apply to every row.

| Rule | What's proved | What's only checked as it runs, or tested |
|-|-|-|
| 1. Nothing overtakes a wait. | A step is sent only after the one before it has ended. A wait passes only once each operation that the run started on that instrument has had its full time, or been stopped by `*RST`. Nothing after the wait reaches the instrument sooner. If the wait is skipped, nothing but another wait does. | |
| 2. `*OPC?` answers 1 only when nothing is pending. | It replies only when a wait could pass, and the reply is 1. | |
| 3. A timeout never passes, and aborts the rest on its instrument. | A step times out just when its instrument isn't done within the step's timeout, counted from when it's sent, unless the run is aborted first. Every later step on that instrument is aborted without being sent. The API and the report show a step as passed only if it passed. | |
| 4. Each run has one email, in the morning. | A report is queued at most once, after its run has ended and not before it's due. Each try hands over at most one mail, which is that run's report, and it's saved as sent just when the mail code says that the relay took it. The run can't be deleted until the report has gone or been given up. | It's only tested that the report is due in the morning, goes out then, and arrives once, for its engineer alone. It can come again, with the same Message-ID, if the relay's answer is lost with the connection or before the server has saved it. |
| 5. The email lists every step once. | A report ends with one line for each step, in order. The line has the step's number, role and command, and then its result: "passed", "FAILED", "TIMED OUT", "ABORTED" or "SKIPPED". | The rest of the report is only tested: its heading, totals, steps to look at, replies, limits and times, and why it says that a step was aborted. |
| 6. Nobody else's run uses my instruments. | Each of a run's steps is for one of its own instruments. | It's checked on every change that a run starts only on free instruments, and that two runs are never running on one. |
| 7. Only I can see or change my sequences and runs. | Only you can queue, abort or delete your runs, and no other engineer can change your runs or sequences. The server itself may advance any run, or abort it after a fault. What you're shown of one sequence, run or report, or the refusal that you get, doesn't depend on anyone else's data. | It's only tested that signing in works, and that no other reply, such as a list, tells you anything of another engineer's sequences and runs. `GET /instruments` and a run's wait in line do show how busy each instrument is. |
| 8. A run that passed threw no operation away. | A run is queued only if each operation that it keeps has a later wait or `*RST` that it keeps too. If that run passes, each of those operations had its full time, or was stopped by the run's own `*RST`. | |
| 9. `no_wait` is given only for a missing wait. | The check refuses just when an operation has no later wait or `*RST` on its role, and finds the first such step. For a run, skipped steps don't count. | It's only tested that an upload gets this check, and which refusals come before it. |
| 10. A step with limits passes only within them. | It passes only if it has a reply whose every number is within them, and is out of limits only if one isn't. `GET /runs/:id` shows each step's own limits and reply, and shows one that's out of limits as `failed`, with the error "out of limits". | It's checked on every reading that's judged that its numbers are written to three places. |
| 11. Nothing is sent after a critical step that didn't pass. | No later step is sent to any instrument. If the step fails, times out or is aborted after a timeout, its run ends there as `failed` or `timed_out`. Every later step is aborted in its name, and no step is aborted in the name of any other. | |
| 12. A step that I skip is never sent or passed. | It's never sent, has no times, and ends only as skipped or aborted. | |
| 13. Only the steps that I named are skipped. | A run is to skip just the steps whose numbers it was given, that never changes once it's queued, and no other step is skipped. `GET /runs/:id` shows which they are, and shows a step as `skipped` only if it was. | It's only tested that a run is given the `skip` that you sent, and that `skip` is shown in order. |
| 14. No `FETCH?` is sent without its sweep. | A `FETCH?` is sent only if the nearest earlier `SWEEP` on its instrument was, where there is one. | |
| 15. A run never ends in the future. | A run doesn't end later than the time of the change that ends it. The end that's worked out is that time, or the machine's clock if that's earlier, and the report's due time is worked out from it. | It's only tested that `ended_at`, however the run ends, is the end that was worked out from the machine's clock. |
| 16. A full memory can't jam an accepted run. | Nothing is. | It's checked on every upload and new run that the lab has room. That this leaves enough memory is only tested. It rests on measured sizes, and is tried on the built server with the widest rows, a burst of uploads and a slow relay. |

### Where the proofs stop

- They start from what the server made of your request. Reading the request, and passing on what it asks for and who is signed in, is only tested.
- They take the store's word for what it saves, and are about the simulated instruments and the times that are saved.
- They don't say that a run gets anywhere, or that the server never panics. A change that panics saves nothing.
- The rules on waits, timeouts, limits, critical steps, skips and verdicts assume a data folder that this build started empty. Nothing checks that an older build's runs kept them, and if one didn't, the proof doesn't cover new runs in that folder either. A run that an older build queued may lack a wait, or a fetch's sweep.

### What else is proved

- A run gets its sequence's steps in order, and an instrument is sent each step's own command. A run's steps are never added to or rewritten, and are removed only with the run.
- Given a list of whole numbers, the checks on `skip` refuse just what the table under "Skipping steps" says.
- A run that has ended has a result for every step, and the verdict that those results call for. It's `passed` only if every step passed or was skipped. A saved result or verdict never changes.
- The API shows a run as `passed`, and its report's subject begins "Run passed", only if it passed.
- An abort ends the run, sends no further command and keeps the results so far. A step that hadn't been sent ends as aborted, or as skipped if it was to be.
- Your abort never hides that a step had finished or timed out, however late the server is in looking. An abort after a fault in the server may.
- Logging what a worker has just done with a step takes at most two lines.

### What else is checked or tested

The quotas are checked on every change. The rest of this list is only tested.

- An upload's commands, timeouts, limits and `critical` are saved and shown as they were meant, and bad ones are refused. So is a `skip` that isn't a list of whole numbers.
- Each refusal says what it should, and they come in the order that NOTES.md gives.
- The instruments give the right readings and errors, and an error fails its step.
- A late abort leaves the verdict alone if only steps to skip were left, or if nothing was left to send before a critical step on an instrument that had timed out.
- Data from before there were limits, or skips, still opens, and reads as it did.
- Runs go on after a crash, a power failure or a full disk, and take their turns for workers and instruments.
- If the server panics over one of a run's steps, the run is aborted and reported, and frees its worker and instruments. If its worker is stopped anywhere else, the run is queued for another within a minute.
- The log has each command and reply once, and nothing for a skipped step. A crash loses at most two lines of each run that's under way.
