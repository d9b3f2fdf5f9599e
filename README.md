# Overnight instrument sequence runner

An HTTP service that runs long test sequences on a rack of 30 simulated bus instruments. You upload a sequence, choose its instruments and go home. It runs in the background, goes on after a restart, and emails you a report in the morning with each step's result and timing.

## Running it

    stet build
    SMTP=log MAIL_FROM=rack@example.com tmp/main

| Setting | Meaning | Default |
|-|-|-|
| `SMTP` | The mail relay's `HOST:PORT`, which needs TLS. `log` prints mail to the log instead | required |
| `SMTP_LOGIN` | `user:password@HOST`, if the relay needs it | none |
| `MAIL_FROM` | The sender's address | required |
| `TIME_ZONE` | The lab's zone, such as `Europe/Berlin` | UTC |
| `MORNING_HOUR` | When the morning starts, from 0 to 11. It ends at noon | 7 |
| `WORKERS` | How many runs go at once, from 1 to 30 | 8 |
| `HOST`, `PORT`, `DATA` | Where it listens, and its data folder | 127.0.0.1, 8080, `data` |

Join with the CODE that's mailed to you, which gives you a TOKEN. Then upload a sequence, and run it by its id:

    curl 127.0.0.1:8080/join-code --json '{"email": "ann@example.com"}'
    curl 127.0.0.1:8080/join --json '{"email": "ann@example.com", "password": "a long password", "code": "CODE"}'

    curl 127.0.0.1:8080/sequences -H 'Authorization: Bearer TOKEN' --json '{"name": "soak", "steps": [
      {"role": "source", "command": "SETTLE 5,2"},
      {"role": "source", "command": "*WAI", "timeout_seconds": 10},
      {"role": "source", "command": "MEAS?"}]}'
    curl 127.0.0.1:8080/runs -H 'Authorization: Bearer TOKEN' --json '{"sequence_id": "SEQUENCE", "instruments": {"source": 5}}'
    curl 127.0.0.1:8080/runs/RUN/report -H 'Authorization: Bearer TOKEN'

| Route | Does |
|-|-|
| `POST /join-code`, `/join`, `/login`, `/logout` | Accounts. `/login` takes `email` and `password` |
| `POST /sequences`, `GET /sequences`, `GET` or `DELETE /sequences/:id` | Your sequences |
| `GET /instruments` | The rack's addresses, 1 to 30, and how busy each is |
| `POST /runs`, `GET /runs` | Queues a run, or lists yours |
| `GET /runs/:id` | Its status, its email's status, and each step's command, reply and times |
| `GET /runs/:id/report` | The email's text, as soon as the run has ended |
| `POST /runs/:id/abort` | Ends it now. It's still reported |
| `DELETE /runs/:id` | Removes it, once its email has gone or been given up |
| `GET /healthz` | Answers while the server is up |

Lists are newest first, and take `limit`, and `from` with the `next` of the page before. The log, on standard error, has each command and reply with its run, step and instrument.

## Commands

Steps go one at a time, in order. Each has `timeout_seconds`, which is an hour unless you set it.

| Command | What the instrument does |
|-|-|
| `SETTLE volts,seconds` | Overlapped. Moves its output to that voltage over that time |
| `SWEEP seconds` | Overlapped. Watches its output for that long |
| `*WAI` | Holds every later step until its settle and its sweep have finished |
| `*OPC?` | The same, and then replies 1 |
| `MEAS?` | Replies with its output, which takes 100 ms |
| `FETCH?` | Replies with the output at the start and the end of its last sweep, or with an error unless that has finished |
| `*RST` | Stops its operations, and goes back to 0 V |
| `*IDN?` | Replies with its name and address |

An overlapped step passes as soon as it has started its operation, so put the time limit on the wait that follows it.

## What's proved, and what's tested

Proved:
- A wait passes only once each of its instrument's operations has had its full time, and the instrument is sent nothing more until then.
- `*OPC?` is answered only at a time when the instrument has nothing pending, and the answer is 1.
- A step times out just when its instrument isn't done by the deadline. Every later step of the run on that instrument is then aborted without being sent.
- A run's verdict is "passed" only if every outcome that it's given is, and only a step that passed gets that word in the API or begins its result with it in the report.
- The report's list has one line for each step that it's given, in order.
- No route or job changes a step's saved result or a run's verdict. A report is marked for sending at most once, after its run has ended, and the run can't be deleted until that's over.

Checked on every change: two runs are never running on one instrument, and the quotas hold.

Only tested:
- Handing the stored steps to that proved code in order and with their timeouts, saving its results, and putting the report together from them.
- That the email goes out, in the morning, and once. It can come twice, with the same Message-ID, if a crash or a broken connection loses the relay's answer (see NOTES.md).
- That runs go on after a crash, a power failure or a full disk, and take their turns for workers and instruments.
- The log, the instruments' readings, and that engineers can't see or change each other's sequences and runs.

Aborting a run after a bug in the server has panicked was only tried by hand.
