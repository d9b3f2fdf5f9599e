import sim { FaultKind }
import tasks
import server/scenarios {
  Checkpoint, TestClient, becomes_true, checkpoint, day, kill, last_as_reply, listen_at, move_clock,
  power_loss, send_sigterm, set_disk_fault, set_peer, start, wait, write,
}
import ./scenes {
  log_in, mails, mails_to, path_of, queue_run, restart_count, results_of, sign_up, start_run,
  status_of, subjects, time_at, upload, with_server,
}

with scenarios

// A scene starts just after 09:00 UTC, so with this setting the morning is two hours away.
const at_eleven: List<Text> = ["MORNING_HOUR=11"]

test "an evening's run is reported once, the next morning, with each step once" {
  with_server(() => {
    ann = sign_up("ann")
    move_clock(9h)
    since = checkpoint()
    run = start_run(ann, ["a SWEEP 7200", "a *WAI within 3600", "a FETCH?"])
    wait(13h - 1m)
    expect status_of(ann, run) == "timed_out" and mails(since).is_empty()
    expect ann.get(run).text_at("report.due_at") == "2027-03-02T07:00:00.000Z"
    expect ann.get(run).text_at("report.status") == "scheduled"

    wait(2m)
    email = last_as_reply(mails_to(since, "ann"))
    expect email.header("subject") == "Run timed out: soak"
    expect email.body.lines() == ann.get("{run}/report").body.lines()
    for number in 1..=3 { expect email.body.count("Step {number} ") == 1 }
    expect ann.get(run).text_at("report.status") == "sent"

    kill()
    start([])
    wait(day * 2)
    expect mails(since).size == 1
  })
}

test "a run that's still going in the morning is reported as soon as it ends" {
  with_server(settings: at_eleven, () => {
    ann = sign_up("ann")
    since = checkpoint()
    _ = start_run(ann, ["a SWEEP 9000", "a *WAI within 9000"])
    wait(149m)
    expect mails(since).is_empty()
    expect becomes_true(2m, () => mails(since).size == 1)
  })
}

test "an aborted run is reported too, even if it never started" {
  with_server(settings: at_eleven, () => {
    ann = sign_up("ann")
    since = checkpoint()
    paths = List.filled_by(2, _ => start_run(ann, ["a SWEEP 600", "a *WAI"]))
    for run in paths.reversed() { expect ann.post("{run}/abort", "").status() == 200 }
    wait(119m)
    expect mails(since).is_empty()
    wait(2m)
    expect subjects(mails(since)) == ["Run aborted: soak", "Run aborted: soak"]
    expect mails(since).count(it => it.contains("Started: never")) == 1
  })
}

test "a report outlasts a relay's outage and a power failure" {
  with_server(() => {
    ann = sign_up("ann")
    set_peer("smtp", :down)
    run = start_run(ann, ["a *IDN?"])
    wait(day * 4)
    expect ann.get(run).text_at("report.status") == "sending"
    power_loss()
    start([])

    since = checkpoint()
    set_peer("smtp", :ok)
    wait(1h)
    expect mails(since).size == 1 and ann.get(run).text_at("report.status") == "sent"
  })
}

test "a disk that fills as a report goes out doesn't have it sent again and again" {
  with_server(() => {
    ann = sign_up("ann")
    since = checkpoint()
    set_peer("smtp", :slow(5s))
    run = start_run(ann, ["a *IDN?"])
    wait(1s)
    set_disk_fault(:full)
    wait(1h)
    set_disk_fault(:ok)
    wait(1h)
    expect mails(since).size == 1 and ann.get(run).text_at("report.status") == "sent"
  })
}

test "a report that the relay refuses for good is shown as undelivered" {
  with_server(() => {
    ann = sign_up("ann")
    set_peer("smtp", :status(550))
    run = start_run(ann, ["a *IDN?"])
    wait(1m)
    expect ann.get(run).text_at("report.status") == "undelivered"
  })
}

test "a report that couldn't be sent for 30 days is shown as undelivered" {
  with_server(() => {
    ann = sign_up("ann")
    set_peer("smtp", :down)
    run = start_run(ann, ["a *IDN?"])
    wait(day * 32)
    expect log_in("ann").get(run).text_at("report.status") == "undelivered"
  })
}

// Whether a line of the log tells of a try at a report that may have lost the relay's answer.
fn has_lost_an_answer(line: Str) -> Bool {
  causes = ["the mail may have been sent", "canceled before it had an answer", "ran out of memory"]
  line.contains("in reports failed") and causes.any(cause => line.contains(cause))
}

// Each run of this test has a different fault: a crash, a power loss, a bad disk, or a lost or late
// message to or from the relay. The mail can come twice only if the relay's answer was never saved.
test "whatever fails, a run keeps its waits and timeouts, and has one report" {
  set_time_limit(5m)
  with_server(() => {
    ann = sign_up("ann")
    lines: List<Str> = ["a SWEEP 1", "a *WAI", "a FETCH?", "a MEAS? within 0.05", "a *RST"]
    sequence = upload(ann, lines)
    retrying = ann.with_header("idempotency-key", "k")
    since = checkpoint()
    simulate(() => {
      _ = queue_run(retrying, sequence, `{"a":1}`)
      wait(2s)
    })

    // A client that got no reply can't tell if its run was queued, so it asks again.
    run = path_of(queue_run(retrying, sequence, `{"a":1}`))
    expect ann.get("/runs").int_at("runs.size") == 1
    expect becomes_true(30m, () => ann.get(run).contains(`"status":"sent"`))
    expect results_of(ann, run) == ["passed", "passed", "passed", "timed_out", "aborted"]
    shown = ann.get(run)
    expect time_at(shown, "steps.2.sent_at") >= time_at(shown, "steps.0.sent_at") + 1s

    copies = mails(since).map(it => (it.header("message-id"), it.body))
    expect copies.first() is some(first) and copies.all(it => it == first)

    // Each extra copy takes a restart, or a try that was cut off from the relay's answer.
    restarts = restart_count(since)
    unanswered = since.log_lines().count(line => has_lost_an_answer(line))
    expect copies.size <= 1 + restarts + unanswered
  })
}

// The report has to get through those faults, so it may be late.
fn expect_one_mail(engineer: TestClient, run: Str, since: Checkpoint) {
  expect becomes_true(30m, () => engineer.get(run).contains(`"status":"sent"`))
  wait(1m)
  expect mails(since).size == 1
}

test "a fault that can't lose the relay's answer leaves exactly one email" {
  set_time_limit(5m)
  with_server(() => {
    ann = sign_up("ann")
    since = checkpoint()
    run = start_run(ann, ["a SWEEP 2", "a *WAI"])
    wait(1s)
    kinds: List<FaultKind> = [:lost_request, :slow, :outage, :clock_jump, :disk_full]
    simulate(only: kinds, () => wait(3s))
    move_clock(day)  // The date may have jumped out of the morning.
    expect_one_mail(ann, run, since)
  })
}

test "whatever fails as a run ends and its report is queued, there's exactly one email" {
  set_time_limit(5m)
  with_server(() => {
    ann = sign_up("ann")
    since = checkpoint()
    set_peer("smtp", :down)  // So no answer is lost, since nothing is sent until the faults end.
    run = start_run(ann, ["a SWEEP 2", "a *WAI"])
    wait(1s)
    simulate(() => wait(2s))
    set_peer("smtp", :ok)
    expect_one_mail(ann, run, since)
  })
}

test "a shutdown waits for the relay's answer, so there's exactly one email" {
  with_server(() => {
    ann = sign_up("ann")
    since = checkpoint()
    set_peer("smtp", :slow(5s))
    run = start_run(ann, ["a *IDN?"])
    wait(2s)
    expect ann.get(run).text_at("report.status") == "sending"
    send_sigterm()
    start([])
    expect_one_mail(ann, run, since)
  })
}

test "a report waits for its morning, even if the clock is set back" {
  with_server(settings: at_eleven, () => {
    ann = sign_up("ann")
    since = checkpoint()
    run = start_run(ann, ["a *IDN?"])
    wait(119m)
    move_clock(-1h)
    wait(59m)
    expect mails(since).is_empty()
    wait(3m)
    expect ann.get(run).text_at("report.status") == "sent"

    // The morning comes round again, and the power fails.
    move_clock(-1h)
    power_loss()
    start([])
    wait(2h)
    expect mails(since).size == 1
  })
}

test "a run that's aborted after a fast clock is put right ends then, and is reported at once" {
  with_server(() => {
    ann = sign_up("ann")
    lines: List<Str> = ["a SETTLE 5,600", "a *WAI", "a MEAS?", "a SWEEP 600", "a *WAI", "a FETCH?"]
    run = start_run(ann, lines)
    next = start_run(ann, ["a SWEEP 600", "a *WAI"])
    wait(5s)
    move_clock(day * 7)
    wait(2m)
    move_clock(day * -7)
    wait(day)

    since = checkpoint()
    aborted = ann.post("{run}/abort", "")
    expect aborted.text_at("ended_at").starts_with("2027-03-02T09:02:")
    wait(1s)
    expect mails(since).size == 1
    expect mails(since)[0].contains("Totals: 4 passed, 0 failed, 0 timed out, 2 aborted")
    expect time_at(ann.get(next), "started_at") >= time_at(aborted, "ended_at")

    // The steps keep the times that the fast clock gave them.
    shown = ann.get(run)
    expect shown.text_at("steps.4.ended_at").starts_with("2027-03-08T")
    for i in 0..5 {
      expect time_at(shown, "steps.{i}.sent_at") <= time_at(shown, "steps.{i}.ended_at")
    }

    expect ann.delete(run).status() == 204
  })
}

// The store's own time stands still through a slip of up to a minute, and follows a longer one.
test "however a run ends, its end and its email go by the machine's clock" {
  slip = each(50s, day * 7)
  (last_line, skip, is_aborted, verdict): (Str, Str, Bool, Str) = each(
    ("a *IDN?", "[]", false, "passed"),
    ("a *IDN?", "[12]", false, "passed"),
    ("a FETCH? critical", "[]", false, "failed"),
    ("a *IDN?", "[]", true, "aborted"),
    ("a *IDN?", "[2,3,4,5,6,7,8,9,10,11,12]", true, "passed"),
  )

  with_server(() => {
    ann = sign_up("ann")
    since = checkpoint()
    set_disk_fault(:slow(500ms))  // So the clock can be moved between turns that take no time.
    run = start_run(ann, List<Str>.filled(11, "a *IDN?") + [last_line], skip: skip)
    move_clock(slip)
    wait(2s)
    move_clock(-slip)

    put_right_at = Moment.from_ms(Clock.now().ms())  // The API shows whole milliseconds.
    if is_aborted { expect ann.post("{run}/abort", "").status() == 200 }
    expect becomes_true(30s, () => status_of(ann, run) == verdict)
    shown = ann.get(run)
    expect put_right_at <= time_at(shown, "ended_at") <= Clock.now()
    expect time_at(shown, "report.due_at") == time_at(shown, "ended_at")
    expect becomes_true(10s, () => mails(since).size == 1)
  })
}

test "runs that end together get exactly one email each" {
  with_server(() => {
    engineers = [sign_up("ann"), sign_up("bo")]
    since = checkpoint()
    simulate(only: [], () => {
      tasks.each_index(4, i => {
        _ = start_run(engineers[i % 2], ["a *RST"], "\{\"a\":{i + 1}}")
      })

      wait(1m)
    })

    for name in ["ann", "bo"] {
      received = mails_to(since, name)
      expect received.size == 2 and received[0].body != received[1].body
    }
  })
}

test "a report goes to its own engineer, and nowhere else" {
  with_server(() => {
    (ann, bo) = (sign_up("ann"), sign_up("bo"))
    since = checkpoint()
    _ = queue_run(ann, upload(ann, ["a *RST"], "prototype"), `{"a":1}`)
    _ = queue_run(bo, upload(bo, ["a *RST"], "burn-in"), `{"a":1}`)
    wait(1m)
    expect since.places_reached("prototype") == [:mail("ann@example.com")]
    expect since.places_reached("burn-in") == [:mail("bo@example.com")]
  })
}

// It says each of these in turn, and the last one takes the mail.
const relay_answers: List<Text> = [
  "220 ready",
  "250-relay\r\n250 STARTTLS",
  "220 go ahead",
  "250 relay",
  "250 sender ok",
  "250 recipient ok",
  "354 go ahead",
  "250 queued",
]

test "a report gets through a relay that's slow at every step" {
  with_server(() => {
    ann = sign_up("ann")
    listen_at("relay", 2525)
    start(["SMTP=127.0.0.1:2525"])
    run = start_run(ann, ["a *IDN?"])

    delay = each(1s, 12s, 19s)  // The mail library waits 20 s for each answer.
    for answer in relay_answers {
      wait(delay)
      _ = write("relay", "{answer}\r\n", 500ms)
    }

    wait(1s)
    expect ann.get(run).text_at("report.status") == "sent"
  })
}
