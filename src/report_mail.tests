import server/scenarios {
  Checkpoint, OutgoingCall, becomes_true, checkpoint, day, kill, last_as_reply, move_clock,
  power_loss, set_disk_fault, set_peer, start, wait,
}
import ./scenes { log_in, sign_up, start_run, status_of, with_server }

with scenarios

// A scene starts just after 09:00 UTC, so with this setting the morning is two hours away.
const at_eleven: List<Text> = ["MORNING_HOUR=11"]

fn mails(since: Checkpoint) -> List<OutgoingCall> { since.outgoing_calls("MAIL") }

test "an evening's run is reported once, the next morning, with each step once" {
  with_server(() => {
    ann = sign_up("ann")
    move_clock(9h)
    since = checkpoint()
    run = start_run(ann, ["a SWEEP 7200", "a *WAI within 3600", "a FETCH?"])
    wait(13h - 1m)
    expect status_of(ann, run) == "timed_out" and mails(since).is_empty()
    expect ann.get(run).text_at("report.due_at") == "2027-03-02T07:00:00.000Z"
    expect ann.get(run).text_at("report.status") == "scheduled"

    wait(2m)
    email = last_as_reply(since.outgoing_calls("MAIL ann@example.com"))
    expect email.header("subject") == "Run timed out: soak"
    expect email.body.lines() == ann.get("{run}/report").body.lines()
    for number in 1..=3 { expect email.body.count("Step {number} ") == 1 }
    expect ann.get(run).text_at("report.status") == "sent"

    kill()
    start([])
    wait(day * 2)
    expect mails(since).size == 1
  })
}

test "a run that's still going in the morning is reported as soon as it ends" {
  with_server(settings: at_eleven, () => {
    ann = sign_up("ann")
    since = checkpoint()
    _ = start_run(ann, ["a SWEEP 9000", "a *WAI within 9000"])
    wait(149m)
    expect mails(since).is_empty()
    expect becomes_true(2m, () => mails(since).size == 1)
  })
}

test "an aborted run is reported too, even if it never started" {
  with_server(settings: at_eleven, () => {
    ann = sign_up("ann")
    since = checkpoint()
    paths = List.filled_by(2, _ => start_run(ann, ["a SWEEP 600", "a *WAI"]))
    for run in paths.reversed() { expect ann.post("{run}/abort", "").status() == 200 }
    wait(119m)
    expect mails(since).is_empty()
    wait(2m)
    expect mails(since).map(it => it.header("subject"))
      == ["Run aborted: soak", "Run aborted: soak"]
    expect mails(since).count(it => it.contains("Started: never")) == 1
  })
}

test "a report outlasts a relay's outage and a power failure" {
  with_server(() => {
    ann = sign_up("ann")
    set_peer("smtp", :down)
    run = start_run(ann, ["a *IDN?"])
    wait(day * 4)
    expect ann.get(run).text_at("report.status") == "sending"
    power_loss()
    start([])

    since = checkpoint()
    set_peer("smtp", :ok)
    wait(1h)
    expect mails(since).size == 1 and ann.get(run).text_at("report.status") == "sent"
  })
}

test "a disk that fills as a report goes out doesn't have it sent again and again" {
  with_server(() => {
    ann = sign_up("ann")
    since = checkpoint()
    set_peer("smtp", :slow(5s))
    run = start_run(ann, ["a *IDN?"])
    wait(1s)
    set_disk_fault(:full)
    wait(1h)
    set_disk_fault(:ok)
    wait(1h)
    expect mails(since).size == 1 and ann.get(run).text_at("report.status") == "sent"
  })
}

test "a report that the relay refuses for good is shown as undelivered" {
  with_server(() => {
    ann = sign_up("ann")
    set_peer("smtp", :status(550))
    run = start_run(ann, ["a *IDN?"])
    wait(1m)
    expect ann.get(run).text_at("report.status") == "undelivered"
  })
}

test "so is one that couldn't be sent for 30 days" {
  with_server(() => {
    ann = sign_up("ann")
    set_peer("smtp", :down)
    run = start_run(ann, ["a *IDN?"])
    wait(day * 32)
    expect log_in("ann").get(run).text_at("report.status") == "undelivered"
  })
}
