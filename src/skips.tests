import server/scenarios { becomes_true, checkpoint, kill, start, stored_rows, wait }
import ./scenes {
  mails, path_of, queue_run, report_lines, reported_results, results_of, sign_up, start_run,
  status_of, subjects, three_points, two_roles, upload, with_server,
}

with scenarios

const source = `{"src":1}`

test "a run goes past the steps that I name, which keep their numbers" {
  with_server(() => {
    ann = sign_up("ann")
    since = checkpoint()
    run = start_run(ann, three_points, source, skip: "[6,4,5,4]")
    wait(1s)

    shown = ann.get(run)
    expect shown.text_at("status") == "passed" and shown.json_at("skip") == "[4,5,6]"
    expect shown.text_at("steps.8.reply") == "3.000"
    for index in 3..6 {
      expect shown.text_at("steps.{index}.result") == "skipped"
      expect not shown.json_at("steps.{index}").contains("_at")
    }

    report = report_lines(ann, run)
    expect report.has("Totals: 6 passed, 0 failed, 0 timed out, 0 aborted, 3 skipped")
    expect report.has("Step 4 | src | SETTLE 40,600 | SKIPPED | not sent")
    expect not report.any(line => line.starts_with("Look at steps"))

    wait(25h)
    expect since.log_lines().count(line => line.contains("info: command")) == 6
    for number in 4..=6 { expect not since.was_logged("step={number}") }
    expect subjects(mails(since)) == ["Run passed: soak"]
  })
}

test "the steps that I don't skip are still judged by their limits" {
  with_server(() => {
    ann = sign_up("ann")
    run = start_run(ann, three_points, source, skip: "[4,7]")
    wait(1s)

    shown = ann.get(run)
    expect shown.text_at("status") == "failed"
    expect (shown.text_at("steps.5.result"), shown.text_at("steps.5.reply")) == ("passed", "1.000")
    expect (shown.text_at("steps.8.result"), shown.text_at("steps.8.reply")) == ("failed", "1.000")
    expect report_lines(ann, run)[3..5]
      == ["Totals: 6 passed, 1 failed, 0 timed out, 0 aborted, 2 skipped", "Look at steps: 9"]
  })
}

test "what I skip in one run is left in the sequence, and in its other runs" {
  with_server(() => {
    ann = sign_up("ann")
    sequence = upload(ann, three_points)
    before = ann.get("/sequences/{sequence}").body
    _ = queue_run(ann, sequence, source, skip: "[6,4,5,4]")
    _ = queue_run(ann, sequence, source, skip: "[4,7]")
    run = path_of(queue_run(ann, sequence, source, skip: "[]"))
    wait(10s)
    expect ann.post("{run}/abort", "").status() == 200

    shown = ann.get(run)
    expect shown.json_at("steps.3").contains("sent_at") and not shown.contains("skip")
    expect report_lines(ann, run).has("Totals: 4 passed, 0 failed, 0 timed out, 5 aborted")
    expect ann.get("/sequences/{sequence}").body == before
  })
}

test "a skip that isn't a list of the sequence's step numbers, or leaves none, is refused" {
  out_of_range = "must have only this sequence's step numbers, which are 1 to 9"
  with_server(() => {
    ann = sign_up("ann")
    sequence = upload(ann, three_points)
    refusals: List<(Str, Str)> = [
      ("[0]", out_of_range),
      ("[10]", out_of_range),
      ("[3,-1]", out_of_range),
      ("[1.5]", "whole number"),
      ("[99999999999999999999]", "out of range"),
      (`["1"]`, "whole number"),
      ("[null]", "is null"),
      ("4", "must be a list"),
      ("null", "is null"),
      ("[9,8,7,6,5,4,3,2,1]", "must leave at least one step to run"),
    ]

    for (skip, reason) in refusals {
      refusal = queue_run(ann, sequence, source, skip)
      expect refusal.status() == 400 and refusal.text_at("error") == "bad_request"
      expect refusal.text_at("field").starts_with("skip")
      expect refusal.text_at("message").contains(reason)
    }

    expect ann.get("/runs").int_at("runs.size") == 0 and stored_rows("steps").is_empty()
  })
}

test "a role needs its instrument even if all of its steps are skipped" {
  with_server(() => {
    ann = sign_up("ann")
    sequence = upload(ann, ["a *IDN?", "b *IDN?"])
    expect queue_run(ann, sequence, `{"a":1}`, skip: "[2]").text_at("error") == "wrong_roles"

    // Repeats don't add up to every step.
    expect queue_run(ann, sequence, two_roles, skip: "[2,2]").status() == 202
  })
}

test "a step that I skip on an instrument that has timed out is aborted" {
  with_server(() => {
    ann = sign_up("ann")
    lines: List<Str> = ["a SWEEP 600", "a *WAI within 0.1", "a MEAS?", "b *IDN?", "b MEAS?"]
    run = start_run(ann, lines, two_roles, skip: "[3,4]")
    wait(1s)
    expect status_of(ann, run) == "timed_out"
    expect reported_results(ann, run)[2..]
      == ["ABORTED after a timeout on this instrument", "SKIPPED", "passed, reply 0.000"]
    expect report_lines(ann, run)
      .has("Totals: 2 passed, 0 failed, 1 timed out, 1 aborted, 1 skipped")
  })
}

test "whatever fails, a step that I skip is never sent" {
  set_time_limit(5m)
  with_server(() => {
    ann = sign_up("ann")
    since = checkpoint()
    lines: List<Str> = ["a SETTLE 2,2", "a *WAI", "a SETTLE 9,0.1", "a *WAI", "a MEAS?"]
    run = start_run(ann, lines, skip: "[3]")
    wait(1s)
    kill()
    start([])
    simulate(() => wait(2s))
    expect becomes_true(30m, () => status_of(ann, run) == "passed")

    expect reported_results(ann, run)[2..] == ["SKIPPED", "passed", "passed, reply 2.000"]
    expect not since.was_logged("step=3")
  })
}

test "a critical step can be skipped only along with every later step" {
  with_server(() => {
    ann = sign_up("ann")
    lines: List<Str> = ["a *IDN?", "a MEAS? min 1 critical", "b SETTLE 40,1", "b *WAI", "a *RST"]
    sequence = upload(ann, lines)
    refused: List<Str> = ["[2]", "[2,3,4]", "[2,5]", "[1,2,4,5]"]
    for skip in refused {
      refusal = queue_run(ann, sequence, two_roles, skip)
      expect refusal.status() == 400 and refusal.text_at("error") == "bad_request"
      expect refusal.text_at("field") == "skip"
      expect refusal.text_at("message")
        == "skip: step 2 is critical, so no later step can be sent unless it has passed: "
          + "leave it in, or skip all of those too"
    }

    expect stored_rows("runs").is_empty() and stored_rows("steps").is_empty()
    run = start_run(ann, lines, two_roles, skip: "[2,3,4,5]")
    wait(1s)
    expect status_of(ann, run) == "passed"
    expect results_of(ann, run) == ["passed", "skipped", "skipped", "skipped", "skipped"]
  })
}

test "a critical step that ends the run aborts the steps that it was still to skip" {
  (lines, skip, verdict): (List<Str>, Str, Str) = each(
    (["a *RST", "a *RST", "a MEAS? min 1 critical", "a *IDN?"], "[4]", "failed"),
    (["a SWEEP 5", "a *WAI within 1", "a MEAS? critical", "a *IDN?"], "[3,4]", "timed_out"),
  )

  with_server(() => {
    ann = sign_up("ann")
    run = start_run(ann, lines, `{"a":1}`, skip)
    wait(2s)
    expect status_of(ann, run) == verdict
    expect reported_results(ann, run)[3] == "ABORTED after critical step 3"
  })
}

test "a wait can't be skipped if the next command would find its instrument busy" {
  (lines, skip, wait_at, later): (List<Str>, Str, Int, Int) = each(
    (three_points, "[2]", 2, 3),
    (three_points, "[5,6]", 5, 7),
    (["src SWEEP 600", "src *OPC?", "src *RST"], "[2]", 2, 3),
    (["src SWEEP 600", "src *RST", "src *WAI", "src *IDN?", "src *WAI"], "[2,3]", 3, 4),
  )

  with_server(() => {
    ann = sign_up("ann")
    refusal = queue_run(ann, upload(ann, lines), source, skip)
    expect refusal.status() == 400 and refusal.text_at("error") == "bad_request"
    expect refusal.text_at("field") == "skip"
    expect refusal.text_at("message")
      .starts_with("skip: without the wait at step {wait_at}, step {later} could reach its")
    expect stored_rows("runs").is_empty() and stored_rows("steps").is_empty()
  })
}

test "a wait can be skipped if it has nothing to wait for, or another takes its place" {
  lines: List<Str> = each(
    ["a SWEEP 1", "a *WAI", "a *WAI", "b *IDN?", "a FETCH?"],
    ["a SWEEP 1", "a *RST", "a *WAI", "b *IDN?", "a MEAS?"],
    ["b SWEEP 1", "a *IDN?", "a *WAI", "a MEAS?", "b *WAI"],
    ["a *IDN?", "a SWEEP 1", "a *WAI", "b *IDN?", "a *OPC?", "a FETCH?"],
  )

  with_server(() => {
    ann = sign_up("ann")
    run = start_run(ann, lines, two_roles, skip: "[3]")
    wait(2s)
    expect status_of(ann, run) == "passed" and results_of(ann, run)[2] == "skipped"
  })
}

const two_sweeps: List<Str> = [
  "a SWEEP 0.1",
  "a *WAI",
  "a FETCH?",
  "a SETTLE 9,0.1",
  "a *WAI",
  "a SWEEP 0.1",
  "a *WAI",
  "a FETCH? max 5",
]

test "a sweep can't be skipped if its fetch is kept, whatever lies between" {
  (lines, skip, fetch, sweep): (List<Str>, Str, Int, Int) = each(
    (two_sweeps, "[6,7]", 8, 6),
    (two_sweeps, "[6]", 8, 6),
    (two_sweeps, "[1,2]", 3, 1),
    (two_sweeps, "[1,2,6,7]", 3, 1),
    (["a SWEEP 0.1", "a *RST", "a FETCH?", "a FETCH?"], "[1,3]", 4, 1),
    // This one has a settle that nothing waits for, too.
    (["a SWEEP 0.1", "a *WAI", "a FETCH?", "a SETTLE 1,0.1", "a *WAI"], "[1,5]", 3, 1),
  )

  with_server(() => {
    ann = sign_up("ann")
    refusal = queue_run(ann, upload(ann, lines), `{"a":1}`, skip)
    expect refusal.status() == 400 and refusal.text_at("error") == "bad_request"
    expect refusal.text_at("field") == "skip"
    expect refusal.text_at("message")
      == "skip: step {fetch} fetches the data of the sweep at step {sweep}: "
        + "leave that sweep in, or skip the fetch too"
    expect ann.get("/runs").int_at("runs.size") == 0 and stored_rows("steps").is_empty()
  })
}

test "a sweep can be skipped along with its fetch" {
  (skip, verdict, totals, last) = each(
    ("[6,7,8]", "passed", "5 passed, 0 failed", "SKIPPED"),
    ("[1,2,3]", "failed", "4 passed, 1 failed", "FAILED, reply 9.000,9.000, at most 5.000"),
  )

  with_server(() => {
    ann = sign_up("ann")
    run = start_run(ann, two_sweeps, skip: skip)
    wait(1s)
    expect status_of(ann, run) == verdict and reported_results(ann, run)[7] == last
    expect report_lines(ann, run).has("Totals: {totals}, 0 timed out, 0 aborted, 3 skipped")
  })
}

test "a fetch doesn't need another role's sweep, and may have none" {
  with_server(() => {
    ann = sign_up("ann")
    lines: List<Str> = ["a SWEEP 0.1", "b SWEEP 0.1", "a *WAI", "b *WAI", "a FETCH?"]
    run = start_run(ann, lines, two_roles, skip: "[2,4]")
    sweepless = start_run(ann, ["a *IDN?", "a FETCH?"], skip: "[1]")
    wait(1s)
    expect status_of(ann, run) == "passed"
    expect ann.get(run).text_at("steps.4.reply") == "0.000,0.000"
    expect ann.get(sweepless).text_at("steps.1.error").starts_with("-230,")
  })
}
