// Scenes for critical steps. Those with an abort or a skip are in aborts.tests and skips.tests.
import server/scenarios { becomes_true, checkpoint, kill, start, wait }
import ./scenes {
  mails, mails_to, report_lines, reported_results, results_of, sign_up, start_run, status_of,
  subjects, two_roles, with_server,
}

with scenarios

fn overvoltage_check(measurement: Str) -> List<Str> {
  ["a SETTLE 40,0.1", "b SWEEP 600", "a *WAI", measurement, "b *WAI", "a *IDN?"]
}

test "a critical step that fails ends the run, frees its instruments and is reported once" {
  with_server(settings: ["MORNING_HOUR=11"], () => {
    (ann, bo) = (sign_up("ann"), sign_up("bo"))
    since = checkpoint()
    run = start_run(ann, overvoltage_check("a MEAS? max 5 critical"), two_roles)
    next = start_run(bo, ["a *OPC? within 0.001"], `{"a":2}`)
    wait(1s)

    shown = ann.get(run)
    expect shown.text_at("status") == "failed" and status_of(bo, next) == "passed"
    report = report_lines(ann, run)
    expect report.has("Look at steps: 4")
    expect report.has("Step 5 | b | *WAI | ABORTED after critical step 4 | not sent")
    expect report.has("Step 6 | a | *IDN? | ABORTED after critical step 4 | not sent")
    for index in [4, 5] {
      expect shown.text_at("steps.{index}.aborted_by") == "critical_step"
    }

    wait(1h)
    expect mails(since).is_empty()
    wait(24h)
    expect subjects(mails_to(since, "ann")) == ["Run failed: soak"]
    expect not since.was_logged("step=5") and not since.was_logged("step=6")
  })
}

test "a critical step that passes lets the run go on" {
  with_server(() => {
    ann = sign_up("ann")
    since = checkpoint()
    run = start_run(ann, overvoltage_check("a MEAS? max 40 critical"), two_roles)
    wait(1s)
    expect results_of(ann, run)[3..] == ["passed", "pending", "pending"]
    expect since.was_logged("step=5")
    wait(10m)
    expect status_of(ann, run) == "passed"
  })
}

test "a critical step ends the run if it times out, or its instrument already has" {
  after_2 = "ABORTED after critical step 2"
  (waiting, rest): (Str, List<Text>) = each(
    (
      "a *WAI within 0.1",
      [
        "passed, reply STET,SIM-SOURCE,2,1.0",
        "ABORTED after a timeout on this instrument",
        "ABORTED after critical step 4",
      ],
    ),
    ("a *WAI within 0.1 critical", [after_2, after_2, after_2]),
  )

  with_server(() => {
    ann = sign_up("ann")
    lines: List<Str> = ["a SWEEP 600", waiting, "b *IDN?", "a MEAS? min 0 critical", "b *IDN?"]
    run = start_run(ann, lines, two_roles)
    wait(1s)
    expect status_of(ann, run) == "timed_out"
    expect reported_results(ann, run) == ["passed", "TIMED OUT"] + rest
    expect report_lines(ann, run).has("Look at steps: 2")
  })
}

test "an instrument's error at a critical step ends the run, even as its first or last step" {
  (lines, results): (List<Str>, List<Text>) = each(
    (
      ["a FETCH? min 0 critical", "b MEAS? min -1 max 1 within 0.05", "a *IDN?"],
      ["failed", "aborted", "aborted"],
    ),
    (["b *IDN?", "a FETCH? critical"], ["passed", "failed"]),
  )

  with_server(() => {
    ann = sign_up("ann")
    run = start_run(ann, lines, two_roles)
    wait(1s)
    expect status_of(ann, run) == "failed" and results_of(ann, run) == results
  })
}

test "whatever fails, nothing is sent after a critical step that didn't pass" {
  set_time_limit(5m)
  with_server(() => {
    ann = sign_up("ann")
    since = checkpoint()
    run = start_run(ann, ["a SETTLE 9,2", "a *WAI", "a MEAS? max 5 critical", "a *IDN?"])
    wait(1s)
    kill()
    start([])
    simulate(() => wait(2s))
    expect becomes_true(30m, () => status_of(ann, run) == "failed")

    expect reported_results(ann, run)[2..]
      == ["FAILED, reply 9.000, at most 5.000", "ABORTED after critical step 3"]
    expect not since.was_logged("*IDN?")
  })
}
