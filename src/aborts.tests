import server/scenarios { Reply, checkpoint, kill, move_clock, start, wait }
import ./scenes {
  bus_lines, report_lines, reported_results, results_of, sign_up, start_run, status_of,
  three_points, time_at, two_roles, with_server,
}

with scenarios

test "an abort keeps the results so far, and frees the worker and the instrument at once" {
  with_server(settings: ["WORKERS=1"], () => {
    (ann, bo) = (sign_up("ann"), sign_up("bo"))
    run = start_run(ann, ["a SETTLE 9,600", "a *WAI", "a *IDN?"])
    next = start_run(bo, ["a *OPC? within 0.001", "a MEAS?"])
    wait(10s)
    since = checkpoint()
    expect bo.post("{run}/abort", "").status() == 404
    expect ann.post("{run}/abort", "").text_at("status") == "aborted"
    expect ann.post("{run}/abort", "").status() == 409
    wait(1s)

    shown = ann.get(run)
    expect results_of(ann, run) == ["passed", "aborted", "aborted"]
    expect shown.text_at("steps.1.aborted_by") == "engineer"
    expect time_at(shown, "steps.1.ended_at") == time_at(shown, "ended_at")
    expect not since.was_logged("*IDN?")

    // Ann's settle isn't left running under Bo's steps.
    expect status_of(bo, next) == "passed" and bo.get(next).text_at("steps.1.reply") == "0.000"
  })
}

test "an abort takes the steps that the run hadn't come to, even those it was to skip" {
  with_server(() => {
    ann = sign_up("ann")
    run = start_run(ann, three_points, `{"src":1}`, skip: "[1,9]")
    wait(10s)
    expect results_of(ann, run)[8] == "pending"
    expect ann.post("{run}/abort", "").text_at("status") == "aborted"

    results = reported_results(ann, run)
    expect results[0] == "SKIPPED" and results[2].starts_with("FAILED, reply 0.000")
    expect results[4..].all(it => it == "ABORTED by the engineer")
    expect report_lines(ann, run)
      .has("Totals: 2 passed, 1 failed, 0 timed out, 5 aborted, 1 skipped")
    expect ann.get(run).json_at("skip") == "[1,9]"
  })
}

test "a run that's aborted in the queue sends nothing" {
  with_server(settings: ["WORKERS=1"], () => {
    ann = sign_up("ann")
    since = checkpoint()
    _ = start_run(ann, ["a SWEEP 5", "a *WAI"])
    run = start_run(ann, ["a *IDN?"], each(`{"a":1}`, `{"a":2}`))
    expect ann.post("{run}/abort", "").status() == 200
    wait(10s)
    expect results_of(ann, run) == ["aborted"] and not since.was_logged("*IDN?")
  })
}

test "an abort that races a run's last steps either ends it or is refused" {
  with_server(() => {
    ann = sign_up("ann")
    (run, status) = simulate(only: [], () => {
      queued = start_run(ann, ["a *RST", "a *RST"])
      (queued, ann.post("{queued}/abort", "").status())
    })

    wait(1s)
    expect (status, status_of(ann, run)) is (200, "aborted") | (409, "passed")
    expect results_of(ann, run)[1] == status_of(ann, run)
  })
}

test "an abort doesn't hide a timeout or a reply that no worker has seen yet" {
  (timeout, result, logged) =
    each((600, "timed_out", "timeout"), (3_000, "passed", `reply text="1"`))
  with_server(() => {
    ann = sign_up("ann")
    _ = start_run(ann, ["a SWEEP 9000", "a *WAI within 9000"], `{"a":2}`)
    run = start_run(ann, ["a SWEEP 3000", "a *OPC? within {timeout}", "a FETCH?"])
    wait(1s)
    since = checkpoint()
    if each("the date jumps", "the run loses its worker") == "the date jumps" {
      move_clock(1h)
    } else {
      kill()
      start(["WORKERS=1"])
      wait(1h)
    }

    expect ann.post("{run}/abort", "").text_at("status") == "aborted"
    wait(2m)
    expect results_of(ann, run) == ["passed", result, "aborted"]

    lines = bus_lines(since)
    expect lines.size == 1 and lines[0].contains(logged) and lines[0].contains("step=2")
    expect lines[0].contains(ann.get(run).text_at("id"))
  })
}

const after_timeout = "ABORTED after a timeout on this instrument"
const by_the_engineer = "ABORTED by the engineer"

// `verdict` is from the abort's reply, `results` from the report, and `shown` is the run.
data Aborted { verdict: Text, results: List<Text>, shown: Reply }

// Runs a sweep of 3,000 s on the role a, and then these steps, the first of which waits for it. The
// date jumps by `delay` before any worker can look, and then the engineer aborts the run. That must
// send nothing.
fn abort_late(after_sweep: [Str], skip: Str? = none, delay: Duration = 1h) -> Aborted {
  ann = sign_up("ann")
  instruments = if after_sweep.any(line => line.starts_with("b ")) { two_roles } else { `{"a":1}` }
  run = start_run(ann, ["a SWEEP 3000"] + after_sweep, instruments, skip)
  wait(1s)
  since = checkpoint()
  move_clock(delay)
  verdict = ann.post("{run}/abort", "").text_at("status")
  wait(2m)
  expect not since.was_logged("command text=")
  Aborted { verdict, results: reported_results(ann, run), shown: ann.get(run) }
}

test "a run whose last step had ended before the abort keeps its own verdict" {
  (timeout, verdict) = each((600, "timed_out"), (3_000, "passed"))
  with_server(() => {
    expect abort_late(["a *WAI within {timeout}"]).verdict == verdict
  })
}

test "an abort changes a run's verdict only if it comes before its critical step has ended" {
  (delay, verdict, cause) = each((1m, "aborted", "engineer"), (1h, "timed_out", "critical_step"))
  with_server(() => {
    aborted = abort_late(["a *WAI within 600 critical", "b *IDN?"], delay: delay)
    expect aborted.verdict == verdict and aborted.shown.text_at("steps.2.aborted_by") == cause
  })
}

test "a late abort doesn't hide that a timeout had already dropped a critical step's instrument" {
  all_by_the_engineer: List<Text> = [by_the_engineer, by_the_engineer, by_the_engineer]
  (third, fourth, verdict, rest): (Str, Str, Str, List<Text>) = each(
    (
      "a *RST",
      "a MEAS? critical",
      "timed_out",
      [after_timeout, after_timeout, "ABORTED after critical step 4"],
    ),
    ("a *RST", "a MEAS?", "aborted", all_by_the_engineer),
    ("b *RST", "a MEAS? critical", "aborted", all_by_the_engineer),
    ("a *RST", "b MEAS? critical", "aborted", all_by_the_engineer),
  )

  with_server(() => {
    aborted = abort_late(["a *WAI within 600", third, fourth, "b *IDN?"])
    expect aborted.verdict == verdict and aborted.results == ["passed", "TIMED OUT"] + rest
  })
}

test "a late abort goes past skipped steps to a critical step on a dropped instrument" {
  skip = each("[3]", "[3,5]", "[3,4,5]")
  with_server(() => {
    aborted = abort_late(["a *WAI within 600", "b *RST", "a MEAS? critical", "b *IDN?"], skip)
    expect aborted.verdict == "timed_out"
    expect aborted.results[2..] == ["SKIPPED", after_timeout, "ABORTED after critical step 4"]
  })
}

test "a late abort leaves the verdict alone if all that the run had left was to be skipped" {
  (timeout, skip, delay, verdict, results): (Int, Str, Duration, Str, List<Text>) = each(
    (3_000, "[3,4]", 1h, "passed", ["passed", "SKIPPED", "SKIPPED"]),
    (600, "[3,4]", 1h, "timed_out", ["TIMED OUT", after_timeout, "SKIPPED"]),
    (3_000, "[3,4]", 1m, "aborted", [by_the_engineer, by_the_engineer, by_the_engineer]),
    (3_000, "[3]", 1h, "aborted", ["passed", by_the_engineer, by_the_engineer]),
    (600, "[4]", 1h, "aborted", ["TIMED OUT", by_the_engineer, by_the_engineer]),
  )

  with_server(() => {
    aborted = abort_late(["a *WAI within {timeout}", "a *IDN?", "b *IDN?"], skip, delay)
    expect aborted.verdict == verdict and aborted.results[1..] == results
  })
}
