import server/scenarios { checkpoint, wait }
import ./command { Volts }
import ./scenes {
  mails, reported_results, results_of, sign_up, start_run, status_of, two_roles, with_server,
}

with scenarios

test "a measurement that's out of limits fails, keeps its reply, and the sequence goes on" {
  with_server(() => {
    ann = sign_up("ann")
    since = checkpoint()
    run = start_run(ann, [
      "a SETTLE 5,0.1",
      "a *WAI",
      "a MEAS? min 4.9 max 5.1",
      "a MEAS? min 5 max 5",
      "a MEAS? min 5.001",
      "a MEAS? max 4.999",
      "a *IDN?",
    ])
    wait(1m)

    expect status_of(ann, run) == "failed"
    expect results_of(ann, run)
      == ["passed", "passed", "passed", "passed", "failed", "failed", "passed"]
    shown = ann.get(run)
    for index in [4, 5] {
      expect shown.text_at("steps.{index}.reply") == "5.000"
      expect shown.text_at("steps.{index}.error") == "out of limits"
    }

    expect reported_results(ann, run)[2..6] == [
      "passed, reply 5.000, limits 4.900 to 5.100",
      "passed, reply 5.000, limits 5.000 to 5.000",
      "FAILED, reply 5.000, at least 5.001",
      "FAILED, reply 5.000, at most 4.999",
    ]

    [email] = mails(since) else panic("there isn't just one email")
    expect email.header("subject") == "Run failed: soak"
    expect email.body.lines()[3..5]
      == ["Totals: 5 passed, 2 failed, 0 timed out, 0 aborted", "Look at steps: 5, 6"]
    expect since.log_lines().count(line => line.contains(`info: reply text="5.000"`)) == 4
  })
}

test "both of a sweep's numbers must be within the limits" {
  with_server(() => {
    ann = sign_up("ann")
    within: List<Str> = ["a SWEEP 2", "a SETTLE -3,0.1", "a *WAI", "a FETCH? min -3 max 0"]
    good = start_run(ann, within)
    bad = start_run(ann, within + ["a FETCH? min -2.999", "a FETCH? max -0.001"])
    wait(5s)

    expect status_of(ann, good) == "passed" and status_of(ann, bad) == "failed"
    expect not ann.get("{good}/report").contains("Look at steps")
    expect reported_results(ann, bad)[3..] == [
      "passed, reply 0.000,-3.000, limits -3.000 to 0.000",
      "FAILED, reply 0.000,-3.000, at least -2.999",
      "FAILED, reply 0.000,-3.000, at most -0.001",
    ]
  })
}

test "a step with no reading ends and reads as one without limits does" {
  with_server(() => {
    ann = sign_up("ann")
    lines: List<Str> = [
      "a FETCH? min 0",
      "b MEAS? min -1 max 1 within 0.05",
      "a *IDN?",
      "b MEAS? max 1",
    ]
    run = start_run(ann, lines, two_roles)
    wait(1s)

    expect reported_results(ann, run) == [
      `FAILED, error -230,"Data corrupt or stale"`,
      "TIMED OUT",
      "passed, reply STET,SIM-SOURCE,1,1.0",
      "ABORTED after a timeout on this instrument",
    ]
    shown = ann.get(run)
    expect shown.text_at("steps.0.error").starts_with("-230")
    for index in [0, 1, 3] { expect not shown.json_at("steps.{index}").contains("reply") }
  })
}

test "any reading passes just if it's within any limits" (
  first: Volts,
  last: Volts,
  a: Volts?,
  b: Volts?,
) {
  (low, high) = if a is some(x) and b is some(y) and x > y { (b, a) } else { (a, b) }
  step = Step { role: "any", command: :fetch, min_volts: low, max_volts: high }
  reply = "{first},{last}"
  is_bad = min(first, last) < (low else -1_000) or max(first, last) > (high else 1_000)
  expect judge(step, :passed(reply)) == if is_bad { :out_of_limits(reply) } else { :passed(reply) }
}
