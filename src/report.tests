import ./command { Command }
import ./step_result { StepResult, Timing }

const start = Moment.from_seconds(1_803_938_400)  // 2027-03-01 22:00 UTC

fn report_of(steps: [RunStep]) -> Report {
  soak = Run {
    name: "soak",
    instruments: Map.of_pairs([("source", 5)]),
    step_count: steps.size,
    queued_at: start,
    started_at: start,
  }

  verdict = run.verdict(steps.map(it => it.outcome()))
  ending = Ending { at: start + 1h, verdict, report_due_at: start + 9h }
  write("42", soak, ending, steps, Zone.new_utc())
}

fn ended(command: Command, outcome: Outcome, took: Duration?) -> RunStep {
  timing = took.map(it => Timing { sent_at: start, ended_at: start + it })
  RunStep {
    step: Step { role: "source", command },
    address: 5,
    result: StepResult { outcome, timing },
  }
}

test "a report gives each step's result and timing" {
  report = report_of([
    ended(:sweep(7_200), :passed(none), 0s),
    ended(:measure, :passed("1.500"), 100ms),
    ended(:fetch, :failed("-230"), 0s),
    ended(:wait_to_continue, :timed_out, 1h),
    ended(:fetch, :aborted(:earlier_timeout), none),
  ])

  expect report.subject == "Run timed out: soak"
  expect report.text == """
    Sequence: soak
    Run: 42
    Result: timed out
    Totals: 2 passed, 1 failed, 1 timed out, 1 aborted
    Look at steps: 3, 4
    Instruments: source at address 5
    Started: 2027-03-01 22:00:00 UTC
    Ended: 2027-03-01 23:00:00 UTC

    Step 1 | source | SWEEP 7200 | passed | sent 2027-03-01 22:00:00 UTC, took 0s
    Step 2 | source | MEAS? | passed, reply 1.500 | sent 2027-03-01 22:00:00 UTC, took 100ms
    Step 3 | source | FETCH? | FAILED, error -230 | sent 2027-03-01 22:00:00 UTC, took 0s
    Step 4 | source | *WAI | TIMED OUT | sent 2027-03-01 22:00:00 UTC, took 3600s
    Step 5 | source | FETCH? | ABORTED after a timeout on this instrument | not sent

    """
}

test "every step is listed once, and only one that passed is said to have" (
  kinds: [(Command, u8)],
) {
  outcomes: List<Outcome> = [:passed(none), :failed("-230"), :timed_out, :aborted(:engineer)]
  report = report_of(kinds.map(((command, n)) => ended(command, outcomes[n % 4], 1s)))

  lines = report.text.lines().filter(line => line.starts_with("Step "))
  expect lines.size == kinds.size
  for i, (command, n) in kinds {
    expect lines[i].starts_with("Step {i + 1} | source | {command} | ")
    expect lines[i].contains("passed") == (n % 4 == 0)
  }

  expect report.subject.contains("passed") == kinds.all(((_, n)) => n % 4 == 0)
}

test "the heading points to the first 20 steps that failed or timed out, and counts the rest" {
  first_20 =
    "Look at steps: 3, 4, 5, 6, 7, 8, 9, 10, 11, 12, 13, 14, 15, 16, 17, 18, 19, 20, 21, 22"
  (count, line): (Size, Text) = each(
    (0, "Instruments: source at address 5"),
    (1, "Look at steps: 3"),
    (20, first_20),
    (21, "{first_20} and 1 more"),
    (9_998, "{first_20} and 9978 more"),
  )

  bad: List<Outcome> = [:out_of_limits("0.000,0.000"), :failed("-230"), :timed_out]
  others = [ended(:reset, :passed(none), 0s), ended(:reset, :aborted(:earlier_timeout), none)]
  lines = report_of(others + List.filled_by(count, i => ended(:fetch, bad[i % 3], 0s))).text.lines()
  expect lines[3].starts_with("Totals: ") and lines[4] == line
  expect lines.count(it => it.starts_with("Step ")) == count + 2
}

test "skipped steps are listed and counted, and aren't held against the run" {
  skipped = ended(:measure, :skipped, none)
  report = report_of([skipped, ended(:reset, :passed(none), 0s), skipped])
  lines = report.text.lines()
  expect report.subject == "Run passed: soak"
  expect lines[3] == "Totals: 1 passed, 0 failed, 0 timed out, 0 aborted, 2 skipped"
  expect lines[4].starts_with("Instruments: ")
  expect lines.last() == "Step 3 | source | MEAS? | SKIPPED | not sent"
}
