// The words of a run's completion report.
import zone { Zone }
import ./channel { Outcome }
import ./run { Ending, Run, RunStep }

pub data Report { subject: Text, text: Text }

const time_pattern = "%F %T %Z"

pub fn write(run_id: Str, run: Run, ending: Ending, steps: [RunStep], local: Zone) -> Report {
  verdict = ending.verdict.name.replace("_", " ")
  outcomes = steps.map(row => row.outcome())
  passed = outcomes.count(it => it is :passed(_))
  failed = outcomes.count(it => it is :failed(_))
  timed_out = outcomes.count(it => it is :timed_out)
  aborted = outcomes.count(it => it is :aborted(_))
  instruments = run.instruments.map((role, address) => "{role} at address {address}")
  started = if run.started_at is some(at) { local.format(time_pattern, at) } else { "never" }

  Report {
    subject: "Run {verdict}: {run.name}",
    text: """
      Sequence: {run.name}
      Run: {run_id}
      Result: {verdict}
      Totals: {passed} passed, {failed} failed, {timed_out} timed out, {aborted} aborted
      Instruments: {instruments.join(", ")}
      Started: {started}
      Ended: {local.format(time_pattern, ending.at)}

      {step_lines(steps, local).join("\n")}

      """,
  }
}

fn step_lines(steps: [RunStep], local: Zone) -> List<Text> {
  claim result.size == steps.size
  claim every i in 0..steps.size { result[i] == step_line(i + 1, steps[i], local) }

  List.filled_by(steps.size, i => step_line(i + 1, steps[i], local))
}

fn step_line(number: Int, row: RunStep, local: Zone) -> Text {
  timing = match row.result?.timing {
    some(it) => "sent {local.format(time_pattern, it.sent_at)}, took {it.ended_at - it.sent_at}"
    none => "not sent"
  }

  "Step {number} | {row.step.role} | {row.step.command} | {describe(row.outcome())} | {timing}"
}

fn describe(outcome: Outcome) -> Text {
  claim result.starts_with("passed") == (outcome is :passed(_))

  match outcome {
    :passed(none) => "passed"
    :passed(some(reply)) => "passed, reply {reply}"
    :failed(error) => "FAILED, error {error}"
    :timed_out => "TIMED OUT"
    :aborted(:earlier_timeout) => "ABORTED after a timeout on this instrument"
    :aborted(:engineer) => "ABORTED by the engineer"
    :aborted(:server_fault) => "ABORTED by a fault in the server"
  }
}
