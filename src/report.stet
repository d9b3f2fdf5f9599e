// The words of a run's completion report.
import zone { Zone }
import ./run { Ending, Run, RunStep, Verdict }
import ./runs
import ./sequence { Step }
import ./state { Key, State }
import ./step_result { Outcome }

pub data Report { subject: Text, text: Text }

const time_pattern = "%F %T %Z"

const most_steps_to_look_at = 20

// The report on a saved run that has ended.
pub fn of_run(state: State, key: Key, local: Zone) -> Report {
  claim result.text.ends_with(listing(runs.steps_of(state, key), local))
  claim result.subject.starts_with("Run passed")
    == (state.runs.row(key)?.ending()?.verdict == :passed)

  reported = state.runs.get(key) else panic("a run is kept until it has been reported")
  ending = reported.ending() else panic("only a run that has ended has a report")
  write(key.1, reported, ending, runs.steps_of(state, key), local)
}

fn write(run_id: Str, run: Run, ending: Ending, steps: [RunStep], local: Zone) -> Report {
  claim result.text.ends_with(listing(steps, local))
  claim result.subject.starts_with("Run passed") == (ending.verdict is :passed)

  verdict = words_for(ending.verdict)
  outcomes = steps.map(row => row.outcome())
  passed = outcomes.count(it => it is :passed(_))
  failed = outcomes.count(it => it.is_failure())
  timed_out = outcomes.count(it => it is :timed_out)
  aborted = outcomes.count(it => it is :aborted(_))
  skipped = outcomes.count(it => it is :skipped)
  and_skipped = if skipped > 0 { ", {skipped} skipped" } else { "" }
  instruments = run.instruments.map((role, address) => "{role} at address {address}")
  started = if run.started_at is some(at) { local.format(time_pattern, at) } else { "never" }

  Report {
    subject: "Run {verdict}: {run.name}",
    text: """
      Sequence: {run.name}
      Run: {run_id}
      Result: {verdict}
      Totals: {passed} passed, {failed} failed, {timed_out} timed out, {aborted} aborted{and_skipped}
      {look_at_line(outcomes)}Instruments: {instruments.join(", ")}
      Started: {started}
      Ended: {local.format(time_pattern, ending.at)}

      {listing(steps, local)}
      """,
  }
}

// The heading's line on which steps failed or timed out, with its line break. It's empty if none
// did.
fn look_at_line(outcomes: [Outcome]) -> Text {
  var numbers = List<Text>()
  for i, outcome in outcomes {
    if outcome.is_failure() or outcome is :timed_out { numbers.push("{i + 1}") }
  }

  if numbers.is_empty() { return "" }

  shown = numbers.first_items(most_steps_to_look_at)
  more = if shown.size < numbers.size { " and {numbers.size - shown.size} more" } else { "" }
  "Look at steps: {shown.join(", ")}{more}\n"
}

table words_for(verdict: Verdict) -> Str {
  :passed    => "passed"
  :failed    => "failed"
  :timed_out => "timed out"
  :aborted   => "aborted"
}

fn listing(steps: [RunStep], local: Zone) -> Text {
  claim result == step_lines(steps, local).join("\n") + "\n"

  step_lines(steps, local).join("\n") + "\n"
}

fn step_lines(steps: [RunStep], local: Zone) -> List<Text> {
  claim result.size == steps.size
  claim every i in 0..steps.size { result[i] == step_line(i + 1, steps[i], local) }

  List.filled_by(steps.size, i => step_line(i + 1, steps[i], local))
}

fn step_line(number: Int, row: RunStep, local: Zone) -> Text {
  // A line names its own step, and then says what became of that step.
  spec label = "Step {number} | {row.step.role} | {row.step.command} | "
  claim result.starts_with(label)
  claim result.starts_with(label + "passed") == (row.result?.outcome is some(:passed(_)))
  claim result.starts_with(label + "FAILED")
    == (row.result?.outcome is some(:failed(_) | :out_of_limits(_)))
  claim result.starts_with(label + "TIMED OUT") == (row.result?.outcome is some(:timed_out))
  claim result.starts_with(label + "ABORTED") == (row.result?.outcome is some(:aborted(_)))
  claim result.starts_with(label + "SKIPPED") == (row.result?.outcome is some(:skipped))

  timing = match row.result?.timing {
    some(it) => "sent {local.format(time_pattern, it.sent_at)}, took {it.ended_at - it.sent_at}"
    none => "not sent"
  }

  outcome = describe(row.step, row.outcome())
  "Step {number} | {row.step.role} | {row.step.command} | {outcome} | {timing}"
}

fn describe(step: Step, outcome: Outcome) -> Text {
  claim result.starts_with("passed") == (outcome is :passed(_))

  match outcome {
    :passed(none) => "passed"
    :passed(some(reply)) => "passed, reply {reply}{limits_of(step)}"
    :out_of_limits(reply) => "FAILED, reply {reply}{limits_of(step)}"
    :failed(error) => "FAILED, error {error}"
    :timed_out => "TIMED OUT"
    :aborted(:earlier_timeout) => "ABORTED after a timeout on this instrument"
    :aborted(:engineer) => "ABORTED by the engineer"
    :aborted(:server_fault) => "ABORTED by a fault in the server"
    :aborted(:critical_step(number)) => "ABORTED after critical step {number}"
    :skipped => "SKIPPED"
  }
}

fn limits_of(step: Step) -> Text {
  match (step.min_volts, step.max_volts) {
    (some(low), some(high)) => ", limits {low} to {high}"
    (some(low), none) => ", at least {low}"
    (none, some(high)) => ", at most {high}"
    (none, none) => ""
  }
}
