// What the API shows of a run.
import json { Json }
import ./command { Command, Seconds, Volts }
import ./instrument { Address }
import ./run { Delivery, Run, RunStep }
import ./sequence { Role }
import ./step_result { Outcome }

pub data RunView is Json {
  id: Text,
  name: Text,
  instruments: Map<Role, Address>,
  status: Text,
  step_count: Int,
  queued_at: Moment,
  started_at: Moment?,
  ended_at: Moment?,
  report: ReportView?,
  skip: List<Int>? = none,
  steps: List<StepView>? = none,
}

pub data ReportView { status: Delivery, due_at: Moment }

pub data StepView {
  number: Int,
  role: Text,
  instrument: Int,
  command: Command,
  timeout_seconds: Seconds,
  min_volts: Volts?,
  max_volts: Volts?,
  critical: Bool = false,
  result: Text,
  reply: Text?,
  error: Text?,
  aborted_by: Text?,
  sent_at: Moment?,
  ended_at: Moment?,
}

pub StepView is Json { omits_defaults = true }

// A run without its steps, as in a list.
pub fn summary(id: Str, run: Run) -> RunView {
  claim (result.status == "passed") == (run.ending()?.verdict == :passed)

  RunView {
    id,
    name: run.name,
    instruments: run.instruments,
    status: run.status(),
    step_count: run.step_count,
    queued_at: run.queued_at,
    started_at: run.started_at,
    ended_at: run.ending()?.at,
    report: run.ending().map(it => ReportView { status: it.delivery, due_at: it.report_due_at }),
  }
}

pub fn detail(id: Str, run: Run, steps: [RunStep]) -> RunView {
  claim (result.status == "passed") == (run.ending()?.verdict == :passed)
  claim result.steps is some(shown) and shown.size == steps.size and every i, view in shown {
    view.number == i + 1
      and (view.result == "passed") == (steps[i].result?.outcome is some(:passed(_)))
  }

  // A reading is shown as it was judged, beside the limits that it was judged by.
  claim result.steps is some(shown) and shown.size == steps.size and every i, view in shown {
    view.min_volts == steps[i].step.min_volts
      and view.max_volts == steps[i].step.max_volts
      and match steps[i].result?.outcome {
        some(:passed(reply)) => view.reply == reply and view.error is none
        some(:out_of_limits(reply)) => {
          view.result == "failed" and view.reply == reply and view.error == "out of limits"
        }
        else => view.reply is none
      }
  }

  // `skip` has just the steps that are to be skipped, and a step is shown as skipped only if it
  // was.
  claim every i, row in steps { (result.skip else []).has(i + 1) == row.skip }
  claim result.steps is some(shown) and shown.size == steps.size and every i, view in shown {
    (view.result == "skipped") == (steps[i].result?.outcome is some(:skipped))
  }

  skip = List.filled_by(steps.size, i => i + 1).filter(number => steps[number - 1].skip)
  RunView {
    ..summary(id, run),
    skip: if skip.is_empty() { none } else { skip },
    steps: List.filled_by(steps.size, i => step_view(i + 1, steps[i])),
  }
}

fn step_view(number: Int, row: RunStep) -> StepView {
  outcome = row.result?.outcome
  StepView {
    number,
    role: row.step.role,
    instrument: row.address,
    command: row.step.command,
    timeout_seconds: row.step.timeout_seconds,
    min_volts: row.step.min_volts,
    max_volts: row.step.max_volts,
    critical: row.step.critical,
    result: outcome?.word() else "pending",
    reply: reply_of(outcome),
    error: error_of(outcome),
    aborted_by: if outcome is some(:aborted(cause)) { cause.word() } else { none },
    sent_at: row.result?.timing?.sent_at,
    ended_at: row.result?.timing?.ended_at,
  }
}

fn reply_of(outcome: Outcome?) -> Text? {
  match try outcome {
    :passed(reply) => reply
    :out_of_limits(reply) => reply
    :failed(_) | :timed_out | :aborted(_) | :skipped => none
  }
}

fn error_of(outcome: Outcome?) -> Text? {
  match try outcome {
    :failed(error) => error
    :out_of_limits(_) => "out of limits"
    :passed(_) | :timed_out | :aborted(_) | :skipped => none
  }
}
