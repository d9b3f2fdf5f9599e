// A run: one sequence, on the instruments that an engineer chose for it.
import error
import ./controller { Controller }
import ./instrument { Address }
import ./sequence { Name, Role, Sequence, Step }
import ./step_result { Outcome, StepResult }

pub type Verdict = passed | failed | timed_out | aborted

// Where a run's email has got to. It only moves from left to right, and `undelivered` is final too.
pub type Delivery = scheduled | sending | sent | undelivered

pub data Ending {
  at: Moment,
  verdict: Verdict,
  report_due_at: Moment,
  delivery: Delivery = :scheduled,
}

pub type Phase = queued | running(Controller) | ended(Ending)

// Its steps are in a table of their own, so that a step doesn't rewrite all of the others.
pub data Run {
  name: Name,
  instruments: Map<Role, Address>,
  step_count: Size,
  queued_at: Moment,
  started_at: Moment? = none,
  phase: Phase = :queued,
}

// A run has its own copy of each step, so it outlives its sequence.
pub data RunStep {
  step: Step,
  address: Address,
  result: StepResult? = none,

  // Whether the engineer asked to leave it out of this run. It may still end up aborted.
  skip: Bool = false,
}

// This is for the steps of a run that has ended.
pub fn RunStep.outcome(self) -> Outcome { @result?.outcome else panic("the step has ended") }

pub fn Run.status(self) -> Text {
  match @phase {
    :queued => "queued"
    :running(_) => "running"
    :ended(ending) => ending.verdict.name
  }
}

pub fn Run.ending(self) -> Ending? {
  :ended(ending) = @phase else return none
  ending
}

// How many of its steps have no result yet.
pub fn Run.steps_left(self) -> Size {
  match @phase {
    :queued => @step_count
    :running(controller) => @step_count - controller.next_step
    :ended(_) => 0
  }
}

// Whether the server is through with the run, and with its email.
pub fn Run.is_reported(self) -> Bool { @ending()?.delivery is some(:sent | :undelivered) }

// When the run can next be advanced, or none if there's nothing to wait for.
pub fn Run.due_at(self) -> Moment? {
  :running(controller) = @phase else return none
  controller.due_at()
}

// A run's verdict is the worst thing that happened in it.
pub fn verdict(outcomes: [Outcome]) -> Verdict {
  claim (result is :passed) == every outcome in outcomes { outcome is :passed(_) | :skipped }
  claim (result is :aborted)
    == any outcome in outcomes { outcome is :aborted(:engineer | :server_fault) }
  claim if result is not :aborted {
    (result is :timed_out) == any outcome in outcomes { outcome is :timed_out }
  }

  if outcomes.any(it => it is :aborted(:engineer | :server_fault)) { return :aborted }
  if outcomes.any(it => it is :timed_out) { return :timed_out }
  if outcomes.all(it => it is :passed(_) | :skipped) { :passed } else { :failed }
}

// Fails unless each role has an instrument to itself.
pub fn check_instruments(sequence: Sequence, instruments: Map<Role, Address>) {
  roles = Set.of(sequence.steps.map(step => step.role))
  error.check(
    instruments.size == roles.size and roles.all(role => instruments.has(role)),
    "instruments must name each of the sequence's roles, and no others",
    code: "wrong_roles",
  )
  error.check(
    Set.of(instruments.values()).size == instruments.size,
    "two roles can't share an instrument",
    code: "shared_instrument",
  )
}

// Gives each step its role's instrument, and marks those whose numbers are in `skip`.
pub fn plan_steps(
  sequence: Sequence,
  instruments: Map<Role, Address>,
  skip: Set<Int>,
) -> List<RunStep> {
  claim result.size == sequence.steps.size and every i, row in result {
    row.step == sequence.steps[i]
      and instruments.get(row.step.role) == row.address
      and row.result is none
      and row.skip == skip.has(i + 1)
  }

  List.filled_by(sequence.steps.size, i => {
    step = sequence.steps[i]
    address = instruments.get(step.role) else panic("every role has an instrument")
    RunStep { step, address, skip: skip.has(i + 1) }
  })
}
