// A run: one sequence, on the instruments that an engineer chose for it.
import error
import ./channel { StepResult }
import ./instrument { Address }
import ./sequence { Name, Role, Sequence, Step }

pub type Phase = queued

// Its steps are in a table of their own, so that a step doesn't rewrite all of the others.
pub data Run {
  name: Name,
  instruments: Map<Role, Address>,
  step_count: Size,
  queued_at: Moment,
  phase: Phase = :queued,
}

// A run has its own copy of each step, so it outlives its sequence.
pub data RunStep { step: Step, address: Address, result: StepResult? = none }

pub fn Run.status(self) -> Text {
  match @phase {
    :queued => "queued"
  }
}

// Gives each step its instrument. Fails unless each role has one to itself.
pub fn assign_instruments(sequence: Sequence, instruments: Map<Role, Address>) -> List<RunStep> {
  roles = Set.of(sequence.steps.map(step => step.role))
  error.check(
    instruments.size == roles.size and roles.all(role => instruments.has(role)),
    "instruments must name each of the sequence's roles, and no others",
    code: "wrong_roles",
  )
  error.check(
    Set.of(instruments.values()).size == instruments.size,
    "two roles can't share an instrument",
    code: "shared_instrument",
  )

  sequence.steps.map(step => {
    RunStep { step, address: instruments.get(step.role) else panic("every role has an instrument") }
  })
}
