// Judges a step's reading against its limits.
import ./channel { Outcome }
import ./command { Number }
import ./sequence { Step }

// The outcome of a step, given what its instrument made of the command.
pub fn judge(step: Step, take outcome: Outcome) -> Outcome {
  if step.min_volts is none and step.max_volts is none { return outcome }

  :passed(some(reply)) = outcome else return outcome
  if numbers_in(reply).all(volts => is_within(step, volts)) {
    outcome
  } else {
    :out_of_limits(reply)
  }
}

fn numbers_in(reply: Str) -> List<Number> {
  reply.split(',').map(part => Number.read(part) else panic("a reading is made of numbers"))
}

fn is_within(step: Step, volts: Number) -> Bool {
  (step.min_volts else volts) <= volts <= (step.max_volts else volts)
}
