// Judges a step's reading against its limits.
import ./command { Number }
import ./sequence { Step }
import ./step_result { Outcome }

// Whether a step with limits passed only with a reply that's all within them, and a step is out of
// limits only with a number that isn't.
pub spec fn is_judged(step: Step, outcome: Outcome) -> Bool {
  opaque
  match outcome {
    :passed(reply) => {
      (step.min_volts is none and step.max_volts is none)
        or (reply is some(text) and every part in text.parts(',') { reads_as(step, part, true) })
    }
    :out_of_limits(text) => any part in text.parts(',') { reads_as(step, part, false) }
    :failed(_) | :timed_out | :aborted(_) | :skipped => true
  }
}

// Whether the text is a number to three places, which is within the step's limits or isn't.
spec fn reads_as(step: Step, text: [u8], is_good: Bool) -> Bool {
  any millivolts: Int {
    text == fixed_point_text(millivolts, 3) and is_good == not breaks_a_limit(step, millivolts)
  }
}

spec fn breaks_a_limit(step: Step, millivolts: Int) -> Bool {
  (step.min_volts is some(low) and millivolts < low.units)
    or (step.max_volts is some(high) and millivolts > high.units)
}

// The outcome of a step, given what its instrument made of the command.
pub fn judge(step: Step, take outcome: Outcome) -> Outcome {
  claim if outcome is not :out_of_limits(_)
      and not (step.command is :measure | :fetch and outcome == :passed(none)) {
    is_judged(step, result)
  }

  // It keeps the reply, and changes nothing else.
  claim result == outcome or (outcome is :passed(some(reply)) and result == :out_of_limits(reply))
  claim if step.command is not :measure | :fetch { result == outcome }

  if step.min_volts is none and step.max_volts is none { return outcome }

  :passed(some(reply)) = outcome else return outcome
  for part in reply.split(',').list() {
    if not is_within(step, read_number(part)) { return :out_of_limits(reply) }
  }

  outcome
}

fn read_number(text: Str) -> Number {
  claim text == fixed_point_text(result.units, 3)

  if Number.read(text) is some(number) and number.text() == text { return number }
  panic("an instrument writes each number of a reading to three places")
}

fn is_within(step: Step, volts: Number) -> Bool {
  (step.min_volts else volts) <= volts <= (step.max_volts else volts)
}
