// The rules on which steps a run may leave out.
import error
import ./history
import ./run { RunStep }

// The step numbers that an engineer sent. Fails unless each is a step's, and they leave a step.
pub fn numbers_of(sent: [Int], step_count: Size) -> Set<Int> {
  claim if succeeds {
    every number: Int { result.has(number) == sent.has(number) }
  }

  claim fails
    == (any number in sent { number < 1 or number > step_count }
      or every number in 1..=step_count { sent.has(number) })

  if sent.any(number => number < 1 or number > step_count) {
    fail refusal("must have only this sequence's step numbers, which are 1 to {step_count}")
  }

  numbers = Set.of(sent)
  if every number in 1..=step_count { numbers.has(number) } {
    fail refusal("must leave at least one step to run")
  }

  numbers
}

// A critical step that's skipped hasn't passed, so no command may follow it.
pub fn check_critical_steps(steps: [RunStep]) {
  claim succeeds == history.skips_no_guard(steps)

  index = steps.find_where(row => row.skip and row.step.critical) else return
  if steps[index..].all(row => row.skip) { return }

  fail refusal(
    "step {index + 1} is critical, so no later step can be sent unless it has passed: leave it in, or skip all of those too"
  )
}

fn refusal(reason: error.Sentence) -> error.Error {
  error.with_field(error.bad_request(reason), "skip")
}
