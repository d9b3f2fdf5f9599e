// The rules on which steps a run may leave out.
import error
import ./history
import ./instrument { Address }
import ./run { RunStep }

// The step numbers that an engineer sent. Fails unless each is a step's, and they leave a step.
pub fn numbers_of(sent: [Int], step_count: Size) -> Set<Int> {
  claim if succeeds {
    every number: Int { result.has(number) == sent.has(number) }
  }

  claim fails
    == (any number in sent { number < 1 or number > step_count }
      or every number in 1..=step_count { sent.has(number) })

  if sent.any(number => number < 1 or number > step_count) {
    fail refusal("must have only this sequence's step numbers, which are 1 to {step_count}")
  }

  numbers = Set.of(sent)
  if every number in 1..=step_count { numbers.has(number) } {
    fail refusal("must leave at least one step to run")
  }

  numbers
}

// A critical step that's skipped hasn't passed, so no command may follow it.
pub fn check_critical_steps(steps: [RunStep]) {
  claim succeeds == history.skips_no_needed_critical_step(steps)

  index = steps.find_where(row => row.skip and row.step.critical) else return
  if steps[index..].all(row => row.skip) { return }

  fail refusal(
    "step {index + 1} is critical, so no later step can be sent unless it has passed: leave it in, or skip all of those too"
  )
}

// A fetch whose sweep is skipped could pass on an earlier sweep's data.
pub fn check_fetches(steps: [RunStep]) {
  claim succeeds == history.skips_no_needed_sweep(steps)

  // For each instrument that has had a sweep, this has the index of the last.
  var last_sweep = Map<Address, Size>()
  for index, row in steps {
    invariant every address: Address {
      if last_sweep.get(address) is some(sweep) {
        history.is_last_sweep(steps, sweep, address, index)
      } else {
        every i in 0..index {
          steps[i].address != address or steps[i].step.command is not :sweep(_)
        }
      }
    }

    invariant every i in 0..index { not history.lacks_its_sweep(steps, i) }

    if row.step.command is :sweep(_) { last_sweep.put(row.address, index) }
    if row.skip or row.step.command is not :fetch { continue }
    if last_sweep.get(row.address) is some(sweep) and steps[sweep].skip {
      fail refusal(
        "step {index + 1} fetches the data of the sweep at step {sweep + 1}: leave that sweep in, or skip the fetch too"
      )
    }
  }
}

// Skipping a wait mustn't let a command reach an instrument that's still busy.
pub fn check_overtaking(steps: [RunStep]) {
  claim succeeds == history.skips_no_needed_wait(steps)

  // For each instrument that's left busy by a skipped wait, `owed` has that wait's number.
  var busy = Set<Address>(), owed = Map<Address, Int>()
  for index, row in steps {
    invariant every address: Address {
      busy.has(address) == history.may_be_busy(steps, address, index)
        and owed.has(address) == history.is_owed_a_wait(steps, address, index)
    }

    invariant every i in 0..index { not history.overtakes_a_skipped_wait(steps, i) }

    (address, command) = (row.address, row.step.command)
    is_wait = command is :wait_to_continue | :ask_if_complete
    if row.skip {
      if is_wait and busy.has(address) { owed.put(address, index + 1) }
    } else if is_wait {
      busy.swap_remove(address)
      owed.swap_remove(address)
    } else if owed.get(address) is some(wait) {
      fail refusal(
        "without the wait at step {wait}, step {index + 1} could reach its instrument before a settle or a sweep has finished: leave that wait in, or skip what it waits for too"
      )
    } else if command is :reset {
      busy.swap_remove(address)
    } else if command is :settle(_, _) | :sweep(_) {
      busy.add(address)
    }
  }
}

fn refusal(reason: error.Sentence) -> error.Error {
  error.with_field(error.bad_request(reason), "skip")
}
