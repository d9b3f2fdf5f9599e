// What the saved steps of every run look like, in the spec's terms and with no word of channels.
// None of this runs. `State.rules` has it proved for every route and job.
part history_harms, history_lemmas

import server/store
import ./controller { Controller }
import ./instrument { Address, is_a_wait }
import ./limits
import ./run { Run, RunStep, Verdict }
import ./runs { Unsent }
import ./sequence { Step }
import ./state { Key, State, StepKey }
import ./step_result { AbortCause, StepResult }

pub spec fn is_sound(state: State) -> Bool {
  every key: Key { is_sound_at(state, key) }
}

pub spec fn is_sound_at(state: State, key: Key) -> Bool {
  if state.runs.row(key) is some(run) { is_sound_run(run, steps_in(state, key)) }
}

pub proof fn a_new_store_is_sound() { claim is_sound(State {}) }

// This is only asked of a run as it's queued, since older builds queued runs that break it. Its
// commands, instruments and skips never change after that.
pub spec fn new_runs_are_safe(before: State, after: State) -> Bool {
  every key: Key {
    if before.runs.row(key) is none and after.runs.row(key) is not none {
      steps = steps_in(after, key)
      waits_for_all(steps)
        and skips_no_needed_critical_step(steps)
        and skips_no_needed_wait(steps)
        and skips_no_needed_sweep(steps)
    }
  }
}

// Whether every settle and sweep has a later wait or reset on its instrument. Steps that are to be
// skipped don't count.
spec fn waits_for_all(steps: [RunStep]) -> Bool {
  every i, row in steps {
    if not row.skip and row.step.command is :settle(_, _) | :sweep(_) {
      any j, later in steps {
        j > i
          and not later.skip
          and later.address == row.address
          and (is_a_wait(later.step.command) or later.step.command is :reset)
      }
    }
  }
}

// Whether every step after a critical one that's to be skipped is to be skipped too.
pub spec fn skips_no_needed_critical_step(steps: [RunStep]) -> Bool {
  every i, row in steps {
    if row.skip and row.step.critical {
      every j in i..steps.size { steps[j].skip }
    }
  }
}

pub spec fn skips_no_needed_sweep(steps: [RunStep]) -> Bool {
  every fetch in 0..steps.size { not lacks_its_sweep(steps, fetch) }
}

// Whether the step is a fetch that's kept, and its sweep is to be skipped.
pub spec fn lacks_its_sweep(steps: [RunStep], fetch: Size) -> Bool {
  steps.get(fetch) is some(row)
    and not row.skip
    and row.step.command is :fetch
    and any sweep in 0..fetch {
      is_last_sweep(steps, sweep, row.address, fetch) and steps[sweep].skip
    }
}

// Whether the step at `index` is the instrument's last sweep before `end`, skipped or not.
pub spec fn is_last_sweep(steps: [RunStep], index: Int, address: Address, end: Int) -> Bool {
  0 <= index < end <= steps.size and every i in index..end {
    (steps[i].address == address and steps[i].step.command is :sweep(_)) == (i == index)
  }
}

pub spec fn skips_no_needed_wait(steps: [RunStep]) -> Bool {
  every i in 0..steps.size { not overtakes_a_skipped_wait(steps, i) }
}

// Whether the step would be sent while its instrument is owed a wait, and isn't one.
pub spec fn overtakes_a_skipped_wait(steps: [RunStep], index: Size) -> Bool {
  steps.get(index) is some(row)
    and not row.skip
    and not is_a_wait(row.step.command)
    and is_owed_a_wait(steps, row.address, index)
}

// Whether a wait before `end` is skipped while its instrument may be busy, and no other wait from
// there to `end` takes its place.
pub spec fn is_owed_a_wait(steps: [RunStep], address: Address, end: Int) -> Bool {
  any i, row in steps {
    i < end
      and row.skip
      and row.address == address
      and is_a_wait(row.step.command)
      and may_be_busy(steps, address, i)
      and every j, later in steps {
        not (i < j < end and is_kept_on(later, address) and is_a_wait(later.step.command))
      }
  }
}

// Whether a settle or a sweep before `end` has no wait or reset from there to `end`.
pub spec fn may_be_busy(steps: [RunStep], address: Address, end: Int) -> Bool {
  any i, row in steps {
    i < end
      and is_kept_on(row, address)
      and row.step.command is :settle(_, _) | :sweep(_)
      and every j, later in steps {
        not (i < j < end
          and is_kept_on(later, address)
          and (is_a_wait(later.step.command) or later.step.command is :reset))
      }
  }
}

spec fn is_kept_on(row: RunStep, address: Address) -> Bool {
  row.address == address and not row.skip
}

pub spec fn steps_in(state: State, key: Key) -> [RunStep] {
  saved_steps(state.steps, key, state.runs.row(key)?.step_count else 0)
}

// `State.rules` has it that no step is missing, so this only gives `saved_steps` a value.
const missing = RunStep { step: Step { role: "missing", command: :reset }, address: 1 }

spec fn saved_steps(steps: store.Table<StepKey, RunStep>, key: Key, count: Size) -> [RunStep] {
  opaque

  claim result.size == count
  claim every i in 0..count { result[i] == (steps.row((key.0, key.1, i)) else missing) }

  range_list(0, count).map(i => steps.row((key.0, key.1, i)) else missing)
}

spec fn is_sound_run(run: Run, steps: [RunStep]) -> Bool {
  opaque
  1 <= steps.size <= sequence.max_steps and all_are_lawful(steps) and match run.phase {
    :queued => have_ended(steps, 0)
    :running(controller) => {
      controller.next_step < steps.size
        and have_ended(steps, controller.next_step)
        and is_after(controller, steps[..controller.next_step], steps[controller.next_step])
    }
    :ended(ending) => have_ended(steps, steps.size) and is_verdict_on(steps, ending.verdict)
  }
}

// Whether just the first `count` steps have results.
spec fn have_ended(steps: [RunStep], count: Int) -> Bool {
  every i, row in steps { (row.result is not none) == (i < count) }
}

pub spec fn is_verdict_on(steps: [RunStep], verdict: Verdict) -> Bool {
  was_aborted = any row in steps {
    row.result?.outcome is some(:aborted(:engineer | :server_fault))
  }

  timed_out = any row in steps { row.result?.outcome is some(:timed_out) }
  all_passed = every row in steps { row.result?.outcome is some(:passed(_) | :skipped) }
  (verdict is :aborted) == was_aborted
    and (verdict is :timed_out) == (timed_out and not was_aborted)
    and (verdict is :passed) == all_passed
}

spec fn all_are_lawful(steps: [RunStep]) -> Bool {
  every i, row in steps {
    if row.result is not none { is_lawful(steps[..i], row) }
  }
}

// Whether a step could have ended as it did, after the steps before it.
spec fn is_lawful(earlier: [RunStep], row: RunStep) -> Bool {
  opaque
  result = row.result else return false
  timing = result.timing else return match result.outcome {
    :aborted(cause) => may_go_unsent(earlier, row.address, cause)
    :skipped => row.skip and goes_on(earlier) and not is_dropped(earlier, row.address)
    else => false
  }

  if row.skip or result.outcome is :skipped or not goes_on(earlier) { return false }
  if is_dropped(earlier, row.address) or not ended_by(earlier, timing.sent_at) { return false }
  if timing.ended_at < timing.sent_at { return false }

  // A fault may keep the server from learning how a step ended. An engineer can only cut short a
  // step that's still under way.
  if result.outcome is :aborted(cause) {
    return cause is :server_fault
      or (cause is :engineer and is_under_way(earlier, row, timing.sent_at, timing.ended_at))
  }

  done_at = done_at_after(earlier, row, timing.sent_at)
  deadline = row.step.deadline(timing.sent_at)
  if done_at > deadline {
    return result.outcome is :timed_out and timing.ended_at == deadline
  }

  timing.ended_at == done_at
    and limits.is_judged(row.step, result.outcome)
    and match row.step.command {
      :wait_to_continue => result.outcome == :passed(none)
      :ask_if_complete => result.outcome == :passed("1")
      else => result.outcome is not :timed_out
    }
}

// Whether a step for this instrument could be aborted for that cause, after the steps before it.
spec fn may_go_unsent(earlier: [RunStep], address: Address, cause: AbortCause) -> Bool {
  match cause {
    :earlier_timeout => goes_on(earlier) and is_dropped(earlier, address)
    :engineer | :server_fault => every row in earlier { not is_critical_failure(row) }
    :critical_step(number) => {
      1 <= number <= earlier.size
        and every i, row in earlier { is_critical_failure(row) == (i + 1 == number) }
    }
  }
}

// Whether it's a critical step that failed, timed out, or was aborted after a timeout.
spec fn is_critical_failure(row: RunStep) -> Bool {
  row.step.critical
    and row.result?.outcome
      is some(:failed(_) | :out_of_limits(_) | :timed_out | :aborted(:earlier_timeout))
}

// Whether none of these steps ended the run, or was aborted by its end.
spec fn goes_on(steps: [RunStep]) -> Bool {
  every row in steps {
    not is_critical_failure(row) and not was_aborted_with_run(row)
  }
}

spec fn was_aborted_with_run(row: RunStep) -> Bool {
  row.result?.outcome is some(:aborted(:engineer | :server_fault | :critical_step(_)))
}

// Whether a step has neither finished nor timed out by then.
spec fn is_under_way(earlier: [RunStep], row: RunStep, sent_at: Moment, at: Moment) -> Bool {
  at < done_at_after(earlier, row, sent_at) and at < row.step.deadline(sent_at)
}

// Whether the instrument is dropped: one of these steps timed out on it, or was aborted there.
spec fn is_dropped(steps: [RunStep], address: Address) -> Bool {
  any row in steps {
    row.address == address and row.result?.outcome is some(:timed_out | :aborted(_))
  }
}

spec fn ended_by(steps: [RunStep], at: Moment) -> Bool {
  every row in steps {
    if row.result?.timing is some(timing) { timing.ended_at <= at }
  }
}

spec fn done_at_after(earlier: [RunStep], row: RunStep, sent_at: Moment) -> Moment {
  if is_a_wait(row.step.command) {
    return max(sent_at, busy_until(earlier, row.address) else sent_at)
  }

  if row.step.command is :measure { sent_at + 100ms } else { sent_at }
}

// When the last to finish of the operations that these steps started on the instrument does so.
// It's none if they've started none since it was reset.
spec fn busy_until(steps: [RunStep], address: Address) -> Moment? {
  last = steps.last() else return none
  before = busy_until(steps[..steps.size - 1], address)
  if last.address != address { return before }
  if last.step.command is :reset and last.result?.outcome is some(:passed(_)) { return none }
  if operation_end(last) is some(ends) { max(ends, before else ends) } else { before }
}

// When the operation that a step started finishes, if it started one.
spec fn operation_end(row: RunStep) -> Moment? {
  result = try row.result
  if result.outcome is not :passed(_) { return none }
  sent_at = (try result.timing).sent_at
  match row.step.command {
    :settle(_, time) | :sweep(time) => sent_at + 1ms * time.units
    else => none
  }
}

// Whether the controller is as these steps left it, and has sent nothing since but `next`. It
// hasn't sent even that, if it's to be skipped.
pub spec fn is_after(controller: Controller, done: [RunStep], next: RunStep) -> Bool {
  goes_on(done)
    and controller.is_at(next.step, next.address)
    and (not next.skip or controller.is_between_steps())
    and is_left_by(controller, done)
}

// Whether the controller's instruments are as these steps left them.
spec fn is_left_by(controller: Controller, done: [RunStep]) -> Bool {
  every address: Address {
    since = controller.time_at(address)
    ended_by(done, since)
      and (controller.phase_of(address) is :dropped) == is_dropped(done, address)
      and controller.idle_from(address) == max(since, busy_until(done, address) else since)
  }
}

// Whether a turn of `next` that gave `ended` is lawful, and left the controller as it should.
pub spec fn is_sound_turn(
  controller: Controller,
  done: [RunStep],
  next: RunStep,
  ended: StepResult?,
) -> Bool {
  opaque
  if ended is none { return is_after(controller, done, next) }

  row = RunStep { ..next, result: ended }
  is_lawful(done, row)
    and goes_on(done)
    and not was_aborted_with_run(row)
    and controller.is_between_steps()
    and is_left_by(controller, done + [row])
}
