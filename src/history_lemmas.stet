// How each change to a run keeps its history sound.
part of history

spec fn differs_only_in(before: State, after: State, key: Key) -> Bool {
  same_runs = every other: Key {
    other == key or identical(after.runs.row(other), before.runs.row(other))
  }

  same_runs and every other: StepKey {
    (other.0, other.1) == key or identical(after.steps.row(other), before.steps.row(other))
  }
}

// Whether a change touched only this run, didn't add or remove it, and did nothing to its steps but
// give results to some that had none.
pub spec fn only_adds_results(before: State, after: State, key: Key) -> Bool {
  differs_only_in(before, after, key)
    and (after.runs.row(key) is none) == (before.runs.row(key) is none)
    and every at: StepKey {
      after.steps.row(at) == before.steps.row(at)
        or (after.steps.row(at) is some(row)
          and before.steps.row(at) == RunStep { ..row, result: none })
    }
}

// A change to one run only has to leave that one sound.
pub proof fn stays_sound(before: State, after: State, key: Key) {
  require differs_only_in(before, after, key)
  require if is_sound(before) { is_sound_at(after, key) }
  claim if is_sound(before) { is_sound(after) }
}

// Whether just the run's first `count` steps have results, and those are lawful.
pub spec fn is_lawful_until(state: State, key: Key, count: Int) -> Bool {
  all_are_lawful(steps_in(state, key)) and have_ended(steps_in(state, key), count)
}

// What's known of a run that hasn't ended, and of its controller, which is new if it's queued.
pub proof fn goes_on_from(state: State, key: Key, controller: Controller) {
  require state.runs.row(key) is some(run) and match run.phase {
    :queued => identical(controller, Controller(controller.clock))
    :running(saved) => identical(controller, saved)
    :ended(_) => false
  }

  claim if is_sound(state) {
    (steps, next) = (steps_in(state, key), controller.next_step)
    next < steps.size and steps[next].result is none and is_as_far_as(state, key, controller)
  }
}

// Whether the run's saved steps have got as far as its controller has, and left it as it is.
pub spec fn is_as_far_as(state: State, key: Key, controller: Controller) -> Bool {
  (steps, next) = (steps_in(state, key), controller.next_step)
  is_lawful_until(state, key, next)
    and (next >= steps.size or is_after(controller, steps[..next], steps[next]))
}

// A turn of the step at `index` has given `ended`, and that has been recorded.
pub proof fn goes_on_after(
  before: State,
  after: State,
  key: Key,
  index: Size,
  controller: Controller,
  ended: StepResult?,
) {
  require identical(after.runs, before.runs)
  require match ended {
    some(it) => has_recorded(before, after, key, index, it) and controller.next_step == index + 1
    none => identical(after.steps, before.steps) and controller.next_step == index
  }

  require if is_sound(before) {
    steps = steps_in(before, key)
    index < steps.size
      and is_lawful_until(before, key, index)
      and is_sound_turn(controller, steps[..index], steps[index], ended)
  }

  claim if is_sound(before) {
    if is_critical_failure(steps_in(after, key)[index]) {
      is_lawful_until(after, key, index + 1) and goes_on(steps_in(after, key)[..index])
    } else {
      is_as_far_as(after, key, controller)
    }
  }
}

// What it means for the history that the step at `index` was given this result.
pub spec fn has_recorded(
  before: State,
  after: State,
  key: Key,
  index: Int,
  ended: StepResult,
) -> Bool {
  (was, now) = (steps_in(before, key), steps_in(after, key))
  if index < 0 or index >= was.size or now.size != was.size { return true }

  row = RunStep { ..was[index], result: ended }
  now[..index + 1] == was[..index] + [row]
    and if is_lawful_until(before, key, index) and is_lawful(was[..index], row) {
      is_lawful_until(after, key, index + 1)
    }
}

pub proof fn one_more_has_ended(
  before: State,
  after: State,
  key: Key,
  index: Int,
  ended: StepResult,
) {
  require identical(after.runs, before.runs)
  require after.steps.differs_only_at(before.steps, (key.0, key.1, index))
  require before.steps.row((key.0, key.1, index)) is some(row)
    and after.steps.row((key.0, key.1, index)) == RunStep { ..row, result: ended }
  claim has_recorded(before, after, key, index, ended)

  (was, now) = (steps_in(before, key), steps_in(after, key))
  if 0 <= index < was.size {
    prove now == was.with_item_at(index, RunStep { ..was[index], result: ended })
  }
}

// Whether the run's steps in `first..end` had no results, and were given those of steps that aren't
// sent for that reason, and no other step changed.
pub spec fn has_left_unsent(
  before: State,
  after: State,
  key: Key,
  first: Int,
  end: Int,
  why: Unsent,
) -> Bool {
  every at: StepKey {
    if (at.0, at.1) == key and first <= at.2 < end {
      before.steps.row(at) is some(row)
        and row.result is none
        and after.steps.row(at) == RunStep { ..row, result: why.result_on(row.address) }
    } else {
      identical(after.steps.row(at), before.steps.row(at))
    }
  }
}

// Whether the run has got to `first`, and the steps from there to `end` may go unsent for that
// reason. A controller has to have nothing to send among them, and mustn't end the run sooner.
pub spec fn may_leave_unsent(state: State, key: Key, first: Int, end: Int, why: Unsent) -> Bool {
  steps = steps_in(state, key)
  0 <= first <= end <= steps.size and is_lawful_until(state, key, first) and match why {
    :aborted(cause) => {
      cause is not :earlier_timeout
        and every i in first..end { may_go_unsent(steps[..first], steps[i].address, cause) }
    }
    :passed_over(controller) => {
      first == controller.next_step
        and is_as_far_as(state, key, controller)
        and every i in first..end {
          if controller.phase_of(steps[i].address) is :dropped {
            not steps[i].step.critical or i + 1 == end
          } else {
            steps[i].skip
          }
        }
    }
  }
}

pub proof fn more_are_unsent(
  before: State,
  after: State,
  key: Key,
  first: Int,
  end: Int,
  why: Unsent,
) {
  require identical(after.runs, before.runs)
  require has_left_unsent(before, after, key, first, end, why)
  claim if may_leave_unsent(before, key, first, end, why) { is_lawful_until(after, key, end) }

  if may_leave_unsent(before, key, first, end, why) {
    (was, now) = (steps_in(before, key), steps_in(after, key))
    prove now[..first] == was[..first]
    match why {
      :aborted(cause) => {
        prove every i in first..end { may_go_unsent(now[..i], now[i].address, cause) }
      }
      :passed_over(controller) => {
        prove every i in first..end { goes_on(now[..i]) }
        prove every i in first..end {
          is_dropped(now[..i], now[i].address) == (controller.phase_of(now[i].address) is :dropped)
        }
      }
    }

    prove every i in first..end { is_lawful(now[..i], now[i]) }
  }
}

// Whether the run has lawful results up to the step at `index`, and either that's its last step or
// its result ends the run.
pub spec fn may_end_at(state: State, key: Key, index: Int) -> Bool {
  steps = steps_in(state, key)
  0 <= index < steps.size <= sequence.max_steps
    and is_lawful_until(state, key, index + 1)
    and (index + 1 == steps.size
      or is_critical_failure(steps[index])
      or was_aborted_with_run(steps[index]))
}

// After a skipped wait for an operation, its instrument gets nothing until another wait covers it.
proof fn another_wait_comes_first(steps: [RunStep], starter: Size, wait: Size, end: Size) {
  require skips_no_needed_wait(steps) and starter < wait < end <= steps.size
  require steps[starter].step.command is :settle(_, _) | :sweep(_) and not steps[starter].skip
  require has_no_reset_between(steps, starter, wait)
  require is_a_wait(steps[wait].step.command) and steps[wait].skip
  decreases end
  claim is_waited_for(steps, starter, end)
    or every i in wait..end { not is_kept_on(steps[i], steps[wait].address) }

  if end - 1 > wait { another_wait_comes_first(steps, starter, wait, end - 1) }
}

spec fn is_waited_for(steps: [RunStep], starter: Size, end: Size) -> Bool {
  any i in starter + 1..end { is_kept_wait_for(steps, starter, i) }
}

spec fn is_kept_wait_for(steps: [RunStep], starter: Size, wait: Size) -> Bool {
  has_no_reset_between(steps, starter, wait)
    and is_a_wait(steps[wait].step.command)
    and not steps[wait].skip
}
