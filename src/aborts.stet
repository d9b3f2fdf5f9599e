// Ends a run early, for its engineer or after a fault in the server.
import ./controller { Controller }
import ./history { is_sound }
import ./morning { Morning }
import ./runs { Exchange, ends_just_once, is_over, is_up_to_date }
import ./state { Key, State, StepKey }
import ./step_result { AbortCause, Outcome }

// Aborts a run for its engineer. The server may be late in looking at the run, so it first gets as
// far as it would have without sending anything, and may end by itself. That may take one last
// turn, which is returned for the log.
pub fn by_engineer(edit state: State, key: Key, now: Moment, morning: Morning) -> Exchange? {
  claim if is_sound(old state) { is_sound(state) }

  // It sends nothing.
  claim if is_sound(old state) and result is some(exchange) { not exchange.turn.was_sent }

  // It keeps the results so far, and touches no other run.
  claim history.only_adds_results(old state, state, key)

  // The run ends, with a result for every step and its report to come, unless it had already.
  claim is_over(state, key) and ends_just_once(old state, state, key, now)

  // Apart from the step that had the last turn, a step is aborted, or skipped if it was to be.
  claim every at: StepKey {
    if new_outcome(old state, state, at) is some(outcome) and not is_step_of(result, key, at) {
      outcome is :aborted(_) or (outcome is :skipped and is_to_be_skipped(old state, at))
    }
  }

  // If the run has no critical step, each of those that wasn't to be skipped names the engineer.
  claim every at: StepKey {
    if new_outcome(old state, state, at) is some(outcome) and not is_step_of(result, key, at) {
      outcome == :aborted(:engineer)
        or is_to_be_skipped(old state, at)
        or has_critical_step(old state, key)
    }
  }

  last_turn = take_last_turn(edit state, key, now, morning)
  end_if_nothing_is_left_to_send(edit state, key, now, morning)
  abort_unfinished_steps(edit state, key, :engineer, now, morning)
  last_turn
}

// Aborts a run whose turn panicked. It gets no last turn, since that could panic too.
pub fn after_fault(edit state: State, key: Key, now: Moment, morning: Morning) {
  abort_unfinished_steps(edit state, key, :server_fault, now, morning)
}

// Takes a turn if a command is out, and so sends nothing.
fn take_last_turn(edit state: State, key: Key, now: Moment, morning: Morning) -> Exchange? {
  claim if is_sound(old state) { is_sound(state) and is_up_to_date(state, key, now) }
  claim if is_sound(old state) and result is some(exchange) { not exchange.turn.was_sent }
  claim history.only_adds_results(old state, state, key)
  claim ends_just_once(old state, state, key, now)

  // Other steps change only if a critical step ends the run, which aborts them.
  claim every at: StepKey {
    is_step_of(result, key, at)
      or state.steps.row(at) == (old state).steps.row(at)
      or (has_critical_step(old state, key)
        and new_outcome(old state, state, at) is some(:aborted(_)))
  }

  :running(controller) = (try state.runs.get(key)).phase else return none
  if controller.due_at() is none { return none }

  runs.advance(edit state, key, now, morning)
}

// Ends a run that can get to its end without sending anything, as a worker that was on time would
// have done already.
fn end_if_nothing_is_left_to_send(edit state: State, key: Key, now: Moment, morning: Morning) {
  claim if is_sound(old state) and is_up_to_date(old state, key, now) {
    is_sound(state) and is_up_to_date(state, key, now)
  }

  claim history.only_adds_results(old state, state, key)
  claim ends_just_once(old state, state, key, now)
  claim every at: StepKey {
    if new_outcome(old state, state, at) is some(outcome) {
      outcome is :aborted(_) or (outcome is :skipped and is_to_be_skipped(old state, at))
    }
  }

  claim has_critical_step(old state, key) or every at: StepKey {
    is_to_be_skipped(old state, at) or state.steps.row(at) == (old state).steps.row(at)
  }

  current = state.runs.get(key) else return
  :running(controller) = current.phase else return
  last = find_end_without_sending(state, key, controller, current.step_count) else return

  proof history.goes_on_from(state, key, controller)
  runs.leave_unsent(edit state, key, controller.next_step, last + 1, :passed_over(controller))
  prove if is_sound(old state) { history.may_end_at(state, key, last) }
  runs.end_at(edit state, key, current, last, now, morning)
  proof history.stays_sound(old state, state, key)
}

// The index of the step at which the run will end, if it gets there without sending anything. That
// is the next critical step on a dropped instrument, or else the run's last step if all that are
// left are to be skipped.
fn find_end_without_sending(
  state: State,
  key: Key,
  controller: Controller,
  step_count: Size,
) -> Size? {
  claim if result is some(last) {
    last < step_count
      and (controller.next_step <= last or step_count <= controller.next_step)
      and every i in controller.next_step..last + 1 {
        state.steps.row((key.0, key.1, i)) is some(row) and {
          is_dropped = controller.phase_of(row.address) is :dropped
          (is_dropped or row.skip)
            and if i < last {
              not (is_dropped and row.step.critical)
            } else {
              (is_dropped and row.step.critical) or last == step_count - 1
            }
        }
      }
  }

  claim if result is not none and not has_critical_step(state, key) {
    result == step_count - 1
      and every i in controller.next_step..step_count { is_to_be_skipped(state, (key.0, key.1, i)) }
  }

  var skips_all = true
  for index in controller.next_step..step_count {
    row = state.steps.get((key.0, key.1, index)) else panic("a run has all of its steps")
    is_dropped = controller.has_dropped(row.address)
    if not is_dropped and not row.skip { return none }
    if is_dropped and row.step.critical { return index }
    if not row.skip { skips_all = false }
  }

  if skips_all { step_count - 1 } else { none }
}

// Ends a run at once, and aborts every step that hasn't ended. Does nothing if the run had ended.
fn abort_unfinished_steps(
  edit state: State,
  key: Key,
  cause: AbortCause,
  now: Moment,
  morning: Morning,
) {
  proved require cause is :engineer | :server_fault

  // An engineer's abort mustn't take the place of a result that's already due.
  spec hides_nothing =
    is_sound(old state) and (cause is :server_fault or is_up_to_date(old state, key, now))
  claim if hides_nothing { is_sound(state) }

  // It gives no step any result but aborted, so none passes.
  claim history.only_adds_results(old state, state, key)
  claim every at: StepKey {
    if new_outcome(old state, state, at) is some(outcome) { outcome == :aborted(cause) }
  }

  // A run that hadn't ended does so, as aborted.
  claim if is_sound(old state)
      and (old state).runs.row(key) is some(was)
      and was.phase is not :ended(_) {
    state.runs.row(key)?.ending()?.verdict == :aborted
  }

  claim is_over(state, key) and ends_just_once(old state, state, key, now)

  current = state.runs.get(key) else return
  controller = match current.phase {
    :queued => Controller(now)
    :running(controller) => controller
    :ended(_) => return
  }

  index = controller.next_step
  proof history.goes_on_from(state, key, controller)
  row = state.steps.get((key.0, key.1, index)) else panic("a run that hasn't ended has a next step")
  runs.record(edit state, key, index, row, controller.cut_short(cause, now))
  prove if hides_nothing { history.may_end_at(state, key, index) }
  runs.end_at(edit state, key, current, index, now, morning)
  prove if hides_nothing { is_sound(state) } by { history.stays_sound(old state, state, key) }
}

// The outcome that a change gave to a step that had none.
spec fn new_outcome(before: State, after: State, at: StepKey) -> Outcome? {
  if before.steps.row(at)?.result is not none { return none }

  after.steps.row(at)?.result?.outcome
}

spec fn is_step_of(turn: Exchange?, key: Key, at: StepKey) -> Bool {
  (at.0, at.1) == key and turn?.step_number == at.2 + 1
}

spec fn is_to_be_skipped(state: State, at: StepKey) -> Bool { state.steps.row(at)?.skip == true }

spec fn has_critical_step(state: State, key: Key) -> Bool {
  any index: Int {
    state.steps.row((key.0, key.1, index))?.step.critical == true
  }
}
