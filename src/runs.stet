// The changes that take a stored run from the queue to its end.
import ./channel { AbortCause, Outcome, StepResult }
import ./command { Command }
import ./controller { Controller, Turn }
import ./history { is_sound }
import ./instrument { Address }
import ./morning { Morning }
import ./run { Ending, Run, RunStep }
import ./sequence { Role, Sequence, Step }
import ./state { Key, State, StepKey }

pub fn enqueue(
  edit state: State,
  key: Key,
  sequence: Sequence,
  instruments: Map<Role, Address>,
  now: Moment,
  skip: Set<Int> = Set(),
) -> Run {
  claim if succeeds and is_sound(old state) { is_sound(state) }

  // The run has the sequence's steps, in order, each on the instrument that was chosen for its
  // role. Just those that were named are to be skipped.
  claim if succeeds {
    state.runs.row(key)?.step_count == sequence.steps.size and every i, step in sequence.steps {
      state.steps.row((key.0, key.1, i)) is some(row)
        and row.step == step
        and instruments.get(step.role) == row.address
        and row.skip == skip.has(i + 1)
    }
  }

  steps = run.plan_steps(sequence, instruments, skip)
  for index, step in steps {
    invariant every i in 0..index { state.steps.row((key.0, key.1, i)) == some(steps[i]) }

    state.steps.insert((key.0, key.1, index), step)
  }

  queued = Run { name: sequence.name, instruments, step_count: steps.size, queued_at: now }
  state.runs.insert(key, queued)
  proof history.stays_sound(old state, state, key)
  queued
}

// A run's steps, in order.
pub fn steps_of(state: State, key: Key) -> List<RunStep> {
  claim state.runs.row(key) is some(found) and result.size == found.step_count
  claim every index, row in result { state.steps.row((key.0, key.1, index)) == some(row) }

  count = state.runs.get(key)?.step_count else panic("the run is there")
  List.filled_by(count, index => {
    state.steps.get((key.0, key.1, index)) else panic("a run has all of its steps")
  })
}

// The runs that are first in line for each of their instruments, including those that have started.
// Every line is in the same order, so the oldest run is always ready, and none waits forever.
pub fn ready(state: State) -> List<Key> {
  // This runs after every turn of every run, so it looks at each line only once.
  var lines_led = Map<Key, Int>()
  for address in 1..=instrument.last_address {
    for row in state.runs.all_by(it => it.line).under(address).limit(1) {
      lines_led.increment(row.key())
    }
  }

  leaders = state.runs.get_all(lines_led.keys())
  found = leaders.filter(((key, leader)) => lines_led.get(key) == leader.instruments.size)

  // After a restart, the runs that had started get their workers back first.
  found.sorted_by(((key, leader)) => (leader.started_at is none, key.1)).map(((key, _)) => key)
}

// What a turn did with one step, for the log.
pub data Exchange { step_number: Int, address: Address, command: Command, turn: Turn }

// Takes one turn of a run that's ready, which may start it or end it. Returns none if it had ended.
pub fn advance(edit state: State, key: Key, now: Moment, morning: Morning) -> Exchange? {
  claim if is_sound(old state) { is_sound(state) and is_up_to_date(state, key, now) }

  // While a command is out, no other is sent.
  claim if is_sound(old state)
      and (old state).runs.row(key)?.phase is some(:running(controller))
      and not controller.is_between_steps() {
    result?.turn.was_sent == false
  }

  // The controller is handed the saved step that it's at, and that step's instrument. It's
  // never asked to send one that's to be skipped.
  claim before Controller.advance(controller, step, address, _) {
    (old state).steps.row((key.0, key.1, controller.next_step)) is some(row)
      and step == row.step
      and address == row.address
      and not row.skip
  }

  var current = try state.runs.get(key)
  var controller = match current.phase {
    :queued => Controller(now)
    :running(controller) => controller
    :ended(_) => return none
  }

  index = controller.next_step
  row = state.steps.get((key.0, key.1, index)) else panic("a run that hasn't ended has a next step")
  proof history.goes_on_from(state, key, controller)
  spec done = history.steps_in(state, key)[..min(index, current.step_count)]

  // The controller's claim is about lists that code could hold, and the search is slow without
  // this.
  prove if is_sound(state) { done.size <= sequence.max_steps }
  spec next = RunStep { ..row, result: none }

  // The controller is as the saved steps left it.
  prove if is_sound(state) { history.is_after(controller, done, next) }
  turn = if row.skip {
    controller.skip(row.address, now)
  } else {
    controller.advance(row.step, row.address, now)
  }

  // So its turn fits those steps.
  prove if is_sound(state) { history.is_sound_turn(controller, done, next, turn.ended) }
  if turn.ended is some(result) { record(edit state, key, index, result) }
  proof history.goes_on_after(old state, state, key, index, controller, turn.ended)

  // The run ends in the change that saves a critical step's result, so no restart can come between.
  is_last = controller.next_step >= current.step_count
  current.started_at = current.started_at else now
  if turn.ended is some(ended)
      and (is_last or cause_for_rest(row.step, index, ended.outcome) is not none) {
    prove if is_sound(old state) { history.may_end_at(state, key, index) }
    end_at(edit state, key, current, index, now, morning)
  } else {
    current.phase = :running(controller)
    state.runs.put(key, current)
  }

  proof history.stays_sound(old state, state, key)
  Exchange { step_number: index + 1, address: row.address, command: row.step.command, turn }
}

spec fn is_up_to_date(state: State, key: Key, now: Moment) -> Bool {
  if state.runs.row(key)?.phase is some(:running(controller)) { controller.is_up_to_date(now) }
}

// Ends a run for its engineer. A step that has been sent may have ended before a worker could see
// that, so it first gets a last turn, which is returned for the log.
pub fn stop(edit state: State, key: Key, now: Moment, morning: Morning) -> Exchange? {
  claim if is_sound(old state) { is_sound(state) }
  claim if is_sound(old state) and result is some(exchange) { not exchange.turn.was_sent }
  claim is_over(state, key)

  // Any other step that gets a result is aborted, unless it was to be skipped and is. If it wasn't
  // to be, the abort is the engineer's unless the run has a critical step.
  claim every at: StepKey {
    is_step_of(result, key, at) or is_kept_or_unsent(old state, state, at)
  }

  claim every at: StepKey {
    is_step_of(result, key, at)
      or has_critical_step(old state, key)
      or is_to_be_skipped(old state, at)
      or is_kept_or_aborted_by(old state, state, at, :engineer)
  }

  // What the store's rules need: it only fills in this run's missing results, and ends it once.
  claim history.differs_only_in(old state, state, key)
  claim every at: StepKey {
    (old state).steps.row(at)?.result is none or state.steps.row(at) == (old state).steps.row(at)
  }

  claim if is_over(old state, key) {
    identical(state.runs.row(key), (old state).runs.row(key))
  } else {
    state.runs.row(key) is some(stopped)
      and stopped.ending() is some(ended)
      and ended.delivery == :scheduled
      and ended.at <= now
      and every index in 0..stopped.step_count {
        state.steps.row((key.0, key.1, index))?.result is not none
      }
  }

  last_turn = catch_up(edit state, key, now, morning)

  // The run is still there after its last turn. The search is slow unless it's told so.
  prove (state.runs.row(key) is none) == ((old state).runs.row(key) is none)
  end_if_nothing_is_left_to_send(edit state, key, now, morning)

  // And after that.
  prove (state.runs.row(key) is none) == ((old state).runs.row(key) is none)
  abort(edit state, key, :engineer, now, morning)
  last_turn
}

spec fn is_step_of(turn: Exchange?, key: Key, at: StepKey) -> Bool {
  (at.0, at.1) == key and turn?.step_number == at.2 + 1
}

spec fn has_critical_step(state: State, key: Key) -> Bool {
  any index: Int {
    state.steps.row((key.0, key.1, index))?.step.critical == true
  }
}

// Takes a turn if a command is out, and so sends nothing.
fn catch_up(edit state: State, key: Key, now: Moment, morning: Morning) -> Exchange? {
  claim if is_sound(old state) { is_sound(state) and is_up_to_date(state, key, now) }
  claim if is_sound(old state) and result is some(exchange) { not exchange.turn.was_sent }
  claim every at: StepKey {
    is_step_of(result, key, at)
      or state.steps.row(at) == (old state).steps.row(at)
      or (has_critical_step(old state, key) and is_kept_or_aborted(old state, state, at))
  }

  claim if has_critical_step(state, key) { has_critical_step(old state, key) }

  :running(controller) = (try state.runs.get(key)).phase else return none
  if controller.due_at() is none { return none }

  advance(edit state, key, now, morning)
}

// Ends a run that has nothing left to send before a critical step whose instrument has timed out,
// or that has only steps to skip. A worker that was on time would have done so already.
fn end_if_nothing_is_left_to_send(edit state: State, key: Key, now: Moment, morning: Morning) {
  claim if can_abort(old state, key, :engineer, now) { can_abort(state, key, :engineer, now) }
  claim every at: StepKey { is_kept_or_unsent(old state, state, at) }
  claim has_critical_step(old state, key) or every at: StepKey {
    is_to_be_skipped(old state, at) or state.steps.row(at) == (old state).steps.row(at)
  }

  current = state.runs.get(key) else return
  :running(controller) = current.phase else return
  number = last_step_to_reach(state, key, controller, current.step_count) else return

  proof history.goes_on_from(state, key, controller)
  leave_unsent(edit state, key, controller.next_step, number, :passed_over(controller))
  prove if is_sound(old state) { history.may_end_at(state, key, number - 1) }
  end_at(edit state, key, current, number - 1, now, morning)
  proof history.stays_sound(old state, state, key)
}

// The number of the step at which the run will end, if it gets there without sending anything. That
// is the next critical step on an instrument that has timed out, or else the run's last step if
// all that are left are to be skipped.
fn last_step_to_reach(state: State, key: Key, controller: Controller, step_count: Size) -> Int? {
  claim if result is some(number) {
    number <= step_count
      and (controller.next_step < number or step_count <= controller.next_step)
      and every i in controller.next_step..number {
        state.steps.row((key.0, key.1, i)) is some(row) and {
          is_cut_off = controller.phase_of(row.address) is :dropped
          (is_cut_off or row.skip)
            and if i + 1 < number {
              not (is_cut_off and row.step.critical)
            } else {
              (is_cut_off and row.step.critical) or number == step_count
            }
        }
      }
  }

  claim if result is not none and not has_critical_step(state, key) {
    result == step_count
      and every i in controller.next_step..step_count { is_to_be_skipped(state, (key.0, key.1, i)) }
  }

  var skips_all = true
  for index in controller.next_step..step_count {
    invariant if skips_all {
      every i in controller.next_step..index { is_to_be_skipped(state, (key.0, key.1, i)) }
    }

    row = state.steps.get((key.0, key.1, index)) else panic("a run has all of its steps")
    is_cut_off = controller.has_dropped(row.address)
    if not is_cut_off and not row.skip { return none }
    if is_cut_off and row.step.critical { return index + 1 }
    if not row.skip { skips_all = false }
  }

  if skips_all { step_count } else { none }
}

// Ends a run at once, and aborts every step that hasn't ended. Does nothing if the run had ended.
pub fn abort(edit state: State, key: Key, cause: AbortCause, now: Moment, morning: Morning) {
  proved require cause is :engineer | :server_fault
  claim if can_abort(old state, key, cause, now) { is_sound(state) }

  // It gives no step any result but aborted, so none passes.
  claim every at: StepKey { is_kept_or_aborted_by(old state, state, at, cause) }

  // A run that hadn't ended does so, as aborted, and no other run is touched.
  claim if is_sound(old state)
      and (old state).runs.row(key) is some(was)
      and was.phase is not :ended(_) {
    state.runs.row(key)?.ending()?.verdict == :aborted
  }

  claim history.differs_only_in(old state, state, key)
  claim is_over(state, key)

  current = state.runs.get(key) else return
  controller = match current.phase {
    :queued => Controller(now)
    :running(controller) => controller
    :ended(_) => return
  }

  proof history.goes_on_from(state, key, controller)
  record(edit state, key, controller.next_step, controller.cut_short(cause, now))
  prove if can_abort(old state, key, cause, now) {
    history.may_end_at(state, key, controller.next_step)
  }

  end_at(edit state, key, current, controller.next_step, now, morning)
  prove if can_abort(old state, key, cause, now) { is_sound(state) } by {
    history.stays_sound(old state, state, key)
  }
}

// Why some steps aren't sent. Either the run's controller would go past each of them, as it's to be
// skipped or its instrument has timed out, or the run ends before them.
pub type Unsent = passed_over(Controller) | aborted(AbortCause)

pub fn Unsent.result_on(self, address: Address) -> StepResult {
  match self {
    :passed_over(controller) => controller.unsent_result(address)
    :aborted(cause) => StepResult { outcome: :aborted(cause) }
  }
}

// Gives their results to the steps whose indexes are in `first..end`, none of which is sent.
fn leave_unsent(edit state: State, key: Key, first: Int, end: Int, why: Unsent) {
  claim history.has_left_unsent(old state, state, key, first, end, why)
  claim if history.may_leave_unsent(old state, key, first, end, why) {
    history.is_lawful_until(state, key, end)
  }

  for index in first..end {
    invariant history.has_left_unsent(old state, state, key, first, index, why)
      and identical(state.runs, old state.runs)

    row = state.steps.get((key.0, key.1, index)) else panic("a run has all of its steps")
    record(edit state, key, index, why.result_on(row.address))
  }

  proof history.more_are_unsent(old state, state, key, first, end, why)
}

// An engineer's abort mustn't take the place of a result that's already due.
spec fn can_abort(state: State, key: Key, cause: AbortCause, now: Moment) -> Bool {
  is_sound(state) and (cause is not :engineer or is_up_to_date(state, key, now))
}

spec fn is_kept_or_aborted(before: State, after: State, at: StepKey) -> Bool {
  (was, now) = (before.steps.row(at)?.result, after.steps.row(at)?.result)
  now == was or (was is none and now?.outcome is some(:aborted(_)))
}

spec fn is_kept_or_unsent(before: State, after: State, at: StepKey) -> Bool {
  (was, now) = (before.steps.row(at)?.result, after.steps.row(at)?.result)
  is_kept_or_aborted(before, after, at)
    or (is_to_be_skipped(before, at) and was is none and now?.outcome is some(:skipped))
}

spec fn is_to_be_skipped(state: State, at: StepKey) -> Bool { state.steps.row(at)?.skip == true }

spec fn is_kept_or_aborted_by(before: State, after: State, at: StepKey, cause: AbortCause) -> Bool {
  (was, now) = (before.steps.row(at)?.result, after.steps.row(at)?.result)
  now == was or (was is none and now?.outcome == :aborted(cause))
}

fn record(edit state: State, key: Key, index: Int, ended: StepResult) {
  claim history.has_recorded(old state, state, key, index, ended)

  var row = state.steps.get((key.0, key.1, index)) else panic("a run has all of its steps")
  if row.result is not none { panic("a step ends only once") }
  row.result = ended
  state.steps.put((key.0, key.1, index), row)
  proof history.one_more_has_ended(old state, state, key, index, ended)
}

// Ends a run at the step at `index`, which is the last to have a result, and saves it.
fn end_at(
  edit state: State,
  key: Key,
  take current: Run,
  index: Int,
  now: Moment,
  morning: Morning,
) {
  proved require state.runs.row(key)?.step_count == current.step_count
  claim if history.may_end_at(old state, key, index) { history.is_sound_at(state, key) }

  row = state.steps.get((key.0, key.1, index)) else panic("a run has all of its steps")
  if cause_for_rest(row.step, index, row.outcome()) is some(cause) {
    prove if history.may_end_at(state, key, index) {
      history.may_leave_unsent(state, key, index + 1, current.step_count, :aborted(cause))
    }

    leave_unsent(edit state, key, index + 1, current.step_count, :aborted(cause))
  }

  state.runs.put(key, Run { ..current, phase: :ended(ending(state, key, now, morning)) })
}

// Why the rest of a run is aborted, once the step at `index` has had this outcome. Returns none if
// the run can go on.
fn cause_for_rest(step: Step, index: Int, outcome: Outcome) -> AbortCause? {
  match outcome {
    :passed(_) | :skipped => none
    :aborted(cause) if cause is not :earlier_timeout => cause
    else => if step.critical { :critical_step(index + 1) } else { none }
  }
}

// A run ends by the machine's clock, even if its steps have later times.
fn ending(state: State, key: Key, now: Moment, morning: Morning) -> Ending {
  claim history.is_verdict_on(history.steps_in(state, key), result.verdict)
  claim last Clock.now returned read and result.at == min(now, read)
  claim result.report_due_at == morning.report_time(result.at)

  // A change's time is ahead of the clock for up to a minute after that's set back.
  at = min(now, Clock.now())
  verdict = run.verdict(steps_of(state, key).map(row => row.outcome()))
  Ending { at, verdict, report_due_at: morning.report_time(at) }
}

pub fn remove(edit state: State, key: Key) {
  claim if is_sound(old state) { is_sound(state) }
  claim state.runs.row(key) is none

  state.runs.remove(key)
  _ = state.steps.remove_range(:under(key))
  proof history.stays_sound(old state, state, key)
}

// Whether a run has ended, and perhaps been deleted since.
pub fn is_over(state: State, key: Key) -> Bool {
  (state.runs.get(key) else return true).phase is :ended(_)
}
