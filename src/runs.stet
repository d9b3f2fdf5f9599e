// The changes that take a stored run from the queue to its end. Aborts are in aborts.stet.
import ./command { Command }
import ./controller { Controller, Turn }
import ./history { is_sound }
import ./instrument { Address }
import ./morning { Morning }
import ./run { Ending, Run, RunStep }
import ./sequence { Role, Sequence, Step }
import ./state { Key, State, StepKey }
import ./step_result { AbortCause, Outcome, StepResult }

pub fn enqueue(
  edit state: State,
  key: Key,
  sequence: Sequence,
  instruments: Map<Role, Address>,
  now: Moment,
  skip: Set<Int> = Set(),
) -> Run {
  claim if succeeds and is_sound(old state) { is_sound(state) }

  // The run has the sequence's steps, in order, each on the instrument that was chosen for its
  // role. Just those that were named are to be skipped.
  claim if succeeds {
    state.runs.row(key)?.step_count == sequence.steps.size and every i, step in sequence.steps {
      state.steps.row((key.0, key.1, i)) is some(row)
        and row.step == step
        and instruments.get(step.role) == row.address
        and row.skip == skip.has(i + 1)
    }
  }

  steps = run.plan_steps(sequence, instruments, skip)
  for index, step in steps {
    invariant every i in 0..index { state.steps.row((key.0, key.1, i)) == some(steps[i]) }

    state.steps.insert((key.0, key.1, index), step)
  }

  queued = Run { name: sequence.name, instruments, step_count: steps.size, queued_at: now }
  state.runs.insert(key, queued)
  proof history.stays_sound(old state, state, key)
  queued
}

// A run's steps, in order.
pub fn steps_of(state: State, key: Key) -> List<RunStep> {
  claim state.runs.row(key) is some(found) and result.size == found.step_count
  claim every index, row in result { state.steps.row((key.0, key.1, index)) == some(row) }

  count = state.runs.get(key)?.step_count else panic("the run is there")
  List.filled_by(count, index => {
    state.steps.get((key.0, key.1, index)) else panic("a run has all of its steps")
  })
}

// The runs that are first in line for each of their instruments, including those that have started.
// Every line is in the same order, so the oldest run is always ready, and none waits forever.
pub fn ready(state: State) -> List<Key> {
  // This runs after every turn of every run, so it looks at each line only once.
  var lines_led = Map<Key, Int>()
  for address in 1..=instrument.last_address {
    for row in state.runs.all_by(it => it.line).under(address).limit(1) {
      lines_led.increment(row.key())
    }
  }

  leaders = state.runs.get_all(lines_led.keys())
  found = leaders.filter(((key, leader)) => lines_led.get(key) == leader.instruments.size)

  // After a restart, the runs that had started get their workers back first.
  found.sorted_by(((key, leader)) => (leader.started_at is none, key.1)).map(((key, _)) => key)
}

// What a turn did with one step, for the log.
pub data Exchange { step_number: Int, address: Address, command: Command, turn: Turn }

// Takes one turn of a run that's ready, which may start it or end it. Returns none if it had ended.
pub fn advance(edit state: State, key: Key, now: Moment, morning: Morning) -> Exchange? {
  claim if is_sound(old state) { is_sound(state) and is_up_to_date(state, key, now) }
  claim history.only_adds_results(old state, state, key)
  claim ends_just_once(old state, state, key, now)

  // Other steps change only if this one is critical and ends the run, which aborts them.
  claim every at: StepKey {
    state.steps.row(at) == (old state).steps.row(at)
      or (result is some(exchange) and {
        taken: StepKey = (key.0, key.1, exchange.step_number - 1)
        at == taken
          or ((old state).steps.row(taken)?.step.critical == true
            and state.steps.row(at)?.result?.outcome is some(:aborted(_)))
      })
  }

  // While a command is out, no other is sent.
  claim if is_sound(old state)
      and (old state).runs.row(key)?.phase is some(:running(controller))
      and not controller.is_between_steps() {
    result?.turn.was_sent == false
  }

  // The controller is handed the saved step that it's at, and that step's instrument. It's
  // never asked to send one that's to be skipped.
  claim before Controller.advance(controller, step, address, _) {
    (old state).steps.row((key.0, key.1, controller.next_step)) is some(row)
      and step == row.step
      and address == row.address
      and not row.skip
  }

  var current = try state.runs.get(key)
  var controller = match current.phase {
    :queued => Controller(now)
    :running(controller) => controller
    :ended(_) => return none
  }

  index = controller.next_step
  row = state.steps.get((key.0, key.1, index)) else panic("a run that hasn't ended has a next step")
  proof history.goes_on_from(state, key, controller)
  spec done = history.steps_in(state, key)[..min(index, current.step_count)]

  // The controller's claim is about lists that code could hold, and the search is slow without
  // this.
  prove if is_sound(state) { done.size <= sequence.max_steps }
  spec next = RunStep { ..row, result: none }

  // The controller is as the saved steps left it.
  prove if is_sound(state) { history.is_after(controller, done, next) }
  turn = if row.skip {
    controller.skip(row.address, now)
  } else {
    controller.advance(row.step, row.address, now)
  }

  // So its turn fits those steps.
  prove if is_sound(state) { history.is_sound_turn(controller, done, next, turn.ended) }
  if turn.ended is some(result) { record(edit state, key, index, row, result) }
  proof history.goes_on_after(old state, state, key, index, controller, turn.ended)

  // The run ends in the change that saves a critical step's result, so no restart can come between.
  is_last = controller.next_step >= current.step_count
  current.started_at = current.started_at else now
  if turn.ended is some(ended)
      and (is_last or cause_for_rest(row.step, index, ended.outcome) is not none) {
    prove if is_sound(old state) { history.may_end_at(state, key, index) }
    end_at(edit state, key, current, index, now, morning)
  } else {
    current.phase = :running(controller)
    state.runs.put(key, current)
  }

  proof history.stays_sound(old state, state, key)
  Exchange { step_number: index + 1, address: row.address, command: row.step.command, turn }
}

// Whether no step of the run has ended by then without its result being saved.
pub spec fn is_up_to_date(state: State, key: Key, now: Moment) -> Bool {
  if state.runs.row(key)?.phase is some(:running(controller)) { controller.is_up_to_date(now) }
}

// Whether a change leaves a run alone if it had ended, and otherwise ends it in full or not at all.
pub spec fn ends_just_once(before: State, after: State, key: Key, now: Moment) -> Bool {
  if is_over(before, key) {
    identical(after.runs.row(key), before.runs.row(key))
  } else {
    not is_over(after, key) or has_just_ended(after, key, now)
  }
}

// Whether the run has ended by then, with a result for every step and its report still to come.
spec fn has_just_ended(state: State, key: Key, now: Moment) -> Bool {
  state.runs.row(key) is some(found)
    and found.ending() is some(ended)
    and ended.delivery == :scheduled
    and ended.at <= now
    and every index in 0..found.step_count {
      state.steps.row((key.0, key.1, index))?.result is not none
    }
}

// Why some steps aren't sent. Either the run's controller would go past each of them, as it's to be
// skipped or its instrument is dropped, or the run ends before them.
pub type Unsent = passed_over(Controller) | aborted(AbortCause)

pub fn Unsent.result_on(self, address: Address) -> StepResult {
  match self {
    :passed_over(controller) => controller.unsent_result(address)
    :aborted(cause) => StepResult { outcome: :aborted(cause) }
  }
}

// Gives their results to the steps whose indexes are in `first..end`, none of which is sent.
pub fn leave_unsent(edit state: State, key: Key, first: Int, end: Int, why: Unsent) {
  claim history.has_left_unsent(old state, state, key, first, end, why)
  claim if history.may_leave_unsent(old state, key, first, end, why) {
    history.is_lawful_until(state, key, end)
  }

  for index in first..end {
    invariant history.has_left_unsent(old state, state, key, first, index, why)
      and identical(state.runs, old state.runs)

    row = state.steps.get((key.0, key.1, index)) else panic("a run has all of its steps")
    ended = why.result_on(row.address)
    record(edit state, key, index, row, ended)
  }

  proof history.more_are_unsent(old state, state, key, first, end, why)
}

// Saves the result of the step at `index`. The caller passes its row, so that it's read only once.
pub fn record(edit state: State, key: Key, index: Int, take row: RunStep, ended: StepResult) {
  proved require state.steps.row((key.0, key.1, index)) == some(row)
  claim history.has_recorded(old state, state, key, index, ended)

  if row.result is not none { panic("a step ends only once") }
  state.steps.put((key.0, key.1, index), RunStep { ..row, result: ended })
  proof history.one_more_has_ended(old state, state, key, index, ended)
}

// Ends a run at the step at `index`, which is the last to have a result. Aborts any steps after it,
// and saves the run.
pub fn end_at(
  edit state: State,
  key: Key,
  take current: Run,
  index: Size,
  now: Moment,
  morning: Morning,
) {
  proved require state.runs.row(key)?.step_count == current.step_count
  claim if history.may_end_at(old state, key, index) { history.is_sound_at(state, key) }
  claim history.only_adds_results(old state, state, key)
  claim has_just_ended(state, key, now)

  // A step that changes is aborted, for the cause that the last step gives.
  claim every at: StepKey {
    state.steps.row(at) == (old state).steps.row(at)
      or ((old state).steps.row((key.0, key.1, index)) is some(last)
        and last.result is some(ended)
        and cause_for_rest(last.step, index, ended.outcome) is some(cause)
        and state.steps.row(at)?.result?.outcome == :aborted(cause))
  }

  row = state.steps.get((key.0, key.1, index)) else panic("a run has all of its steps")
  if cause_for_rest(row.step, index, row.outcome()) is some(cause) {
    prove if history.may_end_at(state, key, index) {
      history.may_leave_unsent(state, key, index + 1, current.step_count, :aborted(cause))
    }

    leave_unsent(edit state, key, index + 1, current.step_count, :aborted(cause))
  }

  state.runs.put(key, Run { ..current, phase: :ended(ending(state, key, now, morning)) })
}

// Why the rest of a run is aborted, once the step at `index` has had this outcome. Returns none if
// the run can go on.
fn cause_for_rest(step: Step, index: Size, outcome: Outcome) -> AbortCause? {
  match outcome {
    :passed(_) | :skipped => none
    :aborted(cause) if cause is not :earlier_timeout => cause
    else => if step.critical { :critical_step(index + 1) } else { none }
  }
}

// A run ends by the machine's clock, even if its steps have later times.
fn ending(state: State, key: Key, now: Moment, morning: Morning) -> Ending {
  claim history.is_verdict_on(history.steps_in(state, key), result.verdict)
  claim last Clock.now returned read and result.at == min(now, read)
  claim result.report_due_at == morning.report_time(result.at)

  // A change's time is ahead of the clock for up to a minute after that's set back.
  at = min(now, Clock.now())
  verdict = run.verdict(steps_of(state, key).map(row => row.outcome()))
  Ending { at, verdict, report_due_at: morning.report_time(at) }
}

pub fn remove(edit state: State, key: Key) {
  claim if is_sound(old state) { is_sound(state) }
  claim state.runs.row(key) is none

  state.runs.remove(key)
  _ = state.steps.remove_range(:under(key))
  proof history.stays_sound(old state, state, key)
}

// Whether a run has ended, and perhaps been deleted since.
pub fn is_over(state: State, key: Key) -> Bool {
  (state.runs.get(key) else return true).phase is :ended(_)
}
