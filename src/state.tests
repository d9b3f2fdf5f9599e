// These tests break each rule in `State.rules` on purpose. The routes never do, so nothing else
// would notice if a rule were weakened or removed.
import ./controller { Controller }
import ./run { Phase, Verdict }
import ./sequence { Step }
import ./step_result { AbortCause, Outcome, StepResult }

fn is_allowed(before: State, user_id: Str, make_edit: fn(edit State)) -> Bool {
  var after = copy before, tx = saved_state.fake_tx(user_id, Moment.epoch())
  make_edit(edit after)
  saved_state.run_rules(before, after, edit tx)
  tx.broken_rule is none
}

fn add_sequences(edit state: State, owner: Str, count: Int) {
  sequence = Sequence { name: "reset", steps: [Step { role: "source", command: :reset }] }
  for i in 0..count { state.sequences.put((owner, "{i}"), sequence) }
}

test "an engineer can change only their own sequences" {
  var before = State {}
  add_sequences(edit before, "ann", 1)
  expect is_allowed(before, "ann", state => state.sequences.remove(("ann", "0")))
  expect not is_allowed(before, "bo", state => state.sequences.remove(("ann", "0")))
  expect not is_allowed(before, "bo", state => add_sequences(edit state, "ann", 2))
}

test "an engineer has at most 200 sequences" {
  expect is_allowed(State {}, "ann", state => add_sequences(edit state, "ann", 200))
  expect not is_allowed(State {}, "ann", state => add_sequences(edit state, "ann", 201))
}

const reset_step = RunStep { step: Step { role: "source", command: :reset }, address: 1 }

fn add_runs(edit state: State, count: Int, steps_each: Size = 1) {
  run = Run {
    name: "reset",
    instruments: Map.of_pairs([("source", 1)]),
    step_count: steps_each,
    queued_at: Moment.epoch(),
  }

  for i in 0..count {
    state.runs.put(("ann", "{i}"), run)
    for index in 0..steps_each { state.steps.put(("ann", "{i}", index), reset_step) }
  }
}

test "an engineer has at most 1,000 runs" {
  expect is_allowed(State {}, "ann", state => add_runs(edit state, 1_000))
  expect not is_allowed(State {}, "ann", state => add_runs(edit state, 1_001))
}

test "an engineer's runs have at most 250,000 steps in all" {
  set_time_limit(120s)
  var before = State {}
  add_runs(edit before, 25, steps_each: 10_000)
  expect is_allowed(before, "ann", _ => {})
  expect not is_allowed(before, "ann", state => add_runs(edit state, 26))
}

fn set_outcome(edit state: State, outcome: Outcome, index: Int = 0) {
  _ = state.steps.update(("ann", "0", index), row => { row.result = StepResult { outcome } })
}

// Ends the first run, with results that suit its verdict.
fn end_run(edit state: State, verdict: Verdict, delivery: Delivery = :scheduled) {
  outcome: Outcome = match verdict {
    :passed => :passed(none)
    :failed => :failed("-230")
    :timed_out => :timed_out
    :aborted => :aborted(:server_fault)
  }

  for index in 0..state.steps.count_under(("ann", "0")) { set_outcome(edit state, outcome, index) }
  set_phase(edit state, ended(verdict, delivery))
}

fn remove_run(edit state: State) {
  state.runs.remove(("ann", "0"))
  _ = state.steps.remove_range(:under(("ann", "0")))
}

test "only its engineer queues a run" {
  user_id = each("ann", "bo", "")
  expect is_allowed(State {}, user_id, state => add_runs(edit state, 1)) == (user_id == "ann")
}

test "only its engineer aborts a run, unless the server does after a fault" {
  (user_id, cause, is_fair): (Str, AbortCause, Bool) = each(
    ("ann", :engineer, true),
    ("", :server_fault, true),
    ("", :engineer, false),
    ("bo", :engineer, false),
    ("bo", :server_fault, false),
  )

  var before = State {}
  add_runs(edit before, 1)
  expect is_fair == is_allowed(before, user_id, state => {
    set_outcome(edit state, :aborted(cause))
    set_phase(edit state, ended(:aborted))
  })
}

test "no other engineer changes a run, a step or a report" {
  var before = State {}
  add_runs(edit before, 1)
  running: Phase = :running(Controller(Moment.epoch()))
  (user_id, is_fair) = each(("", true), ("bo", false))
  expect is_fair == is_allowed(before, user_id, state => set_phase(edit state, running))
  expect is_fair == is_allowed(before, user_id, state => set_outcome(edit state, :timed_out))

  end_run(edit before, :passed, :sending)
  expect is_fair
    == is_allowed(before, user_id, state => set_phase(edit state, ended(:passed, :sent)))
}

test "a step is never added to a run, taken from it or rewritten" {
  var before = State {}
  add_runs(edit before, 1, steps_each: 2)
  if each(false, true) { end_run(edit before, :passed, :sent) }

  user_id = each("ann", "")
  last: StepKey = ("ann", "0", 1)
  expect not is_allowed(before, user_id, state => state.steps.remove(last))
  expect not is_allowed(before, user_id, state => state.steps.put(("ann", "0", 2), reset_step))
  expect not is_allowed(before, user_id, state => state.steps.put(("ann", "9", 0), reset_step))
  expect not is_allowed(before, user_id, state => {
    _ = state.steps.update(last, row => { row.step.timeout_seconds = 1 })
  })

  expect not is_allowed(before, user_id, state => {
    _ = state.steps.update(last, row => { row.address = 2 })
  })

  expect not is_allowed(before, user_id, state => {
    _ = state.steps.update(last, row => { row.skip = true })
  })
}

test "a run is queued with just its steps" {
  expect is_allowed(State {}, "ann", state => add_runs(edit state, 1, steps_each: 2))
  expect not is_allowed(State {}, "ann", state => {
    add_runs(edit state, 1, steps_each: 2)
    match each(-1, 0, 1, 2) {
      0 => state.steps.remove(("ann", "0", 0))
      1 => state.steps.remove(("ann", "0", 1))
      outside => state.steps.put(("ann", "0", outside), reset_step)
    }
  })
}

test "a run's steps are for its own instruments" {
  expect not is_allowed(State {}, "ann", state => {
    add_runs(edit state, 1, steps_each: 2)
    state.steps.put(("ann", "0", each(0, 1)), RunStep { ..reset_step, address: 2 })
  })
}

test "a run stays as it was queued" {
  var before = State {}
  add_runs(edit before, 1, steps_each: 2)
  expect not is_allowed(before, each("ann", ""), state => {
    _ = state.runs.update(("ann", "0"), run => match each("count", "name", "instrument") {
      "count" => run.step_count = 1
      "name" => run.name = "other"
      else => run.instruments["source"] = 2
    })
  })
}

test "a run is removed with all of its steps" {
  var before = State {}
  add_runs(edit before, 1, steps_each: 2)
  end_run(edit before, :passed, :sent)
  expect is_allowed(before, "ann", state => remove_run(edit state))
  expect not is_allowed(before, "ann", state => {
    state.runs.remove(("ann", "0"))
    state.steps.remove(("ann", "0", each(0, 1)))
  })
}

test "a run ends with a result for every step" {
  var before = State {}
  add_runs(edit before, 1, steps_each: 2)
  expect is_allowed(before, "", state => end_run(edit state, :passed))
  expect not is_allowed(before, "", state => {
    set_outcome(edit state, :timed_out, index: each(0, 1))
    set_phase(edit state, ended(:timed_out))
  })
}

test "a step's result never changes" {
  var before = State {}
  add_runs(edit before, 1)
  expect is_allowed(before, "", state => set_outcome(edit state, :timed_out))
  set_outcome(edit before, :timed_out)
  expect not is_allowed(before, "", state => set_outcome(edit state, :passed(none)))
}

fn set_phase(edit state: State, phase: Phase, id: Str = "0") {
  _ = state.runs.update(("ann", id), run => { run.phase = phase })
}

fn ended(verdict: Verdict, delivery: Delivery = :scheduled) -> Phase {
  :ended(Ending { at: Moment.epoch(), verdict, report_due_at: Moment.epoch(), delivery })
}

test "a run that has ended stays as it ended" {
  var before = State {}
  add_runs(edit before, 1)
  expect is_allowed(before, "", state => end_run(edit state, :timed_out))
  end_run(edit before, :timed_out)
  expect not is_allowed(before, "", state => set_phase(edit state, ended(:passed)))
  expect not is_allowed(before, "", state => set_phase(edit state, :queued))
}

test "a run doesn't end in the future" {
  (ends_in, is_fair) = each((-1ms, true), (0ms, true), (1ms, false))
  at = Moment.epoch() + ends_in
  var before = State {}
  add_runs(edit before, 1)
  expect is_fair == is_allowed(before, "", state => {
    set_outcome(edit state, :passed(none))
    set_phase(edit state, :ended(Ending { at, verdict: :passed, report_due_at: at }))
  })
}

test "two runs can't be running on one instrument" {
  var state = State {}
  add_runs(edit state, 2)
  set_phase(edit state, :running(Controller(Moment.epoch())))
  running = state.runs.get(("ann", "0")) else panic("it was added")
  expect state.runs.has_conflict(("ann", "1"), running)
}

test "a run can't start and end in one turn on an instrument that's in use" {
  var before = State {}
  add_runs(edit before, 2)
  is_in_use = each(false, true)
  if is_in_use {
    set_phase(edit before, :running(Controller(Moment.epoch())), id: "1")
  }

  expect is_in_use != is_allowed(before, "", state => {
    end_run(edit state, :passed)
    _ = state.runs.update(("ann", "0"), run => { run.started_at = Moment.epoch() })
  })
}

test "a report is queued once, after its run has ended" {
  var before = State {}
  add_runs(edit before, 1)
  expect not is_allowed(before, "", state => end_run(edit state, :passed, :sending))

  (was, now) = (each(Delivery.all), each(Delivery.all))
  end_run(edit before, :passed, was)
  forward: List<(Delivery, Delivery)> = [
    (:scheduled, :sending),
    (:sending, :sent),
    (:sending, :undelivered),
  ]
  expect is_allowed(before, "", state => set_phase(edit state, ended(:passed, now)))
    == (was == now or forward.has((was, now)))
}

test "a report isn't queued before it's due" {
  (due_in, is_due) = each((-1ms, true), (0ms, true), (1ms, false))
  at = Moment.epoch()
  ending = Ending { at: at - 9h, verdict: :passed, report_due_at: at + due_in }
  var before = State {}
  add_runs(edit before, 1)
  set_outcome(edit before, :passed(none))
  set_phase(edit before, :ended(ending))

  sending: Phase = :ended(Ending { ..ending, delivery: :sending })
  expect is_allowed(before, "", state => set_phase(edit state, sending)) == is_due
}

test "only its engineer removes a run, once it's reported" {
  var before = State {}
  add_runs(edit before, 1)
  expect not is_allowed(before, "ann", state => remove_run(edit state))

  delivery = each(Delivery.all)
  end_run(edit before, :passed, delivery)
  expect is_allowed(before, "ann", state => remove_run(edit state))
    == (delivery is :sent | :undelivered)
  expect not is_allowed(before, each("bo", ""), state => remove_run(edit state))
}
