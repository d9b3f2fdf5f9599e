import sim

const start = Moment.epoch()

// Queues a run that sends each command to each of the instruments.
fn add_run(edit state: State, key: Key, addresses: [Address], commands: [Command]) {
  steps = commands.flat_map(command => {
    addresses.map(address => Step { role: "at-{address}", command, timeout_seconds: 10 })
  })

  instruments = Map<Role, Address>.of(addresses, address => ("at-{address}", address))
  _ = enqueue(edit state, key, Sequence { name: "soak", steps }, instruments, start)
}

fn run_of(state: State, key: Key) -> Run { state.runs.get(key) else panic("it was queued") }

fn finish(edit state: State, key: Key) {
  var now = start
  while advance(edit state, key, now, Morning {}) is not none {
    now = run_of(state, key).due_at() else now
  }
}

test "a run's status is the worst of its steps'" {
  (commands, status): (List<Command>, Str) = each(
    ([:sweep(10), :wait_to_continue, :fetch], "passed"),
    ([:sweep(10), :fetch, :identify], "failed"),
    ([:sweep(11), :fetch, :wait_to_continue, :fetch], "timed_out"),
  )

  var state = State {}
  key: Key = ("ann", "1")
  add_run(edit state, key, [1], commands)
  expect run_of(state, key).status() == "queued"
  _ = advance(edit state, key, start, Morning {})
  expect run_of(state, key).status() == "running"
  finish(edit state, key)
  expect run_of(state, key).status() == status
  expect steps_of(state, key).all(row => row.result is not none)
}

test "a run waits for older runs that want its instruments, and for no others" {
  var state = State {}
  add_run(edit state, ("bo", "1"), [1], [:reset])
  add_run(edit state, ("ann", "2"), [1, 2], [:reset])
  add_run(edit state, ("ann", "3"), [2], [:reset])
  add_run(edit state, ("ann", "4"), [30], [:reset])
  expect ready(state).map(key => key.1) == ["1", "4"]
  finish(edit state, ("bo", "1"))
  expect ready(state).map(key => key.1) == ["2", "4"]
  finish(edit state, ("ann", "2"))
  expect ready(state).map(key => key.1) == ["3", "4"]
}

type FewAddresses = Int where 1 <= it <= 4
type Wanted = List<(FewAddresses, FewAddresses)> where it.size <= 12

test "ready runs never share an instrument, and every run gets its turn" (wanted: Wanted) {
  var state = State {}
  for i, (a, b) in wanted {
    addresses: List<Address> = if a == b { [a] } else { [a, b] }
    add_run(edit state, ("engineer {b}", i.zero_pad(2)), addresses, [:reset])
  }

  for _ in wanted {
    keys = ready(state)
    in_use = keys.flat_map(key => run_of(state, key).instruments.values())
    expect Set.of(in_use).size == in_use.size
    finish(edit state, keys[Sim.below(keys.size)])
  }

  expect state.runs.all().values().all(each_run => each_run.status() == "passed")
}

type Kind = settle | sweep | wait | short_wait | measure | fetch
data Planned { kind: Kind, is_on_first: Bool, critical: Bool }
type Plan = List<Planned> where 1 <= it.size <= 12

fn Planned.step(self, has_critical_steps: Bool) -> Step {
  role: Role = if @is_on_first { "a" } else { "b" }
  step = match @kind {
    :settle => Step { role, command: :settle(9, 1) }
    :sweep => Step { role, command: :sweep(2) }
    :wait => Step { role, command: :wait_to_continue }
    :short_wait => Step { role, command: :wait_to_continue, timeout_seconds: 0.5 }
    :measure => Step { role, command: :measure, max_volts: 5 }
    :fetch => Step { role, command: :fetch, min_volts: 0, max_volts: 5 }
  }

  Step { ..step, critical: has_critical_steps and @critical }
}

fn results_of_plan(plan: Plan, has_critical_steps: Bool) -> (List<StepResult>, Text) {
  results_of_steps(plan.map(it => it.step(has_critical_steps)))
}

fn results_of_steps(steps: [Step], skip: Set<Int> = Set()) -> (List<StepResult>, Text) {
  instruments = Map<Role, Address>.of(steps, it => (it.role, if it.role == "a" { 1 } else { 2 }))
  key: Key = ("ann", "1")
  var state = State {}
  _ = enqueue(edit state, key, Sequence { name: "soak", steps }, instruments, start, skip)
  finish(edit state, key)
  (steps_of(state, key).filter_map(row => row.result), run_of(state, key).status())
}

test "a run goes as it would with no critical steps, until one of them doesn't pass" (plan: Plan) {
  var (expected, status) = results_of_plan(plan, false)
  indexes = List.filled_by(plan.size, i => i)
  if indexes.find_where(i => plan[i].critical and expected[i].outcome is not :passed(_))
      is some(last) {
    for i in last + 1..plan.size {
      expected[i] = StepResult { outcome: :aborted(:critical_step(last + 1)) }
    }

    status = if expected.any(it => it.outcome is :timed_out) { "timed_out" } else { "failed" }
  }

  expect results_of_plan(plan, true) == (expected, status)
}

type PlanWithSkips = List<(Planned, Bool)> where 1 <= it.size <= 12

test "a run with skipped steps goes as a shortened copy would" (plan: PlanWithSkips) {
  steps = plan.map(((planned, _)) => planned.step(false))
  numbers = List.filled_by(plan.size, i => i + 1)
  skip = Set.of(numbers.filter(number => plan[number - 1].1))
  kept = numbers.filter(number => not skip.has(number))
  if kept.is_empty() { return }

  (results, status) = results_of_steps(steps, skip)
  expect (kept.map(number => results[number - 1]), status)
    == results_of_steps(kept.map(number => steps[number - 1]))

  var timed_out = Set<Role>()
  for i, step in steps {
    if results[i].outcome is :timed_out { timed_out.add(step.role) }
    if not skip.has(i + 1) { continue }

    expect results[i].timing is none
    expect results[i].outcome
      == if timed_out.has(step.role) { :aborted(:earlier_timeout) } else { :skipped }
  }
}
