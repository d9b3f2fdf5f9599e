import sim
import ./sequence { Step }

const start = Moment.epoch()

// Queues a run that sends each command to each of the instruments.
fn add_run(edit state: State, key: Key, addresses: [Address], commands: [Command]) {
  steps = commands.flat_map(command => {
    addresses.map(address => Step { role: "at-{address}", command, timeout_seconds: 10 })
  })

  instruments = Map<Role, Address>.of(addresses, address => ("at-{address}", address))
  _ = enqueue(edit state, key, Sequence { name: "soak", steps }, instruments, start)
}

fn run_of(state: State, key: Key) -> Run { state.runs.get(key) else panic("it was queued") }

fn finish(edit state: State, key: Key) {
  var now = start
  while advance(edit state, key, now, Morning {}) is not none {
    now = run_of(state, key).due_at() else now
  }
}

test "a run's status is the worst of its steps'" {
  (commands, status): (List<Command>, Str) = each(
    ([:sweep(10), :wait_to_continue, :fetch], "passed"),
    ([:sweep(10), :fetch, :identify], "failed"),
    ([:sweep(11), :fetch, :wait_to_continue, :fetch], "timed_out"),
  )

  var state = State {}
  key: Key = ("ann", "1")
  add_run(edit state, key, [1], commands)
  expect run_of(state, key).status() == "queued"
  _ = advance(edit state, key, start, Morning {})
  expect run_of(state, key).status() == "running"
  finish(edit state, key)
  expect run_of(state, key).status() == status
  expect steps_of(state, key).all(row => row.result is not none)
}

test "a run waits for older runs that want its instruments, and for no others" {
  var state = State {}
  add_run(edit state, ("bo", "1"), [1], [:reset])
  add_run(edit state, ("ann", "2"), [1, 2], [:reset])
  add_run(edit state, ("ann", "3"), [2], [:reset])
  add_run(edit state, ("ann", "4"), [30], [:reset])
  expect ready(state).map(key => key.1) == ["1", "4"]
  finish(edit state, ("bo", "1"))
  expect ready(state).map(key => key.1) == ["2", "4"]
  finish(edit state, ("ann", "2"))
  expect ready(state).map(key => key.1) == ["3", "4"]
}

type FewAddresses = Int where 1 <= it <= 4
type Wanted = List<(FewAddresses, FewAddresses)> where it.size <= 12

test "ready runs never share an instrument, and every run gets its turn" (wanted: Wanted) {
  var state = State {}
  for i, (a, b) in wanted {
    addresses: List<Address> = if a == b { [a] } else { [a, b] }
    add_run(edit state, ("engineer {b}", i.zero_pad(2)), addresses, [:reset])
  }

  for _ in wanted {
    keys = ready(state)
    in_use = keys.flat_map(key => run_of(state, key).instruments.values())
    expect Set.of(in_use).size == in_use.size
    finish(edit state, keys[Sim.below(keys.size)])
  }

  expect state.runs.all().values().all(each_run => each_run.status() == "passed")
}
