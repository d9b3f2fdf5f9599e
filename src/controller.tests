import ./command { Command, Number, Seconds }
import ./step_result { Outcome }

// Few instruments and short times, so that operations overlap and often end just at a deadline.
type FewSeconds = Int where 1 <= it <= 6
type FewAddresses = Int where 1 <= it <= 2
type Kind = settle | sweep | wait | ask | measure | reset
data Planned { kind: Kind, address: FewAddresses, time: FewSeconds, timeout: FewSeconds }

fn seconds(n: FewSeconds) -> Seconds { Seconds.of(Number.units(n * 1_000)) else panic("it's few") }

fn Planned.step(self) -> Step {
  command: Command = match @kind {
    :settle => :settle(1, seconds(@time))
    :sweep => :sweep(seconds(@time))
    :wait => :wait_to_continue
    :ask => :ask_if_complete
    :measure => :measure
    :reset => :reset
  }

  Step { role: "any", command, timeout_seconds: seconds(@timeout) }
}

// Runs a plan to its end. Before each turn, the clock is set to the time that's due, plus the next
// of `lags`. A negative lag is a worker that wakes early, or a clock that was set back.
fn play(plan: [Planned], lags: [i16] = []) -> List<StepResult> {
  var now = Moment.epoch(), turns = 0, results = List<StepResult>()
  var controller = Controller(now)
  while plan.get(controller.next_step) is some(planned) {
    now = (controller.due_at() else now) + 1ms * Int(lags.get(turns) else 0)
    turns += 1
    turn = controller.advance(planned.step(), planned.address, now)
    if turn.ended is some(ended) { results.push(ended) }
  }

  results
}

data Operation { kind: Kind, address: Int, ends: Moment }

// This works from the spec's words and the results alone, and uses none of the controller's code.
test "any plan keeps the spec's rules, however late the worker is" (plan: [Planned], lags: [i16]) {
  results = play(plan, lags)
  expect results.size == plan.size

  var operations = List<Operation>(), timed_out = Set<Int>(), last_end = Moment.epoch()
  for i, planned in plan {
    outcome = results[i].outcome
    if timed_out.has(planned.address) {
      expect results[i] == StepResult { outcome: :aborted(:earlier_timeout), timing: none }
      continue
    }

    Timing { sent_at, ended_at } = results[i].timing else panic("the step wasn't sent")
    expect sent_at >= last_end
    last_end = ended_at

    pending = operations.filter(it => it.address == planned.address and it.ends > sent_at)
    deadline = sent_at + 1s * planned.timeout
    match planned.kind {
      :wait | :ask => if pending.any(it => it.ends > deadline) {
        expect outcome == :timed_out and ended_at == deadline
        timed_out.add(planned.address)
      } else {
        expect outcome == :passed(if planned.kind is :ask { some("1") } else { none })
        expect ended_at == (pending.map(it => it.ends).max() else sent_at)
      }
      :settle | :sweep => {
        expect ended_at == sent_at
        if pending.any(it => it.kind == planned.kind) {
          expect outcome is :failed(_)
        } else {
          expect outcome == :passed(none)
          ends = sent_at + 1s * planned.time
          operations.push(Operation { kind: planned.kind, address: planned.address, ends })
        }
      }
      :measure => expect outcome is :passed(some(_)) and ended_at == sent_at + 100ms
      :reset => {
        expect outcome == :passed(none)
        operations.retain(it => it.address != planned.address)
      }
    }
  }
}

test "a timeout aborts the rest on its instrument, and the other instrument goes on" {
  results = play([
    Planned { kind: :sweep, address: 1, time: 6, timeout: 1 },
    Planned { kind: :wait, address: 1, time: 1, timeout: 2 },
    Planned { kind: :reset, address: 1, time: 1, timeout: 1 },
    Planned { kind: :ask, address: 2, time: 1, timeout: 1 },
  ])

  expected: List<Outcome> = [:passed(none), :timed_out, :aborted(:earlier_timeout), :passed("1")]
  expect results.map(it => it.outcome) == expected
}
