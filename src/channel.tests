fn second(n: Int) -> Moment { Moment.from_seconds(n) }

// A channel whose instrument sweeps until second 60.
fn sweeping() -> Channel {
  var channel = Channel(5)
  channel.send(:sweep(60), 1s, second(0))
  expect channel.poll(second(0))?.outcome == :passed(none)
  channel
}

test "a wait holds the channel until the sweep has finished" {
  (wait, reply): (Command, Text?) = each((:wait_to_continue, none), (:ask_if_complete, "1"))
  var channel = sweeping()
  channel.send(wait, 1h, second(10))
  expect channel.due_at() == second(60)
  expect channel.poll(second(60) - 1ms) is none and channel.phase is :waiting(_)

  timing = Timing { sent_at: second(10), ended_at: second(60) }
  expect channel.poll(second(60)) == StepResult { outcome: :passed(reply), timing }
  expect channel.phase is :ready
}

test "a wait that ends exactly at its deadline passes, however late it's polled" {
  var channel = sweeping()
  channel.send(:wait_to_continue, 60s, second(0))
  expect channel.poll(second(each(60, 9_999)))?.outcome == :passed(none)
}

test "a wait that's a millisecond too short times out, even if it's polled after the sweep" {
  var channel = sweeping()
  channel.send(each(Command.wait_to_continue, :ask_if_complete), 60s - 1ms, second(0))
  timing = Timing { sent_at: second(0), ended_at: second(60) - 1ms }
  expect channel.poll(second(each(60, 9_999))) == StepResult { outcome: :timed_out, timing }
  expect channel.phase is :dropped
}

test "a measurement times out if it's given less than its 100 ms" {
  var channel = Channel(5)
  channel.send(:measure, 99ms, second(0))
  expect channel.poll(second(1))?.outcome == :timed_out
}

test "an instrument's error fails the step, and the channel goes on" {
  var channel = sweeping()
  channel.send(:fetch, 1s, second(1))
  expect channel.poll(second(1))?.outcome == :failed(`-230,"Data corrupt or stale"`)
  expect channel.phase is :ready
}
