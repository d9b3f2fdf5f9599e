fn second(n: Int) -> Moment { Moment.from_seconds(n) }

test "the output moves during a settle, and stays at its target" {
  var source = Instrument(5)
  expect source.execute(:settle(-10, 20), second(0)) == :done
  expect source.execute(:measure, second(5)) == :reply("-2.500")
  expect source.execute(:settle(1, 1), second(19)) is :error(_)
  expect source.execute(:settle(10, 10), second(20)) == :done
  expect source.execute(:measure, second(25)) == :reply("0.000")
  expect source.execute(:measure, second(99)) == :reply("10.000")
}

test "a sweep has no data until it has finished" {
  var source = Instrument(5)
  expect source.execute(:fetch, second(0)) is :error(_)
  _ = source.execute(:settle(10, 10), second(0))
  expect source.execute(:sweep(4), second(1)) == :done
  expect source.execute(:sweep(4), second(2)) is :error(_)
  expect source.execute(:fetch, second(4)) is :error(_)
  expect source.execute(:fetch, second(60)) == :reply("1.000,5.000")

  // The last sweep's data can't be mistaken for the next one's.
  _ = source.execute(:sweep(4), second(60))
  expect source.execute(:fetch, second(61)) is :error(_)
}

test "a wait lasts until the longest operation ends" {
  wait: Command = each(:wait_to_continue, :ask_if_complete)
  (settle_time, sweep_time): (Seconds, Seconds) = each((30, 7), (7, 30), (30, 30))
  var source = Instrument(5)
  expect source.done_at(wait, second(0)) == second(0)

  _ = source.execute(:settle(1, settle_time), second(0))
  _ = source.execute(:sweep(sweep_time), second(0))
  expect source.done_at(:identify, second(1)) == second(1)
  expect source.done_at(wait, second(1)) == second(30)
  expect source.done_at(wait, second(31)) == second(31)
}

test "a reset stops every operation" {
  var source = Instrument(5)
  _ = source.execute(:settle(10, 10), second(0))
  _ = source.execute(:sweep(10), second(0))
  expect source.execute(:reset, second(5)) == :done
  expect source == Instrument(5)
  expect source.execute(:identify, second(5)) == :reply("STET,SIM-SOURCE,5,1.0")
}
