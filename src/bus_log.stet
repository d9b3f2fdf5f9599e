// Logs every command and reply on the bus, with its run and its step.
import logging
import ./runs { Exchange }

pub fn write(run_id: Str, exchange: Exchange) {
  step = logging.ExtraFields {
    fields: [("run", "{run_id}")],
    numbers: [("step", exchange.step_number), ("instrument", exchange.address)],
  }

  with Log = step {
    if exchange.turn.was_sent { logging.info("command", [("text", "{exchange.command}")]) }
    match exchange.turn.ended?.outcome {
      some(:passed(some(reply))) => logging.info("reply", [("text", "{reply}")])
      some(:failed(error)) => logging.warn("error reply", [("text", "{error}")])
      some(:timed_out) => logging.warn("timeout")
      none | some(:passed(none) | :aborted(_)) => {}
    }
  }
}
