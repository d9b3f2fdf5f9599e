// Logs every command and reply on the bus, with its run and its step.
import logging { Level }
import system { LogField, LogRecord }
import server/saved_state { Tx }
import ./runs { Exchange }

// Logs a turn that has been saved.
pub fn write(run_id: Str, exchange: Exchange) {
  // A worker logs each turn before it takes the next, so a crash can lose no more of its run.
  claim Log.record.calls.size <= 2

  for_each_record(run_id, exchange, record => Log.record(record))
}

// Logs a turn that's part of this change, if the change is saved.
pub fn write_once_saved(edit tx: Tx, run_id: Str, exchange: Exchange) {
  for_each_record(run_id, exchange, record => tx.log_after_commit(record.text()))
}

fn for_each_record(run_id: Str, exchange: Exchange, log: fn(LogRecord)) {
  step = [
    LogField.text("run", run_id),
    LogField.number("step", exchange.step_number),
    LogField.number("instrument", exchange.address),
  ]

  if exchange.turn.was_sent { log_text("command", :info, "{exchange.command}", step, log) }
  match exchange.turn.ended?.outcome {
    some(:passed(some(reply)) | :out_of_limits(reply)) => log_text("reply", :info, reply, step, log)
    some(:failed(error)) => log_text("error reply", :warn, error, step, log)
    some(:timed_out) => log(LogRecord("timeout", :warn, step))
    none | some(:passed(none) | :aborted(_) | :skipped) => {}
  }
}

fn log_text(message: LogLine, level: Level, text: Str, step: [LogField], log: fn(LogRecord)) {
  log(LogRecord(message, level, [LogField.text("text", text)] + step))
}
