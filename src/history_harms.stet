// What must never happen to an engineer, worded without the rules in history.stet. Each is proved
// of a run's steps if they're lawful, as those of every saved run are.
part of history

// A step that follows a wait isn't sent until an operation from before that wait has had its full
// time, unless the sequence itself reset the instrument.
pub proof fn nothing_overtakes_a_wait(steps: [RunStep], starter: Size, wait: Size, later: Size) {
  require all_are_lawful(steps) and starter < wait < later < steps.size
  require have_ended(steps[..later], later)
  require has_no_reset_between(steps, starter, wait) and is_a_wait(steps[wait].step.command)
  require steps[later].address == steps[wait].address
  claim if operation_end(steps[starter]) is some(ends)
      and steps[later].result?.timing is some(timing) {
    timing.sent_at >= ends
  }
}

// *OPC? replies nothing but 1, and not before an operation from before it has had its full time.
pub proof fn no_early_completion(steps: [RunStep], starter: Size, query: Size) {
  require all_are_lawful(steps) and starter < query < steps.size
  require has_no_reset_between(steps, starter, query)
    and steps[query].step.command is :ask_if_complete
  claim if operation_end(steps[starter]) is some(ends)
      and steps[query].result is some(answer)
      and answer.outcome is :passed(reply) {
    reply == "1" and answer.timing is some(timing) and timing.ended_at >= ends
  }
}

// A run doesn't pass with an operation thrown away. It got to the end of that operation's time, or
// else one of its own steps reset the instrument.
pub proof fn no_pass_with_work_left(run: Run, steps: [RunStep], starter: Size) {
  require is_sound_run(run, steps) and waits_for_all(steps) and starter < steps.size
  require run.ending()?.verdict == :passed
  claim if steps[starter].step.command is :settle(_, time) | :sweep(time) {
    steps[starter].result?.timing is some(started) and any i, row in steps {
      i > starter
        and row.address == steps[starter].address
        and row.result?.timing is some(timing)
        and (row.step.command is :reset or timing.ended_at >= started.sent_at + 1ms * time.units)
    }
  }
}

// A step that passed was sent, and was over within its own timeout.
pub proof fn no_late_pass(steps: [RunStep], index: Size) {
  require all_are_lawful(steps) and index < steps.size
  claim if steps[index].result is some(ended) and ended.outcome is :passed(_) {
    ended.timing is some(timing) and timing.ended_at <= steps[index].step.deadline(timing.sent_at)
  }
}

// A step whose time ran out isn't put down to its engineer's abort.
pub proof fn no_hidden_timeout(steps: [RunStep], index: Size) {
  require all_are_lawful(steps) and index < steps.size
  claim if steps[index].result is some(ended)
      and ended.outcome is :aborted(:engineer)
      and ended.timing is some(timing) {
    timing.ended_at < steps[index].step.deadline(timing.sent_at)
  }
}

// After a timeout, nothing more is sent to that instrument, and each of its steps is aborted.
pub proof fn nothing_follows_a_timeout(steps: [RunStep], first: Size, later: Size) {
  require all_are_lawful(steps) and first < later < steps.size
  require steps[first].result?.outcome == :timed_out
    and steps[later].address == steps[first].address
  claim if steps[later].result is some(ended) {
    ended.outcome is :aborted(_) and ended.timing is none
  }
}

// Whether two steps are for one instrument, and no step between them resets it.
spec fn has_no_reset_between(steps: [RunStep], first: Size, last: Size) -> Bool {
  first < last < steps.size
    and steps[first].address == steps[last].address
    and every i in first..last {
      steps[i].address != steps[last].address or steps[i].step.command is not :reset
    }
}
