// What must never happen to an engineer, worded without the rules in history.stet. Each is proved
// of a run's steps if they're lawful, as those of every saved run are.
part of history

// A step that follows a wait isn't sent until an operation from before that wait has had its full
// time, unless the sequence itself reset the instrument.
pub proof fn nothing_overtakes_a_wait(steps: [RunStep], starter: Size, wait: Size, later: Size) {
  require all_are_lawful(steps) and starter < wait < later < steps.size
  require have_ended(steps[..later], later)
  require has_no_reset_between(steps, starter, wait) and is_a_wait(steps[wait].step.command)
  require steps[later].address == steps[wait].address and not steps[wait].skip
  claim if operation_end(steps[starter]) is some(ends)
      and steps[later].result?.timing is some(timing) {
    timing.sent_at >= ends
  }
}

// Nor does skipping the wait let anything but another wait be sent sooner.
pub proof fn skipping_a_wait_hurries_nothing(
  steps: [RunStep],
  starter: Size,
  wait: Size,
  later: Size,
) {
  require all_are_lawful(steps)
    and skips_no_needed_wait(steps)
    and starter < wait < later < steps.size
  require have_ended(steps[..later], later)
  require has_no_reset_between(steps, starter, wait) and is_a_wait(steps[wait].step.command)
  require steps[later].address == steps[wait].address and steps[wait].skip
  claim if operation_end(steps[starter]) is some(ends)
      and steps[later].result?.timing is some(timing)
      and not is_a_wait(steps[later].step.command) {
    timing.sent_at >= ends
  }

  if operation_end(steps[starter]) is some(ends)
      and steps[later].result?.timing is some(timing)
      and not is_a_wait(steps[later].step.command) {
    another_wait_comes_first(steps, starter, wait, later + 1)

    // That other wait holds the later step, as any wait that's sent does.
    prove every other in starter + 1..later {
      if is_kept_wait_for(steps, starter, other) { timing.sent_at >= ends }
    } by {
      nothing_overtakes_a_wait(steps, starter, other, later)
    }
  }
}

// *OPC? replies nothing but 1, and not before an operation from before it has had its full time.
pub proof fn no_early_completion(steps: [RunStep], starter: Size, query: Size) {
  require all_are_lawful(steps) and starter < query < steps.size
  require has_no_reset_between(steps, starter, query)
    and steps[query].step.command is :ask_if_complete
  claim if operation_end(steps[starter]) is some(ends)
      and steps[query].result is some(answer)
      and answer.outcome is :passed(reply) {
    reply == "1" and answer.timing is some(timing) and timing.ended_at >= ends
  }
}

// A run doesn't pass with an operation thrown away. It got to the end of that operation's time, or
// else one of its own steps reset the instrument.
pub proof fn no_pass_with_work_left(run: Run, steps: [RunStep], starter: Size) {
  require is_sound_run(run, steps) and waits_for_all(steps) and starter < steps.size
  require run.ending()?.verdict == :passed and not steps[starter].skip
  claim if steps[starter].step.command is :settle(_, time) | :sweep(time) {
    steps[starter].result?.timing is some(started) and any i, row in steps {
      i > starter
        and row.address == steps[starter].address
        and row.result?.timing is some(timing)
        and (row.step.command is :reset or timing.ended_at >= started.sent_at + 1ms * time.units)
    }
  }
}

// A step that passed was sent, and was over within its own timeout.
pub proof fn no_late_pass(steps: [RunStep], index: Size) {
  require all_are_lawful(steps) and index < steps.size
  claim if steps[index].result is some(ended) and ended.outcome is :passed(_) {
    ended.timing is some(timing) and timing.ended_at <= steps[index].step.deadline(timing.sent_at)
  }
}

// A step whose time ran out isn't put down to its engineer's abort.
pub proof fn no_hidden_timeout(steps: [RunStep], index: Size) {
  require all_are_lawful(steps) and index < steps.size
  claim if steps[index].result is some(ended)
      and ended.outcome is :aborted(:engineer)
      and ended.timing is some(timing) {
    timing.ended_at < steps[index].step.deadline(timing.sent_at)
  }
}

// After a timeout, nothing more is sent to that instrument, and each of its steps is aborted.
pub proof fn nothing_follows_a_timeout(steps: [RunStep], first: Size, later: Size) {
  require all_are_lawful(steps) and first < later < steps.size
  require steps[first].result?.outcome == :timed_out
    and steps[later].address == steps[first].address
  claim if steps[later].result is some(ended) {
    ended.outcome is :aborted(_) and ended.timing is none
  }
}

// A step never passes with a number in its reply that's past one of its limits, or with no reply.
pub proof fn no_pass_out_of_limits(steps: [RunStep], index: Size) {
  require all_are_lawful(steps) and index < steps.size

  spec step = steps[index].step
  claim if steps[index].result?.outcome is some(:passed(reply))
      and (step.min_volts is not none or step.max_volts is not none) {
    reply is some(text) and every part in text.parts(',') {
      any millivolts: Int {
        part == fixed_point_text(millivolts, 3)
          and (step.min_volts?.units else millivolts)
            <= millivolts
            <= (step.max_volts?.units else millivolts)
      }
    }
  }
}

// Nor is a good reading ever called out of limits.
pub proof fn no_false_alarm(steps: [RunStep], index: Size) {
  require all_are_lawful(steps) and index < steps.size

  spec step = steps[index].step
  claim if steps[index].result?.outcome is some(:out_of_limits(text)) {
    any part in text.parts(',') {
      any millivolts: Int {
        part == fixed_point_text(millivolts, 3)
          and (millivolts < (step.min_volts?.units else millivolts)
            or millivolts > (step.max_volts?.units else millivolts))
      }
    }
  }
}

// Once a critical step has ended without passing, no later step is sent to any instrument.
pub proof fn nothing_follows_a_critical_step(steps: [RunStep], critical: Size, later: Size) {
  require all_are_lawful(steps)
    and skips_no_needed_critical_step(steps)
    and critical < later < steps.size
  require steps[critical].step.critical
    and steps[critical].result is some(first)
    and first.outcome is not :passed(_)
  claim if steps[later].result is some(ended) {
    ended.timing is none
      and (ended.outcome is :aborted(_)
        or (ended.outcome is :skipped and steps[critical].result?.outcome is some(:skipped)))
  }
}

// Nor is its run left running, where a command could be out or a restart could take it up again.
// If it was skipped, the run only has steps to skip.
pub proof fn no_run_outlasts_a_critical_step(run: Run, steps: [RunStep], critical: Size) {
  require is_sound_run(run, steps) and skips_no_needed_critical_step(steps)
  require critical < steps.size and steps[critical].step.critical
  claim if steps[critical].result is some(ended) and ended.outcome is not :passed(_) {
    run.phase is :ended(_)
      or (ended.outcome is :skipped and every i in critical..steps.size { steps[i].skip })
  }
}

// A run that a critical step ended isn't put down to an abort, and the later steps name that step.
pub proof fn no_hidden_critical_step(run: Run, steps: [RunStep], critical: Size) {
  require is_sound_run(run, steps)
    and critical < steps.size
    and is_critical_failure(steps[critical])
  claim run.ending()?.verdict is some(:failed | :timed_out)
  claim every i in critical + 1..steps.size {
    steps[i].result?.outcome is some(:aborted(:critical_step(number))) and number == critical + 1
  }
}

// No step is thrown away for one that passed, was skipped, or wasn't critical.
pub proof fn no_needless_stop(steps: [RunStep], index: Size) {
  require all_are_lawful(steps) and index < steps.size
  claim if steps[index].result?.outcome is some(:aborted(:critical_step(number))) {
    1 <= number <= index
      and steps[number - 1].step.critical
      and steps[number - 1].result is some(ended)
      and ended.outcome is not :passed(_) | :skipped
  }
}

// A step that its engineer asked to skip has no times, and is never anything but skipped or
// aborted.
pub proof fn no_skipped_step_is_sent(steps: [RunStep], index: Size) {
  require all_are_lawful(steps) and index < steps.size and steps[index].skip
  claim if steps[index].result is some(ended) {
    ended.timing is none and ended.outcome is :skipped | :aborted(_)
  }
}

// No other step is skipped, so a run that passed has passed each of the others.
pub proof fn no_other_step_is_skipped(run: Run, steps: [RunStep], index: Size) {
  require is_sound_run(run, steps) and index < steps.size and not steps[index].skip
  claim steps[index].result?.outcome is not some(:skipped)
  claim if run.ending()?.verdict == :passed { steps[index].result?.outcome is some(:passed(_)) }
}

// A fetch reaches its instrument only if the sweep that it belongs to did.
pub proof fn no_fetch_without_its_sweep(steps: [RunStep], sweep: Size, fetch: Size) {
  require all_are_lawful(steps) and skips_no_needed_sweep(steps) and sweep < fetch < steps.size
  require have_ended(steps[..fetch], fetch) and steps[fetch].step.command is :fetch
  require is_last_sweep(steps, sweep, steps[fetch].address, fetch)
  claim if steps[fetch].result?.timing is not none { steps[sweep].result?.timing is not none }
}

// Whether two steps are for one instrument, and no step between them resets it. One that's
// skipped doesn't.
spec fn has_no_reset_between(steps: [RunStep], first: Size, last: Size) -> Bool {
  first < last < steps.size
    and steps[first].address == steps[last].address
    and every i in first..last {
      not is_kept_on(steps[i], steps[last].address) or steps[i].step.command is not :reset
    }
}
