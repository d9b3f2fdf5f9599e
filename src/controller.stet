// Takes a run through its steps, one at a time and in order. It never waits: the caller asks when
// it's due, and advances it then.
import server/store
import ./channel { Channel, Phase }
import ./history
import ./instrument { Address, Instrument, is_a_wait }
import ./limits
import ./run { RunStep }
import ./sequence { Step }
import ./step_result { AbortCause, StepResult, Timing }

pub type Controller {
  channels: Map<Address, Channel> = Map(),

  // The index of the step that it's at. That counts from 0, so it's one less than the step's
  // number.
  pub readonly next_step: Size = 0,

  // The latest time that it has seen. If the machine's clock is set back, this one stands still, so
  // a step is never sent before the one ahead of it ended.
  pub readonly clock: Moment,
}

pub Controller is store.Row

pub fn Controller.new(now: Moment) -> Controller { Controller { clock: now } }

// What one call of `advance` or `skip` did. A step that takes no time is both sent and ended in one
// turn.
pub data Turn { was_sent: Bool = false, ended: StepResult? = none }

// An instrument that the run hasn't used yet is found reset.
spec fn Controller.instrument_at(self, address: Address) -> Instrument {
  @channels.get(address)?.instrument else Instrument(address)
}

pub spec fn Controller.phase_of(self, address: Address) -> Phase {
  @channels.get(address)?.phase else :ready
}

// When the instrument was sent the command that's out. If none is, it's the earliest that one can
// be.
pub spec fn Controller.time_at(self, address: Address) -> Moment {
  if @phase_of(address) is :waiting(sent) { sent.at } else { @clock }
}

// The first moment from that time on at which the instrument has nothing pending.
pub spec fn Controller.idle_from(self, address: Address) -> Moment {
  (since, it) = (@time_at(address), @instrument_at(address))
  max(since, max(it.settle?.ends else since, it.sweep?.ends else since))
}

pub spec fn Controller.is_between_steps(self) -> Bool {
  every address: Address { @phase_of(address) is not :waiting(_) }
}

// Whether the only command that's out, if any is, is this step's, with this step's deadline.
pub spec fn Controller.is_at(self, step: Step, address: Address) -> Bool {
  every other: Address {
    if @phase_of(other) is :waiting(sent) {
      other == address
        and sent.command == step.command
        and sent.deadline == step.deadline(sent.at)
        and sent.at <= @clock
    }
  }
}

// Whether no command has ended by then without the controller having seen it.
pub spec fn Controller.is_up_to_date(self, now: Moment) -> Bool {
  every address: Address {
    if @phase_of(address) is :waiting(sent) {
      at = max(@clock, now)
      at < @instrument_at(address).done_at(sent.command, sent.at) and at < sent.deadline
    }
  }
}

// Does what can be done by now for `step`, which is the one at the index `next_step`.
pub fn Controller.advance(edit self, step: Step, address: Address, now: Moment) -> Turn {
  claim result.was_sent == ((old self).phase_of(address) is :ready)
  claim @next_step == old @next_step + if result.ended is none { 0 } else { 1 }
  claim (result.ended is none) == (@phase_of(address) is :waiting(_))
  claim @clock == max(old @clock, now)
  claim if (old self).is_at(step, address) { @is_up_to_date(now) }

  // The instrument is given the step's own command, and the next step finds nothing still out.
  claim before Instrument.execute(_, command, _) {
    if (old self).is_at(step, address) { command == step.command }
  }

  claim if (old self).is_at(step, address) {
    if result.ended is none { @is_at(step, address) } else { @is_between_steps() }
  }

  // A step times out just when its instrument isn't done within the step's own timeout.
  claim if (old self).is_at(step, address)
      and result.ended is some(ended)
      and ended.outcome is not :aborted(_) {
    ended.timing is some(timing) and {
      done_at = (old self).instrument_at(address).done_at(step.command, timing.sent_at)
      deadline = step.deadline(timing.sent_at)
      (ended.outcome is :timed_out) == (done_at > deadline)
        and timing.ended_at == min(done_at, deadline)
    }
  }

  // A wait passes only if its instrument has finished everything.
  claim if (old @channels).get(address) is some(before)
      and result.ended?.outcome is some(:passed(_)) {
    command = if before.phase is :waiting(sent) { sent.command } else { step.command }
    not (is_a_wait(command) and before.instrument.is_busy_at(@clock))
  }

  // A timeout drops the instrument for good, and every later step on it is aborted.
  claim if result.ended?.outcome == :timed_out { @phase_of(address) is :dropped }
  claim if @phase_of(address) is :dropped {
    result.ended?.outcome is some(:timed_out | :aborted(_))
  }

  claim if (old self).phase_of(address) is :dropped {
    @phase_of(address) is :dropped and result.ended?.outcome == :aborted(:earlier_timeout)
  }

  // What's saved of this turn fits what was saved of the steps before it.
  claim every done: List<RunStep> {
    row = RunStep { step, address }
    if history.is_after(old self, done, row) {
      history.is_sound_turn(self, done, row, result.ended)
    }
  }

  // The other instruments are left alone.
  claim every other: Address {
    if other != address { @channels.get(other) == (old @channels).get(other) }
  }

  @clock = max(@clock, now)
  edit channel = @channels.get_or_insert(address, Channel(address))
  was_sent = channel.phase is :ready
  if was_sent {
    channel.send(step.command, instrument.duration(step.timeout_seconds), @clock)
  }

  ended = if channel.phase is :dropped {
    some(StepResult { outcome: :aborted(:earlier_timeout) })
  } else {
    channel.poll(@clock).map(it => StepResult { ..it, outcome: limits.judge(step, it.outcome) })
  }

  if ended is not none { @next_step += 1 }
  Turn { was_sent, ended }
}

// Goes past the step at the index `next_step`, which the engineer asked to skip.
pub fn Controller.skip(edit self, address: Address, now: Moment) -> Turn {
  claim not result.was_sent and identical(@channels, old @channels)

  // What's saved of this turn fits what was saved of the steps before it.
  claim every done: List<RunStep> {
    every step: Step {
      row = RunStep { step, address, skip: true }
      if history.is_after(old self, done, row) {
        history.is_sound_turn(self, done, row, result.ended)
      }
    }
  }

  @clock = max(@clock, now)
  @next_step += 1
  Turn { ended: @unsent_result(address) }
}

// The result of a step that the run comes to and doesn't send. A timeout outranks a skip.
pub fn Controller.unsent_result(self, address: Address) -> StepResult {
  StepResult { outcome: if @has_dropped(address) { :aborted(:earlier_timeout) } else { :skipped } }
}

// The result of the step at the index `next_step`, if the run is aborted now.
pub fn Controller.cut_short(self, cause: AbortCause, now: Moment) -> StepResult {
  claim result.outcome == :aborted(cause)
  claim if result.timing is some(timing) {
    timing.ended_at == max(@clock, now) and any address: Address {
      @phase_of(address) is :waiting(sent) and sent.at == timing.sent_at
    }
  }

  for _, channel in @channels {
    if channel.phase is :waiting(sent) {
      timing = Timing { sent_at: sent.at, ended_at: max(@clock, now) }
      return StepResult { outcome: :aborted(cause), timing }
    }
  }

  StepResult { outcome: :aborted(cause) }
}

// Whether a timeout has dropped the instrument, so that its steps are aborted as they're reached.
pub fn Controller.has_dropped(self, address: Address) -> Bool {
  @channels.get(address)?.phase is some(:dropped)
}

// When the step that's under way will end, or none if the next can be sent at once.
pub fn Controller.due_at(self) -> Moment? {
  claim (result is none) == @is_between_steps()

  @channels.filter_map((_, channel) => channel.due_at()).min()
}
