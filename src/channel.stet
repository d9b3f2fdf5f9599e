// The controller's line to one instrument. Commands reach an instrument only through its channel,
// which takes one at a time, and none after a timeout.
import server/store
import ./command { Command }
import ./instrument { Address, Instrument, is_a_wait }
import ./step_result { Outcome, StepResult, Timing }

pub data Sent { command: Command, at: Moment, deadline: Moment }

// An instrument that has timed out is `dropped`: its run sends it nothing more.
pub type Phase = ready | waiting(Sent) | dropped

pub type Channel { pub readonly instrument: Instrument, pub readonly phase: Phase = :ready }
  claim every method {
    if old @phase is :dropped { self == old self }
  }

pub Channel is store.Row

pub fn Channel.new(address: Address) -> Channel { Channel { instrument: Instrument(address) } }

pub fn Channel.send(edit self, command: Command, timeout: Duration, now: Moment) {
  proved require @phase is :ready
  claim @phase == :waiting(Sent { command, at: now, deadline: now + timeout })
  claim @instrument == old @instrument

  @phase = :waiting(Sent { command, at: now, deadline: now + timeout })
}

// When the command that was sent will end, one way or the other.
pub fn Channel.due_at(self) -> Moment? {
  :waiting(sent) = @phase else return none
  min(@instrument.done_at(sent.command, sent.at), sent.deadline)
}

// Returns the result of the command that was sent, if it has ended. That goes by the instrument's
// own times, so a server that looks late neither times a step out nor lets one off.
pub fn Channel.poll(edit self, now: Moment) -> StepResult? {
  claim (result is not none) == ((old self).due_at() is some(due) and due <= now)
  claim if result is none { self == old self }

  // After a wait, the channel takes another command only once every operation has had its time.
  claim if old @phase is :waiting(sent) and is_a_wait(sent.command) and @phase is :ready {
    not (old @instrument).is_busy_at(now) and @instrument.is_idle()
  }

  // *OPC? is answered only at a time when nothing is pending.
  claim if old @phase is :waiting(sent) and sent.command is :ask_if_complete {
    if result is some(ended) and ended.outcome is not :timed_out {
      ended.outcome == :passed("1")
        and ended.timing is some(timing)
        and not (old @instrument).is_busy_at(timing.ended_at)
    }
  }

  // A step times out just when its instrument isn't done by the deadline, and that drops the
  // channel.
  claim if old @phase is :waiting(sent) and result is some(ended) {
    (ended.outcome is :timed_out)
        == ((old @instrument).done_at(sent.command, sent.at) > sent.deadline)
      and (ended.outcome is :timed_out) == (@phase is :dropped)
  }

  // No step takes longer than it was allowed, whatever its outcome.
  claim if old @phase is :waiting(sent) and result is some(ended) {
    ended.timing is some(timing) and timing.sent_at == sent.at and timing.ended_at <= sent.deadline
  }

  :waiting(sent) = @phase else return none
  done_at = @instrument.done_at(sent.command, sent.at)
  timing = Timing { sent_at: sent.at, ended_at: min(done_at, sent.deadline) }
  if now < timing.ended_at { return none }

  if done_at > sent.deadline {
    @phase = :dropped
    return StepResult { outcome: :timed_out, timing }
  }

  outcome: Outcome = match @instrument.execute(sent.command, done_at) {
    :done => :passed(none)
    :reply(text) => :passed(text)
    :error(text) => :failed(text)
  }

  @phase = :ready
  StepResult { outcome, timing }
}
