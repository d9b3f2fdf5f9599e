// What became of a step. A channel only gives `passed`, `failed` and `timed_out`. The other
// outcomes come from the step's limits, its being skipped, or an abort.

// A step's number counts from 1.
pub type AbortCause = earlier_timeout | engineer | server_fault | critical_step(number: Int)

pub table AbortCause.word(self) -> Str {
  :earlier_timeout  => "earlier_timeout"
  :engineer         => "engineer"
  :server_fault     => "server_fault"
  :critical_step(_) => "critical_step"
}

// `failed` is an instrument's error. A reading that's out of limits is shown as failed too.
pub type Outcome =
  | passed(reply: Text?)
  | failed(error: Text)
  | timed_out
  | aborted(AbortCause)
  | out_of_limits(reply: Text)
  | skipped

pub table Outcome.word(self) -> Str {
  :passed(_)                      => "passed"
  :failed(_) or :out_of_limits(_) => "failed"
  :timed_out                      => "timed_out"
  :aborted(_)                     => "aborted"
  :skipped                        => "skipped"
}

claim every outcome: Outcome { (outcome.word() == "passed") == (outcome is :passed(_)) }

pub fn Outcome.is_failure(self) -> Bool { self is :failed(_) | :out_of_limits(_) }

pub data Timing { sent_at: Moment, ended_at: Moment }

// A step that was skipped, or aborted before it was sent, has no timing.
pub data StepResult { outcome: Outcome, timing: Timing? = none }
