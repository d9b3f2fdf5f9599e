// A test sequence, as an engineer uploads it.
import json { Json }
import ./command { Command, Seconds, Volts }

pub const max_steps = 10_000

const role_characters = ascii_set_where(c => c is 'a'..='z' | '0'..='9' | '-' | '_')

// A sequence's name for one of its instruments, such as "source". Each run chooses the instrument.
pub type Role = Text
  where 1 <= it.size <= 32 and it.bytes.all(c => role_characters.has(c)),
    "must be 1 to 32 lower-case letters, digits, hyphens or underscores"

// It goes in the report's subject and text, where a line break could pass for a step's result.
pub type Name = Text
  where 1 <= it.char_count() <= 100 and not it.chars.any(c => c < ' ' or c.is_unsafe_to_print()),
    "must be one line of 1 to 100 characters"

pub data Step {
  role: Role,
  command: Command,
  timeout_seconds: Seconds = 3_600,
  min_volts: Volts? = none,
  max_volts: Volts? = none,

  // Whether the run ends here unless this step passes.
  critical: Bool = false,
}
  where (min_volts is none and max_volts is none) or command is :measure | :fetch,
    "can have min_volts or max_volts only if its command is MEAS? or FETCH?",
    not (min_volts is some(low) and max_volts is some(high) and low > high),
    "can't have min_volts above max_volts"

// A script may write null for a number that it couldn't work out, which mustn't pass for no limit.
pub Step is Json { null_is_none = false }

// A Seconds counts milliseconds.
pub spec fn Step.deadline(self, sent_at: Moment) -> Moment {
  sent_at + 1ms * @timeout_seconds.units
}

pub type Steps = List<Step> where 1 <= it.size <= max_steps, "must have 1 to 10,000 steps"

pub data Sequence { name: Name, steps: Steps }
