// A test sequence, as an engineer uploads it.
import json { Json }
import ./command { Command, Seconds }

pub const max_steps = 10_000

const role_characters = ascii_set_where(c => c is 'a'..='z' | '0'..='9' | '-' | '_')

// A sequence's name for one of its instruments, such as "source". Each run chooses the instrument.
pub type Role = Text
  where 1 <= it.size <= 32 and it.bytes.all(c => role_characters.has(c)),
    "must be 1 to 32 lower-case letters, digits, hyphens or underscores"

// It goes in the report's subject and text, where a line break could pass for a step's result.
pub type Name = Text
  where 1 <= it.char_count() <= 100 and not it.chars.any(c => c < ' ' or c.is_unsafe_to_print()),
    "must be one line of 1 to 100 characters"

pub data Step is Json { role: Role, command: Command, timeout_seconds: Seconds = 3_600 }

// A Seconds counts milliseconds.
pub spec fn Step.deadline(self, sent_at: Moment) -> Moment {
  sent_at + 1ms * @timeout_seconds.units
}

pub type Steps = List<Step> where 1 <= it.size <= max_steps, "must have 1 to 10,000 steps"

pub data Sequence { name: Name, steps: Steps }
