// The changes that take a stored run from the queue to its end.
import ./instrument { Address }
import ./run { Run, RunStep }
import ./sequence { Role, Sequence }
import ./state { Key, State }

pub fn enqueue(
  edit state: State,
  key: Key,
  sequence: Sequence,
  instruments: Map<Role, Address>,
  now: Moment,
) -> Run {
  steps = run.assign_instruments(sequence, instruments)
  for index, step in steps { state.steps.insert((key.0, key.1, index), step) }

  queued = Run { name: sequence.name, instruments, step_count: steps.size, queued_at: now }
  state.runs.insert(key, queued)
  queued
}

// A run's steps, in order.
pub fn steps_of(state: State, key: Key) -> List<RunStep> { state.steps.all().under(key).values() }
