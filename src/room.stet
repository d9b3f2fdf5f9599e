// The lab's limit on what's stored. It keeps enough of the memory free for every accepted run to
// end and be emailed, aborted or deleted.
import error
import runtime
import semaphore
import tasks
import server/http { Response }
import ./state { State, whole_lab }

const mib = 1 << 20

// Besides its steps, a sequence or a run counts for this many. That covers its own row and its
// report's job, even with 30 roles.
const overhead = 100

// A stored step takes up to about 190 bytes, so these take under half of a MiB.
const steps_per_mib = 2_500

// A run's step grows by up to this many bytes as it gets its result.
const result_bytes = 120

// This is for requests and reports that go through every step of the longest run.
const working_mib = 16

// The store refuses changes from 75%, and large requests are stopped.
const fullest_percent = 70

// In bytes. `in_use` is what outlasts a request.
pub data Memory { limit: Int, in_use: Int }

pub shared port Admissions = semaphore.Semaphore

pub fn new_admissions() -> semaphore.Semaphore { semaphore.Semaphore.new(1) }

// Runs a request that adds a sequence or a run, and tells it of the memory if that has a limit.
// They go one at a time, since each takes megabytes to read and changes what the next one measures.
pub fn admit(add: fn(Memory?) -> Response fails error.Error) -> Response {
  semaphore.with_permit(Admissions, () => add(measure())) catch tasks.CancelReason(_) {
    fail error.unavailable("it was canceled while it waited for its turn")
  }
}

fn measure() -> Memory? {
  Memory { limit: try runtime.read(:memory_limit), in_use: try runtime.read(:memory_long_lived) }
}

// Call this in a change that has added a sequence or a run. It fails if there's no room for that.
pub fn check(state: State, measured: Memory?) {
  memory = measured else return
  if not is_within_limit(state, memory) or not has_room_for_results(state, memory) {
    fail error.with_client_message(
      error.new(507, "the lab has no room for more steps"),
      "the lab has no room for this: delete old runs or sequences, or ask others to",
    )
  }
}

fn is_within_limit(state: State, memory: Memory) -> Bool {
  steps = state.steps.size() + state.sequences.sum_by(it => it.steps, whole_lab)
  steps + overhead * (state.runs.size() + state.sequences.size())
    <= steps_per_mib * (memory.limit / mib - working_mib)
}

// The limit leaves out the library's rows, such as accounts and the replies that are kept for
// idempotency keys. This refuses sooner if those have taken the room.
fn has_room_for_results(state: State, memory: Memory) -> Bool {
  owed = result_bytes * state.runs.sum_by(it => it.steps_left, whole_lab)
  memory.in_use + owed + working_mib * mib <= memory.limit / 100 * fullest_percent
}
