// The lab's limit on what's stored. It keeps enough of the memory free for every accepted run to
// end and be emailed, aborted or deleted.
import error
import runtime
import semaphore
import tasks
import server/http { Response }
import ./state { State, whole_lab }

const mib = 1 << 20

// Besides its steps, a sequence or a run counts for this many. That covers its own row and its
// report's job, even with 30 roles.
const overhead = 100

// A stored step takes up to about 190 bytes, so these take under half of a MiB.
const steps_per_mib = 2_600

// A run's step grows by up to this many bytes as it gets its result.
const result_bytes = 120

// This is for a write and a report that each have the most steps, and for the uploads that wait.
const working_mib = 24

// The store refuses changes from 75%, and large requests are stopped.
const fullest_percent = 70

// There's room for the longest sequence, even if its JSON is indented.
pub const max_upload_bytes = 4 * mib

// In bytes. `in_use` is what outlasts a request.
pub data Memory { limit: Int, in_use: Int }

// A report of the most steps holds about 7 MB until the relay has answered.
pub fn reports_at_once() -> Int {
  usual = 8
  ((runtime.read(:memory_limit) else return usual) / (64 * mib)).clamp(1, usual)
}

// What large bodies and replies may take together. Further uploads wait unread.
pub fn body_bytes() -> Size? {
  Size(max((try runtime.read(:memory_limit)) / 16, max_upload_bytes))
}

pub shared port LargeWrites = semaphore.Semaphore

pub fn new_large_writes() -> semaphore.Semaphore { semaphore.Semaphore.new(1) }

// Runs a write that may hold every step of a sequence, which takes megabytes until it's saved.
pub fn one_at_a_time(write: fn() -> Response fails error.Error) -> Response {
  semaphore.with_permit(LargeWrites, write) catch tasks.CancelReason(_) {
    fail error.unavailable("it was canceled while it waited for other writes")
  }
}

// Returns none if the memory has no limit.
pub fn measure() -> Memory? {
  Memory { limit: try runtime.read(:memory_limit), in_use: try runtime.read(:memory_long_lived) }
}

// Fails if there's no room for the sequence or the run that a change has just added.
pub fn check(state: State, measured: Memory?) {
  memory = measured else return
  if not is_within_limit(state, memory) or not has_room_for_results(state, memory) {
    fail error.with_client_message(
      error.new(507, "the lab has no room for more steps"),
      "the lab has no room for this: delete old runs or sequences, or ask others to",
    )
  }
}

fn is_within_limit(state: State, memory: Memory) -> Bool {
  steps = state.steps.size() + state.sequences.sum_by(it => it.steps, whole_lab)
  steps + overhead * (state.runs.size() + state.sequences.size())
    <= steps_per_mib * (memory.limit / mib - working_mib)
}

// The limit leaves out the library's rows, such as accounts and the replies that are kept for
// idempotency keys. This refuses sooner if those have taken the room.
fn has_room_for_results(state: State, memory: Memory) -> Bool {
  owed = result_bytes * state.runs.sum_by(it => it.steps_left, whole_lab)
  memory.in_use + owed + working_mib * mib <= memory.limit / 100 * fullest_percent
}
