// Runs the sequences in the background, on a fixed number of workers.
//
// The queue is only in memory. What's left to do is all in the store, so after a restart the
// dispatcher hands out the same runs again, and each goes on from its last saved turn.
import error
import logging
import settings
import tasks
import server/rules
import server/work_queue
import ./aborts
import ./bus_log
import ./morning { Morning }
import ./runs
import ./state { database, Key }

shared port RunQueue = work_queue.Queue<Key, ()>

// The runs that are in the queue or with a worker.
shared port HandedOut = RunSet { add, remove }
type RunSet { keys: Set<Key> = Set() }

fn RunSet.add(edit self, key: Key) -> Bool { @keys.add(key) }
fn RunSet.remove(edit self, key: Key) { @keys.swap_remove(key) }

// The queue drops a job whose worker panics or runs out of memory. This gives the run back to the
// dispatcher however its job ends.
unique type Assignment { key: Key } cleanup HandedOut.remove(key)

// At most one run for each instrument is ready, so the rest is room for runs that ended while they
// were waiting. If that fills up, `serve` fails and is started again with an empty queue.
const queue_size = 10_000

// Sleeps go by the steady clock and runs by the date, so a worker checks the date this often. The
// dispatcher looks as often for a run that has been given back.
const longest_sleep = 1m

const retry_after = 5s

// Runs until the server stops.
pub fn serve(worker_count: Int) {
  with RunQueue = work_queue.new<Key, ()>(queue_size), HandedOut = RunSet {} {
    _ = tasks.all(
      dispatch,
      () => tasks.each_index(worker_count, _ => work_queue.worker(RunQueue, execute)),
    )
  }
}

// Queues each run once its instruments are free, so that no worker is held by a run that can't
// start.
fn dispatch() {
  while not tasks.is_canceled() {
    ready = runs.ready(database.state())
    for key in ready {
      if HandedOut.add(key) { work_queue.add(RunQueue, key) }
    }

    change = database.watch(state => runs.ready(state) != ready)
    _ = change.key.wait_until(longest_sleep, () => change.is_due())
  }
}

// Stays with a run until it ends. A turn that couldn't be saved, as on a full disk, is tried again.
fn execute(key: Key) {
  assignment = Assignment { key }
  while not tasks.is_canceled() and not runs.is_over(database.state(), key) {
    abort_on_panic(key, () => wait_or_take_turn(key)) catch e {
      if tasks.is_canceled() { return }
      logging.warn("a run is held up", [("run", "{key.1}"), ("error", "{e}")])
      _ = tasks.sleep(retry_after)
    }
  }

  _ = take assignment
}

// A bug that stops one turn would stop it at every try. So the run is aborted, which frees its
// instruments and tells its engineer.
fn abort_on_panic(key: Key, turn: concurrent fn() fails error.Error) {
  tasks.isolated(turn) catch tasks.StopReport(report) {
    if report.reason is not :panic { fail error.other("its turn was stopped: {report}") }
    logging.error("a run is aborted by a fault", [("run", "{key.1}"), ("fault", "{report}")])
    morning = settings.Given<Morning>.get()
    database.change(rules.no_caller(), (state, tx) => {
      aborts.after_fault(edit state, key, tx.now, morning)
    })
  }
}

fn wait_or_take_turn(key: Key) {
  now = Clock.now()
  if database.state().runs.get(key)?.due_at() is some(due_at) and now < due_at {
    ending = database.watch(state => runs.is_over(state, key))
    _ = ending.key.wait_until(min(due_at - now, longest_sleep), () => ending.is_due())
    return
  }

  morning = settings.Given<Morning>.get()

  // Each turn is one change, and changes happen one at a time, so all runs take turns on the bus.
  // A shutdown mustn't come between saving a turn and logging it.
  tasks.uncanceled(10s, () => {
    saved = database.change(rules.no_caller(), (state, tx) => {
      runs.advance(edit state, key, tx.now, morning)
    })

    if saved is some(exchange) { bus_log.write(key.1, exchange) }
  })
}
