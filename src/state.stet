// The stored data, and the rules that every change to it follows.
import server/saved_state { Tx }
import server/store
import ./history
import ./run { Delivery, Ending, Run, RunStep }
import ./sequence { Sequence }

// An engineer's id, and then the id of one of their rows. Routes build every key from the caller's
// id, which is what keeps engineers apart.
pub type Key = (Text, Text)

// A run's key, and then the step's index, which counts from 0.
pub type StepKey = (Text, Text, Int)

// A total for the whole lab is kept under this key.
pub const whole_lab = 0

pub data SequenceIndexes { steps: store.Index<Int> }

pub SequenceIndexes is store.Indexes<Key, Sequence> {
  fn add_keys(edit self, _key: Key, sequence: Sequence) {
    @steps.add_amount(whole_lab, sequence.steps.size)
  }
}

pub data RunIndexes {
  // The runs that haven't ended, for each instrument, oldest first.
  line: store.Index<(Int, Text)>,

  // The instruments of the running runs. The store refuses a change that puts two runs on one.
  in_use: store.Index<Int>,

  // When each report that's still to be queued is due.
  report_due: store.Due,

  // How many steps in the whole lab have no result yet, so that room is kept for their results.
  steps_left: store.Index<Int>,
}

pub RunIndexes is store.Indexes<Key, Run> {
  fn add_keys(edit self, key: Key, run: Run) {
    for _, address in run.instruments {
      if run.phase is not :ended(_) { @line.add((address, key.1)) }
      if run.phase is :running(_) { @in_use.add_unique(address) }
    }

    if run.phase is :ended(ending) and ending.delivery is :scheduled {
      @report_due.add(ending.report_due_at)
    }

    if run.phase is not :ended(_) { @steps_left.add_amount(whole_lab, run.steps_left()) }
  }
}

pub type State {
  pub sequences: store.Table<Key, Sequence, store.InMemory, SequenceIndexes> = store.Table(),
  pub runs: store.Table<Key, Run, store.InMemory, RunIndexes> = store.Table(),
  pub steps: store.Table<StepKey, RunStep> = store.Table(),
}

pub State is store.Tables

pub const database = saved_state.Database<State>.new()

pub State is saved_state.Stored {
  keeps_members = true
  keeps_jobs = true

  fn rules(before: State, after: State, edit tx: Tx) {
    // A new table won't compile until it's listed here.
    State { sequences, runs, steps } = after

    only_own_sequences = tx.keeps_rule(
      "an engineer can change only their own sequences",
      sequences.all_changes(before.sequences, ((owner, _), _, _) => owner == tx.user_id),
    )
    proved require only_own_sequences

    // The workers and the mail jobs act for nobody. They only carry on with runs that are there.
    only_own_runs = tx.keeps_rule(
      "only its engineer queues or aborts a run, and no other engineer changes it",
      runs.all_changes(before.runs, ((owner, _), was, _) => {
        owner == tx.user_id or (tx.user_id == "" and was is not none)
      })
        and steps.all_changes(before.steps, ((owner, _, _), _, now) => {
          owner == tx.user_id or (tx.user_id == "" and now?.result?.outcome != :aborted(:engineer))
        }),
    )
    proved require only_own_runs

    steps_stay_with_run = tx.keeps_rule(
      "a step comes and goes with its run, and only its result is filled in",
      steps.all_changes(before.steps, ((owner, id, index), was, now) => {
        match (was, now) {
          (some(first), some(last)) => RunStep { ..last, result: first.result } == first
          (none, _) => {
            not before.runs.has((owner, id))
              and 0 <= index < (runs.get((owner, id))?.step_count else 0)
          }
          (some(_), none) => not runs.has((owner, id))
        }
      }),
    )
    proved require steps_stay_with_run

    runs_keep_steps = tx.keeps_rule(
      "a run comes and goes with all of its steps, and stays as it was queued",
      runs.all_changes(before.runs, (key, was, now) => {
        match (was, now) {
          (some(first), some(last)) => is_as_queued(first, last)
          (none, some(run)) =>
            after.all_steps(key, run, row => run.instruments.get(row.step.role) == row.address)
          (_, none) => steps.count_under(key) == 0
        }
      }),
    )
    proved require runs_keep_steps

    ends_with_results = tx.keeps_rule(
      "a run ends with a result for every step",
      runs.all_changes(before.runs, (key, was, now) => {
        run = now else return true
        was?.ending() is not none
          or run.ending() is none
          or after.all_steps(key, run, row => row.result is not none)
      }),
    )
    proved require ends_with_results

    ends_by_now = tx.keeps_rule(
      "a run doesn't end in the future",
      runs.all_changes(before.runs, (_, was, now) => {
        ending = now?.ending() else return true
        was?.ending() is not none or ending.at <= tx.now
      }),
    )
    proved require ends_by_now

    results_are_final = tx.keeps_rule(
      "a step's result never changes",
      steps.all_changes(
        before.steps,
        (_, was, now) => was?.result is none or now is none or now == was,
      ),
    )
    proved require results_are_final

    endings_are_final = tx.keeps_rule(
      "a run that has ended stays as it ended",
      runs.all_changes(before.runs, (_, was, now) => keeps_its_ending(was, now)),
    )
    proved require endings_are_final

    reported_once = tx.keeps_rule(
      "a report is queued once, after its run has ended",
      runs.all_changes(before.runs, (_, was, now) => {
        now is none or may_follow(was?.ending()?.delivery, now?.ending()?.delivery)
      }),
    )
    proved require reported_once

    reported_when_due = tx.keeps_rule(
      "a report isn't queued before it's due",
      runs.all_changes(before.runs, (_, was, now) => {
        ending = now?.ending() else return true
        ending.delivery is :scheduled
          or was?.ending()?.delivery is some(:sending | :sent | :undelivered)
          or ending.report_due_at <= tx.now
      }),
    )
    proved require reported_when_due

    kept_until_reported = tx.keeps_rule(
      "only its engineer removes a run, once it's reported",
      runs.all_changes(before.runs, ((owner, _), was, now) => {
        now is not none or (was?.is_reported() == true and owner == tx.user_id)
      }),
    )
    proved require kept_until_reported

    // These are about all of a run's steps together, so they're only proved, and never run. A
    // change that's over a quota is refused below.
    fits_sequence_quota = after.fits_sequence_quota(tx.user_id)
    fits_run_quota = after.fits_run_quota(tx.user_id)
    if not tx.skips_proof {
      proved require if history.is_sound(before) { history.is_sound(after) }
      proved require if fits_sequence_quota and fits_run_quota {
        history.new_runs_are_safe(before, after)
      }
    }

    // The index `in_use` misses a run that starts and ends in one turn.
    tx.guard_rule(
      "a run starts only on instruments that are free",
      runs.all_changes(before.runs, (_, was, now) => {
        run = now else return true
        was?.started_at is not none
          or run.started_at is none
          or run.instruments.all(
            (_, address) => before.runs.count_by(it => it.in_use, address) == 0
          )
      }),
    )

    tx.guard_rule(
      "an engineer has at most 200 sequences",
      fits_sequence_quota,
      message: "You can keep 200 sequences. Delete one first.",
    )

    tx.guard_rule(
      "an engineer has at most 1,000 runs, of 250,000 steps in all",
      fits_run_quota,
      message: "You can keep 1,000 runs, of 250,000 steps in all. Delete an old run first.",
    )
  }
}

pub fn State.fits_sequence_quota(self, engineer: Str) -> Bool {
  @sequences.count_under(engineer) <= 200
}

pub fn State.fits_run_quota(self, engineer: Str) -> Bool {
  @runs.count_under(engineer) <= 1_000 and @steps.count_under(engineer) <= 250_000
}

// Whether each of the run's steps is there, and passes the test.
fn State.all_steps(self, key: Key, run: Run, is_fine: fn(RunStep) -> Bool) -> Bool {
  every index in 0..run.step_count {
    @steps.get((key.0, key.1, index)) is some(row) and is_fine(row)
  }
}

fn is_as_queued(was: Run, now: Run) -> Bool {
  now.name == was.name and now.instruments == was.instruments and now.step_count == was.step_count
}

fn keeps_its_ending(was: Run?, now: Run?) -> Bool {
  first = was?.ending() else return true
  if now is none { return true }
  now?.ending() is some(last) and Ending { ..last, delivery: first.delivery } == first
}

// None is for a run that hasn't ended.
table may_follow(was: Delivery?, now: Delivery?) -> Bool {
  none             | some(:scheduled)                  => true
  some(:scheduled) | some(:sending)                    => true
  some(:sending)   | some(:sent) or some(:undelivered) => true
  _                | _                                 => was == now
}
