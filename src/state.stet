// The stored data, and the rules that every change to it follows.
import server/saved_state { Tx }
import server/store
import ./sequence { Sequence }

// An engineer's id, and then the id of one of their rows. Routes build every key from the caller's
// id, which is what keeps engineers apart.
pub type Key = (Text, Text)

pub type State { pub sequences: store.Table<Key, Sequence> = store.Table() }
pub State is store.Tables

pub const database = saved_state.Database<State>.new()

pub State is saved_state.Stored {
  keeps_members = true

  fn rules(before: State, after: State, edit tx: Tx) {
    // A new table won't compile until it's listed here.
    State { sequences } = after

    only_own = sequences.all_changes(before.sequences, ((owner, _), _, _) => owner == tx.user_id)
    tx.guard_rule("an engineer can change only their own sequences", only_own)

    tx.guard_rule(
      "an engineer has at most 200 sequences",
      sequences.count_under(tx.user_id) <= 200,
      message: "You can keep 200 sequences. Delete one first.",
    )
  }
}
