// These tests break each rule in `State.rules` on purpose. The routes never do, so nothing else
// would notice if a rule were weakened or removed.
import ./sequence { Step }

fn is_allowed(before: State, user_id: Str, make_edit: fn(edit State)) -> Bool {
  var after = copy before, tx = saved_state.fake_tx(user_id, Moment.epoch())
  make_edit(edit after)
  saved_state.run_rules(before, after, edit tx)
  tx.broken_rule is none
}

fn add_sequences(edit state: State, owner: Str, count: Int) {
  sequence = Sequence { name: "reset", steps: [Step { role: "source", command: :reset }] }
  for i in 0..count { state.sequences.put((owner, "{i}"), sequence) }
}

test "an engineer can change only their own sequences" {
  var before = State {}
  add_sequences(edit before, "ann", 1)
  expect is_allowed(before, "ann", state => state.sequences.remove(("ann", "0")))
  expect not is_allowed(before, "bo", state => state.sequences.remove(("ann", "0")))
  expect not is_allowed(before, "bo", state => add_sequences(edit state, "ann", 2))
}

test "an engineer has at most 200 sequences" {
  expect is_allowed(State {}, "ann", state => add_sequences(edit state, "ann", 200))
  expect not is_allowed(State {}, "ann", state => add_sequences(edit state, "ann", 201))
}
