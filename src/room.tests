import server/scenarios { checkpoint, set_disk_fault, stored_rows, wait }
import ./aborts
import ./morning { Morning }
import ./runs
import ./scenes { post_sequence, queue_run, sign_up, start_run, upload, with_server }
import ./sequence { Sequence, Step }
import ./state { Key }

const key: Key = ("ann", "1")

fn resets(count: Size) -> Sequence {
  Sequence { name: "resets", steps: List.filled(count, Step { role: "a", command: :reset }) }
}

fn add_run(edit state: State, step_count: Size) {
  _ = runs.enqueue(edit state, key, resets(step_count), Map.of_pairs([("a", 1)]), Moment.epoch())
}

fn fits(state: State, memory: Memory?) -> Bool {
  check(state, memory) catch e {
    expect e.status == 507
    return false
  }

  true
}

test "the lab has 2,600 steps for each MiB past 24, and a sequence or a run counts for 100 more" {
  memory = Memory { limit: 40 << 20, in_use: 0 }
  (last, is_within) = each((100, true), (101, false))
  var state = State {}
  add_run(edit state, 1_000)
  for id in ["2", "3", "4", "5"] { state.sequences.put(("bo", id), resets(9_975)) }
  state.sequences.put(("cy", "6"), resets(last))
  expect fits(state, memory) == is_within and fits(state, none)

  // An abort makes no room, and takes none. Deleting either kind makes room.
  _ = aborts.by_engineer(edit state, key, Moment.epoch(), Morning {})
  expect fits(state, memory) == is_within
  if each(false, true) { runs.remove(edit state, key) } else { state.sequences.remove(("bo", "2")) }
  expect fits(state, memory)
}

test "whatever else is in memory, room is kept for each step that has no result yet" {
  // Of 100 MiB, the server may fill 70, and 24 of those are for its work.
  memory = Memory { limit: 100 << 20, in_use: (46 << 20) - 2 * 120 }
  var state = State {}
  add_run(edit state, 3)
  expect not fits(state, memory)
  _ = runs.advance(edit state, key, Moment.epoch(), Morning {})
  expect fits(state, memory) and not fits(state, Memory { ..memory, in_use: memory.in_use + 1 })

  _ = aborts.by_engineer(edit state, key, Moment.epoch(), Morning {})
  expect fits(state, Memory { ..memory, in_use: 46 << 20 })
}

test "no room is the last reason to refuse, and saves nothing" with scenarios {
  with_server(() => {
    ann = sign_up("ann")
    retrying = ann.with_header("idempotency-key", "k")
    sequence = upload(retrying, ["a SWEEP 1", "a *WAI"])
    runtime.simulate_memory_shortage(true)

    for refusal in [post_sequence(ann, ["a *RST"]), queue_run(ann, sequence, `{"a":1}`)] {
      expect refusal.status() == 507 and refusal.contains("delete old runs or sequences")
    }

    expect post_sequence(ann, ["a SWEEP 1"]).text_at("error") == "no_wait"
    expect queue_run(ann, sequence, `{"a":1}`, skip: "[2]").text_at("error") == "no_wait"
    expect queue_run(ann, "missing", `{"a":1}`).status() == 404
    expect upload(retrying, ["a SWEEP 1", "a *WAI"]) == sequence
    expect stored_rows("sequences").size == 1 and stored_rows("runs").is_empty()
  })
}

test "a full quota is told of before a full memory or disk" with scenarios {
  with_server(() => {
    ann = sign_up("ann")
    for _ in 0..200 { _ = upload(ann, ["a *RST"]) }
    if each("memory", "disk") == "memory" {
      runtime.simulate_memory_shortage(true)
    } else {
      set_disk_fault(:full, optional: true)
    }

    since = checkpoint()
    refusal = post_sequence(ann, ["a *RST"])
    expect refusal.status() == 409
    expect refusal.body
      == `{"error":"conflict","message":"You can keep 200 sequences. Delete one first."}`
    expect since.was_logged("refused a change: an engineer has at most 200 sequences")
  })
}

test "aborts and deletes work even if the memory is full" with scenarios {
  with_server(() => {
    ann = sign_up("ann")
    sequence = upload(ann, ["a *RST"])
    reported = start_run(ann, ["a *RST"])
    waiting = start_run(ann, ["a SWEEP 600", "a *WAI"] + List<Str>.filled(100, "a *IDN?"))
    wait(1s)
    runtime.simulate_memory_shortage(true)

    expect ann.delete(reported).status() == 204
    expect ann.delete("/sequences/{sequence}").status() == 204
    expect ann.post("{waiting}/abort", "").status() == 200
  })
}
