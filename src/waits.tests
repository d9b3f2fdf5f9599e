import json { Json }
import server/http { SignedIn }
import server/members
import server/saved_state
import server/scenarios { Reply, TestClient, checkpoint, set_disk_fault, start, stored_rows, wait }
import server/verbs { Verbs }
import ./accounts
import ./command { Command }
import ./instrument { Address }
import ./main
import ./runs
import ./scenes {
  mail_settings, mails, path_of, post_sequence, queue_run, results_of, sign_up, start_run,
  status_of, subjects, two_roles, upload, with_server,
}
import ./sequence { Name, Sequence, Steps }
import ./state { database }

with scenarios

const unwaited_sweep: List<Str> = ["src SETTLE 5,0.2", "src *WAI", "src SWEEP 3600"]

fn expect_no_wait(refusal: Reply, step: Int, role: Str) {
  expect refusal.status() == 400 and refusal.text_at("error") == "no_wait"
  expect refusal.text_at("message")
    == "nothing waits for step {step}, on the role {role}: "
      + "add *WAI or *OPC? for that role after it, or *RST to stop it"
}

test "an upload with an operation that nothing waits for is refused, and isn't saved" {
  (lines, step, role): (List<Str>, Int, Str) = each(
    (unwaited_sweep, 3, "src"),
    (["src SWEEP 3600", "meter *WAI", "meter *OPC?"], 1, "src"),
    (["src SWEEP 0.05", "src MEAS?", "src FETCH?"], 1, "src"),
    (["a SWEEP 1", "b SETTLE 1,1", "c SWEEP 1", "a *OPC?", "b SWEEP 1"], 2, "b"),
    (["src *RST", "src SETTLE 1,1", "src *IDN?", "meter *RST"], 2, "src"),
    (["src SWEEP 1 critical", "src FETCH? critical"], 1, "src"),
  )

  with_server(() => {
    ann = sign_up("ann")
    _ = upload(ann, ["a *RST"])
    listed = ann.get("/sequences").body
    expect_no_wait(post_sequence(ann, lines), step, role)
    expect ann.get("/sequences").body == listed and stored_rows("sequences").size == 1
  })
}

test "a sequence that waits for its operations, stops them or has none is accepted, and passes" {
  (lines, instruments): (List<Str>, Str) = each(
    (
      ["src SETTLE 5,0.2", "src SWEEP 0.3", "meter *IDN?", "src *opc?", "src FETCH?"],
      `{"src":1,"meter":2}`,
    ),
    (["src SWEEP 3600", "src *RST"], `{"src":1}`),
    (["src MEAS?"], `{"src":1}`),
  )

  with_server(() => {
    ann = sign_up("ann")
    run = start_run(ann, lines, instruments)
    wait(1s)
    expect status_of(ann, run) == "passed"
  })
}

test "a bad command is refused before a missing wait" {
  with_server(() => {
    refusal = post_sequence(sign_up("ann"), ["src SWEEP 5", "src BOGUS"])
    expect refusal.status() == 400 and refusal.text_at("error") == "bad_request"
    expect refusal.text_at("field") == "steps[1].command"
  })
}

test "an upload that's over the quota is refused for that, before a missing wait" {
  with_server(() => {
    ann = sign_up("ann")
    for _ in 0..199 { _ = upload(ann, ["a *RST"]) }
    expect_no_wait(post_sequence(ann, unwaited_sweep), 3, "src")

    _ = upload(ann, ["a *RST"])
    refusal = post_sequence(ann, unwaited_sweep)
    expect refusal.status() == 409 and refusal.contains("You can keep 200 sequences")
    expect stored_rows("sequences").size == 200
  })
}

test "a missing wait is still told of when the disk is too full to save anything" {
  with_server(() => {
    ann = sign_up("ann")
    set_disk_fault(:full)
    expect post_sequence(ann, ["a *RST"]).status() == 507
    expect_no_wait(post_sequence(ann, unwaited_sweep), 3, "src")
  })
}

test "the role that a refusal names isn't logged" {
  with_server(() => {
    ann = sign_up("ann")
    since = checkpoint()
    expect_no_wait(post_sequence(ann, ["prototype SWEEP 1"]), 1, "prototype")
    wait(1m)
    expect since.places_reached("prototype").is_empty()
  })
}

test "a run is refused if it skips all that waits for an operation, and isn't queued" {
  with_server(() => {
    ann = sign_up("ann")
    sequence = upload(ann, ["b *IDN?", "a SWEEP 600", "a *WAI", "a *OPC?", "a *RST", "b *WAI"])
    refusal = queue_run(ann, sequence, two_roles, skip: "[1,3,4,5]")
    expect refusal.status() == 400 and refusal.text_at("error") == "no_wait"
    expect refusal.text_at("message")
      == "nothing waits for step 2, on the role a: "
        + "skip it too, or leave in a later *WAI, *OPC? or *RST for that role"
    expect stored_rows("runs").is_empty() and stored_rows("steps").is_empty()

    accepted: List<Str> = ["[2,3,4,5]", "[3,5]", "[4,5]"]
    for skip in accepted {
      expect queue_run(ann, sequence, two_roles, skip).status() == 202
    }
  })
}

data OldUpload is Json { name: Name, steps: Steps }

// Saves a sequence and queues a run of it, as the builds from before this rule would.
fn save_unchecked(caller: SignedIn<Text>, request: http.Request, sent: OldUpload) -> http.Response {
  saved = Sequence { name: sent.name, steps: sent.steps }
  instruments = Map<Role, Address>.of_pairs([("src", 1)])
  database.write(request, caller, (state, tx) => {
    id = tx.new_id()
    state.sequences.insert((tx.user_id, id), saved)
    _ = runs.enqueue(edit state, (tx.user_id, id), saved, instruments, tx.now)
    http.json(201, json.object().put("id", id).finish())
  })
}

// It has no workers, so its runs stay queued.
fn serve_unchecked() {
  with saved_state.Store = database.open(saved_state.Options { members: accounts.options }) {
    http.serve(
      "127.0.0.1",
      8090,
      http.Config {},
      request => members.identify_caller(request, database.members()),
      http.coded_errors,
      router => router.write("POST /sequences", save_unchecked),
      store: database.upkeep(),
    )
  }
}

fn main_or_unchecked() -> u8 {
  if Env.get("UNCHECKED") != "yes" { return main.main() }

  serve_unchecked() catch _ { return 1 }
  0
}

// Gives the scene Ann, and one id for both her old sequence and its queued run.
fn with_old_data(scene: fn(TestClient, Str)) {
  scenarios.run(main_or_unchecked, settings: mail_settings(), () => {
    ann = sign_up("ann")
    start(["UNCHECKED=yes"])
    id = upload(ann, unwaited_sweep)
    start(["UNCHECKED=no"])
    scene(ann, id)
  })
}

test "an old sequence that lacks a wait can be listed, read and deleted, but not run" {
  with_old_data((ann, id) => {
    expect ann.get("/sequences").text_at("sequences.0.id") == id
    expect ann.get("/sequences/{id}").text_at("steps.2.command") == "SWEEP 3600"

    expect_no_wait(queue_run(ann, id, `{"src":1}`), 3, "src")
    expect queue_run(ann, id, `{"meter":1}`).text_at("error") == "wrong_roles"
    expect queue_run(ann, id, `{"src":31}`).text_at("error") == "bad_request"
    expect queue_run(sign_up("bo"), id, `{"src":1}`).status() == 404
    expect stored_rows("runs").size == 1 and stored_rows("steps").size == 3

    expect ann.delete("/sequences/{id}").status() == 204
  })
}

test "an old sequence that lacks a wait can be run without the operation that needs it" {
  with_old_data((ann, id) => {
    expect queue_run(ann, id, `{"src":1}`, skip: "[1]").text_at("error") == "no_wait"
    run = path_of(queue_run(ann, id, `{"src":1}`, skip: "[3]"))
    wait(1m)
    expect results_of(ann, run) == ["passed", "passed", "skipped"]
  })
}

test "an old run that lacks a wait goes on, passes and is reported once" {
  with_old_data((ann, id) => {
    since = checkpoint()
    expect status_of(ann, "/runs/{id}") != "passed"
    wait(1h)
    expect results_of(ann, "/runs/{id}") == ["passed", "passed", "passed"]
    expect subjects(mails(since)) == ["Run passed: soak"]
  })
}

test "a run that's over the quota is refused for that, before a missing wait" {
  set_time_limit(120s)
  with_old_data((ann, id) => {
    // These stay in line behind the first, so they cost no turns.
    long = upload(ann, ["a SWEEP 3000", "a *WAI"])
    for _ in 0..998 { expect queue_run(ann, long, `{"a":2}`).status() == 202 }
    expect_no_wait(queue_run(ann, id, `{"src":1}`), 3, "src")

    expect queue_run(ann, long, `{"a":2}`).status() == 202
    refusal = queue_run(ann, id, `{"src":1}`)
    expect refusal.status() == 409 and refusal.contains("You can keep 1,000 runs")
    expect stored_rows("runs").size == 1_000
  })
}

// With few roles, steps often share one.
type FewRoles = a | b | c

test "the step that's found is the first with no later wait or reset on its role" (
  planned: [(FewRoles, Command, Bool)],
  skips_some: Bool,
) {
  steps = planned.map(((role, command, _)) => Step { role: role.name, command })
  indexes = List.filled_by(steps.size, i => i)
  skip = Set<Int>.of(indexes.filter(i => skips_some and planned[i].2).map(i => i + 1))
  kept = indexes.filter(i => not skip.has(i + 1))
  found = kept.find_where(i => {
    later =
      kept.filter(j => j > i and steps[j].role == steps[i].role).map(j => "{steps[j].command}")
    ["SETTLE", "SWEEP"].any(word => "{steps[i].command}".starts_with(word))
      and not ["*WAI", "*OPC?", "*RST"].any(word => later.has(word))
  })

  rows = indexes.map(i => RunStep { step: steps[i], address: 1, skip: skip.has(i + 1) })
  expect first_unwaited(rows) == found.map(at => kept[at])
  if not skips_some { expect first_unwaited(steps) == found }
}
